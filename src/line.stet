// One file in the overview.
import ./figures { Figures, Job, Report, figures_for }
import ./physics { Physics, World }
import ./watch { Fingerprint }

pub type Contents = level(Frozen<World>) | unreadable(reason: Text)

// `fingerprint` is that of the reading that gave the contents, if it's known.
pub type Line {
  pub readonly name: Text,
  pub readonly contents: Contents,
  pub readonly fingerprint: Fingerprint?,
  report: Report?,
}
  claim if @report is some(report) { @contents == :level(report.job.saved) }

pub fn Line.new(
  take name: Text,
  take contents: Contents,
  fingerprint: Fingerprint? = none,
) -> Line {
  Line { name, contents, fingerprint, report: none }
}

// Notes what the file held when it was read again, or saved.
pub fn Line.update(edit self, take contents: Contents) {
  if contents != @contents { self = Line.new(@name, contents) }
}

// Whether a scan found just what this line was read from.
pub fn Line.is_listed_in(self, listed: Map<Text, Fingerprint>) -> Bool {
  @fingerprint is some(fingerprint) and listed.get(@name) == fingerprint
}

pub type Status = unreadable(reason: Text) | pending | stopped | ready(Figures)

pub fn Line.status(self, physics: Physics) -> Status {
  // **No figure is out of date.**
  claim if result is :ready(figures) {
    @contents is :level(saved) and figures == figures_for(saved.value, physics)
  }

  if @contents is :unreadable(reason) { return :unreadable(reason) }
  report = @report else return :pending
  if report.job.physics != physics { return :pending }
  if report.figures is some(figures) { :ready(figures) } else { :stopped }
}

// What it would take to work this line out, unless that has been done.
pub fn Line.job(self, physics: Physics) -> Job? {
  :level(saved) = @contents else return none
  if @status(physics) is :pending { Job { name: @name, saved, physics } } else { none }
}

// The file may have been read again since the work began, and then the report is dropped.
pub fn Line.accept(edit self, take report: Report) {
  if @contents == :level(report.job.saved) { @report = report }
}

// Takes over the figures from an earlier reading of the file, if it held the same level.
pub fn Line.inherit(edit self, earlier: Line) {
  if earlier.report is some(report) { @accept(report) }
}
