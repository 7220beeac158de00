// Works out the overview's lines on another thread, so that no key waits for them.
import cores
import tasks
import ./figures { Job, Report }
import ./overview { Overview }

pub shared port Backlog = Jobs { replace_all, first, has, finish, take_reports }

pub data Jobs { waiting: List<Job> = [], reports: List<Report> = [] }

const changed = tasks.Notify.new()

fn Jobs.replace_all(edit self, take jobs: List<Job>) {
  @waiting = jobs
  changed.wake_all()
}

fn Jobs.first(self) -> Job? { @waiting.first() }
fn Jobs.has(self, job: Job) -> Bool { @waiting.has(job) }

fn Jobs.finish(edit self, take report: Report) {
  @waiting.retain(job => job != report.job)
  @reports.push(report)
}

fn Jobs.take_reports(edit self) -> List<Report> { replace(edit @reports, []) }

// Gives the overview what has been worked out, and asks for just what it still lacks.
pub fn exchange(edit overview: Overview) {
  for report in Backlog.take_reports() { overview.accept(report) }
  Backlog.replace_all(overview.jobs())
}

// Does the jobs in order, until it's canceled. One that's no longer wanted is dropped partway.
pub fn work() {
  while changed.wait_for_item(() => Backlog.first()) is :ok(job) {
    finished = tasks.cancel_when(
      () => work_out(job),
      () => _ = changed.wait_until(forever, () => not Backlog.has(job)),
    )

    if finished is some(report) { Backlog.finish(report) }
  }
}

// A level that takes too much memory mustn't end the program, which may hold unsaved work.
fn work_out(job: Job) -> Report? {
  tasks.isolated(() => cores.compute(() => Report.new(job))) catch tasks.StopReport(_) {
    if tasks.is_canceled() { none } else { Report.stopped(job) }
  }
}
