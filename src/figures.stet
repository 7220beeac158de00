// What the overview says about one level.
import ./design { Design }
import ./physics { Physics, World }

// The route to the exit.
pub data Finish { ticks: Int, tight_jumps: Int }

pub data Figures {
  finish: Finish?,
  safe_pickups: Int,
  pickups: Int,
  lost_links: Int,
  new_problems: Int,
}

pub fn Figures.of(design: Design) -> Figures {
  claim (result.finish is not none) == design.survey.reaches_exit()

  // A line without losses hides none.
  claim if not result.has_losses() and design.change is some(change) {
    change.losses.lost.links.is_empty()
      and not change.losses.is_exit_lost
      and change.losses.out_of_reach.is_empty()
      and change.losses.new_pits.is_empty()
      and change.losses.pickups.is_empty()
  }

  pickups = design.world().level.pickups()
  Figures {
    finish: design.survey.route().map(route => {
      Finish { ticks: route.inputs.size, tight_jumps: route.tight_jumps }
    }),
    safe_pickups: pickups.count(pickup => design.survey.verdict(pickup) is :safe),
    pickups: pickups.size,
    lost_links: if design.change is some(change) { change.losses.lost.links.size } else { 0 },
    new_problems: if design.change is some(change) { change.losses.new_problem_count() } else { 0 },
  }
}

pub fn Figures.has_losses(self) -> Bool { @lost_links > 0 or @new_problems > 0 }

// A level to work out: its file's name, what that holds, and the game's physics.
pub data Job { name: Text, saved: Frozen<World>, physics: Physics }

// Figures stay with the job that they answer, so they can't be shown for another level or physics.
// There are none if the work was stopped, as by a lack of memory.
pub type Report { pub readonly job: Job, pub readonly figures: Figures? }
  claim if @figures is some(figures) { figures == figures_for(@job.saved.value, @job.physics) }

pub fn figures_for(saved: World, physics: Physics) -> Figures {
  Figures.of(Design.in_game(saved, physics))
}

pub fn Report.new(take job: Job) -> Report {
  Report { figures: figures_for(job.saved.value, job.physics), job }
}

pub fn Report.stopped(take job: Job) -> Report { Report { job, figures: none } }
