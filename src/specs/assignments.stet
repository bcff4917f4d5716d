// Which job an instrument may be given, for the claims of `next_job`.
import ../instruments { Instrument, JobNumber }
import ../jobs { Job, JobKey }
import ../plan { Plan }
import ../state { State }
import ../units { Name }

// Returns the job that has this key, if the change added it.
pub spec fn new_job(before: State, after: State, key: JobKey) -> Job? {
  if before.jobs.row(key) is none { after.jobs.row(key) } else { none }
}

pub spec fn uses_one_portion(before: State, after: State, name: Name) -> Bool {
  before.samples.row(name) is some(was)
    and after.samples.row(name) is some(it)
    and it.remaining == was.remaining - was.portion
}

// Ore only goes to a running instrument, and never follows a stale round or overfills its stretch.
pub spec fn may_take_ore(it: Instrument, plan: Plan, now: Moment) -> Bool {
  it.mode is :running and now < it.deadline and it.held.size < plan.stretch_size
}

// It may take ore, and has no job to answer or round to pass first.
pub spec fn is_ready_for_ore(it: Instrument, plan: Plan, now: Moment) -> Bool {
  may_take_ore(it, plan, now) and it.is_trusted and not it.is_busy and it.due.is_empty()
}

// Whether this sample is ordinary, and would join a stretch that has a rushed sample's reading.
pub spec fn holds_up_rush(state: State, name: Name, held: [JobNumber], sample: Name) -> Bool {
  not is_rushed(state, sample) and holds_rushed_ore(state, name, held)
}

spec fn is_rushed(state: State, name: Name) -> Bool {
  state.samples.row(name) is some(it) and it.rush_place is not none
}

pub spec fn holds_rushed_ore(state: State, name: Name, held: [JobNumber]) -> Bool {
  any number in held {
    state.jobs.row((name, number))?.material is some(:ore(sample, _)) and is_rushed(state, sample)
  }
}
