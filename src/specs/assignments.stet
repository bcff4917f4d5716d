// Which job an instrument may be given, for the claims of `next_job`.
import ../instruments { JobNumber }
import ../state { State }
import ../units { Name }

// Whether this sample is ordinary, and would join a stretch that has a rushed sample's reading.
pub spec fn holds_up_rush(state: State, name: Name, held: [JobNumber], sample: Name) -> Bool {
  not is_rushed(state, sample) and holds_rushed_ore(state, name, held)
}

spec fn is_rushed(state: State, name: Name) -> Bool {
  state.samples.row(name) is some(it) and it.rush_place is not none
}

pub spec fn holds_rushed_ore(state: State, name: Name, held: [JobNumber]) -> Bool {
  any number in held {
    state.jobs.row((name, number))?.material is some(:ore(sample, _)) and is_rushed(state, sample)
  }
}
