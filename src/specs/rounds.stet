// What the rules on release and on a failed control mean, for proofs. They're stated on the log of
// jobs alone. `State.rules` has every change keep `is_orderly` true.
part proofs/rounds

import ../audit
import ../controls { Control }
import ../instruments { Instrument, JobNumber }
import ../jobs { Job, JobKey, Status }
import ../state { State }
import ../units { Name }

pub spec fn is_orderly(state: State) -> Bool {
  opaque
  (every name: Name {
    every number: Int { is_justified(state, name, number) }
  }) and every name: Name { matches_log(state, name, instrument_of(state, name)) }
}

spec fn is_justified(state: State, name: Name, number: Int) -> Bool {
  match status_at(state, name, number) {
    some(:passed(true)) => ends_good_round(state, name, number)
    some(:released) => is_between_good_rounds(state, name, number)
    else => true
  }
}

// A good round ends at `opened` and another begins at `closed`, with only ore between them.
pub spec fn is_between_good_rounds(state: State, name: Name, number: Int) -> Bool {
  any opened: JobNumber {
    any closed: JobNumber {
      opened < number < closed and is_good_stretch(state, name, opened, closed)
    }
  }
}

pub spec fn is_good_stretch(state: State, name: Name, opened: Int, closed: Int) -> Bool {
  ends_good_round(state, name, opened)
    and (every number in opened + 1..closed {
      status_at(state, name, number) is some(:released | :spoiled)
    })
    and is_good_round(state, name, closed)
}

pub spec fn ends_good_round(state: State, name: Name, last: Int) -> Bool {
  any first: JobNumber {
    is_good_round(state, name, first) and round_end(state, name, first) == last
  }
}

// A blank and then every standard that it lists, all of which passed.
pub spec fn is_good_round(state: State, name: Name, first: Int) -> Bool {
  last = round_end(state, name, first)
  first < last and every number in first..last + 1 {
    is_as_planned(state, name, first, number)
      and status_at(state, name, number) == :passed(number == last)
  }
}

pub spec fn round_end(state: State, name: Name, first: Int) -> Int {
  first + (job_at(state, name, first)?.standards.size else 0)
}

spec fn is_as_planned(state: State, name: Name, first: Int, number: Int) -> Bool {
  job_at(state, name, number)?.material is some(:control(control))
    and is_planned(state, name, first, number, control)
}

// Whether the round that begins at `first` calls for this control as job `number`.
spec fn is_planned(state: State, name: Name, first: Int, number: Int, control: Control) -> Bool {
  match control {
    :blank => number == first
    :standard(standard) => job_at(state, name, first) is some(blank)
      and first < number <= first + blank.standards.size
      and blank.standards[number - first - 1] == standard
  }
}

pub spec fn has_nothing_pending(state: State, name: Name) -> Bool {
  every number: Int {
    status_at(state, name, number) is not some(:open | :provisional)
  }
}

// All of this instrument's provisional jobs have been released.
pub spec fn releases_all(before: State, after: State, name: Name) -> Bool {
  opaque
  every number: Int {
    if status_at(before, name, number) is some(:provisional) {
      status_at(after, name, number) is some(:released)
    }
  }
}

// This takes any Int, so that a rule can speak of `number - 1` without showing that it's in range.
pub spec fn job_at(state: State, name: Name, number: Int) -> Job? {
  if 0 <= number <= 1 << 56 { state.jobs.row((name, number)) } else { none }
}

pub spec fn status_at(state: State, name: Name, number: Int) -> Status? {
  job_at(state, name, number)?.status
}

pub spec fn instrument_of(state: State, name: Name) -> Instrument {
  state.instruments.row(name) else Instrument()
}

pub proof fn new_state_is_orderly() { claim is_orderly(State {}) }
