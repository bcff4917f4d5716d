// The queue of samples: joining it, rushing ahead in it, and which one is offered next.
import ../instruments { JobNumber }
import ../rejection { Rejection }
import ../samples { Sample }
import ../state { State }
import ../units { Mass, Name, Portion }
import ../specs/assignments { holds_rushed_ore, holds_up_rush }
import ../specs/promises { keeps_promises }
import ../specs/rounds
import ../specs/stops
import ./settling { held_reading }

pub fn submit(edit state: State, name: Name, mass: Mass, portion: Portion) {
  claim keeps_promises(old state, state)

  // Any new sample that's large enough is queued.
  claim succeeds == ((old state).samples.row(name) is none and mass >= portion)
  claim if succeeds {
    state.samples.row(name) is some(it)
      and it.stage is :waiting
      and it.remaining == mass
      and it.portion == portion
      and it.rush_place is none
  }

  if state.samples.has(name) { fail Rejection.exists }
  state.samples.insert(name, Sample(state.samples.size() + 1, mass, portion))
  proof rounds.same_log_keeps_order(old state, state)
  proof stops.same_log_keeps_breaks(old state, state)
}

// Puts a sample ahead of all those that aren't rushed, and behind those that are.
pub fn rush(edit state: State, name: Name) {
  claim keeps_promises(old state, state)

  claim match (old state).samples.row(name)?.stage {
    none => fails Rejection.missing
    some(:released | :flagged) => fails Rejection.closed
    some(:waiting | :measuring) => succeeds
  }

  // A second RUSH changes nothing, and a first one gets a place behind the last that was found.
  claim if succeeds and (old state).samples.row(name) is some(was) {
    state.samples.row(name) is some(it)
      and it.rush_place is some(given)
      and if was.is_rushed() {
        it == was
      } else {
        last State.last_rush_place() returned found and given > (found else 0)
      }
  }

  // It interrupts no job, wastes no ore and moves no other sample.
  claim identical(state, State { ..old state, samples: state.samples })
  claim state.samples.differs_only_at(old state.samples, name)
  claim if (old state).samples.row(name) is some(was) {
    state.samples.row(name) is some(it) and it.stage == was.stage and it.remaining == was.remaining
  }

  place = (state.last_rush_place() else 0) + 1
  if not state.samples.update(name, it => it.rush(place)) { fail Rejection.missing }
  proof rounds.same_log_keeps_order(old state, state)
  proof stops.same_log_keeps_breaks(old state, state)
}

// Returns the first sample in the queue, unless it would hold up a rushed sample's result. An
// instrument that's offered none ends its stretch.
internal fn sample_to_offer(state: State, name: Name, held: [JobNumber]) -> Name? {
  claim last State.first_in_queue() returned found and match (found, result) {
    (none, _) => result is none
    (some(sample), none) => holds_up_rush(state, name, held, sample)
    (some(sample), some(offered)) => offered == sample
      and if holds_up_rush(state, name, held, sample) {
        last State.last_rush_place() returned place and place is none
      }
  }

  first = try state.first_in_queue()

  // Usually nothing is rushed, and then there's no need to read any samples from the disk.
  if state.last_rush_place() is none or state.known_sample(first).is_rushed() { return first }

  for done, number in held {
    invariant not holds_rushed_ore(state, name, held[..done])

    (sample, _) = held_reading(state, (name, number))
    if state.known_sample(sample).is_rushed() { return none }
  }

  first
}
