// The spec's two main rules in its own terms, and those on stopping an instrument.
// `State.rules` has every change keep them.
import ../instruments { JobNumber }
import ../jobs { JobKey }
import ../state { State }
import ./ledger { is_balanced, sample_of }
import ./rounds { ends_good_round, is_between_good_rounds, is_orderly, job_at, status_at }
import ./stops {
  breaks_at_events, events_split_nothing, keeps_breaks, records_service, stopped_have_no_work,
}
import ./spoils { counts_spoils }

// What each change has to do. A new State is balanced and orderly, and breaks at its events, so
// every later one does too.
pub spec fn keeps_promises(before: State, after: State) -> Bool {
  counts_spoils(before, after)
    and records_service(before, after)
    and keeps_breaks(before, after)
    and (if is_balanced(before) { is_balanced(after) and requeues_or_flags(before, after) })
    and if is_orderly(before) { is_orderly(after) }
}

// A result is released only when the controls before and after it on the same instrument have
// passed. It's the reading that was taken there, of that sample.
pub spec fn results_are_controlled(state: State) -> Bool {
  opaque
  every number: Int {
    if state.results.row(number) is some(assay) {
      job_at(state, assay.instrument, assay.job) is some(job)
        and job.material is :ore(sample, _)
        and sample == assay.sample
        and job.reading == assay.grade
        and is_between_good_rounds(state, assay.instrument, assay.job)
    }
  }
}

// A failed control takes back every sample since the last good round, and so does a job that
// expires. None of those jobs is open, provisional or released, then or later.
pub spec fn failures_take_back_ore(state: State) -> Bool {
  opaque
  every failure: JobKey {
    every earlier: JobNumber {
      if state.jobs.row(failure)?.status is some(:failed(_) | :expired)
          and earlier < failure.1
          and every number in earlier..failure.1 { not ends_good_round(state, failure.0, number) } {
        sample_of(state, (failure.0, earlier)) is none
      }
    }
  }
}

// The change that takes a sample back from a job also requeues or flags it.
pub spec fn requeues_or_flags(before: State, after: State) -> Bool {
  every key: JobKey {
    if sample_of(before, key) is some(name) and sample_of(after, key) is none {
      after.samples.row(name)?.stage is some(:waiting | :flagged)
    }
  }
}

// Both hold of every State that the server can reach.
pub proof fn promises_follow(state: State) {
  claim if is_balanced(state) and is_orderly(state) {
    results_are_controlled(state) and failures_take_back_ore(state)
  }

  if is_balanced(state) and is_orderly(state) {
    prove failures_take_back_ore(state) by {
      prove every failure: JobKey {
        every earlier: JobNumber {
          if status_at(state, failure.0, failure.1) is some(:failed(_) | :expired)
              and earlier < failure.1
              and sample_of(state, (failure.0, earlier)) is not none {
            any number in earlier..failure.1 { ends_good_round(state, failure.0, number) }
          }
        }
      } by {
        rounds.good_round_comes_first(state, failure.0, earlier, failure.1)
      }
    }
  }
}

// So do the two rules on an instrument that's taken out of service.
pub proof fn service_promises_follow(state: State) {
  require is_orderly(state), breaks_at_events(state)
  claim stopped_have_no_work(state) and events_split_nothing(state)
}
