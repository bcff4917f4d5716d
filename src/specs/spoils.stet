// When a sample may be flagged with a portion left, for proofs. `State.rules` has every change keep
// to `counts_spoils`, and `measuring.record` claims the part that depends on the plan.
import ../jobs { JobKey }
import ../plan { Plan }
import ../state { State }
import ../units { Name }

// A sample's count goes up by one as a job of it is spoiled, and otherwise stays the same. No other
// change flags it with a portion left.
pub spec fn counts_spoils(before: State, after: State) -> Bool {
  every name: Name {
    if any key: JobKey { spoils(before, after, key, name) } {
      spoiled_count(after, name) == spoiled_count(before, name) + 1
    } else {
      spares(before, after, name)
    }
  }
}

spec fn spoils(before: State, after: State, key: JobKey, name: Name) -> Bool {
  before.jobs.row(key)?.status is not some(:spoiled)
    and after.jobs.row(key) is some(job)
    and job.status is :spoiled
    and job.material is :ore(sample, _)
    and sample == name
}

// Nothing is counted against this sample, and it isn't flagged while it has a portion.
pub spec fn spares(before: State, after: State, name: Name) -> Bool {
  spoiled_count(after, name) == spoiled_count(before, name)
    and if is_flagged_early(after, name) { is_flagged_early(before, name) }
}

pub spec fn spares_all(before: State, after: State) -> Bool {
  every name: Name { spares(before, after, name) }
}

pub spec fn spoiled_count(state: State, name: Name) -> Int {
  state.samples.row(name)?.spoiled else 0
}

pub spec fn is_flagged_early(state: State, name: Name) -> Bool {
  state.samples.row(name) is some(it) and it.stage is :flagged and it.remaining >= it.portion
}

// This sample keeps what's left, and is requeued if that's a portion and it's under the limit.
pub spec fn spoils_sample(before: State, after: State, plan: Plan, name: Name) -> Bool {
  after.samples.differs_only_at(before.samples, name)
    and before.samples.row(name) is some(was)
    and after.samples.row(name) is some(it)
    and it.spoiled == was.spoiled + 1
    and it.remaining == was.remaining
    and if it.spoiled < plan.max_spoiled and it.remaining >= it.portion {
      it.stage is :waiting
    } else {
      it.stage is :flagged
    }
}

// No sample that could be measured again is given up on while it's under the limit.
pub spec fn flags_early_only_at_limit(before: State, after: State, plan: Plan) -> Bool {
  every name: Name {
    if is_flagged_early(after, name) and not is_flagged_early(before, name) {
      spoiled_count(after, name) >= plan.max_spoiled
    }
  }
}
