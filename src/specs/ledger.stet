// What "no sample is lost, and none gets two results" means, for proofs. `State.rules` has every
// change keep it true.
import ../jobs { JobKey }
import ../state { State }
import ../units { Name }

pub spec fn is_balanced(state: State) -> Bool {
  opaque
  jobs_match_samples(state)
    and no_sample_is_held_twice(state)
    and no_sample_is_lost(state)
    and results_match_jobs(state)
    and no_result_is_lost(state)
    and no_sample_has_two_results(state)
}

// Returns the sample that this job has, unless the job has given it back.
pub spec fn sample_of(state: State, key: JobKey) -> Name? {
  if state.jobs.row(key) is some(job)
      and job.material is :ore(name, _)
      and job.status is :open | :provisional | :released {
    name
  } else {
    none
  }
}

pub spec fn is_released(state: State, key: JobKey) -> Bool {
  state.jobs.row(key) is some(job) and job.status is :released
}

// So a waiting or flagged sample has no job that's open, provisional or released.
pub spec fn jobs_match_samples(state: State) -> Bool {
  every key: JobKey {
    if sample_of(state, key) is some(name) {
      state.samples.row(name) is some(sample)
        and if is_released(state, key) {
          sample.stage is :released
        } else {
          sample.stage is :measuring
        }
    }
  }
}

pub spec fn no_sample_is_held_twice(state: State) -> Bool {
  every one: JobKey {
    every other: JobKey {
      if sample_of(state, one) is some(name) and sample_of(state, other) == name { one == other }
    }
  }
}

pub spec fn no_sample_is_lost(state: State) -> Bool {
  every name: Name {
    if state.samples.row(name) is some(sample) and sample.stage is :measuring | :released {
      any key: JobKey { sample_of(state, key) == name }
    }
  }
}

pub spec fn results_match_jobs(state: State) -> Bool {
  every number: Int {
    if state.results.row(number) is some(assay) {
      key: JobKey = (assay.instrument, assay.job)
      state.jobs.row(key) is some(job)
        and job.status is :released
        and job.reading == assay.grade
        and sample_of(state, key) == assay.sample
    }
  }
}

pub spec fn no_result_is_lost(state: State) -> Bool {
  every key: JobKey {
    if is_released(state, key) {
      any number: Int { is_result_of(state, number, key) }
    }
  }
}

pub spec fn is_result_of(state: State, number: Int, key: JobKey) -> Bool {
  state.results.row(number) is some(assay) and assay.instrument == key.0 and assay.job == key.1
}

pub spec fn no_sample_has_two_results(state: State) -> Bool {
  every one: Int {
    every other: Int {
      if state.results.row(one) is some(first) and state.results.row(other) is some(second) {
        if first.sample == second.sample { one == other }
      }
    }
  }
}

pub proof fn new_state_is_balanced() { claim is_balanced(State {}) }
