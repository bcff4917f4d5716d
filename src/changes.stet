// The condition behind each of `State.rules`, in the same order. Each looks at just the rows that a
// change has touched.
import ./audit
import ./state { State }

pub fn readings_stay(before: State, after: State) -> Bool {
  after.jobs.all_changes(before.jobs, (_, old_job, new_job) => {
    was = old_job else return true
    new_job is some(job) and audit.job_may_become(was, job)
  })
}

pub fn results_stay(before: State, after: State) -> Bool {
  // This asks about each old row that was changed or removed, so `false` allows none.
  after.results.all_old_rows(before.results, _ => false)
}

pub fn events_stay(before: State, after: State) -> Bool {
  after.events.all_old_rows(before.events, _ => false)
}

pub fn samples_stay(before: State, after: State) -> Bool {
  after.samples.all_changes(before.samples, (_, old_sample, new_sample) => {
    was = old_sample else return true
    new_sample is some(sample) and audit.sample_may_become(was, sample)
  })
}

pub fn jobs_begin_open(before: State, after: State) -> Bool {
  after.jobs.all_changes(before.jobs, (_, old_job, new_job) => {
    job = new_job else return true
    old_job is not none or job.status is :open
  })
}

pub fn rounds_are_listed(before: State, after: State) -> Bool {
  after.jobs.all_changes(before.jobs, (_, old_job, new_job) => {
    job = new_job else return true
    old_job is not none or job.material is not :control(:blank) or not job.standards.is_empty()
  })
}

pub fn rounds_are_whole(before: State, after: State) -> Bool {
  after.jobs.all_changes(before.jobs, (key, _, job) => {
    job?.status is not some(:passed(true)) or audit.is_whole_round(after, key)
  })
}

pub fn results_are_supported(before: State, after: State) -> Bool {
  after.results.all_changes(before.results, (_, _, assay) => {
    assay is not some(added) or audit.is_supported(after, added)
  })
}

pub fn failures_are_followed_up(before: State, after: State) -> Bool {
  after.jobs.all_changes(before.jobs, (key, _, job) => {
    job is not some(changed) or audit.is_followed_up(after, key, changed)
  })
}

pub fn records_agree(before: State, after: State) -> Bool {
  samples_agree = after.samples.all_changes(before.samples, (name, was, sample) => {
    sample is not some(changed) or audit.sample_has_its_job(after, name, was, changed)
  })

  jobs_agree = after.jobs.all_changes(before.jobs, (key, was, job) => {
    job is not some(changed) or audit.job_has_its_sample(after, key, was, changed)
  })

  samples_agree and jobs_agree
}

pub fn samples_go_in_turn(before: State, after: State) -> Bool {
  after.samples.all_changes(before.samples, (_, was, sample) => {
    changed = sample else return true
    changed.attempts == (was?.attempts else 0) or audit.went_in_turn(after, changed)
  })
}
