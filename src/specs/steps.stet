// What the steps that close or settle a job do to the log, for proofs.
import ../audit
import ../instruments { JobNumber }
import ../jobs { JobKey, Status }
import ../state { State }
import ../units { Name, Reading }
import ./rounds { has_nothing_pending, instrument_of, is_orderly }
import ./spoils { spares_all }

// What State.rules needs of each step that hands out no job.
pub spec fn keeps_records(before: State, after: State) -> Bool {
  (every name: Name {
    if before.samples.row(name) is some(was) {
      after.samples.row(name) is some(sample)
        and audit.sample_may_become(was, sample)
        and sample.attempts == was.attempts
    }
  })
    and every key: JobKey {
      if before.jobs.row(key) is some(was) {
        after.jobs.row(key) is some(job) and audit.job_may_become(was, job)
      } else {
        after.jobs.row(key) is none
      }
    }
}

// This job now has this reading and status, and no other job, instrument or event has changed.
pub spec fn closes(
  before: State,
  after: State,
  key: JobKey,
  reading: Reading?,
  status: Status,
) -> Bool {
  identical(after.instruments, before.instruments)
    and identical(after.events, before.events)
    and after.jobs.differs_only_at(before.jobs, key)
    and after.jobs.row(key) is some(job)
    and job.status == status
    and job.reading == reading
}

// These jobs now have this status, and no other job, instrument or event has changed.
pub spec fn settles(
  before: State,
  after: State,
  name: Name,
  held: [JobNumber],
  fate: Status,
) -> Bool {
  identical(after.instruments, before.instruments)
    and identical(after.events, before.events)
    and every key: JobKey {
      if key.0 == name and held.has(key.1) {
        after.jobs.row(key)?.status == fate
      } else {
        after.jobs.row(key) == before.jobs.row(key)
      }
    }
}

pub spec fn only_takes_back(before: State, after: State) -> Bool {
  every key: JobKey {
    after.jobs.row(key) == before.jobs.row(key)
      or after.jobs.row(key)?.status is some(:expired | :doubted)
  }
}

pub spec fn takes_back_work(before: State, after: State, name: Name) -> Bool {
  it = instrument_of(after, name)
  only_takes_back(before, after)
    and spares_all(before, after)
    and after.instruments.differs_only_at(before.instruments, name)
    and not it.is_trusted
    and not it.is_busy
    and it.last_job == instrument_of(before, name).last_job
    and if is_orderly(before) { has_nothing_pending(after, name) }
}
