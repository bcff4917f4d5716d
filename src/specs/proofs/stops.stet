// Why no event splits a round or a stretch: each one leaves a clean break in the log of jobs.
part of stops

pub spec fn keeps_breaks(before: State, after: State) -> Bool {
  if is_orderly(before) and breaks_at_events(before) { breaks_at_events(after) }
}

pub spec fn breaks_at_events(state: State) -> Bool {
  opaque
  every key: EventKey {
    if state.events.row(key) is some(event) { is_break(state, key.0, event.last_job) }
  }
}

// Everything up to this job is settled, and the instrument starts again after it with a blank.
spec fn is_break(state: State, name: Name, last_job: Int) -> Bool {
  it = instrument_of(state, name)
  is_settled(state, name, last_job)
    and if it.last_job == last_job {
      starts_afresh(it)
    } else {
      last_job < it.last_job
        and job_at(state, name, last_job + 1) is some(job)
        and job.material is :control(:blank)
        and job.status is :open | :expired | :passed(_) | :failed(_)
    }
}

spec fn is_settled(state: State, name: Name, last_job: Int) -> Bool {
  every number in 0..last_job + 1 {
    match status_at(state, name, number) {
      some(:open | :provisional) => false
      some(:released) => any end in number + 1..last_job + 1 {
        status_at(state, name, end) is some(:passed(true))
      }
      else => true
    }
  }
}

pub spec fn starts_afresh(it: Instrument) -> Bool {
  not it.is_busy and not it.is_trusted and it.due.is_empty()
}

// A step of one instrument that adds no event.
pub spec fn carries_on(before: State, after: State, name: Name) -> Bool {
  (was, it) = (instrument_of(before, name), instrument_of(after, name))
  rounds.is_step(before, after, name)
    and identical(after.events, before.events)
    and it.last_job >= was.last_job
    and (if starts_afresh(was) {
      if it.last_job == was.last_job {
        starts_afresh(it)
      } else {
        job_at(after, name, was.last_job + 1) is some(job)
          and job.material is :control(:blank)
          and job.status is :open
      }
    })
    and every key: JobKey {
      if after.jobs.row(key) is some(job) {
        if before.jobs.row(key) is some(asked) {
          job.status == asked.status
            or job.material is :ore(_, _)
            or asked.status is not :open
            or job.status is :expired | :passed(_) | :failed(_)
        } else {
          key.1 > was.last_job
        }
      }
    }
}

proof fn break_stays(before: State, after: State, name: Name, other: Name, last_job: JobNumber) {
  require carries_on(before, after, name), is_break(before, other, last_job)
  claim is_break(after, other, last_job)
}

pub proof fn step_keeps_breaks(before: State, after: State, name: Name) {
  require if is_orderly(before) { carries_on(before, after, name) }
  claim keeps_breaks(before, after)

  if is_orderly(before) and breaks_at_events(before) {
    prove every key: EventKey {
      if after.events.row(key) is some(event) { is_break(after, key.0, event.last_job) }
    } by {
      if after.events.row(key) is some(saved) {
        break_stays(before, after, name, key.0, saved.last_job)
      }
    }
  }
}

// For a change that touches no job, instrument or event.
pub proof fn same_log_keeps_breaks(before: State, after: State) {
  require identical(after.jobs, before.jobs), identical(after.instruments, before.instruments)
  require identical(after.events, before.events)
  claim keeps_breaks(before, after)

  step_keeps_breaks(before, after, "any")  // No instrument has changed, so any name will do.
}

proof fn fresh_start_is_break(state: State, name: Name) {
  require is_orderly(state), starts_afresh(instrument_of(state, name))
  claim is_break(state, name, instrument_of(state, name).last_job)
}

pub proof fn event_keeps_breaks(before: State, after: State, key: EventKey) {
  require identical(after.jobs, before.jobs), identical(after.instruments, before.instruments)
  require after.events.differs_only_at(before.events, key)
  require after.events.row(key)?.last_job == instrument_of(before, key.0).last_job
  require starts_afresh(instrument_of(before, key.0))
  claim keeps_breaks(before, after)

  if is_orderly(before) { fresh_start_is_break(before, key.0) }
}

pub proof fn new_state_has_its_breaks() { claim breaks_at_events(State {}) }
