// When an instrument stops and resumes, for proofs. `State.rules` has every change keep to
// `records_service` and keep `breaks_at_events` true, and the commands' claims use the other terms.
part proofs/stops

import ../events { Event, EventKey, EventKind }
import ../instruments { Instrument, JobNumber }
import ../jobs { JobKey }
import ../plan { Plan }
import ../state { State }
import ../units { Name }
import ./ledger { is_balanced }
import ./rounds {
  has_nothing_pending, instrument_of, is_good_round, is_good_stretch, is_orderly, job_at, round_end,
  status_at,
}

// A stopped instrument is given no job, and whatever stops, resumes or recalibrates one adds an
// event, dated by its latest job.
pub spec fn records_service(before: State, after: State) -> Bool {
  every name: Name {
    (was, it) = (instrument_of(before, name), instrument_of(after, name))
    key: EventKey = (name, it.last_event)
    (if was.mode is :stopped or it.mode is :stopped { it.last_job == was.last_job })
      and if (was.mode is :stopped) != (it.mode is :stopped)
          or it.recalibrated_after != was.recalibrated_after {
            before.events.row(key) is none
              and after.events.row(key) is some(event)
              and event.last_job == it.last_job
              and (event.kind is :strikes | :stop | :park) == (it.mode is :stopped)
          }
  }
}

// A stopped instrument has no open or provisional job.
pub spec fn stopped_have_no_work(state: State) -> Bool {
  opaque
  every name: Name {
    if instrument_of(state, name).mode is :stopped { has_nothing_pending(state, name) }
  }
}

// No event comes in the middle of a good round, or between the two rounds around a released job.
pub spec fn events_split_nothing(state: State) -> Bool {
  opaque
  every key: EventKey {
    if state.events.row(key) is some(event) { splits_nothing(state, key.0, event.last_job) }
  }
}

spec fn splits_nothing(state: State, name: Name, last_job: Int) -> Bool {
  (every first: JobNumber {
    if is_good_round(state, name, first) { not (first <= last_job < round_end(state, name, first)) }
  })
    and every opened: JobNumber {
      every closed: JobNumber {
        if is_good_stretch(state, name, opened, closed) and any number in opened + 1..closed {
          status_at(state, name, number) is some(:released)
        } {
          not (opened <= last_job < round_end(state, name, closed))
        }
      }
    }
}

// No sample, job or result changes, and nor does the work that any instrument has.
pub spec fn keeps_work(before: State, after: State, name: Name) -> Bool {
  (was, it) = (instrument_of(before, name), instrument_of(after, name))
  identical(after.samples, before.samples)
    and identical(after.jobs, before.jobs)
    and identical(after.results, before.results)
    and after.instruments.differs_only_at(before.instruments, name)
    and it.last_job == was.last_job
    and it.is_busy == was.is_busy
    and it.held == was.held
    and it.deadline == was.deadline
    and (was.is_trusted or not it.is_trusted)
    and (if is_balanced(before) { is_balanced(after) })
    and (if is_orderly(before) { is_orderly(after) })
    and keeps_breaks(before, after)
}

// The instrument has one more event, and is stopped or running as that says.
pub spec fn adds_event(
  before: State,
  after: State,
  name: Name,
  kind: EventKind,
  now: Moment,
) -> Bool {
  (was, it) = (instrument_of(before, name), instrument_of(after, name))
  it.last_event == was.last_event + 1
    and logs(before, after, (name, it.last_event), Event {
      kind,
      last_job: was.last_job,
      time: now,
    })
    and if kind is :resume | :recalibrated { it.mode is :running } else { it.mode is :stopped }
}

pub spec fn logs(before: State, after: State, key: EventKey, event: Event) -> Bool {
  after.events.differs_only_at(before.events, key)
    and before.events.row(key) is none
    and after.events.row(key) == event
}

pub spec fn adds_no_event(before: State, after: State, name: Name) -> Bool {
  identical(after.events, before.events)
    and instrument_of(after, name).last_event == instrument_of(before, name).last_event
}

// An answer or a timeout stops an instrument by a strike at the limit, or else by leaving a parking
// one with no work, and in no other way.
pub spec fn stops_if_due(
  before: State,
  after: State,
  name: Name,
  is_strike: Bool,
  limit: Int,
  now: Moment,
) -> Bool {
  (was, it) = (instrument_of(before, name), instrument_of(after, name))
  if is_strike and it.strikes >= limit {
    adds_event(before, after, name, :strikes, now)
  } else if was.mode is :parking and not it.is_busy and it.held.is_empty() {
    adds_event(before, after, name, :park, now)
  } else {
    adds_no_event(before, after, name) and it.mode == was.mode
  }
}

// A timeout is a strike if the instrument had an open job or provisional ore.
pub spec fn times_out(before: State, after: State, plan: Plan, name: Name, now: Moment) -> Bool {
  was = instrument_of(before, name)
  is_strike = was.is_busy or not was.held.is_empty()
  counts_strike(before, after, name, is_strike)
    and stops_if_due(before, after, name, is_strike, plan.max_strikes, now)
}

pub spec fn counts_strike(before: State, after: State, name: Name, is_strike: Bool) -> Bool {
  (was, it) = (instrument_of(before, name), instrument_of(after, name))
  it.strikes == was.strikes + (if is_strike { 1 } else { 0 })
    and it.recalibrated_after == was.recalibrated_after
}

// Only the instrument's work changes, and nothing that the lab is told of its service.
pub spec fn keeps_standing(before: State, after: State, name: Name) -> Bool {
  (was, it) = (instrument_of(before, name), instrument_of(after, name))
  adds_no_event(before, after, name)
    and it.mode == was.mode
    and it.strikes == was.strikes
    and it.recalibrated_after == was.recalibrated_after
}
