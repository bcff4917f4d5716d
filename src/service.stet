// When an instrument stops and resumes, for proofs. The commands' claims use these terms.
import ./events { Event, EventKey, EventKind }
import ./ledger { is_balanced }
import ./rounds { instrument_of, is_orderly }
import ./state { State }
import ./units { Name }

// No sample, job or result changes, and nor does the work that any instrument has.
pub spec fn keeps_work(before: State, after: State, name: Name) -> Bool {
  (was, it) = (instrument_of(before, name), instrument_of(after, name))
  identical(after.samples, before.samples)
    and identical(after.jobs, before.jobs)
    and identical(after.results, before.results)
    and after.instruments.differs_only_at(before.instruments, name)
    and it.last_job == was.last_job
    and it.is_busy == was.is_busy
    and it.held == was.held
    and it.deadline == was.deadline
    and (was.is_trusted or not it.is_trusted)
    and (if is_balanced(before) { is_balanced(after) })
    and if is_orderly(before) { is_orderly(after) }
}

// The instrument has one more event, and is stopped or running as that says.
pub spec fn adds_event(
  before: State,
  after: State,
  name: Name,
  kind: EventKind,
  now: Moment,
) -> Bool {
  (was, it) = (instrument_of(before, name), instrument_of(after, name))
  key: EventKey = (name, it.last_event)
  it.last_event == was.last_event + 1
    and after.events.differs_only_at(before.events, key)
    and before.events.row(key) is none
    and after.events.row(key) == Event { kind, last_job: was.last_job, time: now }
    and if kind is :resume | :recalibrated { it.mode is :running } else { it.mode is :stopped }
}

pub spec fn adds_no_event(before: State, after: State, name: Name) -> Bool {
  identical(after.events, before.events)
    and instrument_of(after, name).last_event == instrument_of(before, name).last_event
}

// An answer or a timeout stops an instrument by a strike at the limit, or else by leaving a parking
// one with no work, and in no other way.
pub spec fn stops_if_due(
  before: State,
  after: State,
  name: Name,
  is_strike: Bool,
  limit: Int,
  now: Moment,
) -> Bool {
  (was, it) = (instrument_of(before, name), instrument_of(after, name))
  if is_strike and it.strikes >= limit {
    adds_event(before, after, name, :strikes, now)
  } else if was.mode is :parking and not it.is_busy and it.held.is_empty() {
    adds_event(before, after, name, :park, now)
  } else {
    adds_no_event(before, after, name) and it.mode == was.mode
  }
}

// Only the instrument's work changes, and nothing that the lab is told of its service.
pub spec fn keeps_standing(before: State, after: State, name: Name) -> Bool {
  (was, it) = (instrument_of(before, name), instrument_of(after, name))
  after.instruments.differs_only_at(before.instruments, name)
    and adds_no_event(before, after, name)
    and it.mode == was.mode
    and it.strikes == was.strikes
    and it.recalibrated_after == was.recalibrated_after
}
