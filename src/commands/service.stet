// What takes an instrument out of service or brings it back: STOP, PARK, RESUME, timeouts and
// strikes.
import ../events { Event, EventKind }
import ../instruments { Instrument, Strike }
import ../plan { Plan }
import ../rejection { Rejection }
import ../state { State }
import ../units { Name }
import ../specs/promises { keeps_promises }
import ../specs/rounds { has_nothing_pending, instrument_of, is_orderly }
import ../specs/spoils { spares_all }
import ../specs/steps { keeps_records, only_takes_back, takes_back_work }
import ../specs/stops {
  adds_event, adds_no_event, counts_strike, keeps_standing, keeps_work, stops_if_due, times_out,
}
import ./settling { doubt_stretch, expire_job }

// Stops an instrument that's suspect, and takes back its work as a timeout would.
pub fn stop(edit state: State, plan: Plan, name: Name, now: Moment) {
  claim keeps_records(old state, state)
  claim keeps_promises(old state, state)
  claim instrument_of(state, name).mode is :stopped
  claim only_takes_back(old state, state) and spares_all(old state, state)

  // It gives no strike, though a timeout that was due first may.
  spec was = instrument_of(old state, name)
  claim if was.mode is :stopped {
    identical(state, old state)
  } else if not was.is_overdue(now) {
    adds_event(old state, state, name, :stop, now)
      and instrument_of(state, name).strikes == was.strikes
  }

  expire_if_overdue(edit state, plan, name, now)
  if state.instrument(name).mode is :stopped { return }
  take_back_work(edit state, name)
  mark_stopped(edit state, name, :stop, now)
}

// Stops an instrument as soon as that wastes nothing.
pub fn park(edit state: State, plan: Plan, name: Name, now: Moment) {
  claim keeps_records(old state, state)
  claim keeps_promises(old state, state)

  spec was = instrument_of(old state, name)
  claim if not was.is_overdue(now) {
    keeps_work(old state, state, name)
      and if was.mode is not :running {
        identical(state, old state)
      } else if was.is_busy or not was.held.is_empty() {
        adds_no_event(old state, state, name) and instrument_of(state, name).mode is :parking
      } else {
        adds_event(old state, state, name, :park, now)
      }
  }

  expire_if_overdue(edit state, plan, name, now)
  var instrument = state.instrument(name)
  if instrument.mode is not :running { return }
  instrument.park()
  save_standing(edit state, name, instrument)
  strike_and_stop_if_due(edit state, plan, name, none, now)
}

pub fn resume(edit state: State, plan: Plan, name: Name, is_recalibrated: Bool, now: Moment) {
  claim keeps_records(old state, state)
  claim keeps_promises(old state, state)

  spec was = instrument_of(old state, name)
  claim if not was.is_overdue(now) { succeeds == (was.mode is :stopped) }
  claim if was.mode is :stopped {
    it = instrument_of(state, name)
    adds_event(old state, state, name, if is_recalibrated { :recalibrated } else { :resume }, now)
      and it.strikes == 0
      and not it.is_trusted
      and it.due.is_empty()
      and it.recalibrated_after
        == if is_recalibrated { was.last_job } else { was.recalibrated_after }
  }

  expire_if_overdue(edit state, plan, name, now)
  var instrument = state.instrument(name)
  if instrument.mode is not :stopped { fail Rejection.running }
  instrument.resume(is_recalibrated)
  save_standing(edit state, name, instrument)
  log_event(edit state, name, if is_recalibrated { :recalibrated } else { :resume }, now)
}

// Treats an instrument that has been silent for too long as if it had failed a control.
pub fn expire_if_overdue(edit state: State, plan: Plan, name: Name, now: Moment) {
  claim keeps_records(old state, state)
  claim keeps_promises(old state, state)

  // An instrument keeps its samples until its deadline, and no longer.
  spec deadline = instrument_of(old state, name).deadline
  claim if now < deadline { identical(state, old state) }
  claim if now >= deadline { not instrument_of(state, name).is_trusted }
  claim if is_orderly(old state) and now >= deadline { has_nothing_pending(state, name) }

  // Silence never passes a control, releases a reading or counts against a sample.
  claim only_takes_back(old state, state)
  claim spares_all(old state, state)

  claim if instrument_of(old state, name).is_overdue(now) {
    takes_back_work(old state, state, name) and times_out(old state, state, plan, name, now)
  } else {
    identical(state, old state)
  }

  if state.instrument(name).is_overdue(now) { time_out(edit state, plan, name, now) }
}

// The caller has found that the instrument's time is up.
pub fn time_out(edit state: State, plan: Plan, name: Name, now: Moment) {
  claim keeps_records(old state, state)
  claim keeps_promises(old state, state)
  claim takes_back_work(old state, state, name) and times_out(old state, state, plan, name, now)

  strike: Strike? = if state.instrument(name).has_work() { :timeout } else { none }
  take_back_work(edit state, name)
  strike_and_stop_if_due(edit state, plan, name, strike, now)
}

// Counts any strike, and stops the instrument if that's its last or it has finished parking.
// Whatever earns a strike has left it with no work, so it can stop at once.
internal fn strike_and_stop_if_due(
  edit state: State,
  plan: Plan,
  name: Name,
  strike: Strike?,
  now: Moment,
) {
  claim keeps_work(old state, state, name)
  claim stops_if_due(old state, state, name, strike is not none, plan.max_strikes, now)
  claim counts_strike(old state, state, name, strike is not none)

  var instrument = state.instrument(name)
  if strike is some(earned) {
    instrument.count_strike(earned)
    save_standing(edit state, name, instrument)
  }

  if strike is not none and instrument.strikes >= plan.max_strikes {
    mark_stopped(edit state, name, :strikes, now)
  } else if instrument.mode is :parking and not instrument.has_work() {
    mark_stopped(edit state, name, :park, now)
  }
}

fn mark_stopped(edit state: State, name: Name, cause: EventKind, now: Moment) {
  proved require cause is :strikes | :stop | :park
  claim keeps_work(old state, state, name) and adds_event(old state, state, name, cause, now)
  claim counts_strike(old state, state, name, false)

  var instrument = state.instrument(name)
  instrument.stop()
  save_standing(edit state, name, instrument)
  log_event(edit state, name, cause, now)
}

// Saves a change to an instrument that touches none of its jobs.
fn save_standing(edit state: State, name: Name, instrument: Instrument) {
  proved require rounds.has_same_work(instrument_of(state, name), instrument)
  claim keeps_work(old state, state, name) and identical(state.events, old state.events)
  claim identical(instrument_of(state, name), instrument)

  state.instruments.put(name, instrument)
  proof rounds.standing_doesnt_matter(old state, state, name)
  proof stops.step_keeps_breaks(old state, state, name)
}

fn log_event(edit state: State, name: Name, kind: EventKind, now: Moment) {
  proved require stops.starts_afresh(instrument_of(state, name))
  claim keeps_work(old state, state, name) and identical(state.instruments, old state.instruments)

  spec it = instrument_of(old state, name)
  claim stops.logs(old state, state, (name, it.last_event), Event {
    kind,
    last_job: it.last_job,
    time: now,
  })

  instrument = state.instrument(name)
  event = Event { kind, last_job: instrument.last_job, time: now }
  state.events.insert((name, instrument.last_event), event)
  proof rounds.same_log_keeps_order(old state, state)
  proof stops.event_keeps_breaks(old state, state, (name, instrument.last_event))
}

// Expires an instrument's open job, and doubts its provisional ore.
fn take_back_work(edit state: State, name: Name) {
  claim keeps_records(old state, state)
  claim keeps_promises(old state, state)
  claim takes_back_work(old state, state, name) and keeps_standing(old state, state, name)

  var instrument = state.instrument(name)
  if instrument.is_busy { expire_job(edit state, (name, instrument.last_job)) }
  doubt_stretch(edit state, name, instrument.distrust())
  state.instruments.put(name, instrument)
  proof if is_orderly(old state) {
    rounds.distrust_keeps_order(old state, state, name, :expired)
  }

  proof rounds.pending_jobs_are_known(state, name)
  proof stops.step_keeps_breaks(old state, state, name)
}
