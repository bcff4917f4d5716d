// The commands that write. Each one edits a draft of the State, which is discarded if it fails.
import ./controls { Control, Failure, Point }
import ./events { Event, EventKind }
import ./instruments { Instrument, JobNumber, Strike }
import ./jobs { Job, JobKey, Material, Status }
import ./plan { Plan }
import ./rejection { Rejection }
import ./samples { Sample }
import ./state { Assay, State }
import ./units { Mass, Name, Portion, Reading }
import ./specs/answers { is_verdict }
import ./specs/assignments { holds_rushed_ore, holds_up_rush }
import ./specs/ledger { is_balanced }
import ./specs/promises { keeps_promises }
import ./specs/rounds { has_nothing_pending, instrument_of, is_orderly, status_at }
import ./specs/spoils { is_flagged_early, spares_all, spoiled_count, spoils_sample }
import ./specs/steps { closes, keeps_records, only_takes_back, settles, takes_back_work }
import ./specs/stops {
  adds_event, adds_no_event, counts_strike, keeps_standing, keeps_work, stops_if_due, times_out,
}

pub fn submit(edit state: State, name: Name, mass: Mass, portion: Portion) {
  claim keeps_promises(old state, state)

  // Any new sample that's large enough is queued.
  claim succeeds == ((old state).samples.row(name) is none and mass >= portion)
  claim if succeeds {
    state.samples.row(name) is some(it)
      and it.stage is :waiting
      and it.remaining == mass
      and it.portion == portion
      and it.rush_place is none
  }

  if state.samples.has(name) { fail Rejection.exists }
  state.samples.insert(name, Sample(state.samples.size() + 1, mass, portion))
  proof rounds.same_log_keeps_order(old state, state)
  proof stops.same_log_keeps_breaks(old state, state)
}

// Puts a sample ahead of all those that aren't rushed, and behind those that are.
pub fn rush(edit state: State, name: Name) {
  claim keeps_promises(old state, state)

  claim match (old state).samples.row(name)?.stage {
    none => fails Rejection.missing
    some(:released | :flagged) => fails Rejection.closed
    some(:waiting | :measuring) => succeeds
  }

  // A second RUSH changes nothing, and a first one gets a place behind the last that was found.
  claim if succeeds and (old state).samples.row(name) is some(was) {
    state.samples.row(name) is some(it)
      and it.rush_place is some(given)
      and if was.is_rushed() {
        it == was
      } else {
        last State.last_rush_place() returned found and given > (found else 0)
      }
  }

  // It interrupts no job, wastes no ore and moves no other sample.
  claim identical(state, State { ..old state, samples: state.samples })
  claim state.samples.differs_only_at(old state.samples, name)
  claim if (old state).samples.row(name) is some(was) {
    state.samples.row(name) is some(it) and it.stage == was.stage and it.remaining == was.remaining
  }

  place = (state.last_rush_place() else 0) + 1
  if not state.samples.update(name, it => it.rush(place)) { fail Rejection.missing }
  proof rounds.same_log_keeps_order(old state, state)
  proof stops.same_log_keeps_breaks(old state, state)
}

pub type Assignment = job(JobNumber) | idle | stopped

// Returns the job that the instrument should measure. That stays the same until it's answered, so
// asking again after a lost reply uses no more material.
pub fn next_job(edit state: State, plan: Plan, name: Name, now: Moment) -> Assignment {
  claim keeps_promises(old state, state)

  // A round that begins now is held to all of this plan's standards, and ore uses up a portion.
  claim every key: JobKey {
    if (old state).jobs.row(key) is none and state.jobs.row(key) is some(job) {
      succeeds
        and result == :job(key.1)
        and key.0 == name
        and job.status is :open
        and match job.material {
          :control(:blank) => job.standards == plan.standards
          :control(:standard(_)) => true
          :ore(sample, _) => (old state).samples.row(sample) is some(was)
            and state.samples.row(sample) is some(it)
            and it.remaining == was.remaining - was.portion
        }
    }
  }

  // A new job gets the whole timeout. Ore never follows a stale round, or overfills its stretch.
  spec earlier = instrument_of(old state, name)
  claim every key: JobKey {
    if (old state).jobs.row(key) is none and state.jobs.row(key) is some(job) {
      instrument_of(state, name).deadline == now + 1m * plan.timeout_minutes
        and if job.material is :ore(_, _) {
          now < earlier.deadline and earlier.held.size < plan.stretch_size
        }
    }
  }

  // Only a running instrument gets ore, and only a stopped one is told that it's stopped.
  claim every key: JobKey {
    if (old state).jobs.row(key) is none and state.jobs.row(key)?.material is some(:ore(_, _)) {
      earlier.mode is :running
    }
  }

  // The ore is the first that was found in the queue. Ordinary ore doesn't hold up a rushed result,
  // unless the index showed nothing as rushed.
  claim every key: JobKey {
    if (old state).jobs.row(key) is none
        and state.jobs.row(key)?.material is some(:ore(sample, _)) {
      last State.first_in_queue() returned found
        and found == sample
        and if holds_up_rush(old state, name, earlier.held, sample) {
          last State.last_rush_place() returned place and place is none
        }
    }
  }

  // An instrument that's free to take ore gets that sample, unless it holds up a rushed result.
  claim if now < earlier.deadline
      and earlier.mode is :running
      and earlier.is_trusted
      and not earlier.is_busy
      and earlier.due.is_empty()
      and earlier.held.size < plan.stretch_size {
    last State.first_in_queue() returned found
      and if found is some(sample) and not holds_up_rush(old state, name, earlier.held, sample) {
        succeeds
          and result is :job(number)
          and state.jobs.row((name, number))?.material is some(:ore(given, _))
          and given == sample
      }
  }

  claim succeeds and (result is :stopped) == (instrument_of(state, name).mode is :stopped)

  // An instrument is never told to idle while it has ore that waits for a round.
  claim succeeds
    and if is_orderly(old state) and result is not :job(_) { has_nothing_pending(state, name) }

  expire_if_overdue(edit state, plan, name, now)
  spec before = state
  var instrument = state.instrument(name)
  if instrument.mode is :stopped { return :stopped }
  if instrument.is_busy { return :job(instrument.last_job) }

  first = sample_to_offer(state, name, instrument.held)
  work = instrument.start_job(plan.round(), plan.stretch_size, first is not none) else return :idle
  material: Material = match work {
    :control(control) => :control(control)
    :ore => {
      sample = first else panic("ore is only chosen when some is waiting")
      edit_sample(edit state, sample, it => it.take_portion())
      :ore(sample, state.sample(sample).attempts)
    }
  }

  number = instrument.last_job
  state.jobs.insert((name, number), Job(material, now, plan.standards))
  instrument.deadline = now + plan.timeout()
  state.instruments.put(name, instrument)

  // An instrument that has just lost its samples gets a control, so none of them is taken again.
  prove if work is :ore { identical(before, old state) }
  prove if is_balanced(before) { is_balanced(state) }
  proof if is_orderly(before) { rounds.opening_keeps_order(before, state, name) }
  proof stops.step_keeps_breaks(before, state, name)
  :job(number)
}

// Records an instrument's reading, or none if it couldn't take one, and returns the job's status.
// The same answer may be sent again, but a different one may not.
pub fn record(
  edit state: State,
  plan: Plan,
  key: JobKey,
  reading: Reading?,
  now: Moment,
) -> Status {
  claim keeps_records(old state, state)
  claim keeps_promises(old state, state)

  // What the instrument is told is what's saved.
  claim if succeeds {
    state.jobs.row(key) is some(saved) and saved.status == result and saved.reading == reading
  }

  // An answer that's in time is accepted, is judged by the plan's limits and renews the deadline.
  spec is_in_time = now < instrument_of(old state, key.0).deadline
  claim if is_in_time and (old state).jobs.row(key) is some(asked) and asked.status is :open {
    succeeds
      and is_verdict(plan, asked.material, reading, result)
      and instrument_of(state, key.0).deadline == now + 1m * plan.timeout_minutes
  }

  // That leaves drift open, so also: a control's status is `judge`'s verdict on this answer.
  claim if is_in_time
      and (old state).jobs.row(key) is some(asked)
      and asked.status is :open
      and asked.material is :control(control) {
    succeeds
      and last judge(plan: plan, name: key.0, control: control, answer: reading) returned verdict
      and if verdict is some(failure) { result == :failed(failure) } else { result is :passed(_) }
  }

  // An instrument that reads zero for everything never passes a standard.
  claim if is_in_time
      and (old state).jobs.row(key) is some(asked)
      and asked.status is :open
      and asked.material is :control(:standard(_))
      and reading is some(value)
      and value <= 0 {
    succeeds and result is :failed(:sudden)
  }

  // Spoiled ore keeps what's left. It's requeued if that's a portion and it's under the limit.
  claim if is_in_time
      and (old state).jobs.row(key) is some(asked)
      and asked.status is :open
      and asked.material is :ore(sample, _)
      and succeeds
      and result is :spoiled {
    spoils_sample(old state, state, plan, sample)
  }

  // No sample that could be measured again is given up on while it's under the limit.
  claim every sample: Name {
    if is_flagged_early(state, sample) and not is_flagged_early(old state, sample) {
      spoiled_count(state, sample) >= plan.max_spoiled
    }
  }

  // It passes no control but the one that was answered.
  claim every other: JobKey {
    if other != key and state.jobs.row(other)?.status is some(:passed(_)) {
      state.jobs.row(other) == (old state).jobs.row(other)
    }
  }

  // A late answer never passes a control or releases a reading.
  claim if is_orderly(old state) and not is_in_time { only_takes_back(old state, state) }

  // The control that ends a good round releases all the ore that was waiting for it.
  claim if is_orderly(old state)
      and succeeds
      and result is :passed(true)
      and status_at(old state, key.0, key.1) is some(:open) {
    rounds.releases_all(old state, state, key.0)
  }

  // An answer that's sent again counts once.
  claim if is_in_time and (old state).jobs.row(key)?.status is not some(:open) {
    identical(state, old state)
  }

  // A failed control is a strike, and so is ore that's spoiled with no excuse. A release clears
  // them.
  spec was = instrument_of(old state, key.0)
  claim if is_in_time
      and succeeds
      and (old state).jobs.row(key) is some(asked)
      and asked.status is :open {
    is_strike = result is :failed(_)
      or (result is :spoiled
        and was.held.is_empty()
        and asked.material is :ore(sample, _)
        and not was.struck_by.has(sample))
    has_released = result is :passed(true) and not was.held.is_empty()
    instrument_of(state, key.0).strikes
        == (if has_released { 0 } else if is_strike { was.strikes + 1 } else { was.strikes })
      and stops_if_due(old state, state, key.0, is_strike, plan.max_strikes, now)
  }

  name = key.0
  expire_if_overdue(edit state, plan, name, now)
  spec before = state
  job = state.job(key)
  if job.status is not :open {
    if job.reading != reading { fail Rejection.closed }
    return job.status
  }

  proof if is_orderly(before) { rounds.open_job_is_last(before, key) }
  var instrument = state.instrument(name)
  status: Status = match job.material {
    :ore(_, _) => if reading is some(grade) and plan.limits.is_possible(grade) {
      instrument.hold_reading()
      :provisional
    } else {
      instrument.spoil()
      :spoiled
    }
    :control(control) => if judge(state, plan, name, control, reading) is some(failure) {
      doubt_stretch(edit state, name, instrument.distrust())
      :failed(failure)
    } else {
      release_stretch(edit state, name, instrument.pass_control())
      :passed(instrument.due.is_empty())
    }
  }

  prove is_verdict(plan, job.material, reading, status)
  close_job(edit state, plan, key, reading, status)
  instrument.deadline = now + plan.timeout()
  state.instruments.put(name, instrument)

  // An instrument that has just timed out has no open job, so this one hasn't.
  prove if is_orderly(old state) { identical(before, old state) }
  proof if is_orderly(before) { rounds.answer_keeps_order(before, state, name, status) }
  proof stops.step_keeps_breaks(before, state, name)

  strike_and_stop_if_due(edit state, plan, name, strike_for(instrument, job.material, status), now)
  status
}

// Treats an instrument that has been silent for too long as if it had failed a control.
pub fn expire_if_overdue(edit state: State, plan: Plan, name: Name, now: Moment) {
  claim keeps_records(old state, state)
  claim keeps_promises(old state, state)

  // An instrument keeps its samples until its deadline, and no longer.
  spec deadline = instrument_of(old state, name).deadline
  claim if now < deadline { identical(state, old state) }
  claim if now >= deadline { not instrument_of(state, name).is_trusted }
  claim if is_orderly(old state) and now >= deadline { has_nothing_pending(state, name) }

  // Silence never passes a control, releases a reading or counts against a sample.
  claim only_takes_back(old state, state)
  claim spares_all(old state, state)

  claim if instrument_of(old state, name).is_overdue(now) {
    takes_back_work(old state, state, name) and times_out(old state, state, plan, name, now)
  } else {
    identical(state, old state)
  }

  if state.instrument(name).is_overdue(now) { time_out(edit state, plan, name, now) }
}

// The caller has found that the instrument's time is up.
pub fn time_out(edit state: State, plan: Plan, name: Name, now: Moment) {
  claim keeps_records(old state, state)
  claim keeps_promises(old state, state)
  claim takes_back_work(old state, state, name) and times_out(old state, state, plan, name, now)

  strike: Strike? = if state.instrument(name).has_work() { :timeout } else { none }
  take_back_work(edit state, name)
  strike_and_stop_if_due(edit state, plan, name, strike, now)
}

// Stops an instrument that's suspect, and takes back its work as a timeout would.
pub fn stop(edit state: State, plan: Plan, name: Name, now: Moment) {
  claim keeps_records(old state, state)
  claim keeps_promises(old state, state)
  claim instrument_of(state, name).mode is :stopped
  claim only_takes_back(old state, state) and spares_all(old state, state)

  // It gives no strike, though a timeout that was due first may.
  spec was = instrument_of(old state, name)
  claim if was.mode is :stopped {
    identical(state, old state)
  } else if not was.is_overdue(now) {
    adds_event(old state, state, name, :stop, now)
      and instrument_of(state, name).strikes == was.strikes
  }

  expire_if_overdue(edit state, plan, name, now)
  if state.instrument(name).mode is :stopped { return }
  take_back_work(edit state, name)
  mark_stopped(edit state, name, :stop, now)
}

// Stops an instrument as soon as that wastes nothing.
pub fn park(edit state: State, plan: Plan, name: Name, now: Moment) {
  claim keeps_records(old state, state)
  claim keeps_promises(old state, state)

  spec was = instrument_of(old state, name)
  claim if not was.is_overdue(now) {
    keeps_work(old state, state, name)
      and if was.mode is not :running {
        identical(state, old state)
      } else if was.is_busy or not was.held.is_empty() {
        adds_no_event(old state, state, name) and instrument_of(state, name).mode is :parking
      } else {
        adds_event(old state, state, name, :park, now)
      }
  }

  expire_if_overdue(edit state, plan, name, now)
  var instrument = state.instrument(name)
  if instrument.mode is not :running { return }
  instrument.park()
  save_standing(edit state, name, instrument)
  strike_and_stop_if_due(edit state, plan, name, none, now)
}

pub fn resume(edit state: State, plan: Plan, name: Name, is_recalibrated: Bool, now: Moment) {
  claim keeps_records(old state, state)
  claim keeps_promises(old state, state)

  spec was = instrument_of(old state, name)
  claim if not was.is_overdue(now) { succeeds == (was.mode is :stopped) }
  claim if was.mode is :stopped {
    it = instrument_of(state, name)
    adds_event(old state, state, name, if is_recalibrated { :recalibrated } else { :resume }, now)
      and it.strikes == 0
      and not it.is_trusted
      and it.due.is_empty()
      and it.recalibrated_after
        == if is_recalibrated { was.last_job } else { was.recalibrated_after }
  }

  expire_if_overdue(edit state, plan, name, now)
  var instrument = state.instrument(name)
  if instrument.mode is not :stopped { fail Rejection.running }
  instrument.resume(is_recalibrated)
  save_standing(edit state, name, instrument)
  log_event(edit state, name, if is_recalibrated { :recalibrated } else { :resume }, now)
}

// Returns the first sample in the queue, unless it would hold up a rushed sample's result. An
// instrument that's offered none ends its stretch.
fn sample_to_offer(state: State, name: Name, held: [JobNumber]) -> Name? {
  claim last State.first_in_queue() returned found and match (found, result) {
    (none, _) => result is none
    (some(sample), none) => holds_up_rush(state, name, held, sample)
    (some(sample), some(offered)) => offered == sample
      and if holds_up_rush(state, name, held, sample) {
        last State.last_rush_place() returned place and place is none
      }
  }

  first = try state.first_in_queue()

  // Usually nothing is rushed, and then there's no need to read any samples from the disk.
  if state.last_rush_place() is none or state.known_sample(first).is_rushed() { return first }

  for done, number in held {
    invariant not holds_rushed_ore(state, name, held[..done])

    (sample, _) = held_reading(state, (name, number))
    if state.known_sample(sample).is_rushed() { return none }
  }

  first
}

// Returns the strike that an answer has earned, if any.
fn strike_for(instrument: Instrument, material: Material, status: Status) -> Strike? {
  match (status, material) {
    (:failed(_), _) => :failed_control
    (:spoiled, :ore(sample, _)) if instrument.is_to_blame(sample) => :spoiled(sample)
    else => none
  }
}

// Counts any strike, and stops the instrument if that's its last or it has finished parking.
// Whatever earns a strike has left it with no work, so it can stop at once.
fn strike_and_stop_if_due(edit state: State, plan: Plan, name: Name, strike: Strike?, now: Moment) {
  claim keeps_work(old state, state, name)
  claim stops_if_due(old state, state, name, strike is not none, plan.max_strikes, now)
  claim counts_strike(old state, state, name, strike is not none)

  var instrument = state.instrument(name)
  if strike is some(earned) {
    instrument.count_strike(earned)
    save_standing(edit state, name, instrument)
  }

  if strike is not none and instrument.strikes >= plan.max_strikes {
    mark_stopped(edit state, name, :strikes, now)
  } else if instrument.mode is :parking and not instrument.has_work() {
    mark_stopped(edit state, name, :park, now)
  }
}

fn mark_stopped(edit state: State, name: Name, cause: EventKind, now: Moment) {
  proved require cause is :strikes | :stop | :park
  claim keeps_work(old state, state, name) and adds_event(old state, state, name, cause, now)
  claim counts_strike(old state, state, name, false)

  var instrument = state.instrument(name)
  instrument.stop()
  save_standing(edit state, name, instrument)
  log_event(edit state, name, cause, now)
}

// Saves a change to an instrument that touches none of its jobs.
fn save_standing(edit state: State, name: Name, instrument: Instrument) {
  proved require rounds.has_same_work(instrument_of(state, name), instrument)
  claim keeps_work(old state, state, name) and identical(state.events, old state.events)
  claim identical(instrument_of(state, name), instrument)

  state.instruments.put(name, instrument)
  proof rounds.standing_doesnt_matter(old state, state, name)
  proof stops.step_keeps_breaks(old state, state, name)
}

fn log_event(edit state: State, name: Name, kind: EventKind, now: Moment) {
  proved require stops.starts_afresh(instrument_of(state, name))
  claim keeps_work(old state, state, name) and identical(state.instruments, old state.instruments)

  spec it = instrument_of(old state, name)
  claim stops.logs(old state, state, (name, it.last_event), Event {
    kind,
    last_job: it.last_job,
    time: now,
  })

  instrument = state.instrument(name)
  event = Event { kind, last_job: instrument.last_job, time: now }
  state.events.insert((name, instrument.last_event), event)
  proof rounds.same_log_keeps_order(old state, state)
  proof stops.event_keeps_breaks(old state, state, (name, instrument.last_event))
}

// Expires an instrument's open job, and doubts its provisional ore.
fn take_back_work(edit state: State, name: Name) {
  claim keeps_records(old state, state)
  claim keeps_promises(old state, state)
  claim takes_back_work(old state, state, name) and keeps_standing(old state, state, name)

  var instrument = state.instrument(name)
  if instrument.is_busy { expire_job(edit state, (name, instrument.last_job)) }
  doubt_stretch(edit state, name, instrument.distrust())
  state.instruments.put(name, instrument)
  proof if is_orderly(old state) {
    rounds.distrust_keeps_order(old state, state, name, :expired)
  }

  proof rounds.pending_jobs_are_known(state, name)
  proof stops.step_keeps_breaks(old state, state, name)
}

fn judge(state: State, plan: Plan, name: Name, control: Control, answer: Reading?) -> Failure? {
  // A standard is judged with this instrument's earlier readings of it, as many as any rule needs.
  claim if control is :standard(standard) and answer is some(reading) {
    last State.chart(
      instrument: name,
      standard: standard.name,
      size: plan.limits.chart_size() - 1,
    ) returned earlier
      and result == plan.limits.judge_standard([Point { standard, reading }] + earlier)
  }

  reading = answer else return :fault
  match control {
    :blank => plan.limits.judge_blank(reading)
    :standard(standard) => {
      var chart = state.chart(name, standard.name, plan.limits.chart_size() - 1)
      chart.insert(0, Point { standard, reading })
      plan.limits.judge_standard(chart)
    }
  }
}

// Saves a job's answer. Ore that gave no usable reading goes back, unless that's once too often.
fn close_job(edit state: State, plan: Plan, key: JobKey, reading: Reading?, status: Status) {
  proved require status is not :released | :doubted | :expired
  proved require reading is not none or status is :spoiled | :failed(:fault)
  proved require if status is :passed(_) | :failed(_) {
    state.jobs.row(key)?.material is not some(:ore(_, _))
  }

  claim keeps_records(old state, state) and closes(old state, state, key, reading, status)
  claim if is_balanced(old state) { is_balanced(state) }
  claim if status is :spoiled and state.jobs.row(key)?.material is some(:ore(sample, _)) {
    spoils_sample(old state, state, plan, sample)
  } else {
    identical(state.samples, old state.samples)
  }

  edit_job(edit state, key, it => it.close(reading, status))
  if status is :spoiled and state.known_job(key).material is :ore(sample, _) {
    edit_sample(edit state, sample, it => it.spoil(plan.max_spoiled))
  }
}

fn expire_job(edit state: State, key: JobKey) {
  claim keeps_records(old state, state) and closes(old state, state, key, none, :expired)
  claim if is_balanced(old state) { is_balanced(state) }
  claim spares_all(old state, state)

  edit_job(edit state, key, it => it.close(none, :expired))
  if state.known_job(key).material is :ore(sample, _) {
    edit_sample(edit state, sample, it => it.send_back())
  }
}

fn release_stretch(edit state: State, name: Name, held: [JobNumber]) {
  claim keeps_records(old state, state) and settles(old state, state, name, held, :released)
  claim if is_balanced(old state) { is_balanced(state) }
  claim spares_all(old state, state)

  for done, number in held {
    invariant keeps_records(old state, state)
      and settles(old state, state, name, held[..done], :released)

    release(edit state, (name, number))
  }
}

fn release(edit state: State, key: JobKey) {
  claim keeps_records(old state, state) and settles(old state, state, key.0, [key.1], :released)
  claim if is_balanced(old state) { is_balanced(state) }
  claim spares_all(old state, state)

  (sample, grade) = held_reading(state, key)
  edit_job(edit state, key, it => it.release())
  edit_sample(edit state, sample, it => it.release())
  assay = Assay { sample, grade, instrument: key.0, job: key.1 }
  state.results.insert(state.results.size() + 1, assay)
}

fn doubt_stretch(edit state: State, name: Name, held: [JobNumber]) {
  claim keeps_records(old state, state) and settles(old state, state, name, held, :doubted)
  claim if is_balanced(old state) { is_balanced(state) }
  claim spares_all(old state, state)

  for done, number in held {
    invariant keeps_records(old state, state)
      and settles(old state, state, name, held[..done], :doubted)
    invariant if is_balanced(old state) { is_balanced(state) }

    (sample, _) = held_reading(state, (name, number))
    edit_job(edit state, (name, number), it => it.doubt())
    edit_sample(edit state, sample, it => it.send_back())
  }
}

fn held_reading(state: State, key: JobKey) -> (Name, Reading) {
  job = state.known_job(key)
  match (job.material, job.reading) {
    (:ore(sample, _), some(reading)) => (sample, reading)
    else => panic("only readings of ore are held")
  }
}

fn edit_job(edit state: State, key: JobKey, make_edit: fn(edit Job)) {
  if not state.jobs.update(key, make_edit) { panic("a job is never removed") }
}

fn edit_sample(edit state: State, name: Name, make_edit: fn(edit Sample)) {
  if not state.samples.update(name, make_edit) { panic("a sample is never removed") }
}
