// An instrument's commands, which take its next job and answer that job.
import ../controls { Control, Failure, Point }
import ../instruments { Instrument, JobNumber, Strike }
import ../jobs { Job, JobKey, Material, Status }
import ../plan { Plan }
import ../rejection { Rejection }
import ../state { State }
import ../units { Name, Reading }
import ../specs/answers {
  awaited_material, is_in_time, is_verdict, passes_no_other_job, strikes_for_answer,
}
import ../specs/assignments {
  holds_up_rush, is_ready_for_ore, may_take_ore, new_job, uses_one_portion,
}
import ../specs/ledger { is_balanced }
import ../specs/promises { keeps_promises }
import ../specs/rounds { has_nothing_pending, instrument_of, is_orderly, status_at }
import ../specs/spoils { flags_early_only_at_limit, spoils_sample }
import ../specs/steps { keeps_records, only_takes_back }
import ../specs/stops
import ./queue { sample_to_offer }
import ./service { expire_if_overdue, strike_and_stop_if_due }
import ./settling { close_job, doubt_stretch, edit_sample, release_stretch }

pub type Assignment = job(JobNumber) | idle | stopped

// Returns the job that the instrument should measure. That stays the same until it's answered, so
// asking again after a lost reply uses no more material.
pub fn next_job(edit state: State, plan: Plan, name: Name, now: Moment) -> Assignment {
  claim keeps_promises(old state, state)

  // A new job is the one that's returned, and gets the whole timeout. A round that begins now is
  // held to all of this plan's standards, and ore uses up a portion.
  spec earlier = instrument_of(old state, name)
  claim every key: JobKey {
    if new_job(old state, state, key) is some(job) {
      succeeds
        and result == :job(key.1)
        and key.0 == name
        and job.status is :open
        and instrument_of(state, name).deadline == now + 1m * plan.timeout_minutes
        and match job.material {
          :control(:blank) => job.standards == plan.standards
          :control(:standard(_)) => true
          :ore(sample, _) =>
            may_take_ore(earlier, plan, now) and uses_one_portion(old state, state, sample)
        }
    }
  }

  // The ore is the first that was found in the queue. Ordinary ore doesn't hold up a rushed result,
  // unless the index showed nothing as rushed.
  claim every key: JobKey {
    if new_job(old state, state, key)?.material is some(:ore(sample, _)) {
      last State.first_in_queue() returned found
        and found == sample
        and if holds_up_rush(old state, name, earlier.held, sample) {
          last State.last_rush_place() returned place and place is none
        }
    }
  }

  // An instrument that's ready for ore gets that sample, unless it holds up a rushed result.
  claim if is_ready_for_ore(earlier, plan, now) {
    last State.first_in_queue() returned found
      and if found is some(sample) and not holds_up_rush(old state, name, earlier.held, sample) {
        succeeds
          and result is :job(number)
          and state.jobs.row((name, number))?.material is some(:ore(given, _))
          and given == sample
      }
  }

  // Only a stopped instrument is told that it's stopped.
  claim succeeds and (result is :stopped) == (instrument_of(state, name).mode is :stopped)

  // An instrument is never told to idle while it has ore that waits for a round.
  claim succeeds
    and if is_orderly(old state) and result is not :job(_) { has_nothing_pending(state, name) }

  expire_if_overdue(edit state, plan, name, now)
  spec before = state
  var instrument = state.instrument(name)
  if instrument.mode is :stopped { return :stopped }
  if instrument.is_busy { return :job(instrument.last_job) }

  first = sample_to_offer(state, name, instrument.held)
  work = instrument.start_job(plan.round(), plan.stretch_size, first is not none) else return :idle
  material: Material = match work {
    :control(control) => :control(control)
    :ore => {
      sample = first else panic("ore is only chosen when some is waiting")
      edit_sample(edit state, sample, it => it.take_portion())
      :ore(sample, state.sample(sample).attempts)
    }
  }

  number = instrument.last_job
  state.jobs.insert((name, number), Job(material, now, plan.standards))
  instrument.deadline = now + plan.timeout()
  state.instruments.put(name, instrument)

  // An instrument that has just lost its samples gets a control, so none of them is taken again.
  prove if work is :ore { identical(before, old state) }
  prove if is_balanced(before) { is_balanced(state) }
  proof if is_orderly(before) { rounds.opening_keeps_order(before, state, name) }
  proof stops.step_keeps_breaks(before, state, name)
  :job(number)
}

// Records an instrument's reading, or none if it couldn't take one, and returns the job's status.
// The same answer may be sent again, but a different one may not.
pub fn record(
  edit state: State,
  plan: Plan,
  key: JobKey,
  reading: Reading?,
  now: Moment,
) -> Status {
  claim keeps_records(old state, state)
  claim keeps_promises(old state, state)
  claim passes_no_other_job(old state, state, key)
  claim flags_early_only_at_limit(old state, state, plan)

  // What the instrument is told is what's saved.
  claim if succeeds {
    state.jobs.row(key) is some(saved) and saved.status == result and saved.reading == reading
  }

  // An answer in time to an open job is accepted, is judged by the plan's limits and renews the
  // deadline. It counts against the instrument or the sample as its verdict calls for.
  claim if awaited_material(old state, key, now) is some(material) {
    succeeds
      and is_verdict(plan, material, reading, result)
      and instrument_of(state, key.0).deadline == now + 1m * plan.timeout_minutes
      and strikes_for_answer(old state, state, plan, key.0, material, result, now)
      and if material is :ore(sample, _) and result is :spoiled {
        spoils_sample(old state, state, plan, sample)
      }
  }

  // That leaves drift open, so also: a control's status is `judge`'s verdict on this answer.
  claim if awaited_material(old state, key, now) is some(:control(control)) {
    succeeds
      and last judge(plan: plan, name: key.0, control: control, answer: reading) returned verdict
      and if verdict is some(failure) { result == :failed(failure) } else { result is :passed(_) }
  }

  // The control that ends a good round releases all the ore that was waiting for it.
  claim if is_orderly(old state)
      and succeeds
      and result is :passed(true)
      and status_at(old state, key.0, key.1) is some(:open) {
    rounds.releases_all(old state, state, key.0)
  }

  // An answer that's sent again counts once.
  spec in_time = is_in_time(old state, key.0, now)
  claim if in_time and (old state).jobs.row(key)?.status is not some(:open) {
    identical(state, old state)
  }

  // A late answer never passes a control or releases a reading.
  claim if is_orderly(old state) and not in_time { only_takes_back(old state, state) }

  name = key.0
  expire_if_overdue(edit state, plan, name, now)
  spec before = state
  job = state.job(key)
  if job.status is not :open {
    if job.reading != reading { fail Rejection.closed }
    return job.status
  }

  proof if is_orderly(before) { rounds.open_job_is_last(before, key) }
  var instrument = state.instrument(name)
  status: Status = match job.material {
    :ore(_, _) => if reading is some(grade) and plan.limits.is_possible(grade) {
      instrument.hold_reading()
      :provisional
    } else {
      instrument.spoil()
      :spoiled
    }
    :control(control) => if judge(state, plan, name, control, reading) is some(failure) {
      doubt_stretch(edit state, name, instrument.distrust())
      :failed(failure)
    } else {
      release_stretch(edit state, name, instrument.pass_control())
      :passed(instrument.due.is_empty())
    }
  }

  prove is_verdict(plan, job.material, reading, status)
  close_job(edit state, plan, key, reading, status)
  instrument.deadline = now + plan.timeout()
  state.instruments.put(name, instrument)

  // An instrument that has just timed out has no open job, so this one hasn't.
  prove if is_orderly(old state) { identical(before, old state) }
  proof if is_orderly(before) { rounds.answer_keeps_order(before, state, name, status) }
  proof stops.step_keeps_breaks(before, state, name)

  strike_and_stop_if_due(edit state, plan, name, strike_for(instrument, job.material, status), now)
  status
}

fn judge(state: State, plan: Plan, name: Name, control: Control, answer: Reading?) -> Failure? {
  // A standard is judged with this instrument's earlier readings of it, as many as any rule needs.
  claim if control is :standard(standard) and answer is some(reading) {
    last State.chart(
      instrument: name,
      standard: standard.name,
      size: plan.limits.chart_size() - 1,
    ) returned earlier
      and result == plan.limits.judge_standard([Point { standard, reading }] + earlier)
  }

  reading = answer else return :fault
  match control {
    :blank => plan.limits.judge_blank(reading)
    :standard(standard) => {
      var chart = state.chart(name, standard.name, plan.limits.chart_size() - 1)
      chart.insert(0, Point { standard, reading })
      plan.limits.judge_standard(chart)
    }
  }
}

// Returns the strike that an answer has earned, if any.
fn strike_for(instrument: Instrument, material: Material, status: Status) -> Strike? {
  match (status, material) {
    (:failed(_), _) => :failed_control
    (:spoiled, :ore(sample, _)) if instrument.is_to_blame(sample) => :spoiled(sample)
    else => none
  }
}
