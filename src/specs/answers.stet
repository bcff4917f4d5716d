// What an answer leads to, for the claims of `record`.
import ../controls { could_be_ore, is_near_grade }
import ../jobs { JobKey, Material, Status }
import ../plan { Plan }
import ../state { State }
import ../units { Name, Reading }
import ./rounds { instrument_of }
import ./stops { stops_if_due }

pub spec fn is_in_time(state: State, name: Name, now: Moment) -> Bool {
  now < instrument_of(state, name).deadline
}

// Returns the job's material, if an answer now would be an answer in time to an open job.
pub spec fn awaited_material(state: State, key: JobKey, now: Moment) -> Material? {
  if is_in_time(state, key.0, now) and state.jobs.row(key) is some(job) and job.status is :open {
    job.material
  } else {
    none
  }
}

// Whether an answer could earn this status. Only drift depends on more than the answer itself.
pub spec fn is_verdict(plan: Plan, material: Material, answer: Reading?, status: Status) -> Bool {
  match (material, answer) {
    (:ore(_, _), none) => status is :spoiled
    (:ore(_, _), some(reading)) => if could_be_ore(plan.limits, reading) {
      status is :provisional
    } else {
      status is :spoiled
    }
    (:control(_), none) => status is :failed(:fault)
    (:control(control), some(reading)) => match (
      control,
      is_near_grade(plan.limits, control, reading),
    ) {
      (:blank, true) => status is :passed(_)
      (:blank, false) => status is :failed(:blank)
      // Whatever the limits, an instrument that reads zero never passes a standard.
      (:standard(_), true) if reading > 0 => status is :passed(_) | :failed(:drift)
      (:standard(_), _) => status is :failed(:sudden)
    }
  }
}

// A failed control is a strike, and so is ore that's spoiled with no excuse. A release clears them.
pub spec fn strikes_for_answer(
  before: State,
  after: State,
  plan: Plan,
  name: Name,
  material: Material,
  status: Status,
  now: Moment,
) -> Bool {
  was = instrument_of(before, name)
  is_strike = status is :failed(_)
    or (status is :spoiled
      and was.held.is_empty()
      and material is :ore(sample, _)
      and not was.struck_by.has(sample))
  has_released = status is :passed(true) and not was.held.is_empty()
  instrument_of(after, name).strikes
      == (if has_released { 0 } else if is_strike { was.strikes + 1 } else { was.strikes })
    and stops_if_due(before, after, name, is_strike, plan.max_strikes, now)
}

pub spec fn passes_no_other_job(before: State, after: State, answered: JobKey) -> Bool {
  every other: JobKey {
    if other != answered and after.jobs.row(other)?.status is some(:passed(_)) {
      after.jobs.row(other) == before.jobs.row(other)
    }
  }
}
