// One ore sample, and how much of it is left.
must not panic

import server/store
import ./rejection { Rejection }
import ./units { Mass, Portion }

pub type Stage = waiting

pub type Sample {
  pub readonly arrival: Int,  // Its place in the queue.
  pub readonly portion: Portion,
  pub readonly remaining: Mass,
  pub readonly stage: Stage = :waiting,
} where remaining >= portion

pub Sample is store.Row

pub fn Sample.new(arrival: Int, mass: Mass, portion: Portion) -> Sample {
  claim succeeds == (mass >= portion)
  claim if succeeds {
    result.stage is :waiting and result.remaining == mass and result.portion == portion
  }

  if mass < portion { fail Rejection.insufficient }
  Sample { arrival, portion, remaining: mass }
}
