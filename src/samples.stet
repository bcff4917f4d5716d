// One ore sample, and how much of it is left.
must not panic

import server/store
import ./rejection { Rejection }
import ./units { Mass, Portion }

pub type Stage =
  | waiting
  | measuring  // It's on an instrument, or its reading waits for controls.
  | released
  | flagged  // It has no result. Too little is left to try again, or it was spoiled too often.

pub type SpoilLimit = Int where 1 <= it <= 100

pub type Sample {
  pub readonly arrival: Int,  // Its place in the queue, unless it's rushed.
  pub readonly portion: Portion,
  pub readonly remaining: Mass,
  pub readonly attempts: Size = 0,
  pub readonly stage: Stage = :waiting,

  // How many of its jobs were spoiled, leaving out any from before this was saved.
  pub readonly spoiled: Size = 0,
  pub readonly rush_place: Int? = none,  // If it's rushed, its place among those that are.
}
  where stage is not :waiting or remaining >= portion,
    stage is not :flagged or remaining < portion or spoiled > 0

pub Sample is store.Row

pub fn Sample.new(arrival: Int, mass: Mass, portion: Portion) -> Sample {
  claim succeeds == (mass >= portion)
  claim if succeeds {
    result.stage is :waiting and result.remaining == mass and result.portion == portion
  }

  if mass < portion { fail Rejection.insufficient }
  Sample { arrival, portion, remaining: mass }
}

pub fn Sample.is_rushed(self) -> Bool { @rush_place is not none }

// Waiting samples are handed out in this order, so the rushed ones go first.
pub fn Sample.turn(self) -> (Int, Int) {
  if @rush_place is some(place) { (0, place) } else { (1, @arrival) }
}

// No ordinary sample has its turn before a rushed one, and each kind keeps its own order.
pub proof fn turns_are_in_order(one: Sample, other: Sample) {
  claim (one.turn() < other.turn()) == match (one.rush_place, other.rush_place) {
    (some(place), some(other_place)) => place < other_place
    (some(_), none) => true
    (none, some(_)) => false
    (none, none) => one.arrival < other.arrival
  }
}

// One that's already rushed keeps the place that it has.
pub fn Sample.rush(edit self, place: Int) {
  if @stage is :released | :flagged { fail Rejection.closed }
  if not @is_rushed() { @rush_place = place }
}

// The portion is used up from here on, whether or not a reading comes back.
pub fn Sample.take_portion(edit self) {
  require @stage is :waiting, @attempts < 1 << 56
  claim @stage is :measuring and @remaining == old @remaining - old @portion
  claim @portion == old @portion

  @stage = :measuring
  @remaining -= @portion
  @attempts += 1
}

pub fn Sample.release(edit self) {
  require @stage is :measuring
  claim @stage is :released and @remaining == old @remaining

  @stage = :released
}

// Puts it back in the queue, in its old place, or flags it.
pub fn Sample.send_back(edit self) {
  require @stage is :measuring
  claim if @remaining >= @portion { @stage is :waiting } else { @stage is :flagged }
  claim @remaining == old @remaining and @portion == old @portion and @arrival == old @arrival

  @stage = if @remaining >= @portion { :waiting } else { :flagged }
}

// Counts a spoiled job. At the limit it's flagged with what's left, and otherwise it's sent back.
pub fn Sample.spoil(edit self, limit: SpoilLimit) {
  require @stage is :measuring, @spoiled < 1 << 56
  claim @spoiled == old @spoiled + 1 and @remaining == old @remaining

  @spoiled += 1
  if @spoiled >= limit { @stage = :flagged } else { @send_back() }
}
