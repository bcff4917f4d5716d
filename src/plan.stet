// The lab's quality control plan, which is read from a JSON file at startup.
import json { Json }
import settings
import ./controls { Control, Limits, Standard, is_near_grade }
import ./instruments { Round }
import ./samples { SpoilLimit }

pub type StretchSize = Int where 1 <= it <= 200
pub type Minutes = Int where 1 <= it <= 525_600
pub type StrikeLimit = Int where 1 <= it <= 100

pub data Plan {
  standards: List<Standard>,
  limits: Limits,
  stretch_size: StretchSize = 20,  // The most ore samples between two rounds.
  timeout_minutes: Minutes = 30,   // How long an instrument may go without a new job or an answer.
  max_spoiled: SpoilLimit = 3,     // How many spoiled jobs it takes to flag a sample.
  max_strikes: StrikeLimit = 5,    // How many strikes it takes to stop an instrument.
}
  where 1 <= standards.size <= 20, "there have to be 1 to 20 standards",
    has_distinct_names(standards), "two standards have the same name"

pub Plan is Json

fn has_distinct_names(standards: [Standard]) -> Bool {
  standards.all(one => standards.count(other => other.name == one.name) == 1)
}

// Refuses a plan that couldn't tell a dead instrument from a sound one. This isn't a `where`, whose
// message couldn't name the standard.
pub fn Plan.check_standards(self) {
  claim fails == any standard in @standards { is_near_grade(@limits, :standard(standard), 0) }

  name = @standards.first_where(standard => @limits.reaches_zero(standard))?.name else return
  fail settings.invalid(
    "--plan",
    "standard {name} could pass on a reading of zero, as its grade is at most sudden_sigmas * sd",
  )
}

// The blank comes first, where it catches what the ore left behind.
pub fn Plan.round(self) -> Round {
  claim result.size == 1 + @standards.size and result[0] is :blank
  claim every i, standard in @standards { result[i + 1] == :standard(standard) }

  var round: List<Control> = [:blank]
  for standard in @standards { round.push(:standard(standard)) }
  round
}

pub fn Plan.timeout(self) -> Duration { 1m * @timeout_minutes }
