// Judges a control's reading against the lab's limits. All of the arithmetic is exact.
must not panic

import ./units { Grade, Name, Reading }

pub type Sigmas = Decimal(2)  // A number of standard deviations.
pub type SigmaLimit = Sigmas where 0 <= it <= 100
pub type RunLength = Int where 2 <= it <= 100

// A material of known grade, with the standard deviation that the lab expects of its readings.
pub data Standard { name: Name, grade: Grade, sd: Grade }

pub type Control = blank | standard(Standard)

// This many readings in a row, all further than `sigmas` from the grade on the same side, are
// drift.
pub data DriftRule { readings: RunLength, sigmas: SigmaLimit }

// The defaults are Westgard's rules 1-3s, 2-2s, 4-1s and 10x.
pub data Limits {
  blank: Grade,  // The furthest from zero that a blank may read.
  sudden_sigmas: SigmaLimit = 3,
  drift: List<DriftRule> = [
    DriftRule { readings: 2, sigmas: 2 },
    DriftRule { readings: 4, sigmas: 1 },
    DriftRule { readings: 10, sigmas: 0 },
  ],
}

// One reading of a standard, with the grade and deviation that the standard had at the time.
pub data Point { standard: Standard, reading: Reading }

pub type Failure = blank | sudden | drift | fault

// How many readings of a standard, counting the latest, the drift rules look at.
pub fn Limits.chart_size(self) -> Int {
  claim result >= 1 and every rule in @drift { rule.readings <= result }

  @drift.max_by(rule => rule.readings)?.readings else 1
}

// Whether ore could read so. Barren rock may read as far below zero as a blank may.
pub fn Limits.is_possible(self, reading: Reading) -> Bool {
  claim result == could_be_ore(self, reading)

  -@blank <= reading <= 100
}

// Whether a reading of zero is within this standard's sudden limit.
pub fn Limits.reaches_zero(self, standard: Standard) -> Bool {
  claim result == (100 * standard.grade.units <= @sudden_sigmas.units * standard.sd.units)

  Point { standard, reading: 0 }.side(@sudden_sigmas) is :within
}

// Returns why a blank failed, or none if it passed.
pub fn Limits.judge_blank(self, reading: Reading) -> Failure? {
  claim (result is none) == (-@blank.units <= reading.units <= @blank.units)
  claim result is none | some(:blank)

  if reading.abs() > @blank { :blank } else { none }
}

// Returns why a standard's latest reading failed, or none if it passed. The chart has one
// instrument's readings of that standard, newest first.
pub fn Limits.judge_standard(self, chart: [Point]) -> Failure? {
  require not chart.is_empty()

  spec is_sudden =
    chart[0].reading <= 0 or is_high(chart[0], @sudden_sigmas) or is_low(chart[0], @sudden_sigmas)
  claim (result is none)
    == (not is_sudden and every rule in @drift { not shows_drift(chart, rule) })

  claim if is_sudden { result is some(:sudden) } else { result is none | some(:drift) }

  // An instrument that reads the known grade exactly is never blamed for its past.
  claim if chart[0].reading == chart[0].standard.grade { result is none }

  // The limit alone could allow zero, for a standard that a round has kept from an earlier plan.
  if chart[0].reading <= 0 or chart[0].side(@sudden_sigmas) is not :within { return :sudden }
  if @drift.any(rule => rule.is_broken_by(chart)) { :drift } else { none }
}

fn DriftRule.is_broken_by(self, chart: [Point]) -> Bool {
  claim result == shows_drift(chart, self)

  if chart.size < @readings { return false }
  run = chart[..@readings]
  run.all(point => point.side(@sigmas) is :high) or run.all(point => point.side(@sigmas) is :low)
}

type Side = low | within | high

fn Point.side(self, limit: SigmaLimit) -> Side {
  claim (result is :high) == is_high(self, limit)
  claim (result is :low) == is_low(self, limit)

  // Both have six decimal places.
  error = (@reading - @standard.grade).units * 100
  allowed = limit.units * @standard.sd.units
  if error > allowed { :high } else if error < -allowed { :low } else { :within }
}

// Cutting a chart down to `chart_size` changes no verdict.
pub proof fn short_chart_is_enough(limits: Limits, whole: [Point], size: Size) {
  require limits.chart_size() <= size <= whole.size
  claim limits.judge_standard(whole[..size]) == limits.judge_standard(whole)
}

// A unit is one part per million, so the upper limit is pure copper.
pub spec fn could_be_ore(limits: Limits, reading: Reading) -> Bool {
  reading.units + limits.blank.units >= 0 and reading.units <= 1_000_000
}

// The limits that apply to one reading by itself, whatever came before it.
pub spec fn is_near_grade(limits: Limits, control: Control, reading: Reading) -> Bool {
  match control {
    :blank => -limits.blank.units <= reading.units <= limits.blank.units
    :standard(standard) => {
      point = Point { standard, reading }
      not is_high(point, limits.sudden_sigmas) and not is_low(point, limits.sudden_sigmas)
    }
  }
}

spec fn is_high(point: Point, limit: SigmaLimit) -> Bool {
  100 * point.reading.units
    > 100 * point.standard.grade.units + limit.units * point.standard.sd.units
}

spec fn is_low(point: Point, limit: SigmaLimit) -> Bool {
  100 * point.reading.units
    < 100 * point.standard.grade.units - limit.units * point.standard.sd.units
}

spec fn shows_drift(chart: [Point], rule: DriftRule) -> Bool {
  chart.size >= rule.readings
    and ((every i in 0..rule.readings { is_high(chart[i], rule.sigmas) })
      or (every i in 0..rule.readings { is_low(chart[i], rule.sigmas) }))
}
