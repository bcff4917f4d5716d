const limits: Limits = Limits { blank: 0.005 }
const standard: Standard = Standard { name: "mid", grade: 1, sd: 0.01 }

// Judges the last of these readings, which are oldest first.
fn judge(readings: [Reading]) -> Failure? {
  limits.judge_standard(readings.reversed().map(reading => Point { standard, reading }))
}

test "a blank may be as far from zero as the limit, on either side" {
  expect limits.judge_blank(0.005) is none
  expect limits.judge_blank(-0.005) is none
  expect limits.judge_blank(0.0051) == :blank
  expect limits.judge_blank(-0.0051) == :blank
}

test "one reading beyond three deviations is a sudden error" {
  expect judge([1.03]) is none
  expect judge([0.97]) is none
  expect judge([1.0301]) == :sudden
  expect judge([0.9699]) == :sudden
  expect judge([-1_000_000]) == :sudden
}

test "two beyond two deviations are drift, if they're on the same side" {
  expect judge([1.0201, 1.0201]) == :drift
  expect judge([0.9799, 0.9799]) == :drift
  expect judge([1.02, 1.0201]) is none
  expect judge([0.9799, 1.0201]) is none
}

test "four in a row beyond one deviation are drift" {
  expect judge([1.011, 1.011, 1.011]) is none
  expect judge([1, 1.011, 1.011, 1.011, 1.011]) == :drift
  expect judge([1.011, 1.011, 1.01, 1.011, 1.011]) is none
}

test "ten in a row on one side are drift, until a reading breaks the run" {
  low: Reading = 0.9999
  expect judge(List.filled(9, low)) is none
  expect judge(List.filled(10, low)) == :drift
  expect judge(List.filled(11, low)) == :drift
  expect judge(List.filled(11, low) + [1]) is none
}

test "an old reading is judged by the grade that the standard had then" {
  earlier = Point { standard: Standard { ..standard, grade: 1.025 }, reading: 1.025 }
  expect limits.judge_standard([Point { standard, reading: 1.025 }, earlier]) is none
}

test "ore may read from as far below zero as a blank, up to pure copper" {
  expect limits.is_possible(-0.005) and limits.is_possible(100)
  expect not limits.is_possible(-0.0051) and not limits.is_possible(100.0001)
}

test "the default limits are Westgard's" {
  expect limits.sudden_sigmas == 3
  expect limits.drift.map(rule => (Int(rule.readings), rule.sigmas.units))
    == [(2, 200), (4, 100), (10, 0)]
}
