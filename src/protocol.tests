// These tests start from a known number and spell it, so they share no arithmetic with the parser.

// Returns the reading in parts per million, or none for a fault.
fn reading_of(value: Str) -> Int? {
  :instrument(:answer(7, reading)) = parse("READING 7 {value}") else panic("it's an answer")
  reading?.units
}

type Digit = Int where 0 <= it <= 9
type Exponent = Int where -999 <= it <= 999
type Ppm = Int where 0 <= it <= 10_000_000_001  // Just over a million percent.

// Spells these digits, of which the last `places` are a fraction, with this exponent.
fn spell(digits: Str, places: Int, exponent: Exponent?) -> Text {
  moved = places + (exponent else 0)
  padded = (digits + "0".repeat(max(-moved, 0))).pad_start(max(moved, 0), '0')
  point = padded.size - max(moved, 0)
  suffix: Text = if exponent is some(power) { "e{power}" } else { "" }
  "{padded[..point]}.{padded[point..]}{suffix}"
}

test "a number is rounded to four places, with halves away from zero, however it's spelled" (
  ppm: Ppm,
  further: List<Digit>,
  exponent: Exponent?,
) {
  spelled = spell("{ppm}" + further.map(digit => "{digit}").join(""), 4 + further.size, exponent)
  rounded = if further.first() is some(5..=9) { ppm + 1 } else { ppm }
  for (sign, factor) in [("", 1), ("+", 1), ("-", -1)] {
    expected: Int? = if rounded <= 10_000_000_000 { factor * rounded } else { none }
    expect reading_of(sign + spelled) == expected
  }
}

test "the limit of a million percent applies once a number is rounded" {
  (sign, factor) = each(("", 1), ("-", -1))
  expect reading_of("{sign}1000000.0000499") == factor * 10_000_000_000
  for value in ["1000000.00005", "92233720368547.75807", "92233720368547.75808", "9".repeat(999)] {
    expect reading_of(sign + value) is none
  }
}

// None of these needs more places than a mass has.
test "a number has the spellings that a mass has, and anything else is a fault" {
  for sign in ["", "+", "-", "--", "x", "0 "] {
    for digits in ["0", "00", "10", "10.", "10.00", ".0", ".", "0.0.0", "0,0", "1_0", "٣"] {
      for ending in [
        "", "e", "e1", "E+001", "e-002", "e0001", "E-0001", "e+-1", "e1.0", "%", " 0",
      ] {
        value = "{sign}{digits}{ending}"
        expect reading_of(value) == Grams.read(value).map(grams => 10 * grams.units)
      }
    }
  }
}

test "any text after the job's number is an answer" (value: Text) {
  if value.bytes.all(c => c.is_space()) {
    expect reading_of(value) fails Rejection.bad
  } else {
    _ = reading_of(value)
  }
}

test "a value that can't be seen is a fault, unless it's ASCII whitespace" {
  expect reading_of(each("\u{200d}", "\u{a0}", "\u{b}")) is none
}

type HighByte = u8 where it >= 128

test "a FAULT is the same whatever follows it, and so is a READING with a byte that isn't ASCII" (
  before: List<u8>,
  high: HighByte,
  after: List<u8>,
) {
  fault: Request = :instrument(:answer(7, none))
  expect parse(concat(["FAULT 7 ", before])) == fault
  for start in ["FAULT 7 ", "READING 7 ", "READING 7 1.2"] {
    expect parse(concat([start, before, [high], after])) == fault
  }
}

test "an answer still needs a job's number, and a READING needs a value" {
  expect parse("READING 7 \t") fails Rejection.bad
  for line in ["READING", "READING -7 0", "READING 7.0 OVER RANGE", "FAULT {(1 << 56) + 1} x"] {
    expect parse(line) fails Rejection.bad
    expect parse(concat([line, " ", [0xff]])) fails Rejection.unknown
  }
}

const requests: List<Str> = [
  "SUBMIT A 10 1",
  "RUSH A",
  "SAMPLE A",
  "BENCH",
  "RESULTS 0",
  "FOLLOW 0",
  "FLAGGED A",
  "HISTORY A 0",
  "JOBS icp 0",
  "INSTRUMENTS",
  "SERVICE icp 0",
  "STOP icp",
  "PARK icp",
  "RESUME icp recalibrated",
  "NEXT",
  "ACK 1",
]

test "any request but an answer is bad with an extra word, and unknown if it isn't text" {
  for request in requests {
    expect parse(request) succeeds
    expect parse("{request} 1") fails Rejection.bad
    for gap in ["", " "] {
      expect parse(concat([request, gap, [0xff]])) fails Rejection.unknown
    }
  }

  expect parse(" ") fails Rejection.unknown
}
