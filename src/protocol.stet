// Parses a line into a request. README.md lists the commands.
must not panic

import decimal
import ./instruments { JobNumber }
import ./rejection { Rejection }
import ./units { Grams, Mass, Name, Percent, Portion, Reading }

pub type Request = lab(LabRequest) | instrument(InstrumentRequest)

pub type LabRequest =
  | submit(name: Name, mass: Mass, portion: Portion)
  | rush(sample: Name)
  | query(Query)
  | follow(after: Size)
  | order(instrument: Name, order: Order)

pub type Order = stop | park | resume(is_recalibrated: Bool)

pub type Query =
  | sample(name: Name)
  | bench
  | results(after: Size)
  | flagged(after: Name?)
  | history(sample: Name, after: Size)
  | jobs(instrument: Name, after: JobNumber)
  | instruments
  | service(instrument: Name, after: Size)

pub type InstrumentRequest = next | answer(job: JobNumber, reading: Reading?) | ack(job: JobNumber)

// Returns the token, if the line is a LOGIN.
pub fn parse_login(line: [u8]) -> Text? {
  ["LOGIN", token] = (try line.utf8()).words().list()[..] else return none
  token
}

pub fn parse(line: [u8]) -> Request {
  // A FAULT, or a READING with a value, answers its job, whatever bytes follow the job's number.
  // Only a READING of one word can give a reading.
  spec words = line.words().list()
  claim if words[..] is ["READING", word, _, ..] | ["FAULT", word, ..]
      and word.parse_digits(10) is some(number)
      and number <= 1 << 56 {
    succeeds
      and result is :instrument(:answer(answered, reading))
      and answered == number
      and (reading is none or words[..] is ["READING", _, _])
  }

  if parse_answer(line) is some(answer) { return :instrument(answer) }

  text = line.utf8() else fail Rejection.unknown
  match text.words().list()[..] {
    ["SUBMIT", name, mass, portion] =>
      :lab(:submit(parse_name(name), parse_mass(mass), parse_portion(portion)))
    ["RUSH", name] => :lab(:rush(parse_name(name)))
    ["SAMPLE", name] => :lab(:query(:sample(parse_name(name))))
    ["BENCH"] => :lab(:query(:bench))
    ["RESULTS", after] => :lab(:query(:results(parse_number(after))))
    ["FOLLOW", after] => :lab(:follow(parse_number(after)))
    ["FLAGGED"] => :lab(:query(:flagged(none)))
    ["FLAGGED", after] => :lab(:query(:flagged(parse_name(after))))
    ["HISTORY", name, after] => :lab(:query(:history(parse_name(name), parse_number(after))))
    ["JOBS", name, after] => :lab(:query(:jobs(parse_name(name), parse_number(after))))
    ["INSTRUMENTS"] => :lab(:query(:instruments))
    ["SERVICE", name, after] => :lab(:query(:service(parse_name(name), parse_number(after))))
    ["STOP", name] => :lab(:order(parse_name(name), :stop))
    ["PARK", name] => :lab(:order(parse_name(name), :park))
    ["RESUME", name] => :lab(:order(parse_name(name), :resume(false)))
    ["RESUME", name, "recalibrated"] => :lab(:order(parse_name(name), :resume(true)))
    ["NEXT"] => :instrument(:next)
    ["ACK", job] => :instrument(:ack(parse_number(job)))
    [word, ..] if is_command(word) => fail Rejection.bad
    else => fail Rejection.unknown
  }
}

// This works on bytes, since an answer counts even if what follows its job's number isn't text.
fn parse_answer(line: [u8]) -> InstrumentRequest? {
  match line.words().list()[..] {
    ["READING", job, value] => :answer(try read_number(job), parse_reading(value))
    ["FAULT", job, ..] | ["READING", job, _, _, ..] => :answer(try read_number(job), none)
    else => none
  }
}

fn is_command(word: Str) -> Bool {
  word is "SUBMIT" | "RUSH" | "SAMPLE" | "BENCH" | "RESULTS" | "FOLLOW" | "FLAGGED" | "HISTORY"
    | "JOBS" | "INSTRUMENTS" | "SERVICE" | "STOP" | "PARK" | "RESUME" | "NEXT" | "READING" | "FAULT"
    | "ACK"
}

fn parse_name(word: Str) -> Name { Name.of(word) else fail Rejection.bad }

fn parse_grams(word: Str) -> Grams { Grams.read(word) else fail Rejection.bad }

fn parse_mass(word: Str) -> Mass { Mass.of(parse_grams(word)) else fail Rejection.bad }

fn parse_portion(word: Str) -> Portion { Portion.of(parse_grams(word)) else fail Rejection.bad }

fn parse_number(word: Str) -> Size { read_number(word) else fail Rejection.bad }

fn read_number(word: [u8]) -> Size? { Size.of(try word.parse_digits(10)) }

// Returns the number rounded to four places, with halves away from zero. Anything that isn't a
// number in range is none, which is a fault. Rejecting it would give a control a second try.
fn parse_reading(word: [u8]) -> Reading? {
  Reading.of(try Percent.from_decimal(try read_five_places(try word.utf8()), :half_up))
}

type FivePlaces = Decimal(5)  // No later place can change how a reading is rounded.

// Accepts the spellings that `FivePlaces.read` does, but drops any further places.
fn read_five_places(word: Str) -> FivePlaces? {
  number = try decimal.split(word)
  if has_long_exponent(word) { return none }

  digits = number.digits()
  extra_places = max(-number.scale() - FivePlaces.places, 0)
  kept = digits.first_bytes(digits.size - extra_places)
  sign = if number.is_negative { "-" } else { "" }
  FivePlaces.read("{sign}0{kept}e{number.scale() + extra_places}")
}

// A Decimal's exponent has three digits at most, but `decimal.split` takes any.
fn has_long_exponent(word: Str) -> Bool {
  word.lower_ascii().cut('e').1 is some(exponent) and exponent.bytes.count(c => c.is_digit()) > 3
}
