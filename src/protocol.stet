// Parses a line into a request. README.md lists the commands.
//
// On bad input, a function named `parse…` fails with a Rejection, and one named `try_parse…`
// returns none.
must not panic

import decimal
import ./instruments { JobNumber }
import ./rejection { Rejection }
import ./units { Grams, Mass, Name, Percent, Portion, Reading }

pub type Request = lab(LabRequest) | instrument(InstrumentRequest)

pub type LabRequest =
  | submit(name: Name, mass: Mass, portion: Portion)
  | rush(sample: Name)
  | query(Query)
  | follow(after: Size)
  | order(instrument: Name, order: Order)

pub type Order = stop | park | resume(is_recalibrated: Bool)

pub type Query =
  | sample(name: Name)
  | bench
  | results(after: Size)
  | flagged(after: Name?)
  | history(sample: Name, after: Size)
  | jobs(instrument: Name, after: JobNumber)
  | instruments
  | service(instrument: Name, after: Size)

pub type InstrumentRequest = next | answer(job: JobNumber, reading: Reading?) | ack(job: JobNumber)

// Returns the token, if the line is a LOGIN.
pub fn try_parse_login(line: [u8]) -> Text? {
  ["LOGIN", token] = (try line.utf8()).words().list()[..] else return none
  token
}

pub fn parse(line: [u8]) -> Request {
  // A FAULT, or a READING with a value, answers its job, whatever bytes follow the job's number.
  // Only a READING of one word can give a reading.
  spec words = line.words().list()
  claim if words[..] is ["READING", word, _, ..] | ["FAULT", word, ..]
      and word.parse_digits(10) is some(number)
      and number <= 1 << 56 {
    succeeds
      and result is :instrument(:answer(answered, reading))
      and answered == number
      and (reading is none or words[..] is ["READING", _, _])
  }

  parse_words(line.words().list()) catch Rejection(reason) {
    // An answer counts even if what follows its job's number isn't text, but no other line does.
    fail if line.utf8() is none { Rejection.unknown } else { reason }
  }
}

fn parse_words(words: [[u8]]) -> Request {
  [command, ..] = words else fail Rejection.unknown
  var rest = Arguments { words: words[1..] }
  request: Request = match command {
    "SUBMIT" => :lab(:submit(rest.parse_name(), rest.parse_mass(), rest.parse_portion()))
    "RUSH" => :lab(:rush(rest.parse_name()))
    "SAMPLE" => :lab(:query(:sample(rest.parse_name())))
    "BENCH" => :lab(:query(:bench))
    "RESULTS" => :lab(:query(:results(rest.parse_number())))
    "FOLLOW" => :lab(:follow(rest.parse_number()))
    "FLAGGED" => :lab(:query(:flagged(if rest.is_empty() { none } else { rest.parse_name() })))
    "HISTORY" => :lab(:query(:history(rest.parse_name(), rest.parse_number())))
    "JOBS" => :lab(:query(:jobs(rest.parse_name(), rest.parse_number())))
    "INSTRUMENTS" => :lab(:query(:instruments))
    "SERVICE" => :lab(:query(:service(rest.parse_name(), rest.parse_number())))
    "STOP" => :lab(:order(rest.parse_name(), :stop))
    "PARK" => :lab(:order(rest.parse_name(), :park))
    "RESUME" => :lab(:order(rest.parse_name(), :resume(rest.skip_if("recalibrated"))))
    "NEXT" => :instrument(:next)
    "READING" => :instrument(:answer(rest.parse_number(), rest.parse_value()))
    "FAULT" => :instrument(:answer(rest.parse_number(), none))
    "ACK" => :instrument(:ack(rest.parse_number()))
    else => fail Rejection.unknown
  }

  // An answer may have further words, since rejecting it would give a control a second try.
  if not rest.is_empty() and request is not :instrument(:answer(_, _)) { fail Rejection.bad }
  request
}

// The words of a request that haven't been used yet. Each `parse_` method takes the next one.
type Arguments { words: [[u8]] }

fn Arguments.is_empty(self) -> Bool { @words.is_empty() }

fn Arguments.parse_word(edit self) -> [u8] {
  [word, ..] = @words else fail Rejection.bad
  @words = @words[1..]
  word
}

// Takes the next word only if it's this one, and returns whether it was.
fn Arguments.skip_if(edit self, expected: Str) -> Bool {
  [word, ..] = @words else return false
  if word != expected { return false }
  @words = @words[1..]
  true
}

fn Arguments.parse_text(edit self) -> Str { @parse_word().utf8() else fail Rejection.bad }

fn Arguments.parse_name(edit self) -> Name { Name.of(@parse_text()) else fail Rejection.bad }

fn Arguments.parse_grams(edit self) -> Grams { Grams.read(@parse_text()) else fail Rejection.bad }

fn Arguments.parse_mass(edit self) -> Mass { Mass.of(@parse_grams()) else fail Rejection.bad }

fn Arguments.parse_portion(edit self) -> Portion {
  Portion.of(@parse_grams()) else fail Rejection.bad
}

fn Arguments.parse_number(edit self) -> Size {
  number = @parse_word().parse_digits(10) else fail Rejection.bad
  Size.of(number) else fail Rejection.bad
}

// A READING has to have a value. If that's anything but one number, it's none, which is a fault.
fn Arguments.parse_value(edit self) -> Reading? {
  reading = try_parse_reading(@parse_word())
  if @is_empty() { reading } else { none }
}

// Returns the number rounded to four places, with halves away from zero, if it's then in range.
fn try_parse_reading(word: [u8]) -> Reading? {
  Reading.of(try Percent.from_decimal(try try_parse_five_places(try word.utf8()), :half_up))
}

type FivePlaces = Decimal(5)  // No later place can change how a reading is rounded.

// Accepts the spellings that `FivePlaces.read` does, but drops any further places.
fn try_parse_five_places(word: Str) -> FivePlaces? {
  number = try decimal.split(word)
  if has_long_exponent(word) { return none }

  digits = number.digits()
  extra_places = max(-number.scale() - FivePlaces.places, 0)
  kept = digits.first_bytes(digits.size - extra_places)
  sign = if number.is_negative { "-" } else { "" }
  FivePlaces.read("{sign}0{kept}e{number.scale() + extra_places}")
}

// A Decimal's exponent has three digits at most, but `decimal.split` takes any.
fn has_long_exponent(word: Str) -> Bool {
  word.lower_ascii().cut('e').1 is some(exponent) and exponent.bytes.count(c => c.is_digit()) > 3
}
