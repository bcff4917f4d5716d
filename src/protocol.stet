// Parses a line into a request. README.md lists the commands.
must not panic

import ./rejection { Rejection }
import ./units { Grams, Mass, Name, Portion }

pub type Request = lab(LabRequest) | instrument(InstrumentRequest)

pub type LabRequest = submit(name: Name, mass: Mass, portion: Portion) | query(Query)

pub type Query = sample(name: Name) | bench

pub type InstrumentRequest = next

// Returns the token, if the line is a LOGIN.
pub fn parse_login(line: [u8]) -> Text? {
  ["LOGIN", token] = (try line.utf8()).words().list()[..] else return none
  token
}

pub fn parse(line: [u8]) -> Request {
  text = line.utf8() else fail Rejection.unknown
  match text.words().list()[..] {
    ["SUBMIT", name, mass, portion] =>
      :lab(:submit(parse_name(name), parse_mass(mass), parse_portion(portion)))
    ["SAMPLE", name] => :lab(:query(:sample(parse_name(name))))
    ["BENCH"] => :lab(:query(:bench))
    ["NEXT"] => :instrument(:next)
    [word, ..] if is_command(word) => fail Rejection.bad
    else => fail Rejection.unknown
  }
}

fn is_command(word: Str) -> Bool { word is "SUBMIT" | "SAMPLE" | "BENCH" | "NEXT" }

fn parse_name(word: Str) -> Name { Name.of(word) else fail Rejection.bad }

fn parse_grams(word: Str) -> Grams { Grams.read(word) else fail Rejection.bad }

fn parse_mass(word: Str) -> Mass { Mass.of(parse_grams(word)) else fail Rejection.bad }

fn parse_portion(word: Str) -> Portion { Portion.of(parse_grams(word)) else fail Rejection.bad }
