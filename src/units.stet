// Names and amounts. Each one's range is part of its type, so it's checked where it's read.

// The name of a sample, an instrument or a standard.
pub type Name = Text where is_name(it)

fn is_name(text: Str) -> Bool {
  1 <= text.size <= 64
    and text.bytes.all(c => c is 'a'..='z' | 'A'..='Z' | '0'..='9' | '-' | '_' | '.')
}

pub type Grams = Decimal(3)
pub type Mass = Grams where 0 <= it <= 1_000_000
pub type Portion = Grams where 0 < it <= 1_000_000  // What one measurement uses up.

pub type Percent = Decimal(4)  // Of copper, by mass.
pub type Grade = Percent where 0 < it <= 100

// What an instrument reports. It may be absurd, since a control has to be able to fail that way.
pub type Reading = Percent where -1_000_000 <= it <= 1_000_000
