// Names and amounts. Each one's range is part of its type, so it's checked where it's read.

// The name of a sample, an instrument or a standard.
pub type Name = Text where is_name(it)

fn is_name(text: Str) -> Bool {
  1 <= text.size <= 64
    and text.bytes.all(c => c is 'a'..='z' | 'A'..='Z' | '0'..='9' | '-' | '_' | '.')
}

pub type Grams = Decimal(3)
pub type Mass = Grams where 0 <= it <= 1_000_000
pub type Portion = Grams where 0 < it <= 1_000_000  // What one measurement uses up.
