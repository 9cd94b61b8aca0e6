// Names and quantities. Every quantity is a whole number, and its range is part of its type, so
// it's checked once, where it's read from a line or from the disk.

pub type Name = Text where is_name(it)

fn is_name(text: Str) -> Bool {
  1 <= text.size <= 32
    and text.bytes.all(c => c is 'a'..='z' | 'A'..='Z' | '0'..='9' | '-' | '_' | '.' | '/')
}

pub const max_weight = 100_000_000  // 100 kg

// How far one reading of a scale may be from the truth, either way, in milligrams.
pub type Tolerance = Int where 0 <= it <= max_weight

type Thousandths = Decimal(3)

// Reads a number with up to three places as a count of thousandths, such as grams as milligrams.
// An Italian scale may write a decimal comma.
pub fn read_thousandths(word: Str) -> Int? {
  if not word.bytes.all(c => c is '0'..='9' | '.' | ',') { return none }
  (try Thousandths.read(word.replace(",", "."))).units
}

expect read_thousandths("4.25") == 4_250
expect read_thousandths("4,250") == 4_250
expect read_thousandths("12") == 12_000

expect read_thousandths(each("", ".", "-1", "+1", "1e3", "0.0001", "1.000,5", "9".repeat(30)))
  is none
