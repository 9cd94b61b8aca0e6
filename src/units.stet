// Names and quantities. Every quantity is a whole number, and its range is part of its type, so
// it's checked once, where it's read from a line or from the disk.

pub type Name = Text where is_name(it)

fn is_name(text: Str) -> Bool {
  1 <= text.size <= 32
    and text.bytes.all(c => c is 'a'..='z' | 'A'..='Z' | '0'..='9' | '-' | '_' | '.' | '/')
}

pub const max_weight = 100_000_000  // 100 kg

// What a scale reads, in milligrams.
pub type Weight = Int where 1 <= it <= max_weight

// The parts of gold in a thousand, so 18 carats is 750.
pub type Alloy = Int where 0 <= it <= 1_000

// An alloy with some gold in it, so that gold can be given as a weight of it.
pub type GoldAlloy = Alloy where 1 <= it

// Pure gold, in micrograms. That's a Weight times an Alloy, with nothing to round.
pub type Gold = Int where 0 <= it <= max_weight * 1_000

pub const whole_share = 100_000

// A part of some metal's weight, in thousandths of a percent.
pub type Share = Int where 0 <= it <= whole_share

// Weighings count from 1, in the order that they arrived.
pub type WeighingId = Int where 1 <= it

// What a piece goes by. That's its name, or `#3` for the metal that weighing 3 missed.
pub type Label = Text where is_name(it) or number_in(it) is not none

pub fn number_in(label: Str) -> WeighingId? {
  digits = try label.strip_prefix("#")
  WeighingId.of(try digits.parse_digits(10))
}

// How far one reading of a scale may be from the truth, either way, in milligrams.
pub type Tolerance = Int where 0 <= it <= max_weight

type Hundredths = Decimal(2)
type Thousandths = Decimal(3)
type Millionths = Decimal(6)

// Reads a number with up to three places as a count of thousandths, such as grams as milligrams.
// An Italian scale may write a decimal comma.
pub fn read_thousandths(word: Str) -> Int? {
  if not word.bytes.all(c => c is '0'..='9' | '.' | ',') { return none }
  (try Thousandths.read(word.replace(",", "."))).units
}

pub fn weight_text(milligrams: Int) -> Text { Thousandths.units(milligrams).text() }

pub fn hundredths_text(hundredths: Int) -> Text { Hundredths.units(hundredths).text() }

pub fn share_text(share: Share) -> Text { "{Thousandths.units(share).text()}%" }

pub fn gold_text(micrograms: Int) -> Text { Millionths.units(micrograms).text() }

expect weight_text(4_250) == "4.250"
expect hundredths_text(-4) == "-0.04"
expect gold_text(-750) == "-0.000750"

expect read_thousandths("4.25") == 4_250
expect read_thousandths("4,250") == 4_250
expect read_thousandths("12") == 12_000

expect read_thousandths(each("", ".", "-1", "+1", "1e3", "0.0001", "1.000,5", "9".repeat(30)))
  is none
