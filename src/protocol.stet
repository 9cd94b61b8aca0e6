// Parses a line into a request. README.md lists the commands.
import ./readings { Figures, Reading, Weighed }
import ./rejection { Rejection }
import ./units { Alloy, Name, Tolerance, Weight }

// Readings come from scales, and the rest from the owner.
pub type Request = reading(Reading) | command(Command) | query(Query)

pub type Query = balance(job: Name) | jobs(after: Name?)

pub type Command = set_scale(scale: Name, tolerance: Tolerance)

pub fn parse(line: [u8]) -> Request {
  text = line.utf8() else fail Rejection.unknown_command
  words = text.words().list()
  match words[..] {
    ["ISSUE", ticket, job, _, ..] => :reading(Reading {
      ticket: parse_name(ticket),
      job: parse_name(job),
      figures: parse_figures(words[3..]),
    })
    ["SCALE", scale, tolerance] =>
      :command(:set_scale(parse_name(scale), parse_tolerance(tolerance)))
    ["BALANCE", job] => :query(:balance(parse_name(job)))
    ["JOBS"] => :query(:jobs(none))
    ["JOBS", after] => :query(:jobs(parse_name(after)))
    [word, ..] if is_command(word) => fail Rejection.bad_arguments
    else => fail Rejection.unknown_command
  }
}

fn is_command(word: Str) -> Bool { word is "ISSUE" | "SCALE" | "BALANCE" | "JOBS" }

// Parses an alloy, and then at least one `key=value`. No key may come twice.
fn parse_figures(words: [Str]) -> Figures {
  if words.size < 2 { fail Rejection.bad_arguments }
  var figures = Figures { alloy: parse_alloy(words[0]) }, keys = Set<Text>()
  for word in words[1..] {
    (key, rest) = word.cut('=')
    value = rest else fail Rejection.bad_arguments
    if not keys.add(key) { fail Rejection.bad_arguments }
    figures.pieces.push(Weighed { name: parse_name(key), weight: parse_weight(value) })
  }

  figures
}

fn parse_name(word: Str) -> Name { Name.of(word) else fail Rejection.bad_name }

fn parse_thousandths(word: Str) -> Int {
  units.read_thousandths(word) else fail Rejection.bad_number
}

fn parse_number(word: Str) -> Int { word.parse_digits(10) else fail Rejection.bad_number }

fn parse_alloy(word: Str) -> Alloy { Alloy.of(parse_number(word)) else fail Rejection.bad_number }

fn parse_weight(word: Str) -> Weight {
  Weight.of(parse_thousandths(word)) else fail Rejection.bad_number
}

fn parse_tolerance(word: Str) -> Tolerance {
  Tolerance.of(parse_thousandths(word)) else fail Rejection.bad_number
}
