// Parses a line into a request. README.md lists the commands.
import ./rejection { Rejection }
import ./units { Name, Tolerance }

pub type Command = set_scale(scale: Name, tolerance: Tolerance)

pub fn parse(line: [u8]) -> Command {
  text = line.utf8() else fail Rejection.unknown_command
  match text.words().list()[..] {
    ["SCALE", scale, tolerance] => :set_scale(parse_name(scale), parse_tolerance(tolerance))
    [word, ..] if is_command(word) => fail Rejection.bad_arguments
    else => fail Rejection.unknown_command
  }
}

fn is_command(word: Str) -> Bool { word is "SCALE" }

fn parse_name(word: Str) -> Name { Name.of(word) else fail Rejection.bad_name }

fn parse_thousandths(word: Str) -> Int {
  units.read_thousandths(word) else fail Rejection.bad_number
}

fn parse_tolerance(word: Str) -> Tolerance {
  Tolerance.of(parse_thousandths(word)) else fail Rejection.bad_number
}
