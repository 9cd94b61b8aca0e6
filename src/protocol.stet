// Parses a line into a request. README.md lists the commands.
import ./book { Visit }
import ./readings { Figures, Point, Reading, Solder, Weighed }
import ./rejection { Rejection }
import ./units { Alloy, GoldAlloy, Label, Name, Share, Tolerance, weight_text, WeighingId, Weight }

// Submissions come from scales, and the rest from the owner.
pub type Request = submission(Submission) | command(Command) | query(Query)

pub type Submission = first(Reading) | repeat(ticket: Name, weighing: WeighingId, figures: Figures)

pub type Query =
  | balance(job: Name)
  | statement(job: Name, alloy: GoldAlloy)
  | jobs(after: Name?)
  | closed(after: Name?)
  | history(job: Name, after: WeighingId?)
  | flags(after: WeighingId?)
  | repeats(after: WeighingId?)
  | gaps(after: WeighingId?)
  | held(after: WeighingId?)
  | stock
  | operations
  | benches(after: Name?)

pub type Command =
  | set_scale(scale: Name, tolerance: Tolerance)
  | set_operation(operation: Name, ceiling: Share)
  | void(WeighingId)
  | close(job: Name)
  | open(job: Name)

pub fn parse(line: [u8]) -> Request {
  text = line.utf8() else fail Rejection.unknown_command
  words = text.words().list()
  match words[..] {
    ["ISSUE", ticket, job, ..] => parse_reading(ticket, job, :issue, words[3..])
    ["IN", ticket, job, bench, operation, ..] =>
      parse_reading(ticket, job, :entering(parse_visit(bench, operation)), words[5..])
    ["OUT", ticket, job, bench, operation, ..] =>
      parse_reading(ticket, job, :leaving(parse_visit(bench, operation)), words[5..])
    ["CHECK", ticket, job, ..] => parse_reading(ticket, job, :check, words[3..])
    ["DELIVER", ticket, job, ..] => parse_reading(ticket, job, :departure(:customer), words[3..])
    ["RETURN", ticket, job, ..] => parse_reading(ticket, job, :departure(:store), words[3..])
    ["REPEAT", ticket, id, ..] =>
      :submission(:repeat(parse_name(ticket), parse_id(id), parse_figures(words[3..])))
    ["SCALE", scale, tolerance] =>
      :command(:set_scale(parse_name(scale), parse_tolerance(tolerance)))
    ["OPERATION", operation, ceiling] =>
      :command(:set_operation(parse_name(operation), parse_share(ceiling)))
    ["VOID", id] => :command(:void(parse_id(id)))
    ["CLOSE", job] => :command(:close(parse_name(job)))
    ["OPEN", job] => :command(:open(parse_name(job)))
    ["BALANCE", job] => :query(:balance(parse_name(job)))
    ["STATEMENT", job, alloy] => :query(:statement(parse_name(job), parse_gold_alloy(alloy)))
    ["JOBS"] => :query(:jobs(none))
    ["JOBS", after] => :query(:jobs(parse_name(after)))
    ["CLOSED"] => :query(:closed(none))
    ["CLOSED", after] => :query(:closed(parse_name(after)))
    ["HISTORY", job] => :query(:history(parse_name(job), none))
    ["HISTORY", job, after] => :query(:history(parse_name(job), parse_id(after)))
    ["FLAGS"] => :query(:flags(none))
    ["FLAGS", after] => :query(:flags(parse_id(after)))
    ["REPEATS"] => :query(:repeats(none))
    ["REPEATS", after] => :query(:repeats(parse_id(after)))
    ["GAPS"] => :query(:gaps(none))
    ["GAPS", after] => :query(:gaps(parse_id(after)))
    ["HELD"] => :query(:held(none))
    ["HELD", after] => :query(:held(parse_id(after)))
    ["STOCK"] => :query(:stock)
    ["OPERATIONS"] => :query(:operations)
    ["BENCHES"] => :query(:benches(none))
    ["BENCHES", after] => :query(:benches(parse_name(after)))
    [word, ..] if is_command(word) => fail Rejection.bad_arguments
    else => fail Rejection.unknown_command
  }
}

fn is_command(word: Str) -> Bool {
  word is "ISSUE" | "IN" | "OUT" | "CHECK" | "DELIVER" | "RETURN" | "REPEAT" | "SCALE" | "OPERATION"
    | "VOID" | "CLOSE" | "OPEN" | "BALANCE" | "JOBS" | "CLOSED" | "HISTORY" | "FLAGS" | "REPEATS"
    | "GAPS" | "HELD" | "STOCK" | "OPERATIONS" | "BENCHES" | "STATEMENT"
}

fn parse_reading(ticket: Str, job: Str, take point: Point, words: [Str]) -> Request {
  figures = parse_figures(words)
  if point is :issue | :departure(_) and not figures.has_only_pieces() {
    fail Rejection.bad_arguments
  }

  :submission(:first(Reading { ticket: parse_name(ticket), job: parse_name(job), point, figures }))
}

fn parse_visit(bench: Str, operation: Str) -> Visit {
  Visit { bench: parse_name(bench), operation: parse_name(operation) }
}

// Parses an alloy, and then at least one `key=value`. No key may come twice.
fn parse_figures(words: [Str]) -> Figures {
  if words.size < 2 { fail Rejection.bad_arguments }
  var figures = Figures { alloy: parse_alloy(words[0]) }, keys = Set<Text>()
  for word in words[1..] {
    (key, rest) = word.cut('=')
    value = rest else fail Rejection.bad_arguments
    if not keys.add(key) { fail Rejection.bad_arguments }
    match key {
      "from" => figures.from = value.split(',').map(label => parse_label(label))
      "scrap" => figures.scrap = parse_weight(value)
      "solder" => figures.solder = parse_solder(value, figures.alloy)
      _ if value == "?" => {
        if figures.rest is not none { fail Rejection.bad_arguments }
        figures.rest = parse_name(key)
      }
      else => figures.pieces.push(Weighed { name: parse_name(key), weight: parse_weight(value) })
    }
  }

  if figures.rest is not none and figures.pieces.is_empty() { fail Rejection.bad_arguments }
  figures
}

// Parses `grams@alloy`, or just `grams`.
fn parse_solder(word: Str, line_alloy: Alloy) -> Solder {
  (weight, alloy) = word.cut('@')
  Solder {
    weight: parse_weight(weight),
    alloy: if alloy is some(own) { parse_alloy(own) } else { line_alloy },
  }
}

fn parse_name(word: Str) -> Name { Name.of(word) else fail Rejection.bad_name }

fn parse_label(word: Str) -> Label {
  number = word.strip_prefix("#") else return parse_name(word)
  Label("#{parse_id(number)}")
}

fn parse_thousandths(word: Str) -> Int {
  units.read_thousandths(word) else fail Rejection.bad_number
}

fn parse_number(word: Str) -> Int { word.parse_digits(10) else fail Rejection.bad_number }

fn parse_id(word: Str) -> WeighingId {
  WeighingId.of(parse_number(word)) else fail Rejection.bad_number
}

fn parse_share(word: Str) -> Share {
  Share.of(parse_thousandths(word)) else fail Rejection.bad_number
}

fn parse_alloy(word: Str) -> Alloy { Alloy.of(parse_number(word)) else fail Rejection.bad_number }

fn parse_gold_alloy(word: Str) -> GoldAlloy {
  GoldAlloy.of(parse_alloy(word)) else fail Rejection.bad_number
}

fn parse_weight(word: Str) -> Weight {
  Weight.of(parse_thousandths(word)) else fail Rejection.bad_number
}

fn parse_tolerance(word: Str) -> Tolerance {
  Tolerance.of(parse_thousandths(word)) else fail Rejection.bad_number
}

// Writes a reading as a scale would send it.
pub fn reading_text(reading: Reading) -> Text {
  Reading { ticket, job, point, figures } = reading
  var text = match point {
    :issue => "ISSUE {ticket} {job}"
    :entering(visit) => "IN {ticket} {job} {visit.bench} {visit.operation}"
    :leaving(visit) => "OUT {ticket} {job} {visit.bench} {visit.operation}"
    :check => "CHECK {ticket} {job}"
    :departure(:customer) => "DELIVER {ticket} {job}"
    :departure(:store) => "RETURN {ticket} {job}"
  }

  text.add(" {figures.alloy}")
  for piece in figures.pieces { text.add(" {piece.name}={weight_text(piece.weight)}") }

  if figures.rest is some(name) { text.add(" {name}=?") }
  if not figures.from.is_empty() { text.add(" from={figures.from.join(",")}") }
  if figures.scrap is some(scrap) { text.add(" scrap={weight_text(scrap)}") }
  if figures.solder is some(solder) {
    text.add(" solder={weight_text(solder.weight)}@{solder.alloy}")
  }

  text
}
