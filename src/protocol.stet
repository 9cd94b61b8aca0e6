// Parses a line into a request. README.md lists the commands.
import ./book { Visit }
import ./readings { Figures, Point, Reading, Solder, Weighed }
import ./rejection { Rejection }
import ./units { Alloy, GoldAlloy, Label, Name, Share, Tolerance, weight_text, WeighingId, Weight }

// Submissions come from scales, and the rest from the owner.
pub type Request = submission(Submission) | command(Command) | query(Query)

pub type Submission = first(Reading) | repeat(ticket: Name, weighing: WeighingId, figures: Figures)

pub type Query =
  | balance(job: Name)
  | statement(job: Name, alloy: GoldAlloy)
  | jobs(after: Name?)
  | closed(after: Name?)
  | history(job: Name, after: WeighingId?)
  | flags(after: WeighingId?)
  | repeats(after: WeighingId?)
  | gaps(after: WeighingId?)
  | held(after: WeighingId?)
  | stock
  | operations
  | benches(after: Name?)

pub type Command =
  | set_scale(scale: Name, tolerance: Tolerance)
  | set_operation(operation: Name, ceiling: Share)
  | void(WeighingId)
  | close(job: Name)
  | open(job: Name)

// The first word alone decides whether a line is a command, and each command checks its own
// arguments. So a slip in those is never `unknown_command`, which closes the connection.
pub fn parse(line: [u8]) -> Request {
  text = line.utf8() else fail Rejection.unknown_command
  words = text.words().list()
  if words.is_empty() { fail Rejection.unknown_command }
  arguments = words[1..]
  match words[0] {
    "ISSUE" => parse_reading(arguments, :issue)
    "IN" => parse_reading(arguments, :entering(parse_visit(arguments)))
    "OUT" => parse_reading(arguments, :leaving(parse_visit(arguments)))
    "CHECK" => parse_reading(arguments, :check)
    "DELIVER" => parse_reading(arguments, :departure(:customer))
    "RETURN" => parse_reading(arguments, :departure(:store))
    "REPEAT" => {
      [ticket, id, ..] = arguments else fail Rejection.bad_arguments
      :submission(:repeat(parse_name(ticket), parse_id(id), parse_figures(arguments[2..])))
    }
    "SCALE" => {
      [scale, tolerance] = arguments else fail Rejection.bad_arguments
      :command(:set_scale(parse_name(scale), parse_tolerance(tolerance)))
    }
    "OPERATION" => {
      [operation, ceiling] = arguments else fail Rejection.bad_arguments
      :command(:set_operation(parse_name(operation), parse_share(ceiling)))
    }
    "VOID" => :command(:void(parse_id(only_word(arguments))))
    "CLOSE" => :command(:close(parse_name(only_word(arguments))))
    "OPEN" => :command(:open(parse_name(only_word(arguments))))
    "BALANCE" => :query(:balance(parse_name(only_word(arguments))))
    "STATEMENT" => {
      [job, alloy] = arguments else fail Rejection.bad_arguments
      :query(:statement(parse_name(job), parse_gold_alloy(alloy)))
    }
    "HISTORY" => {
      if not (1 <= arguments.size <= 2) { fail Rejection.bad_arguments }
      :query(:history(parse_name(arguments[0]), parse_optional_id(arguments[1..])))
    }
    "JOBS" => :query(:jobs(parse_optional_name(arguments)))
    "CLOSED" => :query(:closed(parse_optional_name(arguments)))
    "BENCHES" => :query(:benches(parse_optional_name(arguments)))
    "FLAGS" => :query(:flags(parse_optional_id(arguments)))
    "REPEATS" => :query(:repeats(parse_optional_id(arguments)))
    "GAPS" => :query(:gaps(parse_optional_id(arguments)))
    "HELD" => :query(:held(parse_optional_id(arguments)))
    "STOCK" => without_arguments(arguments, :stock)
    "OPERATIONS" => without_arguments(arguments, :operations)
    else => fail Rejection.unknown_command
  }
}

fn only_word(arguments: [Str]) -> Str {
  [word] = arguments else fail Rejection.bad_arguments
  word
}

fn parse_optional_name(arguments: [Str]) -> Name? {
  if arguments.is_empty() { none } else { parse_name(only_word(arguments)) }
}

fn parse_optional_id(arguments: [Str]) -> WeighingId? {
  if arguments.is_empty() { none } else { parse_id(only_word(arguments)) }
}

fn without_arguments(arguments: [Str], take query: Query) -> Request {
  if not arguments.is_empty() { fail Rejection.bad_arguments }
  :query(query)
}

// The arguments are a ticket, a job, the two words of any visit, and then the figures.
fn parse_reading(arguments: [Str], take point: Point) -> Request {
  [ticket, job, ..] = arguments else fail Rejection.bad_arguments
  figures_start = if point is :entering(_) | :leaving(_) { 4 } else { 2 }
  figures = parse_figures(arguments[figures_start..])
  if point is :issue | :departure(_) and not figures.has_only_pieces() {
    fail Rejection.bad_arguments
  }

  :submission(:first(Reading { ticket: parse_name(ticket), job: parse_name(job), point, figures }))
}

fn parse_visit(arguments: [Str]) -> Visit {
  [_ticket, _job, bench, operation, ..] = arguments else fail Rejection.bad_arguments
  Visit { bench: parse_name(bench), operation: parse_name(operation) }
}

// Parses an alloy, and then at least one `key=value`. No key may come twice.
fn parse_figures(words: [Str]) -> Figures {
  if words.size < 2 { fail Rejection.bad_arguments }
  var figures = Figures { alloy: parse_alloy(words[0]) }, keys = Set<Text>()
  for word in words[1..] {
    (key, rest) = word.cut('=')
    value = rest else fail Rejection.bad_arguments
    if not keys.add(key) { fail Rejection.bad_arguments }
    match key {
      "from" => figures.from = value.split(',').map(label => parse_label(label))
      "scrap" => figures.scrap = parse_weight(value)
      "solder" => figures.solder = parse_solder(value, figures.alloy)
      _ if value == "?" => {
        if figures.unweighed is not none { fail Rejection.bad_arguments }
        figures.unweighed = parse_name(key)
      }
      else => figures.pieces.push(Weighed { name: parse_name(key), weight: parse_weight(value) })
    }
  }

  if figures.unweighed is not none and figures.pieces.is_empty() { fail Rejection.bad_arguments }
  figures
}

// Parses `grams@alloy`, or just `grams`.
fn parse_solder(word: Str, line_alloy: Alloy) -> Solder {
  (weight, alloy) = word.cut('@')
  Solder {
    weight: parse_weight(weight),
    alloy: if alloy is some(own) { parse_alloy(own) } else { line_alloy },
  }
}

fn parse_name(word: Str) -> Name { Name.of(word) else fail Rejection.bad_name }

fn parse_label(word: Str) -> Label {
  number = word.strip_prefix("#") else return parse_name(word)
  Label("#{parse_id(number)}")
}

fn parse_thousandths(word: Str) -> Int {
  units.read_thousandths(word) else fail Rejection.bad_number
}

fn parse_number(word: Str) -> Int { word.parse_digits(10) else fail Rejection.bad_number }

fn parse_id(word: Str) -> WeighingId {
  WeighingId.of(parse_number(word)) else fail Rejection.bad_number
}

fn parse_share(word: Str) -> Share {
  Share.of(parse_thousandths(word)) else fail Rejection.bad_number
}

fn parse_alloy(word: Str) -> Alloy { Alloy.of(parse_number(word)) else fail Rejection.bad_number }

fn parse_gold_alloy(word: Str) -> GoldAlloy {
  GoldAlloy.of(parse_alloy(word)) else fail Rejection.bad_number
}

fn parse_weight(word: Str) -> Weight {
  Weight.of(parse_thousandths(word)) else fail Rejection.bad_number
}

fn parse_tolerance(word: Str) -> Tolerance {
  Tolerance.of(parse_thousandths(word)) else fail Rejection.bad_number
}

// Writes a reading as a scale would send it.
pub fn reading_text(reading: Reading) -> Text {
  Reading { ticket, job, point, figures } = reading
  var text = match point {
    :issue => "ISSUE {ticket} {job}"
    :entering(visit) => "IN {ticket} {job} {visit.bench} {visit.operation}"
    :leaving(visit) => "OUT {ticket} {job} {visit.bench} {visit.operation}"
    :check => "CHECK {ticket} {job}"
    :departure(:customer) => "DELIVER {ticket} {job}"
    :departure(:store) => "RETURN {ticket} {job}"
  }

  text.add(" {figures.alloy}")
  for piece in figures.pieces { text.add(" {piece.name}={weight_text(piece.weight)}") }

  if figures.unweighed is some(name) { text.add(" {name}=?") }
  if not figures.from.is_empty() { text.add(" from={figures.from.join(",")}") }
  if figures.scrap is some(scrap) { text.add(" scrap={weight_text(scrap)}") }
  if figures.solder is some(solder) {
    text.add(" solder={weight_text(solder.weight)}@{solder.alloy}")
  }

  text
}
