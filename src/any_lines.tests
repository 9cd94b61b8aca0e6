// The rules that hold whatever is sent, tried on generated lines.
import ./repeat_list
import ./state { State }
import ./units
import ./workshop { books, field, keeps_the_stored_rules, listed, report, send, workshop_after }

// **One job, with any figures.**

type PieceName = a | b | c
type Milligrams = Int where 1 <= it <= 100_000_000
type Metal = u16 where it <= 1_000
type Word = issue | enter | leave | check | deliver | give_back | repeat | void | close | open

data AnyLine {
  word: Word,
  pieces: (PieceName, PieceName?),
  weight: Milligrams,
  alloy: Metal?,
  has_unweighed: Bool,
  from: PieceName?,
  missed_by: u8?,  // how many weighings before the latest
  scrap: Milligrams?,
  solder: (Milligrams, Metal)?,
}

fn AnyLine.text(self, ticket: Int, latest: Int) -> Text {
  weight = units.weight_text(@weight)
  var figures = "{@alloy else 750} {@pieces.0.name}={weight}"
  if @pieces.1 is some(name) {
    figures.add(" {name.name}={if @has_unweighed { "?" } else { weight[..] }}")
  }

  if @word is :issue { return "ISSUE {ticket} J1 {figures}" }
  if @word is :deliver { return "DELIVER {ticket} J1 {figures}" }
  if @word is :give_back { return "RETURN {ticket} J1 {figures}" }

  var from = List<Text>()
  if @from is some(name) { from.push(name.name) }
  if @missed_by is some(back) { from.push("#{latest - back % latest}") }
  if not from.is_empty() { figures.add(" from={from.join(",")}") }
  if @scrap is some(scrap) { figures.add(" scrap={units.weight_text(scrap)}") }
  if @solder is some((solder, alloy)) { figures.add(" solder={units.weight_text(solder)}@{alloy}") }
  match @word {
    :enter => "IN {ticket} J1 anna saw {figures}"
    :leave => "OUT {ticket} J1 anna saw {figures}"
    :issue | :deliver | :give_back | :check => "CHECK {ticket} J1 {figures}"
    :repeat => "REPEAT {ticket} {latest} {figures}"
    :void => "VOID {latest}"
    :close => "CLOSE J1"
    :open => "OPEN J1"
  }
}

test "any lines keep the stored rules, can be sent twice, and can be voided" (
  lines: List<AnyLine>,
) {
  set_time_limit(120s)
  var state = workshop_after(["ISSUE first J1 750 a=10 b=5"])
  for ticket, line in lines {
    before = copy state
    text = line.text(ticket, state.weighing_count)
    reply = send(edit state, text)
    expect keeps_the_stored_rules(before, state)

    for (_, weighing) in state.weighings.all().to_list() {
      if weighing.counts() {
        expect weighing.status == repeat_list.status_in(weighing, state.book("J1"))
      }
    }

    // A weighing is reopened for just as long as one that counts has what it missed.
    rows = state.weighings.all().to_list()
    for (id, weighing) in rows {
      late = rows.count(((_, later)) => later.counts() and later.late_part?.weighing == id)
      expect late == if weighing.status is :reopened { 1 } else { 0 }
    }

    // A flag that leaves FLAGS has been voided or replaced, or else it's in GAPS.
    still_shown = listed(state, "FLAGS") + listed(state, "GAPS")
    for id in listed(before, "FLAGS") {
      expect still_shown.has(id) or state.weighing(id).status is :voided | :replaced
    }

    if not reply.starts_with("OK ") { continue }
    var draft = copy state
    expect send(edit draft, text) == reply and books(draft, "J1") == books(state, "J1")
    expect send(edit draft, "VOID {state.weighing_count}") == "OK"
    if line.word is not :repeat {
      expect report(draft, "BALANCE J1") == report(before, "BALANCE J1")
    }
  }
}

// **Two jobs that are being finished.**

type JobName = p | q
type MovedPiece = a | b
type Grams = Int where 1 <= it <= 3
type Back = Int where 0 <= it <= 3  // how many weighings before the latest

type Action =
  | issue
  | weigh_in
  | cut
  | deliver
  | give_back
  | write_off
  | late_part(Back)
  | repeat(Back)
  | void(Back)
  | close
  | open

// There are few names and weights, so that many lines are accepted and jobs are often empty.
data Move { action: Action, job: JobName, piece: MovedPiece, grams: Grams }

fn Move.text(self, ticket: Int, latest: Int) -> Text {
  job = @job.name
  figures = "750 {@piece.name}={@grams}"
  match @action {
    :issue => "ISSUE {ticket} {job} {figures}"
    :weigh_in => "IN {ticket} {job} anna file {figures}"
    :cut => "OUT {ticket} {job} anna file 750 a=1 b=?"
    :deliver => "DELIVER {ticket} {job} {figures}"
    :give_back => "RETURN {ticket} {job} {figures}"
    :write_off => "CHECK {ticket} {job} 750 from={@piece.name}"
    :late_part(back) => "CHECK {ticket} {job} {figures} from=#{latest - back}"
    :repeat(back) => "REPEAT {ticket} {latest - back} {figures}"
    :void(back) => "VOID {latest - back}"
    :close => "CLOSE {job}"
    :open => "OPEN {job}"
  }
}

// Job p holds a piece, and job q has delivered one that was too light.
fn nearly_finished() -> State {
  workshop_after(["ISSUE p p 750 a=3", "ISSUE q q 750 a=3", "DELIVER r q 750 a=2"])
}

fn word(line: Str, at: Int) -> Text { "{line.words().list()[at]}" }

fn expect_stock_to_add_up(state: State) {
  (open, closed) = (report(state, "JOBS"), report(state, "CLOSED"))
  jobs = open + closed
  stock = report(state, "STOCK")[0]
  expect jobs.size == 2
    and field(stock, "open") == open.size
    and field(stock, "closed") == closed.size
  for key in ["issued", "delivered", "returned", "scrap", "loss"] {
    expect field(stock, key)
      == jobs.filter(job => job.contains(" {key}=")).sum(job => field(job, key))
  }

  expect field(stock, "issued")
    == ["held", "delivered", "returned", "scrap", "loss"].sum(key => field(stock, key))
  expect field(stock, "held") == report(state, "HELD").sum(line => field(line, "gold"))
}

// A hundredth of a gram of 585 holds 5,850 micrograms of gold.
fn expect_statement_to_agree(state: State, job: Str) {
  shown = report(state, "STATEMENT {job} 585")[0]
  totals = report(state, "BALANCE {job}")[0]
  parts: [Str] = ["held", "delivered", "returned", "scrap", "loss"]
  expect field(shown, "issued") == parts.sum(key => field(shown, key))

  all_totals: Text = if totals.contains(" held=") {
    totals
  } else {
    totals.replace("pieces=", "delivered=0 returned=0 held=")
  }

  for key in ["issued"] + parts {
    expect (field(shown, key) * 5_850 - field(all_totals, key)).abs() < 5_850
  }
}

fn expect_each_piece_once(state: State, job: Str) {
  lines = report(state, "HELD").filter(line => word(line, 2) == job)
  shown = lines.flat_map(line => line.words().list()[6..].map(piece => "{piece}"))
  pieces = report(state, "BALANCE {job}")[1..].map(line => {
    weight: Text = if line.contains("unweighed") {
      "?"
    } else {
      word(line, 2).replace("weight=", "")
    }

    "{word(line, 0)}={weight}"
  })

  expect shown.sorted() == pieces
}

test "whatever is sent, the reports agree and a closed job stays as it is" (moves: List<Move>) {
  set_time_limit(120s)
  var state = nearly_finished()
  for ticket, move in moves {
    before = copy state
    line = move.text(ticket, state.weighing_count)
    _ = send(edit state, line)
    expect keeps_the_stored_rules(before, state)

    expect_stock_to_add_up(state)
    for job in ["p", "q"] {
      expect_each_piece_once(state, job)
      expect_statement_to_agree(state, job)
    }

    for totals in report(state, "CLOSED") {
      job = word(totals, 0)
      expect report(state, "BALANCE {job}") == [totals]
      expect report(state, "REPEATS").all(row => word(row, 5) != job)
    }

    for totals in report(before, "CLOSED") {
      job = word(totals, 0)
      expect report(state, "CLOSED").has(totals) or line == "OPEN {job}"
    }

    // Closing a job and opening it again loses nothing from the list to repeat.
    if move.action is :close and report(state, "JOBS") != report(before, "JOBS") {
      var draft = copy state
      expect send(edit draft, "OPEN {move.job.name}") == "OK"
      expect report(draft, "REPEATS") == report(before, "REPEATS")
    }
  }
}

test "whatever came before, a delivery is judged as a check would be" (
  moves: List<Move>,
  grams: Grams,
) {
  var state = nearly_finished()
  for ticket, move in moves {
    _ = send(edit state, move.text(ticket, state.weighing_count))
  }

  for job in ["p", "q"] {
    pieces = report(state, "BALANCE {job}")[1..].map(line => "{word(line, 0)}={grams}")
    rest = "last {job} 750 {pieces.join(" ")}"
    var checked = copy state, delivered = copy state
    expect send(edit delivered, "DELIVER {rest}") == send(edit checked, "CHECK {rest}")
    for query in ["HISTORY {job} {state.weighing_count}", "FLAGS", "REPEATS", "GAPS", "BENCHES"] {
      expect report(delivered, query).map(line => line.replace("DELIVER last", "CHECK last"))
        == report(checked, query)
    }

    expect field(report(delivered, "BALANCE {job}")[0], "pieces")
      == field(report(checked, "BALANCE {job}")[0], "pieces")
    expect send(edit delivered, "CLOSE {job}") == "OK"
  }
}
