// The owner's reports of the gold that's still in work.
import ./state { State }
import ./workshop { after_cut, field, keeps_the_stored_rules, listed, report, send, workshop_after }

const time = Moment.epoch()

fn two_jobs_in_work() -> State {
  after_cut(:ring_and_offcut, [
    "ISSUE 4 Q 585 wire=20",
    "IN 5 P anna file 750 ring=6",
    "OUT 6 Q dino saw 585 link=5 tail=? from=wire",
  ])
}

test "each held piece is listed under its latest weighing, oldest first" {
  var state = two_jobs_in_work()
  held = report(state, "HELD")
  expect held == [
    "3 {time} P idle gold=2.850000 | offcut=3.800",
    "5 {time} P bench:anna gold=4.500000 | ring=6.000",
    "6 {time} Q idle gold=11.700000 | link=5.000 tail=?",
  ]
  expect report(state, "HELD 5") == [held[2]]

  expect send(edit state, "DELIVER 7 Q 585 link=5") == "OK 7"
  expect send(edit state, "CLOSE Q") == "ERR not_empty"
  expect send(edit state, "VOID 5") == "OK"
  expect report(state, "HELD") == [
    "3 {time} P idle gold=7.350000 | offcut=3.800 ring=6.000",
    "6 {time} Q idle gold=8.775000 | tail=?",
  ]
}

test "a repeat takes over its pieces in HELD, and a reopened weighing keeps its own" {
  state = after_cut(:ring_and_offcut, [
    "IN 4 P anna file 750 ring=5",
    "REPEAT 5 4 750 ring=5 band=?",
    "CHECK 6 P 750 chip=0.04 from=#3",
  ])
  expect report(state, "HELD") == [
    "3 {time} P idle gold=2.850000 | offcut=3.800",
    "5 {time} P bench:anna gold=4.500000 | band=? ring=5.000",
    "6 {time} P idle gold=0.030000 | chip=0.040",
  ]
}

test "what's held is listed a page at a time, whichever jobs it's in" {
  var state = workshop_after([])
  for n in 1..=101 {
    expect send(edit state, "ISSUE {n} J{n % 3} 750 a{n}=1 b{n}=1") == "OK {n}"
  }

  expect listed(state, "HELD") == List.filled_by(100, n => n + 1)
  expect listed(state, "HELD 100") == [101] and listed(state, "HELD 101") == []
  expect send(edit state, "HELD 0") == "ERR bad_number"
  expect send(edit state, "HELD 1 2") == "ERR bad_arguments"
}

test "the stock adds up all jobs, open or closed" {
  expect report(workshop_after([]), "STOCK") == [
    "open=0 closed=0 issued=0.000000 held=0.000000 delivered=0.000000 returned=0.000000 scrap=0.000000 loss=0.000000",
  ]

  var state = two_jobs_in_work()
  expect report(state, "STOCK") == [
    "open=2 closed=0 issued=19.200000 held=19.050000 delivered=0.000000 returned=0.000000 scrap=0.112500 loss=0.037500",
  ]

  // The tail is heavier than it can be, and a gain is a negative loss.
  for line in ["DELIVER 7 Q 585 link=5", "RETURN 8 Q 585 tail=16", "CLOSE Q", "CLOSE Q"] {
    expect send(edit state, line).starts_with("OK")
  }

  expect report(state, "STOCK") == [
    "open=1 closed=1 issued=19.200000 held=7.350000 delivered=2.925000 returned=9.360000 scrap=0.112500 loss=-0.547500",
  ]
  expect send(edit state, "STOCK P") == "ERR bad_arguments"
}

type JobName = p | q
type PieceName = a | b
type Grams = Int where 1 <= it <= 3
type Back = Int where 0 <= it <= 3  // how many weighings before the latest

type Action =
  | issue
  | weigh_in
  | cut
  | deliver
  | give_back
  | write_off
  | late_part(Back)
  | repeat(Back)
  | void(Back)
  | close
  | open

// There are few names and weights, so that many lines are accepted and jobs are often empty.
data Move { action: Action, job: JobName, piece: PieceName, grams: Grams }

fn Move.text(self, ticket: Int, latest: Int) -> Text {
  job = @job.name
  figures = "750 {@piece.name}={@grams}"
  match @action {
    :issue => "ISSUE {ticket} {job} {figures}"
    :weigh_in => "IN {ticket} {job} anna file {figures}"
    :cut => "OUT {ticket} {job} anna file 750 a=1 b=?"
    :deliver => "DELIVER {ticket} {job} {figures}"
    :give_back => "RETURN {ticket} {job} {figures}"
    :write_off => "CHECK {ticket} {job} 750 from={@piece.name}"
    :late_part(back) => "CHECK {ticket} {job} {figures} from=#{latest - back}"
    :repeat(back) => "REPEAT {ticket} {latest - back} {figures}"
    :void(back) => "VOID {latest - back}"
    :close => "CLOSE {job}"
    :open => "OPEN {job}"
  }
}

// Job p holds a piece, and job q has delivered one that was too light.
fn nearly_finished() -> State {
  workshop_after(["ISSUE p p 750 a=3", "ISSUE q q 750 a=3", "DELIVER r q 750 a=2"])
}

fn word(line: Str, at: Int) -> Text { "{line.words().list()[at]}" }

fn expect_stock_to_add_up(state: State) {
  (open, closed) = (report(state, "JOBS"), report(state, "CLOSED"))
  jobs = open + closed
  stock = report(state, "STOCK")[0]
  expect jobs.size == 2
    and field(stock, "open") == open.size
    and field(stock, "closed") == closed.size
  for key in ["issued", "delivered", "returned", "scrap", "loss"] {
    expect field(stock, key)
      == jobs.filter(job => job.contains(" {key}=")).sum(job => field(job, key))
  }

  expect field(stock, "issued")
    == ["held", "delivered", "returned", "scrap", "loss"].sum(key => field(stock, key))
  expect field(stock, "held") == report(state, "HELD").sum(line => field(line, "gold"))
}

// A hundredth of a gram of 585 holds 5,850 micrograms of gold.
fn expect_statement_to_agree(state: State, job: Str) {
  shown = report(state, "STATEMENT {job} 585")[0]
  totals = report(state, "BALANCE {job}")[0]
  parts: [Str] = ["held", "delivered", "returned", "scrap", "loss"]
  expect field(shown, "issued") == parts.sum(key => field(shown, key))

  all_totals: Text = if totals.contains(" held=") {
    totals
  } else {
    totals.replace("pieces=", "delivered=0 returned=0 held=")
  }

  for key in ["issued"] + parts {
    expect (field(shown, key) * 5_850 - field(all_totals, key)).abs() < 5_850
  }
}

fn expect_each_piece_once(state: State, job: Str) {
  lines = report(state, "HELD").filter(line => word(line, 2) == job)
  shown = lines.flat_map(line => line.words().list()[6..].map(piece => "{piece}"))
  pieces = report(state, "BALANCE {job}")[1..].map(line => {
    weight: Text = if line.contains("unweighed") {
      "?"
    } else {
      word(line, 2).replace("weight=", "")
    }

    "{word(line, 0)}={weight}"
  })

  expect shown.sorted() == pieces
}

test "whatever is sent, the reports agree and a closed job stays as it is" (moves: List<Move>) {
  set_time_limit(120s)
  var state = nearly_finished()
  for ticket, move in moves {
    before = copy state
    line = move.text(ticket, state.weighing_count)
    _ = send(edit state, line)
    expect keeps_the_stored_rules(before, state)

    expect_stock_to_add_up(state)
    for job in ["p", "q"] {
      expect_each_piece_once(state, job)
      expect_statement_to_agree(state, job)
    }

    for totals in report(state, "CLOSED") {
      job = word(totals, 0)
      expect report(state, "BALANCE {job}") == [totals]
      expect report(state, "REPEATS").all(row => word(row, 5) != job)
    }

    for totals in report(before, "CLOSED") {
      job = word(totals, 0)
      expect report(state, "CLOSED").has(totals) or line == "OPEN {job}"
    }

    // Closing a job and opening it again loses nothing from the list to repeat.
    if move.action is :close and report(state, "JOBS") != report(before, "JOBS") {
      var draft = copy state
      expect send(edit draft, "OPEN {move.job.name}") == "OK"
      expect report(draft, "REPEATS") == report(before, "REPEATS")
    }
  }
}

test "whatever came before, a delivery is judged as a check would be" (
  moves: List<Move>,
  grams: Grams,
) {
  var state = nearly_finished()
  for ticket, move in moves {
    _ = send(edit state, move.text(ticket, state.weighing_count))
  }

  for job in ["p", "q"] {
    pieces = report(state, "BALANCE {job}")[1..].map(line => "{word(line, 0)}={grams}")
    rest = "last {job} 750 {pieces.join(" ")}"
    var checked = copy state, delivered = copy state
    expect send(edit delivered, "DELIVER {rest}") == send(edit checked, "CHECK {rest}")
    for query in ["HISTORY {job} {state.weighing_count}", "FLAGS", "REPEATS", "GAPS", "BENCHES"] {
      expect report(delivered, query).map(line => line.replace("DELIVER last", "CHECK last"))
        == report(checked, query)
    }

    expect field(report(delivered, "BALANCE {job}")[0], "pieces")
      == field(report(checked, "BALANCE {job}")[0], "pieces")
    expect send(edit delivered, "CLOSE {job}") == "OK"
  }
}
