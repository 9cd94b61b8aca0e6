import ./workshop { books, keeps_the_stored_rules, listed, report, send, workshop_after }

test "what's issued is counted as pure gold" {
  var state = workshop_after([])
  expect send(edit state, "ISSUE 1 J1 750 bar=10 wire=0,333") == "OK 1"
  expect send(edit state, "ISSUE 2 J1 585 clasp=1.001") == "OK 2"
  expect report(state, "BALANCE J1") == [
    "J1 issued=8.335335 pieces=8.335335 scrap=0.000000 loss=0.000000",
    "bar alloy=750 weight=10.000 gold=7.500000",
    "clasp alloy=585 weight=1.001 gold=0.585585",
    "wire alloy=750 weight=0.333 gold=0.249750",
  ]
}

test "a reading that's sent twice is counted once" {
  var state = workshop_after(["ISSUE 1 J1 750 bar=10", "ISSUE 2 J1 750 wire=1"])
  before = report(state, "BALANCE J1")
  expect send(edit state, "ISSUE 1 J1 750 bar=10") == "OK 1"
  expect send(edit state, "ISSUE 1 J1 750 bar=11") == "ERR ticket_used"
  expect report(state, "BALANCE J1") == before

  // Each scale has its own tickets.
  expect send(edit state, "ISSUE 1 J2 750 bar=10", scale: "coarse") == "OK 3"
}

test "jobs are listed a page at a time" {
  var state = workshop_after([])
  for n in 100..=200 { _ = send(edit state, "ISSUE {n} J{n} 750 bar=1") }

  expect report(state, "JOBS").size == 100
  expect report(state, "JOBS J199")
    == ["J200 issued=0.750000 pieces=0.750000 scrap=0.000000 loss=0.000000"]
}

test "a rejected request is told why" {
  var state = workshop_after(["ISSUE 1 J1 750 bar=10"])
  for (line, rejection) in [
    ("", "unknown_command"),
    ("ISSUE 2 J1", "bad_arguments"),
    ("ISSUE 2 J1 750", "bad_arguments"),
    ("ISSUE 2 J1 750 wire", "bad_arguments"),
    ("ISSUE 2 J1 750 wire=1 wire=2", "bad_arguments"),
    ("ISSUE 2 J! 750 wire=1", "bad_name"),
    ("ISSUE 2 J1 750 =1", "bad_name"),
    ("ISSUE 2 J1 1001 wire=1", "bad_number"),
    ("ISSUE 2 J1 750 wire=0", "bad_number"),
    ("ISSUE 2 J1 750 wire=100000.001", "bad_number"),
    ("ISSUE 2 J1 750 bar=1", "piece_exists"),
    ("OPERATION file 100.001", "bad_number"),
    ("FLAGS 0", "bad_number"),
    ("HISTORY J2", "unknown_job"),
    ("BALANCE J2", "unknown_job"),
  ] {
    expect send(edit state, line) == "ERR {rejection}"
  }

  expect send(edit state, "ISSUE 2 J1 750 wire=1", scale: "new") == "ERR unknown_scale"
}

test "a void undoes all that a weighing did, but stays in the history" {
  var state = workshop_after([
    "ISSUE 1 J1 750 bar=10",
    "IN 2 J1 anna saw 750 bar=10",
    "OUT 3 J1 anna saw 750 bar=9.99",
    "IN 4 J1 anna saw 750 bar=9.99",
  ])
  before = books(state, "J1")
  weight = each("5", "4")
  expect send(edit state, "OUT 5 J1 anna saw 750 a=5 b={weight} from=bar scrap=0.1 solder=0.12@585")
    .starts_with("OK 5")
  expect send(edit state, "VOID 5") == "OK"
  expect books(state, "J1") == before
  expect report(state, "HISTORY J1")[4].ends_with("| voided")
  expect send(edit state, "VOID 5") == "ERR voided"
}

test "a mistaken issue is voided after the weighings that followed it" {
  var state = workshop_after(["ISSUE 1 J1 750 bar=100", "CHECK 2 J1 750 bar=10"])
  expect send(edit state, "VOID 3") == "ERR unknown_weighing"
  expect send(edit state, "VOID 1") == "ERR moved_on"
  for line in ["VOID 2", "VOID 1"] { expect send(edit state, line) == "OK" }

  expect report(state, "BALANCE J1")
    == ["J1 issued=0.000000 pieces=0.000000 scrap=0.000000 loss=0.000000"]
}

test "a void can't bring back a piece whose name has been taken" {
  var state = workshop_after([
    "ISSUE 1 J1 750 bar=1",
    "CHECK 2 J1 750 ring=1 from=bar",
    "ISSUE 3 J1 750 bar=2",
  ])
  expect send(edit state, "VOID 2") == "ERR piece_exists"
}

type PieceName = a | b | c
type Milligrams = Int where 1 <= it <= 100_000_000
type Metal = u16 where it <= 1_000
type Word = issue | enter | leave | check | deliver | give_back | repeat | void | close | open

data AnyLine {
  word: Word,
  pieces: (PieceName, PieceName?),
  weight: Milligrams,
  alloy: Metal?,
  has_unweighed: Bool,
  from: PieceName?,
  missed_by: u8?,  // how many weighings before the latest
  scrap: Milligrams?,
  solder: (Milligrams, Metal)?,
}

fn AnyLine.text(self, ticket: Int, latest: Int) -> Text {
  weight = units.weight_text(@weight)
  var figures = "{@alloy else 750} {@pieces.0.name}={weight}"
  if @pieces.1 is some(name) {
    figures.add(" {name.name}={if @has_unweighed { "?" } else { weight[..] }}")
  }

  if @word is :issue { return "ISSUE {ticket} J1 {figures}" }
  if @word is :deliver { return "DELIVER {ticket} J1 {figures}" }
  if @word is :give_back { return "RETURN {ticket} J1 {figures}" }

  var from = List<Text>()
  if @from is some(name) { from.push(name.name) }
  if @missed_by is some(back) { from.push("#{latest - back % latest}") }
  if not from.is_empty() { figures.add(" from={from.join(",")}") }
  if @scrap is some(scrap) { figures.add(" scrap={units.weight_text(scrap)}") }
  if @solder is some((solder, alloy)) { figures.add(" solder={units.weight_text(solder)}@{alloy}") }
  match @word {
    :enter => "IN {ticket} J1 anna saw {figures}"
    :leave => "OUT {ticket} J1 anna saw {figures}"
    :issue | :deliver | :give_back | :check => "CHECK {ticket} J1 {figures}"
    :repeat => "REPEAT {ticket} {latest} {figures}"
    :void => "VOID {latest}"
    :close => "CLOSE J1"
    :open => "OPEN J1"
  }
}

test "any lines keep the stored rules, can be sent twice, and can be voided" (
  lines: List<AnyLine>,
) {
  set_time_limit(120s)
  var state = workshop_after(["ISSUE first J1 750 a=10 b=5"])
  for ticket, line in lines {
    before = copy state
    text = line.text(ticket, state.weighing_count)
    reply = send(edit state, text)
    expect keeps_the_stored_rules(before, state)

    for (_, weighing) in state.weighings.all().to_list() {
      if weighing.counts() {
        expect weighing.status == repeat_list.status_in(weighing, state.book("J1"))
      }
    }

    // A weighing is reopened for just as long as one that counts has what it missed.
    rows = state.weighings.all().to_list()
    for (id, weighing) in rows {
      late = rows.count(((_, later)) => later.counts() and later.late_part?.weighing == id)
      expect late == if weighing.status is :reopened { 1 } else { 0 }
    }

    // A flag that leaves FLAGS has been voided or replaced, or else it's in GAPS.
    still_shown = listed(state, "FLAGS") + listed(state, "GAPS")
    for id in listed(before, "FLAGS") {
      expect still_shown.has(id) or state.weighing(id).status is :voided | :replaced
    }

    if not reply.starts_with("OK ") { continue }
    var draft = copy state
    expect send(edit draft, text) == reply and books(draft, "J1") == books(state, "J1")
    expect send(edit draft, "VOID {state.weighing_count}") == "OK"
    if line.word is not :repeat {
      expect report(draft, "BALANCE J1") == report(before, "BALANCE J1")
    }
  }
}

test "no line makes the parser panic" (tail: Text) {
  start = each(
    "",
    "SCALE s ",
    "CHECK 1 J ",
    "CHECK 1 J 750 a=",
    "CHECK 1 J 750 solder=1@",
    "CHECK 1 J 750 from=#",
    "VOID ",
    "STATEMENT J ",
  )
  _ = protocol.parse("{start}{tail}") catch _ { return }
}

test "at the quota of scales or operations, only those that exist can be set" {
  word = each("SCALE", "OPERATION")
  var state = State()
  for n in 0..1_000 { expect send(edit state, "{word} n{n} 1") == "OK" }

  expect send(edit state, "{word} more 1") == "ERR full"
  expect send(edit state, "{word} n0 2") == "OK"
}
