// Pieces leave a job when they're delivered or returned.
import ./state { State }
import ./workshop { after_cut, listed, reopened_by, report, send, workshop_after }

test "what's delivered or returned is weighed, and leaves with its gold" {
  var state = after_cut(:ring_and_offcut)
  for _ in 0..2 {
    expect send(edit state, "DELIVER 4 P 750 ring=5.998") == "OK 4"
  }

  expect report(state, "HISTORY P 3") == [
    "4 {Moment.epoch()} shop DELIVER 4 P 750 ring=5.998 | explained stretch=handover since=3 difference=0.002 tolerance=0.004 allowance=0.000 loss=0.001500",
  ]
  totals = "P issued=7.500000 pieces=7.348500 scrap=0.112500 loss=0.039000"
  expect report(state, "BALANCE P") == [
    "{totals} held=2.850000 delivered=4.498500 returned=0.000000",
    "offcut alloy=750 weight=3.800 gold=2.850000",
  ]

  expect send(edit state, "RETURN 4 P 750 ring=5.998") == "ERR ticket_used"
  expect send(edit state, "RETURN 5 P 750 offcut=3.8") == "OK 5"
  expect report(state, "HISTORY P 4")[0].contains(" shop RETURN 5 P 750 offcut=3.800 | explained ")
  expect report(state, "BALANCE P")
    == ["{totals} held=0.000000 delivered=4.498500 returned=2.850000"]
}

test "only pieces that the job holds can leave, each with its weight and nothing else" {
  var state = after_cut(:ring_and_offcut)
  word = each("DELIVER", "RETURN")
  for (rest, rejection) in [
    ("P", "bad_arguments"),
    ("P 750", "bad_arguments"),
    ("P 750 ring=6 scrap=0.1", "bad_arguments"),
    ("P 750 ring=6 solder=0.1", "bad_arguments"),
    ("P 750 ring=6 offcut=?", "bad_arguments"),
    ("P 750 band=6 from=ring", "bad_arguments"),
    ("P 750 ring=5 band=1", "unknown_piece"),
    ("P 585 ring=6", "wrong_alloy"),
    ("Z 750 ring=6", "unknown_job"),
  ] {
    expect send(edit state, "{word} 4 {rest}") == "ERR {rejection}"
  }

  expect send(edit state, word) == "ERR bad_arguments"
  expect send(edit state, "{word} 4 P 750 ring=6") == "OK 4"
  expect send(edit state, "{word} 5 P 750 ring=6") == "ERR unknown_piece"
}

test "a piece that's delivered from a bench has missed a weighing" {
  var state = after_cut(:ring_and_offcut, ["IN 4 P anna file 750 ring=6"])
  expect send(edit state, "DELIVER 5 P 750 ring=5.9") == "OK 5"
  expect listed(state, "GAPS") == [5]
  expect report(state, "GAPS")[0].ends_with(
    "| explained stretch=gap since=4 difference=0.100 tolerance=0.004 allowance=0.120 loss=0.075000"
  )
  expect report(state, "BENCHES") == ["dino visits=1 flagged=0 loss=0.037500"]
  expect report(state, "OPERATIONS")[0].starts_with("file visits=0 ")
}

test "a void brings the pieces back as they were" {
  var state =
    after_cut(:ring_and_offcut, ["IN 4 P anna file 750 ring=6", "CHECK 5 P 750 pin=1 offcut=?"])
  before = report(state, "BALANCE P")
  line = "{each("DELIVER", "RETURN")} 6 P 750 ring={each("5.9", "5", "7")} offcut=2.8"
  expect send(edit state, line).starts_with("OK 6")
  expect not listed(state, "REPEATS").has(5)
  expect send(edit state, "VOID 4") == "ERR moved_on"
  expect send(edit state, "VOID 6") == "OK"
  expect report(state, "BALANCE P") == before and listed(state, "REPEATS") == [5]
}

test "a piece that has left frees its name" {
  var state = after_cut(:ring_and_offcut, ["DELIVER 4 P 750 ring=6"])
  expect send(edit state, "ISSUE 5 P 585 ring=2") == "OK 5"
  expect send(edit state, "VOID 4") == "ERR piece_exists"
}

test "a piece that has left frees its place, and needs one to come back" {
  pieces = List.filled_by(1_000, n => "p{n}=1").join(" ")
  var state = workshop_after(["ISSUE 1 P 750 {pieces}", "DELIVER 2 P 750 p0=1"])
  (name, rejection) = each(("new", "full"), ("p0", "piece_exists"))
  expect send(edit state, "ISSUE 3 P 750 {name}=1") == "OK 3"
  expect send(edit state, "ISSUE 4 P 750 more=1") == "ERR full"
  expect send(edit state, "VOID 2") == "ERR {rejection}"
  for line in ["VOID 3", "VOID 2"] { expect send(edit state, line) == "OK" }
}

test "what a delivery missed turns up by its number, and what has left stays gone" {
  var state = after_cut(:ring_and_offcut, ["DELIVER 4 P 750 ring=5.5"])
  expect send(edit state, "CHECK 5 P 750 clasp=0.5 from=ring") == "ERR unknown_piece"
  expect send(edit state, "CHECK 5 P 750 clasp=0.5 from=#4") == "OK 5"
  expect listed(state, "FLAGS") == [] and listed(state, "GAPS") == [4, 5]
  expect report(state, "BALANCE P") == [
    "P issued=7.500000 pieces=7.350000 scrap=0.112500 loss=0.037500 held=3.225000 delivered=4.125000 returned=0.000000",
    "clasp alloy=750 weight=0.500 gold=0.375000",
    "offcut alloy=750 weight=3.800 gold=2.850000",
  ]
  expect send(edit state, "VOID 4") == "ERR moved_on"
}

test "a job's totals are as before while no gold has left it" {
  state = workshop_after(["ISSUE 1 P 0 stone=1", "RETURN 2 P 0 stone=1"])
  expect report(state, "BALANCE P")
    == ["P issued=0.000000 pieces=0.000000 scrap=0.000000 loss=0.000000"]
}

test "a flagged delivery leaves too, and can be repeated with the same pieces" {
  var state = after_cut(:ring_and_offcut)
  expect send(edit state, "DELIVER 4 P 750 ring=5.5") == "OK 4 repeat"
  expect listed(state, "REPEATS") == [4]
  expect report(state, "JOBS") == [
    "P issued=7.500000 pieces=6.975000 scrap=0.112500 loss=0.412500 held=2.850000 delivered=4.125000 returned=0.000000 flags=1 flagged_loss=0.375000",
  ]
  for (figures, rejection) in [
    ("ring=5.5 offcut=3.8", "not_the_same"),
    ("offcut=3.8", "not_the_same"),
    ("ring=5.5 chip=0.5", "unknown_piece"),
    ("ring=5.5 scrap=0.5", "bad_arguments"),
    ("ring=6 solder=0.1", "bad_arguments"),
    ("ring=5.5 chip=?", "bad_arguments"),
    ("ring=6 from=ring", "bad_arguments"),
  ] {
    expect send(edit state, "REPEAT 5 4 750 {figures}") == "ERR {rejection}"
  }

  expect send(edit state, "REPEAT 5 4 750 ring=6", scale: "coarse") == "ERR not_the_same"
  for _ in 0..2 { expect send(edit state, "REPEAT 5 4 750 ring=6") == "OK 5" }

  expect listed(state, "FLAGS") == [] and listed(state, "REPEATS") == []
  expect report(state, "JOBS")[0].ends_with(" held=2.850000 delivered=4.500000 returned=0.000000")
  expect report(state, "HISTORY P 4")[0].contains(" DELIVER 5 P 750 ring=6.000 | explained ")
}

test "the repeat of a return that gained has the same pieces too, and is made only once" {
  var state = after_cut(:ring_and_offcut, ["ISSUE 4 P 750 wire=1"])
  expect send(edit state, "RETURN 5 P 750 ring=7 offcut=3.8") == "OK 5 repeat"
  for figures in ["ring=6", "ring=6 wire=1", "ring=6 offcut=3.8 wire=1"] {
    expect send(edit state, "REPEAT 6 5 750 {figures}") == "ERR not_the_same"
  }

  expect send(edit state, "REPEAT 6 5 750 offcut=3.8 ring=7", scale: "coarse") == "OK 6"
  expect listed(state, "FLAGS") == [6] and listed(state, "REPEATS") == []
  expect report(state, "JOBS")[0].contains(" held=0.750000 delivered=0.000000 returned=8.100000 ")
  expect send(edit state, "REPEAT 7 {each(5, 6)} 750 ring=6 offcut=3.8") == "ERR not_to_repeat"
}

test "a delivery can't be repeated while one of its names is in use again" {
  var state = after_cut(:ring_and_offcut, ["DELIVER 4 P 750 ring=5.5", "ISSUE 5 P 750 ring=6"])
  expect send(edit state, "REPEAT 6 4 750 ring=6") == "ERR piece_exists"
  expect send(edit state, "DELIVER 6 P 750 ring=6") == "OK 6"
  expect send(edit state, "REPEAT 7 4 750 ring=6") == "OK 7"
}

test "a delivery can be repeated after its pieces' places have been taken" {
  pieces = List.filled_by(1_000, n => "p{n}=1").join(" ")
  var state = workshop_after([
    "ISSUE 1 P 750 {pieces}",
    "DELIVER 2 P 750 p0=0.5 p1=1",
    "ISSUE 3 P 750 a=1 b=1",
  ])
  expect send(edit state, "REPEAT 4 2 750 p0=1") == "ERR not_the_same"
  expect send(edit state, "REPEAT 4 2 750 p0=1 p1=1") == "OK 4"
  expect report(state, "BALANCE P").size == 1_001
}

// Dino has lost a gram of a ring and renamed it. Under its old name, it leaves 0.5 g short.
fn after_a_short_departure(word: Str) -> State {
  workshop_after([
    "ISSUE 1 P 750 ring=10",
    "IN 2 P dino file 750 ring=10",
    "OUT 3 P dino file 750 band=9 from=ring",
    "IN 4 P anna join 750 band=9",
    "OUT 5 P anna join 750 ring=9 from=band",
    "{word} 6 P 750 ring=8.5",
  ])
}

test "the name of a piece that has left doesn't lead to an older piece of that name" {
  var state = after_a_short_departure(each("DELIVER", "RETURN"))
  expect send(edit state, "CHECK 7 P 750 clasp=0.5 from=ring") == "ERR unknown_piece"
  expect send(edit state, "CHECK 7 P 750 clasp=0.5 from=#6") == "OK 7"
  expect listed(state, "FLAGS") == [3]
  expect report(state, "BENCHES").has("dino visits=1 flagged=1 loss=0.750000")
}

test "the name of a piece that has left leads to a newer piece of that name" {
  var state = after_a_short_departure("DELIVER")
  expect send(edit state, "ISSUE 7 P 750 ring=4") == "OK 7"
  expect send(edit state, "OUT 8 P anna saw 750 a=3 from=ring") == "OK 8 repeat"
  expect send(edit state, "CHECK 9 P 750 b=0.99 from=ring") == "OK 9"
  expect report(state, "HISTORY P 8")[0].ends_with("| reopens=8")
}

type Fate = used_up | delivered | returned

// A new ring is issued and meets its fate, or the weighing that ended an earlier one is made again.
type Turn = next(Fate) | repeat(which: u8) | void(which: u8, Fate)

data Ending { fate: Fate, weighing: Int, figures: Text, is_repeat: Bool = false }

// Ends the ring that the job holds, with a gram missing.
fn end_the_ring(edit state: State, fate: Fate) -> Ending {
  weighing = state.weighing_count + 1
  (word, figures): (Str, Text) = match fate {
    :used_up => ("CHECK", "band{weighing}=9 from=ring")
    :delivered => ("DELIVER", "ring=9")
    :returned => ("RETURN", "ring=9")
  }

  expect send(edit state, "{word} {weighing} P 750 {figures}") == "OK {weighing} repeat"
  Ending { fate, weighing, figures }
}

test "an old name is unknown just when the last piece to have it has left" (turns: List<Turn>) {
  var state = workshop_after([])
  var endings = List<Ending>()  // in the order that the pieces had the name
  for turn in [Turn.next(:used_up)] + turns.first_items(12) {
    id = state.weighing_count + 1
    match turn {
      :next(fate) => {
        expect send(edit state, "ISSUE {id} P 750 ring=10") == "OK {id}"
        endings.push(end_the_ring(edit state, fate))
      }
      :repeat(which) => {
        edit first = endings[which % endings.size]
        if first.is_repeat { continue }
        expect send(edit state, "REPEAT {id} {first.weighing} 750 {first.figures}") == "OK {id}"
        first.weighing = id
        first.is_repeat = true
      }
      :void(which, fate) => {
        expect send(edit state, "VOID {endings.remove(which % endings.size).weighing}") == "OK"
        endings.push(end_the_ring(edit state, fate))
      }
    }

    last = endings[endings.size - 1]
    latest_use = endings.filter(end => end.fate is :used_up).map(end => end.weighing).max()
    expect reopened_by(state, "ring") == if last.fate is :used_up { latest_use } else { none }
    expect reopened_by(state, "#{last.weighing}") == last.weighing
  }
}
