// Pieces leave a job when they're delivered or returned. Their repeats are in repeats.tests.
import ./workshop { after_cut, listed, report, send, workshop_after }

test "what's delivered or returned is weighed, and leaves with its gold" {
  var state = after_cut(:ring_and_offcut)
  for _ in 0..2 {
    expect send(edit state, "DELIVER 4 P 750 ring=5.998") == "OK 4"
  }

  expect report(state, "HISTORY P 3") == [
    "4 {Moment.epoch()} shop DELIVER 4 P 750 ring=5.998 | explained stretch=handover since=3 difference=0.002 tolerance=0.004 allowance=0.000 loss=0.001500",
  ]
  totals = "P issued=7.500000 pieces=7.348500 scrap=0.112500 loss=0.039000"
  expect report(state, "BALANCE P") == [
    "{totals} held=2.850000 delivered=4.498500 returned=0.000000",
    "offcut alloy=750 weight=3.800 gold=2.850000",
  ]

  expect send(edit state, "RETURN 4 P 750 ring=5.998") == "ERR ticket_used"
  expect send(edit state, "RETURN 5 P 750 offcut=3.8") == "OK 5"
  expect report(state, "HISTORY P 4")[0].contains(" shop RETURN 5 P 750 offcut=3.800 | explained ")
  expect report(state, "BALANCE P")
    == ["{totals} held=0.000000 delivered=4.498500 returned=2.850000"]
}

test "only pieces that the job holds can leave, each with its weight and nothing else" {
  var state = after_cut(:ring_and_offcut)
  word = each("DELIVER", "RETURN")
  for (rest, rejection) in [
    ("P", "bad_arguments"),
    ("P 750", "bad_arguments"),
    ("P 750 ring=6 scrap=0.1", "bad_arguments"),
    ("P 750 ring=6 solder=0.1", "bad_arguments"),
    ("P 750 ring=6 offcut=?", "bad_arguments"),
    ("P 750 band=6 from=ring", "bad_arguments"),
    ("P 750 ring=5 band=1", "unknown_piece"),
    ("P 585 ring=6", "wrong_alloy"),
    ("Z 750 ring=6", "unknown_job"),
  ] {
    expect send(edit state, "{word} 4 {rest}") == "ERR {rejection}"
  }

  expect send(edit state, word) == "ERR bad_arguments"
  expect send(edit state, "{word} 4 P 750 ring=6") == "OK 4"
  expect send(edit state, "{word} 5 P 750 ring=6") == "ERR unknown_piece"
}

test "a piece that's delivered from a bench has missed a weighing" {
  var state = after_cut(:ring_and_offcut, ["IN 4 P anna file 750 ring=6"])
  expect send(edit state, "DELIVER 5 P 750 ring=5.9") == "OK 5"
  expect listed(state, "GAPS") == [5]
  expect report(state, "GAPS")[0].ends_with(
    "| explained stretch=gap since=4 difference=0.100 tolerance=0.004 allowance=0.120 loss=0.075000"
  )
  expect report(state, "BENCHES") == ["dino visits=1 flagged=0 loss=0.037500"]
  expect report(state, "OPERATIONS")[0].starts_with("file visits=0 ")
}

test "a void brings the pieces back as they were" {
  var state =
    after_cut(:ring_and_offcut, ["IN 4 P anna file 750 ring=6", "CHECK 5 P 750 pin=1 offcut=?"])
  before = report(state, "BALANCE P")
  line = "{each("DELIVER", "RETURN")} 6 P 750 ring={each("5.9", "5", "7")} offcut=2.8"
  expect send(edit state, line).starts_with("OK 6")
  expect not listed(state, "REPEATS").has(5)
  expect send(edit state, "VOID 4") == "ERR moved_on"
  expect send(edit state, "VOID 6") == "OK"
  expect report(state, "BALANCE P") == before and listed(state, "REPEATS") == [5]
}

test "a piece that has left frees its name" {
  var state = after_cut(:ring_and_offcut, ["DELIVER 4 P 750 ring=6"])
  expect send(edit state, "ISSUE 5 P 585 ring=2") == "OK 5"
  expect send(edit state, "VOID 4") == "ERR piece_exists"
}

test "a piece that has left frees its place, and needs one to come back" {
  pieces = List.filled_by(1_000, n => "p{n}=1").join(" ")
  var state = workshop_after(["ISSUE 1 P 750 {pieces}", "DELIVER 2 P 750 p0=1"])
  (name, rejection) = each(("new", "full"), ("p0", "piece_exists"))
  expect send(edit state, "ISSUE 3 P 750 {name}=1") == "OK 3"
  expect send(edit state, "ISSUE 4 P 750 more=1") == "ERR full"
  expect send(edit state, "VOID 2") == "ERR {rejection}"
  for line in ["VOID 3", "VOID 2"] { expect send(edit state, line) == "OK" }
}

test "a job's totals have no `held` if the pieces that have left had no gold" {
  state = workshop_after(["ISSUE 1 P 0 stone=1", "RETURN 2 P 0 stone=1"])
  expect report(state, "BALANCE P")
    == ["P issued=0.000000 pieces=0.000000 scrap=0.000000 loss=0.000000"]
}
