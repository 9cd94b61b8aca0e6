// The owner closes a job that holds nothing, and may open it again.
import ./workshop { after_cut, listed, report, send, workshop_after }

test "a job is closed once it holds nothing, and moves from JOBS to CLOSED" {
  var state = after_cut(:ring_and_offcut, ["DELIVER 4 P 750 ring=5.998"])
  expect send(edit state, "CLOSE P") == "ERR not_empty"
  expect send(edit state, "RETURN 5 P 750 offcut=3.8") == "OK 5"
  totals = "P issued=7.500000 pieces=7.348500 scrap=0.112500 loss=0.039000 held=0.000000 delivered=4.498500 returned=2.850000"
  for _ in 0..2 {
    expect send(edit state, "CLOSE P") == "OK"
    expect report(state, "JOBS") == [] and report(state, "CLOSED") == ["{totals} closed"]
    expect report(state, "BALANCE P") == ["{totals} closed"] and report(state, "HELD") == []
  }

  for _ in 0..2 {
    expect send(edit state, "OPEN P") == "OK"
    expect report(state, "JOBS") == [totals] and report(state, "CLOSED") == []
  }

  word = each("CLOSE", "OPEN")
  expect send(edit state, "{word} Z") == "ERR unknown_job"
  expect send(edit state, word) == "ERR bad_arguments"
}

test "a `?` piece keeps a job open, and so does one with no gold" {
  var state = workshop_after([
    "ISSUE 1 P 0 stone=1",
    "ISSUE 2 Q 585 wire=20",
    "OUT 3 Q dino saw 585 link=5 tail=? from=wire",
    "DELIVER 4 Q 585 link=5",
  ])
  expect send(edit state, "CLOSE {each("P", "Q")}") == "ERR not_empty"
}

test "a closed job's flag leaves REPEATS and stays in FLAGS, and can be lifted once it's open" {
  var state = after_cut(:ring_and_offcut, ["DELIVER 4 P 750 ring=5.5", "RETURN 5 P 750 offcut=3.8"])
  kept = ["BENCHES", "OPERATIONS"].map(query => report(state, query))
  expect send(edit state, "CLOSE P") == "OK"
  expect listed(state, "REPEATS") == [] and listed(state, "FLAGS") == [4]
  expect report(state, "FLAGS")[0].ends_with(" loss=0.375000")
  expect report(state, "CLOSED")[0].ends_with(" flags=1 flagged_loss=0.375000 closed")
  expect ["BENCHES", "OPERATIONS"].map(query => report(state, query)) == kept
  expect listed(state, "HISTORY P") == [1, 2, 3, 4, 5]
  expect send(edit state, "REPEAT 6 4 750 ring=6") == "ERR closed"

  expect send(edit state, "OPEN P") == "OK"
  expect listed(state, "REPEATS") == [4]
  expect send(edit state, "CHECK 6 P 750 clasp=0.5 from=ring") == "ERR unknown_piece"
  expect send(edit state, "CHECK 6 P 750 clasp=0.5 from=#4") == "OK 6"
  expect listed(state, "FLAGS") == [] and listed(state, "GAPS") == [4, 6]
  expect report(state, "BALANCE P") == [
    "P issued=7.500000 pieces=7.350000 scrap=0.112500 loss=0.037500 held=0.375000 delivered=4.125000 returned=2.850000",
    "clasp alloy=750 weight=0.500 gold=0.375000",
  ]
}

test "a piece that can't be found is written off, so that its job can be closed" {
  var state = after_cut(:ring_and_offcut, ["DELIVER 4 P 750 ring=6"])
  expect send(edit state, "CHECK 5 P 750 from=offcut") == "OK 5 repeat"
  expect listed(state, "REPEATS") == [5]
  expect send(edit state, "CLOSE P") == "OK"
  expect listed(state, "REPEATS") == [] and listed(state, "GAPS") == [5]
  expect report(state, "CLOSED")[0].ends_with(" flags=1 flagged_loss=2.850000 closed")

  // It's found after all.
  expect send(edit state, "OPEN P") == "OK" and listed(state, "REPEATS") == [5]
  expect send(
    edit state,
    each(
      "REPEAT 6 5 750 offcut=3.8",
      "CHECK 6 P 750 offcut=3.8 from=#5",
      "CHECK 6 P 750 offcut=3.8 from=offcut",
    ),
  ) == "OK 6"
  expect listed(state, "FLAGS") == []
}

test "a closed job refuses every new line and void, and answers the old lines as before" {
  var state = after_cut(:ring_and_offcut, [
    "CHECK 4 P 750 ring=6",
    "VOID 4",
    "DELIVER 5 P 750 ring=5",
    "REPEAT 6 5 750 ring=5.5",
    "RETURN 7 P 750 offcut=3.8",
    "CLOSE P",
  ])
  for line in [
    "ISSUE 8 P 750 bar=1",
    "IN 8 P anna polish 750 ring=6",
    "OUT 8 P anna file 750 chip=0.04 from=bar",
    "CHECK 8 P 750 chip=0.04 from=#99",
    "DELIVER 8 P 750 ring=6",
    "RETURN 8 P 750 offcut=3.8",
    "REPEAT 8 3 750 ring=6",
    "VOID 1",
    "VOID 4",
    "VOID 7",
  ] {
    expect send(edit state, line) == "ERR closed"
  }

  expect send(edit state, "DELIVER 5 P 750 ring=5") == "OK 5 repeat"
  expect send(edit state, "REPEAT 6 5 750 ring=5.5") == "OK 6"
  expect send(edit state, "ISSUE 1 P 750 bar=1") == "ERR ticket_used"
  expect send(edit state, "ISSUE 8 Q 750 bar=1") == "OK 8"
}

test "open and closed jobs are each listed a page at a time" {
  var state = workshop_after([])
  for n in 100..=301 {
    expect send(edit state, "ISSUE {n} J{n} 750 bar=1").starts_with("OK ")
    if n % 2 == 0 { continue }
    expect send(edit state, "RETURN r{n} J{n} 750 bar=1").starts_with("OK ")
    expect send(edit state, "CLOSE J{n}") == "OK"
  }

  (query, first) = each(("JOBS", 100), ("CLOSED", 101))
  expect report(state, query).map(line => "{line.cut(' ').0}")
    == List.filled_by(100, n => "J{first + 2 * n}")
  expect report(state, "{query} J299").map(line => "{line.cut(' ').0}") == ["J{first + 200}"]
}
