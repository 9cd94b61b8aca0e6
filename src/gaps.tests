// The owner's list of the weighings that show a missed one.
import ./workshop { after_cut, listed, report, send, workshop_after }

test "a late part and the weighing that it reopens are listed, until it's voided" {
  var state = after_cut(:only_bar, ["IN 4 P anna file 750 bar=6"])
  expect listed(state, "GAPS") == []
  expect send(edit state, "IN 5 P bruno file 750 head=3.95 from=#3") == "OK 5"
  history = report(state, "HISTORY P")
  expect report(state, "GAPS") == [history[2], history[4]]

  expect send(edit state, "VOID 5") == "OK"
  expect listed(state, "GAPS") == []
}

test "a gap is listed whatever its verdict, until it's replaced" {
  var state = workshop_after(["ISSUE 1 P 750 a=10", "OUT 2 P dino file 750 a={each(9, 11)}"])
  expect report(state, "GAPS") == report(state, "FLAGS") and listed(state, "GAPS") == [2]
  expect send(edit state, "REPEAT 3 2 750 a=10") == "OK 3"
  expect listed(state, "GAPS") == [3]
}

test "a line with a `?` stays listed once that piece is weighed, and a handover isn't listed" {
  state = workshop_after([
    "ISSUE 1 P 750 bar=10",
    "CHECK 2 P 750 shank=6 bar=?",
    "CHECK 3 P 750 bar=4",
    "CHECK 4 P 750 bar=3",
  ])
  expect listed(state, "GAPS") == [2, 3]
}

test "gaps are listed a page at a time" {
  var state = workshop_after(["ISSUE 1 P 750 a=10"])
  for n in 2..=102 {
    expect send(edit state, "OUT {n} P dino file 750 a=10") == "OK {n}"
  }

  expect listed(state, "GAPS") == List.filled_by(100, n => n + 2)
  expect listed(state, "GAPS 101") == [102] and listed(state, "GAPS 102") == []
  expect send(edit state, "GAPS 0") == "ERR bad_number"
  expect send(edit state, "GAPS 1 2") == "ERR bad_arguments"
}
