// The owner undoes a weighing. Voids of repeats, late parts and departures are with those subjects.
import ./workshop { books, report, send, workshop_after }

test "a void undoes all that a weighing did, but stays in the history" {
  var state = workshop_after([
    "ISSUE 1 J1 750 bar=10",
    "IN 2 J1 anna saw 750 bar=10",
    "OUT 3 J1 anna saw 750 bar=9.99",
    "IN 4 J1 anna saw 750 bar=9.99",
  ])
  before = books(state, "J1")
  weight = each("5", "4")
  expect send(edit state, "OUT 5 J1 anna saw 750 a=5 b={weight} from=bar scrap=0.1 solder=0.12@585")
    .starts_with("OK 5")
  expect send(edit state, "VOID 5") == "OK"
  expect books(state, "J1") == before
  expect report(state, "HISTORY J1")[4].ends_with("| voided")
  expect send(edit state, "VOID 5") == "ERR voided"
}

test "a mistaken issue is voided after the weighings that followed it" {
  var state = workshop_after(["ISSUE 1 J1 750 bar=100", "CHECK 2 J1 750 bar=10"])
  expect send(edit state, "VOID 3") == "ERR unknown_weighing"
  expect send(edit state, "VOID 1") == "ERR moved_on"
  for line in ["VOID 2", "VOID 1"] { expect send(edit state, line) == "OK" }

  expect report(state, "BALANCE J1")
    == ["J1 issued=0.000000 pieces=0.000000 scrap=0.000000 loss=0.000000"]
}

test "a void can't bring back a piece whose name has been taken" {
  var state = workshop_after([
    "ISSUE 1 J1 750 bar=1",
    "CHECK 2 J1 750 ring=1 from=bar",
    "ISSUE 3 J1 750 bar=2",
  ])
  expect send(edit state, "VOID 2") == "ERR piece_exists"
}
