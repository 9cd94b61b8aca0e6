// Recording a reading, once.
import ./workshop { report, send, workshop_after }

test "what's issued is counted as pure gold" {
  var state = workshop_after([])
  expect send(edit state, "ISSUE 1 J1 750 bar=10 wire=0,333") == "OK 1"
  expect send(edit state, "ISSUE 2 J1 585 clasp=1.001") == "OK 2"
  expect report(state, "BALANCE J1") == [
    "J1 issued=8.335335 pieces=8.335335 scrap=0.000000 loss=0.000000",
    "bar alloy=750 weight=10.000 gold=7.500000",
    "clasp alloy=585 weight=1.001 gold=0.585585",
    "wire alloy=750 weight=0.333 gold=0.249750",
  ]
}

test "a reading that's sent twice is counted once" {
  var state = workshop_after(["ISSUE 1 J1 750 bar=10", "ISSUE 2 J1 750 wire=1"])
  before = report(state, "BALANCE J1")
  expect send(edit state, "ISSUE 1 J1 750 bar=10") == "OK 1"
  expect send(edit state, "ISSUE 1 J1 750 bar=11") == "ERR ticket_used"
  expect report(state, "BALANCE J1") == before

  // Each scale has its own tickets.
  expect send(edit state, "ISSUE 1 J2 750 bar=10", scale: "coarse") == "OK 3"
}
