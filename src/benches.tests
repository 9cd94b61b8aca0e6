// The loss that's pinned on each bench.
import ./workshop { report, send, workshop_after }

test "a bench is charged only for the visits that were weighed at both ends" {
  state = workshop_after([
    "ISSUE 1 J1 750 bar=10",
    "IN 2 J1 anna file 750 bar=9.9",
    "OUT 3 J1 anna file 750 bar=9.8",
    "IN 4 J1 anna saw 750 bar=9.8",
    "OUT 5 J1 anna saw 750 bar=8.8",
    "IN 6 J1 anna file 750 bar=8.8",
    "IN 7 J1 bruno file 750 bar=7.8",
    "OUT 8 J1 bruno file 750 bar=7.8",
    "OUT 9 J1 carla file 750 bar=6.8",
  ])
  expect report(state, "BENCHES")
    == ["anna visits=2 flagged=1 loss=0.825000", "bruno visits=1 flagged=0 loss=0.000000"]
  expect report(state, "BENCHES anna").size == 1
  expect report(state, "JOBS")[0].ends_with("loss=2.400000 flags=4 flagged_loss=2.325000")
}

test "benches are listed a page at a time" {
  var state = workshop_after([])
  benches = List.filled_by(101, n => "b{n.zero_pad(3)}")
  for bench in benches {
    for line in [
      "ISSUE 1{bench} J{bench} 750 ring=10",
      "IN 2{bench} J{bench} {bench} file 750 ring=10",
      "OUT 3{bench} J{bench} {bench} file 750 ring=9.9",
    ] {
      expect send(edit state, line).starts_with("OK ")
    }
  }

  expect report(state, "BENCHES").map(line => "{line.cut(' ').0}") == benches[..100]
  expect report(state, "BENCHES b099") == ["b100 visits=1 flagged=0 loss=0.075000"]
  expect report(state, "BENCHES b100") == []
}
