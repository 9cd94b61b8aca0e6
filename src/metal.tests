// Following gold through cuts, joins, scrap and solder.
import ./state { State }
import ./workshop { report, send, workshop_after }

test "a piece is followed to its bench" {
  state = workshop_after(["ISSUE 1 J1 750 bar=10", "IN 2 J1 anna saw 750 bar=9.999"])
  expect report(state, "BALANCE J1") == [
    "J1 issued=7.500000 pieces=7.499250 scrap=0.000000 loss=0.000750",
    "bar alloy=750 weight=9.999 gold=7.499250 at=anna operation=saw",
  ]
}

test "a piece is cut apart, and the parts go their own ways" {
  state = workshop_after([
    "ISSUE 1 J1 750 bar=10",
    "IN 2 J1 anna saw 750 bar=10",
    "OUT 3 J1 anna saw 750 bar=3 shank=4 head=2.8 scrap=0.18",
    "IN 4 J1 bruno file 750 head=2.8",
    "CHECK 5 J1 750 bar=3",
  ])
  expect report(state, "BALANCE J1") == [
    "J1 issued=7.500000 pieces=7.350000 scrap=0.135000 loss=0.015000",
    "bar alloy=750 weight=3.000 gold=2.250000",
    "head alloy=750 weight=2.800 gold=2.100000 at=bruno operation=file",
    "shank alloy=750 weight=4.000 gold=3.000000",
  ]
}

test "a join has the gold of its parts and its solder, whatever alloy it's given" {
  alloy = each(375, 585, 750)
  state = workshop_after([
    "ISSUE 1 J1 750 shank=4",
    "ISSUE 2 J1 585 head=2",
    "OUT 3 J1 anna join {alloy} ring=6.1 from=shank,head solder=0.1@375",
    "CHECK 4 J1 {alloy} ring=6.1",
  ])
  expect report(state, "BALANCE J1") == [
    "J1 issued=4.207500 pieces=4.207500 scrap=0.000000 loss=0.000000",
    "ring alloy={alloy} weight=6.100 gold=4.207500",
  ]
}

test "what rounding leaves of a blend is recorded as loss" {
  state = workshop_after([
    "ISSUE 1 J1 1000 grain=1",
    "OUT 2 J1 anna join 333 a=1 b=1 c=1 from=grain solder=2@0",
  ])
  expect report(state, "JOBS")
    == ["J1 issued=1.000000 pieces=0.999999 scrap=0.000000 loss=0.000001"]
}

test "a piece can be scrapped whole, and solder is of the line's alloy unless it says" {
  state =
    workshop_after(["ISSUE 1 J1 750 bar=10", "OUT 2 J1 anna join 750 from=bar solder=1 scrap=11"])
  expect report(state, "BALANCE J1")
    == ["J1 issued=8.250000 pieces=0.000000 scrap=8.250000 loss=0.000000"]
}

test "a weighing that can't be followed is rejected" {
  var state = workshop_after(["ISSUE 1 J1 750 bar=10 wire=1", "ISSUE 2 J1 585 clasp=1"])
  for (line, rejection) in [
    ("CHECK 3 J2 750 bar=10", "unknown_job"),
    ("CHECK 3 J1 750 ring=10", "unknown_piece"),
    ("CHECK 3 J1 750 scrap=1", "unknown_piece"),
    ("CHECK 3 J1 750 bar=10 from=rod", "unknown_piece"),
    ("CHECK 3 J1 585 bar=10", "wrong_alloy"),
    ("CHECK 3 J1 750 bar=10 clasp=1", "wrong_alloy"),
    ("CHECK 3 J1 751 ring=11 from=bar,clasp", "wrong_alloy"),
    ("CHECK 3 J1 584 ring=11 from=bar,clasp", "wrong_alloy"),
    ("CHECK 3 J1 750 bar=10 solder=1@", "bad_number"),
    ("IN 3 J1 anna etch 750 bar=10", "unknown_operation"),
    ("CHECK 3 J1 750 a=10 bar=?", "impossible_rest"),
    ("CHECK 3 J1 750 a=1 bar=? wire=?", "bad_arguments"),
    ("CHECK 3 J1 750 bar=?", "bad_arguments"),
    ("ISSUE 3 J1 750 a=1 b=?", "bad_arguments"),
    ("IN 3 J1 anna saw 750", "bad_arguments"),
    ("ISSUE 3 J1 750 rod=1 scrap=1", "bad_arguments"),
    ("ISSUE 3 J1 750 rod=1 solder=1", "bad_arguments"),
    ("ISSUE 3 J1 750 rod=1 from=bar", "bad_arguments"),
  ] {
    expect send(edit state, line) == "ERR {rejection}"
  }
}

test "a piece that's on the line may be in `from` too, and counts once" {
  state =
    workshop_after(["ISSUE 1 J1 750 ring=4 head=2", "CHECK 2 J1 750 ring=6 from=ring,head,head"])
  expect report(state, "JOBS")
    == ["J1 issued=4.500000 pieces=4.500000 scrap=0.000000 loss=0.000000"]
}

// The ring has a stone, so it's poorer than the chain, though both are called 750.
fn ring_and_chain() -> State {
  workshop_after(["ISSUE 1 J1 750 ring=10 chain=20", "OUT 2 J1 anna join 750 ring=12 solder=2@0"])
}

test "weighing two pieces together moves no gold between them" {
  var state = ring_and_chain()
  before = report(state, "BALANCE J1")
  expect send(edit state, "CHECK 3 J1 750 ring=12 chain=20") == "OK 3"
  expect report(state, "BALANCE J1") == before
}

test "what's filed or cut off one of two pieces has that piece's gold" {
  var state = ring_and_chain()
  expect send(edit state, "OUT 3 J1 anna file 750 ring=12 chain=15 link=4 scrap=0.8") == "OK 3"
  expect report(state, "BALANCE J1") == [
    "J1 issued=22.500000 pieces=21.750000 scrap=0.600000 loss=0.150000",
    "chain alloy=750 weight=15.000 gold=11.250000",
    "link alloy=750 weight=4.000 gold=3.000000",
    "ring alloy=750 weight=12.000 gold=7.500000",
  ]
}
