// JOBS and FLAGS. Each other report is tested with its subject.
import ./workshop { listed, report, send, workshop_after }

test "jobs are listed a page at a time" {
  var state = workshop_after([])
  for n in 100..=200 { _ = send(edit state, "ISSUE {n} J{n} 750 bar=1") }

  expect report(state, "JOBS").size == 100
  expect report(state, "JOBS J199")
    == ["J200 issued=0.750000 pieces=0.750000 scrap=0.000000 loss=0.000000"]
}

test "the owner reads the flagged weighings of all jobs" {
  state = workshop_after([
    "ISSUE 1 J1 750 bar=10",
    "ISSUE 2 J2 585 bar=5",
    "CHECK 3 J1 750 bar=9",
    "CHECK 4 J1 750 bar=9",
    "OUT 5 J2 anna join 585 ring=6 from=bar scrap=0,1 solder=0,1@375",
  ])
  expect listed(state, "FLAGS") == [3, 5]
  expect report(state, "FLAGS 3") == [
    "5 1970-01-01T00:00:00.000Z shop OUT 5 J2 anna join 585 ring=6.000 from=bar scrap=0.100 solder=0.100@375"
      + " | gain stretch=gap since=2 difference=-1.000 tolerance=0.008 allowance=0.025 loss=-0.580882 | to_repeat",
  ]
  expect report(state, "HISTORY J1 3").size == 1
}
