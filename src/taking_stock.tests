// The owner's reports of the gold that's still in work.
import ./state { State }
import ./workshop { after_cut, listed, report, send, workshop_after }

const time = Moment.epoch()

fn two_jobs_in_work() -> State {
  after_cut(:ring_and_offcut, [
    "ISSUE 4 Q 585 wire=20",
    "IN 5 P anna file 750 ring=6",
    "OUT 6 Q dino saw 585 link=5 tail=? from=wire",
  ])
}

test "each held piece is listed under its latest weighing, oldest first" {
  var state = two_jobs_in_work()
  held = report(state, "HELD")
  expect held == [
    "3 {time} P idle gold=2.850000 | offcut=3.800",
    "5 {time} P bench:anna gold=4.500000 | ring=6.000",
    "6 {time} Q idle gold=11.700000 | link=5.000 tail=?",
  ]
  expect report(state, "HELD 5") == [held[2]]

  expect send(edit state, "DELIVER 7 Q 585 link=5") == "OK 7"
  expect send(edit state, "CLOSE Q") == "ERR not_empty"
  expect send(edit state, "VOID 5") == "OK"
  expect report(state, "HELD") == [
    "3 {time} P idle gold=7.350000 | offcut=3.800 ring=6.000",
    "6 {time} Q idle gold=8.775000 | tail=?",
  ]
}

test "a repeat takes over its pieces in HELD, and a reopened weighing keeps its own" {
  state = after_cut(:ring_and_offcut, [
    "IN 4 P anna file 750 ring=5",
    "REPEAT 5 4 750 ring=5 band=?",
    "CHECK 6 P 750 chip=0.04 from=#3",
  ])
  expect report(state, "HELD") == [
    "3 {time} P idle gold=2.850000 | offcut=3.800",
    "5 {time} P bench:anna gold=4.500000 | band=? ring=5.000",
    "6 {time} P idle gold=0.030000 | chip=0.040",
  ]
}

test "what's held is listed a page at a time, whichever jobs it's in" {
  var state = workshop_after([])
  for n in 1..=101 {
    expect send(edit state, "ISSUE {n} J{n % 3} 750 a{n}=1 b{n}=1") == "OK {n}"
  }

  expect listed(state, "HELD") == List.filled_by(100, n => n + 1)
  expect listed(state, "HELD 100") == [101] and listed(state, "HELD 101") == []
  expect send(edit state, "HELD 0") == "ERR bad_number"
  expect send(edit state, "HELD 1 2") == "ERR bad_arguments"
}

test "the stock adds up all jobs, open or closed" {
  expect report(workshop_after([]), "STOCK") == [
    "open=0 closed=0 issued=0.000000 held=0.000000 delivered=0.000000 returned=0.000000 scrap=0.000000 loss=0.000000",
  ]

  var state = two_jobs_in_work()
  expect report(state, "STOCK") == [
    "open=2 closed=0 issued=19.200000 held=19.050000 delivered=0.000000 returned=0.000000 scrap=0.112500 loss=0.037500",
  ]

  // The tail is heavier than it can be, and a gain is a negative loss.
  for line in ["DELIVER 7 Q 585 link=5", "RETURN 8 Q 585 tail=16", "CLOSE Q", "CLOSE Q"] {
    expect send(edit state, line).starts_with("OK")
  }

  expect report(state, "STOCK") == [
    "open=1 closed=1 issued=19.200000 held=7.350000 delivered=2.925000 returned=9.360000 scrap=0.112500 loss=-0.547500",
  ]
  expect send(edit state, "STOCK P") == "ERR bad_arguments"
}
