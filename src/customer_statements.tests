// The report that the owner gives to a job's customer.
import ./state { State }
import ./workshop { after_cut, report, send, workshop_after }

fn statement_of(state: State, job_and_alloy: Str) -> Text {
  lines = report(state, "STATEMENT {job_and_alloy}")
  expect lines.size == 1
  lines[0]
}

const just_sawn =
  "P alloy=750 issued=10.00 held=9.80 delivered=0.00 returned=0.00 scrap=0.15 loss=0.05"

test "a statement gives a job's totals in grams of any alloy" {
  var state = after_cut(:ring_and_offcut)
  expect send(edit state, "STATEMENT P 750") == "OK 1\n{just_sawn}"
  expect statement_of(state, "P 0750") == just_sawn
  expect statement_of(state, "P 1000")
    == "P alloy=1000 issued=7.50 held=7.35 delivered=0.00 returned=0.00 scrap=0.11 loss=0.04"
  expect statement_of(state, "P 1")
    == "P alloy=1 issued=7500.00 held=7350.00 delivered=0.00 returned=0.00 scrap=112.50 loss=37.50"
  expect report(state, "BALANCE P")[0]
    == "P issued=7.500000 pieces=7.350000 scrap=0.112500 loss=0.037500"
}

test "a flagged loss is simply part of the loss, until it's repeated or voided" {
  var state = after_cut(:ring_and_offcut)
  expect send(edit state, "DELIVER 4 P 750 ring=5.5") == "OK 4 repeat"
  expect statement_of(state, "P 750")
    == "P alloy=750 issued=10.00 held=3.80 delivered=5.50 returned=0.00 scrap=0.15 loss=0.55"
  expect send(edit state, "REPEAT 5 4 750 ring=6") == "OK 5"
  expect statement_of(state, "P 750")
    == "P alloy=750 issued=10.00 held=3.80 delivered=6.00 returned=0.00 scrap=0.15 loss=0.05"
  expect send(edit state, "VOID 5") == "OK"
  expect statement_of(state, "P 750") == just_sawn
}

test "half a hundredth goes away from zero" {
  expect statement_of(after_cut(:ring_and_offcut, ["ISSUE 4 Q 750 wire=2.005"]), "Q 750")
    == "Q alloy=750 issued=2.01 held=2.01 delivered=0.00 returned=0.00 scrap=0.00 loss=0.00"
  expect statement_of(
    after_cut(:ring_and_offcut, ["ISSUE 4 Q 750 wire=2", "CHECK 5 Q 750 wire=2.005"]),
    "Q 750",
  ) == "Q alloy=750 issued=2.00 held=2.01 delivered=0.00 returned=0.00 scrap=0.00 loss=-0.01"
}

test "a gain is a negative loss, and zero has no sign" {
  var state = after_cut(:ring_and_offcut, ["ISSUE 4 R 750 wire=2", "CHECK 5 R 750 wire=2.001"])
  expect statement_of(state, "R 750")
    == "R alloy=750 issued=2.00 held=2.00 delivered=0.00 returned=0.00 scrap=0.00 loss=0.00"
  expect send(edit state, "CHECK 6 R 750 wire=2.04") == "OK 6 repeat"
  expect statement_of(state, "R 750")
    == "R alloy=750 issued=2.00 held=2.04 delivered=0.00 returned=0.00 scrap=0.00 loss=-0.04"
}

test "other alloys and a `?` piece count by their gold, and what's voided doesn't" {
  var state = after_cut(:ring_and_offcut, [
    "ISSUE 4 Q 585 wire=20",
    "ISSUE 5 Q 750 bar=10",
    "OUT 6 Q dino saw 585 link=5 tail=? from=wire",
  ])
  expect statement_of(state, "Q 750")
    == "Q alloy=750 issued=25.60 held=25.60 delivered=0.00 returned=0.00 scrap=0.00 loss=0.00"
  for line in ["VOID 6", "VOID 5", "VOID 4"] { expect send(edit state, line) == "OK" }

  expect statement_of(state, "Q 750")
    == "Q alloy=750 issued=0.00 held=0.00 delivered=0.00 returned=0.00 scrap=0.00 loss=0.00"
}

test "solder counts as issued, as in README.md's example" {
  state = workshop_after([
    "ISSUE 1 J14 750 bar=10.000",
    "IN 2 J14 anna saw 750 bar=10.001",
    "OUT 3 J14 anna saw 750 shank=6.000 head=3.800 from=bar scrap=0.170",
    "IN 4 J14 bruno join 750 shank=6.000 head=3.799",
    "OUT 5 J14 bruno join 750 ring=9.600 from=shank,head solder=0.100@585",
    "REPEAT 6 5 750 ring=9.880 solder=0.100@585",
    "DELIVER 7 J14 750 ring=9.880",
    "CLOSE J14",
  ])
  expect statement_of(state, "J14 750")
    == "J14 alloy=750 issued=10.08 held=0.00 delivered=9.86 returned=0.00 scrap=0.17 loss=0.05"
}

test "a statement adds up where the nearest hundredths wouldn't" {
  // Those would be 9.99 and 0.02.
  expect statement_of(
    after_cut(:ring_and_offcut, ["ISSUE 4 Q 750 bar=10", "CHECK 5 Q 750 bar=9.985"]),
    "Q 750",
  ) == "Q alloy=750 issued=10.00 held=9.99 delivered=0.00 returned=0.00 scrap=0.00 loss=0.01"

  // Nothing was lost here, so the loss can't make up the hundredth.
  state = after_cut(:ring_and_offcut, [
    "ISSUE 4 Q 750 bar=10",
    "CHECK 5 Q 750 ring=6.003 offcut=3.804 scrap=0.193 from=bar",
    "DELIVER 6 Q 750 ring=6.003",
  ])
  expect statement_of(state, "Q 750")
    == "Q alloy=750 issued=10.00 held=3.81 delivered=6.00 returned=0.00 scrap=0.19 loss=0.00"
}

test "a request for a statement that's rejected is told why" {
  var state = after_cut(:ring_and_offcut)
  for (line, rejection) in [
    ("STATEMENT P 0", "bad_number"),
    ("STATEMENT P 1001", "bad_number"),
    ("STATEMENT P 18k", "bad_number"),
    ("STATEMENT P -750", "bad_number"),
    ("STATEMENT Z 0", "bad_number"),
    ("STATEMENT", "bad_arguments"),
    ("STATEMENT P", "bad_arguments"),
    ("STATEMENT P 750 750", "bad_arguments"),
    ("STATEMENT P! 750", "bad_name"),
    ("STATEMENT Z 750", "unknown_job"),
  ] {
    expect send(edit state, line) == "ERR {rejection}"
  }
}
