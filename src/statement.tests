// The statement that the owner gives to a job's customer.
import ./book { Entry, Piece }
import ./state { State }
import ./units { Gold, Label }
import ./workshop { after_cut, report, send, workshop_after }

// **The report.**

fn statement_of(state: State, job_and_alloy: Str) -> Text {
  lines = report(state, "STATEMENT {job_and_alloy}")
  expect lines.size == 1
  lines[0]
}

const just_sawn =
  "P alloy=750 issued=10.00 held=9.80 delivered=0.00 returned=0.00 scrap=0.15 loss=0.05"

test "a statement gives a job's totals in grams of any alloy" {
  var state = after_cut(:ring_and_offcut)
  expect send(edit state, "STATEMENT P 750") == "OK 1\n{just_sawn}"
  expect statement_of(state, "P 0750") == just_sawn
  expect statement_of(state, "P 1000")
    == "P alloy=1000 issued=7.50 held=7.35 delivered=0.00 returned=0.00 scrap=0.11 loss=0.04"
  expect statement_of(state, "P 1")
    == "P alloy=1 issued=7500.00 held=7350.00 delivered=0.00 returned=0.00 scrap=112.50 loss=37.50"
  expect report(state, "BALANCE P")[0]
    == "P issued=7.500000 pieces=7.350000 scrap=0.112500 loss=0.037500"
}

test "a flagged loss is simply part of the loss, until it's repeated or voided" {
  var state = after_cut(:ring_and_offcut)
  expect send(edit state, "DELIVER 4 P 750 ring=5.5") == "OK 4 repeat"
  expect statement_of(state, "P 750")
    == "P alloy=750 issued=10.00 held=3.80 delivered=5.50 returned=0.00 scrap=0.15 loss=0.55"
  expect send(edit state, "REPEAT 5 4 750 ring=6") == "OK 5"
  expect statement_of(state, "P 750")
    == "P alloy=750 issued=10.00 held=3.80 delivered=6.00 returned=0.00 scrap=0.15 loss=0.05"
  expect send(edit state, "VOID 5") == "OK"
  expect statement_of(state, "P 750") == just_sawn
}

test "half a hundredth goes away from zero" {
  expect statement_of(after_cut(:ring_and_offcut, ["ISSUE 4 Q 750 wire=2.005"]), "Q 750")
    == "Q alloy=750 issued=2.01 held=2.01 delivered=0.00 returned=0.00 scrap=0.00 loss=0.00"
  expect statement_of(
    after_cut(:ring_and_offcut, ["ISSUE 4 Q 750 wire=2", "CHECK 5 Q 750 wire=2.005"]),
    "Q 750",
  ) == "Q alloy=750 issued=2.00 held=2.01 delivered=0.00 returned=0.00 scrap=0.00 loss=-0.01"
}

test "a gain is a negative loss, and zero has no sign" {
  var state = after_cut(:ring_and_offcut, ["ISSUE 4 R 750 wire=2", "CHECK 5 R 750 wire=2.001"])
  expect statement_of(state, "R 750")
    == "R alloy=750 issued=2.00 held=2.00 delivered=0.00 returned=0.00 scrap=0.00 loss=0.00"
  expect send(edit state, "CHECK 6 R 750 wire=2.04") == "OK 6 repeat"
  expect statement_of(state, "R 750")
    == "R alloy=750 issued=2.00 held=2.04 delivered=0.00 returned=0.00 scrap=0.00 loss=-0.04"
}

test "other alloys and a `?` piece count by their gold, and what's voided doesn't" {
  var state = after_cut(:ring_and_offcut, [
    "ISSUE 4 Q 585 wire=20",
    "ISSUE 5 Q 750 bar=10",
    "OUT 6 Q dino saw 585 link=5 tail=? from=wire",
  ])
  expect statement_of(state, "Q 750")
    == "Q alloy=750 issued=25.60 held=25.60 delivered=0.00 returned=0.00 scrap=0.00 loss=0.00"
  for line in ["VOID 6", "VOID 5", "VOID 4"] { expect send(edit state, line) == "OK" }

  expect statement_of(state, "Q 750")
    == "Q alloy=750 issued=0.00 held=0.00 delivered=0.00 returned=0.00 scrap=0.00 loss=0.00"
}

test "solder counts as issued, as in README.md's example" {
  state = workshop_after([
    "ISSUE 1 J14 750 bar=10.000",
    "IN 2 J14 anna saw 750 bar=10.001",
    "OUT 3 J14 anna saw 750 shank=6.000 head=3.800 from=bar scrap=0.170",
    "IN 4 J14 bruno join 750 shank=6.000 head=3.799",
    "OUT 5 J14 bruno join 750 ring=9.600 from=shank,head solder=0.100@585",
    "REPEAT 6 5 750 ring=9.880 solder=0.100@585",
    "DELIVER 7 J14 750 ring=9.880",
    "CLOSE J14",
  ])
  expect statement_of(state, "J14 750")
    == "J14 alloy=750 issued=10.08 held=0.00 delivered=9.86 returned=0.00 scrap=0.17 loss=0.05"
}

test "a statement adds up where the nearest hundredths wouldn't" {
  // Those would be 9.99 and 0.02.
  expect statement_of(
    after_cut(:ring_and_offcut, ["ISSUE 4 Q 750 bar=10", "CHECK 5 Q 750 bar=9.985"]),
    "Q 750",
  ) == "Q alloy=750 issued=10.00 held=9.99 delivered=0.00 returned=0.00 scrap=0.00 loss=0.01"

  // Nothing was lost here, so the loss can't make up the hundredth.
  state = after_cut(:ring_and_offcut, [
    "ISSUE 4 Q 750 bar=10",
    "CHECK 5 Q 750 ring=6.003 offcut=3.804 scrap=0.193 from=bar",
    "DELIVER 6 Q 750 ring=6.003",
  ])
  expect statement_of(state, "Q 750")
    == "Q alloy=750 issued=10.00 held=3.81 delivered=6.00 returned=0.00 scrap=0.19 loss=0.00"
}

test "a request for a statement that's rejected is told why" {
  var state = after_cut(:ring_and_offcut)
  for (line, rejection) in [
    ("STATEMENT P 0", "bad_number"),
    ("STATEMENT P 1001", "bad_number"),
    ("STATEMENT P 18k", "bad_number"),
    ("STATEMENT P -750", "bad_number"),
    ("STATEMENT Z 0", "bad_number"),
    ("STATEMENT", "bad_arguments"),
    ("STATEMENT P", "bad_arguments"),
    ("STATEMENT P 750 750", "bad_arguments"),
    ("STATEMENT P! 750", "bad_name"),
    ("STATEMENT Z 750", "unknown_job"),
  ] {
    expect send(edit state, line) == "ERR {rejection}"
  }
}

// **Rounding its amounts, so that they add up.**

fn piece_of(name: Label, gold: Gold) -> Piece {
  Piece { name, alloy: 750, weight: 1, gold, place: :idle, weighing: 1, tolerance: 0 }
}

// Takes the micrograms that a job has held, delivered, returned, in scrap and lost, and returns
// what its statement shows for them, after what it shows as issued.
fn shown_for(parts: [Int], alloy: GoldAlloy) -> (Int, List<Int>) {
  pieces: List<Piece> = [
    piece_of("wire", parts[0]),
    piece_of("ring", parts[1]),
    piece_of("offcut", parts[2]),
  ]
  job = Book()
    .post(Entry([], pieces, issued: parts.sum(), scrap: parts[3]))
    .send_out([pieces[1]], :customer)
    .send_out([pieces[2]], :store)
  Statement { issued, held, delivered, returned, scrap, loss } = Statement(job, alloy)
  (issued, [held, delivered, returned, scrap, loss])
}

// At an alloy of 1, a hundredth of a gram holds 10 micrograms of gold.
test "amounts are the nearest hundredths if those add up, and a half goes away from zero" {
  expect shown_for([104, 206, 300, 15, 0], 1) == (63, [10, 21, 30, 2, 0])
  expect shown_for([105, 0, 0, 0, -5], 1) == (10, [11, 0, 0, 0, -1])
  expect shown_for([104, 0, 0, 0, -4], 1) == (10, [10, 0, 0, 0, 0])
}

test "if they don't add up, the amount that was closest to going the other way does" {
  expect shown_for([103, 204, 302, 11, 0], 1) == (62, [10, 21, 30, 1, 0])
  expect shown_for([107, 208, 306, 19, 0], 1) == (64, [11, 21, 30, 2, 0])
  expect shown_for([107, 207, 0, 0, -14], 1) == (30, [11, 21, 0, 0, -2])
}

test "of amounts that were as close, the later ones give way" {
  expect shown_for([5, 5, 0, 0, 0], 1) == (1, [1, 0, 0, 0, 0])
  expect shown_for([5, 5, 5, 5, 5], 1) == (3, [1, 1, 1, 0, 0])
  expect shown_for([4, 4, 4, 4, 4], 1) == (2, [0, 0, 0, 1, 1])
}

// Tries every way of rounding each part down or up, and returns the least error in all, in
// micrograms, of the ways that add up to `total`.
fn least_error(parts: [Int], step: Int, total: Int) -> Int? {
  var ways: List<List<Int>> = [[]]
  for gold in parts {
    ways = ways.flat_map(way => [way + [gold.floor_div(step)], way + [gold.ceil_div(step)]])
  }

  ways.filter(way => way.sum() == total).map(way => errors(parts, way, step).sum()).min()
}

fn errors(parts: [Int], shown: [Int], step: Int) -> List<Int> {
  List.filled_by(parts.size, i => (shown[i] * step - parts[i]).abs())
}

fn expect_best_statement(parts: [Int], alloy: GoldAlloy) {
  step = 10 * alloy
  (issued, shown) = shown_for(parts, alloy)
  expect 2 * (issued * step - parts.sum()).abs() <= step
  expect shown.sum() == issued
  expect errors(parts, shown, step).all(error => error < step)
  expect errors(parts, shown, step).sum() == least_error(parts, step, issued)
}

test "no statement that adds up is closer to the truth" (
  amounts: [Gold; 4],
  lost: Gold,
  gained: Gold,
  alloy: GoldAlloy,
) {
  expect_best_statement(amounts[..] + [lost - gained], alloy)
}

test "nor is one when every amount is at or near a half" {
  near = [0, 4, 5, 6]
  for n in 0..256 {
    amounts = List.filled_by(4, i => near[(n >> (2 * i)) % 4])
    for loss in -6..=6 { expect_best_statement(amounts + [loss], 1) }
  }
}
