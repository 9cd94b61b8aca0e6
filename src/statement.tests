import ./book { Entry, Piece }
import ./units { Gold, Label }

fn piece_of(name: Label, gold: Gold) -> Piece {
  Piece { name, alloy: 750, weight: 1, gold, place: :idle, weighing: 1, tolerance: 0 }
}

// Takes the micrograms that a job has held, delivered, returned, in scrap and lost, and returns
// what its statement shows for them, after what it shows as issued.
fn shown_for(parts: [Int], alloy: GoldAlloy) -> (Int, List<Int>) {
  pieces: List<Piece> = [
    piece_of("wire", parts[0]),
    piece_of("ring", parts[1]),
    piece_of("offcut", parts[2]),
  ]
  job = Book()
    .post(Entry([], pieces, issued: parts.sum(), scrap: parts[3]))
    .send_out([pieces[1]], :customer)
    .send_out([pieces[2]], :store)
  Statement { issued, held, delivered, returned, scrap, loss } = Statement(job, alloy)
  (issued, [held, delivered, returned, scrap, loss])
}

// At an alloy of 1, a hundredth of a gram holds 10 micrograms of gold.
test "amounts are the nearest hundredths if those add up, and a half goes away from zero" {
  expect shown_for([104, 206, 300, 15, 0], 1) == (63, [10, 21, 30, 2, 0])
  expect shown_for([105, 0, 0, 0, -5], 1) == (10, [11, 0, 0, 0, -1])
  expect shown_for([104, 0, 0, 0, -4], 1) == (10, [10, 0, 0, 0, 0])
}

test "if they don't add up, the amount that was closest to going the other way does" {
  expect shown_for([103, 204, 302, 11, 0], 1) == (62, [10, 21, 30, 1, 0])
  expect shown_for([107, 208, 306, 19, 0], 1) == (64, [11, 21, 30, 2, 0])
  expect shown_for([107, 207, 0, 0, -14], 1) == (30, [11, 21, 0, 0, -2])
}

test "of amounts that were as close, the later ones give way" {
  expect shown_for([5, 5, 0, 0, 0], 1) == (1, [1, 0, 0, 0, 0])
  expect shown_for([5, 5, 5, 5, 5], 1) == (3, [1, 1, 1, 0, 0])
  expect shown_for([4, 4, 4, 4, 4], 1) == (2, [0, 0, 0, 1, 1])
}

// Tries every way of rounding each part down or up, and returns the least error in all, in
// micrograms, of the ways that add up to `total`.
fn least_error(parts: [Int], step: Int, total: Int) -> Int? {
  var ways: List<List<Int>> = [[]]
  for gold in parts {
    ways = ways.flat_map(way => [way + [gold.floor_div(step)], way + [gold.ceil_div(step)]])
  }

  ways.filter(way => way.sum() == total).map(way => errors(parts, way, step).sum()).min()
}

fn errors(parts: [Int], shown: [Int], step: Int) -> List<Int> {
  List.filled_by(parts.size, i => (shown[i] * step - parts[i]).abs())
}

fn expect_best_statement(parts: [Int], alloy: GoldAlloy) {
  step = 10 * alloy
  (issued, shown) = shown_for(parts, alloy)
  expect 2 * (issued * step - parts.sum()).abs() <= step
  expect shown.sum() == issued
  expect errors(parts, shown, step).all(error => error < step)
  expect errors(parts, shown, step).sum() == least_error(parts, step, issued)
}

test "no statement that adds up is closer to the truth" (
  amounts: [Gold; 4],
  lost: Gold,
  gained: Gold,
  alloy: GoldAlloy,
) {
  expect_best_statement(amounts[..] + [lost - gained], alloy)
}

test "nor is one when every amount is at or near a half" {
  near = [0, 4, 5, 6]
  for n in 0..256 {
    amounts = List.filled_by(4, i => near[(n >> (2 * i)) % 4])
    for loss in -6..=6 { expect_best_statement(amounts + [loss], 1) }
  }
}
