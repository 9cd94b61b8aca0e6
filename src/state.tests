// These tests break each rule in `State.rules` on purpose, which the commands never do.
import ./metal
import ./readings { Figures, Weighed }
import ./workshop { keeps_the_stored_rules, report, send, workshop_after }

// Returns whether the rules allow this edit, after a visit and a gap that each lost 0.1 g.
fn is_allowed(make_edit: fn(edit State) fails Rejection) -> Bool {
  before = workshop_after([
    "ISSUE 1 J1 750 bar=10",
    "IN 2 J1 anna file 750 bar=10",
    "OUT 3 J1 anna file 750 bar=9.9",
    "OUT 4 J1 bruno file 750 bar=9.8",
  ])
  var after = copy before
  make_edit(edit after)
  keeps_the_stored_rules(before, after)
}

test "a job's gold can't change without a weighing" {
  expect is_allowed(state => { _ = send(edit state, "ISSUE 5 J1 750 wire=1") })
  expect not is_allowed(state => {
    wire = Figures { alloy: 750, pieces: [Weighed { name: "wire", weight: 1_000 }] }
    state.jobs.put("J1", state.book("J1").post(metal.issue(wire, 5, 2)))
  })
}

test "a job's gold can't leave without a weighing" {
  expect is_allowed(state => { _ = send(edit state, "DELIVER 5 J1 750 bar=9.8") })
  destination: book.Destination = each(:customer, :store)
  expect not is_allowed(state => {
    job = state.book("J1")
    state.jobs.put("J1", job.send_out(job.pieces, destination))
  })
}

test "a gap's loss can't be charged to a bench" {
  expect not is_allowed(state => state.benches.put("bruno", Bench { visits: 1, loss: 75_000 }))
}

test "a weighing can be voided, but not rewritten or removed" {
  expect is_allowed(state => { _ = send(edit state, "VOID 4") })
  expect not is_allowed(state => state.weighings.remove(2))
  expect not is_allowed(state => state.weighings.put(2, Weighing {
    ..state.weighing(2),
    scale: "coarse",
  }))
}

test "books that were saved without a stock have it counted" {
  var state = workshop_after(["ISSUE 1 J1 750 bar=10", "ISSUE 2 J2 585 a=5", "CHECK 3 J2 585 a=4"])
  var saved = copy state
  saved.running_stock = none
  expect report(saved, "STOCK") == report(state, "STOCK")

  line = each("ISSUE 4 J3 750 bar=1", "DELIVER 4 J1 750 bar=10", "VOID 3")
  expect send(edit saved, line) == send(edit state, line)
  expect saved.running_stock == state.stock()
}
