// Learning each operation's usual loss.
import ./state { State }
import ./workshop { report, send, workshop_after }

// Takes a new 10 g bar through a visit that loses this many milligrams. Returns true if that's
// flagged.
fn is_flagged(edit state: State, lost: Int, is_weighed_in: Bool = true) -> Bool {
  job = "J{state.weighing_count}"
  _ = send(edit state, "ISSUE a{job} {job} 750 bar=10")
  if is_weighed_in { _ = send(edit state, "IN b{job} {job} anna file 750 bar=10") }
  weight = units.weight_text(10_000 - lost)
  expect send(edit state, "OUT c{job} {job} anna file 750 bar={weight}").starts_with("OK")
  report(state, "HISTORY {job}").any(line => line.contains("| loss"))
}

fn after_losses(losses: [Int]) -> State {
  var state = workshop_after([])
  for lost in losses { expect not is_flagged(edit state, lost) }

  state
}

fn filing(state: State) -> Text { report(state, "OPERATIONS")[0] }

test "the ceiling applies until ten visits have shown the usual loss" {
  var state = after_losses([30, 35, 40, 45, 50, 50, 55, 60, 65])
  expect filing(state) == "file visits=9 usual=learning limit=2.000% ceiling=2.000%"
  expect not is_flagged(edit state, 190)
  expect filing(state) == "file visits=10 usual=0.500% limit=1.000% ceiling=2.000%"
  expect report(state, "OPERATIONS")[2] == "saw visits=0 usual=learning limit=1.000% ceiling=1.000%"

  expect is_flagged(edit state, 105)
  expect not is_flagged(edit state, 104)
}

test "equal losses still leave a margin" {
  expect filing(after_losses([40; 10])) == "file visits=10 usual=0.400% limit=0.600% ceiling=2.000%"
}

test "a gain within the tolerance counts as no loss" {
  expect filing(after_losses([-4; 10])) == "file visits=10 usual=0.000% limit=0.000% ceiling=2.000%"
}

test "flagged losses and gaps teach nothing" {
  var state = after_losses([40; 10])
  before = filing(state)
  for _ in 0..20 {
    expect is_flagged(edit state, 100)
    expect not is_flagged(edit state, 60, is_weighed_in: false)
  }

  expect filing(state) == before
}

test "only the latest fifty visits count" {
  state = after_losses(List.filled(60, 40) + List.filled(26, 20))
  expect filing(state) == "file visits=50 usual=0.200% limit=0.300% ceiling=2.000%"
}

test "taking a little more each time is flagged at the ceiling" {
  var state = after_losses(List.filled_by(102, i => 103 + i))
  expect is_flagged(edit state, 205)
}

test "setting the ceiling starts the learning again" {
  var state = after_losses([40; 10])
  expect send(edit state, "OPERATION file 3,5") == "OK"
  expect filing(state) == "file visits=0 usual=learning limit=3.500% ceiling=3.500%"
}

// README.md lists this limit.
test "scales that keep hiding a loss teach too low a limit, but their tolerance is never flagged" {
  var state = after_losses([0; 10])
  expect not is_flagged(edit state, 4)
  expect is_flagged(edit state, 5)

  // It's the ceiling that decides whether a visit teaches, so the explained one still did.
  expect filing(state).starts_with("file visits=11 ")
}

// Takes a new piece through a visit that changes nothing, and that isn't flagged.
fn file_nothing_off(edit state: State, weight: Int, scale: Str = "shop") {
  job = "J{state.weighing_count}"
  for (word, visit) in [("ISSUE", ""), ("IN", "dino file"), ("OUT", "dino file")] {
    line = "{word} {word}{job} {job} {visit} 750 pin={units.weight_text(weight)}"
    reply = send(edit state, line, scale)
    expect reply == "OK {state.weighing_count}"
  }
}

test "tiny pieces don't teach a limit of nothing" {
  var state = workshop_after([])
  for _ in 0..10 { file_nothing_off(edit state, 50) }

  expect filing(state) == "file visits=0 usual=learning limit=2.000% ceiling=2.000%"
  expect report(state, "BENCHES") == ["dino visits=10 flagged=0 loss=0.000000"]
  expect not is_flagged(edit state, 50)
  expect filing(state).starts_with("file visits=1 ")

  file_nothing_off(edit state, 249)
  expect filing(state).starts_with("file visits=1 ")
  file_nothing_off(edit state, 250)
  expect filing(state).starts_with("file visits=2 ")
}

// At 2%, this is the most that can be filed without losing more than two fine readings may err.
type SmallWeight = Int where 1 <= it <= 249

test "visits whose scales couldn't show the loss never change what's been learned" (
  is_learned: Bool,
  visits: List<(SmallWeight, Bool)>,
) {
  var state = after_losses(List.filled(if is_learned { 10 } else { 9 }, 40))
  before = filing(state)
  for (weight, is_coarse) in visits {
    if is_coarse {
      file_nothing_off(edit state, weight * 20, "coarse")
    } else {
      file_nothing_off(edit state, weight)
    }
  }

  expect filing(state) == before and not is_flagged(edit state, 50)
}
