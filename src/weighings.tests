import ./state { State }
import ./workshop { listed, report, send, workshop_after }

// Weighing 3 says that Anna lost a gram.
fn after_a_flag() -> State {
  var state = workshop_after(["ISSUE 1 J1 750 a=6 b=4", "IN 2 J1 anna file 750 a=6 b=4"])
  expect send(edit state, "OUT 3 J1 anna file 750 a=5 b=4") == "OK 3 repeat"
  expect listed(state, "REPEATS") == [3]
  state
}

test "a repeat that explains the difference clears the bench" {
  var state = after_a_flag()
  for _ in 0..2 {
    expect send(edit state, "REPEAT 4 3 750 a=5.9 b=4") == "OK 4"
  }

  expect listed(state, "REPEATS") == [] and listed(state, "FLAGS") == []
  expect report(state, "BENCHES") == ["anna visits=1 flagged=0 loss=0.075000"]
  expect report(state, "JOBS")[0].ends_with("loss=0.075000")
  history = report(state, "HISTORY J1")
  expect history[2].ends_with("| replaced") and history[3].ends_with("| replaces=3")
}

test "a repeat that agrees confirms the flag, and can't be repeated in turn" {
  var state = after_a_flag()
  expect send(edit state, "REPEAT 4 3 750 a=5.001 b=4") == "OK 4"
  expect listed(state, "REPEATS") == [] and listed(state, "FLAGS") == [4]
  expect report(state, "BENCHES") == ["anna visits=1 flagged=1 loss=0.749250"]
  expect send(edit state, "REPEAT 5 {each(3, 4)} 750 a=6 b=4") == "ERR not_to_repeat"
}

test "a repeat can't hide a loss by leaving the light piece out" {
  var state = after_a_flag()
  expect send(edit state, "REPEAT 4 3 750 b=4") == "ERR not_the_same"
  expect report(state, "BENCHES") == ["anna visits=1 flagged=1 loss=0.750000"]

  // A new name makes up the count, but the piece that's left out has then gone into the others.
  expect send(edit state, "REPEAT 4 3 750 b=4 c=0.5") == "OK 4"
  expect report(state, "BENCHES") == ["anna visits=1 flagged=1 loss=4.125000"]
}

test "a weighing that isn't flagged can't be repeated, so an issue can't be made smaller" {
  var state = workshop_after(["ISSUE 1 J1 750 a=6 b=4", "CHECK 2 J1 750 b=4"])
  expect send(edit state, "REPEAT 3 {each(1, 2)} 750 a=5") == "ERR not_to_repeat"
  expect send(edit state, "REPEAT 3 9 750 a=5") == "ERR unknown_weighing"
}

test "a repeat that's rejected leaves the weighing as it was" {
  var state = after_a_flag()
  expect send(edit state, "REPEAT 4 3 585 a=6 b=4") == "ERR wrong_alloy"
  expect listed(state, "REPEATS") == [3]
}

test "a weighing is listed only while its pieces are as it left them" {
  var state = after_a_flag()
  expect send(edit state, "IN 4 J1 bruno saw 750 b=4") == "OK 4"
  expect listed(state, "REPEATS") == [] and listed(state, "FLAGS") == [3]
  expect send(edit state, "REPEAT 5 3 750 a=6 b=4") == "ERR not_to_repeat"

  expect send(edit state, "VOID 4") == "OK"
  expect listed(state, "REPEATS") == [3] and listed(state, "REPEATS 3") == []
  expect send(edit state, "VOID 3") == "OK"
  expect listed(state, "REPEATS") == []
}

test "a repeat can name a part that had been cut off and forgotten" {
  var state = workshop_after(["ISSUE 1 J1 750 bar=10", "IN 2 J1 anna saw 750 bar=10"])
  expect send(edit state, "IN 3 J1 bruno file 750 bar=6") == "OK 3 repeat"
  expect send(edit state, "REPEAT 4 3 750 bar=6 shank=?") == "OK 4"
  expect send(edit state, "IN 5 J1 carla file 750 shank=3.95") == "OK 5"
  expect listed(state, "FLAGS") == [] and listed(state, "REPEATS") == []
}
