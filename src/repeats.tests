// A repeat has to weigh the same metal as the weighing that it replaces.
import ./state { State }
import ./workshop { listed, report, send, workshop_after }

test "a loss isn't cleared by repeating it beside a heavy piece, or on a coarser scale" {
  var state = workshop_after([
    "ISSUE 1 P 750 bar=10",
    "IN 2 P dino saw 750 bar=10",
    "OUT 3 P dino saw 750 bar=6",
    "ISSUE 4 P 750 ingot=500",
  ])
  expect send(edit state, "REPEAT 5 3 750 bar=6 ingot=500") == "ERR not_the_same"
  expect send(edit state, "REPEAT 5 3 750 bar=6", scale: "coarse") == "ERR not_the_same"
  expect listed(state, "REPEATS") == [3]
  expect send(edit state, "REPEAT 5 3 750 bar=6 head=3.95") == "OK 5"
  expect listed(state, "FLAGS") == []
}

fn before_a_join() -> State {
  workshop_after(["ISSUE 1 P 750 a=6 b=4", "IN 2 P dino join 750 a=6 b=4"])
}

test "a loss isn't cleared by repeating it without its solder" {
  var state = before_a_join()
  expect send(edit state, "OUT 3 P dino join 750 ring=10 from=a,b solder=0.3") == "OK 3 repeat"
  expect send(edit state, "REPEAT 4 3 750 ring=10") == "ERR not_the_same"
  expect send(edit state, "REPEAT 4 3 750 ring=10 solder=0.3 scrap=0.28") == "OK 4"
  expect listed(state, "FLAGS") == []
}

test "the repeat of a gain may add the piece that was forgotten" {
  var state = before_a_join()
  expect send(edit state, "OUT 3 P dino join 750 ring=10.28 from=a") == "OK 3 repeat"
  expect send(edit state, "REPEAT 4 3 750 ring=10.28 from=a,b solder=0.3") == "OK 4"
  expect listed(state, "FLAGS") == []
}

test "a piece isn't confirmed as lost by being left out of a repeat" {
  var state = workshop_after([
    "ISSUE 1 P 750 a=6 b=4",
    "IN 2 P dino file 750 a=6 b=4",
    "OUT 3 P dino file 750 a=5.09 b=4",
  ])
  expect send(edit state, "REPEAT 4 3 750 a=5.9") == "ERR not_the_same"
  expect send(edit state, "REPEAT 4 3 750 a=5.9 b=4") == "OK 4"
  expect listed(state, "FLAGS") == []
  expect report(state, "BENCHES") == ["dino visits=1 flagged=0 loss=0.075000"]
}
