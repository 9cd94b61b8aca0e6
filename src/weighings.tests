import ./state { State }
import ./workshop { after_cut, books, listed, report, send, workshop_after }

// Weighing 3 says that Anna lost a gram.
fn after_a_flag() -> State {
  var state = workshop_after(["ISSUE 1 J1 750 a=6 b=4", "IN 2 J1 anna file 750 a=6 b=4"])
  expect send(edit state, "OUT 3 J1 anna file 750 a=5 b=4") == "OK 3 repeat"
  expect listed(state, "REPEATS") == [3]
  state
}

test "a repeat that explains the difference clears the bench" {
  var state = after_a_flag()
  for _ in 0..2 {
    expect send(edit state, "REPEAT 4 3 750 a=5.9 b=4") == "OK 4"
  }

  expect listed(state, "REPEATS") == [] and listed(state, "FLAGS") == []
  expect report(state, "BENCHES") == ["anna visits=1 flagged=0 loss=0.075000"]
  expect report(state, "JOBS")[0].ends_with("loss=0.075000")
  history = report(state, "HISTORY J1")
  expect history[2].ends_with("| replaced") and history[3].ends_with("| replaces=3")
}

test "a repeat that agrees confirms the flag, and can't be repeated in turn" {
  var state = after_a_flag()
  expect send(edit state, "REPEAT 4 3 750 a=5.001 b=4") == "OK 4"
  expect listed(state, "REPEATS") == [] and listed(state, "FLAGS") == [4]
  expect report(state, "BENCHES") == ["anna visits=1 flagged=1 loss=0.749250"]
  expect send(edit state, "REPEAT 5 {each(3, 4)} 750 a=6 b=4") == "ERR not_to_repeat"
}

test "a repeat can't hide a loss by leaving the light piece out" {
  var state = after_a_flag()
  expect send(edit state, "REPEAT 4 3 750 b=4") == "ERR not_the_same"
  expect report(state, "BENCHES") == ["anna visits=1 flagged=1 loss=0.750000"]

  // A new name makes up the count, but the piece that's left out has then gone into the others.
  expect send(edit state, "REPEAT 4 3 750 b=4 c=0.5") == "OK 4"
  expect report(state, "BENCHES") == ["anna visits=1 flagged=1 loss=4.125000"]
}

test "a weighing that isn't flagged can't be repeated, so an issue can't be made smaller" {
  var state = workshop_after(["ISSUE 1 J1 750 a=6 b=4", "CHECK 2 J1 750 b=4"])
  expect send(edit state, "REPEAT 3 {each(1, 2)} 750 a=5") == "ERR not_to_repeat"
  expect send(edit state, "REPEAT 3 9 750 a=5") == "ERR unknown_weighing"
}

test "a repeat that's rejected leaves the weighing as it was" {
  var state = after_a_flag()
  expect send(edit state, "REPEAT 4 3 585 a=6 b=4") == "ERR wrong_alloy"
  expect listed(state, "REPEATS") == [3]
}

test "a weighing is listed only while its pieces are as it left them" {
  var state = after_a_flag()
  expect send(edit state, "IN 4 J1 bruno saw 750 b=4") == "OK 4"
  expect listed(state, "REPEATS") == [] and listed(state, "FLAGS") == [3]
  expect send(edit state, "REPEAT 5 3 750 a=6 b=4") == "ERR not_to_repeat"

  expect send(edit state, "VOID 4") == "OK"
  expect listed(state, "REPEATS") == [3] and listed(state, "REPEATS 3") == []
  expect send(edit state, "VOID 3") == "OK"
  expect listed(state, "REPEATS") == []
}

test "a repeat can name a part that had been cut off and forgotten" {
  var state = workshop_after(["ISSUE 1 J1 750 bar=10", "IN 2 J1 anna saw 750 bar=10"])
  expect send(edit state, "IN 3 J1 bruno file 750 bar=6") == "OK 3 repeat"
  expect send(edit state, "REPEAT 4 3 750 bar=6 shank=?") == "OK 4"
  expect send(edit state, "IN 5 J1 carla file 750 shank=3.95") == "OK 5"
  expect listed(state, "FLAGS") == [] and listed(state, "REPEATS") == []
}

const shank_moves_on = "IN 4 P bruno file 750 shank=6"

test "when a part that missed its weighing turns up, the loss is the stretch's and not the bench's" {
  var state = after_cut(:only_shank, [shank_moves_on])
  expect report(state, "BENCHES") == ["dino visits=1 flagged=1 loss=3.000000"]
  for _ in 0..2 {
    expect send(edit state, "IN 5 P bruno file 750 head=3.95 from=bar") == "OK 5"
  }

  expect report(state, "BALANCE P") == [
    "P issued=7.500000 pieces=7.462500 scrap=0.000000 loss=0.037500",
    "head alloy=750 weight=3.950 gold=2.962500 at=bruno operation=file",
    "shank alloy=750 weight=6.000 gold=4.500000 at=bruno operation=file",
  ]
  expect listed(state, "FLAGS") == [] and listed(state, "REPEATS") == []
  expect report(state, "BENCHES") == ["dino visits=0 flagged=0 loss=0.000000"]
  history = report(state, "HISTORY P")
  expect history[2].ends_with("| reopened")
  expect history[4].ends_with(
    "| explained stretch=gap since=2 difference=0.050 tolerance=0.006 allowance=0.100 loss=0.037500 | reopens=3"
  )
  expect send(edit state, "OUT 3 P dino saw 750 shank=6 from=bar") == "OK 3 repeat"
}

test "a crumb that turns up clears the bench, but not the flag" {
  var state = after_cut(:only_shank, [shank_moves_on])
  expect send(edit state, "OUT 5 P dino saw 750 crumb=0.1 from=bar") == "OK 5 repeat"
  expect listed(state, "FLAGS") == [5] and listed(state, "REPEATS") == [5]
  expect report(state, "JOBS")[0].ends_with("loss=2.925000 flags=1 flagged_loss=2.925000")

  // The rest may still turn up, as a piece or as scrap, and the visit is still allowed only once.
  rest = each("head=3.8", "scrap=3.8", "bar=3.8")
  expect send(edit state, "OUT 6 P dino saw 750 {rest} from=bar") == "OK 6"
  expect report(state, "HISTORY P 5")[0]
    .contains("difference=0.100 tolerance=0.008 allowance=0.100")
  expect listed(state, "FLAGS") == [] and listed(state, "REPEATS") == []
}

test "a part may turn up beside other pieces, or with some of it still to come" {
  for (figures, to_finish) in [("shank=6 head=3.95", 0), ("head=2 clasp=?", 1)] {
    var state = after_cut(:only_shank, [shank_moves_on])
    expect send(edit state, "CHECK 5 P 750 {figures} from=bar") == "OK 5"
    expect listed(state, "FLAGS") == [] and listed(state, "REPEATS").size == to_finish
  }
}

test "a part that was small enough to pass as the work's loss can turn up too" {
  var state = workshop_after([
    "ISSUE 1 P 750 bar=100",
    "IN 2 P dino saw 750 bar=100",
    "OUT 3 P dino saw 750 shank=99.1 from=bar",
  ])
  expect report(state, "OPERATIONS")[2].starts_with("saw visits=1")
  expect send(edit state, "CHECK 4 P 750 pin=0.8 from=bar") == "OK 4"
  expect report(state, "BENCHES") == ["dino visits=0 flagged=0 loss=0.000000"]
  expect report(state, "OPERATIONS")[2].starts_with("saw visits=0")
}

test "a bench isn't cleared by a line on which nothing that it missed has turned up" {
  var state = after_cut(:only_shank, [shank_moves_on])
  _ = send(edit state, "ISSUE q Q 750 rod=1")
  before = books(state, "P")
  for line in [
    "CHECK 5 P 750 shank=6.004 from=bar",  // The scales explain this much.
    "CHECK 5 P 750 shank=6 head=? from=bar",
    "CHECK 5 P 750 head=4.007 from=bar",  // This is more than was missed.
    "CHECK 5 P 750 head=3.95 from=bar,rod",
    "CHECK 5 Q 750 head=3.95 from=bar",
  ] {
    expect send(edit state, line) == "ERR unknown_piece"
  }

  expect books(state, "P") == before
  expect send(edit state, "CHECK 5 P 750 {each("shank=6.005", "head=4.006")} from=bar")
    .starts_with("OK 6")
}

test "what a weighing missed turns up only once" {
  var state = workshop_after([
    "ISSUE 1 P 750 bar=6 rod=4",
    "CHECK 2 P 750 shank=6 from=bar,rod",
    "CHECK 3 P 750 head=4 from=bar",
  ])
  expect send(edit state, "CHECK 4 P 750 clasp=4 from={each("bar", "rod")}") == "ERR unknown_piece"
}

test "a line can't have late parts that two weighings missed" {
  var state = after_cut(:only_shank, [shank_moves_on])
  expect send(edit state, "OUT 5 P bruno file 750 ring=5 from=shank") == "OK 5 repeat"
  expect send(edit state, "CHECK 6 P 750 head=3 pin=0.9 from=bar,shank") == "ERR unknown_piece"
}

test "voiding a part that turned up puts the loss back where it was" {
  var state = after_cut(:only_shank, [shank_moves_on])
  expect send(edit state, "VOID 4") == "OK"
  before = books(state, "P")
  expect send(edit state, "CHECK 5 P 750 head=3.95 from=bar") == "OK 5"
  expect send(edit state, "VOID 3") == "ERR moved_on"
  expect send(edit state, "REPEAT 6 3 750 shank=10") == "ERR not_to_repeat"
  expect send(edit state, "VOID 5") == "OK"
  expect books(state, "P") == before and listed(state, "REPEATS") == [3]
}

test "the weighing of a part that turned up can be repeated" {
  var state = after_cut(:only_shank, [shank_moves_on])
  name = each("head", "bar")
  expect send(edit state, "CHECK 5 P 750 {name}=3.59 from=bar") == "OK 5 repeat"
  expect send(edit state, "REPEAT 6 5 750 {name}=3.95") == "OK 6"
  expect report(state, "JOBS") == ["P issued=7.500000 pieces=7.462500 scrap=0.000000 loss=0.037500"]
  expect report(state, "BENCHES") == ["dino visits=0 flagged=0 loss=0.000000"]
}

test "a name that's used up twice means the later piece, except in a repeat" {
  var state = after_cut(:only_shank, [shank_moves_on])
  for line in [
    "CHECK 5 P 750 head=3.59 from=bar",
    "ISSUE 6 P 750 bar=9",
    "CHECK 7 P 750 wire=5 from=bar",
    "CHECK 8 P 750 rod=3.999 from=bar",
    "REPEAT 9 5 750 head=3.95",
  ] {
    expect send(edit state, line).starts_with("OK")
  }

  history = report(state, "HISTORY P 7")
  expect history[0].ends_with("| reopens=7") and history[1].ends_with("| reopens=3")
}

test "if the part that was weighed kept the name, that name in `from` means that part" {
  var state = after_cut(:only_bar, ["IN 4 P bruno file 750 bar=6"])
  expect send(edit state, "IN 5 P bruno file 750 head=3.95 from=bar") == "OK 5 repeat"
  expect report(state, "BENCHES") == ["dino visits=1 flagged=1 loss=3.000000"]
  for line in [
    "VOID 5",
    "VOID 4",
    "REPEAT 6 3 750 bar=6 head=?",
    "IN 7 P bruno file 750 bar=6",
    "IN 8 P bruno file 750 head=3.95",
  ] {
    expect send(edit state, line).starts_with("OK")
  }

  expect listed(state, "FLAGS") == []
  expect report(state, "BENCHES") == ["dino visits=0 flagged=0 loss=0.000000"]
}

test "a late part can be repeated and voided after its old name has been issued again" {
  var state = after_cut(:only_shank, [shank_moves_on])
  expect send(edit state, "CHECK 5 P 750 head=3.59 from=bar") == "OK 5 repeat"
  expect send(edit state, "ISSUE 6 P 750 bar=5") == "OK 6"
  new_bar = "bar alloy=750 weight=5.000 gold=3.750000"

  expect send(edit state, "REPEAT 7 5 750 head=3.95{each("", " from=bar")}") == "OK 7"
  expect report(state, "BALANCE P")[..2]
    == ["P issued=11.250000 pieces=11.212500 scrap=0.000000 loss=0.037500", new_bar]

  expect send(edit state, "VOID 7") == "OK"
  expect report(state, "BALANCE P")[1] == new_bar
  expect report(state, "BENCHES") == ["dino visits=1 flagged=1 loss=3.000000"]
}

test "late parts of two pieces that were cut on one visit clear the bench" {
  var state = after_cut(:only_shank_and_wire)
  if each(true, false) {
    expect send(edit state, "CHECK 4 P 750 head=1.98 clasp=1.98 from=bar,rod") == "OK 4"
  } else {
    expect send(edit state, "CHECK 4 P 750 head=1.98 from=bar") == "OK 4 repeat"
    expect send(edit state, "CHECK 5 P 750 clasp=1.98 from=rod") == "OK 5"
  }

  expect report(state, "JOBS")
    == ["P issued=15.000000 pieces=14.970000 scrap=0.000000 loss=0.030000"]
  expect report(state, "BENCHES") == ["dino visits=0 flagged=0 loss=0.000000"]
}
