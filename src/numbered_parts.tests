// Late parts that give the number of the weighing that missed them.
import ./workshop { after_cut, listed, report, send }

test "a late part clears its bench by number, and leaves the part that kept the name alone" {
  var state = after_cut(:only_bar, ["IN 4 P anna file 750 bar=6"])
  for number in ["#3", "#3", "#03"] {
    expect send(edit state, "IN 5 P bruno file 750 head=3.95 from={number}") == "OK 5"
  }

  expect report(state, "BALANCE P") == [
    "P issued=7.500000 pieces=7.462500 scrap=0.000000 loss=0.037500",
    "bar alloy=750 weight=6.000 gold=4.500000 at=anna operation=file",
    "head alloy=750 weight=3.950 gold=2.962500 at=bruno operation=file",
  ]
  expect listed(state, "FLAGS") == []
  expect report(state, "BENCHES") == ["dino visits=0 flagged=0 loss=0.000000"]
  history = report(state, "HISTORY P")
  expect history[2].ends_with("| reopened")
  expect history[4].ends_with(
    "head=3.950 from=#3 | explained stretch=gap since=2 difference=0.050 tolerance=0.006 allowance=0.100 loss=0.037500 | reopens=3"
  )

  expect send(edit state, "VOID 5") == "OK"
  expect listed(state, "FLAGS") == [3]
  expect report(state, "BENCHES") == ["dino visits=1 flagged=1 loss=3.000000"]
}

test "a number has to be that of a weighing which missed as much as has turned up" {
  var state = after_cut(:only_bar)
  for (figures, rejection) in [
    ("head=3.95 from=#1", "unknown_piece"),
    ("head=3.95 from=#2", "unknown_piece"),
    ("head=3.95 from=#99", "unknown_piece"),
    ("head=3.95 from=#3,ghost", "unknown_piece"),
    ("head=3.95 from=ghost,#3", "unknown_piece"),
    ("head=3.95 from=#3,#2", "unknown_piece"),
    ("head=4.5 from=#3", "unknown_piece"),
    ("bar=6 from=#3", "unknown_piece"),
    ("head=3.95 from=#", "bad_number"),
    ("head=3.95 from=#0", "bad_number"),
    ("head=3.95 from=#bar", "bad_number"),
    ("head=3.95 from=#99999999999999999999", "bad_number"),
    ("#3=3.95", "bad_name"),
    ("bar=6 #3=?", "bad_name"),
  ] {
    expect send(edit state, "CHECK 4 P 750 {figures}") == "ERR {rejection}"
  }

  expect send(edit state, "CHECK 4 P 585 head=3.95 from=#3") == "ERR wrong_alloy"
}

test "the number of a weighing that's another job's, voided or replaced is unknown" {
  (before, job) = each(("ISSUE 4 Q 750 rod=1", "Q"), ("VOID 3", "P"), ("REPEAT 4 3 750 bar=6", "P"))
  var state = after_cut(:only_bar, [before])
  expect send(edit state, "CHECK 5 {job} 750 head=3.95 from=#3") == "ERR unknown_piece"
}

test "a reopened weighing's number leads on to the one that ends its stretch now" {
  var state = after_cut(:only_bar)
  expect send(edit state, "CHECK 4 P 750 head=2 from=#3") == "OK 4 repeat"
  expect send(edit state, "CHECK 5 P 750 pin=1.95 from={each("#3", "#4", "#3,#4", "#4,#3")}")
    == "OK 5"
  expect report(state, "HISTORY P 4")[0].ends_with("| reopens=4")
  expect listed(state, "FLAGS") == []
  expect report(state, "JOBS")[0].ends_with(" loss=0.037500")
}

test "a confirmed loss can turn up by the number of its repeat, and a `?` then holds the rest" {
  var state = after_cut(:only_bar, ["REPEAT 4 3 750 bar=6"])
  expect send(edit state, "CHECK 5 P 750 crumb=0.01 x=? from=#3") == "ERR unknown_piece"
  expect send(edit state, "CHECK 5 P 750 crumb=0.01 x=? from=#4") == "OK 5"
  expect listed(state, "FLAGS") == []
  expect send(edit state, "CHECK 6 P 750 pin=1 from={each("#4", "#5")}") == "ERR unknown_piece"
}

test "a number and the name that was kept can be joined, and are shown as they were sent" {
  var state = after_cut(:only_bar)
  from = each("#3,bar", "bar,#3")
  expect send(edit state, "CHECK 4 P 750 ring=9.95 from={from}") == "OK 4"
  expect report(state, "HISTORY P 3")[0].contains(" ring=9.950 from={from} | explained ")
  expect report(state, "JOBS") == ["P issued=7.500000 pieces=7.462500 scrap=0.000000 loss=0.037500"]
}

test "a late part that gave a number can be repeated, but can't be added to the repeat of a loss" {
  var state = after_cut(:only_bar, ["CHECK 4 P 750 bar=5"])
  expect send(edit state, "REPEAT 5 4 750 bar=5 head=3.95 from=#3") == "ERR not_the_same"

  expect send(edit state, "CHECK 5 P 750 head=3.59 from=#3") == "OK 5 repeat"
  again = "REPEAT 6 5 750 head=3.95{each("", " from=#3")}"
  for _ in 0..2 { expect send(edit state, again) == "OK 6" }

  expect report(state, "HISTORY P 5")[0].contains(" head=3.950 from=#3 | explained ")
  expect listed(state, "FLAGS") == [4]
}

test "the repeat of a gain can add the late part that explains it" {
  var state = after_cut(:only_bar, ["CHECK 4 P 750 bar=6 head=3.95"])
  expect send(edit state, "REPEAT 5 4 750 bar=6 head=3.95 from=#3") == "OK 5"
  expect listed(state, "FLAGS") == []
  expect report(state, "BENCHES") == ["dino visits=0 flagged=0 loss=0.000000"]
}

test "a number or an old name leads on past a `?`, once that piece has been weighed" {
  var state = after_cut(:only_shank, ["CHECK 4 P 750 head=2 tail=? from=#3"])
  pin = "P 750 pin=0.95 from={each("#3", "bar", "#4", "#3,#5")}"
  expect send(edit state, "CHECK 5 {pin}") == "ERR unknown_piece"
  expect send(edit state, "CHECK 5 P 750 tail=1") == "OK 5 repeat"
  expect send(edit state, "CHECK 6 {pin}") == "OK 6"
  expect report(state, "HISTORY P 5")[0].ends_with(
    "| explained stretch=gap since=2 difference=0.050 tolerance=0.010 allowance=0.100 loss=0.037500 | reopens=5"
  )
  expect listed(state, "FLAGS") == []

  expect send(edit state, "VOID 6") == "OK"
  expect listed(state, "FLAGS") == [5] and report(state, "FLAGS")[0].ends_with("| to_repeat")
}
