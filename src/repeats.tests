// A repeat has to weigh the same metal as the weighing that it replaces.
import ./state { State }
import ./units { Share, weight_text }
import ./workshop { after_cut, listed, report, send, workshop_after }

test "a loss isn't cleared by repeating it beside a heavy piece, or on a coarser scale" {
  var state = after_cut(:only_bar, ["ISSUE 4 P 750 ingot=500"])
  expect send(edit state, "REPEAT 5 3 750 bar=6 ingot=500") == "ERR not_the_same"
  expect send(edit state, "REPEAT 5 3 750 bar=6", scale: "coarse") == "ERR not_the_same"
  expect listed(state, "REPEATS") == [3]
  expect send(edit state, "REPEAT 5 3 750 bar=6 head=3.95") == "OK 5"
  expect listed(state, "FLAGS") == []
}

fn before_a_join() -> State {
  workshop_after(["ISSUE 1 P 750 a=6 b=4", "IN 2 P dino join 750 a=6 b=4"])
}

test "a loss isn't cleared by repeating it without its solder" {
  var state = before_a_join()
  expect send(edit state, "OUT 3 P dino join 750 ring=10 from=a,b solder=0.3") == "OK 3 repeat"
  expect send(edit state, "REPEAT 4 3 750 ring=10") == "ERR not_the_same"
  expect send(edit state, "REPEAT 4 3 750 ring=10 solder=0.3 scrap=0.28") == "OK 4"
  expect listed(state, "FLAGS") == []
}

test "the repeat of a gain may add the piece that was forgotten" {
  var state = before_a_join()
  expect send(edit state, "OUT 3 P dino join 750 ring=10.28 from=a") == "OK 3 repeat"
  expect send(edit state, "REPEAT 4 3 750 ring=10.28 from=a,b solder=0.3") == "OK 4"
  expect listed(state, "FLAGS") == []
}

test "a piece isn't confirmed as lost by being left out of a repeat" {
  var state = workshop_after([
    "ISSUE 1 P 750 a=6 b=4",
    "IN 2 P dino file 750 a=6 b=4",
    "OUT 3 P dino file 750 a=5.09 b=4",
  ])
  expect send(edit state, "REPEAT 4 3 750 a=5.9") == "ERR not_the_same"
  expect send(edit state, "REPEAT 4 3 750 a=5.9 b=4") == "OK 4"
  expect listed(state, "FLAGS") == []
  expect report(state, "BENCHES") == ["dino visits=1 flagged=0 loss=0.075000"]
}

test "the repeat of a gain may change its scale and its solder, but may not have fewer pieces" {
  var state = before_a_join()
  expect send(edit state, "OUT 3 P dino join 750 a=6.5 b=4 solder=0.1") == "OK 3 repeat"
  expect send(edit state, "REPEAT 4 3 750 a=10") == "ERR not_the_same"
  expect send(edit state, "REPEAT 4 3 750 a=6 {each("b=4", "b=?")}", scale: "coarse") == "OK 4"
}

test "a repeat that can't be made anyway is told that reason" {
  var state = before_a_join()
  expect send(edit state, "OUT 3 P dino join 750 a=5 b=4") == "OK 3 repeat"
  for (repeated, rejection) in [
    ("2 750 a=6", "not_to_repeat"),
    ("3 585 a=6", "wrong_alloy"),
    ("3 750 a=6 from=ghost", "unknown_piece"),
    ("3 750 a=10 b=?", "impossible_rest"),
  ] {
    expect send(edit state, "REPEAT 4 {repeated}", scale: "coarse") == "ERR {rejection}"
  }
}

test "a repeat that was accepted gets its reply again, though its scale has become coarser" {
  var state = before_a_join()
  expect send(edit state, "OUT 3 P dino join 750 a=5 b=4", scale: "coarse") == "OK 3 repeat"
  expect send(edit state, "REPEAT 4 3 750 a=6 b=4") == "OK 4"
  expect send(edit state, "SCALE shop 1") == "OK"
  expect send(edit state, "REPEAT 4 3 750 a=6 b=4") == "OK 4"
}

test "a new piece with a late part's old name is another of the job's pieces" {
  var state = workshop_after([
    "ISSUE 1 P 750 bar=10",
    "CHECK 2 P 750 shank=6 from=bar",
    "OUT 3 P dino saw 750 head=3 from=bar",
    "ISSUE 4 P 750 bar=500",
  ])
  expect send(edit state, "REPEAT 5 3 750 head=3 bar=500") == "ERR not_the_same"
}

type Other = beside | joined | unweighed | late_part
type Milligrams = Int where 0 <= it <= 400
type ScaleName = shop | coarse

// What's done differently the second time. No missing metal is found.
data Change {
  other: Other?,
  leaves_out_b: Bool,
  cuts_a: Bool,
  solder: Milligrams?,
  scale: ScaleName,
  coarse_tolerance: Milligrams?,  // The owner sets this in between.
}

fn Change.figures(self) -> Text {
  var figures: Text = if @cuts_a { "a=3 c=3" } else { "a=6" }
  if not @leaves_out_b { figures.add(" b=2") }
  solder = @solder else 300
  if solder > 0 { figures.add(" solder={weight_text(solder)}") }
  if @other is some(other) {
    figures.add(match other {
      :beside => " ingot=500"
      :joined => " lump=500 from=ingot"
      :unweighed => " ingot=?"
      :late_part => " half=500 from=slab"
    })
  }

  figures
}

test "metal that's really gone stays flagged, however its weighing is repeated" (
  first_scale: ScaleName,
  change: Change,
) {
  var state = workshop_after([
    "ISSUE 1 P 750 a=6 b=4 ingot=500 slab=1000",
    "CHECK 2 P 750 plate=500 from=slab",
    "IN 3 P dino file 750 a=6 b=4",
  ])
  expect send(edit state, "OUT 4 P dino file 750 a=6 b=2 solder=0.3", first_scale.name)
    == "OK 4 repeat"
  coarse = change.coarse_tolerance else 50
  expect send(edit state, "SCALE coarse {weight_text(coarse)}") == "OK"

  reply = send(edit state, "REPEAT 5 4 750 {change.figures()}", change.scale.name)
  is_coarser = change.scale != first_scale
    and if change.scale is :coarse { coarse > 2 } else { coarse < 2 }
  is_the_same = change.other is none
    and (change.cuts_a or not change.leaves_out_b)
    and (change.solder else 300) >= 300
    and not is_coarser
  expect reply == if is_the_same { "OK 5" } else { "ERR not_the_same" }
  expect listed(state, "FLAGS") == [2, if is_the_same { 5 } else { 4 }]
  expect report(state, "BENCHES")[0].starts_with("dino visits=1 flagged=1 ")
}

// Dino's ring is a gram short, of which filing explains 0.2 g.
fn after_a_loss(lines: [Str] = []) -> State {
  workshop_after(
    ["ISSUE 1 P 750 ring=10", "IN 2 P dino file 750 ring=10", "OUT 3 P dino file 750 ring=9"]
      + lines
  )
}

test "a loss isn't cleared by repeating it with heavy solder, but is by finding its scrap" {
  var state = after_a_loss(), found = copy state
  expect send(edit state, "REPEAT 4 3 750 ring=9 wire=50 solder=50") == "OK 4"
  expect listed(state, "FLAGS") == [4]
  expect report(state, "FLAGS")[0].contains(
    "| loss stretch=bench:dino since=2 difference=1.000 tolerance=0.008 allowance=0.200 loss=0.750000"
  )
  expect report(state, "BENCHES") == ["dino visits=1 flagged=1 loss=0.750000"]
  expect report(state, "OPERATIONS")[0].starts_with("file visits=0 ")

  expect send(edit found, "REPEAT 4 3 750 ring=9 scrap=0.9") == "OK 4"
  expect listed(found, "FLAGS") == []
}

test "a loss isn't cleared by repeating it under a higher limit, unless the owner voids it" {
  var state = after_a_loss(["OPERATION file 20"])
  expect send(edit state, "REPEAT 4 3 750 ring=9") == "OK 4"
  expect listed(state, "FLAGS") == [4] and report(state, "FLAGS")[0].contains(" allowance=0.200 ")

  expect send(edit state, "VOID 4") == "OK"
  expect send(edit state, "OUT 5 P dino file 750 ring=9") == "OK 5"
  expect listed(state, "FLAGS") == []
}

test "a `?` or a late part of a repeat carries on no more than the first weighing's allowance" {
  (unweighed, last) = each(("dust=?", "from=dust"), ("", "crumb=0.1 from=#4"))
  var state = after_a_loss(["OPERATION file 20", "REPEAT 4 3 750 ring=9 {unweighed}"])
  expect send(edit state, "CHECK 5 P 750 {last}") == "OK 5 repeat"
  expect report(state, "FLAGS")[0].contains(" allowance=0.200 ")
}

test "the repeat of a loss gets a limit that has fallen, and that of a gain one that has risen" {
  var state = after_a_loss(["OPERATION file 1", "REPEAT 4 3 750 ring=9.85"])
  expect listed(state, "FLAGS") == [4] and report(state, "FLAGS")[0].contains(" allowance=0.100 ")

  for line in ["OUT 5 P dino file 750 ring=11", "OPERATION file 20", "REPEAT 6 5 750 ring=9"] {
    expect send(edit state, line).starts_with("OK")
  }

  expect listed(state, "FLAGS") == [4] and report(state, "HISTORY P 5")[0].contains("=1.970 ")
}

type Grams = Int where 1 <= it <= 1_000
type Ending = weighed | written_off | crumb

test "metal that's really gone stays flagged, however much the work could explain by then" (
  is_weighed_in: Bool,
  is_weighed_out: Bool,
  ceiling: Share?,
  wire: Grams?,
  ending: Ending,
) {
  var state = workshop_after([
    "ISSUE 1 P 750 ring=10",
    if is_weighed_in { "IN 2 P dino file 750 ring=10" } else { "CHECK 2 P 750 ring=10" },
    if is_weighed_out { "OUT 3 P dino file 750 ring=9" } else { "CHECK 3 P 750 ring=9" },
  ])
  if ceiling is some(share) {
    expect send(edit state, "OPERATION file {units.share_text(share).trim_suffix("%")}") == "OK"
  }

  var line = "REPEAT 4 3 750 ring=9"
  if wire is some(grams) { line.add(" wire={grams} solder={grams}") }
  if ending is :written_off { line.add(" dust=?") }
  expect send(edit state, line) == "OK 4"
  match ending {
    :weighed => {}
    :written_off => expect send(edit state, "CHECK 5 P 750 from=dust") == "OK 5 repeat"
    :crumb => expect send(edit state, "CHECK 5 P 750 crumb=0.1 from=#4") == "OK 5 repeat"
  }

  expect listed(state, "FLAGS") == [state.weighing_count]
  expect report(state, "OPERATIONS")[0].starts_with("file visits=0 ")
}

test "voiding a repeat doesn't bring back the weighing that it replaced" {
  var state = after_a_loss(["REPEAT 4 3 750 ring=9.9", "VOID 4"])
  expect listed(state, "FLAGS") == [] and listed(state, "REPEATS") == []
  balance = report(state, "BALANCE P")
  expect balance[1..] == ["ring alloy=750 weight=10.000 gold=7.500000 at=dino operation=file"]

  expect send(edit state, "REPEAT 5 3 750 ring=9.9") == "ERR not_to_repeat"
  expect send(edit state, "VOID 3") == "ERR voided"
  expect send(edit state, "OUT 3 P dino file 750 ring=9") == "OK 3 repeat"
  expect report(state, "BALANCE P") == balance
}
