// A flagged weighing is made again, and replaced. late_parts.tests has the repeats of late parts.
import ./state { State }
import ./units { Share, weight_text }
import ./workshop { after_cut, listed, report, send, workshop_after }

// Weighing 3 says that Anna lost a gram.
fn after_a_flag() -> State {
  var state = workshop_after(["ISSUE 1 J1 750 a=6 b=4", "IN 2 J1 anna file 750 a=6 b=4"])
  expect send(edit state, "OUT 3 J1 anna file 750 a=5 b=4") == "OK 3 repeat"
  expect listed(state, "REPEATS") == [3]
  state
}

// Dino's ring is a gram short, of which filing explains 0.2 g.
fn after_a_loss(lines: [Str] = []) -> State {
  workshop_after(
    ["ISSUE 1 P 750 ring=10", "IN 2 P dino file 750 ring=10", "OUT 3 P dino file 750 ring=9"]
      + lines
  )
}

fn before_a_join() -> State {
  workshop_after(["ISSUE 1 P 750 a=6 b=4", "IN 2 P dino join 750 a=6 b=4"])
}

// **What a repeat does, and when it can be made.**

test "a repeat that explains the difference clears the bench" {
  var state = after_a_flag()
  for _ in 0..2 {
    expect send(edit state, "REPEAT 4 3 750 a=5.9 b=4") == "OK 4"
  }

  expect listed(state, "REPEATS") == [] and listed(state, "FLAGS") == []
  expect report(state, "BENCHES") == ["anna visits=1 flagged=0 loss=0.075000"]
  expect report(state, "JOBS")[0].ends_with("loss=0.075000")
  history = report(state, "HISTORY J1")
  expect history[2].ends_with("| replaced") and history[3].ends_with("| replaces=3")
}

test "a repeat that agrees confirms the flag, and can't be repeated in turn" {
  var state = after_a_flag()
  expect send(edit state, "REPEAT 4 3 750 a=5.001 b=4") == "OK 4"
  expect listed(state, "REPEATS") == [] and listed(state, "FLAGS") == [4]
  expect report(state, "BENCHES") == ["anna visits=1 flagged=1 loss=0.749250"]
  expect send(edit state, "REPEAT 5 {each(3, 4)} 750 a=6 b=4") == "ERR not_to_repeat"
}

test "a weighing that isn't flagged can't be repeated, so an issue can't be made smaller" {
  var state = workshop_after(["ISSUE 1 J1 750 a=6 b=4", "CHECK 2 J1 750 b=4"])
  expect send(edit state, "REPEAT 3 {each(1, 2)} 750 a=5") == "ERR not_to_repeat"
  expect send(edit state, "REPEAT 3 9 750 a=5") == "ERR unknown_weighing"
}

test "a repeat that's rejected leaves the weighing as it was" {
  var state = after_a_flag()
  expect send(edit state, "REPEAT 4 3 585 a=6 b=4") == "ERR wrong_alloy"
  expect listed(state, "REPEATS") == [3]
}

test "a weighing is listed only while its pieces are as it left them" {
  var state = after_a_flag()
  expect send(edit state, "IN 4 J1 bruno saw 750 b=4") == "OK 4"
  expect listed(state, "REPEATS") == [] and listed(state, "FLAGS") == [3]
  expect send(edit state, "REPEAT 5 3 750 a=6 b=4") == "ERR not_to_repeat"

  expect send(edit state, "VOID 4") == "OK"
  expect listed(state, "REPEATS") == [3] and listed(state, "REPEATS 3") == []
  expect send(edit state, "VOID 3") == "OK"
  expect listed(state, "REPEATS") == []
}

test "a repeat can name a part that had been cut off and forgotten" {
  var state = workshop_after(["ISSUE 1 J1 750 bar=10", "IN 2 J1 anna saw 750 bar=10"])
  expect send(edit state, "IN 3 J1 bruno file 750 bar=6") == "OK 3 repeat"
  expect send(edit state, "REPEAT 4 3 750 bar=6 shank=?") == "OK 4"
  expect send(edit state, "IN 5 J1 carla file 750 shank=3.95") == "OK 5"
  expect listed(state, "FLAGS") == [] and listed(state, "REPEATS") == []
}

test "a repeat that can't be made anyway is told that reason" {
  var state = before_a_join()
  expect send(edit state, "OUT 3 P dino join 750 a=5 b=4") == "OK 3 repeat"
  for (repeated, rejection) in [
    ("2 750 a=6", "not_to_repeat"),
    ("3 585 a=6", "wrong_alloy"),
    ("3 750 a=6 from=ghost", "unknown_piece"),
    ("3 750 a=10 b=?", "impossible_rest"),
  ] {
    expect send(edit state, "REPEAT 4 {repeated}", scale: "coarse") == "ERR {rejection}"
  }
}

test "a repeat that was accepted gets its reply again, though its scale has become coarser" {
  var state = before_a_join()
  expect send(edit state, "OUT 3 P dino join 750 a=5 b=4", scale: "coarse") == "OK 3 repeat"
  expect send(edit state, "REPEAT 4 3 750 a=6 b=4") == "OK 4"
  expect send(edit state, "SCALE shop 1") == "OK"
  expect send(edit state, "REPEAT 4 3 750 a=6 b=4") == "OK 4"
}

test "voiding a repeat doesn't bring back the weighing that it replaced" {
  var state = after_a_loss(["REPEAT 4 3 750 ring=9.9", "VOID 4"])
  expect listed(state, "FLAGS") == [] and listed(state, "REPEATS") == []
  balance = report(state, "BALANCE P")
  expect balance[1..] == ["ring alloy=750 weight=10.000 gold=7.500000 at=dino operation=file"]

  expect send(edit state, "REPEAT 5 3 750 ring=9.9") == "ERR not_to_repeat"
  expect send(edit state, "VOID 3") == "ERR voided"
  expect send(edit state, "OUT 3 P dino file 750 ring=9") == "OK 3 repeat"
  expect report(state, "BALANCE P") == balance
}

// **It has to weigh the same metal.**

test "a repeat can't hide a loss by leaving the light piece out" {
  var state = after_a_flag()
  expect send(edit state, "REPEAT 4 3 750 b=4") == "ERR not_the_same"
  expect report(state, "BENCHES") == ["anna visits=1 flagged=1 loss=0.750000"]

  // A new name makes up the count, but the piece that's left out has then gone into the others.
  expect send(edit state, "REPEAT 4 3 750 b=4 c=0.5") == "OK 4"
  expect report(state, "BENCHES") == ["anna visits=1 flagged=1 loss=4.125000"]
}

test "a piece isn't confirmed as lost by being left out of a repeat" {
  var state = workshop_after([
    "ISSUE 1 P 750 a=6 b=4",
    "IN 2 P dino file 750 a=6 b=4",
    "OUT 3 P dino file 750 a=5.09 b=4",
  ])
  expect send(edit state, "REPEAT 4 3 750 a=5.9") == "ERR not_the_same"
  expect send(edit state, "REPEAT 4 3 750 a=5.9 b=4") == "OK 4"
  expect listed(state, "FLAGS") == []
  expect report(state, "BENCHES") == ["dino visits=1 flagged=0 loss=0.075000"]
}

test "a loss isn't cleared by repeating it beside a heavy piece, or on a coarser scale" {
  var state = after_cut(:only_bar, ["ISSUE 4 P 750 ingot=500"])
  expect send(edit state, "REPEAT 5 3 750 bar=6 ingot=500") == "ERR not_the_same"
  expect send(edit state, "REPEAT 5 3 750 bar=6", scale: "coarse") == "ERR not_the_same"
  expect listed(state, "REPEATS") == [3]
  expect send(edit state, "REPEAT 5 3 750 bar=6 head=3.95") == "OK 5"
  expect listed(state, "FLAGS") == []
}

test "a loss isn't cleared by repeating it without its solder" {
  var state = before_a_join()
  expect send(edit state, "OUT 3 P dino join 750 ring=10 from=a,b solder=0.3") == "OK 3 repeat"
  expect send(edit state, "REPEAT 4 3 750 ring=10") == "ERR not_the_same"
  expect send(edit state, "REPEAT 4 3 750 ring=10 solder=0.3 scrap=0.28") == "OK 4"
  expect listed(state, "FLAGS") == []
}

test "the repeat of a gain may add the piece that was forgotten" {
  var state = before_a_join()
  expect send(edit state, "OUT 3 P dino join 750 ring=10.28 from=a") == "OK 3 repeat"
  expect send(edit state, "REPEAT 4 3 750 ring=10.28 from=a,b solder=0.3") == "OK 4"
  expect listed(state, "FLAGS") == []
}

test "the repeat of a gain may change its scale and its solder, but may not have fewer pieces" {
  var state = before_a_join()
  expect send(edit state, "OUT 3 P dino join 750 a=6.5 b=4 solder=0.1") == "OK 3 repeat"
  expect send(edit state, "REPEAT 4 3 750 a=10") == "ERR not_the_same"
  expect send(edit state, "REPEAT 4 3 750 a=6 {each("b=4", "b=?")}", scale: "coarse") == "OK 4"
}

test "a new piece with a late part's old name is another of the job's pieces" {
  var state = workshop_after([
    "ISSUE 1 P 750 bar=10",
    "CHECK 2 P 750 shank=6 from=bar",
    "OUT 3 P dino saw 750 head=3 from=bar",
    "ISSUE 4 P 750 bar=500",
  ])
  expect send(edit state, "REPEAT 5 3 750 head=3 bar=500") == "ERR not_the_same"
}

type Other = beside | joined | unweighed | late_part
type Milligrams = Int where 0 <= it <= 400
type ScaleName = shop | coarse

// What's done differently the second time. No missing metal is found.
data Change {
  other: Other?,
  leaves_out_b: Bool,
  cuts_a: Bool,
  solder: Milligrams?,
  scale: ScaleName,
  coarse_tolerance: Milligrams?,  // The owner sets this in between.
}

fn Change.figures(self) -> Text {
  var figures: Text = if @cuts_a { "a=3 c=3" } else { "a=6" }
  if not @leaves_out_b { figures.add(" b=2") }
  solder = @solder else 300
  if solder > 0 { figures.add(" solder={weight_text(solder)}") }
  if @other is some(other) {
    figures.add(match other {
      :beside => " ingot=500"
      :joined => " lump=500 from=ingot"
      :unweighed => " ingot=?"
      :late_part => " half=500 from=slab"
    })
  }

  figures
}

test "metal that's really gone stays flagged, however its weighing is repeated" (
  first_scale: ScaleName,
  change: Change,
) {
  var state = workshop_after([
    "ISSUE 1 P 750 a=6 b=4 ingot=500 slab=1000",
    "CHECK 2 P 750 plate=500 from=slab",
    "IN 3 P dino file 750 a=6 b=4",
  ])
  expect send(edit state, "OUT 4 P dino file 750 a=6 b=2 solder=0.3", first_scale.name)
    == "OK 4 repeat"
  coarse = change.coarse_tolerance else 50
  expect send(edit state, "SCALE coarse {weight_text(coarse)}") == "OK"

  reply = send(edit state, "REPEAT 5 4 750 {change.figures()}", change.scale.name)
  is_coarser = change.scale != first_scale
    and if change.scale is :coarse { coarse > 2 } else { coarse < 2 }
  is_the_same = change.other is none
    and (change.cuts_a or not change.leaves_out_b)
    and (change.solder else 300) >= 300
    and not is_coarser
  expect reply == if is_the_same { "OK 5" } else { "ERR not_the_same" }
  expect listed(state, "FLAGS") == [2, if is_the_same { 5 } else { 4 }]
  expect report(state, "BENCHES")[0].starts_with("dino visits=1 flagged=1 ")
}

// **The repeat of a loss is allowed no more than the first weighing.**

test "a loss isn't cleared by repeating it with heavy solder, but is by finding its scrap" {
  var state = after_a_loss(), found = copy state
  expect send(edit state, "REPEAT 4 3 750 ring=9 wire=50 solder=50") == "OK 4"
  expect listed(state, "FLAGS") == [4]
  expect report(state, "FLAGS")[0].contains(
    "| loss stretch=bench:dino since=2 difference=1.000 tolerance=0.008 allowance=0.200 loss=0.750000"
  )
  expect report(state, "BENCHES") == ["dino visits=1 flagged=1 loss=0.750000"]
  expect report(state, "OPERATIONS")[0].starts_with("file visits=0 ")

  expect send(edit found, "REPEAT 4 3 750 ring=9 scrap=0.9") == "OK 4"
  expect listed(found, "FLAGS") == []
}

test "a loss isn't cleared by repeating it under a higher limit, unless the owner voids it" {
  var state = after_a_loss(["OPERATION file 20"])
  expect send(edit state, "REPEAT 4 3 750 ring=9") == "OK 4"
  expect listed(state, "FLAGS") == [4] and report(state, "FLAGS")[0].contains(" allowance=0.200 ")

  expect send(edit state, "VOID 4") == "OK"
  expect send(edit state, "OUT 5 P dino file 750 ring=9") == "OK 5"
  expect listed(state, "FLAGS") == []
}

test "a `?` or a late part of a repeat carries on no more than the first weighing's allowance" {
  (unweighed, last) = each(("dust=?", "from=dust"), ("", "crumb=0.1 from=#4"))
  var state = after_a_loss(["OPERATION file 20", "REPEAT 4 3 750 ring=9 {unweighed}"])
  expect send(edit state, "CHECK 5 P 750 {last}") == "OK 5 repeat"
  expect report(state, "FLAGS")[0].contains(" allowance=0.200 ")
}

test "the repeat of a loss gets a limit that has fallen, and that of a gain one that has risen" {
  var state = after_a_loss(["OPERATION file 1", "REPEAT 4 3 750 ring=9.85"])
  expect listed(state, "FLAGS") == [4] and report(state, "FLAGS")[0].contains(" allowance=0.100 ")

  for line in ["OUT 5 P dino file 750 ring=11", "OPERATION file 20", "REPEAT 6 5 750 ring=9"] {
    expect send(edit state, line).starts_with("OK")
  }

  expect listed(state, "FLAGS") == [4] and report(state, "HISTORY P 5")[0].contains("=1.970 ")
}

type Grams = Int where 1 <= it <= 1_000
type Ending = weighed | written_off | crumb

test "metal that's really gone stays flagged, however much the work could explain by then" (
  is_weighed_in: Bool,
  is_weighed_out: Bool,
  ceiling: Share?,
  wire: Grams?,
  ending: Ending,
) {
  var state = workshop_after([
    "ISSUE 1 P 750 ring=10",
    if is_weighed_in { "IN 2 P dino file 750 ring=10" } else { "CHECK 2 P 750 ring=10" },
    if is_weighed_out { "OUT 3 P dino file 750 ring=9" } else { "CHECK 3 P 750 ring=9" },
  ])
  if ceiling is some(share) {
    expect send(edit state, "OPERATION file {units.share_text(share).trim_suffix("%")}") == "OK"
  }

  var line = "REPEAT 4 3 750 ring=9"
  if wire is some(grams) { line.add(" wire={grams} solder={grams}") }
  if ending is :written_off { line.add(" dust=?") }
  expect send(edit state, line) == "OK 4"
  match ending {
    :weighed => {}
    :written_off => expect send(edit state, "CHECK 5 P 750 from=dust") == "OK 5 repeat"
    :crumb => expect send(edit state, "CHECK 5 P 750 crumb=0.1 from=#4") == "OK 5 repeat"
  }

  expect listed(state, "FLAGS") == [state.weighing_count]
  expect report(state, "OPERATIONS")[0].starts_with("file visits=0 ")
}

// **The repeat of a delivery or a return.**

test "a flagged delivery leaves too, and can be repeated with the same pieces" {
  var state = after_cut(:ring_and_offcut)
  expect send(edit state, "DELIVER 4 P 750 ring=5.5") == "OK 4 repeat"
  expect listed(state, "REPEATS") == [4]
  expect report(state, "JOBS") == [
    "P issued=7.500000 pieces=6.975000 scrap=0.112500 loss=0.412500 held=2.850000 delivered=4.125000 returned=0.000000 flags=1 flagged_loss=0.375000",
  ]
  for (figures, rejection) in [
    ("ring=5.5 offcut=3.8", "not_the_same"),
    ("offcut=3.8", "not_the_same"),
    ("ring=5.5 chip=0.5", "unknown_piece"),
    ("ring=5.5 scrap=0.5", "bad_arguments"),
    ("ring=6 solder=0.1", "bad_arguments"),
    ("ring=5.5 chip=?", "bad_arguments"),
    ("ring=6 from=ring", "bad_arguments"),
  ] {
    expect send(edit state, "REPEAT 5 4 750 {figures}") == "ERR {rejection}"
  }

  expect send(edit state, "REPEAT 5 4 750 ring=6", scale: "coarse") == "ERR not_the_same"
  for _ in 0..2 { expect send(edit state, "REPEAT 5 4 750 ring=6") == "OK 5" }

  expect listed(state, "FLAGS") == [] and listed(state, "REPEATS") == []
  expect report(state, "JOBS")[0].ends_with(" held=2.850000 delivered=4.500000 returned=0.000000")
  expect report(state, "HISTORY P 4")[0].contains(" DELIVER 5 P 750 ring=6.000 | explained ")
}

test "the repeat of a return that gained has the same pieces too, and is made only once" {
  var state = after_cut(:ring_and_offcut, ["ISSUE 4 P 750 wire=1"])
  expect send(edit state, "RETURN 5 P 750 ring=7 offcut=3.8") == "OK 5 repeat"
  for figures in ["ring=6", "ring=6 wire=1", "ring=6 offcut=3.8 wire=1"] {
    expect send(edit state, "REPEAT 6 5 750 {figures}") == "ERR not_the_same"
  }

  expect send(edit state, "REPEAT 6 5 750 offcut=3.8 ring=7", scale: "coarse") == "OK 6"
  expect listed(state, "FLAGS") == [6] and listed(state, "REPEATS") == []
  expect report(state, "JOBS")[0].contains(" held=0.750000 delivered=0.000000 returned=8.100000 ")
  expect send(edit state, "REPEAT 7 {each(5, 6)} 750 ring=6 offcut=3.8") == "ERR not_to_repeat"
}

test "a delivery can't be repeated while one of its names is in use again" {
  var state = after_cut(:ring_and_offcut, ["DELIVER 4 P 750 ring=5.5", "ISSUE 5 P 750 ring=6"])
  expect send(edit state, "REPEAT 6 4 750 ring=6") == "ERR piece_exists"
  expect send(edit state, "DELIVER 6 P 750 ring=6") == "OK 6"
  expect send(edit state, "REPEAT 7 4 750 ring=6") == "OK 7"
}

test "a delivery can be repeated after its pieces' places have been taken" {
  pieces = List.filled_by(1_000, n => "p{n}=1").join(" ")
  var state = workshop_after([
    "ISSUE 1 P 750 {pieces}",
    "DELIVER 2 P 750 p0=0.5 p1=1",
    "ISSUE 3 P 750 a=1 b=1",
  ])
  expect send(edit state, "REPEAT 4 2 750 p0=1") == "ERR not_the_same"
  expect send(edit state, "REPEAT 4 2 750 p0=1 p1=1") == "OK 4"
  expect report(state, "BALANCE P").size == 1_001
}
