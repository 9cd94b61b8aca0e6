// How a loss is judged: the tolerance, the allowance, gaps and `?` pieces.
import ./state { State }
import ./workshop { listed, report, send, workshop_after }

// Issues a 10 g bar, sends the lines, and returns how the last one was judged. Each figure has a
// tolerance of 2 mg. Filing may lose 2%, and sawing 1%.
fn judged(lines: [Str]) -> Text {
  state = workshop_after(["ISSUE 1 J1 750 bar=10"] + lines)
  last = report(state, "HISTORY J1").last() else panic("the job has a history")
  last.split_text(" | ").get(1) else panic("the weighing was judged")
}

fn verdict(lines: [Str]) -> Text { judged(lines).cut(' ').0 }

test "a handover may differ by the two scales' tolerances, and no more" {
  for (weight, expected) in [
    ("9.947", "loss"),
    ("9.948", "explained"),
    ("10.052", "explained"),
    ("10.053", "gain"),
  ] {
    var state = workshop_after(["ISSUE 1 J1 750 bar=10"])
    _ = send(edit state, "IN 1 J1 anna file 750 bar={weight}", scale: "coarse")
    expect report(state, "HISTORY J1")[1].contains("| {expected} stretch=handover")
  }
}

test "a reading keeps the tolerance that its scale had then" {
  expect judged(["SCALE shop 0.01", "CHECK 2 J1 750 bar=10"]).contains("tolerance=0.012")
}

test "a visit may lose what the work and the scales explain, and no more" {
  enter = "IN 2 J1 anna file 750 bar=10"
  expect verdict([enter, "OUT 3 J1 anna file 750 bar=9.796"]) == "explained"
  expect judged([enter, "OUT 3 J1 anna file 750 bar=9.795"])
    == "loss stretch=bench:anna since=2 difference=0.205 tolerance=0.004 allowance=0.200 loss=0.153750"

  // Work never explains a gain.
  expect verdict([enter, "OUT 3 J1 anna file 750 bar=10.005"]) == "gain"
}

test "each figure adds its tolerance, and scrap and solder are no loss or gain" {
  expect judged([
    "IN 2 J1 anna saw 750 bar=10",
    "OUT 3 J1 anna saw 750 a=5 b=5 from=bar scrap=1 solder=1",
  ])
    == "explained stretch=bench:anna since=2 difference=0.000 tolerance=0.010 allowance=0.110 loss=0.000000"
}

test "loss across a missed weighing belongs to the stretch, which is allowed all its known work" {
  enter = "IN 2 J1 anna file 750 bar=10"
  for (last, allowance) in [
    ("IN 3 J1 bruno saw 750 bar=9", "0.200"),
    ("IN 3 J1 anna file 750 bar=9", "0.200"),
    ("CHECK 3 J1 750 bar=9", "0.200"),
    ("OUT 3 J1 bruno saw 750 bar=9", "0.300"),
    ("OUT 3 J1 bruno file 750 bar=9", "0.400"),
    ("OUT 3 J1 anna saw 750 bar=9", "0.300"),
  ] {
    expect judged([enter, last])
      == "loss stretch=gap since=2 difference=1.000 tolerance=0.004 allowance={allowance} loss=0.750000"
  }

  expect judged(["OUT 2 J1 anna file 750 bar=9.9"]).starts_with("explained stretch=gap since=1")
}

test "a join is a gap if any of its parts wasn't weighed in" {
  expect judged([
    "ISSUE 2 J1 750 head=2",
    "IN 3 J1 anna join 750 bar=10",
    "OUT 4 J1 anna join 750 bar=11 from=head",
  ]).starts_with("loss stretch=gap since=2")
}

test "work that was weighed at neither end is a gap" {
  figures = each("a=5 b=5 from=bar", "ring=10 from=bar", "bar=9 scrap=1", "bar=11 solder=1")
  expect judged(["IN 2 J1 anna file 750 {figures}"]).starts_with("explained stretch=gap")
}

test "a cut that wasn't weighed out is judged when its last part is weighed" {
  var state = workshop_after([
    "ISSUE 1 J1 750 bar=10",
    "IN 2 J1 anna saw 750 bar=10",
    "IN 3 J1 bruno file 750 shank=4 bar=?",
    "OUT 4 J1 bruno file 750 shank=4",
  ])
  expect listed(state, "REPEATS") == [3]
  expect report(state, "REPEATS")[0].ends_with("shank=4.000 bar=? | to_finish")
  expect report(state, "BALANCE J1")[..2] == [
    "J1 issued=7.500000 pieces=7.500000 scrap=0.000000 loss=0.000000",
    "bar alloy=750 weight=6.000 gold=4.500000 unweighed_since=2",
  ]

  expect send(edit state, "IN 5 J1 carla file 750 head=2 bar=?") == "OK 5"
  expect listed(state, "REPEATS") == [5]
  expect send(edit state, "CHECK 6 J1 750 bar=3.892") == "OK 6"
  expect report(state, "HISTORY J1 5")[0].ends_with(
    "explained stretch=gap since=2 difference=0.108 tolerance=0.008 allowance=0.100 loss=0.081000"
  )
  expect listed(state, "REPEATS") == []
  expect report(state, "BENCHES") == ["bruno visits=1 flagged=0 loss=0.000000"]
}

test "a visit with a part left off the scale isn't pinned on its bench, then or later" {
  state = workshop_after([
    "ISSUE 1 J1 750 bar=10",
    "IN 2 J1 anna saw 750 bar=10",
    "OUT 3 J1 anna saw 750 shank=4 bar=?",
    "OUT 4 J1 anna saw 750 bar=5",
  ])
  expect listed(state, "FLAGS") == [4]
  expect report(state, "BENCHES") == []
}

test "a visit is allowed its loss once, however its parts are weighed out" {
  enter = "IN 2 J1 anna saw 750 bar=10"
  together = "OUT 3 J1 anna saw 750 shank=6 head=3.86 from=bar"
  first = "OUT 3 J1 anna saw 750 shank=6 head=? from=bar"
  last = "OUT 9 J1 anna saw 750 head=3.86"
  ways: List<List<Str>> = [
    [enter, together],
    [enter, first, last],
    [enter, together, "REPEAT 4 3 750 shank=6 head=?", last],
    [first, last],
    [enter, "IN 3 J1 bruno file 750 shank=6 head=? from=bar", last],
    [enter, "OUT 3 J1 anna saw 750 a=3 bar=?", "CHECK 4 J1 750 b=3 head=? from=bar", last],
  ]
  for lines in ways {
    finding = judged(lines)
    expect finding.starts_with("loss ") and finding.contains(" difference=0.140 ")
    expect finding.contains(" allowance=0.100 ")
  }
}

test "a `?` piece is still allowed another visit, and the same one for metal that's new to it" {
  enter = "IN 2 J1 anna saw 750 bar=10"
  first = "OUT 3 J1 anna saw 750 shank=6 bar=?"
  expect judged([enter, first, "OUT 4 J1 bruno saw 750 bar=4"]).contains("allowance=0.140")
  expect judged([enter, first, "OUT 4 J1 anna file 750 bar=4"]).contains("allowance=0.180")
  expect judged([enter, first, "OUT 4 J1 anna saw 750 bar=5 solder=1"]).contains("allowance=0.110")
  expect judged([
    enter,
    first,
    "ISSUE 4 J1 750 rod=20",
    "CHECK 5 J1 750 tip=1 bar=? from=rod",
    "OUT 6 J1 anna saw 750 bar=23",
  ]).contains("allowance=0.290")
}

test "a piece that's checked between its way in and its way out has made two visits" {
  expect judged([
    "IN 2 J1 anna saw 750 bar=10",
    "CHECK 3 J1 750 bar=9.9",
    "OUT 4 J1 anna saw 750 bar=9.8",
  ]).starts_with("explained stretch=gap since=3 difference=0.100 tolerance=0.004 allowance=0.099")
}

test "a `?` piece carries a stretch on through a hundred visits at most" {
  var state = workshop_after(["ISSUE 0 J1 750 bar=200"])
  for n in 1..=100 {
    expect send(edit state, "OUT {n} J1 b{n} saw 750 p{n}=1 bar=?") == "OK {n + 1}"
  }

  expect send(edit state, "OUT a J1 anna saw 750 a=1 bar=?") == "ERR full"
  expect send(edit state, "OUT a J1 b7 saw 750 a=1 bar=?") == "OK 102"
  expect send(edit state, "OUT b J1 anna saw 750 bar=99") == "OK 103"
}

// Anna has cut 0.5 g off a coil, whose sawing may lose 5 g. Dino has a ring to join it to.
fn before_joining_a_link(unweighed: Str) -> State {
  workshop_after([
    "ISSUE 1 P 750 coil=500 ring=10",
    "IN 2 P anna saw 750 coil=500",
    "OUT 3 P anna saw 750 coil=499.5 {unweighed}",
    "IN 4 P dino join 750 ring=10",
  ])
}

test "a small `?` piece doesn't hide a large loss of the metal that it's joined to" {
  (weight, reply) = each(("6", "OK 5 repeat"), ("9.939", "OK 5 repeat"), ("9.94", "OK 5"))
  var state = before_joining_a_link("link=?")
  expect send(edit state, "OUT 5 P dino join 750 ring={weight} from=link") == reply
  if weight == "6" {
    expect report(state, "FLAGS")[0].ends_with(
      "| loss stretch=gap since=2 difference=4.500 tolerance=0.008 allowance=0.552 loss=3.375000 | to_repeat"
    )
  }
}

test "a small late part carries on no more allowance than its weight" {
  var state = before_joining_a_link("")
  expect send(edit state, "OUT 5 P dino join 750 ring=10.1 from=#3") == "OK 5"
  expect report(state, "HISTORY P 4")[0]
    .contains(" difference=0.400 tolerance=0.008 allowance=0.552 ")
}
