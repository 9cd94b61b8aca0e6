// A late part is metal that missed its weighing, and turns up later.
import ./state { State }
import ./units
import ./workshop { after_cut, books, listed, reopened_by, report, send, workshop_after }

const shank_moves_on = "IN 4 P bruno file 750 shank=6"

type PieceName = bar | rod | head | clasp
type Point = entering | leaving | check

fn Point.line(self, ticket: Str, figures: Str) -> Text {
  match self {
    :entering => "IN {ticket} P bruno file 750 {figures}"
    :leaving => "OUT {ticket} P dino saw 750 {figures}"
    :check => "CHECK {ticket} P 750 {figures}"
  }
}

// **What a late part does.**

test "when a part that missed its weighing turns up, the loss is the stretch's and not the bench's" {
  var state = after_cut(:only_shank, [shank_moves_on])
  expect report(state, "BENCHES") == ["dino visits=1 flagged=1 loss=3.000000"]
  for _ in 0..2 {
    expect send(edit state, "IN 5 P bruno file 750 head=3.95 from=bar") == "OK 5"
  }

  expect report(state, "BALANCE P") == [
    "P issued=7.500000 pieces=7.462500 scrap=0.000000 loss=0.037500",
    "head alloy=750 weight=3.950 gold=2.962500 at=bruno operation=file",
    "shank alloy=750 weight=6.000 gold=4.500000 at=bruno operation=file",
  ]
  expect listed(state, "FLAGS") == [] and listed(state, "REPEATS") == []
  expect report(state, "BENCHES") == ["dino visits=0 flagged=0 loss=0.000000"]
  history = report(state, "HISTORY P")
  expect history[2].ends_with("| reopened")
  expect history[4].ends_with(
    "| explained stretch=gap since=2 difference=0.050 tolerance=0.006 allowance=0.100 loss=0.037500 | reopens=3"
  )
  expect send(edit state, "OUT 3 P dino saw 750 shank=6 from=bar") == "OK 3 repeat"
}

test "a crumb that turns up clears the bench, but not the flag" {
  var state = after_cut(:only_shank, [shank_moves_on])
  expect send(edit state, "OUT 5 P dino saw 750 crumb=0.1 from=bar") == "OK 5 repeat"
  expect listed(state, "FLAGS") == [5] and listed(state, "REPEATS") == [5]
  expect report(state, "JOBS")[0].ends_with("loss=2.925000 flags=1 flagged_loss=2.925000")

  // The rest may still turn up, as a piece or as scrap, and the visit is still allowed only once.
  rest = each("head=3.8", "scrap=3.8", "bar=3.8")
  expect send(edit state, "OUT 6 P dino saw 750 {rest} from=bar") == "OK 6"
  expect report(state, "HISTORY P 5")[0]
    .contains("difference=0.100 tolerance=0.008 allowance=0.100")
  expect listed(state, "FLAGS") == [] and listed(state, "REPEATS") == []
}

test "a part may turn up beside other pieces, or with some of it still to come" {
  for (figures, to_finish) in [("shank=6 head=3.95", 0), ("head=2 clasp=?", 1)] {
    var state = after_cut(:only_shank, [shank_moves_on])
    expect send(edit state, "CHECK 5 P 750 {figures} from=bar") == "OK 5"
    expect listed(state, "FLAGS") == [] and listed(state, "REPEATS").size == to_finish
  }
}

test "a part that was small enough to pass as the work's loss can turn up too" {
  var state = workshop_after([
    "ISSUE 1 P 750 bar=100",
    "IN 2 P dino saw 750 bar=100",
    "OUT 3 P dino saw 750 shank=99.1 from=bar",
  ])
  expect report(state, "OPERATIONS")[2].starts_with("saw visits=1")
  expect send(edit state, "CHECK 4 P 750 pin=0.8 from=bar") == "OK 4"
  expect report(state, "BENCHES") == ["dino visits=0 flagged=0 loss=0.000000"]
  expect report(state, "OPERATIONS")[2].starts_with("saw visits=0")
}

test "a bench isn't cleared by a line on which nothing that it missed has turned up" {
  var state = after_cut(:only_shank, [shank_moves_on])
  _ = send(edit state, "ISSUE q Q 750 rod=1")
  before = books(state, "P")
  for line in [
    "CHECK 5 P 750 shank=6.004 from=bar",  // The scales explain this much.
    "CHECK 5 P 750 shank=6 head=? from=bar",
    "CHECK 5 P 750 head=4.007 from=bar",  // This is more than was missed.
    "CHECK 5 P 750 head=3.95 from=bar,rod",
    "CHECK 5 Q 750 head=3.95 from=bar",
  ] {
    expect send(edit state, line) == "ERR unknown_piece"
  }

  expect books(state, "P") == before
  expect send(edit state, "CHECK 5 P 750 {each("shank=6.005", "head=4.006")} from=bar")
    .starts_with("OK 6")
}

test "what a weighing missed turns up only once" {
  var state = workshop_after([
    "ISSUE 1 P 750 bar=6 rod=4",
    "CHECK 2 P 750 shank=6 from=bar,rod",
    "CHECK 3 P 750 head=4 from=bar",
  ])
  expect send(edit state, "CHECK 4 P 750 clasp=4 from={each("bar", "rod")}") == "ERR unknown_piece"
}

test "a line can't have late parts that two weighings missed" {
  var state = after_cut(:only_shank, [shank_moves_on])
  expect send(edit state, "OUT 5 P bruno file 750 ring=5 from=shank") == "OK 5 repeat"
  expect send(edit state, "CHECK 6 P 750 head=3 pin=0.9 from=bar,shank") == "ERR unknown_piece"
}

test "late parts of two pieces that were cut on one visit clear the bench" {
  var state = after_cut(:only_shank_and_wire)
  if each(true, false) {
    expect send(edit state, "CHECK 4 P 750 head=1.98 clasp=1.98 from=bar,rod") == "OK 4"
  } else {
    expect send(edit state, "CHECK 4 P 750 head=1.98 from=bar") == "OK 4 repeat"
    expect send(edit state, "CHECK 5 P 750 clasp=1.98 from=rod") == "OK 5"
  }

  expect report(state, "JOBS")
    == ["P issued=15.000000 pieces=14.970000 scrap=0.000000 loss=0.030000"]
  expect report(state, "BENCHES") == ["dino visits=0 flagged=0 loss=0.000000"]
}

type Origin = bar | rod | both | the_cut | the_latest_line
data Part { origin: Origin, point: Point, is_with_next: Bool, is_voided_first: Bool }

test "every part that was missed is accepted, whichever piece it's from and however it's weighed" (
  first: Part,
  others: List<Part>,
) {
  parts = [first] + others.first_items(7)
  weight = 3_900 / parts.size
  var state = after_cut(:only_shank_and_wire), figures = "", from = Set<Text>(), latest = 3
  for n, part in parts {
    figures.add("p{n}={units.weight_text(weight)} ")
    if part.origin is :bar | :both { from.add("bar") }
    if part.origin is :rod | :both { from.add("rod") }
    if part.origin is :the_cut { from.add("#3") }
    if part.origin is :the_latest_line { from.add("#{latest}") }
    if part.is_with_next and n < parts.size - 1 { continue }

    figures.add("from={from.keys().join(",")}")
    if part.is_voided_first {
      before = books(state, "P")
      expect send(edit state, part.point.line("v{n}", figures)).starts_with("OK")
      expect send(edit state, "VOID {state.weighing_count}") == "OK" and books(state, "P") == before
    }

    expect send(edit state, part.point.line("t{n}", figures)).starts_with("OK")
    latest = state.weighing_count
    figures = ""
    from = Set()
  }

  loss = units.gold_text((4_000 - weight * parts.size) * 750)
  expect report(state, "JOBS")[0].ends_with(" loss={loss}")
  expect listed(state, "FLAGS") == [] and listed(state, "REPEATS") == []
  expect report(state, "BENCHES") == ["dino visits=0 flagged=0 loss=0.000000"]

  // The same metal doesn't turn up twice.
  expect send(edit state, "CHECK again P 750 again=0.4 from={each("bar", "rod", "bar,rod", "#3")}")
    == "ERR unknown_piece"
}

// **Which weighing a name leads to.**

test "if the part that was weighed kept the name, that name in `from` means that part" {
  var state = after_cut(:only_bar, ["IN 4 P bruno file 750 bar=6"])
  expect send(edit state, "IN 5 P bruno file 750 head=3.95 from=bar") == "OK 5 repeat"
  expect report(state, "BENCHES") == ["dino visits=1 flagged=1 loss=3.000000"]
  for line in [
    "VOID 5",
    "VOID 4",
    "REPEAT 6 3 750 bar=6 head=?",
    "IN 7 P bruno file 750 bar=6",
    "IN 8 P bruno file 750 head=3.95",
  ] {
    expect send(edit state, line).starts_with("OK")
  }

  expect listed(state, "FLAGS") == []
  expect report(state, "BENCHES") == ["dino visits=0 flagged=0 loss=0.000000"]
}

test "a name that's used up twice means the later piece, except in a repeat" {
  var state = after_cut(:only_shank, [shank_moves_on])
  for line in [
    "CHECK 5 P 750 head=3.59 from=bar",
    "ISSUE 6 P 750 bar=9",
    "CHECK 7 P 750 wire=5 from=bar",
    "CHECK 8 P 750 rod=3.999 from=bar",
    "REPEAT 9 5 750 head=3.95",
  ] {
    expect send(edit state, line).starts_with("OK")
  }

  history = report(state, "HISTORY P 7")
  expect history[0].ends_with("| reopens=7") and history[1].ends_with("| reopens=3")
}

// Dino's bar was used up first, and Anna's bar of that name after it. His repeat is the latest.
test "an old name leads to the latest weighing that used it up, even if that's a repeat" {
  var state = workshop_after([
    "ISSUE 1 P 750 bar=10",
    "IN 2 P dino saw 750 bar=10",
    "OUT 3 P dino saw 750 a=9 from=bar",
    "ISSUE 4 P 750 bar=5",
    "IN 5 P anna saw 750 bar=5",
    "OUT 6 P anna saw 750 b=4 from=bar",
    "REPEAT 7 3 750 a=9",
  ])
  expect send(edit state, "CHECK 8 P 750 c=0.99 from=bar") == "OK 8"
  expect report(state, "HISTORY P 7")[0].ends_with(
    "| explained stretch=gap since=2 difference=0.010 tolerance=0.006 allowance=0.100 loss=0.007500 | reopens=7"
  )
  expect listed(state, "FLAGS") == [6]
  expect report(state, "BENCHES")
    == ["anna visits=1 flagged=1 loss=0.750000", "dino visits=0 flagged=0 loss=0.000000"]
}

// Dino has lost a gram of a ring and renamed it. Under its old name, it leaves 0.5 g short.
fn after_a_short_departure(word: Str) -> State {
  workshop_after([
    "ISSUE 1 P 750 ring=10",
    "IN 2 P dino file 750 ring=10",
    "OUT 3 P dino file 750 band=9 from=ring",
    "IN 4 P anna join 750 band=9",
    "OUT 5 P anna join 750 ring=9 from=band",
    "{word} 6 P 750 ring=8.5",
  ])
}

test "the name of a piece that has left doesn't lead to an older piece of that name" {
  var state = after_a_short_departure(each("DELIVER", "RETURN"))
  expect send(edit state, "CHECK 7 P 750 clasp=0.5 from=ring") == "ERR unknown_piece"
  expect send(edit state, "CHECK 7 P 750 clasp=0.5 from=#6") == "OK 7"
  expect listed(state, "FLAGS") == [3]
  expect report(state, "BENCHES").has("dino visits=1 flagged=1 loss=0.750000")
}

test "the name of a piece that has left leads to a newer piece of that name" {
  var state = after_a_short_departure("DELIVER")
  expect send(edit state, "ISSUE 7 P 750 ring=4") == "OK 7"
  expect send(edit state, "OUT 8 P anna saw 750 a=3 from=ring") == "OK 8 repeat"
  expect send(edit state, "CHECK 9 P 750 b=0.99 from=ring") == "OK 9"
  expect report(state, "HISTORY P 8")[0].ends_with("| reopens=8")
}

test "a repeat doesn't take a name back from a newer piece that has left, but a void does" {
  var state = workshop_after([
    "ISSUE 1 P 750 bar=10",
    "IN 2 P dino saw 750 bar=10",
    "OUT 3 P dino saw 750 a=9 from=bar",
    "ISSUE 4 P 750 bar=5",
    "DELIVER 5 P 750 bar=4",
    "REPEAT 6 3 750 a=9",
  ])
  line = "CHECK 7 P 750 c=0.99 from=bar"
  expect send(edit state, line) == "ERR unknown_piece"
  expect listed(state, "FLAGS") == [5, 6]

  for id in [5, 4] { expect send(edit state, "VOID {id}") == "OK" }

  expect send(edit state, line) == "OK 7"
  expect report(state, "HISTORY P 6")[0].ends_with("| reopens=6")
  expect listed(state, "FLAGS") == []
}

type Fate = used_up | delivered | returned

// A new ring is issued and meets its fate, or the weighing that ended an earlier one is made again.
type Turn = next(Fate) | repeat(which: u8) | void(which: u8, Fate)

data Ending { fate: Fate, weighing: Int, figures: Text, is_repeat: Bool = false }

// Ends the ring that the job holds, with a gram missing.
fn end_the_ring(edit state: State, fate: Fate) -> Ending {
  weighing = state.weighing_count + 1
  (word, figures): (Str, Text) = match fate {
    :used_up => ("CHECK", "band{weighing}=9 from=ring")
    :delivered => ("DELIVER", "ring=9")
    :returned => ("RETURN", "ring=9")
  }

  expect send(edit state, "{word} {weighing} P 750 {figures}") == "OK {weighing} repeat"
  Ending { fate, weighing, figures }
}

test "an old name is unknown just when the last piece to have it has left" (turns: List<Turn>) {
  var state = workshop_after([])
  var endings = List<Ending>()  // in the order that the pieces had the name
  for turn in [Turn.next(:used_up)] + turns.first_items(12) {
    id = state.weighing_count + 1
    match turn {
      :next(fate) => {
        expect send(edit state, "ISSUE {id} P 750 ring=10") == "OK {id}"
        endings.push(end_the_ring(edit state, fate))
      }
      :repeat(which) => {
        edit first = endings[which % endings.size]
        if first.is_repeat { continue }
        expect send(edit state, "REPEAT {id} {first.weighing} 750 {first.figures}") == "OK {id}"
        first.weighing = id
        first.is_repeat = true
      }
      :void(which, fate) => {
        expect send(edit state, "VOID {endings.remove(which % endings.size).weighing}") == "OK"
        endings.push(end_the_ring(edit state, fate))
      }
    }

    last = endings[endings.size - 1]
    latest_use = endings.filter(end => end.fate is :used_up).map(end => end.weighing).max()
    expect reopened_by(state, "ring") == if last.fate is :used_up { latest_use } else { none }
    expect reopened_by(state, "#{last.weighing}") == last.weighing
  }
}

// **Which weighing a number leads to.**

test "a late part clears its bench by number, and leaves the part that kept the name alone" {
  var state = after_cut(:only_bar, ["IN 4 P anna file 750 bar=6"])
  for number in ["#3", "#3", "#03"] {
    expect send(edit state, "IN 5 P bruno file 750 head=3.95 from={number}") == "OK 5"
  }

  expect report(state, "BALANCE P") == [
    "P issued=7.500000 pieces=7.462500 scrap=0.000000 loss=0.037500",
    "bar alloy=750 weight=6.000 gold=4.500000 at=anna operation=file",
    "head alloy=750 weight=3.950 gold=2.962500 at=bruno operation=file",
  ]
  expect listed(state, "FLAGS") == []
  expect report(state, "BENCHES") == ["dino visits=0 flagged=0 loss=0.000000"]
  history = report(state, "HISTORY P")
  expect history[2].ends_with("| reopened")
  expect history[4].ends_with(
    "head=3.950 from=#3 | explained stretch=gap since=2 difference=0.050 tolerance=0.006 allowance=0.100 loss=0.037500 | reopens=3"
  )

  expect send(edit state, "VOID 5") == "OK"
  expect listed(state, "FLAGS") == [3]
  expect report(state, "BENCHES") == ["dino visits=1 flagged=1 loss=3.000000"]
}

test "a number has to be that of a weighing which missed as much as has turned up" {
  var state = after_cut(:only_bar)
  for (figures, rejection) in [
    ("head=3.95 from=#1", "unknown_piece"),
    ("head=3.95 from=#2", "unknown_piece"),
    ("head=3.95 from=#99", "unknown_piece"),
    ("head=3.95 from=#3,ghost", "unknown_piece"),
    ("head=3.95 from=ghost,#3", "unknown_piece"),
    ("head=3.95 from=#3,#2", "unknown_piece"),
    ("head=4.5 from=#3", "unknown_piece"),
    ("bar=6 from=#3", "unknown_piece"),
    ("head=3.95 from=#", "bad_number"),
    ("head=3.95 from=#0", "bad_number"),
    ("head=3.95 from=#bar", "bad_number"),
    ("head=3.95 from=#99999999999999999999", "bad_number"),
    ("#3=3.95", "bad_name"),
    ("bar=6 #3=?", "bad_name"),
  ] {
    expect send(edit state, "CHECK 4 P 750 {figures}") == "ERR {rejection}"
  }

  expect send(edit state, "CHECK 4 P 585 head=3.95 from=#3") == "ERR wrong_alloy"
}

test "the number of a weighing that's another job's, voided or replaced is unknown" {
  (before, job) = each(("ISSUE 4 Q 750 rod=1", "Q"), ("VOID 3", "P"), ("REPEAT 4 3 750 bar=6", "P"))
  var state = after_cut(:only_bar, [before])
  expect send(edit state, "CHECK 5 {job} 750 head=3.95 from=#3") == "ERR unknown_piece"
}

test "a reopened weighing's number leads on to the one that ends its stretch now" {
  var state = after_cut(:only_bar)
  expect send(edit state, "CHECK 4 P 750 head=2 from=#3") == "OK 4 repeat"
  expect send(edit state, "CHECK 5 P 750 pin=1.95 from={each("#3", "#4", "#3,#4", "#4,#3")}")
    == "OK 5"
  expect report(state, "HISTORY P 4")[0].ends_with("| reopens=4")
  expect listed(state, "FLAGS") == []
  expect report(state, "JOBS")[0].ends_with(" loss=0.037500")
}

test "a confirmed loss can turn up by the number of its repeat, and a `?` then holds the rest" {
  var state = after_cut(:only_bar, ["REPEAT 4 3 750 bar=6"])
  expect send(edit state, "CHECK 5 P 750 crumb=0.01 x=? from=#3") == "ERR unknown_piece"
  expect send(edit state, "CHECK 5 P 750 crumb=0.01 x=? from=#4") == "OK 5"
  expect listed(state, "FLAGS") == []
  expect send(edit state, "CHECK 6 P 750 pin=1 from={each("#4", "#5")}") == "ERR unknown_piece"
}

test "a number and the name that was kept can be joined, and are shown as they were sent" {
  var state = after_cut(:only_bar)
  from = each("#3,bar", "bar,#3")
  expect send(edit state, "CHECK 4 P 750 ring=9.95 from={from}") == "OK 4"
  expect report(state, "HISTORY P 3")[0].contains(" ring=9.950 from={from} | explained ")
  expect report(state, "JOBS") == ["P issued=7.500000 pieces=7.462500 scrap=0.000000 loss=0.037500"]
}

test "a number or an old name leads on past a `?`, once that piece has been weighed" {
  var state = after_cut(:only_shank, ["CHECK 4 P 750 head=2 tail=? from=#3"])
  pin = "P 750 pin=0.95 from={each("#3", "bar", "#4", "#3,#5")}"
  expect send(edit state, "CHECK 5 {pin}") == "ERR unknown_piece"
  expect send(edit state, "CHECK 5 P 750 tail=1") == "OK 5 repeat"
  expect send(edit state, "CHECK 6 {pin}") == "OK 6"
  expect report(state, "HISTORY P 5")[0].ends_with(
    "| explained stretch=gap since=2 difference=0.050 tolerance=0.010 allowance=0.100 loss=0.037500 | reopens=5"
  )
  expect listed(state, "FLAGS") == []

  expect send(edit state, "VOID 6") == "OK"
  expect listed(state, "FLAGS") == [5] and report(state, "FLAGS")[0].ends_with("| to_repeat")
}

test "what a delivery missed turns up by its number, and what has left stays gone" {
  var state = after_cut(:ring_and_offcut, ["DELIVER 4 P 750 ring=5.5"])
  expect send(edit state, "CHECK 5 P 750 clasp=0.5 from=ring") == "ERR unknown_piece"
  expect send(edit state, "CHECK 5 P 750 clasp=0.5 from=#4") == "OK 5"
  expect listed(state, "FLAGS") == [] and listed(state, "GAPS") == [4, 5]
  expect report(state, "BALANCE P") == [
    "P issued=7.500000 pieces=7.350000 scrap=0.112500 loss=0.037500 held=3.225000 delivered=4.125000 returned=0.000000",
    "clasp alloy=750 weight=0.500 gold=0.375000",
    "offcut alloy=750 weight=3.800 gold=2.850000",
  ]
  expect send(edit state, "VOID 4") == "ERR moved_on"
}

// More of the missing metal is weighed, or the latest line of the stretch is repeated or voided.
type Progress = weigh(Point, has_unweighed: Bool) | repeat(has_unweighed: Bool) | void

data Link { weighing: Int, has_unweighed: Bool, is_repeat: Bool = false }

fn a_part(id: Int, has_unweighed: Bool) -> Text {
  if has_unweighed { "p{id}=0.2 rest{id}=?" } else { "p{id}=0.2" }
}

test "every number and old name on a stretch leads to its end, unless that's still unweighed" (
  cut_has_unweighed: Bool,
  steps: List<Progress>,
) {
  var state = after_cut(:only_shank_and_wire)
  if cut_has_unweighed {
    expect send(edit state, "REPEAT 4 3 750 shank=8 wire=8 rest4=?") == "OK 4"
  }

  var links: List<Link> = [
    Link { weighing: state.weighing_count, has_unweighed: cut_has_unweighed },
  ]
  for step in steps.first_items(8) {
    id = state.weighing_count + 1
    last = links[links.size - 1]
    match step {
      :weigh(point, has_unweighed) => {
        from = "{if last.has_unweighed { "rest" } else { "#" }}{last.weighing}"
        expect send(edit state, point.line("{id}", "{a_part(id, has_unweighed)} from={from}"))
          .starts_with("OK")
        links.push(Link { weighing: id, has_unweighed })
      }
      :repeat(has_unweighed) => {
        if links.size == 1 or last.has_unweighed or last.is_repeat { continue }
        expect send(edit state, "REPEAT {id} {last.weighing} 750 {a_part(id, has_unweighed)}")
          == "OK {id}"
        links[links.size - 1] = Link { weighing: id, has_unweighed, is_repeat: true }
      }
      :void => {
        if links.size == 1 { continue }
        expect send(edit state, "VOID {last.weighing}") == "OK"
        _ = links.pop()
      }
    }

    end = links[links.size - 1]
    var labels: List<Text> = ["bar", "rod"]
    for link in links {
      labels.push("#{link.weighing}")
      if link.has_unweighed and link != end { labels.push("rest{link.weighing}") }
    }

    for from in labels + [labels.join(",")] {
      expect reopened_by(state, from) == if end.has_unweighed { none } else { some(end.weighing) }
    }
  }
}

// **Voiding or repeating a late part.**

test "voiding a part that turned up puts the loss back where it was" {
  var state = after_cut(:only_shank, [shank_moves_on])
  expect send(edit state, "VOID 4") == "OK"
  before = books(state, "P")
  expect send(edit state, "CHECK 5 P 750 head=3.95 from=bar") == "OK 5"
  expect send(edit state, "VOID 3") == "ERR moved_on"
  expect send(edit state, "REPEAT 6 3 750 shank=10") == "ERR not_to_repeat"
  expect send(edit state, "VOID 5") == "OK"
  expect books(state, "P") == before and listed(state, "REPEATS") == [3]
}

test "the weighing of a part that turned up can be repeated" {
  var state = after_cut(:only_shank, [shank_moves_on])
  name = each("head", "bar")
  expect send(edit state, "CHECK 5 P 750 {name}=3.59 from=bar") == "OK 5 repeat"
  expect send(edit state, "REPEAT 6 5 750 {name}=3.95") == "OK 6"
  expect report(state, "JOBS") == ["P issued=7.500000 pieces=7.462500 scrap=0.000000 loss=0.037500"]
  expect report(state, "BENCHES") == ["dino visits=0 flagged=0 loss=0.000000"]
}

test "a late part can be repeated and voided after its old name has been issued again" {
  var state = after_cut(:only_shank, [shank_moves_on])
  expect send(edit state, "CHECK 5 P 750 head=3.59 from=bar") == "OK 5 repeat"
  expect send(edit state, "ISSUE 6 P 750 bar=5") == "OK 6"
  new_bar = "bar alloy=750 weight=5.000 gold=3.750000"

  expect send(edit state, "REPEAT 7 5 750 head=3.95{each("", " from=bar")}") == "OK 7"
  expect report(state, "BALANCE P")[..2]
    == ["P issued=11.250000 pieces=11.212500 scrap=0.000000 loss=0.037500", new_bar]

  expect send(edit state, "VOID 7") == "OK"
  expect report(state, "BALANCE P")[1] == new_bar
  expect report(state, "BENCHES") == ["dino visits=1 flagged=1 loss=3.000000"]
}

test "a late part that gave a number can be repeated, but can't be added to the repeat of a loss" {
  var state = after_cut(:only_bar, ["CHECK 4 P 750 bar=5"])
  expect send(edit state, "REPEAT 5 4 750 bar=5 head=3.95 from=#3") == "ERR not_the_same"

  expect send(edit state, "CHECK 5 P 750 head=3.59 from=#3") == "OK 5 repeat"
  again = "REPEAT 6 5 750 head=3.95{each("", " from=#3")}"
  for _ in 0..2 { expect send(edit state, again) == "OK 6" }

  expect report(state, "HISTORY P 5")[0].contains(" head=3.950 from=#3 | explained ")
  expect listed(state, "FLAGS") == [4]
}

test "the repeat of a gain can add the late part that explains it" {
  var state = after_cut(:only_bar, ["CHECK 4 P 750 bar=6 head=3.95"])
  expect send(edit state, "REPEAT 5 4 750 bar=6 head=3.95 from=#3") == "OK 5"
  expect listed(state, "FLAGS") == []
  expect report(state, "BENCHES") == ["dino visits=0 flagged=0 loss=0.000000"]
}

test "a late part can be voided or repeated, whatever has been issued since" (
  point: Point,
  part: PieceName,
  is_beside_shank: Bool,
  issued: List<PieceName>,
) {
  from = each("bar", "rod", "bar,rod", "rod,bar", "#3", "#3,bar", "rod,#3")
  beside = if is_beside_shank { " shank=8" } else { "" }
  right = "{part.name}=3.95{beside} from={from}"

  var state = after_cut(:only_shank_and_wire), never_sent = copy state, sent_right = copy state
  expect send(edit state, point.line("4", "{part.name}=3{beside} from={from}")) == "OK 4 repeat"
  expect send(edit sent_right, point.line("4", right)) == "OK 4"
  for name in Set.of(issued.filter(name => name != part).map(name => name.name)) {
    line = "ISSUE {name} P 750 {name}=5"
    expect send(edit state, line).starts_with("OK")
    _ = send(edit never_sent, line)
    _ = send(edit sent_right, line)
  }

  var voided = copy state
  expect send(edit voided, "VOID 4") == "OK"
  expect books(voided, "P") == books(never_sent, "P") and listed(voided, "REPEATS") == [3]

  expect send(edit state, "REPEAT 5 4 750 {right}").starts_with("OK")
  expect listed(state, "FLAGS") == []

  // The other reports show the weighings' numbers, which differ.
  for query in ["BALANCE P", "OPERATIONS", "BENCHES"] {
    expect report(state, query) == report(sent_right, query)
  }
}
