// Parts that missed their weighing turn up in any way, and the books are compared with those of a
// workshop where things went more simply.
import ./units
import ./workshop { after_cut, books, listed, reopened_by, report, send, workshop_after }

type PieceName = bar | rod | head | clasp
type Point = entering | leaving | check

fn Point.line(self, ticket: Str, figures: Str) -> Text {
  match self {
    :entering => "IN {ticket} P bruno file 750 {figures}"
    :leaving => "OUT {ticket} P dino saw 750 {figures}"
    :check => "CHECK {ticket} P 750 {figures}"
  }
}

test "a late part can be voided or repeated, whatever has been issued since" (
  point: Point,
  part: PieceName,
  is_beside_shank: Bool,
  issued: List<PieceName>,
) {
  from = each("bar", "rod", "bar,rod", "rod,bar", "#3", "#3,bar", "rod,#3")
  beside = if is_beside_shank { " shank=8" } else { "" }
  right = "{part.name}=3.95{beside} from={from}"

  var state = after_cut(:only_shank_and_wire), never_sent = copy state, sent_right = copy state
  expect send(edit state, point.line("4", "{part.name}=3{beside} from={from}")) == "OK 4 repeat"
  expect send(edit sent_right, point.line("4", right)) == "OK 4"
  for name in Set.of(issued.filter(name => name != part).map(name => name.name)) {
    line = "ISSUE {name} P 750 {name}=5"
    expect send(edit state, line).starts_with("OK")
    _ = send(edit never_sent, line)
    _ = send(edit sent_right, line)
  }

  var voided = copy state
  expect send(edit voided, "VOID 4") == "OK"
  expect books(voided, "P") == books(never_sent, "P") and listed(voided, "REPEATS") == [3]

  expect send(edit state, "REPEAT 5 4 750 {right}").starts_with("OK")
  expect listed(state, "FLAGS") == []

  // The other reports show the weighings' numbers, which differ.
  for query in ["BALANCE P", "OPERATIONS", "BENCHES"] {
    expect report(state, query) == report(sent_right, query)
  }
}

type Origin = bar | rod | both | the_cut | the_latest_line
data Part { origin: Origin, point: Point, is_with_next: Bool, is_voided_first: Bool }

test "every part that was missed is accepted, whichever piece it's from and however it's weighed" (
  first: Part,
  others: List<Part>,
) {
  parts = [first] + others.first_items(7)
  weight = 3_900 / parts.size
  var state = after_cut(:only_shank_and_wire), figures = "", from = Set<Text>(), latest = 3
  for n, part in parts {
    figures.add("p{n}={units.weight_text(weight)} ")
    if part.origin is :bar | :both { from.add("bar") }
    if part.origin is :rod | :both { from.add("rod") }
    if part.origin is :the_cut { from.add("#3") }
    if part.origin is :the_latest_line { from.add("#{latest}") }
    if part.is_with_next and n < parts.size - 1 { continue }

    figures.add("from={from.keys().join(",")}")
    if part.is_voided_first {
      before = books(state, "P")
      expect send(edit state, part.point.line("v{n}", figures)).starts_with("OK")
      expect send(edit state, "VOID {state.weighing_count}") == "OK" and books(state, "P") == before
    }

    expect send(edit state, part.point.line("t{n}", figures)).starts_with("OK")
    latest = state.weighing_count
    figures = ""
    from = Set()
  }

  loss = units.gold_text((4_000 - weight * parts.size) * 750)
  expect report(state, "JOBS")[0].ends_with(" loss={loss}")
  expect listed(state, "FLAGS") == [] and listed(state, "REPEATS") == []
  expect report(state, "BENCHES") == ["dino visits=0 flagged=0 loss=0.000000"]

  // The same metal doesn't turn up twice.
  expect send(edit state, "CHECK again P 750 again=0.4 from={each("bar", "rod", "bar,rod", "#3")}")
    == "ERR unknown_piece"
}

// More of the missing metal is weighed, or the latest line of the stretch is repeated or voided.
type Progress = weigh(Point, has_unweighed: Bool) | repeat(has_unweighed: Bool) | void

data Link { weighing: Int, has_unweighed: Bool, is_repeat: Bool = false }

test "every number and old name on a stretch leads to its end, unless that's still unweighed" (
  cut_has_unweighed: Bool,
  steps: List<Progress>,
) {
  var state = after_cut(:only_shank_and_wire)
  if cut_has_unweighed {
    expect send(edit state, "REPEAT 4 3 750 shank=8 wire=8 rest4=?") == "OK 4"
  }

  var links: List<Link> = [
    Link { weighing: state.weighing_count, has_unweighed: cut_has_unweighed },
  ]
  for step in steps.first_items(8) {
    id = state.weighing_count + 1
    last = links[links.size - 1]
    match step {
      :weigh(point, has_unweighed) => {
        from = "{if last.has_unweighed { "rest" } else { "#" }}{last.weighing}"
        expect send(edit state, point.line("{id}", "{a_part(id, has_unweighed)} from={from}"))
          .starts_with("OK")
        links.push(Link { weighing: id, has_unweighed })
      }
      :repeat(has_unweighed) => {
        if links.size == 1 or last.has_unweighed or last.is_repeat { continue }
        expect send(edit state, "REPEAT {id} {last.weighing} 750 {a_part(id, has_unweighed)}")
          == "OK {id}"
        links[links.size - 1] = Link { weighing: id, has_unweighed, is_repeat: true }
      }
      :void => {
        if links.size == 1 { continue }
        expect send(edit state, "VOID {last.weighing}") == "OK"
        _ = links.pop()
      }
    }

    end = links[links.size - 1]
    var labels: List<Text> = ["bar", "rod"]
    for link in links {
      labels.push("#{link.weighing}")
      if link.has_unweighed and link != end { labels.push("rest{link.weighing}") }
    }

    for from in labels + [labels.join(",")] {
      expect reopened_by(state, from) == if end.has_unweighed { none } else { some(end.weighing) }
    }
  }
}

fn a_part(id: Int, has_unweighed: Bool) -> Text {
  if has_unweighed { "p{id}=0.2 rest{id}=?" } else { "p{id}=0.2" }
}

// Dino's bar was used up first, and Anna's bar of that name after it. His repeat is the latest.
test "an old name leads to the latest weighing that used it up, even if that's a repeat" {
  var state = workshop_after([
    "ISSUE 1 P 750 bar=10",
    "IN 2 P dino saw 750 bar=10",
    "OUT 3 P dino saw 750 a=9 from=bar",
    "ISSUE 4 P 750 bar=5",
    "IN 5 P anna saw 750 bar=5",
    "OUT 6 P anna saw 750 b=4 from=bar",
    "REPEAT 7 3 750 a=9",
  ])
  expect send(edit state, "CHECK 8 P 750 c=0.99 from=bar") == "OK 8"
  expect report(state, "HISTORY P 7")[0].ends_with(
    "| explained stretch=gap since=2 difference=0.010 tolerance=0.006 allowance=0.100 loss=0.007500 | reopens=7"
  )
  expect listed(state, "FLAGS") == [6]
  expect report(state, "BENCHES")
    == ["anna visits=1 flagged=1 loss=0.750000", "dino visits=0 flagged=0 loss=0.000000"]
}

test "a repeat doesn't take a name back from a newer piece that has left, but a void does" {
  var state = workshop_after([
    "ISSUE 1 P 750 bar=10",
    "IN 2 P dino saw 750 bar=10",
    "OUT 3 P dino saw 750 a=9 from=bar",
    "ISSUE 4 P 750 bar=5",
    "DELIVER 5 P 750 bar=4",
    "REPEAT 6 3 750 a=9",
  ])
  line = "CHECK 7 P 750 c=0.99 from=bar"
  expect send(edit state, line) == "ERR unknown_piece"
  expect listed(state, "FLAGS") == [5, 6]

  for id in [5, 4] { expect send(edit state, "VOID {id}") == "OK" }

  expect send(edit state, line) == "OK 7"
  expect report(state, "HISTORY P 6")[0].ends_with("| reopens=6")
  expect listed(state, "FLAGS") == []
}
