// Parts that missed their weighing turn up in any way, and the books are compared with those of a
// workshop where things went more simply.
import ./state { State }
import ./workshop { listed, report, send, workshop_after }

type PieceName = bar | rod | head | clasp
type Point = entering | leaving | check

fn Point.line(self, ticket: Str, figures: Str) -> Text {
  match self {
    :entering => "IN {ticket} P bruno file 750 {figures}"
    :leaving => "OUT {ticket} P dino saw 750 {figures}"
    :check => "CHECK {ticket} P 750 {figures}"
  }
}

// Dino has cut two pieces, and 4 g of their parts weren't weighed out.
fn after_a_cut() -> State {
  workshop_after([
    "ISSUE 1 P 750 bar=10 rod=10",
    "IN 2 P dino saw 750 bar=10 rod=10",
    "OUT 3 P dino saw 750 shank=8 wire=8 from=bar,rod",
  ])
}

fn books(state: State) -> List<Text> {
  ["BALANCE P", "BENCHES"].flat_map(query => report(state, query))
}

test "a late part can be voided or repeated, whatever has been issued since" (
  point: Point,
  part: PieceName,
  is_beside_shank: Bool,
  issued: List<PieceName>,
) {
  from = each("bar", "rod")
  beside = if is_beside_shank { " shank=8" } else { "" }
  right = "{part.name}=3.95{beside} from={from}"

  var state = after_a_cut(), never_sent = copy state, sent_right = copy state
  expect send(edit state, point.line("4", "{part.name}=3{beside} from={from}")) == "OK 4 repeat"
  expect send(edit sent_right, point.line("4", right)) == "OK 4"
  for name in Set.of(issued.filter(name => name != part).map(name => name.name)) {
    line = "ISSUE {name} P 750 {name}=5"
    expect send(edit state, line).starts_with("OK")
    _ = send(edit never_sent, line)
    _ = send(edit sent_right, line)
  }

  var voided = copy state
  expect send(edit voided, "VOID 4") == "OK"
  expect books(voided) == books(never_sent) and listed(voided, "REPEATS") == [3]

  expect send(edit state, "REPEAT 5 4 750 {right}").starts_with("OK")
  expect books(state) == books(sent_right) and listed(state, "FLAGS") == []
}
