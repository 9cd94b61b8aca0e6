// A made-up workshop that knows what its metal really weighs. Its scales err as far as their
// tolerances allow, and its goldsmiths forget weighings. It reaches the program only by lines.
import ./state { State }
import ./workshop { listed, report, send, workshop_after }

type Error = low | exact | high
data Scale { is_coarse: Bool, error: Error }
type Work = file | cut | join
type Forgotten = nothing | the_way_in | the_way_out

data Step {
  piece: u8,
  is_anna: Bool,
  work: Work,
  forgotten: Forgotten,
  way_in: Scale,
  way_out: Scale,
  loses_metal: Bool,
}

// `shown` is what a scale last showed for it.
data TruePiece { name: Text, weight: Int, shown: Int }

type World {
  state: State,
  pieces: List<TruePiece>,
  lines: Int = 0,
  anna_lost: Int = 0,  // what the scales showed, over her visits that were weighed at both ends
}

fn Scale.shows(self, weight: Int) -> Int {
  tolerance = if @is_coarse { 50 } else { 2 }
  weight + match @error {
    :low => -tolerance
    :exact => 0
    :high => tolerance
  }
}

fn grams(weight: Int) -> Text { "{weight / 1_000}.{(weight % 1_000).zero_pad(3)}" }

fn World.new() -> World {
  World {
    state: workshop_after(["ISSUE 0 J 750 a=400 b=300"]),
    pieces: [
      TruePiece { name: "a", weight: 400_000, shown: 400_000 },
      TruePiece { name: "b", weight: 300_000, shown: 300_000 },
    ],
  }
}

// Returns true if the weighing is flagged.
fn World.weigh(
  edit self,
  word: Str,
  visit: Str,
  edit pieces: [TruePiece],
  scale: Scale,
  extra: Str,
) -> Bool {
  @lines += 1
  var line = "{word} {@lines} J {visit} 750 {extra}"
  for edit piece in pieces {
    piece.shown = scale.shows(piece.weight)
    line.add(" {piece.name}={grams(piece.shown)}")
  }

  reply = send(edit @state, line, if scale.is_coarse { "coarse" } else { "shop" })
  expect reply.starts_with("OK")
  reply.ends_with("repeat")
}

// Takes some pieces through a visit, in which `stolen` milligrams go missing.
fn World.visit(edit self, step: Step, stolen: Int = 0) -> Bool {
  // The work's loss is all or nothing here, which has no usual size, so the ceiling is kept.
  for name in ["file", "polish"] { expect send(edit @state, "OPERATION {name} 2") == "OK" }

  // A forgotten way out and then a forgotten way in, at one bench and for one operation, can't be
  // told from one long visit (NOTES.md). So a forgotten way in is always for another operation.
  operation = if step.forgotten is :the_way_in { "polish" } else { "file" }
  visit = "{if step.is_anna { "anna" } else { "bruno" }} {operation}"
  var pieces: List<TruePiece> = [@pieces.remove(step.piece % @pieces.size)]
  if step.work is :join and @pieces.pop() is some(other) { pieces.push(other) }

  var is_flagged = false
  if step.forgotten is not :the_way_in {
    is_flagged = @weigh("IN", visit, edit pieces, step.way_in, "")
  }

  shown_in = pieces.sum(piece => piece.shown)

  // Pieces are joined or cut only where that's weighed out, and a small one is left as it is.
  var extra = "", scrap_shown = 0
  if step.forgotten is not :the_way_out {
    if pieces.size == 2 {
      other = pieces.remove(1)
      pieces[0].weight += other.weight
      extra = "from={other.name}"
    } else if step.work is :cut and pieces[0].weight > 40_000 {
      half = pieces[0].weight / 2
      pieces[0].weight -= half + 500
      pieces.push(TruePiece { name: "p{@lines}", weight: half, shown: 0 })
      scrap_shown = step.way_out.shows(500)
      extra = "scrap={grams(scrap_shown)}"
    }
  }

  if step.loses_metal and pieces[0].weight > 10_000 {
    pieces[0].weight -= pieces[0].weight * 19 / 1_000
  }

  pieces[0].weight -= stolen
  if step.forgotten is not :the_way_out {
    is_flagged = @weigh("OUT", visit, edit pieces, step.way_out, extra) or is_flagged
  }

  if step.is_anna and step.forgotten is :nothing {
    @anna_lost += shown_in - pieces.sum(piece => piece.shown) - scrap_shown
  }

  @pieces.append(pieces)
  is_flagged
}

fn field(line: Str, key: Str) -> Int {
  word =
    line.words().first_where(each_word => each_word.starts_with("{key}=")) else panic("no {key}")
  word.trim_prefix("{key}=").replace(".", "").to_int() else panic("not a number")
}

fn World.check_books(self) {
  balance = report(@state, "BALANCE J")
  totals = balance[0]
  expect field(totals, "issued") == 700_000 * 750
  expect field(totals, "issued")
    == field(totals, "pieces") + field(totals, "scrap") + field(totals, "loss")
  expect field(totals, "pieces") == @pieces.sum(piece => piece.shown) * 750
  expect balance.size - 1 == @pieces.size

  anna = report(@state, "BENCHES").first_where(line => line.starts_with("anna "))
  expect (anna.map(line => field(line, "loss")) else 0) == @anna_lost * 750
}

test "honest work is never flagged, and a bench is charged only for what was weighed there" (
  steps: List<Step>,
) {
  var world = World()
  for step in steps { expect not world.visit(step) }

  expect listed(world.state, "FLAGS") == []
  world.check_books()
}

test "a theft is flagged, whatever came before it" (steps: List<Step>, last: Step) {
  var world = World()
  for step in steps { _ = world.visit(step) }

  // At worst, two visits' work explains 4%, and a few coarse figures explain half a gram.
  piece = world.pieces[last.piece % world.pieces.size]
  forgotten: Forgotten = if last.forgotten is :nothing { :nothing } else { :the_way_in }
  expect world.visit(Step { ..last, work: :file, forgotten }, stolen: piece.weight / 20 + 500)
  world.check_books()
}
