// A made-up workshop that knows what its metal really weighs. Its scales err as far as their
// tolerances allow, and its goldsmiths forget weighings and make slips. It reaches the program only
// by lines, and keeps books of its own to compare.
import ./state { State }
import ./workshop { field, listed, report, send, workshop_after }

type Error = low | exact | high
data Scale { is_coarse: Bool, error: Error }
type Work = file | cut | join | solder | set_stone
type Forgotten = nothing | the_way_in | the_way_out

// The second part of a cut is weighed with the first, or later: after a `?`, or with no warning. It
// then names the piece that was cut, or if the first part kept that name, the weighing.
type SecondPart = together | marked | late | numbered

// A wrong line is sent first, and is put right in this way.
type Slip = repeated | voided

// How pieces leave the job.
type Exit = delivered | returned

data Step {
  piece: u8,
  is_anna: Bool,
  work: Work,
  forgotten: Forgotten,
  way_in: Scale,
  way_out: Scale,
  loses_metal: Bool,
  is_steady: Bool,  // The work loses 1% or 1.1%, and is judged by what has been learned of that.
  second_part: SecondPart,
  is_part_weighed_out: Bool,  // A part that's weighed later is otherwise checked at the safe.
  slip: Slip?,
  check: Scale?,
  exit: (Exit, Scale)?,  // New metal is then issued under the same names.
}

// `shown` is what a scale last showed for it, and `gold` is what the books should say.
data TruePiece { name: Text, alloy: Int, weight: Int, shown: Int = 0, gold: Int = 0 }

// What's put on a scale, and what the books had before.
data Load {
  sources: List<TruePiece>,
  pieces: List<TruePiece>,
  scrap: Int = 0,
  solder: (Int, Int)? = none,  // its weight and its alloy
  unweighed: Text? = none,
}

// `missing` is all that went in and wasn't on the scale, as one piece.
data Outcome { pieces: List<TruePiece>, missing: TruePiece, loss: Int }

type World {
  state: State,
  pieces: List<TruePiece>,
  lines: Int = 0,
  issued: Int,
  scrap: Int = 0,
  delivered: Int = 0,
  returned: Int = 0,
  anna_lost: Int = 0,  // what the scales showed, over her visits that were weighed at both ends
}

fn Scale.name(self) -> Str {
  if @is_coarse { "coarse" } else { "shop" }
}

fn Scale.shows(self, weight: Int) -> Int {
  tolerance = if @is_coarse { 50 } else { 2 }
  weight + match @error {
    :low => -tolerance
    :exact => 0
    :high => tolerance
  }
}

fn grams(weight: Int) -> Text { "{weight / 1_000}.{(weight % 1_000).zero_pad(3)}" }

fn World.new() -> World {
  var state = workshop_after(["ISSUE a J 750 a=400", "ISSUE b J 585 b=300", "OPERATION saw 10"])

  // Another job has shown what sawing usually loses.
  all_bars = List.filled_by(10, n => "p{n}=100").join(" ")
  var lines: List<Text> = ["ISSUE c K 750 {all_bars}", "IN d K carla saw 750 {all_bars}"]
  for n in 0..10 { lines.push("OUT out{n} K carla saw 750 p{n}=99") }

  for line in lines { expect send(edit state, line).starts_with("OK") }

  pieces = [("a", 750, 400_000), ("b", 585, 300_000)].map(((name, alloy, weight)) => TruePiece {
    name,
    alloy,
    weight,
    shown: weight,
    gold: weight * alloy,
  })

  World { state, pieces, issued: pieces.sum(piece => piece.gold) }
}

fn Load.text(self, scale: Scale) -> Text {
  var text = "{@pieces[0].alloy}"
  for piece in @pieces { text.add(" {piece.name}={grams(scale.shows(piece.weight))}") }

  gone = @sources.map(piece => piece.name).filter(name => @pieces.all(piece => piece.name != name))
  if not gone.is_empty() { text.add(" from={gone.join(",")}") }
  if @scrap > 0 { text.add(" scrap={grams(scale.shows(@scrap))}") }
  if @solder is some((weight, alloy)) { text.add(" solder={grams(scale.shows(weight))}@{alloy}") }
  if @unweighed is some(name) { text.add(" {name}=?") }
  text
}

// Sends a line with a new ticket, and returns the reply.
fn World.send_line(edit self, word: Str, rest: Str, scale: Scale) -> Text {
  @lines += 1
  reply = send(edit @state, "{word} {@lines} {rest}", scale.name())
  expect reply.starts_with("OK ")
  reply
}

// Sends a load's line, and works out what the books should make of it.
fn World.weigh(
  edit self,
  word: Str,
  visit: Str,
  load: Load,
  scale: Scale,
  slip: Slip? = none,
) -> Outcome {
  if slip is some(remedy) {
    var wrong = Load { ..load, unweighed: none }
    wrong.pieces[0].weight /= 2
    reply = @send_line(word, "J {visit} {wrong.text(scale)}", scale)
    id = reply.words().list()[1]
    expect reply == "OK {id} repeat"
    match remedy {
      :repeated => _ = @send_line("REPEAT", "{id} {load.text(scale)}", scale)
      :voided => expect send(edit @state, "VOID {id}") == "OK"
    }
  }

  if slip != :repeated { _ = @send_line(word, "J {visit} {load.text(scale)}", scale) }

  var weight = load.sources.sum(piece => piece.shown), gold = load.sources.sum(piece => piece.gold)
  if load.solder is some((added, alloy)) {
    weight += scale.shows(added)
    gold += scale.shows(added) * alloy
    @issued += scale.shows(added) * alloy
  }

  pieces = load.pieces.map(piece => TruePiece {
    ..piece,
    shown: scale.shows(piece.weight),
    gold: scale.shows(piece.weight) * gold / weight,
  })

  scrap = if load.scrap > 0 { scale.shows(load.scrap) } else { 0 }
  @scrap += scrap * gold / weight
  shown = weight - pieces.sum(piece => piece.shown) - scrap
  Outcome {
    missing: TruePiece {
      ..load.sources[0],
      name: load.unweighed else load.sources[0].name,
      shown,
      gold: shown * gold / weight,
    },
    loss: gold - pieces.sum(piece => piece.gold) - scrap * gold / weight,
    pieces,
  }
}

// Weighs pieces as they are. Those of different alloys go on separate lines.
fn World.weigh_all(
  edit self,
  word: Str,
  visit: Str,
  pieces: [TruePiece],
  scale: Scale,
) -> List<TruePiece> {
  var weighed = List<TruePiece>()
  for same in pieces.chunks_by(piece => piece.alloy) {
    after = @weigh(word, visit, Load { sources: same, pieces: same }, scale).pieces
    weighed.append(if same.size == 1 { after } else { side_by_side(same, scale) })
  }

  weighed
}

// Pieces that only share the scale keep their own gold. What one seems to have gained is as rich as
// what the others seem to have lost, or else as all of them together.
fn side_by_side(pieces: [TruePiece], scale: Scale) -> List<TruePiece> {
  kept = pieces.map(piece => {
    shown = min(piece.shown, scale.shows(piece.weight))
    TruePiece { ..piece, shown, gold: shown * piece.gold / piece.shown }
  })

  var weight = pieces.sum(piece => piece.shown), gold = pieces.sum(piece => piece.gold)
  if kept != pieces {
    weight -= kept.sum(piece => piece.shown)
    gold -= kept.sum(piece => piece.gold)
  }

  kept.map(piece => {
    shown = scale.shows(piece.weight)
    TruePiece { ..piece, shown, gold: piece.gold + (shown - piece.shown) * gold / weight }
  })
}

// On a small piece, the scales' errors would hide what's usual (README.md).
//
// A forgotten way out and then a forgotten way in, at one bench and for one operation, can't be
// told from one long visit (README.md). So a forgotten way in is always for another operation.
fn Step.operation(self, piece: TruePiece) -> Text {
  if @forgotten is :the_way_in { return "polish" }
  if @is_steady and piece.weight >= 100_000 { "saw" } else { "file" }
}

// The milligrams that the work really loses.
fn Step.loss(self, operation: Str, weight: Int) -> Int {
  if operation == "saw" {
    return weight * (if @loses_metal { 11 } else { 10 }) / 1_000
  }

  if @loses_metal and weight > 10_000 { weight * 19 / 1_000 } else { 0 }
}

// Does the work. Pieces are only changed where that's weighed out, and a small one isn't cut.
fn Step.work_on(self, sources: [TruePiece], operation: Str, label: Int) -> Load {
  var load = Load { sources, pieces: sources }
  work: Work = if @forgotten is :the_way_out { :file } else { @work }
  if work is :join and load.pieces.size == 2 {
    load.pieces[0].weight += load.pieces.remove(1).weight
  }

  if work is :solder | :set_stone {
    load.solder = (1_000, if work is :solder { 375 } else { 0 })
    load.pieces[0].weight += 1_000
  }

  load.pieces[0].weight -= @loss(operation, load.pieces[0].weight)
  if work is :cut and load.pieces[0].weight > 40_000 {
    half = load.pieces[0].weight / 2
    load.scrap = 500
    load.pieces[0].weight -= half + load.scrap
    load.pieces.push(TruePiece { name: "p{label}", alloy: load.pieces[0].alloy, weight: half })
    if @second_part is :late { load.pieces[0].name = "q{label}" }
  }

  load
}

// Takes some pieces through a visit, in which `stolen` milligrams go missing.
fn World.visit(edit self, step: Step, stolen: Int = 0) {
  // These two lose all or nothing, which has no usual size, so their ceilings are kept.
  for name in ["file", "polish"] { expect send(edit @state, "OPERATION {name} 2") == "OK" }

  var pieces: List<TruePiece> = [@pieces.remove(step.piece % @pieces.size)]
  if step.work is :join and @pieces.pop() is some(other) { pieces.push(other) }
  operation = step.operation(pieces[0])
  visit = "{if step.is_anna { "anna" } else { "bruno" }} {operation}"
  if step.forgotten is not :the_way_in { pieces = @weigh_all("IN", visit, pieces, step.way_in) }

  var load = step.work_on(pieces, operation, @lines)
  load.pieces[load.pieces.size - 1].weight -= stolen
  if step.forgotten is :the_way_out {
    pieces = load.pieces
  } else if load.pieces.size == 2 and step.second_part is not :together {
    part = load.pieces.remove(1)
    if step.second_part is :marked { load.unweighed = part.name }
    first = @weigh("OUT", visit, load, step.way_out, step.slip)
    var later = Load { sources: [first.missing], pieces: [part] }
    if step.second_part is :numbered { later.sources[0].name = "#{@state.weighing_count}" }
    second = if step.is_part_weighed_out {
      @weigh("OUT", visit, later, step.way_out, step.slip)
    } else {
      @weigh("CHECK", "", later, step.way_in, step.slip)
    }

    pieces = first.pieces + second.pieces
  } else {
    outcome = @weigh("OUT", visit, load, step.way_out, step.slip)
    if step.is_anna and step.forgotten is :nothing { @anna_lost += outcome.loss }
    pieces = outcome.pieces
  }

  if step.check is some(scale) { pieces = @weigh_all("CHECK", "", pieces, scale) }
  if step.exit is some((exit, scale)) { pieces = @exchange(pieces, exit, scale) }
  @pieces.append(pieces)
}

// Sends pieces out of the job, and returns the new ones that are issued in their place.
fn World.exchange(edit self, pieces: [TruePiece], exit: Exit, scale: Scale) -> List<TruePiece> {
  match exit {
    :delivered => @delivered += @weigh_all("DELIVER", "", pieces, scale).sum(piece => piece.gold)
    :returned => @returned += @weigh_all("RETURN", "", pieces, scale).sum(piece => piece.gold)
  }

  var fresh = List<TruePiece>()
  for piece in pieces {
    _ = @send_line("ISSUE", "J {Load { sources: [], pieces: [piece] }.text(scale)}", scale)
    shown = scale.shows(piece.weight)
    @issued += shown * piece.alloy
    fresh.push(TruePiece { ..piece, shown, gold: shown * piece.alloy })
  }

  fresh
}

fn World.row(self, query: Str, name: Str) -> Text? {
  report(@state, query).first_where(line => line.starts_with("{name} "))
}

// In thousandths of a percent.
fn World.limit(self, operation: Str) -> Int {
  field(@row("OPERATIONS", operation) else panic("no {operation}"), "limit")
}

fn World.check_books(self) {
  balance = report(@state, "BALANCE J")
  totals = balance[0]
  expect field(totals, "issued") == @issued and field(totals, "scrap") == @scrap
  expect field(totals, "issued")
    == field(totals, "pieces") + field(totals, "scrap") + field(totals, "loss")
  expect field(totals, "pieces") == @pieces.sum(piece => piece.gold) + @delivered + @returned
  if @delivered + @returned > 0 {
    expect field(totals, "delivered") == @delivered and field(totals, "returned") == @returned
  }

  expect balance[1..].map(line => (field(line, "weight"), field(line, "gold")))
    == @pieces.sorted_by(piece => piece.name[..]).map(piece => (piece.shown, piece.gold))

  expect (@row("BENCHES", "anna").map(line => field(line, "loss")) else 0) == @anna_lost
}

fn World.flags(self) -> List<Int> { listed(@state, "FLAGS") }

test "honest work is never flagged, and a bench is charged only for what was weighed there" (
  steps: List<Step>,
) {
  var world = World()
  for step in steps {
    world.visit(step)
    expect world.flags() == [] and listed(world.state, "REPEATS") == []
  }

  expect world.limit("saw") < 4_000
  world.check_books()
}

test "a theft is flagged, whatever came before it" (steps: List<Step>, last: Step) {
  var world = World()
  for step in steps { world.visit(step) }

  // At worst, two visits' limits leave under 5% to spare, and a few coarse figures half a gram.
  piece = world.pieces[last.piece % world.pieces.size]
  forgotten: Forgotten = if last.forgotten is :nothing { :nothing } else { :the_way_in }
  world.visit(
    Step { ..last, work: :file, is_steady: false, forgotten },
    stolen: piece.weight / 20 + 500,
  )
  expect world.flags().size == 1
  world.check_books()
}

test "a theft that's only just over one visit's limit is flagged, however it's weighed out" (
  steps: List<Step>,
  last: Step,
  check: Scale,
) {
  var world = World()
  for step in steps { world.visit(step) }

  // This check ends any stretch that the piece was on.
  at = last.piece % world.pieces.size
  piece = world.weigh_all("CHECK", "", [world.pieces[at]], check)[0]
  world.pieces[at] = piece
  operation = last.operation(piece)
  limit = if operation == "saw" { world.limit("saw") } else { 2_000 }
  to_spare = piece.weight * limit / 100_000 - last.loss(operation, piece.weight)
  work: Work = if last.work is :join { :cut } else { last.work }
  world.visit(Step { ..last, work, check }, stolen: to_spare + 500)
  expect world.flags().size == 1
  world.check_books()
}
