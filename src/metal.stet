// Follows metal through a weighing: which pieces went in, and how much gold came out.
import ./book { Book, Entry, StretchSoFar, Piece, Place, Visit }
import ./readings { Figures, Point, Weighed }
import ./rejection { Rejection }
import ./units { Alloy, Gold, Label, Tolerance, WeighingId, Weight }

// New metal has the gold that its alloy says.
pub fn issue(figures: Figures, weighing: WeighingId, scale: Tolerance) -> Entry {
  claim result.issued == figures.pieces.sum(piece => piece.weight * figures.alloy)
  claim result.loss == 0 and result.scrap == 0
  claim every piece in result.products { piece.place is :idle and piece.tolerance == scale }
  claim result.sources.is_empty() and result.products.size == figures.pieces.size
  claim every i, weighed in figures.pieces {
    is_as_weighed(result.products[i], weighed, figures.alloy, weighing)
      and result.products[i].gold == weighed.weight * figures.alloy
  }

  products = figures.pieces.map(piece => Piece {
    name: piece.name,
    alloy: figures.alloy,
    weight: piece.weight,
    gold: piece.weight * figures.alloy,
    place: :idle,
    weighing,
    tolerance: scale,
  })

  Entry([], products, issued: book.gold_in(products), scrap: 0)
}

spec fn is_as_weighed(piece: Piece, weighed: Weighed, alloy: Alloy, weighing: WeighingId) -> Bool {
  piece.name == weighed.name
    and piece.weight == weighed.weight
    and piece.alloy == alloy
    and piece.weighing == weighing
}

// Whether a line names this piece, with a weight, with a `?` or in `from`.
pub spec fn is_named(figures: Figures, name: Label) -> Bool {
  figures.pieces.any(piece => piece.name == name)
    or figures.unweighed == name
    or figures.from.has(name)
}

// Returns the pieces that went into a weighing. They're those on the line that the job already
// has, and those that it lists in `from`. Any other piece on the line was made out of them.
//
// A late part isn't in the book. In `from`, it goes by its own name and by any that the
// book doesn't have.
pub fn find_sources(job: Book, figures: Figures, late_part: Piece?) -> List<Piece> {
  claim if succeeds {
    every source in result {
      source == late_part or (job.pieces.has(source) and is_named(figures, source.name))
    }
  }

  // None is left out, and without a late part all of those in `from` exist.
  claim if succeeds {
    every name: Label {
      if is_named(figures, name) and late_part?.name != name and job.piece(name) is some(piece) {
        result.has(piece)
      }
    }
  }

  claim if succeeds and late_part is some(piece) { result.has(piece) }
  claim if succeeds {
    not result.is_empty()
      and if late_part is none { figures.from.all(name => job.piece(name) is not none) }
  }

  var sources = figures.piece_names().filter_map(name => job.piece(name))
  if sources.any(kept => kept.alloy != figures.alloy) { fail Rejection.wrong_alloy }
  for done, name in figures.from {
    invariant every source in sources { job.pieces.has(source) and is_named(figures, source.name) }
    invariant every named in figures.piece_names() {
      if job.piece(named) is some(piece) { sources.has(piece) }
    }

    invariant every named in figures.from[..done] {
      if job.piece(named) is some(piece) {
        late_part?.name == named or sources.has(piece)
      } else {
        late_part is not none
      }
    }

    if late_part is some(part) and (part.name == name or job.piece(name) is none) { continue }
    sources.push_unique(job.piece(name) else fail Rejection.unknown_piece)
  }

  if late_part is some(piece) { sources.push(piece) }
  if sources.is_empty() { fail Rejection.unknown_piece }
  var alloys = sources.map(source => source.alloy)
  if figures.solder is some(solder) { alloys.push(solder.alloy) }
  if not can_blend(alloys, figures.alloy) { fail Rejection.wrong_alloy }
  sources
}

fn can_blend(alloys: [Alloy], blend: Alloy) -> Bool {
  alloys.any(alloy => alloy <= blend) and alloys.any(alloy => alloy >= blend)
}

pub fn weight_in(sources: [Piece], figures: Figures) -> Int {
  sources.sum(source => source.weight) + figures.solder_weight()
}

// All that went into a weighing, in milligrams of metal and in micrograms of gold.
pub spec fn metal_used(sources: [Piece], figures: Figures) -> Int {
  sources.sum(source => source.weight) + (figures.solder?.weight else 0)
}

pub spec fn gold_used(sources: [Piece], figures: Figures) -> Int {
  sources.sum(source => source.gold)
    + if figures.solder is some(solder) { solder.weight * solder.alloy } else { 0 }
}

// What a piece on the scale has kept of its own metal, apart from the line's blend.
data Kept { weight: Int = 0, gold: Int = 0 }

// A join is one blend, and so is a single source. Otherwise a piece shares only what it has shed.
fn kept_by(piece: Weighed, sources: [Piece], figures: Figures) -> Kept {
  claim 0 <= result.weight <= piece.weight

  // The claims on shares rest on this: a new piece keeps nothing, and nor does any in a join.
  claim if result != (Kept {}) {
    figures.from.is_empty()
      and figures.solder is none
      and sources.any(source => source.name == piece.name)
  }

  if figures.is_join() or sources.size == 1 { return Kept {} }
  was = sources.first_where(source => source.name == piece.name) else return Kept {}
  weight = min(piece.weight, was.weight)
  Kept { weight, gold: Int(i128(weight) * was.gold / was.weight) }
}

spec fn is_all_kept(sources: [Piece], figures: Figures) -> Bool {
  metal_kept(sources, figures) == metal_used(sources, figures)
    and gold_kept(sources, figures) == gold_used(sources, figures)
}

spec fn metal_kept(sources: [Piece], figures: Figures) -> Int {
  figures.pieces.sum(piece => kept_by(piece, sources, figures).weight)
}

spec fn gold_kept(sources: [Piece], figures: Figures) -> Int {
  figures.pieces.sum(piece => kept_by(piece, sources, figures).gold)
}

// A line's blend is what the pieces on the scale didn't keep, or if that's nothing, all that went
// in.
spec fn blend_weight(sources: [Piece], figures: Figures) -> Int {
  metal_used(sources, figures)
    - if is_all_kept(sources, figures) { 0 } else { metal_kept(sources, figures) }
}

spec fn blend_gold(sources: [Piece], figures: Figures) -> Int {
  gold_used(sources, figures)
    - if is_all_kept(sources, figures) { 0 } else { gold_kept(sources, figures) }
}

// Whether `gold` is the share that `weight` has of the line's blend, rounded down.
pub spec fn is_share(gold: Int, weight: Int, sources: [Piece], figures: Figures) -> Bool {
  whole = blend_weight(sources, figures)
  gold * whole <= weight * blend_gold(sources, figures) < (gold + 1) * whole
}

// A `?` piece, whose weight has been worked out from the others'. A late part is made as one too.
pub data Unweighed { name: Label, weight: Weight, tolerance: Size, stretch: StretchSoFar }

// The piece that it is, as a product of the weighing that it was left out of.
pub fn Unweighed.cut_from(self, sources: [Piece], figures: Figures, weighing: WeighingId) -> Piece {
  claim result.name == @name and result.weight == @weight and result.tolerance == @tolerance
  claim result.place == :unweighed(@stretch) and result.weighing == weighing
  claim is_share(result.gold, @weight, sources, figures)

  Piece {
    name: @name,
    alloy: figures.alloy,
    weight: @weight,
    gold: Gold(Blend.of(sources, figures).gold_in(@weight)),
    place: :unweighed(@stretch),
    weighing,
    tolerance: @tolerance,
  }
}

// What comes out is as rich as what went in, whatever alloy the line states.
pub fn rework(
  take sources: List<Piece>,
  point: Point,
  figures: Figures,
  unweighed: Unweighed?,
  weighing: WeighingId,
  scale: Tolerance,
) -> Entry {
  // Solder is all that's issued here.
  claim result.issued
    == if figures.solder is some(solder) { solder.weight * solder.alloy } else { 0 }

  // A piece on the scale is at a bench exactly when it's being weighed in there.
  claim every piece in result.products {
    piece.place is :unweighed(_) or every visit: Visit {
      (piece.place == :at_bench(visit)) == (point == :entering(visit))
    }
  }

  // The next stretch gets this scale's whole tolerance for each piece that was on it.
  claim every piece in result.products { piece.place is :unweighed(_) or piece.tolerance == scale }

  // The products are the pieces on the line, with their weights, and then the `?` piece.
  claim result.sources == old sources
  claim result.products.size == figures.pieces.size + if unweighed is none { 0 } else { 1 }
  claim every i, weighed in figures.pieces {
    is_as_weighed(result.products[i], weighed, figures.alloy, weighing)
      and result.products[i].place is not :unweighed(_)
  }

  claim if unweighed is some(piece) {
    result.products.last() == piece.cut_from(result.sources, figures, weighing)
  }

  // Each piece, and the scrap, has its share of the gold.
  claim every i, weighed in figures.pieces {
    has_its_share(result.products[i].gold, weighed, result.sources, figures)
  }

  claim is_share(result.scrap, figures.scrap else 0, result.sources, figures)

  // **Own gold.** Unless the line says that metal was joined, no piece gives gold to another just
  // by sharing the scale with it.
  claim every i, weighed in figures.pieces {
    has_its_own_gold(result.products[i].gold, weighed, result.sources, figures)
  }

  // **Loss.** What's recorded is the missing metal's share, and under a microgram more for each
  // figure that was rounded.
  claim is_loss_of(
    result,
    figures,
    metal_used(result.sources, figures)
      - figures.pieces.sum(piece => piece.weight)
      - (figures.scrap else 0)
      - (unweighed?.weight else 0),
  )

  blend = Blend.of(sources, figures)
  var products = figures.pieces.map(piece => Piece {
    name: piece.name,
    alloy: figures.alloy,
    weight: piece.weight,
    gold: Gold(blend.gold_of(piece, sources, figures)),
    place: place_after(point),
    weighing,
    tolerance: scale,
  })

  if unweighed is some(piece) { products.push(piece.cut_from(sources, figures, weighing)) }

  scrap = blend.gold_in(figures.scrap_weight())
  entry = Entry(sources, products, issued: figures.solder_gold(), scrap)
  proof loss_is_whats_missing(entry, figures, unweighed?.weight else 0)
  entry
}

// Whether `gold` is what the piece kept, and the share of the blend for the rest of its weight.
spec fn has_its_share(gold: Int, piece: Weighed, sources: [Piece], figures: Figures) -> Bool {
  kept = kept_by(piece, sources, figures)
  is_share(gold - kept.gold, piece.weight - kept.weight, sources, figures)
}

// With no `from` and no solder, a piece is as rich as it was, rounded down. If it has grown, it has
// at least the gold that it had.
spec fn has_its_own_gold(gold: Int, piece: Weighed, sources: [Piece], figures: Figures) -> Bool {
  if not figures.from.is_empty() or figures.solder is not none { return true }
  was = sources.first_where(source => source.name == piece.name) else return true
  if piece.weight > was.weight { return gold >= was.gold }
  gold * was.weight <= piece.weight * was.gold < (gold + 1) * was.weight
}

// Whether the entry's loss is the gold in this many milligrams of the blend, but for rounding.
pub spec fn is_loss_of(entry: Entry, figures: Figures, missing: Int) -> Bool {
  whole = blend_weight(entry.sources, figures)
  rounding = entry.loss * whole - missing * blend_gold(entry.sources, figures)
  0 <= rounding < (entry.products.size + 1) * whole
}

proof fn loss_is_whats_missing(entry: Entry, figures: Figures, unweighed: Int) {
  spec count = figures.pieces.size

  require entry.sources.sum(piece => piece.gold) + entry.issued == gold_used(entry.sources, figures)
  require blend_weight(entry.sources, figures) > 0
  require if unweighed == 0 {
    entry.products.size == count
  } else {
    entry.products.size == count + 1
      and is_share(entry.products[count].gold, unweighed, entry.sources, figures)
  }

  require every i, weighed in figures.pieces {
    has_its_share(entry.products[i].gold, weighed, entry.sources, figures)
  }

  require is_share(entry.scrap, figures.scrap else 0, entry.sources, figures)

  claim is_loss_of(
    entry,
    figures,
    metal_used(entry.sources, figures)
      - figures.pieces.sum(piece => piece.weight)
      - (figures.scrap else 0)
      - unweighed,
  )

  shares_add_up(entry.products[..count], figures.pieces, entry.sources, figures)
}

proof fn shares_add_up(products: [Piece], pieces: [Weighed], sources: [Piece], figures: Figures) {
  spec whole = blend_weight(sources, figures)
  spec weight =
    pieces.sum(piece => piece.weight) - pieces.sum(piece => kept_by(piece, sources, figures).weight)
  spec gold =
    products.sum(piece => piece.gold) - pieces.sum(piece => kept_by(piece, sources, figures).gold)

  require products.size == pieces.size
  require every i, piece in pieces { has_its_share(products[i].gold, piece, sources, figures) }

  claim 0 <= weight * blend_gold(sources, figures) - gold * whole <= pieces.size * whole

  last = pieces.size - 1
  if last >= 0 {
    shares_add_up(products[..last], pieces[..last], sources, figures)
  }
}

fn place_after(point: Point) -> Place {
  match point {
    :entering(visit) => :at_bench(visit)
    :issue | :leaving(_) | :check | :departure(_) => :idle
  }
}

data Blend { weight: Int, gold: Int } where weight > 0 and gold >= 0

fn Blend.of(sources: [Piece], figures: Figures) -> Blend {
  claim result.weight == blend_weight(sources, figures)
  claim result.gold == blend_gold(sources, figures)

  weight = weight_in(sources, figures)
  gold = book.gold_in(sources) + figures.solder_gold()
  kept = figures.pieces.map(piece => kept_by(piece, sources, figures))
  shed_weight = weight - kept.sum(part => part.weight)
  shed_gold = gold - kept.sum(part => part.gold)

  // With nothing shed, the blend is only needed to value a gain.
  if shed_weight == 0 and shed_gold == 0 { return Blend { weight, gold } }
  Blend { weight: shed_weight, gold: shed_gold }
}

fn Blend.gold_of(self, piece: Weighed, sources: [Piece], figures: Figures) -> Int {
  claim if @weight == blend_weight(sources, figures) and @gold == blend_gold(sources, figures) {
    has_its_share(result, piece, sources, figures)
      and has_its_own_gold(result, piece, sources, figures)
  }

  kept = kept_by(piece, sources, figures)
  kept.gold + @gold_in(piece.weight - kept.weight)
}

// Rounds down, so that rounding never makes gold. The fractions of a microgram are recorded as
// loss.
fn Blend.gold_in(self, weight: Int) -> Int {
  require weight >= 0
  claim result * @weight <= weight * @gold < (result + 1) * @weight

  // With a single alloy there's nothing to round.
  claim every alloy: Alloy {
    if @gold == @weight * alloy { result == weight * alloy }
  }

  Int(i128(weight) * @gold / @weight)
}
