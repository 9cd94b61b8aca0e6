// Follows metal through a weighing: which pieces went in, and how much gold came out.
import ./book { Book, Entry, OpenStretch, Piece, Place, Visit }
import ./readings { Figures, Point, Weighed }
import ./rejection { Rejection }
import ./units { Alloy, Gold, Name, Tolerance, WeighingId, Weight }

// New metal has the gold that its alloy says.
pub fn issue(figures: Figures, weighing: WeighingId, scale: Tolerance) -> Entry {
  claim result.issued == figures.pieces.sum(piece => piece.weight * figures.alloy)
  claim result.loss == 0 and result.scrap == 0
  claim every piece in result.products { piece.place is :idle and piece.tolerance == scale }
  claim result.sources.is_empty() and result.products.size == figures.pieces.size
  claim every i, weighed in figures.pieces {
    is_as_weighed(result.products[i], weighed, figures.alloy, weighing)
      and result.products[i].gold == weighed.weight * figures.alloy
  }

  products = figures.pieces.map(piece => Piece {
    name: piece.name,
    alloy: figures.alloy,
    weight: piece.weight,
    gold: piece.weight * figures.alloy,
    place: :idle,
    weighing,
    tolerance: scale,
  })

  Entry([], products, issued: book.gold_in(products), scrap: 0)
}

spec fn is_as_weighed(piece: Piece, weighed: Weighed, alloy: Alloy, weighing: WeighingId) -> Bool {
  piece.name == weighed.name
    and piece.weight == weighed.weight
    and piece.alloy == alloy
    and piece.weighing == weighing
}

// Whether a line names this piece, with a weight, with a `?` or in `from`.
pub spec fn is_named(figures: Figures, name: Name) -> Bool {
  figures.pieces.any(piece => piece.name == name) or figures.rest == name or figures.from.has(name)
}

// Returns the pieces that went into a weighing. They're those on the line that the job already
// has, and those that it lists in `from`. Any other piece on the line was made out of them.
//
// What has `turned_up` isn't in the book. In `from`, it goes by its own name and by any that the
// book doesn't have.
pub fn find_sources(job: Book, figures: Figures, turned_up: Piece?) -> List<Piece> {
  claim if succeeds {
    every source in result {
      source == turned_up or (job.pieces.has(source) and is_named(figures, source.name))
    }
  }

  // None is left out, and without a late part all of those in `from` exist.
  claim if succeeds {
    every name: Name {
      if is_named(figures, name) and turned_up?.name != name and job.piece(name) is some(piece) {
        result.has(piece)
      }
    }
  }

  claim if succeeds and turned_up is some(piece) { result.has(piece) }
  claim if succeeds {
    not result.is_empty()
      and if turned_up is none { figures.from.all(name => job.piece(name) is not none) }
  }

  var sources = figures.piece_names().filter_map(name => job.piece(name))
  if sources.any(kept => kept.alloy != figures.alloy) { fail Rejection.wrong_alloy }
  for done, name in figures.from {
    invariant every source in sources { job.pieces.has(source) and is_named(figures, source.name) }
    invariant every named in figures.piece_names() {
      if job.piece(named) is some(piece) { sources.has(piece) }
    }

    invariant every named in figures.from[..done] {
      if job.piece(named) is some(piece) {
        turned_up?.name == named or sources.has(piece)
      } else {
        turned_up is not none
      }
    }

    if turned_up is some(late) and (late.name == name or job.piece(name) is none) { continue }
    sources.push_unique(job.piece(name) else fail Rejection.unknown_piece)
  }

  if turned_up is some(piece) { sources.push(piece) }
  if sources.is_empty() { fail Rejection.unknown_piece }
  var alloys = sources.map(source => source.alloy)
  if figures.solder is some(solder) { alloys.push(solder.alloy) }
  if not can_blend(alloys, figures.alloy) { fail Rejection.wrong_alloy }
  sources
}

fn can_blend(alloys: [Alloy], blend: Alloy) -> Bool {
  alloys.any(alloy => alloy <= blend) and alloys.any(alloy => alloy >= blend)
}

pub fn weight_in(sources: [Piece], figures: Figures) -> Int {
  sources.sum(source => source.weight) + figures.solder_weight()
}

// All that went into a weighing, in milligrams of metal and in micrograms of gold.
pub spec fn metal_used(sources: [Piece], figures: Figures) -> Int {
  sources.sum(source => source.weight) + (figures.solder?.weight else 0)
}

pub spec fn gold_used(sources: [Piece], figures: Figures) -> Int {
  sources.sum(source => source.gold)
    + if figures.solder is some(solder) { solder.weight * solder.alloy } else { 0 }
}

// Whether `gold` is the share that `weight` has of all that went in, rounded down.
pub spec fn is_share(gold: Int, weight: Int, sources: [Piece], figures: Figures) -> Bool {
  whole = metal_used(sources, figures)
  gold * whole <= weight * gold_used(sources, figures) < (gold + 1) * whole
}

// A piece that isn't on the scale, whose weight has been worked out from the others'.
pub data Rest { name: Name, weight: Weight, tolerance: Size, stretch: OpenStretch }

// The piece that it is, as a product of the weighing that it was left out of.
pub fn Rest.cut_from(self, sources: [Piece], figures: Figures, weighing: WeighingId) -> Piece {
  claim result.name == @name and result.weight == @weight and result.tolerance == @tolerance
  claim result.place == :unweighed(@stretch) and result.weighing == weighing
  claim is_share(result.gold, @weight, sources, figures)

  Piece {
    name: @name,
    alloy: figures.alloy,
    weight: @weight,
    gold: Gold(Blend.of(sources, figures).gold_in(@weight)),
    place: :unweighed(@stretch),
    weighing,
    tolerance: @tolerance,
  }
}

// What comes out is as rich as what went in, whatever alloy the line states.
pub fn rework(
  take sources: List<Piece>,
  point: Point,
  figures: Figures,
  rest: Rest?,
  weighing: WeighingId,
  scale: Tolerance,
) -> Entry {
  // Solder is all that's issued here.
  claim result.issued
    == if figures.solder is some(solder) { solder.weight * solder.alloy } else { 0 }

  // A piece on the scale is at a bench exactly when it's being weighed in there.
  claim every piece in result.products {
    piece.place is :unweighed(_) or every visit: Visit {
      (piece.place == :at_bench(visit)) == (point == :entering(visit))
    }
  }

  // The next stretch gets this scale's whole tolerance for each piece that was on it.
  claim every piece in result.products { piece.place is :unweighed(_) or piece.tolerance == scale }

  // The products are the pieces on the line, with their weights, and then the `?` piece.
  claim result.sources == old sources
  claim result.products.size == figures.pieces.size + if rest is none { 0 } else { 1 }
  claim every i, weighed in figures.pieces {
    is_as_weighed(result.products[i], weighed, figures.alloy, weighing)
      and result.products[i].place is not :unweighed(_)
  }

  claim if rest is some(piece) {
    result.products.last() == piece.cut_from(result.sources, figures, weighing)
  }

  // Each piece, and the scrap, has its share of the gold.
  claim every piece in result.products {
    is_share(piece.gold, piece.weight, result.sources, figures)
  }

  claim is_share(result.scrap, figures.scrap else 0, result.sources, figures)

  // **Own gold.** Unless the line says that metal was joined, no piece gives gold to another just
  // by sharing the scale with it.
  claim if figures.from.is_empty() and figures.solder is none {
    every i, weighed in figures.pieces {
      if result.sources.first_where(source => source.name == weighed.name) is some(source) {
        has_its_own_gold(result.products[i], source)
      }
    }
  }

  // **Loss.** What's recorded is the missing metal's share, and under a microgram more for each
  // figure that was rounded.
  claim is_loss_of(
    result,
    figures,
    metal_used(result.sources, figures)
      - figures.pieces.sum(piece => piece.weight)
      - (figures.scrap else 0)
      - (rest?.weight else 0),
  )

  blend = Blend.of(sources, figures)
  var products = figures.pieces.map(piece => Piece {
    name: piece.name,
    alloy: figures.alloy,
    weight: piece.weight,
    gold: Gold(blend.gold_in(piece.weight)),
    place: place_after(point),
    weighing,
    tolerance: scale,
  })

  if rest is some(piece) { products.push(piece.cut_from(sources, figures, weighing)) }

  scrap = blend.gold_in(figures.scrap_weight())
  entry = Entry(sources, products, issued: figures.solder_gold(), scrap)
  prove entry.products.sum(piece => piece.weight)
    == figures.pieces.sum(piece => piece.weight) + (rest?.weight else 0)
  proof loss_is_whats_missing(entry, figures)
  entry
}

// Whether it's as rich as it was, rounded down, or if it has grown, has at least the gold it had.
spec fn has_its_own_gold(piece: Piece, was: Piece) -> Bool {
  if piece.weight > was.weight { return piece.gold >= was.gold }
  piece.gold * was.weight <= piece.weight * was.gold < (piece.gold + 1) * was.weight
}

// Whether the entry's loss is the gold in this many milligrams of what went in, but for rounding.
pub spec fn is_loss_of(entry: Entry, figures: Figures, missing: Int) -> Bool {
  whole = metal_used(entry.sources, figures)
  rounding = entry.loss * whole - missing * gold_used(entry.sources, figures)
  0 <= rounding < (entry.products.size + 1) * whole
}

proof fn loss_is_whats_missing(entry: Entry, figures: Figures) {
  require entry.sources.sum(piece => piece.gold) + entry.issued == gold_used(entry.sources, figures)
  require every piece in entry.products {
    is_share(piece.gold, piece.weight, entry.sources, figures)
  }

  require is_share(entry.scrap, figures.scrap else 0, entry.sources, figures)

  claim is_loss_of(
    entry,
    figures,
    metal_used(entry.sources, figures)
      - entry.products.sum(piece => piece.weight)
      - (figures.scrap else 0),
  )

  shares_add_up(
    entry.products,
    metal_used(entry.sources, figures),
    gold_used(entry.sources, figures),
  )
}

proof fn shares_add_up(pieces: [Piece], weight: Int, gold: Int) {
  require every piece in pieces {
    piece.gold * weight <= piece.weight * gold < (piece.gold + 1) * weight
  }

  claim 0
    <= pieces.sum(piece => piece.weight) * gold - pieces.sum(piece => piece.gold) * weight
    <= pieces.size * weight

  if not pieces.is_empty() { shares_add_up(pieces[..pieces.size - 1], weight, gold) }
}

fn place_after(point: Point) -> Place {
  match point {
    :entering(visit) => :at_bench(visit)
    :issue | :leaving(_) | :check => :idle
  }
}

data Blend { weight: Int, gold: Int } where weight > 0 and gold >= 0

fn Blend.of(sources: [Piece], figures: Figures) -> Blend {
  claim result.weight == metal_used(sources, figures) and result.gold == gold_used(sources, figures)

  Blend { weight: weight_in(sources, figures), gold: book.gold_in(sources) + figures.solder_gold() }
}

// Rounds down, so that rounding never makes gold. The fractions of a microgram are recorded as
// loss.
fn Blend.gold_in(self, weight: Int) -> Int {
  require weight >= 0
  claim result * @weight <= weight * @gold < (result + 1) * @weight

  // With a single alloy there's nothing to round.
  claim every alloy: Alloy {
    if @gold == @weight * alloy { result == weight * alloy }
  }

  Int(i128(weight) * @gold / @weight)
}
