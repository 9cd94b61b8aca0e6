// Follows metal through a weighing: which pieces went in, and how much gold came out.
import ./book { Book, Entry, OpenStretch, Piece, Place, Visit }
import ./readings { Figures, Point }
import ./rejection { Rejection }
import ./units { Alloy, Gold, Name, Tolerance, WeighingId, Weight }

// New metal has the gold that its alloy says.
pub fn issue(figures: Figures, weighing: WeighingId, scale: Tolerance) -> Entry {
  claim result.issued == figures.pieces.sum(piece => piece.weight * figures.alloy)
  claim result.loss == 0 and result.scrap == 0
  claim every piece in result.products { piece.place is :idle and piece.tolerance == scale }

  products = figures.pieces.map(piece => Piece {
    name: piece.name,
    alloy: figures.alloy,
    weight: piece.weight,
    gold: piece.weight * figures.alloy,
    place: :idle,
    weighing,
    tolerance: scale,
  })

  Entry([], products, issued: book.gold_in(products), scrap: 0)
}

// Returns the pieces that went into a weighing. They're those on the line that the job already
// has, and those that it lists in `from`. Any other piece on the line was made out of them.
pub fn find_sources(job: Book, figures: Figures) -> List<Piece> {
  var sources = figures.piece_names().filter_map(name => job.piece(name))
  if sources.any(kept => kept.alloy != figures.alloy) { fail Rejection.wrong_alloy }
  for name in figures.from {
    sources.push_unique(job.piece(name) else fail Rejection.unknown_piece)
  }

  if sources.is_empty() { fail Rejection.unknown_piece }
  var alloys = sources.map(source => source.alloy)
  if figures.solder is some(solder) { alloys.push(solder.alloy) }
  if not can_blend(alloys, figures.alloy) { fail Rejection.wrong_alloy }
  sources
}

fn can_blend(alloys: [Alloy], blend: Alloy) -> Bool {
  alloys.any(alloy => alloy <= blend) and alloys.any(alloy => alloy >= blend)
}

pub fn weight_in(sources: [Piece], figures: Figures) -> Int {
  sources.sum(source => source.weight) + figures.solder_weight()
}

// A piece that isn't on the scale, whose weight has been worked out from the others'.
pub data Rest { name: Name, weight: Weight, tolerance: Size, stretch: OpenStretch }

// The piece that it is, as a product of the weighing that it was left out of.
pub fn Rest.cut_from(self, sources: [Piece], figures: Figures, weighing: WeighingId) -> Piece {
  Piece {
    name: @name,
    alloy: figures.alloy,
    weight: @weight,
    gold: Gold(Blend.of(sources, figures).gold_in(@weight)),
    place: :unweighed(@stretch),
    weighing,
    tolerance: @tolerance,
  }
}

// Takes a piece back out of the recorded loss.
pub fn recover(piece: Piece) -> Entry { Entry([], [piece], issued: 0, scrap: 0) }

// What comes out is as rich as what went in, whatever alloy the line states.
pub fn rework(
  take sources: List<Piece>,
  point: Point,
  figures: Figures,
  rest: Rest?,
  weighing: WeighingId,
  scale: Tolerance,
) -> Entry {
  // Solder is all that's issued here.
  claim result.issued
    == if figures.solder is some(solder) { solder.weight * solder.alloy } else { 0 }

  // A piece on the scale is at a bench exactly when it's being weighed in there.
  claim every piece in result.products {
    piece.place is :unweighed(_) or every visit: Visit {
      (piece.place == :at_bench(visit)) == (point == :entering(visit))
    }
  }

  // The next stretch gets this scale's whole tolerance for each piece that was on it.
  claim every piece in result.products { piece.place is :unweighed(_) or piece.tolerance == scale }

  blend = Blend.of(sources, figures)
  var products = figures.pieces.map(piece => Piece {
    name: piece.name,
    alloy: figures.alloy,
    weight: piece.weight,
    gold: Gold(blend.gold_in(piece.weight)),
    place: place_after(point),
    weighing,
    tolerance: scale,
  })

  if rest is some(piece) { products.push(piece.cut_from(sources, figures, weighing)) }

  Entry(
    sources,
    products,
    issued: figures.solder_gold(),
    scrap: blend.gold_in(figures.scrap_weight()),
  )
}

fn place_after(point: Point) -> Place {
  match point {
    :entering(visit) => :at_bench(visit)
    :issue | :leaving(_) | :check => :idle
  }
}

data Blend { weight: Int, gold: Int } where weight > 0 and gold >= 0

fn Blend.of(sources: [Piece], figures: Figures) -> Blend {
  Blend { weight: weight_in(sources, figures), gold: book.gold_in(sources) + figures.solder_gold() }
}

// Rounds down, so that rounding never makes gold. The fractions of a microgram are recorded as
// loss.
fn Blend.gold_in(self, weight: Int) -> Int {
  require weight >= 0
  claim result * @weight <= weight * @gold < (result + 1) * @weight

  // With a single alloy there's nothing to round.
  claim every alloy: Alloy {
    if @gold == @weight * alloy { result == weight * alloy }
  }

  Int(i128(weight) * @gold / @weight)
}
