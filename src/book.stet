// One job's gold. Only an Entry that balances can change it, or pieces that leave or come back.
import server/store
import ./rejection { Rejection }
import ./units { Alloy, Gold, Label, Name, WeighingId, Weight }

pub const max_pieces = 1_000

// One operation at one bench.
pub data Visit { bench: Name, operation: Name }

// A visit, and how many milligrams of metal have been allowed its loss.
pub data Work { visit: Visit, weight: Size }

// A stretch that can't be judged yet, because some of its metal hasn't reached a scale.
pub data StretchSoFar {
  since: WeighingId,
  allowance: Size,        // for its work so far, in milligrams. It counts up to the piece's weight.
  work: List<Work> = [],  // the visits that `allowance` is for
}

pub type Place = idle | at_bench(Visit) | unweighed(StretchSoFar)

// A piece of metal, as of its latest weighing.
pub data Piece {
  name: Label,  // Only a late part goes by a number.
  alloy: Alloy,
  weight: Weight,
  gold: Gold,
  place: Place,
  weighing: WeighingId,
  tolerance: Size,  // how far `weight` may be from the truth, in milligrams
}

// The visits that it's known to have made since it was last on a scale.
pub fn Piece.visits(self) -> List<Visit> {
  match @place {
    :idle => []
    :at_bench(visit) => [visit]
    :unweighed(stretch) => stretch.work.map(work => work.visit)
  }
}

// How much of it is known to have made this visit since then. A `?` piece may be a join of metal
// that did and metal that didn't.
pub fn Piece.weight_through(self, visit: Visit) -> Size {
  match @place {
    :idle => 0
    :at_bench(here) => if here == visit { @weight } else { 0 }
    :unweighed(stretch) =>
      min(@weight, stretch.work.first_where(work => work.visit == visit)?.weight else 0)
  }
}

// What one weighing does to a job. It replaces the `sources` with the `products`, and adds to the
// totals, which are in micrograms of pure gold. A gain is a negative loss.
pub type Entry {
  pub readonly sources: List<Piece>,
  pub readonly products: List<Piece>,
  pub readonly issued: Int,
  pub readonly scrap: Int,
  pub readonly loss: Int,
}
  claim @sources.sum(piece => piece.gold) + @issued
    == @products.sum(piece => piece.gold) + @scrap + @loss

pub Entry is store.Row

// Whatever went in and didn't come out is the loss.
pub fn Entry.new(
  take sources: List<Piece>,
  take products: List<Piece>,
  issued: Int,
  scrap: Int,
) -> Entry {
  loss = gold_in(sources) + issued - gold_in(products) - scrap
  Entry { sources, products, issued, scrap, loss }
}

// The entry that undoes this one.
pub fn Entry.reversed(self) -> Entry {
  claim result.sources == @products and result.products == @sources
  claim result.issued == -@issued and result.scrap == -@scrap and result.loss == -@loss

  Entry { sources: @products, products: @sources, issued: -@issued, scrap: -@scrap, loss: -@loss }
}

pub fn Entry.source_weighings(self) -> List<WeighingId> { weighings_of(@sources) }

// The weighings that the pieces come from, each once.
pub fn weighings_of(pieces: [Piece]) -> List<WeighingId> {
  claim every id: WeighingId { result.has(id) == pieces.any(piece => piece.weighing == id) }

  Set.of(pieces.map(piece => piece.weighing)).keys()
}

pub fn gold_in(pieces: [Piece]) -> Int { pieces.sum(piece => piece.gold) }

// Where pieces go when they leave a job: they're delivered to the one, or returned to the other.
pub type Destination = customer | store

pub type Book {
  pub readonly pieces: List<Piece> = [],  // those that it still holds
  pub readonly issued: Int = 0,
  pub readonly scrap: Int = 0,
  pub readonly loss: Int = 0,
  pub readonly delivered: Int = 0,
  pub readonly returned: Int = 0,
  pub readonly is_closed: Bool = false,
}
  // **Conservation.** Gold issued equals gold held, delivered, returned, in scrap and in recorded
  // loss.
  claim @issued == @pieces.sum(piece => piece.gold) + @delivered + @returned + @scrap + @loss

  // **Closed.** A closed job holds no piece.
  claim if @is_closed { @pieces.is_empty() }

pub Book is store.Row

pub fn Book.new() -> Book { Book {} }

pub fn Book.piece(self, name: Label) -> Piece? {
  claim (result is none) == every piece in @pieces { piece.name != name }
  claim if result is some(piece) { piece.name == name and @pieces.has(piece) }

  @pieces.first_where(piece => piece.name == name)
}

pub fn Book.has_all(self, pieces: [Piece]) -> Bool { pieces.all(piece => @pieces.has(piece)) }

pub fn Book.set_closed(edit self, is_closed: Bool) {
  claim fails == (is_closed and not (old @pieces).is_empty())
  claim if succeeds { @is_closed == is_closed and @has_the_gold_of(old self) }

  if is_closed and not @pieces.is_empty() { fail Rejection.not_empty }
  @is_closed = is_closed
}

// Whether the two have the same pieces and the same totals.
pub spec fn Book.has_the_gold_of(self, other: Book) -> Bool {
  @pieces == other.pieces
    and @issued == other.issued
    and @delivered == other.delivered
    and @returned == other.returned
    and @scrap == other.scrap
    and @loss == other.loss
}

// Returns the book after the entry.
pub fn Book.post(self, entry: Entry) -> Book {
  claim if succeeds { not @is_closed and not result.is_closed }
  claim if succeeds {
    result.issued == @issued + entry.issued
      and result.scrap == @scrap + entry.scrap
      and result.loss == @loss + entry.loss
      and result.delivered == @delivered
      and result.returned == @returned
  }

  // The sources go, the products come, and every other piece stays as it was.
  claim if succeeds {
    is_permutation(result.pieces + entry.sources, @pieces + entry.products)
  }

  claim if succeeds {
    every source in entry.sources { @pieces.has(source) }
  }

  claim if succeeds {
    every product in entry.products { result.pieces.has(product) }
  }

  // A name means one piece.
  claim if succeeds {
    every j in 0..result.pieces.size {
      every i in 0..j { result.pieces[i].name != result.pieces[j].name }
    }
  }

  if @is_closed { fail Rejection.closed }
  var pieces = without(@pieces, entry.sources)
  pieces.extend(entry.products)

  // Pieces that were brought back may have put the job over its quota already.
  if pieces.size > max(max_pieces, @pieces.size) { fail Rejection.full }
  if Set.of(pieces.map(piece => piece.name)).size < pieces.size { fail Rejection.piece_exists }
  Book {
    ..self,
    pieces,
    issued: @issued + entry.issued,
    scrap: @scrap + entry.scrap,
    loss: @loss + entry.loss,
  }
}

// Returns the book after these pieces have left it, with their gold.
pub fn Book.send_out(self, gone: [Piece], destination: Destination) -> Book {
  claim if succeeds { result.is_after_sending(self, gone, destination) }

  pieces = without(@pieces, gone)
  match destination {
    :customer => Book { ..self, pieces, delivered: @delivered + gold_in(gone) }
    :store => Book { ..self, pieces, returned: @returned + gold_in(gone) }
  }
}

// Undoes `send_out`. It leaves the quota to the caller, who may be about to send them out again.
pub fn Book.bring_back(self, gone: [Piece], destination: Destination) -> Book {
  claim if succeeds { @is_after_sending(result, gone, destination) }

  if @is_closed { fail Rejection.closed }
  if gone.any(piece => @piece(piece.name) is not none) { fail Rejection.piece_exists }
  pieces = @pieces + gone
  match destination {
    :customer => Book { ..self, pieces, delivered: @delivered - gold_in(gone) }
    :store => Book { ..self, pieces, returned: @returned - gold_in(gone) }
  }
}

// Whether just these pieces have left since `before`, and all their gold went to this destination.
pub spec fn Book.is_after_sending(
  self,
  before: Book,
  gone: [Piece],
  destination: Destination,
) -> Bool {
  gold = gone.sum(piece => piece.gold)
  is_permutation(@pieces + gone, before.pieces)
    and @delivered == before.delivered + (if destination is :customer { gold } else { 0 })
    and @returned == before.returned + (if destination is :store { gold } else { 0 })
    and @issued == before.issued
    and @scrap == before.scrap
    and @loss == before.loss
    and @is_closed == before.is_closed
}

fn without(pieces: [Piece], gone: [Piece]) -> List<Piece> {
  claim if succeeds { is_permutation(result + gone, pieces) }

  var left = copy pieces
  for done, piece in gone {
    invariant is_permutation(left + gone[..done], pieces)

    _ = left.remove(left.find(piece) else fail Rejection.moved_on)
  }

  left
}
