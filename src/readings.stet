// What a scale says on one line.
import server/store
import ./book { Destination, Visit }
import ./units { Alloy, Label, Name, Weight }

// Where a weighing is made. A check is made away from the benches, as at the safe. A departure
// is a check after which the pieces leave the job.
pub type Point = issue | entering(Visit) | leaving(Visit) | check | departure(Destination)

pub data Weighed { name: Name, weight: Weight }

pub data Solder { weight: Weight, alloy: Alloy }

// The pieces and the scrap on a line are one metal.
pub data Figures {
  alloy: Alloy,
  pieces: List<Weighed> = [],
  unweighed: Name? = none,  // the `?` piece, which has all the metal that isn't on the scale
  from: List<Label> = [],   // the pieces that went into these
  scrap: Weight? = none,
  solder: Solder? = none,
}

// Saved books have this field under an older name.
pub Figures is store.Row { unweighed as "rest" }

// A scale gives each reading a `ticket` of its own, so that it can safely send one again.
pub data Reading { ticket: Name, job: Name, point: Point, figures: Figures }
  where point is not :departure(_) or figures.has_only_pieces()

pub fn Figures.piece_names(self) -> List<Name> {
  claim every name: Name {
    result.has(name) == (@pieces.any(piece => piece.name == name) or @unweighed == name)
  }

  var names = @pieces.map(piece => piece.name)
  if @unweighed is some(name) { names.push(name) }
  names
}

pub fn Figures.has_piece(self, label: Label) -> Bool { @piece_names().any(name => name == label) }

pub fn Figures.has_only_pieces(self) -> Bool {
  @unweighed is none and @from.is_empty() and @scrap is none and @solder is none
}

pub fn Figures.weighs_the_same_pieces(self, other: Figures) -> Bool {
  claim if result {
    every name: Name {
      @pieces.any(piece => piece.name == name) == other.pieces.any(piece => piece.name == name)
    }
  }

  Set.of(@pieces.map(piece => piece.name)) == Set.of(other.pieces.map(piece => piece.name))
}

// Whether the line says that metal went into its pieces.
pub fn Figures.is_join(self) -> Bool { not @from.is_empty() or @solder is not none }

// These amounts are 0 if the line has no such figure.
pub fn Figures.scrap_weight(self) -> Int { @scrap else 0 }
pub fn Figures.solder_weight(self) -> Int { @solder?.weight else 0 }

pub fn Figures.solder_gold(self) -> Int {
  if @solder is some(solder) { solder.weight * solder.alloy } else { 0 }
}

pub fn Figures.weight_out(self) -> Int { @pieces.sum(piece => piece.weight) + @scrap_weight() }

// How many weights the line has.
pub fn Figures.count(self) -> Int {
  @pieces.size + [@scrap is not none, @solder is not none].count(is_given => is_given)
}

pub fn Point.visit(self) -> Visit? {
  match self {
    :entering(visit) | :leaving(visit) => visit
    :issue | :check | :departure(_) => none
  }
}
