// What a scale says on one line, and what that does to a job's gold.
import ./book { Entry, Piece }
import ./units { Alloy, Name, Weight }

pub data Weighed { name: Name, weight: Weight }

// Everything on a line is one metal.
pub data Figures { alloy: Alloy, pieces: List<Weighed> = [] }

// A scale gives each reading a `ticket` of its own, so that it can safely send one again.
pub data Reading { ticket: Name, job: Name, figures: Figures }

// New metal has the gold that its alloy says.
pub fn issue(figures: Figures) -> Entry {
  claim result.issued == figures.pieces.sum(piece => piece.weight * figures.alloy)
  claim result.loss == 0 and result.scrap == 0

  products = figures.pieces.map(piece => Piece {
    name: piece.name,
    alloy: figures.alloy,
    weight: piece.weight,
    gold: piece.weight * figures.alloy,
  })

  Entry([], products, issued: book.gold_in(products), scrap: 0)
}
