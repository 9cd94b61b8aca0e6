// A reading that was accepted, and what came of it.
import server/store
import ./book { Book, Destination, Entry, Piece, Visit }
import ./readings { Figures, Reading }
import ./stretches { Finding }
import ./units { Label, Name, WeighingId }

// One that's voided or replaced stays in its job's history, but counts for nothing.
pub type Status =
  | standing
  | to_repeat
  | to_finish  // Its `?` piece has yet to be weighed.
  | voided
  | replaced
  | reopened  // A later weighing has its late part, and so ends its stretch.

pub data Weighing {
  scale: Name,
  time: Moment,
  reading: Reading,
  replaces: WeighingId?,  // the weighing that this one repeats
  entry: Entry,
  finding: Finding?,  // This is none if no stretch ends here: for an issue, or a line with a `?`.
  status: Status = :standing,
  late_part: Piece? = none,  // what an earlier weighing had missed, which is among the sources
}

// Saved books have this field under an older name.
pub Weighing is store.Row { late_part as "turned_up" }

// Whether its entry is in the job's book.
pub fn Weighing.counts(self) -> Bool { @stands() or @status is :reopened }

// Whether its finding counts too.
pub fn Weighing.stands(self) -> Bool { @status is :standing | :to_repeat | :to_finish }

// What it does to its job's book. Its late part comes out of the recorded loss, and is never
// among the book's pieces, where its name may have been taken.
pub fn Weighing.booked(self) -> Entry {
  claim result.products == @entry.products
  claim result.issued == @entry.issued and result.scrap == @entry.scrap
  claim every piece: Piece {
    result.sources.has(piece) == (@entry.sources.has(piece) and piece != @late_part)
  }

  sources = @entry.sources.filter(piece => piece != @late_part)
  Entry(sources, @entry.products, @entry.issued, @entry.scrap)
}

// Returns its job's book with this weighing in it.
pub fn Weighing.added_to(self, job: Book) -> Book {
  // The pieces of a delivery or a return leave, whatever its verdict. No others do.
  claim if succeeds {
    job.post(@booked()) returns posted
      and if @reading.point is :departure(destination) {
        result.is_after_sending(posted, @entry.products, destination)
      } else {
        result == posted
      }
  }

  posted = job.post(@booked())
  :departure(destination) = @reading.point else return posted
  posted.send_out(@entry.products, destination)
}

// Returns its job's book without it.
pub fn Weighing.taken_out_of(self, job: Book) -> Book {
  undoing = @booked().reversed()
  :departure(destination) = @reading.point else return job.post(undoing)
  job.bring_back(@entry.products, destination).post(undoing)
}

// The gold that it takes out of its job to this destination.
pub fn Weighing.gold_sent(self, destination: Destination) -> Int {
  if @reading.point == :departure(destination) { book.gold_in(@entry.products) } else { 0 }
}

// What it adds to its job's recorded loss.
pub fn Weighing.net_loss(self) -> Int { @entry.loss - (@late_part?.gold else 0) }

pub fn Weighing.is_flagged(self) -> Bool {
  @finding is some(finding) and finding.verdict is not :explained
}

// Whether some of its metal is known to have missed a weighing: an earlier one, or this one.
pub fn Weighing.shows_gap(self) -> Bool {
  @finding?.stretch is some(:gap) or @reading.figures.unweighed is not none or @status is :reopened
}

// The visit that this weighing's loss is pinned on, if there is one.
pub fn Weighing.pinned_visit(self) -> Visit? {
  claim every visit: Visit {
    (result == visit) == (@finding?.stretch == some(:bench(visit)))
  }

  if @finding is some(finding) and finding.stretch is :bench(visit) { visit } else { none }
}

// A flag may be a slip at the scale, until a second weighing confirms it.
pub fn Weighing.is_doubted(self) -> Bool { @is_flagged() and @replaces is none }

pub fn Weighing.is_departure(self) -> Bool { @reading.point is :departure(_) }
