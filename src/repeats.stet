// A flagged weighing may be made again, once, and the repeat then replaces it. A repeat has to
// weigh the same metal, so that it can't clear a loss that's really there.
import ./assessment
import ./book { Book, Piece }
import ./ledger
import ./readings { Figures, Reading }
import ./recording { Inherited }
import ./rejection { Rejection }
import ./state { State }
import ./units { Name, Tolerance, WeighingId }
import ./weighings { Weighing }

// Records a repeat of weighing `id`, and returns the reply.
pub fn record(
  edit state: State,
  scale: Name,
  ticket: Name,
  id: WeighingId,
  figures: Figures,
  time: Moment,
) -> Text {
  claim if succeeds { state.charges_fairly_since(old state) }
  claim if succeeds { state.keeps_history_since(old state) }
  claim if succeeds { recording.is_recorded(old state, state, scale, result) }
  claim if succeeds and recording.new_weighing(old state, state) is some(stored) {
    keeps_the_rules(stored, old state, ticket, id, figures)
  }

  first = state.weighing(id)
  if first.is_departure() and not figures.has_only_pieces() { fail Rejection.bad_arguments }
  reading = reading_again(first, ticket, figures)
  if recording.earlier_reply(state, scale, reading, replaces: id) is some(reply) { return reply }
  if state.is_closed(reading.job) { fail Rejection.closed }
  tolerance = state.tolerance(scale)
  if not can_be_repeated(first, state.book(reading.job)) { fail Rejection.not_to_repeat }

  ledger.undo(edit state, id, :replaced)
  again = recording.add_weighing(edit state, scale, reading, time, inherited_from(first, id))

  // This comes last, so that a repeat which can't be made at all is told why.
  if not is_the_same(state, first, again, tolerance) { fail Rejection.not_the_same }
  recording.receipt(state.weighing_count, again)
}

// Whether a weighing is doubted, its job is open, and its pieces are still as it left them. Those
// that have left the job always are.
pub fn can_be_repeated(weighing: Weighing, job: Book) -> Bool {
  weighing.stands()
    and weighing.is_doubted()
    and not job.is_closed
    and (weighing.is_departure() or job.has_all(weighing.entry.products))
}

// The reading that repeats a weighing with new figures. It has to account for all the same metal,
// or a repeat could hide a loss by leaving a piece out.
fn reading_again(first: Weighing, ticket: Name, take figures: Figures) -> Reading {
  // A delivery or a return has no `from`, so its repeat has to name all of its pieces.
  if first.is_departure() { return Reading { ..first.reading, ticket, figures } }

  var again = figures
  sources = first.entry.sources

  // The other names that the late part went by may be those of new pieces by now.
  again.from.retain(
    name => not first.reading.figures.from.has(name) or sources.any(piece => piece.name == name)
  )
  for source in sources {
    if not again.has_piece(source.name) { again.from.push_unique(source.name) }
  }

  if first.late_part is some(part) { again.from.push_unique(part.name) }
  Reading { ..first.reading, ticket, figures: again }
}

fn inherited_from(first: Weighing, id: WeighingId) -> Inherited {
  Inherited {
    replaces: id,
    // It's the same part, even if another piece has had that name since.
    late_part: first.late_part,
    // Heavy solder or a limit that has risen mustn't explain what's still missing.
    max_allowance: if first.finding is some(flag) and flag.verdict is :loss {
      flag.allowance
    } else {
      none
    },
  }
}

// A gain may be a piece or some solder that was forgotten, so its repeat is freer than a loss's.
// `scale` is the tolerance of the scale that sent the repeat.
fn is_the_same(state: State, first: Weighing, again: Weighing, scale: Tolerance) -> Bool {
  if again.entry.products.size < first.entry.products.size { return false }
  if first.is_departure()
      and not again.reading.figures.weighs_the_same_pieces(first.reading.figures) {
    return false
  }

  if first.finding?.verdict is not some(:loss) { return true }
  again.entry.sources.all(source => first.entry.sources.has(source))
    and again.reading.figures.solder_weight() >= first.reading.figures.solder_weight()
    and scale <= state.tolerance(first.scale)
}

// **Repeats.** Each is stored as it was sent, and no piece is left off its line.
pub spec fn keeps_the_rules(
  again: Weighing,
  before: State,
  ticket: Name,
  id: WeighingId,
  figures: Figures,
) -> Bool {
  first = before.weighings.row(id) else return false
  again.replaces == id
    and again.entry.products.size >= first.entry.products.size
    and hides_no_loss(first, again, before)
    and sends_out_the_same(first, figures)
    and again.reading == reading_again(first, ticket, figures)
}

// If a loss was flagged, no other metal comes in to share it, no solder is dropped from it, and no
// coarser scale blurs it. Nor is the repeat allowed more than the first weighing, whatever it adds.
spec fn hides_no_loss(first: Weighing, again: Weighing, before: State) -> Bool {
  if first.finding is some(flag) and flag.verdict is :loss {
    again.entry.sources.all(source => first.entry.sources.has(source))
      and (again.reading.figures.solder?.weight else 0)
        >= (first.reading.figures.solder?.weight else 0)
      and before.scales.row(again.scale) is some(used)
      and before.scales.row(first.scale) is some(first_used)
      and used.tolerance <= first_used.tolerance
      and assessment.is_allowed_at_most(again.entry, again.finding, flag.allowance)
  }
}

// The repeat of a delivery or a return has exactly the same pieces, and no other figures.
spec fn sends_out_the_same(first: Weighing, figures: Figures) -> Bool {
  if first.reading.point is :departure(_) {
    figures.has_only_pieces() and every name: Name {
      figures.pieces.any(piece => piece.name == name)
        == first.reading.figures.pieces.any(piece => piece.name == name)
    }
  }
}

// Only the repeat of a loss has a maximum, which is the first weighing's allowance.
pub spec fn max_allowance_for(state: State, replaces: WeighingId?) -> Size? {
  first = try state.weighings.row(try replaces)?.finding
  if first.verdict is :loss { first.allowance } else { none }
}

// Only a repeat has a late part to begin with, which is the first weighing's.
pub spec fn late_part_for(state: State, replaces: WeighingId?) -> Piece? {
  state.weighings.row(try replaces)?.late_part
}
