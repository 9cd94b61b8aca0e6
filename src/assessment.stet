// Works out what a reading does to its job's gold, and judges it. Nothing is changed here.
import ./book { Entry, Piece }
import ./late_parts
import ./metal
import ./readings { Figures, Point, Reading }
import ./rejection { Rejection }
import ./state { State }
import ./stretches { Finding }
import ./units { Name, Share, Tolerance, WeighingId }

// `scale` is the tolerance of the scale that sent the reading, and `id` the number that it will
// get.
pub fn assess(
  state: State,
  reading: Reading,
  late_part: Piece?,
  id: WeighingId,
  scale: Tolerance,
  max_allowance: Size?,
) -> (Entry, Finding?) {
  claim if succeeds {
    is_assessed(state, reading, late_part, id, scale, max_allowance, result.0, result.1)
  }

  claim if succeeds and result.1 is some(finding) { finding.answers_to(result.0, reading, scale) }
  claim if succeeds and result.1 is none { result.0.loss <= result.0.products.size }
  claim if succeeds { may_leave(state, reading, result.0) }
  claim if succeeds and max_allowance is some(most) { is_allowed_at_most(result.0, result.1, most) }

  Reading { point, figures, .. } = reading
  if point is :issue { return (metal.issue(figures, id, scale), none) }
  if point.visit() is some(visit) { _ = state.operation(visit.operation) }

  job = state.book(reading.job)
  if point is :departure(_) and figures.pieces.any(piece => job.piece(piece.name) is none) {
    fail Rejection.unknown_piece
  }

  sources = metal.find_sources(job, figures, late_part)
  finding = judge_by_current_limits(state, sources, point, figures, scale, max_allowance)
  if late_part is some(piece) and not late_parts.is_shown(piece, finding) {
    fail Rejection.unknown_piece
  }

  unweighed = if figures.unweighed is some(name) {
    some(finding.leave_unweighed(name, sources, point))
  } else {
    none
  }

  (
    metal.rework(sources, point, figures, unweighed, id, scale),
    if unweighed is none { some(finding) } else { none },
  )
}

fn judge_by_current_limits(
  state: State,
  sources: [Piece],
  point: Point,
  figures: Figures,
  scale: Tolerance,
  max_allowance: Size?,
) -> Finding {
  spec known = stretches.known_work(
    sources,
    point,
    figures,
    name => state.operations.row(name)?.limit() else 0,
  )
  claim result.allowance == if max_allowance is some(most) { min(known, most) } else { known }

  stretches.judge(sources, point, figures, scale, max_allowance, name => limit_of(state, name))
}

fn limit_of(state: State, name: Name) -> Share {
  claim state.operations.row(name) is some(operation) and result == operation.limit()

  (state.operations.get(name) else panic("an operation is never removed")).limit()
}

// Whether the entry and the finding are those of this reading, for the pieces that its job has, a
// scale of this tolerance, and the operations' limits.
pub spec fn is_assessed(
  state: State,
  reading: Reading,
  late_part: Piece?,
  id: WeighingId,
  scale: Tolerance,
  max_allowance: Size?,
  entry: Entry,
  finding: Finding?,
) -> Bool {
  Reading { point, figures, .. } = reading
  if point is :issue {
    return finding is none and entry == metal.issue(figures, id, scale)
  }

  job = state.jobs.row(reading.job) else return false
  if not (metal.find_sources(job, figures, late_part) returns sources
      and entry.sources == sources) {
    return false
  }

  judged = judge_by_current_limits(state, entry.sources, point, figures, scale, max_allowance)
  if figures.unweighed is some(name) {
    finding is none
      and judged.leave_unweighed(name, entry.sources, point) returns unweighed
      and entry == metal.rework(entry.sources, point, figures, unweighed, id, scale)
  } else {
    finding == judged and entry == metal.rework(entry.sources, point, figures, none, id, scale)
  }
}

// **Leaving.** Only pieces that the job holds are delivered or returned, and each is on the scale.
pub spec fn may_leave(state: State, reading: Reading, entry: Entry) -> Bool {
  if reading.point is not :departure(_) { return true }
  reading.figures.pieces.all(piece => state.is_in_job(reading.job, piece.name))
    and entry.products.all(piece => piece.place is not :unweighed(_))
}

// Whether a weighing's allowance is within this, in its finding or in the `?` piece that it leaves.
pub spec fn is_allowed_at_most(entry: Entry, finding: Finding?, most: Size) -> Bool {
  (finding?.allowance else 0) <= most and every piece in entry.products {
    if piece.place is :unweighed(stretch) { stretch.allowance <= most }
  }
}
