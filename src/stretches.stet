// Judges a stretch, which is all that happened to some metal between one weighing and the next.
// It compares weights and not gold, since weights are what the scales' tolerances apply to.
import ./book { OpenStretch, Piece, Visit, Work }
import ./metal
import ./readings { Figures, Point }
import ./rejection { Rejection }
import ./units { Name, Share, Tolerance, WeighingId, Weight, whole_share }

const max_open_visits = 100

pub type Stretch =
  | bench(Visit)  // Everything was weighed into this visit, and out of it.
  | handover      // The pieces were only carried or stored.
  | gap           // A weighing was missed.

pub type Verdict = explained | loss | gain

// The amounts are in milligrams of metal.
pub data Finding {
  stretch: Stretch,
  since: WeighingId,  // the earliest weighing that the stretch begins at
  weight_in: Int,
  difference: Int,  // what went in, less what came out
  tolerance: Size,  // what the scales can explain
  allowance: Size,  // what the work can explain
  verdict: Verdict,
}

// `limit_of` gives the most that an operation can explain.
pub fn judge(
  sources: [Piece],
  point: Point,
  figures: Figures,
  scale: Tolerance,
  limit_of: fn(Name) -> Share,
) -> Finding {
  spec missing = sources.sum(source => source.weight)
    + (figures.solder?.weight else 0)
    - figures.pieces.sum(piece => piece.weight)
    - (figures.scrap else 0)
  spec figure_count = figures.pieces.size
    + (if figures.scrap is none { 0 } else { 1 })
    + (if figures.solder is none { 0 } else { 1 })
  spec combined = sources.sum(source => source.tolerance) + figure_count * scale

  // **Tolerance.** A difference within the scales' combined tolerance is never flagged.
  claim if -combined <= missing <= combined { result.verdict is :explained }

  // Anything more is flagged, unless it's a loss that the work explains.
  claim (result.verdict is :loss) == (missing > combined + result.allowance)
  claim (result.verdict is :gain) == (missing < -combined)

  // A visit explains no more than its operation's limit, and a handover explains nothing.
  claim if result.stretch is :bench(visit) {
    result.allowance * whole_share
      <= (sources.sum(source => source.weight) + (figures.solder?.weight else 0))
        * limit_of(visit.operation)
  }

  claim if result.stretch is :handover { result.allowance == 0 }

  // **Blame.** A loss is pinned on a bench exactly when all of the metal was weighed in and out
  // there.
  claim every visit: Visit {
    (result.stretch == :bench(visit))
      == (point == :leaving(visit) and sources.all(source => source.place == :at_bench(visit)))
  }

  weight_in = metal.weight_in(sources, figures)
  difference = weight_in - figures.weight_out()
  tolerance = sources.sum(source => source.tolerance) + figures.count() * scale
  allowance = allowance_for(sources, point, figures, limit_of)
  Finding {
    stretch: classify(sources, point, figures),
    since: sources.map(stretch_start).min() else panic("a stretch has a source"),
    weight_in,
    difference,
    tolerance,
    allowance,
    verdict: if difference > tolerance + allowance {
      :loss
    } else if difference < -tolerance {
      :gain
    } else {
      :explained
    },
  }
}

// Carries a stretch on in the piece that isn't on the scale. That piece is taken to hold all the
// metal that's missing, so nothing is lost until it's weighed.
pub fn Finding.leave_open(self, name: Name, sources: [Piece], point: Point) -> metal.Rest {
  weight = Weight.of(@difference) else fail Rejection.impossible_rest
  var visits = List<Visit>()
  if point is :leaving(visit) { visits.push(visit) }
  for visit in sources.flat_map(source => source.visits()) {
    visits.push_unique(visit)
    if visits.size > max_open_visits { fail Rejection.full }
  }

  work = visits.map(visit => Work {
    visit,
    weight: if point == :leaving(visit) { @weight_in } else { weight_through(sources, visit) },
  })

  metal.Rest {
    name,
    weight,
    tolerance: @tolerance,
    stretch: OpenStretch { since: @since, allowance: @allowance, work },
  }
}

fn stretch_start(source: Piece) -> WeighingId {
  if source.place is :unweighed(stretch) { stretch.since } else { source.weighing }
}

fn classify(sources: [Piece], point: Point, figures: Figures) -> Stretch {
  if point is :leaving(visit) {
    return if sources.all(source => source.place == :at_bench(visit)) {
      :bench(visit)
    } else {
      :gap
    }
  }

  if sources.all(source => source.place is :idle) and not shows_work(sources, figures) {
    :handover
  } else {
    :gap
  }
}

// Whether the metal has plainly been cut, joined or filed.
fn shows_work(sources: [Piece], figures: Figures) -> Bool {
  figures.scrap is not none
    or figures.solder is not none
    or Set.of(sources.map(source => source.name)) != Set.of(figures.pieces.map(piece => piece.name))
}

// Metal is allowed the loss of every visit that it's known to have made on this stretch, once each.
fn allowance_for(
  sources: [Piece],
  point: Point,
  figures: Figures,
  limit_of: fn(Name) -> Share,
) -> Size {
  var total = 0
  for source in sources {
    match source.place {
      :idle => {}
      :at_bench(visit) => total += source.weight * limit_of(visit.operation)
      :unweighed(stretch) => total += stretch.allowance * whole_share
    }
  }

  if point is :leaving(visit) {
    not_yet_allowed = metal.weight_in(sources, figures) - weight_through(sources, visit)
    total += not_yet_allowed * limit_of(visit.operation)
  }

  total / whole_share
}

fn weight_through(sources: [Piece], visit: Visit) -> Int {
  sources.sum(source => source.weight_through(visit))
}
