// Judges a stretch, which is all that happened to some metal between one weighing and the next.
// It compares weights and not gold, since weights are what the scales' tolerances apply to.
import ./book { Entry, StretchSoFar, Piece, Visit, Work }
import ./metal
import ./readings { Figures, Point, Reading }
import ./rejection { Rejection }
import ./units { Label, Name, Share, Tolerance, WeighingId, Weight, whole_share }

const max_known_visits = 100

pub type Stretch =
  | bench(Visit)  // Everything was weighed into this visit, and out of it.
  | handover      // The pieces were only carried or stored.
  | gap           // A weighing was missed.

pub type Verdict = explained | loss | gain

// The amounts are in milligrams of metal.
pub data Finding {
  stretch: Stretch,
  since: WeighingId,  // the earliest weighing that the stretch begins at
  weight_in: Int,
  difference: Int,  // what went in, less what came out
  tolerance: Size,  // what the scales can explain
  allowance: Size,  // what the work can explain
  verdict: Verdict,
}

// `limit_of` gives the most that an operation can explain, and `max_allowance` the most that all
// the work together may.
pub fn judge(
  sources: [Piece],
  point: Point,
  figures: Figures,
  scale: Tolerance,
  max_allowance: Size?,
  limit_of: fn(Name) -> Share,
) -> Finding {
  spec missing = sources.sum(source => source.weight)
    + (figures.solder?.weight else 0)
    - figures.pieces.sum(piece => piece.weight)
    - (figures.scrap else 0)
  spec figure_count = figures.pieces.size
    + (if figures.scrap is none { 0 } else { 1 })
    + (if figures.solder is none { 0 } else { 1 })
  spec combined = sources.sum(source => source.tolerance) + figure_count * scale

  // **Tolerance.** A difference within the scales' combined tolerance is never flagged.
  claim if -combined <= missing <= combined { result.verdict is :explained }

  // Anything more is flagged, unless it's a loss that the work explains.
  claim (result.verdict is :loss) == (missing > combined + result.allowance)
  claim (result.verdict is :gain) == (missing < -combined)

  // A visit explains no more than its operation's limit, and a handover explains nothing.
  claim if result.stretch is :bench(visit) {
    result.allowance * whole_share
      <= (sources.sum(source => source.weight) + (figures.solder?.weight else 0))
        * limit_of(visit.operation)
  }

  claim if result.stretch is :handover { result.allowance == 0 }

  // Any stretch, even a gap, is allowed just the work that's known on it, up to the maximum.
  spec known = known_work(sources, point, figures, limit_of)
  claim result.allowance == if max_allowance is some(most) { min(known, most) } else { known }

  // **Unweighed metal.** Whatever it was cut from, its earlier work explains no more than its own
  // weight, so it can't cover the loss of other metal.
  claim result.allowance * whole_share <= most_lost(sources, point, figures, limit_of) by {
    work_is_bounded(sources, point, figures, limit_of)
  }

  // The finding shows the amounts that were judged.
  claim result.difference == missing and result.tolerance == combined
  claim result.weight_in == sources.sum(source => source.weight) + (figures.solder?.weight else 0)

  // **Blame.** A loss is pinned on a bench exactly when all of the metal was weighed in and out
  // there.
  claim every visit: Visit {
    (result.stretch == :bench(visit))
      == (point == :leaving(visit) and sources.all(source => source.place == :at_bench(visit)))
  }

  weight_in = metal.weight_in(sources, figures)
  difference = weight_in - figures.weight_out()
  tolerance = sources.sum(source => source.tolerance) + figures.count() * scale
  for_work = allowance_for(sources, point, figures, limit_of)
  allowance = if max_allowance is some(most) { min(for_work, most) } else { for_work }
  Finding {
    stretch: classify(sources, point, figures),
    since: sources.map(stretch_start).min() else panic("a stretch has a source"),
    weight_in,
    difference,
    tolerance,
    allowance,
    verdict: if difference > tolerance + allowance {
      :loss
    } else if difference < -tolerance {
      :gain
    } else {
      :explained
    },
  }
}

// The rules that a stored finding has to keep, in terms of its weighing's own line and entry.
pub spec fn Finding.answers_to(self, entry: Entry, reading: Reading, scale: Tolerance) -> Bool {
  Reading { point, figures, .. } = reading
  missing = metal.metal_used(entry.sources, figures)
    - entry.products.sum(piece => piece.weight)
    - (figures.scrap else 0)
  loose_figures =
    (if figures.scrap is none { 0 } else { 1 }) + (if figures.solder is none { 0 } else { 1 })
  combined =
    entry.sources.sum(piece => piece.tolerance) + (entry.products.size + loose_figures) * scale
  is_one_visit =
    point is :leaving(visit) and entry.sources.all(piece => piece.place == :at_bench(visit))

  @difference == missing
    and metal.is_loss_of(entry, figures, missing)
    and (@verdict is :explained) == (-combined <= missing <= combined + @allowance)
    and (@stretch is :bench(_)) == is_one_visit
    and if @stretch is :bench(visit) { point == :leaving(visit) }
}

// The milligrams that can be lost in what each source has been through, and in the visit that ends
// here by the metal that hasn't been allowed it yet.
pub spec fn known_work(
  sources: [Piece],
  point: Point,
  figures: Figures,
  limit_of: fn(Name) -> Share,
) -> Int {
  so_far = sources.sum(source => work_so_far(source, limit_of))
  :leaving(visit) = point else return so_far / whole_share
  weight =
    metal.metal_used(sources, figures) - sources.sum(source => already_allowed(source, visit))
  (so_far + weight * limit_of(visit.operation)) / whole_share
}

// The most that work can have taken from the sources, in milligrams times `whole_share`. It goes by
// their weights, and not by any allowance that's stored with them.
spec fn most_lost(
  sources: [Piece],
  point: Point,
  figures: Figures,
  limit_of: fn(Name) -> Share,
) -> Int {
  so_far = sources.sum(
    source => source.weight * match source.place {
      :idle => 0
      :at_bench(visit) => limit_of(visit.operation)
      :unweighed(_) => whole_share
    }
  )

  :leaving(visit) = point else return so_far
  so_far + metal.metal_used(sources, figures) * limit_of(visit.operation)
}

proof fn work_is_bounded(
  sources: [Piece],
  point: Point,
  figures: Figures,
  limit_of: fn(Name) -> Share,
) {
  claim known_work(sources, point, figures, limit_of) * whole_share
    <= most_lost(sources, point, figures, limit_of)
}

// What the visits that a piece has begun can explain, in milligrams times `whole_share`.
spec fn work_so_far(piece: Piece, limit_of: fn(Name) -> Share) -> Int {
  match piece.place {
    :idle => 0
    :at_bench(visit) => piece.weight * limit_of(visit.operation)
    :unweighed(stretch) => min(stretch.allowance, piece.weight) * whole_share
  }
}

// The milligrams of a piece for which `work_so_far` includes this visit.
spec fn already_allowed(piece: Piece, visit: Visit) -> Int {
  claim 0 <= result <= piece.weight

  if piece.place == :at_bench(visit) { return piece.weight }
  :unweighed(stretch) = piece.place else return 0
  work = stretch.work.first_where(work => work.visit == visit) else return 0
  min(work.weight, piece.weight)
}

// Carries a stretch on in the piece that isn't on the scale. That piece is taken to hold all the
// metal that's missing, so nothing is lost until it's weighed.
pub fn Finding.leave_unweighed(
  self,
  name: Label,
  sources: [Piece],
  point: Point,
) -> metal.Unweighed {
  // The next weighing is judged against all that's missing, the whole tolerance, and the same work.
  claim if succeeds {
    result.name == name
      and result.weight == @difference
      and result.tolerance == @tolerance
      and result.stretch.since == @since
      and result.stretch.allowance == @allowance
  }

  // No visit is forgotten, and none is made up.
  claim if succeeds {
    every visit: Visit {
      (result.stretch.work.first_where(work => work.visit == visit)?.weight else 0)
        == if point == :leaving(visit) {
          @weight_in
        } else {
          sources.sum(source => already_allowed(source, visit))
        }
    }
  }

  weight = Weight.of(@difference) else fail Rejection.impossible_rest
  work = known_visits(sources, point).map(visit => Work {
    visit,
    weight: if point == :leaving(visit) { @weight_in } else { weight_through(sources, visit) },
  })

  metal.Unweighed {
    name,
    weight,
    tolerance: @tolerance,
    stretch: StretchSoFar { since: @since, allowance: @allowance, work },
  }
}

fn known_visits(sources: [Piece], point: Point) -> List<Visit> {
  claim if succeeds {
    every visit: Visit {
      result.has(visit)
        or (point != :leaving(visit) and sources.sum(source => already_allowed(source, visit)) == 0)
    }
  }

  var visits = List<Visit>()
  if point is :leaving(visit) { visits.push(visit) }
  for done, source in sources {
    invariant every visit: Visit {
      visits.has(visit)
        or (point != :leaving(visit)
          and sources[..done].sum(piece => already_allowed(piece, visit)) == 0)
    }

    prove every visit: Visit {
      source.visits().has(visit) or already_allowed(source, visit) == 0
    }

    visits.extend(source.visits().filter(visit => not visits.has(visit)))
    if visits.size > max_known_visits { fail Rejection.full }
  }

  visits
}

// **Once.** Say that some metal is weighed into a visit or out of it, and a part is then left off
// the scale. Weighing that part out of the same visit adds nothing to the allowance.
pub proof fn a_visit_is_allowed_once(
  sources: [Piece],
  point: Point,
  figures: Figures,
  visit: Visit,
  part: Piece,
  last: Figures,
  scale: Tolerance,
  max_allowance: Size?,
  limit: Share,
) {
  require point == :leaving(visit)
    or (figures.solder is none and sources.all(source => source.place == :at_bench(visit)))
  require last.solder is none

  claim if judge(sources, point, figures, scale, max_allowance, _ => limit) returns first
      and first.leave_unweighed(part.name, sources, point) returns unweighed
      and part.weight == unweighed.weight
      and part.place == :unweighed(unweighed.stretch)
      and judge([part], :leaving(visit), last, scale, none, _ => limit) returns second {
    second.allowance == min(first.allowance, part.weight)
  } by {
    prove already_allowed(part, visit) == part.weight
    prove known_work([part], :leaving(visit), last, _ => limit) * whole_share
      == work_so_far(part, _ => limit)
  }
}

fn stretch_start(source: Piece) -> WeighingId {
  if source.place is :unweighed(stretch) { stretch.since } else { source.weighing }
}

fn classify(sources: [Piece], point: Point, figures: Figures) -> Stretch {
  if point is :leaving(visit) {
    return if sources.all(source => source.place == :at_bench(visit)) {
      :bench(visit)
    } else {
      :gap
    }
  }

  if sources.all(source => source.place is :idle) and not shows_work(sources, figures) {
    :handover
  } else {
    :gap
  }
}

// Whether the metal has plainly been cut, joined or filed.
fn shows_work(sources: [Piece], figures: Figures) -> Bool {
  figures.scrap is not none
    or figures.solder is not none
    or Set.of(sources.map(source => source.name))
      != Set.of(figures.pieces.map(piece => Label(piece.name)))
}

// Metal is allowed the loss of every visit that it's known to have made on this stretch, once each.
fn allowance_for(
  sources: [Piece],
  point: Point,
  figures: Figures,
  limit_of: fn(Name) -> Share,
) -> Size {
  claim if point is :leaving(visit) and sources.all(source => source.place == :at_bench(visit)) {
    result
      == (sources.sum(source => source.weight) + (figures.solder?.weight else 0))
        * limit_of(visit.operation) / whole_share
  } by {
    if point is :leaving(visit) { one_visit(sources, visit, limit_of) }
  }

  var total = 0
  for done, source in sources {
    invariant total == sources[..done].sum(piece => work_so_far(piece, limit_of))

    match source.place {
      :idle => {}
      :at_bench(visit) => total += source.weight * limit_of(visit.operation)
      // The work can't have lost more than was missing, however heavy the rest of its line was.
      :unweighed(stretch) => total += min(stretch.allowance, source.weight) * whole_share
    }
  }

  if point is :leaving(visit) {
    not_yet_allowed = metal.weight_in(sources, figures) - weight_through(sources, visit)
    total += not_yet_allowed * limit_of(visit.operation)
  }

  total / whole_share
}

proof fn one_visit(sources: [Piece], visit: Visit, limit_of: fn(Name) -> Share) {
  require every source in sources { source.place == :at_bench(visit) }

  claim sources.sum(source => already_allowed(source, visit))
    == sources.sum(source => source.weight)
  claim sources.sum(source => work_so_far(source, limit_of))
    == limit_of(visit.operation) * sources.sum(source => source.weight)

  // Without this, the search is long enough to fail on some runs.
  sum_scaled(
    sources,
    limit_of(visit.operation),
    source => source.weight,
    source => work_so_far(source, limit_of),
  )
}

fn weight_through(sources: [Piece], visit: Visit) -> Int {
  claim result == sources.sum(source => already_allowed(source, visit))

  sources.sum(source => source.weight_through(visit))
}
