// Finds a line's late part, which is metal that an earlier weighing missed. A label in `from` asks
// for it, by that weighing's number or by the name of a piece that it used up.
import ./book { Piece }
import ./metal
import ./readings { Reading }
import ./rejection { Rejection }
import ./state { State, WeighingIndexes }
import ./stretches { Finding }
import ./units { Label, Name, WeighingId }
import ./weighings { Weighing }

// Each label that isn't a piece of the job has to lead to the same weighing. All that it missed is
// one piece, which takes the first of those labels. A repeat has `inherited` that piece already.
pub fn find(state: State, reading: Reading, inherited: Piece?) -> Piece? {
  claim if succeeds { accounts_for_from(state, reading, inherited, result) }

  if reading.figures.from.is_empty() { return none }
  job = state.book(reading.job)
  var late_part = inherited
  for label in reading.figures.from {
    invariant if late_part is some(part) {
      stands_for(state, reading.job, inherited, part.name, late_part)
    }

    if late_part?.name == label or job.piece(label) is not none { continue }
    id = weighing_to_reopen(state, reading.job, label) else fail Rejection.unknown_piece
    if late_part is none { late_part = late_part_of(state.weighing(id), id, label) }
    if late_part?.weighing != id { fail Rejection.unknown_piece }
  }

  late_part
}

// Whether some of a late part is on the scale. The line's other sources can't account for what's
// there, and with this one there's no gain.
pub fn is_shown(late_part: Piece, finding: Finding) -> Bool {
  late_part.weight - finding.difference > finding.tolerance - late_part.tolerance
    and finding.verdict is not :gain
}

// The piece that a weighing would have left unweighed, if its line had ended with `label=?`.
fn late_part_of(weighing: Weighing, id: WeighingId, label: Label) -> Piece {
  claim if succeeds {
    weighing.stands()
      and weighing.finding is some(finding)
      and result.name == label
      and result.weighing == id
      and result.weight == finding.difference
      and result.tolerance == finding.tolerance
      and result.place is :unweighed(stretch)
      and stretch.allowance == finding.allowance
      and metal.is_share(
        result.gold, result.weight, weighing.entry.sources, weighing.reading.figures,
      )
  }

  finding = weighing.finding else fail Rejection.unknown_piece
  if not weighing.stands() or finding.difference <= 0 { fail Rejection.unknown_piece }
  unweighed = finding.leave_unweighed(label, weighing.entry.sources, weighing.reading.point)
  unweighed.cut_from(weighing.entry.sources, weighing.reading.figures, id)
}

// The weighing whose loss has whatever is still missing under this label. If the stretch has gone
// on through late parts or `?` pieces, that's the last weighing on it.
fn weighing_to_reopen(state: State, job: Name, label: Label) -> WeighingId? {
  claim if result is some(id) { is_label_of(state, id, job, label) }

  if has_left(state, job, label) { return none }
  var id = try latest_use(state, job, label)
  while state.weighings.find(it => it.carries_on, id) is some((later, weighing)) {
    invariant is_label_of(state, id, job, label)

    if later <= id or weighing.reading.job != job or not carried_on_by(weighing).has(id) {
      panic("a stretch is carried on only by a later weighing of its job")
    }

    id = later
  }

  id
}

// Whether the last piece to have this name was delivered or returned. The name then leads nowhere,
// or a part of that piece would clear the bench of an older one.
//
// `freed` is in the order that the pieces had the name. In the order of the weighings, repeating
// an older piece's weighing would hide that the newer piece has left.
fn has_left(state: State, job: Name, label: Label) -> Bool {
  last = state.weighings.all_by(it => it.freed).under((job, label)).reversed().limit(1)
  last.values().any(weighing => weighing.is_departure())
}

// The latest weighing that used up this label, or else the one that it numbers.
//
// `used_up` is in the order of the weighings, so a repeat is the latest even if its piece is an
// older one. It's the last line that showed metal of that name to be missing, and in the order of
// `freed`, its late part would clear the newer piece's bench.
fn latest_use(state: State, job: Name, label: Label) -> WeighingId? {
  claim if result is some(id) { is_label_of(state, id, job, label) }

  uses = state.weighings.all_with_key(it => it.used_up, (job, label))
  id = try (uses.reversed().limit(1).keys().first() else units.number_in(label))
  weighing = try state.weighings.get(id)
  if weighing.reading.job != job { return none }
  if units.number_in(label) != id and not used_up_by(weighing).any(used => used.name == label) {
    panic("the index has only the pieces that a weighing used up")
  }

  id
}

// Puts a weighing that counts in the three indexes that are read above.
pub fn add_keys(edit indexes: WeighingIndexes, id: WeighingId, weighing: Weighing) {
  job = weighing.reading.job
  used_up = used_up_by(weighing)
  for piece in used_up { indexes.used_up.add((job, piece.name)) }

  // A late part only borrows its label. A repeat is about the first weighing's pieces, so it takes
  // that one's turn, unless it adds a newer piece.
  gone = if weighing.is_departure() { weighing.entry.sources[..] } else { used_up[..] }
  for piece in gone {
    turn = max(weighing.replaces else id, piece.weighing)
    if piece != weighing.late_part { indexes.freed.add((job, piece.name, turn)) }
  }

  for earlier in carried_on_by(weighing) { indexes.carries_on.add_unique(earlier) }
}

// The pieces that went into a weighing and didn't come out.
fn used_up_by(weighing: Weighing) -> List<Piece> {
  kept = Set.of(weighing.entry.products.map(piece => piece.name))
  weighing.entry.sources.filter(piece => not kept.has(piece.name))
}

// The earlier weighings whose stretches it carries on, by taking their `?` piece or late part.
fn carried_on_by(weighing: Weighing) -> List<WeighingId> {
  weighing.entry.sources.filter(piece => piece.place is :unweighed(_)).map(piece => piece.weighing)
}

// Whether each entry in `from` is a piece of the job, or stands for the late part that's taken.
pub spec fn accounts_for_from(
  state: State,
  reading: Reading,
  inherited: Piece?,
  late_part: Piece?,
) -> Bool {
  every label in reading.figures.from {
    state.is_in_job(reading.job, label)
      or stands_for(state, reading.job, inherited, label, late_part)
  }
}

// A repeat takes the first weighing's late part, by the label that it had there.
spec fn stands_for(
  state: State,
  job: Name,
  inherited: Piece?,
  label: Label,
  late_part: Piece?,
) -> Bool {
  part = late_part else return false
  is_label_of(state, part.weighing, job, label) or (inherited == part and part.name == label)
}

// Whether what weighing `id` missed may go by this label in a line of `job`. The label is its
// number or a piece that it used up, or stands for an earlier weighing whose stretch it carried on.
spec fn is_label_of(state: State, id: WeighingId, job: Name, label: Label) -> Bool {
  decreases id

  weighing = state.weighings.row(id) else return false
  weighing.reading.job == job
    and (units.number_in(label) == id
      or (weighing.entry.sources.any(piece => piece.name == label)
        and weighing.entry.products.all(piece => piece.name != label))
      or any piece in weighing.entry.sources {
        piece.place is :unweighed(_)
          and piece.weighing < id
          and is_label_of(state, piece.weighing, job, label)
      })
}
