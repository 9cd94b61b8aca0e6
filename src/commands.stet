// The requests that write. Each edits a draft of the State, which is discarded if the request is
// rejected, so none has to undo its earlier edits.
import ./book { Book, Entry, Piece }
import ./metal
import ./operations { Operation }
import ./protocol { Command, Submission }
import ./readings { Reading }
import ./rejection { Rejection }
import ./state { Bench, max_operations, max_scales, Scale, State }
import ./stretches { Finding }
import ./units { Name, Share, Tolerance, WeighingId }
import ./weighings { Status, Weighing }

// Carries out one of the owner's commands, and returns the reply.
pub fn run(edit state: State, command: Command) -> Text {
  match command {
    :set_scale(name, tolerance) => {
      if state.scales.size() >= max_scales and not state.scales.has(name) { fail Rejection.full }
      state.scales.put(name, Scale { tolerance })
    }
    :set_operation(name, ceiling) => {
      if state.operations.size() >= max_operations and not state.operations.has(name) {
        fail Rejection.full
      }

      state.operations.put(name, Operation(ceiling))
    }
    :void(id) => undo(edit state, id, :voided)
  }

  "OK"
}

// Records what a scale has sent, and returns the reply.
pub fn record(edit state: State, scale: Name, submission: Submission, time: Moment) -> Text {
  (reading, replaces) = resolve(state, submission)
  if state.weighings.find(it => it.ticket, (scale, reading.ticket)) is some((id, earlier)) {
    if earlier.reading != reading or earlier.replaces != replaces { fail Rejection.ticket_used }
    return receipt(id, earlier)
  }

  tolerance = state.scales.get(scale)?.tolerance else fail Rejection.unknown_scale
  if replaces is some(doubted) {
    if not state.weighing(doubted).can_be_repeated(state.book(reading.job)) {
      fail Rejection.not_to_repeat
    }

    undo(edit state, doubted, :replaced)
  }

  id = state.weighing_count + 1
  turned_up = find_missed_piece(state, reading, replaces)
  if turned_up is some(piece) { reopen(edit state, reading.job, piece) }
  (entry, finding) = assess(state, reading, turned_up, id, tolerance)
  weighing = Weighing { scale, time, reading, replaces, entry, finding, turned_up }
  add(edit state, id, weighing)
  receipt(id, weighing)
}

// Returns the whole reading, and the weighing that it replaces.
fn resolve(state: State, submission: Submission) -> (Reading, WeighingId?) {
  match submission {
    :first(reading) => (reading, none)
    :repeat(ticket, id, figures) => (state.weighing(id).reading_again(ticket, figures), id)
  }
}

// A bench is told to weigh again, but not how much it could have lost without a flag.
fn receipt(id: WeighingId, weighing: Weighing) -> Text {
  if weighing.is_doubted() { "OK {id} repeat" } else { "OK {id}" }
}

// If `from` names a piece that has been used up, this is a part of it that missed that weighing.
fn find_missed_piece(state: State, reading: Reading, replaces: WeighingId?) -> Piece? {
  // A repeat is of the same part, even if another piece has had that name since.
  if replaces is some(id) and state.weighing(id).turned_up is some(piece) { return piece }

  if reading.figures.from.is_empty() { return none }
  job = state.book(reading.job)
  name = try reading.figures.from.first_where(name => job.piece(name) is none)
  id = try state.last_use(reading.job, name)
  state.weighing(id).missed_piece(id, name)
}

fn assess(
  state: State,
  reading: Reading,
  turned_up: Piece?,
  id: WeighingId,
  scale: Tolerance,
) -> (Entry, Finding?) {
  Reading { point, figures, .. } = reading
  if point is :issue { return (metal.issue(figures, id, scale), none) }
  if point.visit() is some(visit) { _ = state.operation(visit.operation) }

  sources = metal.find_sources(state.book(reading.job), figures)
  finding = stretches.judge(sources, point, figures, scale, name => limit_of(state, name))
  if turned_up is some(piece) and not finding.shows_part_of(piece) { fail Rejection.unknown_piece }
  rest = if figures.rest is some(name) {
    some(finding.leave_open(name, sources, point))
  } else {
    none
  }

  (
    metal.rework(sources, point, figures, rest, id, scale),
    if rest is none { some(finding) } else { none },
  )
}

fn limit_of(state: State, name: Name) -> Share {
  (state.operations.get(name) else panic("an operation is never removed")).limit()
}

fn add(edit state: State, id: WeighingId, weighing: Weighing) {
  job = weighing.reading.job
  state.jobs.put(job, (state.jobs.get(job) else Book()).post(weighing.entry))
  if weighing.finding is some(finding) and finding.stretch is :bench(visit) {
    _ = state.operations.update(visit.operation, operation => operation.learn(id, finding))
    add_to_bench(edit state, visit.bench, weighing, 1)
  }

  state.weighings.insert(id, weighing)
  state.weighing_count = id
  update_repeat_list(edit state, job, [id] + weighing.entry.source_weighings())
}

// Undoes a weighing. Its pieces have to be as it left them, so later ones are voided first.
fn undo(edit state: State, id: WeighingId, status: Status) {
  weighing = state.weighing(id)
  if not weighing.counts() { fail Rejection.voided }
  if not weighing.stands() { fail Rejection.moved_on }
  job = weighing.reading.job
  state.jobs.put(job, state.book(job).post(weighing.entry.reversed()))
  withdraw_finding(edit state, id, status)
  if weighing.turned_up is some(piece) { close_again(edit state, job, piece) }
  update_repeat_list(edit state, job, weighing.entry.source_weighings())
}

// The weighing that missed this piece didn't end its stretch after all, so no bench is to blame.
fn reopen(edit state: State, job: Name, piece: Piece) {
  state.jobs.put(job, state.book(job).post(metal.recover(piece)))
  withdraw_finding(edit state, piece.weighing, :reopened)
}

// Undoes `reopen`, except that the visit isn't learned from again.
fn close_again(edit state: State, job: Name, piece: Piece) {
  state.jobs.put(job, state.book(job).post(metal.recover(piece).reversed()))
  weighing = state.weighing(piece.weighing)
  if weighing.pinned_visit() is some(visit) { add_to_bench(edit state, visit.bench, weighing, 1) }
  state.weighings.put(piece.weighing, Weighing { ..weighing, status: :standing })
}

fn withdraw_finding(edit state: State, id: WeighingId, status: Status) {
  weighing = state.weighing(id)
  if weighing.pinned_visit() is some(visit) {
    _ = state.operations.update(visit.operation, operation => operation.forget(id))
    add_to_bench(edit state, visit.bench, weighing, -1)
  }

  state.weighings.put(id, Weighing { ..weighing, status })
}

// Call this for the weighings whose pieces have just come or gone.
fn update_repeat_list(edit state: State, job: Name, ids: [WeighingId]) {
  job_book = state.book(job)
  for id in ids {
    weighing = state.weighing(id)
    status = weighing.status_in(job_book)
    if status != weighing.status { state.weighings.put(id, Weighing { ..weighing, status }) }
  }
}

// With a `sign` of -1, this takes the weighing away again.
fn add_to_bench(edit state: State, name: Name, weighing: Weighing, sign: Int) {
  var bench = state.benches.get(name) else Bench {}
  bench.visits += sign
  if weighing.is_flagged() { bench.flagged += sign }
  bench.loss += sign * weighing.entry.loss
  state.benches.put(name, bench)
}
