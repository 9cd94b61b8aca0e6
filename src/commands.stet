// The requests that write. Each edits a draft of the State, which is discarded if the request is
// rejected, so none has to undo its earlier edits.
import ./book { Book, Entry }
import ./metal
import ./operations { Operation }
import ./protocol { Command }
import ./readings { Reading }
import ./rejection { Rejection }
import ./state { Bench, max_operations, max_scales, Scale, State, Weighing }
import ./stretches { Finding }
import ./units { Name, Share, Tolerance, WeighingId }

// Carries out one of the owner's commands, and returns the reply.
pub fn run(edit state: State, command: Command) -> Text {
  match command {
    :set_scale(name, tolerance) => {
      if state.scales.size() >= max_scales and not state.scales.has(name) { fail Rejection.full }
      state.scales.put(name, Scale { tolerance })
    }
    :set_operation(name, ceiling) => {
      if state.operations.size() >= max_operations and not state.operations.has(name) {
        fail Rejection.full
      }

      state.operations.put(name, Operation(ceiling))
    }
    :void(id) => void(edit state, id)
  }

  "OK"
}

// Records a scale's reading, and returns the reply.
pub fn record(edit state: State, scale: Name, reading: Reading, time: Moment) -> Text {
  if state.weighings.find(it => it.ticket, (scale, reading.ticket)) is some((id, earlier)) {
    if earlier.reading != reading { fail Rejection.ticket_used }
    return "OK {id}"
  }

  tolerance = state.scales.get(scale)?.tolerance else fail Rejection.unknown_scale
  id = state.weighing_count + 1
  (entry, finding) = assess(state, reading, id, tolerance)
  job = state.jobs.get(reading.job) else Book()
  state.jobs.put(reading.job, job.post(entry))
  weighing = Weighing { scale, time, reading, entry, finding }
  if finding is some(found) and found.stretch is :bench(visit) {
    _ = state.operations.update(visit.operation, operation => operation.learn(id, found))
    add_to_bench(edit state, visit.bench, weighing, 1)
  }

  state.weighings.insert(id, weighing)
  state.weighing_count = id
  "OK {id}"
}

fn assess(state: State, reading: Reading, id: WeighingId, scale: Tolerance) -> (Entry, Finding?) {
  Reading { point, figures, .. } = reading
  if point is :issue { return (metal.issue(figures, id, scale), none) }
  if point.visit() is some(visit) { _ = state.operation(visit.operation) }

  sources = metal.find_sources(state.book(reading.job), figures)
  finding = stretches.judge(sources, point, figures, scale, name => limit_of(state, name))
  (metal.rework(sources, point, figures, id, scale), finding)
}

fn limit_of(state: State, name: Name) -> Share {
  (state.operations.get(name) else panic("an operation is never removed")).limit()
}

// Undoes a weighing. Its pieces have to be as it left them, so later ones are voided first.
fn void(edit state: State, id: WeighingId) {
  weighing = state.weighing(id)
  if not weighing.counts() { fail Rejection.voided }
  job = weighing.reading.job
  state.jobs.put(job, state.book(job).post(weighing.entry.reversed()))
  if weighing.pinned_visit() is some(visit) {
    _ = state.operations.update(visit.operation, operation => operation.forget(id))
    add_to_bench(edit state, visit.bench, weighing, -1)
  }

  state.weighings.put(id, Weighing { ..weighing, status: :voided })
}

// With a `sign` of -1, this takes the weighing away again.
fn add_to_bench(edit state: State, name: Name, weighing: Weighing, sign: Int) {
  var bench = state.benches.get(name) else Bench {}
  bench.visits += sign
  if weighing.is_flagged() { bench.flagged += sign }
  bench.loss += sign * weighing.entry.loss
  state.benches.put(name, bench)
}
