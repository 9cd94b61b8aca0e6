// Enters a weighing in the books, and takes it out again. Its job, its bench, what its operation
// has learned and REPEATS all follow it.
import ./assessment
import ./benches
import ./book { Book, max_pieces }
import ./late_parts
import ./rejection { Rejection }
import ./repeat_list
import ./repeats
import ./state { State }
import ./units { Name, WeighingId }
import ./weighings { Status, Weighing }

pub fn add(edit state: State, id: WeighingId, weighing: Weighing) {
  // Nothing is stored unless it was assessed just now, by the tolerance of the scale that sent it.
  proved require state.scales.row(weighing.scale) is some(scale)
    and assessment.is_assessed(
      state,
      weighing.reading,
      weighing.late_part,
      id,
      scale.tolerance,
      repeats.max_allowance_for(state, weighing.replaces),
      weighing.entry,
      weighing.finding,
    )
  proved require state.scales.row(weighing.scale) is some(scale)
    and if weighing.finding is some(finding) {
      finding.answers_to(weighing.entry, weighing.reading, scale.tolerance)
    } else {
      weighing.entry.loss <= weighing.entry.products.size
    }

  // **From.** Nothing in `from` is passed over, and the weighing that missed a late part is
  // reopened.
  proved require late_parts.accounts_for_from(
    state,
    weighing.reading,
    repeats.late_part_for(state, weighing.replaces),
    weighing.late_part,
  )
  proved require if weighing.late_part is some(part) {
    state.weighings.row(part.weighing)?.status is some(:reopened)
  }

  proved require assessment.may_leave(state, weighing.reading, weighing.entry)
  proved require weighing.stands()
  claim if succeeds { state.charges_fairly_since(old state) }
  claim if succeeds { state.keeps_history_since(old state) }
  claim if succeeds {
    state.weighing_count == id
      and state.weighings.row(id) is some(stored)
      and stored == Weighing { ..weighing, status: stored.status }
  }

  // Its entry goes into its own job's book, and no other.
  claim if succeeds {
    state.jobs.differs_only_at(old state.jobs, weighing.reading.job)
      and weighing.added_to((old state).jobs.row(weighing.reading.job) else Book()) returns posted
      and state.jobs.row(weighing.reading.job) == posted
  }

  // Only an explained visit is learned from, and only for its own operation.
  claim if succeeds {
    if weighing.finding is some(finding)
        and finding.stretch is :bench(visit)
        and finding.verdict is :explained {
      state.operations.differs_only_at(old state.operations, visit.operation)
    } else {
      every name: Name {
        state.operations.row(name) == (old state).operations.row(name)
      }
    }
  }

  // A new flag is put on the list to repeat, and a `?` piece on the list to finish.
  claim if succeeds and weighing.status is :standing and state.weighings.row(id) is some(stored) {
    (stored.status is :to_repeat)
        == (weighing.replaces is none and weighing.finding?.verdict is some(:loss | :gain))
      and if weighing.entry.products.any(piece => piece.place is :unweighed(_)) {
        stored.status is :to_repeat | :to_finish
      }
  }

  job = weighing.reading.job
  state.put_book(job, weighing.added_to(state.jobs.get(job) else Book()))
  if weighing.finding is some(finding) and finding.stretch is :bench(visit) {
    _ = state.operations.update(visit.operation, operation => operation.learn(id, finding))
    benches.add_visit(edit state, visit.bench, weighing, 1)
  }

  state.weighings.insert(id, weighing)
  state.weighing_count = id
  ids = [id] + weighing.entry.source_weighings()
  repeat_list.update(edit state, job, ids)
  prove ids[0] == id
  prove state.jobs.row(job) is some(book)
    and not book.is_closed
    and (weighing.is_departure() or book.has_all(weighing.entry.products))
  prove state.jobs.row(job) is some(book)
    and state.weighings.row(id) is some(now)
    and now.status == repeat_list.status_in(now, book)
}

// Undoes a weighing. Its pieces have to be as it left them, so later ones are voided first.
pub fn undo(edit state: State, id: WeighingId, status: Status) {
  proved require status is :voided | :replaced
  claim if succeeds { state.charges_fairly_since(old state) }
  claim if succeeds { state.keeps_history_since(old state) }

  weighing = state.weighing(id)
  job = weighing.reading.job
  if state.is_closed(job) { fail Rejection.closed }
  if not weighing.counts() { fail Rejection.voided }
  if not weighing.stands() { fail Rejection.moved_on }
  job_book = weighing.taken_out_of(state.book(job))

  // Pieces that had left need their places again, unless it's for a repeat, which sends them out.
  if status is :voided and job_book.pieces.size > max_pieces { fail Rejection.full }
  state.put_book(job, job_book)
  withdraw_finding(edit state, id, status)
  if weighing.late_part is some(piece) { restore_finding(edit state, piece.weighing) }
  repeat_list.update(edit state, job, weighing.entry.source_weighings())
}

// The weighing that missed a late part didn't end its stretch after all, so no bench is to blame.
pub fn reopen(edit state: State, id: WeighingId) { withdraw_finding(edit state, id, :reopened) }

// Gives a reopened weighing its finding back. Its visit isn't learned from again.
fn restore_finding(edit state: State, id: WeighingId) {
  claim if succeeds { state.charges_fairly_since(old state) }
  claim if succeeds { state.keeps_history_since(old state) }

  weighing = state.weighing(id)
  if weighing.status is not :reopened { panic("it stays reopened while its late part counts") }
  if weighing.pinned_visit() is some(visit) {
    benches.add_visit(edit state, visit.bench, weighing, 1)
  }

  state.weighings.put(id, Weighing { ..weighing, status: :standing })
}

fn withdraw_finding(edit state: State, id: WeighingId, status: Status) {
  proved require status is :voided | :replaced | :reopened
  claim if succeeds { state.charges_fairly_since(old state) }
  claim if succeeds { state.keeps_history_since(old state) }

  weighing = state.weighing(id)
  if not weighing.stands() { panic("only a finding that stands is withdrawn") }
  if weighing.pinned_visit() is some(visit) {
    _ = state.operations.update(visit.operation, operation => operation.forget(id))
    benches.add_visit(edit state, visit.bench, weighing, -1)
  }

  state.weighings.put(id, Weighing { ..weighing, status })
}
