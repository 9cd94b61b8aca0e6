// Keeps REPEATS up to date. It lists the weighings whose status is `to_repeat` or `to_finish`.
import ./book { Book }
import ./repeats
import ./state { State }
import ./units { Name, WeighingId }
import ./weighings { Status, Weighing }

// Call this for the weighings whose pieces have just come or gone, or whose job has just been
// closed or opened.
pub fn update(edit state: State, job: Name, ids: [WeighingId]) {
  claim if succeeds { state.charges_fairly_since(old state) }
  claim if succeeds { state.keeps_history_since(old state) }
  claim state.changes_only_weighings_since(old state)
  claim every id: WeighingId {
    if (old state).weighings.row(id) is some(was) {
      state.weighings.row(id) is some(now) and now == Weighing { ..was, status: now.status }
    }
  }

  claim every id: WeighingId {
    if (old state).weighings.row(id) is some(was) {
      state.weighings.row(id) is some(now) and if was.stands() { now.stands() } else { now == was }
    }
  }

  claim if succeeds {
    every id in ids {
      state.jobs.row(job) is some(book)
        and state.weighings.row(id) is some(now)
        and now.status == status_in(now, book)
    }
  }

  job_book = state.book(job)
  for id in ids {
    weighing = state.weighing(id)
    status = status_in(weighing, job_book)
    if status != weighing.status { state.weighings.put(id, Weighing { ..weighing, status }) }
  }
}

// The status that a weighing should have, as its pieces come and go.
pub fn status_in(weighing: Weighing, job: Book) -> Status {
  claim if weighing.stands() {
    result is :standing | :to_repeat | :to_finish
  } else {
    result == weighing.status
  }

  claim if weighing.stands() and job.is_closed { result is :standing }
  claim if weighing.stands()
      and (weighing.reading.point is :departure(_) or job.has_all(weighing.entry.products)) {
    (result is :to_repeat)
      == (not job.is_closed
        and weighing.replaces is none
        and weighing.finding?.verdict is some(:loss | :gain))
  }

  claim if weighing.stands() and job.has_all(weighing.entry.products) {
    if weighing.entry.products.any(piece => piece.place is :unweighed(_)) {
      result is not :standing
    }
  }

  if not weighing.stands() { return weighing.status }
  if repeats.can_be_repeated(weighing, job) { return :to_repeat }
  holds_unweighed =
    weighing.entry.products.any(piece => piece.place is :unweighed(_) and job.pieces.has(piece))
  if holds_unweighed { :to_finish } else { :standing }
}
