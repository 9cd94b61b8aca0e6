// The owner's commands. Each edits a draft of the State, which is discarded if it's rejected.
import ./ledger
import ./operations { Operation }
import ./protocol { Command }
import ./rejection { Rejection }
import ./repeat_list
import ./state { max_operations, max_scales, Scale, State }
import ./units { Name }

// Carries out one of the owner's commands, and returns the reply.
pub fn run(edit state: State, command: Command) -> Text {
  claim if succeeds and command is :set_scale(name, tolerance) {
    state.scales.row(name)?.tolerance == tolerance
  }

  claim if succeeds and command is :set_operation(name, ceiling) {
    state.operations.row(name)?.ceiling == ceiling
  }

  // **Closing.** It changes nothing else in the job's book, and a closed job has nothing voided.
  claim if succeeds and command is :close(job) {
    (old state).jobs.row(job) is some(was)
      and state.jobs.row(job) is some(now)
      and now.is_closed
      and now.has_the_gold_of(was)
  }

  claim if succeeds and command is :open(job) {
    (old state).jobs.row(job) is some(was)
      and state.jobs.row(job) is some(now)
      and not now.is_closed
      and now.has_the_gold_of(was)
  }

  claim if succeeds and command is :void(id) {
    (old state).weighings.row(id) is some(weighing)
      and (old state).jobs.row(weighing.reading.job)?.is_closed == false
  }

  match command {
    :set_scale(name, tolerance) => {
      if state.scales.size() >= max_scales and not state.scales.has(name) { fail Rejection.full }
      state.scales.put(name, Scale { tolerance })
    }
    :set_operation(name, ceiling) => {
      if state.operations.size() >= max_operations and not state.operations.has(name) {
        fail Rejection.full
      }

      state.operations.put(name, Operation(ceiling))
    }
    :void(id) => ledger.undo(edit state, id, :voided)
    :close(job) => set_closed(edit state, job, true)
    :open(job) => set_closed(edit state, job, false)
  }

  "OK"
}

fn set_closed(edit state: State, job: Name, is_closed: Bool) {
  claim if succeeds { state.charges_fairly_since(old state) }
  claim if succeeds { state.keeps_history_since(old state) }

  var job_book = state.book(job)
  if job_book.is_closed == is_closed { return }
  job_book.set_closed(is_closed)
  state.put_book(job, job_book)

  // With no pieces in the job, only its flagged weighings can be in REPEATS.
  flagged = state.weighings.all_with_key(it => it.flagged_in_job, job).keys()
  repeat_list.update(edit state, job, flagged)
}
