// The requests that write. Each edits a draft of the State, which is discarded if the request is
// rejected, so none has to undo its earlier edits.
import ./assessment
import ./late_parts
import ./ledger
import ./operations { Operation }
import ./protocol { Command, Submission }
import ./readings { Figures, Point, Reading }
import ./rejection { Rejection }
import ./repeat_list
import ./state { max_operations, max_scales, Scale, State }
import ./stretches { Finding }
import ./units { Label, Name, Share, Tolerance, WeighingId }
import ./weighings { Status, Weighing }

// Carries out one of the owner's commands, and returns the reply.
pub fn run(edit state: State, command: Command) -> Text {
  claim if succeeds and command is :set_scale(name, tolerance) {
    state.scales.row(name)?.tolerance == tolerance
  }

  claim if succeeds and command is :set_operation(name, ceiling) {
    state.operations.row(name)?.ceiling == ceiling
  }

  // **Closing.** It changes nothing else in the job's book, and a closed job has nothing voided.
  claim if succeeds and command is :close(job) {
    (old state).jobs.row(job) is some(was)
      and state.jobs.row(job) is some(now)
      and now.is_closed
      and now.has_the_gold_of(was)
  }

  claim if succeeds and command is :open(job) {
    (old state).jobs.row(job) is some(was)
      and state.jobs.row(job) is some(now)
      and not now.is_closed
      and now.has_the_gold_of(was)
  }

  claim if succeeds and command is :void(id) {
    (old state).weighings.row(id) is some(weighing)
      and (old state).jobs.row(weighing.reading.job)?.is_closed == false
  }

  match command {
    :set_scale(name, tolerance) => {
      if state.scales.size() >= max_scales and not state.scales.has(name) { fail Rejection.full }
      state.scales.put(name, Scale { tolerance })
    }
    :set_operation(name, ceiling) => {
      if state.operations.size() >= max_operations and not state.operations.has(name) {
        fail Rejection.full
      }

      state.operations.put(name, Operation(ceiling))
    }
    :void(id) => ledger.undo(edit state, id, :voided)
    :close(job) => set_closed(edit state, job, true)
    :open(job) => set_closed(edit state, job, false)
  }

  "OK"
}

fn set_closed(edit state: State, job: Name, is_closed: Bool) {
  claim if succeeds { state.charges_fairly_since(old state) }
  claim if succeeds { state.keeps_history_since(old state) }

  var job_book = state.book(job)
  if job_book.is_closed == is_closed { return }
  job_book.set_closed(is_closed)
  state.put_book(job, job_book)

  // With no pieces in the job, only its flagged weighings can be in REPEATS.
  flagged = state.weighings.all_with_key(it => it.flagged_in_job, job).keys()
  repeat_list.update(edit state, job, flagged)
}

// Records what a scale has sent, and returns the reply.
pub fn record(edit state: State, scale: Name, submission: Submission, time: Moment) -> Text {
  claim if succeeds { state.charges_fairly_since(old state) }
  claim if succeeds { state.keeps_history_since(old state) }
  spec id_if_new = old state.weighing_count + 1

  // A new weighing is stored as it was sent, and the reply has its number and its verdict.
  claim if succeeds and state.weighing_count == id_if_new {
    state.weighings.row(id_if_new) is some(stored)
      and stored.scale == scale
      and is_as_sent(stored, submission, old state)
      and result == receipt(id_if_new, stored)
  }

  // It's judged unless it's an issue or has a `?`, and by the tolerance that its scale had.
  claim if succeeds and state.weighing_count == id_if_new {
    state.weighings.row(id_if_new) is some(stored)
      and (old state).scales.row(scale) is some(known)
      and if stored.finding is some(finding) {
        finding.answers_to(stored.entry, stored.reading, known.tolerance)
      } else {
        stored.reading.point is :issue or stored.reading.figures.unweighed is not none
      }
  }

  // **Repeats.** No piece is left off the line. If a loss was flagged, no other metal comes in to
  // share it, no solder is dropped from it, and no coarser scale blurs it.
  claim if succeeds and state.weighing_count == id_if_new and submission is :repeat(_, doubted, _) {
    (old state).weighings.row(doubted) is some(first)
      and state.weighings.row(id_if_new) is some(again)
      and again.entry.products.size >= first.entry.products.size
      and if first.finding?.verdict is some(:loss) {
        again.entry.sources.all(source => first.entry.sources.has(source))
          and (again.reading.figures.solder?.weight else 0)
            >= (first.reading.figures.solder?.weight else 0)
          and (old state).scales.row(scale) is some(used)
          and (old state).scales.row(first.scale) is some(first_used)
          and used.tolerance <= first_used.tolerance
      }
  }

  // Nor is the repeat of a loss allowed more than the first weighing was, whatever it adds.
  claim if succeeds and state.weighing_count == id_if_new and submission is :repeat(_, doubted, _) {
    (old state).weighings.row(doubted) is some(first)
      and state.weighings.row(id_if_new) is some(again)
      and if first.finding is some(flag) and flag.verdict is :loss {
        assessment.is_allowed_at_most(again.entry, again.finding, flag.allowance)
      }
  }

  // The repeat of a delivery or a return has exactly the same pieces, and no other figures.
  claim if succeeds
      and state.weighing_count == id_if_new
      and submission is :repeat(_, doubted, figures) {
    (old state).weighings.row(doubted) is some(first)
      and if first.reading.point is :departure(_) {
        figures.has_only_pieces() and every name: Name {
          figures.pieces.any(piece => piece.name == name)
            == first.reading.figures.pieces.any(piece => piece.name == name)
        }
      }
  }

  // A closed job gets no new weighing.
  claim if succeeds and state.weighing_count == id_if_new {
    state.weighings.row(id_if_new) is some(stored)
      and (old state).jobs.row(stored.reading.job)?.is_closed != true
  }

  // A line that gets no new number changes nothing.
  claim if succeeds and state.weighing_count != id_if_new { identical(state, old state) }

  (reading, replaces) = resolve(state, submission)
  if state.weighings.find(it => it.ticket, (scale, reading.ticket)) is some((id, earlier)) {
    if earlier.reading != reading or earlier.replaces != replaces { fail Rejection.ticket_used }
    return receipt(id, earlier)
  }

  if state.is_closed(reading.job) { fail Rejection.closed }
  tolerance = state.tolerance(scale)
  if replaces is some(doubted) {
    if not state.weighing(doubted).can_be_repeated(state.book(reading.job)) {
      fail Rejection.not_to_repeat
    }

    ledger.undo(edit state, doubted, :replaced)
  }

  id = state.weighing_count + 1
  late_part = late_parts.find(state, reading, replaces)
  if late_part is some(part) { ledger.reopen(edit state, part.weighing) }
  max_allowance = if replaces is some(doubted) {
    state.weighing(doubted).max_repeat_allowance()
  } else {
    none
  }

  (entry, finding) = assessment.assess(state, reading, late_part, id, tolerance, max_allowance)
  weighing = Weighing { scale, time, reading, replaces, entry, finding, late_part }
  ledger.add(edit state, id, weighing)

  // This comes last, so that a repeat which can't be made at all is told why.
  if replaces is some(doubted) and not is_true_repeat(state, weighing, state.weighing(doubted)) {
    fail Rejection.not_the_same
  }

  receipt(id, weighing)
}

// A gain may be a piece or some solder that was forgotten, so its repeat is freer than a loss's.
fn is_true_repeat(state: State, again: Weighing, first: Weighing) -> Bool {
  if again.entry.products.size < first.entry.products.size { return false }
  if first.is_departure()
      and not again.reading.figures.weighs_the_same_pieces(first.reading.figures) {
    return false
  }

  if first.finding?.verdict is not some(:loss) { return true }
  again.entry.sources.all(source => first.entry.sources.has(source))
    and again.reading.figures.solder_weight() >= first.reading.figures.solder_weight()
    and state.tolerance(again.scale) <= state.tolerance(first.scale)
}

spec fn is_as_sent(weighing: Weighing, submission: Submission, state: State) -> Bool {
  match submission {
    :first(reading) => weighing.reading == reading and weighing.replaces is none
    :repeat(ticket, id, figures) => weighing.replaces == id
      and state.weighings.row(id) is some(doubted)
      and weighing.reading == doubted.reading_again(ticket, figures)
  }
}

// Returns the whole reading, and the weighing that it replaces.
fn resolve(state: State, submission: Submission) -> (Reading, WeighingId?) {
  match submission {
    :first(reading) => (reading, none)
    :repeat(ticket, id, figures) => {
      first = state.weighing(id)
      if first.is_departure() and not figures.has_only_pieces() { fail Rejection.bad_arguments }
      (first.reading_again(ticket, figures), id)
    }
  }
}

// A bench is told to weigh again, but not how much it could have lost without a flag.
fn receipt(id: WeighingId, weighing: Weighing) -> Text {
  spec is_asked_again =
    weighing.replaces is none and weighing.finding?.verdict is some(:loss | :gain)
  claim result == if is_asked_again { "OK {id} repeat" } else { "OK {id}" }

  if weighing.is_doubted() { "OK {id} repeat" } else { "OK {id}" }
}
