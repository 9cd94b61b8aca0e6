// Records what a scale sends. This edits a draft of the State, which is discarded if the line is
// rejected, so nothing has to undo its earlier edits.
import ./assessment
import ./book { Piece }
import ./late_parts
import ./ledger
import ./protocol { Submission }
import ./readings { Reading }
import ./rejection { Rejection }
import ./repeats
import ./state { State }
import ./units { Name, WeighingId }
import ./weighings { Weighing }

// Returns the reply.
pub fn record(edit state: State, scale: Name, submission: Submission, time: Moment) -> Text {
  claim if succeeds { state.charges_fairly_since(old state) }
  claim if succeeds { state.keeps_history_since(old state) }
  claim if succeeds { is_recorded(old state, state, scale, result) }

  // A new weighing is stored as it was sent, and a repeat keeps its own rules too.
  claim if succeeds and new_weighing(old state, state) is some(stored) {
    match submission {
      :first(reading) => stored.reading == reading and stored.replaces is none
      :repeat(ticket, id, figures) =>
        repeats.keeps_the_rules(stored, old state, ticket, id, figures)
    }
  }

  match submission {
    :first(reading) => record_first(edit state, scale, reading, time)
    :repeat(ticket, id, figures) => repeats.record(edit state, scale, ticket, id, figures, time)
  }
}

fn record_first(edit state: State, scale: Name, reading: Reading, time: Moment) -> Text {
  if earlier_reply(state, scale, reading, replaces: none) is some(reply) { return reply }
  if state.is_closed(reading.job) { fail Rejection.closed }
  weighing = add_weighing(edit state, scale, reading, time, Inherited {})
  receipt(state.weighing_count, weighing)
}

// A line that's sent again gets the reply that it had. This is none if its ticket is new.
pub fn earlier_reply(state: State, scale: Name, reading: Reading, replaces: WeighingId?) -> Text? {
  (id, earlier) = try state.weighings.find(it => it.ticket, (scale, reading.ticket))
  if earlier.reading != reading or earlier.replaces != replaces { fail Rejection.ticket_used }
  receipt(id, earlier)
}

// What a repeat takes from the weighing that it replaces. Any other weighing inherits nothing.
pub data Inherited {
  replaces: WeighingId? = none,
  late_part: Piece? = none,
  max_allowance: Size? = none,
}

// Judges a reading and enters it in the books, under the next number.
pub fn add_weighing(
  edit state: State,
  scale: Name,
  reading: Reading,
  time: Moment,
  inherited: Inherited,
) -> Weighing {
  proved require inherited.late_part == repeats.late_part_for(state, inherited.replaces)
  proved require inherited.max_allowance == repeats.max_allowance_for(state, inherited.replaces)
  claim if succeeds { state.charges_fairly_since(old state) }
  claim if succeeds { state.keeps_history_since(old state) }
  claim if succeeds {
    state.weighing_count == old state.weighing_count + 1
      and state.weighings.row(state.weighing_count) is some(stored)
      and stored == Weighing { ..result, status: stored.status }
  }

  claim if succeeds {
    result.scale == scale
      and result.reading == reading
      and result.replaces == inherited.replaces
      and is_judged(result, old state)
  }

  claim if succeeds and inherited.max_allowance is some(most) {
    assessment.is_allowed_at_most(result.entry, result.finding, most)
  }

  id = state.weighing_count + 1
  tolerance = state.tolerance(scale)
  late_part = late_parts.find(state, reading, inherited.late_part)
  if late_part is some(part) { ledger.reopen(edit state, part.weighing) }
  prove inherited.max_allowance == repeats.max_allowance_for(state, inherited.replaces)
  (entry, finding) =
    assessment.assess(state, reading, late_part, id, tolerance, inherited.max_allowance)
  weighing = Weighing {
    scale,
    time,
    reading,
    replaces: inherited.replaces,
    entry,
    finding,
    late_part,
  }

  ledger.add(edit state, id, weighing)
  weighing
}

// A bench is told to weigh again, but not how much it could have lost without a flag.
pub fn receipt(id: WeighingId, weighing: Weighing) -> Text {
  spec is_asked_again =
    weighing.replaces is none and weighing.finding?.verdict is some(:loss | :gain)
  claim result == if is_asked_again { "OK {id} repeat" } else { "OK {id}" }

  if weighing.is_doubted() { "OK {id} repeat" } else { "OK {id}" }
}

// A line that gets no new number changes nothing. Any other is stored in a job that isn't closed,
// and the reply has its number and its verdict.
pub spec fn is_recorded(before: State, after: State, scale: Name, reply: Text) -> Bool {
  if after.weighing_count != before.weighing_count + 1 { return identical(after, before) }
  stored = new_weighing(before, after) else return false
  stored.scale == scale
    and before.jobs.row(stored.reading.job)?.is_closed != true
    and is_judged(stored, before)
    and reply == receipt(before.weighing_count + 1, stored)
}

pub spec fn new_weighing(before: State, after: State) -> Weighing? {
  id = before.weighing_count + 1
  if after.weighing_count == id { after.weighings.row(id) } else { none }
}

// A weighing is judged unless it's an issue or has a `?`, and by the tolerance that its scale had.
spec fn is_judged(weighing: Weighing, before: State) -> Bool {
  scale = before.scales.row(weighing.scale) else return false
  if weighing.finding is some(finding) {
    finding.answers_to(weighing.entry, weighing.reading, scale.tolerance)
  } else {
    weighing.reading.point is :issue or weighing.reading.figures.unweighed is not none
  }
}
