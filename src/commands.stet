// The requests that write. Each edits a draft of the State, which is discarded if the request is
// rejected, so none has to undo its earlier edits.
import ./book { Book }
import ./metal
import ./protocol { Command }
import ./readings { Reading }
import ./rejection { Rejection }
import ./state { max_scales, Scale, State, Weighing }
import ./units { Name }

// Carries out one of the owner's commands, and returns the reply.
pub fn run(edit state: State, command: Command) -> Text {
  match command {
    :set_scale(name, tolerance) => {
      if state.scales.size() >= max_scales and not state.scales.has(name) { fail Rejection.full }
      state.scales.put(name, Scale { tolerance })
    }
  }

  "OK"
}

// Records a scale's reading, and returns the reply.
pub fn record(edit state: State, scale: Name, reading: Reading, time: Moment) -> Text {
  if state.weighings.find(it => it.ticket, (scale, reading.ticket)) is some((id, earlier)) {
    if earlier.reading != reading { fail Rejection.ticket_used }
    return "OK {id}"
  }

  if not state.scales.has(scale) { fail Rejection.unknown_scale }
  id = state.weighing_count + 1
  Reading { point, figures, .. } = reading
  job = if point is :issue {
    state.jobs.get(reading.job) else Book()
  } else {
    state.book(reading.job)
  }

  entry = if point is :issue {
    metal.issue(figures)
  } else {
    metal.rework(metal.find_sources(job, figures), point, figures)
  }

  state.jobs.put(reading.job, job.post(entry))
  state.weighings.insert(id, Weighing { scale, time, reading, entry })
  state.weighing_count = id
  "OK {id}"
}
