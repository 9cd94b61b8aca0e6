// The requests that write. Each edits a draft of the State, which is discarded if the request is
// rejected, so none has to undo its earlier edits.
import ./protocol { Command }
import ./rejection { Rejection }
import ./state { max_scales, Scale, State }

// Carries out one of the owner's commands.
pub fn run(edit state: State, command: Command) {
  match command {
    :set_scale(name, tolerance) => {
      if state.scales.size() >= max_scales and not state.scales.has(name) { fail Rejection.full }
      state.scales.put(name, Scale { tolerance })
    }
  }
}
