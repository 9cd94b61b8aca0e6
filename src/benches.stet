// The loss that's pinned on each bench.
import ./state { State }
import ./units { Name }
import ./weighings { Weighing }

// The sums of the visits that were weighed at both ends. `loss` is in micrograms of pure gold.
pub data Bench { visits: Size = 0, flagged: Size = 0, loss: Int = 0 }

// With a `sign` of -1, this takes the weighing away again.
pub fn add_visit(edit state: State, name: Name, weighing: Weighing, sign: Int) {
  var bench = state.benches.get(name) else Bench {}
  bench.visits += sign
  if weighing.is_flagged() { bench.flagged += sign }
  bench.loss += sign * weighing.entry.loss
  state.benches.put(name, bench)
}
