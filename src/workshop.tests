// Helpers that handle requests as talk.stet does, but without a disk or a connection.
import server/saved_state
import ./commands
import ./protocol
import ./recording
import ./reports
import ./state { State }

// Readings come from `scale`, and the rest from the owner. A rejected request's draft is discarded.
pub fn send(edit state: State, line: Str, scale: Str = "shop") -> Text {
  var draft = copy state
  reply = respond(edit draft, line, scale) catch e { return "ERR {e.name}" }
  state = draft
  reply
}

fn respond(edit state: State, line: Str, scale: Str) -> Text {
  match protocol.parse(line) {
    :query(query) => reports.run(state, query)
    :command(command) => commands.run(edit state, command)
    :submission(submission) => recording.record(edit state, scale, submission, Moment.epoch())
  }
}

// Returns a report's lines.
pub fn report(state: State, line: Str) -> List<Text> {
  var draft = copy state
  lines = send(edit draft, line).lines()
  expect lines[0] == "OK {lines.size - 1}"
  lines[1..].map(text => "{text}")
}

// Returns the numbers of the weighings in a report.
pub fn listed(state: State, line: Str) -> List<Int> {
  report(state, line).map(row => row.cut(' ').0.to_int() else panic("a row begins with a number"))
}

// Returns a job's balance, and the reports of flags, gaps, operations and benches.
pub fn books(state: State, job: Str) -> List<Text> {
  ["BALANCE {job}", "FLAGS", "REPEATS", "GAPS", "OPERATIONS", "BENCHES"].flat_map(
    query => report(state, query)
  )
}

// Returns the number after `key=` in a report's line, without its point.
pub fn field(line: Str, key: Str) -> Int {
  word =
    line.words().first_where(each_word => each_word.starts_with("{key}=")) else panic("no {key}")
  word.trim_prefix("{key}=").replace(".", "").trim_suffix("%").to_int() else panic("not a number")
}

// Returns a workshop that has accepted the lines.
pub fn workshop_after(lines: [Str]) -> State {
  var state = State()
  for line in [
    "SCALE shop 0.002", "SCALE coarse 0.05", "OPERATION file 2", "OPERATION saw 1",
    "OPERATION join 0.5",
  ] {
    expect send(edit state, line) == "OK"
  }

  for line in lines { expect send(edit state, line).starts_with("OK") }

  state
}

// What Dino weighs in and out when he saws up job P's metal. In all but the first of these cuts,
// 4 g are left off the scale with no `?`, so they're flagged as his loss.
pub table Cut         | weighed_in: Str | weighed_out: Str {
  ring_and_offcut     | "bar=10"        | "ring=6 offcut=3.8 scrap=0.15 from=bar"
  only_shank          | "bar=10"        | "shank=6 from=bar"
  only_bar            | "bar=10"        | "bar=6"
  only_shank_and_wire | "bar=10 rod=10" | "shank=8 wire=8 from=bar,rod"
}

pub fn Cut.lines(self) -> List<Text> {
  [
    "ISSUE 1 P 750 {@weighed_in}",
    "IN 2 P dino saw 750 {@weighed_in}",
    "OUT 3 P dino saw 750 {@weighed_out}",
  ]
}

// Returns a workshop in which the cut is weighings 1 to 3, and the lines have followed it.
pub fn after_cut(cut: Cut, lines: [Str] = []) -> State {
  cutting = cut.lines()
  workshop_after(cutting.map(line => line[..]) + lines)
}

// The weighing that a crumb from job P would reopen, or none if `from` would be unknown.
pub fn reopened_by(state: State, from: Str) -> Int? {
  var draft = copy state
  reply = send(edit draft, "CHECK crumb P 750 crumb=0.5 from={from}")
  if reply == "ERR unknown_piece" { return none }
  expect reply.starts_with("OK ")
  field(report(draft, "HISTORY P {state.weighing_count}")[0], "reopens")
}

// Whether `State.rules` would let this change be saved.
pub fn keeps_the_stored_rules(before: State, after: State) -> Bool {
  var tx = saved_state.fake_tx("", Moment.epoch())
  saved_state.run_rules(before, after, edit tx)
  tx.broken_rule is none
}
