// These tests fill a listener that has the real one's options, but only two places.
import server/saved_state_disk
import server/scenarios { close, wait, write_bytes }
import ./running_server { Blank, hello, Pause, send, tokens_setting }

with scenarios

fn main() {
  tokens = clients.read_tokens()
  with saved_state.Store = saved_state_disk.open_in(database, "data") {
    database.upkeep().run(() => {
      _ = listener.serve(
        "127.0.0.1",
        scenarios.port,
        listener.Options { ..options, max_connections: 2 },
        _ => {},
        connection => handle_connection(edit connection, tokens),
        send_goodbye,
      )
    })
  }
}

// The owner has the first place, and has to keep it.
fn with_one_place_left(scene: fn()) {
  scenarios.run(main, settings: [tokens_setting()], () => {
    expect send("owner", "\r\n{hello("owner")}", 1s) == "OK"
    scene()
    expect send("owner", "JOBS", 1s) == "OK 0"
  })
}

// A scale connects, tries to sign in, and leaves again.
fn try_newcomer() -> Text {
  reply = send("newcomer", hello("shop"), 1s)
  close("newcomer")
  reply
}

// A client sends something and pauses for some seconds. Then a newcomer may try for its place.
data Turn { blank: Blank, pause: Pause, has_newcomer: Bool }

// Returns all that a stranger and the newcomers see, until the stranger has lost its place.
fn play_stranger(turns: [Turn], text_of: fn(Int, Text) -> Text) -> List<Text> {
  var seen: List<Text> = [write_bytes("stranger", "", 1s).bytes().utf8_lossy()]
  for n, turn in turns {
    text = text_of(n, turn.blank.text())
    reply = write_bytes("stranger", text, 1010ms * turn.pause)
    seen.push("{reply.bytes().utf8_lossy()} closed={reply.is_closed()}")
    if reply.is_closed() { break }
    if not turn.has_newcomer { continue }
    answer = try_newcomer()
    seen.push(answer)
    if answer == "OK" { break }
  }

  close("stranger")
  wait(10s)  // By then the place is free again.
  seen
}

test "blank lines keep a stranger's place just as long as part of a line does" (
  turns: List<Turn>,
  blank_turns: u8,
) {
  with_one_place_left(() => {
    with_letters = play_stranger(turns, (_, blank) => "a".repeat(blank.size))
    expect play_stranger(turns, (_, blank) => blank) == with_letters

    // It may also go on from blank lines to part of a line.
    expect with_letters == play_stranger(turns, (n, blank) => {
      if n < blank_turns { blank } else { "a".repeat(blank.size) }
    })
  })
}

test "a stranger who sends blank lines gives way to a scale after five seconds" {
  with_one_place_left(() => {
    blank = each("\n", "\r\n", " \t\r\n")
    for _ in 0..3 { expect write_bytes("stranger", blank, 1s).bytes() == "" }
    expect try_newcomer() == "ERR busy"
    for _ in 0..3 { expect write_bytes("stranger", blank, 1s).bytes() == "" }
    expect write_bytes("stranger", each("", "HEL"), 1s).bytes() == ""
    expect try_newcomer() == "OK"
  })
}

test "a client that has signed in never gives way to a newcomer" (first: Blank, turns: List<Turn>) {
  with_one_place_left(() => {
    expect send("scale", "{first.text()}{hello("shop")}", 1s) == "OK"
    for turn in turns {
      // Each line is ended after the pause, within the time that a line has.
      reply = write_bytes("scale", turn.blank.text(), 1s * turn.pause)
      expect not reply.is_closed()
      if turn.has_newcomer { expect try_newcomer() == "ERR busy" }
      expect send("scale", "\nJOBS", 1s) == "ERR not_allowed"
    }
  })
}
