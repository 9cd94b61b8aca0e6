// A connection until it has signed in, and all that blank lines do.
import server/listener
import server/saved_state
import server/saved_state_disk
import server/scenarios { close, wait, write_bytes }
import ./clients
import ./running_server { Blank, hello, Pause, send, sign_in, tokens_setting, with_server }
import ./state { database }
import ./talk

with scenarios

// **The greeting.**

test "a client without a token is turned away" {
  with_server(() => {
    greeting = each("HELLO a-guess-at-the-token", "HELLO", "SCALE safe 5", "")
    reply = write_bytes("stranger", "{greeting}\nSCALE safe 5\n", 1s)
    expect reply.bytes() == "ERR denied\n"
    expect reply.is_closed()
  })
}

test "a request may follow HELLO at once" {
  with_server(() => {
    expect send("new", "\r\n{hello("owner")}\r\n\r\nJOBS") == "OK\nOK 0"
  })
}

test "a blank line is passed over" {
  with_server(() => { expect send("owner", "\r\n \nJOBS") == "OK 0" })
}

test "blank lines before HELLO are passed over too" {
  with_server(() => {
    expect send("owner", "SCALE shop 0.002") == "OK"
    expect send("new", "\r\n\n{hello("shop")}") == "OK"
    expect send("new", "ISSUE 1 P 750 bar=10") == "OK 1"

    reply = write_bytes("stranger", "\r\n{each("HELLO a-guess-at-the-token", "STOCK")}\n", 1s)
    expect reply.bytes() == "ERR denied\n" and reply.is_closed()
  })
}

// These can't add up to a greeting that's too long.
type ShortBlank = Blank where it is not :flood

// A pause is a multiple of seven seconds, so that none ends just as a time limit does.
test "a client has a minute to begin signing in, and 30 seconds from its first blank line" (
  blanks: List<(ShortBlank, Pause)>,
) {
  with_server(() => {
    var waited = 0s, began: Duration? = none
    for (blank, pause) in blanks {
      if began is none and blank is not :silence { began = waited }
      deadline = began.map(time => time + 30s) else 60s
      reply = write_bytes("new", blank.text(), 7s * pause)
      waited += 7s * pause
      expect reply.bytes() == "" and reply.is_closed() == (waited > deadline)
      if reply.is_closed() { return }
    }

    sign_in("new", "shop")
  })
}

test "a scale may send blank lines before HELLO, and any number once it has signed in" {
  with_server(() => {
    expect send("owner", "SCALE shop 0.002") == "OK"
    expect write_bytes("new", "\r\n", 20s).bytes() == ""
    expect send("new", "{"\r\n".repeat(100)}{hello("shop")}") == "OK"
    expect send("new", "{"\r\n".repeat(5_000)}ISSUE 1 P 750 bar=10") == "OK 1"

    for _ in 0..40 { expect not write_bytes("new", "\r\n", 2s).is_closed() }
    expect send("new", "ISSUE 2 P 750 rod=10") == "OK 2"
  })
}

test "a stranger who keeps sending blank lines gets no reply, and is closed after 30 seconds" {
  with_server(() => {
    expect write_bytes("stranger", "\r\n", 1s).bytes() == ""
    for n in 1..=15 {
      reply = write_bytes("stranger", "\r\n", 2s)
      expect reply.bytes() == "" and reply.is_closed() == (n == 15)
    }
  })
}

test "blank lines before HELLO count towards its 4,096 bytes" {
  with_server(() => {
    size = each(4_096, 4_097)
    greeting = hello("shop").pad_start(size, '\n')
    cut = each(1, 4_060, 4_090, 4_096)
    expect write_bytes("new", greeting[..cut], 1s).bytes() == ""
    reply = write_bytes("new", "{greeting[cut..]}{each("\n", "\r\n")}", 1s)
    expect reply.bytes() == if size == 4_096 { "OK\n" } else { "ERR too_long\n" }
    expect reply.is_closed() == (size > 4_096)
  })
}

// **Who keeps a place when the server is full.**

// This listener has the real one's options, but only two places.
fn main() {
  tokens = clients.read_tokens()
  with saved_state.Store = saved_state_disk.open_in(database, "data") {
    database.upkeep().run(() => {
      _ = listener.serve(
        "127.0.0.1",
        scenarios.port,
        listener.Options { ..talk.options, max_connections: 2 },
        _ => {},
        connection => talk.handle_connection(edit connection, tokens),
        talk.send_goodbye,
      )
    })
  }
}

// The owner has the first place, and has to keep it.
fn with_one_place_left(scene: fn()) {
  scenarios.run(main, settings: [tokens_setting()], () => {
    expect send("owner", "\r\n{hello("owner")}", 1s) == "OK"
    scene()
    expect send("owner", "JOBS", 1s) == "OK 0"
  })
}

// A scale connects, tries to sign in, and leaves again.
fn try_newcomer() -> Text {
  reply = send("newcomer", hello("shop"), 1s)
  close("newcomer")
  reply
}

// A client sends something and pauses for some seconds. Then a newcomer may try for its place.
data Turn { blank: Blank, pause: Pause, has_newcomer: Bool }

// Returns all that a stranger and the newcomers see, until the stranger has lost its place.
fn play_stranger(turns: [Turn], text_of: fn(Int, Text) -> Text) -> List<Text> {
  var seen: List<Text> = [write_bytes("stranger", "", 1s).bytes().utf8_lossy()]
  for n, turn in turns {
    text = text_of(n, turn.blank.text())
    reply = write_bytes("stranger", text, 1010ms * turn.pause)
    seen.push("{reply.bytes().utf8_lossy()} closed={reply.is_closed()}")
    if reply.is_closed() { break }
    if not turn.has_newcomer { continue }
    answer = try_newcomer()
    seen.push(answer)
    if answer == "OK" { break }
  }

  close("stranger")
  wait(10s)  // By then the place is free again.
  seen
}

test "blank lines keep a stranger's place just as long as part of a line does" (
  turns: List<Turn>,
  blank_turns: u8,
) {
  with_one_place_left(() => {
    with_letters = play_stranger(turns, (_, blank) => "a".repeat(blank.size))
    expect play_stranger(turns, (_, blank) => blank) == with_letters

    // It may also go on from blank lines to part of a line.
    expect with_letters == play_stranger(turns, (n, blank) => {
      if n < blank_turns { blank } else { "a".repeat(blank.size) }
    })
  })
}

test "a stranger who sends blank lines gives way to a scale after five seconds" {
  with_one_place_left(() => {
    blank = each("\n", "\r\n", " \t\r\n")
    for _ in 0..3 { expect write_bytes("stranger", blank, 1s).bytes() == "" }
    expect try_newcomer() == "ERR busy"
    for _ in 0..3 { expect write_bytes("stranger", blank, 1s).bytes() == "" }
    expect write_bytes("stranger", each("", "HEL"), 1s).bytes() == ""
    expect try_newcomer() == "OK"
  })
}

test "a client that has signed in never gives way to a newcomer" (first: Blank, turns: List<Turn>) {
  with_one_place_left(() => {
    expect send("scale", "{first.text()}{hello("shop")}", 1s) == "OK"
    for turn in turns {
      // Each line is ended after the pause, within the time that a line has.
      reply = write_bytes("scale", turn.blank.text(), 1s * turn.pause)
      expect not reply.is_closed()
      if turn.has_newcomer { expect try_newcomer() == "ERR busy" }
      expect send("scale", "\nJOBS", 1s) == "ERR not_allowed"
    }
  })
}
