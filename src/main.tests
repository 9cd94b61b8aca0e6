// These tests run the real main on a simulated network, disk and clock.
import tasks
import server/scenarios { checkpoint, send_sigterm, wait, write_bytes }
import ./running_server {
  Blank, hello, listed, Pause, reconnect, restart_after_power_loss, send, sign_in, with_server,
}
import ./workshop { Cut }

with scenarios

test "confirmed weighings survive a power failure" {
  with_server(() => {
    expect send("owner", "SCALE safe 0.002") == "OK"
    expect send("safe", "ISSUE 1 J1 750 bar=10") == "OK 1"

    restart_after_power_loss()
    expect send("owner", "JOBS")
      == "OK 1\nJ1 issued=7.500000 pieces=7.500000 scrap=0.000000 loss=0.000000"
    expect send("owner", "BALANCE J2") == "ERR unknown_job"
  })
}

// This runs many times, with a crash, a power loss, a full disk or a failed sync at each write.
test "whatever fails, a confirmed weighing is kept, and one that's sent again is counted once" {
  with_server(() => {
    expect send("owner", "SCALE safe 0.002") == "OK"
    reply = simulate(() => send("safe", "ISSUE 1 J1 750 bar=10"))

    reconnect()
    once = "OK 1\nJ1 issued=7.500000 pieces=7.500000 scrap=0.000000 loss=0.000000"
    jobs = send("owner", "JOBS")
    expect jobs == once or (jobs == "OK 0" and reply != "OK 1")
    expect send("safe", "ISSUE 1 J1 750 bar=10") == "OK 1"
    expect send("owner", "JOBS") == once
  })
}

test "a reading that arrives on two connections at once is counted once" {
  with_server(() => {
    expect send("owner", "SCALE safe 0.002") == "OK"
    sign_in("safe again", "safe")
    replies = simulate(
      only: [],
      () => tasks.map(["safe", "safe again"], name => send(name, "ISSUE 1 J1 750 bar=10")),
    )
    expect replies == ["OK 1", "OK 1"]
  })
}

test "a client without a token is turned away" {
  with_server(() => {
    greeting = each("HELLO a-guess-at-the-token", "HELLO", "SCALE safe 5", "")
    reply = write_bytes("stranger", "{greeting}\nSCALE safe 5\n", 1s)
    expect reply.bytes() == "ERR denied\n"
    expect reply.is_closed()
  })
}

test "a scale can't do what's for the owner" {
  with_server(() => {
    for request in [
      "SCALE safe 5", "OPERATION file 90", "VOID 1", "BALANCE J1", "JOBS", "FLAGS", "REPEATS",
      "GAPS", "CLOSE J1", "OPEN J1", "CLOSED", "HELD", "STOCK", "STATEMENT P 750",
    ] {
      expect send("safe", request) == "ERR not_allowed"
    }
  })
}

test "a scale gets the same refusal whatever the books hold, and the owner can't send readings" {
  with_server(() => {
    expect send("owner", "SCALE safe 0.002\nSCALE owner 0.002") == "OK\nOK"
    expect send("safe", "ISSUE 1 J1 750 bar=10\nCHECK 2 J1 750 bar=9") == "OK 1\nOK 2 repeat"
    before = send("owner", "HISTORY J1")
    for request in [
      "BALANCE J1", "BALANCE J2", "HISTORY J1", "HISTORY J2", "HISTORY J1 1", "JOBS J1", "FLAGS 1",
      "REPEATS 1", "GAPS 1", "OPERATIONS", "BENCHES", "BENCHES anna", "VOID 2", "VOID 3",
      "STATEMENT J1 750", "STATEMENT J2 750",
    ] {
      expect send("safe", request) == "ERR not_allowed"
    }

    for request in [
      "ISSUE 3 J1 750 rod=1",
      "CHECK 3 J1 750 bar=9",
      "REPEAT 3 2 750 bar=10",
      "DELIVER 3 J1 750 bar=9",
      "RETURN 3 J1 750 bar=9",
    ] {
      expect send("owner", request) == "ERR not_allowed"
    }

    expect send("owner", "HISTORY J1") == before
  })
}

test "a connection stays open over lunch" {
  with_server(() => {
    wait(3h, jumps: 3)
    expect send("owner", "SCALE safe 0.002") == "OK"
  })
}

test "a blank line is passed over" {
  with_server(() => { expect send("owner", "\r\n \nJOBS") == "OK 0" })
}

test "blank lines before HELLO are passed over too" {
  with_server(() => {
    expect send("owner", "SCALE shop 0.002") == "OK"
    expect send("new", "\r\n\n{hello("shop")}") == "OK"
    expect send("new", "ISSUE 1 P 750 bar=10") == "OK 1"

    reply = write_bytes("stranger", "\r\n{each("HELLO a-guess-at-the-token", "STOCK")}\n", 1s)
    expect reply.bytes() == "ERR denied\n" and reply.is_closed()
  })
}

// These can't add up to a greeting that's too long.
type ShortBlank = Blank where it is not :flood

// A pause is a multiple of seven seconds, so that none ends just as a time limit does.
test "a client has a minute to begin signing in, and 30 seconds from its first blank line" (
  blanks: List<(ShortBlank, Pause)>,
) {
  with_server(() => {
    var waited = 0s, began: Duration? = none
    for (blank, pause) in blanks {
      if began is none and blank is not :silence { began = waited }
      deadline = began.map(time => time + 30s) else 60s
      reply = write_bytes("new", blank.text(), 7s * pause)
      waited += 7s * pause
      expect reply.bytes() == "" and reply.is_closed() == (waited > deadline)
      if reply.is_closed() { return }
    }

    sign_in("new", "shop")
  })
}

test "a scale may send blank lines before HELLO, and any number once it has signed in" {
  with_server(() => {
    expect send("owner", "SCALE shop 0.002") == "OK"
    expect write_bytes("new", "\r\n", 20s).bytes() == ""
    expect send("new", "{"\r\n".repeat(100)}{hello("shop")}") == "OK"
    expect send("new", "{"\r\n".repeat(5_000)}ISSUE 1 P 750 bar=10") == "OK 1"

    for _ in 0..40 { expect not write_bytes("new", "\r\n", 2s).is_closed() }
    expect send("new", "ISSUE 2 P 750 rod=10") == "OK 2"
  })
}

test "a stranger who keeps sending blank lines gets no reply, and is closed after 30 seconds" {
  with_server(() => {
    expect write_bytes("stranger", "\r\n", 1s).bytes() == ""
    for n in 1..=15 {
      reply = write_bytes("stranger", "\r\n", 2s)
      expect reply.bytes() == "" and reply.is_closed() == (n == 15)
    }
  })
}

test "blank lines before HELLO count towards its 4,096 bytes" {
  with_server(() => {
    size = each(4_096, 4_097)
    greeting = hello("shop").pad_start(size, '\n')
    cut = each(1, 4_060, 4_090, 4_096)
    expect write_bytes("new", greeting[..cut], 1s).bytes() == ""
    reply = write_bytes("new", "{greeting[cut..]}{each("\n", "\r\n")}", 1s)
    expect reply.bytes() == if size == 4_096 { "OK\n" } else { "ERR too_long\n" }
    expect reply.is_closed() == (size > 4_096)
  })
}

test "a request may follow HELLO at once" {
  with_server(() => {
    expect send("new", "\r\n{hello("owner")}\r\n\r\nJOBS") == "OK\nOK 0"
  })
}

test "a rejected request leaves the connection open" {
  with_server(() => {
    expect send("owner", "SCALE safe heavy") == "ERR bad_number"
    expect send("owner", "SCALE safe 0.002\r") == "OK"
  })
}

test "a command with too few or too many arguments leaves the connection open" {
  with_server(() => {
    client = each("owner", "shop")
    for word in [
      "ISSUE", "IN", "OUT", "CHECK", "DELIVER", "RETURN", "REPEAT", "SCALE", "OPERATION", "VOID",
      "CLOSE", "OPEN", "BALANCE", "STATEMENT", "HISTORY",
    ] {
      expect send(client, word) == "ERR bad_arguments"
    }

    for word in [
      "JOBS", "CLOSED", "FLAGS", "REPEATS", "GAPS", "HELD", "STOCK", "OPERATIONS", "BENCHES",
    ] {
      expect send(client, "{word} 1 2") == "ERR bad_arguments"
    }

    expect not write_bytes(client, "", 1s).is_closed()
  })
}

test "a line that isn't a command closes the connection, and the lines after it aren't run" {
  with_server(() => {
    line = each("CIAO", "stock", "STOCKS", hello("owner"))
    reply = write_bytes(each("owner", "shop"), "{line}\nSCALE safe 0.002\n", 1s)
    expect reply.bytes() == "ERR unknown_command\n"
    expect reply.is_closed()
  })
}

test "a line that's too long closes the connection" {
  with_server(() => {
    reply = write_bytes("owner", "SCALE {"a".repeat(5_000)} 0.002\n", 1s)
    expect reply.bytes() == "ERR too_long\n"
    expect reply.is_closed()
  })
}

test "a shutdown doesn't wait for an idle client" {
  with_server(() => {
    expect send("owner", "SCALE safe 0.002") == "OK"
    expect write_bytes("new", "", 1s).bytes() == ""
    since = checkpoint()
    send_sigterm()
    expect since.exit_codes() == [0]
    expect checkpoint().at - since.at < 1000
  })
}

test "a shutdown waits under four seconds for a greeting that has begun" {
  with_server(() => {
    expect write_bytes("new", each("HEL", "\r\n"), 1s).bytes() == ""
    since = checkpoint()
    send_sigterm()
    expect since.exit_codes() == [0]
    expect checkpoint().at - since.at < 4000
  })
}

test "two benches that work on one job at once both count" {
  with_server(() => {
    for request in ["SCALE safe 0.002", "SCALE shop 0.002", "OPERATION file 2"] {
      expect send("owner", request) == "OK"
    }

    expect send("safe", "ISSUE 1 J1 750 safe=10 shop=10") == "OK 1"
    simulate(only: [], () => {
      _ = tasks.map(["safe", "shop"], name => {
        send(name, "IN 2 J1 {name} file 750 {name}=10\nOUT 3 J1 {name} file 750 {name}=9.9")
      })
    })

    expect send("owner", "JOBS")
      == "OK 1\nJ1 issued=15.000000 pieces=14.850000 scrap=0.000000 loss=0.150000"
    expect send("owner", "BENCHES")
      == "OK 2\nsafe visits=1 flagged=0 loss=0.075000\nshop visits=1 flagged=0 loss=0.075000"
  })
}

test "when two scales repeat a weighing at once, only one replaces it" {
  with_server(() => {
    for request in ["SCALE safe 0.002", "SCALE shop 0.002"] {
      expect send("owner", request) == "OK"
    }

    expect send("safe", "ISSUE 1 J1 750 bar=10\nCHECK 2 J1 750 bar=1") == "OK 1\nOK 2 repeat"
    replies = simulate(
      only: [],
      () => tasks.map(["safe", "shop"], name => send(name, "REPEAT 3 2 750 bar=10")),
    )
    expect replies.sorted() == ["ERR not_to_repeat", "OK 3"]
  })
}

// Dino has weighed out only the shank, so 4 g are pinned on him.
fn miss_a_part() {
  for request in ["SCALE safe 0.002", "SCALE shop 0.002", "OPERATION saw 1"] {
    expect send("owner", request) == "OK"
  }

  expect send("shop", Cut.only_shank.lines().join("\n")) == "OK 1\nOK 2\nOK 3 repeat"
}

const late_part = "CHECK 4 P 750 head=3.95 from=bar"

const books_with_late_part = """
  OK 1
  P issued=7.500000 pieces=7.462500 scrap=0.000000 loss=0.037500
  OK 1
  dino visits=0 flagged=0 loss=0.000000
  OK 0
  """

fn read_books() -> Text { send("owner", "JOBS\nBENCHES\nFLAGS") }

test "whatever fails, a late part is recorded and clears its bench, or does neither" {
  with_server(() => {
    miss_a_part()
    before = read_books()
    reply = simulate(() => send("safe", late_part))

    reconnect()
    after = read_books()
    expect after == books_with_late_part or (after == before and reply != "OK 4")
    expect send("safe", late_part) == "OK 4"
    expect read_books() == books_with_late_part
  })
}

test "when two scales report a late part at once, it's taken out of the loss once" {
  with_server(() => {
    miss_a_part()
    replies = simulate(
      only: [],
      () => tasks.map(["safe", "shop"], name => send(name, "CHECK 4 P 750 {name}=3.95 from=bar")),
    )
    expect replies.sorted() == ["ERR unknown_piece", "OK 4"]
    expect read_books() == books_with_late_part
  })
}

// Job P has delivered its ring and returned its offcut, in weighings 4 and 5.
fn finish_a_job() {
  for request in ["SCALE shop 0.002", "OPERATION saw 1"] { expect send("owner", request) == "OK" }

  expect send("shop", Cut.ring_and_offcut.lines().join("\n")) == "OK 1\nOK 2\nOK 3"
  expect send("shop", "DELIVER 4 P 750 ring=5.998\nRETURN 5 P 750 offcut=3.8") == "OK 4\nOK 5"
}

test "a job stays closed after a restart, until the owner opens it" {
  with_server(() => {
    finish_a_job()
    expect send("owner", "CLOSE P") == "OK"

    restart_after_power_loss()
    expect send("owner", "STOCK")
      == "OK 1\nopen=0 closed=1 issued=7.500000 held=0.000000 delivered=4.498500 returned=2.850000 scrap=0.112500 loss=0.039000"
    for line in ["ISSUE 6 P 750 bar=1", "CHECK 6 P 750 chip=0.04 from=#3"] {
      expect send("shop", line) == "ERR closed"
    }

    expect send("owner", "VOID 5") == "ERR closed"
    expect send("shop", "RETURN 5 P 750 offcut=3.8") == "OK 5"
    expect send("owner", "CLOSE Z") == "ERR unknown_job"
    expect send("owner", "OPEN P\nVOID 5") == "OK\nOK"
    history = send("owner", "HISTORY P 2")
    time = history.lines()[1].words().list()[1]
    expect send("owner", "HELD") == "OK 1\n3 {time} P idle gold=2.850000 | offcut=3.800"
    expect send("owner", "VOID 3") == "ERR moved_on"
    expect send("owner", "VOID 4") == "OK"
    expect send("owner", "BALANCE P").lines() == [
      "OK 3",
      "P issued=7.500000 pieces=7.350000 scrap=0.112500 loss=0.037500",
      "offcut alloy=750 weight=3.800 gold=2.850000",
      "ring alloy=750 weight=6.000 gold=4.500000",
    ]
  })
}

test "the owner reads a closed job's statement after a restart, and the books stay as they were" {
  with_server(() => {
    finish_a_job()
    expect send("owner", "CLOSE P") == "OK"

    restart_after_power_loss()
    books = "BALANCE P\nHISTORY P\nSTOCK"
    before = send("owner", books)
    expect send("owner", "STATEMENT P 750")
      == "OK 1\nP alloy=750 issued=10.00 held=0.00 delivered=6.00 returned=3.80 scrap=0.15 loss=0.05"
    expect send("shop", "STATEMENT P 750") == "ERR not_allowed"
    expect send("owner", books) == before
  })
}

test "when a job is closed just as metal is issued to it, only one of the two happens" {
  with_server(() => {
    finish_a_job()
    requests: [(Str, Str)] = [("owner", "CLOSE P"), ("shop", "ISSUE 6 P 750 bar=1")]
    replies = simulate(only: [], () => tasks.map(requests, ((name, line)) => send(name, line)))
    is_closed = listed("CLOSED") == ["P"]
    expect replies == if is_closed { ["OK", "ERR closed"] } else { ["ERR not_empty", "OK 6"] }
  })
}

fn take_stock() -> Text { send("owner", "JOBS\nCLOSED\nHELD\nSTOCK") }

test "whatever fails, a delivery moves the job, HELD and STOCK together, and only once" {
  with_server(() => {
    expect send("owner", "SCALE safe 0.002") == "OK"
    expect send("safe", "ISSUE 1 P 750 ring=10") == "OK 1"
    before = take_stock()
    reply = simulate(() => send("safe", "DELIVER 2 P 750 ring=10"))

    reconnect()
    delivered = """
      OK 1
      P issued=7.500000 pieces=7.500000 scrap=0.000000 loss=0.000000 held=0.000000 delivered=7.500000 returned=0.000000
      OK 0
      OK 0
      OK 1
      open=1 closed=0 issued=7.500000 held=0.000000 delivered=7.500000 returned=0.000000 scrap=0.000000 loss=0.000000
      """
    after = take_stock()
    expect after == delivered or (after == before and reply != "OK 2")
    expect send("safe", "DELIVER 2 P 750 ring=10") == "OK 2"
    expect take_stock() == delivered
  })
}

test "a confirmed loss that a crumb has lifted stays in GAPS, as does work that wasn't weighed in" {
  with_server(() => {
    for request in ["SCALE shop 0.002", "OPERATION saw 1", "OPERATION file 2"] {
      expect send("owner", request) == "OK"
    }

    for (line, reply) in [
      ("ISSUE 1 P 750 bar=10", "OK 1"),
      ("IN 2 P dino saw 750 bar=10", "OK 2"),
      ("OUT 3 P dino saw 750 bar=6", "OK 3 repeat"),
      ("REPEAT 4 3 750 bar=6", "OK 4"),
      ("CHECK 5 P 750 crumb=0.01 x=? from=#4", "OK 5"),
      ("ISSUE 6 Q 750 a=100", "OK 6"),
      ("OUT 7 Q dino file 750 a=98", "OK 7"),
    ] {
      expect send("shop", line) == reply
    }

    expect send("owner", "FLAGS") == "OK 0" and listed("GAPS") == ["4", "5", "7"]

    restart_after_power_loss()
    expect listed("GAPS") == ["4", "5", "7"]
    expect listed("GAPS 5") == ["7"]
  })
}

test "after a restart, a speck of dust doesn't explain the loss of a ring that's weighed with it" {
  with_server(() => {
    expect send("owner", "SCALE shop 0.002\nOPERATION file 2") == "OK\nOK"
    expect send("shop", "ISSUE 1 P 750 coil=500 ring=10") == "OK 1"
    expect send("shop", "OUT 2 P dino file 750 coil=499.99 dust=?") == "OK 2"

    restart_after_power_loss()
    expect send("shop", "CHECK 3 P 750 ring=1 dust=0.01") == "OK 3 repeat"
    expect send("owner", "FLAGS").ends_with(
      "| loss stretch=gap since=1 difference=9.000 tolerance=0.010 allowance=0.010 loss=6.750000 | to_repeat"
    )
  })
}
