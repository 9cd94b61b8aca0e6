// What survives a power loss, a crash or a failing disk.
import server/scenarios
import ./running_server {
  books_with_late_part, finish_a_job, listed, miss_a_part, read_books, reconnect,
  restart_after_power_loss, send, with_server,
}

with scenarios

// **Restarts.**

test "confirmed weighings survive a power failure" {
  with_server(() => {
    expect send("owner", "SCALE safe 0.002") == "OK"
    expect send("safe", "ISSUE 1 J1 750 bar=10") == "OK 1"

    restart_after_power_loss()
    expect send("owner", "JOBS")
      == "OK 1\nJ1 issued=7.500000 pieces=7.500000 scrap=0.000000 loss=0.000000"
    expect send("owner", "BALANCE J2") == "ERR unknown_job"
  })
}

test "a job stays closed after a restart, until the owner opens it" {
  with_server(() => {
    finish_a_job()
    expect send("owner", "CLOSE P") == "OK"

    restart_after_power_loss()
    expect send("owner", "STOCK")
      == "OK 1\nopen=0 closed=1 issued=7.500000 held=0.000000 delivered=4.498500 returned=2.850000 scrap=0.112500 loss=0.039000"
    for line in ["ISSUE 6 P 750 bar=1", "CHECK 6 P 750 chip=0.04 from=#3"] {
      expect send("shop", line) == "ERR closed"
    }

    expect send("owner", "VOID 5") == "ERR closed"
    expect send("shop", "RETURN 5 P 750 offcut=3.8") == "OK 5"
    expect send("owner", "CLOSE Z") == "ERR unknown_job"
    expect send("owner", "OPEN P\nVOID 5") == "OK\nOK"
    history = send("owner", "HISTORY P 2")
    time = history.lines()[1].words().list()[1]
    expect send("owner", "HELD") == "OK 1\n3 {time} P idle gold=2.850000 | offcut=3.800"
    expect send("owner", "VOID 3") == "ERR moved_on"
    expect send("owner", "VOID 4") == "OK"
    expect send("owner", "BALANCE P").lines() == [
      "OK 3",
      "P issued=7.500000 pieces=7.350000 scrap=0.112500 loss=0.037500",
      "offcut alloy=750 weight=3.800 gold=2.850000",
      "ring alloy=750 weight=6.000 gold=4.500000",
    ]
  })
}

test "the owner reads a closed job's statement after a restart, and the books stay as they were" {
  with_server(() => {
    finish_a_job()
    expect send("owner", "CLOSE P") == "OK"

    restart_after_power_loss()
    books = "BALANCE P\nHISTORY P\nSTOCK"
    before = send("owner", books)
    expect send("owner", "STATEMENT P 750")
      == "OK 1\nP alloy=750 issued=10.00 held=0.00 delivered=6.00 returned=3.80 scrap=0.15 loss=0.05"
    expect send("shop", "STATEMENT P 750") == "ERR not_allowed"
    expect send("owner", books) == before
  })
}

test "a confirmed loss that a crumb has lifted stays in GAPS, as does work that wasn't weighed in" {
  with_server(() => {
    for request in ["SCALE shop 0.002", "OPERATION saw 1", "OPERATION file 2"] {
      expect send("owner", request) == "OK"
    }

    for (line, reply) in [
      ("ISSUE 1 P 750 bar=10", "OK 1"),
      ("IN 2 P dino saw 750 bar=10", "OK 2"),
      ("OUT 3 P dino saw 750 bar=6", "OK 3 repeat"),
      ("REPEAT 4 3 750 bar=6", "OK 4"),
      ("CHECK 5 P 750 crumb=0.01 x=? from=#4", "OK 5"),
      ("ISSUE 6 Q 750 a=100", "OK 6"),
      ("OUT 7 Q dino file 750 a=98", "OK 7"),
    ] {
      expect send("shop", line) == reply
    }

    expect send("owner", "FLAGS") == "OK 0" and listed("GAPS") == ["4", "5", "7"]

    restart_after_power_loss()
    expect listed("GAPS") == ["4", "5", "7"]
    expect listed("GAPS 5") == ["7"]
  })
}

test "after a restart, a speck of dust doesn't explain the loss of a ring that's weighed with it" {
  with_server(() => {
    expect send("owner", "SCALE shop 0.002\nOPERATION file 2") == "OK\nOK"
    expect send("shop", "ISSUE 1 P 750 coil=500 ring=10") == "OK 1"
    expect send("shop", "OUT 2 P dino file 750 coil=499.99 dust=?") == "OK 2"

    restart_after_power_loss()
    expect send("shop", "CHECK 3 P 750 ring=1 dust=0.01") == "OK 3 repeat"
    expect send("owner", "FLAGS").ends_with(
      "| loss stretch=gap since=1 difference=9.000 tolerance=0.010 allowance=0.010 loss=6.750000 | to_repeat"
    )
  })
}

// **Faults partway through a write.**

// This runs many times, with a crash, a power loss, a full disk or a failed sync at each write.
test "whatever fails, a confirmed weighing is kept, and one that's sent again is counted once" {
  with_server(() => {
    expect send("owner", "SCALE safe 0.002") == "OK"
    reply = simulate(() => send("safe", "ISSUE 1 J1 750 bar=10"))

    reconnect()
    once = "OK 1\nJ1 issued=7.500000 pieces=7.500000 scrap=0.000000 loss=0.000000"
    jobs = send("owner", "JOBS")
    expect jobs == once or (jobs == "OK 0" and reply != "OK 1")
    expect send("safe", "ISSUE 1 J1 750 bar=10") == "OK 1"
    expect send("owner", "JOBS") == once
  })
}

const late_part = "CHECK 4 P 750 head=3.95 from=bar"

test "whatever fails, a late part is recorded and clears its bench, or does neither" {
  with_server(() => {
    miss_a_part()
    before = read_books()
    reply = simulate(() => send("safe", late_part))

    reconnect()
    after = read_books()
    expect after == books_with_late_part or (after == before and reply != "OK 4")
    expect send("safe", late_part) == "OK 4"
    expect read_books() == books_with_late_part
  })
}

fn take_stock() -> Text { send("owner", "JOBS\nCLOSED\nHELD\nSTOCK") }

test "whatever fails, a delivery moves the job, HELD and STOCK together, and only once" {
  with_server(() => {
    expect send("owner", "SCALE safe 0.002") == "OK"
    expect send("safe", "ISSUE 1 P 750 ring=10") == "OK 1"
    before = take_stock()
    reply = simulate(() => send("safe", "DELIVER 2 P 750 ring=10"))

    reconnect()
    delivered = """
      OK 1
      P issued=7.500000 pieces=7.500000 scrap=0.000000 loss=0.000000 held=0.000000 delivered=7.500000 returned=0.000000
      OK 0
      OK 0
      OK 1
      open=1 closed=0 issued=7.500000 held=0.000000 delivered=7.500000 returned=0.000000 scrap=0.000000 loss=0.000000
      """
    after = take_stock()
    expect after == delivered or (after == before and reply != "OK 2")
    expect send("safe", "DELIVER 2 P 750 ring=10") == "OK 2"
    expect take_stock() == delivered
  })
}
