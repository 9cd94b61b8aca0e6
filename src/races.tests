// Clients that act at the same time.
import tasks
import server/scenarios
import ./running_server {
  books_with_late_part, finish_a_job, listed, miss_a_part, read_books, send, sign_in, with_server,
}

with scenarios

test "a reading that arrives on two connections at once is counted once" {
  with_server(() => {
    expect send("owner", "SCALE safe 0.002") == "OK"
    sign_in("safe again", "safe")
    replies = simulate(
      only: [],
      () => tasks.map(["safe", "safe again"], name => send(name, "ISSUE 1 J1 750 bar=10")),
    )
    expect replies == ["OK 1", "OK 1"]
  })
}

test "two benches that work on one job at once both count" {
  with_server(() => {
    for request in ["SCALE safe 0.002", "SCALE shop 0.002", "OPERATION file 2"] {
      expect send("owner", request) == "OK"
    }

    expect send("safe", "ISSUE 1 J1 750 safe=10 shop=10") == "OK 1"
    simulate(only: [], () => {
      _ = tasks.map(["safe", "shop"], name => {
        send(name, "IN 2 J1 {name} file 750 {name}=10\nOUT 3 J1 {name} file 750 {name}=9.9")
      })
    })

    expect send("owner", "JOBS")
      == "OK 1\nJ1 issued=15.000000 pieces=14.850000 scrap=0.000000 loss=0.150000"
    expect send("owner", "BENCHES")
      == "OK 2\nsafe visits=1 flagged=0 loss=0.075000\nshop visits=1 flagged=0 loss=0.075000"
  })
}

test "when two scales repeat a weighing at once, only one replaces it" {
  with_server(() => {
    for request in ["SCALE safe 0.002", "SCALE shop 0.002"] {
      expect send("owner", request) == "OK"
    }

    expect send("safe", "ISSUE 1 J1 750 bar=10\nCHECK 2 J1 750 bar=1") == "OK 1\nOK 2 repeat"
    replies = simulate(
      only: [],
      () => tasks.map(["safe", "shop"], name => send(name, "REPEAT 3 2 750 bar=10")),
    )
    expect replies.sorted() == ["ERR not_to_repeat", "OK 3"]
  })
}

test "when two scales report a late part at once, it's taken out of the loss once" {
  with_server(() => {
    miss_a_part()
    replies = simulate(
      only: [],
      () => tasks.map(["safe", "shop"], name => send(name, "CHECK 4 P 750 {name}=3.95 from=bar")),
    )
    expect replies.sorted() == ["ERR unknown_piece", "OK 4"]
    expect read_books() == books_with_late_part
  })
}

test "when a job is closed just as metal is issued to it, only one of the two happens" {
  with_server(() => {
    finish_a_job()
    requests: [(Str, Str)] = [("owner", "CLOSE P"), ("shop", "ISSUE 6 P 750 bar=1")]
    replies = simulate(only: [], () => tasks.map(requests, ((name, line)) => send(name, line)))
    is_closed = listed("CLOSED") == ["P"]
    expect replies == if is_closed { ["OK", "ERR closed"] } else { ["ERR not_empty", "OK 6"] }
  })
}
