// What keeps a connection open once it has signed in, and what ends one.
import server/scenarios { checkpoint, send_sigterm, wait, write_bytes }
import ./running_server { hello, send, with_server }

with scenarios

test "a connection stays open over lunch" {
  with_server(() => {
    wait(3h, jumps: 3)
    expect send("owner", "SCALE safe 0.002") == "OK"
  })
}

test "a rejected request leaves the connection open" {
  with_server(() => {
    expect send("owner", "SCALE safe heavy") == "ERR bad_number"
    expect send("owner", "SCALE safe 0.002\r") == "OK"
  })
}

test "a command with too few or too many arguments leaves the connection open" {
  with_server(() => {
    client = each("owner", "shop")
    for word in [
      "ISSUE", "IN", "OUT", "CHECK", "DELIVER", "RETURN", "REPEAT", "SCALE", "OPERATION", "VOID",
      "CLOSE", "OPEN", "BALANCE", "STATEMENT", "HISTORY",
    ] {
      expect send(client, word) == "ERR bad_arguments"
    }

    for word in [
      "JOBS", "CLOSED", "FLAGS", "REPEATS", "GAPS", "HELD", "STOCK", "OPERATIONS", "BENCHES",
    ] {
      expect send(client, "{word} 1 2") == "ERR bad_arguments"
    }

    expect not write_bytes(client, "", 1s).is_closed()
  })
}

test "a line that isn't a command closes the connection, and the lines after it aren't run" {
  with_server(() => {
    line = each("CIAO", "stock", "STOCKS", hello("owner"))
    reply = write_bytes(each("owner", "shop"), "{line}\nSCALE safe 0.002\n", 1s)
    expect reply.bytes() == "ERR unknown_command\n"
    expect reply.is_closed()
  })
}

test "a line that's too long closes the connection" {
  with_server(() => {
    reply = write_bytes("owner", "SCALE {"a".repeat(5_000)} 0.002\n", 1s)
    expect reply.bytes() == "ERR too_long\n"
    expect reply.is_closed()
  })
}

test "a shutdown doesn't wait for an idle client" {
  with_server(() => {
    expect send("owner", "SCALE safe 0.002") == "OK"
    expect write_bytes("new", "", 1s).bytes() == ""
    since = checkpoint()
    send_sigterm()
    expect since.exit_codes() == [0]
    expect checkpoint().at - since.at < 1000
  })
}

test "a shutdown waits under four seconds for a greeting that has begun" {
  with_server(() => {
    expect write_bytes("new", each("HEL", "\r\n"), 1s).bytes() == ""
    since = checkpoint()
    send_sigterm()
    expect since.exit_codes() == [0]
    expect checkpoint().at - since.at < 4000
  })
}
