// What's for the owner, and what's for a scale.
import server/scenarios
import ./running_server { send, with_server }

with scenarios

test "a scale can't do what's for the owner" {
  with_server(() => {
    for request in [
      "SCALE safe 5", "OPERATION file 90", "VOID 1", "BALANCE J1", "JOBS", "FLAGS", "REPEATS",
      "GAPS", "CLOSE J1", "OPEN J1", "CLOSED", "HELD", "STOCK", "STATEMENT P 750",
    ] {
      expect send("safe", request) == "ERR not_allowed"
    }
  })
}

test "a scale gets the same refusal whatever the books hold, and the owner can't send readings" {
  with_server(() => {
    expect send("owner", "SCALE safe 0.002\nSCALE owner 0.002") == "OK\nOK"
    expect send("safe", "ISSUE 1 J1 750 bar=10\nCHECK 2 J1 750 bar=9") == "OK 1\nOK 2 repeat"
    before = send("owner", "HISTORY J1")
    for request in [
      "BALANCE J1", "BALANCE J2", "HISTORY J1", "HISTORY J2", "HISTORY J1 1", "JOBS J1", "FLAGS 1",
      "REPEATS 1", "GAPS 1", "OPERATIONS", "BENCHES", "BENCHES anna", "VOID 2", "VOID 3",
      "STATEMENT J1 750", "STATEMENT J2 750",
    ] {
      expect send("safe", request) == "ERR not_allowed"
    }

    for request in [
      "ISSUE 3 J1 750 rod=1",
      "CHECK 3 J1 750 bar=9",
      "REPEAT 3 2 750 bar=10",
      "DELIVER 3 J1 750 bar=9",
      "RETURN 3 J1 750 bar=9",
    ] {
      expect send("owner", request) == "ERR not_allowed"
    }

    expect send("owner", "HISTORY J1") == before
  })
}
