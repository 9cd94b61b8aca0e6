// The owner's settings. Voiding and closing have files of their own.
import ./workshop { send }

test "at the quota of scales or operations, only those that exist can be set" {
  word = each("SCALE", "OPERATION")
  var state = State()
  for n in 0..1_000 { expect send(edit state, "{word} n{n} 1") == "OK" }

  expect send(edit state, "{word} more 1") == "ERR full"
  expect send(edit state, "{word} n0 2") == "OK"
}
