// Parsing a line, writing it back, and the word for one that's rejected.
import ./workshop { report, send, workshop_after }

test "a line with decimal commas is the same reading as the line that HISTORY shows for it" {
  var state = workshop_after(["ISSUE 1 P 750 a=6,5 b=3,5", "IN 2 P dino join 750 a=6,5 b=3,5"])
  expect send(edit state, "OUT 3 P dino join 750 ring=10,05 from=a,b scrap=0,02 solder=0,1@585")
    == "OK 3"
  shown = "OUT 3 P dino join 750 ring=10.050 from=a,b scrap=0.020 solder=0.100@585"
  expect report(state, "HISTORY P 2")[0].contains(" shop {shown} | ")
  expect send(edit state, shown) == "OK 3"
  expect report(state, "BALANCE P")[0]
    == "P issued=7.558500 pieces=7.521081 scrap=0.014967 loss=0.022452"
}

test "a rejected request is told why" {
  var state = workshop_after(["ISSUE 1 J1 750 bar=10"])
  for (line, rejection) in [
    ("", "unknown_command"),
    ("ISSUE 2 J1", "bad_arguments"),
    ("ISSUE 2 J1 750", "bad_arguments"),
    ("ISSUE 2 J1 750 wire", "bad_arguments"),
    ("ISSUE 2 J1 750 wire=1 wire=2", "bad_arguments"),
    ("ISSUE 2 J! 750 wire=1", "bad_name"),
    ("ISSUE 2 J1 750 =1", "bad_name"),
    ("ISSUE 2 J1 1001 wire=1", "bad_number"),
    ("ISSUE 2 J1 750 wire=0", "bad_number"),
    ("ISSUE 2 J1 750 wire=100000.001", "bad_number"),
    ("ISSUE 2 J1 750 bar=1", "piece_exists"),
    ("OPERATION file 100.001", "bad_number"),
    ("FLAGS 0", "bad_number"),
    ("HISTORY J2", "unknown_job"),
    ("BALANCE J2", "unknown_job"),
  ] {
    expect send(edit state, line) == "ERR {rejection}"
  }

  expect send(edit state, "ISSUE 2 J1 750 wire=1", scale: "new") == "ERR unknown_scale"
}

test "no line makes the parser panic" (tail: Text) {
  start = each(
    "",
    "SCALE s ",
    "CHECK 1 J ",
    "CHECK 1 J 750 a=",
    "CHECK 1 J 750 solder=1@",
    "CHECK 1 J 750 from=#",
    "VOID ",
    "STATEMENT J ",
  )
  _ = parse("{start}{tail}") catch _ { return }
}
