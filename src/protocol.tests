// Reading a line, and writing it back.
import ./workshop { report, send, workshop_after }

test "a line with decimal commas is the same reading as the line that HISTORY shows for it" {
  var state = workshop_after(["ISSUE 1 P 750 a=6,5 b=3,5", "IN 2 P dino join 750 a=6,5 b=3,5"])
  expect send(edit state, "OUT 3 P dino join 750 ring=10,05 from=a,b scrap=0,02 solder=0,1@585")
    == "OK 3"
  shown = "OUT 3 P dino join 750 ring=10.050 from=a,b scrap=0.020 solder=0.100@585"
  expect report(state, "HISTORY P 2")[0].contains(" shop {shown} | ")
  expect send(edit state, shown) == "OK 3"
  expect report(state, "BALANCE P")[0]
    == "P issued=7.558500 pieces=7.521081 scrap=0.014967 loss=0.022452"
}
