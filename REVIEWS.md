# Reviews

## 2027-01-07, independent review
I read the spec, the claims and the code, and ran the built server on real sockets. I tried the edges
of numbers and lines, a line that's cut off, 1,000-piece joins, 60,000 flags in one job, a second
server on the same data, and a kill. I also sent 17,000 random readings, repeats and voids, comparing
the reports with each other. Nothing panicked, was lost or was slow. With `--coverage`, one generated
call of JOBS still panics in the store's key code. I couldn't get the built server to do that.

The examples use README.md's settings, with `OPERATION file 2`.

### Bugs
All three have since been fixed.

1. **Late parts of two pieces are refused, so an honest bench keeps the blame.** Dino saws `bar=10`
   and `rod=10`, and weighs out only `shank=8 wire=8 from=bar,rod`. Then
   `CHECK 4 P 750 head=1.98 clasp=1.98 from=bar,rod` should clear him, since loss across a missed
   weighing is never pinned on one bench. It got `ERR unknown_piece`, and 3 g of gold stayed on Dino.
   Sent one at a time, `clasp=1.98 from=rod` was refused, and 1.515 g stayed flagged as lost.
2. **Weighing two pieces together moves gold from one to the other.** Issue `750 ring=10 chain=20`,
   set a stone with `ring=12 solder=2@0`, and then `CHECK 4 J 750 ring=12 chain=20`. Nobody touched
   the chain, so it should still have 15 g of gold. It had 14.0625 g, and was later scrapped as that.
3. **A late part can't be repeated or voided once its old name is used again.** After a flagged
   `CHECK 4 P 750 head=3.59 from=bar`, issue a new `bar`. REPEATS asks for weighing 4, and neither
   repeating nor voiding it brings back a piece, so both should work. Both got `ERR piece_exists`.

### For the owner to decide
Each of these was tried on the program as it was then. The owner has since settled them all, and
README.md says what holds now.

- **Should a heavy piece's allowance cover another's loss?** A line is judged as a whole. Filing
  `a=6 big=100` down to `a=4 big=100` isn't flagged. Worse, a confirmed loss of 4 g left FLAGS, REPEATS
  and BENCHES after `OUT … dino file 750 crumb=0.02 ingot=500 from=bar`. The same lines could be an
  honest join, so judging each piece alone would flag some honest work. A milder way is to keep a
  reopened flag listed until the owner has seen it.
- **Should a repeat be free to change more than the weights?** A flag was cleared by adding a heavy
  piece, by leaving out the solder, and by giving the same figure on a coarser scale. The last two
  were then learned as usual. Only HISTORY shows it. The owner could approve such repeats instead.
- **Should a repeat that leaves a piece out be refused?** After `a=5.09 b=4`, repeating just `a=5.9`
  was answered `OK`, and confirmed all of `b` as lost at that bench.
- **Should a piece that's never weighed in get an allowance each time?** Three `OUT` lines in a row
  took 6% off a piece, with no flag and on no bench. No report lists gaps that were explained.
- **Should a late part be looked for when the weighed part kept the old name?** After `bar=10` is
  weighed out as `bar=6`, `head=3.95 from=bar` uses up the 6 g bar. That's a second flag, the first
  stays on the bench, and `bar` is then unknown. It can't be told from a true loss, so the owner has
  to void back to the cut. This is the likeliest way for an honest bench to be blamed.
- **Should stones be kept apart from the metal?** A stone thins its whole piece, so 1 g of 750 scrap
  from a 10 g ring with a 2 g stone counts as 0.625 g of gold. A line with solder or `from` is one
  blend, even for a piece that only stood by, and so are the halves of a two-tone piece.
- **Should small pieces teach a limit?** Ten visits by 0.05 g pieces taught a limit of 0%, and an
  honest loss of 0.5% was then flagged. Flags teach nothing, so it stays until the ceiling is set again.
- **Should a cut be repeatable once its source's name is used again?** It stays in REPEATS, but gets
  `ERR piece_exists` until the new piece is renamed or used up.
- **Is a missed way out and back in acceptable?** At one bench it looks like one visit, and is pinned
  there. No line shows it, so only a rule of the workshop can prevent it.

## 2027-01-07, second independent review
This one came after finishing jobs, taking stock and statements. I ran the built server through about
160,000 random steps, comparing all the reports with each other, and each statement with exact
fractions. Some began on books that four earlier versions had saved. I also tried the edges of numbers
and lines, strangers, resent lines, eight scales at once with a kill, a second server, data that's cut
short, replaced or behind a link, and the largest jobs that README.md says can be closed. Nothing
panicked, was lost, failed to add up or was slow.

The examples use README.md's settings, with `OPERATION file 2`.

### Bugs
Both are small, and neither puts a wrong figure in the books. The second has since been fixed, and the
first is among README.md's limits.

1. **A flagged join can't be repeated once its job has been given more pieces.** Issue 600 links,
   `a0=0.1` to `a599=0.1`, on two lines. `OUT 3 P dino join 750 chain=50 from=a0,a1,…,a599` gets
   `OK 3 repeat`. Issue 600 more, `b0` to `b599`, and send `REPEAT 6 3 750 chain=60`. That should get
   `OK 6` and clear the flag: REPEATS asks for it, the chain hasn't moved, and the job holds 601 pieces
   both before and after, well under its 1,000. It got `ERR full`, and 7.5 g of gold stayed flagged as
   lost. The same line was accepted once 300 of the new links had been voided.
2. **A blank line before `HELLO` shuts a scale out.** Connect, and send `\r\n` and then `HELLO` with a
   good token. That should get `OK`, since NOTES.md says that a blank line is passed over. It got
   `ERR denied`, as a wrong token does, which ends the connection.

### For the owner to decide
The owner has since settled these, and README.md says what holds now.

- **Should the repeat of a loss be free to add solder?** Dino files `ring=10` down to `ring=9`, which
  is flagged. `REPEAT 4 3 750 ring=9 wire=50 solder=50` is explained by the allowance of the extra
  50 g, and `RETURN 5 P 750 wire=50` takes them away again. The gram is still missing, but it's in none
  of FLAGS, REPEATS and GAPS, and the visit is learned as usual. It's the heavy piece that a repeat may
  no longer add, under another name.
- **Should it be free to add a `?`** that the first weighing didn't have? `REPEAT 4 3 750 ring=9 dust=?`
  takes the same gram out of FLAGS and off Dino's bench. It's in GAPS and REPEATS, and is flagged again
  when `dust` is written off, but against no bench.
- **Should a customer's statement count a stone as gold?** The blend was settled for the books, but
  customers now see it. Set a 2 g stone in a 10 g ring of 750, take it out again as `scrap=2`, and
  deliver `ring=10`. All the gold went back, and the statement says `delivered=8.33` and `scrap=1.67`,
  with no flag to warn the owner. If the stone just falls out, it says `loss=1.67`.
- **Should a `?` piece's tolerance grow with every line that it's on?** After `bar=10` is cut to
  `link=5 tail=?`, `tail=4.8` is flagged. With fifty `CHECK … link=5 tail=?` lines in between, it's
  explained by a tolerance of 0.206 g, though only three readings bear on the difference.
- **Is it acceptable that a job can be too large to close?** With 2,500 flagged deliveries of 800
  pieces, `CLOSE` got `ERR down`, as README.md warns. No real job is likely to come near that.

The rounding in NOTES.md's open question works as it says. I also tried README.md's "What it can't
tell", apart from the missed way out and back, which no line shows. Those cases behave as described,
and the owner has settled them.

## 2027-01-07, third independent review
I looked where the second didn't, using the built server. I followed `?` pieces and late parts across
several lines and alloys. In 2,500 pairs of jobs, I compared a late part with a `?`, a repeat with a
line that was right at once, and a void with nothing sent. I checked the learned limit against a model
over 6,000 visits, with voids and kills. I also tried writes that the disk refuses, SIGTERM under load,
1,000 connections sending one ticket or repeating one weighing, an owner who stops reading, 11 minutes
of silence, paging through 2,000 odd names, and 100,000 closed jobs with 700,000 weighings. Nothing
panicked, was lost, failed to add up or was slow.

The examples use README.md's settings, with `OPERATION file 2`. The code hasn't changed since the
second review, so its bugs and questions were still open.

### Bugs
Both have since been fixed.

1. **A small `?` piece hides a large loss of other metal.** Anna cuts a link off a coil, and Dino joins
   it to a ring, which comes out 4.5 g short:

       ISSUE 1 P 750 coil=500 ring=10
       IN 2 P anna saw 750 coil=500
       OUT 3 P anna saw 750 coil=499.5 link=?
       IN 4 P dino join 750 ring=10
       OUT 5 P dino join 750 ring=6 from=link

   That should get `OK 5 repeat`, by rule 4 in NOTES.md. The coil was weighed out, so the sawing can
   have lost no more than the link's 0.5 g. Joining explains 0.052 g, and the scales 0.008 g. It got
   `OK 5`, as `explained … difference=4.500 tolerance=0.008 allowance=5.052`. So 3.375 g of gold is gone,
   with nothing in FLAGS or REPEATS, though both lines are in GAPS. With `link=0.5` it's flagged.

   It needs no join. After the same issue, `OUT 2 P dino file 750 coil=499.99 dust=?` and
   `CHECK 3 P 750 ring=1 dust=0.01` explain 9 g of a ring that was never at a bench. README.md says that
   a `?` carries its allowance on, and that a heavy piece can hide a loss since metal may have moved
   between a line's pieces. But here the heavy piece is never on a line with the loss.
2. **A reopened weighing's number doesn't lead on past a `?`.** After `ISSUE 1 P 750 bar=10`,
   `IN 2 P dino saw 750 bar=10` and `OUT 3 P dino saw 750 shank=6 from=bar`, send
   `CHECK 4 P 750 head=2 tail=? from=#3` and then `CHECK 5 P 750 tail=1`, which is flagged with `since=2`.
   `CHECK 6 P 750 pin=0.95 from=#3` should get `OK 6` and lift that flag. README.md says that a reopened
   3 "leads on to the weighing that ends its stretch now", which is 5. It got `ERR unknown_piece`, as did
   `from=bar`, and 0.75 g of gold stayed flagged as lost. This one is small, since `from=#5` works.

### For the owner to decide
The owner has since settled these, and README.md says what holds now.

- **Should a repeat be judged by the limit that the first weighing had?** Ten visits teach `file` a limit
  of 0.75%, and Dino's `bar=100` filed to `bar=98.1` is flagged. A scale then sends a 0.005 g crumb as a
  late part of one of the ten, in another job. That leaves nine, so the limit is 2% again. The very same
  `bar=98.1` is now explained as a repeat, is in none of FLAGS, REPEATS and GAPS, and is learned as
  usual. The same happens if the owner sends `OPERATION file 2` again before the repeat.
- **Should a late part be allowed its own alloy?** Dino joins `shank=6` of 750 with some of `wire=4` of
  585, and weighs out only `750 ring=7 from=shank,wire`. The leftover, `CHECK 6 P 585 rest=2.99 from=wire`,
  is `wrong_alloy`, so he stays blamed until it's falsely sent as 750. Likewise a 750 ring and a 375
  chain of 10 g each can be written off on one line. If they're found, the chain is refused as 375, and
  the ring comes back with 5.625 g of gold, and not 7.5 g. Both follow from a join being one blend.
- **Should the name of a delivered piece lead to an older piece of that name?** Dino files `ring=10` to
  `band=9`, which is flagged. Anna makes it `ring` again, and it's delivered 0.5 g short. Then
  `CHECK 7 P 750 clasp=0.5 from=ring` reopens Dino's weighing and clears his bench, while the delivery
  stays flagged. README.md says to give the delivery's number, but nothing warns someone who doesn't.
