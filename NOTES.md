# Notes

## Open questions
None.

## Rules that must always hold
1. The gold issued equals the gold that's held, delivered, returned, in scrap and in recorded loss, to
   the microgram, in each job and in STOCK. A statement adds up in the same way, as it's shown.
2. A difference within the scales' combined tolerance is never flagged.
3. Loss across a missed weighing belongs to the whole stretch, and is never pinned on one bench.
4. A loss that's larger than the work and the scales can explain is always flagged, and is never
   learned as usual.
5. A weighing that was confirmed is never lost, and one that's sent twice is counted once.
6. Only the owner reads the books, says what's tolerated, voids a weighing, or closes or opens a job.
   That includes a statement, and reading one changes nothing in the books.
7. A flagged loss is never cleared by repeating it with another of the job's pieces, less solder or a
   coarser scale.
8. A weighing whose flag a late part has lifted is always in GAPS.
9. A closed job holds no piece, and nothing changes its balance while it's closed.
10. Every held piece is in HELD exactly once, and their gold is STOCK's `held`.
11. No amount in a statement is off by a hundredth of a gram or more.
12. Unweighed metal never carries on more allowance than its own weight in the books.
13. The repeat of a loss never has a larger allowance than the first weighing had.
14. Sending blank lines never lets a stranger keep a place that it would have lost by sending part of a
    line.
15. A client that has signed in never loses its place to a newcomer.

## Other rules
- Readings count in the order that they arrive, with the server's time. One that's late makes gaps.
- The alloy on a line sets the gold of what's issued and of solder. From there the server follows the
  blend, since believing a joined piece's alloy would let a wrong one hide a loss.
- A line is one metal, so pieces of different alloys go on separate lines unless they're joined. A
  piece keeps its alloy as long as it keeps its name, and a new one's has to lie between its parts'.
- A line with `from` or solder is a join, and all that comes off it has one blend. So do the parts of
  a two-tone piece that's cut apart again. On any other line each piece keeps its own gold, and
  scrap, loss, new pieces and gains are as rich as what the pieces shed, or else as all of them.
- Each figure's gold is rounded down to a microgram, and what's left over is recorded as loss.
- A difference that's explained is still recorded, and a gain is a negative loss.
- What a visit has taught stays, even if it would be too small to teach today.
- A weighing keeps the tolerance, the allowance and the verdict that it had when it was made. So does
  a repeat that an earlier version allowed more than rule 13 does.
- Only a flagged weighing can be repeated, only once, and only while its job is open and its pieces
  are as it left them, which those of a delivery or a return always are. After that it leaves
  REPEATS, but stays in FLAGS unless the repeat explained it.
- A repeat gives all its figures again, including scrap and solder. Its pieces are counted, and not
  matched by name, so one that gives way to a new name is taken to have gone into the others.
  The repeat of a delivery or a return does match them by name, in any order.
- A repeat is `not_the_same` only if nothing else is wrong with it.
- Voiding a repeat doesn't bring back the weighing it replaced.
- A void or a repeat is refused if it would bring back a piece whose name is in use again.
- Voiding a delivery or a return is `full` if the job would then hold over 1,000 pieces. Repeating one
  needs no room, since its pieces leave again.
- A delivery or a return that was flagged as a gain may be repeated on a coarser scale, like any gain.
- Pieces with no gold in them can leave, but that alone doesn't put `held=` in their job's totals.
- A line for a closed job gets `closed` whatever else is wrong with it, unless it's malformed or its
  ticket is used. So does the void of a weighing that's voided already.
- A late part reopens the weighing that `from` gives as `#3`, or the latest one that used up a name in
  `from`. If that's reopened already or has a `?`, it reopens the one that ends its stretch now. A line
  can reopen only one, by any of those numbers and names. It's `unknown_piece` unless the line shows
  more metal than its other sources and the scales explain, and no more than was missed.
- A repeat doesn't change which piece was the last to have a name, though it names an older one again.
  A void that brings the older one back does.
- What follows a `#` is read like any weighing's number, so `#03` is `#3`, and `#0` is `bad_number`.
- A reopened weighing can't be repeated or voided. Voiding the late part closes it again, with its
  flag and its bench, but its visit isn't learned from again.
- A line with a `?` stays in GAPS after that piece has been weighed.
- A ticket stays used after its weighing is voided or replaced. A rejected line uses none.
- A line may have one `?` piece, beside at least one that's weighed.
- On one stretch, metal is allowed the loss of each bench and operation once, however many lines
  name them. A piece that's weighed starts a new stretch, so `IN`, `CHECK`, `OUT` is two visits.
- A piece can't be named `from`, `scrap` or `solder`. Names are case-sensitive.
- Benches needn't be declared, and any scale may report for any bench. The owner can't send readings.
- A statement's amounts are the nearest hundredths, with a half going away from zero, if those add up.
  Otherwise `issued` stays, and as few of the others as it takes are rounded the other way. Those are
  the ones that were closest to going that way, and of two as close, the later on the line.
- A statement's alloy is checked before its job is looked up, so `STATEMENT Z 0` is `bad_number`.
- A client that has signed in may be silent for 12 hours.
- A shutdown waits up to four seconds for a line that has begun, and blank lines before `HELLO` begin one.
- The quotas are 100 kg for a figure, 4,096 bytes for a line, 1,000 pieces in a job, 1,000 scales,
  1,000 operations, and 100 different visits on a stretch that a `?` piece keeps open.
