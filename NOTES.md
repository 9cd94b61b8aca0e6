# Notes

## Open questions
None.

## Rules that must always hold
1. The gold issued equals the gold that's held, delivered, returned, in scrap and in recorded loss, to
   the microgram, in each job and in STOCK. A statement adds up in the same way, as it's shown, and
   none of its amounts is off by a hundredth of a gram or more.
2. A difference within the scales' combined tolerance is never flagged.
3. Loss across a missed weighing belongs to the whole stretch, and is never pinned on one bench.
4. A loss that's larger than the work and the scales can explain is always flagged, and is never
   learned as usual. Unweighed metal never carries on more allowance than its own weight in the books.
5. A weighing that was confirmed is never lost, and one that's sent twice is counted once.
6. Only the owner reads the books or a statement, says what's tolerated, voids a weighing, or closes
   or opens a job. Reading changes nothing in the books.
7. A flagged loss is never cleared by repeating it with another of the job's pieces, less solder or a
   coarser scale, and its repeat never has a larger allowance than the first weighing had.
8. A weighing whose flag a late part has lifted is always in GAPS.
9. A closed job holds no piece, and nothing changes its balance while it's closed.
10. Every held piece is in HELD exactly once, and their gold is STOCK's `held`.
11. A client that has signed in never loses its place to a newcomer, and sending blank lines never lets
    a stranger keep a place that it would have lost by sending part of a line.

## Other rules
- Readings count in the order that they arrive, with the server's time. One that's late makes gaps.
- The alloy on a line sets the gold of what's issued and of solder. From there the server follows the
  blend, since believing a joined piece's alloy would let a wrong one hide a loss. So the parts of a
  two-tone piece that's cut apart again have one blend.
- A line is one metal, so pieces of different alloys go on separate lines unless they're joined. A
  piece keeps its alloy as long as it keeps its name, and a new one's has to lie between its parts'.
- On a line with no `from` or solder, the scrap, loss, new pieces and gains are as rich as what the
  pieces shed, or else as all of them.
- Each figure's gold is rounded down to a microgram, and what's left over is recorded as loss.
- A difference that's explained is still recorded, and a gain is a negative loss.
- A weighing keeps the tolerance, the allowance and the verdict that it had when it was made, and what
  a visit has taught isn't judged again.
- A weighing is in REPEATS `to_repeat` only while it can be repeated. The pieces of a delivery or a
  return always count as being as it left them.
- A repeat's pieces are counted, and not matched by name, so one that gives way to a new name is taken
  to have gone into the others. That of a delivery or a return may list its pieces in any order.
- A repeat is `not_the_same` only if nothing else is wrong with it.
- Voiding a repeat doesn't bring back the weighing it replaced.
- Voiding a delivery or a return is `full` if the job would then hold too many pieces. Repeating one
  needs no room, since its pieces leave again.
- A line for a closed job gets `closed` whatever else is wrong with it, unless it's malformed or its
  ticket is used. So does the void of a weighing that's voided already.
- A line can reopen only one weighing, by any of its numbers and old names. It's `unknown_piece` unless
  the line shows more metal than its other sources and the scales explain, and no more than was missed.
- A repeat can be the latest weighing that used up a name, but it doesn't change which piece was the
  last to have that name. A void that brings an older piece back does.
- What follows a `#` is read like any weighing's number, so `#03` is `#3`, and `#0` is `bad_number`.
- A reopened weighing can't be repeated or voided. Voiding the late part gives it back its flag and
  its bench, but its visit isn't learned from again.
- A ticket stays used after its weighing is voided or replaced. A rejected line uses none.
- A line may have one `?` piece, beside at least one that's weighed.
- On one stretch, metal is allowed the loss of each bench and operation once, however many lines
  name them. A piece that's weighed starts a new stretch, so `IN`, `CHECK`, `OUT` is two visits.
- A piece can't be named `from`, `scrap` or `solder`. Names are case-sensitive.
- Benches needn't be declared, and any scale may report for any bench. The owner can't send readings.
- In a statement, half a hundredth goes away from zero. If the amounts then don't add up, `issued`
  stays, and as few of the others as it takes are rounded the other way. Those are the ones that were
  closest to going that way, and of two as close, the later on the line.
- A statement's alloy is checked before its job is looked up, so `STATEMENT Z 0` is `bad_number`.
- A client that has signed in may be silent for 12 hours.
- A shutdown waits up to four seconds for a line that has begun, even with blank lines before `HELLO`.
- The quotas are 100 kg for a figure, 1,000 pieces in a job, 1,000 scales, 1,000 operations, and 100
  different visits on a stretch that a `?` piece carries on.
