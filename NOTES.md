# Notes

## Open questions
SPEC.md is a short brief, so these are decisions that the owner may want to change. REVIEWS.md has
examples of the harm that some of them can do.

- **May one piece's allowance cover another's loss?** Yes. A line is judged as a whole, since metal
  may have moved between its pieces. So a heavy piece on the line can hide a loss from a light one.
- **What may a repeat change?** Any figure, on any scale, and it may add pieces. So it can clear a
  flag with no new weight, by leaving out the solder, using a coarser scale or adding a heavy piece.
- **Is work allowed a loss if it wasn't weighed in?** Yes, at every `OUT`, and that's on no bench.
- **Is a stone kept apart from the metal?** No. It thins its piece's blend, so that piece's scrap and
  losses count as less gold than they are.
- **Which alloy does a joined piece have?** The one on a line can't be exact once solder or a second
  alloy has gone in, and believing it would let a wrong alloy hide a loss. So the stated alloy sets
  the gold of what's issued and of solder, and from there the server follows the blend.
- **What may an operation lose before its usual loss is known?** The owner gives each operation a
  ceiling. Learning only ever tightens it, so taking a little more each week can't raise it.
- **What if the scales are too coarse to show an operation's loss?** It's learned from the weights
  as shown, so small pieces can teach too low a limit, and honest work that loses more than the
  tolerance may then be flagged. Setting the ceiling again starts the learning afresh.
- **How do tolerances combine?** They're added, one for each figure at either end of a stretch.
  That's the worst case, and the only sum that never flags an honest difference.
- **Is solder issued gold?** Yes. It counts as issued to the job when it's added.
- **Can every missed weighing be seen?** No. If a piece misses its way out and later its way back
  in, at the same bench and for the same operation, the lines are those of one long visit, and it's
  judged as one. A visit that's weighed at neither end looks like a handover, so its loss may be
  flagged, though against no bench. A part of a cut that misses its weighing is a loss at that bench
  until it turns up with the old piece in `from`. If the part that was weighed kept the old name,
  `from` means that part, so the owner has to void back to the cut and have it repeated with a `?`.
- **May a late part clear a bench?** Yes, however small it is, since it shows that a weighing was
  missed. So a goldsmith can move a loss from the bench to a gap by handing in a crumb, as by leaving
  a weighing out. What's still missing is judged with the rest of that line, or listed `to_finish` if
  the line has a `?`. So a heavy piece beside the crumb can clear even a confirmed flag.
- **What ends a job?** Nothing does. A finished piece stays in its job's balance, since the brief has
  no term for gold that was delivered.

## Rules that must always hold
1. The gold issued to a job equals the gold in its pieces, its scrap and its recorded loss, to the
   microgram.
2. A difference within the scales' combined tolerance is never flagged.
3. Loss across a missed weighing belongs to the whole stretch, and is never pinned on one bench.
4. A loss that's larger than the work and the scales can explain is always flagged, and is never
   learned as usual.
5. A weighing that was confirmed is never lost, and one that's sent twice is counted once.
6. Only the owner reads the books, says what's tolerated, or voids a weighing.

## Other rules
- Readings count in the order that they arrive, with the server's time. One that's late makes gaps.
- A line is one metal, so pieces of different alloys go on separate lines unless they're joined. A
  piece keeps its alloy as long as it keeps its name, and a new one's has to lie between its parts'.
- A line with `from` or solder is a join, and all that comes off it has one blend. So do the parts of
  a two-tone piece that's cut apart again. On any other line each piece keeps its own gold, and
  scrap, loss, new pieces and gains are as rich as what the pieces shed, or else as all of them.
- Each figure's gold is rounded down to a microgram, and what's left over is recorded as loss.
- A difference that's explained is still recorded, and a gain is a negative loss.
- A weighing keeps the tolerance and the verdict that it had when it was made.
- Only a flagged weighing can be repeated, only once, and only while its pieces are as it left them.
  After that it leaves REPEATS, but stays in FLAGS unless the repeat explained it.
- A repeat gives all its figures again, including scrap and solder. A piece that it leaves out is
  taken to have gone into the others. Voiding a repeat doesn't bring back the weighing it replaced.
- A void or a repeat is refused if it would bring back a piece whose name is in use again.
- A late part reopens the latest weighing that used up the name in `from`, or if that's reopened
  already, the one that ends its stretch now. A line can reopen only one, by any of those names. It's
  `unknown_piece` unless the line shows more metal than its other sources and the scales explain, and
  no more than was missed.
- A reopened weighing can't be repeated or voided. Voiding the late part closes it again, with its
  flag and its bench, but its visit isn't learned from again.
- A ticket stays used after its weighing is voided or replaced. A rejected line uses none.
- A line may have one `?` piece, beside at least one that's weighed.
- On one stretch, metal is allowed the loss of each bench and operation once, however many lines
  name them. A piece that's weighed starts a new stretch, so `IN`, `CHECK`, `OUT` is two visits.
- A piece can't be named `from`, `scrap` or `solder`. Names are case-sensitive.
- Benches needn't be declared, and any scale may report for any bench. The owner can't send readings.
- A blank line is passed over. A client that has signed in may be silent for 12 hours.
- The quotas are 100 kg for a figure, 4,096 bytes for a line, 1,000 pieces in a job, 1,000 scales,
  1,000 operations, and 100 different visits on a stretch that a `?` piece keeps open.
