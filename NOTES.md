# Notes

## Open questions
SPEC.md is a short brief, so these are decisions that the owner may want to change.

- **Is a stone kept apart from the metal?** No. It thins its piece's blend, so that piece's scrap and
  losses count as less gold than they are. REVIEWS.md has an example.
- **What ends a job?** Nothing does. A finished piece stays in its job's balance, since the brief has
  no term for gold that was delivered.

## Rules that must always hold
1. The gold issued to a job equals the gold in its pieces, its scrap and its recorded loss, to the
   microgram.
2. A difference within the scales' combined tolerance is never flagged.
3. Loss across a missed weighing belongs to the whole stretch, and is never pinned on one bench.
4. A loss that's larger than the work and the scales can explain is always flagged, and is never
   learned as usual.
5. A weighing that was confirmed is never lost, and one that's sent twice is counted once.
6. Only the owner reads the books, says what's tolerated, or voids a weighing.
7. A flagged loss is never cleared by repeating it with another of the job's pieces, less solder or a
   coarser scale.
8. A weighing whose flag a late part has lifted is always in GAPS.

## Other rules
- Readings count in the order that they arrive, with the server's time. One that's late makes gaps.
- The alloy on a line sets the gold of what's issued and of solder. From there the server follows the
  blend, since believing a joined piece's alloy would let a wrong one hide a loss.
- A line is one metal, so pieces of different alloys go on separate lines unless they're joined. A
  piece keeps its alloy as long as it keeps its name, and a new one's has to lie between its parts'.
- A line with `from` or solder is a join, and all that comes off it has one blend. So do the parts of
  a two-tone piece that's cut apart again. On any other line each piece keeps its own gold, and
  scrap, loss, new pieces and gains are as rich as what the pieces shed, or else as all of them.
- Each figure's gold is rounded down to a microgram, and what's left over is recorded as loss.
- A difference that's explained is still recorded, and a gain is a negative loss.
- What a visit has taught stays, even if it would be too small to teach today.
- A weighing keeps the tolerance and the verdict that it had when it was made.
- Only a flagged weighing can be repeated, only once, and only while its pieces are as it left them.
  After that it leaves REPEATS, but stays in FLAGS unless the repeat explained it.
- A repeat gives all its figures again, including scrap and solder. Its pieces are counted, and not
  matched by name, so one that gives way to a new name is taken to have gone into the others.
- A repeat is `not_the_same` only if nothing else is wrong with it.
- Voiding a repeat doesn't bring back the weighing it replaced.
- A void or a repeat is refused if it would bring back a piece whose name is in use again.
- A late part reopens the weighing that `from` gives as `#3`, or the latest one that used up a name in
  `from`. If that's reopened already, it reopens the one that ends its stretch now. A line can reopen
  only one, by any of those numbers and names. It's `unknown_piece` unless the line shows more metal
  than its other sources and the scales explain, and no more than was missed.
- What follows a `#` is read like any weighing's number, so `#03` is `#3`, and `#0` is `bad_number`.
- A reopened weighing can't be repeated or voided. Voiding the late part closes it again, with its
  flag and its bench, but its visit isn't learned from again.
- A line with a `?` stays in GAPS after that piece has been weighed.
- A ticket stays used after its weighing is voided or replaced. A rejected line uses none.
- A line may have one `?` piece, beside at least one that's weighed.
- On one stretch, metal is allowed the loss of each bench and operation once, however many lines
  name them. A piece that's weighed starts a new stretch, so `IN`, `CHECK`, `OUT` is two visits.
- A piece can't be named `from`, `scrap` or `solder`. Names are case-sensitive.
- Benches needn't be declared, and any scale may report for any bench. The owner can't send readings.
- A blank line is passed over. A client that has signed in may be silent for 12 hours.
- The quotas are 100 kg for a figure, 4,096 bytes for a line, 1,000 pieces in a job, 1,000 scales,
  1,000 operations, and 100 different visits on a stretch that a `?` piece keeps open.
