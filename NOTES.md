# Notes

## Open questions
SPEC.md is a short brief, so these are decisions that the owner may want to change.

- **Which alloy does a joined piece have?** The one on a line can't be exact once solder or a second
  alloy has gone in, and believing it would let a wrong alloy hide a loss. So the stated alloy sets
  the gold of what's issued and of solder, and from there the server follows the blend.
- **What may an operation lose before its usual loss is known?** The owner gives each operation a
  ceiling. Learning only ever tightens it, so taking a little more each week can't raise it.
- **How do tolerances combine?** They're added, one for each figure at either end of a stretch.
  That's the worst case, and the only sum that never flags an honest difference.
- **Is solder issued gold?** Yes. It counts as issued to the job when it's added.

## Rules that must always hold
1. The gold issued to a job equals the gold in its pieces, its scrap and its recorded loss, to the
   microgram.
2. A difference within the scales' combined tolerance is never flagged.
3. Loss across a missed weighing belongs to the whole stretch, and is never pinned on one bench.
4. A loss that's larger than the work and the scales can explain is always flagged, and is never
   learned as usual.
5. A weighing that was confirmed is never lost, and one that's sent twice is counted once.
6. Only the owner reads the books, says what's tolerated, or voids a weighing.
