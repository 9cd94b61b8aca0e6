# Gold Bench Balance

A TCP server for a jewelry workshop. The scales report each job as it enters and leaves a bench. The
server follows the pieces as they're cut and joined, counts everything as pure gold, learns each
operation's usual loss, and flags the losses that neither the work nor the scales can explain. The
owner reads a balance for each job, a list of weighings to repeat, and the gold that's still in work.

## Running it

    stet build
    TOKENS=owner:change-this-owner-token,shop:change-this-scale-token \
      tmp/main --listen 127.0.0.1:7750 --data data

`TOKENS` names the owner and each scale. Give each a random token of at least 16 bytes. Nothing is
encrypted, so listen only on a network that you trust.

Any line client will do, such as `nc 127.0.0.1 7750`. Here `>` marks what's sent. The owner gives the
scale's tolerance in grams, and the most that each operation may lose, in percent:

    > HELLO change-this-owner-token
    OK
    > SCALE shop 0.002
    OK
    > OPERATION saw 1
    OK
    > OPERATION join 0.5
    OK

The scale reports that Anna saws a bar in two, and that Bruno solders the parts into a ring:

    > HELLO change-this-scale-token
    OK
    > ISSUE 1 J14 750 bar=10.000
    OK 1
    > IN 2 J14 anna saw 750 bar=10.001
    OK 2
    > OUT 3 J14 anna saw 750 shank=6.000 head=3.800 from=bar scrap=0.170
    OK 3
    > IN 4 J14 bruno join 750 shank=6.000 head=3.799
    OK 4
    > OUT 5 J14 bruno join 750 ring=9.600 from=shank,head solder=0.100@585
    OK 5 repeat

The ring is 0.299 g too light, as the owner sees:

    > HELLO change-this-owner-token
    OK
    > BALANCE J14
    OK 2
    J14 issued=7.558500 pieces=7.183998 scrap=0.127500 loss=0.247002 flags=1 flagged_loss=0.223752
    ring alloy=750 weight=9.600 gold=7.183998
    > REPEATS
    OK 1
    5 2027-01-07T09:30:00.000Z shop OUT 5 J14 bruno join 750 ring=9.600 from=shank,head solder=0.100@585 | loss stretch=bench:bruno since=4 difference=0.299 tolerance=0.008 allowance=0.049 loss=0.223752 | to_repeat

Bruno weighs it again, and this time it's explained:

    > HELLO change-this-scale-token
    OK
    > REPEAT 6 5 750 ring=9.880 solder=0.100@585
    OK 6

The ring goes to the customer, and the owner closes the job and reads a statement to send with it:

    > DELIVER 7 J14 750 ring=9.880
    OK 7

    > HELLO change-this-owner-token
    OK
    > CLOSE J14
    OK
    > STATEMENT J14 750
    OK 1
    J14 alloy=750 issued=10.08 held=0.00 delivered=9.86 returned=0.00 scrap=0.17 loss=0.05

## The protocol
A request is one line, and the first is `HELLO token`. The reply is `OK …` or `ERR word`, and
src/rejection.stet explains the words for a rejected request, which changes nothing. The server closes the
connection after `ERR denied`, `try_later`, `busy`, `too_long`, `unknown_command` and `down`.

A client has a minute to begin its `HELLO`. A line may have 4,096 bytes, and has 30 seconds to arrive
once it's begun. Blank lines are passed over, but those before `HELLO` count as the start of that line,
towards both limits. After it there may be any number.

When every connection is taken, a client that hasn't signed in after five seconds gives way to a
newcomer, and in a flood some do so sooner. One that has signed in never does. If nobody gives way, the
newcomer gets `ERR busy`.

Weights are grams with up to three places, after a point or a comma. An alloy is in thousandths, so
18 carats is 750. A name is 1 to 32 ASCII letters, digits or `-_./`.

| A scale sends | When |
|-|-|
| `ISSUE ticket job alloy piece=grams…` | Metal is given to a job, which the first issue creates |
| `IN ticket job bench operation alloy figures…` | Pieces enter a bench |
| `OUT ticket job bench operation alloy figures…` | They leave it |
| `CHECK ticket job alloy figures…` | They're weighed anywhere else, as at the safe |
| `DELIVER ticket job alloy piece=grams…` | Pieces go to the customer |
| `RETURN ticket job alloy piece=grams…` | Unused metal goes back to the owner's store |
| `REPEAT ticket weighing alloy figures…` | A flagged weighing is made again, and replaced |

The reply is `OK` and the weighing's number, with `repeat` if it should be made again. The ticket is
any name that this scale hasn't used before, such as a counter. After `ERR down` or no reply, send
the same line again: it gets the same reply, and is counted once.

| Figure | Means |
|-|-|
| `piece=grams` | A piece on the scale. A new name is made out of the other pieces on the line |
| `from=piece,piece` | These pieces went into the ones on the line. They may be used up already, if parts of them have turned up late |
| `from=#3` | The metal that weighing 3 missed went into them. Numbers and names can be mixed |
| `scrap=grams` | Scrap that was recovered |
| `solder=grams@alloy` | Solder that was added, of the line's alloy if there's no `@`. For a stone or base metal, write `@0` |
| `piece=?` | The rest of the metal is in this piece, which isn't on the scale. It's for a cut that wasn't weighed out |

A line with `from` or solder spreads its gold evenly over all its pieces, so weigh those that took no
part on another line.

A repeat has to weigh the same metal. It's `ERR not_the_same` if it has fewer pieces, weighed or `?`,
than the first weighing. The repeat of a *loss* is also refused if it:
- uses a piece of the job, or a late part, that the first didn't;
- has less solder, by weight; or
- comes from a scale whose tolerance is now larger than the first scale's is now.

It may add new pieces, solder, a `?` and scrap. But it gets the first weighing's allowance if that's
smaller than its own, and a `?` or a late part of it carries on no more. For anything else, such as a
ceiling that was wrong, the owner voids the weighing.

| The owner sends | To |
|-|-|
| `SCALE name grams` | Say how far a scale's reading may be from the truth, either way |
| `OPERATION name percent` | Set an operation's ceiling, and start learning its usual loss afresh |
| `VOID weighing` | Undo a mistake. Later weighings of the same pieces have to be voided first |
| `CLOSE job` | Close a job that holds no piece |
| `OPEN job` | Open it again |
| `BALANCE job` | Read a job's gold, and then each piece that it holds |
| `STATEMENT job alloy` | Read a job's totals for its customer, in grams of that alloy |
| `JOBS [after]` | Read every open job's gold |
| `CLOSED [after]` | Read every closed job's gold |
| `HELD [after]` | List every held piece, with what has lain longest first |
| `STOCK` | Read the totals of all jobs, open or closed |
| `REPEATS [after]` | List the weighings `to_repeat`, and those `to_finish` by weighing their `?` piece |
| `FLAGS [after]` | List all flagged weighings, including the confirmed ones |
| `GAPS [after]` | List the weighings that are judged as a gap, have a `?` or are `reopened`, unless they're voided or replaced |
| `HISTORY job [after]` | List all of a job's weighings |
| `OPERATIONS` | Read each operation's usual loss and limit |
| `BENCHES [after]` | Read the loss that's pinned on each bench |

A report is `OK n` and then n lines. Those that take `after` give 100 lines at most, so pass the last
line's first word to get more. Amounts with six places are grams of pure gold, and those with three
are grams of metal as weighed. Those with two are grams of a statement's alloy.

## Finishing a job
A `DELIVER` or a `RETURN` is judged like a `CHECK`. Then its pieces leave the job, flagged or not,
which frees their names. It takes only weights, of pieces that the job holds. Its repeat has to have
exactly the same pieces, and a void brings them back. Both are `ERR piece_exists` while one of the
names is in use again. If a part of such a piece turns up, give the weighing's number, as in `from=#7`.
Its name in `from` is `ERR unknown_piece`, until another piece has had that name.

In a job's totals, `pieces` counts all pieces, wherever they went. While any gold has left, `held`,
`delivered` and `returned` follow `loss`, and add up to `pieces`.

**To write off a piece that can't be found,** send a `CHECK` with only `from`, as in
`CHECK 8 J15 750 from=offcut`. All of its gold is recorded as loss, and is judged like any other. If
it's found later, weigh it with `from=offcut`, as a late part.

`CLOSE` is `ERR not_empty` while the job holds any piece, even a `?`. Once it's closed, a new reading
or a void is `ERR closed`, though a line that's sent again gets its old reply. Its totals end with
`closed`, and it leaves JOBS and REPEATS. Its weighings stay in the other reports.

`CLOSE` and `OPEN` rewrite each of the job's weighings that's in REPEATS, in one change of at most
64 MiB. That has room for 60,000 deliveries of one piece, or 1,500 of 800. Over it, they're `ERR down`.

## A statement for the customer
`STATEMENT` gives each of a job's six totals as the grams of an alloy that would hold as much pure
gold. The alloy can be any from 1 to 1000, whatever the pieces are made of, so an amount needn't be
what a piece weighs: the ring above has poorer solder in it, and its 9.880 g count as 9.86. The job may
be open or closed. A statement says nothing of that, or of flags or benches, and a flagged loss is
simply part of `loss`.

The other five amounts always add up to `issued`. Each amount is the nearest hundredth of a gram, with
a half going away from zero, unless they then wouldn't add up. In that case one or two of the five,
those that came closest to it, are rounded the other way. None is ever off by a hundredth or more.

## Taking stock
HELD has a line for each weighing that last gave a held piece its weight or its `?`:

    4 2027-01-07T09:30:00.000Z J14 bench:bruno gold=7.349250 | head=3.799 shank=6.000

That's its number, time and job, then the bench for an `IN` and otherwise `idle`, and then the gold
and the weights of its pieces that are still held. A `?` piece is shown as `name=?`, and its gold
counts. All of that gold is the `held` in STOCK:

    open=1 closed=0 issued=7.500000 held=7.349250 delivered=0.000000 returned=0.000000 scrap=0.127500 loss=0.023250

## How a loss is judged
A *stretch* runs from one weighing of some metal to the next. It's one of these:
- `bench:NAME`, if all the metal was weighed into that bench and out of it, for the same operation.
- `handover`, if the pieces were only carried or stored.
- `gap`, if a weighing was missed. Its loss counts for the job, and for no bench.

The `tolerance` is the sum of the scales' tolerances, one for each figure at either end. The
`allowance` is the limit of each operation that's known on the stretch, times the weight. A loss over
both together is flagged, and so is a gain over the tolerance. Solder counts as gold issued to the job.

A `?` piece carries its line's tolerance and allowance on to its next weighing, where any later work
adds its own. But it carries no more allowance than its own weight in the books.

If a part of a cut was left off the scale with no `?`, it looks like a loss. When it turns up, weigh
it with the old piece in `from`, as in `IN 5 P bruno file 750 head=3.95 from=bar`. The weighing that
used up `bar` is then marked `reopened`, and loses its flag and its bench. The whole stretch is
judged as a gap, just as if that line had had a `?` piece.

If the part that was weighed is still called `bar`, then `from=bar` means that part. Give the number
of the weighing instead, as in `head=3.95 from=#3`. That works whatever has become of the pieces
that were weighed. A number or an old name leads on through reopened weighings and lines with a `?`,
to the weighing that ends the stretch now. It's `unknown_piece` if that weighing doesn't exist, is
another job's, is voided or replaced, missed nothing, or has a `?` piece that's still held.

An operation's limit begins as its ceiling. Once ten explained visits have taught it, its usual loss
is the median of the latest fifty. The limit is then that plus five median deviations or plus half,
whichever is more, but never over the ceiling. A visit teaches only if the ceiling would allow it
more than its tolerance, in whole milligrams. A smaller one is still judged, and counted for its bench.

## What it can't tell, and other limits
- **A line is judged as a whole,** since metal may have moved between its pieces. So a heavy piece's
  allowance can hide a light one's loss.
- **A join is one blend,** even for a piece that only stood by.
- **A late part counts as its line's blend and alloy,** whichever of that line's pieces it came from.
- **A stone is part of its piece's blend,** so that piece's scrap and losses count as less gold than
  they are. From a 10 g ring of 750 with a 2 g stone, 1 g of scrap counts as 0.625 g, and not 0.750 g.
- **Work that wasn't weighed in gets its allowance** at every `OUT`, and that's on no bench. It's
  in GAPS.
- **Any late part clears its bench,** however small it is. What's still missing is judged with the
  rest of that line, so a `?` or a heavy piece beside a crumb can lift even a confirmed flag.
  The weighing that had the flag is then in GAPS.
- **A reused name can block a repeat or a void** that would bring back the old piece of that name.
  It's `ERR piece_exists` until the new piece is renamed or used up.
- **A join's repeat can be `ERR full`** if the job has gained pieces since, because the pieces that
  were joined need their places again.
- **Hundreds of numbers in one `from` are slow** on a stretch with thousands of late parts or `?`
  lines, and other writes wait meanwhile. One number is enough.
- **A missed way out and back in is one visit,** if it's at one bench and for one operation. A visit
  that's weighed at neither end looks like a handover, so its loss may be flagged, against no bench.
- **The usual loss is learned from the weights as shown.** Scales that keep hiding it can teach too
  low a limit. Setting the ceiling again starts the learning afresh.

## What's proved, and what isn't
These are proved for all inputs, of the requests that are accepted. The proofs start from a line
that has been read, and trust the library that stores the books.

They go by what the lines say. So a missed weighing that no line shows can still be pinned on a
bench. The pieces on a line are judged together, so a heavy one can hide a light one's loss. And a
stone counts as part of its piece's blend, so the books and a statement can add up exactly and still
show gold as scrap or loss when it's really in the piece.

**Gold**
- The gold issued to a job equals the gold that's held, delivered, returned, in scrap and in recorded
  loss, to the microgram. Issued metal and solder count as their weight times their alloy.
- STOCK's counts and amounts are the sums over all jobs, and balance in the same way.
- A weighing uses the pieces of its job that the line names, and any late part. It puts the pieces on
  the line in their place, with their weights, and leaves the others alone. No two have one name.
- Nothing in `from` is passed over. Each entry is a piece that the job holds, or an old name or a
  weighing's number that leads to the late part which the line takes from that job.
- On a line with `from` or solder, each piece and the scrap get their share of all the gold, by weight.
- On any other line, a piece that's weighed again stays as rich as it was. If it has grown, it keeps
  at least the gold that it had.
- The recorded loss is the gold in the missing weight, plus under a microgram for each piece and for
  the scrap.

**Finishing**
- A delivery or a return has only pieces that the job holds, and is worked out and judged by the same
  rules as any weighing. Just those pieces then leave, and all their gold is counted as delivered or
  as returned. Its repeat names exactly the same pieces.
- A closed job holds no piece, gets no new weighing and has none voided. Its gold doesn't change
  while it's closed, or by being closed or opened.

**Statements**
- A statement's `issued` is the sum of its other five amounts. Each of the six is less than a
  hundredth of a gram from the job's total in the books, converted to that alloy.
- `issued` is the nearest hundredth, and so are the other five whenever those add up to it.

**Flags**
- Every weighing but an issue or a line with a `?` is judged, by the tolerance of the scale that sent
  it and the limits that the operations have then. That verdict is the one that's stored.
- A difference within the combined tolerance is never flagged. A gain over it always is, and so is a
  loss over the tolerance and the allowance. That a flag then stays until a repeat, a void or a late
  part lifts it is only tested.
- A visit is allowed its operation's limit, a handover nothing, and a gap just the visits that are
  known on it. A limit is never over the owner's ceiling. The repeat of a loss gets that or the first
  weighing's allowance, whichever is less, and a `?` or a late part of it carries on no more.
- A `?` piece or a late part carries on all the missing weight and the tolerance, so its tolerance
  grows with each line that leaves it unweighed. It carries on the allowance up to its own weight, and
  no more. If all of it has been allowed a visit's loss, it gets no more by being weighed out of that
  visit, alone and with no solder.
- A scale is told to `repeat`, and its weighing is marked `to_repeat`, exactly when that's flagged and
  isn't itself a repeat.
- A repeat leaves at least as many pieces as the weighing that it replaces. The repeat of a loss uses
  no piece or late part that the first didn't, no less solder by weight, and no scale that's coarser
  by today's tolerances. It can still lift the flag with no metal found, by adding a `?`, or figures
  whose tolerances cover the loss.
- Nothing is learned from a flagged weighing, a handover or a gap, or from a visit so small that the
  scales could hide all the loss that the ceiling allows it.

**Blame**
- A loss is pinned on a bench exactly when it's weighed out there with no `?`, and every piece that
  went into it was last weighed in there, for that operation.
- A bench's loss is that of the weighings pinned on it, leaving out those that are voided, replaced
  or reopened. The weighing that a late part is taken from is reopened.

**Records and access**
- A weighing is never removed, and only its status changes. A reading that gets no new number
  changes nothing, and none is answered `OK` until the store has reported its change saved.
- Only a client that signed in with the owner's token reads a report or gives a command, and a scale
  reports under its own token's name. Checking a token is left to the library.
- A request for a report, such as a statement, makes no change to the books.

Two rules are checked on every write, which isn't saved if it breaks one. A job's totals are the sums
of its weighings, and the weighing that's found for a late part is on that part's stretch.

The rest is only tested:
- That a valid request is accepted, and which word a rejected one gets.
- That a late part is found whenever there is one, is taken from the latest use of its name, and is
  refused unless the line shows some of the metal that was missed. That the name of a piece that has
  left is refused.
- Which weighings may be repeated or voided, that they then stop counting, a repeat's `from`, and the
  pieces that a void brings back.
- That FLAGS, REPEATS and GAPS list all that they should, as pieces move on and jobs are closed, and
  that a closed job's count of flags stays as it is.
- That JOBS and CLOSED list the right jobs, and HELD each held piece once. What their indexes are
  given is proved.
- That books which an earlier version saved still open, with the right HELD, STOCK and late parts.
- Telling a handover from a gap, a stretch's `since`, and a bench's counts of visits and flags.
- Working out the usual loss, and forgetting a visit that's voided or reopened.
- Which amounts are rounded the other way, when a statement's nearest hundredths don't add up.
- Reading lines and writing reports, including the line that shows a statement's amounts.
- That blank lines are passed over, and keep a stranger's place no longer than part of a line does.
  That a client which has signed in keeps its place.
- That a confirmed weighing survives a crash, and that one which is sent twice is recognized.

src/honesty.tests has a made-up workshop, with scales that err, missed weighings, late parts, solder,
two alloys, checks, deliveries, repeats, voids and a learned limit. It expects that honest work leaves
no flag, that a theft just over the limit does, and that each piece has the gold that it worked out
itself. It leaves out the missed weighings that can't be seen, and learning from small pieces.
