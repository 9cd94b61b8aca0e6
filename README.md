# Gold Bench Balance

This is a TCP server that keeps track of the gold in a jewelry workshop. The scales report each job
as it enters and leaves a bench. The server follows the pieces as they're cut and joined, counts
everything as pure gold, learns each operation's usual loss, and flags the losses that neither the
work nor the scales can explain. The owner reads each job's balance and a list of weighings to repeat.

## Running a job
Build the server and start it:

    stet build
    TOKENS=owner:change-this-owner-token,shop:change-this-scale-token \
      tmp/main --listen 127.0.0.1:7750 --data data

`TOKENS` names the owner and each scale. Give each a random token of at least 16 bytes. Nothing is
encrypted, so listen only on a network that you trust.

Open two connections with any line client, such as `nc 127.0.0.1 7750` in two terminals. Type what
follows `owner>` in the first, and what follows `scale>` in the second. The other lines are replies,
in which only the time will differ. Each connection signs in once, within a minute of opening:

    owner> HELLO change-this-owner-token
    OK
    scale> HELLO change-this-scale-token
    OK

The owner gives the scale's tolerance in grams, and the most that each operation may lose, in percent:

    owner> SCALE shop 0.002
    OK
    owner> OPERATION saw 1
    OK
    owner> OPERATION join 0.5
    OK

Job J14 gets a bar of 18 carats. Anna saws it in two, and Bruno solders the parts into a ring:

    scale> ISSUE 1 J14 750 bar=10.000
    OK 1
    scale> IN 2 J14 anna saw 750 bar=10.001
    OK 2
    scale> OUT 3 J14 anna saw 750 shank=6.000 head=3.800 from=bar scrap=0.170
    OK 3
    scale> IN 4 J14 bruno join 750 shank=6.000 head=3.799
    OK 4
    scale> OUT 5 J14 bruno join 750 ring=9.600 from=shank,head solder=0.100@585
    OK 5 repeat

The ring is 0.299 g too light, as the owner sees:

    owner> BALANCE J14
    OK 2
    J14 issued=7.558500 pieces=7.183998 scrap=0.127500 loss=0.247002 flags=1 flagged_loss=0.223752
    ring alloy=750 weight=9.600 gold=7.183998
    owner> REPEATS
    OK 1
    5 2027-01-07T09:30:00.000Z shop OUT 5 J14 bruno join 750 ring=9.600 from=shank,head solder=0.100@585 | loss stretch=bench:bruno since=4 difference=0.299 tolerance=0.008 allowance=0.049 loss=0.223752 | to_repeat

Bruno weighs it again, and this time it's explained. The ring goes to the customer, and the owner
closes the job and reads a statement to send with it:

    scale> REPEAT 6 5 750 ring=9.880 solder=0.100@585
    OK 6
    scale> DELIVER 7 J14 750 ring=9.880
    OK 7
    owner> CLOSE J14
    OK
    owner> STATEMENT J14 750
    OK 1
    J14 alloy=750 issued=10.08 held=0.00 delivered=9.86 returned=0.00 scrap=0.17 loss=0.05

## The requests
A request is one line, and its reply is `OK …` or `ERR word`. A rejected request changes nothing, and
src/rejection.stet explains the words. Weights are grams with up to three places, after a point or a
comma. An alloy is in thousandths. A name is 1 to 32 ASCII letters, digits or `-_./`.

| A scale sends | When |
|-|-|
| `ISSUE ticket job alloy piece=grams…` | Metal is given to a job, which the first issue creates |
| `IN ticket job bench operation alloy figures…` | Pieces enter a bench |
| `OUT ticket job bench operation alloy figures…` | They leave it |
| `CHECK ticket job alloy figures…` | They're weighed anywhere else, as at the safe |
| `DELIVER ticket job alloy piece=grams…` | Pieces go to the customer |
| `RETURN ticket job alloy piece=grams…` | Unused metal goes back to the owner's store |
| `REPEAT ticket weighing alloy figures…` | A flagged weighing is made again, and replaced |

The reply is `OK` and the weighing's number, with `repeat` if it should be made again. The ticket is
any name that this scale hasn't used before, such as a counter. After `ERR down` or no reply, send
the same line again. It gets the same reply, and is counted once.

| Figure | Means |
|-|-|
| `piece=grams` | A piece is on the scale. A new name is made out of the line's other pieces |
| `from=piece,piece` | These pieces went into the ones on the line |
| `scrap=grams` | This scrap was recovered |
| `solder=grams@alloy` | This solder was added, of the line's alloy if there's no `@`. For a stone or base metal, write `@0` |
| `piece=?` | This piece is *unweighed*, and has all the metal that isn't on the scale |

| The owner sends | To |
|-|-|
| `SCALE name grams` | Say how far a scale's reading may be from the truth, either way |
| `OPERATION name percent` | Set an operation's ceiling, and start learning its usual loss afresh |
| `VOID weighing` | Undo a mistake. Later weighings of the same pieces have to be voided first |
| `CLOSE job`, `OPEN job` | Close a job that holds no piece, or open it again |
| `BALANCE job` | Read a job's gold, and then each piece that it holds |
| `STATEMENT job alloy` | Read a job's totals for its customer |
| `JOBS [after]`, `CLOSED [after]` | Read the gold of every open job, or of every closed one |
| `HELD [after]` | List every held piece, with what has lain longest first |
| `STOCK` | Read the totals of all jobs, open or closed |
| `REPEATS [after]` | List the weighings `to_repeat`, and those `to_finish` by weighing their `?` piece |
| `FLAGS [after]` | List all flagged weighings, including the confirmed ones |
| `GAPS [after]` | List the weighings that are judged as a gap, have a `?` or are `reopened`, unless they're voided or replaced |
| `HISTORY job [after]` | List all of a job's weighings |
| `OPERATIONS` | Read each operation's usual loss and limit |
| `BENCHES [after]` | Read the loss that's pinned on each bench |

A report is `OK n` and then n lines. Those that take `after` give 100 lines at most, so pass the last
line's first word to get more. Amounts with six places are grams of pure gold, and those with three
are grams of metal as weighed.

## How a loss is judged
A *stretch* runs from one weighing of some metal to the next. It's one of these:
- It's `bench:NAME` if all the metal was weighed into that bench and out of it, for one operation.
- It's a `handover` if the pieces were only carried or stored.
- It's a `gap` if a weighing was missed. Its loss counts for the job, and for no bench.

The `tolerance` is the sum of the scales' tolerances, one for each figure at either end. The
`allowance` is the limit of each operation that's known on the stretch, times the weight. A loss over
both together is flagged, and so is a gain over the tolerance. Solder counts as gold issued to the job.

An operation's limit begins as its ceiling. Once ten explained visits have taught it, its usual loss
is the median of the latest fifty. The limit is then that plus five median deviations or plus half,
whichever is more, but never over the ceiling. A visit teaches only if the ceiling would allow it
more than its tolerance, in whole milligrams. A smaller one is still judged, and counted for its bench.

## The fine points
### Repeats
A flagged weighing can be repeated once, while its pieces are as it left them. If the repeat is
flagged too, that confirms the flag. A repeat gives all its figures again, and is `ERR not_the_same`
if it has fewer pieces, weighed or `?`. The repeat of a *loss* is also refused if it:
- uses a piece of the job, or a late part, that the first weighing didn't;
- has less solder, by weight; or
- comes from a scale whose tolerance is now larger than the first scale's is now.

It may add new pieces, solder, a `?` and scrap. But it gets the first weighing's allowance if that's
smaller than its own, and a `?` or a late part of it carries on no more. For anything else, such as a
ceiling that was wrong, the owner voids the weighing.

### Parts that miss a weighing
A `?` piece carries its line's tolerance and allowance on to its next weighing, where any later work
adds its own. It carries no more allowance than its own weight in the books.

A part that was left off the scale with no `?` looks like a loss. When it turns up, it's a *late
part*. Weigh it with the old piece in `from`, as in `IN 5 P bruno file 750 head=3.95 from=bar`. The
latest weighing that used up `bar` is then marked `reopened`, and loses its flag and its bench. The
whole stretch is judged as a gap, just as if that line had had a `?` piece.

If the job still holds a `bar`, then `from=bar` means that piece. If the last `bar` was delivered or
returned, it's `ERR unknown_piece`. In both cases give the number of the weighing that missed the
part, as in `from=#3`. Numbers and names can be mixed. Each leads on through reopened weighings and
lines with a `?`, to the weighing that ends the stretch now. It's `unknown_piece` if that one doesn't
exist, is another job's, is voided or replaced, missed nothing, or has a `?` piece that's still held.

To write off a piece that can't be found, send a `CHECK` with only `from`, as in
`CHECK 8 J15 750 from=offcut`. All of its gold is recorded as loss, and is judged like any other. If
it's found later, it's a late part.

### Finishing a job
A `DELIVER` or a `RETURN` weighs only pieces that the job holds, and is judged like a `CHECK`. Its
pieces then leave, flagged or not, which frees their names. Its repeat has to have exactly the same
pieces, and a void brings them back. In a job's totals, `pieces` counts all pieces, wherever they
went. While any gold has left, `held`, `delivered` and `returned` follow `loss`, and add up to `pieces`.

`CLOSE` is `ERR not_empty` while the job holds any piece, even a `?`. Once it's closed, a new reading
or a void is `ERR closed`, though a line that's sent again gets its old reply. Its totals end with
`closed`, and it leaves JOBS and REPEATS. Its weighings stay in the other reports.

### Statements and stock
`STATEMENT` gives each of a job's six totals as the grams of an alloy, from 1 to 1000, that would hold
as much pure gold. So an amount needn't be what a piece weighs: the ring above has poorer solder in it,
and its 9.880 g count as 9.86. Each is rounded to the nearest hundredth, unless the other five then
wouldn't add up to `issued`. A statement says nothing of flags or benches, or of whether the job is
closed, and a flagged loss is simply part of `loss`.

HELD has a line for each weighing that last gave a held piece its weight or its `?`. The line has its
number, time and job, then the bench for an `IN` and otherwise `idle`, and then the gold and the
weights of its pieces that are still held, with `name=?` for an unweighed one. All of that gold is the
`held` in STOCK.

### Connections
The server closes a connection after `ERR denied`, `try_later`, `busy`, `too_long`, `unknown_command`
and `down`. A second `HELLO` is an unknown command.

A line may have 4,096 bytes, and has 30 seconds to arrive once it's begun. Blank lines are passed
over, but those before `HELLO` count as the start of that line, towards both limits. After it there
may be any number.

When every connection is taken, a client that hasn't signed in after five seconds gives way to a
newcomer, and in a flood some do so sooner. One that has signed in never does. If nobody gives way, the
newcomer gets `ERR busy`.

## Limits
- **A line is judged as a whole,** since metal may have moved between its pieces. So a heavy piece's
  allowance can hide a light one's loss.
- **A line with `from` or solder is one blend.** Its gold is spread evenly over all its pieces, so
  weigh those that only stood by on another line.
- **A late part counts as its line's blend and alloy,** whichever of that line's pieces it came from.
- **A stone is part of its piece's blend.** From a 10 g ring of 750 with a 2 g stone, 1 g of scrap
  counts as 0.625 g of gold, and not 0.750 g. And a stone that comes out again shows gold as scrap or
  loss, even on a statement, when that gold is really in the piece.
- **A missed weighing that no line shows can be pinned on a bench.** A missed way out and back in is
  one visit, if it's at one bench and for one operation. A visit that's weighed at neither end looks
  like a handover, so its loss may be flagged, against no bench.
- **Work that wasn't weighed in gets its allowance** at every `OUT`, and that's on no bench. It's
  in GAPS.
- **Any late part clears its bench,** however small it is. What's still missing is judged with the
  rest of that line, so a `?` or a heavy piece beside a crumb can lift even a confirmed flag.
  The weighing that had the flag is then in GAPS.
- **A repeat can lift a flag with no metal found,** by adding a `?`, or figures whose tolerances cover
  the loss.
- **A `?` piece's tolerance grows** with each line that leaves it unweighed, as a late part's does.
- **The usual loss is learned from the weights as shown.** Scales that keep hiding it can teach too
  low a limit, which lasts until the ceiling is set again.
- **A reused name can block a repeat or a void** that would bring back the old piece of that name,
  even a delivered or returned one. It's `ERR piece_exists` until the name is free again.
- **A join's repeat can be `ERR full`** if the job has gained pieces since, because the pieces that
  were joined need their places again.
- **Hundreds of numbers in one `from` are slow** on a stretch with thousands of late parts or `?`
  lines, and other writes wait meanwhile. One number is enough.
- **A job can be too large to close or open.** Its weighings in REPEATS are rewritten in one change of
  at most 64 MiB, which has room for 60,000 deliveries of one piece, or 1,500 of 800. Over that, the
  reply is `ERR down`.

## What's proved
These are proved for every request that's accepted. The proofs start from a line that has been read,
and go by what it says, so the limits above still apply. They trust the libraries that store the books
and check a token.

**Gold**
- The gold issued equals the gold that's held, delivered, returned, in scrap and in recorded loss, to
  the microgram, in each job and in STOCK. STOCK's counts and amounts are the sums over all jobs.
- Issued metal and solder count as their weight times their alloy. The recorded loss is the gold in
  the missing weight, plus under a microgram for each piece and for the scrap.
- A weighing replaces the pieces that its line names, and any late part, with the pieces on the line.
  It leaves the job's others alone, and no two have one name. Each entry in `from` is a piece of the
  job, or leads to the late part that's taken.
- In a blend, each piece and the scrap get their share of the gold, by weight. On any other line, a
  piece stays as rich as it was, or if it has grown, keeps at least its gold.
- A delivery or a return has only pieces that the job holds, and is judged like any weighing. Just
  those pieces leave, with all their gold.
- A closed job holds no piece, gets no new weighing and has none voided. Its gold doesn't change
  while it's closed, or by being closed or opened.
- A statement adds up, and each amount is less than a hundredth of a gram from the job's total in that
  alloy. `issued` is the nearest hundredth, and so are the other five whenever those add up to it.

**Flags and blame**
- Every weighing but an issue or a line with a `?` is judged, by its scale's tolerance and the limits
  of that time, and that verdict is stored. A difference within the combined tolerance is never
  flagged. A gain over it always is, and so is a loss over the tolerance and the allowance.
- A stretch is allowed just the limits of the visits that are known on it, unless it's the repeat of
  a loss and gets less. A limit is never over its ceiling.
- A `?` piece or a late part carries on all the missing weight and the tolerance, and the allowance up
  to its own weight. If all of it has been allowed a visit's loss, it gets no more by being weighed
  out of that visit, alone and with no solder.
- A scale is told to `repeat`, and its weighing is marked `to_repeat`, exactly when that's flagged and
  isn't itself a repeat.
- A repeat has no fewer pieces, and that of a delivery or a return has the same ones. The repeat of a
  loss has no other piece of the job or late part, less solder, coarser scale or larger allowance.
- Nothing is learned from a flagged weighing, a handover, a gap or a visit that's too small to teach.
- A loss is pinned on a bench exactly when it's weighed out there with no `?`, and every piece that
  went into it was last weighed in there, for that operation.
- A bench's loss is that of the weighings pinned on it, leaving out those that are voided, replaced
  or reopened. The weighing that a late part is taken from is reopened.

**Records and access**
- A weighing is never removed, and only its status changes. A reading that gets no new number
  changes nothing, and none is answered `OK` until the store has reported its change saved.
- Only the owner reads a report or gives a command, and a scale reports under its own token's name.
  Reading a report changes nothing.

Two more rules are checked on every write, which isn't saved if it breaks one. A job's totals are the
sums of its weighings, and the weighing that's found for a late part is on that part's stretch.

## What's only tested
Everything else is only tested. That includes these:
- A valid request is accepted, a rejected one gets the right word, and lines and reports are read and
  written correctly.
- A flag stays until a repeat, a void or a late part lifts it.
- A late part is found whenever there is one, and at the latest use of its name. It's refused if the
  line shows none of the missing metal, or names a piece that has left.
- Only the right weighings can be repeated or voided, and they then stop counting. A repeat gets the
  right `from`, and a void brings back the right pieces.
- Each list has all that it should, and HELD has each piece once. A bench's counts of visits and flags
  are right, and a closed job's count of flags stays as it is.
- A handover is told from a gap, and a stretch has the right `since`.
- The usual loss is worked out as described, and a visit that's voided or reopened is forgotten.
- When a statement's nearest hundredths don't add up, the right amounts are rounded the other way.
- Connections and blank lines are treated as described.
- A confirmed weighing survives a crash, and one that's sent twice is recognized. Books that an
  earlier version saved still open.

src/honesty.tests has a made-up workshop, with scales that err and goldsmiths who miss weighings. It
expects that honest work leaves no flag, that a theft just over the limit does, and that each piece
has the right gold. It leaves out the missed weighings that can't be seen, and learning from small
pieces.
