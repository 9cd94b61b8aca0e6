// What the owner reads. A reply is `OK n`, followed by n lines.
import server/store
import ./benches { Bench }
import ./book { Book, Piece }
import ./operations { Operation }
import ./protocol { Query }
import ./rejection { Rejection }
import ./state { State }
import ./statement { Statement }
import ./stock { Stock }
import ./stretches { Finding }
import ./units { gold_text, GoldAlloy, hundredths_text, Name, share_text, WeighingId, weight_text }
import ./weighings { Weighing }

const page_size = 100

pub fn run(state: State, query: Query) -> Text {
  lines = match query {
    :balance(job) => balance(state, job, state.book(job))
    :statement(job, alloy) => [statement_line(job, state.book(job), alloy)]
    :jobs(after) => page_of_jobs(state, state.jobs.all_by(it => it.open).after(after))
    :closed(after) => page_of_jobs(state, state.jobs.all_by(it => it.closed).after(after))
    :history(job, after) => {
      if not state.jobs.has(job) { fail Rejection.unknown_job }
      page_of_weighings(state.weighings.all_with_key(it => it.job, job).after(after))
    }
    :flags(after) => page_of_weighings(state.weighings.all_by(it => it.flagged).after(after))
    :repeats(after) =>
      page_of_weighings(state.weighings.all_by(it => it.to_repeat_or_finish).after(after))
    :gaps(after) => page_of_weighings(state.weighings.all_by(it => it.gap).after(after))
    :held(after) => state.jobs
      .all_by(it => it.held)
      .after(after)
      .limit(page_size)
      .map(row => held_line(state, row.walk_key(), row.value()))
    :stock => [stock_line(state.stock())]
    :operations => state.operations.all().map(row => operation_line(row.key(), row.value()))
    :benches(after) => state.benches.all()
      .after(after)
      .limit(page_size)
      .map(row => bench_line(row.key(), row.value()))
  }

  var reply = "OK {lines.size}"
  for line in lines { reply.add("\n{line}") }

  reply
}

fn balance(state: State, job: Name, job_book: Book) -> List<Text> {
  var lines: List<Text> = [totals_line(state, job, job_book)]
  lines.append(by_name(job_book.pieces).map(piece_line))
  lines
}

fn by_name(pieces: [Piece]) -> List<Piece> { pieces.sorted_by(piece => piece.name[..]) }

type JobWalk = store.Iter<Name, Book, store.OnDisk, store.ByIndex<Name>>

fn page_of_jobs(state: State, take walk: JobWalk) -> List<Text> {
  walk.limit(page_size).map(row => totals_line(state, row.key(), row.value()))
}

fn totals_line(state: State, job: Name, job_book: Book) -> Text {
  flagged =
    state.weighings.all_with_key(it => it.flagged_in_job, job).map(row => row.value().entry.loss)
  flags: Text = if flagged.is_empty() {
    ""
  } else {
    " flags={flagged.size} flagged_loss={gold_text(flagged.sum())}"
  }

  held = book.gold_in(job_book.pieces)
  gone = job_book.delivered + job_book.returned
  parts: Text = if gone == 0 {
    ""
  } else {
    " held={gold_text(held)} delivered={gold_text(job_book.delivered)}"
      + " returned={gold_text(job_book.returned)}"
  }

  closed = if job_book.is_closed { " closed" } else { "" }
  "{job} issued={gold_text(job_book.issued)} pieces={gold_text(held + gone)}"
    + " scrap={gold_text(job_book.scrap)} loss={gold_text(job_book.loss)}{parts}{flags}{closed}"
}

// The customer sees this, so it says nothing of flags or benches, or of whether the job is closed.
fn statement_line(job: Name, job_book: Book, alloy: GoldAlloy) -> Text {
  Statement { issued, held, delivered, returned, scrap, loss } = Statement(job_book, alloy)
  "{job} alloy={alloy} issued={hundredths_text(issued)} held={hundredths_text(held)}"
    + " delivered={hundredths_text(delivered)} returned={hundredths_text(returned)}"
    + " scrap={hundredths_text(scrap)} loss={hundredths_text(loss)}"
}

fn piece_line(piece: Piece) -> Text {
  place: Text = match piece.place {
    :idle => ""
    :at_bench(visit) => " at={visit.bench} operation={visit.operation}"
    :unweighed(stretch) => " unweighed_since={stretch.since}"
  }

  "{piece.name} alloy={piece.alloy} weight={weight_text(piece.weight)}"
    + " gold={gold_text(piece.gold)}{place}"
}

// The pieces that a job still holds as this weighing left them.
fn held_line(state: State, id: WeighingId, job_book: Book) -> Text {
  weighing = state.weighings.get(id) else panic("a weighing is never removed")
  pieces = by_name(job_book.pieces.filter(piece => piece.weighing == id))
  place: Text = if weighing.reading.point is :entering(visit) {
    "bench:{visit.bench}"
  } else {
    "idle"
  }

  "{id} {weighing.time} {weighing.reading.job} {place} gold={gold_text(book.gold_in(pieces))}"
    + " | {pieces.map(held_piece_text).join(" ")}"
}

fn held_piece_text(piece: Piece) -> Text {
  if piece.place is :unweighed(_) { return "{piece.name}=?" }
  "{piece.name}={weight_text(piece.weight)}"
}

fn stock_line(totals: Stock) -> Text {
  "open={totals.open} closed={totals.closed} issued={gold_text(totals.issued)}"
    + " held={gold_text(totals.held)} delivered={gold_text(totals.delivered)}"
    + " returned={gold_text(totals.returned)} scrap={gold_text(totals.scrap)}"
    + " loss={gold_text(totals.loss)}"
}

type WeighingWalk = store.Iter<WeighingId, Weighing, store.OnDisk, store.ByIndex<WeighingId>>

fn page_of_weighings(take walk: WeighingWalk) -> List<Text> {
  walk.limit(page_size).map(row => weighing_line(row.key(), row.value()))
}

fn weighing_line(id: WeighingId, weighing: Weighing) -> Text {
  var line = "{id} {weighing.time} {weighing.scale} {protocol.reading_text(weighing.reading)}"
  if weighing.finding is some(finding) {
    line.add(" | {finding_text(finding)} loss={gold_text(weighing.entry.loss)}")
  }

  if weighing.replaces is some(doubted) { line.add(" | replaces={doubted}") }
  if weighing.late_part is some(piece) { line.add(" | reopens={piece.weighing}") }
  if weighing.status is not :standing { line.add(" | {weighing.status.name}") }
  line
}

fn finding_text(finding: Finding) -> Text {
  stretch: Text = match finding.stretch {
    :bench(visit) => "bench:{visit.bench}"
    :handover => "handover"
    :gap => "gap"
  }

  "{finding.verdict.name} stretch={stretch} since={finding.since}"
    + " difference={weight_text(finding.difference)} tolerance={weight_text(finding.tolerance)}"
    + " allowance={weight_text(finding.allowance)}"
}

fn operation_line(name: Name, operation: Operation) -> Text {
  usual: Text = if operation.usual() is some(share) { share_text(share) } else { "learning" }
  "{name} visits={operation.sample_count()} usual={usual} limit={share_text(operation.limit())}"
    + " ceiling={share_text(operation.ceiling)}"
}

fn bench_line(name: Str, bench: Bench) -> Text {
  "{name} visits={bench.visits} flagged={bench.flagged} loss={gold_text(bench.loss)}"
}
