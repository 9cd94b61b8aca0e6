// The stored data, and the rules that every change to it has to follow.
import server/saved_state
import server/store
import ./benches { Bench }
import ./book { Book }
import ./late_parts
import ./operations { Operation }
import ./rejection { Rejection }
import ./stock { Stock }
import ./units { Label, Name, Tolerance, WeighingId }
import ./weighings { Weighing }

pub const max_scales = 1_000
pub const max_operations = 1_000

pub data Scale { tolerance: Tolerance }

// With these, a report of open jobs never has to pass over the closed ones.
pub data JobIndexes {
  open: store.Index<Name>,
  closed: store.Index<Name>,
  held: store.Index<WeighingId>,  // the weighings that its pieces come from
}

pub JobIndexes is store.Indexes<Name, Book> {
  fn add_keys(edit self, job: Name, job_book: Book) {
    // JOBS, CLOSED and HELD read these.
    claim @open.has(job) == ((old @open).has(job) or not job_book.is_closed)
    claim @closed.has(job) == ((old @closed).has(job) or job_book.is_closed)
    claim every id: WeighingId {
      @held.has(id) == ((old @held).has(id) or job_book.pieces.any(piece => piece.weighing == id))
    }

    if job_book.is_closed { @closed.add(job) } else { @open.add(job) }
    ids = book.weighings_of(job_book.pieces)
    for done, id in ids {
      invariant every other: WeighingId {
        @held.has(other) == ((old @held).has(other) or ids[..done].has(other))
      }

      @held.add(id)
    }
  }
}

pub data WeighingIndexes {
  ticket: store.Index<(Name, Name)>,
  job: store.Index<Name>,
  flagged: store.Index<WeighingId>,
  flagged_in_job: store.Index<Name>,
  to_repeat_or_finish: store.Index<WeighingId>,
  gap: store.Index<WeighingId>,

  // These three find a late part. late_parts.stet fills them, and says why each is needed.
  used_up: store.Index<(Name, Label)>,
  freed: store.Index<(Name, Label, WeighingId)>,
  carries_on: store.Index<WeighingId>,
}

pub WeighingIndexes is store.Indexes<WeighingId, Weighing> {
  fn add_keys(edit self, id: WeighingId, weighing: Weighing) {
    // FLAGS, REPEATS and GAPS read these three.
    claim @flagged.has(id)
      == ((old @flagged).has(id)
        or (weighing.status is :standing | :to_repeat | :to_finish
          and weighing.finding?.verdict is some(:loss | :gain)))
    claim @to_repeat_or_finish.has(id)
      == ((old @to_repeat_or_finish).has(id) or weighing.status is :to_repeat | :to_finish)
    claim @gap.has(id)
      == ((old @gap).has(id)
        or (weighing.status is not :voided | :replaced
          and (weighing.finding?.stretch is some(:gap)
            or weighing.reading.figures.unweighed is not none
            or weighing.status is :reopened)))

    @ticket.add_unique((weighing.scale, weighing.reading.ticket))
    @job.add(weighing.reading.job)
    if weighing.stands() and weighing.is_flagged() {
      @flagged.add(id)
      @flagged_in_job.add(weighing.reading.job)
    }

    if weighing.status is :to_repeat | :to_finish { @to_repeat_or_finish.add(id) }
    if weighing.counts() {
      if weighing.shows_gap() { @gap.add(id) }
      late_parts.add_keys(edit self, id, weighing)
    }
  }
}

pub type State {
  pub scales: store.Table<Name, Scale> = store.Table(max_rows: max_scales),
  pub operations: store.Table<Name, Operation> = store.Table(max_rows: max_operations),
  pub readonly jobs: store.Table<Name, Book, store.OnDisk, JobIndexes> = store.Table(),
  pub benches: store.Table<Text, Bench, store.OnDisk> = store.Table(),
  pub weighings: store.Table<WeighingId, Weighing, store.OnDisk, WeighingIndexes> = store.Table(),
  pub weighing_count: Size = 0,

  // This is none until a job is next written, in books that were saved before it was kept.
  running_stock: Stock? = none,
}

pub State is store.Tables

pub fn State.new() -> State {
  claim result.has_true_stock()

  State {}
}

pub const database = saved_state.Database<State>.new()

pub State is saved_state.Stored {
  // This runs after every change, and nothing is saved if a rule is broken.
  fn rules(before: State, after: State, edit tx: saved_state.Tx) {
    adds_up = job_totals_match(before, after, it => it.entry.issued, job => job.issued)
      and job_totals_match(before, after, it => it.entry.scrap, job => job.scrap)
      and job_totals_match(before, after, it => it.net_loss(), job => job.loss)
      and job_totals_match(before, after, it => it.gold_sent(:customer), job => job.delivered)
      and job_totals_match(before, after, it => it.gold_sent(:store), job => job.returned)
    tx.guard_rule("a job's totals are the sums of its weighings", adds_up)

    is_fair = after.weighings.totals_match(
      before.weighings,
      key: charged_bench,
      amount: charge,
      totals: after.benches,
      totals_before: before.benches,
      total: bench => bench.loss,
    )
    kept_is_fair =
      tx.keeps_rule("a bench's loss is that of the visits weighed at both ends", is_fair)
    proved require kept_is_fair

    is_fixed = after.weighings.all_changes(
      before.weighings,
      (_, earlier, later) => match (earlier, later) {
        (none, _) => true
        (some(_), none) => false
        (some(was), some(now)) => was.counts() and now == Weighing { ..was, status: now.status }
      },
    )
    kept_is_fixed =
      tx.keeps_rule("a weighing is never removed, and only its status changes", is_fixed)
    proved require kept_is_fixed
  }
}

// Whether each bench's loss has moved by just as much as that of the weighings pinned on it.
pub spec fn State.charges_fairly_since(self, before: State) -> Bool {
  every bench: Text {
    @weighings.sum_change(before.weighings, weighing => if charged_bench(weighing) == bench {
      charge(weighing)
    } else {
      0
    }) == (@benches.row(bench)?.loss else 0) - (before.benches.row(bench)?.loss else 0)
  }
}

// Whether every weighing is still there, and only the status has changed, of one that counted.
pub spec fn State.keeps_history_since(self, before: State) -> Bool {
  every id: WeighingId {
    if before.weighings.row(id) is some(was) {
      @weighings.row(id) is some(now)
        and now == Weighing { ..was, status: now.status }
        and (was.counts() or now.status == was.status)
    }
  }
}

pub spec fn State.changes_only_weighings_since(self, before: State) -> Bool {
  identical(self, State { ..before, weighings: @weighings })
}

fn charged_bench(weighing: Weighing) -> Text { weighing.pinned_visit()?.bench else "" }

fn charge(weighing: Weighing) -> Int {
  if weighing.stands() and weighing.pinned_visit() is not none { weighing.entry.loss } else { 0 }
}

fn job_totals_match(
  before: State,
  after: State,
  amount: fn(Weighing) -> Int,
  total: fn(Book) -> Int,
) -> Bool {
  after.weighings.totals_match(
    before.weighings,
    key: weighing => weighing.reading.job,
    amount: weighing => if weighing.counts() { amount(weighing) } else { 0 },
    totals: after.jobs,
    totals_before: before.jobs,
    total: total,
  )
}

pub fn State.book(self, job: Name) -> Book { @jobs.get(job) else fail Rejection.unknown_job }

// Every change to a job comes through here, so that the stock follows it.
pub fn State.put_book(edit self, job: Name, take job_book: Book) {
  // **Closed.** A closed job's gold never changes.
  proved require if @jobs.row(job) is some(was) and was.is_closed { job_book.has_the_gold_of(was) }
  claim if (old self).has_true_stock() { @has_true_stock() }
  claim @jobs.differs_only_at(old @jobs, job) and @jobs.row(job) == old job_book
  claim identical(self, State { ..old self, jobs: @jobs, running_stock: @running_stock })

  var totals = @stock()
  if @jobs.get(job) is some(was) { totals.add(was, -1) }
  totals.add(job_book, 1)
  @jobs.put(job, job_book)
  @running_stock = totals
}

pub fn State.stock(self) -> Stock {
  claim if @has_true_stock() { @adds_up_to(result, SpecMap()) }

  if @running_stock is some(totals) { return totals }
  var totals = Stock()
  spec var left = @jobs.contents()
  for row in @jobs.all() {
    invariant left == _rest.rows_left()
    invariant @adds_up_to(totals, left)

    prove left.get(row.key()) == row.value()
    totals.add(row.value(), 1)
    spec left = left.without(row.key())
  }

  totals
}

// **Stock.** This is true of new books and of those saved without a stock, and `put_book` keeps it.
pub spec fn State.has_true_stock(self) -> Bool {
  if @running_stock is some(totals) { @adds_up_to(totals, SpecMap()) }
}

// Whether these are the totals of all jobs, but for any that are `left` to count.
spec fn State.adds_up_to(self, totals: Stock, left: SpecMap<Name, Book>) -> Bool {
  totals.open == @total(left, job => if job.is_closed { 0 } else { 1 })
    and totals.closed == @total(left, job => if job.is_closed { 1 } else { 0 })
    and totals.issued == @total(left, job => job.issued)
    and totals.held == @total(left, job => job.pieces.sum(piece => piece.gold))
    and totals.delivered == @total(left, job => job.delivered)
    and totals.returned == @total(left, job => job.returned)
    and totals.scrap == @total(left, job => job.scrap)
    and totals.loss == @total(left, job => job.loss)
}

spec fn State.total(self, left: SpecMap<Name, Book>, amount: pure fn(Book) -> Int) -> Int {
  @jobs.sum(amount) - left.entry_list().sum(entry => amount(entry.value))
}

pub fn State.is_closed(self, job: Name) -> Bool { @jobs.read(job, it => it.is_closed) == true }

pub spec fn State.is_in_job(self, job: Name, label: Label) -> Bool {
  @jobs.row(job) is some(job_book) and job_book.pieces.any(piece => piece.name == label)
}

pub fn State.tolerance(self, scale: Name) -> Tolerance {
  @scales.get(scale)?.tolerance else fail Rejection.unknown_scale
}

pub fn State.operation(self, name: Name) -> Operation {
  @operations.get(name) else fail Rejection.unknown_operation
}

pub fn State.weighing(self, id: WeighingId) -> Weighing {
  @weighings.get(id) else fail Rejection.unknown_weighing
}
