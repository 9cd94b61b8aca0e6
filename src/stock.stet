// The totals of all jobs, open or closed. The amounts are in micrograms of pure gold.
import server/store
import ./book { Book }

pub type Stock {
  pub readonly open: Int = 0,
  pub readonly closed: Int = 0,
  pub readonly issued: Int = 0,
  pub readonly held: Int = 0,
  pub readonly delivered: Int = 0,
  pub readonly returned: Int = 0,
  pub readonly scrap: Int = 0,
  pub readonly loss: Int = 0,
}
  // **Conservation.** The whole workshop balances, as each job does.
  claim @issued == @held + @delivered + @returned + @scrap + @loss

pub Stock is store.Row

pub fn Stock.new() -> Stock { Stock {} }

// With a `sign` of -1, this takes the job away again.
pub fn Stock.add(edit self, job: Book, sign: Int) {
  require sign == 1 or sign == -1

  if job.is_closed { @closed += sign } else { @open += sign }
  @issued += sign * job.issued
  @held += sign * book.gold_in(job.pieces)
  @delivered += sign * job.delivered
  @returned += sign * job.returned
  @scrap += sign * job.scrap
  @loss += sign * job.loss
}
