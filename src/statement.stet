// A job's totals as its customer reads them, in hundredths of a gram of one alloy.
import ./book { Book }
import ./units { GoldAlloy }

pub type Statement {
  pub readonly issued: Int,
  pub readonly held: Int,
  pub readonly delivered: Int,
  pub readonly returned: Int,
  pub readonly scrap: Int,
  pub readonly loss: Int,
}

pub fn Statement.new(job: Book, alloy: GoldAlloy) -> Statement {
  step = 10 * alloy  // the micrograms of gold in a hundredth of a gram
  issued = round(job.issued, step)
  parts = [book.gold_in(job.pieces), job.delivered, job.returned, job.scrap, job.loss]
  shown = round_to_total(parts, step, issued)
  Statement {
    issued,
    held: shown[0],
    delivered: shown[1],
    returned: shown[2],
    scrap: shown[3],
    loss: shown[4],
  }
}

// The nearest number of steps, with a half going away from zero.
fn round(gold: Int, step: Int) -> Int {
  gold.mul_div(1, step, :half_up) else panic("a step is at least a microgram")
}

// Rounds each part to the nearest step. While those don't add up to `total`, the part that came
// closest to going the other way does so, or the later of two that came as close.
fn round_to_total(parts: [Int; 5], step: Int, total: Int) -> List<Int> {
  var shown = parts.map(gold => round(gold, step))
  while shown.sum() != total {
    direction = (total - shown.sum()).sign()
    at = [4, 3, 2, 1, 0].max_by(i => direction * (parts[i] - shown[i] * step))
      else panic("there are five parts")
    shown[at] += direction
  }

  shown
}
