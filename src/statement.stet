// A job's totals as its customer reads them, in hundredths of a gram of one alloy.
import ./book { Book }
import ./units { GoldAlloy }

pub type Statement {
  pub readonly issued: Int,
  pub readonly held: Int,
  pub readonly delivered: Int,
  pub readonly returned: Int,
  pub readonly scrap: Int,
  pub readonly loss: Int,
}
  // **Conservation.** The customer's figures add up, as the job's do.
  claim @issued == @held + @delivered + @returned + @scrap + @loss

pub fn Statement.new(job: Book, alloy: GoldAlloy) -> Statement {
  spec held = job.pieces.sum(piece => piece.gold)

  // **Accuracy.** No amount is off by a hundredth of a gram or more.
  claim is_close(result.issued, job.issued, alloy)
    and is_close(result.held, held, alloy)
    and is_close(result.delivered, job.delivered, alloy)
    and is_close(result.returned, job.returned, alloy)
    and is_close(result.scrap, job.scrap, alloy)
    and is_close(result.loss, job.loss, alloy)

  // What was issued is always the nearest hundredth, and so are the rest if those add up to it.
  claim result.issued == nearest(job.issued, 10 * alloy)
  claim are_nearest_if_possible(
    [result.held, result.delivered, result.returned, result.scrap, result.loss],
    [held, job.delivered, job.returned, job.scrap, job.loss],
    10 * alloy,
    result.issued,
  )

  step = 10 * alloy  // the micrograms of gold in a hundredth of a gram
  issued = round(job.issued, step)
  parts = [book.gold_in(job.pieces), job.delivered, job.returned, job.scrap, job.loss]
  shown = round_to_total(parts, step, issued)
  Statement {
    issued,
    held: shown[0],
    delivered: shown[1],
    returned: shown[2],
    scrap: shown[3],
    loss: shown[4],
  }
}

// Whether the weight of this alloy that holds `gold` is less than 10 mg from these hundredths.
spec fn is_close(hundredths: Int, gold: Int, alloy: Int) -> Bool {
  milligrams = 10 * hundredths
  (milligrams - 10) * alloy < gold < (milligrams + 10) * alloy
}

// The nearest number of steps, with a half going away from zero.
spec fn nearest(gold: Int, step: Int) -> Int {
  if step < 1 { return 0 }
  if gold >= 0 { (2 * gold + step) / (2 * step) } else { -((-2 * gold + step) / (2 * step)) }
}

spec fn are_nearest_if_possible(shown: [Int], parts: [Int], step: Int, total: Int) -> Bool {
  wanted = parts.map(gold => nearest(gold, step))
  if wanted.sum() == total { shown == wanted }
}

fn round(gold: Int, step: Int) -> Int {
  require step >= 1
  claim result == nearest(gold, step)
  claim -step <= 2 * (gold - result * step) <= step

  gold.mul_div(1, step, :half_up) else panic("a step is at least a microgram")
}

// Rounds each part to the nearest step. While those don't add up to `total`, the part that came
// closest to going the other way does so, or the later of two that came as close.
fn round_to_total(parts: [Int; 5], step: Int, total: Int) -> List<Int> {
  require step >= 1
  proved require -step < parts.sum() - total * step < step
  claim result.size == 5 and result.sum() == total
  claim every i in 0..5 { -step < parts[i] - result[i] * step < step }
  claim are_nearest_if_possible(result, parts, step, total)

  var shown = parts.map(gold => round(gold, step))
  while shown.sum() != total {
    invariant shown.size == 5
    invariant every i in 0..5 { -step < parts[i] - shown[i] * step < step }
    invariant are_nearest_if_possible(shown, parts, step, total)
    decreases (total - shown.sum()).abs()

    direction = (total - shown.sum()).sign()
    at = [4, 3, 2, 1, 0].max_by(i => direction * (parts[i] - shown[i] * step))
      else panic("there are five parts")

    // Some part was rounded against `direction`, so this one was, and stays within a step.
    prove parts.sum() == parts[0] + parts[1] + parts[2] + parts[3] + parts[4]
    prove shown.sum() == shown[0] + shown[1] + shown[2] + shown[3] + shown[4]
    prove direction * (parts.sum() - shown.sum() * step) > 0
    prove any i in 0..5 { direction * (parts[i] - shown[i] * step) > 0 }
    prove direction * (parts[at] - shown[at] * step) > 0
    shown[at] += direction
  }

  shown
}
