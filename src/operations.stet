// Learns how much of the metal an operation usually loses, from its latest visits.
import server/store
import ./stretches { Finding }
import ./units { Share, WeighingId, whole_share }

const min_samples = 10  // With fewer, only the ceiling applies.
const max_samples = 50

// For a bell curve, five median deviations are about 3.4 standard ones.
const deviations_allowed = 5

data Sample { weighing: WeighingId, loss: Share }

pub type Operation {
  pub readonly ceiling: Share,  // The owner sets this.
  samples: List<Sample> = [],   // oldest first
}

pub Operation is store.Row

pub fn Operation.new(ceiling: Share) -> Operation { Operation { ceiling } }

pub fn Operation.sample_count(self) -> Size { @samples.size }

// This is a median, so that a few bad visits can't move it far.
pub fn Operation.usual(self) -> Share? {
  if @samples.size < min_samples { return none }
  median(@samples.map(sample => sample.loss))
}

// The most that the work can explain.
pub fn Operation.limit(self) -> Share {
  // No run of visits can teach an operation to lose more than the owner allows.
  claim result <= @ceiling

  // Under the ceiling, the usual loss is always explained.
  claim if @usual() is some(loss) { result >= min(loss, @ceiling) } else { result == @ceiling }

  usual = @usual() else return @ceiling
  deviation = median(@samples.map(sample => Share((sample.loss - usual).abs())))

  // A run of nearly equal losses has no deviation, but the work still varies.
  margin = max(deviations_allowed * deviation, usual / 2)
  min(usual + margin, @ceiling)
}

pub fn Operation.learn(edit self, weighing: WeighingId, finding: Finding) {
  // Nothing is learned from a flagged loss, or from one across a missed weighing.
  claim if finding.verdict is not :explained or finding.stretch is not :bench(_) {
    @samples == old @samples
  }

  // Nor from a visit whose scales could hide all that it's allowed, even at the ceiling.
  claim if finding.weight_in * @ceiling < (finding.tolerance + 1) * whole_share {
    @samples == old @samples
  }

  // Every other visit is learned from.
  claim if finding.verdict is :explained
      and finding.stretch is :bench(_)
      and finding.weight_in * @ceiling >= (finding.tolerance + 1) * whole_share {
    @samples.last()?.weighing == weighing
  }

  claim @ceiling == old @ceiling

  if finding.verdict is not :explained or finding.stretch is not :bench(_) { return }

  // This goes by the ceiling, or a limit that had been learned too low would stop the learning.
  if finding.weight_in * @ceiling / whole_share <= finding.tolerance { return }

  // An explained gain is the scales' doing, so it counts as no loss.
  loss = (max(finding.difference, 0) * whole_share).ceil_div(finding.weight_in)
  @samples.push(Sample { weighing, loss: Share(loss) })
  if @samples.size > max_samples { _ = @samples.remove(0) }
}

pub fn Operation.forget(edit self, weighing: WeighingId) {
  @samples.retain(sample => sample.weighing != weighing)
}

// Of two in the middle, this is the larger.
fn median(shares: [Share]) -> Share {
  require not shares.is_empty()

  shares.sorted()[shares.size / 2]
}
