// Each peer has its own steady clock, which starts from an arbitrary zero. This compares them.

pub const millisecond = 1000
pub const second = 1_000_000

pub type Micros = Int where 0 <= it <= 1 << 53

// When bar 1 began, which may be before this clock's zero.
pub type Origin = Int where -(1 << 55) <= it <= 1 << 55

// Two clocks are taken to drift apart by up to 200 parts in a million.
const micros_per_drift = 5000
const leap = 5 * millisecond  // Samples that disagree by this much beyond their errors show a leap.
const samples_to_settle = 4
const far_apart = 50 * millisecond
const max_doubtful_gap = 10 * millisecond

// How far another peer's clock is ahead of this one, give or take `error`.
pub data Sample { offset: Offset, error: Micros, taken: Micros }
pub type Uncertainty = Int where 0 <= it <= 1 << 54
pub type Offset = Int where -(1 << 53) <= it <= 1 << 53

// The other clock read `theirs` at some point in a round trip from `sent` to `received`.
pub fn Sample.new(sent: Micros, theirs: Micros, received: Micros) -> Sample {
  require sent <= received

  // However the delay was split between the two directions, the true offset is within the error.
  claim every actual: Int {
    if sent <= theirs - actual <= received {
      result.offset - result.error <= actual <= result.offset + result.error
    }
  }

  claim 2 * result.error <= received - sent + 1

  Sample {
    offset: theirs - (sent + received) / 2,
    error: (received - sent + 1) / 2,
    taken: received,
  }
}

pub fn Sample.error_at(self, now: Micros) -> Uncertainty {
  @error + (now - @taken).abs() / micros_per_drift
}

// Keeps the sample with the least possible error. A quick round trip says more than a slow one, so
// it outlasts a spell of congestion, but it's worth less as the clocks drift.
pub type Estimate { best: Sample? = none, agreeing: Int = 0 }
  where 0 <= agreeing <= samples_to_settle

pub fn Estimate.new() -> Estimate { Estimate {} }

pub fn Estimate.add(edit self, sample: Sample) {
  if @best is some(best)
      and (best.offset - sample.offset).abs() <= best.error_at(sample.taken) + sample.error + leap {
    if sample.error <= best.error_at(sample.taken) { @best = sample }
    if @agreeing < samples_to_settle { @agreeing += 1 }
  } else {
    // It's the first, or one of the machines has slept or restarted.
    self = Estimate { best: sample, agreeing: 1 }
  }
}

// Returns none until there have been enough samples to choose among.
pub fn Estimate.settled(self) -> Sample? {
  if @agreeing == samples_to_settle { @best } else { none }
}

// Returns this peer's origin, once it has heard the origin of one of its `neighbors`. Both are on
// this peer's clock. No peer leads: they all move a little toward each other.
//
// A clock can stand still while its machine sleeps, but it can't run ahead. So of two peers that
// are far apart, the one with the later origin is wrong, and it alone moves.
//
// A neighbor that has slept and caught up again seems to be ahead, until a round trip is quick
// enough to show the leap in its clock. So it's only believed if its `lead` agrees. That's how much
// further into the music it was as it wrote than this peer is now, which needs no estimate.
pub fn steer(
  mine: Origin,
  theirs: Origin,
  error: Uncertainty,
  lead: Int,
  neighbors: Size,
) -> Origin {
  require neighbors >= 1

  claim min(mine, theirs) <= result <= max(mine, theirs)
  claim 4 * (result - mine) <= 2 * error + far_apart  // Nobody can hold this peer back by much.

  spec gap = (mine - theirs).abs()
  spec far = 2 * error + 50 * millisecond

  // A peer that's far ahead stays put, and one that's far behind goes the whole way.
  claim if theirs - mine > far { result == mine }
  claim if mine - theirs > far and lead > 50 * millisecond { result == theirs }

  // One that's near closes a quarter of the gap in a round, which it shares among its neighbors.
  // Of the part that may be just error, it counts up to 10 ms.
  claim if gap <= far {
    (result - mine).abs() == min(gap, max(gap - error, 0) + 10 * millisecond) / (4 * neighbors)
  }

  // Whatever the estimate says, a neighbor that isn't really ahead can't rush this peer by much.
  claim if lead <= 50 * millisecond { 4 * (mine - result) <= far }

  is_far = (mine - theirs).abs() > 2 * error + far_apart
  if is_far {
    return if lead > far_apart { min(mine, theirs) } else { mine }
  }

  // A link that's slower one way shows a gap that's all error. If that pulled with its full weight,
  // it would drag this peer far from its other neighbors, who'd then leap after it again and again.
  doubtful = (theirs - mine).clamp(-error, error)
  pull = theirs - mine - doubtful + doubtful.clamp(-max_doubtful_gap, max_doubtful_gap)
  mine + pull / (4 * neighbors)
}
