// Each peer has its own steady clock, which starts from an arbitrary zero. This compares them.

pub const millisecond = 1000
pub const second = 1_000_000

pub type Micros = Int where 0 <= it <= 1 << 53

// When bar 1 began, which may be before this clock's zero.
pub type Origin = Int where -(1 << 55) <= it <= 1 << 55

pub type Lead = Int where -(1 << 56) <= it <= 1 << 56

// Two clocks are taken to drift apart by up to 200 parts in a million.
const micros_per_drift = 5000
const leap = 5 * millisecond  // Samples that disagree by this much beyond their errors show a leap.
const samples_to_settle = 4
const far_apart = 50 * millisecond
const max_doubtful_gap = 10 * millisecond
const shortest_sleep = 100 * millisecond

// This peer's steady clock and its calendar, read together.
pub data Reading { steady: Micros, date: Moment }

// The steady clock stands still while its machine sleeps, and the calendar doesn't. A calendar
// that's put forward looks just the same.
pub fn Reading.shows_sleep_since(self, earlier: Reading) -> Bool {
  (@date.micros() - earlier.date.micros()) - (@steady - earlier.steady) >= shortest_sleep
}

// How far another peer's clock is ahead of this one, give or take `error`.
pub data Sample { offset: Offset, error: Micros, taken: Micros }
pub type Uncertainty = Int where 0 <= it <= 1 << 54
pub type Offset = Int where -(1 << 53) <= it <= 1 << 53

// The other clock read `theirs` at some point in a round trip from `sent` to `received`.
pub fn Sample.new(sent: Micros, theirs: Micros, received: Micros) -> Sample {
  require sent <= received

  // However the delay was split between the two directions, the true offset is within the error.
  claim every actual: Int {
    if sent <= theirs - actual <= received {
      result.offset - result.error <= actual <= result.offset + result.error
    }
  }

  claim 2 * result.error <= received - sent + 1

  Sample {
    offset: theirs - (sent + received) / 2,
    error: (received - sent + 1) / 2,
    taken: received,
  }
}

pub fn Sample.error_at(self, now: Micros) -> Uncertainty {
  @error + (now - @taken).abs() / micros_per_drift
}

// Keeps the sample with the least possible error. A quick round trip says more than a slow one, so
// it outlasts a spell of congestion, but it's worth less as the clocks drift.
pub type Estimate { best: Sample? = none, agreeing: Int = 0 }
  where 0 <= agreeing <= samples_to_settle

pub fn Estimate.new() -> Estimate { Estimate {} }

pub fn Estimate.add(edit self, sample: Sample) {
  // It keeps a real sample, which is at least as good as the latest, and doesn't contradict it.
  claim @best == sample or @best == old @best
  claim @best is some(kept)
    and kept.error_at(sample.taken) <= sample.error
    and (kept.offset - sample.offset).abs()
      <= kept.error_at(sample.taken) + sample.error + 5 * millisecond

  if @best is some(best)
      and (best.offset - sample.offset).abs() <= best.error_at(sample.taken) + sample.error + leap {
    if sample.error <= best.error_at(sample.taken) { @best = sample }
    if @agreeing < samples_to_settle { @agreeing += 1 }
  } else {
    // It's the first, or one of the machines has slept or restarted.
    self = Estimate { best: sample, agreeing: 1 }
  }
}

// Returns none until there have been enough samples to choose among.
pub fn Estimate.settled(self) -> Sample? {
  if @agreeing == samples_to_settle { @best } else { none }
}

// Returns this peer's origin, once it has heard the origin of one of its `neighbors`. Both are on
// this peer's clock. No peer leads: they all move a little toward each other.
//
// A clock can stand still while its machine sleeps, but it can't run ahead. So of two peers that
// are far apart, the one with the later origin is wrong, and it alone moves.
//
// The estimate can mislead: a link may be slower one way, or too slow to show that a clock stood
// still. Followed blindly, it would have the peers chase each other forever. So it's trusted only a
// little beyond the `lead`, which is how far ahead the neighbor's own words prove it to be, and is
// negative for one that's behind.
pub fn steer(
  mine: Origin,
  theirs: Origin,
  error: Uncertainty,
  lead: Lead,
  neighbors: Size,
) -> Origin {
  require neighbors >= 1

  claim min(mine, theirs) <= result <= max(mine, theirs)
  claim 4 * (result - mine) <= 2 * error + far_apart  // Nobody can hold this peer back by much.

  spec far = 2 * error + 50 * millisecond

  // A peer that's far ahead stays put, and one that's far behind goes the whole way.
  claim if theirs - mine > far { result == mine }
  claim if mine - theirs > far and lead > 50 * millisecond { result == theirs }

  // One that's near closes a quarter of the gap in a round, which it shares among its neighbors.
  claim if 0 <= mine - theirs <= far {
    mine - result == min(mine - theirs, max(lead, 0) + 10 * millisecond) / (4 * neighbors)
  }

  claim if 0 <= theirs - mine <= far {
    result - mine == min(theirs - mine, max(-lead, 0) + 10 * millisecond) / (4 * neighbors)
  }

  // Whatever the estimate says, a neighbor that may be in step can hardly move this peer.
  claim if lead == 0 { (result - mine).abs() <= 2500 }

  gap = mine - theirs
  if gap.abs() > 2 * error + far_apart {
    return if gap > 0 and lead > far_apart { theirs } else { mine }
  }

  pull = gap.clamp(min(lead, 0) - max_doubtful_gap, max(lead, 0) + max_doubtful_gap)
  mine - pull / (4 * neighbors)
}
