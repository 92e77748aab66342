// Each peer has its own steady clock, which starts from an arbitrary zero. This compares them.

pub const millisecond = 1000
pub const second = 1_000_000

pub type Micros = Int where 0 <= it <= 1 << 53

// When bar 1 began, which may be before this clock's zero.
pub type Origin = Int where -(1 << 55) <= it <= 1 << 55

pub type Lead = Int where -(1 << 56) <= it <= 1 << 56

// Two clocks are taken to drift apart by up to 200 parts in a million.
const micros_per_drift = 5000
const leap = 5 * millisecond  // Samples that disagree by this much beyond their errors show a leap.
const samples_to_settle = 4
pub const far_apart = 50 * millisecond
const max_doubtful_gap = 10 * millisecond
const shortest_sleep = 100 * millisecond
const shortest_freeze = second    // A peer that isn't frozen runs every 20 ms.
const wakers_doubt = 10 * second  // A longer sleep leaves a gap that's far on any link.

// This peer's steady clock and its calendar, read together.
pub data Reading { steady: Micros, date: Moment }

// The steady clock stands still while its machine sleeps, and the calendar doesn't. A calendar
// that's put forward looks just the same.
pub fn Reading.shows_sleep_since(self, earlier: Reading) -> Bool {
  (@date.micros() - earlier.date.micros()) - (@steady - earlier.steady) >= shortest_sleep
}

// Whether a peer that last ran at `earlier` has been frozen: stopped, while its clock ran on.
pub fn is_freeze(earlier: Micros, now: Micros) -> Bool { now - earlier >= shortest_freeze }

// How far another peer's clock is ahead of this one, give or take `error`.
pub data Sample { offset: Offset, error: Micros, taken: Micros }
pub type Uncertainty = Int where 0 <= it <= 1 << 54
pub type Offset = Int where -(1 << 53) <= it <= 1 << 53

// The other clock read `theirs` at some point in a round trip from `sent` to `received`.
pub fn Sample.new(sent: Micros, theirs: Micros, received: Micros) -> Sample {
  require sent <= received

  // However the delay was split between the two directions, the true offset is within the error.
  claim every actual: Int {
    if sent <= theirs - actual <= received {
      result.offset - result.error <= actual <= result.offset + result.error
    }
  }

  claim 2 * result.error <= received - sent + 1

  Sample {
    offset: theirs - (sent + received) / 2,
    error: (received - sent + 1) / 2,
    taken: received,
  }
}

pub fn Sample.error_at(self, now: Micros) -> Uncertainty {
  @error + (now - @taken).abs() / micros_per_drift
}

// Keeps the sample with the least possible error. A quick round trip says more than a slow one, so
// it outlasts a spell of congestion, but it's worth less as the clocks drift.
pub type Estimate { best: Sample? = none, agreeing: Int = 0 }
  where 0 <= agreeing <= samples_to_settle

pub fn Estimate.new() -> Estimate { Estimate {} }

pub fn Estimate.add(edit self, sample: Sample) {
  // It keeps a real sample, which is at least as good as the latest, and doesn't contradict it.
  claim @best == sample or @best == old @best
  claim @best is some(kept)
    and kept.error_at(sample.taken) <= sample.error
    and (kept.offset - sample.offset).abs()
      <= kept.error_at(sample.taken) + sample.error + 5 * millisecond

  if @best is some(best)
      and (best.offset - sample.offset).abs() <= best.error_at(sample.taken) + sample.error + leap {
    if sample.error <= best.error_at(sample.taken) { @best = sample }
    if @agreeing < samples_to_settle { @agreeing += 1 }
  } else {
    // It's the first, or one of the machines has slept or restarted.
    self = Estimate { best: sample, agreeing: 1 }
  }
}

// Returns none until there have been enough samples to choose among.
pub fn Estimate.settled(self) -> Sample? {
  if @agreeing == samples_to_settle { @best } else { none }
}

// A peer's origin, and how far off that may be. A founder has no doubt. Anyone else took its origin
// from a neighbor, and has that neighbor's doubt and the error of the estimate that it went by.
pub data Bearing { origin: Origin, doubt: Uncertainty }

// What a peer has if it takes this bearing from a neighbor.
pub fn Bearing.taken_with(self, error: Uncertainty) -> Bearing {
  Bearing { origin: @origin, doubt: min(@doubt + error, 1 << 54) }
}

// A peer that has woken is less sure than any that stayed awake, however slow the link between.
pub fn Bearing.after_sleep(self) -> Bearing { @taken_with(wakers_doubt) }

// It comes from a clock that stood still, and nobody who stayed awake has put it right.
pub fn is_from_sleep(doubt: Uncertainty) -> Bool { doubt >= wakers_doubt }

// Returns this peer's bearing, once it has heard a neighbor's. One of them is less sure if it would
// have clearly less doubt by taking the other's. If its extra doubt could explain the gap, it alone
// moves. Otherwise `steer` decides.
pub fn reconcile(
  mine: Bearing,
  theirs: Bearing,
  error: Uncertainty,
  lead: Lead,
  neighbors: Size,
) -> Bearing {
  require neighbors >= 1

  // Doubt never grows here, and giving way uses some up. So a peer can't go to and fro for good
  // between two neighbors that disagree.
  claim result.doubt <= mine.doubt
  claim if 4 * (result.origin - mine.origin) > far_for(error) {
    result.doubt < mine.doubt - 10 * millisecond
  }

  gap = (mine.origin - theirs.origin).abs()
  my_extra = mine.doubt - theirs.doubt
  if my_extra > error + max_doubtful_gap and gap <= my_extra + far_for(error) {
    return theirs.taken_with(error)
  }

  their_extra = -my_extra
  if their_extra > error + max_doubtful_gap and lead <= their_extra + max_doubtful_gap {
    return mine
  }

  Bearing { ..mine, origin: steer(mine.origin, theirs.origin, error, lead, neighbors) }
}

// Two peers that are far apart don't each wait for the other, whatever their doubts, and even if
// their estimates have different errors. The leader's pong is taken to come in half a round trip.
pub proof fn one_of_two_moves(
  leader: Bearing,
  trailer: Bearing,
  leaders_error: Uncertainty,
  trailers_error: Uncertainty,
  lead: Lead,
) {
  spec gap = trailer.origin - leader.origin

  require gap > far_for(max(leaders_error, trailers_error)), lead >= gap - leaders_error

  claim reconcile(leader, trailer, leaders_error, -gap, 1).origin == trailer.origin
    or reconcile(trailer, leader, trailers_error, lead, 1).origin == leader.origin
}

// The widest gap that two peers close from both sides.
fn far_for(error: Uncertainty) -> Int { 2 * error + far_apart }

// Returns this peer's origin, once it has heard the origin of one of its `neighbors`. Both are on
// this peer's clock. No peer leads: they all move a little toward each other.
//
// A clock can stand still while its machine sleeps, but it can't run ahead. So of two peers that
// are far apart, the one with the later origin is wrong, and it alone moves.
//
// The estimate can mislead: a link may be slower one way, or too slow to show that a clock stood
// still. Followed blindly, it would have the peers chase each other forever. So it's trusted only a
// little beyond the `lead`, which is how far ahead the neighbor's own words prove it to be, and is
// negative for one that's behind.
pub fn steer(
  mine: Origin,
  theirs: Origin,
  error: Uncertainty,
  lead: Lead,
  neighbors: Size,
) -> Origin {
  require neighbors >= 1

  claim min(mine, theirs) <= result <= max(mine, theirs)
  claim 4 * (result - mine) <= 2 * error + far_apart  // Nobody can hold this peer back by much.

  spec far = 2 * error + 50 * millisecond

  // A peer that's far ahead stays put, and one that's far behind goes the whole way.
  claim if theirs - mine > far { result == mine }
  claim if mine - theirs > far and lead > 50 * millisecond { result == theirs }

  // One that's near closes a quarter of the gap in a round, which it shares among its neighbors.
  claim if 0 <= mine - theirs <= far {
    mine - result == min(mine - theirs, max(lead, 0) + 10 * millisecond) / (4 * neighbors)
  }

  claim if 0 <= theirs - mine <= far {
    result - mine == min(theirs - mine, max(-lead, 0) + 10 * millisecond) / (4 * neighbors)
  }

  // Whatever the estimate says, a neighbor that may be in step can hardly move this peer.
  claim if lead == 0 { (result - mine).abs() <= 2500 }

  gap = mine - theirs
  if gap.abs() > far_for(error) {
    return if gap > 0 and lead > far_apart { theirs } else { mine }
  }

  pull = gap.clamp(min(lead, 0) - max_doubtful_gap, max(lead, 0) + max_doubtful_gap)
  mine - pull / (4 * neighbors)
}
