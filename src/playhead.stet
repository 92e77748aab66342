// The position that a sequencer is told. It's never set from the timeline, which can shift under
// it. It only plays on, a little faster or slower, until the two agree.
import ./clock { Micros, millisecond, second }
import ./music { Bar, Position, Tempo, Thousandths, is_at_or_after, max_bar, ticks_per_beat }
import ./timeline { Timeline }

const max_step = 20 * millisecond  // how long one pace is kept
const settling_time = 2 * second   // A small lag shrinks by about two thirds in this time.

// When this player should have begun bar 1, which is early by its latency.
pub type Cue = Int where -(1 << 56) <= it <= 1 << 56

// Returns the tempo to play at. `lag` is in microseconds, and is negative for a player who's ahead.
pub fn pace_for(tempo: Tempo, lag: Int) -> Thousandths {
  claim 3 * tempo.units <= 4 * result.units <= 5 * tempo.units
  claim if lag >= millisecond { result > tempo }
  claim if lag <= -millisecond { result < tempo }
  claim if lag == 0 { result == tempo }
  claim if not (-500 * millisecond < lag < 500 * millisecond) {
    (result.units - tempo.units).abs() == tempo.units / 4
  }

  correction = tempo.units * lag.clamp(-settling_time / 4, settling_time / 4) / settling_time
  Thousandths.units(tempo.units + correction)
}

pub type Playhead { pub readonly position: Position, pub readonly time: Micros }
  claim every method { is_at_or_after(@position, old @position) }

pub fn Playhead.new(position: Position, time: Micros) -> Playhead { Playhead { position, time } }

pub fn Playhead.lag(self, timeline: Timeline, cue: Cue) -> Int {
  @time - cue - timeline.time_at(@position)
}

pub fn Playhead.pace(self, timeline: Timeline, cue: Cue) -> Thousandths {
  pace_for(timeline.pulse_at(@position.bar).tempo, @lag(timeline, cue))
}

// How far it is from a position to the start of a bar, which is its own or a later one.
spec fn ticks_until(timeline: Timeline, from: Position, bar: Bar) -> Int {
  decreases bar

  if bar <= from.bar { return -from.ticks }
  if bar == from.bar + 1 { return from.ticks_left() }
  ticks_until(timeline, from, bar - 1) + timeline.pulse_at(bar - 1).meter * ticks_per_beat
}

spec fn ticks_between(timeline: Timeline, from: Position, to: Position) -> Int {
  ticks_until(timeline, from, to.bar) + to.ticks
}

// The slowest and the fastest tempo of the bars from `first` to `last`, in ticks a microsecond.
spec fn slowest(timeline: Timeline, first: Bar, last: Bar) -> Int {
  decreases last
  claim 0 < result <= timeline.pulse_at(last).tempo.units

  tempo = timeline.pulse_at(last).tempo.units
  if last <= first { tempo } else { min(slowest(timeline, first, last - 1), tempo) }
}

spec fn fastest(timeline: Timeline, first: Bar, last: Bar) -> Int {
  decreases last
  claim result >= timeline.pulse_at(last).tempo.units

  tempo = timeline.pulse_at(last).tempo.units
  if last <= first { tempo } else { max(fastest(timeline, first, last - 1), tempo) }
}

// The music has neither jumped nor stopped. In the time that has passed, it has moved at no less
// than 75% of the slowest tempo on its way, and at no more than 125% of the fastest.
pub spec fn has_played_on(timeline: Timeline, before: Playhead, after: Playhead) -> Bool {
  opaque

  (from, to) = (before.position, after.position)
  span = after.time - before.time
  span >= 0
    and is_at_or_after(to, from)
    and to.meter == (if to.bar == from.bar { from.meter } else { timeline.pulse_at(to.bar).meter })
    and 3 * slowest(timeline, from.bar, to.bar) * span <= 4 * ticks_between(timeline, from, to)
    and 4 * ticks_between(timeline, from, to) <= 5 * fastest(timeline, from.bar, to.bar) * span
}

// Plays toward `now` at one pace. It stops at a barline, where the tempo may change.
fn Playhead.step(edit self, timeline: Timeline, cue: Cue, now: Micros) {
  require @time < now

  claim old @time < @time <= now
  claim @position.bar <= old @position.bar + 1
  claim @position.meter
    == if @position.bar == old @position.bar {
      old @position.meter
    } else {
      timeline.pulse_at(@position.bar).meter
    }

  // The music moves at between 75% and 125% of the tempo, whatever the timeline and the clock say.
  spec at_tempo = timeline.pulse_at((old @position).bar).tempo.units
  claim 3 * at_tempo * (@time - old @time)
    <= 4 * ticks_between(timeline, old @position, @position)
    <= 5 * at_tempo * (@time - old @time)

  // It catches up when it's behind, and eases off when it's ahead.
  claim if (old self).lag(timeline, cue) >= millisecond {
    ticks_between(timeline, old @position, @position) > at_tempo * (@time - old @time)
  }

  claim if (old self).lag(timeline, cue) <= -millisecond {
    ticks_between(timeline, old @position, @position) < at_tempo * (@time - old @time)
  }

  pace = @pace(timeline, cue).units
  left = @position.ticks_left()
  span = min(min(now - @time, max_step), left.ceil_div(pace))
  played = span * pace
  @time += span
  if played < left {
    @position.ticks += played
  } else {
    if @position.bar == max_bar { panic("no session lasts until the last bar") }
    bar = @position.bar + 1
    @position = Position { bar, meter: timeline.pulse_at(bar).meter, ticks: played - left }
  }
}

pub fn Playhead.play_until(edit self, timeline: Timeline, cue: Cue, now: Micros) {
  claim @time == max(now, old @time)
  claim has_played_on(timeline, old self, self)

  while @time < now {
    spec before = self
    @step(timeline, cue, now)
    proof plays_on_by_a_step(timeline, old self, before, self)
  }
}

proof fn plays_on_by_a_step(
  timeline: Timeline,
  first: Playhead,
  before: Playhead,
  after: Playhead,
) {
  spec tempo = timeline.pulse_at(before.position.bar).tempo.units
  spec span = after.time - before.time
  spec ticks = ticks_between(timeline, before.position, after.position)

  require has_played_on(timeline, first, before)
  require span > 0,
    is_at_or_after(after.position, before.position),
    after.position.bar <= before.position.bar + 1
  require after.position.meter
    == if after.position.bar == before.position.bar {
      before.position.meter
    } else {
      timeline.pulse_at(after.position.bar).meter
    }

  require 3 * tempo * span <= 4 * ticks <= 5 * tempo * span

  claim has_played_on(timeline, first, after)

  spec so_far = before.time - first.time
  spec slow = slowest(timeline, first.position.bar, after.position.bar)
  spec fast = fastest(timeline, first.position.bar, after.position.bar)
  prove slow * so_far <= slowest(timeline, first.position.bar, before.position.bar) * so_far
  prove fast * so_far >= fastest(timeline, first.position.bar, before.position.bar) * so_far
  prove slow * span <= tempo * span <= fast * span
}
