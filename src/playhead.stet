// The position that a sequencer is told. It's never set from the timeline, which can shift under
// it. It only plays on, a little faster or slower, until the two agree.
import ./clock { Micros, Origin, millisecond, second }
import ./music { Position, Tempo, Thousandths, is_at_or_after, max_bar }
import ./timeline { Timeline }

const max_step = 20 * millisecond  // how long one pace is kept
const settling_time = 2 * second   // A small lag shrinks by about two thirds in this time.

// Returns the tempo to play at. `lag` is in microseconds, and is negative for a player who's ahead.
pub fn pace_for(tempo: Tempo, lag: Int) -> Thousandths {
  claim 3 * tempo.units <= 4 * result.units <= 5 * tempo.units
  claim if lag >= millisecond { result > tempo }
  claim if lag <= -millisecond { result < tempo }
  claim if lag == 0 { result == tempo }

  correction = tempo.units * lag.clamp(-settling_time / 4, settling_time / 4) / settling_time
  Thousandths.units(tempo.units + correction)
}

pub type Playhead { pub readonly position: Position, pub readonly time: Micros }
  claim every method { is_at_or_after(@position, old @position) }

pub fn Playhead.new(position: Position, time: Micros) -> Playhead { Playhead { position, time } }

pub fn Playhead.lag(self, timeline: Timeline, origin: Origin) -> Int {
  @time - origin - timeline.time_at(@position)
}

pub fn Playhead.pace(self, timeline: Timeline, origin: Origin) -> Thousandths {
  pace_for(timeline.pulse_at(@position.bar).tempo, @lag(timeline, origin))
}

// How far it is between two positions in the same bar, or in one bar and the next.
spec fn ticks_between(from: Position, to: Position) -> Int {
  if to.bar == from.bar { to.ticks - from.ticks } else { from.ticks_left() + to.ticks }
}

// Plays toward `now` at one pace. It stops at a barline, where the tempo may change.
fn Playhead.step(edit self, timeline: Timeline, origin: Origin, now: Micros) {
  require @time < now

  claim old @time < @time <= now
  claim @position.bar <= old @position.bar + 1
  claim @position.meter
    == if @position.bar == old @position.bar {
      old @position.meter
    } else {
      timeline.pulse_at(@position.bar).meter
    }

  // The music moves at between 75% and 125% of the tempo, whatever the timeline and the clock say.
  spec at_tempo = timeline.pulse_at((old @position).bar).tempo.units
  claim 3 * at_tempo * (@time - old @time)
    <= 4 * ticks_between(old @position, @position)
    <= 5 * at_tempo * (@time - old @time)

  pace = @pace(timeline, origin).units
  left = @position.ticks_left()
  span = min(min(now - @time, max_step), left.ceil_div(pace))
  played = span * pace
  @time += span
  if played < left {
    @position.ticks += played
  } else {
    if @position.bar == max_bar { panic("no session lasts until the last bar") }
    bar = @position.bar + 1
    @position = Position { bar, meter: timeline.pulse_at(bar).meter, ticks: played - left }
  }
}

pub fn Playhead.play_until(edit self, timeline: Timeline, origin: Origin, now: Micros) {
  claim @time == max(now, old @time)

  while @time < now { @step(timeline, origin, now) }
}
