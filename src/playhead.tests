import ./ballot { Proposal, Setting }
import ./music { Pulse }

const opening = Pulse { tempo: 120, meter: 4 }

fn steady() -> Timeline { Timeline.new(opening, []) }

fn changed(bar: Bar, setting: Setting) -> Timeline {
  Timeline.new(opening, [Proposal { bar, setting, revision: 0, author: 1 }])
}

fn played_on(timeline: Timeline, until: Micros) -> Playhead {
  var playhead = Playhead.new(Position { bar: 1, meter: 4, ticks: 0 }, 0)
  playhead.play_until(timeline, 0, until)
  playhead
}

test "a player who hears of a change in time follows it exactly" {
  timeline = changed(3, each(Setting.tempo(60), Setting.meter(7)))
  expect played_on(timeline, 61 * second).position == timeline.position_at(61 * second)
}

test "a shift in the clock is made up gradually, without overshooting" {
  origin = each(-300, 300) * millisecond
  var playhead = played_on(steady(), 10 * second), lag = -origin
  for tenth in 101..=250 {
    playhead.play_until(steady(), origin, tenth * second / 10)
    next_lag = playhead.lag(steady(), origin)
    expect next_lag.sign() == lag.sign() and 0 <= lag.abs() - next_lag.abs() <= 25 * millisecond
    lag = next_lag
  }

  expect lag.abs() < millisecond
}

test "a bar that has begun keeps its length when a shorter meter arrives late" {
  var playhead = played_on(steady(), 3600 * millisecond)
  playhead.play_until(changed(2, :meter(2)), 0, 3700 * millisecond)
  expect playhead.position.bar == 2 and playhead.position.meter == 4
  expect playhead.position.ticks > 3 * ticks_per_beat
  playhead.play_until(changed(2, :meter(2)), 0, 4 * second)
  expect playhead.position.bar == 3 and playhead.position.meter == 2
}

type Shift = Int where -5 * second <= it <= 5 * second

test "a player falls into step after any late change" (setting: Setting, shift: Shift) {
  timeline = changed(2, setting)
  var playhead = played_on(steady(), 5 * second)
  lag = playhead.lag(timeline, shift).abs()
  playhead.play_until(timeline, shift, 5 * second + 4 * lag + 20 * second)
  expect playhead.lag(timeline, shift).abs() < millisecond
}
