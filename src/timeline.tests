import ./ballot { Setting, tally }

const opening = Pulse { tempo: 120, meter: 4 }

fn timeline_with(changes: [(Bar, Setting)]) -> Timeline {
  heard = changes.map(((bar, setting)) => Proposal { bar, setting, revision: 0, author: 1 })
  Timeline.new(opening, tally(heard).in_order())
}

test "a change takes effect at its barline, and lasts" {
  timeline = timeline_with([(3, :tempo(60)), (5, :meter(3))])
  starts = List.filled_by(7, i => timeline.start_of(i + 1) / 1_000_000)
  expect starts == [0, 2, 4, 8, 12, 15, 18]
  expect timeline.position_at(3_999_999)?.bar == 2
  expect timeline.position_at(14_000_000)
    == Position { bar: 5, meter: 3, ticks: 2 * ticks_per_beat }
}

test "there's no position before the first bar or after the last" {
  expect timeline_with([]).position_at(each(-1, Int.max_value())) is none
}

test "a bar that was begun with a beat too many should have begun a beat early" {
  timeline = timeline_with([(2, :meter(3))])
  expect timeline.time_at(Position { bar: 2, meter: 4, ticks: 0 }) == 1_500_000
}

type EarlyBar = Int where 1 <= it <= 12

test "it matches counting the bars one at a time" (changes: List<(EarlyBar, Setting)>) {
  proposals = changes.map(((bar, setting)) => Proposal { bar, setting, revision: 0, author: 1 })
  winners = tally(proposals).in_order()
  timeline = Timeline.new(opening, winners)
  var pulse = opening, start = 0
  for bar in 1..=14 {
    for winner in winners {
      if winner.bar == bar and winner.setting is :tempo(tempo) { pulse.tempo = tempo }
      if winner.bar == bar and winner.setting is :meter(meter) { pulse.meter = meter }
    }

    end = start + pulse.meter * 60_000_000 * 1000 / pulse.tempo.units
    expect timeline.pulse_at(bar) == pulse and timeline.start_of(bar) == start
    for time in [start, (start + end) / 2, end - 1] {
      position = timeline.position_at(time) else panic("that's on the timeline")
      expect position.bar == bar and timeline.time_at(position) == time
    }

    start = end
  }
}
