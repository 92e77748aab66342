// Says when each bar is due. Times here are microseconds since the start of bar 1. They're worked
// out in whole numbers, so peers with the same changes have exactly the same timeline.
import ./ballot { Proposal }
import ./music { Bar, Position, Pulse, max_bar, max_bar_micros, min_bar_micros, ticks_per_beat }

// A run of bars with one tempo and meter, which lasts until the next section.
data Section { bar: Bar, start: Int, pulse: Pulse }
  where (bar - 1) * min_bar_micros <= start <= (bar - 1) * max_bar_micros

fn Section.start_of(self, bar: Bar) -> Int {
  require bar >= @bar
  claim (bar - 1) * min_bar_micros <= result <= (bar - 1) * max_bar_micros

  @start + (bar - @bar) * @pulse.bar_micros()
}

pub type Timeline { sections: List<Section> } where sections.size > 0 and sections[0].bar == 1
  claim are_end_to_end(@sections)

spec fn are_end_to_end(sections: [Section]) -> Bool {
  sections.size > 0
    and sections[0].bar == 1
    and sections[0].start == 0
    and (every j in 0..sections.size {
      every i in 0..j { sections[i].bar < sections[j].bar }
    })
    and every i in 1..sections.size {
      sections[i].start
        == sections[i - 1].start
          + (sections[i].bar - sections[i - 1].bar) * sections[i - 1].pulse.bar_micros()
    }
}

// The last section that starts at or before this bar.
spec fn section_in(sections: [Section], bar: Int) -> Section {
  require sections.size > 0

  last = sections[sections.size - 1]
  if sections.size == 1 or last.bar <= bar {
    last
  } else {
    section_in(sections[..sections.size - 1], bar)
  }
}

// The pulse that's left by making each of the changes that are at or before this bar.
pub spec fn pulse_after(opening: Pulse, changes: [Proposal], bar: Int) -> Pulse {
  last = changes.last() else return opening
  before = pulse_after(opening, changes[..changes.size - 1], bar)
  if last.bar > bar { return before }
  match last.setting {
    :tempo(tempo) => Pulse { ..before, tempo }
    :meter(meter) => Pulse { ..before, meter }
    :cancel_tempo | :cancel_meter => before
  }
}

pub fn Timeline.new(opening: Pulse, changes: [Proposal]) -> Timeline {
  require every i in 1..changes.size { changes[i - 1].bar <= changes[i].bar }

  claim every bar: Bar { result.pulse_at(bar) == pulse_after(opening, changes, bar) }

  var sections = List<Section>(), latest = Section { bar: 1, start: 0, pulse: opening }
  for at, change in changes {
    invariant latest.bar == if at == 0 { 1 } else { changes[at - 1].bar }
    invariant are_end_to_end(sections + [latest])
    invariant every bar: Bar {
      section_in(sections + [latest], bar).pulse == pulse_after(opening, changes[..at], bar)
    }

    if change.bar > latest.bar {
      sections.push(latest)
      latest = Section { bar: change.bar, start: latest.start_of(change.bar), pulse: latest.pulse }
    }

    match change.setting {
      :tempo(tempo) => latest.pulse.tempo = tempo
      :meter(meter) => latest.pulse.meter = meter
      :cancel_tempo | :cancel_meter => {}
    }
  }

  sections.push(latest)
  Timeline { sections }
}

fn Timeline.section_at(self, bar: Bar) -> Section {
  claim result.bar <= bar
  claim result == section_in(@sections, bar)

  var low = 0, high = @sections.size
  while high - low > 1 {
    invariant section_in(@sections, bar) == section_in(@sections[..high], bar)

    middle = (low + high) / 2
    if @sections[middle].bar <= bar { low = middle } else { high = middle }
  }

  @sections[low]
}

pub fn Timeline.pulse_at(self, bar: Bar) -> Pulse { @section_at(bar).pulse }

pub fn Timeline.start_of(self, bar: Bar) -> Int {
  claim (bar - 1) * min_bar_micros <= result <= (bar - 1) * max_bar_micros

  @section_at(bar).start_of(bar)
}

// Bar 1 starts at 0, and each bar lasts as long as its tempo and meter say.
pub proof fn bars_are_end_to_end(timeline: Timeline, bar: Bar) {
  claim timeline.start_of(1) == 0
  claim if bar < max_bar {
    timeline.start_of(bar + 1) == timeline.start_of(bar) + timeline.pulse_at(bar).bar_micros()
  }

  starts_follow(timeline.sections, bar)
}

spec fn start_in(sections: [Section], bar: Int) -> Int {
  require sections.size > 0

  section = section_in(sections, bar)
  section.start + (bar - section.bar) * section.pulse.bar_micros()
}

proof fn starts_follow(sections: [Section], bar: Bar) {
  require are_end_to_end(sections)

  claim start_in(sections, 1) == 0
  claim start_in(sections, bar + 1)
    == start_in(sections, bar) + section_in(sections, bar).pulse.bar_micros()

  if sections.size > 1 { starts_follow(sections[..sections.size - 1], bar) }
}

pub proof fn starts_are_in_order(timeline: Timeline, bar: Bar) {
  claim every other: Bar {
    (other < bar) == (timeline.start_of(other) < timeline.start_of(bar))
      and (other > bar) == (timeline.start_of(other) > timeline.start_of(bar))
  } by {
    if other < bar { later_bars_start_later(timeline, other, bar) }
    if other > bar { later_bars_start_later(timeline, bar, other) }
  }
}

proof fn later_bars_start_later(timeline: Timeline, earlier: Bar, later: Bar) {
  require earlier < later
  decreases later

  claim timeline.start_of(earlier) < timeline.start_of(later)

  bars_are_end_to_end(timeline, later - 1)
  if earlier < later - 1 { later_bars_start_later(timeline, earlier, later - 1) }
}

// Returns the bar that's under way at this time, or none before the first bar or from the last on.
pub fn Timeline.bar_at(self, time: Int) -> Bar? {
  claim (result is not none) == (0 <= time < @start_of(max_bar))
  claim if result is some(bar) {
    bar < max_bar and @start_of(bar) <= time < @start_of(bar + 1)
  }

  if not (0 <= time < @start_of(max_bar)) { return none }
  var low: Bar = 1, high: Bar = max_bar
  while high - low > 1 {
    middle = (low + high) / 2
    if @start_of(middle) <= time { low = middle } else { high = middle }
  }

  low
}

pub fn Timeline.position_at(self, time: Int) -> Position? {
  claim (result is not none) == (0 <= time < @start_of(max_bar))
  claim if result is some(position) {
    @time_at(position) == time and position.meter == @pulse_at(position.bar).meter
  }

  bar = try @bar_at(time)
  pulse = @pulse_at(bar)
  into_bar = time - @start_of(bar)
  proof bars_are_end_to_end(self, bar)
  Position { bar, meter: pulse.meter, ticks: into_bar * pulse.tempo.units }
}

// Returns the time at which a player should be at this position. It counts back from the next
// barline, so that it's also right for a bar that was begun in the wrong meter.
pub fn Timeline.time_at(self, position: Position) -> Int {
  claim -max_bar_micros <= result <= max_bar * max_bar_micros

  // From then on, the rest of the bar at its tempo lasts until the next barline.
  claim if position.bar < max_bar {
    @start_of(position.bar + 1) - result
      == (position.meter * ticks_per_beat - position.ticks) / @pulse_at(position.bar).tempo.units
  } by {
    bars_are_end_to_end(self, position.bar)
  }

  pulse = @pulse_at(position.bar)
  @start_of(position.bar) + pulse.bar_micros() - position.ticks_left() / pulse.tempo.units
}
