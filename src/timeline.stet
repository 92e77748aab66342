// Says when each bar is due. Times here are microseconds since the start of bar 1. They're worked
// out in whole numbers, so peers with the same changes have exactly the same timeline.
import ./ballot { Proposal }
import ./music { Bar, Position, Pulse, max_bar, max_bar_micros }

// A run of bars with one tempo and meter, which lasts until the next section.
data Section { bar: Bar, start: Int, pulse: Pulse } where 0 <= start <= (bar - 1) * max_bar_micros

fn Section.start_of(self, bar: Bar) -> Int {
  require bar >= @bar
  claim 0 <= result <= (bar - 1) * max_bar_micros

  @start + (bar - @bar) * @pulse.bar_micros()
}

pub type Timeline { sections: List<Section> } where sections.size > 0 and sections[0].bar == 1

// The changes have to be in order of their bars.
pub fn Timeline.new(opening: Pulse, changes: [Proposal]) -> Timeline {
  var sections = List<Section>(), latest = Section { bar: 1, start: 0, pulse: opening }
  for change in changes {
    if change.bar < latest.bar { panic("the changes are in order") }
    if change.bar > latest.bar {
      sections.push(latest)
      latest = Section { bar: change.bar, start: latest.start_of(change.bar), pulse: latest.pulse }
    }

    match change.setting {
      :tempo(tempo) => latest.pulse.tempo = tempo
      :meter(meter) => latest.pulse.meter = meter
    }
  }

  sections.push(latest)
  Timeline { sections }
}

fn Timeline.section_at(self, bar: Bar) -> Section {
  claim result.bar <= bar

  var low = 0, high = @sections.size
  while high - low > 1 {
    middle = (low + high) / 2
    if @sections[middle].bar <= bar { low = middle } else { high = middle }
  }

  @sections[low]
}

pub fn Timeline.pulse_at(self, bar: Bar) -> Pulse { @section_at(bar).pulse }

pub fn Timeline.start_of(self, bar: Bar) -> Int {
  claim 0 <= result <= (bar - 1) * max_bar_micros

  @section_at(bar).start_of(bar)
}

// Returns the bar that's under way at this time, or none before the first bar or from the last on.
pub fn Timeline.bar_at(self, time: Int) -> Bar? {
  claim (result is not none) == (0 <= time < @start_of(max_bar))
  claim if result is some(bar) {
    bar < max_bar and @start_of(bar) <= time < @start_of(bar + 1)
  }

  if not (0 <= time < @start_of(max_bar)) { return none }
  var low: Bar = 1, high: Bar = max_bar
  while high - low > 1 {
    middle = (low + high) / 2
    if @start_of(middle) <= time { low = middle } else { high = middle }
  }

  low
}

pub fn Timeline.position_at(self, time: Int) -> Position? {
  bar = try @bar_at(time)
  pulse = @pulse_at(bar)
  into_bar = time - @start_of(bar)
  if into_bar >= pulse.bar_micros() { panic("a bar ends where the next one starts") }
  Position { bar, meter: pulse.meter, ticks: into_bar * pulse.tempo.units }
}

// Returns the time at which a player should be at this position. It counts back from the next
// barline, so that it's also right for a bar that was begun in the wrong meter.
pub fn Timeline.time_at(self, position: Position) -> Int {
  claim -max_bar_micros <= result <= max_bar * max_bar_micros

  pulse = @pulse_at(position.bar)
  @start_of(position.bar) + pulse.bar_micros() - position.ticks_left() / pulse.tempo.units
}
