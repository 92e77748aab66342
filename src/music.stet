// Tempos, meters and places in the music, and how long things last.

pub const max_bar = 10_000_000_000  // At any tempo and meter, this takes over ten years.

// A tick is how far the music moves in a microsecond at 0.001 beats per minute. So a tempo's units
// are ticks per microsecond, and playing needs no rounding.
pub const ticks_per_beat = 60_000_000_000
pub const min_bar_micros = 60_000       // one beat at 1000 a minute
pub const max_bar_micros = 384_000_000  // 64 beats at 10 a minute

pub type Thousandths = Decimal(3)
pub type Tempo = Thousandths where 10 <= it <= 1000  // beats per minute
pub type Meter = Int where 1 <= it <= 64             // beats in a bar
pub type Bar = Int where 1 <= it <= max_bar
pub type Ticks = Int where 0 <= it <= 64 * ticks_per_beat

// The tempo and meter of a bar.
pub data Pulse { tempo: Tempo, meter: Meter }

// A place in the music. It has its own meter, because a bar that has begun keeps its length, even
// if news comes that it should have had another.
pub data Position { bar: Bar, meter: Meter, ticks: Ticks } where ticks < meter * ticks_per_beat

pub fn Position.ticks_left(self) -> Int { @meter * ticks_per_beat - @ticks }

pub spec fn is_at_or_after(later: Position, earlier: Position) -> Bool {
  later.bar > earlier.bar or later.bar == earlier.bar and later.ticks >= earlier.ticks
}

pub fn Pulse.bar_micros(self) -> Int {
  claim min_bar_micros <= result <= max_bar_micros

  // It's `meter / tempo` minutes, rounded down. The tempo's units are thousandths.
  claim result * @tempo.units <= @meter * 60_000_000 * 1000 < (result + 1) * @tempo.units

  @meter * ticks_per_beat / @tempo.units
}

expect Pulse { tempo: 120, meter: 4 }.bar_micros() == 2_000_000
expect Pulse { tempo: 92.5, meter: 7 }.bar_micros() == 4_540_540
