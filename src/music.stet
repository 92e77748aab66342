// Tempos, meters and places in the music, and how long things last.

pub const max_bar = 10_000_000_000  // At any tempo and meter, this takes over ten years.

// A tick is how far the music moves in a microsecond at 0.001 beats per minute. So a tempo's units
// are ticks per microsecond, and playing needs no rounding.
pub const ticks_per_beat = 60_000_000_000

pub type Thousandths = Decimal(3)
pub type Tempo = Thousandths where 10 <= it <= 1000  // beats per minute
pub type Meter = Int where 1 <= it <= 64             // beats in a bar
pub type Bar = Int where 1 <= it <= max_bar
pub type Ticks = Int where 0 <= it <= 64 * ticks_per_beat

// The tempo and meter of a bar.
pub data Pulse { tempo: Tempo, meter: Meter }

pub fn Pulse.bar_micros(self) -> Int {
  claim 60_000 <= result <= 384_000_000

  @meter * ticks_per_beat / @tempo.units
}

expect Pulse { tempo: 120, meter: 4 }.bar_micros() == 2_000_000
expect Pulse { tempo: 92.5, meter: 7 }.bar_micros() == 4_540_540
