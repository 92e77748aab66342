import ./ballot { Proposal }
import ./music { Position, max_bar }

test "a tempo and a meter are checked as they come in" {
  expect parse("start 10 1") == :start(Pulse { tempo: 10, meter: 1 })
  expect parse(" start  999.999 64\r\n") == :start(Pulse { tempo: 999.999, meter: 64 })
  expect parse("start {each("9.999", "1000.001", "-120", "99.0001", "fast")} 4") fails :bad_tempo
  expect parse("start 120 {each("0", "65", "3.5", "99999999999999999999")}") fails :bad_meter
  expect parse(each("start 120", "where now", "tempo", "meter 3 4")) fails :bad_arguments
}

test "a bar is checked as it comes in" {
  expect parse("plan 1") == :list(1) and parse("plan 10000000000") == :list(10_000_000_000)
  expect parse("plan {each("x", "0", "-1", "2.5", "10000000001")}") fails :bad_bar
  expect parse(each("plan 1 2", "plan x y")) fails :bad_arguments
}

test "the longest listing names the next bar, and fits any path" {
  changes = List.filled_by(42, i => {
    setting: Setting = if i % 2 == 0 { :tempo(1000) } else { :meter(64) }
    Proposal { bar: max_bar - 20 + i / 2, setting, revision: 0, author: 1 }
  })

  line = Reply.changes(Listing.new(changes, 1)).line()
  expect line.ends_with(" 9999999999:tempo=1000.000 9999999999:meter=64 more=10000000000\n")
  expect line.size <= 1232
}

test "no reply is taken for a command" (reply: Reply) { expect parse(reply.line()) is none }

test "the last instant of a bar is still in its last beat" {
  position = Position { bar: 7, meter: 3, ticks: 3 * ticks_per_beat - 1 }
  next = Pulse { tempo: 132.5, meter: 7 }
  expect position_line(Report { position, tempo: 92.5, pace: 90, lag: -54_000, next }, 2)
    == "position bar=7 beat=3.999 meter=3 tempo=92.500 pace=90.000 lag_ms=-54 peers=2"
      + " next_meter=7 next_tempo=132.500\n"
}

// Reads a line as a sequencer would, as a number of thousandths for each name.
fn numbers_in(line: Str) -> Map<Text, Int> {
  var numbers = Map<Text, Int>()
  for word in line.words() {
    if word.cut('=') is (name, some(value)) {
      numbers[name] = (Thousandths.read(value) else panic("{word} has no number")).units
    }
  }

  numbers
}

test "a position's line has its bar, its meter and the thousandth of a beat that it's in" (
  position: Position,
  tempo: Tempo,
  pace: Tempo,
  next: Pulse,
) {
  told = numbers_in(Reply.position(Report { position, tempo, pace, lag: 0, next }, 0).line())
  expect told["bar"] == 1000 * position.bar and told["meter"] == 1000 * position.meter
  expect told["tempo"] == tempo.units and told["pace"] == pace.units
  expect told["next_meter"] == 1000 * next.meter and told["next_tempo"] == next.tempo.units
  beats_done = told["beat"] - 1000
  expect beats_done * ticks_per_beat <= 1000 * position.ticks < (beats_done + 1) * ticks_per_beat
}
