import ./music { Position }

test "a tempo and a meter are checked as they come in" {
  expect parse("start 10 1") == :start(Pulse { tempo: 10, meter: 1 })
  expect parse(" start  999.999 64\r\n") == :start(Pulse { tempo: 999.999, meter: 64 })
  expect parse("start {each("9.999", "1000.001", "-120", "99.0001", "fast")} 4") fails :bad_tempo
  expect parse("start 120 {each("0", "65", "3.5", "99999999999999999999")}") fails :bad_meter
  expect parse(each("start 120", "where now", "tempo", "meter 3 4")) fails :bad_arguments
}

test "no reply is taken for a command" (reply: Reply) { expect parse(reply.line()) is none }

test "the last instant of a bar is still in its last beat" {
  position = Position { bar: 7, meter: 3, ticks: 3 * ticks_per_beat - 1 }
  next = Pulse { tempo: 132.5, meter: 7 }
  expect position_line(Report { position, tempo: 92.5, pace: 90, lag: -54_000, next }, 2)
    == "position bar=7 beat=3.999 meter=3 tempo=92.500 pace=90.000 lag_ms=-54 peers=2"
      + " next_meter=7 next_tempo=132.500\n"
}

// Reads a line as a sequencer would, as a number of thousandths for each name.
fn numbers_in(line: Str) -> Map<Text, Int> {
  var numbers = Map<Text, Int>()
  for word in line.words() {
    if word.cut('=') is (name, some(value)) {
      numbers[name] = (Thousandths.read(value) else panic("{word} has no number")).units
    }
  }

  numbers
}

test "a position's line has its bar, its meter and the thousandth of a beat that it's in" (
  position: Position,
  tempo: Tempo,
  pace: Tempo,
  next: Pulse,
) {
  told = numbers_in(Reply.position(Report { position, tempo, pace, lag: 0, next }, 0).line())
  expect told["bar"] == 1000 * position.bar and told["meter"] == 1000 * position.meter
  expect told["tempo"] == tempo.units and told["pace"] == pace.units
  expect told["next_meter"] == 1000 * next.meter and told["next_tempo"] == next.tempo.units
  beats_done = told["beat"] - 1000
  expect beats_done * ticks_per_beat <= 1000 * position.ticks < (beats_done + 1) * ticks_per_beat
}
