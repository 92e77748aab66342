// The text that a sequencer and its peer exchange, one line to a datagram.
import ./ballot { Setting }
import ./clock { millisecond }
import ./listing { Listing }
import ./music { Bar, Meter, Pulse, Tempo, Thousandths, ticks_per_beat }
import ./session { LatencyMs, Report }

pub type Command =
  | locate
  | start(Pulse)
  | propose(Setting, named: Bar?)
  | list(first: Bar?)
  | latency(new: LatencyMs?)

const usage = "write start TEMPO METER, tempo TEMPO [at BAR], meter METER [at BAR],"
  + " cancel tempo|meter at BAR, plan [BAR], latency [MS] or where"

pub table Refusal | explanation: Str {
  bad_tempo       | "a tempo is from 10 to 1000, with at most three decimal places"
  bad_meter       | "a meter is a whole number from 1 to 64"
  bad_bar         | "a bar is a whole number from 1 to 10000000000"
  bad_latency     | "a latency is a whole number of milliseconds from 0 to 500"
  bad_arguments   | usage
  listening       | "this peer is still listening for the others, so try again in a moment"
  cut_off         | "this peer has lost touch with the others, who would hear of it too late"
  already_started | "the ensemble is already playing"
  not_started     | "nobody is playing yet"
  no_change       | "this peer knows of no such change, or it's already cancelled"
  full            | "the session has no room for another change"
}

pub type Reply =
  | waiting(peers: Int)
  | position(Report, peers: Int)
  | changes(Listing)
  | accepted(Bar)
  | latency(LatencyMs)
  | too_soon(earliest: Bar)
  | refused(Refusal)

fn parse_tempo(word: Str) -> Tempo fails Refusal {
  Tempo.of(Thousandths.read(word) else fail :bad_tempo) else fail :bad_tempo
}

fn parse_meter(word: Str) -> Meter fails Refusal {
  Meter.of(word.to_int() else fail :bad_meter) else fail :bad_meter
}

fn parse_bar(word: Str) -> Bar fails Refusal {
  Bar.of(word.to_int() else fail :bad_bar) else fail :bad_bar
}

fn parse_latency(word: Str) -> LatencyMs fails Refusal {
  LatencyMs.of(word.to_int() else fail :bad_latency) else fail :bad_latency
}

// Returns none for anything that doesn't begin as a command does. That gets no reply, so that two
// programs can't answer each other's complaints forever.
pub fn parse(datagram: [u8]) -> Command? fails Refusal {
  match (try datagram.utf8()).words().list() {
    ["where"] => :locate
    ["start", tempo, meter] =>
      :start(Pulse { tempo: parse_tempo(tempo), meter: parse_meter(meter) })
    ["tempo", tempo] => :propose(:tempo(parse_tempo(tempo)), none)
    ["meter", meter] => :propose(:meter(parse_meter(meter)), none)
    ["tempo", tempo, "at", bar] => :propose(:tempo(parse_tempo(tempo)), parse_bar(bar))
    ["meter", meter, "at", bar] => :propose(:meter(parse_meter(meter)), parse_bar(bar))
    ["cancel", "tempo", "at", bar] => :propose(:cancel_tempo, parse_bar(bar))
    ["cancel", "meter", "at", bar] => :propose(:cancel_meter, parse_bar(bar))
    ["plan"] => :list(none)
    ["plan", bar] => :list(parse_bar(bar))
    ["latency"] => :latency(none)
    ["latency", ms] => :latency(parse_latency(ms))
    ["where" | "start" | "tempo" | "meter" | "cancel" | "plan" | "latency", ..] =>
      fail :bad_arguments
    else => none
  }
}

fn position_line(report: Report, peers: Int) -> Text {
  // Musicians count from 1. Rounding down keeps the beat inside its bar.
  beat = Thousandths.units(1000 + report.position.ticks / (ticks_per_beat / 1000))
  "position bar={report.position.bar} beat={beat} meter={report.position.meter}"
    + " tempo={report.tempo} pace={report.pace} lag_ms={report.lag / millisecond}"
    + " peers={peers} next_meter={report.next.meter} next_tempo={report.next.tempo}\n"
}

fn changes_line(listing: Listing) -> Text {
  var line = "changes"
  for change in listing.changes {
    match change.setting {
      :tempo(tempo) => line.add(" {change.bar}:tempo={tempo}")
      :meter(meter) => line.add(" {change.bar}:meter={meter}")
      :cancel_tempo | :cancel_meter => {}
    }
  }

  if listing.more is some(bar) { line.add(" more={bar}") }
  line + "\n"
}

pub fn Reply.line(self) -> Text {
  match self {
    :waiting(peers) => "waiting peers={peers}\n"
    :position(report, peers) => position_line(report, peers)
    :changes(listing) => changes_line(listing)
    :accepted(bar) => "ok bar={bar}\n"
    :latency(ms) => "ok latency={ms}\n"
    :too_soon(bar) => "refused too_soon: that bar gives too little notice, earliest={bar}\n"
    :refused(refusal) => "refused {refusal.name}: {refusal.explanation}\n"
  }
}
