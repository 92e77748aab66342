// One peer's part in a session, which is everything that follows from one `start` command.
import ./clock { Micros, Origin }
import ./music { Position, Pulse, Tempo, Thousandths, is_at_or_after }
import ./playhead { Playhead }
import ./timeline { Timeline }

// What a sequencer is told.
pub data Report {
  position: Position,
  tempo: Tempo,
  pace: Thousandths,  // the tempo, with any catching up or easing off
  lag: Int,           // microseconds behind the timeline
}

pub type Session { timeline: Timeline, origin: Origin, pub readonly playhead: Playhead }
  claim every method { is_at_or_after(@playhead.position, old @playhead.position) }

pub fn Session.start(opening: Pulse, now: Micros) -> Session {
  Session {
    timeline: Timeline.new(opening, []),
    origin: now,
    playhead: Playhead.new(Position { bar: 1, meter: opening.meter, ticks: 0 }, now),
  }
}

pub fn Session.play_until(edit self, now: Micros) { @playhead.play_until(@timeline, @origin, now) }

pub fn Session.report(self) -> Report {
  claim result.position == @playhead.position

  Report {
    position: @playhead.position,
    tempo: @timeline.pulse_at(@playhead.position.bar).tempo,
    pace: @playhead.pace(@timeline, @origin),
    lag: @playhead.lag(@timeline, @origin),
  }
}
