// One peer's part in a session, which is everything that follows from one `start` command.
import ./ballot { Ballot, PeerId, Proposal, Setting }
import ./clock { Micros, Origin }
import ./music { Position, Pulse, Tempo, Thousandths, is_at_or_after }
import ./playhead { Playhead }
import ./score { Score }

// What a sequencer is told.
pub data Report {
  position: Position,
  tempo: Tempo,
  pace: Thousandths,  // the tempo, with any catching up or easing off
  lag: Int,           // microseconds behind the timeline
}

pub type Session { pub readonly score: Score, origin: Origin, pub readonly playhead: Playhead }
  claim every method { is_at_or_after(@playhead.position, old @playhead.position) }

pub fn Session.start(opening: Pulse, now: Micros) -> Session {
  Session {
    score: Score.new(opening, Ballot.new()),
    origin: now,
    playhead: Playhead.new(Position { bar: 1, meter: opening.meter, ticks: 0 }, now),
  }
}

pub fn Session.play_until(edit self, now: Micros) {
  @playhead.play_until(@score.timeline, @origin, now)
}

pub fn Session.report(self) -> Report {
  claim result.position == @playhead.position

  Report {
    position: @playhead.position,
    tempo: @score.timeline.pulse_at(@playhead.position.bar).tempo,
    pace: @playhead.pace(@score.timeline, @origin),
    lag: @playhead.lag(@score.timeline, @origin),
  }
}

// Proposes a change at the first barline that's at least `notice` microseconds away, both for the
// timeline and for this player, who may be ahead of it. Returns none if there's no room.
pub fn Session.propose(edit self, setting: Setting, author: PeerId, notice: Micros) -> Proposal? {
  spec known = (old @score).timeline
  claim if result is some(proposal) {
    proposal.setting == setting
      and known.start_of(proposal.bar) >= @playhead.time - @origin + notice
      and known.start_of(proposal.bar) >= known.time_at(@playhead.position) + notice
  }

  reached = max(@playhead.time - @origin, @score.timeline.time_at(@playhead.position))
  var earliest = reached + notice

  // A change that's already waiting at a later barline would undo this one.
  if @score.changes.last() is some(waiting) {
    earliest = max(earliest, @score.timeline.start_of(waiting.bar))
  }

  bar = (try @score.timeline.bar_at(earliest - 1)) + 1
  proposal = try @score.draft(bar, setting, author)
  _ = @score.hear([proposal])
  proposal
}
