// One peer's part in a session, which is everything that follows from one `start` command.
import ./ballot { Ballot, Digest, PeerId, Proposal, Setting }
import ./clock { Micros, Origin, Sample, Uncertainty, second }
import ./music { Position, Pulse, Tempo, Thousandths, is_at_or_after }
import ./playhead { Playhead, has_played_on }
import ./score { Score, max_changes }
import ./timeline { Timeline }

const max_age = 10 * 365 * 24 * 3600 * second

pub data SessionId {
  started: Moment,  // by its founder's calendar, which is used only to choose between sessions
  founder: PeerId,
  opening: Pulse,
}

// Where two sessions meet, everyone moves to the one that started first.
pub fn SessionId.outranks(self, other: SessionId) -> Bool {
  (@started, @founder) < (other.started, other.founder)
}

// What a neighbor is told.
pub data Status {
  session: SessionId,
  elapsed: Int,  // microseconds since bar 1 began
  position: Position,
  digest: Digest,
}

// Returns when bar 1 began on this peer's clock, from a status that was sent as its sender's clock
// read `theirs`. Returns none if the status can't be right.
pub fn Status.origin(self, theirs: Micros, sample: Sample) -> Origin? {
  if 0 <= @elapsed <= max_age { theirs - sample.offset - @elapsed } else { none }
}

// What a sequencer is told.
pub data Report {
  position: Position,
  tempo: Tempo,
  pace: Thousandths,  // the tempo, with any catching up or easing off
  lag: Int,           // microseconds behind the timeline
}

pub type Session {
  pub readonly id: SessionId,
  pub readonly score: Score,
  pub readonly origin: Origin,
  pub readonly playhead: Playhead,
}
  claim @score.opening == @id.opening
  claim every method { is_at_or_after(@playhead.position, old @playhead.position) }
  // Only playing moves the playhead. News, steering and a change of session don't.
  claim every method except [play_until] { @playhead == old @playhead }

pub fn Session.start(id: SessionId, now: Micros) -> Session {
  Session {
    id,
    score: Score.new(id.opening, Ballot.new(max_changes)),
    origin: now,
    playhead: Playhead.new(Position { bar: 1, meter: id.opening.meter, ticks: 0 }, now),
  }
}

// A newcomer has no position to keep, so it begins wherever the timeline is.
pub fn Session.join(id: SessionId, take score: Score, origin: Origin, now: Micros) -> Session? {
  require score.opening == id.opening

  position = try score.timeline.position_at(now - origin)
  Session { id, score, origin, playhead: Playhead.new(position, now) }
}

// The microseconds since bar 1 began. That's where on the timeline this peer should be.
pub fn Session.elapsed(self) -> Int { @playhead.time - @origin }

// Moves to another session's timeline, which the playhead then has to catch up with or wait for.
pub fn Session.switch_to(edit self, id: SessionId, take score: Score, origin: Origin) {
  require score.opening == id.opening

  @id = id
  @score = score
  @origin = origin
}

// Keeps time with a neighbor, whose status says that `elapsed` microseconds have been played.
pub fn Session.steer(
  edit self,
  theirs: Origin,
  error: Uncertainty,
  elapsed: Micros,
  neighbors: Size,
) {
  require neighbors >= 1

  @origin = clock.steer(@origin, theirs, error, elapsed - @elapsed(), neighbors)
}

// Returns the proposals that were news.
pub fn Session.hear(edit self, proposals: [Proposal]) -> List<Proposal> { @score.hear(proposals) }

pub fn Session.status(self) -> Status {
  Status {
    session: @id,
    elapsed: @elapsed(),
    position: @playhead.position,
    digest: @score.digest(),
  }
}

pub fn Session.has_news_for(self, neighbor: Status?) -> Bool {
  theirs = neighbor else return true
  if theirs.session == @id {
    theirs.digest != @score.digest()
  } else {
    @id.outranks(theirs.session)
  }
}

pub fn Session.play_until(edit self, now: Micros) {
  claim @playhead.time == max(now, old @playhead.time)
  claim has_played_on(@score.timeline, old @playhead, @playhead)
  claim identical(self, Session { ..old self, playhead: @playhead })

  @playhead.play_until(@score.timeline, @origin, now)
}

pub fn Session.report(self) -> Report {
  claim result.position == @playhead.position
  claim result.tempo == @score.timeline.pulse_at(result.position.bar).tempo
  claim 3 * result.tempo.units <= 4 * result.pace.units <= 5 * result.tempo.units

  Report {
    position: @playhead.position,
    tempo: @score.timeline.pulse_at(@playhead.position.bar).tempo,
    pace: @playhead.pace(@score.timeline, @origin),
    lag: @playhead.lag(@score.timeline, @origin),
  }
}

// The earliest time on the timeline that gives a player this much notice. In a bar that was begun
// in too long a meter, that could otherwise be before the bar's start.
fn earliest_for(timeline: Timeline, player: Position, notice: Micros) -> Int {
  max(timeline.time_at(player) + notice, timeline.start_of(player.bar) + 1)
}

// Proposes a change at the first barline that's at least `notice` microseconds away. That holds for
// the timeline, and for this player and the `others`, who may be ahead of it while they ease off.
// Returns none if there's no room.
pub fn Session.propose(
  edit self,
  setting: Setting,
  author: PeerId,
  notice: Micros,
  others: [Position] = [],
) -> Proposal? {
  spec known = (old @score).timeline
  claim if result is some(proposal) {
    proposal.setting == setting
      and known.start_of(proposal.bar) >= @playhead.time - @origin + notice
      and known.start_of(proposal.bar) >= known.time_at(@playhead.position) + notice
      and every other in others {
        known.start_of(proposal.bar) >= known.time_at(other) + notice
      }
  }

  timeline = @score.timeline
  var earliest = max(@elapsed() + notice, earliest_for(timeline, @playhead.position, notice))
  for at, other in others {
    invariant every done in others[..at] { earliest >= timeline.time_at(done) + notice }

    earliest = max(earliest, earliest_for(timeline, other, notice))
  }

  // A change that's already waiting at a later barline would undo this one.
  if @score.changes.last() is some(waiting) {
    earliest = max(earliest, timeline.start_of(waiting.bar))
  }

  bar = (try timeline.bar_at(earliest - 1)) + 1
  proposal = try @score.draft(bar, setting, author)
  _ = @hear([proposal])
  proposal
}
