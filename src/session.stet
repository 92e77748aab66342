// One peer's part in a session, which is everything that follows from one `start` command.
import ./ballot { Ballot, Digest, PeerId, Proposal, Setting }
import ./clock { Bearing, Lead, Micros, Origin, Sample, Uncertainty, millisecond, second }
import ./company { Company, Standing }
import ./music { Bar, Position, Pulse, Tempo, Thousandths, is_at_or_after, max_bar }
import ./playhead { Cue, Playhead, has_played_on }
import ./score { Score, max_changes }
import ./timeline { Timeline, starts_are_in_order }

pub const max_age = 10 * 365 * 24 * 3600 * second
const far_ahead_ms = 5000  // No change waits for a player who's further ahead than this.

// How late a sequencer's sound comes out. Its peer plays that far ahead of the timeline.
pub type LatencyMs = Int where 0 <= it <= 500

pub data SessionId {
  started: Moment,  // by its founder's calendar, which is used only to choose between sessions
  founder: PeerId,
  opening: Pulse,
}

pub fn SessionId.is_earlier_than(self, other: SessionId) -> Bool {
  claim if @started != other.started { result == (@started < other.started) }

  (@started, @founder) < (other.started, other.founder)
}

// What decides between two peers whose sessions meet.
pub data Rank { standing: Standing, session: SessionId }

// Whether a peer of the other rank gives way to one of this.
pub fn Rank.outranks(self, other: Rank) -> Bool {
  claim result
    == if @session == other.session {
      false
    } else if (@standing is :together) != (other.standing is :together) {
      @standing is :together
    } else if (@standing is :slept) != (other.standing is :slept) {
      other.standing is :slept
    } else {
      @session.is_earlier_than(other.session)
    }

  if @session == other.session { return false }
  if @standing != other.standing { return Int(@standing) < Int(other.standing) }
  @session.is_earlier_than(other.session)
}

// Of two players' sessions just one wins, even if they started at the same instant.
pub proof fn one_session_wins(mine: Rank, yours: Rank) {
  require mine.session.founder != yours.session.founder

  claim mine.outranks(yours) != yours.outranks(mine)
}

// Microseconds since bar 1 began.
pub type Elapsed = Int where -(1 << 56) <= it <= 1 << 56

// Where a player is. It should be ahead of `elapsed` on the timeline by its latency.
pub data Place { position: Position, elapsed: Elapsed, latency_ms: LatencyMs = 0 }

// What a neighbor is told.
pub data Status {
  session: SessionId,
  elapsed: Elapsed,
  doubt: Uncertainty = 0,  // how far off that may be
  position: Position,
  digest: Digest,
  changes: Size = 0,  // how many it has
  standing: Standing = :alone,
  latency_ms: LatencyMs = 0,   // only for giving it notice of changes
  landmark: Position? = none,  // where its timeline is a second after `elapsed`
  has_slept: Bool = false,     // since it first had company
  // If it's listening, it will be for at least this long, which may be 0.
  listens_for: Micros? = none,
}

pub fn Status.place(self) -> Place {
  claim result.latency_ms == @latency_ms

  Place { position: @position, elapsed: @elapsed, latency_ms: @latency_ms }
}

pub fn Status.rank(self) -> Rank { Rank { standing: @standing, session: @session } }

// Its sender is listening, and its quiet spell isn't over. One whose `listens_for` is 0 only needs
// a pong to finish, so nobody waits for it.
pub fn Status.asks_to_wait(self) -> Bool { (@listens_for else 0) > 0 }

// Returns when bar 1 began on this peer's clock, from a status that was sent as its sender's clock
// read `theirs`. Returns none if the status can't be right.
pub fn Status.origin(self, theirs: Micros, sample: Sample) -> Origin? {
  claim (result is not none) == (0 <= @elapsed <= max_age)

  // As their clock read `theirs`, this one read `theirs - sample.offset`.
  claim if result is some(origin) { origin + @elapsed == theirs - sample.offset }

  if 0 <= @elapsed <= max_age { theirs - sample.offset - @elapsed } else { none }
}

// When a pong's own round trip is the best one, its lead confirms any gap that's far. So a peer
// that is far behind only waits to be sure while its link is slower than usual.
pub proof fn quick_trip_shows_lead(
  status: Status,
  sent: Micros,
  theirs: Micros,
  now: Micros,
  mine: Origin,
) {
  require sent <= now

  spec sample = Sample.new(sent, theirs, now)
  claim if status.origin(theirs, sample) is some(origin)
      and mine - origin > 2 * sample.error + 50 * millisecond {
    status.elapsed - (now - mine) > 50 * millisecond
  }
}

// What a sequencer is told.
pub data Report {
  position: Position,
  tempo: Tempo,
  pace: Thousandths,  // the tempo, with any catching up or easing off
  lag: Int,           // microseconds behind where it should be, allowing for its latency
  next: Pulse,        // of the next bar
}

// What comes of proposing a change.
pub type Outcome = proposed(Proposal) | too_soon(earliest: Bar) | no_change | full

pub type Session {
  pub readonly id: SessionId,
  pub readonly score: Score,
  pub readonly bearing: Bearing,
  pub readonly playhead: Playhead,
  pub readonly company: Company,
  pub readonly latency_ms: LatencyMs,
}
  claim @score.opening == @id.opening
  claim every method { is_at_or_after(@playhead.position, old @playhead.position) }
  // Only playing moves the playhead. News, steering, a new latency and a change of session don't.
  claim every method except [play_until] { @playhead == old @playhead }

pub fn Session.start(id: SessionId, now: Micros, latency_ms: LatencyMs) -> Session {
  claim never panics
  claim result.elapsed() == 0 and result.latency_ms == latency_ms and result.report().lag == 0

  score = Score.new(id.opening, Ballot.new(max_changes))
  position = score.timeline.position_at(latency_ms * millisecond)
    else panic("no session lasts until the last bar")
  Session {
    id,
    score,
    bearing: Bearing { origin: now, doubt: 0 },
    playhead: Playhead.new(position, now),
    company: Company.new(),
    latency_ms,
  }
}

// A newcomer has no position to keep, so it begins ahead of the timeline by just its latency.
pub fn Session.join(
  id: SessionId,
  take score: Score,
  bearing: Bearing,
  now: Micros,
  latency_ms: LatencyMs,
) -> Session? {
  require score.opening == id.opening

  claim (result is not none)
    == (0
      <= now - bearing.origin
      < (old score).timeline.start_of(max_bar) - latency_ms * millisecond)
  claim if result is some(joined) {
    joined.id == id
      and identical(joined.score, old score)
      and joined.bearing == bearing
      and joined.playhead.time == now
      and joined.latency_ms == latency_ms
      and joined.report().lag == 0
  }

  if now < bearing.origin { return none }
  position = try score.timeline.position_at(now - bearing.origin + latency_ms * millisecond)
  Session {
    id,
    score,
    bearing,
    playhead: Playhead.new(position, now),
    company: Company.joined(now),
    latency_ms,
  }
}

// The microseconds since bar 1 began. That's where on the timeline this peer's sound should be.
pub fn Session.elapsed(self) -> Elapsed { @playhead.time - @bearing.origin }

// The latency only moves what the playhead aims for. Neighbors keep time by the bearing.
fn Session.cue(self) -> Cue { @bearing.origin - @latency_ms * millisecond }

pub fn Session.set_latency(edit self, latency_ms: LatencyMs) { @latency_ms = latency_ms }

fn Session.place(self) -> Place {
  claim result.latency_ms == @latency_ms

  Place { position: @playhead.position, elapsed: @elapsed(), latency_ms: @latency_ms }
}

// Moves to another session's timeline, which the playhead then has to catch up with or wait for.
pub fn Session.switch_to(
  edit self,
  id: SessionId,
  take score: Score,
  bearing: Bearing,
  now: Micros,
) {
  require score.opening == id.opening

  @id = id
  @score = score
  @bearing = bearing
  @company = Company.joined(now)
}

// How far ahead a neighbor is for certain, which needs no estimate of its clock. It had played for
// `elapsed` microseconds at some time since it was `asked`, so it may be in step if this peer had
// too.
pub fn Session.lead_of(self, elapsed: Micros, asked: Micros) -> Lead {
  claim if asked - @bearing.origin <= elapsed <= @elapsed() { result == 0 }
  claim if elapsed > @elapsed() { result == elapsed - @elapsed() }
  claim if elapsed < asked - @bearing.origin <= @elapsed() {
    result == elapsed - (asked - @bearing.origin)
  }

  if elapsed > @elapsed() {
    elapsed - @elapsed()
  } else {
    min(elapsed - (asked - @bearing.origin), 0)
  }
}

pub fn Session.steer(edit self, theirs: Bearing, error: Uncertainty, lead: Lead, neighbors: Size) {
  require neighbors >= 1

  @bearing = clock.reconcile(@bearing, theirs, error, lead, neighbors)
}

pub fn Session.note_answer(edit self, asked: Micros, now: Micros) {
  @company.note_answer(asked, now)
}

pub fn Session.note_sleep(edit self, now: Micros) {
  @bearing = @bearing.after_sleep()
  @company.note_sleep(now)
}

pub fn Session.rank(self, now: Micros) -> Rank {
  Rank { standing: @company.standing(now), session: @id }
}

// Returns the proposals that were news.
pub fn Session.hear(edit self, proposals: [Proposal]) -> List<Proposal> { @score.hear(proposals) }

// All but `listens_for`, which the session knows nothing of.
pub fn Session.status(self) -> Status {
  claim result.session == @id and result.position == @playhead.position
  claim result.doubt == @bearing.doubt and result.standing == @company.standing(@playhead.time)
  claim result.digest == @score.ballot.digest and @bearing.origin + result.elapsed == @playhead.time
  claim result.latency_ms == @latency_ms
  claim result.landmark == @score.timeline.position_at(result.elapsed + second)

  Status {
    session: @id,
    elapsed: @elapsed(),
    doubt: @bearing.doubt,
    position: @playhead.position,
    digest: @score.digest(),
    changes: @score.changes.size,
    standing: @company.standing(@playhead.time),
    latency_ms: @latency_ms,
    landmark: @landmark(@elapsed()),
    has_slept: @company.has_slept,
  }
}

// Peers that have heard the same changes for the bars up to here agree on it, whatever else they've
// heard. No change that's being made now is for so early a bar.
pub fn Session.landmark(self, elapsed: Elapsed) -> Position? {
  @score.timeline.position_at(elapsed + second)
}

pub fn Session.play_until(edit self, now: Micros) {
  claim @playhead.time == max(now, old @playhead.time)
  claim has_played_on(@score.timeline, old @playhead, @playhead)
  claim identical(self, Session { ..old self, playhead: @playhead, company: @company })
  claim @company.answered == old @company.answered and @company.woke == old @company.woke

  // It catches up or eases off by the lag that it reports.
  claim before Playhead.play_until(_, _, cue, _) {
    cue == old @bearing.origin - old @latency_ms * millisecond
  }

  @company.note_running(@playhead.time, now)
  @playhead.play_until(@score.timeline, @cue(), now)
}

pub fn Session.report(self) -> Report {
  claim result.position == @playhead.position
  claim result.tempo == @score.timeline.pulse_at(result.position.bar).tempo
  claim result.lag
    == @elapsed() + @latency_ms * millisecond - @score.timeline.time_at(result.position)
  claim 3 * result.tempo.units <= 4 * result.pace.units <= 5 * result.tempo.units
  claim if result.position.bar < max_bar {
    result.next == @score.timeline.pulse_at(result.position.bar + 1)
  }

  Report {
    position: @playhead.position,
    tempo: @score.timeline.pulse_at(@playhead.position.bar).tempo,
    pace: @playhead.pace(@score.timeline, @cue()),
    lag: @playhead.lag(@score.timeline, @cue()),
    // Nothing changes after the last bar.
    next: @score.timeline.pulse_at(min(@playhead.position.bar + 1, max_bar)),
  }
}

// When the position that a player is at comes out of its speaker, in the timeline's time.
spec fn Session.sounds_at(self) -> Int { @elapsed() + @latency_ms * millisecond }

// Two players sound any one position as far apart as their lags are, whatever their latencies.
pub proof fn players_in_step_sound_together(one: Session, other: Session) {
  require identical(one.score.timeline, other.score.timeline)
  require one.report().position == other.report().position

  claim one.sounds_at() - other.sounds_at() == one.report().lag - other.report().lag
}

// This player hasn't reached the bar, and has at least `notice` microseconds to play before it. It
// would too if it were in step, both by its own time and by the proposer's, which is `elapsed`. One
// whose `lag_ms` is below -5000 counts only by its timeline, without its latency.
pub spec fn gives_notice(
  timeline: Timeline,
  bar: Bar,
  player: Place,
  elapsed: Int,
  notice: Int,
) -> Bool {
  played = timeline.time_at(player.position)
  latency = player.latency_ms * millisecond
  deadline = timeline.start_of(bar) - notice
  if player.elapsed + latency - played <= -5001 * millisecond { return player.elapsed <= deadline }
  bar > player.position.bar
    and played <= deadline
    and player.elapsed + latency <= deadline
    and elapsed + latency <= deadline
}

// A change for this bar gives `notice` on the `known` timeline to this player and the `others`.
pub spec fn Session.is_far_enough(
  self,
  known: Score,
  bar: Bar,
  notice: Int,
  others: [Place],
) -> Bool {
  gives_notice(known.timeline, bar, @place(), @elapsed(), notice)
    and (every other in others { gives_notice(known.timeline, bar, other, @elapsed(), notice) })
}

// The earliest time on the timeline that gives a player this much notice. In a bar that was begun
// in too long a meter, that could otherwise be before the bar's start.
fn earliest_for(timeline: Timeline, player: Place, elapsed: Elapsed, notice: Micros) -> Int {
  claim every bar: Bar {
    gives_notice(timeline, bar, player, elapsed, notice) == (timeline.start_of(bar) >= result)
  }

  played = timeline.time_at(player.position)
  latency = player.latency_ms * millisecond
  lag = player.elapsed + latency - played
  if lag / millisecond < -far_ahead_ms { return player.elapsed + notice }

  // A neighbor's status may be old, and it has played on since.
  in_step = max(player.elapsed, elapsed) + latency
  proof starts_are_in_order(timeline, player.position.bar)
  max(max(played, in_step) + notice, timeline.start_of(player.position.bar) + 1)
}

// Returns the first barline that's far enough ahead, or none if even the last one isn't.
fn Session.next_barline(self, notice: Micros, others: [Place]) -> Bar? {
  claim every bar: Bar {
    @is_far_enough(@score, bar, notice, others) == (result is some(first) and first <= bar)
  }

  timeline = @score.timeline
  var earliest = earliest_for(timeline, @place(), @elapsed(), notice)
  for at, other in others {
    invariant every bar: Bar {
      (timeline.start_of(bar) >= earliest)
        == (gives_notice(timeline, bar, @place(), @elapsed(), notice)
          and every done in others[..at] { gives_notice(timeline, bar, done, @elapsed(), notice) })
    }

    earliest = max(earliest, earliest_for(timeline, other, @elapsed(), notice))
  }

  proof starts_are_in_order(timeline, max_bar)
  first = if earliest <= 0 { 1 } else { (try timeline.bar_at(earliest - 1)) + 1 }
  proof starts_are_in_order(timeline, max(first - 1, 1))
  proof starts_are_in_order(timeline, first)
  first
}

// Proposes a change for the `named` bar, or else for the first that it can have.
pub fn Session.propose(
  edit self,
  setting: Setting,
  author: PeerId,
  notice: Micros,
  others: [Place] = [],
  named: Bar? = none,
) -> Outcome {
  claim @id == old @id and @bearing == old @bearing
  claim result is :proposed(_) or identical(self, old self)
  claim if result is :proposed(proposal) {
    proposal.setting == setting
      and proposal.is_planned == (named is not none)
      and @score.ballot.winners.get(proposal.slot()) == proposal
      and @score.ballot.heard == old @score.ballot.heard + [proposal]
      and if (old @score).ballot.winners.get(proposal.slot()) is some(replaced) {
        proposal.beats(replaced)
      }
  }

  claim if result is :proposed(proposal) {
    if named is some(bar) {
      proposal.bar == bar and @is_far_enough(old @score, bar, notice, others)
    } else {
      every bar: Bar {
        (@is_far_enough(old @score, bar, notice, others) and (old @score).has_no_plain_after(bar))
          == (proposal.bar <= bar)
      }
    }
  }

  claim if result is :too_soon(earliest) {
    named is some(early) and early < earliest and every bar: Bar {
      @is_far_enough(@score, bar, notice, others) == (earliest <= bar)
    }
  }

  claim if named is some(bar) {
    (result is :no_change)
      == (@is_far_enough(old @score, bar, notice, others)
        and setting.is_cancellation()
        and not (old @score).has_change_at(setting.slot_at(bar)))
  } else {
    result is not :no_change or setting.is_cancellation()
  }

  claim if result is :full and @is_far_enough(@score, max_bar, notice, others) {
    @score.is_full()
      and if named is some(bar) {
        @is_far_enough(@score, bar, notice, others) and @score.is_full_at(setting.slot_at(bar))
      }
  }

  earliest = @next_barline(notice, others) else return :full

  // A plain change that's waiting at a later barline would undo a newer one.
  chosen = named else max(earliest, @score.latest_plain_bar())
  if chosen < earliest { return :too_soon(earliest) }
  if setting.is_cancellation() and not @score.has_change_at(setting.slot_at(chosen)) {
    return :no_change
  }

  draft = @score.draft(chosen, setting, author, is_planned: named is not none) else return :full
  _ = @hear([draft])
  :proposed(draft)
}
