// What a peer knows about one of its neighbors.
import net
import ./ballot { Digest }
import ./clock { Estimate, Micros, Sample, far_apart, second }
import ./repair { Repair }
import ./session { SessionId, Status }
import ./wire { Ping, Pong, Token }

const patience = 10 * second
const shortest_outage = 3 * second

pub type Link {
  token: Token,
  opened: Micros,
  pub readonly found: Micros,  // when the neighbor was first heard since an outage or a sleep
  last_heard: Micros,
  last_answered: Micros? = none,  // when the latest ping that got its pong was sent
  // from this peer's waking, until `estimate` has settled
  pub readonly needs_remeasuring: Bool = false,
  pub readonly estimate: Estimate = Estimate.new(),
  pub readonly round_trip: Delay = 0,  // the slowest lately
  pub readonly status: Status? = none,
  pub repair: Repair = Repair.new(),
}

pub type Links = Map<net.Peer, Link>

type Delay = Int where 0 <= it <= patience

pub fn Link.new(token: Token, now: Micros) -> Link {
  Link { token, opened: now, found: now, last_heard: now }
}

pub fn Link.note_heard(edit self, now: Micros) {
  if now - @last_heard >= shortest_outage { @found = now }
  @last_heard = now
}

pub fn Link.is_gone(self, now: Micros) -> Bool { now - @last_heard > patience }

// Whether datagrams have lately got through in both directions.
pub fn Link.is_up(self, now: Micros) -> Bool {
  @last_answered is some(sent) and now - sent <= patience
}

// It will still be up after this long, even if nothing more is answered.
pub fn Link.stays_up_for(self, span: Micros, now: Micros) -> Bool {
  @last_answered is some(sent) and now + span - sent <= patience
}

// The neighbor has been heard from, and its first answer may be on the way.
pub fn Link.is_opening(self, now: Micros) -> Bool {
  @last_answered is none and now - @opened <= patience
}

fn Link.has_answered_since_found(self) -> Bool { @last_answered is some(sent) and sent >= @found }

// The neighbor can be heard again, and its first answer since then may be on the way.
pub fn Link.is_reopening(self, now: Micros) -> Bool {
  not @has_answered_since_found()
    and now - @found <= patience
    and now - @last_heard <= second + @round_trip
}

// This peer has woken, so it has to measure the neighbor's clock afresh.
pub fn Link.note_sleep(edit self, now: Micros) {
  @found = now
  @needs_remeasuring = true
  @estimate = Estimate.new()
}

// The link seems to be up, but the neighbor may be far ahead of where this peer thinks it is.
pub fn Link.is_stale(self, now: Micros) -> Bool { @needs_remeasuring and @is_up(now) }

// The neighbor's latest status, if it's still playing in this session.
pub fn Link.status_in(self, session: SessionId, now: Micros) -> Status? {
  if @is_up(now) and @status?.session == session { @status } else { none }
}

// The neighbor has a better idea of the time than a waker that gave this status since it was
// `asked`. Its own time doesn't come from a sleep, or else it's ahead for certain.
pub fn Link.knows_better_than(self, waker: Status, asked: Micros, now: Micros) -> Bool {
  theirs = @status_in(waker.session, now) else return false
  latest_origin = (@last_answered else now) + @round_trip - theirs.elapsed
  not clock.is_from_sleep(theirs.doubt) or asked - waker.elapsed - latest_origin > far_apart
}

pub fn Link.ping(self, now: Micros, digest: Digest? = none) -> Ping {
  Ping { token: @token, sent: now, digest }
}

// The pong answers a recent ping of this link's, which is later than any that's been answered.
pub spec fn Link.awaits(self, pong: Pong, now: Micros) -> Bool {
  pong.ping.token == @token
    and 0 <= now - pong.ping.sent <= 10 * second
    and pong.ping.sent > (@last_answered else -1)
}

// Returns false, and learns nothing, if the pong is forged, repeated or overtaken by a later one.
pub fn Link.hear_pong(edit self, pong: Pong, now: Micros) -> Bool {
  claim result == (old self).awaits(pong, now)
  claim if result {
    @is_up(now) and @status == pong.status and @round_trip >= now - pong.ping.sent
  } else {
    identical(self, old self)
  }

  // A link that was down comes back with nothing of its old delay.
  claim if result and not (old self).is_up(now) { @round_trip == now - pong.ping.sent }

  sent = pong.ping.sent
  round_trip = Delay.of(now - sent) else return false
  if pong.ping.token != @token or @last_answered is some(latest) and sent <= latest { return false }

  // A trip from before a failure, or that waited through a freeze, says nothing of those after it.
  has_kept_working = @is_up(now) and @has_answered_since_found()
  @round_trip = max(round_trip, if has_kept_working { @round_trip * 7 / 8 } else { 0 })
  @last_answered = sent
  @status = pong.status
  @repair.note_round_trip(round_trip)
  @estimate.add(Sample.new(sent, pong.clock, now))
  if @estimate.settled() is not none { @needs_remeasuring = false }
  true
}
