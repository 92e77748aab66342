// Whether a playing peer is together with anyone in its session, and whether it has just come back.
import ./clock { Micros, millisecond, second }

const answer_lasts = 3 * second
const longest_cut_off = 60 * second  // After this, the last player left may carry on.
const shortest_freeze = second       // A peer that isn't frozen runs every 20 ms.

// A peer that has come back listens until it has had no reason to doubt its timeline for this long.
// That's enough for its links to form again, and on quick ones keeps the whole wait under three
// seconds.
const quiet_time = 1400 * millisecond

// Wakers have only each other's word that someone is still looking for the band, and it may have
// far to go.
pub const wakers_quiet_time = 2400 * millisecond
const max_relay_cost = 200 * millisecond

pub type Deadline = Int where 0 <= it <= 1 << 55

// Of two peers in different sessions, the one that's further down this list gives way.
pub type Standing =
  | together
  | alone
  | slept  // It's alone, and has slept since it was last together, or since its start.

pub type Company {
  pub readonly answered: Micros? = none,  // when a neighbor in this session last answered
  pub readonly woke: Micros? = none,      // when this peer last woke, if none has answered since
  pub readonly has_slept: Bool = false,   // since it first had company
  pub readonly resumed: Micros = 0,       // An answer to a ping from before this is old news.

  // It has this from when it comes back after a sleep, a freeze or being alone, until it has caught
  // up. An answer after this time may end that.
  pub readonly listens_until: Deadline? = none,
}

// A founder, whom nobody has joined.
pub fn Company.new() -> Company { Company {} }

// A peer that has just come into a session, by a neighbor's answer.
pub fn Company.joined(now: Micros) -> Company { Company { answered: now } }

// A neighbor in this session has answered a ping that was sent at `asked`.
pub fn Company.note_answer(edit self, asked: Micros, now: Micros) {
  claim if asked >= @resumed and old @answered is some(latest) and now - latest > 3 * second {
    @listens_until is not none
  }

  if asked < @resumed { return }
  if @standing(now) is not :together and (@answered is not none or @listens_until is not none) {
    @listen_again(now)
  }

  @answered = now
  @woke = none
}

// This peer hasn't run since `earlier`. If it was frozen, old answers may be waiting in its socket.
pub fn Company.note_running(edit self, earlier: Micros, now: Micros) {
  claim if now - earlier >= second { @listens_until is not none }

  if now - earlier >= shortest_freeze { @resume(now) }
}

pub fn Company.note_sleep(edit self, now: Micros) {
  claim @listens_until is not none

  @woke = now
  @has_slept = @answered is not none
  @resume(now)
}

// A founder whom nobody has joined has no answer to wait for.
fn Company.resume(edit self, now: Micros) {
  @resumed = now
  @listen_until(if @answered is none { now } else { now + quiet_time })
}

fn Company.listen_until(edit self, time: Deadline) {
  @listens_until = max(@listens_until else 0, time)
}

// This peer has a new reason to doubt its timeline.
pub fn Company.listen_again(edit self, now: Micros, is_among_wakers: Bool = false) {
  @listen_until(now + if is_among_wakers { wakers_quiet_time } else { quiet_time })
}

// A neighbor will listen for `wait`, so this peer does too. That gets shorter each time that it's
// passed on, or it could go around a ring for good, but it outlasts a slow link.
pub fn Company.listen_along(edit self, wait: Micros, asked: Micros, now: Micros) {
  @listen_until(max(asked, now - max_relay_cost) + wait)
}

pub fn Company.note_caught_up(edit self) { @listens_until = none }

// How much longer this peer will listen at least, or none if it has caught up.
pub fn Company.listens_for(self, now: Micros) -> Micros? {
  ((try @listens_until) - now).clamp(0, 1 << 53)
}

pub fn Company.standing(self, now: Micros) -> Standing {
  claim (result is :together)
    == (@woke is none and @answered is some(latest) and now - latest <= 3 * second)
  claim (result is :slept) == (@woke is not none)

  if @woke is not none { return :slept }
  if @answered is some(latest) and now - latest <= answer_lasts { :together } else { :alone }
}

// This peer has lost its company, who may well be playing on without it.
pub fn Company.is_cut_off(self, now: Micros) -> Bool {
  claim result
    == (@answered is some(latest)
      and @standing(now) is not :together
      and now < (@woke else latest) + 60 * second)

  answered = @answered else return false
  @standing(now) is not :together and now - (@woke else answered) < longest_cut_off
}
