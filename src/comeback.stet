// A peer that has been away may have missed changes, and its clock may have stood still. So when it
// comes back it *listens*: it refuses its sequencer's changes until its timeline is the band's.
//
// The listening STARTS when the peer wakes, runs again after a freeze, or is answered after being
// alone. It also starts if the peer joins a session through a neighbor who asks it to wait.
//
// It's PROLONGED by each pong that leaves a loose end, and by a neighbor who asks it to wait.
//
// It ENDS at a pong, if a neighbor can vouch for this peer's timeline, or if there has been a quiet
// spell. A peer that gets no pong stops refusing once its time is up and it has no loose ends, but
// starts again as soon as it's answered.
import ./clock { Micros, far_apart, is_freeze, is_from_sleep, millisecond, second }
import ./company { Company }
import ./link { Link, Links }
import ./session { Session, Status }
import ./wire { Pong, greeting_interval, round_interval }

// How long a quiet spell is. That's enough for this peer's links to form again, and on quick ones
// keeps the whole wait under three seconds.
const quiet_time = 1400 * millisecond

// Wakers have only each other's word that someone is still looking for the band, and it may have
// far to go.
const wakers_quiet_time = 2400 * millisecond

// The most that's taken off a neighbor's wait for the time that its pong took.
const max_relay_cost = 200 * millisecond

// A link forms after a greeting and a round of pings. The rest is for their datagrams to travel.
const time_to_form = (greeting_interval + round_interval + 150ms).micros()

pub type Deadline = Int where 0 <= it <= 1 << 55

pub type Comeback {
  // When the quiet spell will be over. It's none until the listening starts, and once it has ended.
  pub readonly listens_until: Deadline? = none,
}

pub fn Comeback.new() -> Comeback { Comeback {} }

pub fn Comeback.is_listening(self, playing: Session, links: Links, now: Micros) -> Bool {
  until = @listens_until else return false
  playing.company.standing(now) is :together or now < until or has_loose_ends(playing, links, now)
}

// How much longer this peer will listen at least, which its pongs tell the neighbors.
pub fn Comeback.listens_for(self, now: Micros) -> Micros? {
  ((try @listens_until) - now).clamp(0, 1 << 53)
}

// This peer has woken, and has yet to measure a neighbor's clock again. Until it has, it refuses
// changes as `listening` whatever else is true of it, even if it's cut off or has no session.
pub fn has_stale_link(links: Links, now: Micros) -> Bool {
  links.any((_, link) => link.is_stale(now))
}

// What starts the listening

pub fn Comeback.note_sleep(edit self, company: Company, now: Micros) {
  claim @listens_until is not none

  @resume(company, now)
}

// This peer hasn't run since `earlier`.
pub fn Comeback.note_running(edit self, company: Company, earlier: Micros, now: Micros) {
  claim if now - earlier >= second { @listens_until is not none }

  if is_freeze(earlier, now) { @resume(company, now) }
}

// A founder whom nobody has joined has no answer to wait for.
fn Comeback.resume(edit self, company: Company, now: Micros) {
  @listen_until(if company.answered is none { now } else { now + quiet_time })
}

// A neighbor in this session has answered a ping that was sent at `asked`. The `company` is what
// this peer had before that. A founder's first answer is no return, unless it slept or was frozen.
pub fn Comeback.note_answer(edit self, company: Company, asked: Micros, now: Micros) {
  claim if asked >= company.resumed
      and company.answered is some(latest)
      and now - latest > 3 * second {
    @listens_until is not none
  }

  was_alone = company.standing(now) is not :together
  was_away = company.answered is not none or @listens_until is not none
  if company.counts_answer(asked) and was_alone and was_away { @listen_until(now + quiet_time) }
}

// A peer that joins a session listens only if the neighbor that it joins by asks it to wait.
pub fn Comeback.on_joining(theirs: Status, asked: Micros, now: Micros) -> Comeback {
  var comeback = Comeback.new()
  comeback.listen_along(theirs, asked, now)
  comeback
}

// What prolongs it, and what ends it

// Weighs the pong that has just come on the link `from`.
pub fn Comeback.take_stock(
  edit self,
  playing: Session,
  links: Links,
  from: Link,
  pong: Pong,
  now: Micros,
) {
  claim if old @listens_until is not none and @listens_until is none {
    every _, link in links {
      if link.status_in(playing.id, now) is some(other) { has_nothing_to_learn(playing, other) }
    }
  }

  until = @listens_until else return
  theirs = pong.status else return
  if theirs.session != playing.id or not playing.company.counts_answer(pong.ping.sent) { return }

  // A quiet spell will do, since everyone may have been away, and a long plan may keep the digests
  // apart.
  if is_established(from, now) and is_vouched_for(playing, theirs, links, now)
      or now >= until and is_quiet(playing, links, now) {
    @listens_until = none
    return
  }

  if has_loose_ends(playing, links, now) {
    is_among_wakers = has_stale_link(links, now) and is_from_sleep(theirs.doubt)
    @listen_until(now + if is_among_wakers { wakers_quiet_time } else { quiet_time })
  }

  @listen_along(theirs, pong.ping.sent, now)
}

// This peer listens for as long as its neighbor will. That gets shorter each time that it's passed
// on, or it could go around a ring for good, but it outlasts a slow link.
fn Comeback.listen_along(edit self, theirs: Status, asked: Micros, now: Micros) {
  if theirs.listens_for is some(wait) and wait > 0 {
    @listen_until(max(asked, now - max_relay_cost) + wait)
  }
}

fn Comeback.listen_until(edit self, time: Deadline) {
  @listens_until = max(@listens_until else 0, time)
}

// The link has been measured, and has worked for so long that any that came back with it is known.
fn is_established(link: Link, now: Micros) -> Bool {
  not link.needs_remeasuring and now - link.found >= time_to_form
}

// This peer has the same changes as a neighbor that can vouch, and nobody else may know better.
fn is_vouched_for(playing: Session, theirs: Status, links: Links, now: Micros) -> Bool {
  can_vouch(theirs)
    and theirs.digest == playing.score.digest()
    and not is_awaiting_anyone(playing, links, now)
    and not any_player(playing, links, now, one => can_vouch(one) and is_at_odds(playing, one))
}

// The neighbor has company, and isn't listening itself.
fn can_vouch(theirs: Status) -> Bool { theirs.standing is :together and theirs.listens_for is none }

// Nothing is amiss, here or for any neighbor.
fn is_quiet(playing: Session, links: Links, now: Micros) -> Bool {
  not has_loose_ends(playing, links, now)
    and not any_player(playing, links, now, theirs => theirs.asks_to_wait())
}

// A neighbor has yet to answer, or its answer doesn't fit this peer's timeline.
fn has_loose_ends(playing: Session, links: Links, now: Micros) -> Bool {
  is_awaiting_anyone(playing, links, now)
    or any_player(playing, links, now, theirs => is_at_odds(playing, theirs))
}

// A neighbor is about to answer, or may be the only one who can put this peer's clock right. A link
// that's about to go down isn't worth the wait that other wakers would be asked for.
fn is_awaiting_anyone(playing: Session, links: Links, now: Micros) -> Bool {
  is_lost = is_from_sleep(playing.bearing.doubt)
  links.any((_, link) => {
    link.is_reopening(now)
      or is_lost and link.needs_remeasuring and link.stays_up_for(wakers_quiet_time, now)
  })
}

// The neighbor's clock is clearly ahead, or one of the two has missed a change that matters by now.
fn is_at_odds(playing: Session, theirs: Status) -> Bool {
  theirs.elapsed - playing.elapsed() > far_apart
    or theirs.digest != playing.score.digest()
      and theirs.landmark != playing.landmark(theirs.elapsed)
}

// Whether this is true of the latest status of any neighbor that's playing along.
fn any_player(playing: Session, links: Links, now: Micros, is_so: fn(Status) -> Bool) -> Bool {
  links.any((_, link) => link.status_in(playing.id, now) is some(theirs) and is_so(theirs))
}

// If the neighbor has company and isn't listening, it isn't clearly ahead, and it has the same
// changes or the same landmark. This is for the claim, so it shares nothing with the code above.
spec fn has_nothing_to_learn(playing: Session, neighbor: Status) -> Bool {
  if neighbor.standing is not :together or neighbor.listens_for is not none { return true }
  neighbor.elapsed <= playing.elapsed() + 50 * millisecond
    and (neighbor.digest == playing.score.digest()
      or neighbor.landmark == playing.score.timeline.position_at(neighbor.elapsed + second))
}
