// The terms that Node's claims are written in. None of this runs. They state their own numbers, so
// that a slip in one of the code's constants can't change the rule too.
part of node

const doubt_of_a_waker = 10 * second    // Any time that's this doubtful comes from a sleep.
const wait_of_a_newcomer = 10 * second  // for a doubtful neighbor to find the band

spec fn has_not_gone_back(before: Session?, after: Session?) -> Bool {
  earlier = before else return true
  after is some(later) and is_at_or_after(later.playhead.position, earlier.playhead.position)
}

spec fn has_not_jumped(before: Session?, after: Session?) -> Bool {
  earlier = before else return true
  after is some(later) and has_played_on(earlier.score.timeline, earlier.playhead, later.playhead)
}

// A change for this bar gives the notice to this peer, and to each neighbor that's playing with it.
spec fn Node.is_far_enough(self, known: Score, bar: Bar, now: Micros) -> Bool {
  playing = @session else return false
  playing.is_far_enough(known, bar, @notice(now), []) and every _, link in @links {
    if link.status_in(playing.id, now) is some(theirs) {
      gives_notice(known.timeline, bar, theirs.place(), playing.elapsed(), @notice(now))
    }
  }
}

// A planned change is at the bar that was `named`, with notice. A plain one is at the first bar
// that gives notice and isn't before a plain winner, so nothing that's planned holds it up.
spec fn Node.is_right_bar(self, known: Score, named: Bar?, chosen: Bar, now: Micros) -> Bool {
  if named is some(bar) { return chosen == bar and @is_far_enough(known, bar, now) }
  every bar: Bar {
    (@is_far_enough(known, bar, now) and known.has_no_plain_after(bar)) == (chosen <= bar)
  }
}

// The refusals that the change itself may be given, by a peer that's playing and in touch.
spec fn Node.may_refuse(
  self,
  known: Score,
  setting: Setting,
  named: Bar?,
  now: Micros,
  reply: Reply,
) -> Bool {
  if not @is_far_enough(known, max_bar, now) { return reply == :refused(:full) }
  chosen = named
    else return reply == :refused(:full) and known.is_full()
      or reply == :refused(:no_change) and setting.is_cancellation()

  if not @is_far_enough(known, chosen, now) {
    return reply is :too_soon(earliest)
      and every bar: Bar { @is_far_enough(known, bar, now) == (earliest <= bar) }
  }

  if setting.is_cancellation() and not known.has_change_at(setting.slot_at(chosen)) {
    return reply == :refused(:no_change)
  }

  reply == :refused(:full) and known.is_full_at(setting.slot_at(chosen))
}

// What has to be true once a sequencer has proposed a change to a peer that had the score `before`.
// Either nothing stands in the way and the change is made, or it's rightly refused and nothing is.
spec fn Node.has_proposed(
  self,
  before: Score?,
  setting: Setting,
  named: Bar?,
  now: Micros,
  reply: Reply,
  sent: [Outgoing],
) -> Bool {
  if reply is :accepted(bar) {
    @obstacle(now) is none
      and before is some(known)
      and @is_right_bar(known, named, bar, now)
      and @has_made_change(known, setting, named, bar, now, sent)
  } else {
    @is_right_refusal(before, setting, named, now, reply)
      and identical(@session?.score, before)
      and sent.is_empty()
  }
}

// The refusal that a peer has to give, whatever the change is.
spec fn Node.obstacle(self, now: Micros) -> Refusal? {
  if any _, link in @links { link.is_stale(now) } {
    :listening
  } else if @session is none {
    :not_started
  } else if @session is some(playing) and playing.company.is_cut_off(now) {
    :cut_off
  } else if @must_listen(now) {
    :listening
  } else {
    none
  }
}

// A peer that has come back has to listen until its time is up, and then for as long as it has
// company, until a pong has ended that.
spec fn Node.must_listen(self, now: Micros) -> Bool {
  @comeback.listens_until is some(time)
    and (now < time or @session is some(playing) and playing.company.standing(now) is :together)
}

// An obstacle comes first. With none, a peer that has come back may still be listening, and any
// other refusal has to be about the change.
spec fn Node.is_right_refusal(
  self,
  before: Score?,
  setting: Setting,
  named: Bar?,
  now: Micros,
  reply: Reply,
) -> Bool {
  if @obstacle(now) is some(reason) {
    reply == :refused(reason)
  } else if reply == :refused(:listening) {
    @comeback.listens_until is not none
  } else {
    before is some(known) and @may_refuse(known, setting, named, now, reply)
  }
}

// The change is the one thing that this peer has heard since it had the score `known`. It's the
// winner at its bar, and is sent on each link that's up. A cancellation had something to cancel.
spec fn Node.has_made_change(
  self,
  known: Score,
  setting: Setting,
  named: Bar?,
  bar: Bar,
  now: Micros,
  sent: [Outgoing],
) -> Bool {
  @session is some(playing)
    and playing.score.ballot.winners.get(setting.slot_at(bar)) is some(winner)
    and winner.setting == setting
    and winner.is_planned == (named is not none)
    and playing.score.ballot.heard == known.ballot.heard + [winner]
    and (if setting.is_cancellation() { known.has_change_at(setting.slot_at(bar)) })
    and (if known.ballot.winners.get(winner.slot()) is some(replaced) { winner.beats(replaced) })
    and every address, link in @links {
      if link.is_up(now) { tells(sent, address, playing.id, winner) }
    }
}

// A playing peer always answers `plan`, from the bar that was asked for or else the next.
spec fn Node.has_listed(self, first: Bar?, reply: Reply) -> Bool {
  playing = @session else return reply == :refused(:not_started)
  :changes(listing) = reply else return false
  bar = first else return listing.shows(playing.score.changes, playing.playhead.position.bar + 1)
  listing.shows(playing.score.changes, bar)
}

// One of these packets takes the proposal to that neighbor.
spec fn tells(
  sent: [Outgoing],
  neighbor: net.Peer,
  session: SessionId,
  proposal: Proposal,
) -> Bool {
  any outgoing in sent {
    outgoing.to == neighbor
      and outgoing.packet.message is :changes(changes)
      and changes.session == session
      and changes.proposals.has(proposal)
  }
}

// A playing peer is in the same session, and if it had slept since its last answer, it still has.
// One that has just started has no company.
spec fn has_had_no_answer(before: Session?, after: Session?) -> Bool {
  earlier = before else return after?.company.answered is none and after?.company.woke is none
  after is some(later)
    and later.id == earlier.id
    and later.company.answered == earlier.company.answered
    and (earlier.company.woke is none or later.company.woke is not none)
}

// A pong from a peer's own session, old or new, makes it together, unless it answers a ping from
// before a sleep or a freeze. No other pong changes its standing.
spec fn has_kept_company(before: Session?, after: Session?, pong: Pong, now: Micros) -> Bool {
  later = after else return true
  if before is some(earlier)
      and earlier.id == later.id
      and (pong.status?.session != later.id or pong.ping.sent < later.company.resumed) {
    later.company.answered == earlier.company.answered
      and later.company.woke == earlier.company.woke
  } else {
    later.company.answered == now and later.company.woke is none
  }
}

// Hearing a pong may change this peer's bearing, from `before`, in only these ways.
spec fn has_kept_time(
  playing: Session,
  before: Bearing,
  pong: Pong,
  estimate: Estimate,
  now: Micros,
) -> Bool {
  after = playing.bearing
  status = pong.status else return after == before
  sample = estimate.settled() else return after == before
  theirs = status.origin(pong.clock, sample) else return after == before
  if status.session != playing.id { return after == before }

  error = sample.error_at(now)
  far = 2 * error + 50 * millisecond
  gap = (theirs - before.origin).abs()
  lead = status.elapsed - (playing.playhead.time - before.origin)

  // If one of the two is less sure, and its extra doubt could explain the gap, it alone moves.
  extra = before.doubt - status.doubt
  if extra > error + 10 * millisecond and gap <= extra + far {
    return is_bearing_from(after, pong, estimate, now)
  }

  if -extra > error + 10 * millisecond and lead <= -extra + 10 * millisecond {
    return after == before
  }

  // Whatever the estimate says, a neighbor whose answer fits being in step can hardly move it.
  moved = (after.origin - before.origin).abs()
  may_be_in_step = pong.ping.sent <= before.origin + status.elapsed <= playing.playhead.time
  if may_be_in_step and moved > 2500 { return false }

  if after.doubt != before.doubt { return false }
  if gap <= far {
    // It goes up to a quarter of the way, and doesn't stand still unless the gap is tiny.
    min(before.origin, theirs) <= after.origin <= max(before.origin, theirs)
      and min(gap, 10 * millisecond) / (4 * max_links) <= moved <= gap / 4
  } else {
    after.origin
      == if theirs < before.origin and lead > 50 * millisecond { theirs } else { before.origin }
  }
}

// This has the origin of the pong's sender by the estimate, and the doubt of both.
spec fn is_bearing_from(bearing: Bearing, pong: Pong, estimate: Estimate, now: Micros) -> Bool {
  status = pong.status else return false
  sample = estimate.settled() else return false
  status.origin(pong.clock, sample) == bearing.origin
    and bearing.doubt == min(status.doubt + sample.error_at(now), 1 << 54)
}

// This is the session of the pong's sender, with its digest and its bearing.
spec fn is_taken_from(playing: Session, pong: Pong, estimate: Estimate, now: Micros) -> Bool {
  status = pong.status else return false
  playing.id == status.session
    and playing.score.digest() == status.digest
    and is_bearing_from(playing.bearing, pong, estimate, now)
}

// What a pong may do to the session that a peer was in `before`.
spec fn has_followed(
  before: Session?,
  after: Session?,
  pong: Pong,
  estimate: Estimate,
  now: Micros,
) -> Bool {
  later = after else return before is none
  earlier = before
    else return is_taken_from(later, pong, estimate, now)
      and later.playhead.time == now
      and later.report().lag == 0
  if later.id == earlier.id {
    has_kept_time(later, earlier.bearing, pong, estimate, now)
  } else {
    is_taken_from(later, pong, estimate, now)
  }
}

// What a peer has to do about the session that a pong offers.
type Duty =
  | stay          // It doesn't join.
  | fetch         // It's on its way in.
  | wait          // It's a newcomer, and is timing its wait for a doubtful neighbor.
  | wait_or_join  // It's a newcomer, and may do either.
  | join

// The first row that fits applies. The terms below define the columns.
table duty(is_best: Bool, is_ready: Bool, must_wait: Bool, may_wait: Bool) -> Duty {
  false | _     | _    | _    => :stay
  _     | false | _    | _    => :fetch
  _     | _     | true | _    => :wait
  _     | _     | _    | true => :wait_or_join
  _     | _     | _    | _    => :join
}

// A peer does its duty by the session of a pong's sender, and joins no other.
spec fn has_fallen_in(
  before: Node,
  after: Node,
  pong: Pong,
  estimate: Estimate,
  now: Micros,
) -> Bool {
  has_stayed = after.session?.id == before.session?.id
  offer = pong.status else return has_stayed
  asked = pong.ping.sent
  origin = offered_origin(offer, pong.clock, estimate)
  since = doubted_since(before, offer, now)
  has_waited = now - since >= wait_of_a_newcomer
  is_newcomer = before.session is none

  is_joining = after.joining?.id == offer.session
  has_joined = if origin is some(began) and 0 <= now - began <= max_age {
    after.session?.id == offer.session
  }

  match duty(
    is_best: is_best_offer(before, after.links, offer, asked, now),
    is_ready: origin is not none and has_fetched(before, offer),
    must_wait: is_newcomer and must_wait(after.links, offer, has_waited, now),
    may_wait: is_newcomer and may_wait(after.links, offer, has_waited, asked, now),
  ) {
    :stay => has_stayed
    :fetch => is_joining
    :wait => after.session is none and after.joining?.doubted_since == since
    :wait_or_join => after.session is none and is_joining or has_joined
    :join => has_joined
  }
}

// The session outranks the peer's own as that stood when it `asked`, and no other on offer is
// better.
spec fn is_best_offer(peer: Node, links: Links, offer: Status, asked: Micros, now: Micros) -> Bool {
  (if peer.session is some(playing) { offer.rank().outranks(playing.rank(asked)) })
    and every _, link in links {
      if link.is_up(now) and link.status is some(rival) and rival.session != peer.session?.id {
        not rival.rank().outranks(offer.rank())
      }
    }
}

// When the session's bar 1 began, once the neighbor's clock has been measured.
spec fn offered_origin(offer: Status, clock: Micros, estimate: Estimate) -> Origin? {
  if estimate.settled() is some(sample) { offer.origin(clock, sample) } else { none }
}

// The peer has the neighbor's digest. One that hasn't set out has that of no changes.
spec fn has_fetched(peer: Node, offer: Status) -> Bool {
  if peer.joining is some(joining) and joining.id == offer.session {
    offer.digest == joining.ballot.digest
  } else {
    offer.digest == 0
  }
}

// When a newcomer's wait for this session began, which is now unless it was already waiting.
spec fn doubted_since(peer: Node, offer: Status, now: Micros) -> Micros {
  if peer.joining?.id == offer.session { peer.joining?.doubted_since else now } else { now }
}

spec fn has_wakers_time(neighbor: Status) -> Bool { neighbor.doubt >= doubt_of_a_waker }

spec fn is_still_looking(neighbor: Status) -> Bool { (neighbor.listens_for else 0) > 0 }

// A newcomer has to wait out its time for a neighbor that's still looking for the band, or that
// slept and hasn't been put right. It never takes a waker's time while it can hear a player whose
// time isn't one.
spec fn must_wait(links: Links, offer: Status, has_waited: Bool, now: Micros) -> Bool {
  not has_waited and (is_still_looking(offer) or offer.has_slept and has_wakers_time(offer))
    or has_wakers_time(offer) and any _, link in links {
      link.status_in(offer.session, now) is some(other) and not has_wakers_time(other)
    }
}

// It may wait for any doubtful neighbor until its time is up, and then while a link knows better.
spec fn may_wait(
  links: Links,
  offer: Status,
  has_waited: Bool,
  asked: Micros,
  now: Micros,
) -> Bool {
  (has_wakers_time(offer) or is_still_looking(offer))
    and (not has_waited or any _, link in links { link.knows_better_than(offer, asked, now) })
}

// The pong is from this peer's session, which hadn't answered for over three seconds, and isn't
// from before a sleep or a freeze.
spec fn is_answered_after_absence(playing: Session, pong: Pong, now: Micros) -> Bool {
  pong.status?.session == playing.id
    and pong.ping.sent >= playing.company.resumed
    and playing.company.answered is some(latest)
    and now - latest > 3 * second
}

// A peer that was together a moment ago, and wasn't listening, still isn't, whatever it's told.
spec fn has_listened_only_if_away(before: Node, after: Node, now: Micros) -> Bool {
  earlier = before.session else return true
  later = after.session else return false
  later.id != earlier.id
    or before.comeback.listens_until is not none
    or earlier.company.standing(now) is not :together
    or now - earlier.playhead.time >= second
    or after.comeback.listens_until is none
}

// The peer hasn't joined or left a session, or changed its mind about when bar 1 began.
spec fn has_held_course(before: Session?, after: Session?) -> Bool {
  before?.id == after?.id and before?.bearing.origin == after?.bearing.origin
}

// While a peer stays in a session, it forgets no proposal that it has heard there.
spec fn has_forgotten_nothing(before: Session?, after: Session?) -> Bool {
  earlier = before else return true
  later = after else return false
  later.id != earlier.id or earlier.score.ballot.heard.is_prefix_of(later.score.ballot.heard)
}

// A peer hears just the changes that are for its own session, and passes on each new winner.
spec fn Node.has_passed_on(
  self,
  before: Score,
  changes: Changes,
  sender: net.Peer,
  now: Micros,
  sent: [Outgoing],
) -> Bool {
  playing = @session else return false
  if changes.session != playing.id { return identical(playing.score, before) }

  playing.score.ballot.heard == before.ballot.heard + changes.proposals
    and every slot, winner in playing.score.ballot.winners {
      every address, link in @links {
        if before.ballot.winners.get(slot) != winner and link.is_up(now) and address != sender {
          tells(sent, address, playing.id, winner)
        }
      }
    }
}

// A neighbor is sent changes again, with the latest plain one among them, if it's waiting, or
// should give way, or is in this session with another digest.
spec fn has_begun_repair(
  session: Session?,
  neighbor: net.Peer,
  theirs: Status?,
  sent: [Outgoing],
) -> Bool {
  playing = session else return true
  latest = playing.score.changes.last_where(change => change.is_plain()) else return true
  status = theirs else return tells(sent, neighbor, playing.id, latest)
  may_lack_some = playing.status().rank().outranks(status.rank())
    or status.session == playing.id and status.digest != playing.score.digest()
  not may_lack_some or tells(sent, neighbor, playing.id, latest)
}

// A neighbor in this session with another digest is sent each change that's due within the notice,
// allowing for its latency.
spec fn Node.has_resent_what_is_due(
  self,
  neighbor: net.Peer,
  theirs: Status?,
  now: Micros,
  sent: [Outgoing],
) -> Bool {
  playing = @session else return true
  status = theirs else return true
  if status.session != playing.id or status.digest == playing.score.digest() { return true }
  horizon = @notice(now) + status.latency_ms * millisecond
  every change in playing.score.changes {
    if 0 < playing.score.timeline.start_of(change.bar) - playing.elapsed() <= horizon {
      tells(sent, neighbor, playing.id, change)
    }
  }
}

// The packet is another peer's, which is linked to this one or has room to be.
spec fn Node.admits(self, sender: net.Peer, packet: Packet) -> Bool {
  packet.from != @id and (@links.has(sender) or @links.size < max_links)
}
