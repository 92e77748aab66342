// The terms that Node's claims are written in. None of this runs.
part of node

spec fn has_not_gone_back(before: Session?, after: Session?) -> Bool {
  earlier = before else return true
  after is some(later) and is_at_or_after(later.playhead.position, earlier.playhead.position)
}

spec fn has_not_jumped(before: Session?, after: Session?) -> Bool {
  earlier = before else return true
  after is some(later) and has_played_on(earlier.score.timeline, earlier.playhead, later.playhead)
}

// A change for this bar gives the notice to this peer, and to each neighbor that's playing with it.
spec fn Node.is_far_enough(self, known: Score, bar: Bar, now: Micros) -> Bool {
  playing = @session else return false
  playing.is_far_enough(known, bar, @notice(now), []) and every _, link in @links {
    if link.status_in(playing.id, now) is some(theirs) {
      gives_notice(known.timeline, bar, theirs.place(), playing.elapsed(), @notice(now))
    }
  }
}

// A planned change is at the bar that was `named`, with notice. A plain one is at the first bar
// that gives notice and isn't before a plain winner, so nothing that's planned holds it up.
spec fn Node.is_right_bar(self, known: Score, named: Bar?, chosen: Bar, now: Micros) -> Bool {
  if named is some(bar) { return chosen == bar and @is_far_enough(known, bar, now) }
  every bar: Bar {
    (@is_far_enough(known, bar, now) and known.has_no_plain_after(bar)) == (chosen <= bar)
  }
}

// The refusals that a peer may give while it's playing and in touch.
spec fn Node.may_refuse(
  self,
  known: Score,
  setting: Setting,
  named: Bar?,
  now: Micros,
  reply: Reply,
) -> Bool {
  if not @is_far_enough(known, max_bar, now) { return reply == :refused(:full) }
  chosen = named
    else return reply == :refused(:full) and known.is_full()
      or reply == :refused(:no_change) and setting.is_cancellation()

  if not @is_far_enough(known, chosen, now) {
    return reply is :too_soon(earliest)
      and every bar: Bar { @is_far_enough(known, bar, now) == (earliest <= bar) }
  }

  if setting.is_cancellation() and not known.has_change_at(setting.slot_at(chosen)) {
    return reply == :refused(:no_change)
  }

  reply == :refused(:full) and known.is_full_at(setting.slot_at(chosen))
}

// What has to be true once a sequencer has proposed a change to a peer that had the score `before`.
spec fn Node.has_proposed(
  self,
  before: Score?,
  setting: Setting,
  named: Bar?,
  now: Micros,
  reply: Reply,
  sent: [Outgoing],
) -> Bool {
  if any _, link in @links { link.is_stale(now) } {
    return reply == :refused(:listening) and identical(@session?.score, before)
  }

  known = before else return reply == :refused(:not_started)
  playing = @session else return false
  if playing.company.is_cut_off(now) {
    return reply == :refused(:cut_off) and identical(playing.score, known) and sent.is_empty()
  }

  // Only a peer that has come back is listening. It is until its time is up, and then for as long
  // as it has company, until an answer has ended that.
  until = @comeback.listens_until
  if reply == :refused(:listening) {
    return until is not none and identical(playing.score, known) and sent.is_empty()
  }

  if until is some(time) and (now < time or playing.company.standing(now) is :together) {
    return false
  }

  :accepted(bar) = reply
    else return @may_refuse(known, setting, named, now, reply)
      and identical(playing.score, known)
      and sent.is_empty()

  winner = playing.score.ballot.winners.get(setting.slot_at(bar)) else return false
  winner.setting == setting
    and winner.is_planned == (named is not none)
    and playing.score.ballot.heard == known.ballot.heard + [winner]
    and (not setting.is_cancellation() or known.has_change_at(setting.slot_at(bar)))
    and (if known.ballot.winners.get(winner.slot()) is some(replaced) { winner.beats(replaced) })
    and @is_right_bar(known, named, bar, now)
    and every address, link in @links {
      if link.is_up(now) { tells(sent, address, playing.id, winner) }
    }
}

// A playing peer always answers `plan`, from the bar that was asked for or else the next.
spec fn Node.has_listed(self, first: Bar?, reply: Reply) -> Bool {
  playing = @session else return reply == :refused(:not_started)
  :changes(listing) = reply else return false
  bar = first else return listing.shows(playing.score.changes, playing.playhead.position.bar + 1)
  listing.shows(playing.score.changes, bar)
}

// One of these packets takes the proposal to that neighbor.
spec fn tells(
  sent: [Outgoing],
  neighbor: net.Peer,
  session: SessionId,
  proposal: Proposal,
) -> Bool {
  any outgoing in sent {
    outgoing.to == neighbor
      and outgoing.packet.message is :changes(changes)
      and changes.session == session
      and changes.proposals.has(proposal)
  }
}

// A playing peer is in the same session, and if it had slept since its last answer, it still has.
// One that has just started has no company.
spec fn has_had_no_answer(before: Session?, after: Session?) -> Bool {
  earlier = before else return after?.company.answered is none and after?.company.woke is none
  after is some(later)
    and later.id == earlier.id
    and later.company.answered == earlier.company.answered
    and (earlier.company.woke is none or later.company.woke is not none)
}

// A pong from a peer's own session, old or new, makes it together, unless it answers a ping from
// before a sleep or a freeze. No other pong changes its standing.
spec fn has_kept_company(before: Session?, after: Session?, pong: Pong, now: Micros) -> Bool {
  later = after else return true
  if before is some(earlier)
      and earlier.id == later.id
      and (pong.status?.session != later.id or pong.ping.sent < later.company.resumed) {
    later.company.answered == earlier.company.answered
      and later.company.woke == earlier.company.woke
  } else {
    later.company.answered == now and later.company.woke is none
  }
}

// Hearing a pong may change this peer's bearing, from `before`, in only these ways.
spec fn has_kept_time(
  playing: Session,
  before: Bearing,
  pong: Pong,
  estimate: Estimate,
  now: Micros,
) -> Bool {
  after = playing.bearing
  status = pong.status else return after == before
  sample = estimate.settled() else return after == before
  theirs = status.origin(pong.clock, sample) else return after == before
  if status.session != playing.id { return after == before }

  error = sample.error_at(now)
  far = 2 * error + 50 * millisecond
  gap = (theirs - before.origin).abs()
  lead = status.elapsed - (playing.playhead.time - before.origin)

  // If one of the two is less sure, and its extra doubt could explain the gap, it alone moves.
  extra = before.doubt - status.doubt
  if extra > error + 10 * millisecond and gap <= extra + far {
    return is_bearing_from(after, pong, estimate, now)
  }

  if -extra > error + 10 * millisecond and lead <= -extra + 10 * millisecond {
    return after == before
  }

  // Whatever the estimate says, a neighbor whose answer fits being in step can hardly move it.
  moved = (after.origin - before.origin).abs()
  may_be_in_step = pong.ping.sent <= before.origin + status.elapsed <= playing.playhead.time
  if may_be_in_step and moved > 2500 { return false }

  if after.doubt != before.doubt { return false }
  if gap <= far {
    // It goes up to a quarter of the way, and doesn't stand still unless the gap is tiny.
    min(before.origin, theirs) <= after.origin <= max(before.origin, theirs)
      and min(gap, 10 * millisecond) / (4 * max_links) <= moved <= gap / 4
  } else {
    after.origin
      == if theirs < before.origin and lead > 50 * millisecond { theirs } else { before.origin }
  }
}

// This has the origin of the pong's sender by the estimate, and the doubt of both.
spec fn is_bearing_from(bearing: Bearing, pong: Pong, estimate: Estimate, now: Micros) -> Bool {
  status = pong.status else return false
  sample = estimate.settled() else return false
  status.origin(pong.clock, sample) == bearing.origin
    and bearing.doubt == min(status.doubt + sample.error_at(now), 1 << 54)
}

// This is the session of the pong's sender, with its digest and its bearing.
spec fn is_taken_from(playing: Session, pong: Pong, estimate: Estimate, now: Micros) -> Bool {
  status = pong.status else return false
  playing.id == status.session
    and playing.score.digest() == status.digest
    and is_bearing_from(playing.bearing, pong, estimate, now)
}

// What a pong may do to the session that a peer was in `before`.
spec fn has_followed(
  before: Session?,
  after: Session?,
  pong: Pong,
  estimate: Estimate,
  now: Micros,
) -> Bool {
  later = after else return before is none
  earlier = before
    else return is_taken_from(later, pong, estimate, now)
      and later.playhead.time == now
      and later.report().lag == 0
  if later.id == earlier.id {
    has_kept_time(later, earlier.bearing, pong, estimate, now)
  } else {
    is_taken_from(later, pong, estimate, now)
  }
}

// A peer sets out to join a session that outranks its own and any other on offer, and does join
// once it has the sender's clock and digest, unless it's a newcomer that has a reason to wait. It
// joins no other.
spec fn has_fallen_in(
  before: Node,
  after: Node,
  pong: Pong,
  estimate: Estimate,
  now: Micros,
) -> Bool {
  status = pong.status else return after.session?.id == before.session?.id
  offer = status.session
  beats_own = if before.session is some(playing) {
    status.rank().outranks(playing.rank(pong.ping.sent))
  }

  beats_others = every _, link in after.links {
    if link.is_up(now) and link.status is some(rival) and rival.session != before.session?.id {
      not rival.rank().outranks(status.rank())
    }
  }

  if not (beats_own and beats_others) { return after.session?.id == before.session?.id }

  sample = estimate.settled() else return after.joining?.id == offer
  origin = status.origin(pong.clock, sample) else return after.joining?.id == offer
  digest = if before.joining is some(joining) and joining.id == offer {
    joining.ballot.digest
  } else {
    0
  }

  if digest != status.digest { return after.joining?.id == offer }
  if before.session is none and (status.doubt >= 10 * second or (status.listens_for else 0) > 0) {
    since =
      (if before.joining?.id == offer { before.joining?.doubted_since } else { none }) else now
    has_waited = now - since >= 10 * second
    if must_wait(after, status, has_waited, now) {
      return after.session is none and after.joining?.doubted_since == since
    }

    may_wait = not has_waited
      or any _, link in after.links { link.knows_better_than(status, pong.ping.sent, now) }
    if may_wait and after.session is none and after.joining?.id == offer { return true }
  }

  if 0 <= now - origin <= max_age { after.session?.id == offer } else { true }
}

// A newcomer gives a neighbor who slept, or asks it to wait, ten seconds to find the band. It never
// takes a waker's time while it can hear a player whose time isn't one.
spec fn must_wait(newcomer: Node, offer: Status, has_waited: Bool, now: Micros) -> Bool {
  not has_waited and (offer.has_slept or (offer.listens_for else 0) > 0)
    or offer.doubt >= 10 * second and any _, link in newcomer.links {
      link.status_in(offer.session, now) is some(other) and other.doubt < 10 * second
    }
}

// The pong is from this peer's session, which hadn't answered for over three seconds, and isn't
// from before a sleep or a freeze.
spec fn is_answered_after_absence(playing: Session, pong: Pong, now: Micros) -> Bool {
  pong.status?.session == playing.id
    and pong.ping.sent >= playing.company.resumed
    and playing.company.answered is some(latest)
    and now - latest > 3 * second
}

// A peer that was together a moment ago, and wasn't listening, still isn't, whatever it's told.
spec fn has_listened_only_if_away(before: Node, after: Node, now: Micros) -> Bool {
  earlier = before.session else return true
  later = after.session else return false
  later.id != earlier.id
    or before.comeback.listens_until is not none
    or earlier.company.standing(now) is not :together
    or now - earlier.playhead.time >= second
    or after.comeback.listens_until is none
}

// The peer hasn't joined or left a session, or changed its mind about when bar 1 began.
spec fn has_held_course(before: Session?, after: Session?) -> Bool {
  before?.id == after?.id and before?.bearing.origin == after?.bearing.origin
}

// While a peer stays in a session, it forgets no proposal that it has heard there.
spec fn has_forgotten_nothing(before: Session?, after: Session?) -> Bool {
  earlier = before else return true
  later = after else return false
  later.id != earlier.id or earlier.score.ballot.heard.is_prefix_of(later.score.ballot.heard)
}

// A peer hears just the changes that are for its own session, and passes on each new winner.
spec fn Node.has_passed_on(
  self,
  before: Score,
  changes: Changes,
  sender: net.Peer,
  now: Micros,
  sent: [Outgoing],
) -> Bool {
  playing = @session else return false
  if changes.session != playing.id { return identical(playing.score, before) }

  playing.score.ballot.heard == before.ballot.heard + changes.proposals
    and every slot, winner in playing.score.ballot.winners {
      every address, link in @links {
        if before.ballot.winners.get(slot) != winner and link.is_up(now) and address != sender {
          tells(sent, address, playing.id, winner)
        }
      }
    }
}

// A neighbor is sent changes again, with the latest plain one among them, if it's waiting, or
// should give way, or is in this session with another digest.
spec fn has_begun_repair(
  session: Session?,
  neighbor: net.Peer,
  theirs: Status?,
  sent: [Outgoing],
) -> Bool {
  playing = session else return true
  latest = playing.score.changes.last_where(change => change.is_plain()) else return true
  status = theirs else return tells(sent, neighbor, playing.id, latest)
  may_lack_some = playing.status().rank().outranks(status.rank())
    or status.session == playing.id and status.digest != playing.score.digest()
  not may_lack_some or tells(sent, neighbor, playing.id, latest)
}

// A neighbor in this session with another digest is sent each change that's due within the notice,
// allowing for its latency.
spec fn Node.has_resent_what_is_due(
  self,
  neighbor: net.Peer,
  theirs: Status?,
  now: Micros,
  sent: [Outgoing],
) -> Bool {
  playing = @session else return true
  status = theirs else return true
  if status.session != playing.id or status.digest == playing.score.digest() { return true }
  horizon = @notice(now) + status.latency_ms * millisecond
  every change in playing.score.changes {
    if 0 < playing.score.timeline.start_of(change.bar) - playing.elapsed() <= horizon {
      tells(sent, neighbor, playing.id, change)
    }
  }
}

// The packet is another peer's, which is linked to this one or has room to be.
spec fn Node.admits(self, sender: net.Peer, packet: Packet) -> Bool {
  packet.from != @id and (@links.has(sender) or @links.size < max_links)
}
