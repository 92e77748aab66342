// A whole peer, apart from its sockets and its clock.
part node_rules

import net
import ./ballot { Ballot, PeerId, Proposal, Setting }
import ./clock { Bearing, Estimate, Micros, Origin, Reading, millisecond, second }
import ./comeback { Comeback, has_stale_link }
import ./control { Command, Reply }
import ./link { Link }
import ./listing { Listing }
import ./music { Bar, is_at_or_after, max_bar }
import ./playhead { has_played_on }
import ./repair { Receiver, pressing_changes }
import ./score { Score, max_changes }
import ./session { LatencyMs, Session, SessionId, Status, gives_notice, max_age }
import ./wire { Changes, Message, Packet, Ping, Pong }

// Each change is proposed at least this long before its barline.
const min_notice = second
const max_links = 64

// A peer that's new or has woken gives the others this long to find it, before it may start a
// session of its own.
const listening_time = 2 * second

// A newcomer waits this long for someone who knows better than a neighbor that slept.
const longest_doubt = 10 * second

pub data Outgoing { to: net.Peer, packet: Packet }

// A session whose changes this peer is fetching. It joins once it has them all, if it should still
// give way then.
type Joining {
  id: SessionId,
  ballot: Ballot,
  doubted_since: Micros? = none,  // since when only doubtful neighbors have offered it
}
  claim @ballot.limit == max_changes

pub type Node {
  id: PeerId,
  awake_since: Micros,
  last_reading: Reading? = none,
  latency_ms: LatencyMs = 0,
  links: Map<net.Peer, Link> = Map(),
  session: Session? = none,
  joining: Joining? = none,
  comeback: Comeback = Comeback.new(),
}
  claim @links.size <= max_links
  claim if @joining is some(joining) { @session?.id != joining.id }
  claim if @session is some(playing) { playing.latency_ms == @latency_ms }
  claim if @session is none { @comeback.listens_until is none }
  // Only its own sequencer changes its latency.
  claim every method except [obey, set_latency] { @latency_ms == old @latency_ms }
  // While a peer stays in a session, it forgets none of its changes.
  claim every method { has_forgotten_nothing(old @session, @session) }
  // Only a pong takes it to another, or counts as company.
  claim every method except [receive, follow, join] { has_had_no_answer(old @session, @session) }
  // Nor does anything else end its listening, once it has come back.
  claim every method except [receive, follow] {
    old @comeback.listens_until is none or @comeback.listens_until is not none
  }

  // Once a peer has a position it always has one, and nothing moves it backward.
  claim every method { has_not_gone_back(old @session, @session) }
  // Nor does it ever jump, even as the peer moves to another session.
  claim every method { has_not_jumped(old @session, @session) }
  // Only the passing of time moves it.
  claim every method except [play_until, obey, receive] {
    if old @session is some(before) { @session?.playhead == before.playhead }
  }

pub fn Node.new(id: PeerId, now: Micros) -> Node { Node { id, awake_since: now } }

fn Node.play_until(edit self, now: Micros) {
  claim identical(self, Node { ..old self, session: @session, comeback: @comeback })
  claim (@session is none) == (old @session is none)
  claim if old @session is some(before) and @session is some(after) {
    after.playhead.time == max(now, before.playhead.time)
      and after.id == before.id
      and identical(after.score, before.score)
      and after.bearing == before.bearing
  }

  claim if old @session is some(before) and now - before.playhead.time >= second {
    @comeback.listens_until is not none
  }

  edit playing = @session else return
  @comeback.note_running(playing.company, playing.playhead.time, now)
  playing.play_until(now)
}

// Returns the reply for the sequencer, and anything that the neighbors have to be told.
pub fn Node.obey(
  edit self,
  command: Command,
  now: Micros,
  date: Moment,
) -> (Reply, List<Outgoing>) {
  claim if old @session is some(before) {
    @session?.playhead.time == max(now, before.playhead.time)
  }

  claim if command is :propose(setting, named) {
    @has_proposed(old @session?.score, setting, named, now, result.0, result.1)
  }

  claim old @session is none or has_held_course(old @session, @session)
  claim if command is :locate and @session is some(playing) {
    result.0 is :position(report, _)
      and report.position == playing.playhead.position
      and report.next == playing.report().next
      and report.lag == playing.report().lag
  }

  // A founder's timeline begins now, whatever its latency, and it's in step at once.
  claim if old @session is none and @session is some(playing) {
    playing.bearing.origin == now and playing.playhead.time == now and playing.report().lag == 0
  }

  claim @latency_ms == if command is :latency(some(new)) { new } else { old @latency_ms }
  claim if command is :latency(_) {
    result.0 == :latency(@latency_ms)
      and result.1.is_empty()
      and identical(@session?.score, old @session?.score)
  }

  claim if command is :list(first) {
    @has_listed(first, result.0) and identical(@session?.score, old @session?.score)
  }

  @watch_for_sleep(Reading { steady: now, date })
  @play_until(now)
  match command {
    :locate => (@locate(now), [])
    :start(opening) => (@start(SessionId { started: date, founder: @id, opening }, now), [])
    :propose(setting, named) => @propose(setting, named, now)
    :list(first) => (@list(first), [])
    :latency(new) => {
      if new is some(latency_ms) { @set_latency(latency_ms) }
      (:latency(@latency_ms), [])
    }
  }
}

fn Node.set_latency(edit self, latency_ms: LatencyMs) {
  @latency_ms = latency_ms
  if edit @session is some(playing) { playing.set_latency(latency_ms) }
}

fn Node.watch_for_sleep(edit self, reading: Reading) {
  claim has_held_course(old @session, @session)
  claim identical(@session?.score, old @session?.score)
  claim @session?.playhead == old @session?.playhead
  claim if old @last_reading is some(earlier) and reading.shows_sleep_since(earlier) {
    every _, link in @links { link.is_stale(reading.steady) == link.is_up(reading.steady) }
  } else {
    identical(@links, old @links)
      and identical(@session, old @session)
      and @comeback == old @comeback
  }

  claim if old @last_reading is some(earlier)
      and reading.shows_sleep_since(earlier)
      and @session is some(playing) {
    playing.company.woke == reading.steady
      and playing.company.resumed == reading.steady
      and @comeback.listens_until is not none
  }

  if @last_reading is some(earlier) and reading.shows_sleep_since(earlier) {
    @awake_since = reading.steady
    for _, edit link in @links { link.note_sleep(reading.steady) }

    if edit @session is some(playing) {
      playing.note_sleep(reading.steady)
      @comeback.note_sleep(playing.company, reading.steady)
    }
  }

  @last_reading = reading
}

fn Node.status(self) -> Status? {
  claim (result is none) == (@session is none)
  claim if result is some(status) {
    Status { ..status, listens_for: none } == @session?.status()
      and (status.listens_for is none) == (@comeback.listens_until is none)
  }

  playing = try @session
  Status { ..playing.status(), listens_for: @comeback.listens_for(playing.playhead.time) }
}

fn Node.locate(self, now: Micros) -> Reply {
  peers = @links.count((_, link) => link.is_up(now))
  playing = @session else return :waiting(peers)
  :position(playing.report(), peers)
}

fn Node.list(self, first: Bar?) -> Reply {
  claim @has_listed(first, result)

  playing = @session else return :refused(:not_started)
  next_bar: Int = playing.playhead.position.bar + 1
  :changes(Listing.new(playing.score.changes, first else next_bar))
}

// Others may be playing, who haven't yet had the time to say so.
fn Node.is_listening(self, now: Micros) -> Bool {
  now - @awake_since < listening_time
    or has_stale_link(@links, now)
    or @links.any((_, link) => link.is_opening(now))
}

fn Node.start(edit self, id: SessionId, now: Micros) -> Reply {
  if @session is not none or @joining is not none { return :refused(:already_started) }
  if @is_listening(now) { return :refused(:listening) }
  @session = Session.start(id, now, @latency_ms)
  :accepted(1)
}

// How far ahead a change has to be for every neighbor to hear of it, even if a few tries are lost.
fn Node.notice(self, now: Micros) -> Micros {
  claim result >= second
  claim every _, link in @links {
    if link.is_up(now) { result >= second + 2 * link.round_trip }
  }

  // Only a link that counts in `peers` adds to it.
  claim result == second
    or any _, link in @links { link.is_up(now) and result == second + 2 * link.round_trip }

  var notice: Micros = min_notice
  for _, link in @links {
    if link.is_up(now) { notice = max(notice, min_notice + 2 * link.round_trip) }
  }

  notice
}

fn Node.propose(edit self, setting: Setting, named: Bar?, now: Micros) -> (Reply, List<Outgoing>) {
  claim @has_proposed(old @session?.score, setting, named, now, result.0, result.1)

  if has_stale_link(@links, now) { return (:refused(:listening), []) }
  notice = @notice(now)
  edit playing = @session else return (:refused(:not_started), [])
  if playing.company.is_cut_off(now) { return (:refused(:cut_off), []) }
  if @comeback.is_listening(playing, @links, now) { return (:refused(:listening), []) }
  others = @links.filter_map((_, link) => link.status_in(playing.id, now)?.place())
  match playing.propose(setting, @id, notice, others, named) {
    :proposed(proposal) => {
      news = Changes { session: playing.id, proposals: [proposal] }
      (:accepted(proposal.bar), @spread(news, none, now))
    }
    :too_soon(earliest) => (:too_soon(earliest), [])
    :no_change => (:refused(:no_change), [])
    :full => (:refused(:full), [])
  }
}

// Passes news on at once, since not every peer is linked to every other.
fn Node.spread(self, news: Changes, source: net.Peer?, now: Micros) -> List<Outgoing> {
  claim every address, link in @links {
    if link.is_up(now) and address != source {
      any outgoing in result {
        outgoing.to == address and outgoing.packet.message == :changes(news)
      }
    }
  }

  var all = List<Outgoing>()
  for address, link in @links {
    if link.is_up(now) and address != source { all.push(@outgoing(address, :changes(copy news))) }
  }

  all
}

fn Node.hear_changes(edit self, sender: net.Peer, changes: Changes, now: Micros) -> List<Outgoing> {
  claim has_held_course(old @session, @session)
  claim if old @session is some(before) {
    @has_passed_on(before.score, changes, sender, now, result)
  }

  if edit @joining is some(joining) and joining.id == changes.session {
    _ = joining.ballot.hear_all(changes.proposals)
  }

  edit playing = @session else return []
  if playing.id != changes.session { return [] }
  news = playing.hear(changes.proposals)
  if news.is_empty() { return [] }
  @spread(Changes { session: changes.session, proposals: news }, sender, now)
}

fn Node.outgoing(self, to: net.Peer, message: Message) -> Outgoing {
  Outgoing { to, packet: Packet { from: @id, message } }
}

// Forgets the neighbors that have gone quiet, and any session that only they offered. Pings the
// rest.
pub fn Node.begin_round(edit self, now: Micros) -> List<Outgoing> {
  claim identical(@session, old @session) and @comeback == old @comeback
  claim every address, link in old @links {
    if not link.is_gone(now) {
      any outgoing in result {
        outgoing.to == address
          and outgoing.packet.message == :ping(link.ping(now, @session?.score.digest()))
      }
    }
  }

  @links.retain((_, link) => not link.is_gone(now))
  if @joining is some(joining)
      and @links.all((_, link) => link.status_in(joining.id, now) is none) {
    @joining = none
  }

  @links.map((address, link) => @outgoing(address, :ping(link.ping(now, @session?.score.digest()))))
}

pub fn Node.receive(edit self, sender: net.Peer, packet: Packet, now: Micros) -> List<Outgoing> {
  claim if old @session is some(before) and packet.from != @id {
    @session?.playhead.time == max(now, before.playhead.time)
  }

  // A peer that's together never leaves its session for one that's alone, or for a later one.
  claim if old @session is some(before)
      and @session?.id != before.id
      and before.company.standing(now) is :together {
    packet.message is :pong(pong)
      and pong.status is some(theirs)
      and @session?.id == theirs.session
      and theirs.standing is :together
      and theirs.session.is_earlier_than(before.id)
  }

  // Only a pong moves this peer's clock, or takes it into a session. A repeated one doesn't.
  claim has_held_course(old @session, @session)
    or packet.message is :pong(pong)
      and @links.get(sender) is some(link)
      and has_followed(old @session, @session, pong, link.estimate, now)
  claim if packet.message is :pong(pong)
      and packet.from != @id
      and (old @links).get(sender) is some(link) {
    if link.awaits(pong, now) {
      @links.get(sender) is some(heard)
        and has_followed(old @session, @session, pong, heard.estimate, now)
        and has_fallen_in(old self, self, pong, heard.estimate, now)
        and has_kept_company(old @session, @session, pong, now)
        and has_begun_repair(@session, sender, pong.status, result)
    } else {
      has_held_course(old @session, @session) and has_had_no_answer(old @session, @session)
    }
  }

  claim packet.message is :pong(_) or has_had_no_answer(old @session, @session)
  claim has_listened_only_if_away(old self, self, now)

  claim if (old self).admits(sender, packet)
      and packet.message is :changes(changes)
      and old @session is some(before) {
    @has_passed_on(before.score, changes, sender, now, result)
  }

  // A neighbor is told this peer's real clock and status.
  claim if (old self).admits(sender, packet) and packet.message is :ping(ping) {
    result is [reply]
      and reply.to == sender
      and reply.packet.message == :pong(Pong { ping, clock: now, status: @status() })
  }

  // Everyone may be given the same list of peers, which then has this one on it.
  if packet.from == @id { return [] }
  @play_until(now)
  if not @links.has(sender) and @links.size >= max_links { return [] }
  edit link = @links.get_or_insert_by(sender, () => Link.new(Random.below(1 << 53), now))
  link.note_heard(now)
  match packet.message {
    :hello => []
    :ping(ping) => [@outgoing(sender, :pong(Pong { ping, clock: now, status: @status() }))]
    :pong(pong) => {
      if not link.hear_pong(pong, now) { return [] }
      @follow(pong, link.estimate, now)
      if @session is some(playing) {
        @comeback.take_stock(playing, @links, @links[sender], pong, now)
      }

      @repair(sender, pong.status, pong.ping, now)
    }
    :changes(changes) => @hear_changes(sender, changes, now)
  }
}

// Keeps time with a neighbor that's in the same session, or moves toward its session if that's
// better.
fn Node.follow(edit self, pong: Pong, estimate: Estimate, now: Micros) {
  require @links.size >= 1

  claim identical(@links, old @links) and @id == old @id
  claim has_followed(old @session, @session, pong, estimate, now)
  claim has_fallen_in(old self, self, pong, estimate, now)
  claim has_kept_company(old @session, @session, pong, now)
  claim has_listened_only_if_away(old self, self, now)
  claim if old @comeback.listens_until is not none and @session?.id == old @session?.id {
    @comeback.listens_until is not none
  }

  claim if old @session is some(before) and is_answered_after_absence(before, pong, now) {
    @comeback.listens_until is not none
  }

  status = pong.status else return
  if edit @session is some(playing) and playing.id == status.session {
    @comeback.note_answer(playing.company, pong.ping.sent, now)
    playing.note_answer(pong.ping.sent, now)
  }

  gives_way = @gives_way_to(status, pong.ping.sent, now)
  if gives_way and @joining?.id != status.session {
    @joining = Joining { id: status.session, ballot: Ballot.new(max_changes) }
  }

  if gives_way and edit @joining is some(joining) {
    joining.doubted_since = if status.is_doubtful() { joining.doubted_since else now } else { none }
  }

  sample = estimate.settled() else return
  origin = status.origin(pong.clock, sample) else return
  theirs = Bearing { origin, doubt: status.doubt }
  error = sample.error_at(now)
  if edit @session is some(playing) and playing.id == status.session {
    lead = playing.lead_of(status.elapsed, pong.ping.sent)
    playing.steer(theirs, error, lead, @links.size)
  } else if gives_way and @joining is some(joining) and joining.ballot.digest == status.digest {
    if @session is none and not @may_begin_by(status, pong.ping.sent, now) { return }
    score = Score.new(status.session.opening, joining.ballot)
    @joining = none
    @join(status.session, score, theirs.taken_with(error), now)
    if @session is not none { @comeback = Comeback.on_joining(status, pong.ping.sent, now) }
  }
}

// Whether this peer should move to a neighbor's session, which has to outrank its own and any other
// on offer. It goes by its own standing when it `asked`. Otherwise two peers that had just become
// alone would each take the other to be together, and could swap sessions for good.
fn Node.gives_way_to(self, theirs: Status, asked: Micros, now: Micros) -> Bool {
  if @session is some(playing) and not theirs.rank().outranks(playing.rank(asked)) { return false }

  not @links.any((_, link) => {
    link.is_up(now)
      and link.status is some(rival)
      and rival.session != @session?.id
      and rival.rank().outranks(theirs.rank())
  })
}

// Whether a newcomer may take its first position from this neighbor. It can't jump afterward.
fn Node.may_begin_by(self, theirs: Status, asked: Micros, now: Micros) -> Bool {
  if not theirs.is_doubtful() { return true }
  if clock.is_from_sleep(theirs.doubt)
      and @links.any((_, link) => link.knows_better_than(theirs, asked, now)) {
    return false
  }

  if @joining?.doubted_since is some(since) and now - since >= longest_doubt { return true }

  // One that only took its time from a waker has already waited. And nobody has played on without a
  // founder who slept before it was joined.
  not theirs.has_slept
    and not theirs.is_listening()
    and @links.all((_, link) => not link.is_opening(now))
}

fn Node.join(edit self, id: SessionId, take score: Score, bearing: Bearing, now: Micros) {
  require score.opening == id.opening
  proved require @joining is none and @session?.id != id

  if edit @session is some(playing) {
    playing.switch_to(id, score, bearing, now)
  } else {
    @session = Session.join(id, score, bearing, now, @latency_ms)
  }
}

// Sends changes to a neighbor whose status shows that it may lack some.
fn Node.repair(
  edit self,
  neighbor: net.Peer,
  theirs: Status?,
  ping: Ping,
  now: Micros,
) -> List<Outgoing> {
  require @links.has(neighbor)

  claim has_begun_repair(@session, neighbor, theirs, result)
  claim @has_resent_what_is_due(neighbor, theirs, now, result)

  notice = @notice(now)
  edit link = @links[neighbor]
  if @session is some(playing) and playing.has_news_for(theirs) {
    changes = playing.score.changes

    // One that has yet to join needs them all, so none is more pressing than another.
    pages = if theirs is some(member) and member.session == playing.id {
      horizon = notice + member.latency_ms * millisecond
      to: Receiver = if member.digest == ping.digest {
        :up_to_date
      } else {
        receiver_for(member, changes)
      }

      link.repair.pages(
        changes,
        to,
        pressing_changes(playing.score, playing.elapsed(), horizon, to),
      )
    } else {
      link.repair.pages(changes, :newcomer)
    }

    return @resend(neighbor, playing.id, pages)
  }

  // A newcomer may have a change from someone who has left. Unless it passes that on, its digest
  // will never match.
  joining = @joining else return []
  status = theirs else return []
  if status.session != joining.id or status.digest == joining.ballot.digest { return [] }
  fetched = joining.ballot.in_order()
  @resend(neighbor, joining.id, link.repair.pages(fetched, receiver_for(status, fetched)))
}

fn receiver_for(member: Status, mine: [Proposal]) -> Receiver {
  if member.changes > mine.size { :source } else { :player }
}

fn Node.resend(self, to: net.Peer, session: SessionId, pages: [List<Proposal>]) -> List<Outgoing> {
  pages.map(proposals => @outgoing(to, :changes(Changes { session, proposals })))
}
