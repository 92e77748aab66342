// A whole peer, apart from its sockets and its clock.
part node_rules

import net
import ./ballot { PeerId, Proposal, Setting }
import ./clock { Bearing, Estimate, Micros, Origin, Reading, Uncertainty, millisecond, second }
import ./comeback { Comeback, has_stale_link }
import ./control { Command, Refusal, Reply }
import ./joining { Joining }
import ./link { Link, Links }
import ./listing { Listing }
import ./music { Bar, is_at_or_after, max_bar }
import ./playhead { has_played_on }
import ./score { Score }
import ./session { LatencyMs, Session, SessionId, Status, gives_notice, max_age }
import ./wire { Changes, Message, Packet, Ping, Pong }

// Each change is proposed at least this long before its barline.
const min_notice = second
const max_links = 64

// A peer that's new or has woken gives the others this long to find it, before it may start a
// session of its own.
const wait_before_start = 2 * second

pub data Outgoing { to: net.Peer, packet: Packet }

pub type Node {
  id: PeerId,
  awake_since: Micros,
  last_reading: Reading? = none,
  latency_ms: LatencyMs = 0,
  pub readonly links: Links = Map(),
  pub readonly session: Session? = none,
  pub readonly joining: Joining? = none,
  comeback: Comeback = Comeback.new(),
}
  claim @links.size <= max_links
  claim if @joining is some(joining) { @session?.id != joining.id }
  claim if @session is some(playing) { playing.latency_ms == @latency_ms }
  claim if @session is none { @comeback.listens_until is none }
  // Only its own sequencer changes its latency.
  claim every method except [obey, set_latency] { @latency_ms == old @latency_ms }
  // While a peer stays in a session, it forgets none of its changes.
  claim every method { has_forgotten_nothing(old @session, @session) }
  // Only a pong takes it to another, or counts as company.
  claim every method except [receive, follow, keep_time, join_if_ready] {
    has_had_no_answer(old @session, @session)
  }
  // Nor does anything else end its listening, once it has come back.
  claim every method except [receive, follow, join_if_ready] {
    old @comeback.listens_until is none or @comeback.listens_until is not none
  }

  // Once a peer has a position it always has one, and nothing moves it backward.
  claim every method { has_not_gone_back(old @session, @session) }
  // Nor does it ever jump, even as the peer moves to another session.
  claim every method { has_not_jumped(old @session, @session) }
  // Only the passing of time moves it.
  claim every method except [play_until, obey, receive] {
    if old @session is some(before) { @session?.playhead == before.playhead }
  }

pub fn Node.new(id: PeerId, now: Micros) -> Node { Node { id, awake_since: now } }

fn Node.play_until(edit self, now: Micros) {
  claim identical(self, Node { ..old self, session: @session, comeback: @comeback })
  claim (@session is none) == (old @session is none)
  claim if old @session is some(before) and @session is some(after) {
    after.playhead.time == max(now, before.playhead.time)
      and after.id == before.id
      and identical(after.score, before.score)
      and after.bearing == before.bearing
  }

  claim if old @session is some(before) and now - before.playhead.time >= second {
    @comeback.listens_until is not none
  }

  edit playing = @session else return
  @comeback.note_running(playing.company, playing.playhead.time, now)
  playing.play_until(now)
}

// Returns the reply for the sequencer, and anything that the neighbors have to be told.
pub fn Node.obey(
  edit self,
  command: Command,
  now: Micros,
  date: Moment,
) -> (Reply, List<Outgoing>) {
  claim if old @session is some(before) {
    @session?.playhead.time == max(now, before.playhead.time)
  }

  claim if command is :propose(setting, named) {
    @has_proposed(old @session?.score, setting, named, now, result.0, result.1)
  }

  claim old @session is none or has_held_course(old @session, @session)
  claim if command is :locate and @session is some(playing) {
    result.0 is :position(report, _)
      and report.position == playing.playhead.position
      and report.next == playing.report().next
      and report.lag == playing.report().lag
  }

  // A founder's timeline begins now, whatever its latency, and it's in step at once.
  claim if old @session is none and @session is some(playing) {
    playing.bearing.origin == now and playing.playhead.time == now and playing.report().lag == 0
  }

  claim @latency_ms == if command is :latency(some(new)) { new } else { old @latency_ms }
  claim if command is :latency(_) {
    result.0 == :latency(@latency_ms)
      and result.1.is_empty()
      and identical(@session?.score, old @session?.score)
  }

  claim if command is :list(first) {
    @has_listed(first, result.0) and identical(@session?.score, old @session?.score)
  }

  @watch_for_sleep(Reading { steady: now, date })
  @play_until(now)
  match command {
    :locate => (@locate(now), [])
    :start(opening) => (@start(SessionId { started: date, founder: @id, opening }, now), [])
    :propose(setting, named) => @propose(setting, named, now)
    :list(first) => (@list(first), [])
    :latency(new) => {
      if new is some(latency_ms) { @set_latency(latency_ms) }
      (:latency(@latency_ms), [])
    }
  }
}

fn Node.set_latency(edit self, latency_ms: LatencyMs) {
  @latency_ms = latency_ms
  if edit @session is some(playing) { playing.set_latency(latency_ms) }
}

// A sleep is recorded in several places, since each of its effects ends at a different time.
// - `awake_since` holds back a `start`, for two seconds.
// - Each link's `needs_remeasuring` lasts until that neighbor's clock has been measured again.
// - The company's `woke` lasts until the first answer. Meanwhile it makes this peer's standing
//   `slept`, so that its session gives way, and it times the minute of `cut_off`.
// - The comeback holds back changes, until this peer has the band's timeline.
// - The bearing's doubt lasts until a surer neighbor has put this peer's time right. It's the only
//   one that's handed on to those who take their time from this peer.
// - The company's `has_slept` lasts as long as the session. It lets a newcomer tell a waker, who
//   may yet find the band, from a peer that was only handed a waker's doubt.
fn Node.watch_for_sleep(edit self, reading: Reading) {
  claim has_held_course(old @session, @session)
  claim identical(@session?.score, old @session?.score)
  claim @session?.playhead == old @session?.playhead
  claim if old @last_reading is some(earlier) and reading.shows_sleep_since(earlier) {
    every _, link in @links { link.is_stale(reading.steady) == link.is_up(reading.steady) }
  } else {
    identical(@links, old @links)
      and identical(@session, old @session)
      and @comeback == old @comeback
  }

  claim if old @last_reading is some(earlier)
      and reading.shows_sleep_since(earlier)
      and @session is some(playing) {
    playing.company.woke == reading.steady
      and playing.company.resumed == reading.steady
      and @comeback.listens_until is not none
  }

  if @last_reading is some(earlier) and reading.shows_sleep_since(earlier) {
    @awake_since = reading.steady
    for _, edit link in @links { link.note_sleep(reading.steady) }

    if edit @session is some(playing) {
      playing.note_sleep(reading.steady)
      @comeback.note_sleep(playing.company, reading.steady)
    }
  }

  @last_reading = reading
}

fn Node.status(self) -> Status? {
  claim (result is none) == (@session is none)
  claim if result is some(status) {
    Status { ..status, listens_for: none } == @session?.status()
      and (status.listens_for is none) == (@comeback.listens_until is none)
  }

  playing = try @session
  Status { ..playing.status(), listens_for: @comeback.listens_for(playing.playhead.time) }
}

fn Node.locate(self, now: Micros) -> Reply {
  peers = @links.count((_, link) => link.is_up(now))
  playing = @session else return :waiting(peers)
  :position(playing.report(), peers)
}

fn Node.list(self, first: Bar?) -> Reply {
  claim @has_listed(first, result)

  playing = @session else return :refused(:not_started)
  next_bar: Int = playing.playhead.position.bar + 1
  :changes(Listing.new(playing.score.changes, first else next_bar))
}

// Others may be playing, who haven't yet had the time to say so. The sequencer is told `listening`,
// as it is during a comeback, since all that it can do about either is to try again.
fn Node.is_too_early_to_start(self, now: Micros) -> Bool {
  now - @awake_since < wait_before_start
    or has_stale_link(@links, now)
    or @links.any((_, link) => link.is_opening(now))
}

fn Node.start(edit self, id: SessionId, now: Micros) -> Reply {
  if @session is not none or @joining is not none { return :refused(:already_started) }
  if @is_too_early_to_start(now) { return :refused(:listening) }
  @session = Session.start(id, now, @latency_ms)
  :accepted(1)
}

// How far ahead a change has to be for every neighbor to hear of it, even if a few tries are lost.
fn Node.notice(self, now: Micros) -> Micros {
  claim result >= second
  claim every _, link in @links {
    if link.is_up(now) { result >= second + 2 * link.round_trip }
  }

  // Only a link that counts in `peers` adds to it.
  claim result == second
    or any _, link in @links { link.is_up(now) and result == second + 2 * link.round_trip }

  var notice: Micros = min_notice
  for _, link in @links {
    if link.is_up(now) { notice = max(notice, min_notice + 2 * link.round_trip) }
  }

  notice
}

fn Node.propose(edit self, setting: Setting, named: Bar?, now: Micros) -> (Reply, List<Outgoing>) {
  claim @has_proposed(old @session?.score, setting, named, now, result.0, result.1)
  claim @comeback == old @comeback

  if has_stale_link(@links, now) { return (:refused(:listening), []) }
  notice = @notice(now)
  edit playing = @session else return (:refused(:not_started), [])
  if playing.company.is_cut_off(now) { return (:refused(:cut_off), []) }
  if @comeback.is_listening(playing, @links, now) { return (:refused(:listening), []) }
  others = @links.filter_map((_, link) => link.status_in(playing.id, now)?.place())
  match playing.propose(setting, @id, notice, others, named) {
    :proposed(proposal) => {
      news = Changes { session: playing.id, proposals: [proposal] }
      (:accepted(proposal.bar), @spread(news, none, now))
    }
    :too_soon(earliest) => (:too_soon(earliest), [])
    :no_change => (:refused(:no_change), [])
    :full => (:refused(:full), [])
  }
}

// Passes news on at once, since not every peer is linked to every other.
fn Node.spread(self, news: Changes, source: net.Peer?, now: Micros) -> List<Outgoing> {
  claim every address, link in @links {
    if link.is_up(now) and address != source {
      any outgoing in result {
        outgoing.to == address and outgoing.packet.message == :changes(news)
      }
    }
  }

  var all = List<Outgoing>()
  for address, link in @links {
    if link.is_up(now) and address != source { all.push(@outgoing(address, :changes(copy news))) }
  }

  all
}

fn Node.hear_changes(edit self, sender: net.Peer, changes: Changes, now: Micros) -> List<Outgoing> {
  claim has_held_course(old @session, @session)
  claim if old @session is some(before) {
    @has_passed_on(before.score, changes, sender, now, result)
  }

  if edit @joining is some(joining) and joining.id == changes.session {
    joining.hear(changes.proposals)
  }

  edit playing = @session else return []
  if playing.id != changes.session { return [] }
  news = playing.hear(changes.proposals)
  if news.is_empty() { return [] }
  @spread(Changes { session: changes.session, proposals: news }, sender, now)
}

fn Node.outgoing(self, to: net.Peer, message: Message) -> Outgoing {
  Outgoing { to, packet: Packet { from: @id, message } }
}

// Forgets the neighbors that have gone quiet, and any session that only they offered. Pings the
// rest.
pub fn Node.begin_round(edit self, now: Micros) -> List<Outgoing> {
  claim identical(@session, old @session) and @comeback == old @comeback
  claim every address, link in old @links {
    if not link.is_gone(now) {
      any outgoing in result {
        outgoing.to == address
          and outgoing.packet.message == :ping(link.ping(now, @session?.score.digest()))
      }
    }
  }

  @links.retain((_, link) => not link.is_gone(now))
  if @joining is some(joining)
      and @links.all((_, link) => link.status_in(joining.id, now) is none) {
    @joining = none
  }

  @links.map((address, link) => @outgoing(address, :ping(link.ping(now, @session?.score.digest()))))
}

pub fn Node.receive(edit self, sender: net.Peer, packet: Packet, now: Micros) -> List<Outgoing> {
  claim if old @session is some(before) and packet.from != @id {
    @session?.playhead.time == max(now, before.playhead.time)
  }

  // A peer that's together never leaves its session for one that's alone, or for a later one.
  claim if old @session is some(before)
      and @session?.id != before.id
      and before.company.standing(now) is :together {
    packet.message is :pong(pong)
      and pong.status is some(theirs)
      and @session?.id == theirs.session
      and theirs.standing is :together
      and theirs.session.is_earlier_than(before.id)
  }

  // Only a pong moves this peer's clock, or takes it into a session. A repeated one doesn't.
  claim has_held_course(old @session, @session)
    or packet.message is :pong(pong)
      and @links.get(sender) is some(link)
      and has_followed(old @session, @session, pong, link.estimate, now)
  claim if packet.message is :pong(pong)
      and packet.from != @id
      and (old @links).get(sender) is some(link) {
    if link.awaits(pong, now) {
      @links.get(sender) is some(heard)
        and has_followed(old @session, @session, pong, heard.estimate, now)
        and has_fallen_in(old self, self, pong, heard.estimate, now)
        and has_kept_company(old @session, @session, pong, now)
        and has_begun_repair(@session, sender, pong.status, result)
    } else {
      has_held_course(old @session, @session) and has_had_no_answer(old @session, @session)
    }
  }

  claim packet.message is :pong(_) or has_had_no_answer(old @session, @session)
  claim has_listened_only_if_away(old self, self, now)

  claim if (old self).admits(sender, packet)
      and packet.message is :changes(changes)
      and old @session is some(before) {
    @has_passed_on(before.score, changes, sender, now, result)
  }

  // A neighbor is told this peer's real clock and status.
  claim if (old self).admits(sender, packet) and packet.message is :ping(ping) {
    result is [reply]
      and reply.to == sender
      and reply.packet.message == :pong(Pong { ping, clock: now, status: @status() })
  }

  // Everyone may be given the same list of peers, which then has this one on it.
  if packet.from == @id { return [] }
  @play_until(now)
  if not @links.has(sender) and @links.size >= max_links { return [] }
  edit link = @links.get_or_insert_by(sender, () => Link.new(Random.below(1 << 53), now))
  link.note_heard(now)
  match packet.message {
    :hello => []
    :ping(ping) => [@outgoing(sender, :pong(Pong { ping, clock: now, status: @status() }))]
    :pong(pong) => {
      if not link.hear_pong(pong, now) { return [] }
      @follow(pong, link.estimate, now)
      if @session is some(playing) {
        @comeback.take_stock(playing, @links, @links[sender], pong, now)
      }

      @repair(sender, pong.status, pong.ping, now)
    }
    :changes(changes) => @hear_changes(sender, changes, now)
  }
}

// Keeps time with a neighbor that's in the same session, or moves toward its session if that's
// better.
fn Node.follow(edit self, pong: Pong, estimate: Estimate, now: Micros) {
  require @links.size >= 1

  claim identical(@links, old @links) and @id == old @id
  claim has_followed(old @session, @session, pong, estimate, now)
  claim has_fallen_in(old self, self, pong, estimate, now)
  claim has_kept_company(old @session, @session, pong, now)
  claim has_listened_only_if_away(old self, self, now)
  claim if old @comeback.listens_until is not none and @session?.id == old @session?.id {
    @comeback.listens_until is not none
  }

  claim if old @session is some(before) and is_answered_after_absence(before, pong, now) {
    @comeback.listens_until is not none
  }

  theirs = pong.status else return
  if @session?.id == theirs.session {
    @keep_time(theirs, pong, estimate, now)
  } else if @gives_way_to(theirs, pong.ping.sent, now) {
    @note_offer(theirs, now)
    @join_if_ready(theirs, pong, estimate, now)
  }
}

// Returns a neighbor's bearing on this peer's clock, and the error in reading it so. Returns none
// until the neighbor's clock has been measured, or if its status can't be right.
fn measure(theirs: Status, pong: Pong, estimate: Estimate, now: Micros) -> (Bearing, Uncertainty)? {
  sample = try estimate.settled()
  origin = try theirs.origin(pong.clock, sample)
  (Bearing { origin, doubt: theirs.doubt }, sample.error_at(now))
}

// An answer from this peer's own session is company, and may move its idea of when bar 1 began.
fn Node.keep_time(edit self, theirs: Status, pong: Pong, estimate: Estimate, now: Micros) {
  require @links.size >= 1

  edit playing = @session else return
  asked = pong.ping.sent
  @comeback.note_answer(playing.company, asked, now)
  playing.note_answer(asked, now)
  (bearing, error) = measure(theirs, pong, estimate, now) else return
  playing.steer(bearing, error, playing.lead_of(theirs.elapsed, asked), @links.size)
}

// Whether this peer should move to a neighbor's session, which has to outrank its own and any other
// on offer. It goes by its own standing when it `asked`. Otherwise two peers that had just become
// alone would each take the other to be together, and could swap sessions for good.
fn Node.gives_way_to(self, theirs: Status, asked: Micros, now: Micros) -> Bool {
  if @session is some(playing) and not theirs.rank().outranks(playing.rank(asked)) { return false }

  not @links.any((_, link) => {
    link.is_up(now)
      and link.status is some(rival)
      and rival.session != @session?.id
      and rival.rank().outranks(theirs.rank())
  })
}

// Sets out to join a neighbor's session, unless this peer is already on its way there.
fn Node.note_offer(edit self, theirs: Status, now: Micros) {
  proved require @session?.id != theirs.session

  if @joining?.id != theirs.session { @joining = Joining.new(theirs.session) }
  if edit @joining is some(joining) { joining.note_offer(theirs, now) }
}

// Joins once it has the neighbor's clock and changes, unless it's a newcomer with a reason to wait.
fn Node.join_if_ready(edit self, theirs: Status, pong: Pong, estimate: Estimate, now: Micros) {
  proved require @joining?.id == theirs.session

  joining = @joining else return
  asked = pong.ping.sent
  (bearing, error) = measure(theirs, pong, estimate, now) else return
  if not joining.has_changes_of(theirs) { return }
  if @session is none and not joining.may_begin_by(theirs, asked, @links, now) { return }

  score = Score.new(theirs.session.opening, joining.ballot)
  @joining = none
  if edit @session is some(playing) {
    playing.switch_to(theirs.session, score, bearing.taken_with(error), now)
  } else {
    @session = Session.join(theirs.session, score, bearing.taken_with(error), now, @latency_ms)
  }

  if @session is not none { @comeback = Comeback.on_joining(theirs, asked, now) }
}

// Sends changes to a neighbor whose status shows that it may lack some.
fn Node.repair(
  edit self,
  neighbor: net.Peer,
  theirs: Status?,
  ping: Ping,
  now: Micros,
) -> List<Outgoing> {
  require @links.has(neighbor)

  claim has_begun_repair(@session, neighbor, theirs, result)
  claim @has_resent_what_is_due(neighbor, theirs, now, result)

  notice = @notice(now)
  edit link = @links[neighbor]
  batch = link.repair.next_batch(@session, @joining, theirs, ping, notice) else return []
  batch.pages.map(proposals => {
    @outgoing(neighbor, :changes(Changes { session: batch.session, proposals }))
  })
}
