// A whole peer, apart from its sockets and its clock.
import net
import ./ballot { Ballot, PeerId, Proposal, Setting, Slot }
import ./clock { Estimate, Micros, Origin, second }
import ./control { Command, Reply }
import ./link { Link }
import ./music { Bar, is_at_or_after, max_bar }
import ./playhead { has_played_on }
import ./score { Score, max_changes }
import ./session { Session, SessionId, Status, gives_notice }
import ./wire { Changes, Message, Packet, Pong }

// Each change is proposed at least this long before its barline.
const min_notice = second
const max_links = 64

// A new peer gives the others this long to find it, before it may start a session of its own.
const listening_time = 2 * second

pub data Outgoing { to: net.Peer, packet: Packet }

// A session that this peer will join, once it has all of its changes.
type Joining { id: SessionId, ballot: Ballot }
  claim @ballot.limit == max_changes

pub type Node {
  id: PeerId,
  launched: Micros,
  links: Map<net.Peer, Link> = Map(),
  session: Session? = none,
  joining: Joining? = none,
}
  // Once a peer has a position it always has one, and nothing moves it backward.
  claim every method { has_not_gone_back(old @session, @session) }
  // Nor does it ever jump, even as the peer moves to another session.
  claim every method { has_not_jumped(old @session, @session) }
  claim every method except [play_until, obey, receive] {
    if old @session is some(before) { @session?.playhead == before.playhead }
  }

spec fn has_not_gone_back(before: Session?, after: Session?) -> Bool {
  earlier = before else return true
  after is some(later) and is_at_or_after(later.playhead.position, earlier.playhead.position)
}

spec fn has_not_jumped(before: Session?, after: Session?) -> Bool {
  earlier = before else return true
  after is some(later) and has_played_on(earlier.score.timeline, earlier.playhead, later.playhead)
}

pub fn Node.new(id: PeerId, now: Micros) -> Node { Node { id, launched: now } }

fn Node.play_until(edit self, now: Micros) {
  claim identical(self, Node { ..old self, session: @session })
  claim (@session is none) == (old @session is none)
  claim if old @session is some(before) and @session is some(after) {
    after.playhead.time == max(now, before.playhead.time)
      and after.id == before.id
      and identical(after.score, before.score)
      and after.origin == before.origin
  }

  if edit @session is some(playing) { playing.play_until(now) }
}

// Returns the reply for the sequencer, and anything that the neighbors have to be told.
pub fn Node.obey(
  edit self,
  command: Command,
  now: Micros,
  date: Moment,
) -> (Reply, List<Outgoing>) {
  claim if old @session is some(before) {
    @session?.playhead.time == max(now, before.playhead.time)
  }

  claim if command is :propose(setting) {
    @has_proposed(old @session?.score, setting, now, result.0, result.1)
  }

  claim if command is :locate and @session is some(playing) {
    result.0 is :position(report, _) and report.position == playing.playhead.position
  }

  @play_until(now)
  match command {
    :locate => (@locate(now), [])
    :start(opening) => (@start(SessionId { started: date, founder: @id, opening }, now), [])
    :propose(setting) => @propose(setting, now)
  }
}

fn Node.locate(self, now: Micros) -> Reply {
  peers = @links.count((_, link) => link.is_up(now))
  playing = @session else return :waiting(peers)
  :position(playing.report(), peers)
}

fn Node.start(edit self, id: SessionId, now: Micros) -> Reply {
  if @session is not none or @joining is not none { return :refused(:already_started) }
  if now - @launched < listening_time { return :refused(:listening) }
  @session = Session.start(id, now)
  :accepted(1)
}

// How far ahead a change has to be for every neighbor to hear of it, even if a few tries are lost.
fn Node.notice(self) -> Micros {
  claim result >= second
  claim every _, link in @links { result >= second + 2 * link.round_trip }
  claim result == second or any _, link in @links { result == second + 2 * link.round_trip }

  var notice: Micros = min_notice
  for _, link in @links { notice = max(notice, min_notice + 2 * link.round_trip) }

  notice
}

// A change for this bar gives the notice to this peer, and to each neighbor that's playing with it.
spec fn Node.is_far_enough(self, known: Score, bar: Bar, now: Micros) -> Bool {
  playing = @session else return false
  playing.is_far_enough(known, bar, @notice(), []) and every _, link in @links {
    if link.status_in(playing.id, now) is some(theirs) {
      gives_notice(known.timeline, bar, theirs.position, @notice())
    }
  }
}

// What has to be true once a sequencer has proposed a change to a peer that had the score `before`.
spec fn Node.has_proposed(
  self,
  before: Score?,
  setting: Setting,
  now: Micros,
  reply: Reply,
  sent: [Outgoing],
) -> Bool {
  known = before else return reply == :refused(:not_started)
  playing = @session else return false
  if reply == :refused(:full) {
    return identical(playing.score, known)
      and (known.is_full() or not @is_far_enough(known, max_bar, now))
  }

  :accepted(first) = reply else return false
  winner = playing.score.ballot.winners.get(Slot { bar: first, is_meter: setting is :meter(_) })
    else return false
  winner.setting == setting
    and playing.score.ballot.heard == known.ballot.heard + [winner]
    and (every bar: Bar { @is_far_enough(known, bar, now) == (first <= bar) })
    and every address, link in @links {
      if link.is_up(now) { tells(sent, address, playing.id, winner) }
    }
}

// One of these packets takes the proposal to that neighbor.
spec fn tells(
  sent: [Outgoing],
  neighbor: net.Peer,
  session: SessionId,
  proposal: Proposal,
) -> Bool {
  any outgoing in sent {
    outgoing.to == neighbor
      and outgoing.packet.message is :changes(changes)
      and changes.session == session
      and changes.proposals.has(proposal)
  }
}

fn Node.propose(edit self, setting: Setting, now: Micros) -> (Reply, List<Outgoing>) {
  claim @has_proposed(old @session?.score, setting, now, result.0, result.1)

  notice = @notice()
  edit playing = @session else return (:refused(:not_started), [])
  others = @links.filter_map((_, link) => link.status_in(playing.id, now)?.position)
  proposal = playing.propose(setting, @id, notice, others) else return (:refused(:full), [])
  news = Changes { session: playing.id, proposals: [proposal] }
  (:accepted(proposal.bar), @spread(news, none, now))
}

// Passes news on at once, since not every peer is linked to every other.
fn Node.spread(self, news: Changes, source: net.Peer?, now: Micros) -> List<Outgoing> {
  claim every address, link in @links {
    if link.is_up(now) and address != source {
      any outgoing in result {
        outgoing.to == address and outgoing.packet.message == :changes(news)
      }
    }
  }

  var all = List<Outgoing>()
  for address, link in @links {
    if link.is_up(now) and address != source { all.push(@outgoing(address, :changes(copy news))) }
  }

  all
}

fn Node.hear_changes(edit self, sender: net.Peer, changes: Changes, now: Micros) -> List<Outgoing> {
  if edit @joining is some(joining) and joining.id == changes.session {
    _ = joining.ballot.hear_all(changes.proposals)
  }

  edit playing = @session else return []
  if playing.id != changes.session { return [] }
  news = playing.hear(changes.proposals)
  if news.is_empty() { return [] }
  @spread(Changes { session: changes.session, proposals: news }, sender, now)
}

fn Node.outgoing(self, to: net.Peer, message: Message) -> Outgoing {
  Outgoing { to, packet: Packet { from: @id, message } }
}

// Forgets the neighbors that have gone quiet, and any session that only they offered. Pings the
// rest.
pub fn Node.begin_round(edit self, now: Micros) -> List<Outgoing> {
  @links.retain((_, link) => not link.is_gone(now))
  if @joining is some(joining)
      and @links.all((_, link) => link.status_in(joining.id, now) is none) {
    @joining = none
  }

  @links.map((address, link) => @outgoing(address, :ping(link.ping(now))))
}

pub fn Node.receive(edit self, sender: net.Peer, packet: Packet, now: Micros) -> List<Outgoing> {
  claim if old @session is some(before) and packet.from != @id {
    @session?.playhead.time == max(now, before.playhead.time)
  }

  // Everyone may be given the same list of peers, which then has this one on it.
  if packet.from == @id { return [] }
  @play_until(now)
  if not @links.has(sender) and @links.size >= max_links { return [] }
  edit link = @links.get_or_insert_by(sender, () => Link.new(Random.below(1 << 53), now))
  link.note_heard(now)
  match packet.message {
    :hello => []
    :ping(ping) => [@outgoing(sender, :pong(Pong { ping, clock: now, status: @session?.status() }))]
    :pong(pong) => {
      if not link.hear_pong(pong, now) { return [] }
      @follow(pong, link.estimate, now)
      @repair(sender, pong.status)
    }
    :changes(changes) => @hear_changes(sender, changes, now)
  }
}

// Keeps time with a neighbor that's in the same session, or moves toward its session if that's
// better.
fn Node.follow(edit self, pong: Pong, estimate: Estimate, now: Micros) {
  require @links.size >= 1

  status = pong.status else return
  if @would_join(status.session) {
    @joining = Joining { id: status.session, ballot: Ballot.new(max_changes) }
  }

  sample = estimate.settled() else return
  origin = status.origin(pong.clock, sample) else return
  if edit @session is some(playing) and playing.id == status.session {
    playing.steer(origin, sample.error_at(now), status.elapsed, @links.size)
  } else if @joining is some(joining)
      and joining.id == status.session
      and joining.ballot.digest == status.digest {
    @join(joining.id, Score.new(joining.id.opening, joining.ballot), origin, now)
    @joining = none
  }
}

fn Node.would_join(self, id: SessionId) -> Bool {
  best_so_far = @joining?.id else @session?.id else return true
  id.outranks(best_so_far)
}

fn Node.join(edit self, id: SessionId, take score: Score, origin: Origin, now: Micros) {
  require score.opening == id.opening

  if edit @session is some(playing) {
    playing.switch_to(id, score, origin)
  } else {
    @session = Session.join(id, score, origin, now)
  }
}

// Sends changes to a neighbor whose status shows that it may lack some.
fn Node.repair(edit self, neighbor: net.Peer, theirs: Status?) -> List<Outgoing> {
  edit link = @links.get(neighbor) else panic("its pong has just been heard")

  // A newcomer may have a change from someone who has left. Unless it passes that on, its digest
  // will never match.
  if @joining is some(joining) and theirs is some(status) and status.session == joining.id {
    if status.digest == joining.ballot.digest { return [] }
    return @resend(neighbor, joining.id, link.repair.pages(joining.ballot.in_order()))
  }

  playing = @session else return []
  if not playing.has_news_for(theirs) { return [] }
  @resend(neighbor, playing.id, link.repair.pages(playing.score.changes))
}

fn Node.resend(self, to: net.Peer, session: SessionId, pages: [List<Proposal>]) -> List<Outgoing> {
  pages.map(proposals => @outgoing(to, :changes(Changes { session, proposals })))
}
