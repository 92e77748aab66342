// Chooses which changes to send again to a neighbor whose digest differs. Nothing is acknowledged:
// it goes through them all, over and over, until the digests agree. With a long plan that takes
// many rounds, so the urgent ones are in every round, and the rest get what room the link has.
import ./ballot { Proposal }
import ./clock { Micros, millisecond }
import ./flow { Flow }
import ./joining { Joining }
import ./score { Score }
import ./session { Elapsed, Session, SessionId, Status }
import ./wire { Ping, page_size }

// Nothing is known of a link that has been idle, so these are guesses at the pages that it carries
// in a round. A page is about a kilobyte, and the first round has a third more than the guess.
//
// A newcomer is silent until it has them all, so it starts with 21, which a link of 1 Mbit/s
// carries within the round. Twice that many would hold up everyone's changes at 256 kbit/s.
const newcomers_guess = 15

// A player is in no hurry, so it starts with 7, which even 256 kbit/s carries within the round.
const players_guess = 5

// It leaves room in a `Micros` for a latency to be added.
pub type Notice = Int where 0 <= it <= 1 << 52

pub type Repair { next_page: Size = 0, flow: Flow = Flow.new() }

// One round's worth for one neighbor, at a page to a datagram.
pub data Batch { session: SessionId, pages: List<List<Proposal>> }

// Who the changes are for.
type Receiver =
  | newcomer    // It has yet to join, and needs them all, so none is more pressing than another.
  | player      // It's playing along, and seldom lacks more than the urgent ones.
  | source      // It has more than this peer, and needs the link to send them.
  | up_to_date  // It had just what this peer had when it was asked, and any news is on its way.

pub fn Repair.new() -> Repair { Repair {} }

pub fn Repair.note_round_trip(edit self, round_trip: Micros) { @flow.note_round_trip(round_trip) }

// Returns what to send to a neighbor that has answered `ping` with the status `theirs`, or none if
// it lacks nothing that this peer should give it.
pub fn Repair.next_batch(
  edit self,
  session: Session?,
  joining: Joining?,
  theirs: Status?,
  ping: Ping,
  notice: Notice,
) -> Batch? {
  if session is some(playing) and has_news_for(playing, theirs) {
    return Batch { session: playing.id, pages: @pages_from(playing, theirs, ping, notice) }
  }

  // A peer that's joining may have a change from someone who has left. Unless it passes that on,
  // its digest will never match.
  fetching = try joining
  member = try theirs
  if member.session != fetching.id or fetching.has_changes_of(member) { return none }
  fetched = fetching.ballot.in_order()
  Batch { session: fetching.id, pages: @pages(fetched, receiver_for(member, fetched)) }
}

// The neighbor has no session, or has other changes in this one, or should give way to it.
fn has_news_for(playing: Session, neighbor: Status?) -> Bool {
  theirs = neighbor else return true
  if theirs.session == playing.id {
    theirs.digest != playing.score.digest()
  } else {
    playing.rank(playing.playhead.time).outranks(theirs.rank())
  }
}

fn Repair.pages_from(
  edit self,
  playing: Session,
  theirs: Status?,
  ping: Ping,
  notice: Notice,
) -> List<List<Proposal>> {
  changes = playing.score.changes
  if theirs is some(member) and member.session == playing.id {
    to: Receiver = if member.digest == ping.digest {
      :up_to_date
    } else {
      receiver_for(member, changes)
    }

    horizon = notice + member.latency_ms * millisecond
    @pages(changes, to, pressing_changes(playing.score, playing.elapsed(), horizon, to))
  } else {
    @pages(changes, :newcomer)
  }
}

fn receiver_for(member: Status, mine: [Proposal]) -> Receiver {
  if member.changes > mine.size { :source } else { :player }
}

// What a neighbor who's playing along can't wait for: all that are due within `notice`. Unless it's
// up to date, so are a page more on each side, and the newest, wherever they are.
fn pressing_changes(
  score: Score,
  elapsed: Elapsed,
  notice: Micros,
  to: Receiver,
) -> List<Proposal> {
  claim every change in score.changes {
    if elapsed < score.timeline.start_of(change.bar) <= elapsed + notice { result.has(change) }
  }

  margin = if to is :up_to_date { 0 } else { page_size }
  first = max(score.count_due_by(elapsed) - margin, 0)
  end = min(score.count_due_by(elapsed + notice) + margin, score.changes.size)
  score.newest.last_items(margin) + score.changes[first..end]
}

// Returns the pages for one round. The latest plain changes always go first.
fn Repair.pages(
  edit self,
  changes: [Proposal],
  to: Receiver,
  pressing: [Proposal] = [],
) -> List<List<Proposal>> {
  claim if changes.last_where(change => change.is_plain()) is some(latest) {
    result.first() is some(page) and page.has(latest)
  }

  claim every change in pressing {
    any page in result { page.has(change) }
  }

  var urgent = latest_plain(changes)
  for at, change in pressing {
    invariant every done in pressing[..at] { urgent.has(done) }

    urgent.push_unique(change)
  }

  others = @take_turn(changes, except: urgent.first_items(page_size), to: to)
  in_sending_order(in_pages(urgent), others)
}

// One of the others goes second, so that they all get through even if each burst is cut short.
fn in_sending_order(urgent: [List<Proposal>], others: [List<Proposal>]) -> List<List<Proposal>> {
  claim if not urgent.is_empty() { result.first() == urgent.first() }
  claim every page in urgent { result.has(page) }

  if urgent.is_empty() or others.is_empty() { return urgent + others }
  urgent[..1] + others[..1] + urgent[1..] + others[1..]
}

fn in_pages(changes: [Proposal]) -> List<List<Proposal>> {
  claim if not changes.is_empty() { result.first() == changes.first_items(page_size) }
  claim every change in changes {
    any page in result { page.has(change) }
  }

  List.filled_by(
    changes.size.ceil_div(page_size),
    i => copy changes[i * page_size..].first_items(page_size),
  )
}

// The last page of plain changes.
fn latest_plain(changes: [Proposal]) -> List<Proposal> {
  claim result.size <= page_size
  claim result.last() == changes.last_where(change => change.is_plain())

  var page = List<Proposal>()
  for change in reverse changes {
    if change.is_plain() { page.insert(0, change) }
    if page.size == page_size { break }
  }

  page
}

// Returns the pages whose turn has come.
fn Repair.take_turn(
  edit self,
  changes: [Proposal],
  except: [Proposal],
  to: Receiver,
) -> List<List<Proposal>> {
  total = changes.size.ceil_div(page_size)
  if total == 0 { return [] }

  count = match to {
    :newcomer => @flow.allow(total, guess: newcomers_guess)
    :player => @flow.allow(total, guess: players_guess)
    :source => 1
    :up_to_date => return []
  }

  // The order varies, or a network that drops the end of each burst could always drop the same
  // ones.
  first = Random.below(count)
  var pages = List<List<Proposal>>()
  for i in 0..count {
    start = (@next_page + (first + i) % count) % total * page_size
    page = changes[start..].first_items(page_size).filter(change => not except.has(change))
    if not page.is_empty() { pages.push(page) }
  }

  @next_page = (@next_page + count) % total
  pages
}
