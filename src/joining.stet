// A session that a peer is on its way into. It fetches the session's changes first, and a newcomer
// may also wait for a neighbor who's more likely to be where the music is.
import ./ballot { Ballot, Proposal }
import ./clock { Micros, is_from_sleep, second }
import ./link { Links }
import ./score { max_changes }
import ./session { SessionId, Status }

// A newcomer waits this long for someone who knows better than a doubtful neighbor.
const longest_wait = 10 * second

pub type Joining {
  pub readonly id: SessionId,
  pub readonly ballot: Ballot,
  pub readonly doubted_since: Micros? = none,  // since when only doubtful neighbors have offered it
}
  claim @ballot.limit == max_changes

pub fn Joining.new(id: SessionId) -> Joining { Joining { id, ballot: Ballot.new(max_changes) } }

pub fn Joining.hear(edit self, proposals: [Proposal]) { _ = @ballot.hear_all(proposals) }

// A neighbor in this session has answered. If it's doubtful, a newcomer's wait begins or goes on.
pub fn Joining.note_offer(edit self, theirs: Status, now: Micros) {
  @doubted_since = if is_doubtful(theirs) { @doubted_since else now } else { none }
}

pub fn Joining.has_changes_of(self, theirs: Status) -> Bool { @ballot.digest == theirs.digest }

// Whether a newcomer may take its first position from this neighbor. It can't jump afterward.
pub fn Joining.may_begin_by(
  self,
  theirs: Status,
  asked: Micros,
  links: Links,
  now: Micros,
) -> Bool {
  if not is_doubtful(theirs) { return true }
  if is_from_sleep(theirs.doubt)
      and links.any((_, link) => link.knows_better_than(theirs, asked, now)) {
    return false
  }

  if @doubted_since is some(since) and now - since >= longest_wait { return true }

  // One that only took its time from a waker has already waited. And nobody has played on without a
  // founder who slept before it was joined.
  not theirs.has_slept
    and not theirs.asks_to_wait()
    and links.all((_, link) => not link.is_opening(now))
}

// The neighbor may not be where the music is.
fn is_doubtful(theirs: Status) -> Bool { theirs.asks_to_wait() or is_from_sleep(theirs.doubt) }
