// Settles competing proposals. Each slot keeps the greatest proposal that has been heard for it, so
// neither order nor repetition can affect the outcome.
import xxh
import ./music { Bar, Meter, Tempo }

// A random number that a peer draws when it starts. It's small enough for any JSON reader.
pub type PeerId = Int where 0 <= it < 1 << 53
pub const max_revision = 1_000_000_000
pub type Revision = Int where 0 <= it <= max_revision

// A cancellation is a proposal to carry on from the bar before. It stays in its slot like any
// winner, so that what it replaced can't come back.
pub type Setting = tempo(Tempo) | meter(Meter) | cancel_tempo | cancel_meter

pub fn Setting.is_cancellation(self) -> Bool { self is :cancel_tempo | :cancel_meter }

pub data Proposal {
  bar: Bar,
  setting: Setting,
  revision: Revision,  // one more than that of the proposal which its author knowingly replaced
  author: PeerId,
  is_planned: Bool = false,  // Its author named the bar.
}

// A plain change is one that was asked for as soon as possible.
pub fn Proposal.is_plain(self) -> Bool { not @is_planned and not @setting.is_cancellation() }

// What proposals compete for. A barline has two slots, so its tempo and meter can both change.
pub data Slot { bar: Bar, is_meter: Bool }

pub fn Setting.slot_at(self, bar: Bar) -> Slot {
  Slot { bar, is_meter: self is :meter(_) | :cancel_meter }
}

pub fn Proposal.slot(self) -> Slot { @setting.slot_at(@bar) }

// The order in which changes take effect.
pub fn Slot.rank(self) -> Int {
  claim result / 2 == @bar

  2 * @bar + if @is_meter { 1 } else { 0 }
}

fn Setting.amount(self) -> Int {
  match self {
    :tempo(tempo) => tempo.units
    :meter(meter) => meter
    :cancel_tempo | :cancel_meter => 0
  }
}

pub fn Proposal.beats(self, rival: Proposal) -> Bool {
  (@revision, @author, @setting.amount(), @is_planned)
    > (rival.revision, rival.author, rival.setting.amount(), rival.is_planned)
}

// A hash of a ballot's winners, which doesn't depend on their order.
pub type Digest = u64

// Like an id, it has 53 bits.
fn Proposal.digest(self) -> Digest {
  kind = if @slot().is_meter { "meter" } else { "tempo" }
  xxh.xxh64("{@bar} {kind} {@setting.amount()} {@revision} {@author} {@is_planned}") >> 11
}

// Its claims leave only one possible set of winners for what it has heard, as `same_winners` shows.
pub type Ballot {
  pub readonly limit: Size,
  pub readonly winners: Map<Slot, Proposal> = Map(),
  pub readonly digest: Digest = 0,
  pub readonly heard: ProofOnly<List<Proposal>> = proof_only([]),
}
  claim 1 <= @limit and @winners.size <= @limit
  claim every slot, winner in @winners { winner.slot() == slot and @heard.has(winner) }
  claim every proposal in @heard { is_settled(proposal, @winners, @limit) }
  claim is_digest_of(@digest, @winners)

// The digest is the xor of the winners' hashes, so each of its bits is set in an odd number of
// them.
spec fn is_digest_of(digest: Digest, winners: Map<Slot, Proposal>) -> Bool {
  every bit in 0..64 {
    has_bit(digest, bit) == (hashes_with_bit(winners, bit) % 2 == 1)
  }
}

spec fn hashes_with_bit(winners: Map<Slot, Proposal>, bit: Int) -> Int {
  winners.entry_list().sum(entry => hash_bit(entry.value, bit))
}

spec fn hash_bit(winner: Proposal, bit: Int) -> Int {
  if has_bit(known_digest(winner) else 0, bit) { 1 } else { 0 }
}

// A proof can use this for any proposal, since it's none if the hash doesn't return.
fn known_digest(proposal: Proposal) -> Digest? { proposal.digest() }

// Puts a winner into a digest, or takes it out again.
fn toggled(digest: Digest, winner: Proposal) -> Digest {
  claim every bit in 0..64 {
    has_bit(result, bit) == (has_bit(digest, bit) != (hash_bit(winner, bit) == 1))
  }

  digest ^ winner.digest()
}

// The proposal won, or was beaten by its slot's winner, or else earlier slots have filled the
// ballot.
pub spec fn is_settled(proposal: Proposal, winners: Map<Slot, Proposal>, limit: Int) -> Bool {
  if winners.get(proposal.slot()) is some(winner) {
    winner == proposal or winner.beats(proposal)
  } else {
    winners.size == limit and every slot, _ in winners { slot.rank() < proposal.slot().rank() }
  }
}

// It keeps the winners of the earliest `limit` slots.
pub fn Ballot.new(limit: Size) -> Ballot {
  require limit >= 1

  claim result.limit == limit and result.heard == []

  Ballot { limit }
}

fn latest_winner(winners: Map<Slot, Proposal>) -> Proposal? {
  claim (result is none) == winners.is_empty()
  claim if result is some(latest) {
    winners.get(latest.slot()) == latest
      and every slot, _ in winners { slot.rank() <= latest.slot().rank() }
  }

  proved require every slot, winner in winners { winner.slot() == slot }

  var latest: Proposal? = none
  for slot, winner in winners {
    if latest is some(so_far) and slot.rank() < so_far.slot().rank() { continue }
    latest = winner
  }

  latest
}

// The proposal beats its slot's winner, or else there's room for another slot.
pub spec fn Ballot.has_place_for(self, proposal: Proposal) -> Bool {
  if @winners.get(proposal.slot()) is some(rival) {
    proposal.beats(rival)
  } else {
    @winners.size < @limit
  }
}

// Returns true if the proposal has become its slot's winner.
pub fn Ballot.hear(edit self, proposal: Proposal) -> Bool {
  claim @limit == old @limit and @heard == old @heard + [proposal]
  claim result
    == ((old @winners).get(proposal.slot()) != proposal
      and @winners.get(proposal.slot()) == proposal)
  claim if (old self).has_place_for(proposal) { result }
  claim result or identical(@winners, old @winners)
  claim every slot, winner in @winners { winner == proposal or (old @winners).get(slot) == winner }

  @heard = proof_only(@heard + [proposal])
  if not @winners.has(proposal.slot())
      and @winners.size == @limit
      and latest_winner(@winners) is some(latest) {
    if latest.slot().rank() < proposal.slot().rank() { return false }
    remove_winner(edit @winners, edit @digest, latest)
  }

  if @winners.get(proposal.slot()) is some(rival) and not proposal.beats(rival) { return false }
  put_winner(edit @winners, edit @digest, proposal)
  true
}

// This and `remove_winner` keep the digest in step with the winners.
fn put_winner(edit winners: Map<Slot, Proposal>, edit digest: Digest, winner: Proposal) {
  proved require is_digest_of(digest, winners)
  claim is_digest_of(digest, winners)

  if winners.put(winner.slot(), winner) is some(rival) { digest = toggled(digest, rival) }
  digest = toggled(digest, winner)
}

fn remove_winner(edit winners: Map<Slot, Proposal>, edit digest: Digest, winner: Proposal) {
  proved require is_digest_of(digest, winners) and winners.get(winner.slot()) == winner
  claim is_digest_of(digest, winners)

  spec before = winners
  winners.swap_remove(winner.slot())
  digest = toggled(digest, winner)
  prove every bit in 0..64 {
    hashes_with_bit(winners, bit) == hashes_with_bit(before, bit) - hash_bit(winner, bit)
  }
}

// Returns the proposals that were news. One that doesn't fit isn't, or peers would pass it around
// forever.
pub fn Ballot.hear_all(edit self, proposals: [Proposal]) -> List<Proposal> {
  claim @limit == old @limit and @heard == old @heard + proposals
  claim if proposals is [only] and (old self).has_place_for(only) {
    @winners.get(only.slot()) == only
  }

  claim if result.is_empty() { identical(@winners, old @winners) }
  claim every news in result { @winners.get(news.slot()) == news and proposals.has(news) }
  claim every slot, winner in @winners { (old @winners).get(slot) == winner or result.has(winner) }

  var news = List<Proposal>()
  for at, proposal in proposals {
    invariant if at == 0 { identical(@winners, old @winners) }
    invariant every one in news { proposals.has(one) }
    invariant every slot, winner in @winners {
      (old @winners).get(slot) == winner or news.has(winner)
    }

    // The latest news is still a winner, so the filter below can't hide that something changed.
    invariant if news.last() is some(last) {
      @winners.get(last.slot()) == last
    } else {
      identical(@winners, old @winners)
    }

    if @hear(proposal) { news.push(proposal) }
  }

  news.filter(proposal => @winners.get(proposal.slot()) == proposal)
}

// The list has each winner once, in the order that they take effect, and has nothing else.
pub spec fn lists_winners(changes: [Proposal], winners: Map<Slot, Proposal>) -> Bool {
  changes.size == winners.size
    and (every change in changes { winners.get(change.slot()) == change })
    and (every _, winner in winners { changes.has(winner) })
    and every j in 0..changes.size {
      every i in 0..j { changes[i].slot().rank() < changes[j].slot().rank() }
    }
}

// Returns the winners in the order that they take effect.
pub fn Ballot.in_order(self) -> List<Proposal> {
  claim lists_winners(result, @winners)

  @winners.values().sorted_by(winner => winner.slot().rank())
}

// Once a ballot has heard what replaced or cancelled a change, that change is never a winner,
// whatever else it has heard, and even if it's full.
pub proof fn never_comes_back(ballot: Ballot, change: Proposal, replacement: Proposal) {
  require ballot.heard.has(replacement)
  require replacement.slot() == change.slot(), replacement.beats(change)

  claim every _, winner in ballot.winners { winner != change }
}

pub spec fn have_heard_the_same(mine: Ballot, yours: Ballot) -> Bool {
  mine.limit == yours.limit
    and (every proposal in mine.heard { yours.heard.has(proposal) })
    and every proposal in yours.heard { mine.heard.has(proposal) }
}

// Two peers that have heard the same proposals, in any order and however often, have the same
// winners, even if some didn't fit.
pub proof fn same_winners(mine: Ballot, yours: Ballot) {
  require have_heard_the_same(mine, yours)

  claim mine.winners == yours.winners

  // They have the same slots, and of two proposals for a slot only one beats the other.
  prove every slot, _ in mine.winners { yours.winners.has(slot) } by {
    keeps_slot(mine, yours, slot)  // The same argument goes each way.
  }

  prove every slot, _ in yours.winners { mine.winners.has(slot) } by {
    keeps_slot(yours, mine, slot)
  }
}

// If your ballot had no room for my slot, mine would hold all of yours and that one too.
proof fn keeps_slot(mine: Ballot, yours: Ballot, slot: Slot) {
  require have_heard_the_same(mine, yours), mine.winners.has(slot)

  claim yours.winners.has(slot)

  if not yours.winners.has(slot) {
    prove is_settled(mine.winners[slot], yours.winners, yours.limit)

    // Your slots are all earlier than this one, so I can't have dropped any of them.
    prove every other, winner in yours.winners { mine.winners.has(other) } by {
      prove is_settled(winner, mine.winners, mine.limit)  // I've heard it too.
    }

    pigeonhole(
      yours.winners.entry_list(),
      entry => entry.key,
      mine.winners.entry_list().map(entry => entry.key),
    )
  }
}

// Peers with the same winners have the same digest, however they came by them.
pub proof fn same_digest(mine: Ballot, yours: Ballot) {
  require mine.winners == yours.winners

  claim mine.digest == yours.digest

  permutation_of_equal_maps(mine.winners, yours.winners)
}
