// Settles competing proposals. Each slot keeps the greatest proposal that has been heard for it, so
// neither order nor repetition can affect the outcome.
import xxh
import ./music { Bar, Meter, Tempo }

// A random number that a peer draws when it starts. It's small enough for any JSON reader.
pub type PeerId = Int where 0 <= it < 1 << 53
pub type Revision = Int where 0 <= it <= 1_000_000_000

pub type Setting = tempo(Tempo) | meter(Meter)

pub data Proposal {
  bar: Bar,
  setting: Setting,
  revision: Revision,  // one more than that of the proposal which its author knowingly replaced
  author: PeerId,
}

// What proposals compete for. A barline has two slots, so its tempo and meter can both change.
pub data Slot { bar: Bar, is_meter: Bool }

pub fn Proposal.slot(self) -> Slot { Slot { bar: @bar, is_meter: @setting is :meter(_) } }

fn Setting.amount(self) -> Int {
  match self {
    :tempo(tempo) => tempo.units
    :meter(meter) => meter
  }
}

pub fn Proposal.beats(self, rival: Proposal) -> Bool {
  (@revision, @author, @setting.amount()) > (rival.revision, rival.author, rival.setting.amount())
}

// A hash of a ballot's winners, which doesn't depend on their order.
pub type Digest = u64

// Like an id, it has 53 bits.
fn Proposal.digest(self) -> Digest {
  kind = if @setting is :meter(_) { "meter" } else { "tempo" }
  xxh.xxh64("{@bar} {kind} {@setting.amount()} {@revision} {@author}") >> 11
}

pub type Ballot {
  pub readonly winners: Map<Slot, Proposal> = Map(),
  pub readonly digest: Digest = 0,
}
  claim every slot, winner in @winners { winner.slot() == slot }

pub fn Ballot.new() -> Ballot { Ballot {} }

// Returns true if the proposal has become its slot's winner.
pub fn Ballot.hear(edit self, proposal: Proposal) -> Bool {
  claim result
    == ((old @winners).get(proposal.slot()) is none
      or (old @winners).get(proposal.slot()) is some(rival) and proposal.beats(rival))
  claim every slot: Slot {
    @winners.get(slot)
      == if result and slot == proposal.slot() { proposal } else { (old @winners).get(slot) }
  }

  if @winners.get(proposal.slot()) is some(rival) {
    if not proposal.beats(rival) { return false }
    @digest ^= rival.digest()
  }

  @digest ^= proposal.digest()
  @winners[proposal.slot()] = proposal
  true
}

// Returns the winners in the order that they take effect.
pub fn Ballot.in_order(self) -> List<Proposal> {
  @winners.values().sorted_by(winner => (winner.bar, winner.slot().is_meter))
}

// Forgets all but the earliest `limit` winners. This too gives the same outcome in any order.
fn Ballot.keep_earliest(edit self, limit: Size) {
  if @winners.size <= limit { return }
  for rank, winner in @in_order() {
    if rank < limit { continue }
    @winners.swap_remove(winner.slot())
    @digest ^= winner.digest()
  }
}

// Returns the proposals that were news. One that doesn't fit isn't, or peers would pass it around
// forever.
pub fn Ballot.hear_all(edit self, proposals: [Proposal], limit: Size) -> List<Proposal> {
  var news = List<Proposal>()
  for proposal in proposals {
    if @hear(proposal) { news.push(proposal) }
  }

  @keep_earliest(limit)
  news.filter(proposal => @winners.get(proposal.slot()) == proposal)
}

// The ballot of a peer that has heard these proposals, in this order.
pub fn tally(heard: [Proposal]) -> Ballot {
  claim is_outcome(result.winners, heard)

  var ballot = Ballot.new()
  for at, proposal in heard {
    invariant is_outcome(ballot.winners, heard[..at])

    _ = ballot.hear(proposal)
  }

  ballot
}

// Each winner was proposed, and each proposal won or was beaten by its slot's winner.
pub spec fn is_outcome(winners: Map<Slot, Proposal>, heard: [Proposal]) -> Bool {
  (every _, winner in winners { heard.has(winner) }) and every proposal in heard {
    winners.get(proposal.slot()) is some(winner) and (winner == proposal or winner.beats(proposal))
  }
}

// Two peers that have heard the same proposals, in any order and however often, agree on each slot.
pub proof fn same_winners(mine: [Proposal], yours: [Proposal], slot: Slot) {
  require every proposal in mine { yours.has(proposal) }
  require every proposal in yours { mine.has(proposal) }

  claim tally(mine).winners.get(slot) == tally(yours).winners.get(slot)
}
