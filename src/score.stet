// The changes that a peer has heard, and the timeline that they make.
import ./ballot { Ballot, Digest, PeerId, Proposal, Revision, Setting }
import ./music { Bar, Pulse }
import ./timeline { Timeline }

// This is enough for a change in every bar for eleven hours, at 120 with four beats to a bar.
pub const max_changes = 20_000

pub type Score {
  opening: Pulse,
  ballot: Ballot,
  pub readonly changes: List<Proposal>,  // the ballot's winners, in order
  pub readonly timeline: Timeline,
}

pub fn Score.new(opening: Pulse, take ballot: Ballot) -> Score {
  changes = ballot.in_order()
  Score { opening, ballot, timeline: Timeline.new(opening, changes), changes }
}

pub fn Score.digest(self) -> Digest { @ballot.digest }

// Returns the proposals that were news.
pub fn Score.hear(edit self, proposals: [Proposal]) -> List<Proposal> {
  news = @ballot.hear_all(proposals)
  if not news.is_empty() {
    @changes = @ballot.in_order()
    @timeline = Timeline.new(@opening, @changes)
  }

  news
}

// Makes a proposal that beats any that's been heard for its slot, or none if there's no room.
pub fn Score.draft(self, bar: Bar, setting: Setting, author: PeerId) -> Proposal? {
  claim if result is some(draft) { draft.bar == bar and draft.setting == setting }
  claim if result is some(draft) and @ballot.winners.get(draft.slot()) is some(rival) {
    draft.beats(rival)
  }

  first = Proposal { bar, setting, revision: 0, author }
  if @ballot.winners.get(first.slot()) is some(rival) {
    return Proposal { ..first, revision: try Revision.of(rival.revision + 1) }
  }

  if @changes.size < max_changes { first } else { none }
}
