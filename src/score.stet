// The changes that a peer has heard, and the timeline that they make.
import ./ballot {
  Ballot, Digest, PeerId, Proposal, Revision, Setting, Slot, have_heard_the_same, lists_winners,
  max_revision,
}
import ./music { Bar, Pulse }
import ./timeline { Timeline, pulse_after }

// This is enough for a change in every bar for eleven hours, at 120 with four beats to a bar.
pub const max_changes = 20_000
const max_newest = 8

pub type Score {
  pub readonly opening: Pulse,
  pub readonly ballot: Ballot,
  pub readonly changes: List<Proposal>,  // the ballot's winners, in order
  pub readonly timeline: Timeline,
  pub readonly newest: List<Proposal> = [],  // the winners that were heard last
}
  claim @ballot.limit == max_changes
  // The list and the timeline are never out of date.
  claim lists_winners(@changes, @ballot.winners)
  claim every bar: Bar {
    @timeline.pulse_at(bar) == pulse_after(@opening, @changes, bar)
  }

pub fn Score.new(opening: Pulse, take ballot: Ballot) -> Score {
  require ballot.limit == max_changes

  claim result.opening == opening and identical(result.ballot, old ballot)

  changes = ballot.in_order()
  Score { opening, ballot, timeline: Timeline.new(opening, changes), changes }
}

pub fn Score.digest(self) -> Digest { @ballot.digest }

// Returns the proposals that were news.
pub fn Score.hear(edit self, proposals: [Proposal]) -> List<Proposal> {
  claim @opening == old @opening and @ballot.heard == old @ballot.heard + proposals
  claim every slot, winner in @ballot.winners {
    (old @ballot).winners.get(slot) == winner or result.has(winner)
  }

  news = @ballot.hear_all(proposals)
  if not news.is_empty() {
    @changes = @ballot.in_order()
    @timeline = Timeline.new(@opening, @changes)
    @newest.retain(change => @ballot.winners.get(change.slot()) == change)
    @newest = copy (@newest + news).last_items(max_newest)
  }

  news
}

// It has no room for another slot, or one of its slots has had its last revision.
pub spec fn Score.is_full(self) -> Bool {
  @changes.size == max_changes or any change in @changes { change.revision == max_revision }
}

// It has no room for another proposal in this slot.
pub spec fn Score.is_full_at(self, slot: Slot) -> Bool {
  winner = @ballot.winners.get(slot) else return @changes.size == max_changes
  winner.revision == max_revision
}

pub spec fn Score.has_no_plain_after(self, bar: Bar) -> Bool {
  every change in @changes {
    if change.is_plain() { change.bar <= bar }
  }
}

// Returns bar 1 if no plain change is a winner.
pub fn Score.latest_plain_bar(self) -> Bar {
  claim every bar: Bar { @has_no_plain_after(bar) == (result <= bar) }

  @changes.last_where(change => change.is_plain())?.bar else 1
}

// How many of the changes have their barlines at or before this time.
pub fn Score.count_due_by(self, time: Int) -> Size {
  claim result <= @changes.size
  claim every i in 0..@changes.size {
    (@timeline.start_of(@changes[i].bar) <= time) == (i < result)
  }

  prove every j in 0..@changes.size {
    every i in 0..j {
      @timeline.start_of(@changes[i].bar) <= @timeline.start_of(@changes[j].bar)
    }
  } by {
    timeline.starts_are_in_order(@timeline, @changes[j].bar)
  }

  @changes.partition_point(change => @timeline.start_of(change.bar) <= time)
}

// The slot has a winner that could be cancelled.
pub fn Score.has_change_at(self, slot: Slot) -> Bool {
  @ballot.winners.get(slot) is some(winner) and not winner.setting.is_cancellation()
}

// Makes a proposal that beats any that's been heard for its slot, or none if there's no room.
pub fn Score.draft(
  self,
  bar: Bar,
  setting: Setting,
  author: PeerId,
  is_planned: Bool,
) -> Proposal? {
  claim if result is some(draft) {
    draft.bar == bar and draft.setting == setting and draft.is_planned == is_planned
  }

  claim if result is some(draft) { @ballot.has_place_for(draft) } else { @is_full() }
  claim (result is none) == @is_full_at(setting.slot_at(bar))

  first = Proposal { bar, setting, revision: 0, author, is_planned }
  if @ballot.winners.get(first.slot()) is some(rival) {
    return Proposal { ..first, revision: try Revision.of(rival.revision + 1) }
  }

  if @changes.size < max_changes { first } else { none }
}

// Of the winners for a meter, or of those for a tempo, this is the latest at or before the bar
// that isn't a cancellation.
spec fn latest_setting(winners: Map<Slot, Proposal>, bar: Bar, is_meter: Bool) -> Setting? {
  decreases bar

  if winners.get(Slot { bar, is_meter }) is some(winner)
      and winner.setting is :tempo(_) | :meter(_) {
    return winner.setting
  }

  if bar == 1 { none } else { latest_setting(winners, bar - 1, is_meter) }
}

// Each bar has the tempo and the meter of the latest winners at or before it, or else the
// opening's.
pub proof fn plays_the_latest_winners(score: Score, bar: Bar) {
  decreases bar

  spec pulse = score.timeline.pulse_at(bar)
  claim Setting.tempo(pulse.tempo)
    == (latest_setting(score.ballot.winners, bar, is_meter: false) else :tempo(score.opening.tempo))
  claim Setting.meter(pulse.meter)
    == (latest_setting(score.ballot.winners, bar, is_meter: true) else :meter(score.opening.meter))

  changes_at_barline(score.opening, score.changes, bar)
  if bar > 1 { plays_the_latest_winners(score, bar - 1) }
}

// A bar differs from the one before it by just the changes at its barline.
proof fn changes_at_barline(opening: Pulse, changes: [Proposal], bar: Bar) {
  require every j in 0..changes.size {
    every i in 0..j { changes[i].slot().rank() < changes[j].slot().rank() }
  }

  spec pulse = pulse_after(opening, changes, bar)
  spec before = pulse_after(opening, changes, bar - 1)
  claim pulse_after(opening, changes, 0) == opening
  claim every change in changes {
    if change.bar == bar and not change.setting.is_cancellation() {
      change.setting == :tempo(pulse.tempo) or change.setting == :meter(pulse.meter)
    }
  }

  claim pulse.tempo == before.tempo or any change in changes {
    change.slot() == Slot { bar, is_meter: false } and change.setting is :tempo(_)
  }

  claim pulse.meter == before.meter or any change in changes {
    change.slot() == Slot { bar, is_meter: true } and change.setting is :meter(_)
  }

  if changes.size > 0 {
    changes_at_barline(opening, changes[..changes.size - 1], bar)
  }
}

// Peers that began alike and have heard the same proposals have the same digest, and give every bar
// the same tempo, meter and start.
pub proof fn same_timeline(mine: Score, yours: Score, bar: Bar) {
  require mine.opening == yours.opening, have_heard_the_same(mine.ballot, yours.ballot)
  decreases bar

  claim mine.digest() == yours.digest()
  claim mine.timeline.pulse_at(bar) == yours.timeline.pulse_at(bar)
  claim mine.timeline.start_of(bar) == yours.timeline.start_of(bar)

  ballot.same_winners(mine.ballot, yours.ballot)
  ballot.same_digest(mine.ballot, yours.ballot)
  same_settings(mine.ballot.winners, yours.ballot.winners, bar)
  plays_the_latest_winners(mine, bar)
  plays_the_latest_winners(yours, bar)
  timeline.bars_are_end_to_end(mine.timeline, max(bar - 1, 1))
  timeline.bars_are_end_to_end(yours.timeline, max(bar - 1, 1))
  if bar > 1 { same_timeline(mine, yours, bar - 1) }
}

proof fn same_settings(mine: Map<Slot, Proposal>, yours: Map<Slot, Proposal>, bar: Bar) {
  require mine == yours
  decreases bar

  claim latest_setting(mine, bar, is_meter: false) == latest_setting(yours, bar, is_meter: false)
  claim latest_setting(mine, bar, is_meter: true) == latest_setting(yours, bar, is_meter: true)

  if bar > 1 { same_settings(mine, yours, bar - 1) }
}
