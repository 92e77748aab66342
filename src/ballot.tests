import random

// The ballot of a peer that has heard these proposals, and has room for them all.
pub fn tally(heard: [Proposal]) -> Ballot {
  var ballot = Ballot.new(heard.size + 1)
  _ = ballot.hear_all(heard)
  ballot
}

fn proposal(bar: Bar, setting: Setting, revision: Revision = 0, author: PeerId = 1) -> Proposal {
  Proposal { bar, setting, revision, author }
}

test "the higher revision wins, then the higher author, and then the higher value" {
  (winner, loser) = each(
    (proposal(5, :tempo(90), revision: 1), proposal(5, :tempo(140), author: 9)),
    (proposal(5, :tempo(90), author: 9), proposal(5, :tempo(140))),
    (proposal(5, :meter(7)), proposal(5, :meter(3))),
  )
  expect tally([winner, loser]).in_order() == [winner]
  expect tally([loser, winner]).in_order() == [winner]
}

test "a tempo and a meter share a barline" {
  heard = [proposal(9, :tempo(60)), proposal(5, :meter(3)), proposal(5, :tempo(90))]
  expect tally(heard).in_order() == [heard[2], heard[1], heard[0]]
}

test "a repeat isn't news" {
  var ballot = Ballot.new(9)
  expect ballot.hear(proposal(5, :meter(3)))
  expect not ballot.hear(proposal(5, :meter(3)))
}

test "any difference in a winner shows in the digest" {
  other = each(
    proposal(6, :meter(3)),
    proposal(5, :meter(4)),
    proposal(5, :cancel_meter),
    proposal(5, :meter(3), revision: 1),
    proposal(5, :meter(3), author: 2),
    Proposal { ..proposal(5, :meter(3)), is_planned: true },
  )
  expect tally([other]).digest != tally([proposal(5, :meter(3))]).digest
}

type EarlyBar = Int where 1 <= it <= 4

test "a full ballot keeps the same winners in any order" (
  drafts: List<(EarlyBar, Setting, PeerId)>,
  seed: u32,
) {
  heard = drafts.map(((bar, setting, author)) => proposal(bar, setting, author: author))
  var shuffled = heard + heard, rng = random.new(seed), ballot = Ballot.new(3)
  rng.shuffle(edit shuffled)
  for one in shuffled { _ = ballot.hear_all([one]) }

  expect ballot.in_order() == tally(heard).in_order().first_items(3)
  expect ballot.digest == tally(ballot.in_order()).digest
}

test "a full ballot gives up its latest winner for an earlier one, and for no other" {
  var ballot = Ballot.new(2)
  (early, middle, late) = (proposal(3, :meter(3)), proposal(5, :tempo(90)), proposal(5, :meter(7)))
  expect ballot.hear_all([late, middle, early]) == [middle, early]
  expect ballot.hear_all([proposal(5, :meter(7), revision: 1), early]).is_empty()
  expect ballot.in_order() == [early, middle]
}
