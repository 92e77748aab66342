import ./ballot { Setting }

test "a listing covers 20 bars, with both changes of each, and then names the next" {
  (first, size, more) = each((1, 40, 42), (2, 40, 42), (3, 40, 0), (42, 2, 0), (43, 0, 0))
  winners = List.filled_by(42, i => {
    setting: Setting = if i % 2 == 0 { :tempo(90) } else { :meter(3) }
    Proposal { bar: 2 + i / 2 * 2, setting, revision: 0, author: 1 }
  })

  listing = Listing.new(winners, first)
  expect listing.changes == winners.filter(winner => winner.bar >= first).first_items(size)
  expect listing.more == Bar.of(more)
}
