test "the latest change is in every round, and the rest all get their turn" {
  size = each(1, 8, 9, 10, 11, 328, 329, 330, 331, 1005)
  changes =
    List.filled_by(size, i => Proposal { bar: i + 1, setting: :meter(3), revision: 0, author: 1 })
  var repair = Repair.new(), bars = Set<Int>()
  for _ in 0..size.ceil_div(page_size * pages_per_round) {
    pages = repair.pages(changes)
    expect pages[0].last() == changes.last()
    expect pages.size <= 1 + pages_per_round and pages.all(page => 1 <= page.size <= page_size)
    for page in pages { bars.extend(page.map(change => Int(change.bar))) }
  }

  expect bars.size == size
}
