test "the latest change is in every round, and the rest all get their turn" {
  size = each(1, 8, 9, 10, 11, 328, 329, 330, 331, 1005)
  changes =
    List.filled_by(size, i => Proposal { bar: i + 1, setting: :meter(3), revision: 0, author: 1 })
  var repair = Repair.new(), bars = Set<Int>()
  for _ in 0..1 + size.ceil_div(page_size * 40) {
    repair.note_round_trip(0)
    pages = repair.pages(changes, :newcomer)
    expect pages[0].last() == changes.last()
    expect pages.size <= 1 + flow.max_pages and pages.all(page => 1 <= page.size <= page_size)
    for page in pages { bars.extend(page.map(change => Int(change.bar))) }
  }

  expect bars.size == size
}

test "pressing changes are in every round, and don't crowd the rest out of a short burst" {
  changes = List.filled_by(100, i => {
    Proposal { bar: i + 1, setting: :meter(3), revision: 0, author: 1, is_planned: i != 5 }
  })

  var repair = Repair.new(), bars = Set<Int>()
  for _ in 0..200 {
    pages = repair.pages(changes, :player, pressing: changes[40..70])
    expect pages[0].has(changes[5]) and pages.all(page => 1 <= page.size <= page_size)
    expect changes[40..70].all(change => pages.any(page => page.has(change)))
    for page in pages[..2] { bars.extend(page.map(change => Int(change.bar))) }
  }

  expect bars.size == 100
}

test "a neighbor who has more changes is sent the urgent ones, and one page of the rest" {
  changes = List.filled_by(100, i => {
    Proposal { bar: i + 1, setting: :meter(3), revision: 0, author: 1, is_planned: i != 99 }
  })

  var repair = Repair.new()
  for turn in 0..12 {
    expect repair.pages(changes, :source) == [[changes[99]], copy changes[8 * turn..8 * turn + 8]]
  }
}
