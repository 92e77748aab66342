fn rounds(edit flow: Flow, trips: [Micros]) -> List<Int> {
  var sent = List<Int>()
  for trip in trips {
    flow.note_round_trip(trip * millisecond)
    sent.push(flow.allow(1000, guess: 15))
  }

  sent
}

test "a link with no queue soon gets the most, however long it is" {
  var flow = Flow.new()
  expect rounds(edit flow, [each(0, 900); 5]) == [21, 29, 39, 48, 48]
}

test "a queue holds the pages back, and the link then gets about what it carried" {
  var flow = Flow.new()
  expect rounds(edit flow, [40, 450, 290, 40]) == [21, 1, 1, 11]
}

test "a link that was idle begins again from the guess" {
  var flow = Flow.new()
  _ = rounds(edit flow, [0; 5])
  flow.note_round_trip(0)
  expect rounds(edit flow, [0]) == [21]
}

test "a link whose route has got longer isn't held back for good" {
  var flow = Flow.new()
  _ = rounds(edit flow, [40; 5])
  expect rounds(edit flow, [540; 100]).last() is some(pages) and pages > 1
}
