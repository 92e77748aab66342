// A round trip that starts at `sent`, to a clock that's `offset` ahead.
fn trip(sent: Micros, offset: Int, out: Int = millisecond, back: Int = millisecond) -> Sample {
  Sample.new(sent, sent + out + offset, sent + out + back)
}

fn settled_at(offset: Int) -> Estimate {
  var estimate = Estimate.new()
  for i in 0..samples_to_settle {
    expect estimate.settled() is none
    estimate.add(trip(i * second, offset))
  }

  estimate
}

test "a minute of one-way congestion doesn't move the estimate" {
  var estimate = settled_at(7 * second)
  for i in 4..64 {
    estimate.add(trip(i * second, 7 * second, out: 400 * millisecond))
  }

  expect estimate.settled()?.offset == 7 * second
}

test "the estimate follows a clock that drifts" {
  var estimate = settled_at(0)
  for i in 0..1000 { estimate.add(trip((4 + i) * second, i * 100)) }

  expect estimate.settled()?.offset == 99_900
}

test "a clock that has leapt is measured afresh, even by slower trips" {
  var estimate = settled_at(60 * second)
  for i in 4..8 {
    estimate.add(trip(i * second, 0, out: 9 * millisecond, back: 9 * millisecond))
    expect estimate.settled()?.offset == if i == 7 { 0 } else { none }
  }
}

test "peers that are close move toward each other, and one that slept moves alone" {
  expect steer(0, 8000, error: 500, lead: -7500, neighbors: 1) == 2000
  expect steer(8000, 0, error: 500, lead: 7500, neighbors: 2) == 7000
  expect steer(60 * second, 0, error: 500, lead: 59 * second, neighbors: 2) == 0
  expect steer(0, 60 * second, error: 500, lead: -61 * second, neighbors: 2) == 0
}

test "a neighbor that's ahead only by the estimate of its clock isn't followed" {
  expect steer(second, 0, error: 500, lead: each(-500, far_apart), neighbors: 2) == second
}

test "a gap that may be all error pulls only a little" {
  expect steer(0, 200 * millisecond, error: 200 * millisecond, lead: 0, neighbors: 1) == 2500
  expect steer(0, -400 * millisecond, error: 200 * millisecond, lead: 0, neighbors: 1) == -2500
  expect steer(
    0,
    -220 * millisecond,
    error: 200 * millisecond,
    lead: 20 * millisecond,
    neighbors: 1,
  ) == -7500
}

test "only a calendar that gains on the steady clock shows a sleep" {
  earlier = Reading { steady: second, date: Moment.from_ms(5000) }
  (date, has_slept) = each((0, false), (6000, false), (6099, false), (6100, true))
  expect Reading { steady: 2 * second, date: Moment.from_ms(date) }.shows_sleep_since(earlier)
    == has_slept
}
