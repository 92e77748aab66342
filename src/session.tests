import ./ballot { Proposal }

fn started() -> Session {
  opening = Pulse { tempo: 120, meter: 4 }
  Session.start(SessionId { started: Moment.epoch(), founder: 1, opening }, 0, latency_ms: 0)
}

fn Outcome.bar(self) -> Bar? {
  if self is :proposed(proposal) { proposal.bar } else { none }
}

test "a change goes to the first barline that gives enough notice" {
  (now, bar) = each((0, 2), (second, 2), (second + 1, 3), (3 * second, 3))
  var session = started()
  session.play_until(now)
  expect session.propose(:tempo(90), 1, notice: second).bar() == bar
}

test "a second thought replaces the first, even if that gave more notice" {
  var session = started()
  _ = session.propose(:tempo(140), 9, notice: each(1, 5) * second)
  _ = session.propose(:tempo(90), 1, notice: second)
  session.play_until(10 * second)
  expect session.report().tempo == 90
}

test "a plain change waits for a plain winner, and a planned one doesn't" {
  var session = started()
  expect session.propose(:tempo(140), 9, notice: 9 * second).bar() == 6
  expect session.propose(:meter(3), 1, notice: second, named: 1) == :too_soon(2)
  expect session.propose(:meter(3), 1, notice: second, named: 2).bar() == 2
  expect session.propose(:tempo(90), 1, notice: second).bar() == 6
  expect session.propose(:tempo(90), 1, notice: second, named: 6).bar() == 6
  expect session.propose(:tempo(80), 1, notice: second).bar() == 2
}

// It's in bar 11 when it hears that the bars since the first were slower.
test "a player doesn't propose a bar that it has already played, unless it's far ahead" {
  (tempo, lag_ms, bar) = each((100, -3600, 12), (30, -54_000, 5))
  var session = started()
  session.play_until(20 * second)
  slower = Tempo.of(Thousandths.units(1000 * tempo)) else panic("that's a tempo")
  _ = session.hear([Proposal { bar: 2, setting: :tempo(slower), revision: 0, author: 2 }])
  expect session.report().position.bar == 11 and session.report().lag / millisecond == lag_ms
  expect session.propose(:meter(3), 1, notice: second).bar() == bar
}

test "a neighbor who is ahead of the timeline gets its notice too, down to a lag_ms of -5000" {
  (lag, bar) = each((-5_000_000, 21), (-5_000_999, 21), (-5_001_000, 18), (-38 * second, 2))
  var session = started()
  ahead = Place { position: Position { bar: 20, meter: 4, ticks: 0 }, elapsed: 38 * second + lag }
  expect session.propose(:meter(3), 1, notice: second, others: [ahead]).bar() == bar
  session = started()
  expect session.propose(:tempo(90), 1, second, [ahead], named: bar - 1) == :too_soon(bar)
  expect session.propose(:tempo(90), 1, second, [ahead], named: bar).bar() == bar
}

test "a neighbor's latency counts toward its lag, and delays nothing once it's far ahead" {
  (lag, bar) = each((-5_000_999, 21), (-5_001_000, 18))
  var session = started()
  elapsed = 38 * second + lag - 500 * millisecond
  ahead = Place { position: Position { bar: 20, meter: 4, ticks: 0 }, elapsed, latency_ms: 500 }
  expect session.propose(:meter(3), 1, notice: 1500 * millisecond, others: [ahead]).bar() == bar
}

test "a full score takes no more changes, and doesn't call them news" {
  var session = started()
  changes = List.filled_by(max_changes + 1, i => {
    Proposal { bar: i + 1, setting: :meter(4), revision: 0, author: 2 }
  })

  expect session.hear(changes).size == max_changes
  expect session.hear(changes).is_empty()
  expect session.propose(:tempo(90), 1, notice: second) is :full
}

test "a full score's changes can be cancelled and replaced, and keep their places" {
  var session = started()
  _ = session.hear(List.filled_by(max_changes, i => {
    Proposal { bar: i + 1, setting: :meter(4), revision: 0, author: 2, is_planned: true }
  }))

  expect session.propose(:tempo(90), 1, second, named: 1) == :too_soon(2)
  expect session.propose(:cancel_tempo, 1, second, named: 9) is :no_change
  expect session.propose(:cancel_meter, 1, second, named: 9).bar() == 9
  expect session.propose(:tempo(90), 1, second, named: 9) is :full
  expect session.propose(:tempo(90), 1, second) is :full
  expect session.propose(:meter(3), 1, second, named: 9).bar() == 9
  expect session.propose(:meter(3), 1, second).bar() == 2
}

// The player is in bar 11, which it began with four beats. By the late news that bar has only one,
// so the time that's left in it says nothing about where it starts.
test "a bar that was begun in too long a meter still counts as reached" {
  var player = started(), neighbor = started()
  late = [Setting.tempo(20), Setting.meter(1)].map(setting => {
    Proposal { bar: 2, setting, revision: 0, author: 2 }
  })

  player.play_until(20 * second)
  _ = player.hear(late)
  _ = neighbor.hear(late)
  ahead = player.report().position
  expect ahead == Position { bar: 11, meter: 4, ticks: 0 }
  expect player.propose(:tempo(90), 1, notice: second).bar() == 12
  expect neighbor.propose(:tempo(90), 1, notice: second, others: [player.place()]).bar() == 12
}
