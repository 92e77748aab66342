test "only the first pong to a newer ping counts" {
  var link = Link.new(token: 5, now: 0)
  earlier = Pong { ping: link.ping(100), clock: 0 }
  later = Pong { ping: link.ping(200), clock: 0 }
  expect not link.hear_pong(Pong { ping: Ping { token: 6, sent: 200 }, clock: 0 }, 300)
  expect not link.hear_pong(later, each(199, 201 + patience))
  expect not link.is_up(300)

  expect link.hear_pong(later, 300)
  expect link.is_up(300) and link.round_trip == 100
  expect not link.hear_pong(later, 400) and not link.hear_pong(earlier, 400)
}

fn answered(edit link: Link, sent: Micros, now: Micros, status: Status? = none) {
  expect link.hear_pong(Pong { ping: link.ping(sent), clock: 0, status }, now)
}

test "a slow round trip is remembered for a while, and then forgotten" {
  var link = Link.new(token: 5, now: 0)
  answered(edit link, 0, second)
  answered(edit link, 2 * second, 2 * second + 100)
  expect link.round_trip == 875_000
  for i in 3..100 { answered(edit link, i * second, i * second + 100) }

  expect link.round_trip == 100
}

test "a status counts only for its own session, and while the link is up" (status: Status) {
  var link = Link.new(token: 5, now: 0)
  answered(edit link, 0, 100, status)
  expect link.status_in(status.session, patience) == status
  expect link.status_in(status.session, patience + 1) is none
  expect link.status_in(SessionId { ..status.session, founder: status.session.founder ^ 1 }, 100)
    is none
}
