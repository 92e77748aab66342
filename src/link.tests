test "only the first pong to a newer ping counts" {
  var link = Link.new(token: 5, now: 0)
  earlier = Pong { ping: link.ping(100), clock: 0 }
  later = Pong { ping: link.ping(200), clock: 0 }
  expect not link.hear_pong(Pong { ping: Ping { token: 6, sent: 200 }, clock: 0 }, 300)
  expect not link.hear_pong(later, each(199, 201 + patience))
  expect not link.is_up(300)

  expect link.hear_pong(later, 300)
  expect link.is_up(300) and link.round_trip == 100
  expect not link.hear_pong(later, 400) and not link.hear_pong(earlier, 400)
}
