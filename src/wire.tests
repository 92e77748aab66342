import ./music { Pulse, max_bar }

test "a packet reads back" (packet: Packet) { expect decode(packet.encode()) == packet }

test "packets look as README.md says" {
  expect Packet { from: 7, message: :hello }.encode() == `{"from":7,"message":"hello"}`
  expect Packet { from: 7, message: :ping(Ping { token: 5, sent: 9 }) }.encode()
    == `{"from":7,"message":{"ping":{"token":5,"sent":9}}}`
}

test "a pong from a peer that knows nothing of latency has none" {
  text = `{"from":7,"message":{"pong":{"ping":{"token":5,"sent":9},"clock":9,"status":{"session":`
    + `{"started":"2027-01-06T12:00:00Z","founder":7,"opening":{"tempo":120,"meter":4}},`
    + `"elapsed":0,"position":{"bar":1,"meter":4,"ticks":0},"digest":0}}}}`
  expect decode(text)?.message is some(:pong(pong)) and pong.status?.latency_ms == 0
}

test "a damaged packet, or a number out of range, is dropped" {
  expect decode(each("", `{"from":7,"mess`, `{"from":-1,"message":"hello"}`)) is none
}

test "the largest page fits any path" {
  author = (1 << 53) - 1
  proposal = Proposal { bar: max_bar, setting: :tempo(1000), revision: 1_000_000_000, author }
  opening = Pulse { tempo: 1000, meter: 64 }
  session = SessionId { started: Moment.from_ms(-500_000_000_000_000), founder: author, opening }
  changes = Changes { session, proposals: List.filled(page_size, proposal) }
  expect Packet { from: author, message: :changes(changes) }.encode().size <= 1232
}
