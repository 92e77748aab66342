test "a packet reads back" (packet: Packet) { expect decode(packet.encode()) == packet }

test "packets look as README.md says" {
  expect Packet { from: 7, message: :hello }.encode() == `{"from":7,"message":"hello"}`
  expect Packet { from: 7, message: :ping(Ping { token: 5, sent: 9 }) }.encode()
    == `{"from":7,"message":{"ping":{"token":5,"sent":9}}}`
}

test "a damaged packet, or a number out of range, is dropped" {
  expect decode(each("", `{"from":7,"mess`, `{"from":-1,"message":"hello"}`)) is none
}
