// One peer, and whatever a stranger may send it. AGENTS.md says where a whole band is tested.
import net { fake_sender }

// The stranger answers pings properly, so that whatever else it says is believed.
test "no packets can crash a peer, or make it send one that can't be read" (
  lies: List<(Status, Micros, List<Proposal>, Setting, Bar)>,
) {
  stranger = fake_sender([10, 0, 0, 9], 7000)
  var node = Node.new(1, 0), now = 0
  _ = node.receive(stranger, Packet { from: 2, message: :hello }, now)
  for (lie, clock, proposals, setting, bar) in lies {
    status = Status { ..lie, digest: ballot.tally(proposals).digest }
    changes = Changes { session: status.session, proposals }
    for round in 0..5 {
      now += 250 * millisecond
      :ping(ping) = node.begin_round(now)[0].packet.message else panic("a round is all pings")
      pong = Pong { ping, clock: min(clock + round * 250 * millisecond, 1 << 53), status }
      var sent = node.receive(stranger, Packet { from: 2, message: :pong(pong) }, now)
      sent += node.receive(stranger, Packet { from: 2, message: :changes(changes) }, now)
      sent += node.receive(stranger, Packet { from: 2, message: :ping(ping) }, now)
      for command in [Command.propose(setting, none), :propose(setting, bar), :list(none)] {
        sent += node.obey(command, now, Moment.epoch()).1
      }

      expect sent.all(outgoing => wire.decode(outgoing.packet.encode()) == outgoing.packet)
    }
  }
}

test "a peer doesn't link to itself, or to more than its quota" {
  var node = Node.new(1, 0)
  _ = node.receive(fake_sender([10, 0, 0, 1], 1), Packet { from: 1, message: :hello }, 0)
  expect node.begin_round(0).is_empty()
  for port in 0..100 {
    _ = node.receive(fake_sender([10, 0, 0, 2], u16(port)), Packet { from: 2, message: :hello }, 0)
  }

  expect node.begin_round(0).size == max_links
  expect node.begin_round(11 * second).is_empty()
}
