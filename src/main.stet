// Connects a peer to its sockets and its clock.

// A panic in the shared Node would end the process, so no packet may be able to cause one.
must only panic explicitly

import cli
import io
import net
import serving
import settings
import tasks
import ./ballot { PeerId }
import ./control { Command, Reply }
import ./node { Node, Outgoing }
import ./wire { Packet, greeting_interval, round_interval }

const this_machine: Host = "127.0.0.1"
const max_datagram_size = 1400
const report_interval = 20ms

shared port Local = Node { obey, begin_round, receive }

// Keeps a sequencer on one beat timeline with the rest of an ensemble.
data Options is cli.Cli {
  listen: net.Address,        // where other peers reach this one
  peer: List<settings.Peer>,  // another peer to link to; give this once for each
  control: net.Port,          // where to take the sequencer's commands, on this machine
  sequencer: net.Port?,       // where to send the position every 20 ms, on this machine
}

type Sockets { peers: net.Socket, control: net.Socket }

// Handles each datagram in turn, until the task is canceled or the socket fails.
fn each_datagram(socket: net.Socket, handle: fn(net.Peer, [u8])) {
  loop {
    var bytes = List<u8>()
    match Udp.receive(socket, edit bytes, max_datagram_size) {
      :ok(_, sender) => handle(sender, bytes)
      :refused | :timed_out => {}
      :closed | :canceled | :malformed => return
    }
  }
}

// A datagram that can't be sent is no worse than one that's lost, which a later round makes up for.
fn send_all(socket: net.Socket, all: [Outgoing]) {
  for outgoing in all { _ = Udp.reply(socket, outgoing.to, outgoing.packet.encode()) }
}

fn serve_peers(socket: net.Socket) {
  each_datagram(socket, (sender, bytes) => {
    arrived = Clock.monotonic_micros()
    packet = wire.decode(bytes) else return
    send_all(socket, Local.receive(sender, packet, arrived))
  })
}

fn run_rounds(socket: net.Socket) {
  while tasks.sleep(round_interval) is :woke {
    send_all(socket, Local.begin_round(Clock.monotonic_micros()))
  }
}

// Each peer gets a task of its own, since looking up one's name may be slow. It never stops, so a
// link comes back after a restart or an outage of any length.
fn greet_peers(socket: net.Socket, peers: [settings.Peer], id: PeerId) {
  hello = Packet { from: id, message: :hello }.encode()
  tasks.each_index(peers.size, i => {
    loop {
      _ = Udp.send(socket, peers[i].host, peers[i].port, hello)
      if tasks.sleep(greeting_interval) is not :woke { return }
    }
  })
}

fn obey(sockets: Sockets, command: Command) -> Reply {
  (reply, news) = Local.obey(command, Clock.monotonic_micros(), Clock.now())
  send_all(sockets.peers, news)
  reply
}

fn answer(sockets: Sockets, datagram: [u8]) -> Reply? {
  command = control.parse(datagram) catch refusal { return :refused(refusal) }
  obey(sockets, try command)
}

fn serve_sequencer(sockets: Sockets) {
  each_datagram(sockets.control, (sender, bytes) => {
    if answer(sockets, bytes) is some(reply) {
      _ = Udp.reply(sockets.control, sender, reply.line())
    }
  })
}

// This asks even if no sequencer is listening, so that there's never much playing to make up.
fn keep_time(sockets: Sockets, sequencer: net.Port?) {
  while tasks.sleep(report_interval) is :woke {
    reply = obey(sockets, :locate)
    if sequencer is some(port) {
      _ = Udp.send(sockets.control, this_machine, port, reply.line())
    }
  }
}

// Returns true if it was canceled, and false if a socket failed.
fn serve(options: Options, sockets: Sockets) -> Bool {
  id = Random.below(1 << 53)
  with Local = Node.new(id, Clock.monotonic_micros()) {
    tasks.cancel_when(
      () => tasks.cancel_when(() => serve_peers(sockets.peers), () => serve_sequencer(sockets)),
      () => {
        _ = tasks.all(
          () => greet_peers(sockets.peers, options.peer, id),
          () => run_rounds(sockets.peers),
          () => keep_time(sockets, options.sequencer),
        )
      },
    )
  }

  tasks.is_canceled()
}

fn main() -> u8 {
  options = cli.read<Options>("ensemble") catch e { return cli.report(e) }
  _serving = serving.begin()
  sockets = Sockets {
    peers: net.listen_udp(options.listen.host, options.listen.port),
    control: net.listen_udp(this_machine, options.control),
  }

  Console.line("ready")
  was_told_to_stop =
    tasks.cancel_when(() => serve(options, sockets), () => { _ = Signal.wait_for_term() })
  if was_told_to_stop { 0 } else { io.report(1, "ensemble: a socket failed") }
}
