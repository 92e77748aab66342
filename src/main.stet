// Connects a peer to its sockets and its clock.
import cli
import io
import net
import serving
import tasks
import ./control { Reply }
import ./node { Node }

const this_machine: Host = "127.0.0.1"
const max_datagram_size = 1400
const report_interval = 20ms

shared port Local = Node { obey }

// Keeps a sequencer on one beat timeline with the rest of an ensemble.
data Options is cli.Cli {
  control: net.Port,     // where to take the sequencer's commands, on this machine
  sequencer: net.Port?,  // where to send the position every 20 ms, on this machine
}

// Handles each datagram in turn, until the task is canceled or the socket fails.
fn each_datagram(socket: net.Socket, handle: fn(net.Peer, [u8])) {
  loop {
    var bytes = List<u8>()
    match Udp.receive(socket, edit bytes, max_datagram_size) {
      :ok(_, sender) => handle(sender, bytes)
      :refused | :timed_out => {}
      :closed | :canceled | :malformed => return
    }
  }
}

fn answer(datagram: [u8]) -> Reply? {
  command = control.parse(datagram) catch refusal { return :refused(refusal) }
  Local.obey(try command, Clock.monotonic_micros())
}

fn serve_sequencer(socket: net.Socket) {
  each_datagram(socket, (sender, bytes) => {
    if answer(bytes) is some(reply) { _ = Udp.reply(socket, sender, reply.line()) }
  })
}

fn keep_time(socket: net.Socket, sequencer: net.Port?) {
  while tasks.sleep(report_interval) is :woke {
    reply = Local.obey(:locate, Clock.monotonic_micros())
    if sequencer is some(port) { _ = Udp.send(socket, this_machine, port, reply.line()) }
  }
}

// Returns true if it was canceled, and false if a socket failed.
fn serve(options: Options, control_socket: net.Socket) -> Bool {
  with Local = Node.new(Random.below(1 << 53)) {
    tasks.cancel_when(
      () => serve_sequencer(control_socket),
      () => keep_time(control_socket, options.sequencer),
    )
  }

  tasks.is_canceled()
}

fn main() -> u8 {
  options = cli.read<Options>("ensemble") catch e { return cli.report(e) }
  _serving = serving.begin()
  control_socket = net.listen_udp(this_machine, options.control)
  Console.line("ready")
  was_told_to_stop =
    tasks.cancel_when(() => serve(options, control_socket), () => { _ = Signal.wait_for_term() })
  if was_told_to_stop { 0 } else { io.report(1, "ensemble: a socket failed") }
}
