// Connects a peer to its sockets and its clock.
import cli
import io
import net
import serving
import tasks
import ./control

const this_machine: Host = "127.0.0.1"
const max_datagram_size = 1400

// Keeps a sequencer on one beat timeline with the rest of an ensemble.
data Options is cli.Cli {
  control: net.Port,  // where to take the sequencer's commands, on this machine
}

// Handles each datagram in turn, until the task is canceled or the socket fails.
fn each_datagram(socket: net.Socket, handle: fn(net.Peer, [u8])) {
  loop {
    var bytes = List<u8>()
    match Udp.receive(socket, edit bytes, max_datagram_size) {
      :ok(_, sender) => handle(sender, bytes)
      :refused | :timed_out => {}
      :closed | :canceled | :malformed => return
    }
  }
}

fn serve_sequencer(socket: net.Socket) {
  each_datagram(socket, (sender, bytes) => {
    reply: control.Reply = match control.parse(bytes) else return {
      :locate => :waiting
    }

    _ = Udp.reply(socket, sender, reply.line())
  })
}

// Returns true if it was canceled, and false if a socket failed.
fn serve(control_socket: net.Socket) -> Bool {
  serve_sequencer(control_socket)
  tasks.is_canceled()
}

fn main() -> u8 {
  options = cli.read<Options>("ensemble") catch e { return cli.report(e) }
  _serving = serving.begin()
  control_socket = net.listen_udp(this_machine, options.control)
  Console.line("ready")
  was_told_to_stop =
    tasks.cancel_when(() => serve(control_socket), () => { _ = Signal.wait_for_term() })
  if was_told_to_stop { 0 } else { io.report(1, "ensemble: a socket failed") }
}
