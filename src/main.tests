// These tests run the real main on a simulated network and clock.
import server/scenarios { checkpoint, send_sigterm, udp_connect_to, write_bytes }

with scenarios

fn with_server(scenario: fn()) {
  scenarios.run(main, settings: ["--control", "8090"], () => {
    udp_connect_to("composer", 8090)
    scenario()
  })
}

// Sends a command, and returns the reply, which is empty if there's none.
fn ask(command: Str) -> Text { write_bytes("composer", command, 100ms).bytes().utf8_lossy() }

test "a new peer has no position" {
  with_server(() => { expect ask("where\n") == "waiting\n" })
}

test "a datagram that isn't a command gets no reply" {
  with_server(() => { expect ask("waiting\n") == "" })
}

test "a shutdown is prompt and clean" {
  with_server(() => {
    since = checkpoint()
    send_sigterm()
    expect since.exit_codes() == [0] and checkpoint().at - since.at < 1000
  })
}
