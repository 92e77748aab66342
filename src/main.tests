// These tests run the real main on a simulated network and clock.
import server/scenarios {
  checkpoint, move_clock, send_sigterm, udp_connect_to, udp_listen_at, wait, write_bytes,
}
import ./ballot { Proposal, tally }
import ./music { Position, Pulse }
import ./session { SessionId, Status }
import ./wire { Changes, Message, Pong }

with scenarios

fn with_server(scenario: fn()) {
  settings = "--listen 127.0.0.1:7000 --peer 127.0.0.1:7001 --control 8090 --sequencer 9000"
  scenarios.run(main, settings: settings.words().list(), () => {
    udp_connect_to("composer", 8090)
    wait(2s)  // It won't start until it has listened for this long.
    scenario()
  })
}

// Sends a command, and returns the reply, which is empty if there's none.
fn ask(command: Str) -> Text { write_bytes("composer", command, 100ms).bytes().utf8_lossy() }

// The test plays the peer that's named by --peer. This waits for the next message to it.
fn hear() -> Message {
  packet = wire.decode(write_bytes("neighbor", [], 1s).bytes()) else panic("nothing was sent")
  packet.message
}

// Sends a message from that peer, without waiting for an answer.
fn tell(message: Message) {
  _ = write_bytes("neighbor", Packet { from: 1, message }.encode(), 0s)
}

test "a peer counts while it answers pings, and is forgotten when it stops" {
  with_server(() => {
    udp_listen_at("neighbor", 7001)
    expect hear() is :hello
    tell(:hello)
    for _ in 0..4 {
      if hear() is :ping(ping) { tell(:pong(Pong { ping, clock: 0 })) }
    }

    expect ask("where") == "waiting peers=1\n"
    wait(11s)
    expect ask("where") == "waiting peers=0\n"
  })
}

const their_session = SessionId {
  started: Moment.epoch(),
  founder: 1,
  opening: Pulse { tempo: 120, meter: 4 },
}

// Answers this many pings as a peer that has these changes. Its clock counts from bar 1, which
// began a minute before the test's clock read `since`.
fn play_along(pings: Int, since: Int, changes: [Proposal]) {
  var answered = 0
  while answered < pings {
    :ping(ping) = hear() else continue
    elapsed = (checkpoint().at - since + 60_000) * 1000
    position = Position { bar: 1, meter: 4, ticks: 0 }
    status = Status { session: their_session, elapsed, position, digest: tally(changes).digest }
    tell(:pong(Pong { ping, clock: elapsed, status }))
    answered += 1
  }
}

test "a peer joins only with all the changes, and tells its neighbor of its own" {
  with_server(() => {
    udp_listen_at("neighbor", 7001)
    expect hear() is :hello
    tell(:hello)
    since = checkpoint().at
    slower = Proposal { bar: 11, setting: :tempo(60), revision: 0, author: 1 }
    play_along(5, since, [slower])
    expect ask("where") == "waiting peers=1\n"
    tell(:changes(Changes { session: their_session, proposals: [slower] }))
    play_along(1, since, [slower])

    // Ten bars took 20 seconds, ten more took 40, and bar 22 is over a second away.
    line = ask("where")
    expect line.starts_with("position bar=21 beat=2.") and line.contains(" meter=4 tempo=60.000 ")
    expect ask("meter 3") == "ok bar=22\n"
    var message = hear()
    while message is :hello | :ping(_) { message = hear() }

    :changes(changes) = message else panic("it sent a pong")
    expect changes.session == their_session
    expect changes.proposals.map(change => (change.bar, change.setting)) == [(22, :meter(3))]
  })
}

test "a peer whose calendar gains on its steady clock takes that for a sleep" {
  with_server(() => {
    udp_listen_at("neighbor", 7001)
    expect hear() is :hello
    tell(:hello)
    play_along(6, checkpoint().at, [])
    expect ask("tempo 100").starts_with("ok ")
    move_clock(10m)
    expect ask("tempo 60").starts_with("refused listening: ")

    // The neighbor never answers again.
    wait(12s)
    expect ask("tempo 60").starts_with("refused cut_off: ")
    wait(50s)
    expect ask("tempo 60").starts_with("ok ")
  })
}

test "a datagram that isn't a packet doesn't stop a peer from hearing the next" {
  with_server(() => {
    udp_listen_at("neighbor", 7001)
    expect hear() is :hello
    _ = write_bytes("neighbor", each("where", `{"from":1,"mess`, "x".repeat(2000)), 0s)
    tell(:hello)
    expect hear() is :ping(_)
  })
}

test "a new peer has no position" {
  with_server(() => { expect ask("where\n") == "waiting peers=0\n" })
}

test "the music starts once, and runs at its tempo" {
  with_server(() => {
    expect ask("start 120 0").starts_with("refused bad_meter: ")
    expect ask("start 120 4") == "ok bar=1\n"
    wait(5s)
    line = ask("where")
    expect line.starts_with("position bar=3 beat=3.00")  // The datagrams take a few milliseconds.
    expect line.ends_with(
      " meter=4 tempo=120.000 pace=120.000 lag_ms=0 peers=0 next_meter=4 next_tempo=120.000\n"
    )
    expect ask("start 90 3").starts_with("refused already_started: ")
  })
}

test "a new tempo and meter wait for their barline" {
  with_server(() => {
    expect ask("tempo 60").starts_with("refused not_started: ")
    expect ask("start 120 4") == "ok bar=1\n"
    wait(1500ms)
    expect ask("tempo 60") == "ok bar=3\n"
    expect ask("meter 7") == "ok bar=3\n"
    wait(2400ms)
    expect ask("where").contains(" meter=4 tempo=120.000 ")
    wait(200ms)
    expect ask("where").contains(" meter=7 tempo=60.000 ")
  })
}

test "plan lists the changes after this bar, or from any other" {
  with_server(() => {
    expect ask(each("plan", "plan 1")).starts_with("refused not_started: ")
    expect ask("start 120 4") == "ok bar=1\n"
    expect ask("plan") == "changes\n"
    expect ask("meter 4") == "ok bar=2\n"
    expect ask("tempo 132.5") == "ok bar=2\n"
    expect ask("plan") == "changes 2:tempo=132.500 2:meter=4\n"
    wait(2s)
    expect ask("plan") == "changes\n" and ask("plan 3") == "changes\n"
    expect ask("plan 2") == "changes 2:tempo=132.500 2:meter=4\n"
  })
}

test "a latency is checked and kept, even just after launch" {
  scenarios.run(main, settings: ["--listen", "127.0.0.1:7000", "--control", "8090"], () => {
    udp_connect_to("composer", 8090)
    expect ask("latency") == "ok latency=0\n"
    for ms in [500, 0, 35] { expect ask("latency {ms}") == "ok latency={ms}\n" }

    for word in ["-1", "501", "2.5", "x"] {
      expect ask("latency {word}").starts_with("refused bad_latency: ")
    }

    for words in ["1 2", "x y"] {
      expect ask("latency {words}").starts_with("refused bad_arguments: ")
    }

    expect ask("latency") == "ok latency=35\n"
    expect ask("where") == "waiting peers=0\n"
  })
}

test "the positions that the sequencer is sent are ahead by its latency" {
  with_server(() => {
    expect ask("latency 200") == "ok latency=200\n"
    wait(17ms)  // That took 3 ms, so the music begins just as a position is sent.
    expect ask("start 60 4") == "ok bar=1\n"
    udp_listen_at("sequencer", 9000)
    line = write_bytes("sequencer", [], 1s).bytes().utf8_lossy()
    expect line.starts_with("position bar=1 beat=1.220 meter=4 tempo=60.000 pace=60.000 lag_ms=0 ")
  })
}

test "the sequencer is told the position every 20 ms" {
  with_server(() => {
    expect ask("start 60 4") == "ok bar=1\n"
    udp_listen_at("sequencer", 9000)
    for beat in ["1.020", "1.040", "1.060"] {
      line = write_bytes("sequencer", [], 1s).bytes().utf8_lossy()
      expect line.starts_with("position bar=1 beat={beat} ")
    }
  })
}

test "the sequencer is told of a change during the bar before it" {
  with_server(() => {
    expect ask("start 120 4") == "ok bar=1\n"
    wait(1500ms)
    expect ask("tempo 60") == "ok bar=3\n"
    expect ask("meter 7") == "ok bar=3\n"
    expect ask("where").ends_with(" next_meter=4 next_tempo=120.000\n")
    wait(500ms)
    udp_listen_at("sequencer", 9000)
    for line in [ask("where"), write_bytes("sequencer", [], 1s).bytes().utf8_lossy()] {
      expect line.starts_with("position bar=2 ") and line.contains(" meter=4 tempo=120.000 ")
      expect line.ends_with(" next_meter=7 next_tempo=60.000\n")
    }
  })
}

test "a datagram that isn't a command gets no reply" {
  with_server(() => { expect ask("waiting\n") == "" })
}

test "a shutdown is prompt and clean" {
  with_server(() => {
    since = checkpoint()
    send_sigterm()
    expect since.exit_codes() == [0] and checkpoint().at - since.at < 1000
  })
}
