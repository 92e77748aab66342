import clock as system_clock { FakeRandom }
import net { fake_sender }
import ./band { Band, Network, all_linked, ann, band_playing, band_waiting, bob, cat, dan, eve }
import ./inputs { AnnOrBob, Loss, SlowDelay, UsualMeter, UsualTempo, Who }
import ./music { Bar, Tempo, Thousandths }

test "the player who started can restart, and can't start again" {
  var band = band_playing(all_linked(3), until: 10s)
  band.restart(ann)
  expect band.command(ann, "start 60 3") == :refused(:listening)
  band.run(3s)
  expect band.command(ann, "start 60 3") == :refused(:already_started)
  band.expect_together()
}

test "a change reaches the far end of a chain before its barline" {
  var band = band_playing(all_linked(2), until: 10s)
  for last in [bob, cat, dan] { band.add_player([last]) }

  band.run(4500ms)
  expect band.command(eve, "tempo 90") == :accepted(9)
  expect band.command(ann, "meter 5") == :accepted(9)
  for _ in 0..50 {
    band.run(100ms)
    band.expect_together()
  }

  expect band.report(ann)?.tempo == 90 and band.report(eve)?.position.meter == 5
}

test "players who propose at once all play the same winner" (seed: u32) {
  var band = band_playing(all_linked(3), Network { repeats: 0.3 }, seed, until: 10s)
  for who in band.everyone() { expect band.command(who, "tempo {90 + who}") == :accepted(7) }

  band.run(3s)
  band.expect_together()
  expect band.report(ann)?.tempo == Tempo.of(Thousandths.units(1000 * (90 + band.highest_id())))
}

test "a slow link makes for more notice" {
  var band = band_playing(all_linked(2), Network { delay: 600 * millisecond }, until: 10s)
  expect band.command(ann, "tempo 90") == :accepted(8)
}

test "a player who misses a change hears of it later, and falls back into step" {
  var band = band_playing(all_linked(3), until: 10s)
  band.players[cat].is_cut_off = true
  expect band.command(each(ann, cat), each("tempo 80", "tempo 160", "meter 3", "meter 5"))
    == :accepted(7)
  band.run(15s)
  band.players[cat].is_cut_off = false
  band.run(50s)
  band.expect_together()
  expect band.report(ann) is some(report) and (report.tempo, report.position.meter) != (120, 4)
}

test "a peer may start once the session that it was joining has gone" {
  var band = band_playing(all_linked(1), until: 10s)
  band.add_player([ann])
  while band.command(bob, "where") != :waiting(1) { band.run(2ms) }

  band.players[ann].is_cut_off = true
  band.run(3s)
  expect band.command(bob, "start 90 4") == :refused(:already_started)
  band.run(8s)
  expect band.command(bob, "start 90 4") == :accepted(1)
}

type NearBar = Int where 3 <= it <= 8

type Event =
  | start(Who, UsualTempo, UsualMeter)
  | tempo(Who, UsualTempo)
  | meter(Who, UsualMeter)
  | plan_tempo(Who, UsualTempo, NearBar)
  | plan_meter(Who, UsualMeter, NearBar)
  | cancel(Who)
  | latency(Who, LatencyMs)
  | cut_off(Who)
  | reconnect(Who)
  | sleep(Who)
  | restart(Who)
  | pause

fn Band.act_out(edit self, event: Event) {
  match event {
    :start(who, tempo, meter) => _ = @command(who, "start {tempo} {meter}")
    :tempo(who, tempo) => _ = @command(who, "tempo {tempo}")
    :meter(who, meter) => _ = @command(who, "meter {meter}")
    :plan_tempo(who, tempo, bar) => _ = @command(who, "tempo {tempo} at {bar}")
    :plan_meter(who, meter, bar) => _ = @command(who, "meter {meter} at {bar}")
    :cancel(who) => if @command(who, "plan") is :changes(plan)
        and plan.changes.last() is some(last) {
      _ = @command(
        who,
        "cancel {if last.slot().is_meter { "meter" } else { "tempo" }} at {last.bar}",
      )
    }
    :latency(who, ms) => expect @command(who, "latency {ms}") == :latency(ms)
    :cut_off(who) => @players[who].is_cut_off = true
    :reconnect(who) => @players[who].is_cut_off = false
    :sleep(who) => @put_to_sleep([who], 2s)
    :restart(who) => @restart(who)
    :pause => @run(3s)
  }

  @run(100ms)
}

test "whatever happens on a bad network, everyone ends up on one timeline" (
  events: [Event; 16],
  seed: u32,
) {
  set_time_limit(120s)
  var band =
    band_waiting(all_linked(4), Network { jitter: 30 * millisecond, loss: 0.3, repeats: 0.2 }, seed)
  band.act_out(:start(ann, 120, 4))
  for event in events { band.act_out(event) }

  for edit player in band.players { player.is_cut_off = false }

  // Their positions can only be compared without latencies.
  for who in band.everyone() { expect band.command(who, "latency 0") == :latency(0) }

  band.run(15s)

  // This is refused, unless everyone who was playing has restarted.
  band.act_out(:start(ann, 120, 4))
  band.run(10s)
  sessions = band.players.map(player => player.node.session else panic("somebody isn't playing"))
  expect sessions.all(session => session.id == sessions[0].id)
  expect sessions.all(session => session.score.changes == sessions[0].score.changes)
  band.make_up_lags()
  band.expect_together(within: 15ms)
}

// The stranger answers pings properly, so that whatever else it says is believed.
test "no packets can crash a peer, or make it send one that can't be read" (
  lies: List<(Status, Micros, List<Proposal>, Setting, Bar)>,
) {
  stranger = fake_sender([10, 0, 0, 9], 7000)
  var node = Node.new(1, 0), now = 0
  _ = node.receive(stranger, Packet { from: 2, message: :hello }, now)
  for (lie, clock, proposals, setting, bar) in lies {
    status = Status { ..lie, digest: ballot.tally(proposals).digest }
    changes = Changes { session: status.session, proposals }
    for round in 0..5 {
      now += 250 * millisecond
      :ping(ping) = node.begin_round(now)[0].packet.message else panic("a round is all pings")
      pong = Pong { ping, clock: min(clock + round * 250 * millisecond, 1 << 53), status }
      var sent = node.receive(stranger, Packet { from: 2, message: :pong(pong) }, now)
      sent += node.receive(stranger, Packet { from: 2, message: :changes(changes) }, now)
      sent += node.receive(stranger, Packet { from: 2, message: :ping(ping) }, now)
      for command in [Command.propose(setting, none), :propose(setting, bar), :list(none)] {
        sent += node.obey(command, now, Moment.epoch()).1
      }

      expect sent.all(outgoing => wire.decode(outgoing.packet.encode()) == outgoing.packet)
    }
  }
}

test "a peer doesn't link to itself, or to more than its quota" {
  var node = Node.new(1, 0)
  _ = node.receive(fake_sender([10, 0, 0, 1], 1), Packet { from: 1, message: :hello }, 0)
  expect node.begin_round(0).is_empty()
  for port in 0..100 {
    _ = node.receive(fake_sender([10, 0, 0, 2], u16(port)), Packet { from: 2, message: :hello }, 0)
  }

  expect node.begin_round(0).size == max_links
  expect node.begin_round(11 * second).is_empty()
}

test "a newcomer that's waiting for a neighbor's first answer doesn't start a rival session" {
  var band = band_playing(all_linked(1), Network { delay: 400 * millisecond }, until: 10s)
  band.add_player([ann])
  band.run(2100ms)
  expect band.players[bob].node.links.size == 1
  expect band.command(bob, "start 90 3") == :refused(:listening)
}

// Bob's sequencer keeps trying to start the music, once there's any sign of Ann. Bob has either
// just been launched, or slept through Ann's start.
test "nobody who has heard from a playing neighbor starts a rival session" (
  has_slept: Bool,
  delay: SlowDelay,
  loss: Loss,
  seed: u32,
) with Random = FakeRandom.new() {
  var band = band_waiting(
    all_linked(if has_slept { 2 } else { 1 }),
    Network { delay: delay * millisecond },
    seed,
  )
  band.run(3s)
  if has_slept { band.fall_asleep([bob]) }
  expect band.command(ann, "start 120 4") == :accepted(1)
  band.run(5s)
  if has_slept { band.wake([bob]) } else { band.add_player([ann]) }
  band.network.loss = F64(loss) / 100.0
  for _ in 0..300 {
    if not band.players[bob].node.links.is_empty() {
      expect band.command(bob, "start 90 3") is :refused(:listening | :already_started)
    }

    band.run(100ms)
  }

  band.expect_together(within: 15ms)
}

test "a peer that slept alone listens again before it starts" {
  var band = band_waiting(all_linked(1))
  band.put_to_sleep([ann], 5s)
  band.run(1900ms)
  expect band.command(ann, "start 90 3") == :refused(:listening)
  band.run(200ms)
  expect band.command(ann, "start 90 3") == :accepted(1)
}

test "a neighbor that never answers holds up a start for ten seconds at most" {
  var band = band_waiting(all_linked(1))
  band.network.congestion[(ann, bob)] = 60 * second
  band.add_player([ann])
  band.run(9s)
  expect band.command(ann, "start 90 3") == :refused(:listening)
  band.run(2s)
  expect band.command(ann, "start 90 3") == :accepted(1)
}

type HeadStart = Int where 0 <= it <= 40_000  // milliseconds

// Cat has played by herself for a while when she meets the others, and gives way. So she's ahead by
// about her head start, and more if her bars were shorter.
test "a change waits for a player who's a little ahead, and never for one who's far ahead" (
  head_start: HeadStart,
  opening: (UsualTempo, UsualMeter),
  proposer: AnnOrBob?,
  is_meter: Bool,
  seed: u32,
) with Random = FakeRandom.new() {
  var band = band_waiting(all_linked(2), seed: seed)
  band.add_player([])
  band.run(2100ms)
  expect band.command(cat, "start {opening.0} {opening.1}") == :accepted(1)
  band.run(Duration.from_ms(head_start))
  expect band.command(ann, "start 120 4") == :accepted(1)
  band.run(2s)
  band.players[cat].greets = [ann, bob]
  band.run(3500ms)
  stray = band.report(cat) else panic("Cat is playing")
  :accepted(bar) = band.command(proposer else cat, if is_meter { "meter 5" } else { "tempo 90" })
    else panic("it was refused")

  // The band is half a second from bar 4. The stray's lag was a little more in its latest status.
  if stray.lag < -5100 * millisecond { expect bar == 5 }
  if stray.lag > -4900 * millisecond { expect bar > stray.position.bar }
  band.run(500ms)
  for player in band.players { expect player.node.session?.score.changes.last()?.bar == bar }
}
