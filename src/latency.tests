// Simulated players allow for their sound's latency. Times are counted from Ann's `start`.
import clock as system_clock { FakeRandom }
import ./band { Band, Network, all_linked, ann, band_playing, band_waiting, bob, cat, dan }
import ./clock { millisecond }
import ./music { Thousandths, ticks_per_beat }
import ./session { LatencyMs }

// Expects that the player is in step, and within 10 ms of this beat.
fn Band.expect_at(edit self, who: Int, bar: Int, beat: Thousandths) {
  report = @report(who) else panic("player {who} isn't playing")
  ticks_off = report.position.ticks - (beat.units - 1000) * (ticks_per_beat / 1000)
  expect report.position.bar == bar and ticks_off.abs() / report.tempo.units <= 10 * millisecond
  expect report.lag.abs() <= 10 * millisecond
  expect 100 * (report.pace.units - report.tempo.units).abs() <= report.tempo.units
}

test "a player with a latency stays that far ahead, which is in step" {
  var band = band_playing(all_linked(3), latencies: [0, 200, 0])
  for (time, bar) in [(5s, 3), (61s, 31)] {
    band.run_until(time)
    for who in [ann, cat] { band.expect_at(who, bar, 3.0) }

    band.expect_at(bob, bar, 3.4)
  }
}

test "a player with a latency reaches each change that much earlier, whatever the tempo" {
  var band = band_playing(all_linked(3), latencies: [0, 250, 0], until: 2200ms)
  for line in ["tempo 60 at 5", "meter 3 at 5"] { band.expect_ok(ann, line, 5) }

  band.run_until(5900ms)
  expect band.ask(ann, "where").ends_with(" next_meter=4 next_tempo=120.000")
  expect band.ask(bob, "where").ends_with(" next_meter=3 next_tempo=60.000")
  band.expect_barline([bob], 5, 7750ms)
  band.run_until(7900ms)
  band.expect_at(ann, 4, 4.8)
  expect band.ask(ann, "plan") == "changes 5:tempo=60.000 5:meter=3"
  band.expect_at(bob, 5, 1.15)
  expect band.ask(bob, "where").contains(" meter=3 tempo=60.000 ")
  expect band.ask(bob, "plan") == "changes"
  band.expect_barline([ann, cat], 5, 8s)
  band.expect_barline([bob], 6, 10750ms)
  band.expect_barline([ann, cat], 6, 11s)
}

test "a founder's latency puts it ahead from the start, and shifts nobody else" {
  var band = band_playing(all_linked(3), latencies: [500, 100, 0], until: 100ms)
  band.expect_at(ann, 1, 2.2)
  band.run_until(5s)
  band.expect_at(ann, 3, 4.0)
  band.expect_at(bob, 3, 3.2)
  band.expect_at(cat, 3, 3.0)
  band.run_until(10s)
  band.players[ann].is_cut_off = true
  band.run_until(21s)
  band.expect_at(bob, 11, 3.2)
  band.expect_at(cat, 11, 3.0)
}

test "a founder's latency may be longer than its first bars" {
  var band = band_playing(all_linked(1), start: "start 1000 1", latencies: [500])
  band.expect_at(ann, 9, 1.333)
}

test "a newcomer has only its own latency, from its first position, and a restart clears one" {
  var band = band_playing(all_linked(3), latencies: [0, 200, 0], until: 8s)
  band.add_player([])
  band.set_latency(dan, 40)
  band.run_until(10s)
  band.players[dan].greets.push(bob)
  while band.report(dan) is none { band.run(2ms) }

  expect band.report(dan)?.lag == 0
  band.run_until(15s)
  for who in [ann, cat] { band.expect_at(who, 8, 3.0) }

  band.expect_at(dan, 8, 3.08)
  band.expect_at(bob, 8, 3.4)
  band.run_until(16s)
  band.restart(bob)
  expect band.ask(bob, "latency") == "ok latency=0"
  band.run_until(21s)
  band.expect_at(bob, 11, 3.0)
  band.expect_at(dan, 11, 3.08)
}

test "a peer keeps its latency when it gives way" {
  var band = band_waiting(all_linked(2))
  band.add_player([])
  band.set_latency(cat, 200)
  band.run(2s)  // Cat has to listen first, so each of these times is two seconds later.
  band.expect_ok(ann, "start 120 4", 1)
  band.run_until(3s)
  band.expect_ok(cat, "start 120 4", 1)
  band.run_until(7s)
  band.players[cat].greets.push(ann)
  band.run_until(33s)
  for who in [ann, bob] { band.expect_at(who, 16, 3.0) }

  band.expect_at(cat, 16, 3.4)
  expect band.ask(cat, "latency") == "ok latency=200"
}

// The band checks all the time that nobody jumps or goes back.
test "a new latency is reached gradually, within eight seconds" {
  var band = band_playing(all_linked(2), latencies: [0, 0], until: 5s)
  band.set_latency(bob, 500)
  expect band.report(bob) is some(report) and report.lag > 490 * millisecond and report.pace > 149
  band.run_until(13s)
  band.expect_at(ann, 7, 3.0)
  band.expect_at(bob, 7, 4.0)
  band.set_latency(bob, 0)
  expect band.report(bob) is some(report) and report.lag < -480 * millisecond and report.pace < 92
  band.run_until(21s)
  for who in [ann, bob] { band.expect_at(who, 11, 3.0) }
}

test "a latency is accepted while a peer is listening or cut off" {
  var band = band_playing(all_linked(2), latencies: [0, 0], until: 5s)
  band.players[bob].is_cut_off = true
  band.put_to_sleep([bob], 1s)
  for (reason, ms) in [("listening", 100), ("cut_off", 300)] {
    band.run(6s)
    band.expect_refused(bob, "tempo 90", reason)
    band.set_latency(bob, ms)
  }

  band.players[bob].is_cut_off = false
  band.run_until(41s)
  band.expect_at(ann, 21, 3.0)
  band.expect_at(bob, 21, 3.6)
}

// Bob reaches bar 3 at 3.5, and a change needs a second and two round trips.
test "a player with a latency gets its whole notice, whoever proposes" {
  (time, bar) = each((2400ms, 3), (2510ms, 4))
  var band = band_playing(all_linked(3), latencies: [0, 500, 0]), proposer = each(ann, bob)
  band.run_until(time)
  band.expect_too_soon(proposer, "meter 3 at {bar - 1}", bar)
  band.expect_ok(proposer, "tempo 90", bar)
}

// Bob reaches bar 7 at 11.5.
test "a player's latency counts even if its latest pongs were lost" {
  var band = band_playing(all_linked(3), latencies: [0, 500, 0], until: 9s)
  band.players[bob].is_cut_off = true
  band.run_until(10600ms)
  band.expect_ok(ann, "tempo 90", 8)
}

test "a new latency counts for notice before the player has caught up with it" {
  var band = band_playing(all_linked(3), latencies: [0, 0, 0], until: 10200ms)
  band.set_latency(bob, 500)
  band.run_until(10600ms)
  band.expect_ok(each(ann, bob), "tempo 90", 8)
}

type UsualTempo = Int where 40 <= it <= 240
type UsualMeter = Int where 1 <= it <= 7

// Returns when each player's speaker sounds each bar and beat that it begins in this time.
fn Band.listen(edit self, latencies: [LatencyMs], time: Duration) -> Map<(Int, Int), List<Int>> {
  var sounded = Map<(Int, Int), List<Int>>()
  for _ in 0..time.ms() / 2 {
    before = List.filled_by(latencies.size, who => @beat_of(who))
    @run(2ms)
    for who, ms in latencies {
      beat = @beat_of(who)
      if beat != before[who] {
        sounded.get_or_insert(beat, []).push(@now + ms * millisecond)
      }
    }
  }

  sounded
}

fn Band.beat_of(self, who: Int) -> (Int, Int) {
  var node = @players[who].node
  date = Moment.from_ms(@now / millisecond)
  :position(report, _) =
    node.obey(:locate, @players[who].clock, date).0 else panic("player {who} isn't playing")
  (report.position.bar, report.position.ticks / ticks_per_beat)
}

test "players whose latencies are set right sound each beat together, through any change" (
  latencies: [LatencyMs; 3],
  tempos: (UsualTempo, UsualTempo),
  meter: UsualMeter,
) with Random = FakeRandom.new() {
  set_time_limit(120s)
  var band = band_playing(
    all_linked(3),
    start: "start {tempos.0} 2",
    latencies: latencies.map(ms => Int(ms)),
    until: 3s,
  )
  expect band.command(bob, "tempo {tempos.1}") is :accepted(_)
  expect band.command(cat, "meter {meter}") is :accepted(_)

  // A beat at either end may be begun by only some of them.
  beats = band.listen(latencies, 10s).values().filter(times => times.size == 3)
  expect beats.size >= 5
  for times in beats {
    expect times.all(one => times.all(other => one - other <= 10 * millisecond))
  }
}

type Step = dial(LatencyMs) | sleep | restart | restart_neighbor

// Ann founds the session, and is the only link between Bob and Cat. Returns all that they're told.
fn told_beside_ann(first: LatencyMs, steps: [Step], does_dial: Bool, seed: u32) -> List<Text> {
  var band = band_waiting(all_linked(2), Network { loss: 0.1, repeats: 0.1 }, seed)
  var told = List<Text>()
  band.add_player([ann])
  band.run(3s)
  if does_dial { band.set_latency(ann, first) }
  band.expect_ok(ann, "start 120 4", 1)
  band.expect_ok(ann, "tempo 90 at 4", 4)
  band.run(3s)
  for step in steps {
    match step {
      :dial(ms) => if does_dial { band.set_latency(ann, ms) }
      :sleep => band.put_to_sleep([ann], 1s)
      :restart => band.restart(ann)
      :restart_neighbor => band.restart(cat)
    }

    for _ in 0..20 {
      band.run(100ms)
      for who in [bob, cat] { told.push(band.ask(who, "where")) }
    }
  }

  told
}

test "whatever a player's latency, the others are told just what they would be without it" (
  first: LatencyMs,
  steps: [Step; 6],
  seed: u32,
) with Random = FakeRandom.new() {
  set_time_limit(120s)
  told = told_beside_ann(first, steps, does_dial: true, seed)
  expect told.any(line => line.starts_with("position "))
  expect told == told_beside_ann(first, steps, does_dial: false, seed)
}
