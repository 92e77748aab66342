// Simulated players allow for their sound's latency. Times are counted from Ann's `start`.
import ./band { Band, band_of }
import ./clock { millisecond }
import ./music { Thousandths, ticks_per_beat }

const ann = 0
const bob = 1
const cat = 2
const dan = 3

fn Band.set_latency(edit self, who: Int, ms: Int) {
  expect @ask(who, "latency {ms}") == "ok latency={ms}"
}

fn band_with(latencies: [Int], start: Str = "start 120 4") -> Band {
  var band = band_of(latencies.size)
  for who, ms in latencies { band.set_latency(who, ms) }

  band.expect_ok(ann, start, 1)
  band
}

// Expects that the player is in step, and within 10 ms of this beat.
fn Band.expect_at(edit self, who: Int, bar: Int, beat: Thousandths) {
  report = @report(who) else panic("player {who} isn't playing")
  ticks_off = report.position.ticks - (beat.units - 1000) * (ticks_per_beat / 1000)
  expect report.position.bar == bar and ticks_off.abs() / report.tempo.units <= 10 * millisecond
  expect report.lag.abs() <= 10 * millisecond
  expect 100 * (report.pace.units - report.tempo.units).abs() <= report.tempo.units
}

test "a player with a latency stays that far ahead, which is in step" {
  var band = band_with([0, 200, 0])
  for (time, bar) in [(5s, 3), (61s, 31)] {
    band.run_until(time)
    for who in [ann, cat] { band.expect_at(who, bar, 3.0) }

    band.expect_at(bob, bar, 3.4)
  }
}

test "a player with a latency reaches each change that much earlier, whatever the tempo" {
  var band = band_with([0, 250, 0])
  band.run_until(2200ms)
  for line in ["tempo 60 at 5", "meter 3 at 5"] { band.expect_ok(ann, line, 5) }

  band.run_until(5900ms)
  expect band.ask(ann, "where").ends_with(" next_meter=4 next_tempo=120.000")
  expect band.ask(bob, "where").ends_with(" next_meter=3 next_tempo=60.000")
  band.expect_barline([bob], 5, 7750ms)
  band.run_until(7900ms)
  band.expect_at(ann, 4, 4.8)
  expect band.ask(ann, "plan") == "changes 5:tempo=60.000 5:meter=3"
  band.expect_at(bob, 5, 1.15)
  expect band.ask(bob, "where").contains(" meter=3 tempo=60.000 ")
  expect band.ask(bob, "plan") == "changes"
  band.expect_barline([ann, cat], 5, 8s)
  band.expect_barline([bob], 6, 10750ms)
  band.expect_barline([ann, cat], 6, 11s)
}

// Runs until just after this time, and expects that these players begin the bar then.
fn Band.expect_barline(edit self, players: [Int], bar: Int, time: Duration) {
  @run_until(time - 10ms)
  for who in players { expect @report(who)?.position.bar == bar - 1 }

  @run_until(time + 10ms)
  for who in players { expect @report(who)?.position.bar == bar }
}

test "a founder's latency puts it ahead from the start, and shifts nobody else" {
  var band = band_with([500, 100, 0])
  band.run_until(100ms)
  band.expect_at(ann, 1, 2.2)
  band.run_until(5s)
  band.expect_at(ann, 3, 4.0)
  band.expect_at(bob, 3, 3.2)
  band.expect_at(cat, 3, 3.0)
  band.run_until(10s)
  band.players[ann].is_cut_off = true
  band.run_until(21s)
  band.expect_at(bob, 11, 3.2)
  band.expect_at(cat, 11, 3.0)
}

test "a founder's latency may be longer than its first bars" {
  var band = band_with([500], "start 1000 1")
  band.expect_at(ann, 9, 1.333)
}

test "a newcomer has only its own latency, from its first position, and a restart clears one" {
  var band = band_with([0, 200, 0])
  band.run_until(8s)
  band.add_player([])
  band.set_latency(dan, 40)
  band.run_until(10s)
  band.players[dan].greets.push(bob)
  while band.report(dan) is none { band.run(2ms) }

  expect band.report(dan)?.lag == 0
  band.run_until(15s)
  for who in [ann, cat] { band.expect_at(who, 8, 3.0) }

  band.expect_at(dan, 8, 3.08)
  band.expect_at(bob, 8, 3.4)
  band.run_until(16s)
  band.restart(bob)
  expect band.ask(bob, "latency") == "ok latency=0"
  band.run_until(21s)
  band.expect_at(bob, 11, 3.0)
  band.expect_at(dan, 11, 3.08)
}

test "a peer keeps its latency when it gives way" {
  var band = band_of(2)
  band.add_player([])
  band.set_latency(cat, 200)
  band.run(2s)  // Cat has to listen first, so each of these times is two seconds later.
  band.expect_ok(ann, "start 120 4", 1)
  band.run_until(3s)
  band.expect_ok(cat, "start 120 4", 1)
  band.run_until(7s)
  band.players[cat].greets.push(ann)
  band.run_until(33s)
  for who in [ann, bob] { band.expect_at(who, 16, 3.0) }

  band.expect_at(cat, 16, 3.4)
  expect band.ask(cat, "latency") == "ok latency=200"
}

// The band checks all the time that nobody jumps or goes back.
test "a new latency is reached gradually, within eight seconds" {
  var band = band_with([0, 0])
  band.run_until(5s)
  band.set_latency(bob, 500)
  expect band.report(bob) is some(report) and report.lag > 490 * millisecond and report.pace > 149
  band.run_until(13s)
  band.expect_at(ann, 7, 3.0)
  band.expect_at(bob, 7, 4.0)
  band.set_latency(bob, 0)
  expect band.report(bob) is some(report) and report.lag < -480 * millisecond and report.pace < 92
  band.run_until(21s)
  for who in [ann, bob] { band.expect_at(who, 11, 3.0) }
}

test "a latency is accepted while a peer is listening or cut off" {
  var band = band_with([0, 0])
  band.run_until(5s)
  band.players[bob].is_cut_off = true
  band.players[bob].is_asleep = true
  band.run(1s)
  band.players[bob].is_asleep = false
  for (reason, ms) in [("listening", 100), ("cut_off", 300)] {
    band.run(6s)
    band.expect_refused(bob, "tempo 90", reason)
    band.set_latency(bob, ms)
  }

  band.players[bob].is_cut_off = false
  band.run_until(41s)
  band.expect_at(ann, 21, 3.0)
  band.expect_at(bob, 21, 3.6)
}

// Bob reaches bar 3 at 3.5, and a change needs a second and two round trips.
test "a player with a latency gets its whole notice, whoever proposes" {
  (time, bar) = each((2400ms, 3), (2510ms, 4))
  var band = band_with([0, 500, 0]), proposer = each(ann, bob)
  band.run_until(time)
  band.expect_too_soon(proposer, "meter 3 at {bar - 1}", bar)
  band.expect_ok(proposer, "tempo 90", bar)
}

// Bob reaches bar 7 at 11.5.
test "a player's latency counts even if its latest pongs were lost" {
  var band = band_with([0, 500, 0])
  band.run_until(9s)
  band.players[bob].is_cut_off = true
  band.run_until(10600ms)
  band.expect_ok(ann, "tempo 90", 8)
}

test "a new latency counts for notice before the player has caught up with it" {
  var band = band_with([0, 0, 0])
  band.run_until(10200ms)
  band.set_latency(bob, 500)
  band.run_until(10600ms)
  band.expect_ok(each(ann, bob), "tempo 90", 8)
}
