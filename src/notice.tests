// How far off a change is put, on links that are thin, slow or failing, or beside a player who's
// ahead. Times are counted from Ann's `start`.
import clock as system_clock { FakeRandom }
import ./band { Band, Network, all_linked, ann, band_playing, band_waiting, bob, cat, time_between }
import ./clock { millisecond, second }
import ./inputs { AnnOrBob, ShortDelay, UsualMeter, UsualTempo }
import ./music { Bar, Position }

const no_jitter = Network { delay: 0, jitter: 0 }

// How far Ann is from this barline, with one beat to a bar.
fn Band.distance_to(edit self, bar: Bar) -> Duration {
  report = @report(ann) else panic("Ann is playing")
  time_between(report, Position { bar, meter: 1, ticks: 0 })
}

// How far off the first bar is that Ann may change.
fn Band.first_barline(edit self) -> Duration {
  :too_soon(earliest) = @command(ann, "tempo 120 at 1") else panic("it was refused otherwise")
  @distance_to(earliest)
}

// This player speeds up gradually, with a change at each interval. Returns the furthest barline.
fn Band.speed_up(edit self, who: Int, interval: Duration, time: Duration) -> Duration {
  var furthest = 0s
  for i in 0..time.ms() / interval.ms() {
    line = "tempo {120 + i / 100}.{(i % 100).zero_pad(2)}"
    :accepted(bar) = @command(who, line) else panic("{line} was refused")
    furthest = max(furthest, @distance_to(bar))
    @run(interval)
  }

  furthest
}

test "a long plan doesn't hold up a gradual change on a thin link" {
  (kbits, interval, limit) = each((1000, 40ms, 2s), (256, 100ms, 3s))
  var band = band_playing([[], [ann]], no_jitter, start: "start 120 1")
  band.delay(ann, bob, 20ms)
  band.throttle(ann, bob, kbits, queue: 5s)
  band.run_until(3s)
  for bar in 10_001..=10_400 { band.expect_ok(ann, "tempo 100 at {bar}", bar) }

  band.run_until(20s)
  expect band.ask(bob, "plan 10400") == "changes 10400:tempo=100.000"
  expect band.speed_up(ann, interval, 20s) <= limit
  band.run(1s - interval)
  expect band.ask(bob, "plan") == band.ask(ann, "plan")
}

test "a thin link has drained fifteen seconds after a burst of planning" {
  var band = band_playing([[], [ann]], no_jitter, start: "start 120 1")
  band.delay(ann, bob, 20ms)
  band.throttle(ann, bob, kbits: 256, queue: 5s)
  band.run_until(3s)
  for bar in 10_001..=10_400 { band.expect_ok(ann, "tempo 100 at {bar}", bar) }

  band.run_until(18s)
  expect band.ask(bob, "plan 10400") == "changes 10400:tempo=100.000"
  :accepted(bar) = band.command(ann, "tempo 120") else panic("it was refused")
  expect band.distance_to(bar) <= 2s
}

test "on a link with no room to spare, a plan that everyone has makes no difference" {
  var furthest = List<Duration>()
  for has_plan in [false, true] {
    var band = band_playing([[], [ann]], no_jitter, start: "start 120 1")
    band.delay(ann, bob, 20ms)
    band.throttle(ann, bob, kbits: 128, queue: 5s)
    band.run_until(3s)
    if has_plan { band.plan_bars("tempo 120", each(15, 10_001), 400) }
    band.run_until(5s)
    furthest.push(band.speed_up(ann, 100ms, 20s))
  }

  expect furthest[0] <= 2s and furthest[1] <= furthest[0] + 200ms
}

// Ann has planned this many changes, and Cat has just been launched.
fn band_with_newcomer(changes: Int, network: Network = no_jitter, seed: u32 = 1) -> Band {
  var band = band_playing([[], [ann]], network, seed, start: "start 120 1", until: 3s)
  band.plan_bars("tempo 100", 10_001, changes)
  band.run_until(5s)
  band.add_player([ann])
  band
}

// Runs until Cat has a position. Returns the furthest that a change had to wait.
fn Band.fetch(edit self, within: Duration) -> Duration {
  var furthest = 0s
  for _ in 0..within.ms() / 20 {
    @run(20ms)
    furthest = max(furthest, @first_barline())
    if @report(cat) is not none { return furthest }
  }

  panic("Cat had no position after {within}")
}

test "a newcomer who fetches a long plan over a thin link holds up nobody" {
  set_time_limit(120s)
  var band = band_with_newcomer(10_000)
  band.delay(ann, cat, each(0ms, 20ms))
  band.throttle(ann, cat, kbits: 1000, queue: 1s)
  expect band.fetch(within: 45s) <= 2s
}

test "a newcomer on a quick link fetches over a thousand changes a second" {
  set_time_limit(120s)
  (changes, time) = each((400, 1500ms), (10_000, 8700ms))
  var band = band_with_newcomer(changes, Network {})
  expect band.fetch(within: time) <= 1600ms
}

// From 5 to 15, the delay from Ann to Cat climbs to four seconds.
fn band_with_slowing_link() -> Band {
  var band = band_playing([[], [ann], [ann]], no_jitter, start: "start 120 1")
  for tenth in 0..=100 {
    band.run_until(5s + 100ms * tenth)
    band.network.congestion[(ann, cat)] = (40ms * tenth).micros()
  }

  band
}

test "a link that has failed one way adds nothing to the notice" {
  var band = band_with_slowing_link()
  band.run_until(21s)
  band.network.cuts.add((ann, cat))
  for time in [36s, 81s] {
    band.run_until(time)
    expect band.ask(ann, "where").contains(" peers=1 ")
    expect band.speed_up(ann, 100ms, 500ms) <= 1550ms
  }

  // Nor does its old delay, once it's back and quick.
  band.network = no_jitter
  for _ in 0..20 { expect band.speed_up(ann, 100ms, 100ms) <= 1550ms }

  expect band.ask(ann, "where").contains(" peers=2 ")
}

test "a slow link that still works gets its full notice" {
  var band = band_with_slowing_link()
  band.run_until(36s)
  expect band.ask(ann, "where").contains(" peers=2 ")
  expect band.first_barline() >= 9s
}

type Kbits = Int where 256 <= it <= 2000
type Queue = Int where 250 <= it <= 5000  // milliseconds
type Changes = Int where 300 <= it <= 1500

// Why the plan is being sent to Cat.
type Lack = is_joining | missed_it | ann_speeds_up | cat_speeds_up

// With no plan, a barline is up to a second, two round trips and a bar away. A plan may add the
// time that the link needs for about 40 kB.
test "whoever is sent the plan, on however thin a link, it hardly holds up a change" (
  kbits: Kbits,
  delay: ShortDelay,
  queue: Queue,
  changes: Changes,
  lack: Lack,
  seed: u32,
) with Random = FakeRandom.new() {
  set_time_limit(120s)
  var band = band_playing([[], [ann], [ann]], Network { delay: 0 }, seed, start: "start 120 1")
  band.delay(ann, cat, Duration.from_ms(delay))
  band.throttle(ann, cat, kbits, Duration.from_ms(queue))
  band.run_until(4s)
  unplanned = band.players[cat].node
  band.plan_bars("tempo 100", 10_001, changes)
  if lack is :is_joining { band.restart(cat) }
  if lack is :missed_it { band.players[cat].node = unplanned }

  furthest = match lack {
    :ann_speeds_up => band.speed_up(ann, 100ms, 10s)
    :cat_speeds_up => band.speed_up(cat, 100ms, 10s)
    :is_joining | :missed_it => band.speed_up(ann, 500ms, 10s)
  }

  limit = Duration.from_ms(1650 + 4 * delay + 350_000 / kbits)
  expect furthest <= limit and band.first_barline() <= limit
}

test "jitter isn't taken for a thin link" {
  set_time_limit(120s)
  var band = band_with_newcomer(5000, Network { jitter: each(30_000, 80_000) })
  expect band.fetch(within: 7s) <= 2s
}

test "a slow link makes for more notice" {
  var band = band_playing(all_linked(2), Network { delay: 600 * millisecond }, until: 10s)
  expect band.command(ann, "tempo 90") == :accepted(8)
}

type HeadStart = Int where 0 <= it <= 40_000  // milliseconds

// Cat has played by herself for a while when she meets the others, and gives way. So she's ahead by
// about her head start, and more if her bars were shorter.
test "a change waits for a player who's a little ahead, and never for one who's far ahead" (
  head_start: HeadStart,
  opening: (UsualTempo, UsualMeter),
  proposer: AnnOrBob?,
  is_meter: Bool,
  seed: u32,
) with Random = FakeRandom.new() {
  var band = band_waiting(all_linked(2), seed: seed)
  band.add_player([])
  band.run(2100ms)
  expect band.command(cat, "start {opening.0} {opening.1}") == :accepted(1)
  band.run(Duration.from_ms(head_start))
  expect band.command(ann, "start 120 4") == :accepted(1)
  band.run(2s)
  band.players[cat].greets = [ann, bob]
  band.run(3500ms)
  stray = band.report(cat) else panic("Cat is playing")
  :accepted(bar) = band.command(proposer else cat, if is_meter { "meter 5" } else { "tempo 90" })
    else panic("it was refused")

  // The band is half a second from bar 4. The stray's lag was a little more in its latest status.
  if stray.lag < -5100 * millisecond { expect bar == 5 }
  if stray.lag > -4900 * millisecond { expect bar > stray.position.bar }
  band.run(500ms)
  for player in band.players { expect player.node.session?.score.changes.last()?.bar == bar }
}
