// When and where a simulated newcomer begins to play. Times are counted from Ann's `start`.
import clock as system_clock { FakeRandom }
import ./band { Band, Network, all_linked, ann, band_playing, bob, cat, dan, eve, time_between }
import ./clock { millisecond }
import ./inputs { ShortDelay }

// Runs until the latest player has a position, and compares that with this player's.
fn Band.expect_begins_beside(
  edit self,
  who: Int,
  within: Duration,
  ahead: Duration = 0s,
  give_or_take: Duration = 50ms,
) {
  for _ in 0..within.ms() / 10 {
    there = @report(who) else panic("player {who} isn't playing")
    expect there.lag.abs() <= 50 * millisecond
    if @report(@players.size - 1) is some(first) {
      expect (time_between(there, first.position) - ahead).abs() <= give_or_take
      return
    }

    @run(10ms)
  }

  panic("the newcomer had no position after {within}")
}

test "a newcomer falls in through any one player, and disturbs nobody" {
  var band = band_playing(all_linked(2), until: 10s)
  band.add_player([bob])
  for _ in 0..40 {
    band.run(100ms)
    expect band.report(ann) is some(report) and report.lag.abs() < 2 * millisecond
  }

  band.expect_together()
}

test "a newcomer stays silent until it has a long history, even if bursts are cut short" {
  var band = band_playing(all_linked(1), Network { loss: 0.2, max_burst: 8 }, start: "start 1000 1")
  for i in 0..400 {
    expect band.command(ann, "tempo {600 + i}") is :accepted(_)
    band.run(100ms)
  }

  band.add_player([ann])
  for _ in 0..300 {
    band.run(100ms)
    if band.report(bob) is not none { band.expect_together() }
  }

  band.expect_together()
}

test "a newcomer who alone heard a departed player's change passes it on, and still joins" {
  var band = band_playing(all_linked(2), until: 10s)
  band.players[bob].is_cut_off = true
  expect band.command(ann, "tempo 110") == :accepted(7)
  band.add_player([ann, bob])
  while (band.players[cat].node.joining?.ballot.digest else 0) == 0 { band.run(2ms) }

  band.players[ann].is_cut_off = true
  band.players[bob].is_cut_off = false
  band.run(10s)
  expect band.report(bob)?.tempo == 110 and band.report(cat)?.tempo == 110
}

test "a newcomer who hears the band and a stranded waker begins with the band" {
  var band = band_playing([[], [ann], [ann], [bob]], until: 5s)
  band.fall_asleep([dan])
  band.run_until(30s)
  band.players[bob].is_cut_off = true
  band.run_until(65s)
  band.wake([dan])
  band.run_until(77s + each(0ms, 110ms, 220ms))
  band.add_player([dan, ann])
  band.delay(eve, ann, 20ms)
  band.expect_begins_beside(ann, within: 2s)
}

test "a newcomer whose only neighbor has woken waits for it to find the band" {
  var band = band_playing([[], [ann], [ann]], until: 5s)
  band.fall_asleep([cat])
  band.cut(ann, cat)
  band.run_until(30s)
  band.add_player([cat])
  band.run_until(65s)
  band.wake([cat])
  band.run_until(67s)
  band.network.cuts.clear()
  band.expect_begins_beside(ann, within: 3s)
}

test "a newcomer who's waiting for a waker can't start or plan, but can set its latency" {
  var band = band_playing([[], [ann], [ann]], until: 5s)
  band.cut(ann, cat)
  band.put_to_sleep([cat], 20s)
  band.add_player([cat])
  band.run_until(29s)
  expect band.ask(dan, "where") == "waiting peers=1"
  band.expect_refused(dan, "start 90 3", "already_started")
  for line in ["plan", "tempo 90"] { band.expect_refused(dan, line, "not_started") }

  band.set_latency(dan, 200)
  band.run_until(30s)
  band.network.cuts.clear()
  band.expect_begins_beside(ann, within: 3s, ahead: 200ms, give_or_take: 20ms)
}

test "a newcomer who can reach only a waker begins at its place within ten seconds more" {
  var band = band_playing([[], [ann], [ann]], until: 5s)
  band.cut(ann, cat)
  band.put_to_sleep([cat], 60s)
  band.add_player([cat])
  band.expect_begins_beside(cat, within: 11500ms)

  // One who joins through that newcomer has no neighbor that slept.
  band.run(2s)
  band.add_player([dan])
  band.expect_begins_beside(cat, within: 1500ms)
}

test "where nobody has slept, a newcomer doesn't wait for an absent peer" {
  var band = band_playing([[], [ann]])
  band.players[bob].is_cut_off = true
  band.run_until(5s)
  band.add_player([ann, bob])
  band.expect_begins_beside(ann, within: 1500ms)
}

type Nap = Int where 200 <= it <= 30_000  // milliseconds
type Wait = Int where 0 <= it <= 15_000   // milliseconds
type Outage = Int where 0 <= it <= 6000   // milliseconds

// Who's stranded with Cat.
type Companion = nobody | waker | newcomer

// Cat sleeps, and wakes with no link to the band. Dan is linked only to her.
fn band_with_stranded(nap: Nap, companion: Companion, has_band_slept: Bool, seed: u32) -> Band {
  var band = band_playing([[], [ann], [ann], []], seed: seed)
  if companion is :waker { band.players[dan].greets.push(cat) }
  band.run_until(4s)
  if has_band_slept {
    for edit player in band.players { player.calendar_error += 1s }

    band.run(4s)
  }

  band.cut(ann, cat)
  band.put_to_sleep([cat, dan], Duration.from_ms(nap))
  if companion is :newcomer {
    band.players[dan].greets.push(cat)
    band.run(12s)
    expect band.report(dan) is not none
  }

  band
}

// The newcomer's way to the band is its own link or Cat's, and may take a few seconds to work. It
// doesn't wait for that if it has no neighbor that slept.
test "whoever is stranded, a newcomer who soon hears of the band begins where the music is" (
  nap: Nap,
  companion: Companion,
  has_band_slept: Bool,
  has_tempo_changed: Bool,
  arrives: Wait,
  is_through_cat: Bool,
  outage: Outage,
  delay: ShortDelay,
  seed: u32,
) with Random = FakeRandom.new() {
  set_time_limit(120s)
  var band = band_with_stranded(nap, companion, has_band_slept, seed)
  if has_tempo_changed { expect band.command(ann, "tempo 150") is :accepted(_) }
  band.run(Duration.from_ms(arrives))
  neighbor = if companion is :nobody { cat } else { dan }
  is_direct = companion is :newcomer or not is_through_cat
  band.add_player([neighbor])
  if is_direct { band.players[eve].greets.push(ann) }
  band.delay(eve, ann, Duration.from_ms(delay))
  if companion is not :newcomer {
    band.cut(eve, ann)
    band.run(Duration.from_ms(outage))
    band.network.cuts.clear()
    if is_direct { band.cut(ann, cat) }
  }

  band.expect_begins_beside(ann, within: 12s)
}

// Dan is still fetching the plan when Cat sleeps for the second time.
test "a newcomer's wait for a waker isn't used up by an earlier one" {
  var band = band_playing([[], [ann], [ann]], until: 3s)
  band.plan_bars("tempo 100", 1001, 1000)
  band.add_player([cat])
  band.throttle(cat, dan, kbits: 64, queue: 5s)
  band.run_until(5s)
  band.players[cat].calendar_error = 1s
  band.run_until(20s)
  band.fall_asleep([cat])
  band.cut(ann, cat)
  band.run_until(25s)
  expect band.report(dan) is none
  band.wake([cat])
  band.network.pipes.clear()
  band.run_until(34s)
  band.network.cuts.clear()
  band.expect_begins_beside(ann, within: 3s)
}
