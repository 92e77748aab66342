// Simulated players come back from a sleep, a freeze or an outage, and make a change. Times are
// counted from Ann's `start`.
import clock as system_clock { FakeRandom }
import ./band { Absence, Band, Network, all_linked, ann, band_playing, bob, cat, dan }
import ./inputs { Delay, Nap, Outage, ShortDelay }

// Runs until Ann has begun the bar, and returns how long that took. She has to stay in step.
fn Band.time_until(edit self, bar: Int) -> Duration {
  var time = 0s
  loop {
    report = @report(ann) else panic("Ann is playing")
    expect report.lag.abs() <= 50 * millisecond
    if report.position.bar >= bar { return time }
    @run(10ms)
    time += 10ms
  }
}

fn Band.expect_safe(edit self, bar: Int) { expect @time_until(bar) >= 950ms }

// This puts an event at each point in a round of pings, and of greetings.
fn any_phase() -> Duration { each(0ms, 110ms, 220ms, 330ms, 440ms) }

test "a player who was frozen through a change puts its own where the band is" {
  var band = band_playing([[], [ann], [ann, bob]], until: 5s)
  band.players[cat].is_frozen = true
  band.run_until(18500ms)
  band.expect_ok(ann, "tempo 180", 11)

  // Past 65, it's no longer cut off.
  (time, first) = each((60s, 42), (80s, 57))
  band.run_until(time + any_phase())
  band.thaw(cat)
  :accepted(bar) = band.insist(cat, "tempo 90", within: 3s) else panic("it was refused")
  expect first <= bar <= first + 3
  band.expect_safe(bar)
}

test "a player who was frozen for over a minute waits for the answer on a slow link" {
  var band = band_playing([[], [ann], [ann]])
  band.delay(ann, cat, 800ms)
  band.run_until(10s)
  band.players[cat].is_frozen = true
  band.expect_ok(bob, "tempo 180", 7)
  band.run_until(80s + any_phase())
  band.thaw(cat)
  :accepted(bar) = band.insist(cat, "tempo 90", within: 8s) else panic("it was refused")
  band.expect_safe(bar)
}

test "the last player left listens only for a moment after a freeze, and a lone founder not at all" {
  var band = band_playing([[], [ann], []])
  band.expect_ok(cat, "start 120 4", 1)
  band.run_until(5s)
  band.players[bob].is_cut_off = true
  for who in [ann, cat] { band.players[who].is_frozen = true }

  band.run_until(70s)
  for who in [ann, cat] { band.thaw(who) }

  band.expect_ok(cat, "tempo 90", 37)
  band.expect_refused(ann, "tempo 90", "listening")
  band.run(1500ms)
  band.expect_ok(ann, "tempo 90", 38)
}

test "a freeze of half a second isn't an absence" {
  var band = band_playing([[], [ann]], until: 4s)
  band.players[bob].is_frozen = true
  band.run_until(4500ms)
  band.thaw(bob)
  expect band.command(bob, "tempo 120") is :accepted(_)
}

test "a player who's listening judges no change by its plan, and answers all else as usual" {
  var band = band_playing([[], [ann], [ann]], until: 3s)
  band.expect_ok(ann, "meter 3 at 40", 40)
  band.run_until(5s)
  band.players[cat].is_frozen = true
  band.run_until(15s)
  band.thaw(cat)
  band.run_until(15400ms)
  for line in ["cancel meter at 41", "tempo 90 at 1"] {
    band.expect_refused(cat, line, "listening")
  }

  band.expect_refused(cat, "tempo 5", "bad_tempo")
  band.expect_refused(cat, "start 90 3", "already_started")
  expect band.ask(cat, "plan") == "changes 40:meter=3"
  band.set_latency(cat, 100)
}

test "a player can cancel a change that it missed in an outage" {
  var band = band_playing([[], [ann], [ann]], until: 5s)
  band.cut(ann, cat)
  band.run_until(10s)
  band.expect_ok(ann, "tempo 90 at 50", 50)
  band.run_until(20s)
  band.network.cuts.clear()
  expect band.insist(cat, "cancel tempo at 50", within: 3s) == :accepted(50)
  band.run(1s)
  for who in [ann, bob, cat] { expect band.ask(who, "plan") == "changes" }
}

// Cat's only link is cut from 5 to 45, and Ann changes the tempo meanwhile.
fn band_after_outage(change: Str) -> Band {
  var band = band_playing([[cat], [ann], []], until: 5s)
  band.cut(ann, cat)
  band.run_until(6500ms)
  band.expect_ok(ann, change, 5)
  band.run_until(45s + any_phase())
  band.network.cuts.clear()
  band
}

test "a player who missed a faster tempo in an outage doesn't change a bar that has gone" {
  var band = band_after_outage("tempo 180")
  :accepted(bar) = band.insist(cat, "tempo 90", within: 3s) else panic("it was refused")
  expect 34 <= bar <= 36
  band.expect_safe(bar)
}

test "a player who missed a faster tempo in an outage can't plan a bar that has gone" {
  var band = band_after_outage("tempo 180")
  expect band.insist(cat, "tempo 90 at 28", within: 3s) is :too_soon(34..=36)
}

test "a player who missed a slower tempo in an outage holds up nobody's change" {
  var band = band_after_outage("tempo 60")
  expect band.insist(cat, "tempo 90", within: 3s) is :accepted(15 | 16)
  band.run(20ms)
  expect band.command(ann, "tempo 100") is :accepted(15 | 16)
}

// Dan is linked only through Cat, who wakes at about 48. He has been awake since 46.
fn band_with_two_wakers() -> Band {
  var band = band_playing([[], [ann], [ann], [cat]])
  band.delay(ann, cat, 100ms)
  band.run_until(5s)
  band.fall_asleep([cat, dan])
  band.run_until(46s)
  band.wake([dan])
  for _ in 0..(1750ms + any_phase()).ms() / 10 {
    band.expect_refused(dan, "tempo 90", "listening")
    band.run(10ms)
  }

  band.wake([cat])
  band
}

test "a waker who's linked through another waker puts its change where the band is" {
  var band = band_with_two_wakers()
  :accepted(bar) = band.insist(dan, "tempo 90", within: 3s) else panic("it was refused")
  expect 26 <= bar <= 29
  band.expect_safe(bar)
}

test "a waker who's linked through another waker can't plan a bar that has gone" {
  var band = band_with_two_wakers()
  expect band.insist(dan, "tempo 90 at 10", within: 3s) is :too_soon(26..=29)
}

test "the last of a long chain of wakers waits for the first to find the band" {
  (wakers, loss) = each((8, 0.0), (3, 0.2))
  var band = band_playing([[], [ann], [ann]], seed: u32(each(0..10)))
  last = cat + wakers - 1
  for who in cat..last { band.add_player([who]) }

  band.run_until(15s)
  band.fall_asleep(band.everyone()[cat..])
  band.run_until(46s)
  band.network.loss = loss
  band.wake(band.everyone()[dan..])
  for _ in 0..100 {
    band.expect_refused(last, "tempo 90", "listening")
    band.run(20ms)
  }

  band.wake([cat])
  expect band.insist(last, "tempo 90", within: 6s) is :accepted(26..=29)
}

test "wakers wait about ten seconds for one who never wakes" {
  var band = band_playing([[], [ann], [ann, bob]])
  band.run_until(5s + any_phase())
  band.fall_asleep(band.everyone())
  band.run_until(25s)
  band.wake([ann, bob])
  band.run(9s)
  band.expect_refused(bob, "tempo 90", "listening")
  expect band.insist(bob, "tempo 90", within: 1600ms) is :accepted(_)
}

test "a waker waits about ten seconds for a neighbor that has left, though it hears the band" {
  var band = band_playing([[], [ann], [ann], [ann, bob]], until: 5s)
  band.fall_asleep([dan])
  band.run_until(8s)
  band.players[bob].is_cut_off = true
  band.run_until(15s)
  band.wake([dan])
  for _ in 0..9s / 20ms {
    band.expect_refused(dan, "tempo 90", "listening")
    band.run(20ms)
  }

  expect band.insist(dan, "tempo 90", within: 1500ms) is :accepted(14 | 15)
}

test "a band that has all slept can make changes, and be joined" {
  var band = band_playing([[], [ann], [bob]])
  if each(false, true) { band.players[cat].greets.push(ann) }
  band.run_until(5s)
  band.put_to_sleep(band.everyone(), 20s + any_phase())
  expect band.insist(cat, "tempo 90", within: 4s) is :accepted(_)
  band.add_player([cat])
  band.run(12s)
  expect band.report(dan) is not none
  band.run(10s)
  band.expect_together(within: 20ms)
}

type MissedTempo = Int where 40 <= it <= 400
type LongSpell = Int where 3200 <= it <= 40_000  // milliseconds

// Expects that a player's change is accepted in time, and goes to the first barline that gives
// notice by Ann's timeline. The `steady` players are never refused meanwhile.
fn Band.expect_right_bar(
  edit self,
  who: Int,
  steady: [Int],
  within: Duration,
  round_trip: Duration = 0s,
) {
  for _ in 0..within.ms() / 20 {
    for other in steady { expect @command(other, "tempo 90 at 1") is :too_soon(_) }

    if @command(who, "tempo 90") is :accepted(bar) {
      // It may also wait for anyone who's up to five seconds ahead.
      lags = List.filled_by(@players.size, player => @report(player)?.lag else 0)
      lead = -(lags.filter(lag => lag > -5200 * millisecond).min() else 0)
      until_previous = @time_until(bar - 1)
      expect until_previous <= 1400ms + round_trip * 2 + Duration.from_ms(lead / millisecond)
      expect until_previous + @time_until(bar) >= 950ms
      return
    }

    @run(20ms)
  }

  panic("it was still refused after {within}")
}

// Ann proposes these tempos in the course of a spell, at once or for a bar that's coming soon.
fn Band.change_during(edit self, spell: Duration, changes: [(MissedTempo, Bool)]) {
  for (tempo, is_planned) in changes {
    @run(100ms)
    bar = (@report(ann)?.position.bar else 0) + 3
    _ = @command(ann, if is_planned { "tempo {tempo} at {bar}" } else { "tempo {tempo}" })
    @run(spell / changes.size - 100ms)
  }
}

// Without Bob, Ann is alone too, and most of her changes are refused.
test "however a player was away, and whatever it missed, its change goes to the right bar" (
  absence: Absence,
  spell: LongSpell,
  is_over_a_minute: Bool,
  changes: [(MissedTempo, Bool); 3],
  has_bob: Bool,
  is_named: Bool,
  seed: u32,
) with Random = FakeRandom.new() {
  set_time_limit(120s)
  var band = band_playing([[], [ann], []], seed: seed, start: "start 120 2")
  if is_named { band.players[ann].greets.push(cat) } else { band.players[cat].greets.push(ann) }
  band.players[bob].is_cut_off = not has_bob
  band.run_until(5s)

  // After a minute of outage, it's the last player left for all that it knows.
  extra = if is_over_a_minute and absence is not :cut_off { 60s } else { 0s }
  band.set_absent(cat, absence, true)
  band.change_during(Duration.from_ms(spell) + extra, changes)
  band.set_absent(cat, absence, false)
  band.expect_right_bar(cat, steady: if has_bob { [ann, bob] } else { [] }, within: 3s)
}

type Lateness = Int where 0 <= it <= 3000  // milliseconds
type Followers = Int where 1 <= it <= 3

// Cat is the band's only link to a chain of followers.
fn band_with_chain(followers: Followers, delay: ShortDelay, seed: u32) -> Band {
  var band = band_playing([[], [ann], [ann]], seed: seed, start: "start 120 2")
  band.delay(ann, cat, Duration.from_ms(delay))
  for last in cat..cat + followers { band.add_player([last]) }

  band.run_until(10s)
  band
}

// Cat may come back later than followers who all slept. Any others would then be cut off together,
// which README.md's Limits excuses.
test "whoever else was away between a player and the band, its change goes to the right bar" (
  absences: [Absence; 4],
  followers: Followers,
  spell: LongSpell,
  lateness: Lateness,
  change: MissedTempo?,
  delay: ShortDelay,
  seed: u32,
) with Random = FakeRandom.new() {
  set_time_limit(120s)
  var band = band_with_chain(followers, delay, seed)
  for i in 0..=followers { band.set_absent(cat + i, absences[i], true) }

  band.change_during(Duration.from_ms(spell), [(change else 120, false)])
  for i in 1..=followers { band.set_absent(cat + i, absences[i], false) }

  last = cat + followers
  late = if absences[1..=followers].all(absence => absence is :asleep) { lateness } else { 0 }
  for _ in 0..late / 20 {
    expect band.command(last, "tempo 90") is :refused(:listening | :cut_off)
    band.run(20ms)
  }

  band.set_absent(cat, absences[0], false)

  // Pings that waited for Cat to thaw make for a slow round trip.
  waited = if absences[0] is :frozen { late } else { 0 }
  round_trip = Duration.from_ms(max(2 * delay, waited))
  band.expect_right_bar(last, steady: [ann, bob], within: 4s, round_trip: round_trip)
}

// A lone follower was out of touch too. More of them were together, but missed all that Cat did.
test "a player who comes back isn't misled by followers who stayed, and misleads no lone one" (
  absence: Absence,
  followers: Followers,
  spell: LongSpell,
  change: MissedTempo,
  delay: ShortDelay,
  does_dan_propose: Bool,
  seed: u32,
) with Random = FakeRandom.new() {
  set_time_limit(120s)
  var band = band_with_chain(followers, delay, seed)
  band.set_absent(cat, absence, true)
  band.change_during(Duration.from_ms(spell), [(change, false)])
  band.set_absent(cat, absence, false)
  proposer = if does_dan_propose and followers == 1 { dan } else { cat }
  band.expect_right_bar(
    proposer,
    steady: [ann, bob],
    within: 4s,
    round_trip: Duration.from_ms(2 * delay),
  )
}

type Players = Int where 2 <= it <= 5

test "a band that was all away, and is all linked, can soon make a change" (
  size: Players,
  absence: Absence,
  spell: LongSpell,
  seed: u32,
) with Random = FakeRandom.new() {
  set_time_limit(120s)
  var band = band_playing(all_linked(size), seed: seed, start: "start 120 2", until: 5s)
  for who in 0..size { band.set_absent(who, absence, true) }

  band.run(Duration.from_ms(spell))
  for who in 0..size { band.set_absent(who, absence, false) }

  band.expect_right_bar(size - 1, steady: [], within: if absence is :asleep { 4s } else { 3s })
}

test "a player who comes back to a band that keeps changing isn't kept waiting" (seed: u32)
    with Random = FakeRandom.new() {
  var band = band_playing(
    [[], [ann], [ann, bob]],
    Network { jitter: 30_000 },
    seed,
    start: "start 120 1",
    until: 5s,
  )
  band.players[cat].is_frozen = true
  band.run_until(20s)
  for tick in 0..200 {
    if tick == 50 { band.thaw(cat) }
    expect band.command(tick % 2, "tempo {120 + tick % 7}") is :accepted(_)
    band.run(20ms)
  }

  expect band.command(cat, "tempo 90") is :accepted(_)
}

test "a player who has just woken doesn't change a bar that the others played long ago" {
  var band = band_playing(all_linked(3), until: 10s)
  band.put_to_sleep([cat], 60s)
  band.run(100ms)
  _ = band.command(cat, "tempo 100")
  band.run(3s)
  expect band.report(ann) is some(report) and report.lag.abs() < 2 * millisecond
}

// Cat is linked only to Bob, who may still be catching up from a sleep of his own. Her network is
// out for `outage` milliseconds more, and her sequencer proposes changes from the moment that she
// wakes, or if she takes no nap, from three seconds after she's cut off.
fn expect_heard_in_time(nap: Nap?, neighbor_nap: Nap?, outage: Int, delay: Delay, seed: u32) {
  var band = band_playing(all_linked(2), Network { delay: delay * millisecond }, seed, until: 10s)
  band.add_player([bob])
  band.run(5s)
  band.set_absent(cat, if nap is none { :cut_off } else { :asleep }, true)
  if neighbor_nap is some(spell) {
    band.put_to_sleep([bob], Duration.from_ms(spell))
    band.run(3s)
  }

  if nap is some(spell) {
    band.put_to_sleep([cat], Duration.from_ms(spell))
  } else {
    band.run(3s + Duration.from_ms(delay + 10))  // Her last answer was still on the way.
  }

  for tenth in 0..outage / 100 + 30 {
    band.players[cat].is_cut_off = 100 * tenth < outage
    if band.command(cat, "tempo {90 + tenth}") is :accepted(bar) {
      band.run(500ms)
      playing = band.players[ann].node.session else panic("Ann is playing")
      expect playing.score.changes.last()?.bar == bar and playing.report().position.bar < bar
      return
    }

    band.run(100ms)
  }

  panic("every proposal was refused")
}

test "however soon a waker proposes, everyone hears before the barline" (
  nap: Nap,
  neighbor_nap: Nap?,
  outage: Outage,
  delay: Delay,
  seed: u32,
) with Random = FakeRandom.new() {
  set_time_limit(120s)
  expect_heard_in_time(nap, neighbor_nap, outage, delay, seed)
}

type LongOutage = Int where 0 <= it <= 20_000  // milliseconds

// A neighbor's nap adds up to 33 seconds, so the outage ends within its first minute.
test "however a player has lost touch, everyone hears of its next change before the barline" (
  nap: Nap?,
  neighbor_nap: Nap?,
  outage: LongOutage,
  delay: Delay,
  seed: u32,
) with Random = FakeRandom.new() {
  set_time_limit(120s)
  expect_heard_in_time(nap, neighbor_nap, outage, delay, seed)
}

// Cat has forgotten her link, so she's together before she has measured the new one.
test "a waker whose only neighbor is still catching up goes by that neighbor's timeline" {
  expect_heard_in_time(6502, 6498, outage: each(9601, 15_000), delay: 32, seed: 0)
}
