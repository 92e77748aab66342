// Simulated sessions meet, and one of them gives way.
import clock as system_clock { FakeRandom }
import ./band { Absence, Band, Network, all_linked, ann, band_playing, band_waiting, bob, cat, dan }
import ./clock { millisecond, second }
import ./inputs { Delay, LongDelay, Loss, Outage, SlowDelay, Spell, Who }
import ./session { SessionId }

test "of two starts, the earlier wins" {
  var band = band_waiting(all_linked(2))
  (earlier, later) = each((ann, bob), (bob, ann))
  band.players[bob].is_cut_off = true
  expect band.command(earlier, "start 100 3") == :accepted(1)
  band.run(each(2ms, 5s))
  expect band.command(later, "start 140 7") == :accepted(1)
  band.run(5s)
  band.players[bob].is_cut_off = false
  band.run(60s)
  band.expect_together()
  expect band.report(ann)?.tempo == 100
}

test "of two starts at one instant, just one wins, and only its changes are played" {
  var band = band_waiting(all_linked(2))
  band.players[bob].is_cut_off = true
  for who in [ann, bob] {
    expect band.command(who, "start 120 4") == :accepted(1)
    expect band.command(who, "tempo {100 + who}") == :accepted(2)
  }

  band.run(5s)
  band.players[bob].is_cut_off = false
  band.run(15s)
  band.expect_together()
  expect band.report(ann)?.tempo.units == 1000 * (100 + 1 - band.highest_id())
}

test "of two groups that meet, or two players who haven't slept, the earlier start wins" {
  size = each(1, 2)
  var band = band_waiting(all_linked(size))
  for i in 0..size { band.add_player(List.filled(i, size)) }

  band.run(3s)
  expect band.command(ann, "start 100 4") == :accepted(1)
  band.run(1s)
  expect band.command(size, "start 140 3") == :accepted(1)
  band.run(5s)
  band.players[size].greets.push(size - 1)
  band.expect_undisturbed([ann, size - 1], 100, 4, 40s)
  band.expect_undisturbed([ann, size - 1, size, 2 * size - 1], 100, 4, 20s)
  band.expect_together()
}

test "a later start on a slow calendar gives way to the band" {
  var band = band_playing(all_linked(2), until: 10s)
  band.add_player([ann])
  band.players[cat].calendar_error = -1h
  band.players[cat].is_cut_off = true
  band.run(3s)
  expect band.command(cat, "start 90 3") == :accepted(1)
  band.players[cat].is_cut_off = false
  band.expect_undisturbed([ann, bob], 120, 4, 5s)
  band.make_up_lags()
  band.expect_together()
  expect band.report(cat) is some(report) and report.tempo == 120 and report.position.meter == 4
}

test "a sleeper's old session gives way to one that began while it slept" {
  sleeper = each(bob, cat)
  var band = band_playing(all_linked(sleeper + 1), until: 70s)
  band.fall_asleep([sleeper])
  for who in ann..sleeper { band.restart(who) }

  band.run(3s)
  expect band.command(ann, "start 90 3") == :accepted(1)
  band.run(30s)
  band.wake([sleeper])
  band.expect_undisturbed([ann], 90, 3, 5s)
  expect band.report(sleeper) is some(report) and report.tempo == 90 and report.pace == 67.5
  band.make_up_lags()
  band.expect_together()
  expect band.report(ann)?.tempo == 90
}

test "a lone founder who has slept gives way to a later start, and loses its plan" {
  var band = band_playing(all_linked(1))
  band.expect_ok(ann, "tempo 90 at 100", 100)
  band.run_until(3s)
  band.put_to_sleep([ann], 3s)
  band.add_player([ann])
  band.cut(ann, bob)
  band.run_until(35s)
  band.expect_ok(bob, "start 60 3", 1)
  band.network.cuts.clear()
  band.run_until(40s)
  expect band.report(bob) is some(report) and report.tempo == 60 and report.lag.abs() <= 50_000
  expect band.ask(ann, "where").contains(" tempo=60.000 pace=45.000 ")
  expect band.ask(ann, "plan") == "changes"
}

// What has happened to a player since its start.
table Past              | is_together: Bool | is_sleeper: Bool {
  never_joined          | false             | false
  joined                | true              | false
  left                  | false             | false
  slept                 | false             | true
  left_and_slept        | false             | true
  slept_and_joined      | true              | false
  slept_joined_and_left | false             | false
}

// Ann and Bob meet. Each has a partner, Cat or Dan, who's cut off unless its past says so.
test "when two sessions meet, company decides, and then sleep, and then the earlier start" {
  pasts = [each(Past.all), each(Past.all)]
  var band = band_waiting(all_linked(1))
  band.add_player([])
  for who in [ann, bob] {
    band.add_player([who])
    band.players[who + 2].is_cut_off = pasts[who] is not :left_and_slept
  }

  band.run(2100ms)
  for who in [ann, bob] {
    expect band.command(who, "start {100 + who} 4") == :accepted(1)
    band.run(1500ms)
    band.players[who + 2].is_cut_off = true
    if pasts[who] is :slept | :left_and_slept | :slept_and_joined | :slept_joined_and_left {
      band.put_to_sleep([who], 200ms)
    }

    band.players[who + 2].is_cut_off = pasts[who] is :never_joined | :slept | :left_and_slept
  }

  band.run(2s)
  for who in [ann, bob] {
    band.players[who + 2].is_cut_off = not pasts[who].is_together
  }

  band.run(3s)
  band.players[bob].greets.push(ann)
  band.run(4s)
  does_later_win = if pasts[ann].is_together != pasts[bob].is_together {
    pasts[bob].is_together
  } else {
    pasts[ann].is_sleeper and not pasts[bob].is_sleeper
  }

  for who in [ann, bob] {
    expect band.report(who)?.tempo == if does_later_win { 101 } else { 100 }
  }
}

// Cat is frozen while the others restart, and comes back 12 seconds into their new session.
fn band_with_thawed_player() -> Band {
  var band = band_playing(all_linked(3), start: "start 200 3", until: 20s)
  band.players[cat].is_frozen = true
  for who in [ann, bob] { band.restart(who) }

  band.run(2500ms)
  expect band.command(ann, "start 100 4") == :accepted(1)
  band.run(12s)
  band.thaw(cat)
  band
}

test "a player who was frozen through a restart falls in with the new session" {
  var band = band_with_thawed_player()
  band.expect_undisturbed([ann, bob], 100, 4, 5s)
  expect band.report(cat) is some(report) and report.tempo == 100 and report.pace == 75
  band.expect_undisturbed([ann, bob], 100, 4, 15s)
}

test "the loser of two sessions, who's far ahead, doesn't put off a change" {
  var band = band_with_thawed_player()
  band.run(20s)
  expect band.report(cat) is some(report) and report.lag < -60 * second
  expect band.command(each(ann, cat), "tempo 104") == :accepted(15)
  band.run(2s)
  for who in band.everyone() { expect band.report(who)?.tempo == 104 }
}

fn Band.session_of(self, who: Int) -> SessionId? { @players[who].node.session?.id }

type Skew = Int where -3600 <= it <= 3600  // seconds

// Cat goes away, at any point in a round, while the others restart and begin afresh. She may start
// a session of her own meanwhile, and a newcomer who names them all may join as she returns.
data Straying {
  absence: Absence,
  leaves: Spell,
  stays_away: Outage = 0,
  own_start: Skew? = none,
  has_newcomer: Bool = false,
}

fn expect_no_takeover(straying: Straying, delay: Delay, seed: u32) {
  Straying { absence, leaves, stays_away, own_start, has_newcomer } = straying
  var band = band_playing(all_linked(3), Network { delay: delay * millisecond }, seed, until: 10s)
  band.run(Duration.from_ms(leaves))
  band.set_absent(cat, absence, true)
  band.run(200ms)  // Her last datagrams arrive, which would keep a restarted peer listening.
  for who in [ann, bob] { band.restart(who) }

  band.run(2100ms)
  expect band.command(ann, "start 100 3") == :accepted(1)
  band.run(1500ms + Duration.from_ms(stays_away))
  ours = band.session_of(ann)
  if own_start is some(skew) and absence is :cut_off {
    band.restart(cat)
    band.players[cat].calendar_error = Duration.from_seconds(skew)
    band.players[cat].is_cut_off = true
    band.run(2100ms)
    expect band.command(cat, "start 90 5") == :accepted(1)
  }

  band.set_absent(cat, absence, false)
  if has_newcomer { band.add_player([ann, bob, cat]) }
  band.expect_undisturbed([ann, bob], 100, 3, 8s)
  for who in band.everyone() { expect band.session_of(who) == ours }
}

test "however one player strays, those who are together keep their session" (
  straying: Straying,
  delay: Delay,
  seed: u32,
) with Random = FakeRandom.new() {
  set_time_limit(120s)
  expect_no_takeover(straying, delay, seed)
}

test "an answer that waited through a freeze doesn't count as company" {
  expect_no_takeover(Straying { absence: :frozen, leaves: each(100, 160, 220, 280) }, 81, 0)
}

// Expects that in this time these players come to one session, which none of them then leaves.
fn Band.expect_one_session(edit self, players: [Int], within: Duration) {
  @run(within)
  winner = @session_of(ann) else panic("Ann isn't playing")
  for _ in 0..50 {
    for who in players { expect @session_of(who) == winner }

    @run(200ms)
  }
}

// Each of four players may start a session by itself. Then they all meet, in a chain and over any
// other links, while some of them nap or drop out for a while.
test "sessions that meet end as one, and stay so" (
  starts: [Skew?; 4],
  links: [(Who, Who); 2],
  troubles: [(Who, Absence, Spell); 4],
  delay: SlowDelay,
  loss: Loss,
  seed: u32,
) with Random = FakeRandom.new() {
  set_time_limit(120s)
  var band = band_waiting(
    all_linked(1),
    Network { delay: delay * millisecond, loss: F64(loss) / 100.0 },
    seed,
  )
  for _ in 0..3 { band.add_player([]) }

  for who, start in starts {
    band.players[who].calendar_error = Duration.from_seconds(start else 0)
  }

  band.run(2100ms)
  for who, start in starts {
    if who == ann or start is not none { expect band.command(who, "start 120 4") == :accepted(1) }
    if who != ann { band.players[who].greets.push(who - 1) }
  }

  for (from, to) in links { band.players[from].greets.push(to) }

  for (who, absence, spell) in troubles {
    band.set_absent(who, absence, true)
    band.run(Duration.from_ms(spell))
    band.set_absent(who, absence, false)
  }

  band.expect_one_session([ann, bob, cat, dan], within: 40s)
}

type History = Int where 0 <= it <= 70  // changes

// Ann and Bob meet, and then both lose their partners. The bursts are cut short, so that a few
// changes take as long to fetch as thousands would.
fn expect_no_swapping(delay: LongDelay, history: History, until_left: Spell) {
  var band = band_waiting(all_linked(1), Network { delay: delay * millisecond, max_burst: 2 })
  band.add_player([])
  for who in [ann, bob] { band.add_player([who]) }

  band.run(8s)
  for who in [ann, bob] {
    expect band.command(who, "start 1000 1") == :accepted(1)
    band.run(1s)
  }

  band.run(6s)
  for _ in 0..history {
    expect band.command(ann, "tempo 1000") is :accepted(_)
    band.run(60ms)
  }

  band.players[bob].greets.push(ann)
  band.run(Duration.from_ms(until_left))
  for who in [cat, dan] { band.players[who].is_cut_off = true }

  band.expect_one_session([ann, bob], within: 40s)
}

test "two players who are left alone as they meet don't keep swapping" (
  delay: LongDelay,
  history: History,
  until_left: Spell,
) with Random = FakeRandom.new() {
  set_time_limit(120s)
  expect_no_swapping(delay, history, until_left)
}

test "two players don't each give way because the other was together a moment ago"
    with Random = FakeRandom.new() {
  expect_no_swapping(1500, 30, each(1500, 2500, 3500))
}
