// A simulated band keeps one time, whatever its clocks and links do. Whoever wakes, joins or
// restarts falls in with that time, and doesn't shift it.
import clock as system_clock { FakeRandom }
import ./band { Band, Network, all_linked, ann, band_playing, bob, cat, dan }
import ./clock { millisecond, second }
import ./inputs { AnnOrBob, Delay, Nap, Spell, Who }
import ./music { ticks_per_beat }

// How many microseconds a player's timeline is ahead of true time, in a `band_playing`.
fn Band.gain(self, who: Int) -> Int {
  playing = @players[who].node.session else panic("player {who} isn't playing")
  @players[who].clock - playing.bearing.origin - (@now - 3 * second)
}

test "players whose clocks drift stay together, and keep the tempo" {
  var band = band_playing(all_linked(4), until: 10s)
  band.run(591s)
  band.expect_together()

  // Steering adds no drift of its own. The worst clock would be out by 60 ms, or 0.12 beats.
  position = band.report(ann)?.position else panic("it's playing")
  expect position.bar == 301
  expect (position.ticks - 2 * ticks_per_beat).abs() <= ticks_per_beat * 12 / 100
}

test "a long link is as good as a short one" {
  var band = band_playing(all_linked(3), Network { delay: 150 * millisecond }, until: 10s)
  band.expect_together()
}

test "a player whose machine slept catches up, and doesn't hold the others back" {
  var band = band_playing(all_linked(3), until: 10s), sleeper = each(ann, cat)
  band.put_to_sleep([sleeper], each(1s, 15s))
  for _ in 0..80 {
    band.run(1s)
    expect band.report(bob) is some(report) and report.lag.abs() < 2 * millisecond
  }

  band.expect_together()
}

// Ann's slow round trips can't show that Cat's clock stood still. So once Cat has taken her time
// from Bob, she seems to Ann to be a second ahead.
test "a player who slept behind a congested link doesn't rush the others" {
  var band = band_playing(all_linked(3), until: 10s)
  band.network.congestion[(ann, cat)] = 1500 * millisecond
  band.run(2s)
  band.put_to_sleep([cat], 1s)
  for _ in 0..20 {
    band.run(1s)
    expect band.report(bob) is some(report) and report.lag.abs() < 2 * millisecond
  }

  band.network.congestion.clear()
  band.run(15s)
  band.expect_together()
}

test "a waker whose link stalls once doesn't rush the others" {
  var band = band_playing(all_linked(2), until: 10s)
  band.add_player([ann])
  band.run(5s)
  band.put_to_sleep([cat], 5s)
  band.stall(cat, ann, 2s)
  band.run(8s)
  expect band.gain(bob).abs() < 15 * millisecond
}

test "a waker whose link is slower than its sleep was long doesn't hold the others back" {
  (nap, delay) = each((150ms, 700), (300ms, 3999), (1s, 2500), (2s, 3999))
  var band = band_playing(all_linked(2), until: 10s)
  band.add_player([ann])
  band.run(5s)
  band.put_to_sleep([cat], nap)
  band.network.congestion[(cat, ann)] = delay * millisecond
  band.run(8s)
  band.network.congestion.clear()
  band.run(8s)
  expect band.gain(bob).abs() < 15 * millisecond
}

// Four players in a chain are cut off from each other while they take these naps.
fn expect_together_after(naps: [(Who, Nap)], delay: Delay, seed: u32) {
  var band = band_playing(all_linked(1), Network { delay: delay * millisecond }, seed, until: 10s)
  for last in [ann, bob, cat] { band.add_player([last]) }

  band.run(10s)
  for edit player in band.players { player.is_cut_off = true }

  for (who, nap) in naps { band.put_to_sleep([who], Duration.from_ms(nap)) }

  for edit player in band.players { player.is_cut_off = false }

  band.run(15s)
  band.make_up_lags()
  band.expect_together(within: 5ms)
}

test "players who have all slept, each for its own time, end up together" (
  naps: [(Who, Nap); 6],
  delay: Delay,
  seed: u32,
) with Random = FakeRandom.new() {
  set_time_limit(120s)
  expect_together_after(naps, delay, seed)
}

test "the middle of a chain doesn't go to and fro between two ends that are surer" {
  expect_together_after(
    [(bob, 110), (cat, 110), (dan, 4938), (cat, 110), (bob, 110), (ann, 5020)],
    delay: 11,
    seed: 0,
  )
}

test "a newcomer with one lopsided link doesn't rush the others" {
  var band = band_playing(all_linked(2), until: 10s)
  band.network.congestion[each((cat, ann), (ann, cat))] = each(100, 400, 1500) * millisecond
  band.add_player([ann, bob])
  band.run(60s)

  // The bad link's pull stretches each of the two good ones by 10 ms. The rest is drift and jitter.
  expect band.gain(ann).abs() < 30 * millisecond
  band.expect_together(within: 30ms)
}

test "a newcomer whose only link was lopsided gives way once it evens out" {
  var band = band_playing(all_linked(2), until: 10s)
  band.network.congestion[each((cat, ann), (ann, cat))] = 400 * millisecond
  band.add_player([ann])
  band.run(20s)
  expect band.gain(bob).abs() < 5 * millisecond
  band.network.congestion.clear()
  band.run(40s)
  expect band.gain(bob).abs() < 15 * millisecond
  band.expect_together()
}

type Arrival = joins | wakes(Nap)
type Trouble = stall(Spell) | congestion(Spell)

// Cat comes in again and again, each time over a link that's in trouble in one direction, and Dan
// may join through it meanwhile.
test "however badly a player first measures the band, the band keeps its own time" (
  entrances: [(Arrival, Trouble, Bool); 3],
  has_follower: Bool,
  seed: u32,
) with Random = FakeRandom.new() {
  set_time_limit(120s)
  var band = band_playing(all_linked(2), seed: seed, until: 10s)
  band.add_player([ann])
  if has_follower { band.add_player([cat]) }
  band.run(5s)
  for (arrival, trouble, is_outward) in entrances {
    if has_follower { band.restart(dan) }
    match arrival {
      :joins => band.restart(cat)
      :wakes(nap) => band.put_to_sleep([cat], Duration.from_ms(nap))
    }

    before = band.gain(bob)
    (from, to) = if is_outward { (cat, ann) } else { (ann, cat) }
    match trouble {
      :stall(spell) => band.stall(from, to, Duration.from_ms(spell))
      :congestion(spell) => band.network.congestion[(from, to)] = spell * millisecond
    }

    band.run(8s)
    band.network.congestion.clear()
    band.run(8s)
    expect (band.gain(bob) - before).abs() < 15 * millisecond  // for drift and jitter
  }

  band.make_up_lags()
  band.expect_together()
}

type Mishap =
  | sleep(Spell)
  | restart
  | start
  | cut_off
  | reconnect
  | congest(AnnOrBob, Spell)
  | clear
  | pause(Spell)

// Ann and Bob keep playing on a good link, while these things happen to Cat. A congested link hides
// half of its delay from the clocks' estimates, so it may shift them by that much, but that mustn't
// build up.
fn expect_steady(mishaps: [Mishap], seed: u32) {
  var band = band_playing(all_linked(2), Network { repeats: 0.2 }, seed, until: 10s)
  var worst_delay = 0
  band.add_player([ann, bob])
  for mishap in mishaps {
    match mishap {
      :sleep(spell) => band.put_to_sleep([cat], Duration.from_ms(spell))
      :restart => band.restart(cat)
      :start => _ = band.command(cat, "start 200 3")
      :cut_off => band.players[cat].is_cut_off = true
      :reconnect => band.players[cat].is_cut_off = false
      :congest(other, spell) => {
        band.network.congestion = Map.of_pairs([((other, cat), spell * millisecond)])
        worst_delay = max(worst_delay, spell * millisecond)
      }
      :clear => band.network.congestion.clear()
      :pause(spell) => band.run(Duration.from_ms(spell))
    }

    band.run(1s)
    for who in [ann, bob] {
      expect band.report(who)?.tempo == 120
      expect band.gain(who).abs() < 15 * millisecond + worst_delay / 2  // 15 for drift and jitter
    }
  }
}

// Generated random numbers often repeat, which a link's 53-bit token doesn't. A restarted player
// would then take pongs that were meant for the one before it.
test "whatever happens to one player, the others keep their own time" (
  mishaps: [Mishap; 12],
  seed: u32,
) with Random = FakeRandom.new() {
  set_time_limit(120s)
  expect_steady(mishaps.filter(mishap => mishap is not :congest(_, _)), seed)
  expect_steady(mishaps, seed)
}

test "a sleeper whose link is lopsided doesn't rush the others" {
  lead_up: List<Mishap> = [
    :pause(3100),
    :congest(ann, 1783),
    :reconnect,
    :restart,
    :restart,
    :reconnect,
  ]
  expect_steady(lead_up + [:sleep(884), :pause(100), :start], 17)
}

test "restarts beside a lopsided link don't add up to much" {
  expect_steady(
    [Mishap.congest(ann, 252), :restart, :restart, :sleep(100), :pause(106)]
      + List.filled(6, Mishap.restart),
    0,
  )
}
