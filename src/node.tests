import ./band { Band, Network, band_of }
import ./clock { millisecond }
import ./music { Tempo, Thousandths }

fn playing_band(size: Int, network: Network = Network {}, seed: u32 = 1) -> Band {
  var band = band_of(size, network, seed)
  expect band.command(0, "start 120 4") == :accepted(1)
  band.run(10s)
  band
}

test "players whose clocks drift stay together, and keep the tempo" {
  var band = playing_band(4)
  band.run(591s)
  band.expect_together()
  expect band.report(0)?.position.bar == 301
}

test "a long link is as good as a short one" {
  var band = playing_band(3, Network { delay: 150 * millisecond })
  band.expect_together()
}

test "a newcomer falls in through any one player, and disturbs nobody" {
  var band = playing_band(2)
  band.add_player([1])
  for _ in 0..40 {
    band.run(100ms)
    expect band.report(0) is some(report) and report.lag.abs() < 2 * millisecond
  }

  band.expect_together()
}

test "the player who started can restart, and can't start again" {
  var band = playing_band(3)
  band.restart(0)
  expect band.command(0, "start 60 3") == :refused(:listening)
  band.run(3s)
  expect band.command(0, "start 60 3") == :refused(:already_started)
  band.expect_together()
}

test "a player whose machine slept catches up, and doesn't hold the others back" {
  var band = playing_band(3), sleeper = each(0, 2)
  band.players[sleeper].is_asleep = true
  band.run(each(1s, 15s))
  band.players[sleeper].is_asleep = false
  for _ in 0..80 {
    band.run(1s)
    expect band.report(1) is some(report) and report.lag.abs() < 2 * millisecond
  }

  band.expect_together()
}

test "of two starts, the earlier wins" {
  var band = band_of(2), first = each(0, 1)
  band.players[1].is_cut_off = true
  expect band.command(first, "start 100 3") == :accepted(1)
  band.run(each(2ms, 5s))
  expect band.command(1 - first, "start 140 7") == :accepted(1)
  band.run(5s)
  band.players[1].is_cut_off = false
  band.run(60s)
  band.expect_together()
  expect band.report(0)?.tempo == 100
}

test "a change reaches the far end of a chain before its barline" {
  var band = playing_band(2)
  for last in 1..4 { band.add_player([last]) }

  band.run(4500ms)
  expect band.command(4, "tempo 90") == :accepted(9)
  expect band.command(0, "meter 5") == :accepted(9)
  for _ in 0..50 {
    band.run(100ms)
    band.expect_together()
  }

  expect band.report(0)?.tempo == 90 and band.report(4)?.position.meter == 5
}

test "players who propose at once all play the same winner" (seed: u32) {
  var band = playing_band(3, Network { repeats: 0.3 }, seed)
  for who in 0..3 { expect band.command(who, "tempo {90 + who}") == :accepted(7) }

  band.run(3s)
  band.expect_together()
  expect band.report(0)?.tempo == Tempo.of(Thousandths.units(1000 * (90 + highest_id(band))))
}

fn highest_id(band: Band) -> Int {
  band.players.find_max_by(player => player.id) else panic("there are players")
}

test "a slow link makes for more notice" {
  var band = playing_band(2, Network { delay: 600 * millisecond })
  expect band.command(0, "tempo 90") == :accepted(8)
}
