// Simulated players come back to a band that has played on. Times are counted from Ann's `start`.
import ./band { Band, Network, band_playing }
import ./clock { millisecond }

const ann = 0
const bob = 1
const cat = 2

// Expects that Ann is at least 950 ms from the bar, and stays in step until it has begun.
fn Band.expect_safe(edit self, bar: Int) {
  var ms = 0
  loop {
    report = @report(ann) else panic("Ann is playing")
    expect report.lag.abs() <= 50 * millisecond
    if report.position.bar >= bar { break }
    @run(10ms)
    ms += 10
  }

  expect ms >= 950
}

// This puts an event at each point in a round of pings, and of greetings.
fn any_phase() -> Duration { each(0ms, 110ms, 220ms, 330ms, 440ms) }

test "a player who was frozen through a change puts its own where the band is" {
  var band = band_playing("start 120 4", [[], [ann], [ann, bob]], Network {}, 1)
  band.run_until(5s)
  band.players[cat].is_frozen = true
  band.run_until(18500ms)
  band.expect_ok(ann, "tempo 180", 11)

  // Past 65, it's no longer cut off.
  (time, first) = each((60s, 42), (80s, 57))
  band.run_until(time + any_phase())
  band.thaw(cat)
  :accepted(bar) = band.insist(cat, "tempo 90", within: 3s) else panic("it was refused")
  expect first <= bar <= first + 3
  band.expect_safe(bar)
}

// Cat's only link is cut from 5 to 45, and Ann changes the tempo meanwhile.
fn band_after_outage(change: Str) -> Band {
  var band = band_playing("start 120 4", [[cat], [ann], []], Network {}, 1)
  band.run_until(5s)
  band.cut(ann, cat)
  band.run_until(6500ms)
  band.expect_ok(ann, change, 5)
  band.run_until(45s + any_phase())
  band.network.cuts.clear()
  band
}

test "a player who missed a faster tempo in an outage doesn't change a bar that has gone" {
  var band = band_after_outage("tempo 180")
  :accepted(bar) = band.insist(cat, "tempo 90", within: 3s) else panic("it was refused")
  expect 34 <= bar <= 36
  band.expect_safe(bar)
}

test "a player who missed a faster tempo in an outage can't plan a bar that has gone" {
  var band = band_after_outage("tempo 180")
  expect band.insist(cat, "tempo 90 at 28", within: 3s) is :too_soon(34..=36)
}

test "a player who missed a slower tempo in an outage holds up nobody's change" {
  var band = band_after_outage("tempo 60")
  expect band.insist(cat, "tempo 90", within: 3s) is :accepted(15 | 16)
  band.run(20ms)
  expect band.command(ann, "tempo 100") is :accepted(15 | 16)
}
