// When a simulated player's `start` is refused, since others are playing or may be.
import clock as system_clock { FakeRandom }
import ./band { Network, all_linked, ann, band_playing, band_waiting, bob }
import ./clock { millisecond, second }
import ./inputs { Loss, SlowDelay }

test "the player who started can restart, and can't start again" {
  var band = band_playing(all_linked(3), until: 10s)
  band.restart(ann)
  expect band.command(ann, "start 60 3") == :refused(:listening)
  band.run(3s)
  expect band.command(ann, "start 60 3") == :refused(:already_started)
  band.expect_together()
}

test "a peer may start once the session that it was joining has gone" {
  var band = band_playing(all_linked(1), until: 10s)
  band.add_player([ann])
  while band.command(bob, "where") != :waiting(1) { band.run(2ms) }

  band.players[ann].is_cut_off = true
  band.run(3s)
  expect band.command(bob, "start 90 4") == :refused(:already_started)
  band.run(8s)
  expect band.command(bob, "start 90 4") == :accepted(1)
}

test "a newcomer that's waiting for a neighbor's first answer doesn't start a rival session" {
  var band = band_playing(all_linked(1), Network { delay: 400 * millisecond }, until: 10s)
  band.add_player([ann])
  band.run(2100ms)
  expect band.players[bob].node.links.size == 1
  expect band.command(bob, "start 90 3") == :refused(:listening)
}

// Bob's sequencer keeps trying to start the music, once there's any sign of Ann. Bob has either
// just been launched, or slept through Ann's start.
test "nobody who has heard from a playing neighbor starts a rival session" (
  has_slept: Bool,
  delay: SlowDelay,
  loss: Loss,
  seed: u32,
) with Random = FakeRandom.new() {
  var band = band_waiting(
    all_linked(if has_slept { 2 } else { 1 }),
    Network { delay: delay * millisecond },
    seed,
  )
  band.run(3s)
  if has_slept { band.fall_asleep([bob]) }
  expect band.command(ann, "start 120 4") == :accepted(1)
  band.run(5s)
  if has_slept { band.wake([bob]) } else { band.add_player([ann]) }
  band.network.loss = F64(loss) / 100.0
  for _ in 0..300 {
    if not band.players[bob].node.links.is_empty() {
      expect band.command(bob, "start 90 3") is :refused(:listening | :already_started)
    }

    band.run(100ms)
  }

  band.expect_together(within: 15ms)
}

test "a peer that slept alone listens again before it starts" {
  var band = band_waiting(all_linked(1))
  band.put_to_sleep([ann], 5s)
  band.run(1900ms)
  expect band.command(ann, "start 90 3") == :refused(:listening)
  band.run(200ms)
  expect band.command(ann, "start 90 3") == :accepted(1)
}

test "a neighbor that never answers holds up a start for ten seconds at most" {
  var band = band_waiting(all_linked(1))
  band.network.congestion[(ann, bob)] = 60 * second
  band.add_player([ann])
  band.run(9s)
  expect band.command(ann, "start 90 3") == :refused(:listening)
  band.run(2s)
  expect band.command(ann, "start 90 3") == :accepted(1)
}
