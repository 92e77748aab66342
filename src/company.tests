// When a simulated player who has lost its company is refused as `cut_off`.
import ./band { all_linked, ann, band_playing, bob, cat }

test "a player who's cut off proposes nothing until it's back" {
  var band = band_playing(all_linked(3), until: 10s)
  band.players[cat].is_cut_off = true
  band.run(5s)
  band.expect_refused(cat, "tempo 60", "cut_off")
  band.expect_refused(cat, "meter 3", "cut_off")
  band.expect_undisturbed([ann, bob, cat], 120, 4, 25s)
  band.players[cat].is_cut_off = false
  band.expect_undisturbed([ann, bob, cat], 120, 4, 2s)
  band.expect_together(within: 15ms)  // Their clocks drifted apart by up to 6 ms.

  // That bar is two seconds away.
  expect band.command(cat, "tempo 60") == :accepted(23)
  band.expect_undisturbed([ann, bob, cat], 120, 4, 1900ms)
  band.run(100ms)
  band.expect_undisturbed([ann, bob, cat], 60, 4, 10s)
  band.expect_together()
}

test "a founder is never cut off until it's joined, and the last player left is for a minute" {
  var band = band_playing(all_linked(1), until: 5s)
  expect band.command(ann, "tempo 100") is :accepted(_)
  band.add_player([ann])
  band.run(12s)
  band.players[bob].is_cut_off = true
  band.run(1s)
  expect band.command(ann, "tempo 90") is :accepted(_)
  band.run(4s)
  band.expect_refused(ann, "tempo 80", "cut_off")
  band.run(50s)
  band.expect_refused(ann, "tempo 80", "cut_off")
  band.run(10s)
  expect band.command(ann, "tempo 80") is :accepted(_)
}

test "a waker whose network is slow to come back is listening, and then cut off" {
  var band = band_playing(all_linked(3), until: 10s)
  band.players[cat].is_cut_off = true
  band.put_to_sleep([cat], 10m)
  band.run(1s)
  band.expect_refused(cat, "tempo 60", "listening")
  band.run(11s)
  band.expect_refused(cat, "tempo 60", "cut_off")
  band.run(3s)
  band.players[cat].is_cut_off = false
  band.expect_undisturbed([ann, bob], 120, 4, 10s)
}

test "a waker whose neighbors have gone may propose again a minute after it woke" {
  var band = band_playing(all_linked(2), until: 10s)
  band.players[ann].is_cut_off = true
  band.put_to_sleep([bob], 5s)
  band.run(9s)
  expect band.command(bob, "tempo 90") == :refused(:listening)
  band.run(1s)
  expect band.command(bob, "tempo 90") == :refused(:cut_off)
  band.run(49900ms)
  expect band.command(bob, "tempo 90") == :refused(:cut_off)
  band.run(200ms)
  expect band.command(bob, "tempo 90") is :accepted(_)
}
