// Simulated ensembles plan their pieces. Times are counted from Ann's `start 120 4`.
import ./band { Band, Flight, Network, all_linked, ann, band_playing, band_waiting, bob, cat, dan }
import ./clock { second }

fn Band.expect_all_reply(edit self, line: Str, reply: Str) {
  for who in 0..@players.size { expect @ask(who, line) == reply }
}

fn Band.expect_all_show(edit self, fields: Str) {
  for who in 0..@players.size { expect "{@ask(who, "where")} ".contains(" {fields} ") }
}

test "changes that are planned in any order are shown, and then played at their bars" {
  var band = band_playing(all_linked(3), until: 2500ms)
  band.expect_ok(ann, "tempo 180 at 7", 7)
  band.expect_ok(ann, "tempo 60 at 5", 5)
  band.expect_ok(bob, "meter 3 at 5", 5)
  band.run(100ms)
  band.expect_all_reply("plan", "changes 5:tempo=60.000 5:meter=3 7:tempo=180.000")
  band.expect_barline(band.everyone(), 3, 4s)
  band.expect_all_show("next_meter=4 next_tempo=120.000")
  band.expect_barline(band.everyone(), 4, 6s)
  band.expect_all_show("next_meter=3 next_tempo=60.000")
  band.expect_barline(band.everyone(), 5, 8s)
  band.expect_all_show("next_meter=3 next_tempo=60.000")
  band.expect_all_reply("plan", "changes 7:tempo=180.000")
  band.expect_barline(band.everyone(), 6, 11s)
  band.expect_all_show("next_meter=3 next_tempo=180.000")
  band.expect_barline(band.everyone(), 7, 14s)
  band.expect_all_reply("plan", "changes")
  band.expect_all_reply("plan 5", "changes 5:tempo=60.000 5:meter=3 7:tempo=180.000")
  band.expect_barline(band.everyone(), 9, 16s)
}

test "a plain change replaces a planned one at its barline, and leaves a later one" {
  var band = band_playing(all_linked(3), until: 2500ms)
  band.expect_ok(ann, "tempo 90 at 100", 100)
  band.expect_ok(ann, "tempo 80 at 3", 3)
  band.run_until(2700ms)
  band.expect_ok(bob, "tempo 140", 3)
  band.run(100ms)
  band.expect_all_reply("plan", "changes 3:tempo=140.000 100:tempo=90.000")
}

test "a bar that gives too little notice is refused, with the first that would do" {
  var band = band_playing(all_linked(3), until: 3500ms)
  for line in ["tempo 90 at 3", "meter 3 at 1"] { band.expect_too_soon(ann, line, 4) }

  band.expect_ok(ann, "tempo 90 at 4", 4)
  band.run_until(5500ms)
  for line in ["cancel tempo at 4", "cancel meter at 4"] { band.expect_too_soon(ann, line, 5) }

  band.expect_barline(band.everyone(), 4, 6s)
  band.expect_all_show("meter=4 tempo=90.000")
  band.expect_all_reply("plan 1", "changes 4:tempo=90.000")
}

test "a refused command gives its first reason, and changes nothing" {
  var band = band_waiting(all_linked(3))
  for line in ["plan", "tempo 90 at 9", "cancel tempo at 9"] {
    band.expect_refused(ann, line, "not_started")
  }

  band = band_playing(all_linked(3), until: 2500ms)
  for line in ["tempo 90 at", "tempo 90 on 9", "tempo 5 on 0", "plan 1 2"] {
    band.expect_refused(ann, line, "bad_arguments")
  }

  for line in ["cancel", "cancel 9", "cancel tempo", "cancel pace at 0"] {
    band.expect_refused(ann, line, "bad_arguments")
  }

  band.expect_refused(ann, "tempo 5 at 0", "bad_tempo")
  band.expect_refused(ann, "meter 0 at 0", "bad_meter")
  for line in ["tempo 90 at 0", "meter 3 at 2.5", "cancel meter at 10000000001", "plan x"] {
    band.expect_refused(ann, line, "bad_bar")
  }

  band.expect_refused(ann, "cancel meter at 9", "no_change")
  band.run(100ms)
  band.expect_all_reply("plan 1", "changes")
  band.expect_ok(ann, "meter 4 at 10000000000", 10_000_000_000)
  band.run(100ms)
  band.expect_all_reply("plan", "changes 10000000000:meter=4")
}

test "a waker shows its plan while it's listening or cut off, but can't add to it" {
  var band = band_playing(all_linked(3), until: 2500ms)
  band.expect_ok(cat, "meter 3 at 80", 80)
  band.players[cat].is_cut_off = true
  band.put_to_sleep([cat], 5s)
  for reason in ["listening", "cut_off"] {
    band.run(6s)
    for line in ["tempo 90 at 1", "tempo 90 at 90", "cancel meter at 81"] {
      band.expect_refused(cat, line, reason)
    }

    expect band.ask(cat, "plan") == "changes 80:meter=3"
  }
}

test "a peer that gives way drops its plan, and takes the band's" {
  var band = band_playing(all_linked(3), until: 2500ms)
  band.expect_ok(ann, "meter 3 at 80", 80)
  band.add_player([])
  band.run(3s)
  band.expect_ok(dan, "start 90 3", 1)
  band.expect_ok(dan, "tempo 60 at 50", 50)
  band.players[dan].greets.push(cat)
  band.run(3s)
  band.expect_all_reply("plan 1", "changes 80:meter=3")
}

test "a cancelled bar carries on from the one before, and revives no loser" {
  var band = band_playing(all_linked(3), until: 2500ms)
  band.expect_ok(ann, "tempo 60 at 10", 10)
  band.expect_ok(ann, "meter 3 at 10", 10)
  band.run_until(3s)
  band.expect_ok(bob, "tempo 70 at 10", 10)
  band.run_until(4s)
  band.expect_ok(cat, "cancel tempo at 10", 10)
  band.expect_refused(cat, "cancel tempo at 10", "no_change")
  band.run_until(5s)
  band.expect_ok(ann, "tempo 240 at 6", 6)
  band.run(100ms)
  band.expect_all_reply("plan", "changes 6:tempo=240.000 10:meter=3")
  band.expect_barline(band.everyone(), 10, 14s)
  band.expect_all_show("meter=3 tempo=240.000")
}

test "a plain change can be cancelled, and then holds up no other" {
  var band = band_playing(all_linked(3), until: 2500ms)
  band.network.congestion[(ann, cat)] = 3 * second
  band.run_until(8s)
  band.expect_ok(ann, "meter 3", 9)
  band.run(100ms)
  band.expect_ok(bob, "meter 5", 9)
  band.expect_ok(bob, "cancel meter at 9", 9)
  band.expect_ok(bob, "tempo 90", 6)
  band.run(100ms)
  band.expect_all_reply("plan", "changes 6:tempo=90.000")
}

test "a cancelled change doesn't come back with a lost player, a newcomer or old news" {
  var band = band_playing(all_linked(3), until: 2500ms)
  band.expect_ok(cat, "meter 3 at 8", 8)
  band.expect_ok(cat, "tempo 60 at 30", 30)
  old_news = copy (band.flights.last_where(flight => flight.to == ann) else panic("Ann was told"))
  expect old_news.text.contains(`"bar":30,`)
  band.run_until(5s)
  band.players[cat].is_cut_off = true
  band.run_until(10s)
  band.expect_ok(ann, "cancel tempo at 30", 30)
  band.expect_refused(cat, "cancel meter at 8", "cut_off")
  expect band.ask(cat, "plan") == "changes 8:meter=3 30:tempo=60.000"
  band.expect_barline(band.everyone(), 8, 14s)
  band.expect_all_show("meter=3")
  band.run_until(25s)
  band.players[cat].is_cut_off = false
  band.run_until(30s)
  band.add_player([cat])
  band.flights.push(Flight { ..old_news, due: band.now })
  band.run_until(35s)
  band.expect_all_reply("plan 1", "changes 8:meter=3")
  band.expect_ok(bob, "tempo 60 at 30", 30)
  band.expect_barline(band.everyone(), 30, 47s)
  band.expect_all_show("meter=3 tempo=60.000")
}

test "of a cancellation and its rival, the higher id wins, in either order" (seed: u32) {
  var band = band_playing(all_linked(3), seed: seed, until: 2500ms)
  band.expect_ok(cat, "tempo 60 at 20", 20)
  band.run(100ms)
  (early, late) = each((ann, bob), (bob, ann))
  for to in [early, cat] { band.stall(late, to, 200ms) }

  band.expect_ok(ann, "cancel tempo at 20", 20)
  band.expect_ok(bob, "tempo 80 at 20", 20)
  band.run(1s)
  does_ann_win = band.players[ann].id > band.players[bob].id
  band.expect_all_reply("plan", if does_ann_win { "changes" } else { "changes 20:tempo=80.000" })
}

// Ann's command is accepted, but all that she sends in the next 100 ms is lost.
fn Band.expect_ok_unheard(edit self, line: Str, bar: Int) {
  @players[ann].is_cut_off = true
  @expect_ok(ann, line, bar)
  @run(100ms)
  @players[ann].is_cut_off = false
}

fn twenty_bars_from(first: Int) -> Text {
  "changes " + List.filled_by(20, i => "{first + i}:tempo=100.000").join(" ")
}

test "a long plan is listed in parts, and holds up neither a change nor its lost news" {
  set_time_limit(120s)
  var band = band_playing(all_linked(3), until: 2500ms)
  band.plan_bars("tempo 100", 10_001, 10_000)
  band.expect_all_reply("plan", twenty_bars_from(10_001) + " more=10021")
  band.expect_all_reply("plan 19981", twenty_bars_from(19_981))
  band.run_until(4500ms)
  band.expect_ok_unheard("tempo 90", 4)
  band.run_until(5s)
  band.expect_all_show("bar=3")
  band.expect_all_show("next_tempo=90.000")

  // By now the pages that take turns have moved on from the start of the plan.
  band.run_until(6500ms)
  band.expect_ok_unheard("tempo 80", 5)
  band.run_until(7s)
  band.expect_all_show("next_tempo=80.000")
}

test "lost news of a change in the middle of a long plan is made up for in the next round" {
  var band = band_playing(all_linked(3), until: 2500ms)
  band.plan_bars("tempo 100", 10, 3000)
  band.expect_ok_unheard(each("cancel tempo at 2000", "meter 3 at 2000"), 2000)
  band.run(300ms)
  band.expect_all_reply("plan 2000", band.ask(ann, "plan 2000"))
}

// Over a thousand changes have been played, and dozens more come before the lost one's barline.
test "lost news arrives in time in a crowded plan, even if more is planned right after it" {
  var band = band_playing(all_linked(3), start: "start 1000 1", until: 2500ms)
  for change in ["tempo 1000", "meter 1"] { band.plan_bars(change, 70, 1200) }

  band.run_until(45s)
  band.expect_ok_unheard(each("tempo 900", "tempo 900 at 769", "cancel tempo at 769"), 769)
  band.plan_bars("tempo 100", 5000, 50)
  band.run(300ms)
  band.expect_all_reply("plan 769", band.ask(ann, "plan 769"))
}

// Bob is half a second ahead, so his notice puts the change that much further off for Ann.
test "lost news reaches a player with a latency in the next round, in a crowded plan" {
  var band = band_playing(all_linked(2), start: "start 1000 1", latencies: [0, 500], until: 2500ms)
  for change in ["tempo 1000", "meter 1"] { band.plan_bars(change, 80, 1200) }

  band.run_until(45120ms)
  band.expect_too_soon(ann, "tempo 900 at 778", 779)
  band.expect_ok_unheard("tempo 900 at 779", 779)
  band.plan_bars("tempo 100", 5000, 50)
  band.run(100ms)
  band.expect_all_reply("plan 779", band.ask(ann, "plan 779"))
}

// The bursts are cut short, so Bob would need over a minute to fetch the plan.
test "two players who meet again don't wait for a long plan that one of them missed" {
  var band = band_playing(all_linked(2), Network { max_burst: 3 }, until: 5s)
  unplanned = band.players[bob].node
  band.plan_bars("tempo 100", 10_001, 2000)
  band.players[bob].node = unplanned
  band.players[bob].is_cut_off = true
  band.run_until(20s)
  band.players[bob].is_cut_off = false
  expect band.insist(each(ann, bob), "tempo 90", within: 3s) is :accepted(12 | 13)
  expect band.ask(bob, "plan 11001") != band.ask(ann, "plan 11001")
}
