// A simulated band hears of each change, and ends up on one timeline.
import ./band { Band, Network, all_linked, ann, band_playing, band_waiting, bob, cat, dan, eve }
import ./clock { millisecond }
import ./inputs { UsualMeter, UsualTempo, Who }
import ./music { Tempo, Thousandths }
import ./session { LatencyMs }

test "a change reaches the far end of a chain before its barline" {
  var band = band_playing(all_linked(2), until: 10s)
  for last in [bob, cat, dan] { band.add_player([last]) }

  band.run(4500ms)
  expect band.command(eve, "tempo 90") == :accepted(9)
  expect band.command(ann, "meter 5") == :accepted(9)
  for _ in 0..50 {
    band.run(100ms)
    band.expect_together()
  }

  expect band.report(ann)?.tempo == 90 and band.report(eve)?.position.meter == 5
}

test "players who propose at once all play the same winner" (seed: u32) {
  var band = band_playing(all_linked(3), Network { repeats: 0.3 }, seed, until: 10s)
  for who in band.everyone() { expect band.command(who, "tempo {90 + who}") == :accepted(7) }

  band.run(3s)
  band.expect_together()
  expect band.report(ann)?.tempo == Tempo.of(Thousandths.units(1000 * (90 + band.highest_id())))
}

test "a player who misses a change hears of it later, and falls back into step" {
  var band = band_playing(all_linked(3), until: 10s)
  band.players[cat].is_cut_off = true
  expect band.command(each(ann, cat), each("tempo 80", "tempo 160", "meter 3", "meter 5"))
    == :accepted(7)
  band.run(15s)
  band.players[cat].is_cut_off = false
  band.run(50s)
  band.expect_together()
  expect band.report(ann) is some(report) and (report.tempo, report.position.meter) != (120, 4)
}

type NearBar = Int where 3 <= it <= 8

type Event =
  | start(Who, UsualTempo, UsualMeter)
  | tempo(Who, UsualTempo)
  | meter(Who, UsualMeter)
  | plan_tempo(Who, UsualTempo, NearBar)
  | plan_meter(Who, UsualMeter, NearBar)
  | cancel(Who)
  | latency(Who, LatencyMs)
  | cut_off(Who)
  | reconnect(Who)
  | sleep(Who)
  | restart(Who)
  | pause

fn Band.act_out(edit self, event: Event) {
  match event {
    :start(who, tempo, meter) => _ = @command(who, "start {tempo} {meter}")
    :tempo(who, tempo) => _ = @command(who, "tempo {tempo}")
    :meter(who, meter) => _ = @command(who, "meter {meter}")
    :plan_tempo(who, tempo, bar) => _ = @command(who, "tempo {tempo} at {bar}")
    :plan_meter(who, meter, bar) => _ = @command(who, "meter {meter} at {bar}")
    :cancel(who) => if @command(who, "plan") is :changes(plan)
        and plan.changes.last() is some(last) {
      _ = @command(
        who,
        "cancel {if last.slot().is_meter { "meter" } else { "tempo" }} at {last.bar}",
      )
    }
    :latency(who, ms) => expect @command(who, "latency {ms}") == :latency(ms)
    :cut_off(who) => @players[who].is_cut_off = true
    :reconnect(who) => @players[who].is_cut_off = false
    :sleep(who) => @put_to_sleep([who], 2s)
    :restart(who) => @restart(who)
    :pause => @run(3s)
  }

  @run(100ms)
}

test "whatever happens on a bad network, everyone ends up on one timeline" (
  events: [Event; 16],
  seed: u32,
) {
  set_time_limit(120s)
  var band =
    band_waiting(all_linked(4), Network { jitter: 30 * millisecond, loss: 0.3, repeats: 0.2 }, seed)
  band.act_out(:start(ann, 120, 4))
  for event in events { band.act_out(event) }

  for edit player in band.players { player.is_cut_off = false }

  // Their positions can only be compared without latencies.
  for who in band.everyone() { expect band.command(who, "latency 0") == :latency(0) }

  band.run(15s)

  // This is refused, unless everyone who was playing has restarted.
  band.act_out(:start(ann, 120, 4))
  band.run(10s)
  sessions = band.players.map(player => player.node.session else panic("somebody isn't playing"))
  expect sessions.all(session => session.id == sessions[0].id)
  expect sessions.all(session => session.score.changes == sessions[0].score.changes)
  band.make_up_lags()
  band.expect_together(within: 15ms)
}
