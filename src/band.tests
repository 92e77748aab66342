// A simulated ensemble, for the tests of Node. Each player has a clock of its own, and the network
// delays, reorders, loses and repeats datagrams. Rules 1 and 2 are checked all the time, from what
// the sequencers are told.
import net { fake_sender }
import random
import ./ballot { Proposal }
import ./clock { Micros, millisecond, second }
import ./control { Reply }
import ./music { Position, Tempo, ticks_per_beat }
import ./node { Node, Outgoing }
import ./session { Report }
import ./wire { Changes, Packet, greeting_interval, round_interval }

// The players, in the order that they're added.
pub const ann = 0
pub const bob = 1
pub const cat = 2
pub const dan = 3
pub const eve = 4

const step = 2 * millisecond

// What can't be sent at once waits in a queue, and is dropped if that's already too long.
pub data Pipe { kbits: Int, queue: Duration, free_at: Int = 0 }

pub data Network {
  delay: Int = 4 * millisecond,
  jitter: Int = 4 * millisecond,
  loss: F64 = 0.0,
  repeats: F64 = 0.0,
  max_burst: Int = 1000,  // Of the datagrams that are sent together, the rest are dropped.
  congestion: Map<(Int, Int), Int> = Map(),  // the extra delay from one player to another
  stalls: Map<(Int, Int), Int> = Map(),  // when what's held up from one to another is let through
  cuts: Set<(Int, Int)> = Set(),  // Nothing gets through from one to the other.
  pipes: Map<(Int, Int), Pipe> = Map(),  // the thin links from one to another
}

pub data Player {
  node: Node,
  id: Int,
  clock: Micros,
  drift: Int,         // parts in a million
  greets: List<Int>,  // the players that its --peer options name
  calendar_error: Duration = 0s,
  is_cut_off: Bool = false,
  is_asleep: Bool = false,  // Its clock stands still, and what's sent to it is lost.
  is_frozen: Bool = false,  // Its clock runs on, and what's sent to it waits.
  told: Report? = none,
  told_at: Micros = 0,
}

pub data Flight { due: Int, from: Int, to: Int, text: Text }

pub data Band {
  network: Network,
  rng: random.Rng,
  players: List<Player> = [],
  flights: List<Flight> = [],
  now: Int = 0,
}

// The greetings of a band in which each player names all those before it.
pub fn all_linked(size: Int) -> List<List<Int>> {
  List.filled_by(size, who => List.filled_by(who, earlier => earlier))
}

// Each player greets those that are listed for it, and they've all waited long enough to start.
pub fn band_waiting(greetings: [List<Int>], network: Network = Network {}, seed: u32 = 1) -> Band {
  var band = Band { network, rng: random.new(seed) }
  for greets in greetings { band.add_player(greets) }

  band.run(3s)
  band
}

// The players have set any `latencies`, Ann has sent `start`, and they've played `until` this time.
pub fn band_playing(
  greetings: [List<Int>],
  network: Network = Network {},
  seed: u32 = 1,
  start: Str = "start 120 4",
  latencies: [Int] = [],
  until: Duration = 0s,
) -> Band {
  var band = band_waiting(greetings, network, seed)
  for who, ms in latencies { band.set_latency(who, ms) }

  band.expect_ok(ann, start, 1)
  band.run_until(until)
  band
}

fn Band.new_player(edit self, take greets: List<Int>) -> Player {
  id = @rng.below(1 << 53)
  clock = @rng.below(1000 * second)
  Player { node: Node.new(id, clock), id, clock, drift: @rng.below(201) - 100, greets }
}

pub fn Band.add_player(edit self, greets: [Int]) { @players.push(@new_player(copy greets)) }

pub fn Band.restart(edit self, who: Int) { @players[who] = @new_player(@players[who].greets) }

// Holds up everything from one player to another for this long, and then lets it all through.
pub fn Band.stall(edit self, from: Int, to: Int, time: Duration) {
  @network.stalls[(from, to)] = @now + time.micros()
}

pub fn Band.cut(edit self, one: Int, other: Int) {
  @network.cuts.extend([(one, other), (other, one)])
}

pub fn Band.delay(edit self, one: Int, other: Int, each_way: Duration) {
  for way in [(one, other), (other, one)] { @network.congestion[way] = each_way.micros() }
}

pub fn Band.throttle(edit self, one: Int, other: Int, kbits: Int, queue: Duration) {
  for way in [(one, other), (other, one)] { @network.pipes[way] = Pipe { kbits, queue } }
}

fn address(who: Int) -> net.Peer { fake_sender([10, 0, 0, u8(who)], 7000) }

fn Band.send(edit self, from: Int, to: Int, packet: Packet) {
  if @players[from].is_cut_off or @players[to].is_cut_off { return }
  if @network.cuts.has((from, to)) { return }
  for _ in 0..if @rng.chance(@network.repeats) { 2 } else { 1 } {
    if @rng.chance(@network.loss) { continue }
    delay = @network.delay + (@network.congestion.get((from, to)) else 0)
    text = packet.encode()
    var leaves = max(@now, @network.stalls.get((from, to)) else 0)
    if edit @network.pipes.get((from, to)) is some(pipe) {
      if pipe.free_at - leaves > pipe.queue.micros() { continue }
      bits = 8 * (text.size + 28)  // with the headers of IP and UDP
      pipe.free_at = max(pipe.free_at, leaves) + bits * millisecond / pipe.kbits
      leaves = pipe.free_at
    }

    due = leaves + delay + @rng.below(@network.jitter + 1)
    @flights.push(Flight { due, from, to, text })
  }
}

fn Band.send_all(edit self, from: Int, all: [Outgoing]) {
  for outgoing in all.first_items(@network.max_burst) {
    for to in 0..@players.size {
      if address(to) == outgoing.to { @send(from, to, outgoing.packet) }
    }
  }
}

// Gives everyone a packet of any size at once, so that nobody needs to pass it on. Each gets it
// over a link that it already has.
fn Band.tell_everyone(edit self, packet: Packet) {
  for edit player in @players {
    neighbor = player.node.links.keys().first() else panic("a player has no link")
    _ = player.node.receive(neighbor, packet, player.clock)
  }
}

// Ann plans a change for this many bars. To save time, all but the first are copies of her
// news, and test/planning.py sends the real commands.
pub fn Band.plan_bars(edit self, change: Str, first: Int, count: Int) {
  @expect_ok(ann, "{change} at {first}", first)
  packet = wire.decode(@flights[@flights.size - 1].text) else panic("that's a packet")
  :changes(news) = packet.message else panic("that's her news")
  proposals = List.filled_by(count, i => Proposal { ..news.proposals[0], bar: first + i })
  @tell_everyone(Packet { from: 1, message: :changes(Changes { ..news, proposals }) })
}

// Gives a player a line from its sequencer.
pub fn Band.command(edit self, who: Int, line: Str) -> Reply {
  parsed = control.parse(line) catch refusal { return :refused(refusal) }
  command = parsed else panic("that's not a command")
  edit player = @players[who]
  date = Moment.from_ms(@now / millisecond) + player.calendar_error
  (reply, news) = player.node.obey(command, player.clock, date)
  @send_all(who, news)
  reply
}

pub fn Band.ask(edit self, who: Int, line: Str) -> Text { @command(who, line).line().trim_end() }

pub fn Band.expect_ok(edit self, who: Int, line: Str, bar: Int) {
  expect @ask(who, line) == "ok bar={bar}"
}

pub fn Band.set_latency(edit self, who: Int, ms: Int) {
  expect @ask(who, "latency {ms}") == "ok latency={ms}"
}

pub fn Band.expect_too_soon(edit self, who: Int, line: Str, earliest: Int) {
  reply = @ask(who, line)
  expect reply.starts_with("refused too_soon: ") and reply.ends_with(" earliest={earliest}")
}

pub fn Band.expect_refused(edit self, who: Int, line: Str, reason: Str) {
  expect @command(who, line).line().starts_with("refused {reason}: ")
}

// Sends a command every 20 ms, until it's refused neither as `listening` nor as `cut_off`.
pub fn Band.insist(edit self, who: Int, line: Str, within: Duration) -> Reply {
  for _ in 0..within.ms() / 20 {
    reply = @command(who, line)
    if reply is not :refused(:listening | :cut_off) { return reply }
    @run(20ms)
  }

  panic("{line} was still refused after {within}")
}

pub fn Band.report(edit self, who: Int) -> Report? {
  :position(report, _) = @command(who, "where") else return none
  report
}

// Lets a frozen player run again. It may be many bars on from what its sequencer was last told.
pub fn Band.thaw(edit self, who: Int) {
  @players[who].is_frozen = false
  before = @players[who].told.take() else return
  after = @report(who) else panic("a position was lost")
  expect (after.position.bar, after.position.ticks) > (before.position.bar, before.position.ticks)
}

pub fn Band.everyone(self) -> List<Int> { List.filled_by(@players.size, who => who) }

pub fn Band.fall_asleep(edit self, players: [Int]) {
  for who in players { @players[who].is_asleep = true }
}

pub fn Band.wake(edit self, players: [Int]) {
  for who in players { @players[who].is_asleep = false }
}

// The rest play on until these players have woken.
pub fn Band.put_to_sleep(edit self, players: [Int], time: Duration) {
  @fall_asleep(players)
  @run(time)
  @wake(players)
}

pub type Absence = frozen | asleep | cut_off

pub fn Band.set_absent(edit self, who: Int, absence: Absence, is_absent: Bool) {
  match absence {
    :frozen => if is_absent { @players[who].is_frozen = true } else { @thaw(who) }
    :asleep => @players[who].is_asleep = is_absent
    :cut_off => @players[who].is_cut_off = is_absent
  }
}

// Any bars between the two are taken to have the earlier one's meter.
fn ticks_between(from: Position, to: Position) -> Int {
  meter = if from.bar <= to.bar { from.meter } else { to.meter }
  (to.bar - from.bar) * meter * ticks_per_beat + to.ticks - from.ticks
}

// How long a player needs to reach a position at its tempo, which is negative if it has passed it.
pub fn time_between(player: Report, to: Position) -> Duration {
  ticks_between(player.position, to) / player.tempo.units * 1us
}

fn Band.watch(edit self, who: Int) {
  report = @report(who)
  if @players[who].told is some(before) {
    after = report else panic("a position was lost")

    // This goes by the player's own clock, which drifts, and stands still while it sleeps.
    span = @players[who].clock - @players[who].told_at
    played = ticks_between(before.position, after.position)
    expect 4 * played >= 3 * min(before.tempo, after.tempo).units * span
    expect 4 * played <= 5 * max(before.tempo, after.tempo).units * span
  }

  @players[who].told = report
  @players[who].told_at = @players[who].clock
}

fn Band.deliver(edit self) {
  for edit flight in @flights {
    if @players[flight.to].is_frozen { flight.due = max(flight.due, @now + step) }
  }

  arrived = @flights.filter(flight => flight.due <= @now)
  @flights.retain(flight => flight.due > @now)
  for flight in arrived {
    edit player = @players[flight.to]
    if player.is_asleep { continue }
    packet = wire.decode(flight.text) else panic("a peer sent a bad packet")
    @send_all(flight.to, player.node.receive(address(flight.from), packet, player.clock))

    // News or a move to another session can change the tempo twice in 20 ms, and the check has to
    // see the one between.
    if packet.message is :changes(_) | :pong(_) { @watch(flight.to) }
  }
}

fn Band.take_turn(edit self, who: Int) {
  edit player = @players[who]
  if player.is_asleep { return }
  player.clock += step + if @now % (100 * millisecond) == 0 { player.drift / 10 } else { 0 }
  if player.is_frozen { return }
  turn = @now + who * 17 * step
  if turn % round_interval.micros() == 0 { @send_all(who, player.node.begin_round(player.clock)) }
  if turn % greeting_interval.micros() == 0 {
    for to in copy @players[who].greets {
      @send(who, to, Packet { from: @players[who].id, message: :hello })
    }
  }

  if @now % (10 * step) == 0 { @watch(who) }
}

pub fn Band.run(edit self, time: Duration) {
  for _ in 0..time.micros() / step {
    @now += step
    for who in 0..@players.size { @take_turn(who) }

    @deliver()
  }
}

// The time is counted from when `band_waiting` returned, which is when Ann starts a `band_playing`.
pub fn Band.run_until(edit self, time: Duration) {
  @run(time - Duration.from_ms((@now - 3 * second) / 1000))
}

// Runs until just after this time, and expects that these players begin the bar then.
pub fn Band.expect_barline(edit self, players: [Int], bar: Int, time: Duration) {
  @run_until(time - 10ms)
  for who in players {
    expect @ask(who, "where").starts_with("position bar={bar - 1} ")
  }

  @run_until(time + 10ms)
  for who in players { expect @ask(who, "where").starts_with("position bar={bar} ") }
}

// Expects that everyone is playing the same tempo and meter, and is this near to the first player.
pub fn Band.expect_together(edit self, within: Duration = 3ms) {
  first = @report(ann) else panic("Ann isn't playing")
  for who in 1..@players.size {
    other = @report(who) else panic("player {who} isn't playing")
    expect time_between(first, other.position).abs() <= within
    if other.position.bar == first.position.bar {
      expect (other.tempo, other.position.meter) == (first.tempo, first.position.meter)
    }
  }
}

// At a quarter over or under the tempo, a lag takes four times its length to make up.
pub fn Band.make_up_lags(edit self) {
  lags = @players.filter_map(player => player.node.session?.report().lag.abs())
  @run(Duration.from_ms(4 * (lags.max() else 0) / millisecond) + 15s)
}

// Runs the band, and expects that these players keep this tempo and meter, and stay in step.
pub fn Band.expect_undisturbed(
  edit self,
  players: [Int],
  tempo: Tempo,
  meter: Int,
  time: Duration,
) {
  for _ in 0..time.ms() / 100 {
    @run(100ms)
    for who in players {
      report = @report(who) else panic("player {who} isn't playing")
      expect report.tempo == tempo and report.position.meter == meter
      expect report.lag.abs() <= 15 * millisecond
    }
  }
}

// The player whose proposal wins among rivals.
pub fn Band.highest_id(self) -> Int {
  @players.find_max_by(player => player.id) else panic("there are players")
}
