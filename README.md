# Ensemble tempo peer

A UDP peer that keeps several composers' sequencers on one beat timeline. Each composer runs one
beside their sequencer. Anyone can propose a new tempo or meter, and everyone takes it up at the same
barline. No peer leads, so the music goes on whoever leaves.

## Running it
`stet build` writes tmp/main. This tries two peers on one machine, in bash:

    tmp/main --listen 127.0.0.1:7000 --control 7100 &
    tmp/main --listen 127.0.0.1:7001 --control 7101 --peer 127.0.0.1:7000 &
    ask() { exec 3<>/dev/udp/127.0.0.1/$1; echo "$2" >&3; head -n 1 <&3; }
    sleep 3; ask 7100 "start 120 4"
    sleep 1; ask 7101 "tempo 132.5"
    sleep 4; ask 7100 where; ask 7101 where
    kill %1 %2

Across machines, listen on `0.0.0.0:7000`, and give `--peer` once for each other player. A link needs
only one end to name the other, and news is passed along, so one `--peer` is enough to join. But peers
don't learn each other's addresses, so name several if that one may leave. **Peers trust each other:**
use a private network or a VPN.

## The sequencer's side
Send one command in each datagram to the `--control` port, which listens on 127.0.0.1.

| Command | Reply | |
|-|-|-|
| `start 120 4` | `ok bar=1` | One player starts the music, with a tempo and a meter. The rest join by themselves. |
| `tempo 132.5` | `ok bar=12` | Proposes a tempo for that bar, from 10 to 1000, with up to three decimal places. |
| `meter 7` | `ok bar=12` | Proposes a meter, from 1 to 64. |
| `tempo 90 at 49`, `meter 7 at 33` | `ok bar=49`, `ok bar=33` | Proposes a *planned* change, for exactly that bar. One without `at` is *plain*. |
| `cancel tempo at 49`, `cancel meter at 33` | the same | Withdraws that change, plain or planned, whoever made it. |
| `plan`, `plan 33` | `changes 33:meter=7` | Lists the winning changes after this peer's current bar, or from bar 33 on, even if that's past. |
| `latency 200`, `latency` | `ok latency=200` | Says that this sequencer's sound comes out 200 ms late, from 0 to 500, or asks for that value. |
| `where` | `waiting peers=1`, or a position | With `--sequencer PORT`, this is also sent to that local port every 20 ms. |

    position bar=12 beat=3.250 meter=4 tempo=120.000 pace=121.500 lag_ms=25 peers=2 next_meter=7 next_tempo=132.500

Bars and beats count from 1. `pace` is the tempo with any catching up or easing off, so schedule notes
by that. `lag_ms` is how far this peer is behind where it should be, allowing for its latency, and `peers`
counts its working links. `next_meter` and `next_tempo` are the next bar's, by what this peer has heard.

A command may instead get `refused REASON: explanation`, and then changes nothing. The reason is the first
that applies of `bad_arguments`, `bad_tempo`, `bad_meter`, `bad_bar`, `bad_latency`, `already_started`,
`listening`, `not_started`, `cut_off`, `too_soon`, `no_change` and `full`.

A peer that has been together with someone in its session, and is now alone (see Company, below), refuses
`tempo`, `meter` and `cancel` as `cut_off`, and plays on. That ends once it's together again, or 60 seconds
after its last answer or its waking, whichever came later. Where `listening` applies too, that's the reply.

### Planning a piece
This one goes into seven at bar 33, and slows down at 49. Anyone may send its changes, in any order.

    start 120 4          ok bar=1
    tempo 90 at 49       ok bar=49
    meter 7 at 33        ok bar=33
    tempo 132.5 at 33    ok bar=33
    plan                 changes 33:tempo=132.500 33:meter=7 49:tempo=90.000
    cancel tempo at 33   ok bar=33
    plan                 changes 33:meter=7 49:tempo=90.000

- A bar is from 1 to 10000000000. To plan or cancel there, it must give the notice that a plain change does.
  Otherwise that's `too_soon`, which ends in the first bar that would do, as in `earliest=4`.
- After a cancellation, the bar carries on from the one before, even if that's changed later. With nothing
  there to cancel, the reply is `no_change`.
- `plan` covers at most 20 bars that have changes, and then names the next, as in `more=77`. A playing peer
  answers it even when it's cut off or listening.
- A plan belongs to its session, so a peer that gives way drops it.

### Allowing for latency
If your speaker is 200 ms late, send `latency 200`. Your positions then run 200 ms ahead of the ensemble's
timeline, whatever the tempo, so that your sound lands on the beat. Nobody else's beat moves.

- It's accepted at any time. Set before you start or join, it applies from your first position. Set while
  you're playing, it's reached gradually, so when you dial it in by ear, wait for `lag_ms` to come back to
  about 0. That takes up to eight seconds.
- You reach each barline that much earlier. `meter`, `tempo`, `next_meter`, `next_tempo` and `plan` go by the
  bar that you're shown.
- It stays if your peer gives way to another session. It's 0 at launch, and isn't saved.

## How peers agree
Each datagram is JSON, such as `{"from":7,"message":{"ping":{"token":5,"sent":9}}}`. src/wire.stet has
the four messages: `hello`, `ping`, `pong` and `changes`.

- **Clocks.** Peers ping each other four times a second, and estimate each clock from the best recent
  round trip. Each then moves its idea of when bar 1 began a little toward its neighbors'. It trusts
  an estimate for only 10 ms more than the gap that the latest pong proves, unless it's far behind.
- **Doubt.** A pong says how far off its sender may be: the errors of the estimates that it joined by,
  and ten seconds more if it has slept since. A peer that's clearly less sure takes its neighbor's time,
  and the neighbor stays put.
- **Changes.** A plain change goes to the first barline that's at least a second and two round trips away,
  and isn't before a waiting plain winner. It never waits for a planned change or a cancellation.
  That's for the proposer and each neighbor, allowing for their latencies, which pongs give. A player whose
  `lag_ms` is below -5000 counts as being where its timeline is, with no latency, and takes the change late.
  A proposal that knowingly replaces another wins. Otherwise the author with the higher random id does. A
  tempo and a meter don't compete with each other. A cancellation is a proposal that sets nothing.
- **Loss.** Each pong has a digest of its sender's changes. They're sent again until the digests agree.
  A playing neighbor gets the latest plain ones, the newest and those that are nearly due in every round.
  The rest take turns, 320 at a time.
- **Joining.** A newcomer waits until it has a neighbor's clock and all of its changes, and then begins
  where the music is.
- **Company.** A playing peer is *alone* if no neighbor in its session has answered it in the last three
  seconds, or none has since it woke. Otherwise it's *together*. Its pongs say which.
- **Two sessions.** Where they meet, a peer that's alone gives way to one that's together. Of two that are
  alone, one that has slept since it was last together, or since its `start`, gives way to one that hasn't.
  Otherwise the earlier start wins, by its founder's calendar. The loser drops its changes, keeps its
  position, and catches up or eases off.
- **Playing.** The position is never set, only advanced, at 75% to 125% of the tempo.

## Limits
- **No peer jumps,** however far out it is. A gap of a minute takes four to close. Restarting the peer is
  the quick way back.
- **Notice allows only for the proposer's own links.** A player who's over a second away by relays,
  counting its latency, can miss the barline, as with four links of 300 ms. Naming everyone with `--peer`
  avoids that.
- **A thin link may run slightly slow.** The players stay together, but lose about 0.1% at 1 Mbit/s, which
  would show against a recording.
- **There's no sign-in.** Anyone who can reach the peers' port may take part.
- **Of two groups that meet, the earlier start wins,** whatever their sizes. Two laptops that slept through a
  restart are a group once they hear each other, and so are a stray and a newcomer who has joined it.
- **A change that was accepted counts from its own barline,** however late the others hear of it. So one
  that's accepted just as an outage begins, or after its first minute, can still leave them far out of step.
  So can one from two players who are cut off together.
- **A cancellation lasts while some peer in the session has it.** If all who heard it restart or give way
  before passing it on, one who missed it brings the change back. And whoever joins through a player who
  missed it shows the change too, until the news reaches them.
- **A session has 20,000 places, and cancelling frees none.** A plan that fills them leaves no room for a new
  plain change. If two players take the last place at once, the change at the latest bar is dropped.

## What's proved, and what's tested
The numbers are those of the rules in NOTES.md.

Each proof is about one peer, or compares two, for any packet, command and clock reading. They stop at
`Node` in src/node.stet: the sockets, timers, JSON and the sequencer's text are only tested.

Proved:
- **Never backward (1).** Nothing takes a peer's position away or moves it backward, and that's the
  position that `where` reports.
- **No jump or standstill (2).** Over any time on its own clock, a peer plays at no less than 75% of the
  slowest tempo on its way, and no more than 125% of the fastest. News, steering, a new latency and a
  change of session don't move its position. A millisecond or more behind, it plays faster than the tempo,
  and that far ahead, slower. That it ends up in step is only tested.
- **The same winners (3).** Two peers in a session that have heard the same proposals, in any order and
  however often, have the same winners and digest, even over the quota. They give each bar the same start,
  tempo and meter: those of the latest winners at or before it that aren't cancellations, or else the
  opening's. `next_meter` and `next_tempo` are from that timeline. A bar that has already begun keeps its
  meter. Which of two rivals wins is only tested.
- **Notice (4, 9, 12).** A plain change goes to the first barline that's a second and twice the slowest
  link's round trip ahead of the proposer and of each neighbor whose link is up, by both their last
  positions and their timelines. Each one's last reported latency is added to its own timeline, and to the
  proposer's. It's never in a bar that one of those has reached, or before a waiting plain winner. It waits
  for no other change. A player whose `lag_ms` is below -5000 counts only by its timeline, so neither its
  position nor its latency delays anything. The proposal becomes the proposer's winner there, and is sent on
  each link that's up. Once playing, a peer refuses one only for lack of room, while it's cut off, or while
  it's measuring its links after a sleep, which is only tested to begin and end when it should. All this,
  lags too, is on the timeline that the proposer knows. A link's round trip counts as at least its latest,
  and how slower ones fade is only tested. So is whether the news arrives in time.
- **The bar that was named (10).** A planned change or a cancellation that gets `ok` is the proposer's winner
  at exactly that bar, gives that same notice, and is sent on each link that's up. `too_soon` is given only
  for lack of notice, and names the first bar that has it. `no_change` is given only if there's nothing to
  cancel, and `full` only if there's no room there, or no bar gives notice. A refusal changes no winner.
- **Cancelled for good (11).** A cancellation beats the change that it withdraws. For a peer that has heard it
  and stays in the session, that change is never a winner again. That it reaches everyone, and anyone who
  rejoins, is only tested.
- **Looking ahead.** A playing peer's `plan` has just its winners from the right bar up to any `more`, in
  order and without cancellations, and `more` is a bar with a change. That it stops at 20 bars is only tested.
- **Cut off (4).** A peer that has had an answer in its session, and is alone, accepts and sends no change
  until 60 seconds after that answer, or after a waking that it has noticed since. One that has had none is
  never cut off.
- **The steps that make up for loss (5).** A playing peer hears all the changes that its links send for its
  session, passes on the new winners, and forgets none while it stays there. It pings each link, and answers
  with its real digest. If a neighbor's answer has another digest, no session or one that should give way,
  it resends a page with its latest plain change, however long the plan is (12). A round of repair within a
  session also has every change that's due within the notice and that neighbor's latency. Resending the
  newest changes and the other pages is only tested, as is what a peer that's still joining hears and
  resends. Different winners are taken to have different digests, which is 53 bits of hash, and not a proof.
- **No stray takes over (7).** A peer that's together leaves its session only for an earlier one, on a pong
  that says that its sender is together too. Its own pongs give its real standing. Only an answer from its
  own session makes it together, and each does for three seconds, unless the ping was from before a sleep or
  a freeze. When it takes itself to have slept or frozen is only tested.
- **The steps of falling in (6).** A peer joins a session when, and only when, it has a neighbor's clock and
  digest, the neighbor outranks it as it stood when it asked, and no other session on offer ranks higher. Of
  two peers that agree on each other's standing, just one wins. A newcomer begins ahead of the timeline, as
  it estimates it, by exactly its latency. Only a pong from its own session steers a peer's clock.
  - If one of the two is clearly less sure, and that could explain the gap, it alone moves. No pong adds to
    its doubt, and each such move lessens it. That a sleep is noticed, and adds doubt, is only tested.
  - Otherwise, if they're far apart, the one that's ahead stays put, and the other goes the whole way once a
    pong shows it to be over 50 ms behind. Far means 50 ms more than twice the estimate's error.
  - Nearer than that, each moves up to a quarter of the gap, so there the others do give way. If the pong's
    timing fits being in step, that's 2.5 ms at most, whatever the estimate says.
- **Sounding together (13).** A peer's lag is how far it's short of being ahead by its latency, and that's the
  lag that it plays by. So two peers with the same timeline sound a position as far apart as their lags are,
  each by its own idea of when bar 1 began. A founder and a newcomer begin with no lag. That the lags then
  come to about 0, and that the peers' ideas agree, are only tested.
- **Nobody else's beat (14).** `latency` is always accepted, sends nothing, and changes no winner. Nothing
  else changes a peer's latency. It has no part in when a founder's bar 1 begins, the time that a pong
  gives, the time that a newcomer takes from one, or the rules above on how far a pong moves a peer. That
  the others' positions are exactly what they'd be without it is only tested.
- **Clocks.** A round trip gives the clocks' difference to within half its length, and the estimate that's
  kept is at least as good as the latest, allowing for drift. Noticing that a clock has stood still, and
  waiting for four trips that agree, are only tested.
- No sum overflows and no index is out of range. One assumption is checked at run time instead, by a
  `panic`: that no session lasts for ten billion bars.

Only tested: that those steps bring everyone to one timeline (5) and one session (8), and that someone who
joins, restarts or wakes doesn't disturb the rest (6), within the limits above. So is when `start` is
refused. Simulated ensembles try those with drifting clocks, loss, repeats, outages, stalls, freezes,
lopsided links and rival starts. The scripts in test/ run real peers over a lossy network, through a freeze,
with latencies, with a long plan and at their quotas. A lone peer's planning is compared with a slow model.
Sleeps are only simulated.
