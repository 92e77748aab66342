# Ensemble tempo peer

A UDP peer that keeps several composers' sequencers on one beat timeline. Each composer runs one
beside their sequencer. Anyone can propose a new tempo or meter, and everyone takes it up at the same
barline. No peer leads, so the music goes on whoever leaves.

## Running it
`stet build` writes tmp/main. This tries two peers on one machine, in bash:

    tmp/main --listen 127.0.0.1:7000 --control 7100 &
    tmp/main --listen 127.0.0.1:7001 --control 7101 --peer 127.0.0.1:7000 &
    ask() { exec 3<>/dev/udp/127.0.0.1/$1; echo "$2" >&3; head -n 1 <&3; }
    sleep 3; ask 7100 "start 120 4"
    sleep 1; ask 7101 "tempo 132.5"
    sleep 4; ask 7100 where; ask 7101 where
    kill %1 %2

Across machines, listen on `0.0.0.0:7000`, and give `--peer` once for each other player. A link needs
only one end to name the other, and news is passed along, so one `--peer` is enough to join. But peers
don't learn each other's addresses, so name several if that one may leave. **Peers trust each other:**
use a private network or a VPN.

## The sequencer's side
Send one command in each datagram to the `--control` port, which listens on 127.0.0.1.

| Command | Reply | |
|-|-|-|
| `start 120 4` | `ok bar=1` | One player starts the music, with a tempo and a meter. The rest join by themselves. |
| `tempo 132.5` | `ok bar=12` | Proposes a tempo for that bar, from 10 to 1000, with up to three decimal places. |
| `meter 7` | `ok bar=12` | Proposes a meter, from 1 to 64. |
| `tempo 90 at 49`, `meter 7 at 33` | `ok bar=49`, `ok bar=33` | Proposes a *planned* change, for exactly that bar. One without `at` is *plain*. |
| `cancel tempo at 49`, `cancel meter at 33` | the same | Withdraws that change, plain or planned, whoever made it. |
| `plan`, `plan 33` | `changes 33:meter=7` | Lists the winning changes after this peer's current bar, or from bar 33 on, even if that's past. |
| `latency 200`, `latency` | `ok latency=200` | Says that this sequencer's sound comes out 200 ms late, from 0 to 500, or asks for that value. |
| `where` | `waiting peers=1`, or a position | With `--sequencer PORT`, this is also sent to that local port every 20 ms. |

    position bar=12 beat=3.250 meter=4 tempo=120.000 pace=121.500 lag_ms=25 peers=2 next_meter=7 next_tempo=132.500

Bars and beats count from 1. `pace` is the tempo with any catching up or easing off, so schedule notes
by that. `lag_ms` is how far this peer is behind where it should be, allowing for its latency, and `peers`
counts its working links. `next_meter` and `next_tempo` are the next bar's, by what this peer has heard.

A command may instead get `refused REASON: explanation`, and then changes nothing. The reason is the first
that applies of `bad_arguments`, `bad_tempo`, `bad_meter`, `bad_bar`, `bad_latency`, `already_started`,
`listening`, `not_started`, `cut_off`, `too_soon`, `no_change` and `full`.

A peer that has been together with someone in its session, and is now alone (see Company, below), refuses
`tempo`, `meter` and `cancel` as `cut_off`, and plays on. That ends once it's together again, or 60 seconds
after its last answer or its waking, whichever came later.

A peer that has come back from that, or from a sleep or a freeze, then refuses them as `listening` until it has
caught up (see Coming back, below). That takes up to three seconds on quick links, so keep trying. A waker
that has yet to measure its links says `listening` even while it's cut off.

### Planning a piece
This one goes into seven at bar 33, and slows down at 49. Anyone may send its changes, in any order.

    start 120 4          ok bar=1
    tempo 90 at 49       ok bar=49
    meter 7 at 33        ok bar=33
    tempo 132.5 at 33    ok bar=33
    plan                 changes 33:tempo=132.500 33:meter=7 49:tempo=90.000
    cancel tempo at 33   ok bar=33
    plan                 changes 33:meter=7 49:tempo=90.000

- A bar is from 1 to 10000000000. To plan or cancel there, it must give the notice that a plain change does.
  Otherwise that's `too_soon`, which ends in the first bar that would do, as in `earliest=4`.
- After a cancellation, the bar carries on from the one before, even if that's changed later. With nothing
  there to cancel, the reply is `no_change`.
- `plan` covers at most 20 bars that have changes, and then names the next, as in `more=77`. A playing peer
  answers it even when it's cut off or listening.
- A plan belongs to its session, so a peer that gives way drops it.

### Allowing for latency
If your speaker is 200 ms late, send `latency 200`. Your positions then run 200 ms ahead of the ensemble's
timeline, whatever the tempo, so that your sound lands on the beat. Nobody else's beat moves.

- It's accepted at any time. Set before you start or join, it applies from your first position. Set while
  you're playing, it's reached gradually, so when you dial it in by ear, wait for `lag_ms` to come back to
  about 0. That takes up to eight seconds.
- You reach each barline that much earlier. `meter`, `tempo`, `next_meter`, `next_tempo` and `plan` go by the
  bar that you're shown.
- It stays if your peer gives way to another session. It's 0 at launch, and isn't saved.

## How peers agree
Each datagram is JSON, such as `{"from":7,"message":{"ping":{"token":5,"sent":9}}}`. src/wire.stet has
the four messages: `hello`, `ping`, `pong` and `changes`.

- **Clocks.** Peers ping each other four times a second, and estimate each clock from the best recent
  round trip. Each then moves its idea of when bar 1 began a little toward its neighbors'. It trusts
  an estimate for only 10 ms more than the gap that the latest pong proves, unless it's far behind.
- **Doubt.** A pong says how far off its sender may be: the errors of the estimates that it joined by,
  and ten seconds more if it has slept since. A peer that's clearly less sure takes its neighbor's time,
  and the neighbor stays put.
- **Changes.** A plain change goes to the first barline that's at least a second and two round trips away,
  and isn't before a waiting plain winner. It never waits for a planned change or a cancellation.
  That's for the proposer and each neighbor, allowing for their latencies, which pongs give. A player whose
  `lag_ms` is below -5000 counts as being where its timeline is, with no latency, and takes the change late.
  A link that doesn't count in `peers` adds nothing.
  A proposal that knowingly replaces another wins. Otherwise the author with the higher random id does. A
  tempo and a meter don't compete with each other. A cancellation is a proposal that sets nothing.
- **Loss.** Each pong has a digest of its sender's changes. They're sent again until the digests agree.
  A playing neighbor gets the latest plain ones and those that are nearly due in every round. Unless it lacks
  only what's on its way, it also gets the newest, and the rest take turns. Up to 384 go at a time, and fewer
  if pings begin to queue, or if the neighbor has more changes than the sender.
- **Joining.** A newcomer waits until it has a neighbor's clock and all of its changes, and then begins
  where the music is. If that neighbor slept, or is catching up, it waits for someone who knows better.
- **Coming back.** A peer has caught up once it has the same digest as a neighbor that has company and has
  itself caught up, and its other links have had the time to answer. Or else it has once nothing has been amiss
  for 1.4 seconds, or 2.4 among wakers. Something's amiss if a link has yet to answer, or a neighbor's clock is
  ahead, or their timelines differ about the next second. Pongs pass that wait on to others who have come back.
- **Company.** A playing peer is *alone* if no neighbor in its session has answered it in the last three
  seconds, or none has since it woke. Otherwise it's *together*. Its pongs say which.
- **Two sessions.** Where they meet, a peer that's alone gives way to one that's together. Of two that are
  alone, one that has slept since it was last together, or since its `start`, gives way to one that hasn't.
  Otherwise the earlier start wins, by its founder's calendar. The loser drops its changes, keeps its
  position, and catches up or eases off.
- **Playing.** The position is never set, only advanced, at 75% to 125% of the tempo.

## Limits
- **No peer jumps,** however far out it is. A gap of a minute takes four to close. Restarting the peer is
  the quick way back.
- **Notice allows only for the proposer's own links.** A player who's over a second away by relays,
  counting its latency, can miss the barline, as with four links of 300 ms. Naming everyone with `--peer`
  avoids that.
- **A thin link may run slightly slow.** The players stay together, but lose about 0.1% at 1 Mbit/s, which
  would show against a recording.
- **There's no sign-in.** Anyone who can reach the peers' port may take part.
- **Of two groups that meet, the earlier start wins,** whatever their sizes. Two laptops that slept through a
  restart are a group once they hear each other, and so are a stray and a newcomer who has joined it.
- **A change that was accepted counts from its own barline,** however late the others hear of it. So one
  that's accepted just as an outage begins, or after its first minute, can still leave them far out of step.
  So can one from two players who are cut off together.
- **A cancellation lasts while some peer in the session has it.** If all who heard it restart or give way
  before passing it on, one who missed it brings the change back. And whoever joins through a player who
  missed it shows the change too, until the news reaches them.
- **A session has 20,000 places, and cancelling frees none.** A plan that fills them leaves no room for a new
  plain change. If two players take the last place at once, the change at the latest bar is dropped.
- **A newcomer waits only ten seconds for a waker to find the band.** If it can reach nobody who knows better
  by then, it begins at the waker's place, and has to catch up as the waker does.
- **Joining a long plan over a thin link can take minutes.** At 1 Mbit/s, 20,000 changes take half a minute if
  the link queues a second of traffic, and over four minutes if it queues only a tenth of that.
- **Heavy jitter makes the tempo wander a little, and slows the fetching of a long plan.** On a link whose delay
  varies by 200 ms, the players stay together but lose about 0.2%, and fetching is about five times slower.
- **A lone founder who has slept gives way to a later start,** and loses its plan.
- **Hundreds of changes that are planned in one burst fill a thin link.** Until it drains, changes are put off, or
  refused as `cut_off`.
- **The last of a very long or very lossy chain of wakers may stop listening too soon,** and then change a bar
  that has gone. Chains are tested with eight wakers on good links, and with three at 20% loss.

## What's proved, and what's tested
The numbers are those of the rules in NOTES.md.

Each proof is about one peer, or compares two, for any packet, command and clock reading. They share
these gaps, which are only tested:
- The sockets, timers, JSON and the sequencer's text. The proofs stop at `Node` in src/node.stet.
- What a peer knows of its neighbors: which links are up or forgotten, who's playing along and where they
  are, and which times it measures their clocks by. The proofs take all that as given.
- That a peer notices a sleep or a freeze, and that it stops `listening` afterward, neither too soon nor too late.
- That news reaches anyone, or does so in time.

### Proved of playing
- **Never backward (1).** Once a peer has a position, it always has one, and the position that `where`
  reports never moves backward.
- **No jump or standstill (2).** By its own clock, a peer always plays at between 75% of the slowest tempo on
  its way and 125% of the fastest. Only time moves its position, and never news, a new latency or a change of
  session. When it's a millisecond or more out, it plays faster if it's behind, and slower if it's ahead.
- **Sounding together (12).** A peer plays by its lag, which allows for its latency. A founder and a newcomer
  begin with no lag. Two peers with the same lag sound a beat together, if they have the same timeline and
  agree on when bar 1 began.
- **Nobody else's beat (13).** `latency` is always accepted, sends nothing and changes no winner, and nothing
  else changes a peer's latency. It has no part in when a founder's bar 1 begins, or in the time that a peer
  gives to its neighbors or takes on joining. That the others' positions are just what they'd be without it is
  only tested, and only with planned changes: a latency can put a plain one at a later bar.

### Proved of changes
- **The same winners (3).** Two peers in a session that have heard the same proposals, in any order and
  however often, have the same winners and digest, even in a full session. They give each bar the same start,
  tempo and meter. Those come from the latest winners up to that bar that aren't cancellations, or else from
  `start`, and so do `next_meter` and `next_tempo`. A bar that has begun keeps its meter. Which of two rivals
  wins is only tested.
- **Notice (4, 9).** A plain change goes to the first barline that gives notice, and isn't before a waiting
  plain winner. It waits for no other change. It becomes the proposer's winner there, and is sent on each link
  that's up. A playing peer refuses one only as `listening`, `cut_off` or `full`.
  - Notice is a second, and twice the slowest round trip of the links that are up. One that's down adds nothing
    (9), and comes back with none of its old delay. A link's round trip counts as at least its latest, and how
    slower ones fade is only tested.
  - The proposer and each neighbor that's playing along get that notice, both from their last known positions
    and from where they should be, allowing for their latencies. None of them is known to have reached the bar.
  - The exception is a player who's over five seconds ahead. Neither its position nor its latency delays anything.
  - **All this is judged by the changes that the proposer has heard, and by its own idea of the time.** That
    those are the band's once it has caught up is only tested.
  - So is that resending a long plan leaves a thin link's round trips short.
- **The bar that was named (10).** A planned change or a cancellation that gets `ok` is the proposer's winner
  at exactly that bar, gives that same notice, and is sent on each link that's up. `too_soon` is given only
  for lack of notice, and names the first bar that has it. `no_change` is given only if there's nothing to
  cancel, and `full` only if there's no room there, or no bar gives notice. A refusal changes no winner.
- **Cancelled for good (11).** A cancellation beats the change that it withdraws. For a peer that has heard it
  and stays in the session, that change is never a winner again.
- **Looking ahead.** A playing peer's `plan` lists just its winners, from the right bar up to any `more`, in
  order and without cancellations. `more` is a bar with a change. That it stops at 20 bars is only tested.
- **Cut off (4).** A peer that has lost its company refuses its sequencer's changes for 60 seconds, from its
  last answer or a later waking. One new answer ends that. A founder whom nobody has joined is never cut off.
- **Catching up (4).** A peer has to catch up once it notices a sleep or a freeze, or is answered after being
  alone. It then refuses changes whenever it has company, until a pong ends that. In one session, none does while
  a neighbor that has company and has caught up is clearly ahead, or has other changes, by which its place a
  second later differs.
  Nothing that a peer who has kept in touch is told makes it catch up, unless it moves to another session.
- **Making up for loss (5, 9).** A playing peer hears each change that its links send for its session, passes
  on the new winners, and forgets none while it stays there. It pings each link, and answers with its real
  digest. Different winners are taken to have different digests, which rests on a 53-bit hash.
  - However long the plan is, it resends its latest plain change to a neighbor that answers with another
    digest, with no session, or with one that should give way.
  - Each round of resending within a session has every change that's due within the notice and that
    neighbor's latency.
  - Resending the rest is only tested, as is what a peer hears and resends while it's still joining.

### Proved of joining and keeping time
- **No stray takes over (7).** A peer that's together leaves its session only for an earlier one, and only for a
  neighbor that says it's together too. Its own pongs say truly whether it is. Only an answer from its own
  session makes it together, for three seconds, and not one to a ping from before a sleep or a freeze.
- **Joining (6).** A peer joins a neighbor's session only when it has that neighbor's clock and digest, it
  should give way by the rules under Two sessions, and no better session is on offer. It then does, unless it's a
  newcomer and the neighbor is listening or has a waker's time. Of two peers that agree on who's alone and who
  has slept, just one gives way. A newcomer begins ahead of the timeline, as it estimates it, by exactly its latency.
- **Not at a waker's place (6).** A newcomer waits ten seconds for a neighbor that says it's listening, or that it
  slept and hasn't been put right. After that it joins, unless another link knows better. It never takes a
  waker's time while it can hear a player in that session whose time isn't a waker's. Choosing among wakers is
  only tested.
- **Keeping time (6).** Only a pong from its own session changes a peer's idea of when bar 1 began.
  - If one of the two is clearly less sure, and that could explain the gap, it alone moves, and becomes surer.
  - Otherwise, if they're far apart, the one that's ahead stays put. The other goes the whole way, once a pong
    shows it to be over 50 ms behind. Far means 50 ms more than twice the estimate's error.
  - Nearer than that, each moves up to a quarter of the gap, so a newcomer can shift the others a little. If
    the pong's timing fits being in step, it moves a peer by 2.5 ms at most.
- **Clocks.** A round trip gives the clocks' difference to within half its length. The estimate that's kept is at
  least as good as the latest, allowing for drift. Waiting for four trips that agree is only tested.

It's also proved that no sum overflows and no index is out of range. That no session lasts for ten billion
bars is checked at run time instead, by a `panic`.

### Only tested
That those steps bring everyone into step (2, 12), on one timeline (5) and in one session (8), and that someone
who joins, restarts or wakes doesn't disturb the rest (6), within the limits above. So is that a player who has
come back changes the right bar (4), that a newcomer begins where the music is (6), and when `start` is
refused. Simulated ensembles try those with drifting clocks, loss, repeats, outages, stalls, freezes,
lopsided and thin links, and rival starts. The scripts in test/ run real peers over a lossy network, through a
freeze, with latencies, with a long plan and at their quotas. slow/links.py has them make changes after a freeze
or an outage, and over thin and failing links. A lone peer's planning is compared with a slow model.
Sleeps are only simulated.
