# Ensemble tempo peer

This program keeps the sequencers of several composers on the same bar and beat. Each composer runs a copy,
called a *peer*, beside their sequencer. The peers talk to each other over UDP, and each tells its own sequencer
where the music is. Anyone can propose a new tempo or meter, and everyone takes it up at the same barline. No peer
leads, so the *band* plays on whoever leaves.

## Try it
Paste this into bash, in the project's folder. It builds the program and runs two peers on your machine. Each peer
prints `ready`, and the comments show the replies.

    stet build
    tmp/main --listen 127.0.0.1:7000 --control 7100 &
    tmp/main --listen 127.0.0.1:7001 --control 7101 --peer 127.0.0.1:7000 &
    ask() { exec 3<>/dev/udp/127.0.0.1/$1; echo "$2" >&3; head -n 1 <&3; }
    sleep 3
    ask 7100 where              # waiting peers=1
    ask 7100 "start 120 4"      # ok bar=1
    sleep 2
    ask 7101 "tempo 132.5"      # ok bar=3
    ask 7100 "meter 7 at 33"    # ok bar=33
    sleep 1
    ask 7101 plan               # changes 3:tempo=132.500 33:meter=7
    sleep 2
    ask 7100 where | cut -d ' ' -f 1,2,4,5    # position bar=3 meter=4 tempo=132.500
    kill %1 %2

The first composer starts the music at 120 beats a minute, in four, and the second joins without being told to. The
second then changes the tempo for both of them, and the first plans to go into seven at bar 33.

| Option | What it's for |
|-|-|
| `--listen HOST:PORT` | Other peers reach this one here. To play across machines, use `0.0.0.0:7000`. |
| `--control PORT` | Your sequencer sends its commands to this port on 127.0.0.1. |
| `--peer HOST:PORT` | This links your peer to another, which is then its *neighbor*. Give it once for each. |
| `--sequencer PORT` | The reply to `where` is sent to this local port every 20 ms. |

The first two are required. A peer exits with status 2 if one is missing, and with 1 if its port is in use.

Only one end of a link has to name the other, and news is passed along, so one `--peer` is enough to join. But peers
don't learn each other's addresses, so name several if that one may leave. **Peers trust each other,** so use a
private network or a VPN.

## Commands
Send one command in each datagram to the `--control` port.

| Command | Reply | What it does |
|-|-|-|
| `start 120 4` | `ok bar=1` | Starts the music with a tempo and a meter. Only one player sends this. |
| `tempo 132.5` | `ok bar=12` | Proposes a tempo, from 10 to 1000, with up to three decimal places. |
| `meter 7` | `ok bar=12` | Proposes a meter, from 1 to 64. |
| `tempo 90 at 49`, `meter 7 at 33` | `ok bar=49`, `ok bar=33` | Proposes a change for exactly that bar, from 1 to 10000000000. |
| `cancel tempo at 49`, `cancel meter at 33` | `ok bar=49`, `ok bar=33` | Withdraws the change at that bar, whoever made it and however. |
| `plan`, `plan 33` | `changes 33:meter=7` | Lists the changes after the current bar, or from bar 33 on, even if that's past. |
| `latency 200`, `latency` | `ok latency=200` | Says that your sound comes out 200 ms late, from 0 to 500, or asks for that value. |
| `where` | `waiting peers=1`, or a position | Asks where the music is. |

A position looks like this:

    position bar=12 beat=3.250 meter=4 tempo=120.000 pace=121.500 lag_ms=25 peers=2 next_meter=7 next_tempo=132.500

Bars and beats count from 1. `lag_ms` says how far your peer is behind where it should be, allowing for its latency.
A peer that's out of step never jumps. It catches up or eases off, by playing at between 75% and 125% of the tempo.
`pace` is the speed that it's really playing at, so **schedule your notes by `pace`.** `peers` counts its working
links. `next_meter` and `next_tempo` are those of the next bar, as far as it has heard.

### Changing and planning
Every change needs *notice*, so that the others hear of it in time. That's a second, and twice the round trip of your
slowest working link. A *plain* change, which has no `at`, goes to the first barline that gives everyone notice, but
never before another plain change that's waiting. A *planned* change goes to the bar that you name.

Anyone may plan changes, in any order. This piece goes into seven at bar 33, and slows down at 49:

    start 120 4          ok bar=1
    tempo 90 at 49       ok bar=49
    meter 7 at 33        ok bar=33
    tempo 132.5 at 33    ok bar=33
    plan                 changes 33:tempo=132.500 33:meter=7 49:tempo=90.000
    cancel tempo at 33   ok bar=33
    plan                 changes 33:meter=7 49:tempo=90.000

After a cancellation, the bar carries on from the one before it, even if that one is changed later. `plan` lists at
most 20 bars that have changes, and then names the next, as in `more=77`.

### Allowing for latency
If your speaker is 200 ms late, send `latency 200`. Your positions then run 200 ms ahead of everyone's timeline,
whatever the tempo, so that your sound lands on the beat. You reach each barline that much earlier, and `where` and
`plan` go by the bar that you're shown. Nobody else's beat moves.

You can set a latency at any time. If you set it before you start or join, it applies from your first position. If
you're already playing, it takes up to eight seconds, so wait for `lag_ms` to come back to about 0 before you judge it
by ear. It's 0 when a peer is launched, and stays as you set it until the peer stops.

### Refusals
A command may get `refused REASON: explanation`, and then it changes nothing. The first reason that applies is given.

| Reason | What it means |
|-|-|
| `bad_arguments` | The command has the wrong words, or the wrong number of them. |
| `bad_tempo`, `bad_meter`, `bad_bar`, `bad_latency` | That value isn't one that's allowed. |
| `already_started` | The music has been started, so there's no need for your `start`. |
| `listening` | Your peer is finding out where the others are, since it's new or has come back. Try again. |
| `not_started` | Your peer isn't playing yet. |
| `cut_off` | Your peer has lost touch with the others, who would hear of your change too late. |
| `too_soon` | That bar gives too little notice. The reply ends with the first that would do, as in `earliest=4`. |
| `no_change` | There's nothing at that bar to cancel. |
| `full` | There's no room for another change. |

### Losing touch and coming back
A playing peer is *together* if a neighbor who's playing along has answered it in the last three seconds, and since it
last woke from any sleep. Otherwise it's *alone*. A peer that was together and is now alone plays on, but refuses
`tempo`, `meter` and `cancel` as `cut_off`. That ends when it's together again, or 60 seconds after its last answer or
its waking, whichever came later.

A peer *comes back* when it's answered after being alone, when it runs again after being frozen, or when its machine
wakes from sleep, which makes it a *waker*. It may have missed something, so it refuses those commands as `listening`
until it has the band's timeline. It still answers `plan`, as it does while it's cut off. On quick links, listening takes:
- up to **three seconds,** as a rule.
- up to **four seconds** if the whole band slept, or if it reaches the band only through others who were away too.
  A long chain of such players takes longer.
- about **ten seconds** if it slept, and one of its neighbors no longer answers, since that one may be its only way to
  the band. It says `listening` for that time even if it's also cut off.

## How peers agree
Each datagram is JSON, such as `{"from":7,"message":{"ping":{"token":5,"sent":9}}}`. src/wire.stet defines the four
messages, which are `hello`, `ping`, `pong` and `changes`.

- **Keeping time.** Peers ping each other four times a second, and compare their clocks by the round trips. Each moves
  its idea of when bar 1 began a little toward its neighbors'. One that's clearly less sure of the time, as a waker
  is, takes its neighbor's time instead.
- **Rival changes.** Two tempos for one bar compete, and so do two meters. One that knowingly replaces the other wins.
  Otherwise the winner is the one whose peer has the higher random id. A cancellation competes as any change does.
- **Lost packets.** Each pong carries a digest, or checksum, of its sender's changes. Changes are sent again until the
  digests agree, with the most urgent first.
- **Joining.** A newcomer waits until it has a neighbor's clock and all of its changes, and then begins where the music
  is. If that neighbor slept, or is listening, the newcomer waits for someone who knows better.
- **Rival starts.** Each `start` begins a *session*, and its sender is the *founder*. When two sessions meet, a peer
  that's alone gives way to one that's together. If both are alone, one that has slept since it was last together, or
  since its `start`, gives way to one that hasn't. Otherwise the earlier start wins, by the founders' calendars. The
  peer that gives way drops its plan, keeps its position and its latency, and catches up or eases off.

## Limits
- **No peer jumps,** however far out it is, so a gap of a minute takes four to close. Restarting the peer is the quick
  way back.
- **Notice allows only for the proposer's own links.** A player whose news is passed along by others can miss the
  barline, if that and its latency take over a second. Four links of 300 ms are enough. To avoid that, name everyone
  with `--peer`.
- **There's no sign-in.** Anyone who can reach a peer's port may take part.
- **Of two groups that meet, the earlier start wins,** whatever their sizes. Two laptops that slept through a restart
  are a group once they hear each other, and so are a stray player and a newcomer who has joined it.
- **A lone founder who has slept gives way to a later start,** and loses its plan.
- **A change that was accepted counts from its own barline,** however late the others hear of it. It can leave them
  far out of step if it's accepted just as an outage begins, or after the outage's first minute, or by two players who
  are cut off together.
- **A cancellation lasts only while some peer in the session has it.** If all who heard it restart or give way before
  passing it on, a player who missed it brings the change back. Whoever joins through such a player shows the change
  too, until the news reaches them.
- **A session has room for 20,000 changes, and cancelling frees none.** A plan that fills it leaves no room for a new
  plain change. If two players take the last place at once, the change at the latest bar is dropped.
- **A newcomer waits only ten seconds for a waker to find the band.** If it can reach nobody who knows better by then,
  it begins at the waker's place, and has to catch up as the waker does.
- **The last of a very long or very lossy chain of wakers may stop listening too soon,** and then change a bar that has
  gone. Chains are tested with eight wakers on good links, and with three at 20% loss.
- **A thin link, which carries little data, may make the music run slightly slow.** The players stay together, but lose
  about 0.1% at 1 Mbit/s, which would show against a recording.
- **Joining a long plan over a thin link can take minutes.** At 1 Mbit/s, 20,000 changes take half a minute if the link
  queues a second of traffic, and over four minutes if it queues only a tenth of that.
- **Hundreds of changes that are planned in one burst fill a thin link.** Until it drains, changes are put off, or
  refused as `cut_off`.
- **Heavy jitter makes the tempo wander a little, and slows the fetching of a long plan.** If a link's delay varies by
  200 ms, the players stay together but lose about 0.2%, and fetching is about five times slower.

## What's proved, and what's only tested
`stet prove` checks the proofs, and `stet test --scripts` runs the tests. The numbers below are those of the rules in
NOTES.md.

### Proved
A proof holds for every packet, command and clock reading. But each is about one peer, or compares two, and goes by
what that peer has heard and by its own idea of the time.

- **Your position never moves backward (1),** and once you have one, you always do.
- **The music never jumps or stops (2).** It moves at between 75% of the slowest tempo on its way and 125% of the
  fastest. It's played faster when you're a millisecond or more behind, and slower when you're that far ahead.
- **Peers that have heard the same proposals play the same winners (3),** in whatever order they heard them. They give
  every bar the same start, tempo and meter. Which of two rivals wins is only tested.
- **A plain change goes to the first barline that gives notice (4, 9),** to you and to each neighbor who's playing
  along. Only a plain change that's still waiting can put it later. The plan can't, and nor can a link that's down, or
  the position of a player who's over five seconds ahead. A playing peer refuses it only as `listening`, `cut_off` or
  `full`.
- **A planned change or a cancellation goes to exactly the bar that you named (10),** with the same notice, or else
  it's refused. `too_soon`, `no_change` and `full` are given only for their stated reasons, and a refusal changes no
  winner. An accepted change is sent on every working link.
- **A cancelled change never wins again (11)** on a peer that has heard the cancellation and stays in the session.
- **`plan` lists just the winning changes,** in order. That it stops at 20 bars is only tested.
- **A peer that has lost its company refuses changes for 60 seconds (4),** unless it's answered again.
- **A peer that has come back listens (4).** It refuses changes whenever it has company, until a pong ends that. Within
  a session, no pong does while a neighbor who has company and isn't listening is clearly ahead, or has other changes
  that already matter. Nothing that a peer is told makes it listen, if it has kept in touch and stays in its session.
- **A peer forgets no change while it stays in a session (5, 9),** and passes on each new winner. A neighbor whose
  digest differs is sent the latest plain change again, and all that are nearly due, however long the plan is.
  Resending the rest is only tested, and so is what a peer hears and resends while it's still joining.
- **A peer that's together never leaves its session for one that's alone (7),** or for a later one. Of two peers that
  agree on who's alone and who has slept, just one gives way.
- **A peer joins a session only with a neighbor's clock and digest (6),** and only if no better session is on offer. It
  then does join, unless it's a newcomer and doubts that neighbor. A newcomer waits ten seconds for one that's still
  looking for the band, or that slept and hasn't been put right. It never takes a waker's time while it can hear a
  player in that session whose time isn't a waker's. Choosing among wakers is only tested.
- **A neighbor who's far behind never pulls you back (6),** unless you're clearly the less sure of the time. Otherwise,
  two peers that are near each other each close at most a quarter of the gap at a time. A round trip gives the
  difference between two clocks to within half its length.
- **Two peers with the same lag sound each beat together (12),** whatever their latencies, if they have the same
  timeline and agree on when bar 1 began. A founder and a newcomer begin with no lag.
- **Your latency has no part in the time that you give your neighbors (13),** and setting it changes no winner. That
  their positions are just what they'd be without it is only tested, and only with planned changes, since a latency
  can put a plain change at a later bar.

It's also proved that no sum overflows and no index is out of range. That no session lasts for ten billion bars is
checked as the program runs. The proofs take it that different changes have different digests, which rests on a 53-bit
hash.

### Only tested
- News reaches everyone, and does so in time. Resending a long plan doesn't clog a thin link (9).
- A whole band comes into step (2, 12), onto one timeline (5) and into one session (8), within the limits above.
- Someone who joins, restarts or wakes doesn't disturb the rest, and a newcomer begins where the music is (6).
- A peer notices a sleep or a freeze. It stops listening neither too soon nor too late, so that its change goes to the
  right bar (4).
- A peer knows which of its links work, how slow they've lately been, where its neighbors are, and when it has measured
  their clocks. The proofs take all that as given.
- `start` is refused while others are playing, or may be.
- The sockets, the timers, the JSON and the text of commands and replies are right.

Most tests run a simulated band, with drifting clocks, lost and repeated packets, outages, freezes, sleeps, thin and
lopsided links, and rival starts. A lone peer's planning is also compared with a simple model. The scripts in test/ run
real peers over a lossy network, through a freeze, with latencies, with a long plan and at their quotas. slow/links.py
has real peers make changes after a freeze or an outage, and over thin and failing links. Sleeps are only simulated.
