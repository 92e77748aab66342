# Ensemble tempo peer

A UDP peer that keeps several composers' sequencers on one beat timeline. Each composer runs one
beside their sequencer. Anyone can propose a new tempo or meter, and everyone takes it up at the same
barline. No peer leads, so the music goes on whoever leaves.

## Running it
`stet build` writes tmp/main. This tries two peers on one machine, in bash:

    tmp/main --listen 127.0.0.1:7000 --control 7100 &
    tmp/main --listen 127.0.0.1:7001 --control 7101 --peer 127.0.0.1:7000 &
    ask() { exec 3<>/dev/udp/127.0.0.1/$1; echo "$2" >&3; head -n 1 <&3; }
    sleep 3; ask 7100 "start 120 4"
    sleep 1; ask 7101 "tempo 132.5"
    sleep 4; ask 7100 where; ask 7101 where
    kill %1 %2

Across machines, listen on `0.0.0.0:7000`, and give `--peer` once for each other player. A link needs
only one end to name the other, and news is passed along, so one `--peer` is enough to join. But peers
don't learn each other's addresses, so name several if that one may leave. **Peers trust each other:**
use a private network or a VPN.

## The sequencer's side
Send one command in each datagram to the `--control` port, which listens on 127.0.0.1.

| Command | Reply | |
|-|-|-|
| `start 120 4` | `ok bar=1` | One player starts the music, with a tempo and a meter. The rest join by themselves. |
| `tempo 132.5` | `ok bar=12` | Proposes a tempo for that bar, from 10 to 1000, with up to three decimal places. |
| `meter 7` | `ok bar=12` | Proposes a meter, from 1 to 64. |
| `where` | `waiting peers=1`, or a position | With `--sequencer PORT`, this is also sent to that local port every 20 ms. |

    position bar=12 beat=3.250 meter=4 tempo=120.000 pace=121.500 lag_ms=25 peers=2

Bars and beats count from 1. `pace` is the tempo with any catching up or easing off, so schedule notes
by that. `lag_ms` is how far this peer is behind the timeline, and `peers` counts its working links.
A command may instead get `refused REASON: explanation`, where the reason is `bad_tempo`, `bad_meter`,
`bad_arguments`, `listening`, `already_started`, `not_started` or `full`.

## How peers agree
Each datagram is JSON, such as `{"from":7,"message":{"ping":{"token":5,"sent":9}}}`. src/wire.stet has
the four messages: `hello`, `ping`, `pong` and `changes`.

- **Clocks.** Peers ping each other four times a second, and estimate each clock from the best recent
  round trip. Each then moves its idea of when bar 1 began a little toward its neighbors'.
- **Changes.** A proposal goes to the first barline that's at least a second and two round trips away.
  One that knowingly replaces another wins. Otherwise the author with the higher random id does. A
  tempo and a meter don't compete with each other.
- **Loss.** Each pong has a digest of its sender's changes. They're sent again until the digests agree.
- **Joining.** A newcomer waits until it has a neighbor's clock and all of its changes, and then begins
  where the music is.
- **Playing.** The position is never set, only advanced, at 75% to 125% of the tempo.

## What's proved, and what's tested
The numbers are those of the rules in NOTES.md.

Proved:
- No packet, command or clock reading takes a peer's position away or moves it backward, and that's the
  position that `where` reports (1). Writing it as text is only tested.
- Each step of playing moves at 75% to 125% of the bar's tempo (2). That this brings a peer back into
  step is only tested.
- Hearing the same proposals, in any order and however often, gives the same winners (3). Dropping the
  changes that are over the quota, and building the timeline from the winners, are only tested.
- A proposal's barline is at least the given notice ahead of the timeline, the proposer and the given
  neighbors, on the timeline that the proposer knows. The notice is worked out as a second and twice
  the slowest link's round trip, or more (4). Passing those values in is only tested.
- A round trip gives the clocks' difference to within half its length. Choosing among trips is only tested.
- No sum overflows and no index is out of range. Four assumptions are checked at run time instead, and
  each is a `panic` in the source.

Only tested: that everyone ends up on one timeline (5), and that someone who joins, restarts or wakes
doesn't disturb the rest (6). Simulated ensembles try those with drifting clocks, loss, repeats, outages
and rival starts. The scripts in test/ run real peers over a lossy network, and at their quotas.
