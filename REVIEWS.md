# Reviews

## 2027-01-07, at 28e397c
All of this was on real peers, with relays that cut, delay, lose and throttle datagrams. Sleeps weren't tried.

No fault showed in: odd commands and datagrams, ports in use, the edges of `latency` and the ticket's case 2,
mixed latencies in a chain of 12 and a mesh of 65 (within about 1 ms of the clock after 75 s), or five peers
sending rival starts and 400 random commands at 20% loss.

### Bug 1: a player who has just come back can change a bar that the band played long ago
**Input.** A, B and X are all linked, and A sends `start 120 4`. At 5 s, X is frozen (`kill -STOP`). At 18.5 s,
A sends `tempo 180`. At 60 s X is resumed, and sends `tempo 90` every 100 ms until it's accepted.

**Right answer.** A refusal, or a bar that A and B have yet to reach (rule 4). They're in bar 41 with
`lag_ms=0`, so neither is far ahead. README.md's Limits excuses only a change that's accepted while the
proposer is out of touch, and X is linked to both.

**What it did.** `ok bar=32`, in 20 runs of 20. A drops to 90 with no notice, and then plays at `pace=67.500`
with `lag_ms` about -12000, which takes some 50 s to close.

It happens after an outage too. There A names X with `--peer`, their link is cut from 5 s to 45 s, and A changes
the tempo at 6.5 s. Only a command that's sent just as the link returns goes wrong: 20 runs of 20 when X tried
every 100 ms, and 4 of 20 when it tried once a second. Where only X named A, it was 0 of 10.
- After A's `tempo 180`, X's `tempo 90` gets `ok bar=25` with the band in bar 33.
- After the same, X's `tempo 90 at 28` gets `ok bar=28` (9 of 10). It should be `too_soon` (rule 10).
- After A's `tempo 60`, X's `tempo 90` gets `ok bar=25` with the band in bar 14 (8 of 10), where 15 is right.
  A's own `tempo 100` then goes to bar 25 too, over 40 s away. X is 37 s ahead, and should delay nothing (rule 9).

### Bug 2: on a thin link, a long plan holds up the changes that we make now
**Input.** A and B play `start 120 1`, over a link of 1 Mbit/s and 20 ms each way. A plans `tempo 100` at each of
400 bars from 10001, and B has heard them all. A then speeds up gradually, with a plain `tempo` 25 times a second
for 20 s.

**Right answer.** The same as with no plan (rule 12). Then every change is accepted, for a barline at most 1.6 s
away, and B hears the last in 0.05 s.

**What it did.** If the link queues up to 1 s of traffic, the barline is up to 3.5 s away. If it queues 5 s, the
barline is up to 8.7 s away, and B hears the last change after 4 s. At 256 kbit/s with that queue, and 10 changes
a second, it's 12.8 s, and 34 of the 200 are refused as `cut_off`. At 2 Mbit/s there was no delay.

A newcomer on a thin link does the same to players on good ones. While it fetches 10,000 changes at 1 Mbit/s with
a queue of 1 s, the first bar that A may change is up to 4.6 s away.

### Bug 3: joining a long plan over a thin link takes minutes
**Input.** A plans `tempo 100` at each bar from 10001 on. A newcomer links to it, over a link that drops only what
overflows its queue.

**Right answer.** About as long as the link needs to carry the plan. NOTES.md gives 16 s for 20,000.

**What it did.** The newcomer has no position for this long:

| Changes | Link | Queue | The link needs | It took |
|-|-|-|-|-|
| 20,000 | 1 Mbit/s | 0.1 s | 20 s | 329 s |
| 10,000 | 512 kbit/s | 0.25 s | 20 s | 159 s |
| 10,000 | 256 kbit/s | 0.1 s | 40 s | over 500 s, when the run was stopped |

On a quick link, 20,000 took 16 s with no loss, 50 s at 5% loss and 121 s at 20%.

### Known gaps, for the owner to decide
README.md's Limits gives each of these. They're listed because each did harm when it was tried.
- **A change from a player who's out of touch.** X's `tempo 60` got `ok` two seconds into a minute's outage. When
  the link returned, the band fell to `pace=45.000`, 55 s out, which takes nearly four minutes to close. One that
  was sent 63 s into a two-minute outage did the same.
- **A stray and one newcomer take over a band.** Three players met such a pair, whose start was a minute earlier.
  They lost their plan with no warning, and were thrown to 200 in 3 at `pace=250.000`, 63 s behind.
- **A relayed player misses a barline.** With `latency 500`, behind three links of 300 ms, it played a bar of four
  where the proposer played three. This is NOTES.md's second open question.
- **A cancelled change comes back.** X missed `cancel tempo at 50`. A and B then quit, and A rejoined through X.
  Its `plan` had the change again.
- **A planned change is dropped.** Two players took the last of the 20,000 places at once, and both got `ok`. The
  plan's last change then vanished with no warning, though NOTES.md says that none is dropped to make room.
