# Reviews
Bugs 1, 2, 4, 5 and 6 below have since been fixed. Bug 3 is now in README.md's Limits.

## 2027-01-07, at 28e397c
All of this was on real peers, with relays that cut, delay, lose and throttle datagrams. Sleeps weren't tried.

No fault showed in: odd commands and datagrams, ports in use, the edges of `latency` and the ticket's case 2,
mixed latencies in a chain of 12 and a mesh of 65 (within about 1 ms of the clock after 75 s), or five peers
sending rival starts and 400 random commands at 20% loss.

### Bug 1: a player who has just come back can change a bar that the band played long ago
**Input.** A, B and X are all linked, and A sends `start 120 4`. At 5 s, X is frozen (`kill -STOP`). At 18.5 s,
A sends `tempo 180`. At 60 s X is resumed, and sends `tempo 90` every 100 ms until it's accepted.

**Right answer.** A refusal, or a bar that A and B have yet to reach (rule 4). They're in bar 41 with
`lag_ms=0`, so neither is far ahead. README.md's Limits excuses only a change that's accepted while the
proposer is out of touch, and X is linked to both.

**What it did.** `ok bar=32`, in 20 runs of 20. A drops to 90 with no notice, and then plays at `pace=67.500`
with `lag_ms` about -12000, which takes some 50 s to close.

It happens after an outage too. There A names X with `--peer`, their link is cut from 5 s to 45 s, and A changes
the tempo at 6.5 s. Only a command that's sent just as the link returns goes wrong: 20 runs of 20 when X tried
every 100 ms, and 4 of 20 when it tried once a second. Where only X named A, it was 0 of 10.
- After A's `tempo 180`, X's `tempo 90` gets `ok bar=25` with the band in bar 33.
- After the same, X's `tempo 90 at 28` gets `ok bar=28` (9 of 10). It should be `too_soon` (rule 10).
- After A's `tempo 60`, X's `tempo 90` gets `ok bar=25` with the band in bar 14 (8 of 10), where 15 is right.
  A's own `tempo 100` then goes to bar 25 too, over 40 s away. X is 37 s ahead, and should delay nothing (rule 9).

### Bug 2: on a thin link, a long plan holds up the changes that we make now
**Input.** A and B play `start 120 1`, over a link of 1 Mbit/s and 20 ms each way. A plans `tempo 100` at each of
400 bars from 10001, and B has heard them all. A then speeds up gradually, with a plain `tempo` 25 times a second
for 20 s.

**Right answer.** The same as with no plan (rule 12). Then every change is accepted, for a barline at most 1.6 s
away, and B hears the last in 0.05 s.

**What it did.** If the link queues up to 1 s of traffic, the barline is up to 3.5 s away. If it queues 5 s, the
barline is up to 8.7 s away, and B hears the last change after 4 s. At 256 kbit/s with that queue, and 10 changes
a second, it's 12.8 s, and 34 of the 200 are refused as `cut_off`. At 2 Mbit/s there was no delay.

A newcomer on a thin link does the same to players on good ones. While it fetches 10,000 changes at 1 Mbit/s with
a queue of 1 s, the first bar that A may change is up to 4.6 s away.

### Bug 3: joining a long plan over a thin link takes minutes
**Input.** A plans `tempo 100` at each bar from 10001 on. A newcomer links to it, over a link that drops only what
overflows its queue.

**Right answer.** About as long as the link needs to carry the plan. NOTES.md gives 16 s for 20,000.

**What it did.** The newcomer has no position for this long:

| Changes | Link | Queue | The link needs | It took |
|-|-|-|-|-|
| 20,000 | 1 Mbit/s | 0.1 s | 20 s | 329 s |
| 10,000 | 512 kbit/s | 0.25 s | 20 s | 159 s |
| 10,000 | 256 kbit/s | 0.1 s | 40 s | over 500 s, when the run was stopped |

On a quick link, 20,000 took 16 s with no loss, 50 s at 5% loss and 121 s at 20%.

### Known gaps, for the owner to decide
README.md's Limits gives each of these. They're listed because each did harm when it was tried.
- **A change from a player who's out of touch.** X's `tempo 60` got `ok` two seconds into a minute's outage. When
  the link returned, the band fell to `pace=45.000`, 55 s out, which takes nearly four minutes to close. One that
  was sent 63 s into a two-minute outage did the same.
- **A stray and one newcomer take over a band.** Three players met such a pair, whose start was a minute earlier.
  They lost their plan with no warning, and were thrown to 200 in 3 at `pace=250.000`, 63 s behind.
- **A relayed player misses a barline.** With `latency 500`, behind three links of 300 ms, it played a bar of four
  where the proposer played three. This is NOTES.md's second open question.
- **A cancelled change comes back.** X missed `cancel tempo at 50`. A and B then quit, and A rejoined through X.
  Its `plan` had the change again.
- **A planned change is dropped.** Two players took the last of the 20,000 places at once, and both got `ok`. The
  plan's last change then vanished with no warning, though NOTES.md says that none is dropped to make room.

## 2027-01-07, at 49cc22d
This looked where the review above didn't, and mostly at sleeps. It was all on real peers, through relays. For a
sleep, the process was stopped and its datagrams dropped, and its steady clock was put back before it went on.

No fault showed in: one waker beside the band, a relay with a latency that slept through a change and a
cancellation, a whole band sleeping for different times, a player's date moving from a day back to 400 days on,
host names and IPv6, replies mixed with sent positions on one socket, or lopsided links in triangles and rings.
Nor did it on quick links with 19,000 changes among four peers and 10,000 among eight, where a player who had
missed them all, and then two newcomers, took 16 s at most. Listening on `0.0.0.0` wasn't tried.

### Bug 4: a waker that's linked through another waker can change a bar that the band played long ago
**Input.** B and W1 name A, and W2 names W1. A sends `start 120 4`. At 5 s, W1 and W2 go to sleep. W2 wakes at
about 46 s, and W1 two seconds later. From its waking, W2 sends `tempo 90` every 100 ms until it's accepted.

**Right answer.** A refusal, or a bar that the band has yet to reach (rules 4 and 6). README.md's Limits excuses
two players who are cut off together, but here every link works. Unlike in bug 1, nobody has missed a change.

**What it did.** `ok bar=6`, with A in bar 25, in 14 runs of 20. A drops to 90 with no notice, and plays at
`pace=67.500` with `lag_ms` about -12600, which takes some 50 s to close.
- It was 3 of 20 when W2 tried once a second, and 1 of 20 when the two woke within half a second.
- `tempo 90 at 10` got `ok bar=10` in 8 of 10, with A in bar 24 or 25. It should be `too_soon` (rule 10).

### Bug 5: a newcomer can begin at a waker's old place, even with a good link to the band
**Input.** B and C name A, and W names B. A sends `start 120 4`. At 5 s, W sleeps for a minute, and meanwhile B
quits. Twelve seconds after W wakes, a newcomer is launched that names both A and W, over equally quick links.

**Right answer.** It begins where the music is, in bar 40 (rule 6, and Joining in README.md). It has no position
to keep, and it can hear A, who never slept and is playing with C.

**What it did.** It began in bar 10, in 11 runs of 20, and in 2 of 2 when its link to A was the slower, at 20 ms.
It then played at `pace=150.000`, a minute behind, and took 246 s to fall in. NOTES.md has a waker catch up for four
times as long as it slept, but here the newcomer has to as well.

It also happens where W has a link to A, and the newcomer names only W and is waiting when W wakes. It began in
bar 3, with the band in bar 33, in 6 of 20 when W's link to A lost 10%. When that link came back two seconds after
the waking, it was 20 of 20.

### Bug 6: a link that has failed one way goes on delaying changes
**Input.** B and X name A, and A sends `start 120 1`. The delay from A to X climbs to 4 s, and then nothing gets
through that way. What X sends still reaches A. Minutes later, A sends `tempo 120`.

**Right answer.** A barline at most 1.5 s away, as it is when the same link fails both ways. A's one working link
is quick, it reports `peers=1`, and it doesn't send its changes to X at all.

**What it did.** The barline was 9.5 s away after one, two and three minutes, in 3 runs of 3, and a planned change
6 s ahead was `too_soon`. It came back to 1.5 s only once X was shut down.

### Known gaps, for the owner to decide
README.md or NOTES.md gives the first two. Each did harm when it was tried.
- **A founder who's alone loses its plan to a later start.** A planned a change, and slept for 3 s. Half a minute
  later it met X, who had just sent `start 60 3`. A's plan was dropped with no warning, and it played at
  `pace=45.000`, 55 s out. Putting A's date forward by one second, with no sleep, did the same.
- **Two laptops that slept through a restart take over the band.** They heard each other before the three who were
  playing the new piece. The founder of that lost its plan, and was thrown from 100 in 4 to 200 in 3.
- **Jitter makes the tempo wander.** README.md's Limits gives this only for a thin link. With delays from 20 to
  220 ms, two players stayed within 20 ms of each other, but lost 346 ms on the clock in three minutes, or 0.2%.
  With about 10 ms of jitter, they were at most 16 ms off.
