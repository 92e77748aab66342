# Notes

## Rules that must always hold
README.md's Limits says where rules 4, 6, 9, 10 and 11 stop.

1. My bar and beat never move backward.
2. When I'm out of step, I catch up or ease off gradually. The music never jumps or stops.
3. Everyone who has heard the same proposals plays the same winner, whatever order they came in.
4. A change starts at a barline that's far enough ahead for the others to hear about it. So while our links work,
   mine never lands in a bar that the band has already played, even if I've only just come back. A player who's
   over five seconds ahead of its timeline takes it as a late change.
5. Lost or repeated packets never leave me on a different timeline for good.
6. Somebody who joins, restarts or wakes from sleep falls in with us, and we don't follow them. A newcomer who can
   hear the band begins where the music is.
7. Players who are together never leave their session for one who's alone.
8. Sessions that meet end as one, and nobody keeps swapping between them.
9. A change that we make now is never held up by a player who's far ahead, by a link that has failed, or by our
   plan, however long that is. Nor does the plan hold up the news of it.
10. A planned change goes to exactly the bar that I named, with notice, or it's refused.
11. A change that I've seen cancelled never comes back, whatever arrives late and whoever rejoins.
12. Players whose latencies are set right sound each beat together.
13. My latency never shifts anyone else's beat, even if they join through me.

## Other rules
### Starting and joining
- A peer never starts the music by itself. It refuses `start` for two seconds after it's launched or wakes, for up to
  ten while a neighbor that it can hear has yet to answer, and once it has heard of a session. It can't hear of one
  through a neighbor that's still joining.
- The music begins as `start` arrives, with no count-in. The others come in a moment into bar 1. A founder with a
  latency skips that much of the opening, and still gets `ok bar=1` if that passes the bar.
- A peer that's offered several sessions, as a newcomer may be, ranks them as it would against its own.
- A newcomer's wait for a neighbor that slept ends once someone who stayed awake has put that neighbor right. So it
  waits its ten seconds at every join through the members of a band that has all slept, but not through a founder who
  slept before anyone joined.
- A newcomer takes about 14 seconds to fetch 20,000 changes on a quick link.

### Changes
- `ok` means that a change was proposed. A rival for the same barline may still win.
- A bar that has begun keeps its number of beats. A late meter applies from the next bar, and a late tempo at once.
- Notice counts from where each neighbor last said it was, and from where it should be, allowing for its latency. So no
  change or cancellation is put in a bar that a neighbor has reported reaching, and a latency may make a planned one
  `too_soon`. The proposer judges this by the changes that it has heard.
- A player is far ahead if its own `lag_ms` is below -5000. For notice, it then counts as being where its timeline is,
  with no latency.
- A link that was down comes back with none of its old delay. One that stays up has a slow round trip forgotten
  gradually.
- A plain change waits only for a plain one that's the winner at its barline, and never for a cancellation.
- `plan`, `next_meter` and `next_tempo` count from the bar that this peer is playing, even if it's out of step.
- In a full session, a change can still be replaced or cancelled, and a peer drops no planned one to make room for its
  own. Any change is `full` if not even the last bar would give notice.
- A playing neighbor whose digest differs is sent the latest plain changes, and those that are nearly due, in every
  round. Unless it lacks only what's on its way, it also gets the newest, and the rest take turns. Up to 384 of those
  go at a time, and fewer if pings begin to queue, or if the neighbor has more changes than the sender.

### Losing touch and coming back
- An answer counts as company from its arrival, even if the neighbor leaves meanwhile. The one that a peer joins by
  counts. One to a ping from before a sleep or a freeze doesn't.
- A peer knows that it slept when its calendar gains 100 ms or more at once, so putting the date forward has the same
  effect. It was frozen if it didn't run for a second or more, while its clock ran on.
- A waker is `listening` until it has measured its links again, even if it has no session. That takes about a second.
- A peer stops listening once it has the digest of a neighbor that has company and isn't listening, and its other links
  have had the time to answer. Or else it stops once nothing has been amiss for 1.4 seconds, or 2.4 among wakers, so it
  may not yet have the changes for bars that are far off. Something's amiss if a link has yet to answer, or a
  neighbor's clock is ahead, or their timelines differ about the next second. Neighbors who have come back too wait
  with it.
- Of two players who lost touch, both have to listen, whichever of them was away. After a freeze, even the last player
  left listens for a moment. A founder whom nobody has joined doesn't.
- A last player left who sleeps is `cut_off` for a minute after each waking, however long ago the others went. A freeze
  starts no new minute.

### Keeping time
- A peer whose machine slept is behind by as long as it slept, and catches up as it would from any gap.
- A peer that's far behind a neighbor waits to catch up until one of that neighbor's datagrams arrives in 50 ms less
  than the gap between them. Nearer than that, it trusts its estimate of a clock for only 10 ms more than the gap that
  the latest pong proves.
- A gap of under 50 ms and a round trip is closed from both sides, unless one side is clearly less sure, as a waker is,
  or a newcomer whose link has got quicker.
- Of peers that have all slept, one that slept more often may ease off for another, by up to ten seconds for each extra
  sleep.
- A link that's always slower one way leaves its two ends apart by half the difference. Where good links join them too,
  it puts about 10 ms between the ends of each.

### The rest
- A datagram that doesn't begin with a command's word gets no reply.
- A peer keeps up to 64 links, and forgets one after ten seconds of silence.
- Nothing is saved. A session ends when its last peer stops, and can't be joined or kept in time after ten years.
