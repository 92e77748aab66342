# Notes

## Rules that must always hold
README.md's Limits says where rules 4, 6, 9, 10 and 11 stop.

1. My bar and beat never move backward.
2. When I'm out of step, I catch up or ease off gradually. The music never jumps or stops.
3. Everyone who has heard the same proposals plays the same winner, whatever order they came in.
4. A change starts at a barline that's far enough ahead for the others to hear about it. So while our links work,
   mine never lands in a bar that the band has already played, even if I've only just come back. A player who's
   over five seconds ahead of its timeline takes it as a late change.
5. Lost or repeated packets never leave me on a different timeline for good.
6. Somebody who joins, restarts or wakes from sleep falls in with us, and we don't follow them. A newcomer who can
   hear the band begins where the music is.
7. Players who are together never leave their session for one who's alone.
8. Sessions that meet end as one, and nobody keeps swapping between them.
9. A change that we make now is never held up by a player who's far ahead, by a link that has failed, or by our
   plan, however long that is. Nor does the plan hold up the news of it.
10. A planned change goes to exactly the bar that I named, with notice, or it's refused.
11. A change that I've seen cancelled never comes back, whatever arrives late and whoever rejoins.
12. Players whose latencies are set right sound each beat together.
13. My latency never shifts anyone else's beat, even if they join through me.

## Other rules
- A peer never starts the music by itself. It refuses `start` for two seconds after it's launched or
  wakes, for up to ten while a neighbor that it can hear has yet to answer, and once it has heard of a
  session. It can't hear of one through a neighbor that's still joining.
- The music begins as `start` arrives, with no count-in. The others come in a moment into bar 1. A
  founder with a latency skips that much of the opening, and still gets `ok bar=1` if that passes the bar.
- An answer counts as company for three seconds from its arrival, even if the neighbor leaves meanwhile.
  The one that a peer joins by counts. One to a ping from before a sleep, or a freeze of a second or more,
  doesn't.
- A peer that's offered several sessions, as a newcomer may be, ranks them as it would against its own.
- A newcomer waits up to ten seconds more for a neighbor that's listening, or that slept and hasn't been put right
  by someone who stayed awake. So that's every join through the members of a band that has all slept, but not
  through a founder who slept before anyone joined. While it can hear a neighbor who knows better, it never
  begins at a waker's place.
- `ok` means that a change was proposed. A rival for the same barline may still win.
- A bar that has begun keeps its number of beats. A late meter applies from the next bar, and a late
  tempo at once.
- No change or cancellation is put in a bar that a neighbor has reported reaching, unless that neighbor is
  far ahead. A plain change is never put before a waiting plain one that's the winner at its barline. The
  proposer judges both by the changes that it has heard.
- A player with a latency reaches each barline early, and needs its notice before then. So a plain change may
  go to a later bar than it would have, and a planned one may be `too_soon`.
- "Far ahead" goes by a player's own `lag_ms`, which allows for its latency. No change waits for the latency
  of one who's far ahead.
- `plan`, `next_meter` and `next_tempo` count from the bar that this peer is playing, even if it's out of step.
- A peer whose machine slept also catches up gradually, which takes four times as long as it slept.
- A peer that has woken refuses changes as `listening` until it has measured its links again. That takes
  about a second, or up to ten if a neighbor doesn't answer. It knows that it slept when its calendar
  gains 100 ms or more at once, so putting the date forward has the same effect.
- A peer that has come back may count as caught up before it has fetched the changes for bars that are far off.
  A band that has all slept takes up to four seconds to catch up, or about ten if someone doesn't answer.
- Of two players who lost touch, both have to catch up, whichever of them was away. After a freeze of a second or
  more, even the last player left listens for a moment. A founder whom nobody has joined doesn't.
- A last player left who sleeps is `cut_off` for a minute after each waking, however long ago the others
  went. A freeze isn't a sleep, and starts no new minute.
- A peer that's far behind a neighbor waits to catch up until one of that neighbor's datagrams arrives
  in 50 ms less than the gap between them.
- A gap of under 50 ms and a round trip is closed from both sides, unless one side is clearly less sure,
  as a waker is, or a newcomer whose link has got quicker.
- Of peers that have all slept, one that slept more often may ease off for another, by up to ten seconds
  for each extra sleep.
- A link that's always slower one way leaves its two ends apart by half the difference. Where good links
  join them too, it puts about 10 ms between the ends of each.
- A datagram that doesn't begin with a command's word gets no reply.
- A peer keeps up to 64 links, and forgets one after ten seconds of silence. Alone, it plays on.
- A session holds 20,000 changes, counting cancelled ones, and keeps the earliest. After that, a change can
  still be replaced or cancelled, but a new one is refused as `full`. No planned one is dropped to make room.
  Any is `full` if not even the last bar would give notice. A newcomer takes about 14 seconds to fetch 20,000
  on a quick link. It's about five times slower on one whose delay varies by 200 ms, since that looks like a queue.
- Nothing is saved. A session ends when its last peer stops, and can't be joined or kept in time after
  ten years.
