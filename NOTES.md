# Notes

## Open questions
- **Two ensembles that started apart, and then meet.** The spec allows no jump, so the one that
  started later catches up gradually, however far behind it is, and its changes are dropped. A gap
  of a minute takes four to close. Should a peer that far behind jump forward? For now, restarting
  it does that.
- **A change that was proposed while cut off.** It counts from its own barline, however late the
  others hear of it, so they all have to catch up or ease off. Should old news lapse?
- **A rival start on a wrong calendar.** Someone who's cut off, and starts the music on a machine whose
  date is too early, outranks the real session. The others then follow, against rule 6. Should the
  session that has played for longer win instead?
- **Who may take part.** The spec names no sign-in, so anyone who can reach the peers' port may.

## Rules that must always hold
1. My bar and beat never move backward.
2. When I'm out of step, I catch up or ease off gradually. The music never jumps or stops.
3. Everyone who has heard the same proposals plays the same winner, whatever order they came in.
4. A change starts at a barline that's far enough ahead for the others to hear about it.
5. Lost or repeated packets never leave me on a different timeline for good.
6. Somebody who joins, restarts or wakes from sleep falls in with us, and we don't follow them.

## Other rules
- A peer never starts the music by itself. It refuses `start` for two seconds after it's launched or
  wakes, for up to ten while a neighbor that it can hear has yet to answer, and once it has heard of a
  session.
- The music begins as `start` arrives, with no count-in. The others come in a moment into bar 1.
- Of two sessions, the one that started earlier by its founder's calendar clock wins.
- `ok` means that a change was proposed. A rival for the same barline may still win.
- A bar that has begun keeps its number of beats. A late meter applies from the next bar, and a late
  tempo at once.
- A proposal is never put before a change that's already waiting, or in a bar that a neighbor has reported
  reaching.
- A peer whose machine slept also catches up gradually, which takes four times as long as it slept.
- A peer that has woken refuses changes as `listening` until it has measured its links again. That takes
  about a second, or up to ten if a neighbor doesn't answer. It knows that it slept when its calendar
  gains 100 ms or more at once, so putting the date forward has the same effect.
- A peer that's far behind a neighbor waits to catch up until one of that neighbor's datagrams arrives
  in 50 ms less than the gap between them.
- A gap of under 50 ms and a round trip is closed from both sides, unless one side is clearly less sure,
  as a waker is, or a newcomer whose link has got quicker.
- Of peers that have all slept, one that slept more often may ease off for another, by up to ten seconds
  for each extra sleep.
- A link that's always slower one way leaves its two ends apart by half the difference. Where good links
  join them too, it puts about 10 ms between the ends of each.
- A datagram that doesn't begin with a command's word gets no reply.
- A peer keeps up to 64 links, and forgets one after ten seconds of silence. Alone, it plays on.
- A session holds 20,000 changes, and keeps the earliest. After that, a change for a new barline is
  refused as `full`. A newcomer takes about 16 seconds to fetch that many.
- Nothing is saved. A session ends when its last peer stops, and can't be joined or kept in time after
  ten years.
