# Notes

## Open questions
- **Two ensembles that started apart, and then meet.** The spec allows no jump, so the one that
  started later catches up gradually, however far behind it is, and its changes are dropped. A gap
  of a minute takes four to close. Should a peer that far behind jump forward? For now, restarting
  it does that.
- **A change that was proposed while cut off.** It counts from its own barline, however late the
  others hear of it, so they all have to catch up or ease off. Should old news lapse?
- **Who may take part.** The spec names no sign-in, so anyone who can reach the peers' port may.

## Rules that must always hold
1. My bar and beat never move backward.
2. When I'm out of step, I catch up or ease off gradually. The music never jumps or stops.
3. Everyone who has heard the same proposals plays the same winner, whatever order they came in.
4. A change starts at a barline that's far enough ahead for the others to hear about it.
5. Lost or repeated packets never leave me on a different timeline for good.
6. Somebody who joins, restarts or wakes from sleep falls in with us, and we don't follow them.
