// Judges how many pages a link can take in a round. Sending more only builds a queue, which holds
// up the news of a change, and lengthens the round trips that its notice goes by.
import ./clock { Micros, millisecond, second }
import ./wire { round_interval }

const round = round_interval.micros()
pub const max_pages = 48

// A queue that comes and goes may be only jitter, so what a link has carried is forgotten slowly:
// by a ninth when a ping has waited for a second.
const forgetting = 8 * second

// The route may have got longer. So in each round that adds nothing to a queue, the quickest round
// trip counts as this much slower.
const creep = 5 * millisecond

pub type Pages = Int where 0 <= it <= max_pages
type Millipages = Int where 0 <= it <= 1000 * max_pages

pub type Flow {
  quickest: Micros? = none,
  waited: Micros = 0,           // how much slower than that the latest round trip was
  sent: Pages = 0,              // since the latest round trip
  carried: Millipages? = none,  // the most in a round, since the link was last idle
}

pub fn Flow.new() -> Flow { Flow {} }

pub fn Flow.note_round_trip(edit self, round_trip: Micros) {
  quickest = min(round_trip, (@quickest else round_trip) + if @sent <= 1 { creep } else { 0 })
  @quickest = quickest
  @waited = round_trip - quickest
  lately = 1000 * @sent * round / (round + @waited)
  earlier = (@carried else 0) * forgetting / (forgetting + @waited)
  @carried = if @sent == 0 { none } else { max(lately, earlier) }
  @sent = 0
}

// Returns how many of these pages to send now. An empty queue allows a third more than the link has
// carried, or than the `guess` if it was idle. One that's a round long allows just one.
pub fn Flow.allow(edit self, pages: Size, guess: Pages) -> Pages {
  claim result <= pages and (pages == 0 or result >= 1)

  room = max(round - @waited, 0)
  carried = @carried else (1000 * guess)
  allowed = 1 + carried * 4 * room / (3 * round * 1000)
  @sent = min(min(pages, allowed), max_pages)
  @sent
}
