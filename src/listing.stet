// What `plan` shows of a session's changes.
import ./ballot { Proposal }
import ./music { Bar }

const max_bars = 20

pub data Listing {
  changes: List<Proposal>,
  more: Bar? = none,  // the first bar with a change that didn't fit
}

// Lists the winners, which are in order, from bar `first` on. Cancellations are left out.
pub fn Listing.new(winners: [Proposal], first: Int) -> Listing {
  var changes = List<Proposal>(), bars = 0
  for winner in winners {
    if winner.bar < first or winner.setting.is_cancellation() { continue }
    if changes.last()?.bar != winner.bar {
      if bars == max_bars { return Listing { changes, more: winner.bar } }
      bars += 1
    }

    changes.push(winner)
  }

  Listing { changes }
}
