// What `plan` shows of a session's changes.
import ./ballot { Proposal }
import ./music { Bar }

const max_bars = 20

pub data Listing {
  changes: List<Proposal>,
  more: Bar? = none,  // the first bar with a change that didn't fit
}

// It has just the winners from bar `first` until `more`, in their order and without cancellations.
// If there's a `more`, that bar has a change too.
pub spec fn Listing.shows(self, winners: [Proposal], first: Int) -> Bool {
  next = @more else return @changes == winners.filter(winner => is_wanted(winner, first))
  @changes == winners.filter(winner => is_wanted(winner, first) and winner.bar < next)
    and @changes.size >= 20
    and any winner in winners { is_wanted(winner, first) and winner.bar == next }
}

spec fn is_wanted(winner: Proposal, first: Int) -> Bool {
  winner.bar >= first and winner.setting is :tempo(_) | :meter(_)
}

pub fn Listing.new(winners: [Proposal], first: Int) -> Listing {
  proved require every j in 0..winners.size {
    every i in 0..j { winners[i].bar <= winners[j].bar }
  }

  claim result.shows(winners, first)

  var changes = List<Proposal>(), bars = 0
  for at, winner in winners {
    invariant changes == winners[..at].filter(done => is_wanted(done, first))
    invariant bars <= changes.size
    invariant every done in winners[..at] {
      if is_wanted(done, first) { changes.last() is some(last) and done.bar <= last.bar }
    }

    if winner.bar < first or winner.setting.is_cancellation() { continue }
    if changes.last()?.bar != winner.bar {
      if bars == max_bars { return Listing { changes, more: winner.bar } }
      bars += 1
    }

    changes.push(winner)
  }

  Listing { changes }
}
