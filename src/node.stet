// A whole peer, apart from its sockets and its clock.
import ./ballot { PeerId, Setting }
import ./clock { Micros, second }
import ./control { Command, Reply }
import ./music { Pulse, is_at_or_after }
import ./session { Session }

// Each change is proposed at least this long before its barline.
const min_notice = second

pub type Node { id: PeerId, session: Session? = none }
  // Once a peer has a position it always has one, and nothing moves it backward.
  claim every method { has_not_gone_back(old @session, @session) }

spec fn has_not_gone_back(before: Session?, after: Session?) -> Bool {
  earlier = before else return true
  after is some(later) and is_at_or_after(later.playhead.position, earlier.playhead.position)
}

pub fn Node.new(id: PeerId) -> Node { Node { id } }

fn Node.play_until(edit self, now: Micros) {
  if edit @session is some(playing) { playing.play_until(now) }
}

pub fn Node.obey(edit self, command: Command, now: Micros) -> Reply {
  @play_until(now)
  match command {
    :locate => @locate()
    :start(opening) => @start(opening, now)
    :propose(setting) => @propose(setting)
  }
}

fn Node.locate(self) -> Reply {
  playing = @session else return :waiting
  :position(playing.report())
}

fn Node.start(edit self, opening: Pulse, now: Micros) -> Reply {
  if @session is not none { return :refused(:already_started) }
  @session = Session.start(opening, now)
  :accepted(1)
}

fn Node.propose(edit self, setting: Setting) -> Reply {
  edit playing = @session else return :refused(:not_started)
  proposal = playing.propose(setting, @id, min_notice) else return :refused(:full)
  :accepted(proposal.bar)
}
