// Whether a playing peer is together with anyone in its session.
import ./clock { Micros, is_freeze, second }

const answer_lasts = 3 * second
const longest_cut_off = 60 * second  // After this, the last player left may carry on.

// Of two peers in different sessions, the one that's further down this list gives way.
pub type Standing =
  | together
  | alone
  | slept  // It's alone, and has slept since it was last together, or since its start.

// `Node.watch_for_sleep` says why a sleep is recorded both here and elsewhere.
pub type Company {
  pub readonly answered: Micros? = none,  // when a neighbor in this session last answered
  pub readonly woke: Micros? = none,      // when this peer last woke, if none has answered since
  pub readonly has_slept: Bool = false,   // since it first had company
  pub readonly resumed: Micros = 0,       // An answer to a ping from before this is old news.
}

// A founder, whom nobody has joined.
pub fn Company.new() -> Company { Company {} }

// A peer that has just come into a session, by a neighbor's answer.
pub fn Company.joined(now: Micros) -> Company { Company { answered: now } }

// Whether the answer to a ping that was sent at `asked` says anything about the present.
pub fn Company.counts_answer(self, asked: Micros) -> Bool { asked >= @resumed }

// A neighbor in this session has answered a ping that was sent at `asked`.
pub fn Company.note_answer(edit self, asked: Micros, now: Micros) {
  if not @counts_answer(asked) { return }
  @answered = now
  @woke = none
}

// This peer hasn't run since `earlier`. If it was frozen, old answers may be waiting in its socket.
pub fn Company.note_running(edit self, earlier: Micros, now: Micros) {
  if is_freeze(earlier, now) { @resumed = now }
}

pub fn Company.note_sleep(edit self, now: Micros) {
  @woke = now
  @has_slept = @answered is not none
  @resumed = now
}

pub fn Company.standing(self, now: Micros) -> Standing {
  claim (result is :together)
    == (@woke is none and @answered is some(latest) and now - latest <= 3 * second)
  claim (result is :slept) == (@woke is not none)

  if @woke is not none { return :slept }
  if @answered is some(latest) and now - latest <= answer_lasts { :together } else { :alone }
}

// This peer has lost its company, who may well be playing on without it.
pub fn Company.is_cut_off(self, now: Micros) -> Bool {
  claim result
    == (@answered is some(latest)
      and @standing(now) is not :together
      and now < (@woke else latest) + 60 * second)

  answered = @answered else return false
  @standing(now) is not :together and now - (@woke else answered) < longest_cut_off
}
