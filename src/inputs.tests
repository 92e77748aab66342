// What the generated tests of a band draw their inputs from.
import ./band { ann, bob, dan }

pub type Who = Int where ann <= it <= dan
pub type AnnOrBob = Int where ann <= it <= bob
pub type UsualTempo = Int where 60 <= it <= 180
pub type UsualMeter = Int where 2 <= it <= 7
pub type Loss = Int where 0 <= it <= 30  // percent

// The rest are in milliseconds.
pub type Spell = Int where 100 <= it <= 4000
pub type Nap = Int where 110 <= it <= 30_000
pub type Outage = Int where 0 <= it <= 5000

// How long a datagram takes, one way.
pub type ShortDelay = Int where 0 <= it <= 100
pub type Delay = Int where 0 <= it <= 150
pub type SlowDelay = Int where 0 <= it <= 700
pub type LongDelay = Int where 0 <= it <= 2000
