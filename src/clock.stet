// Times on a peer's own steady clock, which starts from an arbitrary zero.

pub const millisecond = 1000
pub const second = 1_000_000

pub type Micros = Int where 0 <= it <= 1 << 53

// When bar 1 began, which may be before this clock's zero.
pub type Origin = Int where -(1 << 55) <= it <= 1 << 55
