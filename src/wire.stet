// What peers send each other, and how often: one JSON object to a datagram. Each number's range is
// checked by its type as it's read.
import json { Json }
import ./ballot { Digest, PeerId, Proposal }
import ./clock { Micros }
import ./session { SessionId, Status }

// A peer pings each of its links once in a round, and resends changes as the pongs come back.
pub const round_interval = 250ms

// It says `hello` this often to each peer that its options name.
pub const greeting_interval = 500ms

// This many keep a datagram under 1,232 bytes, which any path carries whole.
pub const page_size = 8

// A random number that a pong has to echo, to show that its sender's address isn't forged.
pub type Token = Int where 0 <= it < 1 << 53

// The digest is its sender's, who gets it back in the pong.
pub data Ping { token: Token, sent: Micros, digest: Digest? = none }

// A peer that's waiting has no status.
pub data Pong { ping: Ping, clock: Micros, status: Status? = none }

pub data Changes { session: SessionId, proposals: List<Proposal> }

pub type Message = hello | ping(Ping) | pong(Pong) | changes(Changes)

pub data Packet { from: PeerId, message: Message }
pub Packet is Json

pub fn Packet.encode(self) -> Text { json.encode(self) }

pub fn decode(datagram: [u8]) -> Packet? { json.try_decode<Packet>(try datagram.utf8()) }
