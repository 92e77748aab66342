// The text that a sequencer and its peer exchange, one line to a datagram.

pub type Command = locate

pub type Reply = waiting

// Returns none for anything that isn't a command. That gets no reply, so that two programs can't
// answer each other's complaints forever.
pub fn parse(datagram: [u8]) -> Command? {
  match (try datagram.utf8()).words().list() {
    ["where"] => :locate
    else => none
  }
}

pub fn Reply.line(self) -> Text {
  match self {
    :waiting => "waiting\n"
  }
}
