// Takes in datagrams, and keeps the tally of their lines. Nothing here waits.
import ./line { Rejection }

pub shared port Intake = Aggregator { add_datagram, current_tally }

// How many lines have been accepted and rejected since the server started.
pub data Tally { accepted: Int = 0, rejected: Map<Rejection, Int> = Map() }

pub type Aggregator { tally: Tally = Tally {} }

pub fn Aggregator.new() -> Aggregator { Aggregator {} }

fn Aggregator.add_line(edit self, bytes: [u8]) {
  _ = line.parse(bytes) catch reason {
    @tally.rejected.increment(reason)
    return
  }

  @tally.accepted += 1
}

// Each line stands or falls by itself. An empty line is only padding, and isn't counted.
pub fn Aggregator.add_datagram(edit self, datagram: [u8]) {
  for part in datagram.split('\n') {
    bytes = part.strip_suffix("\r") else part
    if not bytes.is_empty() { @add_line(bytes) }
  }
}

pub fn Aggregator.current_tally(self) -> Tally { @tally }
