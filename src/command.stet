// Reads one line from a reader as a command.
import ./filter { Prefix }

// Any `recent N` leaves room for a space and the longest prefix.
const max_plain_size = 256
pub const max_size = max_plain_size + 1 + filter.max_prefix_size

pub type Command = recent(count: Size, prefix: Prefix?) | rejected

pub fn parse(bytes: [u8]) -> Command? {
  match (try bytes.utf8()).words().list() {
    ["recent", count, prefix] =>
      :recent(try count.bytes.parse_size_clamped(), try Prefix.of(prefix))
    _ if bytes.size > max_plain_size => none
    ["recent"] => :recent(1, none)
    ["recent", count] => :recent(try count.bytes.parse_size_clamped(), none)
    ["rejected"] => :rejected
    else => none
  }
}
