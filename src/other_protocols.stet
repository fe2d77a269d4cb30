// Turns away the connections that speak HTTP or TLS. A web page can have its visitor's browser send
// those to any port, with commands after them. A connection is closed with no reply if:
// - it begins with the bytes 0x16 0x03, as TLS does,
// - it begins with any number of capitals, a space and `/`, as most HTTP requests do, or
// - its first line is some other HTTP request line, such as `OPTIONS * HTTP/1.1`.
import server/listener
import ./command

// How long a client may pause in a method that's already too long to be a command.
const long_method_timeout = 250ms

// The listener has a check of its own, which would turn away the command `recent 1 HTTP/` too.
// `http: true` turns that off, and leaves the job to read_first_line.
pub fn without_listeners_check(options: listener.Options) -> listener.Options {
  listener.Options { ..options, http: true }
}

// Returns none if the connection is to be closed with no reply.
pub fn read_first_line(edit connection: listener.Connection) -> List<u8>? {
  loop {
    match opening_of(connection.buffered()) {
      :http_or_tls => return none
      :neither => break
      :unsettled(method_size) if method_size <= command.max_size => connection.fill_buffer()
      :unsettled(method_size) => discard_and_read_more(edit connection, method_size)
    }
  }

  line = connection.read_line(command.max_size)
  if is_http_request_line(line) { none } else { line }
}

// What a connection's first bytes show. A method is the capitals that they begin with.
type Opening = http_or_tls | neither | unsettled(method_size: Size)

const capitals = ascii_set_where(byte => byte is 'A'..='Z')

fn opening_of(bytes: [u8]) -> Opening {
  method_size = bytes.skip(0, capitals)
  mark: [u8] = if method_size > 0 { " /" } else { "\u{16}\u{3}" }
  rest = bytes[method_size..]
  if rest.starts_with(mark) { return :http_or_tls }
  if mark.starts_with(rest) { :unsettled(method_size) } else { :neither }
}

// A method that's too long for a command may still be followed by ` /`. This keeps just enough of
// it to be too long, so it takes no more memory, and fails as a long line does if no more comes.
fn discard_and_read_more(edit connection: listener.Connection, method_size: Size) {
  connection.skip(method_size - (command.max_size + 1))
  connection.read_timeout = long_method_timeout
  connection.fill_buffer() catch :idle | :closed { fail listener.EndReason.too_long }
}

// A prefix may start with `HTTP/`, so neither a command nor a mistake in a `recent` is one.
fn is_http_request_line(line: [u8]) -> Bool {
  line.split(' ').list() is [method, _, version]
    and version.starts_with("HTTP/")
    and method != "recent"
    and command.parse(line) is none
}
