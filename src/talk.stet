// Handles one reader's connection: it reads each command, and sends a reply that ends with `end`.
import net
import server/listener
import ./aggregator { Intake, Length }
import ./command
import ./history { Archive }
import ./reply { send_reports }
import ./report

// Without `http`, the listener would take `recent 1 HTTP/` for a web page's request, and hang up.
// So handle_connection turns real ones away itself.
pub fn options(interval: Length) -> listener.Options {
  listener.Options {
    http: true,
    idle_timeout: interval + 1m,  // A reader may poll once an interval.
    shutdown_timeout: 4s,
    files_per_connection: 0,
  }
}

const capitals = ascii_set_where(byte => byte is 'A'..='Z')

// Waits only until the first bytes settle it. It consumes none that could be part of a command.
fn begins_as_http_or_tls(edit connection: listener.Connection) -> Bool {
  loop {
    start = connection.buffered()
    method_size = start.skip(0, capitals)
    mark: [u8] = if method_size > 0 { " /" } else { "\u{16}\u{3}" }
    rest = start[method_size..]
    if rest.starts_with(mark) { return true }
    if not mark.starts_with(rest) { return false }
    if method_size <= command.max_size {
      connection.fill_buffer()
    } else {
      // It keeps just enough to be too long, and is refused for that once no more is coming.
      connection.skip(method_size - command.max_size - 1)
      connection.read_timeout = 250ms
      connection.fill_buffer() catch :idle | :closed { fail listener.EndReason.too_long }
    }
  }
}

// This finds the requests that begin some other way, such as `OPTIONS * HTTP/1.1`.
fn is_http_request(bytes: [u8]) -> Bool {
  bytes.split(' ').list() is [method, _, version]
    and method != "recent"
    and version.starts_with("HTTP/")
}

pub fn handle_connection(edit connection: listener.Connection) {
  // A reader is sent what the history gave for the count that it asked for, with the same command's
  // prefix.
  claim before Archive.recent(count) {
    last command.parse returned some(:recent(asked, _)) and count == asked
  }

  claim before send_reports(_, selection, _) {
    last Archive.recent returned latest and selection == latest
  }

  claim before send_reports(_, _, prefix) {
    last command.parse returned some(:recent(_, asked)) and prefix == asked
  }

  claim if succeeds { send_reports never failed }

  // Nothing follows a reply that was cut off, so it can't pass for a whole one.
  claim before listener.Connection.send { send_reports never failed }

  // Each `recent` is answered once, before the next command is read.
  claim before listener.Connection.read_line {
    after command.parse returned some(:recent(_, _)) { send_reports returned _ }
  }

  claim before send_reports { send_reports.calls.size + 1 == Archive.recent.calls.size }
  claim before Archive.recent {
    after Archive.recent returned _ { command.parse called }
  }

  connection.mark_idle()  // A shutdown doesn't wait for a connection that is between requests.
  if begins_as_http_or_tls(edit connection) { return }

  var is_first = true
  loop {
    request = connection.read_line(command.max_size)

    // A bad line closes the connection, since the client may be speaking some other protocol.
    asked = command.parse(request) else {
      if is_first and is_http_request(request) { return }
      return connection.send("error bad command\n")
    }

    is_first = false
    match asked {
      :recent(count, prefix) => send_reports(edit connection, Archive.recent(count), prefix)
      :rejected => connection.send(report.render_tally(Intake.current_tally()))
    }

    connection.send("end\n")
    connection.mark_idle()
  }
}

// The listener calls this whenever a connection ends, unless handle_connection returned normally.
pub fn send_goodbye(socket: net.Conn, reason: listener.EndReason) {
  match reason {
    :full => _ = Net.write(socket, "error too many readers\n")
    :too_long => _ = Net.write(socket, "error bad command\n")
    :draining | :idle | :stopped(_) | :closed | :aborted => {}
  }
}
