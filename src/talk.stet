// Handles one reader's connection: it reads each command, and sends a reply that ends with `end`.
import net
import tasks
import server/listener
import ./aggregator { Intake, Length, Tally }
import ./filter { Prefix }
import ./history { Archive, Selection }
import ./line { Rejection }

// Any `recent N` leaves room for a space and the longest prefix.
const max_plain_size = 256
const max_command_size = max_plain_size + 1 + filter.max_prefix_size

// A reply keeps its reports in memory after the history has dropped them, so it can't take forever.
const reply_timeout = 60s

// Without `http`, the listener would take `recent 1 HTTP/` for a web page's request, and hang up.
// So handle_connection turns real ones away itself.
pub fn options(interval: Length) -> listener.Options {
  listener.Options {
    http: true,
    idle_timeout: interval + 1m,  // A reader may poll once an interval.
    shutdown_timeout: 4s,
    files_per_connection: 0,
  }
}

type Command = recent(count: Size, prefix: Prefix?) | rejected

fn parse_command(bytes: [u8]) -> Command? {
  match (try bytes.utf8()).words().list() {
    ["recent", count, prefix] =>
      :recent(try count.bytes.parse_size_clamped(), try Prefix.of(prefix))
    _ if bytes.size > max_plain_size => none
    ["recent"] => :recent(1, none)
    ["recent", count] => :recent(try count.bytes.parse_size_clamped(), none)
    ["rejected"] => :rejected
    else => none
  }
}

const capitals = ascii_set_where(byte => byte is 'A'..='Z')

// Waits only until the first bytes settle it. It consumes none that could be part of a command.
fn begins_as_http_or_tls(edit connection: listener.Connection) -> Bool {
  loop {
    start = connection.buffered()
    method_size = start.skip(0, capitals)
    mark: [u8] = if method_size > 0 { " /" } else { "\u{16}\u{3}" }
    rest = start[method_size..]
    if rest.starts_with(mark) { return true }
    if not mark.starts_with(rest) { return false }
    if method_size <= max_command_size {
      connection.fill_buffer()
    } else {
      // It keeps just enough to be too long, and is refused for that once no more is coming.
      connection.skip(method_size - max_command_size - 1)
      connection.read_timeout = 250ms
      connection.fill_buffer() catch :idle | :closed { fail listener.EndReason.too_long }
    }
  }
}

// This finds the requests that begin some other way, such as `OPTIONS * HTTP/1.1`.
fn is_http_request(bytes: [u8]) -> Bool {
  bytes.split(' ').list() is [method, _, version]
    and method != "recent"
    and version.starts_with("HTTP/")
}

fn tally_text(tally: Tally) -> Text {
  var text = "lines accepted={tally.accepted} rejected={tally.rejected}\n"
  for reason in Rejection.all {
    text.add("rejected {reason.name} {tally.reasons.get(reason) else 0}\n")
  }

  dropped = if tally.are_drops_known { "{tally.dropped}" } else { "unknown" }
  text + "datagrams dropped={dropped}\n"
}

fn send_report(edit connection: listener.Connection, report: [u8], prefix: Prefix?) {
  // Without a prefix, it's sent whole and once.
  claim before listener.Connection.send(_, bytes) {
    prefix is not none or bytes == report and listener.Connection.send.calls.size == 0
  }

  claim if succeeds { listener.Connection.send returned _ or prefix is not none }

  // With one, just the runs that it asks for are sent, once each and in order.
  claim before filter.wanted_runs(searched, wanted) { searched == report and prefix == wanted }
  claim before listener.Connection.send(_, bytes) {
    prefix is none
      or last filter.wanted_runs returned runs
        and runs.get(listener.Connection.send.calls.size) is some(run)
        and report.slice(run.start, run.end) == bytes
  }

  claim if succeeds and prefix is not none {
    last filter.wanted_runs returned runs and listener.Connection.send.calls.size == runs.size
  }

  // It shares the core as a plain reply does, by writing to the socket. So each search ends with a
  // write, and it gives way by no other means. After a sleep or a yield it would be ready again at
  // once, and the collector would get only a few datagrams between its turns.
  claim if succeeds {
    after filter.wanted_runs returned _ { listener.Connection.flush returned _ }
  }

  claim never uses tasks except [listener.Connection.send, listener.Connection.flush]

  wanted = prefix else return connection.send(report)
  for run in filter.wanted_runs(report, wanted) { connection.send(report[run.start..run.end]) }
  connection.flush()
}

fn send_reports(edit connection: listener.Connection, selection: Selection, prefix: Prefix?) {
  spec reports = selection.chosen()

  // Each report is sent once, in order. If one is left out this fails, so no `end` follows.
  claim before send_report(_, bytes, wanted) {
    reports.get(send_report.calls.size) is some(report)
      and bytes == report.bytes
      and wanted == prefix
  }

  claim if succeeds {
    send_report.calls.size == reports.size and listener.Connection.send never failed
  }

  claim never uses listener.Connection.send except [send_report]

  tasks.limit_waits(
    reply_timeout,
    () => tasks.cancel_when(
      () => {
        for at in selection.first..selection.reports.size {
          send_report(edit connection, selection.reports[at].value, prefix)
        }
      },
      () => selection.wait_until_outrun(),
    ),
  )
}

pub fn handle_connection(edit connection: listener.Connection) {
  // A reader is sent what the history gave for the count that it asked for, with the same command's
  // prefix.
  claim before Archive.recent(count) {
    last parse_command returned some(:recent(asked, _)) and count == asked
  }

  claim before send_reports(_, selection, _) {
    last Archive.recent returned latest and selection == latest
  }

  claim before send_reports(_, _, prefix) {
    last parse_command returned some(:recent(_, asked)) and prefix == asked
  }

  claim if succeeds { send_reports never failed }

  // Nothing follows a reply that was cut off, so it can't pass for a whole one.
  claim before listener.Connection.send { send_reports never failed }

  // Each `recent` is answered once, before the next command is read.
  claim before listener.Connection.read_line {
    after parse_command returned some(:recent(_, _)) { send_reports returned _ }
  }

  claim before send_reports { send_reports.calls.size + 1 == Archive.recent.calls.size }
  claim before Archive.recent {
    after Archive.recent returned _ { parse_command called }
  }

  connection.mark_idle()  // A shutdown doesn't wait for a connection that is between requests.
  if begins_as_http_or_tls(edit connection) { return }

  var is_first = true
  loop {
    request = connection.read_line(max_command_size)

    // A bad line closes the connection, since the client may be speaking some other protocol.
    command = parse_command(request) else {
      if is_first and is_http_request(request) { return }
      return connection.send("error bad command\n")
    }

    is_first = false
    match command {
      :recent(count, prefix) => send_reports(edit connection, Archive.recent(count), prefix)
      :rejected => connection.send(tally_text(Intake.current_tally()))
    }

    connection.send("end\n")
    connection.mark_idle()
  }
}

// The listener calls this whenever a connection ends, unless handle_connection returned normally.
pub fn send_goodbye(socket: net.Conn, reason: listener.EndReason) {
  match reason {
    :full => _ = Net.write(socket, "error too many readers\n")
    :too_long => _ = Net.write(socket, "error bad command\n")
    :draining | :idle | :stopped(_) | :closed | :aborted => {}
  }
}
