// Handles one reader's connection: it reads each command, and sends a reply that ends with `end`.
import net
import tasks
import server/listener
import ./aggregator { Intake, Tally }
import ./history { Archive, Selection }
import ./line { Rejection }

const max_command_size = 256

// A reply keeps its reports in memory after the history has dropped them, so it can't take forever.
const reply_timeout = 60s

pub const options: listener.Options = listener.Options {
  shutdown_timeout: 4s,
  files_per_connection: 0,
}

type Command = recent(count: Size) | rejected

fn parse_command(bytes: [u8]) -> Command? {
  match (try bytes.utf8()).words().list() {
    ["recent"] => :recent(1)
    ["recent", count] => :recent(try count.bytes.parse_size_clamped())
    ["rejected"] => :rejected
    else => none
  }
}

fn tally_text(tally: Tally) -> Text {
  var text = "lines accepted={tally.accepted} rejected={tally.rejected}\n"
  for reason in Rejection.all {
    text.add("rejected {reason.name} {tally.reasons.get(reason) else 0}\n")
  }

  text
}

fn send_reports(edit connection: listener.Connection, selection: Selection) {
  spec reports = selection.chosen()

  // Each report is sent once, in order. If one is left out this fails, so no `end` follows.
  claim before listener.Connection.send(_, bytes) {
    reports.get(listener.Connection.send.calls.size) is some(report) and bytes == report.bytes
  }

  claim if succeeds {
    listener.Connection.send.calls.size == reports.size and listener.Connection.send never failed
  }

  tasks.limit_waits(
    reply_timeout,
    () => tasks.cancel_when(
      () => {
        for at in selection.first..selection.reports.size {
          connection.send(selection.reports[at].value)
        }
      },
      () => selection.wait_until_outrun(),
    ),
  )
}

pub fn handle_connection(edit connection: listener.Connection) {
  // A reader is sent what the history gave for the count that it asked for.
  claim before Archive.recent(count) {
    last parse_command returned some(:recent(asked)) and count == asked
  }

  claim before send_reports(_, selection) {
    last Archive.recent returned latest and selection == latest
  }

  claim if succeeds { send_reports never failed }

  // Nothing follows a reply that was cut off, so it can't pass for a whole one.
  claim before listener.Connection.send { send_reports never failed }

  // Each `recent` is answered once, before the next command is read.
  claim before listener.Connection.read_line {
    after parse_command returned some(:recent(_)) { send_reports returned _ }
  }

  claim before send_reports { send_reports.calls.size + 1 == Archive.recent.calls.size }
  claim before Archive.recent {
    after Archive.recent returned _ { parse_command called }
  }

  loop {
    connection.mark_idle()  // A shutdown doesn't wait for a connection that is between requests.
    request = connection.read_line(max_command_size)

    // A bad line closes the connection, since the client may be speaking some other protocol.
    command = parse_command(request) else return connection.send("error bad command\n")
    match command {
      :recent(count) => send_reports(edit connection, Archive.recent(count))
      :rejected => connection.send(tally_text(Intake.current_tally()))
    }

    connection.send("end\n")
  }
}

// The listener calls this whenever a connection ends, unless handle_connection returned normally.
pub fn send_goodbye(socket: net.Conn, reason: listener.EndReason) {
  match reason {
    :full => _ = Net.write(socket, "error too many readers\n")
    :too_long => _ = Net.write(socket, "error bad command\n")
    :draining | :idle | :stopped(_) | :closed | :aborted => {}
  }
}
