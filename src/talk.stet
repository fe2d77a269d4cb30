// Handles one reader's connection: it reads each command, and sends a reply that ends with `end`.
import net
import server/listener
import ./aggregator { Intake, Length }
import ./command
import ./history { Archive }
import ./other_protocols
import ./reply { send_reports }
import ./report

pub fn options(interval: Length) -> listener.Options {
  other_protocols.without_listeners_check(listener.Options {
    idle_timeout: interval + 1m,  // A reader may poll once an interval.
    shutdown_timeout: 4s,
    files_per_connection: 0,
  })
}

pub fn handle_connection(edit connection: listener.Connection) {
  // A reader is sent what the history gave for the count that it asked for, with the same command's
  // prefix.
  claim before Archive.recent(count) {
    last command.parse returned some(:recent(asked, _)) and count == asked
  }

  claim before send_reports(_, selection, _) {
    last Archive.recent returned latest and selection == latest
  }

  claim before send_reports(_, _, prefix) {
    last command.parse returned some(:recent(_, asked)) and prefix == asked
  }

  claim if succeeds { send_reports never failed }

  // Nothing follows a reply that was cut off, so it can't pass for a whole one.
  claim before listener.Connection.send { send_reports never failed }

  // Each `recent` is answered once, before the next command is read.
  claim before listener.Connection.read_line {
    after command.parse returned some(:recent(_, _)) { send_reports returned _ }
  }

  claim before send_reports { send_reports.calls.size + 1 == Archive.recent.calls.size }
  claim before Archive.recent {
    after Archive.recent returned _ { command.parse called }
  }

  connection.mark_idle()  // A shutdown doesn't wait for a connection that is between requests.
  var request = other_protocols.read_first_line(edit connection) else return
  while command.parse(request) is some(asked) {
    // read_first_line may have parsed this very line, which is yet to be answered.
    invariant (after command.parse returned some(:recent(_, _)) { send_reports returned _ })
      or command.parse(request) is some(:recent(_, _))

    match asked {
      :recent(count, prefix) => send_reports(edit connection, Archive.recent(count), prefix)
      :rejected => connection.send(report.render_tally(Intake.current_tally()))
    }

    connection.send("end\n")
    connection.mark_idle()
    request = connection.read_line(command.max_size)
  }

  // A bad line closes the connection, since the client may be speaking some other protocol.
  connection.send("error bad command\n")
}

// The listener calls this whenever a connection ends, unless handle_connection returned normally.
pub fn send_goodbye(socket: net.Conn, reason: listener.EndReason) {
  match reason {
    :full => _ = Net.write(socket, "error too many readers\n")
    :too_long => _ = Net.write(socket, "error bad command\n")
    :draining | :idle | :stopped(_) | :closed | :aborted => {}
  }
}
