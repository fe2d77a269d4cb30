// Sends a reader the reports that it asked for, and cuts off a reply that's too slow.
import tasks
import server/listener
import ./filter { Prefix }
import ./history { Selection }

// A reply keeps its reports in memory after the history has dropped them, so it can't take forever.
const reply_timeout = 60s

fn send_report(edit connection: listener.Connection, report: [u8], prefix: Prefix?) {
  // Without a prefix, it's sent whole and once.
  claim before listener.Connection.send(_, bytes) {
    prefix is not none or bytes == report and listener.Connection.send.calls.size == 0
  }

  claim if succeeds { listener.Connection.send returned _ or prefix is not none }

  // With one, just the runs that it asks for are sent, once each and in order.
  claim before filter.wanted_runs(searched, wanted) { searched == report and prefix == wanted }
  claim before listener.Connection.send(_, bytes) {
    prefix is none
      or last filter.wanted_runs returned runs
        and runs.get(listener.Connection.send.calls.size) is some(run)
        and report.slice(run.start, run.end) == bytes
  }

  claim if succeeds and prefix is not none {
    last filter.wanted_runs returned runs and listener.Connection.send.calls.size == runs.size
  }

  // It shares the core as a plain reply does, by writing to the socket. So each search ends with a
  // write, and it gives way by no other means. After a sleep or a yield it would be ready again at
  // once, and the collector would get only a few datagrams between its turns.
  claim if succeeds {
    after filter.wanted_runs returned _ { listener.Connection.flush returned _ }
  }

  claim never uses tasks except [listener.Connection.send, listener.Connection.flush]

  wanted = prefix else return connection.send(report)
  for run in filter.wanted_runs(report, wanted) { connection.send(report[run.start..run.end]) }
  connection.flush()
}

pub fn send_reports(edit connection: listener.Connection, selection: Selection, prefix: Prefix?) {
  spec reports = selection.chosen()

  // Each report is sent once, in order. If one is left out this fails, so no `end` follows.
  claim before send_report(_, bytes, wanted) {
    reports.get(send_report.calls.size) is some(report)
      and bytes == report.bytes
      and wanted == prefix
  }

  claim if succeeds {
    send_report.calls.size == reports.size and listener.Connection.send never failed
  }

  claim never uses listener.Connection.send except [send_report]

  tasks.limit_waits(
    reply_timeout,
    () => tasks.cancel_when(
      () => {
        for at in selection.first..selection.reports.size {
          send_report(edit connection, selection.reports[at].value, prefix)
        }
      },
      () => selection.wait_until_outrun(),
    ),
  )
}
