// statsd --udp HOST:PORT --tcp HOST:PORT [--interval 10s] [--keep 60] [--forget-after N]
//
// Applications send StatsD lines to the UDP port, and readers fetch the results from the TCP port.

must only panic explicitly

import cli
import net
import tasks
import server/listener
import ./aggregator { Aggregator, Intake, Length }
import ./collector
import ./history { Archive, History, Keep }
import ./interval { QuietLimit }
import ./talk

// Folds StatsD lines into fixed intervals.
data Options is cli.Cli {
  udp: net.Address,                  // where applications send lines
  tcp: net.Address,                  // where readers connect
  interval: Length = 10s,            // how long each interval lasts
  keep: Keep = 60,                   // how many intervals readers can fetch
  forget_after: QuietLimit? = none,  // how many quiet intervals a gauge is kept for
}

// An application is sent nothing, so it has nothing to wait for.
claim never uses Udp except [Udp.listen, Udp.receive]

// The collector's claims see every datagram that's read, every line that's counted and every report
// that's kept.
claim never uses Udp.receive except [collector.receive]
claim never uses Aggregator.add_datagram except [collector.receive]
claim never uses History.add except [collector.publish]

// An interval that was closed anywhere else would never be published.
claim never uses Aggregator.advance except [collector.receive]

// Drops that were counted anywhere else would be in no heading.
claim never uses Aggregator.count_drops except [collector.receive]

// Only the collector knows which intervals it didn't read in.
claim never uses Aggregator.skip_to except [collector.receive]

// Only a reply may keep reports that the history has dropped, since nothing else is cut off.
claim never uses History.recent except [talk.handle_connection]

// The exit code is 2 for a bad option, and 1 for any other failure.
fn main() {
  // Until an interval closes, the tally's drops are unknown just if the system couldn't tell.
  claim before Aggregator.new(_, _, are_drops_known) {
    last collector.system_drops returned count and are_drops_known == (count is not none)
  }

  Options { udp, tcp, interval, keep, forget_after } = cli.read<Options>("statsd")
  socket = net.listen_udp(udp.host, udp.port)
  are_drops_known = collector.can_count_drops(socket)
  with Intake = Aggregator.new(interval, forget_after, are_drops_known),
      Archive = History.new(keep) {
    has_listened = listener.serve(
      tcp.host,
      tcp.port,
      talk.options(interval),
      port => Console.line("listening on {tcp.line_with_port(port)}"),
      connection => talk.handle_connection(edit connection),
      talk.send_goodbye,
      background: () => collector.run(socket),
    )
    if not has_listened { tasks.quit(1) }
  }
}
