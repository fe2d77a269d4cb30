// Reads datagrams from the UDP socket. It never replies, so no application has anything to wait
// for.
import net
import tasks
import ./aggregator { Intake }

// No UDP datagram is larger, so none is dropped for its size.
const max_datagram_size = 65_536

// Runs until it's canceled.
pub fn run(socket: net.Socket) {
  var datagram = List<u8>()
  datagram.reserve(max_datagram_size + 1)  // Spare room makes receiving twice as fast.

  // Yielding gives readers their turn during a flood.
  while tasks.yield_now() {
    datagram.clear()
    match Udp.receive(socket, edit datagram, max_datagram_size) {
      :ok(_, _) => Intake.add_datagram(datagram)
      :timed_out | :canceled | :refused => {}
      :closed | :malformed => panic("the UDP socket failed")
    }
  }
}
