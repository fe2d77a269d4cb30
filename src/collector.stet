// Reads datagrams from the UDP socket, and publishes each interval when it ends. It never replies,
// so no application has anything to wait for.
import cores
import net
import queue
import sockets { Datagrams }
import tasks
import ./aggregator { Intake }
import ./history { Archive }
import ./report { Closed }

// No UDP datagram is larger, so none is dropped for its size.
const max_datagram_size = 65_536

// The calendar only labels intervals, so setting the date can't stretch or repeat one. The labels
// follow such a change, but not the jitter of reading two clocks, which would leave gaps in them.
fn corrected(date: Moment, measured: Moment) -> Moment {
  if (measured - date).abs() < 1s { date } else { measured }
}

// Adds nothing to `datagram` if none comes in time.
fn read_datagram(socket: net.Socket, edit datagram: List<u8>, time_left: Duration) {
  match tasks.limit_waits(time_left, () => Udp.receive(socket, edit datagram, max_datagram_size)) {
    :ok(_, _) | :timed_out | :canceled | :refused => {}
    :closed | :malformed => panic("the UDP socket failed")
  }
}

// The system's count of the socket's dropped datagrams, if it keeps one.
fn system_drops(socket: net.Socket) -> u32? {
  :ok(:number(count)) = Datagrams.get_option(socket, :dropped) else return none
  u32.of(count)
}

pub fn can_count_drops(socket: net.Socket) -> Bool { system_drops(socket) is not none }

// One task both reads lines and closes intervals, so a late timer can't put a line in the wrong
// one.
fn receive(
  socket: net.Socket,
  unpublished: concurrent fn(take queue.Request<Closed>) -> queue.Response<Closed>,
) {
  // Each datagram is added once, just as it came.
  claim before Udp.receive(_, into, _) {
    into.is_empty() and Intake.add_datagram.calls.size == Udp.receive.calls.size
  }

  claim before Intake.add_datagram(bytes) {
    Intake.add_datagram.calls.size + 1 == Udp.receive.calls.size
      and last Udp.receive(_, into, _) returned _
      and bytes == into
  }

  claim if succeeds { Intake.add_datagram.calls.size == Udp.receive.calls.size }

  // First the interval is brought up to a time that was read after the datagram was.
  claim before Intake.add_datagram(_) {
    after Udp.receive returned _ { Intake.advance called }
  }

  claim before Intake.advance(now) {
    after Udp.receive returned _ { Clock.monotonic called }
      and last Clock.monotonic returned time
      and Clock.monotonic.calls[0].result is some(start)
      and now == time - start
  }

  // After a wait for the queue, it's brought up to date again.
  claim before Intake.add_datagram(_) {
    after queue.put returned _ { Intake.skip_to called }
  }

  claim before Intake.skip_to(now) {
    after queue.put returned _ { Clock.monotonic called }
      and last Clock.monotonic returned time
      and Clock.monotonic.calls[0].result is some(start)
      and now == time - start
  }

  // Each interval that closes is put in the queue once, by the call that waits for room.
  claim before queue.put<Closed>(_, closed) {
    last Intake.advance returned some(ended) and identical(closed.contents, ended)
  }

  claim before Intake.add_datagram(_) {
    queue.put.calls.size == Intake.advance.calls.count(call => call.result is some(some(_)))
  }

  // Each has the drops that were counted as it closed, and no others are counted.
  claim before queue.put<Closed>(_, closed) {
    after Intake.advance returned _ { Intake.count_drops called }
      and last Intake.count_drops returned fresh
      and closed.dropped == fresh
  }

  claim before Intake.count_drops(count) {
    last system_drops returned latest
      and count == latest
      and last Intake.advance returned some(_)
      and after Intake.advance returned _ { system_drops called }
      and after Intake.count_drops returned _ { Intake.advance called }
  }

  started = Clock.monotonic()
  var start_date = Clock.now(), datagram = List<u8>()
  datagram.reserve(max_datagram_size + 1)  // Spare room makes receiving twice as fast.

  // Yielding gives readers their turn during a flood.
  while tasks.yield_now() {
    datagram.clear()
    time_left = Intake.open_until() - (Clock.monotonic() - started)
    read_datagram(socket, edit datagram, time_left)

    now = Clock.monotonic() - started
    if Intake.advance(now) is some(contents) {
      dropped = Intake.count_drops(system_drops(socket))
      (start, end) = Intake.span_of(contents.number)
      start_date = corrected(start_date, Clock.now() - (Clock.monotonic() - started))
      closed = Closed { contents, start: start_date + start, end: start_date + end, dropped }
      _ = queue.put(unpublished, closed)  // This only gives up at a shutdown.

      // The wait may have outlasted the new interval. Closing that too would report it as quiet,
      // and mean another wait with nothing read.
      Intake.skip_to(Clock.monotonic() - started)
    }

    Intake.add_datagram(datagram)
  }
}

// Sorting and printing a large interval is slow, so another thread does it while lines keep coming.
// On a single core it takes turns with them. Returns none at a shutdown.
fn print(closed: Closed) -> Frozen<Text>? {
  claim if result is some(text) { text.value == report.render(closed) }

  cores.compute(() => Frozen.of(report.render(closed)))
}

fn publish(closed: Closed) {
  claim before Archive.add(text) { text.value == report.render(closed) }
  claim Archive.add.calls.size <= 1
  claim Archive.add called or print returned none

  Archive.add(print(closed) else return)
}

// If `deliver` falls behind, reading waits for it, since dropping an interval would lose lines that
// have been accepted.
fn collect(socket: net.Socket, deliver: concurrent fn(Closed)) {
  queue.Queue<Closed>.new(1).with_handle(unpublished => {
    _ = tasks.all(
      () => receive(socket, unpublished),
      () => {
        while queue.pop(unpublished) is :ok(closed) { deliver(closed) }
      },
    )
  })
}

// Runs until it's canceled.
pub fn run(socket: net.Socket) {
  // Each interval that's taken from the queue is published once, before the next is taken.
  claim before publish(closed) {
    last queue.pop<Closed> returned :ok(popped) and identical(closed, popped)
  }

  claim before queue.pop<Closed>(_) { publish.calls.size == queue.pop.calls.size }

  // Only the wait for a datagram has a time limit. On any other, it would lose a slow interval.
  claim never uses tasks except [
    read_datagram,
    tasks.yield_now,
    tasks.all,
    tasks.Notify.wake_all,
    cores.compute,
    queue.Queue.new,
    queue.Queue.with_handle,
    queue.put,
    queue.pop,
  ]

  collect(socket, publish)
}
