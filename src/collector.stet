// Reads datagrams from the UDP socket, and publishes each interval when it ends. It never replies,
// so no application has anything to wait for.
part collector_terms

import cores
import net
import queue
import sockets { Datagrams }
import tasks
import ./aggregator { Intake }
import ./history { Archive }
import ./interval { Interval }
import ./report { Closed }

// No UDP datagram is larger, so none is dropped for its size.
const max_datagram_size = 65_536

// When the server started, by the steady clock and by the calendar. The calendar only labels
// intervals, so setting the date can't stretch or repeat one.
type ServerStart { time: MonotonicTime, date: Moment }

fn ServerStart.uptime(self) -> Duration { Clock.monotonic() - @time }

// The labels follow a change of date, but not the jitter of reading two clocks, which would leave
// gaps in them.
fn ServerStart.correct_date(edit self) {
  measured = Clock.now() - @uptime()
  if (measured - @date).abs() >= 1s { @date = measured }
}

// Adds nothing to `datagram` if none comes in time.
fn read_datagram(socket: net.Socket, edit datagram: List<u8>, time_left: Duration) {
  match tasks.limit_waits(time_left, () => Udp.receive(socket, edit datagram, max_datagram_size)) {
    :ok(_, _) | :timed_out | :canceled | :refused => {}
    :closed | :malformed => panic("the UDP socket failed")
  }
}

// The system's count of the socket's dropped datagrams, if it keeps one.
fn system_drops(socket: net.Socket) -> u32? {
  :ok(:number(count)) = Datagrams.get_option(socket, :dropped) else return none
  u32.of(count)
}

pub fn can_count_drops(socket: net.Socket) -> Bool { system_drops(socket) is not none }

// One task both reads lines and closes intervals, so a late timer can't put a line in the wrong
// one.
fn receive(
  socket: net.Socket,
  unpublished: concurrent fn(take queue.Request<Closed>) -> queue.Response<Closed>,
) {
  // Each datagram is added once, just as it came.
  claim before Udp.receive(_, into, _) { into.is_empty() and datagrams_to_add() == 0 }
  claim before Intake.add_datagram(bytes) { datagrams_to_add() == 1 and was_just_read(bytes) }
  claim if succeeds { datagrams_to_add() == 0 }

  // First the interval is brought up to a time that was read after the datagram was.
  claim before Intake.add_datagram(_) { has_advanced_since_read() }
  claim before Intake.advance(now) { is_uptime_since_read(now) }

  // Each interval that ends is handed over once, before the datagram is added.
  claim before hand_over(ended) { intervals_to_hand_over() == 1 and has_just_ended(ended) }
  claim before hand_over(server_start: given) { is_server_start(given.time) }
  claim before Intake.add_datagram(_) { intervals_to_hand_over() == 0 }
  claim never uses queue.put except [hand_over]
  claim never uses Intake except [Intake.open_until, Intake.advance, Intake.add_datagram, hand_over]

  var server_start = ServerStart { time: Clock.monotonic(), date: Clock.now() }
  var datagram = List<u8>()
  datagram.reserve(max_datagram_size + 1)  // Spare room makes receiving twice as fast.

  // Yielding gives readers their turn during a flood.
  while tasks.yield_now() {
    datagram.clear()
    read_datagram(socket, edit datagram, time_left: Intake.open_until() - server_start.uptime())
    if Intake.advance(server_start.uptime()) is some(ended) {
      hand_over(ended, socket, edit server_start, unpublished)
    }

    Intake.add_datagram(datagram)
  }
}

// Gives an interval that has ended its drops and its dates, and queues it for printing.
fn hand_over(
  take ended: Interval,
  socket: net.Socket,
  edit server_start: ServerStart,
  unpublished: concurrent fn(take queue.Request<Closed>) -> queue.Response<Closed>,
) {
  // It's put in the queue once, by the call that waits for room.
  claim before queue.put<Closed>(_, closed) { identical(closed.contents, old ended) }
  claim queue.put.calls.size == 1

  // It has the drops that the system has just counted, and no others are counted.
  claim before queue.put<Closed>(_, closed) { last Intake.count_drops returned closed.dropped }
  claim before Intake.count_drops(count) { last system_drops returned count }
  claim Intake.count_drops.calls.size == 1

  // After the wait for the queue, the open interval is brought up to date again.
  claim after queue.put returned _ { Intake.skip_to called }
  claim before Intake.skip_to(now) { is_uptime_since_put(now, (old server_start).time) }

  dropped = Intake.count_drops(system_drops(socket))
  (start, end) = Intake.span_of(ended.number)
  server_start.correct_date()
  closed = Closed {
    contents: ended,
    start: server_start.date + start,
    end: server_start.date + end,
    dropped,
  }

  _ = queue.put(unpublished, closed)  // This only gives up at a shutdown.

  // The wait may have outlasted the new interval. Closing that too would report it as quiet, and
  // mean another wait with nothing read.
  Intake.skip_to(server_start.uptime())
}

// Sorting and printing a large interval is slow, so another thread does it while lines keep coming.
// On a single core it takes turns with them. Returns none at a shutdown.
fn print(closed: Closed) -> Frozen<Text>? {
  claim if result is some(text) { text.value == report.render(closed) }

  cores.compute(() => Frozen.of(report.render(closed)))
}

fn publish(closed: Closed) {
  claim before Archive.add(text) { text.value == report.render(closed) }
  claim Archive.add.calls.size <= 1
  claim Archive.add called or print returned none

  Archive.add(print(closed) else return)
}

// If `deliver` falls behind, reading waits for it, since dropping an interval would lose lines that
// have been accepted.
fn collect(socket: net.Socket, deliver: concurrent fn(Closed)) {
  queue.Queue<Closed>.new(1).with_handle(unpublished => {
    _ = tasks.all(
      () => receive(socket, unpublished),
      () => {
        while queue.pop(unpublished) is :ok(closed) { deliver(closed) }
      },
    )
  })
}

// Runs until it's canceled.
pub fn run(socket: net.Socket) {
  // Each interval that's taken from the queue is published once, before the next is taken.
  claim before publish(closed) {
    last queue.pop<Closed> returned :ok(popped) and identical(closed, popped)
  }

  claim before queue.pop<Closed>(_) { publish.calls.size == queue.pop.calls.size }

  // Only the wait for a datagram has a time limit. On any other, it would lose a slow interval.
  claim never uses tasks except [
    read_datagram,
    tasks.yield_now,
    tasks.all,
    tasks.Notify.wake_all,
    cores.compute,
    queue.Queue.new,
    queue.Queue.with_handle,
    queue.put,
    queue.pop,
  ]

  collect(socket, publish)
}
