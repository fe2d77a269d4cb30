// A scene's work takes no time, so its printing never falls behind. These tests slow it down.
import fake_net
import sim
import sockets { Datagrams }
import ./aggregator { Aggregator }
import ./amount { one }
import ./history { History }

type Deliveries { intervals: List<Closed> = [] }

fn Deliveries.note(edit self, take closed: Closed) { @intervals.push(closed) }

fn Deliveries.all(self) -> List<Closed> { @intervals }

shared port Delivered = Deliveries { note, all }

with fake_net, Intake = Aggregator.new(1s), Archive = History.new(60), Delivered = Deliveries {}

// Runs the collector until `work` returns. Each report takes the next of the printing times, which
// repeat for ever.
fn with_slow_printer<R: Owned>(printing_times: [Duration], work: concurrent fn() -> R) -> R {
  socket = net.listen_udp("127.0.0.1", 8125)
  tasks.cancel_when(work, () => collect(socket, closed => {
    _ = tasks.sleep(printing_times[Delivered.all().size % printing_times.size])
    Delivered.note(closed)
  }))
}

fn fire(datagram: Str) {
  :ok(application) = Udp.connect("127.0.0.1", 8125) else panic("it couldn't connect")
  expect Udp.write(application, datagram) is :sent
}

// Each line's value is a different power of two, so a lost line can't hide a doubled one.
fn fire_every_half_second(count: Int) {
  for power in 0..count {
    fire("hits:{2.pow(power)}|c\nbad")
    _ = tasks.sleep(500ms)
  }
}

type Tenths = Int where 0 <= it <= 50
type Delays = List<Tenths> where 1 <= it.size <= 12

fn durations(delays: Delays) -> List<Duration> { delays.map(tenths => 100ms * tenths) }

test "no interval is lost, repeated or overtaken when printing falls behind" {
  printing_time = each(0s, 1500ms, 5s, 20s)
  simulate(only: [], () => with_slow_printer([printing_time], () => {
    fire_every_half_second(20)
    _ = tasks.sleep(2m)
  }))

  intervals = Delivered.all().map(closed => closed.contents)
  expect intervals.sum(each => each.counters.get("hits", "") else 0) == i128(2.pow(20) - 1) * one
  expect intervals.sum(each => each.accepted) == 20 and intervals.sum(each => each.rejected) == 20
  expect every at in 1..intervals.size { intervals[at - 1].number < intervals[at].number }
}

test "lines are still read while printing stays slower than an interval" {
  with_slow_printer([2500ms], () => {
    fire_every_half_second(40)
    _ = tasks.sleep(1m)
  })

  expect Delivered.all().sum(closed => closed.contents.accepted) == 40
}

// Lines are sent between the tenths of a second, so none ties with the end of an interval.
test "no report leaves out a line that was waiting to be read" (gaps: Delays, printing: Delays) {
  sim.set_max_delay(0ms)
  sent_at = with_slow_printer(durations(printing), () => {
    var moments = List<Moment>()
    _ = tasks.sleep(50ms)
    for gap in durations(gaps) {
      _ = tasks.sleep(gap)
      fire("hits:1|c")
      moments.push(Clock.now())
    }

    _ = tasks.sleep(30s)
    moments
  })

  // By the end of each report, every line that had been sent is counted, and no later one.
  var counted = 0
  for closed in Delivered.all() {
    counted += closed.contents.accepted
    expect counted == sent_at.count(moment => moment < closed.end)
  }

  expect counted == gaps.size
}

type Few = Int where 1 <= it <= 8

test "a gauge is in just its quiet reports, however many intervals are skipped" (
  printing: Delays,
  forget_after: Few,
) with Intake = Aggregator.new(1s, forget_after) {
  with_slow_printer(durations(printing), () => {
    fire("depth:7|g")
    _ = tasks.sleep(1m)
  })

  levels = Delivered.all().map(closed => closed.contents.gauges.get("depth", "")?.level)
  expect levels.size > forget_after + 1
  expect every at, level in levels {
    if at <= forget_after { level == 7 * one } else { level is none }
  }
}

// A system that drops this many datagrams at each of these times. Its count wraps, as Linux's does.
type Lossy { bursts: List<(Moment, Int)> }

fn Lossy.dropped_by(self, moment: Moment) -> Int {
  @bursts.sum(((at, size)) => if at < moment { size } else { 0 })
}

Lossy is Datagrams {
  fn get_option(self, _socket: net.Socket, what: sockets.SocketOption) -> Datagrams.get_option {
    expect what == :dropped
    :ok(:number(@dropped_by(Clock.now()) % (1 << 32)))
  }

  forward open,
    set_option,
    bind,
    connect,
    listen,
    accept,
    local_address,
    accept_sender,
    set_permissions,
    join_multicast,
    leave_multicast,
    send,
    send_path,
    receive,
    reply_from,
    receive_local
}

fn dropped_in(closed: Closed) -> Int {
  [heading] = report.render(closed).lines() else panic("it has no metric")
  count = heading.cut_text(" accepted=0 rejected=0 dropped=").1 else return 0
  expect count != "0"
  count.to_int() else panic("a bad count")
}

table Burst | size: Int {
  single    | 1
  large     | 97_480
  huge      | 1_400_000_000
}

type Bursts = List<(Tenths, Burst)> where it.size <= 12

// Four huge bursts make the count wrap. They're far enough apart for no heading to have that many.
test "each dropped datagram is in one heading, however printing falls behind" (
  bursts: Bursts,
  printing: Delays,
) {
  sim.set_max_delay(0ms)
  var lossy = Lossy { bursts: [] }, at = Clock.now() - 50ms
  for (gap, burst) in bursts {
    at += 100ms * gap
    lossy.bursts.push((at, burst.size))
    at += 3s
  }

  with Datagrams = copy lossy {
    with_slow_printer(durations(printing), () => { _ = tasks.sleep(2m) })
  }

  // By the end of each report, every drop so far is counted, and no later one.
  var counted = 0
  for closed in Delivered.all() {
    counted += dropped_in(closed)
    expect counted == lossy.dropped_by(closed.end)
  }

  expect counted == lossy.dropped_by(Clock.now())
  expect Intake.current_tally() == aggregator.Tally { dropped: counted }
}
