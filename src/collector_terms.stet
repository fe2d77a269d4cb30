// The terms that the collector's claims are written in. Each is about the calls that have been made
// so far by the function whose claim uses it. None of this runs.
part of collector

spec fn datagrams_to_add() -> Int { Udp.receive.calls.size - Intake.add_datagram.calls.size }

spec fn was_just_read(bytes: [u8]) -> Bool {
  last Udp.receive(_, into, _) returned _ and bytes == into
}

spec fn has_advanced_since_read() -> Bool {
  after Udp.receive returned _ { Intake.advance called }
}

// The server's start is the first time that the collector read.
spec fn is_server_start(time: MonotonicTime) -> Bool { Clock.monotonic.calls[0].result == time }

// Whether `now` is how long the server has run, by a time that was read after the latest datagram.
spec fn is_uptime_since_read(now: Duration) -> Bool {
  after Udp.receive returned _ { Clock.monotonic called }
    and last Clock.monotonic returned time
    and Clock.monotonic.calls[0].result is some(server_start)
    and now == time - server_start
}

// Whether `now` is how long the server has run, by a time that was read after the queue had room.
spec fn is_uptime_since_put(now: Duration, server_start: MonotonicTime) -> Bool {
  after queue.put returned _ { Clock.monotonic called }
    and last Clock.monotonic returned time
    and now == time - server_start
}

spec fn intervals_to_hand_over() -> Int {
  Intake.advance.calls.count(call => call.result is some(some(_))) - hand_over.calls.size
}

spec fn has_just_ended(contents: Interval) -> Bool {
  last Intake.advance returned some(ended) and identical(contents, ended)
}
