// These tests run the real main on a simulated network and clock, so a wait takes no time and a
// race can be repeated.
import tasks
import server/scenarios {
  checkpoint, move_clock, run_command, send_sigterm, udp_connect_to, wait, write_bytes,
}
import ./scenes/helpers {
  addresses, ask, expect_bad_command, fire, fire_large_gauges, latest_metrics, undated, with_server,
}

with scenarios

fn wait_until_after(since: scenarios.Checkpoint, time: Duration) {
  wait(time - Duration.from_ms(checkpoint().at - since.at))
}

test "a reader may ask for everything with its language's largest number" {
  with_server(() => {
    wait(25s)
    expect undated(ask("recent {each("9223372036854775807", "18446744073709551615")}"))
      == ["interval 0 accepted=0 rejected=0", "interval 1 accepted=0 rejected=0", "end"]
  })
}

test "an option that's out of range is refused" {
  scenarios.run(main, autostart: false, () => {
    option = each(
      "--interval 0s",
      "--interval 2h",
      "--keep 0",
      "--forget-after 0",
      "--forget-after 100001",
      "--forget-after 10s",
      "--forget-after 1.5",
      "--forget-after=",
    )
    expect run_command("{addresses} {option}").exit_code == 2
  })
}

test "a second server exits if either of its ports is taken" {
  with_server(() => {
    (udp, tcp) = each((8125, 8091), (8126, 8090))
    expect run_command("--udp 127.0.0.1:{udp} --tcp 127.0.0.1:{tcp}").exit_code == 1
  })
}

// Fills one interval, whose report is then several times what a connection can hold unread.
fn fire_long_names() {
  for batch in 0..5 {
    fire(List.filled_by(300, i => "{"n".repeat(190)}{batch}.{i}:1|c").join("\n"))
  }
}

test "a reader that stops reading holds up nobody, and is cut off after a minute" {
  with_server(() => {
    fire_long_names()
    wait(10s)
    stalled = write_bytes("stalled", each("recent\n", "recent 1 n\n"), 0s)

    fire("hits:1|c")
    wait(10s)
    expect undated(ask("recent")) == ["interval 1 accepted=1 rejected=0", "counter hits 1", "end"]

    wait(51s)
    rest = write_bytes("stalled", "", 1s)
    expect rest.is_closed()
    expect not concat([stalled.bytes(), rest.bytes()]).ends_with("end\n")
  })
}

fn stall(reader: Str) {
  expect write_bytes(reader, "recent\n", 0s).bytes().is_empty()
}

type Outcome = whole | cut_off

// A simulated reset discards what's unread, so only test/stalled_readers.py sees a part of a reply.
fn read_on(reader: Str) -> Outcome {
  reply = write_bytes(reader, "", 500ms)
  text = reply.bytes().utf8_lossy()
  gauges = text.lines().count(each => each.starts_with("gauge "))
  has_end = text.lines().has("end")
  expect has_end == (gauges == 50_000) and reply.is_closed() == not has_end
  if has_end { :whole } else { :cut_off }
}

test "a stalled reply is cut off by the report that passes 256 MiB, and no sooner" {
  set_time_limit(120s)
  with_server("--interval 1s", () => {
    since = checkpoint()
    fire_large_gauges()
    wait_until_after(since, 6200ms)
    cases: List<(Int, Outcome)> = [(20, :whole), (25, :whole), (26, :cut_off), (30, :cut_off)]
    for (reports, _) in cases { stall("reader-{reports}") }
    for (reports, outcome) in cases {
      wait_until_after(since, 6200ms + 1s * reports)
      expect read_on("reader-{reports}") == outcome
    }
  })
}

test "a reader may stall for most of a minute if few reports go by" {
  set_time_limit(120s)
  with_server("--interval 10s", () => {
    fire_large_gauges()
    wait(10s)
    stall("stalled")
    wait(50s)
    expect read_on("stalled") == :whole
  })
}

// Whether a reader that has been answered, and is then silent for this long, is answered again.
fn outlasts_silence(silence: Duration) -> Bool {
  expect ask("recent 0") == "end\n"
  wait(silence)
  reply = write_bytes("reader", "recent 0\n", 1s)
  expect reply.bytes() == if reply.is_closed() { "" } else { "end\n" }
  not reply.is_closed()
}

test "a reader may be silent for a minute and an interval, and no longer" {
  (options, limit) = each(("--interval 1m", 120s), ("", 70s))
  with_server(options, () => {
    expect outlasts_silence(limit - 1s)
    expect not outlasts_silence(limit + 1s)
  })
}

type Seconds = Int where 1 <= it <= 3600

test "a reader that polls once an interval keeps its place, whatever the interval" (
  seconds: Seconds,
) {
  with_server("--interval {seconds}s", () => {
    for lateness in [0s, 200ms, 59s] { expect outlasts_silence(1s * seconds + lateness) }
    expect not outlasts_silence(1s * seconds + 61s)
  })
}

test "commands that arrive together are answered in order" {
  with_server(() => {
    fire("hits:1|c")
    wait(10s)
    expect ask("recent\r\nrejected\nrecent 0") == ask("recent") + ask("rejected") + "end\n"
  })
}

test "any run of white space separates a command's words" {
  with_server(() => {
    fire("hits:1|c\nother:1|c")
    wait(10s)
    expect undated(ask("\trecent\t1  hits "))
      == ["interval 0 accepted=2 rejected=0", "counter hits 1", "end"]
  })
}

test "a bad command closes the connection" {
  expect_bad_command(each("", "hits:1|c", "recent -1", "recent 1 2 3", "x".repeat(300)))
}

test "so does a bad prefix, a further word, or a prefix without a count" {
  expect_bad_command(
    "recent 1 {each("é", "HTTP/é", "a\u{7f}", "\u{0}", "n".repeat(603), "hits db")}"
  )
  expect_bad_command(concat(["recent 1 ", [0xff]]))
  expect_bad_command(each("recent hits", "recent -1 hits", "recent hits 1", "rejected hits"))
}

test "a command may have 256 bytes, or 859 with a prefix" {
  (command, limit) =
    each(("recent", 256), ("recent 1", 256), ("rejected", 256), ("recent 1 a", 859))
  with_server(() => { expect ask(command.pad_end(limit)).ends_with("end\n") })
  expect_bad_command(command.pad_end(limit + 1))
}

test "a first command is answered even if its prefix makes it look like HTTP" {
  with_server(() => {
    fire("HTTP/1.1.hits:1|c")
    wait(10s)
    expect undated(ask("recent 1 {each("HTTP/", "HTTP/1.1", "HTTP/1.1\r")}"))
      == ["interval 0 accepted=1 rejected=0", "counter HTTP/1.1.hits 1", "end"]
  })
}

test "a first command is answered even if its white space makes it look like HTTP" {
  with_server(() => {
    expect ask(each("\trecent 1 HTTP/1.1", "recent\t1  HTTP/1.1", " recent\t1 HTTP/")) == "end\n"
  })
}

test "only a first line that doesn't begin with `recent` is taken for an HTTP request" {
  with_server(() => {
    (sent, expected) = each(
      ("rejected a HTTP/1.1\n", ""),
      ("recent x HTTP/1.1\n", "error bad command\n"),
      ("recent 0\nOPTIONS * HTTP/1.1\n", "end\nerror bad command\n"),
    )
    reply = write_bytes("browser", sent, 1s)
    expect reply.bytes() == expected and reply.is_closed()
  })
}

test "an HTTP request gets no reply, even with a command in its body" {
  with_server(() => {
    request = "POST / HTTP/1.1\r\nHost: a\r\n\r\nrejected\n"
    (sent, expected) = each((request, ""), ("recent\n" + request, "end\nerror bad command\n"))
    reply = write_bytes("browser", sent, 1s)
    expect reply.bytes() == expected and reply.is_closed()
  })
}

const tls_hello: [u8; 10] = [0x16, 0x03, 0x01, 0x00, 0x05, 0x01, 0x00, 0x0a, 0x01, 0x03]

test "nor does a long one, or a TLS hello with an LF in it" {
  with_server(() => {
    long_request = "GET /{"a".repeat(900)} HTTP/1.1\r\n"
    long_method = "{"A".repeat(each(859, 860, 4095, 100_000))} /"
    sent = each(long_request.bytes, long_method.bytes, tls_hello[..])
    reply = write_bytes("browser", sent, 1s)
    expect reply.bytes().is_empty() and reply.is_closed()
  })
}

test "nor does a request that begins some other way" {
  with_server(() => {
    reply = write_bytes("browser", "{each("OPTIONS *", "get /")} HTTP/1.1\r\n", 1s)
    expect reply.bytes().is_empty() and reply.is_closed()
  })
}

type Capital = u8 where 'A' <= it <= 'Z'
type Method = List<Capital> where not it.is_empty()
type Padding = Int where 0 <= it <= 2000

test "no connection that begins as HTTP or TLS is answered, however it goes on or is split" (
  method: Method?,
  padding: Padding,
  rest: [u8],
  split: u8,
) {
  start = if method is some(letters) { concat([letters, " /"]) } else { copy tls_hello[..2] }
  sent = concat([start, "a".repeat(padding), rest, each("", "\nrejected\n")])
  at = Int(split) % start.size
  with_server(() => {
    early = write_bytes("browser", sent[..at], 1s)
    expect early.bytes().is_empty() and not early.is_closed()
    reply = write_bytes("browser", sent[at..], 1s)
    expect reply.bytes().is_empty() and reply.is_closed()
  })
}

test "other capitals and other long lines are still bad commands" {
  expect_bad_command(each("RECENT 1", "a".repeat(900), " /", "Get /", "GET  /"))
  expect_bad_command("A".repeat(each(900, 100_000)) + each("", " x"))
}

test "a method may pause for 100 ms once it's too long for a command, and for longer before" {
  with_server(() => {
    (size, pause) = each((900, 100ms), (800, 1s))
    early = write_bytes("browser", "A".repeat(size), pause)
    expect early.bytes().is_empty() and not early.is_closed()
    reply = write_bytes("browser", " /", 1s)
    expect reply.bytes().is_empty() and reply.is_closed()
  })
}

test "a method that's too long for a command is a bad one after a pause of 400 ms" {
  with_server(() => {
    reply = write_bytes("browser", "A".repeat(900), 400ms)
    expect reply.bytes() == "error bad command\n" and reply.is_closed()
  })
}

test "a command that never ends is cut off" {
  with_server(() => {
    reply = write_bytes("reader", each("recent" + " ".repeat(900), "A".repeat(900)), 1s)
    expect reply.bytes() == "error bad command\n"
    expect reply.is_closed()
  })
}

test "a shutdown doesn't wait for an idle reader" {
  with_server(() => {
    expect ask("rejected").ends_with("end\n")
    expect not write_bytes("new reader", "", 1s).is_closed()
    since = checkpoint()
    send_sigterm()
    expect since.exit_codes() == [0]
    expect checkpoint().at - since.at < 1000
  })
}
