// These tests run the real main on a simulated network and clock, so a wait takes no time and a
// race can be repeated.
import tasks
import time
import server/scenarios {
  checkpoint, move_clock, run_command, send_sigterm, udp_connect_to, wait, write_bytes,
}
import ./scenes/helpers {
  addresses, ask, expect_bad_command, fire, fire_large_gauges, latest_metrics, undated, with_server,
}

with scenarios

fn wait_until_after(since: scenarios.Checkpoint, time: Duration) {
  wait(time - Duration.from_ms(checkpoint().at - since.at))
}

// Reads a field such as `start=` from the latest interval's heading.
fn latest_date(field: Str) -> Moment {
  reply = ask("recent")
  date = reply.words().filter_map(word => word.strip_prefix(field)).first() else panic("no date")
  time.parse(date) else panic("a bad date")
}

test "a reader gets each interval once it has ended" {
  with_server(() => {
    fire("views:1|c\nhits:2|c\nbad\nhits:3|c|@0.1")
    expect ask("recent") == "end\n"
    wait(10s)
    fire("hits:1|c")
    wait(20s)
    expect undated(ask("recent 9")) == [
      "interval 0 accepted=3 rejected=1",
      "counter hits 32",
      "counter views 1",
      "interval 1 accepted=1 rejected=0",
      "counter hits 1",
      "interval 2 accepted=0 rejected=0",
      "end",
    ]
    expect undated(ask("recent")) == ["interval 2 accepted=0 rejected=0", "end"]
    expect ask("recent 0") == "end\n"
  })
}

test "a set counts its distinct members in each interval" {
  with_server(() => {
    fire("users:ann|s\nusers:bo|s")
    fire("users:ann|s")
    wait(10s)
    expect undated(ask("recent")) == ["interval 0 accepted=3 rejected=0", "set users 2", "end"]
    fire("users:ann|s")
    wait(10s)
    expect undated(ask("recent")) == ["interval 1 accepted=1 rejected=0", "set users 1", "end"]
  })
}

test "a counter's total is the sum of its series" {
  with_server(() => {
    fire("hits:3|c|@0.1|#route:/a,env:prod\nhits:1|c|#env:prod,,route:/a,env:prod|@0.5")
    fire("hits:4|c|#route:/b\nhits:1|c\nhits:1|c|#\nhits.x:5|c")
    wait(10s)
    expect ask("rejected").starts_with("lines accepted=6 rejected=0\n")
    expect latest_metrics() == [
      "counter hits 2",
      "counter hits|#env:prod,route:/a 32",
      "counter hits|#route:/b 4",
      "counter hits|* 38",
      "counter hits.x 5",
    ]
  })
}

test "a timer's total ranks the samples of all its series together" {
  with_server(() => {
    fire("db:10|ms|#pod:a\ndb:20|h|#pod:a\ndb:30|d|#pod:a\ndb:100|ms|@0.5|#pod:b")
    wait(10s)
    expect latest_metrics() == [
      "timer db|#pod:a count=3 samples=3 min=10 p50=20 p90=30 p95=30 p99=30 max=30 mean=20",
      "timer db|#pod:b count=2 samples=1 min=100 p50=100 p90=100 p95=100 p99=100 max=100 mean=100",
      "timer db|* count=5 samples=4 min=10 p50=30 p90=100 p95=100 p99=100 max=100 mean=52",
    ]
  })
}

test "a set's total counts each member once" {
  with_server(() => {
    fire("users:ann|s|#pod:a\nusers:bob|s|#pod:a\nusers:ann|s|#pod:a,canary")
    fire("users:ann|s|#pod:ab\nusers:cy|s\nusers:1|c")
    wait(10s)
    expect latest_metrics() == [
      "counter users 1",
      "set users 1",
      "set users|#canary,pod:a 1",
      "set users|#pod:a 2",
      "set users|#pod:ab 1",
      "set users|* 3",
    ]
  })
}

// Gives a counter all the tagged series that it may have.
fn fire_users(name: Str) {
  for batch in 0..5 {
    fire(List.filled_by(2000, i => "{name}:1|c|#user:{batch * 2000 + i + 1}").join("\n"))
  }
}

test "a runaway tag costs only its own name's new series, and only in that interval" {
  with_server(() => {
    fire_users("hits")
    fire("hits:1|c|#user:10001\nhits:1|c|#user:1\nhits:1|c\nother:1|c|#user:10001")
    wait(10s)
    metrics = latest_metrics()
    expect metrics.has("counter hits|#user:1 2") and not metrics.has("counter hits|#user:10001 1")
    expect metrics.has("counter hits|* 10002") and metrics.has("counter other|* 1")

    fire("hits:1|c|#user:10001")
    wait(10s)
    expect latest_metrics() == ["counter hits|#user:10001 1", "counter hits|* 1"]
    tally = ask("rejected")
    expect tally.starts_with("lines accepted=10004 rejected=1\n")
    expect tally.lines().has("rejected too_many_series 1")
  })
}

test "series fill their type's places, and totals take none" {
  with_server(() => {
    for name in ["a", "b", "c", "d", "e"] { fire_users(name) }
    fire("sixth:1|c\nsixth:1|g|#a")
    wait(10s)
    metrics = latest_metrics()
    expect metrics.count(text => text.starts_with("counter ")) == 50_005
    expect metrics[50_005..] == ["gauge sixth|#a 1"]
    tally = ask("rejected")
    expect tally.starts_with("lines accepted=50001 rejected=1\n")
    expect tally.lines().has("rejected too_many_names 1")
  })
}

test "a counter's total is exact beyond the limit on a series" {
  with_server(() => {
    sign = each("", "-")
    fire("big:{sign}1e20|c|#a\nbig:{sign}1e20|c|#b\nbig:{sign}1|c|#a")
    wait(10s)
    expect latest_metrics().last() == "counter big|* {sign}200000000000000000000"
    tally = ask("rejected")
    expect tally.starts_with("lines accepted=2 rejected=1\n")
    expect tally.lines().has("rejected overflow 1")
  })
}

test "so is a timer's total count" {
  with_server(() => {
    fire("db:1|ms|@1e-18|#a\ndb:1|ms|@1e-18\n".repeat(100) + "db:1|ms|@0.3|#b")
    wait(10s)
    expect latest_metrics().last() is some(total)
      and total.starts_with("timer db|* count=200000000000000000003.333333 samples=201 ")
  })
}

test "a name's series stay together, in byte order of their printed tags" {
  with_server(() => {
    fire("a~:1|g\na!:2|g|#x\na:3|g|#x,y\na:4|g|#x!\na:5|g|#x\na:6|g|#x-\na:7|g")
    wait(10s)
    expect latest_metrics() == [
      "gauge a 7",
      "gauge a|#x 5",
      "gauge a|#x! 4",
      "gauge a|#x,y 3",
      "gauge a|#x- 6",
      "gauge a!|#x 2",
      "gauge a~ 1",
    ]
  })
}

const first_heading = "interval 0 accepted=11 rejected=1"
const second_heading = "interval 1 accepted=1 rejected=0"

// Runs the scenario during interval 2, after two intervals whose names are much alike.
fn with_similar_names(scenario: fn()) {
  with_server(() => {
    fire("hits:1|c\nhits:2|c|#route:/a,env:prod\nhits:4|c|#env:test\nhits.x:8|c\nHits:16|c")
    fire("cache.hits:32|c\nhits:7|g\nhits:ann|s|#env:prod\ndb:10|ms|#pod:a\ndb:30|ms|#pod:b")
    fire("5xx:1|c\noops")
    wait(10s)
    fire("db:50|ms")
    wait(10s)
    scenario()
  })
}

test "a prefix picks the names that start with it, in every type" {
  with_similar_names(() => {
    expect undated(ask("recent 2 hits")) == [
      first_heading,
      "counter hits 1",
      "counter hits|#env:prod,route:/a 2",
      "counter hits|#env:test 4",
      "counter hits|* 7",
      "counter hits.x 8",
      "gauge hits 7",
      "set hits|#env:prod 1",
      "set hits|* 1",
      second_heading,
      "gauge hits 7",
      "end",
    ]
  })
}

test "a prefix may pick only totals, which are still over every series" {
  with_similar_names(() => {
    expect undated(ask("recent 2 hits|*"))
      == [first_heading, "counter hits|* 7", "set hits|* 1", second_heading, "end"]
    expect undated(ask("recent 9 db|*")) == [
      first_heading,
      "timer db|* count=2 samples=2 min=10 p50=10 p90=30 p95=30 p99=30 max=30 mean=20",
      second_heading,
      "end",
    ]
  })
}

test "a prefix may end inside the tags" {
  with_similar_names(() => {
    expect undated(ask("recent 2 hits|#env:p")) == [
      first_heading,
      "counter hits|#env:prod,route:/a 2",
      "set hits|#env:prod 1",
      second_heading,
      "end",
    ]
  })
}

test "a prefix matches only the start of a printed name, and no character is special" {
  with_similar_names(() => {
    expect undated(ask("recent 2 5")) == [first_heading, "counter 5xx 1", second_heading, "end"]
    expect undated(ask("recent 2 {each("*", "counter", "hits|#route:/a")}"))
      == [first_heading, second_heading, "end"]
    expect ask("recent 0 hits") == "end\n"
  })
}

test "readers who ask at once each get their own names" {
  with_similar_names(() => {
    commands = ["recent 2 hits", "recent 2 db", "recent 2", "recent 2 hits|*"]
    alone = commands.map(command => ask(command))
    simulate(only: [], () => {
      expect tasks.map_index(4, i => ask(commands[i], "reader-{i}")) == alone
    })
  })
}

test "a prefix applies to its own command alone" {
  with_similar_names(() => {
    expect undated(ask("recent 1 hits")) == [second_heading, "gauge hits 7", "end"]
    expect undated(ask("recent")) == [
      second_heading,
      "gauge hits 7",
      "timer db count=1 samples=1 min=50 p50=50 p90=50 p95=50 p99=50 max=50 mean=50",
      "end",
    ]
    expect ask("recent 1 hits\r\nrecent\nrecent 1 db")
      == ask("recent 1 hits") + ask("recent") + ask("recent 1 db")
  })
}

test "the longest printed name can be asked for, even after the longest count" {
  with_similar_names(() => {
    (name, tags) = ("n".repeat(200), "t".repeat(400))
    fire("{name}:1|c|#{tags}")
    wait(10s)
    expect undated(ask("recent {1.zero_pad(each(1, 249))} {name}|#{tags}{each("", "\r")}"))
      == ["interval 2 accepted=1 rejected=0", "counter {name}|#{tags} 1", "end"]
  })
}

test "the options set the length of an interval, and how many are kept" {
  with_server("--interval 2s --keep 2", () => {
    wait(9s)
    expect undated(ask("recent 9"))
      == ["interval 2 accepted=0 rejected=0", "interval 3 accepted=0 rejected=0", "end"]
  })
}

test "sixty intervals are kept by default" {
  with_server(() => {
    wait(615s)
    headings = undated(ask("recent 999")).filter(text => text != "end")
    expect headings == List.filled_by(60, i => "interval {i + 1} accepted=0 rejected=0")
  })
}

test "a reader may ask for everything with its language's largest number" {
  with_server(() => {
    wait(25s)
    expect undated(ask("recent {each("9223372036854775807", "18446744073709551615")}"))
      == ["interval 0 accepted=0 rejected=0", "interval 1 accepted=0 rejected=0", "end"]
  })
}

test "an option that's out of range is refused" {
  scenarios.run(main, autostart: false, () => {
    option = each(
      "--interval 0s",
      "--interval 2h",
      "--keep 0",
      "--forget-after 0",
      "--forget-after 100001",
      "--forget-after 10s",
      "--forget-after 1.5",
      "--forget-after=",
    )
    expect run_command("{addresses} {option}").exit_code == 2
  })
}

test "a second server exits if either of its ports is taken" {
  with_server(() => {
    (udp, tcp) = each((8125, 8091), (8126, 8090))
    expect run_command("--udp 127.0.0.1:{udp} --tcp 127.0.0.1:{tcp}").exit_code == 1
  })
}

test "setting the date changes the labels, and not the intervals" {
  with_server(() => {
    wait(11s)
    first_end = latest_date("end=")
    expect first_end - latest_date("start=") == 10s

    fire("hits:1|c")
    (jump, shift) = each((-1h, -1h), (1h, 1h), (2ms, 0s))
    move_clock(jump)
    wait(10s)
    expect undated(ask("recent")) == ["interval 1 accepted=1 rejected=0", "counter hits 1", "end"]
    expect latest_date("start=") == first_end + shift
  })
}

fn total_hits(reply: Str) -> Int {
  totals = reply.lines().filter_map(text => text.strip_prefix("counter hits "))
  totals.sum(total => total.to_int() else panic("a bad total"))
}

// Each application's value is a different power of ten, so a lost line can't hide a doubled one.
fn fire_six_times(application: Int) {
  for _ in 0..6 {
    fire("hits:{10.pow(application)}|c", "app-{application}")
    wait(1ms)
  }
}

test "lines that race with a boundary and a reader each count once" {
  with_server(() => {
    wait(11s)
    ends = latest_date("end=") + 10s
    wait(Duration.from_ms(ends.ms() - checkpoint().at) - 4ms)
    simulate(only: [], () => {
      _ = tasks.all(
        () => tasks.map_index(3, fire_six_times),
        () => tasks.map_index(2, i => { expect ask("recent 9", "reader-{i}").ends_with("end\n") }),
      )
    })

    wait(20s)
    expect total_hits(ask("recent 9")) == 666
  })
}

// Fills one interval, whose report is then several times what a connection can hold unread.
fn fire_long_names() {
  for batch in 0..5 {
    fire(List.filled_by(300, i => "{"n".repeat(190)}{batch}.{i}:1|c").join("\n"))
  }
}

test "a reader that stops reading holds up nobody, and is cut off after a minute" {
  with_server(() => {
    fire_long_names()
    wait(10s)
    stalled = write_bytes("stalled", each("recent\n", "recent 1 n\n"), 0s)

    fire("hits:1|c")
    wait(10s)
    expect undated(ask("recent")) == ["interval 1 accepted=1 rejected=0", "counter hits 1", "end"]

    wait(51s)
    rest = write_bytes("stalled", "", 1s)
    expect rest.is_closed()
    expect not concat([stalled.bytes(), rest.bytes()]).ends_with("end\n")
  })
}

fn stall(reader: Str) {
  expect write_bytes(reader, "recent\n", 0s).bytes().is_empty()
}

type Outcome = whole | cut_off

// A simulated reset discards what's unread, so only test/stalled_readers.py sees a part of a reply.
fn read_on(reader: Str) -> Outcome {
  reply = write_bytes(reader, "", 500ms)
  text = reply.bytes().utf8_lossy()
  gauges = text.lines().count(each => each.starts_with("gauge "))
  has_end = text.lines().has("end")
  expect has_end == (gauges == 50_000) and reply.is_closed() == not has_end
  if has_end { :whole } else { :cut_off }
}

test "a stalled reply is cut off by the report that passes 256 MiB, and no sooner" {
  set_time_limit(120s)
  with_server("--interval 1s", () => {
    since = checkpoint()
    fire_large_gauges()
    wait_until_after(since, 6200ms)
    cases: List<(Int, Outcome)> = [(20, :whole), (25, :whole), (26, :cut_off), (30, :cut_off)]
    for (reports, _) in cases { stall("reader-{reports}") }
    for (reports, outcome) in cases {
      wait_until_after(since, 6200ms + 1s * reports)
      expect read_on("reader-{reports}") == outcome
    }
  })
}

test "a reader may stall for most of a minute if few reports go by" {
  set_time_limit(120s)
  with_server("--interval 10s", () => {
    fire_large_gauges()
    wait(10s)
    stall("stalled")
    wait(50s)
    expect read_on("stalled") == :whole
  })
}

// Whether a reader that has been answered, and is then silent for this long, is answered again.
fn outlasts_silence(silence: Duration) -> Bool {
  expect ask("recent 0") == "end\n"
  wait(silence)
  reply = write_bytes("reader", "recent 0\n", 1s)
  expect reply.bytes() == if reply.is_closed() { "" } else { "end\n" }
  not reply.is_closed()
}

test "a reader may be silent for a minute and an interval, and no longer" {
  (options, limit) = each(("--interval 1m", 120s), ("", 70s))
  with_server(options, () => {
    expect outlasts_silence(limit - 1s)
    expect not outlasts_silence(limit + 1s)
  })
}

type Seconds = Int where 1 <= it <= 3600

test "a reader that polls once an interval keeps its place, whatever the interval" (
  seconds: Seconds,
) {
  with_server("--interval {seconds}s", () => {
    for lateness in [0s, 200ms, 59s] { expect outlasts_silence(1s * seconds + lateness) }
    expect not outlasts_silence(1s * seconds + 61s)
  })
}

test "commands that arrive together are answered in order" {
  with_server(() => {
    fire("hits:1|c")
    wait(10s)
    expect ask("recent\r\nrejected\nrecent 0") == ask("recent") + ask("rejected") + "end\n"
  })
}

test "any run of white space separates a command's words" {
  with_server(() => {
    fire("hits:1|c\nother:1|c")
    wait(10s)
    expect undated(ask("\trecent\t1  hits "))
      == ["interval 0 accepted=2 rejected=0", "counter hits 1", "end"]
  })
}

test "a bad command closes the connection" {
  expect_bad_command(each("", "hits:1|c", "recent -1", "recent 1 2 3", "x".repeat(300)))
}

test "so does a bad prefix, a further word, or a prefix without a count" {
  expect_bad_command(
    "recent 1 {each("é", "HTTP/é", "a\u{7f}", "\u{0}", "n".repeat(603), "hits db")}"
  )
  expect_bad_command(concat(["recent 1 ", [0xff]]))
  expect_bad_command(each("recent hits", "recent -1 hits", "recent hits 1", "rejected hits"))
}

test "a command may have 256 bytes, or 859 with a prefix" {
  (command, limit) =
    each(("recent", 256), ("recent 1", 256), ("rejected", 256), ("recent 1 a", 859))
  with_server(() => { expect ask(command.pad_end(limit)).ends_with("end\n") })
  expect_bad_command(command.pad_end(limit + 1))
}

test "a first command is answered even if its prefix makes it look like HTTP" {
  with_server(() => {
    fire("HTTP/1.1.hits:1|c")
    wait(10s)
    expect undated(ask("recent 1 {each("HTTP/", "HTTP/1.1", "HTTP/1.1\r")}"))
      == ["interval 0 accepted=1 rejected=0", "counter HTTP/1.1.hits 1", "end"]
  })
}

test "a first command is answered even if its white space makes it look like HTTP" {
  with_server(() => {
    expect ask(each("\trecent 1 HTTP/1.1", "recent\t1  HTTP/1.1", " recent\t1 HTTP/")) == "end\n"
  })
}

test "only a first line that doesn't begin with `recent` is taken for an HTTP request" {
  with_server(() => {
    (sent, expected) = each(
      ("rejected a HTTP/1.1\n", ""),
      ("recent x HTTP/1.1\n", "error bad command\n"),
      ("recent 0\nOPTIONS * HTTP/1.1\n", "end\nerror bad command\n"),
    )
    reply = write_bytes("browser", sent, 1s)
    expect reply.bytes() == expected and reply.is_closed()
  })
}

test "an HTTP request gets no reply, even with a command in its body" {
  with_server(() => {
    request = "POST / HTTP/1.1\r\nHost: a\r\n\r\nrejected\n"
    (sent, expected) = each((request, ""), ("recent\n" + request, "end\nerror bad command\n"))
    reply = write_bytes("browser", sent, 1s)
    expect reply.bytes() == expected and reply.is_closed()
  })
}

const tls_hello: [u8; 10] = [0x16, 0x03, 0x01, 0x00, 0x05, 0x01, 0x00, 0x0a, 0x01, 0x03]

test "nor does a long one, or a TLS hello with an LF in it" {
  with_server(() => {
    long_request = "GET /{"a".repeat(900)} HTTP/1.1\r\n"
    long_method = "{"A".repeat(each(859, 860, 4095, 100_000))} /"
    sent = each(long_request.bytes, long_method.bytes, tls_hello[..])
    reply = write_bytes("browser", sent, 1s)
    expect reply.bytes().is_empty() and reply.is_closed()
  })
}

test "nor does a request that begins some other way" {
  with_server(() => {
    reply = write_bytes("browser", "{each("OPTIONS *", "get /")} HTTP/1.1\r\n", 1s)
    expect reply.bytes().is_empty() and reply.is_closed()
  })
}

type Capital = u8 where 'A' <= it <= 'Z'
type Method = List<Capital> where not it.is_empty()
type Padding = Int where 0 <= it <= 2000

test "no connection that begins as HTTP or TLS is answered, however it goes on or is split" (
  method: Method?,
  padding: Padding,
  rest: [u8],
  split: u8,
) {
  start = if method is some(letters) { concat([letters, " /"]) } else { copy tls_hello[..2] }
  sent = concat([start, "a".repeat(padding), rest, each("", "\nrejected\n")])
  at = Int(split) % start.size
  with_server(() => {
    early = write_bytes("browser", sent[..at], 1s)
    expect early.bytes().is_empty() and not early.is_closed()
    reply = write_bytes("browser", sent[at..], 1s)
    expect reply.bytes().is_empty() and reply.is_closed()
  })
}

test "other capitals and other long lines are still bad commands" {
  expect_bad_command(each("RECENT 1", "a".repeat(900), " /", "Get /", "GET  /"))
  expect_bad_command("A".repeat(each(900, 100_000)) + each("", " x"))
}

test "a method may pause for 100 ms once it's too long for a command, and for longer before" {
  with_server(() => {
    (size, pause) = each((900, 100ms), (800, 1s))
    early = write_bytes("browser", "A".repeat(size), pause)
    expect early.bytes().is_empty() and not early.is_closed()
    reply = write_bytes("browser", " /", 1s)
    expect reply.bytes().is_empty() and reply.is_closed()
  })
}

test "a method that's too long for a command is a bad one after a pause of 400 ms" {
  with_server(() => {
    reply = write_bytes("browser", "A".repeat(900), 400ms)
    expect reply.bytes() == "error bad command\n" and reply.is_closed()
  })
}

test "a command that never ends is cut off" {
  with_server(() => {
    reply = write_bytes("reader", each("recent" + " ".repeat(900), "A".repeat(900)), 1s)
    expect reply.bytes() == "error bad command\n"
    expect reply.is_closed()
  })
}

test "a shutdown doesn't wait for an idle reader" {
  with_server(() => {
    expect ask("rejected").ends_with("end\n")
    expect not write_bytes("new reader", "", 1s).is_closed()
    since = checkpoint()
    send_sigterm()
    expect since.exit_codes() == [0]
    expect checkpoint().at - since.at < 1000
  })
}
