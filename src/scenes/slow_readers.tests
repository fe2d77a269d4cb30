// What becomes of a reader that stops reading, or is silent.
import server/scenarios { checkpoint, wait, write_bytes }
import ./helpers { ask, fire, fire_large_gauges, undated, with_server }

with scenarios

fn wait_until_after(since: scenarios.Checkpoint, time: Duration) {
  wait(time - Duration.from_ms(checkpoint().at - since.at))
}

// Fills one interval, whose report is then several times what a connection can hold unread.
fn fire_long_names() {
  for batch in 0..5 {
    fire(List.filled_by(300, i => "{"n".repeat(190)}{batch}.{i}:1|c").join("\n"))
  }
}

fn stall(reader: Str) {
  expect write_bytes(reader, "recent\n", 0s).bytes().is_empty()
}

type Outcome = whole | cut_off

// A simulated reset discards what's unread, so only test/stalled_readers.py sees a part of a reply.
fn read_on(reader: Str) -> Outcome {
  reply = write_bytes(reader, "", 500ms)
  text = reply.bytes().utf8_lossy()
  gauges = text.lines().count(each => each.starts_with("gauge "))
  has_end = text.lines().has("end")
  expect has_end == (gauges == 50_000) and reply.is_closed() == not has_end
  if has_end { :whole } else { :cut_off }
}

// Whether a reader that has been answered, and is then silent for this long, is answered again.
fn outlasts_silence(silence: Duration) -> Bool {
  expect ask("recent 0") == "end\n"
  wait(silence)
  reply = write_bytes("reader", "recent 0\n", 1s)
  expect reply.bytes() == if reply.is_closed() { "" } else { "end\n" }
  not reply.is_closed()
}

type Seconds = Int where 1 <= it <= 3600

test "a reader that stops reading holds up nobody, and is cut off after a minute" {
  with_server(() => {
    fire_long_names()
    wait(10s)
    stalled = write_bytes("stalled", each("recent\n", "recent 1 n\n"), 0s)

    fire("hits:1|c")
    wait(10s)
    expect undated(ask("recent")) == ["interval 1 accepted=1 rejected=0", "counter hits 1", "end"]

    wait(51s)
    rest = write_bytes("stalled", "", 1s)
    expect rest.is_closed()
    expect not concat([stalled.bytes(), rest.bytes()]).ends_with("end\n")
  })
}

test "a stalled reply is cut off by the report that passes 256 MiB, and no sooner" {
  set_time_limit(120s)
  with_server("--interval 1s", () => {
    since = checkpoint()
    fire_large_gauges()
    wait_until_after(since, 6200ms)
    cases: List<(Int, Outcome)> = [(20, :whole), (25, :whole), (26, :cut_off), (30, :cut_off)]
    for (reports, _) in cases { stall("reader-{reports}") }
    for (reports, outcome) in cases {
      wait_until_after(since, 6200ms + 1s * reports)
      expect read_on("reader-{reports}") == outcome
    }
  })
}

test "a reader may stall for most of a minute if few reports go by" {
  set_time_limit(120s)
  with_server("--interval 10s", () => {
    fire_large_gauges()
    wait(10s)
    stall("stalled")
    wait(50s)
    expect read_on("stalled") == :whole
  })
}

test "a reader may be silent for a minute and an interval, and no longer" {
  (options, limit) = each(("--interval 1m", 120s), ("", 70s))
  with_server(options, () => {
    expect outlasts_silence(limit - 1s)
    expect not outlasts_silence(limit + 1s)
  })
}

test "a reader that polls once an interval keeps its place, whatever the interval" (
  seconds: Seconds,
) {
  with_server("--interval {seconds}s", () => {
    for lateness in [0s, 200ms, 59s] { expect outlasts_silence(1s * seconds + lateness) }
    expect not outlasts_silence(1s * seconds + 61s)
  })
}
