// Which interval a line counts in, what its dates are, and how many intervals are kept.
import tasks
import time
import server/scenarios { checkpoint, move_clock, wait }
import ./helpers { ask, fire, undated, with_server }

with scenarios

// Reads a field such as `start=` from the latest interval's heading.
fn latest_date(field: Str) -> Moment {
  reply = ask("recent")
  date = reply.words().filter_map(word => word.strip_prefix(field)).first() else panic("no date")
  time.parse(date) else panic("a bad date")
}

fn total_hits(reply: Str) -> Int {
  totals = reply.lines().filter_map(text => text.strip_prefix("counter hits "))
  totals.sum(total => total.to_int() else panic("a bad total"))
}

// Each application's value is a different power of ten, so a lost line can't hide a doubled one.
fn fire_six_times(application: Int) {
  for _ in 0..6 {
    fire("hits:{10.pow(application)}|c", "app-{application}")
    wait(1ms)
  }
}

test "a reader gets each interval once it has ended" {
  with_server(() => {
    fire("views:1|c\nhits:2|c\nbad\nhits:3|c|@0.1")
    expect ask("recent") == "end\n"
    wait(10s)
    fire("hits:1|c")
    wait(20s)
    expect undated(ask("recent 9")) == [
      "interval 0 accepted=3 rejected=1",
      "counter hits 32",
      "counter views 1",
      "interval 1 accepted=1 rejected=0",
      "counter hits 1",
      "interval 2 accepted=0 rejected=0",
      "end",
    ]
    expect undated(ask("recent")) == ["interval 2 accepted=0 rejected=0", "end"]
    expect ask("recent 0") == "end\n"
  })
}

test "a set counts its distinct members in each interval" {
  with_server(() => {
    fire("users:ann|s\nusers:bo|s")
    fire("users:ann|s")
    wait(10s)
    expect undated(ask("recent")) == ["interval 0 accepted=3 rejected=0", "set users 2", "end"]
    fire("users:ann|s")
    wait(10s)
    expect undated(ask("recent")) == ["interval 1 accepted=1 rejected=0", "set users 1", "end"]
  })
}

test "the options set the length of an interval, and how many are kept" {
  with_server("--interval 2s --keep 2", () => {
    wait(9s)
    expect undated(ask("recent 9"))
      == ["interval 2 accepted=0 rejected=0", "interval 3 accepted=0 rejected=0", "end"]
  })
}

test "sixty intervals are kept by default" {
  with_server(() => {
    wait(615s)
    headings = undated(ask("recent 999")).filter(text => text != "end")
    expect headings == List.filled_by(60, i => "interval {i + 1} accepted=0 rejected=0")
  })
}

test "setting the date changes the labels, and not the intervals" {
  with_server(() => {
    wait(11s)
    first_end = latest_date("end=")
    expect first_end - latest_date("start=") == 10s

    fire("hits:1|c")
    (jump, shift) = each((-1h, -1h), (1h, 1h), (2ms, 0s))
    move_clock(jump)
    wait(10s)
    expect undated(ask("recent")) == ["interval 1 accepted=1 rejected=0", "counter hits 1", "end"]
    expect latest_date("start=") == first_end + shift
  })
}

test "lines that race with a boundary and a reader each count once" {
  with_server(() => {
    wait(11s)
    ends = latest_date("end=") + 10s
    wait(Duration.from_ms(ends.ms() - checkpoint().at) - 4ms)
    simulate(only: [], () => {
      _ = tasks.all(
        () => tasks.map_index(3, fire_six_times),
        () => tasks.map_index(2, i => { expect ask("recent 9", "reader-{i}").ends_with("end\n") }),
      )
    })

    wait(20s)
    expect total_hits(ask("recent 9")) == 666
  })
}
