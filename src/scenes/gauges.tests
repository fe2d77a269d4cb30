// How a gauge is set, moved, kept and forgotten.
import server/scenarios { wait }
import ./helpers { ask, fire, fire_large_gauges, latest_metrics, undated, with_server }

with scenarios

// Each report in the history, as its number and then its gauges.
fn gauge_history() -> List<Text> {
  var reports = List<Text>()
  for text in ask("recent 99").lines() {
    if text.words().list() is ["interval", number, ..] { reports.push("{number}:") }
    if text.strip_prefix("gauge") is some(gauge) { reports[reports.size - 1].add(gauge) }
  }

  reports
}

test "a gauge keeps its level through a quiet interval" {
  with_server(() => {
    fire("depth:7|g\nhits:1|c")
    wait(20s)
    expect undated(ask("recent")) == ["interval 1 accepted=0 rejected=0", "gauge depth 7", "end"]
    fire("depth:-2|g")
    wait(10s)
    expect undated(ask("recent")) == ["interval 2 accepted=1 rejected=0", "gauge depth 5", "end"]
  })
}

test "a negative number moves a gauge, so a negative level is set by sending 0 first" {
  with_server(() => {
    fire("cold:-5|g\n".repeat(3) + "temp:0|g\ntemp:-5|g\n".repeat(3))
    wait(10s)
    expect latest_metrics() == ["gauge cold -15", "gauge temp -5"]
  })
}

test "a gauge is kept for good, unless an option says otherwise" {
  with_server("--interval 1s {each("", "--forget-after 100000")}", () => {
    fire("depth:7|g")
    wait(1001s + 500ms, jumps: 2000)
    expect undated(ask("recent")) == ["interval 1000 accepted=0 rejected=0", "gauge depth 7", "end"]
  })
}

test "a gauge is forgotten after its quiet intervals, and a move then starts from 0" {
  with_server("--forget-after 2", () => {
    fire("depth:7|g")
    wait(40s)
    fire("depth:+1|g")
    wait(10s)
    expect gauge_history() == ["0: depth 7", "1: depth 7", "2: depth 7", "3:", "4: depth 1"]
  })
}

test "only an accepted line for a gauge starts its count again" {
  with_server("--forget-after 2", () => {
    fire("depth:7|g")
    wait(20s)
    fire(each("depth:+0|g", "depth:7|g"))
    wait(20s)
    fire("depth:x|g\ndepth:+1e20|g\ndepth:1|c\ndepth:1|ms\ndepth:1|s")
    wait(20s)
    expect gauge_history() == List.filled_by(5, number => "{number}: depth 7") + ["5:"]
  })
}

test "a skipped interval isn't a quiet one" {
  with_server("--interval 1s --forget-after 1", () => {
    fire("depth:7|g")
    wait(300ms)
    scenarios.main_host().pause(5s)
    wait(2s)
    fire("depth:+1|g")
    wait(6s)
    expect gauge_history() == ["0: depth 7", "5: depth 8", "6: depth 8", "7:"]
  })
}

test "each series of a gauge has its own level, and is forgotten by itself" {
  with_server("--forget-after 1", () => {
    fire("depth:7|g|#q:mail,env:prod\ndepth:2|g")
    wait(10s)
    fire("depth:+1|g|#env:prod,q:mail\ndepth:+1|g|#q:sms")
    wait(10s)
    tagged: List<Text> = ["gauge depth|#env:prod,q:mail 8", "gauge depth|#q:sms 1"]
    expect latest_metrics() == ["gauge depth 2"] + tagged
    wait(10s)
    expect latest_metrics() == tagged
    wait(10s)
    expect latest_metrics().is_empty()
  })
}

test "a forgotten gauge's place is free from the start of the next interval" {
  with_server("--forget-after 1", () => {
    fire_large_gauges()
    wait(10s)
    fire("new:1|g")
    wait(10s)
    fire("new:1|g")
    wait(10s)
    expect undated(ask("recent")) == ["interval 2 accepted=1 rejected=0", "gauge new 1", "end"]
    tally = ask("rejected")
    expect tally.starts_with("lines accepted=50001 rejected=1\n")
    expect tally.lines().has("rejected too_many_names 1")
  })
}

test "dead gauges lock out their own name's new tagged series, and nothing else" {
  with_server(() => {
    for batch in 0..5 {
      fire(List.filled_by(2000, i => "g:1|g|#pod:{batch * 2000 + i + 1}").join("\n"))
    }

    wait(30s)
    fire("g:5|g|#pod:new\ng:5|g|#pod:1\ng:5|g\nh:5|g|#pod:new")
    tally = ask("rejected")
    expect tally.starts_with("lines accepted=10003 rejected=1\n")
    expect tally.lines().has("rejected too_many_series 1")

    wait(10s)
    expect undated(ask("recent")).filter(text => not text.ends_with(" 1")) == [
      "interval 3 accepted=3 rejected=1",
      "gauge g 5",
      "gauge g|#pod:1 5",
      "gauge h|#pod:new 5",
      "end",
    ]
    expect not ask("recent").contains("g|#pod:new")
  })
}
