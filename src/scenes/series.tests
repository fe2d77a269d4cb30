// A name's tagged series: their order, their totals and their quotas.
import server/scenarios { wait }
import ./helpers { ask, fire, latest_metrics, with_server }

with scenarios

// Gives a counter all the tagged series that it may have.
fn fire_users(name: Str) {
  for batch in 0..5 {
    fire(List.filled_by(2000, i => "{name}:1|c|#user:{batch * 2000 + i + 1}").join("\n"))
  }
}

test "a name's series stay together, in byte order of their printed tags" {
  with_server(() => {
    fire("a~:1|g\na!:2|g|#x\na:3|g|#x,y\na:4|g|#x!\na:5|g|#x\na:6|g|#x-\na:7|g")
    wait(10s)
    expect latest_metrics() == [
      "gauge a 7",
      "gauge a|#x 5",
      "gauge a|#x! 4",
      "gauge a|#x,y 3",
      "gauge a|#x- 6",
      "gauge a!|#x 2",
      "gauge a~ 1",
    ]
  })
}

test "a counter's total is the sum of its series" {
  with_server(() => {
    fire("hits:3|c|@0.1|#route:/a,env:prod\nhits:1|c|#env:prod,,route:/a,env:prod|@0.5")
    fire("hits:4|c|#route:/b\nhits:1|c\nhits:1|c|#\nhits.x:5|c")
    wait(10s)
    expect ask("rejected").starts_with("lines accepted=6 rejected=0\n")
    expect latest_metrics() == [
      "counter hits 2",
      "counter hits|#env:prod,route:/a 32",
      "counter hits|#route:/b 4",
      "counter hits|* 38",
      "counter hits.x 5",
    ]
  })
}

test "a timer's total ranks the samples of all its series together" {
  with_server(() => {
    fire("db:10|ms|#pod:a\ndb:20|h|#pod:a\ndb:30|d|#pod:a\ndb:100|ms|@0.5|#pod:b")
    wait(10s)
    expect latest_metrics() == [
      "timer db|#pod:a count=3 samples=3 min=10 p50=20 p90=30 p95=30 p99=30 max=30 mean=20",
      "timer db|#pod:b count=2 samples=1 min=100 p50=100 p90=100 p95=100 p99=100 max=100 mean=100",
      "timer db|* count=5 samples=4 min=10 p50=30 p90=100 p95=100 p99=100 max=100 mean=52",
    ]
  })
}

test "a set's total counts each member once" {
  with_server(() => {
    fire("users:ann|s|#pod:a\nusers:bob|s|#pod:a\nusers:ann|s|#pod:a,canary")
    fire("users:ann|s|#pod:ab\nusers:cy|s\nusers:1|c")
    wait(10s)
    expect latest_metrics() == [
      "counter users 1",
      "set users 1",
      "set users|#canary,pod:a 1",
      "set users|#pod:a 2",
      "set users|#pod:ab 1",
      "set users|* 3",
    ]
  })
}

test "a counter's total is exact beyond the limit on a series" {
  with_server(() => {
    sign = each("", "-")
    fire("big:{sign}1e20|c|#a\nbig:{sign}1e20|c|#b\nbig:{sign}1|c|#a")
    wait(10s)
    expect latest_metrics().last() == "counter big|* {sign}200000000000000000000"
    tally = ask("rejected")
    expect tally.starts_with("lines accepted=2 rejected=1\n")
    expect tally.lines().has("rejected overflow 1")
  })
}

test "a timer's total count is exact beyond the limit on a series" {
  with_server(() => {
    fire("db:1|ms|@1e-18|#a\ndb:1|ms|@1e-18\n".repeat(100) + "db:1|ms|@0.3|#b")
    wait(10s)
    expect latest_metrics().last() is some(total)
      and total.starts_with("timer db|* count=200000000000000000003.333333 samples=201 ")
  })
}

test "a runaway tag costs only its own name's new series, and only in that interval" {
  with_server(() => {
    fire_users("hits")
    fire("hits:1|c|#user:10001\nhits:1|c|#user:1\nhits:1|c\nother:1|c|#user:10001")
    wait(10s)
    metrics = latest_metrics()
    expect metrics.has("counter hits|#user:1 2") and not metrics.has("counter hits|#user:10001 1")
    expect metrics.has("counter hits|* 10002") and metrics.has("counter other|* 1")

    fire("hits:1|c|#user:10001")
    wait(10s)
    expect latest_metrics() == ["counter hits|#user:10001 1", "counter hits|* 1"]
    tally = ask("rejected")
    expect tally.starts_with("lines accepted=10004 rejected=1\n")
    expect tally.lines().has("rejected too_many_series 1")
  })
}

test "series fill their type's places, and totals take none" {
  with_server(() => {
    for name in ["a", "b", "c", "d", "e"] { fire_users(name) }
    fire("sixth:1|c\nsixth:1|g|#a")
    wait(10s)
    metrics = latest_metrics()
    expect metrics.count(text => text.starts_with("counter ")) == 50_005
    expect metrics[50_005..] == ["gauge sixth|#a 1"]
    tally = ask("rejected")
    expect tally.starts_with("lines accepted=50001 rejected=1\n")
    expect tally.lines().has("rejected too_many_names 1")
  })
}
