// Which lines `recent N PREFIX` picks.
import tasks
import server/scenarios { wait }
import ./helpers { ask, fire, undated, with_server }

with scenarios

const first_heading = "interval 0 accepted=11 rejected=1"
const second_heading = "interval 1 accepted=1 rejected=0"

// Runs the scenario during interval 2, after two intervals whose names are much alike.
fn with_similar_names(scenario: fn()) {
  with_server(() => {
    fire("hits:1|c\nhits:2|c|#route:/a,env:prod\nhits:4|c|#env:test\nhits.x:8|c\nHits:16|c")
    fire("cache.hits:32|c\nhits:7|g\nhits:ann|s|#env:prod\ndb:10|ms|#pod:a\ndb:30|ms|#pod:b")
    fire("5xx:1|c\noops")
    wait(10s)
    fire("db:50|ms")
    wait(10s)
    scenario()
  })
}

test "a prefix picks the names that start with it, in every type" {
  with_similar_names(() => {
    expect undated(ask("recent 2 hits")) == [
      first_heading,
      "counter hits 1",
      "counter hits|#env:prod,route:/a 2",
      "counter hits|#env:test 4",
      "counter hits|* 7",
      "counter hits.x 8",
      "gauge hits 7",
      "set hits|#env:prod 1",
      "set hits|* 1",
      second_heading,
      "gauge hits 7",
      "end",
    ]
  })
}

test "a prefix may pick only totals, which are still over every series" {
  with_similar_names(() => {
    expect undated(ask("recent 2 hits|*"))
      == [first_heading, "counter hits|* 7", "set hits|* 1", second_heading, "end"]
    expect undated(ask("recent 9 db|*")) == [
      first_heading,
      "timer db|* count=2 samples=2 min=10 p50=10 p90=30 p95=30 p99=30 max=30 mean=20",
      second_heading,
      "end",
    ]
  })
}

test "a prefix may end inside the tags" {
  with_similar_names(() => {
    expect undated(ask("recent 2 hits|#env:p")) == [
      first_heading,
      "counter hits|#env:prod,route:/a 2",
      "set hits|#env:prod 1",
      second_heading,
      "end",
    ]
  })
}

test "a prefix matches only the start of a printed name, and no character is special" {
  with_similar_names(() => {
    expect undated(ask("recent 2 5")) == [first_heading, "counter 5xx 1", second_heading, "end"]
    expect undated(ask("recent 2 {each("*", "counter", "hits|#route:/a")}"))
      == [first_heading, second_heading, "end"]
    expect ask("recent 0 hits") == "end\n"
  })
}

test "readers who ask at once each get their own names" {
  with_similar_names(() => {
    commands = ["recent 2 hits", "recent 2 db", "recent 2", "recent 2 hits|*"]
    alone = commands.map(command => ask(command))
    simulate(only: [], () => {
      expect tasks.map_index(4, i => ask(commands[i], "reader-{i}")) == alone
    })
  })
}

test "a prefix applies to its own command alone" {
  with_similar_names(() => {
    expect undated(ask("recent 1 hits")) == [second_heading, "gauge hits 7", "end"]
    expect undated(ask("recent")) == [
      second_heading,
      "gauge hits 7",
      "timer db count=1 samples=1 min=50 p50=50 p90=50 p95=50 p99=50 max=50 mean=50",
      "end",
    ]
    expect ask("recent 1 hits\r\nrecent\nrecent 1 db")
      == ask("recent 1 hits") + ask("recent") + ask("recent 1 db")
  })
}

test "the longest printed name can be asked for, even after the longest count" {
  with_similar_names(() => {
    (name, tags) = ("n".repeat(200), "t".repeat(400))
    fire("{name}:1|c|#{tags}")
    wait(10s)
    expect undated(ask("recent {1.zero_pad(each(1, 249))} {name}|#{tags}{each("", "\r")}"))
      == ["interval 2 accepted=1 rejected=0", "counter {name}|#{tags} 1", "end"]
  })
}
