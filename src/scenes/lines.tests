// How a line is read, scaled and rounded, and how a bad one is tallied.
import sockets { Datagrams }
import server/scenarios { wait }
import ./helpers { ask, fire, latest_metrics, undated, with_server }

with scenarios

test "a scaled value that's halfway goes to the even millionth" {
  with_server(() => {
    fire("a:1|c|@0.2048\nb:3|c|@0.2048\nt:7|ms|@0.2048")
    wait(10s)
    expect latest_metrics() == [
      "counter a 4.882812",
      "counter b 14.648438",
      "timer t count=4.882812 samples=1 min=7 p50=7 p90=7 p95=7 p99=7 max=7 mean=7",
    ]
  })
}

test "each line is rounded by itself, and its value is rounded before it's scaled" {
  with_server(() => {
    fire("third:1|c|@0.3\n".repeat(3) + "tiny:0.0000004|c|@0.001\n".repeat(100))
    wait(10s)
    expect ask("rejected").starts_with("lines accepted=103 rejected=0\n")
    expect latest_metrics() == ["counter third 9.999999", "counter tiny 0"]
  })
}

test "a name ends at its first colon, and a line has only one value" {
  with_server(() => {
    fire("Shop::Cart:ann|s\nShop::User:bob|s\nShop::Cart:1|c\nd:1:2|ms")
    wait(10s)
    expect latest_metrics() == ["set Shop 2"]
    tally = ask("rejected")
    expect tally.starts_with("lines accepted=2 rejected=2\n")
    expect tally.lines().has("rejected bad_value 2")
  })
}

test "a container's id is ignored" {
  with_server(() => {
    fire("a:1|c|#env:prod|c:83c0a99c\na:1|c|c:other|@0.5|#env:prod\na:4|c|c:")
    fire("a:1|c|@0.1|c:é x|#env:prod\na:1|c|c:x|c:y\na:1|c|e:x\na:1|c:x")
    wait(10s)
    expect latest_metrics() == ["counter a 4", "counter a|#env:prod 13", "counter a|* 17"]
    tally = ask("rejected")
    expect tally.starts_with("lines accepted=4 rejected=3\nrejected malformed 2\n")
    expect tally.lines().has("rejected bad_type 1")
  })
}

test "bad tags cost only their own lines" {
  with_server(() => {
    long = "t".repeat(400)
    lists = ["x y", "é", "{long},u", "x|#y", "x|e:abc", "{long},{long}"]
    fire(lists.map(list => "a:1|c|#{list}").join("\n"))
    wait(10s)
    expect latest_metrics() == ["counter a|#{long} 1", "counter a|* 1"]
    tally = ask("rejected")
    expect tally.starts_with("lines accepted=1 rejected=5\nrejected malformed 2\n")
    expect tally.ends_with(
      "\nrejected bad_tags 3\nrejected too_many_series 0\ndatagrams dropped=0\nend\n"
    )
  })
}

test "the tally has each line of a partly bad datagram" {
  with_server(() => {
    fire("hits:1|c\nnonsense\n\nhits:2|c\r\nhits:x|c\nhits:y|c\n")
    fire(concat([[0xff], ":1|c\nhits:1|q\nhits:3|c"]))
    expect ask("rejected") == """
      lines accepted=3 rejected=5
      rejected malformed 1
      rejected bad_name 1
      rejected bad_type 1
      rejected bad_value 2
      rejected bad_rate 0
      rejected overflow 0
      rejected too_many_names 0
      rejected too_many_timings 0
      rejected too_many_members 0
      rejected bad_tags 0
      rejected too_many_series 0
      datagrams dropped=0
      end

      """
  })
}

test "if the system can't tell what it drops, the tally says so and the server carries on" {
  for _ in 0..2 { Datagrams.get_option.answer_next(:failed(:absent)) }
  with_server(() => {
    expect ask("rejected").ends_with("\ndatagrams dropped=unknown\nend\n")
    fire("hits:1|c")
    wait(10s)
    expect undated(ask("recent")) == ["interval 0 accepted=1 rejected=0", "counter hits 1", "end"]
    expect ask("rejected").ends_with("\ndatagrams dropped=unknown\nend\n")
  })
}
