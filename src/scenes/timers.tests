// How a timer's samples are weighed and ranked.
import server/scenarios { wait }
import ./helpers { ask, fire, latest_metrics, undated, with_server }

with scenarios

test "a timer ranks its timings" {
  with_server(() => {
    fire(List.filled_by(100, i => "db:{100 - i}|ms|@0.5").join("\n"))
    wait(10s)
    expect undated(ask("recent")) == [
      "interval 0 accepted=100 rejected=0",
      "timer db count=200 samples=100 min=1 p50=50 p90=90 p95=95 p99=99 max=100 mean=50.5",
      "end",
    ]
  })
}

test "a timing weighs what it adds to the count" {
  with_server(() => {
    fire("a:30|ms\na:10|h|@0.5\na:20|d\nb:1|ms|@0.3\nb:2|ms")
    for timing in [10, 20, 30, 40] { fire("c:{timing}|ms|@0.3") }
    wait(10s)
    expect latest_metrics() == [
      "timer a count=4 samples=3 min=10 p50=10 p90=30 p95=30 p99=30 max=30 mean=17.5",
      "timer b count=4.333333 samples=2 min=1 p50=1 p90=2 p95=2 p99=2 max=2 mean=1.230769",
      "timer c count=13.333332 samples=4 min=10 p50=20 p90=40 p95=40 p99=40 max=40 mean=25",
    ]
  })
}

test "a sampled timing outweighs one that wasn't, in a total too" {
  with_server(() => {
    fire("lat:10|ms|@0.01|#pod:busy\nlat:1000|ms|#pod:quiet\n".repeat(10))
    wait(10s)
    expect latest_metrics() == [
      "timer lat|#pod:busy count=1000 samples=10 min=10 p50=10 p90=10 p95=10 p99=10 max=10 mean=10",
      "timer lat|#pod:quiet count=10 samples=10 min=1000 p50=1000 p90=1000 p95=1000 p99=1000"
        + " max=1000 mean=1000",
      "timer lat|* count=1010 samples=20 min=10 p50=10 p90=10 p95=10 p99=10 max=1000 mean=19.80198",
    ]
  })
}

test "the heaviest and the finest timings are weighed exactly" {
  with_server(() => {
    fire("big:1e12|ms|@1e-18\nbig:0|ms|@1e-18\nbig:5|ms")
    fire("tie:0.000001|ms|@0.5\ntie:0.000004|ms\ntie:0.000004|ms")
    wait(10s)
    expect latest_metrics() == [
      "timer big count=2000000000000000001 samples=3 min=0 p50=5 p90=1000000000000"
        + " p95=1000000000000 p99=1000000000000 max=1000000000000 mean=500000000000",
      "timer tie count=4 samples=3 min=0.000001 p50=0.000001 p90=0.000004 p95=0.000004"
        + " p99=0.000004 max=0.000004 mean=0.000002",
    ]
  })
}
