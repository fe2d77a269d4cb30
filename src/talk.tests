// Serves a history that a real server would take a day to build up.
import server/scenarios { write_bytes }
import ./aggregator { Aggregator }
import ./history { History }

with scenarios

const report_count = 100_000

// The listener ends a connection that uses more memory than it was told to expect.
fn serve(take kept: History) -> u8 {
  limits = tasks.Limits { ..options.limits, memory: options.memory_per_connection }
  with Intake = Aggregator.new(1s), Archive = take kept {
    _ = listener.serve(
      "127.0.0.1",
      8090,
      listener.Options { ..options, limits },
      port => Console.line("listening on 127.0.0.1:{port}"),
      connection => handle_connection(edit connection),
      send_goodbye,
    )
  }

  0
}

test "a reader of a long history needs no more memory than any other" {
  // This is outside the scene, where each `add` would copy the list.
  var kept = History.new(report_count)
  for number in 0..report_count { kept.add(Frozen.of("{number}\n")) }

  scenarios.run(
    () => serve(kept),
    () => {
      count = each(1, 60, report_count)
      expected = List.filled_by(count, i => "{report_count - count + i}\n").join("") + "end\n"
      expect write_bytes("reader", "recent {count}\n", 1m).bytes() == expected
    },
  )
}
