// Serves histories that would take a real server too long to build up.
import tasks
import server/scenarios { checkpoint, wait, write_bytes }
import ./aggregator { Aggregator }
import ./history { History, Keep }

with scenarios

const report_count = 100_000

type Batch = List<Frozen<Text>>

fn finish_one_each_second(batches: [Batch]) {
  for batch in batches {
    _ = tasks.sleep(1s)
    for report in batch { Archive.add(report) }
  }
}

// The listener ends a connection that uses more memory than it was told to expect.
fn serve(take kept: History, later: [Batch] = []) -> u8 {
  usual = options(1s)
  limits = tasks.Limits { ..usual.limits, memory: usual.memory_per_connection }
  with Intake = Aggregator.new(1s), Archive = take kept {
    _ = listener.serve(
      "127.0.0.1",
      8090,
      listener.Options { ..usual, limits },
      port => Console.line("listening on 127.0.0.1:{port}"),
      connection => handle_connection(edit connection),
      send_goodbye,
      background: () => finish_one_each_second(later),
    )
  }

  0
}

test "a reader of a long history needs no more memory than any other" {
  // This is outside the scene, where each `add` would copy the list.
  var kept = History.new(report_count)
  for number in 0..report_count { kept.add(Frozen.of("{number}\n")) }

  scenarios.run(
    () => serve(kept),
    () => {
      count = each(1, 60, report_count)
      expected = List.filled_by(count, i => "{report_count - count + i}\n").join("") + "end\n"
      expect write_bytes("reader", "recent {count}{each("", " a")}\n", 1m).bytes() == expected
    },
  )
}

test "a reader whose prefix matches megabytes needs no more memory than any other" {
  gauges = List.filled_by(50_000, i => "gauge a{i.zero_pad(99)} 1\n").join("")
  var kept = History.new(1)
  kept.add(Frozen.of("interval 0\ncounter b 1\n{gauges}set b 1\n"))
  scenarios.run(
    () => serve(kept),
    () => {
      expect write_bytes("reader", "recent 1 a\n", 1m).bytes() == "interval 0\n{gauges}end\n"
    },
  )
}

// That's several times what a connection can hold unread.
const report_size = 256 << 10

// Some reports are finished, and a new reader asks for the last of them and stalls. Then one of the
// stalled readers may read on.
data Round {
  share: Share,
  has_extra_byte: Bool = false,
  is_pipelined: Bool,
  has_prefix: Bool,
  resumed: u8? = none,
}

// How much of 256 MiB the reports come to.
table Share | reports: Size {
  half      | 512
  all_of_it | 1024
  quarter   | 256
  little    | 1
}

type Rounds = List<Round> where it.size <= 8

data Stalled { name: Text, expected: Text, bytes_since: Int = 0 }

fn Round.stall(self, number: Int) -> Stalled {
  name = "reader-{number}"
  command = if @has_prefix { "recent 1 {number}\n" } else { "recent\n" }
  commands = if @is_pipelined { command + "recent 0\n" } else { command }
  report = numbered_report(number)
  shown = if @has_prefix { report.trim_suffix(unwanted_line) } else { report[..] }
  expected = shown + "end\n".repeat(commands.lines().size)
  expect write_bytes(name, commands, 0s).bytes().is_empty()
  Stalled { name, expected }
}

fn Stalled.read_on(self) {
  rest = write_bytes(@name, "", 10ms)
  reply = rest.bytes()
  is_whole = reply == @expected.bytes
  is_cut_off = reply.size < report_size - unwanted_line.size and @expected.bytes.starts_with(reply)
  is_too_late = @bytes_since > 256 << 20
  expect (is_whole, is_cut_off, rest.is_closed()) == (not is_too_late, is_too_late, is_too_late)
}

const unwanted_line = "set other 1\n"

fn numbered_report(number: Int) -> Text {
  end = " 1\n{unwanted_line}"
  "interval\ngauge {"{number}".repeat(report_size)}".first_bytes(report_size - end.size) + end
}

fn Round.batch(self, number: Int) -> Batch {
  extra = Batch.filled(Int(@has_extra_byte), Frozen.of("\n"))
  extra + Batch.filled(@share.reports, Frozen.of(numbered_report(number)))
}

fn check_rounds(rounds: [Round], keep: Keep) {
  batches = List.filled_by(rounds.size, number => rounds[number].batch(number))
  scenarios.run(
    () => serve(History.new(keep), batches),
    () => {
      started = checkpoint().at
      var stalled = List<Stalled>()
      for number, round in rounds {
        wait(1s * number + 1300ms - Duration.from_ms(checkpoint().at - started))
        for edit reader in stalled { reader.bytes_since += batches[number].sum(each => each.size) }
        stalled.push(round.stall(number))
        if round.resumed is some(pick) { stalled.remove(Int(pick) % stalled.size).read_on() }
      }

      for reader in stalled { reader.read_on() }
    },
  )
}

test "a reply is whole unless over 256 MiB is finished meanwhile" (rounds: Rounds, keep: Keep) {
  check_rounds(rounds, keep)
}

test "a reply outlasts exactly 256 MiB, and not a byte more" {
  first = Round { share: :little, is_pipelined: each(false, true), has_prefix: each(false, true) }
  second = Round { ..first, share: :all_of_it, has_extra_byte: each(false, true) }
  check_rounds([first, second], each(1, 60))
}
