fn runs_of(report: Str, prefix: Prefix) -> List<Text> {
  (wanted_runs(report, prefix) else panic("it was interrupted")).map(run => run.utf8_lossy())
}

test "the heading is always kept, and neighboring lines make one run" {
  report = "interval 7\ncounter a 1\ncounter b 2\ncounter b|#x 3\ngauge a 4\ngauge b 5\n"
  expect runs_of(report, "a") == ["interval 7\ncounter a 1\n", "gauge a 4\n"]
  expect runs_of(report, "b") == ["interval 7\n", "counter b 2\ncounter b|#x 3\n", "gauge b 5\n"]
  expect runs_of(report, each("7", "2", "counter", "x", "*", "B", "aa")) == ["interval 7\n"]
  expect runs_of("interval 7\n", "a") == ["interval 7\n"]
}

test "a prefix is 1 to 602 visible ASCII characters" {
  expect Prefix.of(each("!", "~", "a|#b:c,d", "n".repeat(602))) is not none
  expect Prefix.of(each("", "a b", "a\u{7f}", "a\u{0}", "é", "n".repeat(603))) is none
}

fn long_report() -> Text { "interval 0\n" + "counter a 1\n".repeat(100_000) }

test "a long search lets other tasks run, and its runs aren't cut where it gave way" {
  report = long_report()
  expect runs_of(report, "a") == [report]

  // The search takes 19 turns, so it is canceled only if the other task gets five meanwhile.
  runs = tasks.cancel_when(
    () => wanted_runs(report, each("a", "b")),
    () => for _ in 0..5 { _ = tasks.sleep(0s) },
  )
  expect runs is none
}

test "a search that's past its deadline gives no answer" {
  report = long_report()
  expect tasks.limit_waits(0s, () => wanted_runs(report, "b")) is none
}
