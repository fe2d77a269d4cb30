import ./aggregator { Aggregator }
import ./report as reports { Closed }

fn runs_of(report: Str, prefix: Prefix) -> List<Text> {
  wanted_runs(report, prefix).map(run => Text(report[run.start..run.end]))
}

test "the heading is always kept, and each type's matching lines make one run" {
  heading = "interval 7\n"
  report = heading + "counter a 1\ncounter b 2\ncounter b|#x 3\ngauge a 4\ngauge b 5\n"
  expect runs_of(report, "a") == [heading, "counter a 1\n", "gauge a 4\n"]
  expect runs_of(report, "b") == [heading, "counter b 2\ncounter b|#x 3\n", "gauge b 5\n"]
  expect runs_of(report, each("7", "2", "counter", "x", "*", "B", "aa")) == [heading]
  expect runs_of(heading, "a") == [heading]
}

test "a prefix is 1 to 602 visible ASCII characters" {
  expect Prefix.of(each("!", "~", "a|#b:c,d", "n".repeat(602))) is not none
  expect Prefix.of(each("", "a b", "a\u{7f}", "a\u{0}", "é", "n".repeat(603))) is none
}

// These fall on both sides of the marks in a printed name, which are `#`, `*`, `,` and `|`.
table Letter | text: Str {
  lowest     | "!"
  hash       | "#"
  star       | "*"
  comma      | ","
  plain      | "a"
  highest    | "~"
}

type Word = List<Letter> where it.size <= 3

fn spelled(word: Word) -> Text { word.map(letter => letter.text).join("") }

table Kind | text: Str {
  counter  | "c"
  gauge    | "g"
  timer    | "ms"
  set      | "s"
}

data Sent { name: Word, kind: Kind, tags: Word }

fn report_of(lines: [Sent]) -> Text {
  var state = Aggregator.new(1s)
  for sent in lines {
    state.add_datagram("{spelled(sent.name)}:1|{sent.kind.text}|#{spelled(sent.tags)}")
  }

  contents = state.advance(1s) else panic("its time is up")
  reports.render(Closed { contents, start: Moment.epoch(), end: Moment.epoch() })
}

fn printed_name(line: Str) -> Str { line.split(' ').get(1) else panic("it has a name") }

// Tries the start of every printed name, both as it is and with one more character.
fn check_against_every_line(report: Str) {
  lines = report.split_inclusive('\n')
  for name in lines.map(printed_name) {
    for size in 0..=name.size {
      for extra in ["", "|"] + Letter.all.map(letter => letter.text) {
        prefix = Prefix.of(name[..size] + extra) else continue
        matching = lines[1..].filter(line => printed_name(line).starts_with(prefix))
        expect runs_of(report, prefix).join("") == lines[0] + matching.join("")
      }
    }
  }
}

test "the search finds what going through every line would" (lines: List<Sent>) {
  check_against_every_line(report_of(lines))
}

test "the search finds every matching line where the names aren't listed in byte order" {
  words: List<Word> = [[], [:plain], [:plain, :lowest], [:plain, :highest], [:plain, :comma, :star]]
  var lines = List<Sent>()
  for kind in Kind.all {
    for name in words { lines.extend(words.map(tags => Sent { name, kind, tags })) }
  }

  check_against_every_line(report_of(lines))
}

// The proof of wanted_runs is only about reports that are in order, so it matters what that means.
test "a real report is in order, and one in plain byte order isn't" {
  set_max_claim_steps(100_000_000)
  report = report_of([
    Sent { name: [:plain], kind: :set, tags: [:plain] },
    Sent { name: [:plain, :lowest], kind: :set, tags: [] },
    Sent { name: [:plain], kind: :set, tags: [] },
    Sent { name: [:highest], kind: :gauge, tags: [] },
  ])
  claim is_in_order(report.bytes)
  claim not is_in_order("interval 0\nset a! 1\nset a|* 1\n".bytes)
}
