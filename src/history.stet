// The reports of the latest intervals. Each is written once, and shared by all of its readers.

pub shared port Archive = History { add, recent }

pub type Keep = Int where 1 <= it <= 100_000

type Reports = Deque<Frozen<Text>>

// The reports from `first` on, as the history had them at one moment.
pub type Selection { pub readonly reports: Frozen<Reports>, pub readonly first: Size }
  claim @first <= @reports.size

pub spec fn Selection.chosen(self) -> [Frozen<Text>] { @reports.map(report => report)[@first..] }

pub type History {
  keep: Keep,
  max_bytes: Size = 256 << 20,
  reports: Frozen<Reports> = Frozen.of(Deque()),
  bytes: Int = 0,
}
  claim @bytes == @reports.map(report => report.size).sum()
  claim @reports.size <= @keep
  claim @bytes <= @max_bytes or @reports.size == 1

// The reports that it has, oldest first.
spec fn History.kept(self) -> [Frozen<Text>] { @reports.map(report => report) }

spec fn History.can_hold(self, reports: [Frozen<Text>]) -> Bool {
  reports.size <= @keep and reports.sum(report => report.size) <= @max_bytes
}

pub fn History.new(keep: Keep) -> History {
  claim result.keep == keep and result.max_bytes == 256 << 20 and result.kept().is_empty()

  History { keep }
}

// Forgets the oldest reports if there are too many or they're too large, but never the new one.
pub fn History.add(edit self, take report: Frozen<Text>) {
  spec offered = old @kept() + [old report]

  // It keeps the latest ones, in order, and one more wouldn't have fitted.
  claim 1 <= @kept().size <= offered.size and @kept() == offered.last_items(@kept().size)
  claim @kept().size == offered.size or not @can_hold(offered.last_items(@kept().size + 1))
  claim @keep == old @keep and @max_bytes == old @max_bytes

  // This copies the list, but no text, if a reader still has it.
  @reports.edit_value(reports => {
    while reports.size >= @keep or @bytes + report.size > @max_bytes {
      oldest = reports.pop_front() else break
      @bytes -= oldest.size
    }

    @bytes += report.size
    reports.push_back(report)
  })
}

// Returns up to `count` of the latest reports, oldest first. It shares the list, since thousands of
// slow readers may each hold an answer.
pub fn History.recent(self, count: Size) -> Selection {
  claim result.chosen() == @kept().last_items(count)

  Selection { reports: @reports, first: max(@reports.size - count, 0) }
}
