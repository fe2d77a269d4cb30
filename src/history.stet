// The reports of the latest intervals. Each is written once, and shared by all of its readers.
import tasks

// Only a single report that's larger than this can take the history past it.
const max_history_bytes = 256 << 20

// A reply keeps its reports after the history has dropped them. So all the replies together hold at
// most this much more than the history can.
const max_lag_bytes = 256 << 20

const report_added = tasks.Notify.new()

pub shared port Archive = History { add, recent, has_outrun }

pub type Keep = Int where 1 <= it <= 100_000

type Reports = Deque<Frozen<Text>>
type Total = i128 where it >= 0

// The reports from `first` on, as the history had them at one moment.
pub type Selection {
  pub readonly reports: Frozen<Reports>,
  pub readonly first: Size,
  finished_bytes: Total,
}
  claim @first <= @reports.size

pub spec fn Selection.chosen(self) -> [Frozen<Text>] { @reports.map(report => report)[@first..] }

pub type History {
  keep: Keep,
  max_bytes: Size = max_history_bytes,
  reports: Frozen<Reports> = Frozen.of(Deque()),
  bytes: Int = 0,
  finished_bytes: Total = 0,  // This includes the reports that it has dropped.
}
  claim @bytes == @reports.map(report => report.size).sum()
  claim @reports.size <= @keep
  claim @bytes <= @max_bytes or @reports.size == 1

// The reports that it has, oldest first.
spec fn History.kept(self) -> [Frozen<Text>] { @reports.map(report => report) }

spec fn History.can_hold(self, reports: [Frozen<Text>]) -> Bool {
  reports.size <= @keep and reports.sum(report => report.size) <= @max_bytes
}

pub fn History.new(keep: Keep) -> History {
  claim result.keep == keep and result.max_bytes == 256 << 20 and result.kept().is_empty()

  History { keep }
}

// Forgets the oldest reports if there are too many or they're too large, but never the new one.
pub fn History.add(edit self, take report: Frozen<Text>) {
  spec offered = old @kept() + [old report]

  // It keeps the latest ones, in order, and one more wouldn't have fitted.
  claim 1 <= @kept().size <= offered.size and @kept() == offered.last_items(@kept().size)
  claim @kept().size == offered.size or not @can_hold(offered.last_items(@kept().size + 1))
  claim @keep == old @keep and @max_bytes == old @max_bytes
  claim @finished_bytes == old @finished_bytes + (old report).size

  @finished_bytes += report.size

  // This copies the list, but no text, if a reader still has it.
  @reports.edit_value(reports => {
    while reports.size >= @keep or @bytes + report.size > @max_bytes {
      oldest = reports.pop_front() else break
      @bytes -= oldest.size
    }

    @bytes += report.size
    reports.push_back(report)
  })

  report_added.wake_all()
}

// Returns up to `count` of the latest reports, oldest first. It shares the list, since thousands of
// slow readers may each hold an answer.
pub fn History.recent(self, count: Size) -> Selection {
  claim result.chosen() == @kept().last_items(count)
  claim result.finished_bytes == @finished_bytes

  first = max(@reports.size - count, 0)
  Selection { reports: @reports, first, finished_bytes: @finished_bytes }
}

// Whether too much has been finished since the total was `finished_bytes`.
fn History.has_outrun(self, finished_bytes: Total) -> Bool {
  claim result == (@finished_bytes - finished_bytes > 256 << 20)

  @finished_bytes - finished_bytes > max_lag_bytes
}

// Returns once the selection has to be let go, or at a cancel.
pub fn Selection.wait_until_outrun(self) {
  _ = report_added.wait_until(forever, () => Archive.has_outrun(@finished_bytes))
}
