// The reports of the latest intervals. Each is written once, and shared by all of its readers.

pub shared port Archive = History { add, recent }

pub type Keep = Int where 1 <= it <= 100_000

pub type History { keep: Keep, reports: Deque<Frozen<Text>> = Deque() }

pub fn History.new(keep: Keep) -> History { History { keep } }

pub fn History.add(edit self, take report: Frozen<Text>) {
  @reports.push_back(report)
  if @reports.size > @keep { @reports.pop_front() }
}

// Returns up to `count` of the latest reports, oldest first.
pub fn History.recent(self, count: Size) -> List<Frozen<Text>> {
  var latest = List<Frozen<Text>>()
  for at in max(@reports.size - count, 0)..@reports.size { latest.push(@reports[at]) }
  latest
}
