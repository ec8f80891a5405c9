// Finds where a subscriber's session id was plainly used again: at a Start that follows a restart,
// or their previous session's Stop. Ages alone can't show that, since they may reach back past it.
//
// The id's uses are numbered from 0. Each may still hold several sessions, for matching to find.
import ../reports { Report, Time, slack_seconds }
import ./copies { Counts, counts_in, may_be_copy }

data Reuse {
  at: Time,                    // The date of its Start.
  start: Time,                 // The earliest start that the reports after that imply.
  previous_until: Time,        // An implied start before this agrees with the previous session's.
  is_confirmed: Bool = false,  // A Start that no report goes with may be a repeat.
}

fn Reuse.is_reached_by(self, report: Report) -> Bool {
  report.implied_start() <= @at + slack_seconds
}

pub type Reuses {
  found: List<Reuse> = [],
  inherited: Map<Int, Int> = Map(),  // For a Stop that was seen before, by position, its use then.
}
  claim every _, number in @inherited { number <= @found.size }

// Takes one subscriber's `originals` for an id, and the times of the router's restarts in order.
pub fn find(own: [Report], restarts: [Time]) -> Reuses {
  var scan = Scan {}
  starts = own.filter(report => report.is_firm_start())
  latest = starts.max_by(start => start.at) else return scan.reuses
  if own.count(report => report.at <= latest.at) == 1 { return scan.reuses }

  by_time = own.sorted_by(report => (report.at, Int(report.kind), report.age else 0))
  for second in by_time.chunks_by(report => report.at) {
    if second.any(report => report.is_firm_start()) { scan.meet_start(second, restarts) }
    for report in second { scan.add(report) }
  }

  scan.reuses
}

pub fn Reuses.count(self) -> Int { @found.size }

// Returns the date of the Start that opened a use, or none for the first.
pub fn Reuses.opened_at(self, number: Int) -> Time? { @found.get(number - 1)?.at }

pub fn Reuses.use_of(self, report: Report) -> Int {
  claim 0 <= result <= @count()

  is_copy = @inherited.has(report.position)
  by_start = @found.partition_point(reuse => {
    if report.age is none { return reuse.at < report.at }
    if is_copy and report.has_bytes() and report.at <= reuse.at { return false }

    // It takes the Start itself to show that a Stop with an earlier one's bytes is new.
    start = if is_copy { reuse.at } else { reuse.start }
    report.implied_start() >= max(start - slack_seconds, reuse.previous_until)
  })

  max(by_start, @earliest_use(report))
}

// How surely a report is from its own use, and isn't a late one from an earlier use.
pub type Tie =
  | free
  | likely  // Its age falls short of the Start, as a late report's would.
  | certain

pub fn Reuses.tie(self, report: Report) -> Tie {
  number = @earliest_use(report)
  reuse = @found.get(number - 1) else return :free
  if not reuse.is_confirmed or number < @use_of(report) { return :free }
  if reuse.is_reached_by(report) { :certain } else { :likely }
}

fn Reuses.earliest_use(self, report: Report) -> Int {
  @inherited.get(report.position) else @found.partition_point(reuse => {
    // An update in the second of the Start may have come before it.
    report.may_have_begun_at(reuse.at) and (report.at > reuse.at or report.kind is not :interim)
  })
}

data SeenStop { stop: Report, number: Int }

// What's known from the reports so far, which are read in order of date.
type Scan {
  reuses: Reuses = Reuses {},
  began: Time? = none,   // The latest start that's implied in the current use.
  stop: Report? = none,  // This is none if a session has begun since.
  stops_by_bytes: Map<Counts, SeenStop> = Map(),
}
  claim every _, seen in @stops_by_bytes { seen.number <= @reuses.count() }

// Opens a use if the previous session has ended. `second` has the reports of the Start's second.
fn Scan.meet_start(edit self, second: [Report], restarts: [Time]) {
  at = second[0].at

  // A Stop with an age of zero is the new session's, unless the previous one has only just begun.
  is_young = @began is some(time) and time >= at - slack_seconds
  for report in reverse second {
    if @stop is none and report.is_final() and (report.age != 0 or is_young) {
      @add(report)
      @reuses.inherited[report.position] = @reuses.use_of(report)
    }
  }

  began = @began else return
  restart = restarts.get(restarts.partition_point(time => time <= began))
  ended = @stop?.at else restart else return
  if ended > at { return }

  previous_until = ended.clamp(began + 1, began + slack_seconds + 1)
  @reuses.found.push(Reuse { at, start: at, previous_until })
  @began = at
  @stop = none
}

fn Scan.add(edit self, report: Report) {
  if report.kind is :stop { @note_stop(report) }
  if @reuses.use_of(report) < @reuses.count() { return }
  start = report.implied_start()
  is_witness = report.kind is not :start and @reuses.earliest_use(report) == @reuses.count()
  if is_witness and edit @reuses.found.last() is some(reuse) and reuse.is_reached_by(report) {
    reuse.start = min(reuse.start, start)
    reuse.is_confirmed = true
  }

  // After a Stop, it takes a report that can't be late to show that a session is going.
  if @stop is some(stop) {
    if not report.is_firm() or (start < stop.at and stop.is_final()) { return }
  }

  if report.age is not none or @began is none { @began = max(@began else start, start) }
  @stop = if report.kind is :stop { report } else { none }
}

fn Scan.note_stop(edit self, stop: Report) {
  bytes = counts_in(stop)
  if @stops_by_bytes.get(bytes) is some(seen) and may_be_copy(stop, seen.stop) {
    _ = @reuses.inherited.get_or_insert(stop.position, seen.number)
  }

  @stops_by_bytes[bytes] = SeenStop { stop, number: @reuses.use_of(stop) }
}
