// Finds where a subscriber's session id was plainly used again: at a firm Start that follows a
// restart, or their previous session's Stop. Ages alone can't show that, since they may reach back
// past it.
//
// `find` reads the reports in order of date, and opens a use at each such Start. Its result answers
// two questions about a report: which use it's in (`use_of`), and how sure that is (`certainty`).
import ../reports { Report, ReportKey, Time, slack_seconds }
import ./copies { Counts, counts_in, may_be_copy }

// The id's uses are numbered from 0. Each may still hold several sessions, for matching to find.
pub type UseNumber = Int

// Any use but the first.
data Reuse {
  // The date of its Start.
  opened_at: Time,

  // The earliest start that its witnesses imply. That's before `opened_at` if their ages run ahead.
  earliest_start: Time,

  // A start before this agrees with the previous session's, so it isn't taken for this one's.
  cutoff: Time,

  // Until a report other than a Start bears witness to it, the Start may be a repeat.
  has_witness: Bool = false,
}

// A late report's age would fall short of the Start.
fn Reuse.is_reached_by(self, report: Report) -> Bool {
  report.implied_start() <= @opened_at + slack_seconds
}

pub type Reuses {
  found: List<Reuse> = [],

  // The Stops that belong with an earlier use than their dates suggest, and that use: each copy of
  // an earlier Stop, and each that ended a session in the second of the next Start.
  carried_stops: Map<ReportKey, UseNumber> = Map(),
}
  claim every _, number in @carried_stops { number <= @found.size }

pub fn Reuses.count(self) -> Int { @found.size }

// Returns the date of the Start that opened a use, or none for the first.
pub fn Reuses.opened_at(self, number: UseNumber) -> Time? { @found.get(number - 1)?.opened_at }

// An age that runs ahead points to too early a use, and a date that isn't firm points to the first.
// So a report is in the later of the two.
pub fn Reuses.use_of(self, report: Report) -> UseNumber {
  claim 0 <= result <= @count()

  max(@use_by_age(report), @use_by_date(report))
}

// Returns the use in which the report's session seems to have begun.
fn Reuses.use_by_age(self, report: Report) -> UseNumber {
  is_carried = @carried_stops.has(report.key)
  @found.partition_point(reuse => {
    if report.age is none { return reuse.opened_at < report.at }
    if is_carried and report.has_bytes() and report.at <= reuse.opened_at { return false }

    // It takes the Start itself to show that a Stop with an earlier one's bytes is new.
    start = if is_carried { reuse.opened_at } else { reuse.earliest_start }
    report.implied_start() >= max(start - slack_seconds, reuse.cutoff)
  })
}

// Returns the use in which the router vouches that the report was made: the last whose Start it
// follows, if it's firm and its age reaches no more than 5 minutes before that.
fn Reuses.use_by_date(self, report: Report) -> UseNumber {
  @carried_stops.get(report.key) else @found.partition_point(reuse => {
    // An update in the second of the Start may have come before it.
    report.may_have_begun_at(reuse.opened_at)
      and (report.at > reuse.opened_at or report.kind is not :interim)
  })
}

// How sure it is that a report is from its `use_of`, and isn't a late one from an earlier use.
pub type Certainty =
  | unsure   // Only its age puts it there, or the use has no witness, or it's the first.
  | likely   // Its date puts it there, but its age falls short of the Start.
  | certain  // Its date puts it there, and its age reaches the Start.

pub fn Reuses.certainty(self, report: Report) -> Certainty {
  number = @use_by_date(report)
  reuse = @found.get(number - 1) else return :unsure
  if not reuse.has_witness or number < @use_by_age(report) { return :unsure }
  if reuse.is_reached_by(report) { :certain } else { :likely }
}

// Takes one subscriber's `originals` for an id, and the times of the router's restarts in order.
pub fn find(own: [Report], restarts: [Time]) -> Reuses {
  // Most ids are used once, and this saves sorting their reports.
  if not has_a_later_start(own) { return Reuses {} }

  var scan = Scan {}
  by_date = own.sorted_by(report => (report.at, Int(report.kind), report.age else 0))
  for second in by_date.chunks_by(report => report.at) {
    if second.any(report => report.is_firm_start()) {
      scan.read_second_of_start(second, restarts)
    } else {
      for report in second { scan.read(report) }
    }
  }

  scan.reuses
}

// Only a firm Start can open a use, and only if another report is dated no later.
fn has_a_later_start(own: [Report]) -> Bool {
  starts = own.filter(report => report.is_firm_start())
  latest = starts.max_by(start => start.at) else return false
  own.count(report => report.at <= latest.at) > 1
}

data SeenStop { stop: Report, number: UseNumber }

// What's known from the reports so far.
type Scan {
  reuses: Reuses = Reuses {},
  began: Time? = none,   // The latest start that's implied in the current use.
  stop: Report? = none,  // The Stop of its latest session, unless that's still going.

  // The last Stop with each pair of counts, to know its copies by.
  last_stops: Map<Counts, SeenStop> = Map(),
}
  claim every _, seen in @last_stops { seen.number <= @reuses.count() }

// A session may end in the second of the next one's Start, so its Stop is read ahead of the Start.
fn Scan.read_second_of_start(edit self, second: [Report], restarts: [Time]) {
  read_ahead = @read_closing_stops(second)
  @open_use_if_ended(second[0].at, restarts)
  for report in second {
    // One that was read ahead is only remembered here, so that the new session's Stop, if it has
    // the same counts and second, doesn't take its place in `last_stops`.
    if read_ahead.has(report.key) { @remember(report) } else { @read(report) }
  }
}

// Reads a second's Stops, from the greatest age down, until one ends the current session.
fn Scan.read_closing_stops(edit self, second: [Report]) -> Set<ReportKey> {
  // A Stop with an age of zero is the new session's, unless the previous one has only just begun.
  is_young = @began is some(time) and time >= second[0].at - slack_seconds
  var keys = Set<ReportKey>()
  for report in reverse second {
    if @stop is none and report.is_final() and (report.age != 0 or is_young) {
      @read(report)
      @reuses.carried_stops[report.key] = @reuses.use_of(report)
      keys.add(report.key)
    }
  }

  keys
}

// A Start opens a use if a Stop or a restart has ended the previous session by then.
fn Scan.open_use_if_ended(edit self, at: Time, restarts: [Time]) {
  began = @began else return
  restart = restarts.get(restarts.partition_point(time => time <= began))
  ended = @stop?.at else restart else return
  if ended > at { return }

  // A start agrees with the previous session's within the slack, but not once that session is over.
  cutoff = ended.clamp(began + 1, began + slack_seconds + 1)
  @reuses.found.push(Reuse { opened_at: at, earliest_start: at, cutoff })
  @began = at
  @stop = none
}

fn Scan.read(edit self, report: Report) {
  if report.kind is :stop {
    @carry_if_copy(report)
    @remember(report)
  }

  // A report from an earlier use says nothing of the current one.
  is_dated_in_use = @reuses.use_by_date(report) == @reuses.count()
  if not is_dated_in_use and @reuses.use_by_age(report) < @reuses.count() { return }
  if is_dated_in_use and report.kind is not :start { @note_witness(report) }
  @follow_session(report)
}

fn Scan.carry_if_copy(edit self, stop: Report) {
  if @last_stops.get(counts_in(stop)) is some(seen) and may_be_copy(stop, seen.stop) {
    @reuses.carried_stops[stop.key] = seen.number
  }
}

fn Scan.remember(edit self, stop: Report) {
  @last_stops[counts_in(stop)] = SeenStop { stop, number: @reuses.use_of(stop) }
}

// A report that's dated in the current use is a witness if its age reaches that use's Start.
fn Scan.note_witness(edit self, report: Report) {
  if edit @reuses.found.last() is some(reuse) and reuse.is_reached_by(report) {
    reuse.earliest_start = min(reuse.earliest_start, report.implied_start())
    reuse.has_witness = true
  }
}

// Keeps track of when the latest session began, and whether it has stopped.
fn Scan.follow_session(edit self, report: Report) {
  start = report.implied_start()

  // After a Stop, it takes a report that can't be late to show that a session is going.
  if @stop is some(stop) {
    if not report.is_firm() or (start < stop.at and stop.is_final()) { return }
  }

  if report.age is not none or @began is none { @began = max(@began else start, start) }
  @stop = if report.kind is :stop { report } else { none }
}
