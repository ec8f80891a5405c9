// One connection, rebuilt from the reports that belong to it.
part denied_wraps, true_counts

import ./causes { Cause, Causes }
import ./counters { ByteCount, Direction, Traffic, gigaword }
import ./reports { Report, Time }

// A session's totals at one time.
pub data Reading { at: Time, totals: Traffic }

pub type Ending =
  | stop
  | restart(at: Time)  // There's no Stop, and the router restarted after the last report.
  | silence            // There's no Stop. Either it was lost, or the session outlasts the logs.

pub type Session {
  pub readonly router: Text,
  pub readonly id: Text,
  pub readonly subscriber: Text,
  pub readonly readings: List<Reading>,
  pub readonly ending: Ending,
  pub readonly has_only_a_start: Bool,
  pub readonly causes: Causes,  // Those of all its Stops, if it's complete.
}
  claim is_history(@readings)

// A history starts from no bytes, and neither its times nor its totals ever go back.
pub spec fn is_history(readings: [Reading]) -> Bool {
  readings.size > 0 and readings[0].totals == Traffic {} and every j in 0..readings.size {
    every i in 0..j {
      readings[i].at <= readings[j].at and readings[i].totals.is_within(readings[j].totals)
    }
  }
}

pub fn Session.start(self) -> Time { @readings[0].at }
pub fn Session.end(self) -> Time { @readings[@readings.size - 1].at }
pub fn Session.totals(self) -> Traffic { @readings[@readings.size - 1].totals }
pub fn Session.is_complete(self) -> Bool { @ending is :stop }

// The reports that have been matched to one session.
pub data Draft { subscriber: Text, start: Time, reports: List<Report> }

pub fn Draft.last_report_time(self) -> Time {
  times = @reports.map(report => report.time_from(@start))
  times.max() else panic("a draft has at least one report")
}

pub fn Draft.next_restart(self, restarts: [Time]) -> Time? {
  first_restart(restarts, @start, @last_report_time())
}

// `restarts` has the times at which the router restarted, in order. The session has no causes yet.
pub fn Draft.close(self, router: Str, id: Str, restarts: [Time]) -> Session {
  require @reports.all(report => report.time_from(@start) >= @start), not @reports.is_empty()

  claim result.router == router, result.id == id, result.subscriber == @subscriber
  claim result.start() == @start

  // It's complete if it has a Stop that's final, or that no report came after.
  claim result.is_complete() == any stop in @reports {
    stop.is_final()
      or (stop.kind is :stop
        and every report in @reports { report.time_from(@start) <= stop.time_from(@start) })
  }

  // It ends at its first final Stop if it has one, and otherwise at its last report.
  claim any report in @reports {
    result.end() == report.time_from(@start) and result.is_complete() == (report.kind is :stop)
  }

  claim every report in @reports {
    if report.is_final() { result.end() <= report.time_from(@start) }
  }

  claim if not @reports.any(report => report.is_final()) {
    every report in @reports { report.time_from(@start) <= result.end() }
  }

  // With Gigawords, nobody is billed for more than the router counted.
  claim is_backed_by(result.totals(), @reports)

  // Up to a report whose Gigawords state a count, no wrap is billed that the router didn't state.
  claim every index, report in @counted_reports() {
    every direction: Direction {
      if report.counter(direction).has_gigawords and report.counter(direction).stated() > 0 {
        was_stated(result.readings[index + 1].totals, @counted_reports(), index, direction)
      }
    }
  }

  // No count that was reported by the session's end is lost.
  claim every report in @reports {
    if report.time_from(@start) <= result.end() { covers(result.totals(), report) }
  }

  // Only a Stop that has counted some time or bytes can make a session lose any.
  claim (any stop in @reports {
    stop.kind is :stop and (stop.age != 0 or stop.upload.stated() + stop.download.stated() > 0)
  }) or every report in @reports { covers(result.totals(), report) }

  claim result.readings == readings_of(@start, @counted_reports())

  counted = @counted_reports()
  last = counted[counted.size - 1]
  ending: Ending = match first_restart(restarts, @start, last.time_from(@start)) {
    _ if last.kind is :stop => :stop
    some(at) => :restart(at)
    none => :silence
  }

  readings = readings_of(@start, counted)
  proof no_denied_wrap_is_billed(
    counted,
    readings,
    counts_of(@start, counted, :upload),
    @start,
    :upload,
  )
  proof no_denied_wrap_is_billed(
    counted,
    readings,
    counts_of(@start, counted, :download),
    @start,
    :download,
  )
  has_only_a_start = @reports.all(report => report.kind is :start)
  Session {
    router,
    id,
    subscriber: @subscriber,
    readings,
    ending,
    has_only_a_start,
    causes: Causes(),
  }
}

// `stated` has each report's causes, by its key.
pub fn Session.with_causes(take self, matched: [Report], stated: [Causes]) -> Session {
  claim result.causeless() == (old self).causeless()

  // It has just its reports' causes if it's complete, and otherwise none.
  claim every cause: Cause {
    result.causes.has(cause) == (result.is_complete() and one_states(cause, matched, stated))
  }

  @causes = if @is_complete() { causes_of(matched, stated) } else { Causes() }
  self
}

pub spec fn Session.causeless(self) -> Session { Session { ..self, causes: Causes() } }

fn causes_of(matched: [Report], stated: [Causes]) -> Causes {
  claim every cause: Cause { result.has(cause) == one_states(cause, matched, stated) }

  var pooled = Causes()
  for report in matched { pooled = pooled.union(stated[report.key]) }

  pooled
}

spec fn one_states(cause: Cause, matched: [Report], stated: [Causes]) -> Bool {
  any report in matched { stated.get(report.key) is some(own) and own.has(cause) }
}

// Returns the reports in the order that they were made, up to the second of the first final Stop.
pub fn Draft.counted_reports(self) -> List<Report> {
  claim result.is_empty() == @reports.is_empty()
  claim every report in result { @reports.has(report) }
  claim is_in_order(@start, result)
  claim if result.last() is some(last) {
    every report in @reports {
      (if report.time_from(@start) <= last.time_from(@start) { result.has(report) })
        and (if report.is_final() { last.time_from(@start) <= report.time_from(@start) })
    }
  }

  claim if result.last() is some(last) and last.kind is not :stop {
    every report in @reports {
      not report.is_final()
        and (if report.kind is :stop { report.time_from(@start) < last.time_from(@start) })
    }
  }

  claim if result.last() is some(last) and not @reports.any(report => report.is_final()) {
    every report in @reports { report.time_from(@start) <= last.time_from(@start) }
  }

  // Within one second the lower count goes first, as it's likelier to have been made first.
  var counted = @reports.sorted_by(
    report => (report.time_from(@start), report.kind is :stop, report.upload, report.download)
  )
  if counted.find_where(report => report.is_final()) is some(first) {
    end = counted[first].time_from(@start)
    last =
      counted.find_last_where(report => report.kind is :stop and report.time_from(@start) == end)
    counted.truncate((last else panic("the first Stop matches")) + 1)
  }

  counted
}

// Unlike `time_from`, this can't overflow.
pub spec fn made_at(report: Report, start: Time) -> Int {
  if report.age is some(age) { start + age } else { report.at }
}

spec fn is_in_order(start: Time, counted: [Report]) -> Bool {
  every i in 1..counted.size { made_at(counted[i - 1], start) <= made_at(counted[i], start) }
}

// Returns the position of the first report that was made in the same second as this one.
spec fn first_of_second(index: Int, counted: [Report], start: Time) -> Int {
  require 0 <= index < counted.size
  claim 0 <= result <= index
  claim every i in result..=index { made_at(counted[i], start) == made_at(counted[index], start) }
  claim result == 0 or made_at(counted[result - 1], start) != made_at(counted[index], start)

  if index == 0 or made_at(counted[index - 1], start) != made_at(counted[index], start) {
    return index
  }

  first_of_second(index - 1, counted, start)
}

fn readings_of(start: Time, counted: [Report]) -> List<Reading> {
  proved require is_in_order(start, counted), counted.size > 0, counted[0].time_from(start) >= start

  claim is_history(result), result.size == counted.size + 1, result[0].at == start
  claim result[counted.size].at == counted[counted.size - 1].time_from(start)
  claim is_backed_by(result[counted.size].totals, counted)
  claim every report in counted { covers(result[counted.size].totals, report) }
  claim every direction: Direction {
    counts_of(start, counted, direction) returns _
      and are_highs(result, counts_of(start, counted, direction), direction)
  }

  uploads = counts_of(start, counted, :upload)
  downloads = counts_of(start, counted, :download)
  var readings: List<Reading> = [Reading { at: start, totals: Traffic {} }]
  for index, report in counted {
    invariant if index > 0 { readings[index].at == counted[index - 1].time_from(start) }

    counts = Traffic { upload: uploads[index + 1], download: downloads[index + 1] }
    totals = counts.at_least(readings[index].totals)
    readings.push(Reading { at: report.time_from(start), totals })
  }

  readings
}

// Returns one direction's count at the start, and then after each report.
fn counts_of(start: Time, counted: [Report], direction: Direction) -> List<ByteCount> {
  claim are_counts(result, counted, start, direction)
  claim every index, report in counted {
    result[index + 1] >= report.counter(direction).least_total()
  }

  claim every count in result {
    count == 0 or any report in counted {
      not report.counter(direction).is_exact() or count <= report.counter(direction).stated()
    }
  }

  ceilings = ceilings_of(counted, direction)
  var counts: List<ByteCount> = [0]
  var settled: ByteCount = 0  // The count before the current second.
  for index, report in counted {
    invariant counts.size == index + 1, counts[0] == 0
    invariant settled
      == counts[if index == 0 { 0 } else { first_of_second(index - 1, counted, start) }]
    invariant every done in 0..index { is_read(done, counted, counts, start, direction) }

    // Nothing says which report of one second came first, so none of them shows a wrap of another.
    is_first = index == 0 or report.time_from(start) != counted[index - 1].time_from(start)
    if is_first { settled = counts[index] }
    count = report.counter(direction).count_after(settled, ceilings[index])
    counts.push(if is_first { count } else { max(count, counts[index]) })
  }

  counts
}

fn ceilings_of(counted: [Report], direction: Direction) -> List<ByteCount?> {
  claim result.size == counted.size
  claim every index in 0..counted.size { is_ceiling(result[index], index, counted, direction) }

  var ceilings: List<ByteCount?> = List.filled(counted.size, none), ceiling: ByteCount? = none
  for index in reverse 0..counted.size {
    invariant if index == counted.size { ceiling is none } else { ceiling == ceilings[index] }

    ceiling = counted[index].counter(direction).ceiling(ceiling)
    ceilings[index] = ceiling
  }

  ceilings
}

// Unless a wrap had to be inferred, the router itself reported at least these totals.
spec fn is_backed_by(totals: Traffic, evidence: [Report]) -> Bool {
  (any report in evidence {
    not report.upload.is_exact() or totals.upload <= report.upload.stated()
  })
    and (any report in evidence {
      not report.download.is_exact() or totals.download <= report.download.stated()
    })
}

// One of the reports up to `last` stated at least this total, with no wrap supposed.
spec fn was_stated(totals: Traffic, counted: [Report], last: Int, direction: Direction) -> Bool {
  require 0 <= last < counted.size

  any index in 0..=last {
    totals.bytes(direction) <= counted[index].counter(direction).least_total()
  }
}

spec fn covers(totals: Traffic, report: Report) -> Bool {
  totals.upload >= report.upload.least_total() and totals.download >= report.download.least_total()
}

// Returns the restart that a session can't have outlasted. A session that began in the same second
// as a restart came after it.
fn first_restart(restarts: [Time], start: Time, last_report: Time) -> Time? {
  restarts.get(restarts.partition_point(at => at <= start or at < last_report))
}
