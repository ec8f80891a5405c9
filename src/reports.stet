// What a router says about a session, and which of its reports are repeats.
part reports_proofs

import ./causes { Cause, Causes }
import ./counters { Counter, Direction }

// Seconds since 1970, which is as fine as RADIUS measures.
pub type Time = Int

// Times and ages are rounded separately, so punctual reports can disagree by a few seconds.
pub const slack_seconds = 5

// How far a report's implied start may be from a time that its router vouches for.
pub const tolerance_seconds = 300

// An Accounting-On or an Accounting-Off. Either shows that the router's sessions are over.
pub data Notice { router: Text, at: Time, is_shutdown: Bool }

pub type Kind = start | interim | stop

// What the router said of when it made a report, from the least to the most.
pub type Dating =
  | undated   // The report's time is just its arrival.
  | by_clock  // It has an Event-Timestamp that's believed.
  | by_delay  // It has an Acct-Delay-Time.
  | by_both

// Tells a report from the others of its router and id: it's the report's place among their
// `originals`. Matching reorders reports, and may change their names and ages, so what's kept aside
// about one, such as its causes, is found again by its key.
pub type ReportKey = Int

pub data Report {
  subscriber: Text,  // This is empty if the report names nobody.
  kind: Kind,
  at: Time,
  dating: Dating = :undated,
  age: u32?,  // How many seconds the session had lasted.
  upload: Counter = Counter {},
  download: Counter = Counter {},
  causes: Causes = Causes(),  // Only a Stop has any. It has several if its copies disagree.
  key: ReportKey = 0,         // `originals` sets this.
}

// Returns the latest time at which the session can have begun. A late report makes this late too.
pub fn Report.implied_start(self) -> Time {
  if @age is some(age) { @at - Int(age) } else { @at }
}

// Returns when the counters were read. The session's age gives that however late the report came.
pub fn Report.time_from(self, start: Time) -> Time {
  if @age is some(age) { start + Int(age) } else { @at }
}

pub fn Report.has_delay(self) -> Bool { @dating is :by_delay | :by_both }

// A report with an age and both dates is taken at its word. A Start's age is zero.
pub fn Report.is_firm(self) -> Bool { @dating is :by_both and @age is not none }

pub fn Report.is_firm_start(self) -> Bool { @kind is :start and @is_firm() }

// Returns true if a firm report could be from a session that began no earlier than `start`.
pub fn Report.may_have_begun_at(self, start: Time) -> Bool {
  @is_firm() and @at >= start and @implied_start() >= start - tolerance_seconds
}

pub fn Report.has_bytes(self) -> Bool { @upload.stated() > 0 or @download.stated() > 0 }

// A Stop of all zeros may be a refused login, or from a server that only took a session for stale.
pub fn Report.is_empty_stop(self) -> Bool { @kind is :stop and @age == 0 and not @has_bytes() }

pub fn Report.is_final(self) -> Bool { @kind is :stop and not @is_empty_stop() }

pub fn Report.counter(self, direction: Direction) -> Counter {
  match direction {
    :upload => @upload
    :download => @download
  }
}

// A copy may be dated by when it was sent again, so it's known by its contents. Reports that count
// no bytes, such as Starts, look alike in different sessions, and so need the same time too.
pub fn Report.repeats(self, original: Report) -> Bool {
  // A repeat differs only in its date and cause, and a later copy that counts any bytes always is
  // one.
  spec is_copy = self == Report { ..original, at: @at, dating: @dating, causes: @causes, key: @key }
  claim if result { is_copy }
  claim if self == original { result }
  claim if is_copy and @at > original.at {
    result == (@upload.octets + @upload.gigawords + @download.octets + @download.gigawords > 0)
  }

  comes_after = if @at == original.at {
    Int(@dating) <= Int(original.dating)
  } else {
    @has_bytes() and @at > original.at
  }

  @subscriber == original.subscriber
    and @kind == original.kind
    and @age == original.age
    and @upload == original.upload
    and @download == original.download
    and comes_after
}

// The time comes last, so that sorting puts a report just before its repeats.
fn Report.sorts_before(self, other: Report) -> Bool { @sort_key() < other.sort_key() }

fn Report.sort_key(self) -> (Int, Int, Counter, Counter, Str, Time, Int) {
  age = if @age is some(seconds) { Int(seconds) } else { -1 }
  (age, Int(@kind), @upload, @download, @subscriber[..], @at, -Int(@dating))
}

// Takes the reports that have one router and session id, and returns the earliest copy of each, in
// an order that doesn't depend on how they arrived. Each gets the causes of all its copies.
pub fn originals(reports: [Report]) -> List<Report> {
  claim result.strictly_sorted((a, b) => a.sorts_before(b))
  claim every report in result { is_original(report, reports) }
  claim every report in result { has_copies_causes(report, reports) }
  claim every position, report in result { report.key == position }
  claim every report in reports {
    any original in result { report.repeats(original) }
  }

  var sorted = copy reports
  sorted.sort_with((a, b) => a.sorts_before(b))
  var kept = List<Report>()
  for index, report in sorted {
    invariant kept.strictly_sorted((a, b) => a.sorts_before(b))
    invariant every original in kept {
      any done in sorted[..index] { essence(done) == essence(original) }
    }

    invariant every original in kept { has_copies_causes(original, sorted[..index]) }
    invariant every original in kept { is_original(original, sorted) }
    invariant every position, original in kept { original.key == position }
    invariant every done in sorted[..index] {
      any original in kept { done.repeats(original) }
    }

    proof one_more_report(sorted, index)
    prove every earlier in 0..kept.size - 1 { not report.repeats(kept[earlier]) } by {
      prove not report.sorts_before(kept[kept.size - 1])
      repeats_are_adjacent(kept[earlier], kept[kept.size - 1], report, sorted)
    }

    if edit kept.last() is some(original) and report.repeats(original) {
      original.causes = original.causes.union(report.causes)
    } else {
      prove every original in kept { not report.repeats(original) }
      prove every done in sorted[..index] { not report.repeats(done) }
      prove every done in sorted[..index] { not done.repeats(report) }
      prove every cause: Cause { not a_copy_has(cause, essence(report), sorted[..index]) }
      prove is_original(report, sorted)
      kept.push(Report { ..report, key: kept.size })
    }
  }

  prove every original in kept { has_copies_causes(original, reports) } by {
    copies_are_kept(essence(original), sorted, reports)
    copies_are_kept(essence(original), reports, sorted)
  }

  kept
}

pub fn without_causes(take reports: List<Report>) -> List<Report> {
  claim result == (old reports).map(report => Report { ..report, causes: Causes() })

  for edit report in reports { report.causes = Causes() }
  reports
}

test "the earliest copy of a report is kept" {
  first = Report { subscriber: "ana", kind: :stop, at: 60, age: 60, upload: Counter { octets: 9 } }
  expect originals([Report { ..first, at: 5000 }, first, first]) == [first]
}

test "Starts at different times may be different sessions" {
  first = Report { subscriber: "ana", kind: :start, at: 0, age: 0 }
  second = Report { ..first, at: 5000 }
  expect originals([second, first, second]) == [first, Report { ..second, key: 1 }]
}

test "of two copies with one time, the one that the router dated best is kept" {
  copies =
    Dating.all.map(dating => Report { subscriber: "ana", kind: :start, at: 0, dating, age: 0 })
  best = each(1..copies.size)
  expect originals(copies[..best + 1]) == [copies[best]]
}

test "copies of a Stop that disagree on its cause are one report, with every cause" {
  plain = Report { subscriber: "ana", kind: :stop, at: 60, age: 60, upload: Counter { octets: 9 } }
  reset = Report { ..plain, at: each(60, 5000), causes: Causes.of([:admin_reset]) }
  lost = Report { ..plain, causes: Causes.of([:lost_carrier]) }
  expect originals([reset, plain, lost])
    == [Report { ..plain, causes: Causes.of([:admin_reset, :lost_carrier]) }]
}
