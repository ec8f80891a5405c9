// The proof that a whole session has the router's true count. Throughout, `truth` gives how many
// bytes had really passed in one direction when each report was made.
part of sessions

// This holds however often the counter wraps, whichever of the reports have Gigawords, and in
// whatever order those of one second were made.
pub proof fn a_session_has_its_true_count(
  draft: Draft,
  router: Str,
  id: Str,
  restarts: [Time],
  direction: Direction,
  truth: fn(Report) -> Int,
) {
  require draft.reports.all(report => report.time_from(draft.start) >= draft.start)
  require not draft.reports.is_empty()
  require never_falls(draft, truth)
  require every report in draft.reports { is_faithful(report, draft, direction, truth) }
  require every report in draft.reports {
    is_undenied(report, draft.reports, draft.start, direction, truth)
  }

  claim if draft.close(router, id, restarts) returns session {
    billed = session.totals().bytes(direction)
    (any last in draft.reports {
      made_at(last, draft.start) == session.end() and billed == truth(last)
    })
      and every report in draft.reports {
        if made_at(report, draft.start) <= session.end() { truth(report) <= billed }
      }
  }

  if draft.close(router, id, restarts) returns session {
    counted = draft.counted_reports()
    prove every index in 0..counted.size {
      hides_no_wrap(index, counted, draft.start, direction, truth)
    } by {
      nearest_report_will_do(index, counted, draft, direction, truth)
    }

    counts = counts_of(draft.start, counted, direction)
    prove every size in 0..=counted.size { counts[size] <= highest(size, counted, truth) } by {
      count_is_true(size, counted, counts, draft.start, direction, truth)
    }

    count_is_true(counted.size, counted, counts, draft.start, direction, truth)
    highs_end_at_the_highest(counted.size, session.readings, counts, direction)
    highest_is_last(counted, draft, truth)
  }
}

spec fn never_falls(draft: Draft, truth: fn(Report) -> Int) -> Bool {
  every first in draft.reports {
    truth(first) >= 0 and every second in draft.reports {
      if made_at(first, draft.start) < made_at(second, draft.start) {
        truth(first) <= truth(second)
      }
    }
  }
}

// Without Gigawords, under 4 GiB must have passed since the session's start or an earlier second's
// report.
spec fn is_faithful(
  report: Report,
  draft: Draft,
  direction: Direction,
  truth: fn(Report) -> Int,
) -> Bool {
  at = made_at(report, draft.start)
  counter = report.counter(direction)
  counter.shows(truth(report))
    and (counter.has_gigawords or truth(report) < gigaword or any other in draft.reports {
      made_at(other, draft.start) < at and truth(report) < truth(other) + gigaword
    })
}

// A count that has wrapped and lacks Gigawords isn't above a full count of its own second, which
// could be taken to deny the wrap.
spec fn is_undenied(
  report: Report,
  all: [Report],
  start: Time,
  direction: Direction,
  truth: fn(Report) -> Int,
) -> Bool {
  report.counter(direction).has_gigawords or truth(report) < gigaword or every other in all {
    if other.counter(direction).is_full_count()
        and made_at(other, start) == made_at(report, start) {
      truth(report) <= truth(other)
    }
  }
}

// Returns the highest true count among the first `size` reports.
spec fn highest(size: Int, counted: [Report], truth: fn(Report) -> Int) -> Int {
  require 0 <= size <= counted.size
  claim result >= 0, every index in 0..size { truth(counted[index]) <= result }
  claim result == 0 or any index in 0..size { truth(counted[index]) == result }

  if size == 0 {
    0
  } else {
    max(highest(size - 1, counted, truth), truth(counted[size - 1]))
  }
}

// As `is_faithful`, but measured from the last second that had a report, which is how the counters
// are read.
spec fn hides_no_wrap(
  index: Int,
  counted: [Report],
  start: Time,
  direction: Direction,
  truth: fn(Report) -> Int,
) -> Bool {
  require 0 <= index < counted.size

  before = highest(first_of_second(index, counted, start), counted, truth)
  now = truth(counted[index])
  counter = counted[index].counter(direction)
  counter.shows(now) and before <= now and (counter.has_gigawords or now < before + gigaword)
}

proof fn highest_is_last(counted: [Report], draft: Draft, truth: fn(Report) -> Int) {
  require counted.size > 0, is_in_order(draft.start, counted), never_falls(draft, truth)
  require every report in counted { draft.reports.has(report) }

  claim any last in draft.reports {
    made_at(last, draft.start) == made_at(counted[counted.size - 1], draft.start)
      and highest(counted.size, counted, truth) == truth(last)
  }
}

proof fn nearest_report_will_do(
  index: Int,
  counted: [Report],
  draft: Draft,
  direction: Direction,
  truth: fn(Report) -> Int,
) {
  require 0 <= index < counted.size, is_in_order(draft.start, counted)
  require every report in draft.reports {
    if made_at(report, draft.start) <= made_at(counted[counted.size - 1], draft.start) {
      counted.has(report)
    }
  }

  require every report in counted { draft.reports.has(report) }
  require never_falls(draft, truth), is_faithful(counted[index], draft, direction, truth)

  claim hides_no_wrap(index, counted, draft.start, direction, truth)
}

// A count may lag while a full count is still to come, but it's never too high.
proof fn count_is_true(
  size: Int,
  counted: [Report],
  counts: [ByteCount],
  start: Time,
  direction: Direction,
  truth: fn(Report) -> Int,
) {
  require 0 <= size <= counted.size, are_counts(counts, counted, start, direction)
  require is_in_order(start, counted)
  require every i in 0..counted.size { hides_no_wrap(i, counted, start, direction, truth) }
  require every report in counted { is_undenied(report, counted, start, direction, truth) }
  decreases size

  claim counts[size] <= highest(size, counted, truth)
  claim if size > 0 {
    every i in first_of_second(size - 1, counted, start)..size {
      if counted[i].counter(direction).has_gigawords or truth(counted[i]) < gigaword {
        counts[size] >= truth(counted[i])
      }
    }
  }

  claim if next_full_count(size, counted, direction) == counted.size {
    counts[size] == highest(size, counted, truth)
  }

  if size > 0 {
    index = size - 1
    count_is_true(index, counted, counts, start, direction, truth)
    count_is_true(first_of_second(index, counted, start), counted, counts, start, direction, truth)
    prove is_read(index, counted, counts, start, direction)
    prove hides_no_wrap(index, counted, start, direction, truth)
  }
}

proof fn highs_end_at_the_highest(
  size: Int,
  readings: [Reading],
  counts: [ByteCount],
  direction: Direction,
) {
  require 0 <= size < readings.size, are_highs(readings, counts, direction)
  decreases size

  claim size == 0
    or any index in 0..=size { readings[size].totals.bytes(direction) == counts[index] }

  if size > 0 {
    highs_end_at_the_highest(size - 1, readings, counts, direction)
  }
}
