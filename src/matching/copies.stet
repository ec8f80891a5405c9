// Whether a Stop is another one sent again.
//
// `originals` has dropped the exact repeats. But a router may work out a Stop's age afresh each
// time that it sends it, so these copies are known by their counts. The three tests differ in how
// much more they ask, since a mistake costs their callers more or less.
import ../counters { Counter }
import ../reports { Report, slack_seconds, tolerance_seconds }

// What a Stop's copies all share, and so what to look them up by.
pub type Counts = (Counter, Counter)

pub fn counts_in(report: Report) -> Counts { (report.upload, report.download) }

// The plain test, for joining two of one subscriber's drafts. Their sessions hardly ever end on the
// same bytes, unless they have none.
pub fn is_copy(stop: Report, other: Report) -> Bool {
  stop.kind is :stop and stop.has_bytes() and counts_in(stop) == counts_in(other)
}

// The looser test, for choosing a use of the id. It only keeps a Stop with the earlier use, unless
// a Start shows that it's new, so it also takes one with no bytes that has the same age or start.
pub fn may_be_copy(stop: Report, other: Report) -> Bool {
  counts_in(stop) == counts_in(other)
    and (stop.has_bytes() or stop.age == other.age or starts_apart(stop, other) <= slack_seconds)
}

// The stricter test, for naming a Stop. The other may be anyone's, so a mistake would move bytes
// between subscribers, and a firm date has to bear the copy out.
pub fn is_sure_copy(stop: Report, other: Report) -> Bool {
  is_copy(stop, other) and stop.is_firm() and starts_apart(stop, other) <= tolerance_seconds
}

fn starts_apart(first: Report, second: Report) -> Int {
  (first.implied_start() - second.implied_start()).abs()
}
