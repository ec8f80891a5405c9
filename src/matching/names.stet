// Gives each report that names nobody to the subscriber who had its id at the time.
import ../reports { Report, Time, slack_seconds }
import ./copies { Counts, counts_in, is_sure_copy }
import ./terms { is_by_start, unnamed }

// `in_order` is sorted by implied start. If no report has a name, they all stay blank.
pub fn fill_in_subscribers(edit in_order: List<Report>, restarts: [Time]) {
  claim in_order.size == old in_order.size
  claim every index, report in old in_order {
    if report.subscriber.is_empty() {
      unnamed(in_order[index]) == report
    } else {
      in_order[index] == report
    }
  }

  claim in_order.map(report => unnamed(report)) == (old in_order).map(report => unnamed(report))
  claim if is_by_start(old in_order) { is_by_start(in_order) }

  if not in_order.any(report => report.subscriber.is_empty()) { return }
  named = in_order.filter(report => not report.subscriber.is_empty())
  if named.is_empty() { return }
  reopenings = first_starts_after(restarts, named)
  stops = in_order
    .filter(report => report.kind is :stop and report.has_bytes())
    .sorted_by(stop => stop.at)
    .group_by(stop => counts_in(stop))
  for edit report in in_order {
    if not report.subscriber.is_empty() { continue }
    original = original_stop(report, stops) else report
    report.subscriber = holder_of_id(original, named, reopenings)
  }
}

// A Stop that's sent again with a new date and age mustn't go to the id's next holder.
fn original_stop(report: Report, stops: Map<Counts, List<Report>>) -> Report? {
  if report.kind is not :stop or not report.is_firm() { return none }
  (try stops.get(counts_in(report))).first_where(stop => is_sure_copy(report, stop))
}

fn holder_of_id(report: Report, named: [Report], reopenings: [Report]) -> Text {
  if not report.subscriber.is_empty() { return report.subscriber }

  // An age may reach back past a restart, to when someone else had the id.
  passed =
    reopenings.partition_point(start => start.at < report.at and report.may_have_begun_at(start.at))
  if reopenings.get(passed - 1) is some(start) and report.implied_start() <= start.at {
    return start.subscriber
  }

  latest_start = report.implied_start() + slack_seconds
  begun = named.partition_point(other => other.implied_start() <= latest_start)
  named[max(begun - 1, 0)].subscriber
}

// Returns the first firm Start after each restart.
fn first_starts_after(restarts: [Time], in_order: [Report]) -> List<Report> {
  var found = List<Report>(), seen = 0
  for start in in_order.filter(report => report.is_firm_start()) {
    passed = restarts.partition_point(at => at <= start.at)
    if passed > seen { found.push(start) }
    seen = passed
  }

  found
}
