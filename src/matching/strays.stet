// A stray is a Stop of all zeros that doesn't come right after its subscriber's Start.
//
// Strays are kept out of matching, where they would attract other reports. All that one can give a
// session is its cause.
import ../reports { Report, Time, slack_seconds, tolerance_seconds }
import ../sessions { Draft }

// The strays are in order of date.
pub data Sifted { strays: List<Report>, others: List<Report> }

pub fn sift(take kept: List<Report>) -> Sifted {
  // Only Stops of all zeros are set aside, and every other report is passed on.
  claim every stray in result.strays { stray.is_empty_stop() and (old kept).has(stray) }
  claim result.others == (old kept).filter(report => not result.strays.has(report))

  starts = kept.filter(report => report.kind is :start).sorted_by(start => start.at)
  strays = kept.filter(report => is_stray(report, starts)).sorted_by(stray => stray.at)
  prove every report in kept { strays.has(report) == is_stray(report, starts) }
  kept.retain(report => not is_stray(report, starts))
  Sifted { strays, others: kept }
}

fn is_stray(report: Report, starts: [Report]) -> Bool {
  report.is_empty_stop()
    and not dated_within(starts, report.at - slack_seconds, report.at)
      .any(start => may_be_one_subscriber(start.subscriber, report.subscriber))
}

// Returns the Stops that give a session its causes. A stray does if it came while the session was
// going, or if it may be a copy of the Stop of one that lasted no time.
pub fn stops_for(draft: Draft, strays: [Report]) -> List<Report> {
  end = draft.last_report_time()
  latest = if end == draft.start { end + tolerance_seconds } else { end - slack_seconds - 1 }
  draft.reports.filter(report => report.kind is :stop)
    + dated_within(strays, draft.start, latest)
      .filter(stray => may_be_one_subscriber(stray.subscriber, draft.subscriber))
}

fn dated_within(by_time: [Report], earliest: Time, latest: Time) -> [Report] {
  rest = by_time[by_time.partition_point(report => report.at < earliest)..]
  rest[..rest.partition_point(report => report.at <= latest)]
}

fn may_be_one_subscriber(first: Str, second: Str) -> Bool {
  first == second or first.is_empty() or second.is_empty()
}
