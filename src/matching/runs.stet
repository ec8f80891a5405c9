// Cuts one subscriber's reports into runs. A run's reports agree on when their session began, so
// they always go to the same one.
import ../reports { Report, Time, slack_seconds }
import ../sessions { Draft }
import ./terms { are_runs, began, is_by_start, reports_in }

// A report without an age stays in the current run.
pub fn runs_by_start(in_order: [Report]) -> List<Draft> {
  proved require is_by_start(in_order)
  proved require every report in in_order { report.subscriber == in_order[0].subscriber }

  claim reports_in(result) == in_order, are_runs(result)

  var runs = List<Draft>(), latest_start = 0
  for done, report in in_order {
    invariant reports_in(runs) == in_order[..done], are_runs(runs)
    invariant if runs.last() is some(run) { latest_start <= run.start + slack_seconds }
    invariant every run in runs {
      done > 0
        and run.subscriber == in_order[0].subscriber
        and run.start <= began(in_order[done - 1])
    }

    start = report.implied_start()
    if edit runs.last() is some(run) and (report.age is none or start <= latest_start) {
      run.reports.push(report)
      latest_start = latest_start_with(report, latest_start)
    } else {
      runs.push(Draft { subscriber: report.subscriber, start, reports: [report] })
      latest_start = latest_start_with(report, none)
    }
  }

  runs
}

// Returns the latest start that agrees with a run once it has this report. `so_far` is none if the
// report opens the run.
fn latest_start_with(report: Report, so_far: Time?) -> Time {
  start = report.implied_start()
  usual = so_far else (start + slack_seconds)
  if report.kind is not :stop { return usual }

  // A session may be shorter than the slack, so one that begins at its Stop or later is the next.
  // A Stop with no age shows that only if it opens the run.
  before_stop = report.at - 1
  if report.age is none { so_far else before_stop } else { min(usual, max(before_stop, start)) }
}
