// The terms and lemmas that the claims about matching's steps share.
import ../reports { Report, slack_seconds }
import ../sessions { Draft, made_at }

pub spec fn reports_in(drafts: [Draft]) -> [Report] { drafts.flat_map(draft => draft.reports) }

pub spec fn unnamed(report: Report) -> Report { Report { ..report, subscriber: "" } }

pub spec fn ageless(report: Report) -> Report { Report { ..report, age: none } }

// A session has only its subscriber's reports, and starts at the earliest time that one implies.
pub spec fn is_sound(draft: Draft) -> Bool {
  draft.reports.size > 0
    and began(draft.reports[0]) == draft.start
    and every report in draft.reports {
      report.subscriber == draft.subscriber and began(report) >= draft.start
    }
}

// A report with an age and both dates never joins a session that was last heard over 5 minutes
// before the start that it implies. A Start's age is zero.
pub spec fn bridges_no_gap(draft: Draft) -> Bool {
  every index, report in draft.reports {
    if index > 0 and report.dating is :by_both and report.age is not none {
      any earlier in 0..index {
        began(report) <= made_at(draft.reports[earlier], draft.start) + 300
      }
    }
  }
}

pub spec fn can_follow(run: Draft, draft: Draft) -> Bool {
  every report in run.reports {
    if report.dating is :by_both and report.age is not none {
      any earlier in draft.reports { began(report) <= made_at(earlier, draft.start) + 300 }
    }
  }
}

pub spec fn agrees_on_start(run: Draft) -> Bool {
  every report in run.reports {
    report.age is none or began(report) <= run.start + slack_seconds
  }
}

// Unlike `implied_start`, this can't overflow.
pub spec fn began(report: Report) -> Int { report.at - (report.age else 0) }

pub spec fn is_by_start(in_order: [Report]) -> Bool {
  in_order.sorted((a, b) => began(a) < began(b))
}

pub spec fn are_runs(runs: [Draft]) -> Bool {
  runs.sorted((a, b) => a.start < b.start) and every run in runs {
    is_sound(run) and agrees_on_start(run) and run.subscriber == runs[0].subscriber
  }
}

pub proof fn filter_keeps_order(in_order: [Report], name: Str) {
  require is_by_start(in_order)
  claim is_by_start(in_order.filter(report => report.subscriber == name))
}

pub proof fn joining_adds_just_the_run(before: [Draft], after: [Draft], index: Int, run: [Report]) {
  require 0 <= index < before.size, after.size == before.size
  require after == before.with_item_at(index, after[index])
  require after[index].reports == before[index].reports + run

  claim every report: Report {
    reports_in(after).count_of(report) == reports_in(before).count_of(report) + run.count_of(report)
  }

  prove after == before[..index] + [after[index]] + before[index + 1..]
}
