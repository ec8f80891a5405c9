// The terms and lemmas of the claims about matching.
part of matching

// `delivered` has all that was `sent`, in any order, and any number of repeats that add no cause.
// `logged` has the same times as `restarts`, in any order and any number of times.
pub proof fn order_and_repeats_change_no_session(
  router: Str,
  id: Str,
  sent: [Report],
  delivered: [Report],
  restarts: [Time],
  logged: [Time],
) {
  require every report in sent { delivered.has(report) }
  require every report in delivered {
    any original in sent {
      report.repeats(original) and reports.adds_no_cause(report, original)
    }
  }

  require every at in restarts { logged.has(at) }
  require every at in logged { restarts.has(at) }

  claim if rebuild(router, id, sent, distinct_restarts(restarts)) returns expected {
    if rebuild(router, id, delivered, distinct_restarts(logged)) returns found { found == expected }
  }

  reports.order_and_repeats_change_nothing(sent, delivered)
  same_members_sorted(distinct_restarts(logged), distinct_restarts(restarts), (a, b) => a < b)
}

// Here every copy may have any causes at all, and only the sessions' own causes can differ.
pub proof fn repeats_change_only_causes(
  router: Str,
  id: Str,
  sent: [Report],
  delivered: [Report],
  restarts: [Time],
  logged: [Time],
) {
  require every report in sent {
    any other in delivered { reports.essence(other) == reports.essence(report) }
  }

  require every report in delivered {
    any original in sent { report.repeats(original) }
  }

  require every at in restarts { logged.has(at) }
  require every at in logged { restarts.has(at) }

  claim if rebuild(router, id, sent, distinct_restarts(restarts)) returns expected {
    if rebuild(router, id, delivered, distinct_restarts(logged)) returns found {
      found.map(session => session.causeless()) == expected.map(session => session.causeless())
    }
  }

  reports.causes_change_no_original(sent, delivered)
  same_members_sorted(distinct_restarts(logged), distinct_restarts(restarts), (a, b) => a < b)
}

spec fn reports_in(drafts: [Draft]) -> [Report] { drafts.flat_map(draft => draft.reports) }

spec fn unnamed(report: Report) -> Report { Report { ..report, subscriber: "" } }

spec fn ageless(report: Report) -> Report { Report { ..report, age: none } }

// A session has only its subscriber's reports, and starts at the earliest time that one implies.
spec fn is_sound(draft: Draft) -> Bool {
  draft.reports.size > 0
    and began(draft.reports[0]) == draft.start
    and every report in draft.reports {
      report.subscriber == draft.subscriber and began(report) >= draft.start
    }
}

// A report with an age and both dates never joins a session that was last heard over 5 minutes
// before the start that it implies. A Start's age is zero.
spec fn bridges_no_gap(draft: Draft) -> Bool {
  every index, report in draft.reports {
    if index > 0 and report.dating is :by_both and report.age is not none {
      any earlier in 0..index {
        began(report) <= sessions.made_at(draft.reports[earlier], draft.start) + 300
      }
    }
  }
}

spec fn can_follow(run: Draft, draft: Draft) -> Bool {
  every report in run.reports {
    if report.dating is :by_both and report.age is not none {
      any earlier in draft.reports {
        began(report) <= sessions.made_at(earlier, draft.start) + 300
      }
    }
  }
}

spec fn agrees_on_start(run: Draft) -> Bool {
  every report in run.reports {
    report.age is none or began(report) <= run.start + slack_seconds
  }
}

// Unlike `implied_start`, this can't overflow.
spec fn began(report: Report) -> Int { report.at - (report.age else 0) }

spec fn is_by_start(in_order: [Report]) -> Bool { in_order.sorted((a, b) => began(a) < began(b)) }

spec fn are_runs(runs: [Draft]) -> Bool {
  runs.sorted((a, b) => a.start < b.start) and every run in runs {
    is_sound(run) and agrees_on_start(run) and run.subscriber == runs[0].subscriber
  }
}

proof fn filter_keeps_order(in_order: [Report], name: Str) {
  require is_by_start(in_order)
  claim is_by_start(in_order.filter(report => report.subscriber == name))
}

proof fn joining_adds_just_the_run(before: [Draft], after: [Draft], index: Int, run: [Report]) {
  require 0 <= index < before.size, after.size == before.size
  require after == before.with_item_at(index, after[index])
  require after[index].reports == before[index].reports + run

  claim every report: Report {
    reports_in(after).count_of(report) == reports_in(before).count_of(report) + run.count_of(report)
  }

  prove after == before[..index] + [after[index]] + before[index + 1..]
}
