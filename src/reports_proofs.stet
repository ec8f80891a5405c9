// The terms and lemmas of the claims about repeats.
part of reports

// `delivered` has all that was `sent`, in any order, and any number of repeats that add no cause.
pub proof fn order_and_repeats_change_nothing(sent: [Report], delivered: [Report]) {
  require every report in sent { delivered.has(report) }
  require every report in delivered {
    any original in sent { report.repeats(original) and adds_no_cause(report, original) }
  }

  claim originals(delivered) == originals(sent)

  causes_change_no_original(sent, delivered)
  found = originals(delivered)
  expected = originals(sent)
  prove every index in 0..found.size { found[index] == expected[index] } by {
    prove essence(found[index]) == essence(expected[index])
    copies_are_kept(essence(expected[index]), sent, delivered)
    repeats_add_no_cause(essence(expected[index]), sent, delivered)
    causes.same_members_are_equal(found[index].causes, expected[index].causes)
  }
}

proof fn repeats_add_no_cause(first: Report, sent: [Report], delivered: [Report]) {
  require is_original(first, sent)
  require every report in delivered {
    any original in sent { report.repeats(original) and adds_no_cause(report, original) }
  }

  claim every cause: Cause {
    if a_copy_has(cause, first, delivered) { a_copy_has(cause, first, sent) }
  }
}

pub spec fn adds_no_cause(report: Report, original: Report) -> Bool {
  every cause: Cause {
    if report.causes.has(cause) { original.causes.has(cause) }
  }
}

// Here the reports and their repeats may have any causes at all.
pub proof fn causes_change_no_original(sent: [Report], delivered: [Report]) {
  require every report in sent {
    any other in delivered { essence(other) == essence(report) }
  }

  require every report in delivered {
    any original in sent { report.repeats(original) }
  }

  claim originals(delivered).map(report => essence(report))
    == originals(sent).map(report => essence(report))
  claim without_causes(originals(delivered)) == without_causes(originals(sent))

  same_members_sorted(
    originals(delivered).map(report => essence(report)),
    originals(sent).map(report => essence(report)),
    (a, b) => a.sorts_before(b),
  )
}

// All that the router said but its cause.
pub spec fn essence(report: Report) -> Report { Report { ..report, causes: Causes(), key: 0 } }

spec fn is_original(report: Report, reports: [Report]) -> Bool {
  (any other in reports { essence(other) == essence(report) }) and every other in reports {
    if report.repeats(other) { essence(other) == essence(report) }
  }
}

spec fn has_copies_causes(original: Report, reports: [Report]) -> Bool {
  every cause: Cause {
    original.causes.has(cause) == a_copy_has(cause, essence(original), reports)
  }
}

spec fn a_copy_has(cause: Cause, original: Report, reports: [Report]) -> Bool {
  opaque
  any report in reports { report.repeats(original) and report.causes.has(cause) }
}

proof fn one_more_report(reports: [Report], index: Int) {
  require 0 <= index < reports.size
  claim every cause: Cause, original: Report {
    a_copy_has(cause, original, reports[..index + 1])
      == (a_copy_has(cause, original, reports[..index])
        or (reports[index].repeats(original) and reports[index].causes.has(cause)))
  }
}

proof fn copies_are_kept(original: Report, from: [Report], to: [Report]) {
  require every report in from { to.has(report) }
  claim every cause: Cause {
    if a_copy_has(cause, original, from) { a_copy_has(cause, original, to) }
  }
}

proof fn repeats_are_adjacent(first: Report, second: Report, later: Report, reports: [Report]) {
  require is_original(first, reports), is_original(second, reports)
  require first.sorts_before(second), not later.sorts_before(second)
  claim not later.repeats(first)
}
