// The proofs that order, repeats and causes change no session.
part of matching

// `delivered` has all that was `sent`, in any order, and any number of repeats that add no cause.
// `logged` has the same times as `restarts`, in any order and any number of times.
pub proof fn order_and_repeats_change_no_session(
  router: Str,
  id: Str,
  sent: [Report],
  delivered: [Report],
  restarts: [Time],
  logged: [Time],
) {
  require every report in sent { delivered.has(report) }
  require every report in delivered {
    any original in sent {
      report.repeats(original) and reports.adds_no_cause(report, original)
    }
  }

  require every at in restarts { logged.has(at) }
  require every at in logged { restarts.has(at) }

  claim if rebuild(router, id, sent, distinct_restarts(restarts)) returns expected {
    if rebuild(router, id, delivered, distinct_restarts(logged)) returns found { found == expected }
  }

  reports.order_and_repeats_change_nothing(sent, delivered)
  same_members_sorted(distinct_restarts(logged), distinct_restarts(restarts), (a, b) => a < b)
}

// Here every copy may have any causes at all, and only the sessions' own causes can differ.
pub proof fn repeats_change_only_causes(
  router: Str,
  id: Str,
  sent: [Report],
  delivered: [Report],
  restarts: [Time],
  logged: [Time],
) {
  require every report in sent {
    any other in delivered { reports.essence(other) == reports.essence(report) }
  }

  require every report in delivered {
    any original in sent { report.repeats(original) }
  }

  require every at in restarts { logged.has(at) }
  require every at in logged { restarts.has(at) }

  claim if rebuild(router, id, sent, distinct_restarts(restarts)) returns expected {
    if rebuild(router, id, delivered, distinct_restarts(logged)) returns found {
      found.map(session => session.causeless()) == expected.map(session => session.causeless())
    }
  }

  reports.causes_change_no_original(sent, delivered)
  same_members_sorted(distinct_restarts(logged), distinct_restarts(restarts), (a, b) => a < b)
}
