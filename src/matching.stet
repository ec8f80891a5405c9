// Decides which reports belong to one session.
//
// Routers reuse session ids, above all after a restart, so an id isn't enough. A session's reports
// also agree on when it began. But a late report implies a late start too, and taking it for a new
// session would count its bytes twice. So a later start opens a session only on further evidence.
//
// The reports of one router and id go through these steps. Each names the module with its rules.
//
// 1. Repeats are dropped (reports).
// 2. The causes are set aside, and so are the stray Stops of all zeros (matching/strays).
// 3. False ages are taken away (matching/ages).
// 4. Nameless reports get a name (matching/names), and the reports are split by subscriber.
// 5. Those are split into the id's uses, wherever it was plainly used again (matching/reuses).
// 6. Each use's reports are cut into runs that agree on their start (matching/runs).
// 7. Each run opens a session, or joins an earlier one that it fits (matching/joins).
// 8. Each session is closed, and gets its causes back (sessions).
part matching_proofs

import ./matching/ages { without_false_ages }
import ./matching/joins { join_runs }
import ./matching/names { fill_in_subscribers }
import ./matching/reuses
import ./matching/runs { runs_by_start }
import ./matching/strays { Sifted, sift, stops_for }
import ./matching/terms {
  bridges_no_gap, filter_keeps_order, is_by_start, is_sound, reports_in, unnamed,
}
import ./reports { Report, Time, originals, without_causes }
import ./sessions { Draft, Session }

// Takes the reports that have one router and session id, and that router's `distinct_restarts`.
pub fn rebuild(router: Str, id: Str, delivered: [Report], restarts: [Time]) -> List<Session> {
  claim result == sessions_of(router, id, originals(delivered), restarts)

  sessions_of(router, id, originals(delivered), restarts)
}

// Steps 2 and 8, around the others.
fn sessions_of(router: Str, id: Str, take kept: List<Report>, restarts: [Time]) -> List<Session> {
  spec parts = sift(without_causes(old kept))
  spec drafts = drafts_of(parts.others, restarts)
  claim result.size == drafts.size
  claim every index, draft in drafts {
    result[index] == draft.close(router, id, restarts)
      .with_causes(stops_for(draft, parts.strays), (old kept).map(report => report.causes))
  }

  // The causes are set aside until the sessions are made, so that none can change a session.
  stated = kept.map(report => report.causes)
  Sifted { strays, others } = take sift(without_causes(kept))
  drafts_of(others, restarts)
    .map(draft => draft.close(router, id, restarts).with_causes(stops_for(draft, strays), stated))
}

// Steps 3 to 7.
fn drafts_of(take kept: List<Report>, restarts: [Time]) -> List<Draft> {
  // Stops with zeros for their age and bytes never make a session by themselves.
  claim every draft in result {
    any report in draft.reports {
      report.kind is not :stop
        or report.age != 0
        or report.upload.stated() + report.download.stated() > 0
    }
  }

  // But for those, nothing is left out.
  claim result == match_up(without_false_ages(old kept), restarts)
    .filter(draft => draft.reports.any(report => not report.is_empty_stop()))

  var matched = match_up(without_false_ages(kept), restarts)
  matched.retain(draft => draft.reports.any(report => not report.is_empty_stop()))
  matched
}

// Steps 4 to 7.
fn match_up(take kept: List<Report>, restarts: [Time]) -> List<Draft> {
  // Each report is in exactly one session, unchanged but for a name that it lacked.
  claim is_permutation(
    reports_in(result).map(report => unnamed(report)),
    (old kept).map(report => unnamed(report)),
  )

  // That session is its own subscriber's.
  claim every report in old kept {
    report.subscriber.is_empty() or reports_in(result).has(report)
  }

  claim every draft in result { is_sound(draft) }
  claim every draft in result { bridges_no_gap(draft) }

  // A report with no age goes with those before it, and not with a Start of the same second.
  kept.sort_by(report => (report.implied_start(), report.age is not none))
  spec sorted = kept
  prove is_by_start(kept)
  fill_in_subscribers(edit kept, restarts)

  var drafts = List<Draft>()
  by_subscriber = kept.group_by(report => report.subscriber)
  for name, own in by_subscriber {
    invariant every draft in drafts { is_sound(draft) and bridges_no_gap(draft) }
    invariant every report: Report {
      reports_in(drafts).count_of(report)
        == if _rest.has(report.subscriber) { 0 } else { kept.count_of(report) }
    }

    prove own == kept.filter(report => report.subscriber == name)
    proof filter_keeps_order(kept, name)
    drafts.append(match_uses(own, restarts))
  }

  prove is_permutation(reports_in(drafts), kept)
  proof permutation_map(reports_in(drafts), kept, report => unnamed(report))
  proof permutation_map(sorted, old kept, report => unnamed(report))
  drafts
}

// Steps 5 to 7, for one subscriber's reports.
fn match_uses(own: [Report], restarts: [Time]) -> List<Draft> {
  proved require is_by_start(own)
  proved require every report in own { report.subscriber == own[0].subscriber }

  claim every report: Report { reports_in(result).count_of(report) == own.count_of(report) }
  claim every draft in result { is_sound(draft) and bridges_no_gap(draft) }

  reused = reuses.find(own, restarts)
  var drafts = List<Draft>()

  // The loop below would give the same, but most ids are used once, and grouping copies reports.
  if reused.count() == 0 {
    join_runs(edit drafts, runs_by_start(own), none, reused, restarts)
    return drafts
  }

  by_use = own.group_by(report => reused.use_of(report))
  for number in 0..reused.count() + 1 {
    invariant every draft in drafts {
      own.size > 0
        and is_sound(draft)
        and bridges_no_gap(draft)
        and draft.subscriber == own[0].subscriber
    }

    invariant every report: Report {
      reports_in(drafts).count_of(report)
        == if own.has(report) and reused.use_of(report) < number { own.count_of(report) } else { 0 }
    }

    in_use = by_use.get(number) else continue
    runs = runs_by_start(in_use)
    prove runs.size > 0 and runs[0].subscriber == own[0].subscriber
    join_runs(edit drafts, runs, reused.opened_at(number), reused, restarts)
  }

  drafts
}

// Returns the times of a router's restarts in order, and each just once.
pub fn distinct_restarts(logged: [Time]) -> List<Time> {
  claim result.strictly_sorted((a, b) => a < b)
  claim every at in logged { result.has(at) }
  claim every at in result { logged.has(at) }

  Set.of(logged).keys().sorted()
}
