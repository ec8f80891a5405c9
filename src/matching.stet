// Decides which reports belong to one session.
//
// Routers reuse session ids, above all after a restart, so an id isn't enough. A session's reports
// also agree on when it began. But a late report implies a late start too, and taking it for a new
// session would count its bytes twice. So a later start opens a session only on further evidence.
part matching_proofs

import ./matching/ages { without_false_ages }
import ./matching/fits {
  adds_a_wrap, can_hold, follows_restart, is_same_stop, joined, overlaps, spans,
}
import ./matching/names { fill_in_subscribers }
import ./matching/strays { Sifted, sift, stops_for }
import ./matching/terms {
  agrees_on_start, are_runs, began, bridges_no_gap, can_follow, filter_keeps_order, is_by_start,
  is_sound, joining_adds_just_the_run, reports_in, unnamed,
}
import ./reports { Report, Time, originals, slack_seconds, without_causes }
import ./reuses { Reuses }
import ./sessions { Draft, Session }

// If two sessions with one id began this close together, a late report could well be from either.
const rival_seconds = 3600

// Takes the reports that have one router and session id, and that router's `distinct_restarts`.
pub fn rebuild(router: Str, id: Str, delivered: [Report], restarts: [Time]) -> List<Session> {
  claim result == sessions_of(router, id, originals(delivered), restarts)

  sessions_of(router, id, originals(delivered), restarts)
}

fn sessions_of(router: Str, id: Str, take kept: List<Report>, restarts: [Time]) -> List<Session> {
  spec parts = sift(without_causes(old kept))
  spec drafts = drafts_of(parts.others, restarts)
  claim result.size == drafts.size
  claim every index, draft in drafts {
    result[index] == draft.close(router, id, restarts)
      .with_causes(stops_for(draft, parts.strays), (old kept).map(report => report.causes))
  }

  // The causes are set aside until the sessions are made, so that none can change a session.
  stated = kept.map(report => report.causes)
  Sifted { strays, others } = take sift(without_causes(kept))
  drafts_of(others, restarts)
    .map(draft => draft.close(router, id, restarts).with_causes(stops_for(draft, strays), stated))
}

fn drafts_of(take kept: List<Report>, restarts: [Time]) -> List<Draft> {
  // Stops with zeros for their age and bytes never make a session by themselves.
  claim every draft in result {
    any report in draft.reports {
      report.kind is not :stop
        or report.age != 0
        or report.upload.stated() + report.download.stated() > 0
    }
  }

  // But for those, nothing is left out.
  claim result == match_up(without_false_ages(old kept), restarts)
    .filter(draft => draft.reports.any(report => not report.is_empty_stop()))

  var matched = match_up(without_false_ages(kept), restarts)
  matched.retain(draft => draft.reports.any(report => not report.is_empty_stop()))
  matched
}

// Returns the times of a router's restarts in order, and each just once.
pub fn distinct_restarts(logged: [Time]) -> List<Time> {
  claim result.strictly_sorted((a, b) => a < b)
  claim every at in logged { result.has(at) }
  claim every at in result { logged.has(at) }

  Set.of(logged).keys().sorted()
}

fn match_up(take kept: List<Report>, restarts: [Time]) -> List<Draft> {
  // Each report is in exactly one session, unchanged but for a name that it lacked.
  claim is_permutation(
    reports_in(result).map(report => unnamed(report)),
    (old kept).map(report => unnamed(report)),
  )

  // That session is its own subscriber's.
  claim every report in old kept {
    report.subscriber.is_empty() or reports_in(result).has(report)
  }

  claim every draft in result { is_sound(draft) }
  claim every draft in result { bridges_no_gap(draft) }

  // A report with no age goes with those before it, and not with a Start of the same second.
  kept.sort_by(report => (report.implied_start(), report.age is not none))
  spec sorted = kept
  prove is_by_start(kept)
  fill_in_subscribers(edit kept, restarts)

  var drafts = List<Draft>()
  by_subscriber = kept.group_by(report => report.subscriber)
  for name, own in by_subscriber {
    invariant every draft in drafts { is_sound(draft) and bridges_no_gap(draft) }
    invariant every report: Report {
      reports_in(drafts).count_of(report)
        == if _rest.has(report.subscriber) { 0 } else { kept.count_of(report) }
    }

    prove own == kept.filter(report => report.subscriber == name)
    proof filter_keeps_order(kept, name)
    drafts.append(match_uses(own, restarts))
  }

  prove is_permutation(reports_in(drafts), kept)
  proof permutation_map(reports_in(drafts), kept, report => unnamed(report))
  proof permutation_map(sorted, old kept, report => unnamed(report))
  drafts
}

// Takes one subscriber's reports, and matches those of each use of the id in turn.
fn match_uses(own: [Report], restarts: [Time]) -> List<Draft> {
  proved require is_by_start(own)
  proved require every report in own { report.subscriber == own[0].subscriber }

  claim every report: Report { reports_in(result).count_of(report) == own.count_of(report) }
  claim every draft in result { is_sound(draft) and bridges_no_gap(draft) }

  reused = reuses.find(own, restarts)
  var drafts = List<Draft>()
  if reused.count() == 0 {
    join_runs(edit drafts, runs_by_start(own), 0, reused, restarts)
    return drafts
  }

  by_use = own.group_by(report => reused.use_of(report))
  for number in 0..reused.count() + 1 {
    invariant every draft in drafts {
      own.size > 0
        and is_sound(draft)
        and bridges_no_gap(draft)
        and draft.subscriber == own[0].subscriber
    }

    invariant every report: Report {
      reports_in(drafts).count_of(report)
        == if own.has(report) and reused.use_of(report) < number { own.count_of(report) } else { 0 }
    }

    in_use = by_use.get(number) else continue
    runs = runs_by_start(in_use)
    prove runs.size > 0 and runs[0].subscriber == own[0].subscriber
    join_runs(edit drafts, runs, number, reused, restarts)
  }

  drafts
}

// Cuts the reports into runs that agree on their start. One without an age stays in the current
// run.
fn runs_by_start(in_order: [Report]) -> List<Draft> {
  proved require is_by_start(in_order)
  proved require every report in in_order { report.subscriber == in_order[0].subscriber }

  claim reports_in(result) == in_order, are_runs(result)

  var runs = List<Draft>(), latest_start = 0
  for done, report in in_order {
    invariant reports_in(runs) == in_order[..done], are_runs(runs)
    invariant if runs.last() is some(run) { latest_start <= run.start + slack_seconds }
    invariant every run in runs {
      done > 0
        and run.subscriber == in_order[0].subscriber
        and run.start <= began(in_order[done - 1])
    }

    start = report.implied_start()
    if edit runs.last() is some(run) and (report.age is none or start <= latest_start) {
      run.reports.push(report)
    } else {
      runs.push(Draft { subscriber: report.subscriber, start, reports: [report] })

      // A Stop with no age says when its session ended, so a later start doesn't agree with it.
      is_over = report.kind is :stop and report.age is none
      latest_start = if is_over { start - 1 } else { start + slack_seconds }
    }

    // A session may be shorter than the slack, and its Stop mustn't end the next one too.
    if report.kind is :stop and report.age is not none {
      latest_start = min(latest_start, max(report.at - 1, start))
    }
  }

  runs
}

// Takes the runs of one use of the id. Each either opens a session or joins an earlier one.
fn join_runs(
  edit drafts: List<Draft>,
  take runs: List<Draft>,
  number: Int,
  reused: Reuses,
  restarts: [Time],
) {
  proved require are_runs(runs)
  proved require every draft in drafts { is_sound(draft) and bridges_no_gap(draft) }
  proved require every draft in drafts {
    every run in runs { draft.subscriber == run.subscriber }
  }

  claim every report: Report {
    reports_in(drafts).count_of(report)
      == reports_in(old drafts).count_of(report) + reports_in(old runs).count_of(report)
  }

  claim every draft in drafts { is_sound(draft) and bridges_no_gap(draft) }
  claim every draft in drafts {
    every run in old runs { draft.subscriber == run.subscriber }
  }

  first_of_use = reused.opened_at(number).map(at => count_heard_by(at, drafts)) else 0
  for done, run in take runs {
    invariant every report: Report {
      reports_in(drafts).count_of(report)
        == reports_in(old drafts).count_of(report) + reports_in((old runs)[..done]).count_of(report)
    }

    invariant every draft in drafts {
      is_sound(draft)
        and bridges_no_gap(draft)
        and every other in old runs { draft.subscriber == other.subscriber }
    }

    stays = first_of_use > 0 and stays_in_its_use(run, drafts[first_of_use..], reused, restarts)
    first = if stays { first_of_use } else { 0 }
    match find_session(run, drafts[first..], restarts).map(offset => first + offset) {
      some(index) if drafts[index].start <= run.start => {
        spec before = drafts
        drafts[index].reports.extend(run.reports)
        proof joining_adds_just_the_run(before, drafts, index, run.reports)
      }
      else => drafts.push(run)
    }
  }
}

// A draft that only has later reports, whose ages reach far back, isn't an earlier session.
fn count_heard_by(time: Time, drafts: [Draft]) -> Int {
  last = drafts.find_last_where(draft => draft.reports.any(report => report.at <= time))
  last.map(index => index + 1) else 0
}

// `in_use` has the sessions so far in the run's use of the id.
fn stays_in_its_use(run: Draft, in_use: [Draft], reused: Reuses, restarts: [Time]) -> Bool {
  if run.reports.any(report => reused.tie(report) is :certain) { return true }
  run.reports.any(report => reused.tie(report) is :likely)
    and in_use.last() is some(latest)
    and can_hold(latest, run, restarts)
}

// Returns which of the earlier sessions a run belongs to, or none if it's a new one.
fn find_session(run: Draft, earlier: [Draft], restarts: [Time]) -> Int? {
  proved require agrees_on_start(run)

  claim if result is some(index) {
    0 <= index < earlier.size and can_follow(run, earlier[index])
  }

  // However late it is, a run never opens a session while the latest is known to have been going.
  claim if earlier.last() is some(going) {
    every report in going.reports {
      if run.start + 5 < report.time_from(going.start) { result is not none }
    }
  }

  latest = try earlier.last()
  is_late = overlaps(run, latest)
  if is_late and earlier.size == 1 { return 0 }
  if not is_late and has_confirmed_start(run, latest, restarts) {
    is_own_start = has_the_start_of(run, latest) and can_hold(latest, run, restarts)
    return if is_own_start { earlier.size - 1 } else { none }
  }

  // The latest session that fits is the likeliest, as it makes the run least late. But a rival that
  // already spans the run with no new wrap comes first, since there nothing can be counted twice.
  spanning = earlier.find_last_where(draft => {
    is_rival = latest.start - draft.start <= rival_seconds
    is_rival
      and spans(draft, run)
      and can_hold(draft, run, restarts)
      and not adds_a_wrap(draft, joined(draft, run))
  })

  fitting = spanning else earlier.find_last_where(draft => can_hold(draft, run, restarts))
  if fitting is none and is_late { earlier.size - 1 } else { fitting }
}

// A session of a few seconds, whose ages run ahead, doesn't overlap its own Start by the slack.
fn has_the_start_of(run: Draft, draft: Draft) -> Bool {
  start = run.reports.first_where(report => report.is_firm_start()) else return false
  draft.reports.all(report => {
    (report.at > start.at and report.may_have_begun_at(start.at))
      or run.reports.any(stop => is_same_stop(stop, report) and stop.at <= report.at)
  })
}

// A Start alone may be a repeat. A report that agrees with it, or a restart, shows that it's new.
fn has_confirmed_start(run: Draft, previous: Draft, restarts: [Time]) -> Bool {
  has_witness = run.reports.any(report => report.kind is not :start and report.age is not none)
  run.reports.any(report => report.kind is :start)
    and (has_witness or follows_restart(run, previous, restarts))
}
