// Decides which reports belong to one session.
//
// Routers reuse session ids, above all after a restart, so an id isn't enough. A session's reports
// also agree on when it began. But a late report implies a late start too, and taking it for a new
// session would count its bytes twice. So a later start opens a session only on further evidence.
part matching_proofs

import ./counters { Counter }
import ./matching/fits {
  adds_a_wrap, can_hold, follows_restart, is_same_stop, joined, overlaps, spans,
}
import ./matching/terms {
  ageless, agrees_on_start, are_runs, began, bridges_no_gap, can_follow, filter_keeps_order,
  is_by_start, is_sound, joining_adds_just_the_run, reports_in, unnamed,
}
import ./reports { Report, Time, originals, slack_seconds, tolerance_seconds, without_causes }
import ./reuses { Reuses }
import ./sessions { Draft, Session }

// If two sessions with one id began this close together, a late report could well be from either.
const rival_seconds = 3600

// Takes the reports that have one router and session id, and that router's `distinct_restarts`.
pub fn rebuild(router: Str, id: Str, delivered: [Report], restarts: [Time]) -> List<Session> {
  claim result == sessions_of(router, id, originals(delivered), restarts)

  sessions_of(router, id, originals(delivered), restarts)
}

// An age jumps when a router sets its clock. That shows if it reaches back past a Start that came
// before all its subscriber's other reports, and whose delay says that it wasn't late.
fn without_false_ages(take kept: List<Report>) -> List<Report> {
  // A report can lose its age, but nothing else.
  claim is_permutation(
    result.map(report => ageless(report)),
    (old kept).map(report => ageless(report)),
  )

  kept.sort_by(report => report.implied_start())
  proof permutation_map(kept, old kept, report => ageless(report))

  // These names are provisional, since a false age can suggest the wrong one.
  var named = copy kept
  fill_in_subscribers(edit named, [])
  openings = opening_starts(named)
  for index, report in named {
    if openings.get(report.subscriber) is some(at)
        and report.implied_start() < at - tolerance_seconds {
      kept[index].age = none
    }
  }

  kept
}

// Returns the time of each subscriber's earliest report, where that's a Start with a delay.
fn opening_starts(named: [Report]) -> Map<Text, Time> {
  var openings = Map<Text, Time>()
  for report in named {
    if report.kind is :start and report.has_delay() {
      edit at = openings.get_or_insert(report.subscriber, report.at)
      at = min(at, report.at)
    }
  }

  for report in named {
    if openings.get(report.subscriber) is some(at) and report.at < at {
      _ = openings.swap_remove(report.subscriber)
    }
  }

  openings
}

fn sessions_of(router: Str, id: Str, take kept: List<Report>, restarts: [Time]) -> List<Session> {
  spec left_out = stray_stops(without_causes(old kept))
  spec drafts = drafts_of(without_causes(old kept), left_out, restarts)
  claim result.size == drafts.size
  claim every index, draft in drafts {
    result[index] == draft.close(router, id, restarts)
      .with_causes(stops_for(draft, left_out), (old kept).map(report => report.causes))
  }

  // The causes are set aside until the sessions are made, so that none can change a session.
  stated = kept.map(report => report.causes)
  causeless = without_causes(kept)
  strays = stray_stops(causeless)
  drafts_of(causeless, strays, restarts)
    .map(draft => draft.close(router, id, restarts).with_causes(stops_for(draft, strays), stated))
}

fn drafts_of(take kept: List<Report>, strays: [Report], restarts: [Time]) -> List<Draft> {
  // Stops with zeros for their age and bytes never make a session by themselves.
  claim every draft in result {
    any report in draft.reports {
      report.kind is not :stop
        or report.age != 0
        or report.upload.stated() + report.download.stated() > 0
    }
  }

  // But for those and the strays, nothing is left out.
  spec positions = Set.of(strays.map(stray => stray.position))
  spec others = (old kept).filter(report => not positions.has(report.position))
  claim result == match_up(without_false_ages(others), restarts)
    .filter(draft => draft.reports.any(report => not report.is_empty_stop()))

  left_out = Set.of(strays.map(stray => stray.position))
  kept.retain(report => not left_out.has(report.position))
  var matched = match_up(without_false_ages(kept), restarts)
  matched.retain(draft => draft.reports.any(report => not report.is_empty_stop()))
  matched
}

// Returns the Stops of all zeros that don't come right after their subscriber's Start, in order of
// time. They're kept out of matching, where they would attract other reports.
fn stray_stops(kept: [Report]) -> List<Report> {
  claim every stray in result { stray.is_empty_stop() and kept.has(stray) }

  starts = kept.filter(report => report.kind is :start).sorted_by(start => start.at)
  strays = kept.filter(report => report.is_empty_stop() and not follows_a_start(report, starts))
  strays.sorted_by(stray => stray.at)
}

fn follows_a_start(stop: Report, starts: [Report]) -> Bool {
  dated_within(starts, stop.at - slack_seconds, stop.at)
    .any(start => may_be_one_subscriber(start.subscriber, stop.subscriber))
}

// Returns the Stops that give a session its causes. A stray does if it came while the session was
// going, or if it may be a copy of the Stop of one that lasted no time.
fn stops_for(draft: Draft, strays: [Report]) -> List<Report> {
  end = draft.last_report_time()
  latest = if end == draft.start { end + tolerance_seconds } else { end - slack_seconds - 1 }
  draft.reports.filter(report => report.kind is :stop)
    + dated_within(strays, draft.start, latest)
      .filter(stray => may_be_one_subscriber(stray.subscriber, draft.subscriber))
}

fn dated_within(by_time: [Report], earliest: Time, latest: Time) -> [Report] {
  rest = by_time[by_time.partition_point(report => report.at < earliest)..]
  rest[..rest.partition_point(report => report.at <= latest)]
}

fn may_be_one_subscriber(first: Str, second: Str) -> Bool {
  first == second or first.is_empty() or second.is_empty()
}

// Returns the times of a router's restarts in order, and each just once.
pub fn distinct_restarts(logged: [Time]) -> List<Time> {
  claim result.strictly_sorted((a, b) => a < b)
  claim every at in logged { result.has(at) }
  claim every at in result { logged.has(at) }

  Set.of(logged).keys().sorted()
}

fn match_up(take kept: List<Report>, restarts: [Time]) -> List<Draft> {
  // Each report is in exactly one session, unchanged but for a name that it lacked.
  claim is_permutation(
    reports_in(result).map(report => unnamed(report)),
    (old kept).map(report => unnamed(report)),
  )

  // That session is its own subscriber's.
  claim every report in old kept {
    report.subscriber.is_empty() or reports_in(result).has(report)
  }

  claim every draft in result { is_sound(draft) }
  claim every draft in result { bridges_no_gap(draft) }

  // A report with no age goes with those before it, and not with a Start of the same second.
  kept.sort_by(report => (report.implied_start(), report.age is not none))
  spec sorted = kept
  prove is_by_start(kept)
  fill_in_subscribers(edit kept, restarts)

  var drafts = List<Draft>()
  by_subscriber = kept.group_by(report => report.subscriber)
  for name, own in by_subscriber {
    invariant every draft in drafts { is_sound(draft) and bridges_no_gap(draft) }
    invariant every report: Report {
      reports_in(drafts).count_of(report)
        == if _rest.has(report.subscriber) { 0 } else { kept.count_of(report) }
    }

    prove own == kept.filter(report => report.subscriber == name)
    proof filter_keeps_order(kept, name)
    drafts.append(match_uses(own, restarts))
  }

  prove is_permutation(reports_in(drafts), kept)
  proof permutation_map(reports_in(drafts), kept, report => unnamed(report))
  proof permutation_map(sorted, old kept, report => unnamed(report))
  drafts
}

// A report that names nobody goes to the subscriber who had its id at the time.
fn fill_in_subscribers(edit in_order: List<Report>, restarts: [Time]) {
  claim in_order.size == old in_order.size
  claim every index, report in old in_order {
    if report.subscriber.is_empty() {
      unnamed(in_order[index]) == report
    } else {
      in_order[index] == report
    }
  }

  claim in_order.map(report => unnamed(report)) == (old in_order).map(report => unnamed(report))
  claim if is_by_start(old in_order) { is_by_start(in_order) }

  if not in_order.any(report => report.subscriber.is_empty()) { return }
  named = in_order.filter(report => not report.subscriber.is_empty())
  if named.is_empty() { return }
  reopenings = first_starts_after(restarts, named)
  stops = in_order
    .filter(report => report.kind is :stop and report.has_bytes())
    .sorted_by(stop => stop.at)
    .group_by(stop => (stop.upload, stop.download))
  for edit report in in_order {
    if not report.subscriber.is_empty() { continue }
    original = first_copy(report, stops) else report
    report.subscriber = holder_of_id(original, named, reopenings)
  }
}

// A Stop that's sent again with a new date and age mustn't go to the id's next holder.
fn first_copy(report: Report, stops: Map<(Counter, Counter), List<Report>>) -> Report? {
  if report.kind is not :stop or not report.is_firm() { return none }
  (try stops.get((report.upload, report.download))).first_where(
    stop => (stop.implied_start() - report.implied_start()).abs() <= tolerance_seconds
  )
}

fn holder_of_id(report: Report, named: [Report], reopenings: [Report]) -> Text {
  if not report.subscriber.is_empty() { return report.subscriber }

  // An age may reach back past a restart, to when someone else had the id.
  passed =
    reopenings.partition_point(start => start.at < report.at and report.may_have_begun_at(start.at))
  if reopenings.get(passed - 1) is some(start) and report.implied_start() <= start.at {
    return start.subscriber
  }

  latest_start = report.implied_start() + slack_seconds
  begun = named.partition_point(other => other.implied_start() <= latest_start)
  named[max(begun - 1, 0)].subscriber
}

fn first_starts_after(restarts: [Time], in_order: [Report]) -> List<Report> {
  var found = List<Report>(), seen = 0
  for start in in_order.filter(report => report.is_firm_start()) {
    passed = restarts.partition_point(at => at <= start.at)
    if passed > seen { found.push(start) }
    seen = passed
  }

  found
}

// Takes one subscriber's reports, and matches those of each use of the id in turn.
fn match_uses(own: [Report], restarts: [Time]) -> List<Draft> {
  proved require is_by_start(own)
  proved require every report in own { report.subscriber == own[0].subscriber }

  claim every report: Report { reports_in(result).count_of(report) == own.count_of(report) }
  claim every draft in result { is_sound(draft) and bridges_no_gap(draft) }

  reused = reuses.find(own, restarts)
  var drafts = List<Draft>()
  if reused.count() == 0 {
    join_runs(edit drafts, runs_by_start(own), 0, reused, restarts)
    return drafts
  }

  by_use = own.group_by(report => reused.use_of(report))
  for number in 0..reused.count() + 1 {
    invariant every draft in drafts {
      own.size > 0
        and is_sound(draft)
        and bridges_no_gap(draft)
        and draft.subscriber == own[0].subscriber
    }

    invariant every report: Report {
      reports_in(drafts).count_of(report)
        == if own.has(report) and reused.use_of(report) < number { own.count_of(report) } else { 0 }
    }

    in_use = by_use.get(number) else continue
    runs = runs_by_start(in_use)
    prove runs.size > 0 and runs[0].subscriber == own[0].subscriber
    join_runs(edit drafts, runs, number, reused, restarts)
  }

  drafts
}

// Cuts the reports into runs that agree on their start. One without an age stays in the current
// run.
fn runs_by_start(in_order: [Report]) -> List<Draft> {
  proved require is_by_start(in_order)
  proved require every report in in_order { report.subscriber == in_order[0].subscriber }

  claim reports_in(result) == in_order, are_runs(result)

  var runs = List<Draft>(), latest_start = 0
  for done, report in in_order {
    invariant reports_in(runs) == in_order[..done], are_runs(runs)
    invariant if runs.last() is some(run) { latest_start <= run.start + slack_seconds }
    invariant every run in runs {
      done > 0
        and run.subscriber == in_order[0].subscriber
        and run.start <= began(in_order[done - 1])
    }

    start = report.implied_start()
    if edit runs.last() is some(run) and (report.age is none or start <= latest_start) {
      run.reports.push(report)
    } else {
      runs.push(Draft { subscriber: report.subscriber, start, reports: [report] })

      // A Stop with no age says when its session ended, so a later start doesn't agree with it.
      is_over = report.kind is :stop and report.age is none
      latest_start = if is_over { start - 1 } else { start + slack_seconds }
    }

    // A session may be shorter than the slack, and its Stop mustn't end the next one too.
    if report.kind is :stop and report.age is not none {
      latest_start = min(latest_start, max(report.at - 1, start))
    }
  }

  runs
}

// Takes the runs of one use of the id. Each either opens a session or joins an earlier one.
fn join_runs(
  edit drafts: List<Draft>,
  take runs: List<Draft>,
  number: Int,
  reused: Reuses,
  restarts: [Time],
) {
  proved require are_runs(runs)
  proved require every draft in drafts { is_sound(draft) and bridges_no_gap(draft) }
  proved require every draft in drafts {
    every run in runs { draft.subscriber == run.subscriber }
  }

  claim every report: Report {
    reports_in(drafts).count_of(report)
      == reports_in(old drafts).count_of(report) + reports_in(old runs).count_of(report)
  }

  claim every draft in drafts { is_sound(draft) and bridges_no_gap(draft) }
  claim every draft in drafts {
    every run in old runs { draft.subscriber == run.subscriber }
  }

  first_of_use = reused.opened_at(number).map(at => count_heard_by(at, drafts)) else 0
  for done, run in take runs {
    invariant every report: Report {
      reports_in(drafts).count_of(report)
        == reports_in(old drafts).count_of(report) + reports_in((old runs)[..done]).count_of(report)
    }

    invariant every draft in drafts {
      is_sound(draft)
        and bridges_no_gap(draft)
        and every other in old runs { draft.subscriber == other.subscriber }
    }

    stays = first_of_use > 0 and stays_in_its_use(run, drafts[first_of_use..], reused, restarts)
    first = if stays { first_of_use } else { 0 }
    match find_session(run, drafts[first..], restarts).map(offset => first + offset) {
      some(index) if drafts[index].start <= run.start => {
        spec before = drafts
        drafts[index].reports.extend(run.reports)
        proof joining_adds_just_the_run(before, drafts, index, run.reports)
      }
      else => drafts.push(run)
    }
  }
}

// A draft that only has later reports, whose ages reach far back, isn't an earlier session.
fn count_heard_by(time: Time, drafts: [Draft]) -> Int {
  last = drafts.find_last_where(draft => draft.reports.any(report => report.at <= time))
  last.map(index => index + 1) else 0
}

// `in_use` has the sessions so far in the run's use of the id.
fn stays_in_its_use(run: Draft, in_use: [Draft], reused: Reuses, restarts: [Time]) -> Bool {
  if run.reports.any(report => reused.tie(report) is :certain) { return true }
  run.reports.any(report => reused.tie(report) is :likely)
    and in_use.last() is some(latest)
    and can_hold(latest, run, restarts)
}

// Returns which of the earlier sessions a run belongs to, or none if it's a new one.
fn find_session(run: Draft, earlier: [Draft], restarts: [Time]) -> Int? {
  proved require agrees_on_start(run)

  claim if result is some(index) {
    0 <= index < earlier.size and can_follow(run, earlier[index])
  }

  // However late it is, a run never opens a session while the latest is known to have been going.
  claim if earlier.last() is some(going) {
    every report in going.reports {
      if run.start + 5 < report.time_from(going.start) { result is not none }
    }
  }

  latest = try earlier.last()
  is_late = overlaps(run, latest)
  if is_late and earlier.size == 1 { return 0 }
  if not is_late and has_confirmed_start(run, latest, restarts) {
    is_own_start = has_the_start_of(run, latest) and can_hold(latest, run, restarts)
    return if is_own_start { earlier.size - 1 } else { none }
  }

  // The latest session that fits is the likeliest, as it makes the run least late. But a rival that
  // already spans the run with no new wrap comes first, since there nothing can be counted twice.
  spanning = earlier.find_last_where(draft => {
    is_rival = latest.start - draft.start <= rival_seconds
    is_rival
      and spans(draft, run)
      and can_hold(draft, run, restarts)
      and not adds_a_wrap(draft, joined(draft, run))
  })

  fitting = spanning else earlier.find_last_where(draft => can_hold(draft, run, restarts))
  if fitting is none and is_late { earlier.size - 1 } else { fitting }
}

// A session of a few seconds, whose ages run ahead, doesn't overlap its own Start by the slack.
fn has_the_start_of(run: Draft, draft: Draft) -> Bool {
  start = run.reports.first_where(report => report.is_firm_start()) else return false
  draft.reports.all(report => {
    (report.at > start.at and report.may_have_begun_at(start.at))
      or run.reports.any(stop => is_same_stop(stop, report) and stop.at <= report.at)
  })
}

// A Start alone may be a repeat. A report that agrees with it, or a restart, shows that it's new.
fn has_confirmed_start(run: Draft, previous: Draft, restarts: [Time]) -> Bool {
  has_witness = run.reports.any(report => report.kind is not :start and report.age is not none)
  run.reports.any(report => report.kind is :start)
    and (has_witness or follows_restart(run, previous, restarts))
}
