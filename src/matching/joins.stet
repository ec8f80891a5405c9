// Chooses each run's session: it either opens a new one, or joins an earlier one as late reports.
import ../reports { Report, Time }
import ../sessions { Draft }
import ./copies { is_copy }
import ./fits { adds_a_wrap, can_hold, follows_restart, joined, overlaps, spans }
import ./reuses { Reuses }
import ./terms {
  agrees_on_start, are_runs, bridges_no_gap, can_follow, is_sound, joining_adds_just_the_run,
  reports_in,
}

// If two sessions with one id began this close together, a late report could well be from either.
const rival_seconds = 3600

// Takes the runs of one use of the id. `opened_at` is the date of the Start that opened that use,
// or none for the id's first.
pub fn join_runs(
  edit drafts: List<Draft>,
  take runs: List<Draft>,
  opened_at: Time?,
  reused: Reuses,
  restarts: [Time],
) {
  proved require are_runs(runs)
  proved require every draft in drafts { is_sound(draft) and bridges_no_gap(draft) }
  proved require every draft in drafts {
    every run in runs { draft.subscriber == run.subscriber }
  }

  claim every report: Report {
    reports_in(drafts).count_of(report)
      == reports_in(old drafts).count_of(report) + reports_in(old runs).count_of(report)
  }

  claim every draft in drafts { is_sound(draft) and bridges_no_gap(draft) }
  claim every draft in drafts {
    every run in old runs { draft.subscriber == run.subscriber }
  }

  last_before_use = last_heard_by(opened_at, drafts)
  for done, run in take runs {
    // The sessions have just their old reports, and those of the runs so far.
    invariant every report: Report {
      reports_in(drafts).count_of(report)
        == reports_in(old drafts).count_of(report) + reports_in((old runs)[..done]).count_of(report)
    }

    invariant every draft in drafts {
      is_sound(draft)
        and bridges_no_gap(draft)
        and every other in old runs { draft.subscriber == other.subscriber }
    }

    first = first_candidate(run, drafts, last_before_use, reused, restarts)
    match find_session(run, drafts[first..], restarts).map(offset => first + offset) {
      some(index) if drafts[index].start <= run.start => {
        spec before = drafts
        drafts[index].reports.extend(run.reports)
        proof joining_adds_just_the_run(before, drafts, index, run.reports)
      }
      else => drafts.push(run)
    }
  }
}

// Returns the place of the last session from before a use was opened, or none if there isn't one.
// A draft that only has later reports, whose ages reach far back, isn't from before it.
fn last_heard_by(opened_at: Time?, drafts: [Draft]) -> Int? {
  time = try opened_at
  drafts.find_last_where(draft => draft.reports.any(report => report.at <= time))
}

// Returns the place of the earliest session that a run may join.
fn first_candidate(
  run: Draft,
  drafts: [Draft],
  last_before_use: Int?,
  reused: Reuses,
  restarts: [Time],
) -> Int {
  if last_before_use is some(last) and stays_in_its_use(run, drafts[last + 1..], reused, restarts) {
    last + 1
  } else {
    0
  }
}

// `in_use` has the sessions so far in the run's use of the id.
fn stays_in_its_use(run: Draft, in_use: [Draft], reused: Reuses, restarts: [Time]) -> Bool {
  if run.reports.any(report => reused.certainty(report) is :certain) { return true }
  run.reports.any(report => reused.certainty(report) is :likely)
    and in_use.last() is some(latest)
    and can_hold(latest, run, restarts)
}

// Returns which of the earlier sessions a run belongs to, or none if it's a new one.
fn find_session(run: Draft, earlier: [Draft], restarts: [Time]) -> Int? {
  proved require agrees_on_start(run)

  claim if result is some(index) {
    0 <= index < earlier.size and can_follow(run, earlier[index])
  }

  // However late it is, a run never opens a session while the latest is known to have been going.
  claim if earlier.last() is some(going) {
    every report in going.reports {
      if run.start + 5 < report.time_from(going.start) { result is not none }
    }
  }

  latest = try earlier.last()
  is_late = overlaps(run, latest)
  if is_late and earlier.size == 1 { return 0 }
  if not is_late and has_confirmed_start(run, latest, restarts) {
    is_own_start = has_the_start_of(run, latest) and can_hold(latest, run, restarts)
    return if is_own_start { earlier.size - 1 } else { none }
  }

  // The latest session that fits is the likeliest, as it makes the run least late. But a rival that
  // already spans the run with no new wrap comes first, since there nothing can be counted twice.
  spanning = earlier.find_last_where(draft => {
    is_rival = latest.start - draft.start <= rival_seconds
    is_rival
      and spans(draft, run)
      and can_hold(draft, run, restarts)
      and not adds_a_wrap(draft, joined(draft, run))
  })

  fitting = spanning else earlier.find_last_where(draft => can_hold(draft, run, restarts))
  if fitting is none and is_late { earlier.size - 1 } else { fitting }
}

// A session of a few seconds, whose ages run ahead, doesn't overlap its own Start by the slack.
fn has_the_start_of(run: Draft, draft: Draft) -> Bool {
  start = run.reports.first_where(report => report.is_firm_start()) else return false
  draft.reports.all(report => {
    (report.at > start.at and report.may_have_begun_at(start.at))
      or run.reports.any(stop => is_copy(stop, report) and stop.at <= report.at)
  })
}

// A Start alone may be a repeat. A report that agrees with it, or a restart, shows that it's new.
fn has_confirmed_start(run: Draft, previous: Draft, restarts: [Time]) -> Bool {
  has_witness = run.reports.any(report => report.kind is not :start and report.age is not none)
  run.reports.any(report => report.kind is :start)
    and (has_witness or follows_restart(run, previous, restarts))
}
