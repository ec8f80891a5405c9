// Judges whether a run of reports fits an earlier session, by their times, Stops and counters.
import ../counters { Counter }
import ../reports { Report, Time, slack_seconds, tolerance_seconds }
import ../sessions { Draft }
import ./copies { is_copy }
import ./tallies { tally }
import ./terms { can_follow }

// Returns true if the run could be late reports of this session: together they go on past no Stop
// or restart, and their counters tell one story. What's odd in just one of them is no evidence.
pub fn can_hold(draft: Draft, run: Draft, restarts: [Time]) -> Bool {
  claim if result { can_follow(run, draft) }

  if is_parted_by_a_stop(draft, run) or is_parted_by_a_gap(draft, run) { return false }
  merged = joined(draft, run)
  end = merged.last_report_time()

  // A restart that came after the run began may only be a repeated Accounting-On.
  outlasts_restart = draft.next_restart(restarts) is some(at) and at + slack_seconds < end
  is_after_restart = follows_restart(run, draft, restarts)
  if is_after_restart and (outlasts_restart or have_different_updates(draft, run)) { return false }

  // A late report can reveal a wrap. Across a restart, though, a reused id is the likelier cause.
  if (outlasts_restart or is_after_restart) and adds_a_wrap(draft, merged) { return false }
  if seems_new(run, draft) and costs_more_joined(draft, run) { return false }
  falls = tally(merged).falls
  falls == 0 or falls <= tally(draft).falls + tally(run).falls
}

pub fn spans(draft: Draft, run: Draft) -> Bool {
  end = draft.last_report_time()
  run.reports.all(report => report.time_from(draft.start) <= end)
}

pub fn overlaps(run: Draft, draft: Draft) -> Bool {
  run.start < draft.last_report_time() - slack_seconds
}

pub fn follows_restart(run: Draft, previous: Draft, restarts: [Time]) -> Bool {
  previous.next_restart(restarts) is some(at) and at <= run.start + slack_seconds
}

// A firm report's start isn't put down to lateness.
fn is_parted_by_a_gap(draft: Draft, run: Draft) -> Bool {
  latest_start = draft.last_report_time() + tolerance_seconds
  run.reports.any(report => report.is_firm() and report.implied_start() > latest_start)
}

fn is_parted_by_a_stop(draft: Draft, run: Draft) -> Bool {
  draft_stop = stop_of(draft)
  run_stop = stop_of(run)
  if draft_stop is some(first) and run_stop is some(second) {
    if draft.reports.any(report => is_copy(report, second)) { return false }

    // Sessions that a router's time limit ends all have the same age, so only their counts differ.
    if have_different_counts(first, second) { return true }
  }

  overrun = Draft { ..run, start: draft.start }.last_report_time() - draft.last_report_time()
  (draft_stop is not none and overrun > 0) or (run_stop is not none and overrun < 0)
}

// A Stop of all zeros counts only if no report came after it.
fn stop_of(draft: Draft) -> read Report? {
  draft.reports.first_where(report => {
    report.is_final() or (report.kind is :stop and draft.last_report_time() == draft.start)
  })
}

// Two sessions' 32-bit counters can always be read as one, by supposing enough wraps. That isn't
// done if the router says that the run isn't late, counts its own wraps or reports one age twice.
fn seems_new(run: Draft, draft: Draft) -> Bool {
  if overlaps(run, draft) { return false }
  run.reports.any(report => report.dating is not :undated)
    or has_gigawords(run)
    or has_gigawords(draft)
    or have_different_updates(draft, run)
}

fn has_gigawords(draft: Draft) -> Bool {
  draft.reports.any(report => report.upload.has_gigawords or report.download.has_gigawords)
}

fn costs_more_joined(draft: Draft, run: Draft) -> Bool {
  apart = tally(draft).totals.plus(tally(run).totals)
  not tally(joined(draft, run)).totals.is_within(apart)
}

// Only the wraps up to the session's last report are compared.
pub fn adds_a_wrap(draft: Draft, merged: Draft) -> Bool {
  end = draft.last_report_time()
  not tally(merged, end).inferred.is_within(tally(draft, end).inferred)
}

// A router updates each of its sessions at the same ages.
fn have_different_updates(draft: Draft, run: Draft) -> Bool {
  updates = run.reports.filter(report => report.kind is :interim and report.age is not none)
  by_age = Map.of(updates, update => (update.age, update))
  draft.reports.any(report => {
    report.kind is :interim
      and by_age.get(report.age) is some(other)
      and have_different_counts(report, other)
  })
}

fn have_different_counts(first: Report, second: Report) -> Bool {
  disagree(first.upload, second.upload) or disagree(first.download, second.download)
}

fn disagree(first: Counter, second: Counter) -> Bool {
  first.octets > 0 and second.octets > 0 and first.octets != second.octets
}

pub fn joined(draft: Draft, run: Draft) -> Draft {
  Draft { ..draft, reports: draft.reports + run.reports }
}
