// Finds the periods when many subscribers of one router were disconnected together.
part outages_proofs

import ./causes { Causes }
import ./gaps { Gap }
import ./reports { Notice, Time }
import ./sessions { Session }

pub type Headcount = Int where it >= 1

pub data Thresholds { subscribers: Headcount, window_seconds: Size, min_seconds: Size }

pub data Outage {
  router: Text,
  start: Time,
  end: Time,
  is_ongoing: Bool,  // If so, `end` is only where the logs end.
  affected: List<Gap>,

  // The end of the logs, or the start of the wave's next outage, which has everyone who's still
  // offline by then. Counting past that would credit them twice.
  horizon: Time,
} where end <= horizon

// How far an outage's subscribers are credited, if they stay offline after it.
pub type Cutoff = outage_end | until_back

// The time offline that an outage credits to one of its subscribers.
pub data Downtime { subscriber: Text, router: Text, from: Time, until: Time }

fn Outage.downtime(self, gap: Gap, cutoff: Cutoff) -> Downtime {
  latest = match cutoff {
    :outage_end => @end
    :until_back => @horizon
  }

  Downtime {
    subscriber: gap.subscriber,
    router: @router,
    from: max(gap.from, @start),
    until: min(gap.until else latest, latest),
  }
}

pub fn downtimes(all: [Outage], cutoff: Cutoff) -> List<Downtime> {
  claim result == downtimes_of(all, cutoff)

  all.flat_map(outage => outage.affected.map(gap => outage.downtime(gap, cutoff)))
}

pub fn Outage.seconds_offline(self, gap: Gap, cutoff: Cutoff) -> Int {
  downtime = @downtime(gap, cutoff)
  downtime.until - downtime.from
}

// `all` is in the order that the sessions began, and so are the outages. The time offline after a
// Stop with an `ignored` cause is left out.
pub fn find(
  all: [Session],
  notices: [Notice],
  thresholds: Thresholds,
  ignored: Causes = Causes(),
) -> List<Outage> {
  times = all.map(session => session.end()) + notices.map(notice => notice.at)
  logs_end = times.max() else return []
  var offline = gaps.find(all, notices)
  offline.retain(gap => not gap.causes.has_any(ignored))
  from_gaps(offline, logs_end, thresholds)
}

fn from_gaps(take all: List<Gap>, logs_end: Time, thresholds: Thresholds) -> List<Outage> {
  // Someone who came straight back mustn't make up the numbers.
  all.retain(gap => gap.until is not some(until) or until - gap.from >= thresholds.min_seconds)
  all.sort_by(gap => (gap.from, gap.subscriber[..]))

  var found = List<Outage>()
  for _, on_router in all.group_by(gap => gap.router) {
    for wave in waves(on_router, thresholds) {
      found.append(outages_in(wave, logs_end, thresholds))
    }
  }

  found.sort_by(outage => (outage.start, outage.router[..]))
  found
}

// A wave is enough subscribers dropping within one window, joined with every other such window that
// shares a drop with it. Without waves, people who have moved away would add up to an endless
// outage.
fn waves(in_order: [Gap], thresholds: Thresholds) -> List<[Gap]> {
  var ranges = List<(Int, Int)>(), first = 0, drops_in_window = Map<Text, Int>()
  for last, gap in in_order {
    drops_in_window.increment(gap.subscriber)
    while gap.from - in_order[first].from > thresholds.window_seconds {
      forget_drop(edit drops_in_window, in_order[first].subscriber)
      first += 1
    }

    if drops_in_window.size < thresholds.subscribers { continue }
    if edit ranges.last() is some(range) and first <= range.1 {
      range.1 = last
    } else {
      ranges.push((first, last))
    }
  }

  ranges.map(((from, to)) => in_order[from..to + 1])
}

fn forget_drop(edit drops: Map<Text, Int>, subscriber: Str) {
  edit count = drops.get(subscriber) else panic("each drop in the window was counted")
  count -= 1
  if count == 0 { _ = drops.swap_remove(subscriber) }
}

// An outage lasts for as long as enough of the wave are offline.
fn outages_in(wave: [Gap], logs_end: Time, thresholds: Thresholds) -> List<Outage> {
  var changes = List<(Time, Int)>()
  for gap in wave {
    changes.push((gap.from, 1))
    if gap.until is some(until) { changes.push((until, -1)) }
  }

  changes.sort()
  var found = List<Outage>(), offline = 0, since: Time? = none
  for together in changes.chunks_by(((at, _)) => at) {
    (now, _) = together[0]
    offline += together.sum(((_, change)) => change)
    if offline >= thresholds.subscribers {
      since = since else now
    } else if since.take() is some(start) {
      found.push(outage_of(wave, start, now, logs_end))
    }
  }

  if since is some(start) { found.push(outage_of(wave, start, none, logs_end)) }
  found.retain(outage => outage.is_ongoing or outage.end - outage.start >= thresholds.min_seconds)
  for next in 1..found.size { found[next - 1].horizon = found[next].start }
  found
}

fn outage_of(wave: [Gap], start: Time, end: Time?, logs_end: Time) -> Outage {
  endless = Int.max_value()
  Outage {
    router: wave[0].router,
    start,
    end: end else logs_end,
    is_ongoing: end is none,
    affected: wave.filter(
      gap => gap.from < (end else endless) and start < (gap.until else endless)
    ),
    horizon: logs_end,
  }
}
