// Finds the periods when many subscribers of one router were disconnected together.
part outages_proofs

import sorted { SortedSet }
import ./causes { Causes }
import ./gaps { Gap }
import ./ledger { Records }
import ./reports { Time }

pub type Headcount = Int where it >= 1

pub data Thresholds { subscribers: Headcount, window_seconds: Size, min_seconds: Size }

pub data Outage {
  router: Text,
  start: Time,
  end: Time,
  is_ongoing: Bool,  // If so, `end` is only where the logs end.
  affected: List<Gap>,
  logs_end: Time,  // This is their `last_news`.
  sequel: Sequel? = none,
} where end <= logs_end and end <= (sequel?.start else end)

// The wave's next outage. It has all who dropped at `earliest_drop` or later, and are still
// offline.
pub data Sequel { start: Time, earliest_drop: Time }

// How far an outage's subscribers are credited, if they stay offline after it.
pub type Cutoff = outage_end | until_back

// The time offline that an outage credits to one of its subscribers.
pub data Downtime { subscriber: Text, router: Text, from: Time, until: Time }

fn Outage.downtime(self, gap: Gap, cutoff: Cutoff) -> Downtime {
  latest = match cutoff {
    :outage_end => @end
    :until_back => @horizon(gap)
  }

  Downtime {
    subscriber: gap.subscriber,
    router: @router,
    from: max(gap.from, @start),
    until: min(gap.until else latest, latest),
  }
}

// A wait stops where another outage takes it over, or it would be credited twice.
fn Outage.horizon(self, gap: Gap) -> Time {
  if @sequel is some(next) and gap.from >= next.earliest_drop { next.start } else { @logs_end }
}

pub fn downtimes(all: [Outage], cutoff: Cutoff) -> List<Downtime> {
  claim result == downtimes_of(all, cutoff)

  all.flat_map(outage => outage.affected.map(gap => outage.downtime(gap, cutoff)))
}

pub fn Outage.seconds_offline(self, gap: Gap, cutoff: Cutoff) -> Int {
  downtime = @downtime(gap, cutoff)
  downtime.until - downtime.from
}

// Returns the outages in the order that they began. The time offline after a Stop with an `ignored`
// cause is left out.
pub fn find(logs: Records, thresholds: Thresholds, ignored: Causes = Causes()) -> List<Outage> {
  extent = logs.extent else return []
  var offline = gaps.find(logs.sessions, logs.notices)
  offline.retain(gap => not gap.causes.has_any(ignored))
  from_gaps(offline, extent.last_news, thresholds)
}

fn from_gaps(take all: List<Gap>, logs_end: Time, thresholds: Thresholds) -> List<Outage> {
  // Someone who came straight back mustn't make up the numbers.
  all.retain(gap => gap.until is not some(until) or until - gap.from >= thresholds.min_seconds)
  all.sort_by(gap => (gap.from, gap.subscriber[..]))

  var found = List<Outage>()
  for _, on_router in all.group_by(gap => gap.router) {
    for wave in waves(on_router, thresholds) {
      found.append(outages_in(wave, logs_end, thresholds))
    }
  }

  found.sort_by(outage => (outage.start, outage.router[..]))
  found
}

// A wave is enough subscribers dropping within one window, joined with every other such window that
// shares a drop with it. Each wave has its own outages, even if they overlap another's.
fn waves(in_order: [Gap], thresholds: Thresholds) -> List<[Gap]> {
  var ranges = List<(Int, Int)>(), first = 0, drops_in_window = Map<Text, Int>()
  for last, gap in in_order {
    drops_in_window.increment(gap.subscriber)
    while gap.from - in_order[first].from > thresholds.window_seconds {
      forget_drop(edit drops_in_window, in_order[first].subscriber)
      first += 1
    }

    if drops_in_window.size < thresholds.subscribers { continue }
    if edit ranges.last() is some(range) and first <= range.1 {
      range.1 = last
    } else {
      ranges.push((first, last))
    }
  }

  ranges.map(((from, to)) => in_order[from..to + 1])
}

fn forget_drop(edit drops: Map<Text, Int>, subscriber: Str) {
  edit count = drops.get(subscriber) else panic("each drop in the window was counted")
  count -= 1
  if count == 0 { _ = drops.swap_remove(subscriber) }
}

const endless = Int.max_value()

fn return_time(gap: Gap) -> Time { gap.until else endless }

// Enough subscribers who dropped within one window, from the last drop until too few are offline.
// They're those of a wave's gaps, from `first` to `last`, that are still open at `start`.
data Group { first: Int, last: Int, start: Time, end: Time }

fn groups_in(wave: [Gap], thresholds: Thresholds) -> List<Group> {
  var found = List<Group>(), first = 0, returns = Returns { needed: thresholds.subscribers }
  for last, gap in wave {
    returns.add((return_time(gap), last))
    while gap.from - wave[first].from > thresholds.window_seconds {
      returns.remove((return_time(wave[first]), first))
      first += 1
    }

    if returns.too_few_at() is some(end) and end > gap.from {
      found.push(Group { first, last, start: gap.from, end })
    }
  }

  found
}

// When each of those who dropped in a window came back, and their gap's place in its wave.
type Returns {
  needed: Headcount,
  // This has as many as are needed, if there are any others.
  latest: SortedSet<(Time, Int)> = SortedSet(),
  others: SortedSet<(Time, Int)> = SortedSet(),
}

fn Returns.add(edit self, entry: (Time, Int)) {
  _ = @latest.add(entry)
  if @latest.size() > @needed and @latest.pop_first() is some(earliest) {
    _ = @others.add(earliest)
  }
}

fn Returns.remove(edit self, entry: (Time, Int)) {
  _ = @latest.remove(entry)
  _ = @others.remove(entry)
  if @latest.size() < @needed and @others.pop_last() is some(next) { _ = @latest.add(next) }
}

// Returns when too few are left offline, or none if too few dropped.
fn Returns.too_few_at(self) -> Time? {
  if @latest.size() < @needed { none } else { (try @latest.first()).0 }
}

// An outage lasts for as long as its wave has a group offline.
fn outages_in(wave: [Gap], logs_end: Time, thresholds: Thresholds) -> List<Outage> {
  groups = groups_in(wave, thresholds)
  var found = List<Outage>(), first = 0, end = Int.min_value()
  for last, group in groups {
    end = max(end, group.end)
    if groups.get(last + 1) is some(next) and next.start <= end { continue }
    found.push(Outage {
      router: wave[0].router,
      start: groups[first].start,
      end: if end == endless { logs_end } else { end },
      is_ongoing: end == endless,
      affected: members(groups[first..last + 1], wave),
      logs_end,
    })

    first = last + 1
  }

  found.retain(outage => outage.is_ongoing or outage.end - outage.start >= thresholds.min_seconds)
  for next in 1..found.size {
    start = found[next].start
    found[next - 1].sequel = Sequel { start, earliest_drop: start - thresholds.window_seconds }
  }

  found
}

// Returns the gaps that are in any of the groups, each just once.
fn members(groups: [Group], wave: [Gap]) -> List<Gap> {
  var found = List<Gap>(), unseen = 0
  for group in groups {
    added = wave[max(group.first, unseen)..group.last + 1]
    found.append(added.filter(gap => return_time(gap) > group.start))
    unseen = group.last + 1
  }

  found
}
