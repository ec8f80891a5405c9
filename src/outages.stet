// Finds the periods when many subscribers of one router were disconnected together.
part outages_proofs

import sorted { SortedSet }
import ./causes { Causes }
import ./gaps { Gap }
import ./ledger { Records }
import ./reports { Time }

pub type Headcount = Int where it >= 1

pub data Thresholds { subscribers: Headcount, window_seconds: Size, min_seconds: Size }

pub data Outage {
  router: Text,
  start: Time,
  end: Time,
  is_ongoing: Bool,  // If so, `end` is only where the logs end.
  affected: List<Gap>,
  logs_end: Time,  // This is their `last_news`.
  sequel: Sequel? = none,
} where end <= logs_end and end <= (sequel?.start else end)

// The wave's next outage. It has all who dropped at `earliest_drop` or later, and are still
// offline.
pub data Sequel { start: Time, earliest_drop: Time }

// How far an outage's subscribers are credited, if they stay offline after it.
pub type Cutoff = outage_end | until_back

// The time offline that an outage credits to one of its subscribers.
pub data Downtime { subscriber: Text, router: Text, from: Time, until: Time }

fn Outage.downtime(self, gap: Gap, cutoff: Cutoff) -> Downtime {
  latest = match cutoff {
    :outage_end => @end
    :until_back => @horizon(gap)
  }

  Downtime {
    subscriber: gap.subscriber,
    router: @router,
    from: max(gap.from, @start),
    until: min(gap.until else latest, latest),
  }
}

// A wait stops where another outage takes it over, or it would be credited twice.
fn Outage.horizon(self, gap: Gap) -> Time {
  if @sequel is some(next) and gap.from >= next.earliest_drop { next.start } else { @logs_end }
}

pub fn downtimes(all: [Outage], cutoff: Cutoff) -> List<Downtime> {
  claim result == downtimes_of(all, cutoff)

  all.flat_map(outage => outage.affected.map(gap => outage.downtime(gap, cutoff)))
}

pub fn Outage.seconds_offline(self, gap: Gap, cutoff: Cutoff) -> Int {
  downtime = @downtime(gap, cutoff)
  downtime.until - downtime.from
}

// Returns the outages in the order that they began. The time offline after a Stop with an `ignored`
// cause is left out.
pub fn find(logs: Records, thresholds: Thresholds, ignored: Causes = Causes()) -> List<Outage> {
  extent = logs.extent else return []
  var offline = gaps.find(logs.sessions, logs.notices)
  offline.retain(gap => not gap.causes.has_any(ignored))
  from_gaps(offline, extent.last_news, thresholds)
}

fn from_gaps(take all: List<Gap>, logs_end: Time, thresholds: Thresholds) -> List<Outage> {
  // Someone who came straight back mustn't make up the numbers.
  all.retain(gap => gap.until is not some(until) or until - gap.from >= thresholds.min_seconds)
  all.sort_by(gap => (gap.from, gap.subscriber[..]))

  var found = List<Outage>()
  for _, on_router in all.group_by(gap => gap.router) {
    for wave in waves(on_router, thresholds) {
      found.append(outages_in(wave, logs_end, thresholds))
    }
  }

  found.sort_by(outage => (outage.start, outage.router[..]))
  found
}

// The drops that are within one window of the `last`, by their places in a list of gaps.
data Window {
  first: Int,
  last: Int,
  expired: Int,  // Those from here up to `first` were in the window before, and have just left it.
}

// Slides a window over gaps that are in order of their drops, to end at each one in turn.
fn each_window(in_order: [Gap], seconds: Size, visit: fn(Window)) {
  var first = 0
  for last, gap in in_order {
    expired = first
    while gap.from - in_order[first].from > seconds { first += 1 }
    visit(Window { first, last, expired })
  }
}

// A wave is enough subscribers dropping within one window, joined with every other such window that
// shares a drop with it. Each wave has its own outages, even if they overlap another's.
fn waves(in_order: [Gap], thresholds: Thresholds) -> List<[Gap]> {
  var ranges = List<(Int, Int)>(), drops_in_window = Map<Text, Int>()
  each_window(in_order, thresholds.window_seconds, window => {
    drops_in_window.increment(in_order[window.last].subscriber)
    for gap in in_order[window.expired..window.first] {
      forget_drop(edit drops_in_window, gap.subscriber)
    }

    if drops_in_window.size < thresholds.subscribers { return }
    if edit ranges.last() is some(range) and window.first <= range.1 {
      range.1 = window.last
    } else {
      ranges.push((window.first, window.last))
    }
  })

  ranges.map(((from, to)) => in_order[from..to + 1])
}

fn forget_drop(edit drops: Map<Text, Int>, subscriber: Str) {
  edit count = drops.get(subscriber) else panic("each drop in the window was counted")
  count -= 1
  if count == 0 { _ = drops.swap_remove(subscriber) }
}

// Enough subscribers who dropped within one window, from the last drop until too few are offline.
// They're those of a wave's gaps, from `first` to `last`, that are still open at `start`.
data Group {
  first: Int,
  last: Int,
  start: Time,
  end: Time?,  // This is none if enough of them never came back.
}

// As in a gap, an end of none never comes.
fn lasts_past(end: Time?, time: Time) -> Bool { end is not some(at) or at > time }

fn later_end(first: Time?, second: Time?) -> Time? { max(try first, try second) }

fn groups_in(wave: [Gap], thresholds: Thresholds) -> List<Group> {
  var found = List<Group>(), returns = Returns { needed: thresholds.subscribers }
  each_window(wave, thresholds.window_seconds, window => {
    returns.add(wave[window.last].until, window.last)
    for place in window.expired..window.first { returns.remove(wave[place].until, place) }
    if not returns.has_enough() { return }

    (start, end) = (wave[window.last].from, returns.too_few_at())
    if lasts_past(end, start) {
      found.push(Group { first: window.first, last: window.last, start, end })
    }
  })

  found
}

// When those who dropped in a window came back. Each return has its gap's place in the wave.
type Returns {
  needed: Headcount,
  never_back: Int = 0,

  // The last returns, just enough to make up the `needed` with those who never came back. So the
  // earliest of these leaves too few offline. It's short of that only while `earlier` is empty.
  latest: SortedSet<(Time, Int)> = SortedSet(),
  earlier: SortedSet<(Time, Int)> = SortedSet(),
}

fn Returns.add(edit self, back_at: Time?, place: Int) {
  match back_at {
    some(at) => _ = @latest.add((at, place))
    none => @never_back += 1
  }

  if @never_back + @latest.size() > @needed and @latest.pop_first() is some(spare) {
    _ = @earlier.add(spare)
  }
}

fn Returns.remove(edit self, back_at: Time?, place: Int) {
  match back_at {
    some(at) => _ = @latest.remove((at, place)) or @earlier.remove((at, place))
    none => @never_back -= 1
  }

  if not @has_enough() and @earlier.pop_last() is some(next) { _ = @latest.add(next) }
}

fn Returns.has_enough(self) -> Bool { @never_back + @latest.size() >= @needed }

// Given that enough dropped, returns when too few are left offline, or none if that never comes.
fn Returns.too_few_at(self) -> Time? { (try @latest.first()).0 }

// An outage lasts for as long as its wave has a group offline.
fn outages_in(wave: [Gap], logs_end: Time, thresholds: Thresholds) -> List<Outage> {
  groups = groups_in(wave, thresholds)
  var found = List<Outage>(), first = 0, end: Time? = none
  for last, group in groups {
    end = if last == first { group.end } else { later_end(end, group.end) }
    if groups.get(last + 1) is some(next) and next.start <= (end else next.start) { continue }
    found.push(Outage {
      router: wave[0].router,
      start: groups[first].start,
      end: end else logs_end,
      is_ongoing: end is none,
      affected: members(groups[first..last + 1], wave),
      logs_end,
    })

    first = last + 1
  }

  found.retain(outage => outage.is_ongoing or outage.end - outage.start >= thresholds.min_seconds)
  for next in 1..found.size {
    start = found[next].start
    found[next - 1].sequel = Sequel { start, earliest_drop: start - thresholds.window_seconds }
  }

  found
}

// Returns the gaps that are in any of the groups, each just once.
fn members(groups: [Group], wave: [Gap]) -> List<Gap> {
  var found = List<Gap>(), unseen = 0
  for group in groups {
    added = wave[max(group.first, unseen)..group.last + 1]
    found.append(added.filter(gap => lasts_past(gap.until, group.start)))
    unseen = group.last + 1
  }

  found
}
