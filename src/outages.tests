import random
import ./ledger { Extent }
import ./reports { Notice }
import ./samples { Person, Visit, sessions_of }

const logs_end = 9000
const three = Thresholds { subscribers: 3, window_seconds: 300, min_seconds: 60 }

fn gap(subscriber: Str, from: Time, until: Time?, router: Str = "north") -> Gap {
  Gap { subscriber, from, until, router, session_id: "1", last_report: from, ending: :stop }
}

fn periods(all: [Gap]) -> List<(Time, Time)> {
  from_gaps(all, logs_end, three).map(outage => (outage.start, outage.end))
}

test "an outage lasts while enough are offline, and each has their own part of it" {
  all = [gap("a", 0, 900), gap("b", 10, 800), gap("c", 20, 700), gap("d", 30, none)]
  [outage] = from_gaps(all, logs_end, three) else panic("expected one outage")
  expect (outage.start, outage.end, outage.is_ongoing) == (20, 800, false)
  expect outage.affected.map(own => outage.seconds_offline(own, :outage_end))
    == [780, 780, 680, 770]
}

test "each threshold is met exactly" {
  expect periods([gap("a", 0, 900), gap("b", 0, 900), gap("c", 300, 360)]) == [(300, 360)]
  expect periods([gap("a", 0, 900), gap("b", 0, 900), gap("c", 301, 900)]) == []
  expect periods([gap("a", 0, 359), gap("b", 0, 900), gap("c", 300, 900)]) == []
}

test "routers are counted apart" {
  expect periods([gap("a", 0, 900), gap("b", 0, 900), gap("c", 0, 900, "south")]) == []
}

test "people who left on their own are never part of an outage" {
  left: List<Gap> = [gap("a", 0, none), gap("b", 1000, none), gap("c", 2000, none)]
  cut = ["d", "e", "f"].map(name => gap(name, 5000, 6000))
  expect periods(left + cut) == [(5000, 6000)]
}

test "an outage that outlasts the logs is shown, however short it is so far" {
  all = ["a", "b", "c"].map(name => gap(name, logs_end, none))
  expect from_gaps(all, logs_end, three).map(outage => outage.is_ongoing) == [true]
}

fn seconds_until_back(all: [Gap]) -> List<List<Int>> {
  from_gaps(all, logs_end, three)
    .map(outage => outage.affected.map(own => outage.seconds_offline(own, :until_back)))
}

test "the wait after an outage lasts until each is back, or the logs end" {
  all = [gap("a", 0, 900), gap("b", 10, 800), gap("c", 20, 700), gap("d", 30, none)]
  expect seconds_until_back(all) == [[880, 780, 680, 8970]]
}

test "a wait stops where the next outage takes it over, unless that's too short to be listed" {
  first: List<Gap> = [gap("a", 0, none), gap("b", 0, 260), gap("c", 0, 100)]
  expect seconds_until_back(first + [gap("d", 200, 900)]) == [[200, 200, 100], [8800, 60, 700]]
  expect seconds_until_back(first + [gap("d", 201, 900)]) == [[9000, 260, 100]]
}

test "another wave's outage doesn't stop a wait" {
  first: List<Gap> = [gap("a", 0, none), gap("b", 0, 100), gap("c", 0, 100)]
  second = ["b", "c", "d"].map(name => gap(name, 5000, 6000))
  expect seconds_until_back(first + second) == [[9000, 100, 100], [1000, 1000, 1000]]
}

type Short = Int where 0 <= it <= 12
type Few = Int where 1 <= it <= 3
data Absence { who: Person, online_before: Short, offline: Short, returns: Bool }

// Labels each gap with its wave, by trying every window.
fn model_waves(all: [Gap], thresholds: Thresholds) -> List<Int?> {
  var labels: List<Int?> = List.filled(all.size, none)
  for label, opener in all {
    var inside = List<Int>()
    for index, other in all {
      if 0 <= other.from - opener.from <= thresholds.window_seconds { inside.push(index) }
    }

    if Set.of(inside.map(index => all[index].subscriber)).size < thresholds.subscribers { continue }
    joined = inside.filter_map(index => labels[index])
    for index in 0..all.size {
      if inside.has(index) or (labels[index] is some(had) and joined.has(had)) {
        labels[index] = label
      }
    }
  }

  labels
}

// Returns the gaps that, in this second, are among enough who are offline and dropped together.
fn grouped_at(now: Time, all: [Gap], thresholds: Thresholds) -> List<Gap> {
  offline = all.filter(own => own.from <= now < (own.until else 99_999))
  groups = offline.map(
    opener => offline.filter(own => 0 <= own.from - opener.from <= thresholds.window_seconds)
  )
  offline.filter(
    own => groups.any(group => group.size >= thresholds.subscribers and group.has(own))
  )
}

// Returns each outage's start, end and subscriber-seconds, by counting heads every second.
fn model(all: [Gap], end: Time, thresholds: Thresholds) -> List<(Time, Time, Int)> {
  lasting = all.filter(own => (own.until else 99_999) - own.from >= thresholds.min_seconds)
  labels = model_waves(lasting, thresholds)
  var found = List<(Time, Time, Int)>()
  for label in Set.of(labels.filter_map(each => each)) {
    var wave = List<Gap>(), affected = List<Gap>(), start = 0
    for index, own in lasting {
      if labels[index] == label { wave.push(own) }
    }

    for now in 0..=end {
      grouped = grouped_at(now, wave, thresholds)
      if now < end and not grouped.is_empty() {
        for own in grouped { affected.push_unique(own) }
        continue
      }

      if start < now and (now == end or now - start >= thresholds.min_seconds) {
        lost = affected.sum(own => min(own.until else now, now) - max(own.from, start))
        found.push((start, now, lost))
      }

      affected.clear()
      start = now + 1
    }
  }

  found.sorted()
}

// Returns the gaps, and a time after them all for the logs to end.
fn gaps_of(absences: [Absence]) -> (List<Gap>, Time) {
  var all = List<Gap>(), end = 1
  for person in Person.all {
    var now = 0
    for absence in absences.filter(each => each.who == person) {
      from = now + absence.online_before
      now = from + 1 + absence.offline
      all.push(gap(person.name, from, if absence.returns { now } else { none }))
      if not absence.returns { break }
    }

    end = max(end, now + 1)
  }

  (all, end)
}

fn expect_as_in_model(all: [Gap], end: Time, thresholds: Thresholds) {
  found = from_gaps(all, end, thresholds).map(
    outage => (
      outage.start,
      outage.end,
      outage.affected.sum(own => outage.seconds_offline(own, :outage_end)),
    )
  )
  expect found.sorted() == model(all, end, thresholds)
}

test "the outages match a simple model" (
  absences: List<Absence>,
  subscribers: Few,
  window_seconds: Short,
  min_seconds: Short,
) {
  (all, end) = gaps_of(absences)
  expect_as_in_model(all, end, Thresholds { subscribers, window_seconds, min_seconds })
}

fn expect_each_wait_counts_once(all: [Gap], end: Time, thresholds: Thresholds) {
  found = from_gaps(all, end, thresholds)
  var expected = List<(Text, Time)>(), credited = List<(Text, Time)>()
  for own in all {
    for now in own.from..(own.until else end) {
      if found.any(outage => outage.affected.has(own) and outage.start <= now) {
        expected.push((own.subscriber, now))
      }
    }
  }

  for downtime in downtimes(found, :until_back) {
    for now in downtime.from..downtime.until { credited.push((downtime.subscriber, now)) }
  }

  expect credited.sorted() == expected.sorted()
}

test "until they're back, each second offline counts once from a gap's first outage on" (
  absences: List<Absence>,
  subscribers: Few,
  window_seconds: Short,
  min_seconds: Short,
) {
  (all, end) = gaps_of(absences)
  expect_each_wait_counts_once(all, end, Thresholds { subscribers, window_seconds, min_seconds })
}

// Drops come so often that a wave spans many windows. Most are brief, and some are for good.
test "on a busy router, an outage has just the seconds and gaps of those who dropped together" (
  seed: u32,
) {
  var rng = random.new(seed), all = List<Gap>(), from = 0
  for number in 0..25 {
    from += rng.below(4)
    back = from + rng.between(1, if rng.chance(0.7) { 4 } else { 30 })
    all.push(gap("{number}", from, if rng.chance(0.15) { none } else { back }))
  }

  thresholds = Thresholds {
    subscribers: rng.between(2, 4),
    window_seconds: rng.below(9),
    min_seconds: rng.below(4),
  }

  expect_as_in_model(all, from + 31, thresholds)
  expect_each_wait_counts_once(all, from + 31, thresholds)
}

test "credits cover only time when many were offline, and no second twice" (
  visits: List<Visit>,
  restart: Short,
  is_shutdown: Bool,
  subscribers: Few,
  window_seconds: Short,
) {
  // The visits are crowded together, so that several people often drop within one window.
  crowded =
    visits.map(visit => Visit { ..visit, start: visit.start % 13 * 3, seconds: visit.seconds % 13 })
  all = sessions_of(crowded, 3 * restart)
  notices = ["north", "south"].map(router => Notice { router, at: 3 * restart, is_shutdown })
  end = max(3 * restart, all.map(own => own.end()).max() else 0)
  extent = Extent { first_logged: 0, last_logged: end, last_news: end }
  logs = Records { sessions: all, notices, extent }
  var credited = Set<(Text, Time)>()
  for outage in find(logs, Thresholds { subscribers, window_seconds, min_seconds: 0 }) {
    credited_before = credited.size
    for now in outage.start..outage.end {
      offline = outage.affected.filter(own => own.from <= now < (own.until else outage.end))
      expect offline.count(own => own.router == outage.router) >= subscribers
      for own in offline {
        expect not all.any(
          open => open.subscriber == own.subscriber and open.start() <= now < open.end()
        )
        expect not credited.has((own.subscriber, now))
        credited.add((own.subscriber, now))
      }
    }

    expect outage.affected.sum(own => outage.seconds_offline(own, :outage_end))
      == credited.size - credited_before
  }
}
