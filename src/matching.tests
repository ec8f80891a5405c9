import random
import ./causes { Cause, Causes }
import ./counters { ByteCount, Traffic, gigaword }
import ./histories { History, Outline, Sent, TrueSession }
import ./reports { Dating }
import ./samples { Gigawords, caused_by, counter_of, interim, sent_for, start, stop }

// Returns each session's start, end and download.
fn outline(delivered: [Report], restarts: [Time] = []) -> List<(Time, Time, Int)> {
  rebuilt = rebuild("north", "1", delivered, restarts)
  rebuilt.map(session => (session.start(), session.end(), Int(session.totals().download)))
}

test "repeats that come long after the Stop add nothing" {
  sent = [start(0), interim(300, 300, 50), stop(600, 600, 80)]
  again = sent.map(report => Report { ..report, at: report.at + 9000 })
  expect outline(again + sent) == [(0, 600, 80)]
}

test "a late report joins its session, even after a restart" {
  expect outline([start(0), interim(600, 600, 80), interim(9000, 300, 50)], [700]) == [(0, 600, 80)]
  expect outline([start(0), interim(300, 300, 50), stop(9000, 600, 80)], [700]) == [(0, 600, 80)]
  expect outline([start(9000), stop(600, 600, 80)]) == [(0, 600, 80)]
}

test "a late Stop from the second of a shutdown joins a session that was dated a second late" {
  expect outline([start(1), interim(301, 300, 50), stop(2000, 600, 80)], [600]) == [(1, 601, 80)]
}

test "a late Stop from the same second as the last update joins its session" {
  expect outline([start(0), interim(300, 300, 50), stop(9000, 300, 51)]) == [(0, 300, 51)]
}

test "a late report can reveal a wrap that the others hid" {
  delivered = [start(0), stop(600, 600, 5_000_000_000), interim(9000, 300, 3_000_000_000)]
  expect outline(delivered) == [(0, 600, 5_000_000_000)]
}

test "an id that's used again is a new session" {
  both = [start(0), interim(300, 300, 50), start(1000), stop(1600, 600, 80)]
  expect outline(both) == [(0, 300, 50), (1000, 1600, 80)]
  expect outline(both[..3], [900]) == [(0, 300, 50), (1000, 1000, 0)]
  expect outline([start(0), stop(10, 10, 50), start(10), stop(19, 10, 7)])
    == [(0, 10, 50), (9, 19, 7)]
}

test "a session of a few seconds doesn't swallow the next" {
  expect outline([start(0), stop(2, 2, 50), start(3), stop(603, 600, 80)])
    == [(0, 2, 50), (3, 603, 80)]
  expect outline([start(0), stop(2, 2, 50), start(3)]) == [(0, 2, 50)]
  expect outline([start(0), stop(2, 2, 50), interim(4, 1, 20)]) == [(0, 2, 50)]
}

test "without its Start, a session is new if it can't be part of the old one" {
  first: List<Report> = [start(0), interim(600, 600, 50)]
  expect outline(first + [interim(1300, 300, 70)], [800]) == [(0, 600, 50), (1000, 1300, 70)]
  expect outline(first + [stop(1300, 300, 20)]) == [(0, 600, 50), (1000, 1300, 20)]
  expect outline(first + [interim(1900, 900, 70)], [800]) == [(0, 600, 50), (1000, 1900, 70)]

  lower = interim(1900, 900, 7, :in_all)
  expect outline(first + [lower]) == [(0, 600, 50), (1000, 1900, 7)]
}

fn dated(report: Report) -> Report {
  Report { ..report, dating: each(Dating.by_clock, Dating.by_delay) }
}

test "a dated report whose Start was lost isn't billed as a wrap of the session before" {
  first: List<Report> = [start(0), interim(600, 600, 50)]
  expect outline(first + [dated(interim(1300, 300, 70))]) == [(0, 600, 50), (1000, 1300, 70)]
  expect outline(first + [dated(stop(1900, 900, 20))], [800]) == [(0, 600, 50), (1000, 1900, 20)]
}

test "a dated report may still be late, or follow a change of the router's clock" {
  first: List<Report> = [start(0), interim(600, 600, 3_000_000_000)]
  expect outline(first + [dated(stop(9000, 900, 4_000_000_000))]) == [(0, 900, 4_000_000_000)]
  expect outline(first + [dated(stop(960, 900, 5_000_000_000))]) == [(0, 900, 5_000_000_000)]
}

test "no wrap is supposed to join two sessions, if the router sends Gigawords above zero" {
  expect outline([stop(600, 600, 80), interim(1300, 300, gigaword + 99, :above_zero)])
    == [(0, 600, 80), (1000, 1300, gigaword + 99)]
  expect outline([interim(300, 300, gigaword + 99, :above_zero), stop(1600, 600, 80)])
    == [(0, 300, gigaword + 99), (1000, 1600, 80)]
}

test "two counts for one age are two sessions, given a restart or a wrap between them" {
  first: List<Report> = [interim(300, 300, 50), interim(600, 600, 80)]
  expect outline(first + [interim(1300, 300, 90)]) == [(0, 600, 80), (1000, 1300, 90)]
  expect outline(first + [interim(1300, 300, 60)], [800]) == [(0, 600, 80), (1000, 1300, 60)]
  expect outline(first + [interim(1300, 300, 60)]) == [(0, 600, 80)]
}

test "Stops of the same age with different counts are different sessions" {
  expect outline([stop(600, 600, 80), stop(1300, 600, 70)]) == [(0, 600, 80), (700, 1300, 70)]
}

test "a late report finds the old session after its id was used again" {
  first: List<Report> = [start(0), stop(600, 600, 8000)]
  second: List<Report> = [start(1000), interim(1100, 100, 5)]
  expect outline(first + second + [interim(9000, 300, 4000)]) == [(0, 600, 8000), (1000, 1100, 5)]
}

test "a session from days ago doesn't take a report that's a minute late" {
  first: List<Report> = [start(0), stop(9000, 9000, 8000)]
  second: List<Report> = [start(500_000), interim(500_300, 300, 5), interim(500_660, 600, 9)]
  expect outline(first + second) == [(0, 9000, 8000), (500_000, 500_600, 9)]
}

test "a recent session doesn't take a late report that would look like a wrap there" {
  first: List<Report> = [start(0), stop(600, 600, 80)]
  second: List<Report> = [start(1000), interim(1100, 100, 5), interim(1360, 300, 500)]
  expect outline(first + second) == [(0, 600, 80), (1000, 1300, 500)]

  // Here the router sends Gigawords once they're above zero.
  over = stop(900, 900, gigaword + 99, :above_zero)
  expect outline(second + [start(0), interim(600, 600, 80), over])
    == [(0, 900, gigaword + 99), (1000, 1300, 500)]
  expect outline(first + second[..2] + [Report { ..over, kind: :interim, at: 1360, age: 300 }])
    == [(0, 600, 80), (1000, 1300, gigaword + 99)]
}

test "a repeated Accounting-On doesn't make a late report count twice" {
  expect outline([start(0), interim(300, 300, 50), stop(1000, 600, 80)], [500]) == [(0, 600, 80)]
}

test "a late Accounting-On still keeps sessions apart, if joining them would add a wrap" {
  first: List<Report> = [start(0), interim(600, 600, 50)]
  second: List<Report> = [interim(1300, 300, 70), stop(2200, 1200, 90)]
  expect outline(first + second, [1100]) == [(0, 600, 50), (1000, 2200, 90)]
}

test "a Stop that was sent again with a new age makes nothing count twice" {
  ended: List<Report> = [start(0), stop(600, 600, 80)]
  expect outline(ended + [stop(610, 610, 80), interim(9000, 300, 50)]) == [(0, 600, 80)]
  expect outline(ended + [stop(9000, 610, 80)]) == [(0, 600, 80)]
}

test "a counter that fell earlier doesn't make a late Stop count twice" {
  sent = [
    Report { ..start(0), download: counter_of(0, :in_all) },
    interim(300, 300, 50, :in_all),
    interim(600, 600, 40, :in_all),
    stop(9000, 900, 80, :in_all),
  ]
  expect outline(sent) == [(0, 900, 80)]
}

test "a Stop with a zero for its age and bytes doesn't erase the session" {
  delivered = [start(0), interim(300, 300, 50), stop(400, 0, 0), stop(460, 460, 80)]
  expect outline(delivered) == [(0, 460, 80)]
}

test "a Stop of all zeros ends only a session that began within 5 seconds before it" {
  for (at, is_complete) in [(99, false), (100, true), (105, true), (106, false)] {
    expect rebuild("north", "1", [start(100), stop(at, 0)], [])
        .map(session => (session.start(), session.is_complete()))
      == [(100, is_complete)]
  }

  expect outline([start(0), stop(0, 0), stop(2, 0), stop(4, 4, 80)]) == [(0, 4, 80)]
}

test "subscribers who share an id are kept apart, and a report with no name joins one of them" {
  delivered = [
    stop(600, 600, 80),
    Report { ..interim(1300, 300, 5), subscriber: "bia" },
    Report { ..stop(1600, 600, 9), subscriber: "" },
  ]
  rebuilt = rebuild("north", "1", delivered, [])
  expect rebuilt.map(session => "{session.subscriber} {session.totals().download}")
    == ["ana 80", "bia 9"]
}

test "reports that all name nobody make a session with a blank name" {
  rebuilt = rebuild("north", "1", [Report { ..stop(600, 600, 80), subscriber: "" }], [])
  expect rebuilt.map(session => (session.subscriber, Int(session.totals().download))) == [("", 80)]
}

test "reports without an age follow the Start before them, and their repeats add nothing" {
  sent = [interim(300, 0, 50), stop(600, 0, 80), interim(1300, 0, 7), interim(9000, 0, 50)]
  ageless = sent.map(report => Report { ..report, age: none })
  expect outline(ageless + [start(0), start(1000)]) == [(0, 600, 80), (1000, 1300, 7)]
}

test "a report that began during the latest session joins it, even if it fits nowhere" {
  both: List<Report> = [stop(600, 600, 80), start(1000), stop(1600, 600, 70)]
  expect outline(both + [interim(2000, 900, 90)]) == [(0, 600, 80), (1000, 1600, 70)]
}

test "only a subscriber's earliest report, if it's a Start with a delay, shows an age to be false" {
  jumped: List<Report> = [stop(9600, 5000, 80)]
  opening = sent_for("ana", :by_delay, [start(9000)])
  expect outline(opening + jumped + [interim(9000, 0, 1)]) == [(9000, 9600, 80)]
  expect outline(opening + jumped + sent_for("bia", :undated, [stop(60, 60, 5)]))
    == [(0, 60, 5), (9000, 9600, 80)]

  expect outline(opening + jumped + [interim(8999, 4399, 50)]) == [(4600, 9600, 80)]
  expect outline(sent_for("ana", :by_clock, [start(9000)]) + jumped) == [(4600, 9600, 80)]
  expect outline(sent_for("bia", :by_delay, [start(9000)]) + jumped)
    == [(4600, 9600, 80), (9000, 9000, 0)]
}

test "a report with a false age and no name goes to whoever had its id when it was made" {
  delivered = sent_for("bia", :by_delay, [start(0), stop(60, 60, 5)])
    + sent_for("ana", :by_delay, [start(9000)])
    + sent_for("", :by_delay, [stop(9600, 50_000, 80)])
  expect outline(delivered) == [(0, 60, 5), (9000, 9600, 80)]
}

test "with false ages, a copy is still a repeat, and an idle session's update isn't one" {
  sent = [start(0), interim(300, 9300, 50), interim(600, 9600, 50), interim(900, 9300, 50)]
  expect outline(sent_for("ana", :by_delay, sent)) == [(0, 600, 50)]
}

fn firm(sent: [Report]) -> List<Report> { sent_for("ana", :by_both, sent) }

// A session of 8,000 bytes, and the next one's Start two seconds after it.
fn reopened() -> List<Report> { firm([start(0), stop(600, 600, 8000), start(602)]) }

test "an age may reach 5 minutes before a reused id's Start, if its report has both dates" {
  expect outline(reopened() + firm([interim(700, 398, 50)])) == [(0, 600, 8000), (302, 700, 50)]
  expect outline(reopened() + firm([interim(700, 399, 50)])) == [(0, 600, 8000)]
  expect outline(reopened() + [dated(interim(700, 398, 50))]) == [(0, 600, 8000)]
}

test "after the id's next Start, a copy of a Stop stays with the earlier session" {
  bytes = each(0, 8000)
  again = stop(70, each(60, 70), bytes)
  sent = [start(0), stop(60, 60, bytes), start(62), again, stop(662, 650, 50)]
  expect outline(firm(sent)) == [(0, 60, bytes), (12, 662, 50)]
}

test "an idle session's copied Stop stays with it, though the next ended in the same second" {
  sent = [start(500), stop(600, 100), start(600), stop(600, 0), stop(610, 110)]
  expect outline(firm(sent)) == [(500, 600, 0), (600, 600, 0)]
}

test "a copy of the new session's Stop follows it, even without both dates" {
  sent = reopened() + firm([stop(902, 308, 50)]) + [dated(stop(902, 330, 50))]
  expect outline(sent) == [(0, 600, 8000), (572, 880, 50)]
}

test "a report whose age falls short of the id's next Start may still be a late one" {
  expect outline(reopened() + firm([interim(990, 300, 4000)])) == [(0, 600, 8000)]

  going = reopened() + firm([interim(702, 100, 5)])
  expect outline(going + [interim(990, 300, 4000)]) == [(0, 600, 8000), (602, 702, 5)]
  expect outline(going + firm([interim(990, 300, 4000)])) == [(0, 600, 8000), (602, 902, 4000)]
}

test "an age that jumps by over 5 minutes doesn't split the second session of an id" {
  sent = [start(0), stop(600, 600, 8000), start(9000), interim(9300, 300, 50), stop(9600, 2600, 80)]
  expect outline(firm(sent)) == [(0, 600, 8000), (7000, 9600, 80)]
}

test "a Start that's sent again after its session's update opens no other" {
  sent = [start(0), stop(600, 600, 8000), interim(760, 60, 5), start(770), stop(1300, 600, 50)]
  expect outline(firm(sent)) == [(0, 600, 8000), (700, 1300, 50)]
}

test "a clock that's fast until a restart doesn't join the sessions around it" {
  sent = [start(120), interim(9120, 9000, 8000), start(9090), stop(9690, 600, 50)]
  expect outline(firm(sent), [9080]) == [(120, 9120, 8000), (9090, 9690, 50)]
}

test "a first Stop in the second of the id's next Start loses its age, but keeps its bytes" {
  sent = [stop(345, 345, 8000), start(345), interim(945, 600, 50)]
  dating = each(Dating.by_delay, Dating.by_both)
  expect outline(sent_for("ana", dating, sent)) == [(345, 345, 8000), (345, 945, 50)]
}

test "a Stop with no age doesn't swallow the id's next session" {
  sent = [Report { ..stop(0, 0, 8000), age: none }, start(2), stop(602, 600, 50)]
  expect outline(sent_for("ana", each(Dating.all), sent)) == [(0, 0, 8000), (2, 602, 50)]
}

test "the Stop of a very short session counts once, though it's sent again with a new age" {
  (end, age) = each((3, 3), (1, 0))
  sent = firm([start(0), stop(end, age, 80), stop(end, age + 20, 80)])
  expect outline(sent).map(own => own.2) == [80]
  expect outline(sent + firm([start(end), stop(end + 60, 61, 5)])).map(own => own.2) == [80, 5]
}

test "a nameless Stop and its copy go to whoever got the id after the restart" {
  delivered = sent_for("bia", :by_both, [start(0), interim(600, 600, 8000)])
    + firm([start(1000)])
    + sent_for("", :by_both, [stop(1060, 70, 50), stop(1300, 400, 50)])
    + sent_for("bia", :by_both, [start(1100), stop(1700, 600, 7)])
  rebuilt = rebuild("north", "1", delivered, [1000, 1080])
  expect rebuilt.map(session => "{session.subscriber} {session.totals().download}")
    == ["bia 8000", "bia 7", "ana 50"]
}

// A report's real increase in age and bytes, and how late each of its copies comes.
data Step { seconds: u16, bytes: u32, delay: u16, repeat_delays: List<u16> }

test "however late or often its reports come, a session has its true count" (
  steps: List<Step>,
  start_repeats: List<u16>,
  has_gigawords: Bool,
  has_stop: Bool,
) {
  var delivered = List<Report>(), age = 0, total = 0
  for index, step in steps {
    age += 1 + Int(step.seconds)

    // A 32-bit count of exactly zero is taken as lost, so the totals here are odd.
    total += if index == 0 { Int(step.bytes | 1) } else { Int(step.bytes) / 2 * 2 }
    report = Report {
      ..interim(age, age, total, if has_gigawords { :in_all } else { :in_none }),
      kind: if has_stop and index == steps.size - 1 { :stop } else { :interim },
    }

    for delay in step.repeat_delays + [step.delay] {
      delivered.push(Report { ..report, at: age + Int(delay) })
    }
  }

  // A repeated Start that's just as late as another report is the very log that a reused id gives,
  // so no program could tell the two apart.
  starts = start_repeats
    .map(delay => start(delay))
    .filter(repeat => delivered.all(report => (report.implied_start() - repeat.at).abs() > 5))
  expect outline(delivered + starts + [start(0)]) == [(0, age, total)]
}

// A punctual report that may say anything, so counts may fall, and reports may follow a Stop.
data Odd { seconds: u8, bytes: u8, is_stop: Bool, has_gigawords: Bool }
type Odds = List<Odd> where it.size <= 12

// Each report comes at least 2 seconds after the one before, which leaves room for another.
fn odd_session(odds: [Odd]) -> List<Report> {
  var sent: List<Report> = [start(0)], age = 0
  for odd in odds {
    age += 2 + Int(odd.seconds)
    bytes = 1 + Int(odd.bytes)
    report = interim(age, age, bytes, if odd.has_gigawords { :in_all } else { :in_none })
    sent.push(if odd.is_stop { Report { ..report, kind: :stop } } else { report })
  }

  sent
}

test "however odd a session is, a report that agrees with the one before may be late" (
  odds: Odds,
  delay: u16,
) {
  sent = odd_session(odds)
  for index, before in sent {
    // After a session's Stop and all its reports, an update is as likely to be from the next one.
    is_ended = index == sent.size - 1 and odds.any(odd => odd.is_stop)
    if is_ended and before.kind is :interim { continue }

    age = if before.kind is :start { 0 } else { before.at + 1 }
    punctual = Report { ..before, at: age, age: u32(age) }
    late = Report { ..punctual, at: age + delay }
    expect outline(sent + [late]) == outline(sent + [punctual])
  }
}

test "a Stop of all zeros changes no usage, whenever it comes" (odds: Odds, at: u8, delay: u16) {
  var sent = odd_session(odds.filter(odd => not odd.is_stop))
  last = sent[sent.size - 1]
  sent.push(Report { ..last, kind: :stop, at: last.at + 1 + delay, age: u32(last.at + 1) })
  expect outline(sent + [stop(at, 0, 0)]).sum(each => each.2) == outline(sent).sum(each => each.2)
}

type Lag = Int where 0 <= it <= 5

test "any report from before a restart may be late, though the others lag by seconds" (
  intervals: List<u8>,
  punctual_count: u8,
  lag: Lag,
  until_restart: u8,
  delay: u16,
  has_stop: Bool,
) {
  var delivered: List<Report> = [start(lag)], age = 0
  for index, interval in intervals {
    age += 1 + Int(interval)
    at = age + lag + if index < punctual_count { 0 } else { Int(delay) }
    is_stop = has_stop and index == intervals.size - 1
    delivered.push(if is_stop { stop(at, age, age) } else { interim(at, age, age) })
  }

  expect outline(delivered, [age + until_restart]) == [(lag, lag + age, age)]
}

const histories_per_seed = 40

fn rebuilt_from(history: History) -> List<Outline> {
  rebuilt = rebuild("north", "1", history.log(), history.restarts)
  rebuilt.sorted_by(session => (session.start(), session.subscriber[..])).map(session => Outline {
    start: session.start(),
    end: session.end(),
    subscriber: session.subscriber,
    is_complete: session.is_complete(),
    totals: session.totals(),
  })
}

// With no Stop between them, Starts that are seconds apart look like one that was sent again.
fn has_blurred_starts(history: History) -> Bool {
  history.sessions.any(first => {
    first.arrived().all(sent => sent.report.kind is not :stop)
      and history.sessions.any(
        next => next.subscriber == first.subscriber and 0 < next.start - first.start <= 5
      )
  })
}

// Returns true if the log shows that a session is new, whatever its counters say. Otherwise its
// reports could be late ones from an earlier session of the same subscriber.
fn is_plainly_new(session: TrueSession, history: History) -> Bool {
  previous = history.sessions.last_where(
    other => other.subscriber == session.subscriber and other.start < session.start
  ) else return true
  punctual = session.sent.filter(sent => sent.delays.has(0))
  previous_end = previous.outline(history.gigawords).end
  previous_end <= session.start
    and punctual.any(sent => sent.report.kind is :start)
    and (punctual.size > 1 or history.restarts.any(at => previous_end < at <= session.start))
}

// A Start with a delay that shares a subscriber's earliest second counts as their first report, so
// the age of a Stop in that second isn't believed if it's over 5 minutes.
fn believed_outlines(history: History) -> List<Outline> {
  var outlines = history.outlines()
  for edit own in outlines {
    log = history.log().filter(report => report.subscriber == own.subscriber)
    ends_at_opening = log.all(report => report.at >= own.end)
      and log.any(report => report.kind is :start and report.has_delay() and report.at == own.end)
    if ends_at_opening and own.end - own.start > 300 { own.start = own.end }
  }

  outlines.sorted_by(own => (own.start, own.subscriber[..]))
}

test "lost reports and restarts change nothing else, if each reuse of the id shows" (
  seed: u32,
  dating: Dating,
  gigawords: Gigawords,
) {
  var rng = random.new(seed)
  for _ in 0..histories_per_seed {
    var history = History(edit rng, gigawords, dating)
    history.lose_reports(edit rng)
    if has_blurred_starts(history) { continue }
    if not history.sessions.all(session => is_plainly_new(session, history)) { continue }
    expect rebuilt_from(history) == believed_outlines(history)
  }
}

// Makes the ages jump partway through each session, to reach over 5 minutes before its subscriber's
// first Start. A later session keeps one true age, which is what confirms its Start.
fn with_jumps(take history: History, edit rng: random.Rng) -> History {
  var first_starts = Map<Text, Time>()
  for edit session in history.sessions {
    since_first = session.start - first_starts.get_or_insert(session.subscriber, session.start)
    jump = since_first + 301 + histories.below_any(edit rng, [2, 3000, 100_000_000])
    true_count = rng.between(if since_first == 0 { 1 } else { 2 }, 4)
    for index, edit sent in session.sent {
      if index >= true_count { sent.report.age = u32(sent.report.at - session.start + jump) }
    }
  }

  history
}

test "after a first Start with a delay, ages that jump to before it change no session" (
  seed: u32,
  gigawords: Gigawords,
) {
  dating = each(Dating.by_delay, Dating.by_both)
  var rng = random.new(seed)
  for _ in 0..histories_per_seed {
    history = History(edit rng, gigawords, dating)

    // Only a Stop that has an age can part two Starts that are seconds apart.
    starts = history.sessions.map(session => session.start)
    if starts.any(first => starts.any(next => 0 < next - first <= 5)) { continue }
    if not history.sessions.all(session => is_plainly_new(session, history)) { continue }
    expect rebuilt_from(with_jumps(history, edit rng)) == history.outlines()
  }
}

fn billed_to(name: Str, outlines: [Outline]) -> Traffic {
  own = outlines.filter(each => each.subscriber == name)
  Traffic {
    upload: own.sum(each => each.totals.upload),
    download: own.sum(each => each.totals.download),
  }
}

test "whatever is lost, a router that dates its reports bills nobody more than it counted" (
  seed: u32,
  gigawords: Gigawords,
) {
  dating = each(Dating.by_clock, Dating.by_delay, Dating.by_both)
  var rng = random.new(seed)
  for _ in 0..histories_per_seed {
    var history = History(edit rng, gigawords, dating)
    history.lose_reports(edit rng)
    if has_blurred_starts(history) { continue }
    rebuilt = rebuilt_from(history)
    for name in ["ana", "bia"] {
      expect billed_to(name, rebuilt).is_within(billed_to(name, history.outlines()))
    }
  }
}

// Returns true if the log shows nothing of the subscriber in the 5 minutes before a session.
fn follows_a_gap(session: TrueSession, history: History) -> Bool {
  history.outlines().all(other => {
    other.subscriber != session.subscriber
      or other.start >= session.start
      or other.end + 300 < session.start
  })
}

test "with both dates, sessions over 5 minutes apart are found, whatever is lost or repeated" (
  seed: u32,
  gigawords: Gigawords,
) {
  var rng = random.new(seed), tried = 0
  while tried < histories_per_seed {
    var history = History(edit rng, gigawords, :by_both)
    history.lose_reports(edit rng)
    if not history.sessions.all(session => follows_a_gap(session, history)) { continue }

    // A true copy has its original's date. One that counts bytes may be dated afresh too.
    for edit session in history.sessions {
      for edit sent in session.sent {
        if sent.delays.is_empty() or rng.chance(0.5) { continue }
        sent.delays.push(
          if sent.report.kind is :start { 0 } else { histories.below_any(edit rng, [1, 200_000]) }
        )
      }
    }

    expect rebuilt_from(history) == history.outlines()
    tried += 1
  }
}

// Lets any age reach up to 5 minutes before its Start, and sends some Stops again with a new age.
fn with_ages_ahead(take history: History, edit rng: random.Rng) -> History {
  for edit session in history.sessions {
    var gain = 0
    for edit sent in session.sent[1..] {
      gain = min(gain + histories.below_any(edit rng, [1, 2, 12, 400]), 300)
      sent.report.age = u32(sent.report.at - session.start + gain)
    }

    var again = session.sent[session.sent.size - 1]
    if again.report.kind is not :stop or rng.chance(0.5) { continue }
    again.report.at += histories.below_any(edit rng, [1, 20, 300])
    again.report.age = u32(again.report.at - session.start + rng.between(gain, 300))
    session.sent.push(again)
  }

  history
}

fn with_own_ids(history: History) -> List<Session> {
  history.sessions.flat_map(session => {
    rebuild("north", "1", History { ..history, sessions: [session] }.log(), history.restarts)
  })
}

test "with both dates, a session after a Stop or restart is billed once, as if it had its own id" (
  seed: u32,
  gigawords: Gigawords,
) {
  var rng = random.new(seed)
  for _ in 0..histories_per_seed {
    var history = with_ages_ahead(History(edit rng, gigawords, :by_both), edit rng)

    // A Start with no later report is still taken for a repeat.
    history.sessions.retain(session => session.sent.size > 1)
    for edit session in history.sessions {
      follows_restart = history.restarts.any(at => at == session.start)
      for edit sent in session.sent[1..] {
        if follows_restart and rng.chance(0.5) { sent.report.subscriber = "" }
      }
    }

    rebuilt = rebuild("north", "1", history.log(), history.restarts)
    expect rebuilt.size == history.sessions.size
    expect history.outlines().all(own => rebuilt.any(session => session.totals() == own.totals))
    expect with_own_ids(history).all(session => rebuilt.has(session))
  }
}

// Returns true if an undated report that comes this late could as well be from another session.
fn is_ambiguous(sent: Sent, delay: Int, session: TrueSession, history: History) -> Bool {
  own = session.outline(history.gigawords)
  latest_start = session.start + delay + 5
  others = history.sessions.filter(other => other.subscriber == session.subscriber)
  if others.any(next => session.start < next.start <= latest_start) { return true }

  restarts = history.restarts.filter(at => own.start < at <= latest_start)
  has_witness = delay > 5
    and session.sent.any(
      other => other != sent and other.delays.first() is some(also) and (also - delay).abs() <= 5
    )
  if sent.report.kind is :start { return has_witness or not restarts.is_empty() }

  made_at = own.start + sent.report.at - session.start
  if restarts.any(at => at < made_at) { return true }

  may_reveal_a_wrap = history.gigawords is :in_none and made_at < own.end
  spans_a_restart = has_witness and history.restarts.any(at => own.start < at < own.end)
  if may_reveal_a_wrap and (spans_a_restart or not restarts.is_empty()) { return true }

  others.any(rival => {
    rival.start < session.start
      and session.start - rival.outline(history.gigawords).start <= 3600
      and falls_within(sent, rival, history.gigawords)
  })
}

// Returns true if a report's age and counts lie between those of two of a rival's reports.
fn falls_within(sent: Sent, rival: TrueSession, gigawords: Gigawords) -> Bool {
  at = rival.start + (sent.report.age else panic("a history's reports have ages"))
  arrived = rival.arrived()
  next = arrived.first_where(other => other.report.at >= at) else return false
  if next.report.at == at { return true }
  before = arrived.last_where(other => other.report.at < at)?.totals else Traffic {}
  is_between(before.upload, sent.totals.upload, next.totals.upload, gigawords)
    and is_between(before.download, sent.totals.download, next.totals.download, gigawords)
}

fn is_between(low: ByteCount, count: ByteCount, high: ByteCount, gigawords: Gigawords) -> Bool {
  if gigawords is :in_all { return low <= count <= high }
  (Int(count) - Int(low)).floor_mod(1 << 32) <= Int(high - low)
}

// A later copy of a report that counts bytes is always known for what it is, however late.
fn has_one_reading(history: History) -> Bool {
  not has_blurred_starts(history) and history.sessions.all(session => {
    is_plainly_new(session, history) and not session.sent.any(sent => {
      delays = if sent.report.kind is :start { sent.delays[..] } else { sent.delays.first_items(1) }
      delays.any(delay => delay > 0 and is_ambiguous(sent, delay, session, history))
    })
  })
}

test "lost, late and repeated reports and restarts give the true sessions" (
  seed: u32,
  gigawords: Gigawords,
) {
  var rng = random.new(seed), tried = 0
  while tried < histories_per_seed {
    var history = History(edit rng, gigawords)
    history.lose_reports(edit rng)
    history.delay_reports(edit rng)
    history.repeat_reports(edit rng)
    if not has_one_reading(history) { continue }
    expect rebuilt_from(history) == history.outlines()
    tried += 1
  }
}

test "Stops of all zeros change no session, unless one comes right after a Start" (
  seed: u32,
  gigawords: Gigawords,
  dating: Dating,
) {
  var rng = random.new(seed)
  for _ in 0..histories_per_seed {
    var history = History(edit rng, gigawords, dating)
    history.lose_reports(edit rng)
    history.delay_reports(edit rng)
    var log = history.log()
    for edit report in log {
      if rng.chance(0.1) { report.subscriber = "" }
      if rng.chance(0.1) and report.kind is not :start { report.age = none }
    }

    var refusals = List<Report>()
    for near in log.map(report => report.at) + [0] {
      at = near + rng.between(-1, 1) * histories.below_any(edit rng, [10, 600])
      if log.any(report => report.kind is :start and 0 <= at - report.at <= 5) { continue }
      refusals.append(sent_for(["ana", "bia", ""][rng.below(3)], dating, [stop(at, 0)]))
    }

    expect rebuild("north", "1", log + refusals, history.restarts)
      == rebuild("north", "1", log, history.restarts)
  }
}

fn causes_by_session(delivered: [Report]) -> List<Causes> {
  rebuild("north", "1", delivered, []).map(session => session.causes)
}

test "any copy of a Stop gives its cause to its own session, and not to the id's next" {
  sent: List<Report> = [start(0), stop(600, 600, 80), start(1000), stop(1300, 300, 5)]
  again = each(stop(600, 600, 80), stop(9000, 600, 80), stop(630, 630, 80), Report {
    ..stop(600, 600, 80),
    subscriber: "",
  })

  expect causes_by_session(sent + [caused_by(again, :admin_reset)])
    == [Causes.of([:admin_reset]), Causes()]
}

test "a Stop keeps its cause if its age isn't believed" {
  sent = sent_for("ana", :by_delay, [start(0), caused_by(stop(600, 90_000, 80), :admin_reset)])
  expect causes_by_session(sent) == [Causes.of([:admin_reset])]
}

test "the cause of a Stop that was passed counts only if the session is complete" {
  passed: List<Report> = [start(0), caused_by(stop(0, 0), :admin_reset), interim(300, 300, 50)]
  expect causes_by_session(passed) == [Causes()]
  expect causes_by_session(passed + [stop(600, 600, 80)]) == [Causes.of([:admin_reset])]
}

test "a Stop of all zeros gives its cause to the session that it came in, or may be a copy from" {
  reset = caused_by(stop(200, 0), :admin_reset)
  expect causes_by_session([start(0), reset, stop(600, 600, 80)]) == [reset.causes]
  expect causes_by_session([start(0), stop(0, 0), reset]) == [reset.causes]
  expect causes_by_session([start(0), stop(100, 100, 80), reset]) == [Causes()]
  expect causes_by_session(sent_for("bia", :undated, [reset]) + [stop(600, 600, 80)]) == [Causes()]
}

test "causes change no session or usage, even if copies of a Stop disagree" (
  seed: u32,
  gigawords: Gigawords,
  dating: Dating,
) {
  var rng = random.new(seed)
  var history = History(edit rng, gigawords, dating)
  history.lose_reports(edit rng)
  history.delay_reports(edit rng)
  for _ in 0..3 { history.repeat_reports(edit rng) }
  var with_causes = history.log()
  for edit report in with_causes {
    if report.kind is :stop and rng.chance(0.8) {
      report = caused_by(report, Cause.all[rng.below(Cause.all.size)])
    }
  }

  rng.shuffle(edit with_causes)
  [plain, caused] = [history.log(), with_causes].map(log => {
    rebuilt = rebuild("north", "1", log, history.restarts)
    rebuilt.map(session => (session.subscriber, session.readings, session.ending))
  }) else panic("there are two logs")

  expect caused == plain
}
