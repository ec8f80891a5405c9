import random
import ./reports { Report }
import ./samples { Person, Visit, caused_by, interim, session, sessions_of, start, stop }

fn outline(all: [Session]) -> List<(Text, Time, Time?)> {
  find(all, []).map(gap => (gap.subscriber, gap.from, gap.until))
}

// Bia reports every 100 seconds, and so shows that the router is working.
fn neighbor(until: Time, restarts: [Time] = []) -> Session {
  updates = List.filled_by(until / 100 + 1, step => interim(step * 100, step * 100, 0))
  session(updates, restarts, subscriber: "bia")
}

test "a gap runs from a Stop to the next session, on any router" {
  all = [session([stop(100, 100, 0)]), session([stop(900, 400, 0)], router: "south")]
  expect outline(all) == [("ana", 100, 500), ("ana", 900, none)]
  expect find(all, []).map(gap => gap.router) == ["north", "south"]
}

test "there's no gap while another of the subscriber's sessions is open" {
  all = [session([stop(900, 900, 0)]), session([stop(200, 100, 0)]), session([start(900)])]
  expect outline(all) == []
}

test "sessions that name nobody have no gaps" {
  expect outline([session([stop(100, 100, 0)], subscriber: "")]) == []
}

test "the orphans of a crash go offline when the router was last heard" {
  all = [session([interim(600, 600, 0)], [5000]), neighbor(1000, [5000]), session([start(5010)])]
  expect outline(all) == [("ana", 1000, 5010), ("bia", 1000, none)]
}

test "a crash is found without an Accounting-On, if the subscribers come back" {
  all = [
    session([interim(600, 600, 0)]),
    neighbor(700),
    session([start(900)], subscriber: "bia"),
    session([start(910)]),
  ]
  expect outline(all) == [("bia", 700, 900), ("ana", 700, 910)]
}

test "someone whose Stop was lost long before a crash didn't drop with it" {
  expect outline([session([interim(600, 600, 0)], [9500]), neighbor(9000, [9500])])
    == [("ana", 1200, none), ("bia", 9000, none)]
  expect outline([session([start(0)], [9500]), neighbor(9000, [9500])])
    == [("ana", 100, none), ("bia", 9000, none)]
}

test "an extra update doesn't make someone seem to have left before a crash" {
  ana = session([interim(900, 900, 0), interim(902, 902, 0)], [5000])
  expect outline([ana, neighbor(1000, [5000])]) == [("ana", 1000, none), ("bia", 1000, none)]
}

fn causes_by_gap(all: [Session]) -> List<Causes> {
  find(all, []).filter(gap => gap.subscriber == "ana").map(gap => gap.causes)
}

test "a gap has the causes of the sessions that ended as it began" {
  reset = session([caused_by(stop(600, 600), :admin_reset)])
  lost = session([caused_by(stop(600, 600), :lost_carrier)], router: "south")
  both = Causes.of([:admin_reset, :lost_carrier])
  expect causes_by_gap([reset, lost]) == [both]
  expect causes_by_gap([lost, reset]) == [both]
}

test "a cause doesn't pass to the gap after a session that outlasted or followed it" {
  reset = session([caused_by(stop(600, 600), :admin_reset)])
  other = session([each(stop(601, 601), start(600), interim(600, 600))], [5000])
  expect causes_by_gap([neighbor(1000, [5000]), reset, other]) == [Causes()]
  expect causes_by_gap([reset, session([start(600)], [5000])]) == [Causes()]
}

test "a newer session outlasts a Stop unless its update is overdue or its router has restarted" {
  stopped = session([stop(600, 600)], router: "south")
  expect outline([stopped, neighbor(1000), session([start(500)])]) == []
  expect outline([stopped, neighbor(1000), session([start(499)])]) == [("ana", 600, none)]
  expect find([stopped, session([start(500)], [600])], []).map(gap => gap.router) == ["south"]
  expect outline([stopped, session([start(0)])]) == [("ana", 600, none)]
}

test "a session that outlasts a Stop drops no earlier, on its own router and with no cause" {
  reset = session([caused_by(stop(600, 600), :admin_reset)], router: "south")
  [gap] = find([reset, session([start(500)], [601])], []) else panic("expected one gap")
  expect (gap.router, gap.last_report, gap.from, gap.causes) == ("north", 500, 600, Causes())
}

test "a subscriber's gaps overlap neither each other nor a session" (
  visits: List<Visit>,
  restart: u8,
) {
  // With just two people, their sessions often overlap.
  people = Person.all[..2]
  all = sessions_of(
    visits.map(visit => Visit { ..visit, who: people[Int(visit.who) % 2] }),
    restart,
  )
  for person in people {
    own_gaps = find(all, []).filter(gap => gap.subscriber == person.name)
    for at in 0..520 {
      is_online = all.any(own => own.subscriber == person.name and own.start() <= at < own.end())
      covering = own_gaps.count(gap => gap.from <= at < (gap.until else 520))
      expect covering <= if is_online { 0 } else { 1 }
    }
  }
}

// Each session is on its own router, which sends no updates. Its end is logged, unless it has none.
type Fate = stopped | shut_down | still_going
data Stay { router: Text, start: Time, end: Time, fate: Fate }

fn any_stays(edit rng: random.Rng) -> List<Stay> {
  var stays = List<Stay>(), now = 0
  for number in 0..rng.between(1, 4) {
    now += rng.between(1, 8)
    end = now + rng.between(1, 16)
    stays.push(Stay { router: "{number}", start: now, end, fate: :stopped })
  }

  // Only the latest may lack a Stop. An earlier one that did would look like a lost Stop.
  stays[stays.size - 1].fate = Fate.all[rng.below(3)]
  stays
}

fn Stay.as_session(self) -> Session {
  match @fate {
    :stopped => session([start(@start), stop(@end, @end - @start)], router: @router)
    :shut_down => session([start(@start)], [@end], router: @router)
    :still_going => session([start(@start)], router: @router)
  }
}

fn expect_true_gaps(stays: [Stay]) {
  notices = stays
    .filter(stay => stay.fate is :shut_down)
    .map(stay => Notice { router: stay.router, at: stay.end, is_shutdown: true })
  found = find(stays.map(stay => stay.as_session()), notices)
  for at in stays[0].start..60 {
    is_online = stays.any(stay => stay.start <= at and (at < stay.end or stay.fate is :still_going))
    expect found.count(gap => gap.from <= at < (gap.until else 60)) == if is_online { 0 } else { 1 }
  }
}

test "however their sessions overlap, a subscriber is offline just while they have none" (
  seed: u32,
) {
  var rng = random.new(seed)
  for _ in 0..20 { expect_true_gaps(any_stays(edit rng)) }
}

// Returns a session that has an update, and perhaps a Stop, by `latest`.
fn any_updated(edit rng: random.Rng, name: Str, begin: Time, latest: Time, off: Time) -> Session {
  updated = rng.between(begin + 1, latest)
  var sent: List<Report> = [start(begin), interim(updated, updated - begin)]
  end = rng.between(updated, latest)
  if rng.chance(0.5) { sent.push(stop(end, end - begin)) }
  session(sent, [off], name)
}

test "whatever updates others get, a latest session with only a Start lasts until a shutdown" (
  seed: u32,
) {
  var rng = random.new(seed)
  (begin, off) = (rng.between(1, 50), 200)
  back: Time? = if rng.chance(0.5) { off + rng.between(1, 50) } else { none }
  var all: List<Session> = [session([start(begin)], [off])]
  if back is some(at) { all.push(session([start(at), interim(at + 9, 9)])) }
  for _ in 0..rng.below(3) {
    all.push(any_updated(edit rng, "ana", rng.below(begin), 99, off))
  }

  for _ in 0..rng.below(3) {
    at = rng.below(400)
    all.push(any_updated(edit rng, "bia", at, at + 9, off))
  }

  all.sort_by(each => each.start())
  found = find(all, [Notice { router: "north", at: off, is_shutdown: true }])
  since_start = found.filter(gap => gap.subscriber == "ana" and gap.from >= begin)
  expect since_start.map(gap => (gap.from, gap.until)) == [(off, back)]
}

test "a shutdown doesn't hide the time offline before a subscriber's later session" {
  all = [session([start(0)], [9000]), neighbor(8000, [9000]), session([start(5000)], [9000])]
  found = find(all, [Notice { router: "north", at: 9000, is_shutdown: true }])
  expect found.filter(gap => gap.subscriber == "ana").map(gap => (gap.from, gap.until))
    == [(100, 5000), (9000, none)]
}
