// Finds when each subscriber had no session on any router.
import ./causes { Causes }
import ./reports { Notice, Time }
import ./sessions { Ending, Session }

pub data Gap {
  subscriber: Text,
  from: Time,
  until: Time?,  // This is none if the subscriber hadn't come back when the logs ended.
  causes: Causes = Causes(),  // Those of the sessions that ended as it began.

  // The session that came before the gap.
  router: Text,
  session_id: Text,
  last_report: Time,
  ending: Ending,
}

// The last to end of a subscriber's sessions so far. Sessions are given by their places in a list.
data Departure {
  position: Int,
  causes: Causes,         // This also has those of any that ended with it.
  newer: List<Int> = [],  // Those that began after it, and were last heard before its end.
}

// A session that may have kept its subscriber online after its last report.
data Lifeline {
  position: Int,
  due: Time?,  // When its next update was due, if one was to be expected.
}

// When a subscriber went offline, and the session that they had until then.
data Drop { position: Int, at: Time }

// `all` is in the order that the sessions began.
pub fn find(all: [Session], notices: [Notice]) -> List<Gap> {
  activity = activity_by_router(all, notices)
  var found = List<Gap>()
  var last_to_end = Map<Text, Departure>()  // This is by subscriber.
  for index, session in all {
    if session.subscriber.is_empty() { continue }
    var stated = session.causes
    if edit last_to_end.get(session.subscriber) is some(last) {
      previous = all[last.position]
      if session.end() < previous.end() {
        if session.start() > previous.start() { last.newer.push(index) }
        continue
      }

      if session.start() < previous.end() and session.end() == previous.end() {
        stated = stated.union(last.causes)
      }

      drop = last.drop(session.start(), all, activity)
      if drop.at < session.start() { found.push(last.gap(drop, session.start(), all)) }
    }

    last_to_end[session.subscriber] = Departure { position: index, causes: stated }
  }

  // A last session that only fell silent may still be going.
  for _, last in last_to_end {
    gap = last.gap(last.drop(none, all, activity), none, all)
    if gap.ending is not :silence { found.push(gap) }
  }

  found
}

fn Departure.gap(self, drop: Drop, until: Time?, all: [Session]) -> Gap {
  session = all[drop.position]
  Gap {
    subscriber: session.subscriber,
    from: drop.at,
    until,
    causes: if drop.at == session.end() { @causes } else { Causes() },
    router: session.router,
    session_id: session.id,
    last_report: session.end(),
    ending: session.ending,
  }
}

// A subscriber drops with the lifeline that lasts longer, and never before they were last heard.
fn Departure.drop(self, back_at: Time?, all: [Session], activity: Map<Text, Activity>) -> Drop {
  heard = @heard_lifeline(all, activity)
  var drop = Drop { position: heard.position, at: all[@position].end() }
  for candidate in [some(heard), @idle_lifeline(back_at, all, activity)] {
    Lifeline { position, due } = candidate else continue
    at = activity_of(all[position], activity).drop_time(all[position], due, back_at)
    if at > drop.at { drop = Drop { position, at } }
  }

  drop
}

// Returns the last session to end, unless it has a survivor.
fn Departure.heard_lifeline(self, all: [Session], activity: Map<Text, Activity>) -> Lifeline {
  position = @survivor(all, activity) else @position
  Lifeline { position, due: activity_of(all[position], activity).next_report_due(all[position]) }
}

// A Stop drops nobody while a newer session may still be going. Returns the last such to be heard.
fn Departure.survivor(self, all: [Session], activity: Map<Text, Activity>) -> Int? {
  last = all[@position]
  if not last.is_complete() { return none }
  going =
    @newer.filter(index => activity_of(all[index], activity).may_outlast(all[index], last.end()))
  going.max_by(index => (all[index].end(), index))
}

// Returns the last session to begin, if it had only a Start when a shutdown came, and the
// subscriber wasn't back before then. Nothing says that such a session gets updates, so none is
// due.
fn Departure.idle_lifeline(
  self,
  back_at: Time?,
  all: [Session],
  activity: Map<Text, Activity>,
) -> Lifeline? {
  position = @newer.last() else @position
  if not all[position].has_only_a_start { return none }
  at = try activity_of(all[position], activity).shutdown_of(all[position])
  if is_by(at, back_at) { Lifeline { position, due: none } } else { none }
}

// A deadline of none never comes.
fn is_by(time: Time, deadline: Time?) -> Bool { time <= (deadline else time) }

fn activity_of(session: Session, by_router: Map<Text, Activity>) -> read Activity {
  by_router.get(session.router) else panic("every session's router is listed")
}

// The lists are sorted.
type Activity {
  signs_of_life: List<Time> = [],
  report_intervals: List<Int> = [],
  lulls: List<Time> = [],  // The times after which none of the sessions so far was heard again.
  shutdowns: Set<Time> = Set(),
}

fn activity_by_router(all: [Session], notices: [Notice]) -> Map<Text, Activity> {
  var by_router = Map<Text, Activity>()
  for session in all {
    edit activity = by_router.get_or_insert(session.router, Activity {})

    // A Start may follow a crash that wasn't announced, so it counts only if it was the last word
    // of an orphan.
    for reading in session.readings {
      if reading.at > session.start() { activity.signs_of_life.push(reading.at) }
    }

    if session.ending is :restart(_) { activity.signs_of_life.push(session.end()) }
    if report_interval(session) is some(seconds) { activity.report_intervals.push(seconds) }
    if edit activity.lulls.last() is some(lull) and session.start() <= lull {
      lull = max(lull, session.end())
    } else {
      activity.lulls.push(session.end())
    }
  }

  for notice in notices {
    if notice.is_shutdown {
      by_router.get_or_insert(notice.router, Activity {}).shutdowns.add(notice.at)
    }
  }

  for _, edit activity in by_router {
    activity.signs_of_life.sort()
    activity.report_intervals.sort()
  }

  by_router
}

// Returns how long the session's last update came after the report before it.
fn report_interval(session: Session) -> Int? {
  updates = session.readings.size - if session.is_complete() { 1 } else { 0 }
  [.., previous, last] = session.readings[..updates] else return none
  if last.at > previous.at { last.at - previous.at } else { none }
}

// Returns none if the router sends no updates.
fn Activity.next_report_due(self, session: Session) -> Time? {
  usual = try @report_intervals.get(@report_intervals.size / 2)

  // An update out of turn doesn't bring the next one forward.
  session.end() + max(usual, report_interval(session) else usual)
}

// Returns true if a session that has been silent until `time` has no Stop, restart or overdue
// update.
fn Activity.may_outlast(self, session: Session, time: Time) -> Bool {
  match session.ending {
    :stop => false
    :restart(at) if at <= time => false
    :restart(_) | :silence => is_by(time, @next_report_due(session))
  }
}

// Returns the time of the Accounting-Off that ended a session, if one did.
fn Activity.shutdown_of(self, session: Session) -> Time? {
  if session.ending is :restart(at) and @shutdowns.has(at) { at } else { none }
}

// A session without a Stop ends at its last report, but the subscriber was online for some time
// after that: until a shutdown, unless an update was overdue by then, and otherwise until the
// router's last sign of life.
fn Activity.drop_time(self, session: Session, due: Time?, back_at: Time?) -> Time {
  claim result >= session.end()

  if session.is_complete() { return session.end() }
  if @shutdown_of(session) is some(at) and session.end() <= at and is_by(at, due) { return at }
  max(@last_sign_of_life(session, due, back_at) else session.end(), session.end())
}

// Returns when the router was last heard, before it restarted and before the session's next report
// was due. That keeps an outage from being overstated, and gives all the victims of one crash the
// same time.
fn Activity.last_sign_of_life(self, session: Session, due: Time?, back_at: Time?) -> Time? {
  var deadline = due
  if session.ending is :restart(at) { deadline = min(at - 1, due else at) }

  // Coming back before any restart may follow a crash that wasn't announced. No session outlasts a
  // crash, so what's heard after a lull doesn't count. Without updates, a lull shows nothing.
  is_announced = session.ending is :restart(at) and is_by(at, back_at)
  if not is_announced and not @report_intervals.is_empty() {
    lull = @lulls[@lulls.partition_point(time => time < session.end())]
    deadline = min(deadline else lull, lull)
  }

  @signs_of_life.get(@signs_of_life.partition_point(at => is_by(at, deadline)) - 1)
}
