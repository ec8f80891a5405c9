// Finds when each subscriber had no session on any router.
import ./causes { Causes }
import ./reports { Notice, Time }
import ./sessions { Ending, Session }

pub data Gap {
  subscriber: Text,
  from: Time,
  until: Time?,  // This is none if the subscriber hadn't come back when the logs ended.
  causes: Causes = Causes(),  // Those of the sessions that ended as it began.

  // The session that came before the gap.
  router: Text,
  session_id: Text,
  last_report: Time,
  ending: Ending,
}

// The last to end of a subscriber's sessions so far. Sessions are given by their places in a list.
data Departure {
  position: Int,
  causes: Causes,         // This also has those of any that ended with it.
  newer: List<Int> = [],  // Those that began after it, and were last heard before its end.
}

// `all` is in the order that the sessions began.
pub fn find(all: [Session], notices: [Notice]) -> List<Gap> {
  activity = activity_by_router(all, notices)
  var found = List<Gap>()
  var last_to_end = Map<Text, Departure>()  // This is by subscriber.
  for index, session in all {
    if session.subscriber.is_empty() { continue }
    var stated = session.causes
    if edit last_to_end.get(session.subscriber) is some(last) {
      previous = all[last.position]
      if session.end() < previous.end() {
        if session.start() > previous.start() { last.newer.push(index) }
        continue
      }

      if session.start() < previous.end() and session.end() == previous.end() {
        stated = stated.union(last.causes)
      }

      gap = last.gap(session.start(), all, activity)
      if gap.from < session.start() { found.push(gap) }
    }

    last_to_end[session.subscriber] = Departure { position: index, causes: stated }
  }

  // A last session that only fell silent may still be going.
  for _, last in last_to_end {
    gap = last.gap(none, all, activity)
    if gap.ending is not :silence { found.push(gap) }
  }

  found
}

fn Departure.gap(self, until: Time?, all: [Session], activity: Map<Text, Activity>) -> Gap {
  last = all[@position]
  var deciding = @survivor(all, activity) else @position
  var from = max(activity_of(all[deciding], activity).drop_time(all[deciding], until), last.end())

  // Nothing says that a session with only a Start gets updates, so none is overdue at a shutdown.
  latest = @newer.last() else @position
  if all[latest].has_only_a_start
      and all[latest].ending is :restart(at)
      and activity_of(all[latest], activity).shutdowns.has(at)
      and from < at <= (until else at) {
    deciding = latest
    from = at
  }

  session = all[deciding]
  Gap {
    subscriber: session.subscriber,
    from,
    until,
    causes: if from == session.end() { @causes } else { Causes() },
    router: session.router,
    session_id: session.id,
    last_report: session.end(),
    ending: session.ending,
  }
}

// A Stop drops nobody while a newer session may still be going. Returns the last such to be heard.
fn Departure.survivor(self, all: [Session], activity: Map<Text, Activity>) -> Int? {
  last = all[@position]
  if not last.is_complete() { return none }
  going =
    @newer.filter(index => activity_of(all[index], activity).may_outlast(all[index], last.end()))
  going.max_by(index => (all[index].end(), index))
}

fn activity_of(session: Session, by_router: Map<Text, Activity>) -> read Activity {
  by_router.get(session.router) else panic("every session's router is listed")
}

// The lists are sorted.
type Activity {
  signs_of_life: List<Time> = [],
  report_intervals: List<Int> = [],
  lulls: List<Time> = [],  // The times after which none of the sessions so far was heard again.
  shutdowns: Set<Time> = Set(),
}

fn activity_by_router(all: [Session], notices: [Notice]) -> Map<Text, Activity> {
  var by_router = Map<Text, Activity>()
  for session in all {
    edit activity = by_router.get_or_insert(session.router, Activity {})

    // A Start may follow a crash that wasn't announced, so it counts only if it was the last word
    // of an orphan.
    for reading in session.readings {
      if reading.at > session.start() { activity.signs_of_life.push(reading.at) }
    }

    if session.ending is :restart(_) { activity.signs_of_life.push(session.end()) }
    if report_interval(session) is some(seconds) { activity.report_intervals.push(seconds) }
    if edit activity.lulls.last() is some(lull) and session.start() <= lull {
      lull = max(lull, session.end())
    } else {
      activity.lulls.push(session.end())
    }
  }

  for notice in notices {
    if notice.is_shutdown {
      by_router.get_or_insert(notice.router, Activity {}).shutdowns.add(notice.at)
    }
  }

  for _, edit activity in by_router {
    activity.signs_of_life.sort()
    activity.report_intervals.sort()
  }

  by_router
}

// Returns how long the session's last update came after the report before it.
fn report_interval(session: Session) -> Int? {
  updates = session.readings.size - if session.is_complete() { 1 } else { 0 }
  [.., previous, last] = session.readings[..updates] else return none
  if last.at > previous.at { last.at - previous.at } else { none }
}

fn Activity.next_report_due(self, session: Session) -> Time {
  usual = @report_intervals.get(@report_intervals.size / 2) else return Int.max_value()

  // An update out of turn doesn't bring the next one forward.
  session.end() + max(usual, report_interval(session) else usual)
}

// Returns true if a session that has been silent until `time` has no Stop, restart or overdue
// update.
fn Activity.may_outlast(self, session: Session, time: Time) -> Bool {
  match session.ending {
    :stop => false
    :restart(at) if at <= time => false
    :restart(_) | :silence => time <= @next_report_due(session)
  }
}

// A session without a Stop ends at its last report, but the subscriber was online for some time
// after that. Counting from the router's last sign of life before the next report was due keeps an
// outage from being overstated, and gives all the victims of one crash the same time.
fn Activity.drop_time(self, session: Session, back_at: Time?) -> Time {
  claim result >= session.end()

  due = @next_report_due(session)
  var deadline = match session.ending {
    :stop => return session.end()
    :restart(at) if @shutdowns.has(at) and session.end() <= at <= due => return at
    :restart(at) => min(at - 1, due)
    :silence => due
  }

  // Coming back before any restart may follow a crash that wasn't announced. No session outlasts a
  // crash, so what's heard after a lull doesn't count. Without updates, a lull shows nothing.
  is_announced = session.ending is :restart(at) and at <= (back_at else at)
  if not is_announced and not @report_intervals.is_empty() {
    deadline = min(deadline, @lulls[@lulls.partition_point(lull => lull < session.end())])
  }

  heard = @signs_of_life[..@signs_of_life.partition_point(at => at <= deadline)]
  if heard.last() is some(at) and at > session.end() { at } else { session.end() }
}
