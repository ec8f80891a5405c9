// What `outages` and `credits` make of crashes, shutdowns and drops.
import server/scenarios
import ../main { with_tool }
import ../samples { counting, interim, sent_for, start }
import ./logs {
  block_of, came_back, dated_log, day, dropped, empty_stop, hour, log_of, restart_at, shutdown_at,
}
import ./outputs { cells_of, rows_of, run_cleanly, time_in }

// Returns the start and end of each outage of two subscribers.
fn outage_periods(log: [Text], window: Str = "5m") -> List<(Int, Int)> {
  result = run_cleanly("outages --min-subscribers 2 --window {window}", log.join("\n"))
  cells_of(result).map(cells => (time_in(cells[1]), time_in(cells[2])))
}

fn for_both(status: Str, at: Int, start: Int) -> List<Text> {
  ["ana", "bia"].map(name => block_of(status, at, name, start))
}

type Minutes = Int where 1 <= it <= 20

// A router that serves ana and bia from midnight, goes down, and is back `downtime` later.
data Failure {
  bia_start: u8,
  uptime: Minutes,
  downtime: Minutes,
  interval: Minutes,
  has_updates: Bool,
}

fn Failure.down_at(self) -> Int { Int(@bia_start) + 60 * @uptime }

fn Failure.up_at(self) -> Int { @down_at() + 60 * @downtime }

// The router is then up for long enough to show how often it reports.
fn Failure.with_updates(self) -> Failure {
  Failure { ..self, has_updates: true, uptime: max(@uptime, @interval) }
}

// Returns what the router sent before it went down, and when it was last heard.
fn Failure.reports(self) -> (List<Text>, Int) {
  var log = List<Text>(), last_heard = 0
  for (name, start) in [("ana", 0), ("bia", Int(@bia_start))] {
    var at = start
    while at == start or (@has_updates and at <= @down_at()) {
      log.push(block_of(if at == start { "Start" } else { "Interim-Update" }, at, name, start))
      last_heard = max(last_heard, at)
      at += 60 * @interval
    }
  }

  (log, last_heard)
}

// Someone drops every 2 minutes from one o'clock. Every third one has canceled, and the others are
// back in 70 seconds.
fn cancellations() -> Text {
  var log = dropped("zed", day)
  for index, name in ["ana", "bia", "caio", "davi", "eva", "fabio", "gil", "hugo", "ivo"] {
    at = hour + 120 * index
    log.add(dropped(name, at))
    if index % 3 != 0 { log.add(dated_log(name, 2, [start(at + 70)])) }
  }

  log
}

// The subscriber starts a new session on 8 January, a second before the old one's Stop.
fn reconnected(name: Str) -> Text { dropped(name, day + 1) + dated_log(name, 2, [start(day)]) }

test "an outage runs from the router's last word of any kind until people are back" (
  failure: Failure,
  is_shutdown: Bool,
) with scenarios {
  (before, last_heard) = failure.reports()
  back = failure.up_at()
  var log = before + [block_of("Accounting-On", back)] + for_both("Start", back, back)
  if is_shutdown { log.push(block_of("Accounting-Off", failure.down_at())) }
  expected = (if is_shutdown { failure.down_at() } else { last_heard }, back)
  with_tool(() => { expect outage_periods(log) == [expected] })
}

test "all who were online at a crash drop together, whatever extra updates they had" (
  drawn: Failure,
  extra_times: List<u16>,
) with scenarios {
  failure = drawn.with_updates()
  (before, last_heard) = failure.reports()
  back = failure.up_at()
  var log = before + [block_of("Accounting-On", back)] + for_both("Start", back, back)
  for at in extra_times {
    log.push(block_of("Interim-Update", Int(at) % (last_heard + 1), "ana"))
  }

  with_tool(() => {
    expect outage_periods(log, window: "0s") == [(last_heard, back)]
  })
}

test "nothing that a router sends once it's back moves the start of a crash" (
  drawn: Failure,
  update_ages: List<u8>,
  bia_wait: u8,
  notice_delay: Minutes?,
) with scenarios {
  failure = drawn.with_updates()
  (before, last_heard) = failure.reports()
  back = failure.up_at()
  bia_back = back + bia_wait
  var log =
    before + [block_of("Start", back, "ana", back), block_of("Start", bia_back, "bia", bia_back)]
  for age in update_ages {
    log.push(block_of("Interim-Update", back + age, "ana", back))
  }

  if notice_delay is some(minutes) { log.push(block_of("Accounting-On", bia_back + 60 * minutes)) }

  // Both sessions are heard after a late Accounting-On, or it would look like a second crash.
  log.push(block_of("Interim-Update", back + 3600, "ana", back))
  log.push(block_of("Interim-Update", back + 3600, "bia", bia_back))
  with_tool(() => { expect outage_periods(log) == [(last_heard, back)] })
}

test "a Stop soon after a crash with no Accounting-On doesn't hide the outage" with scenarios {
  crash = for_both("Interim-Update", 3600, 0) + for_both("Start", 5400, 5400)
  log = crash + [block_of("Stop", 6000, "ana", 5400)]
  with_tool(() => { expect outage_periods(log) == [(3600, 5400)] })
}

test "an age that jumps by 20 days doesn't erase an outage" with scenarios {
  var log = restart_at(2 * hour)
  before = [start(0), counting(interim(300, 300), 10, 40)]
  after = [start(7260), counting(interim(7560, 20 * 86_400 + 300), 20, 60)]
  for name in ["ana", "bia"] {
    log.add(log_of(sent_for(name, :by_delay, before), "{name}1"))
    log.add(log_of(sent_for(name, :by_delay, after), "{name}2"))
  }

  with_tool(() => {
    expect rows_of("outages --min-subscribers 2", log)
      == ["10.0.0.1,2027-01-07T00:05:00-03:00,2027-01-07T02:01:00-03:00,6960,ended,2,2"]
  })
}

test "an outage doesn't begin before the router's Accounting-Off" with scenarios {
  notices = [block_of("Accounting-Off", 3000), block_of("Accounting-On", 3120)]
  log = for_both("Start", 0, 0) + notices + for_both("Start", 3130, 3130)
  with_tool(() => { expect outage_periods(log) == [(3000, 3130)] })
}

test "someone else's update doesn't move the start of a shutdown" with scenarios {
  log = dated_log("ana", 1, [start(0)])
    + dated_log("bia", 1, [start(3 * day)])
    + shutdown_at(15 * day)
    + restart_at(15 * day + 590)
    + dated_log("ana", 2, [start(15 * day + 600)])
    + dated_log("bia", 2, [start(15 * day + 600)])
    + came_back("zed", 20 * day, 20 * day + 300)
  (off, back) = ("2027-01-22T00:00:00-03:00", "2027-01-22T00:10:00-03:00")
  with_tool(() => {
    expect rows_of("credits --min-subscribers 2", log) == [
      "10.0.0.1,{off},ana,600,ana1,restart,2027-01-07T00:00:00-03:00,{off},{back}",
      "10.0.0.1,{off},bia,600,bia1,restart,2027-01-10T00:00:00-03:00,{off},{back}",
    ]
  })
}

test "a Stop doesn't drop someone who has just started a new session" with scenarios {
  var log = shutdown_at(20 * day) + restart_at(20 * day + 590)
  for name in ["ana", "bia"] {
    log.add(reconnected(name) + dated_log(name, 3, [start(20 * day + 600)]))
  }

  for name in ["caio", "davi"] { log.add(reconnected(name).replace("10.0.0.1", "10.0.0.2")) }
  with_tool(() => {
    expect rows_of("outages --min-subscribers 2", log)
      == ["10.0.0.1,2027-01-27T00:00:00-03:00,2027-01-27T00:10:00-03:00,600,ended,2,2"]
  })
}

test "--window and --min-duration are met to the second" with scenarios {
  var log = ""
  for (name, at, back) in [
    ("ana", hour, 2 * hour),
    ("caio", hour + 300, hour + 419),
    ("bia", hour + 600, 3 * hour),
    ("davi", hour + 1201, 3 * hour),
  ] {
    log.add(dropped(name, at) + dated_log(name, 2, [start(back)]))
  }

  (first, second) = ("2027-01-07T01:00:00-03:00", "2027-01-07T01:10:00-03:00")
  with_tool(() => {
    expect rows_of("credits --min-subscribers 2 --window 10m --min-duration 2m", log) == [
      "10.0.0.1,{second},ana,3000,ana1,stop,{first},{first},2027-01-07T02:00:00-03:00",
      "10.0.0.1,{second},bia,3000,bia1,stop,{second},{second},2027-01-07T03:00:00-03:00",
    ]
  })
}

test "cancellations among brief drops don't add up to an outage" with scenarios {
  with_tool(() => {
    expect rows_of("outages --min-subscribers 3", cancellations()) == []
  })
}

test "a cut that follows cancellations credits only its own subscribers" with scenarios {
  var log = cancellations()
  for (name, at, back) in [("lia", 4680, 7200), ("mel", 4690, 7800), ("nina", 4700, 10_800)] {
    log.add(dropped(name, at) + dated_log(name, 2, [start(back)]))
  }

  first = "2027-01-07T01:18:00-03:00"
  second = "2027-01-07T01:18:10-03:00"
  third = "2027-01-07T01:18:20-03:00"
  with_tool(() => {
    expect rows_of("credits --min-subscribers 3 --until-back", log) == [
      "10.0.0.1,{third},lia,2500,lia1,stop,{first},{first},2027-01-07T02:00:00-03:00",
      "10.0.0.1,{third},mel,3100,mel1,stop,{second},{second},2027-01-07T02:10:00-03:00",
      "10.0.0.1,{third},nina,6100,nina1,stop,{third},{third},2027-01-07T03:00:00-03:00",
    ]
  })
}

test "an ongoing outage lasts to an Accounting-On that ends the logs" with scenarios {
  log = for_both("Stop", 600, 0) + [block_of("Accounting-On", 4200)]
  with_tool(() => { expect outage_periods(log) == [(600, 4200)] })
}

test "an ongoing outage is measured to the last event of any kind, on any router" (
  later: List<(u8, u16, Bool)>,
) with scenarios {
  statuses = ["Start", "Interim-Update", "Stop", "Accounting-On", "Accounting-Off"]
  var log = for_both("Stop", 600, 0), end = 600
  for (kind, seconds, is_elsewhere) in later {
    at = 600 + Int(seconds)
    block = block_of(statuses[kind % 5], at, start: at)
    log.push(if is_elsewhere { block.replace("10.0.0.1", "10.0.0.2") } else { block })
    end = max(end, at)
  }

  with_tool(() => { expect outage_periods(log) == [(600, end)] })
}

test "a refused login is neither a drop nor a return, but can end the logs" with scenarios {
  var log =
    dropped("ana", hour) + dropped("bia", hour) + dated_log("ana", 2, [empty_stop(8 * hour)])
  for name in ["caio", "davi"] {
    for number in 0..3 {
      log.add(dated_log(name, number, [empty_stop(10 * hour + 120 * number)]))
    }
  }

  with_tool(() => {
    expect rows_of("outages --min-subscribers 2", log)
      == ["10.0.0.1,2027-01-07T01:00:00-03:00,2027-01-07T10:04:00-03:00,32640,ongoing,2,0"]
  })
}
