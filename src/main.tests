// These tests run the real main on a simulated machine.
import random
import zone
import server/scenarios { CommandResult, run_command, start_command, write_file }
import ./commands/logs {
  block_of, came_back, dated_log, day, dropped, empty_stop, hour, log_of, midnight,
  one_o_clock_stop, restart_at, shutdown_at,
}
import ./commands/outputs {
  billed, cells_of, no_table, number_in, printed, rows_of, run_bill, run_cleanly, time_in,
}
import ./reports { Report }
import ./samples { caused_by, counting, interim, sent_for, start, stop }

const sample: [u8] = embed "../sample/detail"
const sample_files = embed "../sample/"

pub fn with_tool(scene: fn()) {
  scenarios.run(main, autostart: false, files: [("detail", sample)], scene)
}

const sample_sessions = """
  router,session_id,subscriber,start,end,seconds,status,ended_by,upload_bytes,download_bytes,total_bytes
  10.0.0.1,81000001,ana,2027-01-05T23:00:00-03:00,2027-01-06T01:00:00-03:00,7200,incomplete,restart,1001,5000000000,5000001001
  10.0.0.1,81000002,joão,2027-01-06T00:28:00-03:00,2027-01-06T00:58:00-03:00,1800,incomplete,restart,20,300,320
  10.0.0.1,81000001,ana,2027-01-06T01:31:00-03:00,2027-01-06T02:31:00-03:00,3600,complete,stop,50,700,750
  10.0.0.1,81000002,joão,2027-01-06T01:35:00-03:00,2027-01-06T01:35:00-03:00,0,incomplete,silence,0,0,0
  """

test "the sample's sessions, from a file, from standard input or from both" with scenarios {
  with_tool(() => {
    for logs in ["detail", "-", "detail - detail"] {
      expect run_command("sessions {logs}", input: sample) == printed(sample_sessions)
    }
  })
}

const sample_days = """
  day,subscriber,sessions,incomplete_sessions,upload_bytes,download_bytes,total_bytes
  2027-01-05,ana,1,1,500,2500000000,2500000500
  2027-01-06,ana,2,1,551,2500000700,2500001251
  2027-01-06,joão,2,2,20,300,320
  """

const sample_shares = """
  router,session_id,subscriber,start,day,upload_bytes,download_bytes,total_bytes
  10.0.0.1,81000001,ana,2027-01-05T23:00:00-03:00,2027-01-05,500,2500000000,2500000500
  10.0.0.1,81000001,ana,2027-01-05T23:00:00-03:00,2027-01-06,501,2500000000,2500000501
  10.0.0.1,81000002,joão,2027-01-06T00:28:00-03:00,2027-01-06,20,300,320
  10.0.0.1,81000001,ana,2027-01-06T01:31:00-03:00,2027-01-06,50,700,750
  10.0.0.1,81000002,joão,2027-01-06T01:35:00-03:00,2027-01-06,0,0,0
  """

test "the sample's usage by day" with scenarios {
  with_tool(() => {
    expect run_command("daily detail") == printed(sample_days)
    expect run_command("shares detail") == printed(sample_shares)
    in_manaus = run_command("daily detail --zone America/Manaus")
    expect in_manaus.stdout.contains("2027-01-05,ana,1,1,1001,5000000000,")
  })
}

const sample_outages = """
  router,start,end,seconds,status,subscribers,orphaned_by_restart
  10.0.0.1,2027-01-06T01:00:00-03:00,2027-01-06T01:31:00-03:00,1860,ended,2,2
  """

const sample_credits = """
  router,outage_start,subscriber,outage_seconds,session_id,ended_by,last_report,offline_from,back_at
  10.0.0.1,2027-01-06T01:00:00-03:00,ana,1860,81000001,restart,2027-01-06T01:00:00-03:00,2027-01-06T01:00:00-03:00,2027-01-06T01:31:00-03:00
  10.0.0.1,2027-01-06T01:00:00-03:00,joão,1860,81000002,restart,2027-01-06T00:58:00-03:00,2027-01-06T01:00:00-03:00,2027-01-06T01:35:00-03:00
  """

test "the sample's outage" with scenarios {
  with_tool(() => {
    expect run_command("outages detail --min-subscribers 2") == printed(sample_outages)
    expect run_command("credits detail --min-subscribers 2") == printed(sample_credits)
    for stricter in ["", " --min-subscribers 2 --min-duration 32m"] {
      expect run_command("outages detail{stricter}") == printed(sample_outages.lines()[0])
    }
  })
}

test "no table depends on the order of the blocks, or on repeats" (seed: u8) with scenarios {
  text = sample.utf8_lossy()
  var shuffled = List<Text>(), rng = random.new(seed)
  for block in text.split_text("\n\n") { shuffled.grow_by(1 + rng.below(3), block) }
  rng.shuffle(edit shuffled)
  with_tool(() => {
    for command in [
      "sessions",
      "daily",
      "shares",
      "outages --min-subscribers 2",
      "credits --min-subscribers 1",
    ] {
      expect run_command("{command} -", input: shuffled.join("\n\n") + "\n")
        == run_command("{command} detail")
    }
  })
}

test "an empty log gives just the column names" with scenarios {
  with_tool(() => {
    for command in ["sessions", "daily", "shares", "outages", "credits"] {
      result = run_command("{command} -")
      expect result.exit_code == 0 and result.stdout.lines().size == 1
    }
  })
}

test "a damaged block is named, the rest is printed, and the exit code is 1" with scenarios {
  with_tool(() => {
    expect run_command("sessions detail -", input: "\nAcct-Status-Type = Stop\n") == CommandResult {
      ..printed(sample_sessions),
      exit_code: 1,
      stderr: "radsessions: -:2: block skipped: it has no Acct-Session-Id\n",
    }
  })
}

test "every damaged block is named, and changes no table" with scenarios {
  stop = "Acct-Status-Type = Stop\nAcct-Session-Id = 81000001\nAcct-Input-Octets = 9999\n"
  router = "NAS-IP-Address = 10.0.0.1\n"
  whole = "{stop}{router}Timestamp = 1799208100\n"
  damaged = [
    "{whole}stray\n",
    "{whole}Acct-Output-Octets = x\n",
    "{whole}Acct-Input-Octets = 1\n",
    "{stop}Timestamp = 1799208100\n",
    "{stop}{router}",
    "{whole}AcctThu Jan  7 12:00:00 2027\n{stop}{router}Acct",
  ]
  messages = """
    radsessions: -:1: block skipped: it has a line that isn't an attribute
    radsessions: -:8: block skipped: its Acct-Output-Octets is invalid
    radsessions: -:15: block skipped: it has two values for Acct-Input-Octets
    radsessions: -:22: block skipped: it names no router
    radsessions: -:27: block skipped: it has no credible time
    radsessions: -:32: block skipped: the next block begins in the middle of a line
    radsessions: -:37: block skipped: the log ends in the middle of a line
    """
  with_tool(() => {
    for command in [
      "sessions",
      "daily",
      "shares",
      "outages --min-subscribers 2",
      "credits --min-subscribers 2",
    ] {
      expect run_command("{command} - detail", input: damaged.join("\n"))
        == CommandResult { ..run_command("{command} detail"), exit_code: 1, stderr: "{messages}\n" }
    }
  })
}

test "nothing is printed if a log can't be read or an option is wrong" with scenarios {
  with_tool(() => {
    expect run_command("sessions detail x")
      == CommandResult { exit_code: 2, stderr: "radsessions: \"x\": no such file or folder\n" }
    for arguments in [
      "",
      "sessions",
      "sessions detail --zone Brasil",
      "outages detail --min-subscribers 0",
      "outages detail --window 1500ms",
      "outages detail --ignore-cause Suspended",
      "credits detail --ignore-cause 6,19",
      "daily detail --ignore-cause 6",
    ] {
      result = run_command(arguments)
      expect result.exit_code == 2 and result.stdout.is_empty()
    }
  })
}

test "lost output gives exit code 3" with scenarios {
  with_tool(() => {
    process = start_command("sessions detail")
    process.close_output()
    expect process.wait_for_exit(1m) == 3
  })
}

test "a name can't run as a formula or control the terminal" with scenarios {
  with_tool(() => {
    result = run_command("sessions -", input: sample.replace("joão", "=A1,\u{1b}[2J"))
    expect result.stdout.contains(",\"'=A1,\u{fffd}[2J\",")
  })
}

// Returns the start and end of each outage of two subscribers.
fn outage_periods(log: [Text], window: Str = "5m") -> List<(Int, Int)> {
  result = run_cleanly("outages --min-subscribers 2 --window {window}", log.join("\n"))
  cells_of(result).map(cells => (time_in(cells[1]), time_in(cells[2])))
}

fn for_both(status: Str, at: Int, start: Int) -> List<Text> {
  ["ana", "bia"].map(name => block_of(status, at, name, start))
}

test "an outage doesn't begin before the router's Accounting-Off" with scenarios {
  notices = [block_of("Accounting-Off", 3000), block_of("Accounting-On", 3120)]
  log = for_both("Start", 0, 0) + notices + for_both("Start", 3130, 3130)
  with_tool(() => { expect outage_periods(log) == [(3000, 3130)] })
}

// A router that serves ana and bia from midnight, goes down, and is back `downtime` later.
data Failure {
  bia_start: u8,
  uptime: Minutes,
  downtime: Minutes,
  interval: Minutes,
  has_updates: Bool,
}

type Minutes = Int where 1 <= it <= 20

fn Failure.down_at(self) -> Int { Int(@bia_start) + 60 * @uptime }
fn Failure.up_at(self) -> Int { @down_at() + 60 * @downtime }

// The router is then up for long enough to show how often it reports.
fn Failure.with_updates(self) -> Failure {
  Failure { ..self, has_updates: true, uptime: max(@uptime, @interval) }
}

// Returns what the router sent before it went down, and when it was last heard.
fn Failure.reports(self) -> (List<Text>, Int) {
  var log = List<Text>(), last_heard = 0
  for (name, start) in [("ana", 0), ("bia", Int(@bia_start))] {
    var at = start
    while at == start or (@has_updates and at <= @down_at()) {
      log.push(block_of(if at == start { "Start" } else { "Interim-Update" }, at, name, start))
      last_heard = max(last_heard, at)
      at += 60 * @interval
    }
  }

  (log, last_heard)
}

test "an outage runs from the router's last word of any kind until people are back" (
  failure: Failure,
  is_shutdown: Bool,
) with scenarios {
  (before, last_heard) = failure.reports()
  back = failure.up_at()
  var log = before + [block_of("Accounting-On", back)] + for_both("Start", back, back)
  if is_shutdown { log.push(block_of("Accounting-Off", failure.down_at())) }
  expected = (if is_shutdown { failure.down_at() } else { last_heard }, back)
  with_tool(() => { expect outage_periods(log) == [expected] })
}

test "a Stop soon after a crash with no Accounting-On doesn't hide the outage" with scenarios {
  crash = for_both("Interim-Update", 3600, 0) + for_both("Start", 5400, 5400)
  log = crash + [block_of("Stop", 6000, "ana", 5400)]
  with_tool(() => { expect outage_periods(log) == [(3600, 5400)] })
}

test "nothing that a router sends once it's back moves the start of a crash" (
  drawn: Failure,
  update_ages: List<u8>,
  bia_wait: u8,
  notice_delay: Minutes?,
) with scenarios {
  failure = drawn.with_updates()
  (before, last_heard) = failure.reports()
  back = failure.up_at()
  bia_back = back + bia_wait
  var log =
    before + [block_of("Start", back, "ana", back), block_of("Start", bia_back, "bia", bia_back)]
  for age in update_ages {
    log.push(block_of("Interim-Update", back + age, "ana", back))
  }

  if notice_delay is some(minutes) { log.push(block_of("Accounting-On", bia_back + 60 * minutes)) }

  // Both sessions are heard after a late Accounting-On, or it would look like a second crash.
  log.push(block_of("Interim-Update", back + 3600, "ana", back))
  log.push(block_of("Interim-Update", back + 3600, "bia", bia_back))
  with_tool(() => { expect outage_periods(log) == [(last_heard, back)] })
}

test "an ongoing outage lasts to an Accounting-On that ends the logs" with scenarios {
  log = for_both("Stop", 600, 0) + [block_of("Accounting-On", 4200)]
  with_tool(() => { expect outage_periods(log) == [(600, 4200)] })
}

test "an ongoing outage is measured to the last event of any kind, on any router" (
  later: List<(u8, u16, Bool)>,
) with scenarios {
  statuses = ["Start", "Interim-Update", "Stop", "Accounting-On", "Accounting-Off"]
  var log = for_both("Stop", 600, 0), end = 600
  for (kind, seconds, is_elsewhere) in later {
    at = 600 + Int(seconds)
    block = block_of(statuses[kind % 5], at, start: at)
    log.push(if is_elsewhere { block.replace("10.0.0.1", "10.0.0.2") } else { block })
    end = max(end, at)
  }

  with_tool(() => { expect outage_periods(log) == [(600, end)] })
}

test "all who were online at a crash drop together, whatever extra updates they had" (
  drawn: Failure,
  extra_times: List<u16>,
) with scenarios {
  failure = drawn.with_updates()
  (before, last_heard) = failure.reports()
  back = failure.up_at()
  var log = before + [block_of("Accounting-On", back)] + for_both("Start", back, back)
  for at in extra_times {
    log.push(block_of("Interim-Update", Int(at) % (last_heard + 1), "ana"))
  }

  with_tool(() => {
    expect outage_periods(log, window: "0s") == [(last_heard, back)]
  })
}

test "an age that jumps by 20 days doesn't erase an outage" with scenarios {
  var log = restart_at(2 * hour)
  before = [start(0), counting(interim(300, 300), 10, 40)]
  after = [start(7260), counting(interim(7560, 20 * 86_400 + 300), 20, 60)]
  for name in ["ana", "bia"] {
    log.add(log_of(sent_for(name, :by_delay, before), "{name}1"))
    log.add(log_of(sent_for(name, :by_delay, after), "{name}2"))
  }

  with_tool(() => {
    expect rows_of("outages --min-subscribers 2", log)
      == ["10.0.0.1,2027-01-07T00:05:00-03:00,2027-01-07T02:01:00-03:00,6960,ended,2,2"]
  })
}

// The subscriber is online all through 7 January, but for the hour after these Stops.
fn an_hour_offline(name: Str, stops: [Report]) -> Text {
  log_of(sent_for(name, :by_both, [start(0)] + stops), "{name}1") + log_of(
    sent_for(name, :by_both, [start(7200), counting(interim(86_400, 79_200), 1, 2)]),
    "{name}2",
  )
}

fn five_causes() -> Text {
  lost = caused_by(one_o_clock_stop, :lost_carrier)
  an_hour_offline("ana", [lost])
    + an_hour_offline("bia", [one_o_clock_stop])
    + an_hour_offline("caio", [lost]).replace("Lost-Carrier", "6")
    + an_hour_offline("davi", [lost, caused_by(one_o_clock_stop, :user_request)])
    + an_hour_offline("eva", [lost]).replace("Lost-Carrier", "Stale-Session")
}

test "a listed cause on any copy of a Stop earns no credit" with scenarios {
  (one, two) = ("2027-01-07T01:00:00-03:00", "2027-01-07T02:00:00-03:00")
  with_tool(() => {
    for ignored in ["admin-reset,1", "6 --ignore-cause USER-REQUEST"] {
      expect rows_of("credits --min-subscribers 2 --ignore-cause {ignored}", five_causes())
        == ["ana", "bia", "eva"].map(
          name => "10.0.0.1,{one},{name},3600,{name}1,stop,{one},{one},{two}"
        )
    }

    expect rows_of("credits", five_causes()).size == 5
  })
}

test "a listed cause doesn't make up an outage's numbers" with scenarios {
  with_tool(() => {
    expect rows_of("outages --ignore-cause Idle-Timeout", five_causes()).size == 1
    expect rows_of("outages --ignore-cause Admin-Reset", five_causes()) == []
  })
}

test "a Stop with a listed cause can still be the logs' end" with scenarios {
  log = log_of([stop(600, 600)])
    + log_of(sent_for("bia", :by_both, [caused_by(stop(900, 900), :admin_reset)]), "2")
  with_tool(() => {
    expect rows_of("outages --min-subscribers 1 --ignore-cause 6", log)
      == ["10.0.0.1,2027-01-07T00:10:00-03:00,2027-01-07T00:15:00-03:00,300,ongoing,1,0"]
  })
}

test "a month's bill has its own days' bytes, and one credit for all its outages" with scenarios {
  var log = restart_at(10 * day + 7170)
  for (name, scale) in [("ana", 1), ("bia", 2)] {
    log.add(dated_log(name, 1, [
      start(-7 * day),
      counting(interim(-5 * day, 2 * day), 200 * scale, 2000 * scale),
      counting(stop(0, 7 * day), 300 * scale, 3000 * scale),
    ]))
    log.add(dated_log(name, 2, [
      start(6 * hour),
      counting(interim(10 * day, 842_400), 50 * scale, 500 * scale),
    ]))
    log.add(dated_log(name, 3, [
      start(10 * day + 2 * hour),
      counting(interim(24 * day, 1_202_400), 10 * scale, 100 * scale),
      counting(interim(26 * day, 1_375_200), 30 * scale, 300 * scale),
    ]))
  }

  with_tool(() => {
    expect run_bill(log, "2027-01-01", "2027-01-31", "caio,79.90\nbia,50.00\nana,99.90") == billed([
      "ana,270,2700,2970,28800,0,99.90,1.08,98.82",
      "bia,540,5400,5940,28800,0,50.00,0.54,49.46",
      "caio,0,0,0,0,0,79.90,0.00,79.90",
    ])
  })
}

fn outage_over_midnight() -> Text {
  var log = ""
  for name in ["ana", "bia"] {
    log.add(dated_log(name, 1, [start(0), counting(stop(day - 30, day - 30), 10, 40)]))
    log.add(dated_log(name, 2, [start(50 * hour), counting(interim(3 * day, 22 * hour), 1, 2)]))
  }

  log
}

test "an outage is found from all the logs, and only then cut to the period" with scenarios {
  with_tool(() => {
    expect run_bill(outage_over_midnight(), "2027-01-07", "2027-01-07", "ana,28.80\nbia,28.81")
      == billed(["ana,10,40,50,30,0,28.80,0.01,28.79", "bia,10,40,50,30,0,28.81,0.02,28.79"])
  })
}

test "a row with no plan has blank amounts, and a warning" with scenarios {
  log = outage_over_midnight()
    + dated_log("caio", 1, [start(hour), counting(stop(2 * hour, hour), 5, 5)])
  with_tool(() => {
    expect run_bill(log, "2027-01-08", "2027-01-08", "ana,28.80") == CommandResult {
      ..billed(["ana,0,0,0,86400,0,28.80,28.80,0.00", "bia,0,0,0,86400,0,,,"]),
      exit_code: 1,
      stderr: "radsessions: subscriber \"bia\" has no plan\n",
    }
  })
}

test "maintenance earns no credit, on its own router or on all" with scenarios {
  log = dated_log("ana", 1, [start(-hour), counting(stop(3 * hour, 4 * hour), 400, 4000)])
    + dated_log("joão", 1, [start(-hour), counting(stop(3 * hour, 4 * hour), 40, 80)])
    + dated_log("ana", 2, [start(9 * hour), counting(interim(49 * hour, 40 * hour), 800, 8000)])
    + dated_log("joão", 2, [start(10 * hour), counting(interim(48 * hour, 38 * hour), 100, 200)])
  works = """
    router,start,end
    10.0.0.1,2027-01-07T02:00:00-03:00,2027-01-07T04:00:00-03:00
    10.0.0.1,2027-01-07T06:30:00+00:00,2027-01-07T08:00:00+00:00
    10.0.0.2,2027-01-07T05:00:00-03:00,2027-01-07T08:00:00-03:00
    ,2027-01-07T08:30:00-03:00,2027-01-07T12:00:00-03:00
    """
  fees = "ana,\"99,9\"\njoão,96"
  with_tool(() => {
    write_file("works.csv", works)
    expect run_bill(log, "2027-01-07", "2027-01-08", fees, " --maintenance works.csv") == billed([
      "ana,1080,10800,11880,21600,9000,99.90,7.29,92.61",
      "joão,130,260,390,21600,9000,96.00,7.00,89.00",
    ])
  })
}

test "a bill leaves out a listed cause, and keeps its bytes" with scenarios {
  log = an_hour_offline("ana", [caused_by(one_o_clock_stop, :lost_carrier)])
    + an_hour_offline("bia", [caused_by(one_o_clock_stop, :admin_reset), one_o_clock_stop])
  with_tool(() => {
    expect run_bill(
      log,
      "2027-01-07",
      "2027-01-07",
      "ana,24\nbia,24",
      " --ignore-cause Admin-Reset",
    ) == billed(["ana,11,42,53,0,0,24.00,0.00,24.00", "bia,11,42,53,0,0,24.00,0.00,24.00"])
  })
}

test "there's no bill if a file is unreadable or has a mistake" with scenarios {
  with_tool(() => {
    expect run_bill("", "2027-01-07", "2027-01-07", "ana,99.90\nbia,50\nana,99.90")
      == no_table("plans.csv:4: this subscriber already has a plan")
    expect run_bill("", "2027-01-07", "2027-01-07", "", " --maintenance works.csv")
      == no_table("\"works.csv\": no such file or folder")
    write_file("works.csv", "router,from,to\n")
    expect run_bill("", "2027-01-07", "2027-01-07", "", " --maintenance works.csv")
      == no_table("works.csv:1: the header has to be router,start,end")
  })
}

test "there's no bill if an option is missing or wrong" with scenarios {
  with_tool(() => {
    write_file("plans.csv", "subscriber,fee\n")
    for arguments in [
      "--to 2027-01-07 --plans plans.csv",
      "--from 2027-01-07 --plans plans.csv",
      "--from 2027-01-07 --to 2027-01-07",
      "--from 2027-01-07 --to 2027-01-07 --plans missing.csv",
      "--from 2027-01-07 --to 2027-02-29 --plans plans.csv",
      "--from 2027-01-07 --to 2027-01-06 --plans plans.csv",
      "--from 2027-01-07 --to 2027-01-07 --plans plans.csv --ignore-cause 0",
      "--from 2011-12-30 --to 2011-12-30 --plans plans.csv --zone Pacific/Apia",
    ] {
      result = run_command("bill detail {arguments}")
      expect result.exit_code == 2 and result.stdout.is_empty()
    }
  })
}

fn uncovered(date: Str) -> Text {
  "radsessions: the logs don't cover all of {date} to {date}\n"
}

test "logs that end early are billed with a warning, and a short day by its real length"
    with scenarios {
  begin = 1_541_300_400 - midnight  // The clocks went forward as 4 November 2018 began.
  sent = [start(begin), counting(stop(begin + hour, hour), 10, 40)]
  log = dated_log("ana", 1, sent) + dated_log("bia", 1, sent) + restart_at(begin + 2 * hour)
  with_tool(() => {
    expect run_bill(log, "2018-11-04", "2018-11-04", "ana,23.00\nbia,0.00") == CommandResult {
      ..billed(["ana,10,40,50,3600,0,23.00,1.00,22.00", "bia,10,40,50,3600,0,0.00,0.00,0.00"]),
      exit_code: 1,
      stderr: uncovered("2018-11-04"),
    }
  })
}

test "any report or restart can cover a period, to the second" with scenarios {
  status = each("Start", "Interim-Update", "Stop", "Accounting-On", "Accounting-Off")
  with_tool(() => {
    for (late, early) in [(0, 0), (1, 0), (0, 1)] {
      log = [day - early, late].map(at => block_of(status, at, "ana", at))
      result = run_bill(log.join("\n"), "2027-01-07", "2027-01-07", "ana,1")
      expect result.stderr == if late + early == 0 { "" } else { uncovered("2027-01-07") }
      expect result.exit_code == late + early
    }
  })
}

test "a period isn't covered by an empty log, a session's age or a failed login" with scenarios {
  ending = restart_at(day)
  logs = ["", log_of([interim(hour, day)]) + ending, ending + block_of("Failed", -12 * hour)]
  with_tool(() => {
    for log in logs {
      expect run_bill(log, "2027-01-07", "2027-01-07", "ana,1") == CommandResult {
        ..billed(["ana,0,0,0,0,0,1.00,0.00,1.00"]),
        exit_code: 1,
        stderr: uncovered("2027-01-07"),
      }
    }
  })
}

const customers = ["ana", "bia", "caio"]

// Makes up four days of sessions on two routers, which may overlap. Every time is a whole hour.
fn busy_days(edit rng: random.Rng) -> Text {
  var log = restart_at(hour * rng.below(96))
  for number in 0..rng.below(20) {
    (begin, age) = (hour * rng.below(84), hour * rng.below(12))
    var last = counting(interim(begin + age, age), rng.below(1000), rng.below(1000))
    if rng.chance(0.7) { last.kind = :stop }
    if rng.chance(0.2) { last = caused_by(last, :admin_reset) }
    sent = sent_for(customers[rng.below(3)], :by_both, [start(begin), last])
    log.add(log_of(sent, "{number}", "10.0.0.{rng.between(1, 2)}"))
  }

  log
}

fn date_after(days: Int) -> Text { "2027-01-{(7 + days).zero_pad(2)}" }

fn time_after(seconds: Int) -> Text {
  zone.format("%FT%T%:z", Moment.from_seconds(midnight + seconds))
}

data Work { router: Text, start: Int, end: Int }

fn any_works(edit rng: random.Rng) -> List<Work> {
  List.filled_by(rng.below(6), _ => {
    begin = hour * rng.below(96)
    router = ["", "10.0.0.1", "10.0.0.2"][rng.below(3)]
    Work { router, start: begin, end: begin + hour * rng.between(1, 30) }
  })
}

fn write_inputs(log: Str, works: [Work]) {
  windows = works.map(work => "{work.router},{time_after(work.start)},{time_after(work.end)}\n")
  write_file("log", log)
  write_file("plans", "subscriber,fee\n" + customers.map(name => "{name},99.90\n").join(""))
  write_file("works", "router,start,end\n" + windows.join(""))
}

// Works out a row's numbers by hand, an hour at a time, from the tables of `daily` and `credits`.
fn model_bill(
  name: Str,
  first: Int,
  last: Int,
  daily: [List<Text>],
  credits: [List<Text>],
  works: [Work],
) -> List<Int> {
  days =
    daily.filter(cells => cells[1] == name and date_after(first) <= cells[0] <= date_after(last))
  var offline = Set<Int>(), excused = 0
  for cells in credits.filter(row => row[2] == name) {
    from = max(time_in(cells[1]), time_in(cells[7]))
    for at in from..from + number_in(cells[3]) by hour {
      if not (first * day <= at < (last + 1) * day) { continue }
      expect not offline.has(at)
      offline.add(at)
      if works.any(
        work => (work.router == "" or work.router == cells[0]) and work.start <= at < work.end
      ) {
        excused += 1
      }
    }
  }

  credit = (9990 * (offline.size - excused)).ceil_div(24 * (last + 1 - first))
  [4, 5, 6].map(column => days.sum(cells => number_in(cells[column])))
    + [hour * offline.size, hour * excused, 9990, credit, 9990 - credit]
}

test "bills match a model, and two adjoining periods add up to both together" (seed: u32)
    with scenarios {
  set_time_limit(120s)
  var rng = random.new(seed)
  log = busy_days(edit rng)
  works = any_works(edit rng)
  options = "--min-subscribers {rng.between(1, 2)} --window 12h --ignore-cause 6"
    + each("", " --until-back")
  middle = rng.below(3)
  with_tool(() => {
    write_inputs(log, works)
    daily = cells_of(run_command("daily log"))
    credits = cells_of(run_command("credits log {options}"))
    closed = [(0, middle), (middle + 1, 3), (0, 3)].map(((first, last)) => {
      period = "--from {date_after(first)} --to {date_after(last)}"
      rows = cells_of(run_command("bill log {period} --plans plans --maintenance works {options}"))
      numbers = rows.map(cells => cells[1..].map(cell => number_in(cell)))
      expect numbers == customers.map(name => model_bill(name, first, last, daily, credits, works))
      numbers.flat_map(row => row[..5])
    })

    for index, both in closed[2] { expect closed[0][index] + closed[1][index] == both }
  })
}

test "the sample's bill" with scenarios {
  files = "detail detail-next --plans plans.csv --maintenance maintenance.csv"
  with_tool(() => {
    for (name, contents) in sample_files { write_file(name, contents) }
    expect run_command("bill {files} --from 2027-01-06 --to 2027-01-06 --min-subscribers 2")
      == billed([
        "ana,551,2500000700,2500001251,1860,600,99.90,1.46,98.44",
        "bia,0,0,0,0,0,79.90,0.00,79.90",
        "joão,4020,90300,94320,1860,600,120.00,1.75,118.25",
      ])

    extended =
      run_command("bill {files} --from 2027-01-06 --to 2027-01-06 --min-subscribers 2 --until-back")
    expect extended.stdout.lines()[3] == "joão,4020,90300,94320,2100,600,120.00,2.09,117.91"
  })
}

test "--until-back counts from the outage's start to the next session on any router"
    with scenarios {
  log = dropped("ana", hour)
    + dropped("bia", hour + 30)
    + dropped("caio", hour + 60)
    + came_back("ana", 2 * hour, 2 * day)
    + came_back("bia", 3 * hour, 2 * day)
    + came_back("caio", 26 * hour, 2 * day, "10.0.0.2")
  first = "2027-01-07T01:00:00-03:00"
  second = "2027-01-07T01:00:30-03:00"
  third = "2027-01-07T01:01:00-03:00"
  with_tool(() => {
    expect rows_of("credits --min-subscribers 2 --until-back", log) == [
      "10.0.0.1,{second},ana,3570,ana1,stop,{first},{first},2027-01-07T02:00:00-03:00",
      "10.0.0.1,{second},bia,7170,bia1,stop,{second},{second},2027-01-07T03:00:00-03:00",
      "10.0.0.1,{second},caio,89940,caio1,stop,{third},{third},2027-01-08T02:00:00-03:00",
    ]
  })
}

test "--until-back counts to the end of the logs for someone who never comes back" with scenarios {
  orphaned = [start(0), counting(interim(hour, hour), 10, 40)]
  log = dated_log("ana", 1, orphaned)
    + dated_log("bia", 1, orphaned)
    + restart_at(2 * hour - 30)
    + came_back("ana", 2 * hour, 10 * hour)
  one = "2027-01-07T01:00:00-03:00"
  with_tool(() => {
    expect rows_of("credits --min-subscribers 2 --until-back", log) == [
      "10.0.0.1,{one},ana,3600,ana1,restart,{one},{one},2027-01-07T02:00:00-03:00",
      "10.0.0.1,{one},bia,32400,bia1,restart,{one},{one},",
    ]
  })
}

test "the commands that give no credit refuse --until-back, and it takes no value" with scenarios {
  with_tool(() => {
    for arguments in [
      "sessions detail --until-back",
      "daily detail --until-back",
      "shares detail --until-back",
      "outages detail --until-back",
      "credits detail --until-back=yes",
    ] {
      result = run_command(arguments)
      expect result.exit_code == 2 and result.stdout.is_empty()
      expect result.stderr.contains("--until-back")
    }
  })
}

test "a bill with --until-back credits the whole wait for a repair" with scenarios {
  log = dropped("ana", day)
    + dropped("bia", day)
    + came_back("ana", day + 6 * hour, 31 * day)
    + came_back("bia", 3 * day, 31 * day)
  with_tool(() => {
    expect run_bill(log, "2027-01-07", "2027-02-06", "ana,99.90\nbia,99.90", " --until-back")
      == billed(["ana,11,42,53,21600,0,99.90,0.81,99.09", "bia,11,42,53,172800,0,99.90,6.45,93.45"])
  })
}

test "a wait is cut to the period and earns a row, though its outage ended before" with scenarios {
  log = dropped("ana", hour)
    + dropped("bia", hour)
    + came_back("ana", 12 * hour, 2 * day)
    + came_back("bia", 2 * day + hour, 3 * day)
  with_tool(() => {
    expect run_bill(log, "2027-01-08", "2027-01-08", "ana,24.00", " --until-back")
      == CommandResult {
        ..billed(["ana,1,2,3,0,0,24.00,0.00,24.00", "bia,0,0,0,86400,0,,,"]),
        exit_code: 1,
        stderr: "radsessions: subscriber \"bia\" has no plan\n",
      }
  })
}

test "a wait's maintenance goes by the outage's router, and not the next session's" with scenarios {
  log = dropped("ana", hour)
    + dropped("bia", hour)
    + came_back("ana", 2 * hour, day)
    + came_back("bia", 13 * hour, day, "10.0.0.2")
  works = """
    router,start,end
    10.0.0.1,2027-01-07T01:30:00-03:00,2027-01-07T03:00:00-03:00
    10.0.0.2,2027-01-07T05:00:00-03:00,2027-01-07T08:00:00-03:00
    ,2027-01-07T12:30:00-03:00,2027-01-07T14:00:00-03:00
    """
  options = " --until-back --maintenance works.csv"
  with_tool(() => {
    write_file("works.csv", works)
    expect run_bill(log, "2027-01-07", "2027-01-07", "ana,24.00\nbia,24.00", options) == billed([
      "ana,11,42,53,3600,1800,24.00,0.50,23.50",
      "bia,11,42,53,43200,7200,24.00,10.00,14.00",
    ])
  })
}

test "--until-back adds nothing for a listed cause, or for a drop in no outage" with scenarios {
  log = dropped("ana", hour)
    + dropped("bia", hour)
    + dated_log("caio", 1, [start(0), caused_by(one_o_clock_stop, :admin_reset)])
    + dropped("davi", hour + 1800)
    + came_back("ana", 2 * hour, day)
    + came_back("bia", 4 * hour, day)
    + came_back("caio", 9 * hour, day)
    + came_back("davi", 9 * hour, day)
  fees = "ana,24.00\nbia,24.00\ncaio,24.00\ndavi,24.00"
  options = " --until-back --ignore-cause Admin-Reset"
  with_tool(() => {
    expect run_bill(log, "2027-01-07", "2027-01-07", fees, options) == billed([
      "ana,11,42,53,3600,0,24.00,1.00,23.00",
      "bia,11,42,53,10800,0,24.00,3.00,21.00",
      "caio,11,42,53,0,0,24.00,0.00,24.00",
      "davi,11,42,53,0,0,24.00,0.00,24.00",
    ])
  })
}

test "a wait through two outages of one wave earns the fee just once" with scenarios {
  log = dropped("ana", hour)
    + dropped("bia", hour)
    + came_back("bia", hour + 100, 2 * day)
    + dropped("caio", hour + 200)
    + came_back("caio", 2 * hour, 2 * day)
  with_tool(() => {
    expect rows_of("outages --min-subscribers 2", log).size == 2
    result = run_bill(log, "2027-01-08", "2027-01-08", "ana,24\nbia,24\ncaio,24", " --until-back")
    expect result.stdout.lines()[1] == "ana,0,0,0,86400,0,24.00,24.00,0.00"
  })
}

test "--until-back never lowers a credit, or changes any bytes" (seed: u32) with scenarios {
  set_time_limit(120s)
  var rng = random.new(seed)
  log = busy_days(edit rng)
  works = any_works(edit rng)
  command = "bill log --plans plans --maintenance works --window 12h --ignore-cause 6"
    + " --from {date_after(rng.between(0, 2))} --to {date_after(rng.between(2, 3))}"
    + " --min-subscribers {rng.between(1, 3)}"
  with_tool(() => {
    write_inputs(log, works)
    plain = cells_of(run_command(command))
    extended = cells_of(run_command("{command} --until-back"))
    for index in 0..customers.size {
      expect extended[index][..4] == plain[index][..4]
      expect number_in(extended[index][7]) >= number_in(plain[index][7])
    }
  })
}

// Someone drops every 2 minutes from one o'clock. Every third one has canceled, and the others are
// back in 70 seconds.
fn cancellations() -> Text {
  var log = dropped("zed", day)
  for index, name in ["ana", "bia", "caio", "davi", "eva", "fabio", "gil", "hugo", "ivo"] {
    at = hour + 120 * index
    log.add(dropped(name, at))
    if index % 3 != 0 { log.add(dated_log(name, 2, [start(at + 70)])) }
  }

  log
}

test "cancellations among brief drops don't add up to an outage" with scenarios {
  with_tool(() => {
    expect rows_of("outages --min-subscribers 3", cancellations()) == []
  })
}

test "a cut that follows cancellations credits only its own subscribers" with scenarios {
  var log = cancellations()
  for (name, at, back) in [("lia", 4680, 7200), ("mel", 4690, 7800), ("nina", 4700, 10_800)] {
    log.add(dropped(name, at) + dated_log(name, 2, [start(back)]))
  }

  first = "2027-01-07T01:18:00-03:00"
  second = "2027-01-07T01:18:10-03:00"
  third = "2027-01-07T01:18:20-03:00"
  with_tool(() => {
    expect rows_of("credits --min-subscribers 3 --until-back", log) == [
      "10.0.0.1,{third},lia,2500,lia1,stop,{first},{first},2027-01-07T02:00:00-03:00",
      "10.0.0.1,{third},mel,3100,mel1,stop,{second},{second},2027-01-07T02:10:00-03:00",
      "10.0.0.1,{third},nina,6100,nina1,stop,{third},{third},2027-01-07T03:00:00-03:00",
    ]
  })
}

// The subscriber starts a new session on 8 January, a second before the old one's Stop.
fn reconnected(name: Str) -> Text { dropped(name, day + 1) + dated_log(name, 2, [start(day)]) }

test "a Stop doesn't drop someone who has just started a new session" with scenarios {
  var log = shutdown_at(20 * day) + restart_at(20 * day + 590)
  for name in ["ana", "bia"] {
    log.add(reconnected(name) + dated_log(name, 3, [start(20 * day + 600)]))
  }

  for name in ["caio", "davi"] { log.add(reconnected(name).replace("10.0.0.1", "10.0.0.2")) }
  with_tool(() => {
    expect rows_of("outages --min-subscribers 2", log)
      == ["10.0.0.1,2027-01-27T00:00:00-03:00,2027-01-27T00:10:00-03:00,600,ended,2,2"]
  })
}

test "someone else's update doesn't move the start of a shutdown" with scenarios {
  log = dated_log("ana", 1, [start(0)])
    + dated_log("bia", 1, [start(3 * day)])
    + shutdown_at(15 * day)
    + restart_at(15 * day + 590)
    + dated_log("ana", 2, [start(15 * day + 600)])
    + dated_log("bia", 2, [start(15 * day + 600)])
    + came_back("zed", 20 * day, 20 * day + 300)
  (off, back) = ("2027-01-22T00:00:00-03:00", "2027-01-22T00:10:00-03:00")
  with_tool(() => {
    expect rows_of("credits --min-subscribers 2", log) == [
      "10.0.0.1,{off},ana,600,ana1,restart,2027-01-07T00:00:00-03:00,{off},{back}",
      "10.0.0.1,{off},bia,600,bia1,restart,2027-01-10T00:00:00-03:00,{off},{back}",
    ]
  })
}

test "a refused login is neither a drop nor a return, but can end the logs" with scenarios {
  var log =
    dropped("ana", hour) + dropped("bia", hour) + dated_log("ana", 2, [empty_stop(8 * hour)])
  for name in ["caio", "davi"] {
    for number in 0..3 {
      log.add(dated_log(name, number, [empty_stop(10 * hour + 120 * number)]))
    }
  }

  with_tool(() => {
    expect rows_of("outages --min-subscribers 2", log)
      == ["10.0.0.1,2027-01-07T01:00:00-03:00,2027-01-07T10:04:00-03:00,32640,ongoing,2,0"]
  })
}

test "refused logins cover a period, and get no row in its bill" with scenarios {
  log = dated_log("caio", 1, [empty_stop(0), empty_stop(day)])
  with_tool(() => {
    expect run_bill(log, "2027-01-07", "2027-01-07", "ana,1")
      == billed(["ana,0,0,0,0,0,1.00,0.00,1.00"])
  })
}

test "a repeat covers a period, but doesn't lengthen an ongoing outage" with scenarios {
  log = dropped("ana", hour)
    + dropped("bia", hour)
    + dated_log("caio", 1, [empty_stop(3 * hour)])
    + dated_log("ana", 1, [counting(stop(day, hour), 10, 40)])
  with_tool(() => {
    expect run_bill(log, "2027-01-07", "2027-01-07", "ana,24\nbia,48")
      == billed(["ana,10,40,50,7200,0,24.00,2.00,22.00", "bia,10,40,50,7200,0,48.00,4.00,44.00"])
  })
}

test "--window and --min-duration are met to the second" with scenarios {
  var log = ""
  for (name, at, back) in [
    ("ana", hour, 2 * hour),
    ("caio", hour + 300, hour + 419),
    ("bia", hour + 600, 3 * hour),
    ("davi", hour + 1201, 3 * hour),
  ] {
    log.add(dropped(name, at) + dated_log(name, 2, [start(back)]))
  }

  (first, second) = ("2027-01-07T01:00:00-03:00", "2027-01-07T01:10:00-03:00")
  with_tool(() => {
    expect rows_of("credits --min-subscribers 2 --window 10m --min-duration 2m", log) == [
      "10.0.0.1,{second},ana,3000,ana1,stop,{first},{first},2027-01-07T02:00:00-03:00",
      "10.0.0.1,{second},bia,3000,bia1,stop,{second},{second},2027-01-07T03:00:00-03:00",
    ]
  })
}

test "the listed cause of a Stop of all zeros counts during a session, but not after it"
    with scenarios {
  var log = dated_log("ana", 1, [caused_by(empty_stop(1800), :admin_reset)])
    + dated_log("bia", 1, [caused_by(empty_stop(hour + 60), :admin_reset)])
  for name in ["ana", "bia", "caio"] {
    log.add(dropped(name, hour) + dated_log(name, 2, [start(2 * hour)]))
  }

  (one, two) = ("2027-01-07T01:00:00-03:00", "2027-01-07T02:00:00-03:00")
  with_tool(() => {
    expect rows_of("credits --min-subscribers 2 --ignore-cause Admin-Reset", log)
      == ["bia", "caio"].map(name => "10.0.0.1,{one},{name},3600,{name}1,stop,{one},{one},{two}")
  })
}
