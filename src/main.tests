// These tests run the real main on a simulated machine.
import random
import zone
import server/scenarios { CommandResult, run_command, start_command, write_file }
import ./commands/logs {
  block_of, came_back, dated_log, day, dropped, empty_stop, hour, log_of, midnight,
  one_o_clock_stop, restart_at,
}
import ./commands/outputs {
  billed, cells_of, no_table, number_in, printed, rows_of, run_bill, time_in,
}
import ./samples { caused_by, counting, interim, sent_for, start, stop }

const sample: [u8] = embed "../sample/detail"
const sample_files = embed "../sample/"

pub fn with_tool(scene: fn()) {
  scenarios.run(main, autostart: false, files: [("detail", sample)], scene)
}

const sample_sessions = """
  router,session_id,subscriber,start,end,seconds,status,ended_by,upload_bytes,download_bytes,total_bytes
  10.0.0.1,81000001,ana,2027-01-05T23:00:00-03:00,2027-01-06T01:00:00-03:00,7200,incomplete,restart,1001,5000000000,5000001001
  10.0.0.1,81000002,joão,2027-01-06T00:28:00-03:00,2027-01-06T00:58:00-03:00,1800,incomplete,restart,20,300,320
  10.0.0.1,81000001,ana,2027-01-06T01:31:00-03:00,2027-01-06T02:31:00-03:00,3600,complete,stop,50,700,750
  10.0.0.1,81000002,joão,2027-01-06T01:35:00-03:00,2027-01-06T01:35:00-03:00,0,incomplete,silence,0,0,0
  """

test "the sample's sessions, from a file, from standard input or from both" with scenarios {
  with_tool(() => {
    for logs in ["detail", "-", "detail - detail"] {
      expect run_command("sessions {logs}", input: sample) == printed(sample_sessions)
    }
  })
}

const sample_days = """
  day,subscriber,sessions,incomplete_sessions,upload_bytes,download_bytes,total_bytes
  2027-01-05,ana,1,1,500,2500000000,2500000500
  2027-01-06,ana,2,1,551,2500000700,2500001251
  2027-01-06,joão,2,2,20,300,320
  """

const sample_shares = """
  router,session_id,subscriber,start,day,upload_bytes,download_bytes,total_bytes
  10.0.0.1,81000001,ana,2027-01-05T23:00:00-03:00,2027-01-05,500,2500000000,2500000500
  10.0.0.1,81000001,ana,2027-01-05T23:00:00-03:00,2027-01-06,501,2500000000,2500000501
  10.0.0.1,81000002,joão,2027-01-06T00:28:00-03:00,2027-01-06,20,300,320
  10.0.0.1,81000001,ana,2027-01-06T01:31:00-03:00,2027-01-06,50,700,750
  10.0.0.1,81000002,joão,2027-01-06T01:35:00-03:00,2027-01-06,0,0,0
  """

test "the sample's usage by day" with scenarios {
  with_tool(() => {
    expect run_command("daily detail") == printed(sample_days)
    expect run_command("shares detail") == printed(sample_shares)
    in_manaus = run_command("daily detail --zone America/Manaus")
    expect in_manaus.stdout.contains("2027-01-05,ana,1,1,1001,5000000000,")
  })
}

const sample_outages = """
  router,start,end,seconds,status,subscribers,orphaned_by_restart
  10.0.0.1,2027-01-06T01:00:00-03:00,2027-01-06T01:31:00-03:00,1860,ended,2,2
  """

const sample_credits = """
  router,outage_start,subscriber,outage_seconds,session_id,ended_by,last_report,offline_from,back_at
  10.0.0.1,2027-01-06T01:00:00-03:00,ana,1860,81000001,restart,2027-01-06T01:00:00-03:00,2027-01-06T01:00:00-03:00,2027-01-06T01:31:00-03:00
  10.0.0.1,2027-01-06T01:00:00-03:00,joão,1860,81000002,restart,2027-01-06T00:58:00-03:00,2027-01-06T01:00:00-03:00,2027-01-06T01:35:00-03:00
  """

test "the sample's outage" with scenarios {
  with_tool(() => {
    expect run_command("outages detail --min-subscribers 2") == printed(sample_outages)
    expect run_command("credits detail --min-subscribers 2") == printed(sample_credits)
    for stricter in ["", " --min-subscribers 2 --min-duration 32m"] {
      expect run_command("outages detail{stricter}") == printed(sample_outages.lines()[0])
    }
  })
}

test "no table depends on the order of the blocks, or on repeats" (seed: u8) with scenarios {
  text = sample.utf8_lossy()
  var shuffled = List<Text>(), rng = random.new(seed)
  for block in text.split_text("\n\n") { shuffled.grow_by(1 + rng.below(3), block) }
  rng.shuffle(edit shuffled)
  with_tool(() => {
    for command in [
      "sessions",
      "daily",
      "shares",
      "outages --min-subscribers 2",
      "credits --min-subscribers 1",
    ] {
      expect run_command("{command} -", input: shuffled.join("\n\n") + "\n")
        == run_command("{command} detail")
    }
  })
}

test "an empty log gives just the column names" with scenarios {
  with_tool(() => {
    for command in ["sessions", "daily", "shares", "outages", "credits"] {
      result = run_command("{command} -")
      expect result.exit_code == 0 and result.stdout.lines().size == 1
    }
  })
}

test "a damaged block is named, the rest is printed, and the exit code is 1" with scenarios {
  with_tool(() => {
    expect run_command("sessions detail -", input: "\nAcct-Status-Type = Stop\n") == CommandResult {
      ..printed(sample_sessions),
      exit_code: 1,
      stderr: "radsessions: -:2: block skipped: it has no Acct-Session-Id\n",
    }
  })
}

test "every damaged block is named, and changes no table" with scenarios {
  stop = "Acct-Status-Type = Stop\nAcct-Session-Id = 81000001\nAcct-Input-Octets = 9999\n"
  router = "NAS-IP-Address = 10.0.0.1\n"
  whole = "{stop}{router}Timestamp = 1799208100\n"
  damaged = [
    "{whole}stray\n",
    "{whole}Acct-Output-Octets = x\n",
    "{whole}Acct-Input-Octets = 1\n",
    "{stop}Timestamp = 1799208100\n",
    "{stop}{router}",
    "{whole}AcctThu Jan  7 12:00:00 2027\n{stop}{router}Acct",
  ]
  messages = """
    radsessions: -:1: block skipped: it has a line that isn't an attribute
    radsessions: -:8: block skipped: its Acct-Output-Octets is invalid
    radsessions: -:15: block skipped: it has two values for Acct-Input-Octets
    radsessions: -:22: block skipped: it names no router
    radsessions: -:27: block skipped: it has no credible time
    radsessions: -:32: block skipped: the next block begins in the middle of a line
    radsessions: -:37: block skipped: the log ends in the middle of a line
    """
  with_tool(() => {
    for command in [
      "sessions",
      "daily",
      "shares",
      "outages --min-subscribers 2",
      "credits --min-subscribers 2",
    ] {
      expect run_command("{command} - detail", input: damaged.join("\n"))
        == CommandResult { ..run_command("{command} detail"), exit_code: 1, stderr: "{messages}\n" }
    }
  })
}

test "nothing is printed if a log can't be read or an option is wrong" with scenarios {
  with_tool(() => {
    expect run_command("sessions detail x")
      == CommandResult { exit_code: 2, stderr: "radsessions: \"x\": no such file or folder\n" }
    for arguments in [
      "",
      "sessions",
      "sessions detail --zone Brasil",
      "outages detail --min-subscribers 0",
      "outages detail --window 1500ms",
      "outages detail --ignore-cause Suspended",
      "credits detail --ignore-cause 6,19",
      "daily detail --ignore-cause 6",
    ] {
      result = run_command(arguments)
      expect result.exit_code == 2 and result.stdout.is_empty()
    }
  })
}

test "lost output gives exit code 3" with scenarios {
  with_tool(() => {
    process = start_command("sessions detail")
    process.close_output()
    expect process.wait_for_exit(1m) == 3
  })
}

test "a name can't run as a formula or control the terminal" with scenarios {
  with_tool(() => {
    result = run_command("sessions -", input: sample.replace("joão", "=A1,\u{1b}[2J"))
    expect result.stdout.contains(",\"'=A1,\u{fffd}[2J\",")
  })
}

test "a month's bill has its own days' bytes, and one credit for all its outages" with scenarios {
  var log = restart_at(10 * day + 7170)
  for (name, scale) in [("ana", 1), ("bia", 2)] {
    log.add(dated_log(name, 1, [
      start(-7 * day),
      counting(interim(-5 * day, 2 * day), 200 * scale, 2000 * scale),
      counting(stop(0, 7 * day), 300 * scale, 3000 * scale),
    ]))
    log.add(dated_log(name, 2, [
      start(6 * hour),
      counting(interim(10 * day, 842_400), 50 * scale, 500 * scale),
    ]))
    log.add(dated_log(name, 3, [
      start(10 * day + 2 * hour),
      counting(interim(24 * day, 1_202_400), 10 * scale, 100 * scale),
      counting(interim(26 * day, 1_375_200), 30 * scale, 300 * scale),
    ]))
  }

  with_tool(() => {
    expect run_bill(log, "2027-01-01", "2027-01-31", "caio,79.90\nbia,50.00\nana,99.90") == billed([
      "ana,270,2700,2970,28800,0,99.90,1.08,98.82",
      "bia,540,5400,5940,28800,0,50.00,0.54,49.46",
      "caio,0,0,0,0,0,79.90,0.00,79.90",
    ])
  })
}

fn outage_over_midnight() -> Text {
  var log = ""
  for name in ["ana", "bia"] {
    log.add(dated_log(name, 1, [start(0), counting(stop(day - 30, day - 30), 10, 40)]))
    log.add(dated_log(name, 2, [start(50 * hour), counting(interim(3 * day, 22 * hour), 1, 2)]))
  }

  log
}

test "an outage is found from all the logs, and only then cut to the period" with scenarios {
  with_tool(() => {
    expect run_bill(outage_over_midnight(), "2027-01-07", "2027-01-07", "ana,28.80\nbia,28.81")
      == billed(["ana,10,40,50,30,0,28.80,0.01,28.79", "bia,10,40,50,30,0,28.81,0.02,28.79"])
  })
}

test "a row with no plan has blank amounts, and a warning" with scenarios {
  log = outage_over_midnight()
    + dated_log("caio", 1, [start(hour), counting(stop(2 * hour, hour), 5, 5)])
  with_tool(() => {
    expect run_bill(log, "2027-01-08", "2027-01-08", "ana,28.80") == CommandResult {
      ..billed(["ana,0,0,0,86400,0,28.80,28.80,0.00", "bia,0,0,0,86400,0,,,"]),
      exit_code: 1,
      stderr: "radsessions: subscriber \"bia\" has no plan\n",
    }
  })
}

test "maintenance earns no credit, on its own router or on all" with scenarios {
  log = dated_log("ana", 1, [start(-hour), counting(stop(3 * hour, 4 * hour), 400, 4000)])
    + dated_log("joão", 1, [start(-hour), counting(stop(3 * hour, 4 * hour), 40, 80)])
    + dated_log("ana", 2, [start(9 * hour), counting(interim(49 * hour, 40 * hour), 800, 8000)])
    + dated_log("joão", 2, [start(10 * hour), counting(interim(48 * hour, 38 * hour), 100, 200)])
  works = """
    router,start,end
    10.0.0.1,2027-01-07T02:00:00-03:00,2027-01-07T04:00:00-03:00
    10.0.0.1,2027-01-07T06:30:00+00:00,2027-01-07T08:00:00+00:00
    10.0.0.2,2027-01-07T05:00:00-03:00,2027-01-07T08:00:00-03:00
    ,2027-01-07T08:30:00-03:00,2027-01-07T12:00:00-03:00
    """
  fees = "ana,\"99,9\"\njoão,96"
  with_tool(() => {
    write_file("works.csv", works)
    expect run_bill(log, "2027-01-07", "2027-01-08", fees, " --maintenance works.csv") == billed([
      "ana,1080,10800,11880,21600,9000,99.90,7.29,92.61",
      "joão,130,260,390,21600,9000,96.00,7.00,89.00",
    ])
  })
}

test "there's no bill if a file is unreadable or has a mistake" with scenarios {
  with_tool(() => {
    expect run_bill("", "2027-01-07", "2027-01-07", "ana,99.90\nbia,50\nana,99.90")
      == no_table("plans.csv:4: this subscriber already has a plan")
    expect run_bill("", "2027-01-07", "2027-01-07", "", " --maintenance works.csv")
      == no_table("\"works.csv\": no such file or folder")
    write_file("works.csv", "router,from,to\n")
    expect run_bill("", "2027-01-07", "2027-01-07", "", " --maintenance works.csv")
      == no_table("works.csv:1: the header has to be router,start,end")
  })
}

test "there's no bill if an option is missing or wrong" with scenarios {
  with_tool(() => {
    write_file("plans.csv", "subscriber,fee\n")
    for arguments in [
      "--to 2027-01-07 --plans plans.csv",
      "--from 2027-01-07 --plans plans.csv",
      "--from 2027-01-07 --to 2027-01-07",
      "--from 2027-01-07 --to 2027-01-07 --plans missing.csv",
      "--from 2027-01-07 --to 2027-02-29 --plans plans.csv",
      "--from 2027-01-07 --to 2027-01-06 --plans plans.csv",
      "--from 2027-01-07 --to 2027-01-07 --plans plans.csv --ignore-cause 0",
      "--from 2011-12-30 --to 2011-12-30 --plans plans.csv --zone Pacific/Apia",
    ] {
      result = run_command("bill detail {arguments}")
      expect result.exit_code == 2 and result.stdout.is_empty()
    }
  })
}

fn uncovered(date: Str) -> Text {
  "radsessions: the logs don't cover all of {date} to {date}\n"
}

test "logs that end early are billed with a warning, and a short day by its real length"
    with scenarios {
  begin = 1_541_300_400 - midnight  // The clocks went forward as 4 November 2018 began.
  sent = [start(begin), counting(stop(begin + hour, hour), 10, 40)]
  log = dated_log("ana", 1, sent) + dated_log("bia", 1, sent) + restart_at(begin + 2 * hour)
  with_tool(() => {
    expect run_bill(log, "2018-11-04", "2018-11-04", "ana,23.00\nbia,0.00") == CommandResult {
      ..billed(["ana,10,40,50,3600,0,23.00,1.00,22.00", "bia,10,40,50,3600,0,0.00,0.00,0.00"]),
      exit_code: 1,
      stderr: uncovered("2018-11-04"),
    }
  })
}

test "any report or restart can cover a period, to the second" with scenarios {
  status = each("Start", "Interim-Update", "Stop", "Accounting-On", "Accounting-Off")
  with_tool(() => {
    for (late, early) in [(0, 0), (1, 0), (0, 1)] {
      log = [day - early, late].map(at => block_of(status, at, "ana", at))
      result = run_bill(log.join("\n"), "2027-01-07", "2027-01-07", "ana,1")
      expect result.stderr == if late + early == 0 { "" } else { uncovered("2027-01-07") }
      expect result.exit_code == late + early
    }
  })
}

test "a period isn't covered by an empty log, a session's age or a failed login" with scenarios {
  ending = restart_at(day)
  logs = ["", log_of([interim(hour, day)]) + ending, ending + block_of("Failed", -12 * hour)]
  with_tool(() => {
    for log in logs {
      expect run_bill(log, "2027-01-07", "2027-01-07", "ana,1") == CommandResult {
        ..billed(["ana,0,0,0,0,0,1.00,0.00,1.00"]),
        exit_code: 1,
        stderr: uncovered("2027-01-07"),
      }
    }
  })
}

const customers = ["ana", "bia", "caio"]

// Makes up four days of sessions on two routers, which may overlap. Every time is a whole hour.
fn busy_days(edit rng: random.Rng) -> Text {
  var log = restart_at(hour * rng.below(96))
  for number in 0..rng.below(20) {
    (begin, age) = (hour * rng.below(84), hour * rng.below(12))
    var last = counting(interim(begin + age, age), rng.below(1000), rng.below(1000))
    if rng.chance(0.7) { last.kind = :stop }
    if rng.chance(0.2) { last = caused_by(last, :admin_reset) }
    sent = sent_for(customers[rng.below(3)], :by_both, [start(begin), last])
    log.add(log_of(sent, "{number}", "10.0.0.{rng.between(1, 2)}"))
  }

  log
}

fn date_after(days: Int) -> Text { "2027-01-{(7 + days).zero_pad(2)}" }

fn time_after(seconds: Int) -> Text {
  zone.format("%FT%T%:z", Moment.from_seconds(midnight + seconds))
}

data Work { router: Text, start: Int, end: Int }

fn any_works(edit rng: random.Rng) -> List<Work> {
  List.filled_by(rng.below(6), _ => {
    begin = hour * rng.below(96)
    router = ["", "10.0.0.1", "10.0.0.2"][rng.below(3)]
    Work { router, start: begin, end: begin + hour * rng.between(1, 30) }
  })
}

fn write_inputs(log: Str, works: [Work]) {
  windows = works.map(work => "{work.router},{time_after(work.start)},{time_after(work.end)}\n")
  write_file("log", log)
  write_file("plans", "subscriber,fee\n" + customers.map(name => "{name},99.90\n").join(""))
  write_file("works", "router,start,end\n" + windows.join(""))
}

// Works out a row's numbers by hand, an hour at a time, from the tables of `daily` and `credits`.
fn model_bill(
  name: Str,
  first: Int,
  last: Int,
  daily: [List<Text>],
  credits: [List<Text>],
  works: [Work],
) -> List<Int> {
  days =
    daily.filter(cells => cells[1] == name and date_after(first) <= cells[0] <= date_after(last))
  var offline = Set<Int>(), excused = 0
  for cells in credits.filter(row => row[2] == name) {
    from = max(time_in(cells[1]), time_in(cells[7]))
    for at in from..from + number_in(cells[3]) by hour {
      if not (first * day <= at < (last + 1) * day) { continue }
      expect not offline.has(at)
      offline.add(at)
      if works.any(
        work => (work.router == "" or work.router == cells[0]) and work.start <= at < work.end
      ) {
        excused += 1
      }
    }
  }

  credit = (9990 * (offline.size - excused)).ceil_div(24 * (last + 1 - first))
  [4, 5, 6].map(column => days.sum(cells => number_in(cells[column])))
    + [hour * offline.size, hour * excused, 9990, credit, 9990 - credit]
}

test "bills match a model, and two adjoining periods add up to both together" (seed: u32)
    with scenarios {
  set_time_limit(120s)
  var rng = random.new(seed)
  log = busy_days(edit rng)
  works = any_works(edit rng)
  options = "--min-subscribers {rng.between(1, 2)} --window 12h --ignore-cause 6"
    + each("", " --until-back")
  middle = rng.below(3)
  with_tool(() => {
    write_inputs(log, works)
    daily = cells_of(run_command("daily log"))
    credits = cells_of(run_command("credits log {options}"))
    closed = [(0, middle), (middle + 1, 3), (0, 3)].map(((first, last)) => {
      period = "--from {date_after(first)} --to {date_after(last)}"
      rows = cells_of(run_command("bill log {period} --plans plans --maintenance works {options}"))
      numbers = rows.map(cells => cells[1..].map(cell => number_in(cell)))
      expect numbers == customers.map(name => model_bill(name, first, last, daily, credits, works))
      numbers.flat_map(row => row[..5])
    })

    for index, both in closed[2] { expect closed[0][index] + closed[1][index] == both }
  })
}

test "the sample's bill" with scenarios {
  files = "detail detail-next --plans plans.csv --maintenance maintenance.csv"
  with_tool(() => {
    for (name, contents) in sample_files { write_file(name, contents) }
    expect run_command("bill {files} --from 2027-01-06 --to 2027-01-06 --min-subscribers 2")
      == billed([
        "ana,551,2500000700,2500001251,1860,600,99.90,1.46,98.44",
        "bia,0,0,0,0,0,79.90,0.00,79.90",
        "joão,4020,90300,94320,1860,600,120.00,1.75,118.25",
      ])

    extended =
      run_command("bill {files} --from 2027-01-06 --to 2027-01-06 --min-subscribers 2 --until-back")
    expect extended.stdout.lines()[3] == "joão,4020,90300,94320,2100,600,120.00,2.09,117.91"
  })
}

test "--until-back counts from the outage's start to the next session on any router"
    with scenarios {
  log = dropped("ana", hour)
    + dropped("bia", hour + 30)
    + dropped("caio", hour + 60)
    + came_back("ana", 2 * hour, 2 * day)
    + came_back("bia", 3 * hour, 2 * day)
    + came_back("caio", 26 * hour, 2 * day, "10.0.0.2")
  first = "2027-01-07T01:00:00-03:00"
  second = "2027-01-07T01:00:30-03:00"
  third = "2027-01-07T01:01:00-03:00"
  with_tool(() => {
    expect rows_of("credits --min-subscribers 2 --until-back", log) == [
      "10.0.0.1,{second},ana,3570,ana1,stop,{first},{first},2027-01-07T02:00:00-03:00",
      "10.0.0.1,{second},bia,7170,bia1,stop,{second},{second},2027-01-07T03:00:00-03:00",
      "10.0.0.1,{second},caio,89940,caio1,stop,{third},{third},2027-01-08T02:00:00-03:00",
    ]
  })
}

test "--until-back counts to the end of the logs for someone who never comes back" with scenarios {
  orphaned = [start(0), counting(interim(hour, hour), 10, 40)]
  log = dated_log("ana", 1, orphaned)
    + dated_log("bia", 1, orphaned)
    + restart_at(2 * hour - 30)
    + came_back("ana", 2 * hour, 10 * hour)
  one = "2027-01-07T01:00:00-03:00"
  with_tool(() => {
    expect rows_of("credits --min-subscribers 2 --until-back", log) == [
      "10.0.0.1,{one},ana,3600,ana1,restart,{one},{one},2027-01-07T02:00:00-03:00",
      "10.0.0.1,{one},bia,32400,bia1,restart,{one},{one},",
    ]
  })
}

test "the commands that give no credit refuse --until-back, and it takes no value" with scenarios {
  with_tool(() => {
    for arguments in [
      "sessions detail --until-back",
      "daily detail --until-back",
      "shares detail --until-back",
      "outages detail --until-back",
      "credits detail --until-back=yes",
    ] {
      result = run_command(arguments)
      expect result.exit_code == 2 and result.stdout.is_empty()
      expect result.stderr.contains("--until-back")
    }
  })
}

test "a bill with --until-back credits the whole wait for a repair" with scenarios {
  log = dropped("ana", day)
    + dropped("bia", day)
    + came_back("ana", day + 6 * hour, 31 * day)
    + came_back("bia", 3 * day, 31 * day)
  with_tool(() => {
    expect run_bill(log, "2027-01-07", "2027-02-06", "ana,99.90\nbia,99.90", " --until-back")
      == billed(["ana,11,42,53,21600,0,99.90,0.81,99.09", "bia,11,42,53,172800,0,99.90,6.45,93.45"])
  })
}

test "a wait is cut to the period and earns a row, though its outage ended before" with scenarios {
  log = dropped("ana", hour)
    + dropped("bia", hour)
    + came_back("ana", 12 * hour, 2 * day)
    + came_back("bia", 2 * day + hour, 3 * day)
  with_tool(() => {
    expect run_bill(log, "2027-01-08", "2027-01-08", "ana,24.00", " --until-back")
      == CommandResult {
        ..billed(["ana,1,2,3,0,0,24.00,0.00,24.00", "bia,0,0,0,86400,0,,,"]),
        exit_code: 1,
        stderr: "radsessions: subscriber \"bia\" has no plan\n",
      }
  })
}

test "a wait's maintenance goes by the outage's router, and not the next session's" with scenarios {
  log = dropped("ana", hour)
    + dropped("bia", hour)
    + came_back("ana", 2 * hour, day)
    + came_back("bia", 13 * hour, day, "10.0.0.2")
  works = """
    router,start,end
    10.0.0.1,2027-01-07T01:30:00-03:00,2027-01-07T03:00:00-03:00
    10.0.0.2,2027-01-07T05:00:00-03:00,2027-01-07T08:00:00-03:00
    ,2027-01-07T12:30:00-03:00,2027-01-07T14:00:00-03:00
    """
  options = " --until-back --maintenance works.csv"
  with_tool(() => {
    write_file("works.csv", works)
    expect run_bill(log, "2027-01-07", "2027-01-07", "ana,24.00\nbia,24.00", options) == billed([
      "ana,11,42,53,3600,1800,24.00,0.50,23.50",
      "bia,11,42,53,43200,7200,24.00,10.00,14.00",
    ])
  })
}

test "--until-back adds nothing for a listed cause, or for a drop in no outage" with scenarios {
  log = dropped("ana", hour)
    + dropped("bia", hour)
    + dated_log("caio", 1, [start(0), caused_by(one_o_clock_stop, :admin_reset)])
    + dropped("davi", hour + 1800)
    + came_back("ana", 2 * hour, day)
    + came_back("bia", 4 * hour, day)
    + came_back("caio", 9 * hour, day)
    + came_back("davi", 9 * hour, day)
  fees = "ana,24.00\nbia,24.00\ncaio,24.00\ndavi,24.00"
  options = " --until-back --ignore-cause Admin-Reset"
  with_tool(() => {
    expect run_bill(log, "2027-01-07", "2027-01-07", fees, options) == billed([
      "ana,11,42,53,3600,0,24.00,1.00,23.00",
      "bia,11,42,53,10800,0,24.00,3.00,21.00",
      "caio,11,42,53,0,0,24.00,0.00,24.00",
      "davi,11,42,53,0,0,24.00,0.00,24.00",
    ])
  })
}

test "a wait through two outages of one wave earns the fee just once" with scenarios {
  log = dropped("ana", hour)
    + dropped("bia", hour)
    + came_back("bia", hour + 100, 2 * day)
    + dropped("caio", hour + 200)
    + came_back("caio", 2 * hour, 2 * day)
  with_tool(() => {
    expect rows_of("outages --min-subscribers 2", log).size == 2
    result = run_bill(log, "2027-01-08", "2027-01-08", "ana,24\nbia,24\ncaio,24", " --until-back")
    expect result.stdout.lines()[1] == "ana,0,0,0,86400,0,24.00,24.00,0.00"
  })
}

test "--until-back never lowers a credit, or changes any bytes" (seed: u32) with scenarios {
  set_time_limit(120s)
  var rng = random.new(seed)
  log = busy_days(edit rng)
  works = any_works(edit rng)
  command = "bill log --plans plans --maintenance works --window 12h --ignore-cause 6"
    + " --from {date_after(rng.between(0, 2))} --to {date_after(rng.between(2, 3))}"
    + " --min-subscribers {rng.between(1, 3)}"
  with_tool(() => {
    write_inputs(log, works)
    plain = cells_of(run_command(command))
    extended = cells_of(run_command("{command} --until-back"))
    for index in 0..customers.size {
      expect extended[index][..4] == plain[index][..4]
      expect number_in(extended[index][7]) >= number_in(plain[index][7])
    }
  })
}

test "refused logins cover a period, and get no row in its bill" with scenarios {
  log = dated_log("caio", 1, [empty_stop(0), empty_stop(day)])
  with_tool(() => {
    expect run_bill(log, "2027-01-07", "2027-01-07", "ana,1")
      == billed(["ana,0,0,0,0,0,1.00,0.00,1.00"])
  })
}

test "a repeat covers a period, but doesn't lengthen an ongoing outage" with scenarios {
  log = dropped("ana", hour)
    + dropped("bia", hour)
    + dated_log("caio", 1, [empty_stop(3 * hour)])
    + dated_log("ana", 1, [counting(stop(day, hour), 10, 40)])
  with_tool(() => {
    expect run_bill(log, "2027-01-07", "2027-01-07", "ana,24\nbia,48")
      == billed(["ana,10,40,50,7200,0,24.00,2.00,22.00", "bia,10,40,50,7200,0,48.00,4.00,44.00"])
  })
}
