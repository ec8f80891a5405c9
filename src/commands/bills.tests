// What `bill` prints, warns of and refuses.
import server/scenarios { CommandResult, run_command, write_file }
import ../main { with_tool }
import ../samples { counting, interim, start, stop }
import ./logs { block_of, dated_log, day, dropped, empty_stop, hour, log_of, midnight, restart_at }
import ./outputs { billed, no_table, run_bill }

fn outage_over_midnight() -> Text {
  var log = ""
  for name in ["ana", "bia"] {
    log.add(dated_log(name, 1, [start(0), counting(stop(day - 30, day - 30), 10, 40)]))
    log.add(dated_log(name, 2, [start(50 * hour), counting(interim(3 * day, 22 * hour), 1, 2)]))
  }

  log
}

fn uncovered(date: Str) -> Text {
  "radsessions: the logs don't cover all of {date} to {date}\n"
}

test "a month's bill has its own days' bytes, and one credit for all its outages" with scenarios {
  var log = restart_at(10 * day + 7170)
  for (name, scale) in [("ana", 1), ("bia", 2)] {
    log.add(dated_log(name, 1, [
      start(-7 * day),
      counting(interim(-5 * day, 2 * day), 200 * scale, 2000 * scale),
      counting(stop(0, 7 * day), 300 * scale, 3000 * scale),
    ]))
    log.add(dated_log(name, 2, [
      start(6 * hour),
      counting(interim(10 * day, 842_400), 50 * scale, 500 * scale),
    ]))
    log.add(dated_log(name, 3, [
      start(10 * day + 2 * hour),
      counting(interim(24 * day, 1_202_400), 10 * scale, 100 * scale),
      counting(interim(26 * day, 1_375_200), 30 * scale, 300 * scale),
    ]))
  }

  with_tool(() => {
    expect run_bill(log, "2027-01-01", "2027-01-31", "caio,79.90\nbia,50.00\nana,99.90") == billed([
      "ana,270,2700,2970,28800,0,99.90,1.08,98.82",
      "bia,540,5400,5940,28800,0,50.00,0.54,49.46",
      "caio,0,0,0,0,0,79.90,0.00,79.90",
    ])
  })
}

test "an outage is found from all the logs, and only then cut to the period" with scenarios {
  with_tool(() => {
    expect run_bill(outage_over_midnight(), "2027-01-07", "2027-01-07", "ana,28.80\nbia,28.81")
      == billed(["ana,10,40,50,30,0,28.80,0.01,28.79", "bia,10,40,50,30,0,28.81,0.02,28.79"])
  })
}

test "maintenance earns no credit, on its own router or on all" with scenarios {
  log = dated_log("ana", 1, [start(-hour), counting(stop(3 * hour, 4 * hour), 400, 4000)])
    + dated_log("joão", 1, [start(-hour), counting(stop(3 * hour, 4 * hour), 40, 80)])
    + dated_log("ana", 2, [start(9 * hour), counting(interim(49 * hour, 40 * hour), 800, 8000)])
    + dated_log("joão", 2, [start(10 * hour), counting(interim(48 * hour, 38 * hour), 100, 200)])
  works = """
    router,start,end
    10.0.0.1,2027-01-07T02:00:00-03:00,2027-01-07T04:00:00-03:00
    10.0.0.1,2027-01-07T06:30:00+00:00,2027-01-07T08:00:00+00:00
    10.0.0.2,2027-01-07T05:00:00-03:00,2027-01-07T08:00:00-03:00
    ,2027-01-07T08:30:00-03:00,2027-01-07T12:00:00-03:00
    """
  fees = "ana,\"99,9\"\njoão,96"
  with_tool(() => {
    write_file("works.csv", works)
    expect run_bill(log, "2027-01-07", "2027-01-08", fees, " --maintenance works.csv") == billed([
      "ana,1080,10800,11880,21600,9000,99.90,7.29,92.61",
      "joão,130,260,390,21600,9000,96.00,7.00,89.00",
    ])
  })
}

test "a row with no plan has blank amounts, and a warning" with scenarios {
  log = outage_over_midnight()
    + dated_log("caio", 1, [start(hour), counting(stop(2 * hour, hour), 5, 5)])
  with_tool(() => {
    expect run_bill(log, "2027-01-08", "2027-01-08", "ana,28.80") == CommandResult {
      ..billed(["ana,0,0,0,86400,0,28.80,28.80,0.00", "bia,0,0,0,86400,0,,,"]),
      exit_code: 1,
      stderr: "radsessions: subscriber \"bia\" has no plan\n",
    }
  })
}

test "logs that end early are billed with a warning, and a short day by its real length"
    with scenarios {
  begin = 1_541_300_400 - midnight  // The clocks went forward as 4 November 2018 began.
  sent = [start(begin), counting(stop(begin + hour, hour), 10, 40)]
  log = dated_log("ana", 1, sent) + dated_log("bia", 1, sent) + restart_at(begin + 2 * hour)
  with_tool(() => {
    expect run_bill(log, "2018-11-04", "2018-11-04", "ana,23.00\nbia,0.00") == CommandResult {
      ..billed(["ana,10,40,50,3600,0,23.00,1.00,22.00", "bia,10,40,50,3600,0,0.00,0.00,0.00"]),
      exit_code: 1,
      stderr: uncovered("2018-11-04"),
    }
  })
}

test "any report or restart can cover a period, to the second" with scenarios {
  status = each("Start", "Interim-Update", "Stop", "Accounting-On", "Accounting-Off")
  with_tool(() => {
    for (late, early) in [(0, 0), (1, 0), (0, 1)] {
      log = [day - early, late].map(at => block_of(status, at, "ana", at))
      result = run_bill(log.join("\n"), "2027-01-07", "2027-01-07", "ana,1")
      expect result.stderr == if late + early == 0 { "" } else { uncovered("2027-01-07") }
      expect result.exit_code == late + early
    }
  })
}

test "a period isn't covered by an empty log, a session's age or a failed login" with scenarios {
  ending = restart_at(day)
  logs = ["", log_of([interim(hour, day)]) + ending, ending + block_of("Failed", -12 * hour)]
  with_tool(() => {
    for log in logs {
      expect run_bill(log, "2027-01-07", "2027-01-07", "ana,1") == CommandResult {
        ..billed(["ana,0,0,0,0,0,1.00,0.00,1.00"]),
        exit_code: 1,
        stderr: uncovered("2027-01-07"),
      }
    }
  })
}

test "refused logins cover a period, and get no row in its bill" with scenarios {
  log = dated_log("caio", 1, [empty_stop(0), empty_stop(day)])
  with_tool(() => {
    expect run_bill(log, "2027-01-07", "2027-01-07", "ana,1")
      == billed(["ana,0,0,0,0,0,1.00,0.00,1.00"])
  })
}

test "a repeat covers a period, but doesn't lengthen an ongoing outage" with scenarios {
  log = dropped("ana", hour)
    + dropped("bia", hour)
    + dated_log("caio", 1, [empty_stop(3 * hour)])
    + dated_log("ana", 1, [counting(stop(day, hour), 10, 40)])
  with_tool(() => {
    expect run_bill(log, "2027-01-07", "2027-01-07", "ana,24\nbia,48")
      == billed(["ana,10,40,50,7200,0,24.00,2.00,22.00", "bia,10,40,50,7200,0,48.00,4.00,44.00"])
  })
}

test "there's no bill if a file is unreadable or has a mistake" with scenarios {
  with_tool(() => {
    expect run_bill("", "2027-01-07", "2027-01-07", "ana,99.90\nbia,50\nana,99.90")
      == no_table("plans.csv:4: this subscriber already has a plan")
    expect run_bill("", "2027-01-07", "2027-01-07", "", " --maintenance works.csv")
      == no_table("\"works.csv\": no such file or folder")
    write_file("works.csv", "router,from,to\n")
    expect run_bill("", "2027-01-07", "2027-01-07", "", " --maintenance works.csv")
      == no_table("works.csv:1: the header has to be router,start,end")
  })
}

test "there's no bill if an option is missing or wrong" with scenarios {
  with_tool(() => {
    write_file("plans.csv", "subscriber,fee\n")
    for arguments in [
      "--to 2027-01-07 --plans plans.csv",
      "--from 2027-01-07 --plans plans.csv",
      "--from 2027-01-07 --to 2027-01-07",
      "--from 2027-01-07 --to 2027-01-07 --plans missing.csv",
      "--from 2027-01-07 --to 2027-02-29 --plans plans.csv",
      "--from 2027-01-07 --to 2027-01-06 --plans plans.csv",
      "--from 2027-01-07 --to 2027-01-07 --plans plans.csv --ignore-cause 0",
      "--from 2011-12-30 --to 2011-12-30 --plans plans.csv --zone Pacific/Apia",
    ] {
      result = run_command("bill detail {arguments}")
      expect result.exit_code == 2 and result.stdout.is_empty()
    }
  })
}
