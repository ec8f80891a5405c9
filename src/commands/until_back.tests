// What --until-back adds to credits and bills.
import server/scenarios { CommandResult, run_command, write_file }
import ../main { with_tool }
import ../samples { caused_by, counting, interim, start }
import ./logs { came_back, dated_log, day, dropped, hour, one_o_clock_stop, restart_at }
import ./outputs { billed, rows_of, run_bill }

test "--until-back counts from the outage's start to the next session on any router"
    with scenarios {
  log = dropped("ana", hour)
    + dropped("bia", hour + 30)
    + dropped("caio", hour + 60)
    + came_back("ana", 2 * hour, 2 * day)
    + came_back("bia", 3 * hour, 2 * day)
    + came_back("caio", 26 * hour, 2 * day, "10.0.0.2")
  first = "2027-01-07T01:00:00-03:00"
  second = "2027-01-07T01:00:30-03:00"
  third = "2027-01-07T01:01:00-03:00"
  with_tool(() => {
    expect rows_of("credits --min-subscribers 2 --until-back", log) == [
      "10.0.0.1,{second},ana,3570,ana1,stop,{first},{first},2027-01-07T02:00:00-03:00",
      "10.0.0.1,{second},bia,7170,bia1,stop,{second},{second},2027-01-07T03:00:00-03:00",
      "10.0.0.1,{second},caio,89940,caio1,stop,{third},{third},2027-01-08T02:00:00-03:00",
    ]
  })
}

test "--until-back counts to the end of the logs for someone who never comes back" with scenarios {
  orphaned = [start(0), counting(interim(hour, hour), 10, 40)]
  log = dated_log("ana", 1, orphaned)
    + dated_log("bia", 1, orphaned)
    + restart_at(2 * hour - 30)
    + came_back("ana", 2 * hour, 10 * hour)
  one = "2027-01-07T01:00:00-03:00"
  with_tool(() => {
    expect rows_of("credits --min-subscribers 2 --until-back", log) == [
      "10.0.0.1,{one},ana,3600,ana1,restart,{one},{one},2027-01-07T02:00:00-03:00",
      "10.0.0.1,{one},bia,32400,bia1,restart,{one},{one},",
    ]
  })
}

test "--until-back adds nothing for a listed cause, or for a drop in no outage" with scenarios {
  log = dropped("ana", hour)
    + dropped("bia", hour)
    + dated_log("caio", 1, [start(0), caused_by(one_o_clock_stop, :admin_reset)])
    + dropped("davi", hour + 1800)
    + came_back("ana", 2 * hour, day)
    + came_back("bia", 4 * hour, day)
    + came_back("caio", 9 * hour, day)
    + came_back("davi", 9 * hour, day)
  fees = "ana,24.00\nbia,24.00\ncaio,24.00\ndavi,24.00"
  options = " --until-back --ignore-cause Admin-Reset"
  with_tool(() => {
    expect run_bill(log, "2027-01-07", "2027-01-07", fees, options) == billed([
      "ana,11,42,53,3600,0,24.00,1.00,23.00",
      "bia,11,42,53,10800,0,24.00,3.00,21.00",
      "caio,11,42,53,0,0,24.00,0.00,24.00",
      "davi,11,42,53,0,0,24.00,0.00,24.00",
    ])
  })
}

test "a bill with --until-back credits the whole wait for a repair" with scenarios {
  log = dropped("ana", day)
    + dropped("bia", day)
    + came_back("ana", day + 6 * hour, 31 * day)
    + came_back("bia", 3 * day, 31 * day)
  with_tool(() => {
    expect run_bill(log, "2027-01-07", "2027-02-06", "ana,99.90\nbia,99.90", " --until-back")
      == billed(["ana,11,42,53,21600,0,99.90,0.81,99.09", "bia,11,42,53,172800,0,99.90,6.45,93.45"])
  })
}

test "a wait is cut to the period and earns a row, though its outage ended before" with scenarios {
  log = dropped("ana", hour)
    + dropped("bia", hour)
    + came_back("ana", 12 * hour, 2 * day)
    + came_back("bia", 2 * day + hour, 3 * day)
  with_tool(() => {
    expect run_bill(log, "2027-01-08", "2027-01-08", "ana,24.00", " --until-back")
      == CommandResult {
        ..billed(["ana,1,2,3,0,0,24.00,0.00,24.00", "bia,0,0,0,86400,0,,,"]),
        exit_code: 1,
        stderr: "radsessions: subscriber \"bia\" has no plan\n",
      }
  })
}

test "a wait's maintenance goes by the outage's router, and not the next session's" with scenarios {
  log = dropped("ana", hour)
    + dropped("bia", hour)
    + came_back("ana", 2 * hour, day)
    + came_back("bia", 13 * hour, day, "10.0.0.2")
  works = """
    router,start,end
    10.0.0.1,2027-01-07T01:30:00-03:00,2027-01-07T03:00:00-03:00
    10.0.0.2,2027-01-07T05:00:00-03:00,2027-01-07T08:00:00-03:00
    ,2027-01-07T12:30:00-03:00,2027-01-07T14:00:00-03:00
    """
  options = " --until-back --maintenance works.csv"
  with_tool(() => {
    write_file("works.csv", works)
    expect run_bill(log, "2027-01-07", "2027-01-07", "ana,24.00\nbia,24.00", options) == billed([
      "ana,11,42,53,3600,1800,24.00,0.50,23.50",
      "bia,11,42,53,43200,7200,24.00,10.00,14.00",
    ])
  })
}

test "a wait through two outages of one wave earns the fee just once" with scenarios {
  log = dropped("ana", hour)
    + dropped("bia", hour)
    + came_back("bia", hour + 100, 2 * day)
    + dropped("caio", hour + 200)
    + came_back("caio", 2 * hour, 2 * day)
  with_tool(() => {
    expect rows_of("outages --min-subscribers 2", log).size == 2
    result = run_bill(log, "2027-01-08", "2027-01-08", "ana,24\nbia,24\ncaio,24", " --until-back")
    expect result.stdout.lines()[1] == "ana,0,0,0,86400,0,24.00,24.00,0.00"
  })
}

test "the commands that give no credit refuse --until-back, and it takes no value" with scenarios {
  with_tool(() => {
    for arguments in [
      "sessions detail --until-back",
      "daily detail --until-back",
      "shares detail --until-back",
      "outages detail --until-back",
      "credits detail --until-back=yes",
    ] {
      result = run_command(arguments)
      expect result.exit_code == 2 and result.stdout.is_empty()
      expect result.stderr.contains("--until-back")
    }
  })
}
