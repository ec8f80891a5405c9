// What `sessions`, `daily` and `shares` make of whole logs.
import server/scenarios { CommandResult, run_command, write_file }
import ../main { with_tool }
import ../reports { Report }
import ../samples { counting, interim, sent_for, start, stop }
import ./logs { dated_log, empty_stop, hour, log_of, restart_at }
import ./outputs { days_header, printed, rows_of, shares_header }

const nine_gb = 9_000_000_000

test "a router may go by its name, a report may name nobody, and a tunnel is ignored"
    with scenarios {
  tunnel = dated_log("bia", 1, [counting(stop(4 * hour, hour), 5, 5)])
  log = log_of(sent_for("ana", :by_both, [start(0)]), "1")
    + log_of(sent_for("", :by_both, [counting(stop(hour, hour), 0, 900)]), "1")
    + log_of(sent_for("", :by_both, [counting(stop(3 * hour, hour), 0, 70)]), "2")
    + tunnel.replace("= stop", "= Tunnel-Stop")
  by_name =
    log.replace("10.0.0.1", "0.0.0.0\nNAS-Identifier = centro").replace("User-Name = \"\"\n", "")
  with_tool(() => {
    expect rows_of("sessions", by_name) == [
      "centro,1,ana,2027-01-07T00:00:00-03:00,2027-01-07T01:00:00-03:00,3600,complete,stop,0,900,900",
      "centro,2,,2027-01-07T02:00:00-03:00,2027-01-07T03:00:00-03:00,3600,complete,stop,0,70,70",
    ]
  })
}

test "a Stop that's in two logs is shared out once, by the days of --zone" with scenarios {
  ending = counting(stop(3 * hour, 3 * hour), 100, 1000)
  session = "10.0.0.1,ana1,ana,2027-01-06T23:00:00-04:00"
  rows = """
    {shares_header}
    {session},2027-01-06,33,333,366
    {session},2027-01-07,67,667,734
    """
  with_tool(() => {
    write_file("log", dated_log("ana", 1, [start(0), ending]))
    expect run_command("shares log - --zone America/Manaus", input: dated_log("ana", 1, [ending]))
      == printed(rows)
  })
}

test "a session whose Stop is damaged ends at its last update" with scenarios {
  ana = [start(0), counting(interim(hour, hour), 0, 5000), counting(stop(7200, 7200), 0, 9900)]
  log = dated_log("ana", 1, ana).replace("= 9900", "= 9x00")
    + dated_log("bia", 1, [start(2 * hour), counting(stop(3 * hour, hour), 0, 70)])
  rows = "{days_header}\n2027-01-07,ana,1,1,0,5000,5000\n2027-01-07,bia,1,0,0,70,70"
  with_tool(() => {
    expect run_command("daily -", input: log) == CommandResult {
      ..printed(rows),
      exit_code: 1,
      stderr: "radsessions: -:25: block skipped: its Acct-Output-Octets is invalid\n",
    }
  })
}

test "a fall is a wrap unless the next Gigawords state a lower count that isn't zero"
    with scenarios {
  before: List<Report> = [start(-900), interim(-600, 300, 4_000_000_000)]
  wrapped = interim(-300, 600, 305_032_704)
  ending = stop(300, 1200, 5_000_000_000, :in_all)
  log = log_of(sent_for("ana", :by_both, before + [interim(-300, 600, 3_999_999_990), ending]), "1")
    + log_of(sent_for("bia", :by_both, before + [wrapped, ending]), "2")
    + log_of(sent_for("caio", :by_both, before + [wrapped, counting(ending, 0, 0)]), "3")
  with_tool(() => {
    expect rows_of("daily", log) == [
      "2027-01-06,ana,1,0,0,4500000000,4500000000",
      "2027-01-06,bia,1,0,0,4800000000,4800000000",
      "2027-01-06,caio,1,0,0,4600000000,4600000000",
      "2027-01-07,ana,1,0,0,500000000,500000000",
      "2027-01-07,bia,1,0,0,200000000,200000000",
      "2027-01-07,caio,1,0,0,0,0",
    ]
  })
}

test "an age may reach 5 minutes before a Start with a delay, and further if it has none"
    with scenarios {
  bia = [start(3600), counting(interim(3900, 300), 1, 2), counting(stop(4200, 901), 3, 4)]
  log = log_of(sent_for("ana", :by_both, [start(3600), counting(stop(4200, 900), 1, 2)]), "1")
    + log_of(sent_for("bia", :by_both, bia), "2")
    + log_of(sent_for("caio", :undated, [start(3600), counting(stop(4200, 2400), 5, 6)]), "3")
  with_tool(() => {
    expect rows_of("sessions", log) == [
      "10.0.0.1,3,caio,2027-01-07T00:30:00-03:00,2027-01-07T01:10:00-03:00,2400,complete,stop,5,6,11",
      "10.0.0.1,1,ana,2027-01-07T00:55:00-03:00,2027-01-07T01:10:00-03:00,900,complete,stop,1,2,3",
      "10.0.0.1,2,bia,2027-01-07T01:00:00-03:00,2027-01-07T01:10:00-03:00,600,complete,stop,3,4,7",
    ]
  })
}

test "a Stop of all zeros makes no session, unless it has a Start" with scenarios {
  log = dated_log("ana", 1, [
    start(0),
    counting(interim(hour, hour), 0, 5000),
    empty_stop(hour + 60),
  ])
    + dated_log("bia", 1, [start(2 * hour), empty_stop(2 * hour)])
    + dated_log("caio", 1, [counting(stop(3 * hour + 1, 1), 0, 0)])
    + dated_log("davi", 1, [empty_stop(4 * hour)])
    + dated_log("davi", 2, [empty_stop(4 * hour + 120)])
  with_tool(() => {
    expect rows_of("sessions", log) == [
      "10.0.0.1,ana1,ana,2027-01-07T00:00:00-03:00,2027-01-07T01:00:00-03:00,3600,incomplete,silence,0,5000,5000",
      "10.0.0.1,bia1,bia,2027-01-07T02:00:00-03:00,2027-01-07T02:00:00-03:00,0,complete,stop,0,0,0",
      "10.0.0.1,caio1,caio,2027-01-07T03:00:00-03:00,2027-01-07T03:00:01-03:00,1,complete,stop,0,0,0",
    ]
  })
}

test "a Stop of all zeros ends a session 5 seconds after its Start, but not 6" with scenarios {
  log = dated_log("ana", 1, [start(0), empty_stop(5)])
    + dated_log("bia", 1, [start(hour), empty_stop(hour + 6)])
  with_tool(() => {
    expect rows_of("sessions", log) == [
      "10.0.0.1,ana1,ana,2027-01-07T00:00:00-03:00,2027-01-07T00:00:00-03:00,0,complete,stop,0,0,0",
      "10.0.0.1,bia1,bia,2027-01-07T01:00:00-03:00,2027-01-07T01:00:00-03:00,0,incomplete,silence,0,0,0",
    ]
  })
}

test "a Stop ten days later, with both dates, isn't the lost one" with scenarios {
  sent = [start(0), counting(interim(300, 300), 10, 40), counting(stop(864_600, 600), 20, 60)]
  with_tool(() => {
    expect rows_of("daily", log_of(sent_for("ana", :by_both, sent)))
      == ["2027-01-07,ana,1,1,10,40,50", "2027-01-17,ana,1,0,20,60,80"]
  })
}

test "a lone Start with both dates is new after 5 minutes, but a copied Stop isn't" with scenarios {
  ended: List<Report> = [start(0), counting(stop(600, 600), 1, 2)]
  log = log_of(sent_for("ana", :by_both, ended + [start(901)]), "1")
    + log_of(sent_for("bia", :by_both, ended + [start(900)]), "2")
    + log_of(sent_for("caio", :by_delay, ended + [start(4200)]), "3")
    + log_of(sent_for("davi", :by_both, ended + [counting(stop(4200, 600), 1, 2)]), "4")
  with_tool(() => {
    expect rows_of("sessions", log) == [
      "10.0.0.1,1,ana,2027-01-07T00:00:00-03:00,2027-01-07T00:10:00-03:00,600,complete,stop,1,2,3",
      "10.0.0.1,2,bia,2027-01-07T00:00:00-03:00,2027-01-07T00:10:00-03:00,600,complete,stop,1,2,3",
      "10.0.0.1,3,caio,2027-01-07T00:00:00-03:00,2027-01-07T00:10:00-03:00,600,complete,stop,1,2,3",
      "10.0.0.1,4,davi,2027-01-07T00:00:00-03:00,2027-01-07T00:10:00-03:00,600,complete,stop,1,2,3",
      "10.0.0.1,1,ana,2027-01-07T00:15:01-03:00,2027-01-07T00:15:01-03:00,0,incomplete,silence,0,0,0",
    ]
  })
}

test "a Stop that's sent again with a new age counts once in a reused id" with scenarios {
  log = dated_log("ana", 1, [
    start(0),
    counting(stop(36_000, 36_000), 0, 1000),
    start(36_002),
    counting(stop(39_602, 3600), 0, nine_gb),
    counting(stop(39_602, 3610), 0, nine_gb),
  ])
  with_tool(() => {
    expect rows_of("daily", log) == ["2027-01-07,ana,2,0,0,9000001000,9000001000"]
  })
}

test "an age that reaches before a reused id's Start loses no session" with scenarios {
  ana = [
    start(0),
    counting(stop(36_000, 36_000), 0, nine_gb),
    start(36_002),
    counting(stop(61_200, 25_498), 0, 1000),
  ]
  bia = [
    start(3600),
    counting(stop(3603, 3), 0, 10),
    start(3603),
    counting(stop(7203, 3601), 0, nine_gb),
  ]
  caio = [
    start(0),
    counting(interim(36_000, 36_000), 0, nine_gb),
    start(36_060),
    counting(stop(39_600, 3660), 0, 500),
  ]
  log = dated_log("ana", 1, ana)
    + dated_log("bia", 1, bia)
    + (dated_log("caio", 1, caio) + restart_at(36_050)).replace("10.0.0.1", "10.0.0.2")
  with_tool(() => {
    expect rows_of("daily", log) == [
      "2027-01-07,ana,2,0,0,9000001000,9000001000",
      "2027-01-07,bia,2,0,0,9000000010,9000000010",
      "2027-01-07,caio,2,1,0,9000000500,9000000500",
    ]
  })
}

test "around a reused id's Start, a report may be late and a first Stop may lose its age"
    with scenarios {
  ana = [
    start(0),
    counting(stop(600, 600), 0, 8000),
    start(602),
    counting(interim(990, 300), 0, 4000),
  ]
  bia = [counting(stop(7200, hour), 0, 700), start(7200), counting(interim(7800, 600), 0, 50)]
  with_tool(() => {
    expect rows_of("sessions", dated_log("ana", 1, ana) + dated_log("bia", 1, bia)) == [
      "10.0.0.1,ana1,ana,2027-01-07T00:00:00-03:00,2027-01-07T00:10:00-03:00,600,complete,stop,0,8000,8000",
      "10.0.0.1,bia1,bia,2027-01-07T02:00:00-03:00,2027-01-07T02:00:00-03:00,0,complete,stop,0,700,700",
      "10.0.0.1,bia1,bia,2027-01-07T02:00:00-03:00,2027-01-07T02:10:00-03:00,600,incomplete,silence,0,50,50",
    ]
  })
}
