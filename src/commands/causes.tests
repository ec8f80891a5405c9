// What --ignore-cause leaves out of outages, credits and bills.
import server/scenarios
import ../main { with_tool }
import ../reports { Report }
import ../samples { caused_by, counting, interim, sent_for, start, stop }
import ./logs { dated_log, dropped, empty_stop, hour, log_of, one_o_clock_stop }
import ./outputs { billed, rows_of, run_bill }

// The subscriber is online all through 7 January, but for the hour after these Stops.
fn an_hour_offline(name: Str, stops: [Report]) -> Text {
  log_of(sent_for(name, :by_both, [start(0)] + stops), "{name}1") + log_of(
    sent_for(name, :by_both, [start(7200), counting(interim(86_400, 79_200), 1, 2)]),
    "{name}2",
  )
}

fn five_causes() -> Text {
  lost = caused_by(one_o_clock_stop, :lost_carrier)
  an_hour_offline("ana", [lost])
    + an_hour_offline("bia", [one_o_clock_stop])
    + an_hour_offline("caio", [lost]).replace("Lost-Carrier", "6")
    + an_hour_offline("davi", [lost, caused_by(one_o_clock_stop, :user_request)])
    + an_hour_offline("eva", [lost]).replace("Lost-Carrier", "Stale-Session")
}

test "a listed cause on any copy of a Stop earns no credit" with scenarios {
  (one, two) = ("2027-01-07T01:00:00-03:00", "2027-01-07T02:00:00-03:00")
  with_tool(() => {
    for ignored in ["admin-reset,1", "6 --ignore-cause USER-REQUEST"] {
      expect rows_of("credits --min-subscribers 2 --ignore-cause {ignored}", five_causes())
        == ["ana", "bia", "eva"].map(
          name => "10.0.0.1,{one},{name},3600,{name}1,stop,{one},{one},{two}"
        )
    }

    expect rows_of("credits", five_causes()).size == 5
  })
}

test "a listed cause doesn't make up an outage's numbers" with scenarios {
  with_tool(() => {
    expect rows_of("outages --ignore-cause Idle-Timeout", five_causes()).size == 1
    expect rows_of("outages --ignore-cause Admin-Reset", five_causes()) == []
  })
}

test "a Stop with a listed cause can still be the logs' end" with scenarios {
  log = log_of([stop(600, 600)])
    + log_of(sent_for("bia", :by_both, [caused_by(stop(900, 900), :admin_reset)]), "2")
  with_tool(() => {
    expect rows_of("outages --min-subscribers 1 --ignore-cause 6", log)
      == ["10.0.0.1,2027-01-07T00:10:00-03:00,2027-01-07T00:15:00-03:00,300,ongoing,1,0"]
  })
}

test "the listed cause of a Stop of all zeros counts during a session, but not after it"
    with scenarios {
  var log = dated_log("ana", 1, [caused_by(empty_stop(1800), :admin_reset)])
    + dated_log("bia", 1, [caused_by(empty_stop(hour + 60), :admin_reset)])
  for name in ["ana", "bia", "caio"] {
    log.add(dropped(name, hour) + dated_log(name, 2, [start(2 * hour)]))
  }

  (one, two) = ("2027-01-07T01:00:00-03:00", "2027-01-07T02:00:00-03:00")
  with_tool(() => {
    expect rows_of("credits --min-subscribers 2 --ignore-cause Admin-Reset", log)
      == ["bia", "caio"].map(name => "10.0.0.1,{one},{name},3600,{name}1,stop,{one},{one},{two}")
  })
}

test "a bill leaves out a listed cause, and keeps its bytes" with scenarios {
  log = an_hour_offline("ana", [caused_by(one_o_clock_stop, :lost_carrier)])
    + an_hour_offline("bia", [caused_by(one_o_clock_stop, :admin_reset), one_o_clock_stop])
  with_tool(() => {
    expect run_bill(
      log,
      "2027-01-07",
      "2027-01-07",
      "ana,24\nbia,24",
      " --ignore-cause Admin-Reset",
    ) == billed(["ana,11,42,53,0,0,24.00,0.00,24.00", "bia,11,42,53,0,0,24.00,0.00,24.00"])
  })
}
