// The warnings about sessions that may be billed twice.
import random
import server/scenarios { CommandResult, run_command }
import ../main { with_tool }
import ../samples { counting, interim, sent_for, start, stop }
import ./logs { day, log_of, restart_at }
import ./outputs { cells_of, days_header, printed, rows_of, run_bill, sessions_header, time_in }

fn warning(router: Str, id: Str, name: Str) -> Text {
  "radsessions: router {router}, session {id}, subscriber \"{name}\": "
    + "may be billed twice, under another name or router\n"
}

fn first_half() -> Text {
  log_of(sent_for("ana", :by_both, [start(0), counting(interim(300, 300), 10, 40)]))
}

fn second_half(name: Str, at: Int, router: Str = "10.0.0.1") -> Text {
  log_of(sent_for(name, :by_both, [counting(stop(at, 600), 20, 60)]), router: router)
}

// Compares every pair of rows in the table of sessions.
fn warnings_for(listed: CommandResult) -> Text {
  with_bytes = cells_of(listed).filter(cells => cells[10] != "0")
  suspect = with_bytes.filter(cells => with_bytes.any(other => {
    shared_names = [0, 2].count(column => cells[column] == other[column])
    apart = time_in(cells[3]) - time_in(other[3])
    cells[1] == other[1] and shared_names == 1 and apart.abs() <= 5
  }))

  suspect.map(cells => warning(cells[0], cells[1], cells[2])).join("")
}

test "a session whose subscriber is renamed is listed twice, with a warning" with scenarios {
  rows = """
    {sessions_header}
    10.0.0.1,1,ana,2027-01-07T00:00:00-03:00,2027-01-07T00:05:00-03:00,300,incomplete,silence,10,40,50
    10.0.0.1,1,ANA,2027-01-07T00:00:05-03:00,2027-01-07T00:10:05-03:00,600,complete,stop,20,60,80
    """
  stderr = warning("10.0.0.1", "1", "ana") + warning("10.0.0.1", "1", "ANA")
  with_tool(() => {
    expect run_command("sessions -", input: first_half() + second_half("ANA", 605))
      == CommandResult { ..printed(rows), exit_code: 1, stderr }
  })
}

test "a session whose router changes its address is billed twice, with a warning" with scenarios {
  rows = "{days_header}\n2027-01-07,ana,2,1,30,100,130"
  stderr = warning("10.0.0.1", "1", "ana") + warning("10.0.0.2", "1", "ana")
  with_tool(() => {
    expect run_command("daily -", input: first_half() + second_half("ana", 600, "10.0.0.2"))
      == CommandResult { ..printed(rows), exit_code: 1, stderr }
  })
}

test "sessions aren't suspect 6 seconds apart, with only an id in common, or with no bytes"
    with scenarios {
  log = first_half()
    + second_half("bia", 606)
    + log_of(sent_for("caio", :by_both, [counting(stop(600, 600), 3, 4)]), router: "10.0.0.2")
    + log_of(sent_for("davi", :by_both, [start(0)]))
  with_tool(() => {
    expect rows_of("daily", log) == [
      "2027-01-07,ana,1,1,10,40,50",
      "2027-01-07,bia,1,0,20,60,80",
      "2027-01-07,caio,1,0,3,4,7",
      "2027-01-07,davi,1,1,0,0,0",
    ]
  })
}

test "every command names each suspect session once, and no other" (seed: u32) with scenarios {
  var rng = random.new(seed), log = ""
  for _ in 0..rng.below(16) {
    age = rng.between(1, 4)
    report = counting(stop(rng.below(16) + age, age), rng.below(2), rng.below(3))
    sent = sent_for(["ana", "ANA", ""][rng.below(3)], :by_both, [report])
    log.add(log_of(sent, "{rng.below(2)}", "10.0.0.{rng.below(3)}"))
  }

  with_tool(() => {
    expected = warnings_for(run_command("sessions -", input: log))
    for command in ["sessions", "daily", "shares", "outages", "credits"] {
      result = run_command("{command} -", input: log)
      expect result.stderr == expected
      expect result.exit_code == if expected.is_empty() { 0 } else { 1 }
      expect not result.stdout.is_empty()
    }
  })
}

test "a suspect's name can't add a line to the warnings or control the terminal" with scenarios {
  with_tool(() => {
    result = run_command("daily -", input: first_half() + second_half(`a\012\033[31m`, 601))
    expect result.stderr
      == warning("10.0.0.1", "1", "ana") + warning("10.0.0.1", "1", "a\u{fffd}\u{fffd}[31m")
  })
}

test "a bill warns of damage and suspects as the other commands do" with scenarios {
  trouble = each("Acct-Status-Type = Stop\n\n", second_half("ana", 600, "10.0.0.2"))
  log = first_half() + trouble + restart_at(day)
  with_tool(() => {
    result = run_bill(log, "2027-01-07", "2027-01-07", "ana,1")
    expect result.stderr == run_command("daily -", input: log).stderr
    expect result.exit_code == 1 and result.stdout.lines().size == 2
  })
}
