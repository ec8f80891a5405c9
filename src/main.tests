// These tests run the real main on a simulated machine.
import server/scenarios { CommandResult, run_command, start_command }

const sample: [u8] = embed "../sample/detail"

fn with_tool(scene: fn()) {
  scenarios.run(main, autostart: false, files: [("detail", sample)], scene)
}

fn printed(rows: Str) -> CommandResult { CommandResult { stdout: "{rows}\n" } }

const sample_sessions = """
  router,session_id,subscriber,start,end,seconds,status,ended_by,upload_bytes,download_bytes,total_bytes
  10.0.0.1,81000001,ana,2027-01-05T23:00:00-03:00,2027-01-06T01:00:00-03:00,7200,incomplete,restart,1001,5000000000,5000001001
  10.0.0.1,81000002,joão,2027-01-06T00:28:00-03:00,2027-01-06T00:58:00-03:00,1800,incomplete,restart,20,300,320
  10.0.0.1,81000001,ana,2027-01-06T01:31:00-03:00,2027-01-06T02:31:00-03:00,3600,complete,stop,50,700,750
  10.0.0.1,81000002,joão,2027-01-06T01:35:00-03:00,2027-01-06T01:35:00-03:00,0,incomplete,silence,0,0,0
  """

test "the sample's sessions, from a file, from standard input or from both" with scenarios {
  with_tool(() => {
    for logs in ["detail", "-", "detail - detail"] {
      expect run_command("sessions {logs}", input: sample) == printed(sample_sessions)
    }
  })
}

const sample_days = """
  day,subscriber,sessions,incomplete_sessions,upload_bytes,download_bytes,total_bytes
  2027-01-05,ana,1,1,500,2500000000,2500000500
  2027-01-06,ana,2,1,551,2500000700,2500001251
  2027-01-06,joão,2,2,20,300,320
  """

const sample_shares = """
  router,session_id,subscriber,start,day,upload_bytes,download_bytes,total_bytes
  10.0.0.1,81000001,ana,2027-01-05T23:00:00-03:00,2027-01-05,500,2500000000,2500000500
  10.0.0.1,81000001,ana,2027-01-05T23:00:00-03:00,2027-01-06,501,2500000000,2500000501
  10.0.0.1,81000002,joão,2027-01-06T00:28:00-03:00,2027-01-06,20,300,320
  10.0.0.1,81000001,ana,2027-01-06T01:31:00-03:00,2027-01-06,50,700,750
  10.0.0.1,81000002,joão,2027-01-06T01:35:00-03:00,2027-01-06,0,0,0
  """

test "the sample's usage by day" with scenarios {
  with_tool(() => {
    expect run_command("daily detail") == printed(sample_days)
    expect run_command("shares detail") == printed(sample_shares)
    in_manaus = run_command("daily detail --zone America/Manaus")
    expect in_manaus.stdout.contains("2027-01-05,ana,1,1,1001,5000000000,")
  })
}

test "a damaged block is named, the rest is printed, and the exit code is 1" with scenarios {
  with_tool(() => {
    expect run_command("sessions detail -", input: "\nAcct-Status-Type = Stop\n") == CommandResult {
      ..printed(sample_sessions),
      exit_code: 1,
      stderr: "radsessions: -:2: block skipped: it has no Acct-Session-Id\n",
    }
  })
}

test "nothing is printed if a log can't be read or an option is wrong" with scenarios {
  with_tool(() => {
    expect run_command("sessions detail x")
      == CommandResult { exit_code: 2, stderr: "radsessions: \"x\": no such file or folder\n" }
    for arguments in ["", "sessions", "sessions detail --zone Brasil"] {
      result = run_command(arguments)
      expect result.exit_code == 2 and result.stdout.is_empty()
    }
  })
}

test "lost output gives exit code 3" with scenarios {
  with_tool(() => {
    process = start_command("sessions detail")
    process.close_output()
    expect process.wait_for_exit(1m) == 3
  })
}

test "a name can't run as a formula or control the terminal" with scenarios {
  with_tool(() => {
    result = run_command("sessions -", input: sample.replace("joão", "=A1,\u{1b}[2J"))
    expect result.stdout.contains(",\"'=A1,\u{fffd}[2J\",")
  })
}
