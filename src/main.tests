// These tests run the real main on a simulated machine. They try the sample, the options and
// damaged logs, and those in commands/ take the other subjects in turn.
import random
import server/scenarios { CommandResult, run_command, start_command, write_file }
import ./commands/outputs { billed, printed }

const sample: [u8] = embed "../sample/detail"
const sample_files = embed "../sample/"

pub fn with_tool(scene: fn()) {
  scenarios.run(main, autostart: false, files: [("detail", sample)], scene)
}

const sample_sessions = """
  router,session_id,subscriber,start,end,seconds,status,ended_by,upload_bytes,download_bytes,total_bytes
  10.0.0.1,81000001,ana,2027-01-05T23:00:00-03:00,2027-01-06T01:00:00-03:00,7200,incomplete,restart,1001,5000000000,5000001001
  10.0.0.1,81000002,joão,2027-01-06T00:28:00-03:00,2027-01-06T00:58:00-03:00,1800,incomplete,restart,20,300,320
  10.0.0.1,81000001,ana,2027-01-06T01:31:00-03:00,2027-01-06T02:31:00-03:00,3600,complete,stop,50,700,750
  10.0.0.1,81000002,joão,2027-01-06T01:35:00-03:00,2027-01-06T01:35:00-03:00,0,incomplete,silence,0,0,0
  """

const sample_days = """
  day,subscriber,sessions,incomplete_sessions,upload_bytes,download_bytes,total_bytes
  2027-01-05,ana,1,1,500,2500000000,2500000500
  2027-01-06,ana,2,1,551,2500000700,2500001251
  2027-01-06,joão,2,2,20,300,320
  """

const sample_shares = """
  router,session_id,subscriber,start,day,upload_bytes,download_bytes,total_bytes
  10.0.0.1,81000001,ana,2027-01-05T23:00:00-03:00,2027-01-05,500,2500000000,2500000500
  10.0.0.1,81000001,ana,2027-01-05T23:00:00-03:00,2027-01-06,501,2500000000,2500000501
  10.0.0.1,81000002,joão,2027-01-06T00:28:00-03:00,2027-01-06,20,300,320
  10.0.0.1,81000001,ana,2027-01-06T01:31:00-03:00,2027-01-06,50,700,750
  10.0.0.1,81000002,joão,2027-01-06T01:35:00-03:00,2027-01-06,0,0,0
  """

const sample_outages = """
  router,start,end,seconds,status,subscribers,orphaned_by_restart
  10.0.0.1,2027-01-06T01:00:00-03:00,2027-01-06T01:31:00-03:00,1860,ended,2,2
  """

const sample_credits = """
  router,outage_start,subscriber,outage_seconds,session_id,ended_by,last_report,offline_from,back_at
  10.0.0.1,2027-01-06T01:00:00-03:00,ana,1860,81000001,restart,2027-01-06T01:00:00-03:00,2027-01-06T01:00:00-03:00,2027-01-06T01:31:00-03:00
  10.0.0.1,2027-01-06T01:00:00-03:00,joão,1860,81000002,restart,2027-01-06T00:58:00-03:00,2027-01-06T01:00:00-03:00,2027-01-06T01:35:00-03:00
  """

test "the sample's sessions, from a file, from standard input or from both" with scenarios {
  with_tool(() => {
    for logs in ["detail", "-", "detail - detail"] {
      expect run_command("sessions {logs}", input: sample) == printed(sample_sessions)
    }
  })
}

test "the sample's usage by day" with scenarios {
  with_tool(() => {
    expect run_command("daily detail") == printed(sample_days)
    expect run_command("shares detail") == printed(sample_shares)
    in_manaus = run_command("daily detail --zone America/Manaus")
    expect in_manaus.stdout.contains("2027-01-05,ana,1,1,1001,5000000000,")
  })
}

test "the sample's outage" with scenarios {
  with_tool(() => {
    expect run_command("outages detail --min-subscribers 2") == printed(sample_outages)
    expect run_command("credits detail --min-subscribers 2") == printed(sample_credits)
    for stricter in ["", " --min-subscribers 2 --min-duration 32m"] {
      expect run_command("outages detail{stricter}") == printed(sample_outages.lines()[0])
    }
  })
}

test "the sample's bill" with scenarios {
  files = "detail detail-next --plans plans.csv --maintenance maintenance.csv"
  with_tool(() => {
    for (name, contents) in sample_files { write_file(name, contents) }
    expect run_command("bill {files} --from 2027-01-06 --to 2027-01-06 --min-subscribers 2")
      == billed([
        "ana,551,2500000700,2500001251,1860,600,99.90,1.46,98.44",
        "bia,0,0,0,0,0,79.90,0.00,79.90",
        "joão,4020,90300,94320,1860,600,120.00,1.75,118.25",
      ])

    extended =
      run_command("bill {files} --from 2027-01-06 --to 2027-01-06 --min-subscribers 2 --until-back")
    expect extended.stdout.lines()[3] == "joão,4020,90300,94320,2100,600,120.00,2.09,117.91"
  })
}

test "no table depends on the order of the blocks, or on repeats" (seed: u8) with scenarios {
  text = sample.utf8_lossy()
  var shuffled = List<Text>(), rng = random.new(seed)
  for block in text.split_text("\n\n") { shuffled.grow_by(1 + rng.below(3), block) }
  rng.shuffle(edit shuffled)
  with_tool(() => {
    for command in [
      "sessions",
      "daily",
      "shares",
      "outages --min-subscribers 2",
      "credits --min-subscribers 1",
    ] {
      expect run_command("{command} -", input: shuffled.join("\n\n") + "\n")
        == run_command("{command} detail")
    }
  })
}

test "an empty log gives just the column names" with scenarios {
  with_tool(() => {
    for command in ["sessions", "daily", "shares", "outages", "credits"] {
      result = run_command("{command} -")
      expect result.exit_code == 0 and result.stdout.lines().size == 1
    }
  })
}

test "a damaged block is named, the rest is printed, and the exit code is 1" with scenarios {
  with_tool(() => {
    expect run_command("sessions detail -", input: "\nAcct-Status-Type = Stop\n") == CommandResult {
      ..printed(sample_sessions),
      exit_code: 1,
      stderr: "radsessions: -:2: block skipped: it has no Acct-Session-Id\n",
    }
  })
}

test "every damaged block is named, and changes no table" with scenarios {
  stop = "Acct-Status-Type = Stop\nAcct-Session-Id = 81000001\nAcct-Input-Octets = 9999\n"
  router = "NAS-IP-Address = 10.0.0.1\n"
  whole = "{stop}{router}Timestamp = 1799208100\n"
  damaged = [
    "{whole}stray\n",
    "{whole}Acct-Output-Octets = x\n",
    "{whole}Acct-Input-Octets = 1\n",
    "{stop}Timestamp = 1799208100\n",
    "{stop}{router}",
    "{whole}AcctThu Jan  7 12:00:00 2027\n{stop}{router}Acct",
  ]
  messages = """
    radsessions: -:1: block skipped: it has a line that isn't an attribute
    radsessions: -:8: block skipped: its Acct-Output-Octets is invalid
    radsessions: -:15: block skipped: it has two values for Acct-Input-Octets
    radsessions: -:22: block skipped: it names no router
    radsessions: -:27: block skipped: it has no credible time
    radsessions: -:32: block skipped: the next block begins in the middle of a line
    radsessions: -:37: block skipped: the log ends in the middle of a line
    """
  with_tool(() => {
    for command in [
      "sessions",
      "daily",
      "shares",
      "outages --min-subscribers 2",
      "credits --min-subscribers 2",
    ] {
      expect run_command("{command} - detail", input: damaged.join("\n"))
        == CommandResult { ..run_command("{command} detail"), exit_code: 1, stderr: "{messages}\n" }
    }
  })
}

test "nothing is printed if a log can't be read or an option is wrong" with scenarios {
  with_tool(() => {
    expect run_command("sessions detail x")
      == CommandResult { exit_code: 2, stderr: "radsessions: \"x\": no such file or folder\n" }
    for arguments in [
      "",
      "sessions",
      "sessions detail --zone Brasil",
      "outages detail --min-subscribers 0",
      "outages detail --window 1500ms",
      "outages detail --ignore-cause Suspended",
      "credits detail --ignore-cause 6,19",
      "daily detail --ignore-cause 6",
    ] {
      result = run_command(arguments)
      expect result.exit_code == 2 and result.stdout.is_empty()
    }
  })
}

test "lost output gives exit code 3" with scenarios {
  with_tool(() => {
    process = start_command("sessions detail")
    process.close_output()
    expect process.wait_for_exit(1m) == 3
  })
}

test "a name can't run as a formula or control the terminal" with scenarios {
  with_tool(() => {
    result = run_command("sessions -", input: sample.replace("joão", "=A1,\u{1b}[2J"))
    expect result.stdout.contains(",\"'=A1,\u{fffd}[2J\",")
  })
}
