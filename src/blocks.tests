import ./samples { noon, sao_paulo }

// Reads a valid Stop after these changes. A value of none removes the attribute.
fn stop_with(changes: [(Str, Str?)]) -> Event {
  var values = Map<Text, Text?>()
  values["Acct-Status-Type"] = "Stop"
  values["Acct-Session-Id"] = `"81a"`
  values["NAS-IP-Address"] = "10.0.0.1"
  for (label, value) in changes { values[label] = value }

  var block = Block("Thu Jan  7 12:00:00 2027")
  for label, value in values {
    if value is some(written) { block.set(label, written) }
  }

  block.event(sao_paulo())
}

test "a report's attributes" {
  event = stop_with([
    ("user-name", `"ana"`),
    ("Acct-Session-Time", "600"),
    ("Acct-Delay-Time", "7"),
    ("Acct-Input-Octets", "1"),
    ("Acct-Output-Octets", "4294967295"),
    ("Acct-Output-Gigawords", "3"),
    ("Vendor-Thing", `"not closed`),
  ])
  report = Report {
    subscriber: "ana",
    kind: :stop,
    at: noon - 7,
    dating: :by_delay,
    age: 600,
    upload: Counter { octets: 1 },
    download: Counter { gigawords: 3, octets: 0xffff_ffff, has_gigawords: true },
  }

  expect event == :report("10.0.0.1", "81a", report)
}

test "a report is dated if the router gives a delay, or a time that's believed" {
  (label, value, dating) = each(
    ("Acct-Delay-Time", 0, Dating.by_delay),
    ("Event-Timestamp", noon, Dating.by_clock),
    ("Event-Timestamp", 45, Dating.undated),
    ("Timestamp", noon, Dating.undated),
  )
  written = "{value}"
  expect stop_with([(label, written)]) is :report(_, _, report) and report.dating == dating
}

test "a report with a delay is dated by both only if its Event-Timestamp is believed" {
  clock_error = each(-301, -300, 0, 300, 301)
  (received, stated) = ("{noon + 7}", "{noon + clock_error}")
  event =
    stop_with([("Timestamp", received), ("Acct-Delay-Time", "7"), ("Event-Timestamp", stated)])
  expected: Dating = if clock_error.abs() <= 300 { :by_both } else { :by_delay }
  expect event is :report(_, _, report) and report.dating == expected
}

test "restarts, and records that aren't about sessions" {
  (on, off) = each(("Accounting-On", "Accounting-Off"), ("7", "8"))
  expect stop_with([("Acct-Status-Type", on)]) == :restart("10.0.0.1", noon)
  expect stop_with([("Acct-Status-Type", off)]) == :shutdown("10.0.0.1", noon)
  expect stop_with([("Acct-Status-Type", "Tunnel-Start")]) == :other
}

test "a router with no address goes by its name" {
  event = stop_with([("NAS-IP-Address", "0.0.0.0"), ("NAS-Identifier", `"centro"`)])
  expect event is :report("centro", _, _)
}

test "a number that doesn't fit in 32 bits is refused" {
  value = each("4294967296", "-1", "12x", "")
  expect stop_with([("Acct-Input-Octets", value)]) fails :invalid(:input_octets)
}

test "a block that can't be placed is refused" {
  expect stop_with([("Acct-Status-Type", none)]) fails :missing(:status)
  expect stop_with([("Acct-Status-Type", "Sto")]) fails :invalid(:status)
  expect stop_with([("Acct-Session-Id", none)]) fails :missing(:session_id)
  expect stop_with([("Acct-Session-Id", `""`)]) fails :invalid(:session_id)
  expect stop_with([("acct-session-id", "other")]) fails :conflicting(:session_id)
  expect stop_with([("NAS-IP-Address", none)]) fails :no_router
  expect stop_with([("Acct-Delay-Time", "1799000000")]) fails :no_time
  expect stop_with([("Acct-Session-Time", "1799000000")]) fails :invalid(:session_time)
}

test "quotes, escapes and accents" {
  expect decode(`"a \"b\" \\ c\n"`) == `a "b" \ c\n`
  expect decode(each(`"joão"`, `"jo\303\243o"`, `"jo\343o"`)) == "joão"
  expect decode(each(`"`, `"ana`, `"ana\"`)) is none
}

fn causes_in(status: Str, written: [Str]) -> Causes {
  var block = Block("Thu Jan  7 12:00:00 2027")
  block.set("Acct-Status-Type", status)
  block.set("Acct-Session-Id", "1")
  block.set("NAS-IP-Address", "10.0.0.1")
  for value in written { block.set("Acct-Terminate-Cause", value) }
  :report(_, _, report) = block.event(sao_paulo()) else panic("the block is a report")
  report.causes
}

test "a Stop's cause is read by name or number, and no other report's is" {
  written = each("Admin-Reset", "ADMIN-reset", `"Admin-Reset"`, "6")
  expect causes_in("Stop", [written]) == Causes.of([:admin_reset])
  expect causes_in("Stop", [written, "6"]) == Causes.of([:admin_reset])
  expect causes_in(each("Start", "Interim-Update"), [written]) == Causes()
}

test "a missing, unknown or garbled cause is no cause, and no damage" {
  expect causes_in("Stop", []) == Causes()
  for written in ["", "0", "19", "4294967302", "Stale-Session", `"Admin-Reset`, `6"`] {
    expect causes_in("Stop", [written]) == Causes()
  }

  expect causes_in("Stop", ["6", each("1", "Stale-Session"), "6"]) == Causes()
}
