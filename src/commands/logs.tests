// Writes the logs that the commands' tests read.
import ../causes { Causes }
import ../reports { Report }
import ../samples { counting, interim, noon, sent_for, start, stop }

pub const hour = 3600
pub const day = 24 * hour

// Every time in these tests is in seconds after this, when 7 January began.
pub const midnight = noon - 12 * hour

// Writes a block for each report.
pub fn log_of(sent: [Report], id: Str = "1", router: Str = "10.0.0.1") -> Text {
  var log = ""
  for report in sent {
    status = if report.kind is :interim { "Interim-Update" } else { report.kind.name }
    at = midnight + report.at
    log.add("Acct-Status-Type = {status}\nNAS-IP-Address = {router}\n")
    log.add("User-Name = \"{report.subscriber}\"\nAcct-Session-Id = {id}\n")
    if report.age is some(age) { log.add("Acct-Session-Time = {age}\n") }
    for (side, counter) in [("Input", report.upload), ("Output", report.download)] {
      log.add("Acct-{side}-Octets = {counter.octets}\n")
      if counter.has_gigawords { log.add("Acct-{side}-Gigawords = {counter.gigawords}\n") }
    }

    if report.dating is :by_clock | :by_both { log.add("Event-Timestamp = {at}\n") }
    if report.dating is :by_delay | :by_both { log.add("Acct-Delay-Time = 0\n") }
    if report.causes != Causes() { log.add("Acct-Terminate-Cause = {report.causes}\n") }
    log.add("Timestamp = {at}\n\n")
  }

  log
}

// The reports have both dates, and their id is the name and number.
pub fn dated_log(name: Str, number: Int, sent: [Report]) -> Text {
  log_of(sent_for(name, :by_both, sent), "{name}{number}")
}

// Writes a block with no counters, of the session that began at `start`.
pub fn block_of(status: Str, at: Int, name: Str = "", start: Int = 0) -> Text {
  """
    Acct-Status-Type = {status}
    NAS-IP-Address = 10.0.0.1
    User-Name = {name}
    Acct-Session-Id = {name}{start}
    Acct-Session-Time = {at - start}
    Timestamp = {midnight + at}

    """
}

pub fn restart_at(at: Int) -> Text { block_of("Accounting-On", at) + "\n" }

pub fn shutdown_at(at: Int) -> Text { block_of("Accounting-Off", at) + "\n" }

pub fn empty_stop(at: Int) -> Report { counting(stop(at, 0), 0, 0) }

pub const one_o_clock_stop = counting(stop(3600, 3600), 10, 40)

// The subscriber is online from the start of 7 January until this Stop.
pub fn dropped(name: Str, at: Int) -> Text {
  dated_log(name, 1, [start(0), counting(stop(at, at), 10, 40)])
}

pub fn came_back(name: Str, at: Int, last_heard: Int, router: Str = "10.0.0.1") -> Text {
  sent = [start(at), counting(interim(last_heard, last_heard - at), 1, 2)]
  log_of(sent_for(name, :by_both, sent), "{name}2", router)
}
