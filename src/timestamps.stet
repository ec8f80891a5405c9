// Reads the times in a block, and decides which clock to believe.
import zone { Zone }
import ./reports { Time }

// 1 January 2000. An earlier time comes from a router that has booted and not yet set its clock.
pub const earliest_credible: Time = 946_684_800

const max_clock_error_seconds = 300
const max_lateness_seconds = 365 * 86_400

// RADIUS holds a time in 32 bits.
fn is_credible(at: Time) -> Bool { earliest_credible <= at <= 0xffff_ffff }

// Returns when a report was made, from the router's clock, the server's, and how long the router
// says that it held the report. Returns none if neither clock is credible.
pub fn event_time(router_time: Time?, received: Time?, delay: u32?) -> Time? {
  // No router's clock can move a report over a year back, or 5 minutes on, from the server's time.
  claim if received is some(logged) and 946_684_800 <= logged - (delay else 0) <= 0xffff_ffff {
    result is some(made) and -365 * 86_400 <= made - (logged - (delay else 0)) <= 300
  }

  by_router = if router_time is some(at) and is_credible(at) { router_time } else { none }
  arrival = received else return by_router
  by_server = arrival - Int(delay else 0)
  if not is_credible(by_server) { return by_router }
  stated = by_router else return by_server

  // Unless the delay is given, only its size tells a clock that's behind from a report that's late.
  max_behind = if delay is none { max_lateness_seconds } else { max_clock_error_seconds }
  is_ahead = stated > by_server + max_clock_error_seconds
  is_behind = stated < by_server - max_behind
  if is_ahead or is_behind { by_server } else { stated }
}

// Reads the line that begins a block, such as "Thu Jan  7 10:00:00 2027".
pub fn parse_heading(line: Str, local: Zone) -> Time? {
  in_zone(try zone.parse("%a %b %e %T %Y", line), local)
}

// Reads an Event-Timestamp: seconds since 1970, "Jan  7 2027 10:00:00 -03" or ISO 8601.
pub fn parse_event_timestamp(text: Str, local: Zone) -> Time? {
  if text.to_int() is some(seconds) { return seconds }
  if text.cut_last(' ') is (clock, some(name))
      and zone.parse("%b %e %Y %T %z", "{clock} {offset_named(name)}") is some(parsed) {
    return in_zone(parsed, local)
  }

  in_zone(try (zone.parse("%b %e %Y %T", text) else zone.parse_iso8601(text)), local)
}

// Older systems print Brazil's zones by name, and newer ones by offset.
fn offset_named(name: Str) -> Str {
  match name {
    "UTC" | "GMT" => "+00"
    "FNT" | "BRST" => "-02"
    "BRT" | "AMST" => "-03"
    "AMT" => "-04"
    "ACT" => "-05"
    else => name
  }
}

fn in_zone(parsed: zone.ParsedTime, local: Zone) -> Time {
  match parsed.moment_in(local) {
    :unique(moment) | :ambiguous(moment, _) | :skipped(_, moment) => moment.seconds()
  }
}
