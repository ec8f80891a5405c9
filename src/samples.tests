// Short ways to write reports and sessions in tests.
import tzdata
import zone { Zone }
import ./causes { Cause, Causes }
import ./counters { Counter }
import ./reports { Dating, Report, Time, originals }
import ./sessions { Draft, Session }

pub const noon: Time = 1_799_334_000  // 7 January 2027, in São Paulo.

pub fn sao_paulo() -> Zone {
  tzdata.load("America/Sao_Paulo") else panic("the zone is built in")
}

pub fn start(at: Time) -> Report { Report { subscriber: "ana", kind: :start, at, age: 0 } }

// This has no Gigawords, so the download wraps at 32 bits.
pub fn interim(at: Time, age: Int, download: Int = 0) -> Report {
  Report {
    subscriber: "ana",
    kind: :interim,
    at,
    age: u32(age),
    download: Counter { octets: u32.wrap(download) },
  }
}

pub fn stop(at: Time, age: Int, download: Int = 0) -> Report {
  Report { ..interim(at, age, download), kind: :stop }
}

pub fn caused_by(report: Report, cause: Cause) -> Report {
  Report { ..report, causes: Causes.of([cause]) }
}

pub fn sent_for(subscriber: Str, dating: Dating, sent: [Report]) -> List<Report> {
  sent.map(report => Report { ..report, subscriber, dating })
}

// Both counts have Gigawords.
pub fn counting(report: Report, upload: Int, download: Int) -> Report {
  Report { ..report, upload: in_full(upload), download: in_full(download) }
}

pub fn in_full(bytes: Int) -> Counter {
  Counter { gigawords: u32(bytes >> 32), octets: u32.wrap(bytes), has_gigawords: true }
}

// The first report gives the session's start.
pub fn session(
  matched: [Report],
  restarts: [Time] = [],
  subscriber: Str = "ana",
  router: Str = "north",
) -> Session {
  draft = Draft { subscriber, start: matched[0].implied_start(), reports: matched }
  kept = originals(matched)
  draft.close(router, "1", restarts).with_causes(kept, kept.map(report => report.causes))
}
