// Short ways to write reports and sessions in tests.
import tzdata
import zone { Zone }
import ./causes { Cause, Causes }
import ./counters { Counter }
import ./reports { Dating, Report, Time, originals }
import ./sessions { Draft, Session }

pub const noon: Time = 1_799_334_000  // 7 January 2027, in São Paulo.

pub fn sao_paulo() -> Zone {
  tzdata.load("America/Sao_Paulo") else panic("the zone is built in")
}

// When a router sends the Gigawords attributes.
pub type Gigawords = in_all | above_zero | in_none

// Returns the counter that a router would send for this many bytes.
pub fn counter_of(bytes: Int, gigawords: Gigawords) -> Counter {
  octets = u32.wrap(bytes)
  if gigawords is :in_none or (gigawords is :above_zero and bytes < 1 << 32) {
    return Counter { octets }
  }

  Counter { gigawords: u32(bytes >> 32), octets, has_gigawords: true }
}

pub fn start(at: Time) -> Report { Report { subscriber: "ana", kind: :start, at, age: 0 } }

// Without Gigawords, the download wraps at 32 bits.
pub fn interim(at: Time, age: Int, download: Int = 0, gigawords: Gigawords = :in_none) -> Report {
  Report {
    subscriber: "ana",
    kind: :interim,
    at,
    age: u32(age),
    download: counter_of(download, gigawords),
  }
}

pub fn stop(at: Time, age: Int, download: Int = 0, gigawords: Gigawords = :in_none) -> Report {
  Report { ..interim(at, age, download, gigawords), kind: :stop }
}

pub fn caused_by(report: Report, cause: Cause) -> Report {
  Report { ..report, causes: Causes.of([cause]) }
}

pub fn sent_for(subscriber: Str, dating: Dating, sent: [Report]) -> List<Report> {
  sent.map(report => Report { ..report, subscriber, dating })
}

// Both counts have Gigawords.
pub fn counting(report: Report, upload: Int, download: Int) -> Report {
  Report { ..report, upload: counter_of(upload, :in_all), download: counter_of(download, :in_all) }
}

// The first report gives the session's start.
pub fn session(
  matched: [Report],
  restarts: [Time] = [],
  subscriber: Str = "ana",
  router: Str = "north",
) -> Session {
  draft = Draft { subscriber, start: matched[0].implied_start(), reports: matched }
  kept = originals(matched)
  draft.close(router, "1", restarts).with_causes(kept, kept.map(report => report.causes))
}

pub type Person = ana | bia | caio | davi

// A session for a test to draw. Its only report is a Stop or an update, at its end.
pub data Visit { who: Person, start: u8, seconds: u8, has_stop: Bool, is_south: Bool }

// Returns the sessions in the order that they began. Both routers restart at the same time.
pub fn sessions_of(visits: [Visit], restart: Time) -> List<Session> {
  visits.sorted_by(visit => visit.start).map(visit => {
    end = Int(visit.start) + visit.seconds
    last = if visit.has_stop { stop(end, visit.seconds) } else { interim(end, visit.seconds) }
    session([last], [restart], visit.who.name, if visit.is_south { "south" } else { "north" })
  })
}
