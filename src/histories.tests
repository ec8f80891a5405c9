// Makes up what really happened under one router and session id, and what reached the log.
import random { Rng }
import ./counters { ByteCount, Traffic }
import ./reports { Dating, Kind, Report, Time }
import ./samples { Gigawords, counter_of }

const four_gib = 4_294_967_296

// `report` has the time at which it was made. A copy arrives after each delay, so none may.
pub data Sent { report: Report, totals: Traffic, delays: List<Int> = [0] }

pub data TrueSession { subscriber: Text, start: Time, sent: List<Sent> = [] }

pub data History {
  gigawords: Gigawords,
  dating: Dating,
  sessions: List<TrueSession> = [],
  restarts: List<Time> = [],
}

// What a session should be rebuilt as.
pub data Outline { start: Time, end: Time, subscriber: Text, is_complete: Bool, totals: Traffic }

// Returns a number below one of the limits, so that both tiny and huge ones are common.
pub fn below_any(edit rng: Rng, limits: [Int]) -> Int { rng.below(limits[rng.below(limits.size)]) }

pub fn History.new(edit rng: Rng, gigawords: Gigawords, dating: Dating = :undated) -> History {
  var history = History { gigawords, dating }, now = 0
  is_regular = rng.chance(0.5)
  for _ in 0..rng.between(1, 4) {
    var session = TrueSession {
      subscriber: if rng.chance(0.8) { "ana" } else { "bia" },
      start: now,
    }

    session.send(edit rng, :start, now, gigawords)
    for _ in 0..rng.below(5) {
      now += if is_regular { 300 } else { rng.between(1, 2000) }
      session.send(edit rng, :interim, now, gigawords)
    }

    now += 1 + below_any(edit rng, [5, 300])
    crashes = rng.chance(0.4)
    if not crashes { session.send(edit rng, :stop, now, gigawords) }
    if crashes or rng.chance(0.2) {
      now += 10 + below_any(edit rng, [60, 3000])
      history.restarts.push(now)
    }

    history.sessions.push(session)
    now += below_any(edit rng, [5, 60, 100_000])
  }

  history
}

fn TrueSession.send(edit self, edit rng: Rng, kind: Kind, at: Time, gigawords: Gigawords) {
  var totals = Traffic {}
  if @sent.last() is some(previous) {
    totals.upload = grow(edit rng, previous.totals.upload)
    totals.download = grow(edit rng, previous.totals.download)
  }

  report = Report {
    subscriber: @subscriber,
    kind,
    at,
    age: u32(at - @start),
    upload: counter_of(Int(totals.upload), gigawords),
    download: counter_of(Int(totals.download), gigawords),
  }

  @sent.push(Sent { report, totals })
}

// Totals are odd, because a 32-bit count of exactly zero is taken as lost.
fn grow(edit rng: Rng, total: ByteCount) -> ByteCount {
  (Int(total) + below_any(edit rng, [1_000_000, four_gib - 1])) | 1
}

pub fn History.lose_reports(edit self, edit rng: Rng) {
  for edit session in @sessions {
    for edit sent in session.sent {
      if rng.chance(0.25) { sent.delays.clear() }
    }
  }

  @sessions.retain(session => not session.arrived().is_empty())
  @restarts.retain(_ => rng.chance(0.75))
}

pub fn History.delay_reports(edit self, edit rng: Rng) {
  for edit session in @sessions {
    for edit sent in session.sent {
      for edit delay in sent.delays {
        if rng.chance(0.25) { delay += any_delay(edit rng) }
      }
    }
  }

  for edit at in @restarts {
    if rng.chance(0.25) { at += any_delay(edit rng) }
  }

  @restarts.sort()
}

pub fn History.repeat_reports(edit self, edit rng: Rng) {
  for edit session in @sessions {
    for edit sent in session.sent {
      if sent.delays.last() is some(delay) and rng.chance(0.3) {
        sent.delays.push(delay + any_delay(edit rng))
      }
    }
  }

  for at in copy @restarts {
    if rng.chance(0.5) { @restarts.push(at + any_delay(edit rng)) }
  }

  @restarts.sort()
}

fn any_delay(edit rng: Rng) -> Int { below_any(edit rng, [10, 300, 3000, 200_000]) }

pub fn TrueSession.arrived(self) -> List<Sent> { @sent.filter(sent => not sent.delays.is_empty()) }

pub fn History.log(self) -> List<Report> {
  @sessions
    .flat_map(session => session.arrived())
    .flat_map(sent => sent.delays.map(delay => Report {
      ..sent.report,
      at: sent.report.at + delay,
      dating: @dating,
    }))
}

// Returns the most that the log can show, to someone who's told which session each report is from.
pub fn History.outlines(self) -> List<Outline> {
  @sessions
    .map(session => session.outline(@gigawords))
    .sorted_by(each => (each.start, each.subscriber[..]))
}

pub fn TrueSession.outline(self, gigawords: Gigawords) -> Outline {
  arrived = @arrived()
  last = arrived[arrived.size - 1]
  least_delay = arrived.flat_map(sent => sent.delays).min() else panic("a report arrived")
  Outline {
    start: @start + least_delay,
    end: last.report.at + least_delay,
    subscriber: @subscriber,
    is_complete: last.report.kind is :stop,
    totals: if gigawords is :in_none { without_hidden_wraps(arrived) } else { last.totals },
  }
}

// A whole 4 GiB between two reports leaves no trace on a 32-bit counter.
fn without_hidden_wraps(arrived: [Sent]) -> Traffic {
  var seen = Traffic {}, previous = Traffic {}
  for sent in arrived {
    seen.upload += (sent.totals.upload - previous.upload) % four_gib
    seen.download += (sent.totals.download - previous.download) % four_gib
    previous = sent.totals
  }

  seen
}
