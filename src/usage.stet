// Shares each session's bytes among the days that it touched.
import time { Date }
import zone { Zone }
import ./counters { ByteCount, Traffic }
import ./reports { Time }
import ./sessions { Session }

pub data Share { day: Date, used: Traffic }

pub fn daily_shares(session: Session, local: Zone) -> List<Share> {
  claim result.sum(share => share.used.upload) == session.totals().upload
  claim result.sum(share => share.used.download) == session.totals().download

  var shares = List<Share>(), shared = Traffic {}
  var day = local.to_local(Moment.from_seconds(session.start())).date
  loop {
    invariant shares.sum(share => share.used.upload) == shared.upload
    invariant shares.sum(share => share.used.download) == shared.download

    next_day = day.plus_days(1) else panic("RADIUS times end long before the year 9999")
    midnight = local.start_of_day(next_day).seconds()

    // Running totals are rounded, and not the shares, so rounding can't lose a byte.
    reached = totals_at(session, midnight)
    shares.push(Share { day, used: reached.minus(shared) })
    if midnight >= session.end() { return shares }
    shared = reached
    day = next_day
  }
}

// Bytes are taken to flow evenly between one reading and the next.
fn totals_at(session: Session, at: Time) -> Traffic {
  claim if at >= session.end() { result == session.totals() }

  passed = session.readings.partition_point(reading => reading.at <= at)
  if passed == 0 { return Traffic {} }
  before = session.readings[passed - 1]
  after = session.readings.get(passed) else return before.totals
  elapsed = at - before.at
  interval = after.at - before.at
  Traffic {
    upload: interpolate(before.totals.upload, after.totals.upload, elapsed, interval),
    download: interpolate(before.totals.download, after.totals.download, elapsed, interval),
  }
}

fn interpolate(low: ByteCount, high: ByteCount, elapsed: Int, interval: Int) -> ByteCount {
  proved require low <= high, 0 <= elapsed < interval
  claim low <= result <= high

  low + (high - low) * i128(elapsed) / i128(interval)
}

// So no share comes out negative.
pub proof fn totals_never_fall(session: Session, earlier: Time, later: Time) {
  require earlier <= later
  claim totals_at(session, earlier).is_within(totals_at(session, later))
}

// One subscriber's usage on one day, over all routers.
pub data DailyUsage {
  day: Date,
  subscriber: Text,
  used: Traffic = Traffic {},
  session_count: Int = 0,
  incomplete_count: Int = 0,
}

pub fn by_day_and_subscriber(all: [Session], local: Zone) -> List<DailyUsage> {
  claim result.sum(row => row.used.upload) == all.sum(session => session.totals().upload)
  claim result.sum(row => row.used.download) == all.sum(session => session.totals().download)

  var rows = Map<(Date, Text), DailyUsage>()
  for done, session in all {
    invariant rows.values().sum(row => row.used.upload)
      == all[..done].sum(each => each.totals().upload)
    invariant rows.values().sum(row => row.used.download)
      == all[..done].sum(each => each.totals().download)

    shares = daily_shares(session, local)
    spec before = rows.values()
    for added, share in shares {
      invariant rows.values().sum(row => row.used.upload)
        == before.sum(row => row.used.upload) + shares[..added].sum(each => each.used.upload)
      invariant rows.values().sum(row => row.used.download)
        == before.sum(row => row.used.download) + shares[..added].sum(each => each.used.download)

      unused = DailyUsage { day: share.day, subscriber: session.subscriber }
      edit row = rows.get_or_insert((share.day, session.subscriber), unused)
      row.used = row.used.plus(share.used)
      row.session_count += 1
      if not session.is_complete() { row.incomplete_count += 1 }
    }
  }

  rows.values().sorted_by(row => (row.day, row.subscriber[..]))
}
