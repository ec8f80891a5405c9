// Shares each session's bytes among the days that it touched.
import time { Date }
import zone { Zone }
import ./counters { ByteCount, Direction, Traffic }
import ./reports { Time }
import ./sessions { Session }

pub data Share { day: Date, used: Traffic }

pub fn daily_shares(session: Session, local: Zone) -> List<Share> {
  claim result.sum(share => share.used.upload) == session.totals().upload
  claim result.sum(share => share.used.download) == session.totals().download

  // There's a share for each day in turn, from the one on which the session began.
  claim result.size > 0
    and result[0].day == local.to_local(Moment.from_seconds(session.start())).date
  claim every index in 1..result.size { result[index - 1].day.plus_days(1) == result[index].day }

  // The shares up to each day come to what the session had used when that day ended.
  claim every index, share in result {
    every direction: Direction {
      result[..index + 1].sum(each => each.used.bytes(direction))
        == totals_at(session, end_of(share.day, local)).bytes(direction)
    }
  }

  var shares = List<Share>(), shared = Traffic {}
  var day = local.to_local(Moment.from_seconds(session.start())).date
  loop {
    invariant (shares.first()?.day else day)
      == local.to_local(Moment.from_seconds(session.start())).date
    invariant if shares.last() is some(last) { last.day.plus_days(1) == day }
    invariant shares.sum(share => share.used.upload) == shared.upload
    invariant shares.sum(share => share.used.download) == shared.download
    invariant every direction: Direction {
      shares.sum(each => each.used.bytes(direction)) == shared.bytes(direction)
    }

    invariant every index, share in shares {
      every direction: Direction {
        shares[..index + 1].sum(each => each.used.bytes(direction))
          == totals_at(session, end_of(share.day, local)).bytes(direction)
      }
    }

    midnight = end_of(day, local)

    // Running totals are rounded, and not the shares, so rounding can't lose a byte.
    reached = totals_at(session, midnight)
    shares.push(Share { day, used: reached.minus(shared) })
    if midnight >= session.end() { return shares }
    shared = reached
    day = day_after(day)
  }
}

fn day_after(day: Date) -> Date {
  day.plus_days(1) else panic("RADIUS times end long before the year 9999")
}

fn end_of(day: Date, local: Zone) -> Time { local.start_of_day(day_after(day)).seconds() }

// Bytes are taken to flow evenly between one reading and the next.
fn totals_at(session: Session, at: Time) -> Traffic {
  claim if at >= session.end() { result == session.totals() }

  // Only the bytes between the two readings around this time are estimated.
  claim every reading in session.readings {
    if reading.at <= at {
      reading.totals.is_within(result)
    } else {
      result.is_within(reading.totals)
    }
  }

  passed = session.readings.partition_point(reading => reading.at <= at)
  if passed == 0 { return Traffic {} }
  before = session.readings[passed - 1]
  after = session.readings.get(passed) else return before.totals
  elapsed = at - before.at
  interval = after.at - before.at
  Traffic {
    upload: interpolate(before.totals.upload, after.totals.upload, elapsed, interval),
    download: interpolate(before.totals.download, after.totals.download, elapsed, interval),
  }
}

fn interpolate(low: ByteCount, high: ByteCount, elapsed: Int, interval: Int) -> ByteCount {
  proved require low <= high, 0 <= elapsed < interval
  claim low <= result <= high

  low + (high - low) * i128(elapsed) / i128(interval)
}

// So no share comes out negative.
pub proof fn totals_never_fall(session: Session, earlier: Time, later: Time) {
  require earlier <= later
  claim totals_at(session, earlier).is_within(totals_at(session, later))
}

// One subscriber's usage on one day, over all routers.
pub data DailyUsage {
  day: Date,
  subscriber: Text,
  used: Traffic = Traffic {},
  session_count: Int = 0,
  incomplete_count: Int = 0,
}

pub fn by_day_and_subscriber(all: [Session], local: Zone) -> List<DailyUsage> {
  claim result.sum(row => row.used.upload) == all.sum(session => session.totals().upload)
  claim result.sum(row => row.used.download) == all.sum(session => session.totals().download)

  // Nobody is billed for another's bytes.
  claim every name: Text, direction: Direction {
    billed_to(name, result, direction) == used_by(name, all, direction)
  }

  // A subscriber has just one row for a day, and it has their sessions' shares of that day.
  claim every j, row in result {
    every other in result[..j] { other.day != row.day or other.subscriber != row.subscriber }
  }

  claim every session in all { daily_shares(session, local) returns _ }
  claim every name: Text, day: Date, direction: Direction {
    billed_on(day, name, result, direction) == all.sum(session => if session.subscriber == name {
      share_of(day, daily_shares(session, local), direction)
    } else {
      0
    })
  }

  var rows = Map<(Date, Text), DailyUsage>()
  for done, session in all {
    invariant every key, row in rows { key == (row.day, row.subscriber) }
    invariant every each in all[..done] { daily_shares(each, local) returns _ }
    invariant every name: Text, direction: Direction {
      billed_to(name, rows.values(), direction) == used_by(name, all[..done], direction)
    }

    invariant every name: Text, day: Date, direction: Direction {
      billed_on(day, name, rows.values(), direction)
        == all[..done].sum(each => if each.subscriber == name {
          share_of(day, daily_shares(each, local), direction)
        } else {
          0
        })
    }

    invariant rows.values().sum(row => row.used.upload)
      == all[..done].sum(each => each.totals().upload)
    invariant rows.values().sum(row => row.used.download)
      == all[..done].sum(each => each.totals().download)

    shares = daily_shares(session, local)
    spec before = rows.values()
    for added, share in shares {
      invariant every name: Text, day: Date, direction: Direction {
        billed_on(day, name, rows.values(), direction)
          == billed_on(day, name, before, direction)
            + if session.subscriber == name { share_of(day, shares[..added], direction) } else { 0 }
      }

      invariant every key, row in rows { key == (row.day, row.subscriber) }
      invariant every name: Text, direction: Direction {
        billed_to(name, rows.values(), direction)
          == billed_to(name, before, direction)
            + if session.subscriber == name {
              shares[..added].sum(each => each.used.bytes(direction))
            } else {
              0
            }
      }

      invariant rows.values().sum(row => row.used.upload)
        == before.sum(row => row.used.upload) + shares[..added].sum(each => each.used.upload)
      invariant rows.values().sum(row => row.used.download)
        == before.sum(row => row.used.download) + shares[..added].sum(each => each.used.download)

      unused = DailyUsage { day: share.day, subscriber: session.subscriber }
      edit row = rows.get_or_insert((share.day, session.subscriber), unused)
      row.used = row.used.plus(share.used)
      row.session_count += 1
      if not session.is_complete() { row.incomplete_count += 1 }
    }
  }

  rows.values().sorted_by(row => (row.day, row.subscriber[..]))
}

spec fn used_by(name: Str, all: [Session], direction: Direction) -> Int {
  all.sum(session => if session.subscriber == name { session.totals().bytes(direction) } else { 0 })
}

spec fn billed_to(name: Str, rows: [DailyUsage], direction: Direction) -> Int {
  rows.sum(row => if row.subscriber == name { row.used.bytes(direction) } else { 0 })
}

spec fn billed_on(day: Date, name: Str, rows: [DailyUsage], direction: Direction) -> Int {
  rows.sum(row => if row.day == day and row.subscriber == name {
    row.used.bytes(direction)
  } else {
    0
  })
}

spec fn share_of(day: Date, shares: [Share], direction: Direction) -> Int {
  shares.sum(share => if share.day == day { share.used.bytes(direction) } else { 0 })
}
