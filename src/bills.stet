// Closes a billing period: what each subscriber used, how long outages kept them offline, and what
// they owe.
part bills_proofs

import time { Date }
import zone { Zone }
import ./counters { Direction, Traffic }
import ./ledger { Extent }
import ./maintenance { Schedule }
import ./outages { Downtime, Outage }
import ./plans { Fee, Reais }
import ./reports { Time }
import ./usage { DailyUsage }

// A period includes both its days, and its start but not its end.
pub data Period { first: Date, last: Date, start: Time, end: Time } where start < end

// Returns none if that leaves no time, as when the days are the wrong way around.
pub fn Period.between(first: Date, last: Date, local: Zone) -> Period? {
  start = local.start_of_day(first).seconds()
  end = match last.plus_days(1) {
    some(next) => local.start_of_day(next).seconds()
    none => local.start_of_day(last).seconds() + 86_400  // No Date follows 9999-12-31.
  }

  if first <= last and start < end { Period { first, last, start, end } } else { none }
}

pub fn Period.is_covered_by(self, logs: Extent?) -> Bool {
  logs is some(extent) and extent.first_logged <= @start and @end <= extent.last_logged
}

// The maintenance seconds are among the outage seconds.
pub data Totals {
  used: Traffic = Traffic {},
  outage_seconds: Int = 0,
  maintenance_seconds: Int = 0,
}

pub data Charge { fee: Fee, credit: Reais, due: Reais }

// A subscriber with no plan has no charge.
pub data Bill { subscriber: Text, totals: Totals, charge: Charge? }

// `days` and `downtimes` are those of all the logs.
pub fn close(
  period: Period,
  days: [DailyUsage],
  downtimes: [Downtime],
  schedule: Schedule,
  fees: Map<Text, Fee>,
) -> List<Bill> {
  // There's one row for each subscriber with a plan or any part in the period, in order of name.
  claim result.strictly_sorted((a, b) => a.subscriber < b.subscriber)
  claim every name: Text {
    (any bill in result { bill.subscriber == name })
      == (fees.has(name) or takes_part(name, period, days, downtimes))
  }

  claim every bill in result {
    are_totals(bill.totals, bill.subscriber, period, days, downtimes, schedule)
  }

  claim every bill in result { bill.charge?.fee == fees.get(bill.subscriber) }
  claim every bill in result {
    if bill.charge is some(charge) {
      is_pro_rata(
        charge,
        bill.totals.outage_seconds - bill.totals.maintenance_seconds,
        period.end - period.start,
      )
    }
  }

  // Nobody is charged for an outage or paid to subscribe, and no centavo is lost.
  claim every bill in result {
    if bill.charge is some(charge) {
      0 <= charge.credit <= charge.fee and charge.credit + charge.due == charge.fee
    }
  }

  by_subscriber = totals_by_subscriber(period, days, downtimes, schedule)
  names = Set.of(fees.keys() + by_subscriber.keys()).keys().sorted()
  names.map(subscriber => {
    totals = by_subscriber.get(subscriber) else Totals {}
    credited = totals.outage_seconds - totals.maintenance_seconds
    charge = fees.get(subscriber).map(fee => charge_for(fee, credited, period.end - period.start))
    Bill { subscriber, totals, charge }
  })
}

fn totals_by_subscriber(
  period: Period,
  days: [DailyUsage],
  downtimes: [Downtime],
  schedule: Schedule,
) -> Map<Text, Totals> {
  claim every name: Text {
    result.has(name) == takes_part(name, period, days, downtimes)
  }

  claim every name: Text {
    are_totals(result.get(name) else Totals {}, name, period, days, downtimes, schedule)
  }

  var by_subscriber = Map<Text, Totals>()
  for done, row in days {
    invariant every name: Text {
      by_subscriber.has(name) == takes_part(name, period, days[..done], [])
    }

    invariant every name: Text {
      are_totals(by_subscriber.get(name) else Totals {}, name, period, days[..done], [], schedule)
    }

    if period.first <= row.day <= period.last {
      edit totals = by_subscriber.get_or_insert(row.subscriber, Totals {})
      totals.used = totals.used.plus(row.used)
    }
  }

  for done, downtime in downtimes {
    invariant every name: Text {
      by_subscriber.has(name) == takes_part(name, period, days, downtimes[..done])
    }

    invariant every name: Text {
      are_totals(
        by_subscriber.get(name) else Totals {},
        name,
        period,
        days,
        downtimes[..done],
        schedule,
      )
    }

    from = max(downtime.from, period.start)
    until = min(downtime.until, period.end)
    if from < until {
      edit totals = by_subscriber.get_or_insert(downtime.subscriber, Totals {})
      totals.outage_seconds += until - from
      totals.maintenance_seconds += schedule.seconds_in(downtime.router, from, until)
    }
  }

  by_subscriber
}

fn charge_for(fee: Fee, credited_seconds: Int, period_seconds: Int) -> Charge {
  require period_seconds > 0, 0 <= credited_seconds <= period_seconds

  claim is_pro_rata(result, credited_seconds, period_seconds)
  claim result.fee == fee, 0 <= result.credit <= fee, result.credit + result.due == fee

  credit = fee.mul_div(credited_seconds, period_seconds, :ceiling) else never
  Charge { fee, credit, due: fee - credit }
}
