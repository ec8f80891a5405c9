// The terms and lemmas of the claims about bills.
part of bills

spec fn takes_part(name: Str, period: Period, days: [DailyUsage], downtimes: [Downtime]) -> Bool {
  (any row in days {
    row.subscriber == name and period.first <= row.day <= period.last
  }) or any downtime in downtimes { seconds_of(name, period, downtime) > 0 }
}

spec fn are_totals(
  totals: Totals,
  name: Str,
  period: Period,
  days: [DailyUsage],
  downtimes: [Downtime],
  schedule: Schedule,
) -> Bool {
  totals.used.upload == days.sum(row => bytes_of(name, period, row, :upload))
    and totals.used.download == days.sum(row => bytes_of(name, period, row, :download))
    and totals.outage_seconds == downtimes.sum(downtime => seconds_of(name, period, downtime))
    and totals.maintenance_seconds
      == downtimes.sum(downtime => maintenance_of(name, period, downtime, schedule))
}

spec fn bytes_of(name: Str, period: Period, row: DailyUsage, direction: Direction) -> Int {
  if row.subscriber == name and period.first <= row.day <= period.last {
    row.used.bytes(direction)
  } else {
    0
  }
}

spec fn seconds_of(name: Str, period: Period, downtime: Downtime) -> Int {
  if downtime.subscriber != name { return 0 }
  max(min(downtime.until, period.end) - max(downtime.from, period.start), 0)
}

spec fn maintenance_of(name: Str, period: Period, downtime: Downtime, schedule: Schedule) -> Int {
  if downtime.subscriber != name { return 0 }
  schedule.covered(
    downtime.router,
    max(downtime.from, period.start),
    min(downtime.until, period.end),
  )
}

// The credit is the fewest centavos that make up for the share of the period that was lost.
spec fn is_pro_rata(charge: Charge, lost_seconds: Int, period_seconds: Int) -> Bool {
  centavos = charge.credit.units
  (centavos - 1) * period_seconds < charge.fee.units * lost_seconds <= centavos * period_seconds
}

spec fn make_up(early: Period, late: Period, both: Period) -> Bool {
  early.first <= early.last
    and early.last.plus_days(1) == late.first
    and late.first <= late.last
    and early.end == late.start
    and (both.first, both.start) == (early.first, early.start)
    and (both.last, both.end) == (late.last, late.end)
}

// No second falls between two periods whose days adjoin, or in both of them, in any zone.
pub proof fn adjoining_days_make_up_a_period(
  first: Date,
  middle: Date,
  next: Date,
  last: Date,
  local: Zone,
) {
  require middle.plus_days(1) == next

  claim if Period.between(first, middle, local) is some(early)
      and Period.between(next, last, local) is some(late) {
    Period.between(first, last, local) is some(both) and make_up(early, late, both)
  }
}

// Each array has the earlier period's, the later one's, and then that of both together.
pub proof fn adjoining_periods_add_up(
  periods: [Period; 3],
  totals: [Totals; 3],
  name: Str,
  days: [DailyUsage],
  downtimes: [Downtime],
  schedule: Schedule,
) {
  require make_up(periods[0], periods[1], periods[2])
  require every index in 0..3 {
    are_totals(totals[index], name, periods[index], days, downtimes, schedule)
  }

  claim totals[0].used.upload + totals[1].used.upload == totals[2].used.upload
  claim totals[0].used.download + totals[1].used.download == totals[2].used.download
  claim totals[0].outage_seconds + totals[1].outage_seconds == totals[2].outage_seconds
  claim totals[0].maintenance_seconds + totals[1].maintenance_seconds
    == totals[2].maintenance_seconds

  (early, late, both) = (periods[0], periods[1], periods[2])
  sums_add_up(days, early, late, both, (period, row) => bytes_of(name, period, row, :upload))
  sums_add_up(days, early, late, both, (period, row) => bytes_of(name, period, row, :download))
  prove every downtime in downtimes {
    maintenance_of(name, early, downtime, schedule) + maintenance_of(name, late, downtime, schedule)
      == maintenance_of(name, both, downtime, schedule)
  }
}

proof fn sums_add_up<T: Exact>(
  items: [T],
  early: Period,
  late: Period,
  both: Period,
  amount: fn(Period, T) -> Int,
) {
  require every item in items {
    amount(early, item) + amount(late, item) == amount(both, item)
  }

  claim items.sum(item => amount(early, item)) + items.sum(item => amount(late, item))
    == items.sum(item => amount(both, item))
}

pub proof fn until_back_lowers_no_credit(
  period: Period,
  days: [DailyUsage],
  found: [Outage],
  schedule: Schedule,
  fees: Map<Text, Fee>,
) {
  claim if outages.downtimes(found, :outage_end) returns shorter
      and outages.downtimes(found, :until_back) returns longer {
    if close(period, days, shorter, schedule, fees) returns plain
        and close(period, days, longer, schedule, fees) returns extended {
      every before in plain {
        any after in extended { is_no_worse(after, before) }
      }
    }
  }

  outages.until_back_only_prolongs(found)
  if outages.downtimes(found, :outage_end) returns shorter
      and outages.downtimes(found, :until_back) returns longer {
    prolonging_lowers_no_credit(period, days, shorter, longer, schedule, fees)
  }
}

// It's the same subscriber's bill, with the same bytes and fee, and at least as much credit.
spec fn is_no_worse(after: Bill, before: Bill) -> Bool {
  after.subscriber == before.subscriber
    and after.totals.used == before.totals.used
    and after.charge?.fee == before.charge?.fee
    and if before.charge is some(was) and after.charge is some(now) { now.credit >= was.credit }
}

proof fn prolonging_lowers_no_credit(
  period: Period,
  days: [DailyUsage],
  shorter: [Downtime],
  longer: [Downtime],
  schedule: Schedule,
  fees: Map<Text, Fee>,
) {
  require outages.prolongs(longer, shorter)

  claim if close(period, days, shorter, schedule, fees) returns plain
      and close(period, days, longer, schedule, fees) returns extended {
    every before in plain {
      any after in extended { is_no_worse(after, before) }
    }
  }

  if close(period, days, shorter, schedule, fees) returns plain
      and close(period, days, longer, schedule, fees) returns extended {
    prove every before in plain {
      every after in extended {
        if after.subscriber == before.subscriber { is_no_worse(after, before) }
      }
    } by {
      prolonging_loses_no_second(before.subscriber, period, days, shorter, longer, schedule)
      credit_grows(
        credited_seconds(before.subscriber, period, shorter, schedule),
        credited_seconds(before.subscriber, period, longer, schedule),
        period.end - period.start,
      )
    }
  }
}

proof fn credit_grows(fewer: Int, more: Int, period_seconds: Int) {
  require fewer <= more, period_seconds > 0

  claim every was: Charge, now: Charge {
    if was.fee == now.fee
        and is_pro_rata(was, fewer, period_seconds)
        and is_pro_rata(now, more, period_seconds) {
      now.credit >= was.credit
    }
  }
}

spec fn credited_seconds(
  name: Str,
  period: Period,
  downtimes: [Downtime],
  schedule: Schedule,
) -> Int {
  downtimes.sum(downtime => seconds_of(name, period, downtime))
    - downtimes.sum(downtime => maintenance_of(name, period, downtime, schedule))
}

proof fn prolonging_loses_no_second(
  name: Str,
  period: Period,
  days: [DailyUsage],
  shorter: [Downtime],
  longer: [Downtime],
  schedule: Schedule,
) {
  require outages.prolongs(longer, shorter)

  claim if takes_part(name, period, days, shorter) { takes_part(name, period, days, longer) }
  claim credited_seconds(name, period, longer, schedule)
    >= credited_seconds(name, period, shorter, schedule)

  if shorter.last() is some(downtime) {
    last = shorter.size - 1
    prolonging_loses_no_second(name, period, days, shorter[..last], longer[..last], schedule)
    maintenance.covered_adds_up(
      schedule,
      downtime.router,
      max(downtime.from, period.start),
      min(downtime.until, period.end),
      min(longer[last].until, period.end),
    )
  }
}
