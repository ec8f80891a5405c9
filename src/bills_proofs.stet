// The terms and lemmas of the claims about bills.
part of bills

spec fn takes_part(name: Str, period: Period, days: [DailyUsage], downtimes: [Downtime]) -> Bool {
  (any row in days {
    row.subscriber == name and period.first <= row.day <= period.last
  }) or any downtime in downtimes { seconds_of(name, period, downtime) > 0 }
}

spec fn are_totals(
  totals: Totals,
  name: Str,
  period: Period,
  days: [DailyUsage],
  downtimes: [Downtime],
  schedule: Schedule,
) -> Bool {
  totals.used.upload == days.sum(row => bytes_of(name, period, row, :upload))
    and totals.used.download == days.sum(row => bytes_of(name, period, row, :download))
    and totals.outage_seconds == downtimes.sum(downtime => seconds_of(name, period, downtime))
    and totals.maintenance_seconds
      == downtimes.sum(downtime => maintenance_of(name, period, downtime, schedule))
}

spec fn bytes_of(name: Str, period: Period, row: DailyUsage, direction: Direction) -> Int {
  if row.subscriber == name and period.first <= row.day <= period.last {
    row.used.bytes(direction)
  } else {
    0
  }
}

spec fn seconds_of(name: Str, period: Period, downtime: Downtime) -> Int {
  if downtime.subscriber != name { return 0 }
  max(min(downtime.until, period.end) - max(downtime.from, period.start), 0)
}

spec fn maintenance_of(name: Str, period: Period, downtime: Downtime, schedule: Schedule) -> Int {
  if downtime.subscriber != name { return 0 }
  schedule.covered(
    downtime.router,
    max(downtime.from, period.start),
    min(downtime.until, period.end),
  )
}

// The credit is the fewest centavos that make up for the share of the period that was lost.
spec fn is_pro_rata(charge: Charge, lost_seconds: Int, period_seconds: Int) -> Bool {
  centavos = charge.credit.units
  (centavos - 1) * period_seconds < charge.fee.units * lost_seconds <= centavos * period_seconds
}

spec fn make_up(early: Period, late: Period, both: Period) -> Bool {
  early.first <= early.last
    and early.last.plus_days(1) == late.first
    and late.first <= late.last
    and early.end == late.start
    and (both.first, both.start) == (early.first, early.start)
    and (both.last, both.end) == (late.last, late.end)
}

// No second falls between two periods whose days adjoin, or in both of them, in any zone.
pub proof fn adjoining_days_make_up_a_period(
  first: Date,
  middle: Date,
  next: Date,
  last: Date,
  local: Zone,
) {
  require middle.plus_days(1) == next

  claim if Period.between(first, middle, local) is some(early)
      and Period.between(next, last, local) is some(late) {
    Period.between(first, last, local) is some(both) and make_up(early, late, both)
  }
}

// Each array has the earlier period's, the later one's, and then that of both together.
pub proof fn adjoining_periods_add_up(
  periods: [Period; 3],
  totals: [Totals; 3],
  name: Str,
  days: [DailyUsage],
  downtimes: [Downtime],
  schedule: Schedule,
) {
  require make_up(periods[0], periods[1], periods[2])
  require every index in 0..3 {
    are_totals(totals[index], name, periods[index], days, downtimes, schedule)
  }

  claim totals[0].used.upload + totals[1].used.upload == totals[2].used.upload
  claim totals[0].used.download + totals[1].used.download == totals[2].used.download
  claim totals[0].outage_seconds + totals[1].outage_seconds == totals[2].outage_seconds
  claim totals[0].maintenance_seconds + totals[1].maintenance_seconds
    == totals[2].maintenance_seconds

  (early, late, both) = (periods[0], periods[1], periods[2])
  sums_add_up(days, early, late, both, (period, row) => bytes_of(name, period, row, :upload))
  sums_add_up(days, early, late, both, (period, row) => bytes_of(name, period, row, :download))
  prove every downtime in downtimes {
    maintenance_of(name, early, downtime, schedule) + maintenance_of(name, late, downtime, schedule)
      == maintenance_of(name, both, downtime, schedule)
  }
}

proof fn sums_add_up<T: Exact>(
  items: [T],
  early: Period,
  late: Period,
  both: Period,
  amount: fn(Period, T) -> Int,
) {
  require every item in items {
    amount(early, item) + amount(late, item) == amount(both, item)
  }

  claim items.sum(item => amount(early, item)) + items.sum(item => amount(late, item))
    == items.sum(item => amount(both, item))
}
