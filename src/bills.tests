import tzdata
import ./maintenance { Window }
import ./samples { noon, sao_paulo }

fn day(text: Str) -> Date { Date.parse(text) else panic("that's a date") }

fn period_of(first: Str, last: Str) -> Period {
  Period.between(day(first), day(last), sao_paulo()) else panic("the days are in order")
}

fn hours_in(first: Str, last: Str) -> Int {
  period = period_of(first, last)
  (period.end - period.start) / 3600
}

test "a period has both its days, at their real length" {
  expect period_of("2027-01-07", "2027-01-07").start == noon - 12 * 3600
  expect hours_in("2027-01-01", "2027-01-31") == 31 * 24
  expect hours_in("2018-11-04", "2018-11-04") == 23
  expect hours_in("2019-02-16", "2019-02-16") == 25
  expect hours_in("9999-12-30", "9999-12-31") == 48
  expect hours_in("0000-01-01", "0000-01-01") == 24
}

test "there's no period that runs backward, or of just a day that the zone skipped" {
  expect Period.between(day("2027-01-07"), day("2027-01-06"), sao_paulo()) is none
  samoa = tzdata.load("Pacific/Apia") else panic("the zone is built in")
  expect Period.between(day("2011-12-30"), day("2011-12-30"), samoa) is none
}

test "a credit is rounded up to the centavo" {
  expect charge_for(28.80, 30, 86_400) == Charge { fee: 28.80, credit: 0.01, due: 28.79 }
  expect charge_for(28.81, 30, 86_400) == Charge { fee: 28.81, credit: 0.02, due: 28.79 }
  expect charge_for(28.80, 0, 86_400).credit == 0
}

test "the largest fee can be credited for the longest period" {
  seconds = hours_in("0000-01-01", "9999-12-31") * 3600
  expect charge_for(999_999_999.99, seconds - each(0, 1), seconds).due == 0
}

fn downtime(subscriber: Str, from: Int, until: Int, router: Str = "north") -> Downtime {
  Downtime { subscriber, router, from: noon + from, until: noon + until }
}

test "a row needs a plan, a day or a second in the period, and rows go by name" {
  days = [("2027-01-06", "eva"), ("2027-01-07", "caio"), ("2027-01-08", "eva")].map(
    ((date, subscriber)) => DailyUsage { day: day(date), subscriber }
  )
  downtimes = [
    downtime("davi", -50_000, -43_200),
    downtime("Bia", 43_199, 50_000),
    downtime("davi", 43_200, 50_000),
  ]
  var fees = Map<Text, Fee>()
  fees["ana"] = 50
  bills = close(period_of("2027-01-07", "2027-01-07"), days, downtimes, Schedule([]), fees)
  expect bills == [
    Bill { subscriber: "Bia", totals: Totals { outage_seconds: 1 }, charge: none },
    Bill { subscriber: "ana", totals: Totals {}, charge: Charge { fee: 50, credit: 0, due: 50 } },
    Bill { subscriber: "caio", totals: Totals {}, charge: none },
  ]
}

test "maintenance goes by each outage's router, and the credit is rounded once" {
  downtimes = [downtime("ana", 0, 10), downtime("ana", 20, 30, "south"), downtime("ana", 40, 50)]
  schedule = Schedule([Window { router: "north", start: noon + 5, end: noon + 42 }])
  var fees = Map<Text, Fee>()
  fees["ana"] = 10
  bills = close(period_of("2027-01-07", "2027-01-07"), [], downtimes, schedule, fees)
  expect bills[0].totals == Totals { outage_seconds: 30, maintenance_seconds: 7 }
  expect bills[0].charge == Charge { fee: 10, credit: 0.01, due: 9.99 }
}
