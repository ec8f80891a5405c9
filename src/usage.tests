import ./reports { Report }
import ./samples { interim, noon, sao_paulo, session, start, stop }

const hour = 3600
const midnight = noon + 12 * hour

fn downloads(rebuilt: Session) -> List<Text> {
  daily_shares(rebuilt, sao_paulo()).map(share => "{share.day} {share.used.download}")
}

test "only the bytes between the reports around midnight are divided" {
  rebuilt = session([
    start(noon),
    interim(midnight - 100, 12 * hour - 100, 5000),
    stop(midnight + 200, 12 * hour + 200, 5100),
  ])
  expect downloads(rebuilt) == ["2027-01-07 5033", "2027-01-08 67"]
}

test "a session that ends at midnight has no share of the next day" {
  expect downloads(session([stop(midnight, hour, 9)])) == ["2027-01-07 9"]
}

test "a session of no length keeps its bytes" {
  expect downloads(session([stop(midnight, 0, 9)])) == ["2027-01-08 9"]
}

test "the day on which summer time began had no midnight, and 23 hours" {
  november_3 = 1_541_214_000
  expect downloads(session([stop(november_3 + 71 * hour, 71 * hour, 71)]))
    == ["2018-11-03 24", "2018-11-04 23", "2018-11-05 24"]
}

data Stretch { hours: u8, bytes_per_hour: u16 }

test "the shares match a count made hour by hour" (stretches: List<Stretch>) {
  var matched: List<Report> = [start(noon)], hours = 0, total = 0
  var expected: List<Int> = [0]
  for stretch in stretches {
    for _ in 0..Int(stretch.hours) {
      day = (12 + hours) / 24
      expected.grow_to(day + 1, 0)
      expected[day] += stretch.bytes_per_hour
      total += stretch.bytes_per_hour
      hours += 1
    }

    matched.push(interim(noon + hours * hour, hours * hour, total))
  }

  shares = daily_shares(session(matched), sao_paulo())
  expect shares.map(share => Int(share.used.download)) == expected
}

test "a subscriber's sessions are added up over all routers" {
  all = [
    session([stop(noon, 60, 1)], subscriber: "bia"),
    session([stop(noon, 60, 20)]),
    session([interim(noon + hour, 60, 300)], router: "south"),
  ]
  rows = by_day_and_subscriber(all, sao_paulo())
  expect rows.map(
    row => "{row.subscriber} {row.used.download} {row.session_count} {row.incomplete_count}"
  ) == ["ana 320 2 1", "bia 1 1 0"]
}

data Visit { is_bia: Bool, first_hour: u8, hours: u8, bytes_per_hour: u16, has_stop: Bool }

test "the daily rows match a count made hour by hour" (visits: List<Visit>) {
  first_day = sao_paulo().to_local(Moment.from_seconds(noon)).date
  var all = List<Session>(), expected = Map<(Date, Text), DailyUsage>()
  for visit in visits {
    subscriber = if visit.is_bia { "bia" } else { "ana" }
    hours = 1 + Int(visit.hours)
    end = noon + (hours + visit.first_hour) * hour
    last = interim(end, hours * hour, hours * visit.bytes_per_hour)
    all.push(
      session([if visit.has_stop { Report { ..last, kind: :stop } } else { last }], [], subscriber)
    )
    for passed in 0..hours {
      clock = 12 + passed + visit.first_hour
      day = first_day.plus_days(clock / 24) else panic("it's only weeks later")
      edit row = expected.get_or_insert((day, subscriber), DailyUsage { day, subscriber })
      row.used.download += visit.bytes_per_hour
      if passed == 0 or clock % 24 == 0 {
        row.session_count += 1
        if not visit.has_stop { row.incomplete_count += 1 }
      }
    }
  }

  expect by_day_and_subscriber(all, sao_paulo())
    == expected.keys().sorted().map(key => expected[key])
}
