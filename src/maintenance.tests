import ./samples { noon }
import ./spreadsheets { Mistake }

test "times may have any offset, and a blank router is every router" {
  file = """
    router,start,end
    ,2027-01-07T15:01:00+00:00,2027-01-07T20:32:00+05:30
    north,2027-01-07T12:00:00-03:00,2027-01-07T15:00:01Z
    """
  expect parse(file).windows == [
    Window { router: "north", start: noon, end: noon + 1 },
    Window { router: none, start: noon + 60, end: noon + 120 },
  ]
}

test "a bad time, or a window that doesn't end after it starts, is refused by its line" {
  end = each(
    "",
    "2027-01-08",
    "2027-01-08T12:00:00",
    "2027-01-08 12:00:00-03:00",
    "2027-01-08T12:00:00.5-03:00",
    "2027-02-30T12:00:00-03:00",
    "2027-01-07T15:00:00+00:00",
    "2027-01-07T14:00:00+00:00",
  )
  expect parse("router,start,end\n\n,2027-01-07T12:00:00-03:00,{end}\n") fails Mistake {
    line: 3,
    ..,
  }
}

test "a window includes its start but not its end" {
  schedule = Schedule([Window { router: "north", start: 10, end: 20 }])
  expect [9, 10, 19, 20].map(at => schedule.seconds_in("north", at, at + 1)) == [0, 1, 1, 0]
}

type Router = north | south

test "each second counts once, if it's in any window for the router" (
  drawn: List<(Router?, u8, u8)>,
  from: u8,
  until: u8,
) {
  schedule = Schedule(drawn.map(((router, start, end)) => Window {
    router: router.map(own => "{own.name}"),
    start,
    end,
  }))

  var expected = 0
  for at in from..until {
    if drawn.any(((router, start, end)) => router != :south and start <= at < end) { expected += 1 }
  }

  expect schedule.seconds_in("north", from, until) == expected
}
