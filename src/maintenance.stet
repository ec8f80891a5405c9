// Announced work on the routers, which earns no credit.
import time
import ./reports { Time }
import ./spreadsheets { Row }

// A window includes its start but not its end. With no router, it's for every router.
pub data Window { router: Text?, start: Time, end: Time }

pub type Schedule { pub readonly windows: List<Window> }
  claim @windows.sorted((a, b) => a.start < b.start)

pub fn Schedule.new(windows: [Window]) -> Schedule {
  claim is_permutation(result.windows, windows)

  Schedule { windows: windows.sorted_by(window => window.start) }
}

// Returns how many of the seconds in `from..until` fall in any window for the router.
pub fn Schedule.seconds_in(self, router: Str, from: Time, until: Time) -> Int {
  claim result == @covered(router, from, until)

  var seconds = 0, reached = from
  for done, window in @windows {
    invariant from <= reached <= max(from, until), seconds == @covered(router, from, reached)
    invariant every passed in @windows[..done] {
      every at in reached..until { not passed.covers(router, at) }
    }

    start = max(window.start, reached)
    end = min(window.end, until)
    if start < end and (window.router is not some(name) or name == router) {
      proof none_covered(self, router, reached, start)
      proof all_covered(self, router, start, end)
      seconds += end - start
      reached = end
    }
  }

  seconds
}

spec fn Window.covers(self, router: Str, at: Time) -> Bool {
  (@router is none or @router == router) and @start <= at < @end
}

// Counts the seconds one by one.
pub spec fn Schedule.covered(self, router: Str, from: Time, until: Time) -> Int {
  opaque

  claim 0 <= result <= max(until - from, 0)

  range_list(from, until).count(at => @windows.any(window => window.covers(router, at)))
}

pub proof fn covered_adds_up(
  schedule: Schedule,
  router: Str,
  from: Time,
  middle: Time,
  until: Time,
) {
  claim if from <= middle <= until {
    schedule.covered(router, from, until)
      == schedule.covered(router, from, middle) + schedule.covered(router, middle, until)
  }
}

proof fn none_covered(schedule: Schedule, router: Str, from: Time, until: Time) {
  require every window in schedule.windows {
    every at in from..until { not window.covers(router, at) }
  }

  claim schedule.covered(router, from, until) == 0
}

proof fn all_covered(schedule: Schedule, router: Str, from: Time, until: Time) {
  require from <= until
  require every at in from..until {
    any window in schedule.windows { window.covers(router, at) }
  }

  claim schedule.covered(router, from, until) == until - from
}

pub fn parse(file: [u8]) -> Schedule {
  var windows = List<Window>()
  spreadsheets.each_row(file, ["router", "start", "end"], row => windows.push(parse_window(row)))
  Schedule(windows)
}

fn parse_window(row: Row) -> Window {
  (some(start), some(end)) = (parse_time(row.cells[1]), parse_time(row.cells[2]))
    else fail row.mistake("a time has to be written like 2027-01-07T02:00:00-03:00")
  if end <= start { fail row.mistake("the window has to end after it starts") }
  Window { router: if row.cells[0].is_blank() { none } else { row.cells[0] }, start, end }
}

// RFC 3339 also allows a space for the T, and a fraction of a second, which no table prints.
fn parse_time(cell: Str) -> Time? {
  if not cell.has('T') or cell.has('.') { return none }
  (try time.parse(cell)).seconds()
}
