// Announced work on the routers, which earns no credit.
import time
import ./reports { Time }
import ./spreadsheets { Row }

// A window includes its start but not its end. With no router, it's for every router.
pub data Window { router: Text?, start: Time, end: Time }

pub type Schedule { pub readonly windows: List<Window> }
  claim @windows.sorted((a, b) => a.start < b.start)

pub fn Schedule.new(windows: [Window]) -> Schedule {
  claim is_permutation(result.windows, windows)

  Schedule { windows: windows.sorted_by(window => window.start) }
}

// Returns how many of the seconds in `from..until` fall in any window for the router.
pub fn Schedule.seconds_in(self, router: Str, from: Time, until: Time) -> Int {
  var seconds = 0, reached = from
  for window in @windows {
    start = max(window.start, reached)
    end = min(window.end, until)
    if start < end and (window.router is not some(name) or name == router) {
      seconds += end - start
      reached = end
    }
  }

  seconds
}

pub fn parse(file: [u8]) -> Schedule {
  var windows = List<Window>()
  spreadsheets.each_row(file, ["router", "start", "end"], row => windows.push(parse_window(row)))
  Schedule(windows)
}

fn parse_window(row: Row) -> Window {
  (some(start), some(end)) = (parse_time(row.cells[1]), parse_time(row.cells[2]))
    else fail row.mistake("a time has to be written like 2027-01-07T02:00:00-03:00")
  if end <= start { fail row.mistake("the window has to end after it starts") }
  Window { router: if row.cells[0].is_blank() { none } else { row.cells[0] }, start, end }
}

// RFC 3339 also allows a space for the T, and a fraction of a second, which no table prints.
fn parse_time(cell: Str) -> Time? {
  if not cell.has('T') or cell.has('.') { return none }
  (try time.parse(cell)).seconds()
}
