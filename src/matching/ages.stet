// Takes away the ages that can't be true.
//
// An age jumps when a router sets its clock. That shows if it reaches back past a Start that came
// before all its subscriber's other reports, and whose delay says that it wasn't late.
import ../reports { Report, Time, tolerance_seconds }
import ./names { fill_in_subscribers }
import ./terms { ageless }

pub fn without_false_ages(take kept: List<Report>) -> List<Report> {
  // A report can lose its age, but nothing else.
  claim is_permutation(
    result.map(report => ageless(report)),
    (old kept).map(report => ageless(report)),
  )

  kept.sort_by(report => report.implied_start())
  proof permutation_map(kept, old kept, report => ageless(report))

  // These names are provisional, since a false age can suggest the wrong one.
  var named = copy kept
  fill_in_subscribers(edit named, [])
  openings = opening_starts(named)
  for index, report in named {
    if openings.get(report.subscriber) is some(at)
        and report.implied_start() < at - tolerance_seconds {
      kept[index].age = none
    }
  }

  kept
}

// Returns the time of each subscriber's earliest report, where that's a Start with a delay.
fn opening_starts(named: [Report]) -> Map<Text, Time> {
  var openings = Map<Text, Time>()
  for report in named {
    if report.kind is :start and report.has_delay() {
      edit at = openings.get_or_insert(report.subscriber, report.at)
      at = min(at, report.at)
    }
  }

  for report in named {
    if openings.get(report.subscriber) is some(at) and report.at < at {
      _ = openings.swap_remove(report.subscriber)
    }
  }

  openings
}
