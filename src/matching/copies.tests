import ../samples { stop }

// Returns what the looser, the plain and the stricter test say.
fn verdicts(again: Report, first: Report) -> List<Bool> {
  [may_be_copy(again, first), is_copy(again, first), is_sure_copy(again, first)]
}

fn firm(report: Report) -> Report { Report { ..report, dating: :by_both } }

test "a Stop with the same bytes is a copy, and surely so if it's firm and starts within 5 minutes" {
  first = stop(600, 600, 80)
  expect verdicts(firm(stop(910, 610, 80)), first) == [true, true, true]
  expect verdicts(firm(stop(911, 610, 80)), first) == [true, true, false]
  expect verdicts(stop(910, 610, 80), first) == [true, true, false]
  expect verdicts(firm(stop(600, 600, 81)), first) == [false, false, false]
}

test "a Stop with no bytes only may be a copy, if it has the same age or start" {
  first = stop(600, 600)
  expect verdicts(firm(each(stop(9000, 600), stop(615, 610))), first) == [true, false, false]
  expect verdicts(firm(stop(616, 610)), first) == [false, false, false]
}
