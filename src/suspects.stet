// Finds the sessions that may be one session under two names, and so be billed twice.
import ./counters { Traffic }
import ./sessions { Session }

const max_seconds_apart = 5

// `all` is in the order that the sessions began. Returns the suspects' positions in it, in order.
pub fn find(all: [Session]) -> List<Int> {
  var billed_by_id = Map<Text, List<Int>>()
  for index, session in all {
    if session.totals() != Traffic {} { billed_by_id.get_or_insert(session.id, []).push(index) }
  }

  var found = List<Int>()
  for _, billed in billed_by_id {
    for index in billed {
      start = all[index].start()
      from = billed.partition_point(other => all[other].start() < start - max_seconds_apart)
      until = billed.partition_point(other => all[other].start() <= start + max_seconds_apart)
      if billed[from..until].any(other => share_just_one_name(all[index], all[other])) {
        found.push(index)
      }
    }
  }

  found.sorted()
}

fn share_just_one_name(first: Session, second: Session) -> Bool {
  (first.router == second.router) != (first.subscriber == second.subscriber)
}
