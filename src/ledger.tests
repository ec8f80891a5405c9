import random
import ./histories { History }
import ./samples { Gigawords, stop }

test "mixing routers and ids, in any order and with repeats, changes no session" (
  seed: u32,
  gigawords: Gigawords,
) {
  var rng = random.new(seed), events = List<Event>(), expected = List<Session>()
  for router in ["north", "south"] {
    by_id = List.filled_by(3, _ => History(edit rng, gigawords))
    restarts = by_id.flat_map(history => history.restarts).sorted()
    for at in restarts { events.grow_by(rng.between(1, 3), :restart(router, at)) }
    for id, history in by_id {
      expected.append(matching.rebuild(router, "{id}", history.log(), restarts))
      for report in history.log() {
        events.grow_by(rng.between(1, 3), :report(router, "{id}", report))
      }
    }
  }

  events.push(:other)
  rng.shuffle(edit events)
  var all = Ledger()
  for event in events { all.add(event) }
  expect all.close().sessions == expected.sorted_by(session => session.start())
}

fn extent_of(events: [Event]) -> Extent? {
  var all = Ledger()
  for event in events { all.add(event) }
  all.close().extent
}

test "a repeat extends the logs, but only a session, a restart or a Stop of all zeros is news" {
  repeated = [600, 9000].map(at => Event.report("north", "1", stop(at, 600, 80)))
  expect extent_of(repeated) == Extent { first_logged: 600, last_logged: 9000, last_news: 600 }

  news =
    each(Event.restart("south", 700), :shutdown("south", 700), :report("south", "2", stop(700, 0)))
  expect extent_of(repeated + [news])
    == Extent { first_logged: 600, last_logged: 9000, last_news: 700 }
  expect extent_of([news]) == Extent { first_logged: 700, last_logged: 700, last_news: 700 }
  expect extent_of([:other]) is none
}
