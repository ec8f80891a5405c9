import random
import ./histories { Gigawords, History }

test "mixing routers and ids, in any order and with repeats, changes no session" (
  seed: u32,
  gigawords: Gigawords,
) {
  var rng = random.new(seed), events = List<Event>(), expected = List<Session>()
  for router in ["north", "south"] {
    by_id = List.filled_by(3, _ => History(edit rng, gigawords))
    restarts = by_id.flat_map(history => history.restarts).sorted()
    for at in restarts { events.grow_by(rng.between(1, 3), :restart(router, at)) }
    for id, history in by_id {
      expected.append(matching.rebuild(router, "{id}", history.log(), restarts))
      for report in history.log() {
        events.grow_by(rng.between(1, 3), :report(router, "{id}", report))
      }
    }
  }

  events.push(:other)
  rng.shuffle(edit events)
  var all = Ledger()
  for event in events { all.add(event) }
  expect all.into_sessions() == expected.sorted_by(session => session.start())
}
