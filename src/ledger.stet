// Gathers the events of all the logs. Nothing is decided until every log has been read, since a
// session's next report, or a repeat of its first, may be anywhere in them.
import ./blocks { Event }
import ./matching
import ./reports { Report, Time }
import ./sessions { Session }

pub type Ledger { routers: Map<Text, RouterLog> }

type RouterLog { reports_by_id: Map<Text, List<Report>> = Map(), restarts: List<Time> = [] }

pub fn Ledger.new() -> Ledger { Ledger { routers: Map() } }

pub fn Ledger.add(edit self, take event: Event) {
  match take event {
    :report(router, id, report) => {
      edit log = @routers.get_or_insert(router, RouterLog {})
      log.reports_by_id.get_or_insert(id, []).push(report)
    }
    :restart(router, at) => @routers.get_or_insert(router, RouterLog {}).restarts.push(at)
    :other => {}
  }
}

// Returns the sessions in the order that they began.
pub fn Ledger.into_sessions(take self) -> List<Session> {
  var all = List<Session>()
  for router, log in take @routers {
    restarts = matching.distinct_restarts(log.restarts)
    for id, delivered in take log.reports_by_id {
      all.append(matching.rebuild(router, id, delivered, restarts))
    }
  }

  all.sort_by(
    session => (session.start(), session.router[..], session.id[..], session.subscriber[..])
  )
  all
}
