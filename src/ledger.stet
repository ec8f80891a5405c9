// Gathers the events of all the logs. Nothing is decided until every log has been read, since a
// session's next report, or a repeat of its first, may be anywhere in them.
import ./blocks { Event }
import ./matching
import ./reports { Notice, Report, Time }
import ./sessions { Session }

pub type Ledger {
  routers: Map<Text, ReportsById>,
  pub readonly notices: List<Notice>,
  pub readonly extent: Extent? = none,
  pub readonly last_empty_stop: Time? = none,
}

// The dates of the logs' earliest and latest report or restart.
pub data Extent { first: Time, last: Time }

type ReportsById = Map<Text, List<Report>>

pub fn Ledger.new() -> Ledger { Ledger { routers: Map(), notices: [] } }

pub fn Ledger.add(edit self, take event: Event) {
  match take event {
    :report(router, id, report) => {
      @extend_to(report.at)
      if report.is_empty_stop() {
        @last_empty_stop = max(@last_empty_stop else report.at, report.at)
      }

      edit reports_by_id = @routers.get_or_insert(router, Map())
      reports_by_id.get_or_insert(id, []).push(report)
    }
    :restart(router, at) => @add_notice(Notice { router, at, is_shutdown: false })
    :shutdown(router, at) => @add_notice(Notice { router, at, is_shutdown: true })
    :other => {}
  }
}

fn Ledger.add_notice(edit self, take notice: Notice) {
  @extend_to(notice.at)
  @notices.push(notice)
}

fn Ledger.extend_to(edit self, at: Time) {
  before = @extent else Extent { first: at, last: at }
  @extent = Extent { first: min(before.first, at), last: max(before.last, at) }
}

// Returns the sessions in the order that they began.
pub fn Ledger.into_sessions(take self) -> List<Session> {
  var all = List<Session>()
  for router, reports_by_id in take @routers {
    own_notices = @notices.filter(notice => notice.router == router)
    restarts = matching.distinct_restarts(own_notices.map(notice => notice.at))
    for id, delivered in take reports_by_id {
      all.append(matching.rebuild(router, id, delivered, restarts))
    }
  }

  all.sort_by(
    session => (session.start(), session.router[..], session.id[..], session.subscriber[..])
  )
  all
}
