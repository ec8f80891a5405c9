// Gathers the events of all the logs. Nothing is decided until every log has been read, since a
// session's next report, or a repeat of its first, may be anywhere in them.
import ./blocks { Event }
import ./matching
import ./reports { Notice, Report, Time }
import ./sessions { Session }

// All that the logs show. The sessions are in the order that they began.
pub data Records {
  sessions: List<Session>,
  notices: List<Notice>,
  extent: Extent?,  // This is none if the logs have no report or restart.
}

// How far the logs reach. They have two ends, which differ above all on repeats. A repeat shows
// that the server was still logging, but says nothing new of who's offline.
pub data Extent {
  // The dates of the earliest and latest report or restart, repeats included. The logs cover a
  // billing period that's between them.
  first_logged: Time,
  last_logged: Time,

  // The latest end of a session, restart or Stop of all zeros. Time offline is measured up to here.
  last_news: Time,
}

pub type Ledger {
  routers: Map<Text, ReportsById> = Map(),
  notices: List<Notice> = [],
  logged: (Time, Time)? = none,  // The earliest and latest date so far.
  last_news: Time? = none,       // This lacks the sessions' ends until the ledger is closed.
}

type ReportsById = Map<Text, List<Report>>

pub fn Ledger.new() -> Ledger { Ledger {} }

pub fn Ledger.add(edit self, take event: Event) {
  match take event {
    :report(router, id, report) => {
      @note_logged(report.at)
      if report.is_empty_stop() { @note_news(report.at) }
      edit reports_by_id = @routers.get_or_insert(router, Map())
      reports_by_id.get_or_insert(id, []).push(report)
    }
    :restart(router, at) => @add_notice(Notice { router, at, is_shutdown: false })
    :shutdown(router, at) => @add_notice(Notice { router, at, is_shutdown: true })
    :other => {}
  }
}

fn Ledger.add_notice(edit self, take notice: Notice) {
  @note_logged(notice.at)
  @note_news(notice.at)
  @notices.push(notice)
}

fn Ledger.note_logged(edit self, at: Time) {
  (first, last) = @logged else (at, at)
  @logged = (min(first, at), max(last, at))
}

fn Ledger.note_news(edit self, at: Time) { @last_news = max(@last_news else at, at) }

pub fn Ledger.close(take self) -> Records {
  all = sessions_in(replace(edit @routers, Map()), @notices)
  for session in all { @note_news(session.end()) }
  extent = @extent()
  Records { sessions: all, notices: take @notices, extent }
}

fn Ledger.extent(self) -> Extent? {
  (first_logged, last_logged) = try @logged
  Extent { first_logged, last_logged, last_news: try @last_news }
}

fn sessions_in(take routers: Map<Text, ReportsById>, notices: [Notice]) -> List<Session> {
  var all = List<Session>()
  for router, reports_by_id in take routers {
    own_notices = notices.filter(notice => notice.router == router)
    restarts = matching.distinct_restarts(own_notices.map(notice => notice.at))
    for id, delivered in take reports_by_id {
      all.append(matching.rebuild(router, id, delivered, restarts))
    }
  }

  all.sort_by(
    session => (session.start(), session.router[..], session.id[..], session.subscriber[..])
  )
  all
}
