// The CSV tables that the commands print.
import csv
import printf
import zone { Zone }
import ./bills { Bill }
import ./counters { Traffic }
import ./outages { Cutoff, Outage }
import ./reports { Time }
import ./sessions { Ending, Session }
import ./usage

const traffic_columns = "upload_bytes,download_bytes,total_bytes"

pub fn of_sessions(all: [Session], local: Zone) -> Text {
  var sheet =
    Sheet("router,session_id,subscriber,start,end,seconds,status,ended_by,{traffic_columns}")
  for session in all {
    sheet.add([session.router, session.id, session.subscriber])
    sheet.add([time_cell(session.start(), local), time_cell(session.end(), local)])
    sheet.add(["{session.end() - session.start()}"])
    sheet.add([if session.is_complete() { "complete" } else { "incomplete" }])
    sheet.add([ending_cell(session.ending)])
    sheet.add_traffic(session.totals())
    sheet.end_row()
  }

  sheet.into_text()
}

pub fn of_shares(all: [Session], local: Zone) -> Text {
  var sheet = Sheet("router,session_id,subscriber,start,day,{traffic_columns}")
  for session in all {
    start = time_cell(session.start(), local)
    for share in usage.daily_shares(session, local) {
      sheet.add([session.router, session.id, session.subscriber, start, "{share.day}"])
      sheet.add_traffic(share.used)
      sheet.end_row()
    }
  }

  sheet.into_text()
}

pub fn of_days(all: [Session], local: Zone) -> Text {
  var sheet = Sheet("day,subscriber,sessions,incomplete_sessions,{traffic_columns}")
  for row in usage.by_day_and_subscriber(all, local) {
    sheet.add(["{row.day}", row.subscriber, "{row.session_count}", "{row.incomplete_count}"])
    sheet.add_traffic(row.used)
    sheet.end_row()
  }

  sheet.into_text()
}

pub fn of_outages(all: [Outage], local: Zone) -> Text {
  var sheet = Sheet("router,start,end,seconds,status,subscribers,orphaned_by_restart")
  for outage in all {
    subscribers = Set.of(outage.affected.map(gap => gap.subscriber))
    orphans = outage.affected.count(gap => gap.ending is :restart(at) and at <= outage.end)
    sheet.add([outage.router, time_cell(outage.start, local), time_cell(outage.end, local)])
    sheet.add(["{outage.end - outage.start}", if outage.is_ongoing { "ongoing" } else { "ended" }])
    sheet.add(["{subscribers.size}", "{orphans}"])
    sheet.end_row()
  }

  sheet.into_text()
}

pub fn of_credits(all: [Outage], cutoff: Cutoff, local: Zone) -> Text {
  var sheet = Sheet(
    "router,outage_start,subscriber,outage_seconds,session_id,ended_by,last_report,offline_from,back_at"
  )
  for outage in all {
    start = time_cell(outage.start, local)
    for gap in outage.affected.sorted_by(gap => gap.subscriber[..]) {
      sheet.add([outage.router, start, gap.subscriber, "{outage.seconds_offline(gap, cutoff)}"])
      sheet.add([gap.session_id, ending_cell(gap.ending)])
      sheet.add([time_cell(gap.last_report, local), time_cell(gap.from, local)])
      sheet.add([gap.until.map(at => time_cell(at, local)) else ""])
      sheet.end_row()
    }
  }

  sheet.into_text()
}

pub fn of_bills(all: [Bill]) -> Text {
  var sheet =
    Sheet("subscriber,{traffic_columns},outage_seconds,maintenance_seconds,fee,credit,due")
  for bill in all {
    sheet.add([bill.subscriber])
    sheet.add_traffic(bill.totals.used)
    sheet.add(["{bill.totals.outage_seconds}", "{bill.totals.maintenance_seconds}"])
    match bill.charge {
      some(charge) => sheet.add(["{charge.fee}", "{charge.credit}", "{charge.due}"])
      none => sheet.add(["", "", ""])
    }

    sheet.end_row()
  }

  sheet.into_text()
}

table ending_cell(ending: Ending) -> Str {
  :stop       => "stop"
  :restart(_) => "restart"
  :silence    => "silence"
}

fn time_cell(at: Time, local: Zone) -> Text { local.format("%FT%T%:z", Moment.from_seconds(at)) }

type Sheet { writer: csv.Writer }

// Names come from subscribers' own equipment, so cells are made safe for spreadsheets and
// terminals.
fn Sheet.new(columns: Str) -> Sheet {
  var writer = csv.Writer.for_people(',', line_ending: :lf)
  for column in columns.split(',') { writer.write_cell(column) }
  writer.end_row()
  Sheet { writer }
}

fn Sheet.add(edit self, cells: [Str]) {
  for cell in cells { @writer.write_cell(printf.replace_control_chars(cell)) }
}

fn Sheet.add_traffic(edit self, used: Traffic) {
  @add(["{used.upload}", "{used.download}", "{used.upload + used.download}"])
}

fn Sheet.end_row(edit self) { @writer.end_row() }
fn Sheet.into_text(take self) -> Text { @writer.take_text() }
