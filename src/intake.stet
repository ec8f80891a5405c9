// Reads the logs that a command names, and warns of damaged blocks and suspect sessions.
import cli
import io
import printf
import zone { Zone }
import ./detail { Entry, Parser }
import ./ledger { Ledger, Records }
import ./sessions { Session }
import ./suspects
import ./warnings { Warnings }

pub fn read_logs(logs: [cli.FileOrDash], local: Zone, edit warnings: Warnings) -> Records {
  var events = Ledger()
  for log in logs {
    var parser = Parser(local)
    for chunk in io.reader_or_stdin(log.path()) {
      enter(parser.feed(chunk), log.text(), edit events, edit warnings)
    }

    enter(parser.finish(), log.text(), edit events, edit warnings)
  }

  records = events.close()
  for index in suspects.find(records.sessions) {
    names = names_of(records.sessions[index])
    warnings.add("{names}: may be billed twice, under another name or router")
  }

  records
}

// This is inline since every block passes through it.
inline fn enter(
  take entries: List<Entry>,
  log_name: Str,
  edit events: Ledger,
  edit warnings: Warnings,
) {
  for entry in take entries {
    match take entry {
      :event(event) => events.add(event)
      :damaged(line, damage) => warnings.add("{log_name}:{line}: block skipped: {damage.message()}")
    }
  }
}

fn names_of(session: Session) -> Text {
  printf.replace_control_chars(
    "router {session.router}, session {session.id}, subscriber \"{session.subscriber}\""
  )
}
