// The command line. Only this module reads and prints.
import cli
import io
import printf
import tzdata
import zone { Zone }
import ./causes { Causes }
import ./detail { Entry, Parser }
import ./ledger { Ledger }
import ./outages { Headcount, Outage, Thresholds }
import ./reports { Notice }
import ./sessions { Session }
import ./suspects
import ./tables

const exit_warned: u8 = 1
const exit_unreadable: u8 = 2
const exit_output_lost: u8 = 3

// Rebuilds subscribers' sessions from RADIUS accounting logs, and prints a CSV table.
data Options {
  zone: Text = "America/Sao_Paulo",  // the time zone of days and printed times
  command: Command,
}

type Logs = List<cli.FileOrDash> where it.size > 0

type Command =
  | sessions(logs: Logs)                // list every session
  | daily(logs: Logs)                   // add up each subscriber's usage by day
  | shares(logs: Logs)                  // show how each session is divided among days
  | outages(logs: Logs, OutageOptions)  // list when many subscribers of one router were offline
  | credits(logs: Logs, OutageOptions)  // list who was offline in each outage, and for how long

data OutageOptions {
  min_subscribers: Headcount = 5,  // how many have to be offline at once
  window: Length = 5m,             // how close together they have to drop
  min_duration: Length = 1m,       // how long they have to stay offline
  // leave out the time after Stops with these causes, as in Admin-Reset,1
  ignore_cause: List<Causes>,
}

type Length = Duration where it >= 0s and it.micros() % 1_000_000 == 0, "has to be whole seconds"

OutageOptions is cli.Cli { ignore_cause as "--ignore-cause LIST" }

Options is cli.Cli { zone as "--zone NAME", command as "COMMAND" }

fn Command.logs(self) -> [cli.FileOrDash] {
  match self {
    :sessions(logs) | :daily(logs) | :shares(logs) | :outages(logs, _) | :credits(logs, _) => logs
  }
}

fn OutageOptions.find(self, all: [Session], notices: [Notice]) -> List<Outage> {
  thresholds = Thresholds {
    subscribers: @min_subscribers,
    window_seconds: @window.seconds(),
    min_seconds: @min_duration.seconds(),
  }

  var ignored = Causes()
  for listed in @ignore_cause { ignored = ignored.union(listed) }
  outages.find(all, notices, thresholds, ignored)
}

type Intake { events: Ledger = Ledger(), damaged_blocks: Int = 0 }

fn Intake.read_log(edit self, log: cli.FileOrDash, local: Zone) {
  var parser = Parser(local)
  for chunk in io.reader_or_stdin(log.path()) { @add(log.text(), parser.feed(chunk)) }
  @add(log.text(), parser.finish())
}

fn Intake.add(edit self, log_name: Str, take entries: List<Entry>) {
  for entry in take entries {
    match take entry {
      :event(event) => @events.add(event)
      :damaged(line, damage) => {
        io.print_error("radsessions: {log_name}:{line}: block skipped: {damage.message()}")
        @damaged_blocks += 1
      }
    }
  }
}

fn warn_of_suspect(session: Session) {
  names = printf.replace_control_chars(
    "router {session.router}, session {session.id}, subscriber \"{session.subscriber}\""
  )
  io.print_error("radsessions: {names}: may be billed twice, under another name or router")
}

fn main() -> u8 {
  options = cli.read<Options>("radsessions") catch e { return cli.report(e) }
  local = tzdata.load(options.zone) else return cli.report(
    cli.invalid("radsessions", "--zone has to be a name such as America/Manaus")
  )

  var intake = Intake {}
  for log in options.command.logs() {
    intake.read_log(log, local) catch e { return io.report(exit_unreadable, "radsessions: {e}") }
  }

  notices = intake.events.notices
  all = (take intake.events).into_sessions()
  suspected = suspects.find(all)
  for index in suspected { warn_of_suspect(all[index]) }

  output = match options.command {
    :sessions(_) => tables.of_sessions(all, local)
    :daily(_) => tables.of_days(all, local)
    :shares(_) => tables.of_shares(all, local)
    :outages(_, chosen) => tables.of_outages(chosen.find(all, notices), local)
    :credits(_, chosen) => tables.of_credits(chosen.find(all, notices), local)
  }

  io.write_stdout(output) catch e {
    return io.report(exit_output_lost, "radsessions: the output is incomplete: {e}")
  }

  if intake.damaged_blocks > 0 or not suspected.is_empty() { exit_warned } else { 0 }
}
