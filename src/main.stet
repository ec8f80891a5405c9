// The command line. Only this module reads and prints.
import cli
import io
import printf
import time { Date }
import tzdata
import zone { Zone }
import ./bills { Bill, Period }
import ./causes { Causes }
import ./detail { Entry, Parser }
import ./ledger { Ledger, Records }
import ./maintenance { Schedule }
import ./outages { Cutoff, Headcount, Outage, Thresholds }
import ./plans { Fee }
import ./sessions { Session }
import ./spreadsheets { Mistake }
import ./suspects
import ./tables
import ./usage

const exit_warned: u8 = 1
const exit_unreadable: u8 = 2
const exit_output_lost: u8 = 3

// Rebuilds subscribers' sessions from RADIUS accounting logs, and prints a CSV table.
data Options {
  zone: Text = "America/Sao_Paulo",  // the time zone of days and printed times
  command: Command,
}

type Logs = List<cli.FileOrDash> where it.size > 0

type Command =
  | sessions(logs: Logs)                // list every session
  | daily(logs: Logs)                   // add up each subscriber's usage by day
  | shares(logs: Logs)                  // show how each session is divided among days
  | outages(logs: Logs, OutageOptions)  // list when many subscribers of one router were offline
  // list who was offline in each outage, and for how long
  | credits(logs: Logs, OutageOptions, CreditOptions)
  // close a billing period, with credits for its outages
  | bill(logs: Logs, BillOptions, OutageOptions, CreditOptions)

data OutageOptions {
  min_subscribers: Headcount = 5,  // how many have to be offline at once
  window: Length = 5m,             // how close together they have to drop
  min_duration: Length = 1m,       // how long they have to stay offline
  // leave out the time after Stops with these causes, as in Admin-Reset,1
  ignore_cause: List<Causes>,
}

type Length = Duration where it >= 0s and it.micros() % 1_000_000 == 0, "has to be whole seconds"

OutageOptions is cli.Cli { ignore_cause as "--ignore-cause LIST" }

data CreditOptions {
  until_back: Bool,  // also count the time that a subscriber stays offline after an outage ends
}

fn CreditOptions.cutoff(self) -> Cutoff {
  if @until_back { :until_back } else { :outage_end }
}

data BillOptions {
  from: Date,              // the period's first day, as in 2027-01-01
  to: Date,                // its last day
  plans: cli.File,         // a CSV file with the columns subscriber,fee
  maintenance: cli.File?,  // a CSV file with the columns router,start,end
} where from <= to, "--to is before --from"

BillOptions is cli.Cli { from as "--from DAY", to as "--to DAY" }

Options is cli.Cli { zone as "--zone NAME", command as "COMMAND" }

fn Command.logs(self) -> [cli.FileOrDash] {
  match self {
    :sessions(logs) | :daily(logs) | :shares(logs) => logs
    :outages(logs, _) | :credits(logs, _, _) | :bill(logs, _, _, _) => logs
  }
}

fn OutageOptions.find(self, logs: Records) -> List<Outage> {
  thresholds = Thresholds {
    subscribers: @min_subscribers,
    window_seconds: @window.seconds(),
    min_seconds: @min_duration.seconds(),
  }

  var ignored = Causes()
  for listed in @ignore_cause { ignored = ignored.union(listed) }
  outages.find(logs, thresholds, ignored)
}

type Intake { events: Ledger = Ledger(), damaged_blocks: Int = 0 }

fn Intake.read_log(edit self, log: cli.FileOrDash, local: Zone) {
  var parser = Parser(local)
  for chunk in io.reader_or_stdin(log.path()) { @add(log.text(), parser.feed(chunk)) }
  @add(log.text(), parser.finish())
}

fn Intake.add(edit self, log_name: Str, take entries: List<Entry>) {
  for entry in take entries {
    match take entry {
      :event(event) => @events.add(event)
      :damaged(line, damage) => {
        io.print_error("radsessions: {log_name}:{line}: block skipped: {damage.message()}")
        @damaged_blocks += 1
      }
    }
  }
}

fn warn_of_suspect(session: Session) {
  names = printf.replace_control_chars(
    "router {session.router}, session {session.id}, subscriber \"{session.subscriber}\""
  )
  io.print_error("radsessions: {names}: may be billed twice, under another name or router")
}

// Why there's no table.
data Refusal { message: Text }

// What `bill` needs besides the logs.
data Terms { period: Period, fees: Map<Text, Fee>, schedule: Schedule }

fn BillOptions.read_terms(self, local: Zone) -> Terms {
  period = Period.between(@from, @to, local) else fail Refusal { message: "--zone has no such day" }
  fees = read_sheet(@plans, plans.parse)
  schedule = match @maintenance {
    some(file) => read_sheet(file, maintenance.parse)
    none => Schedule([])
  }

  Terms { period, fees, schedule }
}

fn read_sheet<T: Owned>(file: cli.File, parse: fn([u8]) -> T fails Mistake) -> T {
  contents = io.reader(file.path()).read_all() catch e { fail Refusal { message: "{e}" } }
  parse(contents) catch e {
    fail Refusal { message: "{file.text()}:{e.line}: {e.message}" }
  }
}

fn warn_of_no_plan(bill: Bill) {
  name = printf.replace_control_chars(bill.subscriber)
  io.print_error("radsessions: subscriber \"{name}\" has no plan")
}

fn main() -> u8 {
  options = cli.read<Options>("radsessions") catch e { return cli.report(e) }
  local = tzdata.load(options.zone) else return cli.report(
    cli.invalid("radsessions", "--zone has to be a name such as America/Manaus")
  )

  // These come before the logs, which can take a long time to read.
  var terms: Terms? = none
  if options.command is :bill(_, chosen, _, _) {
    terms = chosen.read_terms(local) catch refusal {
      io.print_error("radsessions: {refusal.message}")
      return exit_unreadable
    }
  }

  var intake = Intake {}
  for log in options.command.logs() {
    intake.read_log(log, local) catch e { return io.report(exit_unreadable, "radsessions: {e}") }
  }

  records = (take intake.events).close()
  all = records.sessions
  suspected = suspects.find(all)
  for index in suspected { warn_of_suspect(all[index]) }
  var has_warned = intake.damaged_blocks > 0 or not suspected.is_empty()

  output = match options.command {
    :sessions(_) => tables.of_sessions(all, local)
    :daily(_) => tables.of_days(all, local)
    :shares(_) => tables.of_shares(all, local)
    :outages(_, chosen) => tables.of_outages(chosen.find(records), local)
    :credits(_, chosen, credit) => tables.of_credits(chosen.find(records), credit.cutoff(), local)
    :bill(_, _, chosen, credit) => {
      some(Terms { period, fees, schedule }) = terms else panic("a bill's terms were read")
      if not period.is_covered_by(records.extent) {
        io.print_error("radsessions: the logs don't cover all of {period.first} to {period.last}")
        has_warned = true
      }

      days = usage.by_day_and_subscriber(all, local)
      downtimes = outages.downtimes(chosen.find(records), credit.cutoff())
      closed = bills.close(period, days, downtimes, schedule, fees)
      for bill in closed.filter(each => each.charge is none) {
        warn_of_no_plan(bill)
        has_warned = true
      }

      tables.of_bills(closed)
    }
  }

  io.write_stdout(output) catch e {
    return io.report(exit_output_lost, "radsessions: the output is incomplete: {e}")
  }

  if has_warned { exit_warned } else { 0 }
}
