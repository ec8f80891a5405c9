// The command line: its options, the table that each command prints, and the exit code.
import cli
import io
import tzdata
import zone { Zone }
import ./bill_command { BillOptions, Refusal }
import ./causes { Causes }
import ./intake { read_logs }
import ./ledger { Records }
import ./outages { Cutoff, Headcount, Outage, Thresholds }
import ./tables
import ./warnings { Warnings }

const exit_warned: u8 = 1
const exit_unreadable: u8 = 2
const exit_output_lost: u8 = 3

// Rebuilds subscribers' sessions from RADIUS accounting logs, and prints a CSV table.
data Options {
  zone: Text = "America/Sao_Paulo",  // the time zone of days and printed times
  command: Command,
}

type Logs = List<cli.FileOrDash> where it.size > 0

type Command =
  | sessions(logs: Logs)                // list every session
  | daily(logs: Logs)                   // add up each subscriber's usage by day
  | shares(logs: Logs)                  // show how each session is divided among days
  | outages(logs: Logs, OutageOptions)  // list when many subscribers of one router were offline
  // list who was offline in each outage, and for how long
  | credits(logs: Logs, OutageOptions, CreditOptions)
  // close a billing period, with credits for its outages
  | bill(logs: Logs, BillOptions, OutageOptions, CreditOptions)

data OutageOptions {
  min_subscribers: Headcount = 5,  // how many have to be offline at once
  window: Length = 5m,             // how close together they have to drop
  min_duration: Length = 1m,       // how long they have to stay offline
  // leave out the time after Stops with these causes, as in Admin-Reset,1
  ignore_cause: List<Causes>,
}

type Length = Duration where it >= 0s and it.micros() % 1_000_000 == 0, "has to be whole seconds"

OutageOptions is cli.Cli { ignore_cause as "--ignore-cause LIST" }

data CreditOptions {
  until_back: Bool,  // also count the time that a subscriber stays offline after an outage ends
}

fn CreditOptions.cutoff(self) -> Cutoff {
  if @until_back { :until_back } else { :outage_end }
}

Options is cli.Cli { zone as "--zone NAME", command as "COMMAND" }

fn OutageOptions.find(self, logs: Records) -> List<Outage> {
  thresholds = Thresholds {
    subscribers: @min_subscribers,
    window_seconds: @window.seconds(),
    min_seconds: @min_duration.seconds(),
  }

  var ignored = Causes()
  for listed in @ignore_cause { ignored = ignored.union(listed) }
  outages.find(logs, thresholds, ignored)
}

fn Command.run(self, local: Zone, edit warnings: Warnings) -> Text {
  match self {
    :sessions(logs) => tables.of_sessions(read_logs(logs, local, edit warnings).sessions, local)
    :daily(logs) => tables.of_days(read_logs(logs, local, edit warnings).sessions, local)
    :shares(logs) => tables.of_shares(read_logs(logs, local, edit warnings).sessions, local)
    :outages(logs, chosen) =>
      tables.of_outages(chosen.find(read_logs(logs, local, edit warnings)), local)
    :credits(logs, chosen, credit) => {
      found = chosen.find(read_logs(logs, local, edit warnings))
      tables.of_credits(found, credit.cutoff(), local)
    }
    :bill(logs, billing, chosen, credit) => {
      // These come before the logs, which can take a long time to read.
      terms = billing.read_terms(local)
      records = read_logs(logs, local, edit warnings)
      downtimes = outages.downtimes(chosen.find(records), credit.cutoff())
      tables.of_bills(terms.close_period(records, downtimes, local, edit warnings))
    }
  }
}

fn main() -> u8 {
  options = cli.read<Options>("radsessions") catch e { return cli.report(e) }
  local = tzdata.load(options.zone) else return cli.report(
    cli.invalid("radsessions", "--zone has to be a name such as America/Manaus")
  )

  var warned = Warnings()
  output = options.command.run(local, edit warned) catch e {
    match e {
      Refusal(refusal) => {
        io.print_error("radsessions: {refusal.message}")
        return exit_unreadable
      }
      io.Error(reason) => return io.report(exit_unreadable, "radsessions: {reason}")
    }
  }

  io.write_stdout(output) catch e {
    return io.report(exit_output_lost, "radsessions: the output is incomplete: {e}")
  }

  if warned.has_any { exit_warned } else { 0 }
}
