// The `bill` command: its own options and files, and its warnings. The sums are in bills.stet.
import cli
import io
import printf
import time { Date }
import zone { Zone }
import ./bills { Bill, Period }
import ./ledger { Records }
import ./maintenance { Schedule }
import ./outages { Downtime }
import ./plans { Fee }
import ./spreadsheets { Mistake }
import ./usage
import ./warnings { Warnings }

pub data BillOptions {
  from: Date,              // the period's first day, as in 2027-01-01
  to: Date,                // its last day
  plans: cli.File,         // a CSV file with the columns subscriber,fee
  maintenance: cli.File?,  // a CSV file with the columns router,start,end
} where from <= to, "--to is before --from"

pub BillOptions is cli.Cli { from as "--from DAY", to as "--to DAY" }

// Why there's no table.
pub data Refusal { message: Text }

// What `bill` needs besides the logs.
pub type Terms { period: Period, fees: Map<Text, Fee>, schedule: Schedule }

pub fn BillOptions.read_terms(self, local: Zone) -> Terms {
  period = Period.between(@from, @to, local) else fail Refusal { message: "--zone has no such day" }
  fees = read_sheet(@plans, plans.parse)
  schedule = match @maintenance {
    some(file) => read_sheet(file, maintenance.parse)
    none => Schedule([])
  }

  Terms { period, fees, schedule }
}

fn read_sheet<T: Owned>(file: cli.File, parse: fn([u8]) -> T fails Mistake) -> T {
  contents = io.reader(file.path()).read_all() catch e { fail Refusal { message: "{e}" } }
  parse(contents) catch e {
    fail Refusal { message: "{file.text()}:{e.line}: {e.message}" }
  }
}

pub fn Terms.close_period(
  self,
  records: Records,
  downtimes: [Downtime],
  local: Zone,
  edit warnings: Warnings,
) -> List<Bill> {
  if not @period.is_covered_by(records.extent) {
    warnings.add("the logs don't cover all of {@period.first} to {@period.last}")
  }

  days = usage.by_day_and_subscriber(records.sessions, local)
  closed = bills.close(@period, days, downtimes, @schedule, @fees)
  for bill in closed.filter(each => each.charge is none) {
    name = printf.replace_control_chars(bill.subscriber)
    warnings.add("subscriber \"{name}\" has no plan")
  }

  closed
}
