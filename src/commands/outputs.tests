// Runs the commands in tests, reads their tables, and writes what they should print.
import time
import server/scenarios { CommandResult, run_command, write_file }
import ./logs { midnight }

pub const sessions_header = "router,session_id,subscriber,start,end,seconds,status,ended_by,upload_bytes,download_bytes,total_bytes"

pub const days_header =
  "day,subscriber,sessions,incomplete_sessions,upload_bytes,download_bytes,total_bytes"

pub const shares_header =
  "router,session_id,subscriber,start,day,upload_bytes,download_bytes,total_bytes"

// Runs a command on a log that deserves no warning.
pub fn run_cleanly(command: Str, log: Str) -> CommandResult {
  result = run_command("{command} -", input: log)
  expect result.exit_code == 0 and result.stderr.is_empty()
  result
}

pub fn run_bill(log: Str, from: Str, to: Str, fees: Str, more: Str = "") -> CommandResult {
  write_file("plans.csv", "subscriber,fee\n{fees}\n")
  run_command(
    "bill - --from {from} --to {to} --plans plans.csv --min-subscribers 2{more}",
    input: log,
  )
}

// Returns the cells of each row that was printed, but for the column names.
pub fn cells_of(result: CommandResult) -> List<List<Text>> {
  result.stdout.lines()[1..].map(row => row.split(',').map(cell => "{cell}"))
}

pub fn rows_of(command: Str, log: Str) -> List<Text> {
  cells_of(run_cleanly(command, log)).map(cells => cells.join(","))
}

pub fn time_in(cell: Str) -> Int {
  (time.parse(cell) else panic("the cell holds a time")).seconds() - midnight
}

// An amount is read in centavos.
pub fn number_in(cell: Str) -> Int {
  cell.replace(".", "").to_int() else panic("the cell holds a number")
}

pub fn printed(rows: Str) -> CommandResult { CommandResult { stdout: "{rows}\n" } }

pub fn billed(rows: [Str]) -> CommandResult {
  header = "subscriber,upload_bytes,download_bytes,total_bytes,outage_seconds,maintenance_seconds,fee,credit,due"
  printed("{header}\n{rows.join("\n")}")
}

pub fn no_table(message: Str) -> CommandResult {
  CommandResult { exit_code: 2, stderr: "radsessions: {message}\n" }
}
