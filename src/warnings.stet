// What's wrong with a run that still prints its table.
import io

pub type Warnings { pub readonly has_any: Bool }

pub fn Warnings.new() -> Warnings { Warnings { has_any: false } }

// Each is printed at once, since the logs can take a long time to read.
pub fn Warnings.add(edit self, message: Str) {
  io.print_error("radsessions: {message}")
  @has_any = true
}
