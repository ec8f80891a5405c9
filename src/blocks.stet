// What one block of accounting attributes means (RFC 2866 and RFC 2869).
import zone { Zone }
import ./causes { Cause, Causes }
import ./counters { Counter }
import ./reports { Dating, Kind, Report, Time }
import ./timestamps

// Any other attribute is ignored.
pub table Attribute | label: Str {
  status            | "Acct-Status-Type"
  session_id        | "Acct-Session-Id"
  session_time      | "Acct-Session-Time"
  input_octets      | "Acct-Input-Octets"
  input_gigawords   | "Acct-Input-Gigawords"
  output_octets     | "Acct-Output-Octets"
  output_gigawords  | "Acct-Output-Gigawords"
  delay             | "Acct-Delay-Time"
  event_timestamp   | "Event-Timestamp"
  timestamp         | "Timestamp"
  user_name         | "User-Name"
  nas_address       | "NAS-IP-Address"
  nas_ipv6_address  | "NAS-IPv6-Address"
  nas_identifier    | "NAS-Identifier"
  terminate_cause   | "Acct-Terminate-Cause"
}

pub type Event =
  | report(router: Text, session_id: Text, Report)
  | restart(router: Text, at: Time)
  | shutdown(router: Text, at: Time)
  | other  // This is about a tunnel or a failed login, and not a subscriber's session.

pub type Damage =
  | stray_line
  | torn
  | cut_short
  | unfinished
  | missing(Attribute)
  | invalid(Attribute)
  | conflicting(Attribute)
  | no_router
  | no_time

pub fn Damage.message(self) -> Text {
  match self {
    :stray_line => "it has a line that isn't an attribute"
    :torn => "the next block begins in the middle of a line"
    :cut_short => "the log ends in the middle of a line"
    :unfinished => "it breaks off before its Timestamp"
    :missing(attribute) => "it has no {attribute.label}"
    :invalid(attribute) => "its {attribute.label} is invalid"
    :conflicting(attribute) => "it has two values for {attribute.label}"
    :no_router => "it names no router"
    :no_time => "it has no credible time"
  }
}

pub type Block {
  heading: List<u8>,
  values: List<Text?>,
  stated_causes: List<Cause?> = [],  // An unknown or garbled one is none.
}

pub fn Block.new(heading: [u8]) -> Block {
  Block { heading, values: List.filled(Attribute.all.size, none) }
}

pub fn Block.set(edit self, label: [u8], written: [u8]) {
  attribute =
    Attribute.all.first_where(known => label.equals_no_case_ascii(known.label)) else return

  // A bad cause isn't damage, since the block's bytes are still good.
  if attribute is :terminate_cause {
    @stated_causes.push_unique(decode_cause(written))
    return
  }

  value = decode(written) else fail Damage.invalid(attribute)
  if @text(attribute) is some(earlier) and earlier != value { fail Damage.conflicting(attribute) }
  @values[Int(attribute)] = value
}

pub fn Block.has_timestamp(self) -> Bool { @text(:timestamp) is not none }

// Times that don't give their zone are read in `local`.
pub fn Block.event(self, local: Zone) -> Event {
  status = @text(:status) else fail Damage.missing(:status)
  match status.lower_ascii() {
    "start" | "1" => @report(:start, local)
    "stop" | "2" => @report(:stop, local)
    "interim-update" | "alive" | "3" => @report(:interim, local)
    "accounting-on" | "7" => :restart(@router(), @time(local).at)
    "accounting-off" | "8" => :shutdown(@router(), @time(local).at)
    "failed" | "9" | "10" | "11" | "12" | "13" | "14" | "15" => :other
    word if word.starts_with("tunnel-") => :other
    else => fail Damage.invalid(:status)
  }
}

fn Block.report(self, kind: Kind, local: Zone) -> Event {
  session_id = @text(:session_id) else fail Damage.missing(:session_id)
  if session_id.is_empty() { fail Damage.invalid(:session_id) }
  time = @time(local)
  age = @number(:session_time)
  report = Report {
    subscriber: @text(:user_name) else "",
    kind,
    at: time.at,
    dating: time.dating,
    age: if kind is :start { 0 } else { age },
    upload: @counter(:input_gigawords, :input_octets),
    download: @counter(:output_gigawords, :output_octets),
    causes: if kind is :stop and @stated_causes is [some(cause)] {
      Causes.of([cause])
    } else {
      Causes()
    },
  }

  // A router that sets its clock during a session may report an age of decades.
  if report.implied_start() < timestamps.earliest_credible { fail Damage.invalid(:session_time) }
  :report(@router(), session_id, report)
}

// The address comes first, because routers often keep the name that they had from the factory.
fn Block.router(self) -> Text {
  for attribute in [Attribute.nas_address, :nas_ipv6_address, :nas_identifier] {
    if @text(attribute) is some(name) and name is not ("" | "0.0.0.0" | "::") { return name }
  }

  fail Damage.no_router
}

data BlockTime { at: Time, dating: Dating }

fn Block.time(self, local: Zone) -> BlockTime {
  router_time = timestamps.parse_event_timestamp(@text(:event_timestamp) else "", local)
  received = @number(:timestamp).map(seconds => Int(seconds))
  delay = @number(:delay)

  // The heading is the last resort, since it doesn't say which zone the server was in.
  at = timestamps.event_time(router_time, received, delay)
    else timestamps.event_time(none, timestamps.parse_heading(@heading.utf8_lossy(), local), delay)
    else fail Damage.no_time
  BlockTime { at, dating: dating_of(router_time == at, delay is not none) }
}

table dating_of(is_clock_believed: Bool, has_delay: Bool) -> Dating {
  false | false => :undated
  true  | false => :by_clock
  false | true  => :by_delay
  true  | true  => :by_both
}

fn Block.counter(self, high: Attribute, low: Attribute) -> Counter {
  gigawords = @number(high)
  Counter {
    gigawords: gigawords else 0,
    octets: @number(low) else 0,
    has_gigawords: gigawords is not none,
  }
}

fn Block.number(self, attribute: Attribute) -> u32? {
  number = (try @text(attribute)).to_u64() else fail Damage.invalid(attribute)
  fitted = u32.of(number) else fail Damage.invalid(attribute)
  fitted
}

fn Block.text(self, attribute: Attribute) -> Str? { (try @values[Int(attribute)])[..] }

fn decode_cause(written: [u8]) -> Cause? { Cause.parse(try decode(written)) }

// Returns none if the value has lost one of its quotes.
fn decode(written: [u8]) -> Text? {
  rest = written.strip_prefix("\"") else {
    return if written.ends_with("\"") { none } else { text_of(written) }
  }

  quoted = try rest.strip_suffix("\"")
  if quoted.has('\\') { text_of(try unescape(quoted)) } else { text_of(quoted) }
}

// Bytes that aren't UTF-8 are read as Latin-1, so that "joão" keeps his name on an older system.
pub fn text_of(bytes: [u8]) -> Text {
  if bytes.utf8() is some(text) { return text }
  var text = ""
  for byte in bytes { text.push_char(Char(byte)) }
  text
}

// Reads what's between the quotes. Returns none if the closing one was escaped.
fn unescape(quoted: [u8]) -> List<u8>? {
  var bytes = List<u8>(), rest = quoted
  while rest.cut('\\') is (plain, some(escape)) {
    bytes.extend(plain)
    if octal_byte(escape) is some(byte) {
      bytes.push(byte)
      rest = escape[3..]
    } else {
      // Others, such as \n, stay as they were written, which is how a table should show them.
      escaped = try escape.first()
      if escaped is not ('"' | '\\') { bytes.push('\\') }
      bytes.push(escaped)
      rest = escape[1..]
    }
  }

  bytes.extend(rest)
  bytes
}

fn octal_byte(escape: [u8]) -> u8? { u8.of(try (try escape.slice(0, 3)).parse_digits(8)) }
