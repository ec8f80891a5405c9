import random
import ./blocks { Attribute }
import ./counters { Counter }
import ./reports { Kind, Report }
import ./samples { noon, sao_paulo }

const heading = "Thu Jan  7 12:00:00 2027\n"
const attributes = "\tAcct-Status-Type = Accounting-On\n\tNAS-IP-Address = 10.0.0.1\n"
const block = "{heading}{attributes}"
const restart: Entry = :event(:restart("10.0.0.1", noon))

fn parse(log: [u8], chunk_size: Int = 4096) -> List<Entry> {
  var parser = Parser(sao_paulo()), entries = List<Entry>()
  for chunk in log.chunks(chunk_size) { entries.append(parser.feed(chunk)) }
  entries + parser.finish()
}

test "a block ends at a blank line, at the next heading or with the log" {
  expect parse("{block}\n\n{block}{block}", each(1, 7, 4096)) == [restart, restart, restart]
  expect parse("") == []
}

test "comments, a byte-order mark and CR LF are allowed" {
  expect parse("\u{feff}# a = b\n{block}\n".replace("\n", "\r\n")) == [restart]
}

test "a block that has a Timestamp needs no date in its heading" {
  expect parse("{each("", "custom\n")}{attributes}Timestamp={noon}\n") == [restart]
}

test "a damaged block is reported by its line, and doesn't spoil the next" {
  expect parse("{block}\n{block}\tAcct-Inp\n\tA = 1\n{block}")
    == [restart, :damaged(5, :stray_line), restart]
  expect parse("nonsense\n\n{block}") == [:damaged(1, :missing(:status)), restart]
  expect parse("{block}\tNAS-IP-Address = 10.0.0.2\n") == [:damaged(1, :conflicting(:nas_address))]
}

test "a block whose last line is cut short isn't used" {
  expect parse("{block}\n{block}\tAcct-Input-Octets = 12") == [restart, :damaged(5, :cut_short)]
  expect parse("{block}\nThu Ja") == [restart, :damaged(5, :cut_short)]
}

test "a block that breaks off between two lines, before its Timestamp, isn't used" {
  stamped = "{block}\tTimestamp = {noon}\n"
  expect parse("{stamped}\n{block}{stamped}") is [:event(_), :damaged(6, _), :event(_)]
}

test "a heading may have other words before its date" {
  expect parse("radius1 {block}Timestamp={noon}\n") == [restart]
}

// A made-up block, and what it means.
data Sample { kind: Kind, id: u8, age: u16, octets: u32, gigawords: u8, order: u8 }

// The first is the heading, and each ends with its line break.
fn Sample.lines(self) -> List<Text> {
  status = match @kind {
    :start => "Start"
    :interim => "Interim-Update"
    :stop => "Stop"
  }

  var body: List<Text> = [
    "Acct-Status-Type = {status}",
    "NAS-IP-Address = 10.0.0.1",
    "NAS-Port = 5",
    `User-Name = "ana"`,
    `Called-Station-Id = "fibra"`,
    "Acct-Session-Id = \"{@id}\"",
    "Acct-Session-Time = {@age}",
    "Acct-Output-Octets = {@octets}",
    "Acct-Output-Gigawords = {@gigawords}",
  ]
  var rng = random.new(@order)
  rng.shuffle(edit body)
  var lines: List<Text> = [heading]
  for line in body { lines.push("\t{line}\n") }
  lines
}

fn Sample.entry(self) -> Entry {
  download = Counter { gigawords: @gigawords, octets: @octets, has_gigawords: true }
  age: u32 = if @kind is :start { 0 } else { @age }
  :event(:report("10.0.0.1", "{@id}", Report {
    subscriber: "ana",
    kind: @kind,
    at: noon,
    age,
    download,
  }))
}

type Samples = List<Sample> where it.size <= 3
type ChunkSize = Int where 1 <= it <= 500

fn log_of(all: [Sample]) -> Text { all.map(sample => sample.lines().join("") + "\n").join("") }
fn entries_of(all: [Sample]) -> List<Entry> { all.map(sample => sample.entry()) }

// Returns the entries of these whole blocks, and of a damaged one after them.
fn then_damaged(before: [Sample], damage: Damage) -> List<Entry> {
  entries_of(before) + [Entry.damaged(log_of(before).count("\n") + 1, damage)]
}

test "whole blocks are read as they were written, in chunks of any size" (
  all: Samples,
  chunk_size: ChunkSize,
) {
  expect parse(log_of(all), chunk_size) == entries_of(all)
}

test "a block that breaks off inside any line is reported, and the others are read" (
  before: Samples,
  broken: Sample,
  next: Sample,
  chunk_size: ChunkSize,
) {
  whole = broken.lines().join("")
  for size in 1..whole.size {
    log = log_of(before) + whole[..size]
    if log.ends_with("\n") { continue }
    expect parse(log, chunk_size) == then_damaged(before, :cut_short)
    expect parse(log + log_of([next]), chunk_size) == then_damaged(before, :torn) + [next.entry()]
  }
}

// FreeRADIUS writes this as each block's last line.
fn Sample.stamped(self) -> Text { @lines().join("") + "\tTimestamp = {noon}\n" }

test "in a log with Timestamps, a block that breaks off at any byte is reported" (
  first: Sample,
  broken: Sample,
  next: Sample,
  chunk_size: ChunkSize,
) {
  before = first.stamped() + "\n"
  whole = broken.stamped()
  for size in 1..whole.size {
    log = before + whole[..size]
    expect parse(log, chunk_size) is [:event(_), :damaged(_, _)]
    entries = parse(log + next.stamped(), chunk_size)
    expect entries is [_, :damaged(line, _), _] and line == before.count("\n") + 1
    expect (entries[0], entries[2]) == (first.entry(), next.entry())
  }

  expect parse(before + whole + next.stamped(), chunk_size) == entries_of([first, broken, next])
}

type Fault =
  | stray_line(before: u8)
  | lost_line_break(line: u8)
  | zeroed(from: u8, size: u8)  // A power cut can leave zeros in a file.
  | lost_quote(is_first: Bool)
  | bad_number(Number, BadNumber)
  | second_value(Number)
  | no_status
  | no_session_id
  | no_router
  | no_heading

table Number | attribute: Attribute {
  age        | :session_time
  octets     | :output_octets
  gigawords  | :output_gigawords
}

table BadNumber | written: Str {
  empty         | ""
  negative      | "-1"
  too_large     | "4294967296"
  garbled       | "1x"
}

// Returns the block with a fault in it, and what should be reported.
fn Sample.spoiled(self, fault: Fault) -> (Text, Damage) {
  var lines = @lines()
  whole = lines.join("")
  match fault {
    :stray_line(before) => {
      lines.insert(1 + Int(before) % lines.size, "\tAcct-Inp\n")
      (lines.join(""), :stray_line)
    }
    :lost_line_break(line) => {
      index = Int(line) % (lines.size - 1)
      _ = lines[index].pop()
      (lines.join(""), :stray_line)
    }
    :zeroed(from, size) => {
      first = Int(from) % (whole.size - 1)
      end = min(first + 1 + size, whole.size - 1)
      (whole[..first] + "\0".repeat(end - first) + whole[end..], :stray_line)
    }
    :lost_quote(is_first) => {
      (whole.replace(`"ana"`, if is_first { `ana"` } else { `"ana` }), :invalid(:user_name))
    }
    :bad_number(number, bad) => {
      label = number.attribute.label
      (@without(label) + "\t{label} = {bad.written}\n", :invalid(number.attribute))
    }
    :second_value(number) => {
      other = 70_000 + (Int(@octets) + 1) % 2
      (whole + "\t{number.attribute.label} = {other}\n", :conflicting(number.attribute))
    }
    :no_status => (@without("Acct-Status-Type"), :missing(:status))
    :no_session_id => (@without("Acct-Session-Id"), :missing(:session_id))
    :no_router => (@without("NAS-IP-Address"), :no_router)
    :no_heading => (@without(heading), :no_time)
  }
}

fn Sample.without(self, label: Str) -> Text {
  @lines().filter(line => not line.contains(label)).join("")
}

test "each damaged block is reported once by its line, and the others are read" (
  all: List<(Sample, Fault?)>,
  chunk_size: ChunkSize,
) {
  var log = "", expected = List<Entry>()
  for (sample, fault) in all {
    if fault is some(chosen) {
      (written, damage) = sample.spoiled(chosen)
      expected.push(:damaged(log.count("\n") + 1, damage))
      log.add(written + "\n")
    } else {
      expected.push(sample.entry())
      log.add(log_of([sample]))
    }
  }

  expect parse(log, chunk_size) == expected
}

test "no bytes between two blocks can spoil either" (
  first: Sample,
  noise: List<u8>,
  last: Sample,
  chunk_size: ChunkSize,
) {
  entries = parse(concat([log_of([first]), noise, "\n\n", log_of([last])]), chunk_size)

  // The noise may happen to be a whole block itself.
  own_events = parse(concat([noise, "\n"])).filter(entry => entry is :event(_))
  expect entries.filter(entry => entry is :event(_))
    == entries_of([first]) + own_events + [last.entry()]
}

test "lines that ran together don't name a new router, but tabs around = are allowed" {
  expect parse(block.replace("10.0.0.1", "10.0.0.1\tNAS-Port = 5")) == [:damaged(1, :stray_line)]
  expect parse(block.replace(" = ", "\t=\t")) == [restart]
}

test "zeros before a heading are reported, and its block is read" {
  expect parse("{block}\n\0\0\0{block}") == [restart, :damaged(5, :torn), restart]
}
