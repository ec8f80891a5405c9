// Splits a FreeRADIUS "detail" log into blocks. Each has a date as its heading, then lines such as
// `Name = value`, and then a blank line.
import zone { Zone }
import ./blocks { Block, Damage, Event }
import ./timestamps

const heading_size = "Thu Jan  7 12:00:00 2027".size
const weekdays = ["Mon ", "Tue ", "Wed ", "Thu ", "Fri ", "Sat ", "Sun "]

// `line` is where the block begins.
pub type Entry = event(Event) | damaged(line: Int, Damage)

// A Parser reads one log, in chunks that may end anywhere.
pub type Parser {
  local: Zone,
  partial_line: List<u8> = [],
  line_number: Int = 0,
  current: OpenBlock? = none,
  finished: List<Entry> = [],
  expects_timestamp: Bool = false,
}

type OpenBlock { line: Int, block: Block, damage: Damage? = none }

pub fn Parser.new(local: Zone) -> Parser { Parser { local } }

// Returns the blocks that this chunk completes.
pub fn Parser.feed(edit self, chunk: [u8]) -> List<Entry> {
  var rest = chunk
  while rest.cut('\n') is (line, some(after)) {
    if @partial_line.is_empty() {
      @add_line(line)
    } else {
      @partial_line.extend(line)
      whole_line = replace(edit @partial_line, [])
      @add_line(whole_line)
    }

    rest = after
  }

  @partial_line.extend(rest)
  replace(edit @finished, [])
}

// Returns the last block, if no blank line has ended it.
pub fn Parser.finish(take self) -> List<Entry> {
  // A log that's still being written may stop inside a number, which would then look like a wrap.
  unfinished = if @current is none { @partial_line.trim() } else { @partial_line[..] }
  if not unfinished.is_empty() {
    return [:damaged(@current?.line else (@line_number + 1), :cut_short)]
  }

  @break_off_block()
  @finished
}

fn Parser.add_line(edit self, written: [u8]) {
  @line_number += 1
  line = (written.strip_prefix("\u{feff}") else written).trim()
  if line.starts_with("#") { return }

  if line.is_empty() {
    @end_block()
  } else if @is_torn(written, line) {
    @mark(:torn)
    @begin_block(line.last_items(heading_size))
  } else if is_garbled(line) {
    @mark(:stray_line)
  } else if line.cut('=') is (label, some(value)) {
    @add_attribute(label.trim(), value.trim())
  } else if @current is none or @is_heading(line) {
    @begin_block(line)
  } else {
    @mark(:stray_line)
  }
}

// After a crash or a full disk, the server writes its next heading on the end of an unfinished
// line.
fn Parser.is_torn(self, written: [u8], line: [u8]) -> Bool {
  tail = line.last_items(heading_size)
  if tail is not [.., ':', _, _, ' ', _, _, _, _] { return false }
  before = line[..line.size - tail.size]
  is_unfinished = if @current is none {
    begins_a_block(before)
  } else {
    not before.is_empty() or written.starts_with("\t")
  }

  is_unfinished and @is_heading(tail)  // Reading a date is slow, so that comes last.
}

// Any other words before a date are a heading that the server was set up to write.
fn begins_a_block(words: [u8]) -> Bool {
  if words.is_empty() { return false }
  words.has('=') or words.has(0) or weekdays.any(day => day.bytes.starts_with(words.first_items(4)))
}

// A power cut can leave zeros in a file. A tab inside a name or a value means that two lines ran
// together, since the server escapes any other.
fn is_garbled(line: [u8]) -> Bool {
  if line.has(0) { return true }
  if not line.has('\t') { return false }
  line.cut('=') is (label, some(value)) and (label.trim().has('\t') or value.trim().has('\t'))
}

fn Parser.is_heading(self, line: [u8]) -> Bool {
  timestamps.parse_heading(line.utf8_lossy(), @local) is not none
}

fn Parser.begin_block(edit self, heading: [u8]) {
  @break_off_block()
  @current = OpenBlock { line: @line_number, block: Block(heading) }
}

fn Parser.add_attribute(edit self, label: [u8], value: [u8]) {
  if @current is none { @begin_block("") }
  if edit @current is some(open) {
    open.block.set(label, value) catch damage { open.damage = open.damage else damage }
  }
}

// A block is reported for the first damage that's found in it.
fn Parser.mark(edit self, damage: Damage) {
  if @current is none { @begin_block("") }
  if edit @current is some(open) { open.damage = open.damage else damage }
}

// Ends a block that has no blank line. A server that writes Timestamps writes them last, so in its
// log such a block is whole only if it has one.
fn Parser.break_off_block(edit self) {
  if @expects_timestamp and @current is some(open) and not open.block.has_timestamp() {
    @mark(:unfinished)
  }

  @end_block()
}

fn Parser.end_block(edit self) {
  open = @current.take() else return
  if open.block.has_timestamp() { @expects_timestamp = true }
  @finished.push(open.entry(@local))
}

fn OpenBlock.entry(self, local: Zone) -> Entry {
  if @damage is some(damage) { return :damaged(@line, damage) }
  event = @block.event(local) catch damage { return :damaged(@line, damage) }
  :event(event)
}
