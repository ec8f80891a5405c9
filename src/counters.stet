// Byte counters as routers report them, and the totals that they stand for.

// An Octets attribute has 32 bits, so it starts again from zero after this many bytes.
pub const gigaword = 1 << 32

// One counter can fill 64 bits, so sums of them need more than an Int.
pub type ByteCount = i128 where it >= 0

// The directions are the subscriber's: a router's input is an upload.
pub data Traffic { upload: ByteCount = 0, download: ByteCount = 0 }

pub type Direction = upload | download

pub spec fn Traffic.bytes(self, direction: Direction) -> Int {
  match direction {
    :upload => @upload
    :download => @download
  }
}

pub fn Traffic.plus(self, other: Traffic) -> Traffic {
  Traffic { upload: @upload + other.upload, download: @download + other.download }
}

pub fn Traffic.minus(self, other: Traffic) -> Traffic {
  Traffic { upload: @upload - other.upload, download: @download - other.download }
}

pub fn Traffic.at_least(self, other: Traffic) -> Traffic {
  Traffic { upload: max(@upload, other.upload), download: max(@download, other.download) }
}

pub fn Traffic.is_within(self, other: Traffic) -> Bool {
  @upload <= other.upload and @download <= other.download
}

// One direction's count since the session began. A report that leaves it out has the defaults.
pub data Counter { gigawords: u32 = 0, octets: u32 = 0, has_gigawords: Bool = false }

pub Counter is Ordered

pub fn Counter.stated(self) -> ByteCount { i128(@gigawords) * gigaword + i128(@octets) }

// A zero is a lost count, even with Gigawords.
pub fn Counter.is_full_count(self) -> Bool { @has_gigawords and @stated() > 0 }

// True if no wrap has to be inferred. That includes a Start's counters, which are left out.
pub spec fn Counter.is_exact(self) -> Bool { @has_gigawords or @octets == 0 }

pub spec fn Counter.least_total(self) -> Int {
  if @has_gigawords { @stated() } else { @octets }
}

// True if a router that had counted `bytes` could send this counter. That leaves out 32 bits that
// have wrapped to exactly zero, since they're taken for a lost count.
pub spec fn Counter.shows(self, bytes: Int) -> Bool {
  if @has_gigawords { return @gigawords * 4_294_967_296 + @octets == bytes }
  @octets == bytes % 4_294_967_296 and (@octets > 0 or bytes == 0)
}

// True if reading this counter takes a session's total from one number to the other. Without
// Gigawords, that's to the least total that would leave these 32 bits on the counter.
pub spec fn Counter.leads(self, from: Int, to: Int) -> Bool {
  if @has_gigawords { return to == max(from, @stated()) }
  if @octets == 0 { to == from } else { to % gigaword == @octets and from <= to < from + gigaword }
}

// Returns a session's total once this counter is read, given its total at an earlier report.
pub fn Counter.total_after(self, total: ByteCount) -> ByteCount {
  claim result >= total, result >= @least_total(), @leads(total, result)

  if @has_gigawords { return max(total, @stated()) }

  // Routers send a zero when they have lost the count. As a wrap, it would bill up to 4 GiB.
  if @octets == 0 { return total }

  unwrapped = total - total % gigaword + i128(@octets)
  if unwrapped >= total { unwrapped } else { unwrapped + gigaword }
}

// Returns the most that this counter can stand for, given the same of the next report's. It's none
// if no Gigawords are still to come.
pub fn Counter.ceiling(self, next: ByteCount?) -> ByteCount? {
  if @is_full_count() { return @stated() }
  most = try next

  // Octets that are above the ceiling's were counted before its last wrap, if it has one.
  if @octets <= most % gigaword { most } else { max(most - most % gigaword, gigaword) - 1 }
}

// Returns the count that this counter stands for, given the one before. A fall isn't a wrap if that
// would pass the ceiling. Unlike a total, a count follows Gigawords down, or the next counter that
// lacks them would seem to have fallen too.
pub fn Counter.count_after(self, before: ByteCount, ceiling: ByteCount?) -> ByteCount {
  if @is_full_count() { return @stated() }
  supposed = @total_after(before)
  if ceiling is some(most) and supposed > most { before } else { supposed }
}

pub proof fn reading_twice_adds_nothing(counter: Counter, total: ByteCount) {
  claim counter.total_after(counter.total_after(total)) == counter.total_after(total)
}

test "Gigawords count the overflows" {
  counter = Counter { gigawords: 2, octets: 5, has_gigawords: true }
  expect counter.total_after(0) == 8_589_934_597
  expect counter.total_after(9_000_000_000) == 9_000_000_000
}

test "the largest counter fits" {
  counter = Counter { gigawords: 0xffff_ffff, octets: 0xffff_ffff, has_gigawords: true }
  expect "{counter.total_after(0)}" == "18446744073709551615"
}

test "without Gigawords, a counter that falls has wrapped, unless it falls to zero" {
  expect Counter { octets: 700 }.total_after(500) == 700
  expect Counter { octets: 100 }.total_after(4_000_000_000) == 4_294_967_396
  expect Counter { octets: 0 }.total_after(500) == 500
}
