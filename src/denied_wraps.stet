// The terms in which a session's counts are claimed, and the proof that they have no wrap that
// Gigawords deny.
part of sessions

// Returns the position of the first full count from `index` on, or the size if there's none.
spec fn next_full_count(index: Int, counted: [Report], direction: Direction) -> Int {
  require 0 <= index <= counted.size
  decreases counted.size - index
  claim index <= result <= counted.size
  claim result == counted.size or counted[result].counter(direction).is_full_count()
  claim every other in index..result { not counted[other].counter(direction).is_full_count() }

  if index == counted.size or counted[index].counter(direction).is_full_count() { return index }
  next_full_count(index + 1, counted, direction)
}

// A count is allowed if it has no wrap, or the next full count doesn't deny it.
spec fn is_allowed(count: Int, index: Int, counted: [Report], direction: Direction) -> Bool {
  require 0 <= index < counted.size

  next = next_full_count(index, counted, direction)
  count < gigaword or next == counted.size or count <= counted[next].counter(direction).stated()
}

spec fn is_ceiling(
  ceiling: ByteCount?,
  index: Int,
  counted: [Report],
  direction: Direction,
) -> Bool {
  require 0 <= index < counted.size

  has_next = next_full_count(index, counted, direction) < counted.size
  most = ceiling else return not has_next
  has_next
    and most >= counted[index].counter(direction).octets
    and is_allowed(most, index, counted, direction)
}

// A counter is read against the count from before its second. It's passed over only if it would
// have a wrap, and a full count is still to come.
spec fn is_read(
  index: Int,
  counted: [Report],
  counts: [ByteCount],
  start: Time,
  direction: Direction,
) -> Bool {
  require 0 <= index < counted.size, index + 1 < counts.size

  first = first_of_second(index, counted, start)
  so_far = if first == index { 0 } else { counts[index] }
  counter = counted[index].counter(direction)
  if counter.is_full_count() { return counts[index + 1] == max(so_far, counter.stated()) }
  has_next = next_full_count(index, counted, direction) < counted.size
  rise = if counter.octets == 0 {
    0
  } else {
    (Int(counter.octets) - Int(counts[first])).floor_mod(gigaword)
  }

  supposed = counts[first] + rise
  (counts[index + 1] == max(so_far, supposed) and is_allowed(supposed, index, counted, direction))
    or (counts[index + 1] == max(so_far, counts[first]) and supposed >= gigaword and has_next)
}

spec fn are_counts(
  counts: [ByteCount],
  counted: [Report],
  start: Time,
  direction: Direction,
) -> Bool {
  counts.size == counted.size + 1
    and counts[0] == 0
    and every index in 0..counted.size { is_read(index, counted, counts, start, direction) }
}

// Each reading has the highest count so far.
spec fn are_highs(readings: [Reading], counts: [ByteCount], direction: Direction) -> Bool {
  0 < readings.size <= counts.size
    and readings[0].totals.bytes(direction) == 0
    and every index in 1..readings.size {
      readings[index].totals.bytes(direction)
        == max(counts[index], readings[index - 1].totals.bytes(direction))
    }
}

proof fn no_denied_wrap_is_billed(
  counted: [Report],
  readings: [Reading],
  counts: [ByteCount],
  start: Time,
  direction: Direction,
) {
  require are_counts(counts, counted, start, direction)
  require readings.size == counts.size, are_highs(readings, counts, direction)

  claim every last in 0..counted.size {
    if counted[last].counter(direction).is_full_count() {
      was_stated(readings[last + 1].totals, counted, last, direction)
    }
  } by {
    if counted[last].counter(direction).is_full_count() {
      reading_was_stated(last + 1, last, counted, readings, counts, start, direction)
    }
  }
}

proof fn reading_was_stated(
  size: Int,
  last: Int,
  counted: [Report],
  readings: [Reading],
  counts: [ByteCount],
  start: Time,
  direction: Direction,
) {
  require 0 <= last < counted.size, 0 <= size <= last + 1
  require counted[last].counter(direction).is_full_count()
  require are_counts(counts, counted, start, direction)
  require readings.size == counts.size, are_highs(readings, counts, direction)
  decreases size

  claim was_stated(readings[size].totals, counted, last, direction)
  claim every index in 0..=size { counts[index] <= readings[size].totals.bytes(direction) }

  if size > 0 {
    reading_was_stated(size - 1, last, counted, readings, counts, start, direction)
    prove is_read(size - 1, counted, counts, start, direction)
  }
}
