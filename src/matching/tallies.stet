// What a draft's counters come to, if they're read as one story.
//
// A tally is only evidence of whether reports belong together, and is never billed. Unlike a bill,
// it takes a fall within one second for a wrap too, since that's a sign of two sessions.
import ../counters { ByteCount, Counter, Traffic, gigaword }
import ../reports { Time }
import ../sessions { Draft }

pub data Tally {
  totals: Traffic,
  inferred: Traffic,  // The bytes of the wraps that had to be supposed.
  falls: Int,         // At how many reports a counter with Gigawords went down.
}

pub fn tally(draft: Draft, until: Time = Int.max_value()) -> Tally {
  var totals = Traffic {}, shown = Traffic {}, inferred = Traffic {}, falls = 0
  for report in draft.counted_reports() {
    if report.time_from(draft.start) > until { break }
    if is_below(report.upload, shown.upload) or is_below(report.download, shown.download) {
      falls += 1
    }

    shown.upload = shown_bytes(report.upload, shown.upload)
    shown.download = shown_bytes(report.download, shown.download)
    totals.upload = report.upload.total_after(totals.upload)
    totals.download = report.download.total_after(totals.download)
    inferred.upload = max(inferred.upload, inferred_bytes(report.upload, totals.upload))
    inferred.download = max(inferred.download, inferred_bytes(report.download, totals.download))
  }

  Tally { totals, inferred, falls }
}

// Unlike a total, this follows a counter down, so that one fall is counted once.
fn shown_bytes(counter: Counter, before: ByteCount) -> ByteCount {
  if is_below(counter, before) { counter.stated() } else { counter.total_after(before) }
}

fn inferred_bytes(counter: Counter, total: ByteCount) -> ByteCount {
  if counter.has_gigawords or counter.octets == 0 { 0 } else { total - total % gigaword }
}

// A zero is a lost count, and says nothing.
fn is_below(counter: Counter, total: ByteCount) -> Bool {
  counter.has_gigawords and 0 < counter.stated() < total
}
