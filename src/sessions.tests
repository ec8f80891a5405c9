import ./samples { counter_of, interim, session, start, stop }

test "a session with a Stop is complete, and has the Stop's count" {
  closed = session([start(100), stop(700, 600, 80), interim(400, 300, 50)], restarts: [900])
  expect (closed.start(), closed.end(), closed.ending) == (100, 700, :stop)
  expect closed.totals() == Traffic { download: 80 }
}

test "an orphan ends at its last report, and not at the restart" {
  closed = session([start(100), interim(400, 300, 50)], restarts: [50, 900, 2000])
  expect (closed.end(), closed.ending) == (400, :restart(900))
  expect not closed.is_complete()
}

test "a restart doesn't close a session that began with it, or that reported after it" {
  expect session([start(100)], restarts: [100]).ending == :silence
  expect session([start(100), interim(400, 300, 50)], restarts: [103]).ending == :silence
}

test "a late report is placed by the session's age, so it doesn't look like a wrap" {
  closed = session([start(0), interim(600, 600, 80), interim(5000, 300, 50)])
  expect (closed.end(), closed.totals().download) == (600, 80)
}

test "every wrap is counted" {
  closed = session(List.filled_by(5, step => interim(step * 300, step * 300, step * 3_000_000_000)))
  expect closed.totals().download == 12_000_000_000
}

test "a Stop is final, and comes after an update of the same second" {
  undated = Report { ..interim(5000, 0, 50), age: none }
  closed = session([stop(600, 600, 80), interim(600, 600, 79), undated])
  expect (closed.end(), closed.totals().download) == (600, 80)
}

test "a Stop of all zeros ends a session only if nothing comes after it" {
  expect session([start(0), stop(0, 0, 0)]).is_complete()
  going = session([start(0), stop(100, 0, 0), interim(300, 300, 50)])
  expect (going.end(), going.is_complete()) == (300, false)
}

test "a copy of the Stop that lost its counters doesn't hide the whole one" {
  expect session([stop(600, 600, 0), stop(600, 600, 80)]).totals().download == 80
}

test "two counts from the same second don't make a wrap" {
  expect session([interim(600, 600, 80), interim(601, 600, 79)]).totals().download == 80
}

test "a Stop that counts less than an update of its second doesn't make a wrap" {
  expect session([interim(600, 600, 80), stop(600, 600, 79)]).totals().download == 80
}

test "a wrap between two reports of one second is counted once" {
  closed = session([
    interim(300, 300, 4_000_000_000),
    interim(600, 600, gigaword - 6),
    interim(600, 600, gigaword + 5),
  ])
  expect closed.totals().download == gigaword + 5
}

test "Gigawords may be left out until they're above zero" {
  closed = session([interim(300, 300, 50), stop(600, 600, 3 * gigaword + 20, :above_zero)])
  expect closed.totals().download == 3 * 4_294_967_296 + 20
}

// A true increase, or else a count that slips to somewhere between its last wrap and its high.
data Move { is_slip: Bool, bytes: u32 }

test "if Gigawords come only above zero, a count that slips adds nothing at any report" (
  moves: List<Move>,
) {
  var sent: List<Report> = [start(0)], expected: List<Int> = [0, 0], high = 2
  for index, move in [Move { is_slip: false, bytes: 0 }] + moves {
    if not move.is_slip { high += Int(move.bytes) % (gigaword - high) }
    shown = if move.is_slip { 1 + Int(move.bytes) % (high - 1) } else { high }
    sent.push(interim(index + 1, index + 1, shown))
    expected.push(high)
  }

  // As a wrap, any slip would lift the last update just above this.
  stated = gigaword + Int(sent[sent.size - 1].download.octets) - 1
  sent.push(stop(sent.size, sent.size, stated, :in_all))
  expect downloads(sent) == expected + [stated]
}

fn downloads(matched: [Report]) -> List<Int> {
  session(matched).readings.map(reading => Int(reading.totals.download))
}

// Returns the total after each of these counters, which come a second apart.
fn totals_after(shown: [counters.Counter]) -> List<Int> {
  sent = List.filled_by(shown.size, age => Report { ..interim(age, age), download: shown[age] })
  copy downloads(sent)[1..]
}

test "a true wrap is counted when it happens, though a slip before or after it is denied" {
  (high, wrapped, last) = (4_000_000_000, 4_600_000_000, each(4_600_000_000, 5_000_000_000))
  shown = [high, high - 10, wrapped, wrapped - 10].map(bytes => counter_of(bytes, :in_none))
  expect totals_after(shown + [counter_of(last, :in_all)]) == [high, high, wrapped, wrapped, last]
}

test "a lost count doesn't hide the Gigawords after it" {
  expect totals_after([
    counter_of(80, :in_none),
    counter_of(70, :in_none),
    counter_of(0, :in_all),
    counter_of(90, :in_all),
  ]) == [80, 80, 80, 90]
}

test "a denied fall adds nothing until the count passes its high, even once Gigawords stop" {
  shown = [
    counter_of(80, :in_none),
    counter_of(10, :in_none),
    counter_of(20, :in_all),
    counter_of(30, :in_none),
    counter_of(90, :in_none),
    counter_of(5, :in_none),
  ]
  expect totals_after(shown) == [80, 80, 80, 80, 90, gigaword + 5]
}

test "a Stop denies a wrap in its own second, but not in the other direction" {
  fallen: List<Report> = [interim(300, 300, 80), interim(600, 600, 70)]
  expect downloads(fallen + [stop(600, 600, 90, :in_all)]).last() == 90
  expect downloads(fallen + [Report { ..stop(900, 900, 75), upload: counter_of(90, :in_all) }])
      .last()
    == gigaword + 75
}
