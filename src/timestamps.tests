import ./samples { noon, sao_paulo }

test "each way of writing an Event-Timestamp" {
  text = each(
    "1799334000",
    "Jan  7 2027 12:00:00 -03",
    "Jan  7 2027 12:00:00 -0300",
    "Jan  7 2027 12:00:00 BRT",
    "Jan  7 2027 11:00:00 AMT",
    "Jan  7 2027 15:00:00 UTC",
    "Jan  7 2027 12:00:00",
    "2027-01-07T15:00:00Z",
  )
  expect parse_event_timestamp(text, sao_paulo()) == noon
}

test "an unknown zone or an impossible date isn't guessed at" {
  text = each("Jan  7 2027 12:00:00 CST", "Feb 30 2027 12:00:00 -03", "")
  expect parse_event_timestamp(text, sao_paulo()) is none
}

test "a heading is in local time" {
  expect parse_heading("Thu Jan  7 12:00:00 2027", sao_paulo()) == noon
}

test "the router's clock is believed unless the server shows it to be wrong" {
  expect event_time(noon, noon + 2, 0) == noon
  expect event_time(noon, noon + 9000, 9000) == noon
  expect event_time(noon, noon + 9000, none) == noon
  expect event_time(noon, none, 60) == noon
  expect event_time(noon - 9000, noon, 0) == noon
  expect event_time(noon + 9000, noon, none) == noon
  expect event_time(45, noon, none) == noon
}

test "the server's clock is set back by the delay" {
  expect event_time(none, noon + 60, 60) == noon
  expect event_time(45, none, none) is none
}

test "a router that boots with its clock in 2000 isn't believed" {
  expect event_time(earliest_credible + 30, noon, none) == noon
}
