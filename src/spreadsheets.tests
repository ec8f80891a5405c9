fn rows_in(file: [u8]) -> List<Row> {
  var rows = List<Row>()
  each_row(file, ["name", "fee"], row => rows.push(row))
  rows
}

test "any separator, line ending and encoding is read, with a byte order mark or without" {
  (separator, end) = (each(",", ";"), each("\n", "\r\n"))
  tilde: List<u8> = if each(true, false) { [0xe3] } else { [0xc3, 0xa3] }
  header = "{each("", "\u{feff}")}{end}\"name\"{separator}fee{end}"
  blanks = "{end} {end}{separator}{end}"
  expect rows_in(concat([header, blanks, "jo", tilde, "o{separator}\"9,9\"{each("", end)}"]))
    == [Row { line: 6, cells: ["joão", "9,9"] }]
}

test "only the header's separator divides cells" {
  expect rows_in("name;fee\na,b;9,9\n") == [Row { line: 2, cells: ["a,b", "9,9"] }]
  expect rows_in("name,fee\na;b,9\n") == [Row { line: 2, cells: ["a;b", "9"] }]
  expect rows_in("name;fee\na,9\n") fails Mistake { line: 2, .. }
}

test "a wrong or missing header is refused" {
  file = each("", "\n", "ana,9\n", "fee,name\n", "Name,Fee\n", "name,fee,note\n", "name\tfee\n")
  expect rows_in(file) fails Mistake { line: 1, message: "the header has to be name,fee" }
  expect rows_in("\n\nname\n") fails Mistake { line: 3, .. }
  expect rows_in("name,fee") == []
}

test "a malformed row is refused by its line, counting blank ones and those inside cells" {
  row = each("ana", "ana,9,", `a"na,9`, `"ana"x,9`, `"ana,9`, "ana\r,9")
  expect rows_in("name,fee\n\n\"a\nb\",9\n{row}\nbia,9\n") fails Mistake { line: 5, .. }
}

test "any bytes are either read or refused by one of their lines" (noise: List<u8>) {
  _ = rows_in(concat(["name,fee\n", noise])) catch mistake {
    expect 2 <= mistake.line <= 2 + noise.count(byte => byte == '\n')
    return
  }
}
