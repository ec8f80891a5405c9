import ./spreadsheets { Mistake }

test "names are kept exactly as they're written" {
  fees = parse("\u{feff}subscriber;fee\r\n\"ana\";99,9\r\n\r\njoão;96\r\nANA;0.05\r\nana ;007\r\n")
  expect fees.map((name, fee) => "{name}={fee}")
    == ["ana=99.90", "joão=96.00", "ANA=0.05", "ana =7.00"]
}

test "every fee is read back, with a point or a comma" (fee: Fee) {
  expect parse_fee("{fee}".replace(".", each(".", ","))) == fee
}

test "a fee has one to nine digits, and perhaps one or two more" {
  expect parse_fee("999999999,99") == 999_999_999.99
  for cell in ["", "0000000001", "1.", ",5", "1.500", "1.234,50", "-1", "+1", " 1", "R$1", "1e2"] {
    expect parse_fee(cell) is none
  }
}

test "a blank or repeated subscriber, or a bad fee, is refused by its line" {
  row = each(",50", `" ",50`, "ana,99.90", `"ana",1`, "caio,", "caio,99,90")
  expect parse("subscriber,fee\nana,99.90\nbia,50\n{row}\nbroken\n") fails Mistake { line: 4, .. }
}
