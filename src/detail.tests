import ./samples { noon, sao_paulo }

const heading = "Thu Jan  7 12:00:00 2027\n"
const attributes = "\tAcct-Status-Type = Accounting-On\n\tNAS-IP-Address = 10.0.0.1\n"
const block = "{heading}{attributes}"
const restart: Entry = :event(:restart("10.0.0.1", noon))

fn parse(log: [u8], chunk_size: Int = 4096) -> List<Entry> {
  var parser = Parser(sao_paulo()), entries = List<Entry>()
  for chunk in log.chunks(chunk_size) { entries.append(parser.feed(chunk)) }
  entries + parser.finish()
}

test "a block ends at a blank line, at the next heading or with the log" {
  expect parse("{block}\n\n{block}{block}", each(1, 7, 4096)) == [restart, restart, restart]
  expect parse("") == []
}

test "comments, a byte-order mark and CR LF are allowed" {
  expect parse("\u{feff}# a = b\n{block}\n".replace("\n", "\r\n")) == [restart]
}

test "a block that has a Timestamp needs no date in its heading" {
  expect parse("{each("", "custom\n")}{attributes}Timestamp={noon}\n") == [restart]
}

test "a damaged block is reported by its line, and doesn't spoil the next" {
  expect parse("{block}\n{block}\tAcct-Inp\n\tA = 1\n{block}")
    == [restart, :damaged(5, :stray_line), restart]
  expect parse("nonsense\n\n{block}") == [:damaged(1, :missing(:status)), restart]
  expect parse("{block}\tNAS-IP-Address = 10.0.0.2\n") == [:damaged(1, :conflicting(:nas_address))]
}

test "a block whose last line is cut short isn't used" {
  expect parse("{block}\n{block}\tAcct-Input-Octets = 12") == [restart, :damaged(5, :cut_short)]
  expect parse("{block}\nThu Ja") == [restart, :damaged(5, :cut_short)]
}
