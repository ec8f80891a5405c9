// What each subscriber pays for a billing period.
import ./spreadsheets

pub type Reais = Decimal(2)
pub type Fee = Reais where 0 <= it <= 999_999_999.99

// Returns the fees by subscriber.
pub fn parse(file: [u8]) -> Map<Text, Fee> {
  var fees = Map<Text, Fee>()
  spreadsheets.each_row(file, ["subscriber", "fee"], row => {
    subscriber = row.cells[0]
    if subscriber.is_blank() { fail row.mistake("the subscriber is blank") }
    if fees.has(subscriber) { fail row.mistake("this subscriber already has a plan") }
    fees[subscriber] =
      parse_fee(row.cells[1]) else fail row.mistake("the fee has to be an amount such as 99.90")
  })

  fees
}

fn parse_fee(cell: Str) -> Fee? {
  with_point = cell.replace(",", ".")
  (whole, fraction) = with_point.cut('.')
  if not is_digits(whole, 9) { return none }
  if fraction is some(centavos) and not is_digits(centavos, 2) { return none }
  Fee.of(try Reais.read(with_point))
}

fn is_digits(text: Str, most: Int) -> Bool {
  1 <= text.size <= most and text.bytes.all(byte => byte.is_digit())
}
