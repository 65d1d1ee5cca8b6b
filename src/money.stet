// Exact amounts of money, and how they're written for people.

pub type Money = Decimal(2)

// With this limit on a whole price list, no total can overflow at any screen count.
pub const max_price: Money = 1_000_000_000_000

pub type Price = Money where 0 <= it <= max_price

// Writes an amount such as $1,250.00 or -$40.50.
pub fn format(amount: Money, currency: Str) -> Text {
  sign = if amount < 0 { "-" } else { "" }
  "{sign}{currency}{amount.abs().text().with_commas()}"
}

// Like `format`, but an increase has a plus sign.
pub fn format_change(amount: Money, currency: Str) -> Text {
  if amount > 0 { "+{format(amount, currency)}" } else { format(amount, currency) }
}

// Reads an amount such as 85,000.50. Commas have to mark thousands and the point cents, so that
// 850,50 isn't taken for 85,050, or 85.000 for 85.
pub fn parse(typed: Str) -> Price? {
  (whole, fraction) = typed.cut('.')
  if fraction is some(cents) and (cents.size > 2 or cents.has(',')) { return none }
  (leading, rest) = whole.cut(',')
  if rest is some(thousands) {
    if leading.bytes.count(byte => byte.is_digit()) is not 1..=3 { return none }
    if thousands.split(',').any(group => group.size != 3) { return none }
  }

  Price.of(try Money.read(typed.replace(",", "")))
}

expect parse("1,085,000.50") == 1_085_000.50
expect ["850,50", "85.000", "1.,5", "-1", "", "1000000000001"].all(typed => parse(typed) is none)
expect format(1250, "$") == "$1,250.00"
expect format_change(1250, "€") == "+€1,250.00"
expect format_change(-40.5, "$") == "-$40.50"
expect format_change(0, "$") == "$0.00"
