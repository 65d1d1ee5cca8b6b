// Exact amounts of money, and how they're written for people.

pub type Money = Decimal(2)

// With this limit on a whole price list, no total can overflow at any screen count.
pub const max_price: Money = 1_000_000_000_000

pub type Price = Money where 0 <= it <= max_price

// Writes an amount such as $1,250.00 or -$40.50.
pub fn format(amount: Money, currency: Str) -> Text {
  sign = if amount < 0 { "-" } else { "" }
  "{sign}{currency}{amount.abs().text().with_commas()}"
}

// Like `format`, but an increase has a plus sign.
pub fn format_change(amount: Money, currency: Str) -> Text {
  if amount > 0 { "+{format(amount, currency)}" } else { format(amount, currency) }
}

expect format(1250, "$") == "$1,250.00"
expect format_change(1250, "€") == "+€1,250.00"
expect format_change(-40.5, "$") == "-$40.50"
expect format_change(0, "$") == "$0.00"
