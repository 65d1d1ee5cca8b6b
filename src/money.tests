test "an amount is read just when its commas, if it has any, mark all of its thousands" {
  (sign, digits, cents) = (each("", "+"), "1234567"[..each(1..=7)], each("", ".50"))

  // Each bit puts a comma in one of the places before, between or after the digits.
  commas = each(0..1 << (digits.size + 1))
  var whole = ""
  for at in 0..=digits.size {
    if ((commas >> at) & 1) == 1 { whole.push(',') }
    if at < digits.size { whole.add(digits[at..at + 1]) }
  }

  amount = parse("{sign}{whole}{cents}")
  if commas == 0 or whole == digits.with_commas() {
    expect amount is some(price) and price == Money.read("{digits}{cents}")
  } else {
    expect amount is none
  }
}
