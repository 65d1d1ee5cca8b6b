test "tax is on the work less the discount" {
  parts = Terms { discount: 10, tax: 20 }.parts(10_500)
  expect parts == Parts { work: 10_500, discount: 1050, tax: 1890 } and parts.total() == 11_340
}

test "half a cent is rounded up, in the discount and in the tax" {
  expect Terms { discount: 50 }.total(0.05) == 0.02 and Terms { tax: 50 }.total(0.05) == 0.08
  expect Terms { discount: 49.99 }.total(0.01) == 0.01 and Terms { tax: 49.99 }.total(0.01) == 0.01
}

test "a full discount leaves nothing to pay, and full tax on the largest work fits" {
  largest = money.max_price * 9999
  expect Terms { discount: 100, tax: 100 }.total(largest) == 0
  expect Terms { tax: 100 }.total(largest) == largest * 2
}
