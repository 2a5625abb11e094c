fn mixture_for(amounts: [Int], if_over: F64) -> Mixture {
  Mixture(amounts.map(amount => Demand { amount, if_short: 1.0, if_over }))
}

test "ingredients are mixed in the proportions that cost the least" {
  var mixture = mixture_for([5, 7], 0.0)
  expect mixture.exceeds(11.9) and not mixture.exceeds(12.0)
  expect mixture.add([3, 1], 1.0) and mixture.add([1, 3], 1.0)
  expect mixture.exceeds(2.9) and not mixture.exceeds(3.0)
  expect mixture.prices().map(price => price.to_fixed(6)) == ["0.250000", "0.250000"]
  expect not mixture.add([2, 2], 1.0) and not mixture.add([2, 3], 1.5) and mixture.add([2, 3], 1.0)
}

test "a demand that's more than met is priced by what its surplus costs" {
  if_over = each(0.0, 0.25)
  var mixture = mixture_for([1, 4], if_over)
  expect mixture.add([2, 2], 1.0)
  expect mixture.prices() == [-if_over, 0.5 + if_over]
}
