test "ingredients are mixed in the proportions that take the least in all" {
  var mixture = Mixture([5, 7])
  expect mixture.exceeds(11.9) and not mixture.exceeds(12.0)
  expect mixture.add([3, 1]) and mixture.add([1, 3])
  expect mixture.exceeds(2.9) and not mixture.exceeds(3.0)
  expect mixture.prices().map(price => price.to_fixed(6)) == ["0.250000", "0.250000"]
  expect not mixture.add([2, 2]) and mixture.add([2, 3])
}

test "a demand that's more than met has no price" {
  var mixture = Mixture([1, 4])
  expect mixture.add([2, 2])
  expect mixture.prices() == [0.0, 0.5]
}
