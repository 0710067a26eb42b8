test "a truck's number has one spelling" {
  var words = Words(each("PB11AB1234", "pb-11-ab-1234", "  Pb11-AB1234\t"))
  expect words.number() == "PB11AB1234"
  words.end()
}

test "a number is made of letters and digits" {
  var words = Words(each("", "--", "PB.11", "ਪੰਜਾਬ"))
  expect words.number() fails Unexpected { .. }
}

test "weights and distances carry their units" {
  var words = Words("7.5t 0.001T 310KM")
  expect words.weight() == 7.5
  expect words.weight() == 0.001
  expect words.km() == 310
}

test "a weight is above zero, and is never rounded" {
  var words = Words(each("16", "t", "0t", "-1t", "16.0001t", "16km", "99999999999999999999t"))
  expect words.weight() fails Unexpected { .. }
}

test "a distance is a whole number above zero" {
  var words = Words(each("310", "km", "0km", "-5km", "1.5km", "99999999999999999999km"))
  expect words.km() fails Unexpected { .. }
}

test "bodies can be joined, and the rest of a line keeps its case" {
  var words = Words("Open/container/open open/ New   Delhi")
  expect words.bodies() == [:open, :container]
  expect words.bodies() fails Unexpected { found: some("open/"), .. }
  expect words.rest() == "New Delhi"
  expect words.is_empty()
}
