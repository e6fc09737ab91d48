fn with_equal_weights(values: [Value?; 4]) -> [Neighbour; 4] {
  weight = full_weight / 4
  [
    Neighbour { value: values[0], weight },
    Neighbour { value: values[1], weight },
    Neighbour { value: values[2], weight },
    Neighbour { value: values[3], weight },
  ]
}

test "four valid neighbours give their mean" {
  expect blend(with_equal_weights([10.0, 20.0, 30.0, 40.0]), 1.0) == 25.0
}

test "a nodata neighbour is left out, and the other weights are rescaled" {
  expect blend(with_equal_weights([10.0, none, 20.0, 60.0]), 0.5) == 30.0
}

test "a weight that just reaches the threshold is enough" {
  half = with_equal_weights([10.0, none, none, 20.0])
  expect blend(half, 0.5) == 15.0
  expect blend(half, 0.5 + F64.epsilon()) is none
}

test "no threshold is low enough for a pixel with no valid neighbour" {
  expect blend(with_equal_weights([none, none, none, none]), 5e-324) is none
}

test "the largest values don't overflow" {
  most = F32.max_value()
  expect blend(with_equal_weights([most, most, most, most]), 1.0) == most
  expect blend(with_equal_weights([most, -most, most, -most]), 1.0) == 0.0
}

test "keeping a value in range never changes the quotient" (neighbours: [Neighbour; 4]) {
  var sum = 0.0, weight = 0.0
  for neighbour in neighbours {
    sum += F64(neighbour.value else continue) * F64(neighbour.weight)
    weight += F64(neighbour.weight)
  }

  expected: F32? = if weight > 0.0 { F32(sum / weight) } else { none }
  expect blend(neighbours, 1e-12) == expected
}
