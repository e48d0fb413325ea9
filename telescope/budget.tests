test "an undemanding draw uses the poorest conditions first" {
  var free = Budget.of([(:dark_steady, 60), (:gray_poor, 60), (:bright_poor, 60)])
  expect free.draw(:bright_poor, 90) == Budget.of([(:bright_poor, 60), (:gray_poor, 30)])
  expect free == Budget.of([(:dark_steady, 60), (:gray_poor, 30)])
}

test "a draw leaves conditions that won't do, even if it falls short" {
  var free = Budget.of([(:dark_poor, 60), (:bright_steady, 60), (:dark_average, 10)])
  expect free.draw(:gray_average, 90) == Budget.of([(:dark_average, 10)])
  expect free.total() == 120
}

test "between equally poor conditions, the darker sky is spared" {
  var free = Budget.of([(:dark_poor, 60), (:gray_average, 60), (:bright_steady, 60)])
  expect free.draw(:bright_poor, 70) == Budget.of([(:bright_steady, 60), (:gray_average, 10)])
}
