test "critical values match those that mpmath finds with 50 digits" {
  references = [
    (0.95, 1, 12.706204736174694),
    (0.95, 2, 4.302652729749462),
    (0.95, 5, 2.5705818356363146),
    (0.95, 30, 2.0422724563012378),
    (0.9, 14, 1.7613101357748921),
    (0.99, 7, 3.4994832973504932),
    (0.5, 3, 0.7648923284043453),
    (0.001, 10, 0.0012849894064565898),
    (0.999999, 1, 636619.7723487513),
    (0.999999999999, 40, 10.229419138485204),
    (0.9, 1999, 1.6456162481872627),
    (0.95, 2000, 1.9611508260994377),
    (0.999999999999, 2001, 7.17695217814112),
    (0.95, 2001, 1.961150232622441),
    (0.95, 1000000, 1.9599663568141066),
  ]

  for (confidence, degrees, expected) in references {
    expect critical_value(confidence, degrees).is_near(expected, 1e-10 * expected)
  }
}

test "each added degree of freedom narrows the interval, across the change of method too" {
  confidence = each(0.5, 0.92, 0.999)
  values = List.filled_by(series_threshold + 10, i => critical_value(confidence, i + 1))
  for i in 1..values.size { expect values[i] < values[i - 1] }
}

test "the most extreme confidence levels have critical values" {
  degrees = each(1, 2, 2000, 2001, Int.max_value())
  expect 8.0 < critical_value(F64(1).nextafter(0.0), degrees) < 6e15
  expect critical_value(1e-300, degrees).is_near(0.0, 1e-15)
}
