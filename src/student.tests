test "critical values match those that mpmath finds with 50 digits" {
  references = [
    (0.95, 1, 12.706204736174694),
    (0.95, 2, 4.302652729749462),
    (0.95, 5, 2.5705818356363146),
    (0.95, 30, 2.0422724563012378),
    (0.9, 14, 1.7613101357748921),
    (0.99, 7, 3.4994832973504932),
    (0.5, 3, 0.7648923284043453),
    (0.001, 10, 0.0012849894064565898),
    (0.999999, 1, 636619.7723487513),
    (0.999999999999, 40, 10.229419138485204),
    (0.9, 1999, 1.6456162481872627),
    (0.95, 2000, 1.9611508260994377),
    (0.999999999999, 2001, 7.17695217814112),
    (0.95, 2001, 1.961150232622441),
    (0.95, 1000000, 1.9599663568141066),
  ]

  for (confidence, degrees, expected) in references {
    expect critical_value(confidence, degrees).is_near(expected, 1e-10 * expected)
  }
}

test "each added degree of freedom narrows the interval, across the change of method too" {
  confidence = each(0.5, 0.92, 0.999)
  values = List.filled_by(series_threshold + 10, i => critical_value(confidence, i + 1))
  for i in 1..values.size { expect values[i] < values[i - 1] }
}

test "the most extreme confidence levels have critical values" {
  degrees = each(1, 2, 2000, 2001, Int.max_value())
  expect 8.0 < critical_value(F64(1).nextafter(0.0), degrees) < 6e15
  expect critical_value(1e-300, degrees).is_near(0.0, 1e-15)
}

test "p-values match those that mpmath finds with 50 digits, down to 1e-100" {
  references = [
    (1.0, 1, 0.5),
    (6e99, 1, 1.06103295395e-100),
    (1e50, 2, 1.0e-100),
    (1e-9, 5, 0.999999999241),
    (0.177, 19, 0.861381577701),
    (1.6, 19, 0.126095109187),
    (1.7, 19, 0.105443266588),
    (5.848, 19, 1.24162773964e-5),
    (700000.0, 19, 2.22919437281e-100),
    (98.0, 100, 3.59351900656e-101),
    (1.7, 2000, 0.0892864092171),
    (1.75, 2000, 0.0802716598882),
    (23.9, 2000, 2.94939247036e-111),
    (0.5, 2001, 0.617130055916),
    (1.75, 2001, 0.0802715832526),
    (23.9, 2001, 2.90668501315e-111),
    (21.8, 10000, 5.65895268356e-103),
    (1.75, 999999, 0.0801186204169),
    (21.3, 999999, 1.19540905968e-100),
    (3.0, 1000000000000, 0.00269979606333),
    (21.3, 1000000000000, 1.1352112911e-100),
  ]

  for (t, degrees, expected) in references {
    expect p_value(t, degrees).is_near(expected, 1e-8 * expected)
    expect p_value(-t, degrees) == p_value(t, degrees)
  }
}

test "a p-value falls from 1 to 0 as t grows" {
  degrees = each(1, 2, 19, 2000, 2001, 1_000_000, Int.max_value())
  values = List.filled_by(5000, i => p_value((F64(i - 40) / 4.0).exp2(), degrees))
  expect p_value(0.0, degrees) == 1.0 and values[0] < 1.0 and values.last() == 0.0
  for i in 1..values.size { expect values[i] <= values[i - 1] }
}

test "a critical value's p-value is what its confidence level leaves" {
  (confidence, degrees) = (each(0.01, 0.95, 0.999999), each(1, 7, 2000, 2001, 50_000))
  left = 1.0 - confidence
  expect p_value(critical_value(confidence, degrees), degrees).is_near(left, 1e-9 * left)
}
