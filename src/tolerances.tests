test "a tolerance is read like a run's numbers" {
  expect parse(each("2.5", "+2.5", "25e-1", "2.5000004")) == 2.5
  expect parse("0.0000006") == 0.000001
  expect parse("99.9999994") == 99.999999
}

test "a tolerance is above 0 and below 100, once it's rounded" {
  expect parse(each("0", "-2", "0.0000004", "100", "99.9999996", "1e300")) is none
  expect parse(each("", "2%", "2,5", "nan", "inf")) is none
}
