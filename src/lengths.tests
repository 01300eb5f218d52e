test "a length is read like a run's numbers" {
  expect parse_one(each("D20=18.5", "D20=+18.5", "D20=185e-1", "D20=18.5000004")) == ("D20", 18.5)
  expect parse_one("D20=0.0000006") == ("D20", 0.000001)
}

test "a value is split at its last equals sign" {
  expect parse_one("L/D=20=18") == ("L/D=20", 18)
  expect parse_one("==18") == ("=", 18)
}

test "a length needs a serial, and a number that's above zero once it's rounded" {
  expect parse_one(each("", "D20", "18", "=18", "=", "D20=", "D20=18=")) is none
  number = each("0", "-18", "0.0000004", "18mm", "18,5", "nan", "inf", "1e300")
  expect parse_one("D20={number}") is none
}

test "lengths keep their order, and their serials' case" {
  lengths = parse(["D30=27.5", "D20=18", "d20=17"]) else panic("they're all good")
  expect lengths.keys() == ["D30", "D20", "d20"]
  expect lengths.values() == [27.5, 18, 17]
  expect parse([])?.size == 0
}

test "a bad length or a repeated serial spoils them all" {
  expect parse(["D20=18", "D30=27", each("D10", "D20=18", "D20=17")]) is none
}
