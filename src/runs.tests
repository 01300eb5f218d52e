const header = "melt: PP #2\nserial: A5\nbore_mm: 1.0\nbarrel_mm: 9.55\n"

test "a run has a header and readings" {
  expect parse("\u{feff}{header}\n# mm/min MPa\r\n  2 3.61\r\n5e1\t12.0000000001") == Run {
    header: Header { melt: "PP #2", serial: "A5", bore: 1, barrel: 9.55 },
    readings: [
      Reading { speed: 2, pressure: 3_610_000 },
      Reading { speed: 50, pressure: 12_000_000 },
    ],
  }
}

test "a reading is two numbers above zero" {
  line = each("2", "2 3 4", "2,5 3", "0 3", "2 0", "2 -3", "2 nan", "inf 3", "2 1e300", "1e-9 3")
  expect parse("{header}1 1\n{line}\n") fails :bad_reading(6)
}

test "every field is given once, before the readings" {
  expect parse("") fails :missing(:melt)
  expect parse(header.replace("A5", "") + "1 1") fails :missing(:serial)
  expect parse(header.replace("barrel_mm", "# barrel_mm") + "1 1") fails :missing(:barrel_mm)
  expect parse("{header}serial: A10\n1 1") fails :repeated(5, :serial)
  expect parse("{header}1 1\nserial: A10\n1 1") fails :late_field(6)
  expect parse("{header}temperature: 190\n1 1") fails :unknown_field(5)
  expect parse(header) fails :no_readings
}

test "a diameter is a number above zero" {
  bore = each("0", "-1", "1 mm", "1e99")
  expect parse(header.replace("1.0", bore) + "1 1") fails :not_a_diameter(:bore_mm)
  expect parse(header.replace("9.55", bore) + "1 1") fails :not_a_diameter(:barrel_mm)
}

test "numbers with six places are read exactly" (speed: u32, pressure: u32) {
  reading = Reading {
    speed: MillimetersPerMinute.units(Int(speed) + 1),
    pressure: Int(pressure) + 1,
  }

  expect parse("{header}{reading.speed} {reading.pressure}e-6").readings == [reading]
}

test "a repeated reading is kept each time" {
  expect parse("{header}2 3\n2 3\n# 2 4\n1 5\n2 3").readings.map(each => each.pressure / 1_000_000)
    == [3, 3, 5, 3]
}

test "a comment ends at a CR, and doesn't hide the readings after it" {
  run = parse("{header}1 3\n# second sweep\r16 12\r64 24\r")
  expect run.readings.map(each => each.speed) == [1, 16, 64]
}

table Ending | text: Str {
  lf         | "\n"
  cr_lf      | "\r\n"
  cr         | "\r"
}

test "a run reads the same however each of its lines ends" (endings: [Ending; 9]) {
  lines = header.lines() + ["# first", "1 3", " ", "# second", "4 6"]
  var text = ""
  for at, line in lines { text.add("{line}{endings[at].text}") }

  expect parse(text) == Run {
    header: Header { melt: "PP #2", serial: "A5", bore: 1, barrel: 9.55 },
    readings: [
      Reading { speed: 1, pressure: 3_000_000 },
      Reading { speed: 4, pressure: 6_000_000 },
    ],
  }

  expect parse("{text}oops") fails :bad_reading(10)
}

test "a damaged run is read or refused, without a panic" (position: u16, new_byte: u8?) {
  var bytes = copy "{header}2 3.61\n50 12\n".bytes
  index = Int(position) % bytes.size
  if new_byte is some(byte) { bytes[index] = byte } else { bytes.truncate(index) }
  run = parse(bytes.utf8_lossy()) catch _ { return }
  expect 1 <= run.readings.size <= 2
}
