// Reads a run file, which is a header and then a piston speed and a pressure on each line:
//
//     melt: LDPE at 190 C
//     serial: D-105
//     bore_mm: 1.0
//     barrel_mm: 15
//     # mm/min  MPa
//     2.0       3.61

import ./die_table { Millimeters }

pub type Diameter = Millimeters where it > 0

pub type MillimetersPerMinute = Decimal(6)
pub type Speed = MillimetersPerMinute where it > 0

pub type Pascals = Int where it > 0
pub type Millionths = Int where it > 0

pub data Header { melt: Text, serial: Text, bore: Diameter, barrel: Diameter }
pub data Reading { speed: Speed, pressure: Pascals }
pub data Run { header: Header, readings: List<Reading> }

pub type Field = melt | serial | bore_mm | barrel_mm

pub type Mistake =
  | unknown_field(line: Int)
  | repeated(line: Int, Field)
  | late_field(line: Int)
  | bad_reading(line: Int)
  | missing(Field)
  | not_a_diameter(Field)
  | no_readings

// Reads a positive number in millionths. It rounds as die_table.c does, so that a bore which is
// written alike in a header and in the die table always agrees.
pub fn parse_millionths(text: Str) -> Millionths? {
  number = try text.to_float()
  Millionths.of(try (number * 1e6).round().to_int())
}

fn parse_reading(line: Str) -> Reading? {
  [speed, pressure] = line.words().list() else return none
  Reading {
    speed: MillimetersPerMinute.units(try parse_millionths(speed)),
    pressure: try parse_millionths(pressure),
  }
}

fn text_of(fields: Map<Field, Text>, field: Field) -> Text {
  text = fields.get(field) else fail Mistake.missing(field)
  if text.is_empty() { fail Mistake.missing(field) }
  text
}

fn diameter_of(fields: Map<Field, Text>, field: Field) -> Diameter {
  units = parse_millionths(text_of(fields, field)) else fail Mistake.not_a_diameter(field)
  Millimeters.units(units)
}

spec fn is_skipped(line: Str) -> Bool { line.trim().is_empty() or line.trim().starts_with("#") }

// Every line that isn't blank, a comment or part of the header has to be a reading.
spec fn reading_lines(lines: [Str]) -> [Str] {
  lines.filter(line => not is_skipped(line) and not line.trim().has(':'))
}

spec fn are_read_from(readings: [Reading], lines: [Str]) -> Bool {
  readings.size == lines.size
    and every i, line in lines { parse_reading(line.trim()) == readings[i] }
}

spec fn names_field(line: Str, field: Field) -> Bool {
  not is_skipped(line) and line.trim().cut(':') is (name, some(_)) and name.trim() == field.name
}

spec fn has_value(line: Str, value: Str) -> Bool {
  line.trim().cut(':') is (_, some(rest)) and rest.trim() == value
}

// Whether a line gives this value for this field, and no line gives another.
spec fn is_given(field: Field, value: Str, lines: [Str]) -> Bool {
  lines.any(line => names_field(line, field)) and every line in lines {
    if names_field(line, field) { has_value(line, value) }
  }
}

spec fn is_diameter_given(field: Field, diameter: Diameter, lines: [Str]) -> Bool {
  any value: Text {
    is_given(field, value, lines) and parse_millionths(value) == diameter.units
  }
}

pub fn parse(text: Str) -> Run {
  spec all_lines = text.trim_prefix("\u{feff}").lines().flat_map(line => line.split_text("\r"))
  claim if succeeds { are_read_from(result.readings, reading_lines(all_lines)) }
  claim if succeeds {
    is_given(:melt, result.header.melt, all_lines)
      and is_given(:serial, result.header.serial, all_lines)
      and is_diameter_given(:bore_mm, result.header.bore, all_lines)
      and is_diameter_given(:barrel_mm, result.header.barrel, all_lines)
  }

  var fields = Map<Field, Text>(), readings = List<Reading>()

  // A line may end in CR alone too, or a comment would hide the readings after it.
  lines = text.trim_prefix("\u{feff}").lines().flat_map(line => line.split_text("\r"))
  for index, untrimmed in lines {
    invariant are_read_from(readings, reading_lines(lines[..index]))
    invariant every field, value in fields { is_given(field, value, lines[..index]) }
    invariant every field: Field {
      fields.has(field) or not lines[..index].any(line => names_field(line, field))
    }

    line = untrimmed.trim()
    number = index + 1

    // A comment takes a whole line, or the melts "PP #1" and "PP #2" would be taken for one.
    if line.is_empty() or line.starts_with("#") { continue }

    if line.cut(':') is (name, some(value)) {
      field = Field.from_name(name.trim()) else fail Mistake.unknown_field(number)
      if not readings.is_empty() { fail Mistake.late_field(number) }
      if fields.has(field) { fail Mistake.repeated(number, field) }
      fields[field] = value.trim()
    } else {
      readings.push(parse_reading(line) else fail Mistake.bad_reading(number))
    }
  }

  header = Header {
    melt: text_of(fields, :melt),
    serial: text_of(fields, :serial),
    bore: diameter_of(fields, :bore_mm),
    barrel: diameter_of(fields, :barrel_mm),
  }

  if readings.is_empty() { fail Mistake.no_readings }
  Run { header, readings }
}
