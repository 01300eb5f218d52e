// The lengths that are given for reground dies, in place of the die table's.

import ./die_table { Die, Millimeters }
import ./runs

// Each serial's length, in the order that they were given.
pub type Lengths = Map<Text, Millimeters>

// Whether `die` is the table's die, with the length that's given for it if there is one.
pub spec fn is_as_given(die: Die, listed: Die, given: Lengths) -> Bool {
  die.serial == listed.serial
    and die.bore == listed.bore
    and die.length == (given.get(listed.serial) else listed.length)
}

// Reads SERIAL=L. A serial may have an `=` of its own.
fn parse_one(text: Str) -> (Str, Millimeters)? {
  (serial, some(number)) = text.cut_last('=') else return none
  if serial.is_empty() { return none }
  (serial, Millimeters.units(try runs.parse_millionths(number)))
}

// Whether these are the lengths that the texts give, in their order, and no others.
spec fn are_read_from(lengths: Lengths, texts: [Text]) -> Bool {
  lengths.size == texts.size and every at, text in texts {
    parse_one(text) is some((serial, length))
      and lengths.keys()[at] == serial
      and lengths.get(serial) == length
  }
}

spec fn is_refused(at: Int, texts: [Text]) -> Bool {
  (serial, _) = parse_one(texts[at]) else return true
  any earlier in 0..at {
    parse_one(texts[earlier]) is some((other, _)) and other == serial
  }
}

// Returns none if one of them is bad, or if a serial is given twice.
pub fn parse(texts: [Text]) -> Lengths? {
  claim if result is some(given) { are_read_from(given, texts) }
  claim (result is none) == any at in 0..texts.size { is_refused(at, texts) }

  var lengths: Lengths = Map()
  for at, text in texts {
    invariant are_read_from(lengths, texts[..at])

    (serial, length) = try parse_one(text)
    if lengths.has(serial) { return none }
    lengths[serial] = length
  }

  lengths
}
