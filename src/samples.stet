// Joins a run to its die's calibration, and puts each of its readings on the grid of shear rates.

import math { pi }
import ./die_table { Die, Millimeters }
import ./lengths { Lengths, is_as_given }
import ./runs { Diameter, Header, Reading, Run, Speed }

const steps_per_decade = 100.0

// A run's header, with the name of its file and the die that it was measured on.
pub type Setup { pub readonly name: Text, pub readonly header: Header, pub readonly die: Die }
  claim @header.serial == @die.serial and @header.bore == @die.bore
  claim 0 < @die.bore < @die.length
  claim @header.barrel > @die.bore

pub type Sample {
  pub readonly setup: Frozen<Setup>,
  pub readonly reading: Reading,
  pub readonly step: Int,
}
  // The step is 100 log10 of the apparent rate, rounded.
  claim (100.0 * @apparent_rate().log10()).round().to_int() == @step

// Samples are only combined if they have the same condition.
pub data Condition { melt: Text, bore: Millimeters, step: Int }
pub Condition is Ordered

// Why a run can't be on its die. The first that applies is given.
pub type Mismatch =
  | serial(Text)            // The calibration has this serial, and the header doesn't.
  | bore(Millimeters)       // The calibration has this bore, and the header doesn't.
  | too_short(Millimeters)  // The die is given this length, which isn't longer than its bore.
  | narrow_barrel           // The barrel isn't wider than the bore.
  // The die is given a length that's longer than the table's.
  | too_long(given: Millimeters, listed: Millimeters)

pub fn of_run(name: Str, run: Run, listed: Die, given: Lengths = Map()) -> List<Sample> {
  proved require 0 < listed.bore < listed.length
  spec disagrees = run.header.serial != listed.serial or run.header.bore != listed.bore
  spec is_too_short = given.get(listed.serial) is some(length) and length <= listed.bore
  spec is_narrow = run.header.barrel <= listed.bore
  spec is_too_long = given.get(listed.serial) is some(length) and length > listed.length
  claim fails == (disagrees or is_too_short or is_narrow or is_too_long)

  // A header that disagrees is refused for that, whatever its barrel or the given length.
  claim if fails mismatch {
    match mismatch {
      :serial(serial) => serial == listed.serial and run.header.serial != serial
      :bore(bore) => run.header.serial == listed.serial and bore == listed.bore and disagrees
      :too_short(length) => not disagrees and is_too_short and given.get(listed.serial) == length
      :narrow_barrel => not disagrees and not is_too_short and is_narrow
      :too_long(length, limit) => not disagrees
        and not is_narrow
        and given.get(listed.serial) == length
        and limit == listed.length
        and limit < length
    }
  }

  claim if succeeds {
    result.map(sample => sample.reading) == run.readings and every sample in result {
      sample.setup.name == name
        and sample.setup.header == run.header
        and is_as_given(sample.setup.die, listed, given)
    }
  }

  if run.header.serial != listed.serial { fail Mismatch.serial(listed.serial) }
  if run.header.bore != listed.bore { fail Mismatch.bore(listed.bore) }
  die = Die { ..listed, length: given.get(listed.serial) else listed.length }
  if die.length <= die.bore { fail Mismatch.too_short(die.length) }
  if run.header.barrel <= die.bore { fail Mismatch.narrow_barrel }
  if die.length > listed.length { fail Mismatch.too_long(die.length, listed.length) }

  setup = Frozen.of(Setup { name, header: run.header, die })
  run.readings.map(reading => {
    rate = apparent_rate(reading.speed, run.header.barrel, run.header.bore)
    Sample { setup, reading, step: nearest_step(rate) }
  })
}

// The textbook's 32 Q / (pi bore^3), where Q is the volume that the piston sweeps in a second.
spec fn newtonian_rate(speed: F64, barrel: F64, bore: F64) -> F64 {
  flow = speed / 60.0 * (pi * barrel * barrel / 4.0)
  32.0 * flow / (pi * bore * bore * bore)
}

// The wall shear rate of a Newtonian fluid, in 1/s.
fn apparent_rate(speed: Speed, barrel: Diameter, bore: Diameter) -> F64 {
  spec exact = newtonian_rate(F64(speed), F64(barrel), F64(bore))
  tested claim (result - exact).abs() <= 1e-12 * exact

  (barrel_mm, bore_mm) = (F64(barrel), F64(bore))
  8.0 * (F64(speed) / 60.0) * (barrel_mm * barrel_mm) / (bore_mm * bore_mm * bore_mm)
}

fn nearest_step(rate: F64) -> Int {
  (steps_per_decade * rate.log10()).round().to_int() else panic("a rate is positive and finite")
}

pub fn Sample.apparent_rate(self) -> F64 {
  // It's 8 v barrel^2 / bore^3, for the run's own barrel and the calibrated bore.
  spec per_second = F64(@reading.speed) / 60.0
  spec barrel = F64(@setup.header.barrel)
  spec bore = F64(@setup.die.bore)
  claim identical(result, 8.0 * per_second * (barrel * barrel) / (bore * bore * bore))

  apparent_rate(@reading.speed, @setup.header.barrel, @setup.header.bore)
}

pub fn Sample.condition(self) -> Condition {
  Condition { melt: @setup.header.melt, bore: @setup.die.bore, step: @step }
}
