// Joins a run to its die's calibration, and puts each of its readings on the grid of shear rates.

import math { pi }
import ./die_table { Die, Millimeters }
import ./lengths { Lengths, is_as_given }
import ./refusals { Refusal }
import ./runs { Diameter, Header, Reading, Run, Speed }

const steps_per_decade = 100.0

// A run's header, with the name of its file and the die that it was measured on.
pub type Setup { pub readonly name: Text, pub readonly header: Header, pub readonly die: Die }
  claim @header.serial == @die.serial and @header.bore == @die.bore
  claim 0 < @die.bore < @die.length
  claim @header.barrel > @die.bore

pub type Sample {
  pub readonly setup: Frozen<Setup>,
  pub readonly reading: Reading,
  pub readonly step: Int,
}
  // The step is 100 log10 of the apparent rate, rounded.
  claim (100.0 * @apparent_rate().log10()).round().to_int() == @step

// Samples are only combined if they have the same condition.
pub data Condition { melt: Text, bore: Millimeters, step: Int }
pub Condition is Ordered

pub fn of_run(name: Str, run: Run, listed: Die, given: Lengths = Map()) -> List<Sample> {
  proved require 0 < listed.bore < listed.length
  spec disagrees = run.header.serial != listed.serial or run.header.bore != listed.bore
  spec is_too_short = given.get(listed.serial) is some(length) and length <= listed.bore
  spec is_narrow = run.header.barrel <= listed.bore
  spec is_too_long = given.get(listed.serial) is some(length) and length > listed.length
  claim fails == (disagrees or is_too_short or is_narrow or is_too_long)

  // A header that disagrees is refused for that, whatever its barrel or the given length.
  claim if fails refusal {
    match refusal {
      :wrong_serial(in_header, serial) =>
        in_header == run.header.serial and serial == listed.serial and in_header != serial
      :wrong_bore(serial, in_header, bore) => serial == run.header.serial == listed.serial
        and in_header == run.header.bore
        and bore == listed.bore
        and in_header != bore
      :too_short(serial, length, bore) => not disagrees
        and serial == listed.serial
        and given.get(serial) == length
        and bore == listed.bore
        and length <= bore
      :narrow_barrel(barrel, bore) => not disagrees
        and not is_too_short
        and barrel == run.header.barrel
        and bore == listed.bore
        and barrel <= bore
      :too_long(serial, length, limit) => not disagrees
        and not is_narrow
        and serial == listed.serial
        and given.get(serial) == length
        and limit == listed.length
        and limit < length
      :unreadable(_) | :malformed(_) | :no_die(_, _) | :copy_of(_) => false
    }
  }

  claim if succeeds {
    result.map(sample => sample.reading) == run.readings and every sample in result {
      sample.setup.name == name
        and sample.setup.header == run.header
        and is_as_given(sample.setup.die, listed, given)
    }
  }

  Header { serial, bore, barrel, .. } = run.header
  if serial != listed.serial { fail Refusal.wrong_serial(serial, listed.serial) }
  if bore != listed.bore { fail Refusal.wrong_bore(serial, bore, listed.bore) }
  die = Die { ..listed, length: given.get(serial) else listed.length }
  if die.length <= bore { fail Refusal.too_short(serial, die.length, bore) }
  if barrel <= bore { fail Refusal.narrow_barrel(barrel, bore) }
  if die.length > listed.length { fail Refusal.too_long(serial, die.length, listed.length) }

  setup = Frozen.of(Setup { name, header: run.header, die })
  run.readings.map(reading => {
    rate = apparent_rate(reading.speed, barrel, bore)
    Sample { setup, reading, step: nearest_step(rate) }
  })
}

// The textbook's 32 Q / (pi bore^3), where Q is the volume that the piston sweeps in a second.
spec fn newtonian_rate(speed: F64, barrel: F64, bore: F64) -> F64 {
  flow = speed / 60.0 * (pi * barrel * barrel / 4.0)
  32.0 * flow / (pi * bore * bore * bore)
}

// The wall shear rate of a Newtonian fluid, in 1/s.
fn apparent_rate(speed: Speed, barrel: Diameter, bore: Diameter) -> F64 {
  spec exact = newtonian_rate(F64(speed), F64(barrel), F64(bore))
  tested claim (result - exact).abs() <= 1e-12 * exact

  (barrel_mm, bore_mm) = (F64(barrel), F64(bore))
  8.0 * (F64(speed) / 60.0) * (barrel_mm * barrel_mm) / (bore_mm * bore_mm * bore_mm)
}

fn nearest_step(rate: F64) -> Int {
  (steps_per_decade * rate.log10()).round().to_int() else panic("a rate is positive and finite")
}

pub fn Sample.apparent_rate(self) -> F64 {
  // It's 8 v barrel^2 / bore^3, for the run's own barrel and the calibrated bore.
  spec per_second = F64(@reading.speed) / 60.0
  spec barrel = F64(@setup.header.barrel)
  spec bore = F64(@setup.die.bore)
  claim identical(result, 8.0 * per_second * (barrel * barrel) / (bore * bore * bore))

  apparent_rate(@reading.speed, @setup.header.barrel, @setup.header.bore)
}

pub fn Sample.condition(self) -> Condition {
  Condition { melt: @setup.header.melt, bore: @setup.die.bore, step: @step }
}
