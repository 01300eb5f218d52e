// Joins a run to its die's calibration, and puts each of its readings on the grid of shear rates.

import ./die_table { Die, Millimeters }
import ./runs { Diameter, Header, Reading, Run, Speed }

const steps_per_decade = 100.0

// A run's header, with the die that it was measured on.
pub type Setup { pub readonly header: Header, pub readonly die: Die }
  claim @header.serial == @die.serial and @header.bore == @die.bore

pub type Sample {
  pub readonly setup: Frozen<Setup>,
  pub readonly reading: Reading,
  pub readonly step: Int,
}
  // The step is 100 log10 of the apparent rate, rounded.
  claim (100.0 * @apparent_rate().log10()).round().to_int() == @step

// Samples are only combined if they have the same condition.
pub data Condition { melt: Text, bore: Millimeters, step: Int }
pub Condition is Ordered

// How a run's header disagrees with its die's calibration, and what the calibration says.
pub type Mismatch = serial(Text) | bore(Millimeters)

pub fn of_run(run: Run, die: Die) -> List<Sample> {
  claim fails == (run.header.serial != die.serial or run.header.bore != die.bore)
  claim if succeeds {
    result.map(sample => sample.reading) == run.readings and every sample in result {
      sample.setup.header == run.header and sample.setup.die == die
    }
  }

  if run.header.serial != die.serial { fail Mismatch.serial(die.serial) }
  if run.header.bore != die.bore { fail Mismatch.bore(die.bore) }
  setup = Frozen.of(Setup { header: run.header, die })
  run.readings.map(reading => {
    rate = apparent_rate(reading.speed, run.header.barrel, run.header.bore)
    Sample { setup, reading, step: nearest_step(rate) }
  })
}

// The wall shear rate of a Newtonian fluid, in 1/s. That's 32 Q / (pi bore^3), where the piston
// drives a flow Q of speed * pi barrel^2 / 4.
fn apparent_rate(speed: Speed, barrel: Diameter, bore: Diameter) -> F64 {
  8.0 * (F64(speed) / 60.0) * F64(barrel).powi(2) / F64(bore).powi(3)
}

fn nearest_step(rate: F64) -> Int {
  (steps_per_decade * rate.log10()).round().to_int() else panic("a rate is positive and finite")
}

pub fn Sample.apparent_rate(self) -> F64 {
  apparent_rate(@reading.speed, @setup.header.barrel, @setup.header.bore)
}

pub fn Sample.condition(self) -> Condition {
  Condition { melt: @setup.header.melt, bore: @setup.die.bore, step: @step }
}
