// The Bagley correction. At one shear rate, pressure is a straight line in a die's length:
//
//     pressure = entrance pressure + 4 * wall stress * length / bore

import big { Integer }
import ./die_table { Die }
import ./samples { Condition, Sample }

const zero = Integer.from_int(0)

// One shear rate of a melt, with its entrance pressure removed. Pressures are in pascals.
pub type Point {
  pub readonly condition: Condition,
  pub readonly samples: List<Sample>,
  pub readonly dies: List<Die>,
  pub readonly apparent_rate: F64,
  pub readonly entrance_pressure: F64,
  pub readonly wall_stress: F64,
}
  claim every sample in @samples {
    sample.setup.header.melt == @condition.melt
      and sample.setup.die.bore == @condition.bore
      and sample.step == @condition.step
  }
  claim are_dies_of(@dies, @samples)
  claim every die in @dies { die.bore == @condition.bore and 0 < die.bore < die.length }
  claim has_two_lengths(@samples)
  claim entrance_numerator(@samples) >= 0

pub type Problem = one_length | negative_entrance(pascals: F64) | no_wall_stress

spec fn are_dies_of(dies: [Die], samples: [Sample]) -> Bool {
  (every sample in samples { dies.has(sample.setup.die) }) and every die in dies {
    any sample in samples { sample.setup.die == die }
  }
}

spec fn has_two_lengths(samples: [Sample]) -> Bool {
  any a in samples {
    any b in samples {
      a.setup.die.serial != b.setup.die.serial and a.setup.die.length != b.setup.die.length
    }
  }
}

// The least-squares intercept is this over a positive number, so it has the same sign.
spec fn entrance_numerator(samples: [Sample]) -> Int {
  samples.sum(s => pressure_of(s)) * samples.sum(s => length_of(s) * length_of(s))
    - samples.sum(s => length_of(s)) * samples.sum(s => length_of(s) * pressure_of(s))
}

spec fn length_of(sample: Sample) -> Int { sample.setup.die.length.units }
spec fn pressure_of(sample: Sample) -> Int { sample.reading.pressure }

// The line pressure = (intercept + slope * length) / divisor. It's exact, since with floats an
// entrance pressure of zero would come out negative about half of the time.
type Line { intercept: Integer, slope: Integer, divisor: Integer }

fn least_squares(samples: [Sample]) -> Line {
  claim result.intercept.value() == entrance_numerator(samples)

  var sum_x = zero, sum_y = zero, sum_xx = zero, sum_xy = zero
  for at, sample in samples {
    invariant sum_x.value() == samples[..at].sum(s => length_of(s))
    invariant sum_y.value() == samples[..at].sum(s => pressure_of(s))
    invariant sum_xx.value() == samples[..at].sum(s => length_of(s) * length_of(s))
    invariant sum_xy.value() == samples[..at].sum(s => length_of(s) * pressure_of(s))

    x = Integer.from_int(sample.setup.die.length.units)
    y = Integer.from_int(sample.reading.pressure)
    sum_x = sum_x.add(x)
    sum_y = sum_y.add(y)
    sum_xx = sum_xx.add(x.mul(x))
    sum_xy = sum_xy.add(x.mul(y))
  }

  Line {
    intercept: sum_y.mul(sum_xx).sub(sum_x.mul(sum_xy)),
    slope: sum_xy.mul_int(samples.size).sub(sum_x.mul(sum_y)),
    divisor: sum_xx.mul_int(samples.size).sub(sum_x.mul(sum_x)),
  }
}

fn quotient(dividend: Integer, divisor: Integer) -> F64 {
  dividend.divide_to_float(divisor) else panic("with two lengths, a line is finite")
}

// Returns each die once, shortest first.
pub fn dies_of(samples: [Sample]) -> List<Die> {
  claim are_dies_of(result, samples)

  dies = Set.of(samples.map(sample => sample.setup.die))
  dies.keys().sorted_by(die => (die.length, die.serial[..]))
}

// The rates within a step may differ a little, so this is their geometric mean.
pub fn mean_rate(samples: [Sample]) -> F64 {
  require not samples.is_empty()

  (samples.sum(sample => sample.apparent_rate().ln()) / F64(samples.size)).exp()
}

pub fn correct(condition: Condition, samples: [Sample]) -> Point {
  proved require every sample in samples { sample.condition() == condition }
  claim if succeeds { result.condition == condition and result.samples == samples }
  claim (fails Problem.one_length) == not has_two_lengths(samples)
  claim (fails Problem.negative_entrance(_))
    == (has_two_lengths(samples) and entrance_numerator(samples) < 0)

  dies = dies_of(samples)
  if not dies.any(a => dies.any(b => a.serial != b.serial and a.length != b.length)) {
    fail Problem.one_length
  }

  line = least_squares(samples)
  entrance_pressure = quotient(line.intercept, line.divisor)
  if line.intercept.compare(zero) < 0 { fail Problem.negative_entrance(entrance_pressure) }
  if line.slope.compare(zero) <= 0 { fail Problem.no_wall_stress }

  Point {
    condition,
    samples,
    dies,
    apparent_rate: mean_rate(samples),
    entrance_pressure,
    wall_stress: quotient(line.slope.mul_int(condition.bore.units), line.divisor) / 4.0,
  }
}
