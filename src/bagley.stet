// The Bagley correction. At one shear rate, pressure is a straight line in a die's length:
//
//     pressure = entrance pressure + 4 * wall stress * length / bore

part certainty, outliers, proofs/bagley

import big { Integer }
import ./die_table { Die }
import ./samples { Condition, Sample }
import ./tolerances { Tolerance }

const zero = Integer.from_int(0)

// The exact value is proved not to be negative. Its rounding to a float isn't, so that's checked.
pub type EntrancePressure = F64 where it >= 0.0

// One shear rate of a melt, with its entrance pressure removed. Pressures are in pascals.
pub type Point {
  pub readonly condition: Condition,
  pub readonly samples: List<Sample>,
  pub readonly dies: List<Die>,
  pub readonly apparent_rate: F64,
  pub readonly entrance_pressure: EntrancePressure,
  pub readonly wall_stress: F64,
}
  claim every sample in @samples {
    sample.setup.header.melt == @condition.melt
      and sample.setup.die.bore == @condition.bore
      and sample.step == @condition.step
  }
  claim are_dies_of(@dies, @samples)
  claim every die in @dies { die.bore == @condition.bore and 0 < die.bore < die.length }
  // Its longest die is at least 1.2 times as long as its shortest.
  claim any short in @dies {
    any long in @dies { 10 * long.length.units >= 12 * short.length.units }
  }
  claim has_usable_line(@samples, none)
  // Its values are those of the line through all of its samples.
  claim is_quotient(@entrance_pressure, entrance_numerator(@samples), denominator(@samples))
  claim is_quotient(
    @wall_stress,
    slope_numerator(@samples) * @condition.bore.units,
    4 * denominator(@samples),
  )
  claim not @samples.is_empty() and identical(@apparent_rate, mean_rate(@samples))

pub type Problem =
  | one_length
  | close_lengths
  | scattered(worst_miss: F64)
  | negative_entrance(pascals: F64)
  | no_wall_stress

spec fn are_dies_of(dies: [Die], samples: [Sample]) -> Bool {
  (every sample in samples { dies.has(sample.setup.die) }) and every die in dies {
    any sample in samples { sample.setup.die == die }
  }
}

// Whether two of the dies differ in both serial and length. SPEC.md asks for two dies, and one
// serial with two lengths is still one die. A batch never has that, but comparing the serials here
// lets a Point keep the rule whatever samples it's given.
spec fn has_two_unlike_dies(samples: [Sample]) -> Bool {
  any a in samples {
    any b in samples {
      a.setup.die.serial != b.setup.die.serial and a.setup.die.length != b.setup.die.length
    }
  }
}

// There's only a line if the longest die is at least 1.2 times as long as the shortest.
spec fn has_line(samples: [Sample]) -> Bool {
  has_two_unlike_dies(samples) and any short in samples {
    any long in samples { 10 * length_of(long) >= 12 * length_of(short) }
  }
}

// A line is only judged by its entrance pressure and its slope if its samples lie on it.
spec fn has_fitting_line(samples: [Sample], tolerance: Tolerance?) -> Bool {
  has_line(samples) and if tolerance is some(limit) { fits(samples, limit) } else { true }
}

pub spec fn has_usable_line(samples: [Sample], tolerance: Tolerance?) -> Bool {
  has_fitting_line(samples, tolerance)
    and entrance_numerator(samples) >= 0
    and slope_numerator(samples) > 0
}

pub spec fn has_negative_entrance(samples: [Sample], tolerance: Tolerance?) -> Bool {
  has_fitting_line(samples, tolerance) and entrance_numerator(samples) < 0
}

// Whether these samples really have this problem. No two problems can both apply.
pub spec fn is_problem_of(problem: Problem, samples: [Sample], tolerance: Tolerance?) -> Bool {
  match problem {
    :one_length => not has_two_unlike_dies(samples)
    :close_lengths => has_two_unlike_dies(samples) and not has_line(samples)
    :scattered(percent) => has_line(samples)
      and not has_fitting_line(samples, tolerance)
      and is_worst_miss(percent, samples, line_through(samples))
    :negative_entrance(pascals) => has_negative_entrance(samples, tolerance)
      and is_quotient(pascals, entrance_numerator(samples), denominator(samples))
    :no_wall_stress => has_fitting_line(samples, tolerance)
      and entrance_numerator(samples) >= 0
      and slope_numerator(samples) <= 0
  }
}

// Whether `value` is an exact fraction, rounded once. It has the sign of `above`.
spec fn is_quotient(value: F64, above: Int, below: Int) -> Bool {
  below > 0 and any dividend: Integer {
    any divisor: Integer {
      dividend.value() == above
        and divisor.value() == below
        and dividend.divide_to_float(divisor) is some(nearest)
        and identical(value, nearest)
    }
  }
}

// The least-squares line is (entrance_numerator + slope_numerator * length) / denominator.
spec fn entrance_numerator(samples: [Sample]) -> Int {
  samples.sum(s => pressure_of(s)) * samples.sum(s => length_of(s) * length_of(s))
    - samples.sum(s => length_of(s)) * samples.sum(s => length_of(s) * pressure_of(s))
}

spec fn slope_numerator(samples: [Sample]) -> Int {
  samples.sum(s => length_of(s) * pressure_of(s)) * samples.size
    - samples.sum(s => length_of(s)) * samples.sum(s => pressure_of(s))
}

spec fn denominator(samples: [Sample]) -> Int {
  samples.sum(s => length_of(s) * length_of(s)) * samples.size
    - samples.sum(s => length_of(s)) * samples.sum(s => length_of(s))
}

spec data ExactLine { intercept: Int, slope: Int, divisor: Int }

spec fn line_through(samples: [Sample]) -> ExactLine {
  ExactLine {
    intercept: entrance_numerator(samples),
    slope: slope_numerator(samples),
    divisor: denominator(samples),
  }
}

// A sample's distance in pressure from a line, times that line's divisor.
spec fn distance(sample: Sample, line: ExactLine) -> Int {
  opaque

  (line.divisor * pressure_of(sample) - line.intercept - line.slope * length_of(sample)).abs()
}

// Whether that distance is more than the tolerance, as a percentage of the sample's own pressure.
// A tolerance's units are millionths.
spec fn misses(sample: Sample, line: ExactLine, tolerance: Tolerance) -> Bool {
  opaque

  100 * distance(sample, line) * 1_000_000 > line.divisor * pressure_of(sample) * tolerance.units
}

pub spec fn fits(samples: [Sample], tolerance: Tolerance) -> Bool {
  every sample in samples { not misses(sample, line_through(samples), tolerance) }
}

spec fn is_miss(percent: F64, sample: Sample, line: ExactLine) -> Bool {
  is_quotient(percent, 100 * distance(sample, line), line.divisor * pressure_of(sample))
}

spec fn misses_no_more(a: Sample, b: Sample, line: ExactLine) -> Bool {
  opaque

  distance(a, line) * pressure_of(b) <= distance(b, line) * pressure_of(a)
}

spec fn is_worst_miss(percent: F64, samples: [Sample], line: ExactLine) -> Bool {
  any worst in samples {
    is_miss(percent, worst, line) and every other in samples { misses_no_more(other, worst, line) }
  }
}

spec fn length_of(sample: Sample) -> Int { sample.setup.die.length.units }
spec fn pressure_of(sample: Sample) -> Int { sample.reading.pressure }

// The line pressure = (intercept + slope * length) / divisor. It's exact, since with floats an
// entrance pressure of zero would come out negative about half of the time.
type Line { intercept: Integer, slope: Integer, divisor: Integer }

spec fn Line.exact(self) -> ExactLine {
  ExactLine { intercept: @intercept.value(), slope: @slope.value(), divisor: @divisor.value() }
}

// All that a line needs of its samples, where x is a length and y is a pressure.
type Sums { count: Int, x: Integer, y: Integer, xx: Integer, xy: Integer }

spec fn are_sums_of(sums: Sums, samples: [Sample]) -> Bool {
  sums.count == samples.size
    and sums.x.value() == samples.sum(s => length_of(s))
    and sums.y.value() == samples.sum(s => pressure_of(s))
    and sums.xx.value() == samples.sum(s => length_of(s) * length_of(s))
    and sums.xy.value() == samples.sum(s => length_of(s) * pressure_of(s))
}

fn Sums.of(samples: [Sample]) -> Sums {
  claim are_sums_of(result, samples)

  var sum_x = zero, sum_y = zero, sum_xx = zero, sum_xy = zero
  for at, sample in samples {
    // Each sum is that of the samples before this one.
    invariant sum_x.value() == samples[..at].sum(s => length_of(s))
      and sum_y.value() == samples[..at].sum(s => pressure_of(s))
      and sum_xx.value() == samples[..at].sum(s => length_of(s) * length_of(s))
      and sum_xy.value() == samples[..at].sum(s => length_of(s) * pressure_of(s))

    x = Integer.from_int(sample.setup.die.length.units)
    y = Integer.from_int(sample.reading.pressure)
    sum_x = sum_x.add(x)
    sum_y = sum_y.add(y)
    sum_xx = sum_xx.add(x.mul(x))
    sum_xy = sum_xy.add(x.mul(y))
  }

  Sums { count: samples.size, x: sum_x, y: sum_y, xx: sum_xx, xy: sum_xy }
}

fn Sums.line(self) -> Line {
  Line {
    intercept: @y.mul(@xx).sub(@x.mul(@xy)),
    slope: @xy.mul_int(@count).sub(@x.mul(@y)),
    divisor: @xx.mul_int(@count).sub(@x.mul(@x)),
  }
}

fn least_squares(samples: [Sample]) -> Line {
  claim result.exact() == line_through(samples)

  Sums.of(samples).line()
}

fn quotient(dividend: Integer, divisor: Integer) -> F64 {
  proved require divisor.value() > 0
  claim is_quotient(result, dividend.value(), divisor.value())

  dividend.divide_to_float(divisor) else panic("with two lengths, a line is finite")
}

// A sample's distance in pressure from this line, times the divisor.
fn Line.distance_to(self, sample: Sample) -> Integer {
  claim result.value() == distance(sample, @exact())

  on_line = @intercept.add(@slope.mul_int(sample.setup.die.length.units))
  @divisor.mul_int(sample.reading.pressure).sub(on_line).abs()
}

fn Line.is_missed_by(self, sample: Sample, tolerance: Tolerance) -> Bool {
  claim result == misses(sample, @exact(), tolerance)

  allowed = @divisor.mul_int(sample.reading.pressure).mul_int(tolerance.units)
  @distance_to(sample).mul_int(tolerances.whole).compare(allowed) > 0
}

fn Line.is_fit_by(self, samples: [Sample], tolerance: Tolerance) -> Bool {
  claim result == every sample in samples { not misses(sample, @exact(), tolerance) }

  not samples.any(sample => @is_missed_by(sample, tolerance))
}

// A sample's distance from this line, as a percentage of its own pressure.
fn Line.miss(self, sample: Sample) -> F64 {
  proved require @divisor.value() > 0
  claim is_miss(result, sample, @exact())

  quotient(@distance_to(sample).mul_int(100), @divisor.mul_int(sample.reading.pressure))
}

fn Line.worst_miss(self, samples: [Sample]) -> F64 {
  require not samples.is_empty()
  proved require @divisor.value() > 0
  claim is_worst_miss(result, samples, @exact())

  var worst = 0
  for at, sample in samples {
    invariant every earlier in samples[..at] { misses_no_more(earlier, samples[worst], @exact()) }

    this = @distance_to(sample).mul_int(samples[worst].reading.pressure)
    that = @distance_to(samples[worst]).mul_int(sample.reading.pressure)
    if this.compare(that) > 0 {
      prove every earlier in samples[..at] { misses_no_more(earlier, sample, @exact()) } by {
        misses_are_ordered(earlier, samples[worst], sample, @exact())
      }

      worst = at
    }
  }

  @miss(samples[worst])
}

// Returns each die once, shortest first.
pub fn dies_of(samples: [Sample]) -> List<Die> {
  claim are_dies_of(result, samples)

  dies = Set.of(samples.map(sample => sample.setup.die))
  dies.keys().sorted_by(die => (die.length, die.serial[..]))
}

// The rates within a step may differ a little, so this is their geometric mean.
pub fn mean_rate(samples: [Sample]) -> F64 {
  require not samples.is_empty()

  // A sum of floats depends on their order, which mustn't come from the files' names.
  logs = samples.map(sample => sample.apparent_rate().ln()).sorted_by(log => log)
  (logs.sum() / F64(samples.size)).exp()
}

// Whether the longest die is at least 1.2 times as long as the shortest. A line through closer
// lengths would be mostly noise.
fn are_lengths_far_apart(dies: [Die]) -> Bool {
  lengths = dies.map(die => i128(die.length.units))
  lengths.min() is some(shortest) and lengths.max() is some(longest) and 5 * longest >= 6 * shortest
}

fn length_problem(dies: [Die]) -> Problem? {
  // Serials are compared too, for the reason that's given at has_two_unlike_dies.
  if not dies.any(a => dies.any(b => a.serial != b.serial and a.length != b.length)) {
    return :one_length
  }

  if are_lengths_far_apart(dies) { none } else { :close_lengths }
}

pub fn correct(condition: Condition, samples: [Sample], tolerance: Tolerance? = none) -> Point {
  proved require every sample in samples { sample.condition() == condition }
  claim if succeeds { result.condition == condition and result.samples == samples }
  claim succeeds == has_usable_line(samples, tolerance)
  claim if fails problem { is_problem_of(problem, samples, tolerance) }

  dies = dies_of(samples)
  if length_problem(dies) is some(problem) { fail problem }

  proof denominator_is_positive(samples)
  line = least_squares(samples)
  if tolerance is some(limit) and not line.is_fit_by(samples, limit) {
    fail Problem.scattered(line.worst_miss(samples))
  }

  entrance_pressure = quotient(line.intercept, line.divisor)
  if line.intercept.compare(zero) < 0 { fail Problem.negative_entrance(entrance_pressure) }
  if line.slope.compare(zero) <= 0 { fail Problem.no_wall_stress }

  Point {
    condition,
    samples,
    dies,
    apparent_rate: mean_rate(samples),
    entrance_pressure,
    wall_stress: quotient(line.slope.mul_int(condition.bore.units), line.divisor.mul_int(4)),
  }
}
