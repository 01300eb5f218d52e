import random
import ./die_table { Die, Millimeters }
import ./lab { sample }
import ./lengths { Lengths }
import ./runs { Diameter, MillimetersPerMinute, Speed }

test "a point with a negative entrance pressure doesn't shape its neighbors' slopes" {
  curves = of_samples([
    sample(10, 9000, speed: 4),
    sample(20, 17_000, speed: 4),
    sample(10, 3000, speed: 2),
    sample(20, 7000, speed: 2),
    sample(10, 5000, speed: 1),
    sample(20, 9000, speed: 1),
  ])
  expect curves.corrected.map(each => each.point.wall_stress) == [100.0, 200.0]
  expect curves.corrected.all(each => each.slope.is_near(0.5, 1e-12))
  expect curves.omissions.map(each => each.reason) == [:bagley(:negative_entrance(-1000.0))]
}

test "identical readings each count, whether their step is corrected or left out" {
  (twice, alone) = (sample(10, 5000), sample(10, 7000, speed: 2))
  long = sample(20, 9000)
  fast = [sample(10, 9000, speed: 4), sample(20, 17_000, speed: 4)]
  curves = of_samples([twice, alone, long, alone, twice] + fast)
  expect curves.corrected.map(each => each.point.samples) == [[twice, long, twice], fast]
  expect curves.omissions.map(each => each.samples) == [[alone, alone]]
}

test "a point that's left out for its slope is still its neighbor's neighbor" {
  curves = of_samples([(1, 200), (4, 100), (16, 800)].flat_map(((speed, stress)) => [
    sample(5, 20 * stress, MillimetersPerMinute(speed)),
    sample(10, 40 * stress, MillimetersPerMinute(speed)),
  ]))
  expect curves.omissions.map(each => each.reason) == [:rabinowitsch(:no_rise)]
  expect curves.corrected.map(each => each.point.wall_stress) == [100.0, 800.0]
  expect curves.corrected[0].slope.is_near(0.5, 1e-12)
  expect curves.corrected[1].slope.is_near(1.5, 1e-12)
}

test "omissions are in order, whichever correction refused them" {
  curves = of_samples([
    sample(10, 5000, speed: 4),
    sample(10, 5000, speed: 2),
    sample(20, 9000, speed: 2),
    sample(10, 5000, speed: 1),
  ])
  expect curves.omissions.map(each => each.samples[0].reading.speed) == [1, 2, 4]
}

test "a step that doesn't fit is left out, and is nobody's neighbor" {
  scattered = [sample(10, 6000, speed: 2), sample(20, 9000, speed: 2), sample(30, 15_000, speed: 2)]
  slow = [sample(10, 5000), sample(20, 9000)]
  fast = [sample(10, 9000, speed: 4), sample(20, 17_000, speed: 4)]
  curves = of_samples(slow[..] + scattered + fast, 2)
  expect curves.corrected.map(each => each.point.samples) == [slow, fast]
  expect curves.corrected.all(each => each.slope.is_near(0.5, 1e-12))
  expect curves.omissions.map(each => each.samples) == [scattered]
  expect curves.omissions[0].reason == :bagley(:scattered(100.0 / 9.0))
}

test "a step goes on as if its outlier had never been taken" {
  good = [(1, 1000), (4, 2000), (16, 4000)].flat_map(((speed, unit)) => [
    sample(5, 3 * unit, MillimetersPerMinute(speed)),
    sample(10, 5 * unit, MillimetersPerMinute(speed)),
    sample(20, 9 * unit, MillimetersPerMinute(speed)),
  ])

  // With this reading, the line would have another rate and die, and a negative entrance pressure.
  stray = sample(30, 52_000, speed: 4.01)
  at = each(0..=9)
  curves = of_samples(good[..at] + [stray] + good[at..], 2)
  expect curves.outliers == [Outlier { sample: stray, miss: 50.0 }]
  expect curves.corrected.size == 3 and curves.omissions.is_empty()
  expect curves.corrected == of_samples(good).corrected
}

test "outliers are in order, and their steps may still be left out" {
  steps = [4, 1].map(
    speed => [(5, 3000), (5, 3000), (5, 4000), (10, 7000)].map(((length, pressure)) => {
      sample(Millimeters(length), pressure, MillimetersPerMinute(speed))
    })
  )
  curves = of_samples(steps.flat_map(step => copy step[..]), 2)
  expect curves.outliers.map(each => each.sample) == [steps[1][2], steps[0][2]]
  expect curves.omissions.map(each => each.samples.size) == [3, 3]
  expect curves.omissions.all(each => each.reason == :bagley(:negative_entrance(-1000.0)))
}

test "an empty batch has no points" {
  curves = of_samples([])
  expect curves.corrected.is_empty() and curves.omissions.is_empty()
}

test "rates on either side of a step's edge aren't matched" {
  // These are 101.157/s and 101.16/s.
  curves = of_samples([sample(5, 3000, speed: 3.3719), sample(20, 9000, speed: 3.372)])
  expect curves.omissions.map(each => each.reason) == [:bagley(:one_length), :bagley(:one_length)]
}

test "a little noise in the pressures is never much in a slope, however close the rates" (
  seed: u32,
) {
  // The melt's slope is a half, its stresses are off by up to 0.1%, and its rates are within 10%,
  // 30% or 100%.
  spread = each(200_000, 600_000, 2_000_000)
  var rng = random.new(seed), samples = List<Sample>()
  for _ in 0..2 + rng.below(6) {
    speed = MillimetersPerMinute.units(2_000_000 + rng.below(spread))
    stress = 1e5 * F64(speed).sqrt() * (0.999 + 0.002 * rng.float())
    pascals = stress.round().to_int() else panic("a stress is finite")
    samples.append([sample(5, 27 * pascals, speed), sample(20, 87 * pascals, speed)])
  }

  curves = of_samples(samples)
  for each in curves.corrected { expect each.slope.is_near(0.5, 0.015) }

  // A step only lacks a slope if all the others are close to it.
  for each in curves.omissions {
    expect samples.all(other => (other.step - each.condition.step).abs() < 8)
  }
}

test "with 1% noise on two sweeps that are 3% apart, no viscosity is 10% off" (seed: u32) {
  var rng = random.new(seed), samples = List<Sample>()
  speeds: [Speed] = [2, 2.06, 8, 8.24, 32, 32.96]
  for speed in speeds {
    // The melt's stress is 10,000 times the square root of its true rate.
    stress = 1e4 * (1.25 * 30.0 * F64(speed)).sqrt()
    for length in [5, 20] {
      pressure = stress * F64(4 * length + 10) * (0.99 + 0.02 * rng.float())
      pascals = pressure.round().to_int() else panic("a pressure is finite")
      samples.push(sample(Millimeters(length), pascals, speed))
    }
  }

  curves = of_samples(samples)
  expect curves.corrected.size == speeds.size
  for each in curves.corrected {
    expect (each.viscosity() * each.true_rate().sqrt()).is_near(1e4, 1e3)
  }
}

test "readings from two barrels are matched by their rates, and not by their speeds" {
  curves = of_samples([
    sample(10, 5000, speed: 4, barrel: 15),
    sample(10, 9000, speed: 16, barrel: 15),
    sample(20, 9000, speed: 9, barrel: 10),
    sample(20, 17_000, speed: 36, barrel: 10),
    sample(20, 6000, speed: 4, barrel: 10),
  ])
  expect curves.corrected.map(each => each.point.wall_stress) == [100.0, 200.0]
  expect curves.corrected[0].point.apparent_rate.is_near(120.0, 1e-9)
  expect curves.corrected[1].point.apparent_rate.is_near(480.0, 1e-9)
  expect curves.omissions.map(each => each.samples) == [[sample(20, 6000, speed: 4, barrel: 10)]]
}

// The order comes from the files' names, which a copy can change.
test "no bit of a point depends on the order of the samples" (seed: u32) {
  var rng = random.new(seed), samples = List<Sample>()
  for _ in 0..30 {
    (length, factor) = (5 * (1 + rng.below(4)), 1 + rng.below(3))
    speed = MillimetersPerMinute.units(factor * factor * (1_000_000 + rng.below(10_000)))
    percent = if rng.below(12) == 0 { 150 } else { 99 + rng.below(3) }
    pressure = factor * (2 + length) * percent
    samples.push(sample(Millimeters(length), pressure, speed, serial: "D{length}-{rng.below(2)}"))
  }

  var shuffled = copy samples
  rng.shuffle(edit shuffled)
  tolerance: Tolerance? = each(none, 3)
  expect shown_values(shuffled, tolerance) == shown_values(samples, tolerance)
}

fn shown_values(
  samples: [Sample],
  tolerance: Tolerance?,
) -> List<(List<F64>, List<Die>, bagley.Certainty)> {
  of_samples(samples, tolerance).corrected.map(each => {
    point = each.point
    values: List<F64> = [
      point.apparent_rate,
      point.wall_stress,
      point.entrance_pressure,
      each.slope,
    ]
    (values, point.dies, point.certainty(3))
  })
}

// What follows is a slow model, written from the spec. No two of its speeds share a step.
table ModelDie | bore: Int | length: Int {
  short        | 1         | 5
  twin         | 1         | 5
  medium       | 1         | 10
  near_medium  | 1         | 11
  past_medium  | 1         | 12
  long         | 1         | 20
  wide_short   | 2         | 10
  wide_long    | 2         | 30
}

// A narrower barrel needs a faster piston for the same flow.
table ModelBarrel | diameter: Diameter | speedup: Speed {
  narrow          | 7.5                | 4
  usual           | 15                 | 1
  wide            | 30                 | 0.25
}

// These are for the usual barrel. The first and third are 7 steps apart in one bore, and 8 in the
// other.
table ModelSpeed | value: Speed {
  slow           | 1
  slow_again     | 1.03
  less_slow      | 1.18
  middling       | 8
  middling_again | 8.24
  fast           | 64
}

type Melt = pe | pp
data Cell { melt: Melt, bore: Int, speed: Speed }

// `length` is the one that was given for the die, or else the table's.
data ModelReading { melt: Melt, die: ModelDie, length: Int, speed: ModelSpeed, pressure: Int }

data ModelPoint { cell: Cell, rate: F64, stress: F64, entrance: F64, serials: Set<Text> }

// The line pressure = (intercept + slope * length) / weight.
data ModelLine { intercept: Int, slope: Int, weight: Int }

// The least-squares line is the mean of the lines through each pair, weighted by run squared.
fn model_line(here: [ModelReading]) -> ModelLine {
  var weight = 0, slope = 0, intercept = 0
  for a in here {
    for b in here {
      run = b.length - a.length
      weight += run * run
      slope += run * (b.pressure - a.pressure)
      intercept += run * (a.pressure * b.length - b.pressure * a.length)
    }
  }

  ModelLine { intercept, slope, weight }
}

fn model_misses(reading: ModelReading, line: ModelLine, tolerance: Int) -> Bool {
  (scaled, on_line) = (reading.pressure * line.weight, line.intercept + line.slope * reading.length)
  not (scaled * (100 - tolerance) <= 100 * on_line <= scaled * (100 + tolerance))
}

fn model_fits(here: [ModelReading], tolerance: Int) -> Bool {
  line = model_line(here)
  not here.any(reading => model_misses(reading, line, tolerance))
}

fn model_has_line(here: [ModelReading]) -> Bool {
  here.any(a => here.any(b => 100 * a.length / b.length >= 120))
}

fn model_others(here: [ModelReading], at: Int) -> List<ModelReading> { here[..at] + here[at + 1..] }

// Returns the position of the reading that's left out on its own.
fn model_outlier(here: [ModelReading], tolerance: Int) -> Int? {
  if not model_has_line(here) or model_fits(here, tolerance) { return none }
  suspects = List.filled_by(here.size, at => at).filter(at => {
    others = model_others(here, at)
    Set.of(others.map(r => r.length)).size >= 2 and model_fits(others, tolerance)
  })

  [at] = suspects else return none
  if model_misses(here[at], model_line(model_others(here, at)), tolerance) { at } else { none }
}

fn model_cell(r: ModelReading) -> Cell {
  Cell { melt: r.melt, bore: r.die.bore, speed: r.speed.value }
}

fn model_point(readings: [ModelReading], cell: Cell, tolerance: Int?) -> ModelPoint? {
  var here = readings.filter(r => model_cell(r) == cell)
  if tolerance is some(percent) {
    if model_outlier(here, percent) is some(at) {
      here = model_others(here, at)
    } else if not model_fits(here, percent) {
      return none
    }
  }

  if not model_has_line(here) { return none }
  ModelLine { intercept, slope, weight } = model_line(here)
  if intercept < 0 or slope <= 0 { return none }
  ModelPoint {
    cell,
    rate: 30.0 * F64(cell.speed) / F64(cell.bore.pow(3)),
    stress: F64(slope * cell.bore) / F64(4 * weight),
    entrance: F64(intercept) / F64(weight),
    serials: Set.of(here.map(r => "{r.die.name}")),
  }
}

fn model_step(point: ModelPoint) -> F64 { (100.0 * point.rate.log10()).round() }

// Returns each point that can be corrected, with its true rate.
fn model(readings: [ModelReading], tolerance: Int?) -> List<(ModelPoint, F64)> {
  var corrected = List<(ModelPoint, F64)>()
  for melt in Melt.all {
    for bore in [1, 2] {
      curve = ModelSpeed.all.filter_map(
        s => model_point(readings, Cell { melt, bore, speed: s.value }, tolerance)
      )
      for point in curve {
        far = curve.filter(other => (model_step(other) - model_step(point)).abs() >= 8.0)
        low = far.last_where(other => other.rate < point.rate) else point
        high = far.first_where(other => other.rate > point.rate) else point
        if high.stress <= low.stress { continue }
        n = (high.stress.log2() - low.stress.log2()) / (high.rate.log2() - low.rate.log2())
        if n < 0.05 { continue }
        corrected.push((point, point.rate * (0.75 + 0.25 / n)))
      }
    }
  }

  corrected
}

// Draws the melt, die and speed of each reading. `draw_pressure` is given its die, that die's true
// length, and a factor that rises with its speed.
fn draw_readings(
  count: Int,
  true_lengths: [Int],
  edit rng: random.Rng,
  draw_pressure: fn(ModelDie, Int, Int, edit random.Rng) -> Int,
) -> List<ModelReading> {
  var readings = List<ModelReading>()
  for _ in 0..count {
    die = ModelDie.all[rng.below(ModelDie.all.size)]
    length = true_lengths[Int(die)]
    speed = ModelSpeed.all[rng.below(ModelSpeed.all.size)]
    pressure = draw_pressure(die, length, 3 + Int(speed), edit rng)
    readings.push(ModelReading { melt: Melt.all[rng.below(2)], die, length, speed, pressure })
  }

  readings
}

const listed_lengths: List<Int> = ModelDie.all.map(die => die.length)

// The noise is near the tests' tolerances, and about one reading in eight is far off.
fn draw_percent(edit rng: random.Rng) -> Int {
  if rng.below(8) == 0 { 50 + rng.below(100) } else { 98 + rng.below(5) }
}

// Pressures are a plausible curve plus noise that's large enough to spoil some points.
test "matches a slow model" (seed: u32, size: u8) {
  var rng = random.new(seed)
  readings = draw_readings(
    Int(size) % 160,
    listed_lengths,
    edit rng,
    (die, length, factor, edit noise) => { factor * (2 + length / die.bore) + noise.below(25) },
  )

  expect_model(readings, none, edit rng)
}

test "matches a slow model, with a tolerance" (seed: u32, size: u8) {
  var rng = random.new(seed)
  readings = draw_readings(size, listed_lengths, edit rng, (die, length, factor, edit noise) => {
    factor * (2 + length / die.bore) * draw_percent(edit noise)
  })

  expect_model(readings, each(1, 3, 10), edit rng)
}

// About half of the dies have another length, which may make or part twins, or change their order.
// Some of those are longer than the table's.
test "matches a slow model, with given lengths" (seed: u32, size: u8) {
  var rng = random.new(seed), given: Lengths = Map()
  true_lengths = ModelDie.all.map(die => {
    if rng.below(2) == 0 { return die.length }
    length = die.bore + 1 + rng.below(20)
    given[die.name] = Millimeters(length)
    length
  })

  readings = draw_readings(size, true_lengths, edit rng, (die, length, factor, edit noise) => {
    factor * (2 * die.bore + length) * draw_percent(edit noise)
  })

  expect_model(readings, each(none, 3), edit rng, given)
}

fn expect_model(
  taken: [ModelReading],
  tolerance: Int?,
  edit rng: random.Rng,
  given: Lengths = Map(),
) {
  readings = taken.filter(r => r.length <= r.die.length)
  samples = taken.filter_map(r => {
    barrel = ModelBarrel.all[rng.below(3)]
    some(
      sample(
        Millimeters(r.die.length),
        r.pressure,
        barrel.speedup.mul(r.speed.value, :half_even) else panic("a speed is small"),
        Millimeters(r.die.bore),
        r.melt.name,
        r.die.name,
        barrel.diameter,
        given,
      )
    ) catch :too_long(_, _, _) {
      none
    }
  })

  curves = of_samples(samples, tolerance.map(percent => Tolerance(tolerances.Percent(percent))))
  expected = model(readings, tolerance)
  expect curves.corrected.size == expected.size
  for i, (point, true_rate) in expected {
    actual = curves.corrected[i]
    expect actual.point.condition.melt == point.cell.melt.name
    expect Set.of(actual.point.dies.map(die => die.serial)) == point.serials
    expect actual.point.wall_stress == point.stress
    expect actual.point.entrance_pressure == point.entrance
    expect actual.true_rate().is_near(true_rate, true_rate * 1e-9)
  }

  var outliers = List<(Text, Int)>()
  for _, here in readings.group_by(r => model_cell(r)) {
    if tolerance is some(percent) and model_outlier(here, percent) is some(at) {
      outliers.push((here[at].die.name, here[at].pressure))
    }
  }

  left_out =
    curves.outliers.map(each => (each.sample.setup.die.serial, Int(each.sample.reading.pressure)))
  expect left_out.sorted() == outliers.sorted()

  used = curves.corrected.sum(each => each.point.samples.size)
  expect used + curves.omissions.sum(each => each.samples.size) + outliers.size == readings.size
}
