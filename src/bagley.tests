import ./die_table { Millimeters }
import ./lab { sample }

fn fit(samples: [Sample], tolerance: Tolerance? = none) -> Point {
  condition = samples[0].condition()
  correct(condition, samples.filter(each => each.condition() == condition), tolerance)
}

fn problem_of(samples: [Sample], tolerance: Tolerance? = none) -> Problem? {
  _ = fit(samples, tolerance) catch problem { return problem }
  none
}

test "the line through two dies gives the entrance pressure and the wall stress" {
  point = fit([sample(20, 9000), sample(5, 3000)])
  expect point.entrance_pressure == 1000.0 and point.wall_stress == 100.0
  expect point.apparent_rate.is_near(30.0, 1e-9)
  expect point.dies.map(die => die.serial) == ["1x5", "1x20"]
}

test "the line is against length over bore" {
  point = fit([sample(10, 3000, bore: 2), sample(40, 9000, bore: 2)])
  expect point.entrance_pressure == 1000.0 and point.wall_stress == 100.0
}

test "scattered readings get the least-squares line" {
  point = fit([sample(10, 5000), sample(20, 9600), sample(30, 13_000)])
  expect point.entrance_pressure == 1200.0 and point.wall_stress == 100.0
}

test "repeated readings all count, and their die is named once" {
  point = fit([sample(5, 2900), sample(20, 9000), sample(5, 3100)])
  expect point.entrance_pressure == 1000.0 and point.dies.size == 2
}

test "rates that differ within a step give their geometric mean" {
  point = fit([sample(5, 3000, speed: 1), sample(20, 9000, speed: 1.010025)])
  expect point.apparent_rate.is_near(30.0 * 1.005, 1e-9)
}

test "a repeated reading counts in the mean rate too" {
  // This speed is 1.005 cubed.
  point = fit([sample(5, 3000), sample(20, 9000, speed: 1.015075), sample(5, 3000)])
  expect point.samples.size == 3 and point.apparent_rate.is_near(30.0 * 1.005, 1e-5)
}

test "it takes two dies of different lengths" {
  expect fit([sample(5, 3000)]) fails :one_length
  expect fit([sample(5, 3000), sample(5, 3100)]) fails :one_length
  expect fit([sample(5, 3000), sample(5, 3100, serial: "twin")]) fails :one_length
  expect fit([sample(5, 3000, serial: "A"), sample(20, 9000, serial: "A")]) fails :one_length
}

test "the longest die has to be at least 1.2 times as long as the shortest" {
  expect fit([sample(30, 13_000), sample(25, 11_000)]).wall_stress == 100.0
  expect fit([sample(29.999999, 13_000), sample(25, 11_000)]) fails :close_lengths
  expect fit([sample(30, 13_000), sample(25.000001, 11_000)]) fails :close_lengths

  // No two of these that are next in length would do.
  expect fit([sample(11, 5400), sample(12, 5800), sample(10, 5000)]).wall_stress == 100.0
}

test "lengths are compared exactly, however long they are" (extra: u32) {
  fifth = each(1_000_000 + Int(extra), Int.max_value() / 6 - Int(extra))
  short = sample(Millimeters.units(5 * fifth), 11_000)
  expect fit([short, sample(Millimeters.units(6 * fifth), 13_000)]).entrance_pressure == 1000.0
  expect fit([short, sample(Millimeters.units(6 * fifth - 1), 13_000)]) fails :close_lengths
}

test "close lengths have no line, whether it would be negative, level or falling" {
  expect fit([sample(10, 5000), sample(10.01, each(5020, 5000, 4990))]) fails :close_lengths
}

test "a negative entrance pressure is refused, however small" {
  expect problem_of([sample(10, 3000), sample(20, 7000)]) == :negative_entrance(-1000.0)
  expect problem_of([sample(10, 30_000_000), sample(20, 60_000_001)]) == :negative_entrance(-1.0)
}

test "a negative entrance pressure is reported for any line that has one" (
  lengths: [u32],
  drop: u16,
) {
  entrance = -Int(drop) - 1
  all_lengths = lengths.map(length => Int(length) + 3_000_000) + [1_000_001, 2_000_003]
  samples = all_lengths.map(units => sample(Millimeters.units(units), entrance + 3 * units))
  expect problem_of(samples) == :negative_entrance(F64(entrance))
}

test "pressure has to rise with length" {
  expect fit([sample(5, 3000), sample(20, each(3000, 2999))]) fails :no_wall_stress
}

test "readings on a line give that line exactly, even through zero" (lengths: [u32], slope: u16) {
  entrance = each(0, 1, 2_000_000)
  rise = Int(slope) + 1
  all_lengths = lengths.map(length => Int(length) + 3_000_000) + [1_000_001, 2_000_003]
  point = fit(all_lengths.map(units => sample(Millimeters.units(units), entrance + rise * units)))
  expect point.entrance_pressure == F64(entrance)
  expect point.wall_stress == F64(rise) * 250_000.0
}

test "the largest lengths and pressures don't overflow" {
  most = Int.max_value()
  point = fit([sample(2, most - 1), sample(Millimeters.units(most), most)])
  expect point.entrance_pressure == F64(most) and point.wall_stress > 0.0
}

test "a miss of just the tolerance fits, and any more doesn't" {
  // The line is at 5200 for the middle die, which is 4% of that reading's own pressure away.
  samples = [sample(5, 3000), sample(10, 5000), sample(15, 7600)]
  expect fit(samples, 4).wall_stress == 115.0
  expect problem_of(samples, 3.999999) == :scattered(4.0)
}

test "misses are compared exactly, even where floats can't tell them apart" {
  unit = 100_000_000_000_000_000
  (short, middle) = (sample(5, 30 * unit), sample(10, 50 * unit))
  expect problem_of([short, middle, sample(15, 76 * unit)], 4) is none
  expect problem_of([short, middle, sample(15, 76 * unit + 1)], 4) == :scattered(4.0)
}

test "the worst miss is the largest share of a pressure, and not the longest distance" {
  // These are 100, 200 and 100 from their line.
  expect problem_of([sample(5, 1000), sample(10, 5000), sample(15, 9600)], 1) == :scattered(10.0)
}

test "fit is checked after the lengths, and before the entrance pressure and the slope" {
  expect fit([sample(10, 5000), sample(10, 9000)], 1) fails :one_length
  expect fit([sample(10, 5000), sample(11, 9000), sample(11, 5400)], 1) fails :close_lengths

  (first, last, problem) =
    each((3000, 12_000, Problem.negative_entrance(-2000.0)), (9000, 6000, Problem.no_wall_stress))
  samples = [sample(10, first), sample(20, 6000), sample(30, last)]
  expect fit(samples, 1) fails :scattered(_)
  expect problem_of(samples, 20) == problem
}

test "one bad reading among four is found, wherever it is" {
  at = each(0..4)
  var samples = [sample(5, 6000), sample(10, 10_000), sample(20, 18_000), sample(30, 26_000)]
  expect find_outlier(samples, 2) is none

  samples[at] = sample(samples[at].setup.die.length, samples[at].reading.pressure / 2)
  expect find_outlier(samples, 2) == FoundOutlier { at, miss: 100.0 }
}

test "there's no outlier among fewer than four" (readings: [(u8, u16)], tolerance: Tolerance) {
  samples = readings.first_items(3)
    .map(((length, pressure)) => { sample(Millimeters(2 + Int(length) % 4), 1 + Int(pressure)) })
  expect find_outlier(samples, tolerance) is none
}

test "there's no outlier if two readings are suspects, or none" {
  // Without either of the last two, the rest fit.
  expect find_outlier(
    [sample(5, 12_000), sample(10, 20_000), sample(20, 36_000), sample(30, 49_600)],
    2,
  ) is none

  // A bad reading that's repeated is two bad readings.
  good = [sample(5, 3000), sample(10, 5000), sample(20, 9000)]
  expect find_outlier(good[..] + [sample(30, 9000)], 2) is not none
  expect find_outlier(good[..] + [sample(30, 9000), sample(30, 9000)], 2) is none
}

test "a sole suspect isn't an outlier unless it misses the others' line" {
  samples = [
    sample(5, 23_800),
    sample(10, 40_800),
    sample(20, 71_000),
    sample(30, 102_400),
    sample(40, 137_600),
  ]
  expect fit(samples, 2) fails :scattered(_)
  expect sole_suspect(samples, Sums.of(samples), 2) is not none
  expect find_outlier(samples, 2) is none
}

test "a reading isn't a suspect if the others have one length" {
  samples = [sample(5, 3000), sample(20, 9000), sample(5, 4000), sample(5, 3000)]
  expect find_outlier(samples, 2) == FoundOutlier { at: 2, miss: 25.0 }
}

test "the others' lengths may be close, but the whole step's may not" {
  close = [sample(20, 18_000), sample(22, 19_600), sample(23, 20_400)]
  expect find_outlier(close[..] + [sample(24, 10_600)], 1) == FoundOutlier { at: 3, miss: 100.0 }
  expect find_outlier(close[..] + [sample(23.999999, 10_600)], 1) is none
}

test "two readings have no worst miss, and a perfect fit has one of zero" {
  expect fit([sample(25, 11_000), sample(30, 13_000)]).certainty(2)
    == Certainty { worst_miss: none, wall_stress_margin: 24.0, entrance_margin: 2620.0 }
  expect fit([sample(5, 3000), sample(20, 9000), sample(5, 3000)]).certainty(2).worst_miss == 0.0
}

// A line is linear in its pressures, so it moves furthest when each is at one of its limits.
test "a margin is the most that any errors within the tolerance could do" (
  more: [(u8, u8)],
  percent: u8,
) {
  tolerance = 1 + Int(percent) % 5
  readings = more.first_items(4).map(((length, noise)) => (5 + Int(length) % 36, Int(noise)))
    + [(5, 0), (40, 0)]

  point = fit(readings.map(((length, noise)) => noisy_sample(length, noise, 100)))
  var stress_change = 0.0, entrance_change = 0.0
  for signs in 0..1 << readings.size {
    moved = fit(List.filled_by(readings.size, i => {
      error = if (signs >> i & 1) == 0 { tolerance } else { -tolerance }
      noisy_sample(readings[i].0, readings[i].1, 100 + error)
    }))

    stress_change = max(stress_change, (moved.wall_stress / point.wall_stress - 1.0).abs())
    entrance_change =
      max(entrance_change, (moved.entrance_pressure - point.entrance_pressure).abs())
  }

  certainty = point.certainty(tolerances.Percent(tolerance))
  expect certainty.wall_stress_margin.is_near(100.0 * stress_change, 1e-9)
  expect certainty.entrance_margin.is_near(entrance_change, 1e-6)
}

// Its pressure is `percent` of a value that's near one line.
fn noisy_sample(length: Int, noise: Int, percent: Int) -> Sample {
  sample(Millimeters(length), (5000 + 400 * length + noise) * percent)
}
