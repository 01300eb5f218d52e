// The algebra of the least-squares line.

part of bagley

// How far a sample's pressure is above the line (intercept + slope * length) / divisor, times that
// divisor.
spec fn residual(sample: Sample, intercept: Int, slope: Int, divisor: Int) -> Int {
  divisor * pressure_of(sample) - intercept - slope * length_of(sample)
}

// Those formulas are right: the residuals cancel, and have no trend with length. These are the
// normal equations, which only the least-squares line satisfies.
pub proof fn line_fits_best(samples: [Sample]) {
  spec (a, b, d) = (entrance_numerator(samples), slope_numerator(samples), denominator(samples))
  claim samples.sum(s => residual(s, a, b, d)) == 0
  claim samples.sum(s => length_of(s) * residual(s, a, b, d)) == 0

  sums_of_residuals(samples, a, b, d)
}

proof fn sums_of_residuals(samples: [Sample], a: Int, b: Int, d: Int) {
  claim samples.sum(s => residual(s, a, b, d))
    == d * samples.sum(s => pressure_of(s)) - a * samples.size - b * samples.sum(s => length_of(s))
  claim samples.sum(s => length_of(s) * residual(s, a, b, d))
    == d * samples.sum(s => length_of(s) * pressure_of(s))
      - a * samples.sum(s => length_of(s))
      - b * samples.sum(s => length_of(s) * length_of(s))
}

spec fn squared_distance(sample: Sample, length: Int) -> Int {
  claim result >= 0 and (result == 0) == (length_of(sample) == length)

  (length_of(sample) - length) * (length_of(sample) - length)
}

proof fn sum_of_distances(samples: [Sample], length: Int) {
  claim samples.sum(s => squared_distance(s, length))
    == samples.sum(s => length_of(s) * length_of(s))
      - 2 * length * samples.sum(s => length_of(s))
      + length * length * samples.size
}

// Each sample adds its squared distances from those before it.
proof fn denominator_is_positive(samples: [Sample]) {
  claim denominator(samples) >= 0
  claim has_different_lengths(samples) == (denominator(samples) > 0)

  if samples.last() is some(last) {
    earlier = samples[..samples.size - 1]
    denominator_is_positive(earlier)
    sum_of_distances(earlier, length_of(last))
    added = earlier.sum(s => squared_distance(s, length_of(last)))
    prove denominator(samples) == denominator(earlier) + added
    prove if added == 0 {
      every s in earlier { length_of(s) == length_of(last) }
    }

    prove if added > 0 {
      any s in earlier { length_of(s) != length_of(last) }
    }
  }
}

proof fn misses_are_ordered(a: Sample, b: Sample, c: Sample, line: ExactLine) {
  require misses_no_more(a, b, line), misses_no_more(b, c, line)
  claim misses_no_more(a, c, line)
}

// What's left of a step's sums gives the line of the others.
proof fn sums_without(samples: [Sample], at: Int) {
  require 0 <= at < samples.size

  spec (others, x, y) = (samples.without(at), length_of(samples[at]), pressure_of(samples[at]))
  claim others.sum(s => length_of(s)) == samples.sum(s => length_of(s)) - x
  claim others.sum(s => pressure_of(s)) == samples.sum(s => pressure_of(s)) - y
  claim others.sum(s => length_of(s) * length_of(s))
    == samples.sum(s => length_of(s) * length_of(s)) - x * x
  claim others.sum(s => length_of(s) * pressure_of(s))
    == samples.sum(s => length_of(s) * pressure_of(s)) - x * y
}

// An outlier misses the line that the others fit, so none of them is identical to it.
pub proof fn outlier_is_not_kept(at: Int, samples: [Sample], tolerance: Tolerance) {
  require is_outlier(at, samples, tolerance)
  claim identical(without_outlier(samples, tolerance), samples.without(at))
  claim not samples.without(at).has(samples[at])
  claim fits(samples.without(at), tolerance)

  prove range_list(0, samples.size)[at] == at
}
