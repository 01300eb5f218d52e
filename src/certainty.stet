// How sure a point is: how well its samples lie on its line, and how far that line could move.

part of bagley

// The margins are the most that a value could change, if each pressure were off by the tolerance.
pub data Certainty {
  worst_miss: F64?,         // in percent
  wall_stress_margin: F64,  // in percent
  entrance_margin: F64,     // in pascals
}

// Each of the line's numerators is a weighted sum of the pressures, and these are the weights.
spec fn slope_weight(sample: Sample, samples: [Sample]) -> Int {
  samples.size * length_of(sample) - samples.sum(s => length_of(s))
}

spec fn entrance_weight(sample: Sample, samples: [Sample]) -> Int {
  samples.sum(s => length_of(s) * length_of(s)) - samples.sum(s => length_of(s)) * length_of(sample)
}

// How far such a sum moves if every pressure moves by all of itself, each in its weight's
// direction.
spec fn slope_swing(samples: [Sample]) -> Int {
  samples.sum(s => slope_weight(s, samples).abs() * pressure_of(s))
}

spec fn entrance_swing(samples: [Sample]) -> Int {
  samples.sum(s => entrance_weight(s, samples).abs() * pressure_of(s))
}

pub fn Point.certainty(self, tolerance: Tolerance) -> Certainty {
  claim (result.worst_miss is none) == (@samples.size == 2)
  claim if result.worst_miss is some(percent) {
    is_worst_miss(percent, @samples, line_through(@samples))
  }

  claim is_quotient(
    result.wall_stress_margin,
    100 * slope_swing(@samples) * tolerance.units,
    slope_numerator(@samples) * 100_000_000,
  )
  claim is_quotient(
    result.entrance_margin,
    entrance_swing(@samples) * tolerance.units,
    denominator(@samples) * 100_000_000,
  )

  sums = Sums.of(@samples)
  var slope = zero, entrance = zero
  for at, sample in @samples {
    invariant slope.value()
      == @samples[..at].sum(s => slope_weight(s, @samples).abs() * pressure_of(s))
    invariant entrance.value()
      == @samples[..at].sum(s => entrance_weight(s, @samples).abs() * pressure_of(s))

    x = Integer.from_int(sample.setup.die.length.units)
    y = sample.reading.pressure
    slope = slope.add(x.mul_int(sums.count).sub(sums.x).abs().mul_int(y))
    entrance = entrance.add(sums.xx.sub(sums.x.mul(x)).abs().mul_int(y))
  }

  line = sums.line()
  prove line.exact() == line_through(@samples)
  Certainty {
    // Two samples can't check each other.
    worst_miss: if @samples.size == 2 { none } else { line.worst_miss(@samples) },
    wall_stress_margin: quotient(
      slope.mul_int(100 * tolerance.units),
      line.slope.mul_int(tolerances.whole),
    ),
    entrance_margin: quotient(
      entrance.mul_int(tolerance.units),
      line.divisor.mul_int(tolerances.whole),
    ),
  }
}
