// Finds a step's outlier: the one reading that keeps its samples off their line, if it can be told.

part of bagley

// An outlier's position in its step, and how far it is from the line of the others, as a percentage
// of its own pressure.
pub data FoundOutlier { at: Size, miss: F64 }

// Whether a line can be drawn through these samples at all, which is when its divisor isn't zero.
// That's only arithmetic, so serials don't matter, as they do to a point in has_two_unlike_dies.
spec fn has_different_lengths(samples: [Sample]) -> Bool {
  any a in samples {
    any b in samples { length_of(a) != length_of(b) }
  }
}

spec fn is_suspect(at: Int, samples: [Sample], tolerance: Tolerance) -> Bool {
  0 <= at < samples.size
    and has_different_lengths(samples.without(at))
    and fits(samples.without(at), tolerance)
}

spec fn is_sole_suspect(at: Int, samples: [Sample], tolerance: Tolerance) -> Bool {
  is_suspect(at, samples, tolerance) and every other in 0..samples.size {
    if is_suspect(other, samples, tolerance) { other == at }
  }
}

// Whether a step's sample is the one to leave out.
pub spec fn is_outlier(at: Int, samples: [Sample], tolerance: Tolerance) -> Bool {
  has_line(samples)
    and not fits(samples, tolerance)
    and is_sole_suspect(at, samples, tolerance)
    and misses(samples[at], line_through(samples.without(at)), tolerance)
}

pub spec fn is_miss_from_others(percent: F64, at: Int, samples: [Sample]) -> Bool {
  0 <= at < samples.size and is_miss(percent, samples[at], line_through(samples.without(at)))
}

// A step's samples, as if its outlier had never been taken.
pub spec fn without_outlier(samples: [Sample], tolerance: Tolerance?) -> [Sample] {
  limit = tolerance else return samples
  at = range_list(0, samples.size).find_where(i => is_outlier(i, samples, limit))
    else return samples
  samples.without(at)
}

// The line through all the samples but one. Its divisor is zero if they all have one length.
fn line_of_others(samples: [Sample], sums: Sums, at: Size) -> Line {
  require at < samples.size
  proved require are_sums_of(sums, samples)
  claim result.exact() == line_through(samples.without(at))
  claim result.divisor.value() >= 0
  claim (result.divisor.value() > 0) == has_different_lengths(samples.without(at))

  x = Integer.from_int(samples[at].setup.die.length.units)
  y = Integer.from_int(samples[at].reading.pressure)
  others = Sums {
    count: sums.count - 1,
    x: sums.x.sub(x),
    y: sums.y.sub(y),
    xx: sums.xx.sub(x.mul(x)),
    xy: sums.xy.sub(x.mul(y)),
  }

  proof sums_without(samples, at)
  prove are_sums_of(others, samples.without(at))
  proof denominator_is_positive(samples.without(at))
  others.line()
}

fn sole_suspect(samples: [Sample], sums: Sums, tolerance: Tolerance) -> Size? {
  proved require are_sums_of(sums, samples)
  claim if result is some(at) { is_sole_suspect(at, samples, tolerance) }
  claim result is not none
    or every at in 0..samples.size { not is_sole_suspect(at, samples, tolerance) }

  // A sample that missed one line will probably miss the next. Trying those first saves a search
  // of the whole step for each of its samples.
  var suspect: Size? = none, misfits = List<Size>()
  for at in 0..samples.size {
    invariant if suspect is some(found) { found < at and is_suspect(found, samples, tolerance) }
    invariant every earlier in 0..at {
      if is_suspect(earlier, samples, tolerance) { suspect == earlier }
    }

    line = line_of_others(samples, sums, at)
    if line.divisor.is_zero() { continue }
    if misfits.any(other => other != at and line.is_missed_by(samples[other], tolerance)) {
      continue
    }

    if first_misfit(samples, at, line, tolerance) is some(other) {
      misfits.push(other)
    } else if suspect is none {
      suspect = at
    } else {
      return none
    }
  }

  suspect
}

// The first sample that misses the line, apart from the one at `skipped`.
fn first_misfit(samples: [Sample], skipped: Size, line: Line, tolerance: Tolerance) -> Size? {
  claim if result is some(at) {
    at < samples.size and at != skipped and misses(samples[at], line.exact(), tolerance)
  }

  claim result is not none or every at in 0..samples.size {
    at == skipped or not misses(samples[at], line.exact(), tolerance)
  }

  for at, sample in samples {
    if at != skipped and line.is_missed_by(sample, tolerance) { return at }
  }

  none
}

pub fn find_outlier(samples: [Sample], tolerance: Tolerance) -> FoundOutlier? {
  claim if result is some(outlier) {
    is_outlier(outlier.at, samples, tolerance)
      and is_miss_from_others(outlier.miss, outlier.at, samples)
  }

  claim result is not none or every at in 0..samples.size { not is_outlier(at, samples, tolerance) }

  sums = Sums.of(samples)
  whole_line = sums.line()
  prove whole_line.exact() == line_through(samples)
  if whole_line.is_fit_by(samples, tolerance) { return none }
  if length_problem(dies_of(samples)) is not none { return none }
  prove has_line(samples) and not fits(samples, tolerance)

  at = try sole_suspect(samples, sums, tolerance)
  line = line_of_others(samples, sums, at)
  if not line.is_missed_by(samples[at], tolerance) { return none }
  FoundOutlier { at, miss: line.miss(samples[at]) }
}
