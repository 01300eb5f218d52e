// Turns a batch's samples into true flow curves, one for each melt and bore.

part proofs/curves

import ./bagley { Point }
import ./rabinowitsch { Corrected }
import ./samples { Condition, Sample }
import ./tolerances { Tolerance }

pub type Reason = bagley(bagley.Problem) | rabinowitsch(rabinowitsch.Problem)

// A shear rate that couldn't be corrected.
pub data Omission { condition: Condition, samples: List<Sample>, reason: Reason }

// A reading that's left out on its own, with its miss from the line of the others, in percent. It's
// probably a bad reading, though several bad ones can make an outlier of a good one.
pub data Outlier { sample: Sample, miss: F64 }

// The lists are sorted by condition.
pub data Curves {
  corrected: List<Corrected>,
  omissions: List<Omission>,
  outliers: List<Outlier>,

  // The points that the Bagley correction gave, whether or not they then had a slope.
  points: ProofOnly<List<Point>>,
}

spec fn is_at(sample: Sample, condition: Condition) -> Bool {
  sample.setup.header.melt == condition.melt
    and sample.setup.die.bore == condition.bore
    and sample.step == condition.step
}

spec fn samples_at(condition: Condition, samples: [Sample]) -> [Sample] {
  samples.filter(sample => is_at(sample, condition))
}

spec fn kept_at(condition: Condition, samples: [Sample], tolerance: Tolerance?) -> [Sample] {
  bagley.without_outlier(samples_at(condition, samples), tolerance)
}

// Whether `group` is all that the batch has of one melt, bore and step, repeats included, apart
// from an outlier.
spec fn is_whole_step(
  group: [Sample],
  condition: Condition,
  samples: [Sample],
  tolerance: Tolerance?,
) -> Bool {
  group.size > 0 and identical(group, kept_at(condition, samples, tolerance))
}

// Whether this reading is its step's outlier, and really has this miss.
spec fn is_outlier_of(outlier: Outlier, step: [Sample], tolerance: Tolerance?) -> Bool {
  tolerance is some(limit) and any at in 0..step.size {
    identical(step[at], outlier.sample)
      and bagley.is_outlier(at, step, limit)
      and bagley.is_miss_from_others(outlier.miss, at, step)
  }
}

// Whether it's the outlier of its step of the batch, and that step keeps no reading like it.
spec fn is_true_outlier(outlier: Outlier, samples: [Sample], tolerance: Tolerance?) -> Bool {
  is_outlier_of(outlier, samples_at(outlier.sample.condition(), samples), tolerance)
    and not kept_at(outlier.sample.condition(), samples, tolerance).has(outlier.sample)
}

// How many readings that are identical to this one its step doesn't keep.
spec fn count_not_kept(sample: Sample, samples: [Sample], tolerance: Tolerance?) -> Int {
  samples.count_of(sample) - kept_at(sample.condition(), samples, tolerance).count_of(sample)
}

// Whether there's a point for each step that has a usable line, and for no other.
spec fn are_points_of(points: [Point], samples: [Sample], tolerance: Tolerance?) -> Bool {
  (every point in points {
    is_whole_step(point.samples, point.condition, samples, tolerance)
      and bagley.has_usable_line(point.samples, tolerance)
  })
    and every sample in samples {
      if bagley.has_usable_line(kept_at(sample.condition(), samples, tolerance), tolerance) {
        any point in points { is_at(sample, point.condition) }
      }
    }
}

// Whether the reason that's given for an omission is true of it.
spec fn is_justified(omission: Omission, points: [Point], tolerance: Tolerance?) -> Bool {
  match omission.reason {
    :bagley(problem) => bagley.is_problem_of(problem, omission.samples, tolerance)
    :rabinowitsch(problem) => any point in points {
      point.condition == omission.condition and rabinowitsch.is_problem_of(problem, point, points)
    }
  }
}

spec fn is_reported_if_negative(
  sample: Sample,
  samples: [Sample],
  tolerance: Tolerance?,
  omissions: [Omission],
) -> Bool {
  if bagley.has_negative_entrance(kept_at(sample.condition(), samples, tolerance), tolerance) {
    any omission in omissions {
      is_at(sample, omission.condition) and omission.reason is :bagley(:negative_entrance(_))
    }
  } else {
    true
  }
}

spec fn are_distinct(points: [Point]) -> Bool {
  every j in 0..points.size {
    every i in 0..j { points[i].condition != points[j].condition }
  }
}

spec fn times_in_points(sample: Sample, points: [Point]) -> Int {
  points.count(point => is_at(sample, point.condition))
}

spec fn times_corrected(sample: Sample, corrected: [Corrected]) -> Int {
  corrected.count(each => is_at(sample, each.point.condition))
}

spec fn times_omitted(sample: Sample, omissions: [Omission]) -> Int {
  omissions.count(omission => is_at(sample, omission.condition))
}

spec fn times_in_outliers(sample: Sample, outliers: [Outlier]) -> Int {
  outliers.count(outlier => identical(outlier.sample, sample))
}

// A step's samples that go on, and its outlier if it has one.
data ScreenedStep { kept: List<Sample>, outlier: Outlier? }

fn screen(step: [Sample], tolerance: Tolerance?) -> ScreenedStep {
  claim identical(result.kept, bagley.without_outlier(step, tolerance))
  claim if step.size > 0 { result.kept.size > 0 }
  claim every sample in result.kept { step.has(sample) }
  claim if result.outlier is some(outlier) {
    step.has(outlier.sample)
      and is_outlier_of(outlier, step, tolerance)
      and not result.kept.has(outlier.sample)
  }

  claim every sample: Sample {
    step.count_of(sample) - result.kept.count_of(sample)
      == if result.outlier is some(outlier) and identical(outlier.sample, sample) { 1 } else { 0 }
  }

  var kept = copy step
  limit = tolerance else return ScreenedStep { kept, outlier: none }
  found = bagley.find_outlier(step, limit) else return ScreenedStep { kept, outlier: none }
  proof bagley.outlier_is_not_kept(found.at, step, limit)

  outlier = Outlier { sample: kept.remove(found.at), miss: found.miss }
  ScreenedStep { kept, outlier }
}

// Each step of a batch is a point or an omission, and may have an outlier besides.
data FittedSteps { points: List<Point>, omissions: List<Omission>, outliers: List<Outlier> }

// Groups the samples into steps, sets aside each one's outlier, and applies the Bagley correction
// to the rest.
fn screen_and_fit_steps(samples: [Sample], tolerance: Tolerance?) -> FittedSteps {
  claim are_points_of(result.points, samples, tolerance) and are_distinct(result.points)
  claim every omission in result.omissions {
    is_whole_step(omission.samples, omission.condition, samples, tolerance)
      and omission.reason is :bagley(problem)
      and bagley.is_problem_of(problem, omission.samples, tolerance)
  }

  claim every sample in samples {
    times_in_points(sample, result.points) + times_omitted(sample, result.omissions) == 1
  }

  claim every sample in samples {
    is_reported_if_negative(sample, samples, tolerance, result.omissions)
  }

  claim every outlier in result.outliers { is_true_outlier(outlier, samples, tolerance) }
  claim every sample in samples {
    times_in_outliers(sample, result.outliers) == count_not_kept(sample, samples, tolerance)
  }

  var points = List<Point>(), omissions = List<Omission>(), outliers = List<Outlier>()
  groups = samples.group_by(sample => sample.condition())
  prove every condition, group in groups {
    group.size > 0 and identical(group, samples_at(condition, samples))
  }

  for condition, group in groups {
    invariant are_distinct(points)
    invariant every point in points {
      not _rest.has(point.condition)
        and is_whole_step(point.samples, point.condition, samples, tolerance)
        and bagley.has_usable_line(point.samples, tolerance)
    }

    invariant every omission in omissions {
      is_whole_step(omission.samples, omission.condition, samples, tolerance)
        and omission.reason is :bagley(problem)
        and bagley.is_problem_of(problem, omission.samples, tolerance)
    }

    invariant every sample in samples {
      times_in_points(sample, points) + times_omitted(sample, omissions)
        == if _rest.has(sample.condition()) { 0 } else { 1 }
    }

    invariant every sample in samples {
      _rest.has(sample.condition())
        or is_reported_if_negative(sample, samples, tolerance, omissions)
    }

    invariant every sample in samples {
      _rest.has(sample.condition())
        or not bagley.has_usable_line(kept_at(sample.condition(), samples, tolerance), tolerance)
        or any point in points { is_at(sample, point.condition) }
    }

    invariant every outlier in outliers { is_true_outlier(outlier, samples, tolerance) }
    invariant every sample in samples {
      times_in_outliers(sample, outliers)
        == if _rest.has(sample.condition()) {
          0
        } else {
          count_not_kept(sample, samples, tolerance)
        }
    }

    ScreenedStep { kept, outlier } = screen(group, tolerance)
    if outlier is some(found) { outliers.push(found) }

    point = bagley.correct(condition, kept, tolerance) catch problem {
      omissions.push(Omission { condition, samples: kept, reason: :bagley(problem) })
      continue
    }

    points.push(point)
  }

  FittedSteps { points, omissions, outliers }
}

pub fn of_samples(samples: [Sample], tolerance: Tolerance? = none) -> Curves {
  // Each sample's step is corrected or left out, just once, and with all that it kept.
  claim every sample in samples {
    times_corrected(sample, result.corrected) + times_omitted(sample, result.omissions) == 1
  }

  claim every each in result.corrected {
    is_whole_step(each.point.samples, each.point.condition, samples, tolerance)
  }

  claim every omission in result.omissions {
    is_whole_step(omission.samples, omission.condition, samples, tolerance)
  }

  // A slope comes from the nearest steps that have a usable line and are far enough away.
  claim are_points_of(result.points, samples, tolerance)
  claim every each in result.corrected {
    rabinowitsch.is_local_slope(each.slope, each.point, result.points)
  }

  // Nothing is left out without cause.
  claim every omission in result.omissions { is_justified(omission, result.points, tolerance) }

  // A reading is only left out on its own if it's its step's sole suspect, and misses the others.
  claim every outlier in result.outliers {
    is_outlier_of(outlier, samples_at(outlier.sample.condition(), samples), tolerance)
  }

  // No point rests on a reading that's off its line, or that's said to be left out.
  claim if tolerance is some(limit) {
    every each in result.corrected { bagley.fits(each.point.samples, limit) }
  }

  claim every outlier in result.outliers {
    (every each in result.corrected { not each.point.samples.has(outlier.sample) })
      and every point in result.points { not point.samples.has(outlier.sample) }
  }

  // No sample vanishes or counts twice, even if another is just like it.
  claim every sample in samples {
    result.corrected.sum(each => each.point.samples.count_of(sample))
        + result.omissions.sum(omission => omission.samples.count_of(sample))
        + times_in_outliers(sample, result.outliers)
      == samples.count_of(sample)
  } by {
    count_in_corrected(sample, samples, tolerance, result.corrected)
    count_in_omissions(sample, samples, tolerance, result.omissions)
  }

  // A negative entrance pressure is never passed over, or left out under another name.
  claim every sample in samples {
    is_reported_if_negative(sample, samples, tolerance, result.omissions)
  }

  claim every i in 1..result.corrected.size {
    result.corrected[i - 1].point.condition < result.corrected[i].point.condition
  }

  var FittedSteps { points, omissions, outliers } = screen_and_fit_steps(samples, tolerance)
  points.sort_by(point => point.condition)
  prove are_distinct(points)
  prove rabinowitsch.is_in_order(points)
  prove are_points_of(points, samples, tolerance)

  var corrected = List<Corrected>()
  for at, point in points {
    invariant every sample in samples {
      times_in_points(sample, points[at..])
          + times_corrected(sample, corrected)
          + times_omitted(sample, omissions)
        == 1
    }

    invariant every each in corrected {
      is_whole_step(each.point.samples, each.point.condition, samples, tolerance)
        and rabinowitsch.is_local_slope(each.slope, each.point, points)
        and bagley.has_usable_line(each.point.samples, tolerance)
    }

    invariant every omission in omissions {
      is_whole_step(omission.samples, omission.condition, samples, tolerance)
        and is_justified(omission, points, tolerance)
    }

    invariant every i in 1..corrected.size {
      corrected[i - 1].point.condition < corrected[i].point.condition
    }

    invariant every each in corrected {
      every later in points[at..] { each.point.condition < later.condition }
    }

    invariant every sample in samples {
      is_reported_if_negative(sample, samples, tolerance, omissions)
    }

    next = rabinowitsch.correct(points, at) catch problem {
      reason = Reason.rabinowitsch(problem)
      omissions.push(Omission { condition: point.condition, samples: point.samples, reason })
      continue
    }

    corrected.push(next)
  }

  omissions.sort_by(omission => omission.condition)
  outliers.sort_by(outlier => outlier.sample.condition())
  prove every outlier in outliers { is_true_outlier(outlier, samples, tolerance) }
  prove every sample in samples {
    times_in_outliers(sample, outliers) == count_not_kept(sample, samples, tolerance)
  }

  Curves { corrected, omissions, outliers, points: proof_only(points) }
}
