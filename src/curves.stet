// Turns a batch's samples into true flow curves, one for each melt and bore.

import ./bagley { Point }
import ./rabinowitsch { Corrected }
import ./samples { Condition, Sample }

pub type Reason = bagley(bagley.Problem) | rabinowitsch(rabinowitsch.Problem)

// A shear rate that couldn't be corrected.
pub data Omission { condition: Condition, samples: List<Sample>, reason: Reason }

// Both lists are sorted by condition.
pub data Curves { corrected: List<Corrected>, omissions: List<Omission> }

spec fn is_in_point(sample: Sample, points: [Point]) -> Bool {
  any point in points { point.samples.has(sample) }
}

spec fn is_corrected(sample: Sample, corrected: [Corrected]) -> Bool {
  any each in corrected { each.point.samples.has(sample) }
}

spec fn is_omitted(sample: Sample, omissions: [Omission]) -> Bool {
  any omission in omissions { omission.samples.has(sample) }
}

spec fn are_distinct(points: [Point]) -> Bool {
  every j in 0..points.size {
    every i in 0..j { points[i].condition != points[j].condition }
  }
}

fn remove_entrance_pressures(samples: [Sample]) -> (List<Point>, List<Omission>) {
  claim every sample in samples {
    is_in_point(sample, result.0) or is_omitted(sample, result.1)
  }

  claim are_distinct(result.0)

  var points = List<Point>(), omissions = List<Omission>()
  groups = samples.group_by(sample => sample.condition())
  for condition, group in groups {
    invariant every sample in samples {
      _rest.has(sample.condition()) or is_in_point(sample, points) or is_omitted(sample, omissions)
    }

    invariant are_distinct(points) and every point in points { not _rest.has(point.condition) }

    point = bagley.correct(condition, group) catch problem {
      omissions.push(Omission { condition, samples: group, reason: :bagley(problem) })
      continue
    }

    points.push(point)
  }

  (points, omissions)
}

pub fn of_samples(samples: [Sample]) -> Curves {
  // No sample vanishes.
  claim every sample in samples {
    is_corrected(sample, result.corrected) or is_omitted(sample, result.omissions)
  }

  var (points, omissions) = remove_entrance_pressures(samples)
  points.sort_by(point => point.condition)
  prove are_distinct(points)
  prove rabinowitsch.is_in_order(points)

  var corrected = List<Corrected>()
  for at, point in points {
    invariant every sample in samples {
      is_in_point(sample, points[at..])
        or is_corrected(sample, corrected)
        or is_omitted(sample, omissions)
    }

    next = rabinowitsch.correct(points, at) catch problem {
      reason = Reason.rabinowitsch(problem)
      omissions.push(Omission { condition: point.condition, samples: point.samples, reason })
      continue
    }

    corrected.push(next)
  }

  omissions.sort_by(omission => omission.condition)
  Curves { corrected, omissions }
}
