// The Rabinowitsch correction. For a melt whose local power-law slope is n,
//
//     true wall rate = apparent rate * (3 n + 1) / (4 n)

import ./bagley { Point }

// Over fewer steps of the grid, a slope would be mostly noise.
const min_steps_apart = 8

// On a flatter curve, such as a stick-slip plateau, the correction grows without limit.
const min_slope = 0.05

pub type Corrected { pub readonly point: Point, pub readonly slope: F64 }
  claim @slope >= 0.05 and @slope.is_finite()

pub type Problem = lone_point | too_close | no_rise | too_flat(slope: F64)

pub fn Corrected.true_rate(self) -> F64 {
  @point.apparent_rate * (3.0 * @slope + 1.0) / (4.0 * @slope)
}

// In pascal seconds.
pub fn Corrected.viscosity(self) -> F64 { @point.wall_stress / @true_rate() }

pub spec fn is_in_order(points: [Point]) -> Bool {
  every j in 0..points.size {
    every i in 0..j { points[i].condition < points[j].condition }
  }
}

spec fn share_curve(a: Point, b: Point) -> Bool {
  a.condition.melt == b.condition.melt and a.condition.bore == b.condition.bore
}

// Whether `low` is the nearest point that's at least 8 steps below `point`, among those of its melt
// and bore. If it's on the point's own step, there's no such point.
spec fn is_neighbor_below(low: Point, point: Point, points: [Point]) -> Bool {
  (from, step) = (low.condition.step, point.condition.step)
  share_curve(low, point) and (from == step or from <= step - 8) and every other in points {
    if share_curve(other, point) and other.condition.step <= step - 8 {
      other.condition.step <= from < step
    }
  }
}

spec fn is_neighbor_above(high: Point, point: Point, points: [Point]) -> Bool {
  (step, to) = (point.condition.step, high.condition.step)
  share_curve(high, point) and (to == step or to >= step + 8) and every other in points {
    if share_curve(other, point) and other.condition.step >= step + 8 {
      step < to <= other.condition.step
    }
  }
}

spec fn log_slope(low: Point, high: Point) -> F64 {
  (high.wall_stress / low.wall_stress).ln() / (high.apparent_rate / low.apparent_rate).ln()
}

// Whether `slope` is that between the point's neighbors, and they're at least 8 steps apart.
pub spec fn is_local_slope(slope: F64, point: Point, points: [Point]) -> Bool {
  any low in points {
    any high in points {
      is_neighbor_below(low, point, points)
        and is_neighbor_above(high, point, points)
        and high.condition.step - low.condition.step >= 8
        and identical(slope, log_slope(low, high))
    }
  }
}

spec fn is_alone(point: Point, points: [Point]) -> Bool {
  every other in points {
    if share_curve(other, point) { other.condition.step == point.condition.step }
  }
}

// Whether this point really has this problem.
pub spec fn is_problem_of(problem: Problem, point: Point, points: [Point]) -> Bool {
  match problem {
    :lone_point => is_alone(point, points)
    :too_close => not is_alone(point, points) and every other in points {
      if share_curve(other, point) { -8 < other.condition.step - point.condition.step < 8 }
    }
    :no_rise => any slope: F64 {
      is_local_slope(slope, point, points) and not (slope > 0.0 and slope.is_finite())
    }
    :too_flat(slope) => is_local_slope(slope, point, points) and 0.0 < slope < 0.05
  }
}

fn is_same_curve(a: Point, b: Point) -> Bool {
  a.condition.melt == b.condition.melt and a.condition.bore == b.condition.bore
}

fn are_far_apart(low: Point, high: Point) -> Bool {
  high.condition.step - low.condition.step >= min_steps_apart
}

// These two return the position of a point's neighbor, or its own if that side has none.
fn neighbor_below(points: [Point], at: Size) -> Size {
  require at < points.size
  proved require is_in_order(points)
  claim result <= at and is_neighbor_below(points[result], points[at], points)

  for other in reverse 0..at {
    if not is_same_curve(points[other], points[at]) { break }
    if are_far_apart(points[other], points[at]) { return other }
  }

  at
}

fn neighbor_above(points: [Point], at: Size) -> Size {
  require at < points.size
  proved require is_in_order(points)
  claim at <= result < points.size and is_neighbor_above(points[result], points[at], points)

  for other in at + 1..points.size {
    if not is_same_curve(points[other], points[at]) { break }
    if are_far_apart(points[at], points[other]) { return other }
  }

  at
}

fn has_other_step(points: [Point], at: Size) -> Bool {
  require at < points.size
  proved require is_in_order(points)
  claim result == not is_alone(points[at], points)

  (at > 0 and is_same_curve(points[at - 1], points[at]))
    or (at + 1 < points.size and is_same_curve(points[at + 1], points[at]))
}

// The slope of log stress against log apparent rate.
fn slope_between(low: Point, high: Point) -> F64 {
  (high.wall_stress / low.wall_stress).ln() / (high.apparent_rate / low.apparent_rate).ln()
}

// Corrects one of `points`, which are sorted by their conditions. Its slope is that between its
// neighbors. If one side has none, the point stands in for it.
pub fn correct(points: [Point], at: Size) -> Corrected {
  require at < points.size
  proved require is_in_order(points)
  claim if succeeds { identical(result.point, points[at]) }
  claim if succeeds { is_local_slope(result.slope, points[at], points) }
  claim if fails problem { is_problem_of(problem, points[at], points) }

  point = points[at]
  (low, high) = (neighbor_below(points, at), neighbor_above(points, at))
  if low == high {
    fail if has_other_step(points, at) { Problem.too_close } else { Problem.lone_point }
  }

  slope = slope_between(points[low], points[high])
  prove is_local_slope(slope, point, points)
  if not (slope > 0.0 and slope.is_finite()) { fail Problem.no_rise }
  if slope < min_slope { fail Problem.too_flat(slope) }
  Corrected { point, slope }
}
