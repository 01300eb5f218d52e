// The Rabinowitsch correction. For a melt whose local power-law slope is n,
//
//     true wall rate = apparent rate * (3 n + 1) / (4 n)

import ./bagley { Point }
import ./samples

pub type Corrected { pub readonly point: Point, pub readonly slope: F64 }
  claim @slope > 0.0 and @slope.is_finite()

pub type Problem = lone_point | too_close | no_rise

pub fn Corrected.true_rate(self) -> F64 {
  @point.apparent_rate * (3.0 * @slope + 1.0) / (4.0 * @slope)
}

// In pascal seconds.
pub fn Corrected.viscosity(self) -> F64 { @point.wall_stress / @true_rate() }

pub spec fn is_in_order(points: [Point]) -> Bool {
  every j in 0..points.size {
    every i in 0..j { points[i].condition < points[j].condition }
  }
}

spec fn share_curve(a: Point, b: Point) -> Bool {
  a.condition.melt == b.condition.melt and a.condition.bore == b.condition.bore
}

// Whether `low` and `high` are the nearest points below and above `point`, among those of its melt
// and bore. If one of them is on the point's own step, there's no point on that side.
spec fn are_neighbors(low: Point, high: Point, point: Point, points: [Point]) -> Bool {
  (from, step, to) = (low.condition.step, point.condition.step, high.condition.step)
  share_curve(low, point)
    and share_curve(high, point)
    and from <= step <= to
    and from < to
    and every other in points {
      if share_curve(other, point) {
        (other.condition.step >= step or other.condition.step <= from < step)
          and (other.condition.step <= step or step < to <= other.condition.step)
      }
    }
}

spec fn log_slope(low: Point, high: Point) -> F64 {
  (high.wall_stress / low.wall_stress).ln() / (high.apparent_rate / low.apparent_rate).ln()
}

// Whether the rates differ by a whole step of the grid, and not just by the edge between two steps.
spec fn are_a_step_apart(low: Point, high: Point) -> Bool {
  100.0 * (high.apparent_rate / low.apparent_rate).log10() >= 1.0
}

// Whether `slope` is that between the point's neighbors, and their rates can be told apart.
pub spec fn is_local_slope(slope: F64, point: Point, points: [Point]) -> Bool {
  any low in points {
    any high in points {
      are_neighbors(low, high, point, points)
        and are_a_step_apart(low, high)
        and identical(slope, log_slope(low, high))
    }
  }
}

// Whether this point really has this problem.
pub spec fn is_problem_of(problem: Problem, point: Point, points: [Point]) -> Bool {
  match problem {
    :lone_point => every other in points {
      if share_curve(other, point) { other.condition.step == point.condition.step }
    }
    :too_close => any low in points {
      any high in points {
        are_neighbors(low, high, point, points) and not are_a_step_apart(low, high)
      }
    }
    :no_rise => any slope: F64 {
      is_local_slope(slope, point, points) and not (slope > 0.0 and slope.is_finite())
    }
  }
}

fn is_same_curve(a: Point, b: Point) -> Bool {
  a.condition.melt == b.condition.melt and a.condition.bore == b.condition.bore
}

// The slope of log stress against log apparent rate.
fn slope_between(low: Point, high: Point) -> F64 {
  (high.wall_stress / low.wall_stress).ln() / (high.apparent_rate / low.apparent_rate).ln()
}

// Corrects one of `points`, which are sorted by their conditions. Its slope is that between the
// points on either side of it. At the end of a curve, it stands in for the side that's missing.
pub fn correct(points: [Point], at: Size) -> Corrected {
  require at < points.size
  proved require is_in_order(points)
  claim if succeeds { identical(result.point, points[at]) }
  claim if succeeds { is_local_slope(result.slope, points[at], points) }
  claim if fails problem { is_problem_of(problem, points[at], points) }

  point = points[at]
  low = if at > 0 and is_same_curve(points[at - 1], point) { at - 1 } else { at }
  high = if at + 1 < points.size and is_same_curve(points[at + 1], point) { at + 1 } else { at }
  if low == high { fail Problem.lone_point }

  prove are_neighbors(points[low], points[high], point, points)

  // Rates on either side of a step's edge may be almost equal, and their slope would be all noise.
  span = samples.steps_between(points[low].apparent_rate, points[high].apparent_rate)
  if not (span >= 1.0) { fail Problem.too_close }

  slope = slope_between(points[low], points[high])
  prove is_local_slope(slope, point, points)
  if not (slope > 0.0 and slope.is_finite()) { fail Problem.no_rise }
  Corrected { point, slope }
}
