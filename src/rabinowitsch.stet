// The Rabinowitsch correction. For a melt whose local power-law slope is n,
//
//     true wall rate = apparent rate * (3 n + 1) / (4 n)

import ./bagley { Point }

pub type Corrected { pub readonly point: Point, pub readonly slope: F64 }
  claim @slope > 0.0

pub type Problem = lone_point | no_rise

pub fn Corrected.true_rate(self) -> F64 {
  @point.apparent_rate * (3.0 * @slope + 1.0) / (4.0 * @slope)
}

// In pascal seconds.
pub fn Corrected.viscosity(self) -> F64 { @point.wall_stress / @true_rate() }

fn is_same_curve(a: Point, b: Point) -> Bool {
  a.condition.melt == b.condition.melt and a.condition.bore == b.condition.bore
}

// The slope of log stress against log apparent rate.
fn slope_between(low: Point, high: Point) -> F64 {
  (high.wall_stress / low.wall_stress).ln() / (high.apparent_rate / low.apparent_rate).ln()
}

// Corrects one of `points`, which are sorted by their conditions. Its slope is that between the
// points on either side of it. At the end of a curve, it stands in for the side that's missing.
pub fn correct(points: [Point], at: Size) -> Corrected {
  require at < points.size
  claim if succeeds { identical(result.point, points[at]) }

  point = points[at]
  low = if at > 0 and is_same_curve(points[at - 1], point) { at - 1 } else { at }
  high = if at + 1 < points.size and is_same_curve(points[at + 1], point) { at + 1 } else { at }
  if low == high { fail Problem.lone_point }

  slope = slope_between(points[low], points[high])
  if not (slope > 0.0 and slope.is_finite()) { fail Problem.no_rise }
  Corrected { point, slope }
}
