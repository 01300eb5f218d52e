import ./lab { sample }
import ./runs { Diameter, Speed }

// A point at 30 times this speed, with no entrance pressure.
fn point(speed: Speed, stress: Int, melt: Str = "PP", bore: Diameter = 1) -> Point {
  samples = [
    sample(bore * 5, 20 * stress, speed, bore, melt),
    sample(bore * 10, 40 * stress, speed, bore, melt),
  ]
  bagley.correct(samples[0].condition(), samples)
}

test "a Newtonian melt needs no correction" {
  corrected = correct([point(1, 300), point(2, 600), point(10, 3000)], each(0..3))
  expect corrected.slope.is_near(1.0, 1e-12)
  expect corrected.true_rate().is_near(corrected.point.apparent_rate, 1e-9)
  expect corrected.viscosity().is_near(10.0, 1e-9)
}

test "a slope of a half raises the rate by a quarter" {
  corrected = correct([point(1, 300), point(4, 600)], 1)
  expect corrected.slope.is_near(0.5, 1e-12) and corrected.true_rate().is_near(150.0, 1e-9)
  expect corrected.viscosity().is_near(4.0, 1e-9)
}

test "the slope is local" {
  curve = [point(1, 100), point(4, 400), point(16, 800), point(256, 1600)]
  (at, slope) = each((0, 1.0), (1, 0.75), (2, 1.0 / 3.0), (3, 0.25))
  expect correct(curve, at).slope.is_near(slope, 1e-12)
}

test "a point of another melt or bore isn't a neighbor" {
  expect correct([point(1, 300)], 0) fails :lone_point
  expect correct([point(1, 300), point(4, 600, melt: "PS")], each(0, 1)) fails :lone_point
  expect correct([point(1, 300), point(32, 600, bore: 2)], each(0, 1)) fails :lone_point
}

test "a slope takes rates that are a whole step apart" {
  // A step is 2.329%, and each pair is on neighboring steps.
  expect correct([point(1, 10_000), point(1.0232, 10_232)], each(0, 1)) fails :too_close
  expect correct([point(1, 10_000), point(1.0233, 10_233)], each(0, 1)).slope.is_near(1.0, 1e-9)
}

test "stress has to rise with rate" {
  expect correct([point(1, 300), point(4, each(300, 299))], each(0, 1)) fails :no_rise
}
