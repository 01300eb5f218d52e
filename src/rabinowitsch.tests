import ./lab { sample }
import ./runs { Diameter, Speed }

// A point at 30 times this speed, with no entrance pressure.
fn point(speed: Speed, stress: Int, melt: Str = "PP", bore: Diameter = 1) -> Point {
  samples = [
    sample(bore * 5, 20 * stress, speed, bore, melt),
    sample(bore * 10, 40 * stress, speed, bore, melt),
  ]
  bagley.correct(samples[0].condition(), samples)
}

test "a Newtonian melt needs no correction" {
  corrected = correct([point(1, 300), point(2, 600), point(10, 3000)], each(0..3))
  expect corrected.slope.is_near(1.0, 1e-12)
  expect corrected.true_rate().is_near(corrected.point.apparent_rate, 1e-9)
  expect corrected.viscosity().is_near(10.0, 1e-9)
}

test "a slope of a half raises the rate by a quarter" {
  corrected = correct([point(1, 300), point(4, 600)], 1)
  expect corrected.slope.is_near(0.5, 1e-12) and corrected.true_rate().is_near(150.0, 1e-9)
  expect corrected.viscosity().is_near(4.0, 1e-9)
}

test "the slope is local" {
  curve = [point(1, 100), point(4, 400), point(16, 800), point(256, 1600)]
  (at, slope) = each((0, 1.0), (1, 0.75), (2, 1.0 / 3.0), (3, 0.25))
  expect correct(curve, at).slope.is_near(slope, 1e-12)
}

test "a point of another melt or bore isn't a neighbor" {
  expect correct([point(1, 300)], 0) fails :lone_point
  expect correct([point(1, 300), point(4, 600, melt: "PS")], each(0, 1)) fails :lone_point
  expect correct([point(1, 300), point(32, 600, bore: 2)], each(0, 1)) fails :lone_point
}

test "a slope takes steps that are 8 apart, whatever the ratio of their rates" {
  // Steps 148 and 155, at rates 20% apart.
  expect correct([point(0.996, 9960), point(1.196, 11_960)], each(0, 1)) fails :too_close

  // Steps 148 and 156, at rates 18% apart.
  curve = [point(1.018, 10_180), point(1.197, 11_970)]
  expect correct(curve, each(0, 1)).slope.is_near(1.0, 1e-9)
}

test "rates on neighboring steps are too close for a slope" {
  expect correct(
    [point(1, 10_000), point(each(1.0232, 1.0233), 10_233)],
    each(0, 1),
  ) fails :too_close
}

test "closer steps are passed over, on both sides" {
  curve = [
    point(1, 100),
    point(3.8, 900),
    point(3.9, 50),
    point(4, 300),
    point(4.1, 70),
    point(16, 400),
  ]
  expect correct(curve, each(1..5)).slope.is_near(0.5, 1e-12)
}

test "a point can be too close to both ends of a curve that are far enough from each other" {
  curve = [point(1, 100), point(1.1, 110), point(1.3, 130)]
  expect correct(curve, 1) fails :too_close
  expect correct(curve, each(0, 2)).slope.is_near(1.0, 1e-9)
}

test "passing over close steps doesn't reach another curve" {
  points = [point(1, 100, melt: "PE"), point(4, 200), point(4.2, 205), point(16, 400, melt: "PS")]
  expect correct(points, each(1, 2)) fails :too_close
}

test "stress has to rise with rate" {
  expect correct([point(1, 300), point(4, each(300, 299))], each(0, 1)) fails :no_rise
}

test "a slope has to be at least 0.05" {
  // Ten to the power of 0.05 is 1.12201845.
  expect correct([point(1, 10_000_000), point(10, 11_220_185)], each(0, 1)).slope
    .is_near(0.05, 1e-7)
  flat = [point(1, 10_000_000), point(10, each(11_220_184, 10_000_001))]
  expect correct(flat, each(0, 1)) fails :too_flat(_)
}

test "the correction never multiplies a rate by more than 5.75" (rise: u16) {
  corrected = correct([point(1, 1000), point(each(1.25, 10, 1000), 1000 + Int(rise))], 0) catch _ {
    // Even over three decades, that's a slope above 0.05.
    expect rise < 500
    return
  }

  expect corrected.true_rate() <= 5.75 * corrected.point.apparent_rate
}
