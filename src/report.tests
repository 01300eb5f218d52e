import ./lab { sample }
import ./runs { MillimetersPerMinute }
import ./samples { Sample }

fn omissions(samples: [Sample]) -> List<Text> {
  curves.of_samples(samples).omissions.map(each => omission(each))
}

test "each point is a row, in the units of its columns" {
  melt = "PP, 230 C"
  found = curves.of_samples([
    sample(10, 5_000_000, speed: 1, melt: melt),
    sample(20, 9_000_000, speed: 1, melt: melt),
    sample(10, 9_500_000, speed: 4, melt: melt),
    sample(20, 17_500_000, speed: 4, melt: melt),
  ])
  expect sheet(found.corrected).lines() == [
    "melt,bore_mm,apparent_rate_per_s,true_rate_per_s,wall_stress_kpa,viscosity_pa_s,entrance_pressure_mpa,power_law_slope,dies",
    `"PP, 230 C",1,30,37.5,100,2666.67,1,0.5,1x10 1x20`,
    `"PP, 230 C",1,120,150,200,1333.33,1.5,0.5,1x10 1x20`,
  ]
}

test "with a tolerance, each row says how sure its point is" {
  found = curves.of_samples(
    [
      sample(10, 5_000_000, speed: 1),
      sample(20, 9_000_000, speed: 1),
      sample(10, 10_000_000, speed: 4),
      sample(20, 18_000_000, speed: 4),
      sample(20, 18_000_000, speed: 4),
    ],
    50,
  )
  heading = sheet([], 50)
  expect heading.ends_with(
    ",dies,readings,worst_miss_pct,wall_stress_margin_pct,entrance_margin_mpa\n"
  )
  expect sheet(found.corrected, 50).lines() == [
    heading.trim(),
    "PP,1,30,37.5,100,2666.67,1,0.5,1x10 1x20,2,,175,9.5",
    "PP,1,120,150,200,1333.33,2,0.5,1x10 1x20,3,0,175,19",
  ]
}

test "a melt or a serial isn't run as a formula" {
  found = curves.of_samples([1, 4].flat_map(speed => [
    sample(10, 5000 * speed, MillimetersPerMinute(speed), melt: "=1+1", serial: "@A"),
    sample(20, 9000 * speed, MillimetersPerMinute(speed), melt: "=1+1", serial: "B"),
  ]))
  row = sheet(found.corrected).lines()[1].replace(`"`, "")
  expect row.starts_with("'=1+1,") and row.ends_with(",'@A B")
}

test "an outlier's numbers are written like results" {
  stray = Outlier { sample: sample(10, 1_234_567_890_000, speed: 0.00002), miss: 100.0 / 3.0 }
  expect outlier(stray)
    == "1x10.run: reading left out: 2e-05 mm/min, 1.23457e+06 MPa, is 33.3333% off the line of the others"
}

test millimeters {
  10     => "10"
  1.5875 => "1.5875"
}

test "a point that's left out says where it is, and why" {
  place = "PP, 1 mm bore, 30/s (dies: 1x10 1x20): point left out:"
  expect omissions([sample(10, 3_000_000), sample(20, 6_250_000)])
    == ["{place} negative entrance pressure, -0.25 MPa"]
  expect omissions([sample(10, 5000), sample(20, 4000)])
    == ["{place} pressure doesn't rise with the die's length"]
  expect omissions([sample(10, 5000), sample(20, 9000)])
    == ["{place} there's no other usable rate to take a slope from"]
  expect omissions([sample(10, 5000), sample(11, 5400)])
    == ["PP, 1 mm bore, 30/s (dies: 1x10 1x11): point left out: its dies' lengths are too close"]
  expect omissions([sample(10, 5000)])
    == ["PP, 1 mm bore, 30/s (dies: 1x10): point left out: it needs two dies of different lengths"]

  flat = [
    sample(10, 5000),
    sample(20, 9000),
    sample(10, 5000, speed: 2),
    sample(20, 9000, speed: 2),
  ]
  expect omissions(flat)[0] == "{place} wall stress doesn't rise with the shear rate"
}

test "a mistake says where it is" {
  (rest, message) = each(
    ("colour: red", "line 5: a header has only melt, serial, bore_mm and barrel_mm"),
    ("bore_mm: 2", "line 5: bore_mm is given twice"),
    ("1 1\nmelt: PE", "line 6: the header has to come before the readings"),
    ("", "it has no readings"),
  )
  header = "melt: PP\nserial: D5\nbore_mm: 1\nbarrel_mm: 15\n"
  expect runs.parse("{header}{rest}") fails mistake and explain_mistake(mistake) == message
}

test "a diameter that isn't a number is named" {
  expect explain_mistake(:not_a_diameter(:barrel_mm)) == "barrel_mm isn't a number above zero"
}
