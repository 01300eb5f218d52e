// Which neighbors a point takes its slope from, and when it has none that will do.
import server/scenarios
import ./batches { expect_batch, run }

with scenarios

test "a slope isn't taken between two rates that are almost the same" {
  // Two rheometers are each set to about 70/s, where there's a step's edge, and to 300/s. The
  // melt's slope is a half, and their pressures agree to 1%.
  expect_batch(
    [
      run("D5", [], off_line: [(2.33, 4.58), (10, 9.49)]),
      run("D20", [], off_line: [(2.33, 13.74), (10, 28.46)]),
      run("D5", [], off_line: [(5.76, 4.6), (24.67, 9.49)], barrel: 9.55, name: "a.run"),
      run("D20", [], off_line: [(5.76, 13.85), (24.67, 28.46)], barrel: 9.55, name: "b.run"),
    ],
    rows: [
      "PE,1,69.9,87.3914,152.667,1746.93,1.52667,0.499765,D5 D20",
      "PE,1,70.0435,87.9978,154.167,1751.94,1.51667,0.493748,D5 D20",
      "PE,1,299.998,376.896,316.167,838.869,3.16667,0.493748,D5 D20",
    ],
  )
}

test "two sweeps that are 3% apart each get their slopes from further away" {
  expect_batch(
    [
      run("D5", off_line: [(2.06, 3.02), (8.24, 6.15)]),
      run("D20", off_line: [(2.06, 9.03), (8.24, 18.6)]),
    ],
    rows: [
      "PE,1,60,75,100,1333.33,1,0.5,D5 D20",
      "PE,1,61.8,76.664,100.167,1306.57,1.01667,0.509666,D5 D20",
      "PE,1,240,297.724,200,671.763,2,0.509666,D5 D20",
      "PE,1,247.2,303.035,207.5,684.74,2,0.525354,D5 D20",
    ],
  )
}

test "rates that are 8 steps apart give a slope, and 7 don't" {
  reason = "the nearest usable rate is too close to take a slope from"
  expect_batch(
    [
      run("D5", [2], off_line: [(2.39, 3.3)]),
      run("D20", [2], off_line: [(2.39, 9.9)]),
      run("D5", [2], off_line: [(2.38, 3.3)], melt: "PP", name: "pp-D5.run"),
      run("D20", [2], off_line: [(2.38, 9.9)], melt: "PP", name: "pp-D20.run"),
    ],
    rows: [
      "PE,1,60,73.0368,100,1369.17,1,0.535011,D5 D20",
      "PE,1,71.7,87.279,110,1260.33,1.1,0.535011,D5 D20",
    ],
    reports: [
      "PP, 1 mm bore, 60/s (dies: D5 D20): point left out: {reason}",
      "PP, 1 mm bore, 71.4/s (dies: D5 D20): point left out: {reason}",
    ],
  )
}

test "a neighbor is found past a close step and one with no usable line" {
  expect_batch(
    [run("D5", off_line: [(2.2, 3.2), (4, 2)]), run("D20", off_line: [(2.2, 9.5), (4, 12)])],
    rows: [
      "PE,1,60,75,100,1333.33,1,0.5,D5 D20",
      "PE,1,66,82.5581,105,1271.83,1.1,0.499121,D5 D20",
      "PE,1,240,300.211,200,666.197,2,0.499121,D5 D20",
    ],
    reports: [
      "PE, 1 mm bore, 120/s (dies: D5 D20): point left out: negative entrance pressure, -1.33333 MPa",
    ],
  )
}

test "a point on a plateau is left out, and is still its neighbors' neighbor" {
  expect_batch(
    [
      run("D5", off_line: [(16, 6.001), (32, 6.002), (128, 9)]),
      run("D20", off_line: [(16, 18.003), (32, 18.006), (128, 27)]),
    ],
    rows: [
      "PE,1,60,75,100,1333.33,1,0.5,D5 D20",
      "PE,1,240,359.957,200,555.622,2,0.333413,D5 D20",
      "PE,1,960,1951.35,200.067,102.527,2.00067,0.194907,D5 D20",
      "PE,1,3840,6164.96,300,48.6621,3,0.292241,D5 D20",
    ],
    reports: [
      "PE, 1 mm bore, 480/s (dies: D5 D20): point left out: the curve is too flat to correct, slope 0.000240409",
    ],
  )
}

test "a slope of 0.051 is printed, and one of 0.049 isn't" {
  reason = "the curve is too flat to correct, slope 0.049218"
  expect_batch(
    [
      run("D5", [2], off_line: [(20, 3.375)]),
      run("D20", [2], off_line: [(20, 10.125)]),
      run("D5", [2], off_line: [(20, 3.36)], melt: "PP", name: "pp-D5.run"),
      run("D20", [2], off_line: [(20, 10.08)], melt: "PP", name: "pp-D20.run"),
    ],
    rows: [
      "PE,1,60,338.241,100,295.647,1,0.0511525,D5 D20",
      "PE,1,600,3382.41,112.5,33.2603,1.125,0.0511525,D5 D20",
    ],
    reports: [
      "PP, 1 mm bore, 60/s (dies: D5 D20): point left out: {reason}",
      "PP, 1 mm bore, 600/s (dies: D5 D20): point left out: {reason}",
    ],
  )
}
