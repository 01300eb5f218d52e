// Which readings are combined, and when a step gives a point.
import server/scenarios
import ./batches { expect_batch, run, three_speeds, usual_rows }

with scenarios

test "two dies give a true flow curve" {
  expect_batch([run("D5"), run("D20", [8, 2])], rows: usual_rows("D5 D20"))
}

test "runs from two barrels give one curve" {
  // A barrel of 10 mm needs 2.25 times the speed.
  expect_batch([run("D5"), run("D20", [18, 4.5], barrel: 10)], rows: usual_rows("D5 D20"))
}

test "each bore has its own curve" {
  expect_batch(
    [
      run("W40", [64, 16], bore: 2, name: "a.run"),
      run("W10", [16, 64], bore: 2, name: "b.run"),
      run("D20", [4.5, 18], barrel: 10, name: "c.run"),
      run("D5", name: "d.run"),
    ],
    rows: usual_rows("D5 D20")
      + ["PE,2,60,75,100,1333.33,1,0.5,W10 W40", "PE,2,240,300,200,666.667,2,0.5,W10 W40"],
  )
}

test "each melt has its own curve, and its name may have a # and a comma" {
  (first, second) = ("PP #1, 230 C", "PP #2, 230 C")
  expect_batch(
    [
      run("D5", melt: second, name: "a.run"),
      run("D20", melt: second, name: "b.run"),
      run("D5", melt: first, name: "c.run"),
      run("D10", melt: first, name: "d.run"),
    ],
    rows: usual_rows("D5 D10", melt: "\"{first}\"") + usual_rows("D5 D20", melt: "\"{second}\""),
  )
}

test "a negative entrance pressure is reported, and gives no point" {
  expect_batch(
    [run("D5", off_line: [(4, 2.5)]), run("D20", off_line: [(4, 13)])],
    rows: usual_rows("D5 D20"),
    reports: [
      "PE, 1 mm bore, 120/s (dies: D5 D20): point left out: negative entrance pressure, -1 MPa",
    ],
  )
}

test "a step needs two lengths, and a pressure that rises with length" {
  expect_batch(
    [run("D5", three_speeds, off_line: [(4, 5)]), run("D20", off_line: [(4, 5)])],
    rows: usual_rows("D5 D20"),
    reports: [
      "PE, 1 mm bore, 120/s (dies: D5 D20): point left out: pressure doesn't rise with the die's length",
      "PE, 1 mm bore, 960/s (dies: D5): point left out: it needs two dies of different lengths",
    ],
  )
}

test "twin dies alone give no point" {
  expect_batch([run("D10"), run("NEAR10", off_line: [(2, 5.001), (8, 10.002)])], reports: [
    "PE, 1 mm bore, 60/s (dies: D10 NEAR10): point left out: its dies' lengths are too close",
    "PE, 1 mm bore, 240/s (dies: D10 NEAR10): point left out: its dies' lengths are too close",
  ])
}

test "lengths of 25 and 30 mm give a point, and a nanometer less doesn't" {
  expect_batch(
    [run("D25"), run("D30"), run("D25", melt: "PP", name: "pp.run"), run("NEAR30", melt: "PP")],
    rows: usual_rows("D25 D30"),
    reports: [
      "PP, 1 mm bore, 60/s (dies: D25 NEAR30): point left out: its dies' lengths are too close",
      "PP, 1 mm bore, 240/s (dies: D25 NEAR30): point left out: its dies' lengths are too close",
    ],
  )
}

test "twins count beside a longer die, and without one they're nobody's neighbor" {
  expect_batch(
    [
      run("D10", three_speeds),
      run("NEAR10", off_line: [(2, 5.001), (8, 10.002), (32, 20.1)]),
      run("D20"),
    ],
    rows: [
      "PE,1,60,75,100.037,1333.83,0.997002,0.5,D10 NEAR10 D20",
      "PE,1,240,300,200.075,666.916,1.994,0.5,D10 NEAR10 D20",
    ],
    reports: [
      "PE, 1 mm bore, 960/s (dies: D10 NEAR10): point left out: its dies' lengths are too close",
    ],
  )
}
