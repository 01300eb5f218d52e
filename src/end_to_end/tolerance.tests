// What --tolerance leaves out, and the columns that it adds.
import server/scenarios
import ./batches { File, cant_start, correct, expect_batch, file, run, three_speeds }

with scenarios

fn four_dies_with_a_bubble() -> List<File> {
  [
    run("D5", three_speeds),
    run("D10", three_speeds),
    run("D20", three_speeds),
    run("D30", three_speeds, off_line: [(8, 19.5)]),
  ]
}

test "without a tolerance, a bad reading goes unnoticed" {
  expect_batch(four_dies_with_a_bubble(), rows: [
    "PE,1,60,107.591,100,929.444,1,0.23965,D5 D10 D20 D30",
    "PE,1,240,300,139.407,464.689,4.31356,0.5,D5 D10 D20 D30",
    "PE,1,960,1035.64,400,386.233,4,0.76035,D5 D10 D20 D30",
  ])
}

test "a bubble among four dies costs only its own reading" {
  expect_batch(
    four_dies_with_a_bubble(),
    "--tolerance 2",
    rows: [
      "PE,1,60,75,100,1333.33,1,0.5,D5 D10 D20 D30,4,0,3.76271,0.205085",
      "PE,1,240,300,200,666.667,2,0.5,D5 D10 D20,3,0,4.42857,0.4",
      "PE,1,960,1200,400,333.333,4,0.5,D5 D10 D20 D30,4,0,3.76271,0.820339",
    ],
    reports: [
      "D30.run: reading left out: 8 mm/min, 19.5 MPa, is 33.3333% off the line of the others",
    ],
  )
}

test "readings that fit all count, and a wide margin leaves nothing out" {
  expect_batch(
    [
      run("D5", off_line: [(2, 3.02), (8, 5.97)]),
      run("D10", off_line: [(2, 4.97), (8, 10.05)]),
      run("D20", off_line: [(2, 9.04), (8, 17.9)]),
      run("D30", off_line: [(2, 12.98), (8, 26.1)]),
      run("D25", melt: "PP", name: "pp-D25.run"),
      run("D30", melt: "PP", name: "pp-D30.run"),
    ],
    "--tolerance 2",
    rows: [
      "PE,1,60,74.8035,99.8898,1335.36,1.00966,0.503297,D5 D10 D20 D30,4,0.709341,3.76567,0.204993",
      "PE,1,240,299.214,200.695,670.741,1.95983,0.503297,D5 D10 D20 D30,4,0.644825,3.75627,0.41079",
      "PP,1,60,75,100,1333.33,1,0.5,D25 D30,2,,24,2.62",
      "PP,1,240,300,200,666.667,2,0.5,D25 D30,2,,24,5.24",
    ],
  )
}

test "a step whose readings aren't on a line is reported with its worst miss" {
  expect_batch([run("D5"), run("D10", off_line: [(8, 12)]), run("D20")], "--tolerance 2", reports: [
    "PE, 1 mm bore, 60/s (dies: D5 D10 D20): point left out: there's no other usable rate to take a slope from",
    "PE, 1 mm bore, 240/s (dies: D5 D10 D20): point left out: its readings don't lie on a line, worst miss 14.2857%",
  ])
}

test "it doesn't guess among several suspects, or blame one that's on the others' line" {
  expect_batch(
    [
      run("D5", [2, 8, 32, 512], off_line: [(128, 23.8)]),
      run("D10", [2, 8, 32, 512], off_line: [(128, 40.8)]),
      run("D20", [2, 32, 512], off_line: [(8, 13.5), (128, 71)]),
      run("D30", [2, 512], off_line: [(32, 49.6), (128, 102.4)]),
      run("D40", [], off_line: [(128, 137.6)]),
    ],
    "--tolerance 2",
    rows: [
      "PE,1,60,75,100,1333.33,1,0.5,D5 D10 D20 D30,4,0,3.76271,0.205085",
      "PE,1,15360,19200,1600,83.3333,16,0.5,D5 D10 D20 D30,4,0,3.76271,3.28136",
    ],
    reports: [
      "PE, 1 mm bore, 240/s (dies: D5 D10 D20): point left out: its readings don't lie on a line, worst miss 10.7143%",
      "PE, 1 mm bore, 960/s (dies: D5 D10 D20 D30): point left out: its readings don't lie on a line, worst miss 3.38983%",
      "PE, 1 mm bore, 3840/s (dies: D5 D10 D20 D30 D40): point left out: its readings don't lie on a line, worst miss 2.53168%",
    ],
  )
}

test "a miss of just the tolerance fits, and a pascal more doesn't" {
  expect_batch(
    [
      run("D5"),
      run("D10"),
      run("D15", off_line: [(2, 7.6)]),
      run("D5", melt: "PP", name: "pp-D5.run"),
      run("D10", melt: "PP", name: "pp-D10.run"),
      run("D15", off_line: [(2, 7.600001)], melt: "PP", name: "pp-D15.run"),
    ],
    "--tolerance 4",
    rows: [
      "PE,1,60,82.5767,115,1392.64,0.6,0.399183,D5 D10 D15,3,4,9.21739,0.429333",
      "PE,1,240,330.307,200,605.497,2,0.399183,D5 D10 D15,3,0,10,0.826667",
    ],
    reports: [
      "PP, 1 mm bore, 60/s (dies: D5 D10 D15): point left out: its readings don't lie on a line, worst miss 4.00001%",
      "PP, 1 mm bore, 240/s (dies: D5 D10 D15): point left out: there's no other usable rate to take a slope from",
    ],
  )
}

test "a bad repeat is left out, and its die is still named for the good one" {
  repeat = run("D20", [], off_line: [(2.01, 15), (8, 18.1)], name: "repeat.run")
  expect_batch(
    [run("D5"), run("D10"), run("D20"), repeat],
    "--tolerance 2",
    rows: [
      "PE,1,60,74.8014,100,1336.87,1,0.503332,D5 D10 D20,3,0,4.42857,0.2",
      "PE,1,240,299.206,200.926,671.531,1.97407,0.503332,D5 D10 D20,4,0.286474,4.65438,0.413852",
    ],
    reports: [
      "repeat.run: reading left out: 2.01 mm/min, 15 MPa, is 40% off the line of the others",
    ],
  )
}

test "the others may then be left out too, and both are reported" {
  expect_batch(
    [
      run("D5", [2, 128], off_line: [(32, 6)]),
      run("D20", [2, 8, 32, 128]),
      run("D22", [8], off_line: [(32, 40)]),
      run("D23", [8]),
      run("D30", [2, 128], off_line: [(8, 13), (32, 30)]),
    ],
    "--tolerance 1",
    rows: [
      "PE,1,60,75,100,1333.33,1,0.5,D5 D20 D30,3,0,1.63158,0.0989474",
      "PE,1,3840,4800,800,166.667,8,0.5,D5 D20 D30,3,0,1.63158,0.791579",
    ],
    reports: [
      "D30.run: reading left out: 8 mm/min, 13 MPa, is 100% off the line of the others",
      "D30.run: reading left out: 32 mm/min, 30 MPa, is 86.6667% off the line of the others",
      "PE, 1 mm bore, 240/s (dies: D20 D22 D23): point left out: its dies' lengths are too close",
      "PE, 1 mm bore, 960/s (dies: D5 D20 D22): point left out: negative entrance pressure, -4 MPa",
    ],
  )
}

test "a bad reading's file is named like a run that's left out" {
  name = each("bubble.RUN", "two words.run", "line\nbreak.run")
  good: List<File> = [run("D5"), run("D10"), run("D20")]
  refusal = correct(good + [file(name, "")]).stderr
  (start, _) = refusal.cut_text(": run left out")

  result = correct(good + [run("D30", off_line: [(8, 19.5)], name: name)], "--tolerance 2")
  expect result.exit_code == 1
  expect result.stderr
    == "{start}: reading left out: 8 mm/min, 19.5 MPa, is 33.3333% off the line of the others\n"
}

test "it can't start with a bad tolerance" {
  tolerance = each(" 100", " 0", " -2", " 2%", "=")
  expect correct([run("D5"), run("D20")], "--tolerance{tolerance}")
    == cant_start("bad tolerance: it has to be a number above 0 and below 100")
}
