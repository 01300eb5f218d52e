// Where a length that's given by --length counts, and when it isn't used.
import server/scenarios
import ./batches { cant_start, correct, expect_batch, run, three_speeds, usual_rows }

with scenarios

test "a reground die is used with the length that's given for it" {
  expect_batch(
    [run("D5"), run("D10"), run("D20", length: 18)],
    "--length D20=18",
    rows: usual_rows("D5 D10 D20"),
  )
}

test "a point's dies are in the order of their given lengths" {
  expect_batch(
    [run("D5"), run("D10"), run("D20", length: 8), run("D30", length: 27.5)],
    "--length D30=27.5 --length D20=8",
    rows: usual_rows("D5 D20 D10 D30"),
  )
}

test "the limits on lengths go by the given one" {
  (length, reason) = each(
    ("11.9", "its dies' lengths are too close"),
    ("10", "it needs two dies of different lengths"),
  )
  expect_batch([run("D10"), run("D20", length: 11.9)], "--length D20={length}", reports: [
    "PE, 1 mm bore, 60/s (dies: D10 D20): point left out: {reason}",
    "PE, 1 mm bore, 240/s (dies: D10 D20): point left out: {reason}",
  ])
}

test "the fit and the margins go by the given length" {
  expect_batch(
    [run("D5"), run("D10"), run("D20"), run("D30", length: 25)],
    "--tolerance 2 --length D30=25",
    rows: [
      "PE,1,60,75,100,1333.33,1,0.5,D5 D10 D20 D30,4,0,4.2,0.192",
      "PE,1,240,300,200,666.667,2,0.5,D5 D10 D20 D30,4,0,4.2,0.384",
    ],
  )
}

test "every run on a reground die has its length, and its twin keeps the table's" {
  expect_batch(
    [
      run("D10", [2], length: 5, name: "first.run"),
      run("D10", [8], length: 5, name: "second.run"),
      run("TWIN10"),
    ],
    "--length D10=5",
    rows: usual_rows("D10 TWIN10"),
  )
}

test "a mistyped serial is reported, and changes no die" {
  serial = each("d20", "D2", "D200", "-D20", "D20=20", "D30")
  expect_batch(
    [run("D10"), run("D20", length: 18)],
    "--length {serial}=18",
    rows: ["PE,1,60,75,80,1066.67,1.8,0.5,D10 D20", "PE,1,240,300,160,533.333,3.6,0.5,D10 D20"],
    reports: ["the length given for {serial} wasn't used"],
  )
}

test "a length doesn't put a die in the table" {
  expect_batch(
    [run("D5"), run("D10"), run("D41", length: 40)],
    "--length D41=40",
    rows: usual_rows("D5 D10"),
    reports: [
      "D41.run: run left out: die D41 isn't in the die table",
      "the length given for D41 wasn't used",
    ],
  )
}

test "a die isn't used if its given length isn't longer than its bore" {
  (given, rounded) = each(("0.5", "0.5"), ("1", "1"), ("1.0000004", "1"))
  expect_batch(
    [run("D5"), run("D10"), run("D20", length: 1)],
    "--length D20={given}",
    rows: usual_rows("D5 D10"),
    reports: [
      "D20.run: run left out: die D20 is given a length of {rounded} mm, which isn't longer than its bore of 1 mm",
      "the length given for D20 wasn't used",
    ],
  )
}

test "a given length may be a nanometer longer than the bore" {
  expect_batch(
    [
      run("D5", three_speeds, length: 1),
      run("D10", three_speeds, length: 1),
      run("D20", three_speeds),
    ],
    "--length D5=1 --length D10=1.000001",
    rows: usual_rows("D10 D20", 3),
    reports: [
      "D5.run: run left out: die D5 is given a length of 1 mm, which isn't longer than its bore of 1 mm",
      "the length given for D5 wasn't used",
    ],
  )
}

test "a die isn't used if its given length is longer than the table's" {
  expect_batch(
    [run("D5", three_speeds), run("D10", three_speeds), run("D20", three_speeds, length: 18)],
    "--length D20=81",
    rows: usual_rows("D5 D10", 3),
    reports: [
      "D20.run: run left out: die D20 is given a length of 81 mm, which is longer than the table's 20 mm",
      "the length given for D20 wasn't used",
    ],
  )
}

test "a given length may equal the table's, and can't be a nanometer more" {
  equal = each("20", "20.0000004")
  expect_batch(
    [run("D5", three_speeds), run("D20", three_speeds), run("D30", three_speeds)],
    "--length D20={equal} --length D30=30.000001",
    rows: usual_rows("D5 D20", 3),
    reports: [
      "D30.run: run left out: die D30 is given a length of 30.000001 mm, which is longer than the table's 30 mm",
      "the length given for D30 wasn't used",
    ],
  )
}

// One of D30's runs is refused, and D40's only reading gives no point. Both lengths are still used.
test "unused lengths are reported in the options' order, between runs and readings" {
  expect_batch(
    [
      run("D5"),
      run("D10"),
      run("D20"),
      run("D30", off_line: [(8, 11)], length: 25),
      run("D30", [], name: "empty.run"),
      run("D40", [32], length: 38),
    ],
    "--tolerance 2 --length Z=9 --length D30=25 --length D15=4 --length D40=38 --length M=7",
    rows: [
      "PE,1,60,75,100,1333.33,1,0.5,D5 D10 D20 D30,4,0,4.2,0.192",
      "PE,1,240,300,200,666.667,2,0.5,D5 D10 D20,3,0,4.42857,0.4",
    ],
    reports: [
      "empty.run: run left out: it has no readings",
      "the length given for Z wasn't used",
      "the length given for D15 wasn't used",
      "the length given for M wasn't used",
      "D30.run: reading left out: 8 mm/min, 11 MPa, is 100% off the line of the others",
      "PE, 1 mm bore, 960/s (dies: D40): point left out: it needs two dies of different lengths",
    ],
  )
}

test "it can't start with a bad length" {
  length = each("D20=18mm", "D20=18 --length D20=18", "D20", "=18", "D20=0", "''", "-inf")
  rule = "it has to be SERIAL=L, where L is a number above 0, and given once for a die"
  expect correct([run("D5"), run("D20")], "--length {length}") == cant_start("bad length: {rule}")
}
