// Which files are taken for runs, and why a run is left out. Copies have their own file.
import server/scenarios
import ./batches { File, correct, expect_batch, file, run, three_speeds, usual_rows }

with scenarios

test "only the folder's own .run files are read, in any case" {
  expect_batch(
    [
      run("D5"),
      run("D20", name: "LONG.RUN"),
      file("notes.txt", "hello"),
      run("D5", off_line: [(8, 7)], name: "D5.run.bak"),
      run("D10", off_line: [(2, 50), (8, 60)], name: "old/D10.run"),
    ],
    rows: usual_rows("D5 D20"),
  )
}

test "a run and the table may have any line endings, and a run a byte-order mark" {
  expect_batch(
    [
      file("a.RUN", concat(["# first\r", run("D5").contents.replace("\n", "\r")])),
      file("b.run", concat(["\u{feff}", run("D20").contents.replace("\n", "\r\n")])),
    ],
    die_table: "# dies\rD5 1 5 # short\rD10 1 10\r\nD20 1 20",
    rows: usual_rows("D5 D20"),
  )
}

test "a run is on the die that its header names, whatever its file is called" {
  expect_batch(
    [
      run("D5", name: "a.run"),
      run("D10", name: "D5.run"),
      run("TWIN10", name: "D10.run"),
      run("D20"),
    ],
    rows: usual_rows("D5 D10 TWIN10 D20"),
  )
}

test "a bore that's written alike in a header and in the table agrees" {
  result =
    correct([run("FINE", length: 10, bore: 1.001), run("ROUNDED", length: 20, bore: 1.0009996)])
  expect result.exit_code == 0 and result.stderr == ""
  expect result.stdout.lines()[1..].map(row => row.split(',').get(1)) == ["1.001", "1.001"]
}

test "a run that can't be read is reported" {
  expect_batch(
    [run("D5"), run("D20"), file("binary.run", [0xff]), file("folder.run/inside", "")],
    rows: usual_rows("D5 D20"),
    reports: [
      "binary.run: run left out: it isn't UTF-8 text",
      "folder.run: run left out: it's a folder",
    ],
  )
}

test "a header has to have its die's bore, and spell its serial as the table does" {
  expect_batch(
    [run("D5"), run("D10", bore: 2, name: "b.run"), run("d10", name: "c.run"), run("D20")],
    rows: usual_rows("D5 D20"),
    reports: [
      "b.run: run left out: its header gives die D10 a bore of 2 mm, but the calibration says 1 mm",
      "c.run: run left out: its header names die d10, but the calibration is for D10",
    ],
  )
}

// A run called odd.run, whose pressures would spoil both of the usual rows.
fn odd_run(serial: Str, bore: F64 = 1) -> File {
  run(serial, [], off_line: [(2, 50), (8, 60)], bore: bore, name: "odd.run")
}

// Each is left out for its file, its die's entry or its header, with this reason.
fn faulty_runs() -> List<(File, Text)> {
  [
    (file("odd.run", ""), "the header has no melt"),
    (
      file("odd.run", concat([odd_run("D10").contents, "32\n"])),
      "line 7: expected a speed and a pressure, both above zero",
    ),
    (odd_run("D11"), "die D11 isn't in the die table"),
    (odd_run("TWICE"), "die TWICE is in the die table more than once"),
    (odd_run("d10"), "its header names die d10, but the calibration is for D10"),
    (
      odd_run("D10", bore: 2),
      "its header gives die D10 a bore of 2 mm, but the calibration says 1 mm",
    ),
    (odd_run("W10"), "its header gives die W10 a bore of 1 mm, but the calibration says 2 mm"),
  ]
}

test "a run that can't be trusted is reported, and changes no point" {
  (odd, reason) = each(faulty_runs())
  expect_batch([run("D5"), run("D20"), odd], rows: usual_rows("D5 D20"), reports: [
    "odd.run: run left out: {reason}",
  ])
}

test "a run that's left out keeps its reason, whatever length is given" {
  ((odd, reason), length) = (each(faulty_runs()), each("0.5", "9", "81"))
  serial = each("D10", "d10", "W10", "TWICE")
  expect_batch(
    [run("D5"), run("D20"), odd],
    "--length {serial}={length}",
    rows: usual_rows("D5 D20"),
    reports: ["odd.run: run left out: {reason}", "the length given for {serial} wasn't used"],
  )
}

test "a barrel that's given in meters is refused" {
  expect_batch(
    [run("D5", three_speeds, barrel: 0.015), run("D20", three_speeds, barrel: 0.015)],
    reports: [
      "D20.run: run left out: its barrel of 0.015 mm isn't wider than its bore of 1 mm",
      "D5.run: run left out: its barrel of 0.015 mm isn't wider than its bore of 1 mm",
    ],
  )
}

test "a barrel that's a little wider than the bore is used, and an equal one isn't" {
  equal = each(1.0, 1.0000004)
  speeds: [F64] = [450, 1800, 7200]
  expect_batch(
    [
      run("D5", speeds, barrel: 1.01),
      run("D10", speeds, barrel: equal),
      run("D20", speeds, barrel: 1.01),
    ],
    rows: [
      "PE,1,61.206,76.5075,101,1320.13,1.01,0.5,D5 D20",
      "PE,1,244.824,306.03,202,660.066,2.02,0.5,D5 D20",
      "PE,1,979.296,1224.12,404,330.033,4.04,0.5,D5 D20",
    ],
    reports: ["D10.run: run left out: its barrel of 1 mm isn't wider than its bore of 1 mm"],
  )
}

test "a run with another fault keeps that reason, however narrow its barrel" {
  too_short = "die D30 is given a length of 1 mm, which isn't longer than its bore of 1 mm"
  (odd, reason) = each(faulty_runs() + [(odd_run("D30"), too_short)])
  barrel = each("barrel_mm: 15", "barrel_mm: 0.015")
  expect_batch(
    [run("D5"), run("D20"), file(odd.name, odd.contents.replace("barrel_mm: 15", barrel))],
    "--length D30=1",
    rows: usual_rows("D5 D20"),
    reports: ["odd.run: run left out: {reason}", "the length given for D30 wasn't used"],
  )
}
