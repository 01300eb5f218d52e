// A run that has the same header and readings as an accepted one is left out.
import random
import server/scenarios
import ./batches { File, correct, expect_batch, file, run, three_speeds, usual_rows }

with scenarios

test "a copy of a run's file doesn't count as a second measurement" {
  expect_batch(
    [
      run("D5", three_speeds, name: "a.run"),
      run("D5", three_speeds, name: "b.run"),
      run("D20", [], off_line: [(2, 6.75), (8, 13.5), (32, 27)]),
    ],
    "--tolerance 2",
    rows: [
      "PE,1,60,75,62.5,833.333,1.75,0.5,D5 D20,2,,5.2,0.125",
      "PE,1,240,300,125,416.667,3.5,0.5,D5 D20,2,,5.2,0.25",
      "PE,1,960,1200,250,208.333,7,0.5,D5 D20,2,,5.2,0.5",
    ],
    reports: ["b.run: run left out: it has the same header and readings as a.run"],
  )
}

test "the original is the run whose name is first by its bytes" {
  cut_short = file("c.run", concat([run("D10").contents, "32\n"]))
  expect_batch(
    [run("D5", name: "a.run"), run("D5", name: "B.run"), cut_short, run("D20", name: "d.run")],
    rows: usual_rows("D5 D20"),
    reports: [
      "a.run: run left out: it has the same header and readings as B.run",
      "c.run: run left out: line 7: expected a speed and a pressure, both above zero",
    ],
  )
}

test "a copy that's laid out differently doesn't shield a bad reading" {
  header =
    "# copied from the rheometer\r\nserial: D30\r\nmelt: PE\r\nbarrel_mm: 15.0\r\nbore_mm: 1.00\r\n"
  expect_batch(
    [
      run("D5", three_speeds),
      run("D10", three_speeds),
      run("D20", three_speeds),
      run("D30", three_speeds, off_line: [(8, 19.5)]),
      file("copy.run", "{header}\r\n2.0\t13.00\r\n8.0\t19.50\r\n32.0\t52.00\r\n"),
    ],
    "--tolerance 2",
    rows: [
      "PE,1,60,75,100,1333.33,1,0.5,D5 D10 D20 D30,4,0,3.76271,0.205085",
      "PE,1,240,300,200,666.667,2,0.5,D5 D10 D20,3,0,4.42857,0.4",
      "PE,1,960,1200,400,333.333,4,0.5,D5 D10 D20 D30,4,0,3.76271,0.820339",
    ],
    reports: [
      "copy.run: run left out: it has the same header and readings as D30.run",
      "D30.run: reading left out: 8 mm/min, 19.5 MPa, is 33.3333% off the line of the others",
    ],
  )
}

test "runs that differ in one value both count, and so do repeats within a run" {
  expect_batch(
    [
      run("D5", three_speeds),
      run("D5", three_speeds, off_line: [(32, 12.1)], name: "again.run"),
      run("D20", three_speeds),
      run("D5", three_speeds, melt: "PP", name: "pp-D5.run"),
      run("D20", [2, 2, 8, 32], melt: "PP", name: "pp-D20.run"),
    ],
    "--tolerance 2",
    rows: [
      "PE,1,60,75,100,1333.33,1,0.5,D5 D20,3,0,4,0.14",
      "PE,1,240,300.181,200,666.265,2,0.499248,D5 D20,3,0,4,0.28",
      "PE,1,960,1201.45,399.167,332.238,4.06667,0.498496,D5 D20,3,0.416667,4.01253,0.561333",
      "PP,1,60,75,100,1333.33,1,0.5,D5 D20,3,0,4,0.14",
      "PP,1,240,300,200,666.667,2,0.5,D5 D20,2,,4,0.28",
      "PP,1,960,1200,400,333.333,4,0.5,D5 D20,2,,4,0.56",
    ],
  )
}

// The slower rate is 100.0035/s, which is halfway between two ways to print it.
test "a copy changes no digit of a row, wherever its name sorts" {
  runs: List<File> = [
    run("D5", [3.33345, 13.3338], name: "b.run"),
    run("D10", [30.00105, 120.0042], barrel: 5, name: "d.run"),
    run("D20", [83.33625, 333.345], barrel: 3, name: "f.run"),
  ]
  without = correct(runs)
  expect without.exit_code == 0 and without.stdout.lines().size == 3

  copied = file(each("a.run", "c.run", "e.run", "g.run"), runs[each(0..3)].contents)
  expect correct(runs + [copied]).stdout == without.stdout
}

// What a run's file says. Each part has few choices, so runs are often the same or nearly so.
data Measurement { melt: Text, serial: Text, barrel: Int, readings: List<(Int, Int)> }

// D41 isn't in the table, and a barrel of 1 mm is too narrow.
fn draw_measurement(edit rng: random.Rng) -> Measurement {
  (length, unit) = [(5, 3), (20, 9), (41, 17)][rng.below(5) / 2]
  slow = (2, unit)
  fast = (8, 2 * unit)
  sweeps: [List<(Int, Int)>] = [
    [slow, fast],
    [fast, slow],
    [slow, slow, fast],
    [slow],
    [slow, (8, 2 * unit + 1)],
    [slow, (9, 2 * unit)],
  ]
  Measurement {
    melt: if rng.below(6) == 0 { "PE" } else { "PP" },
    serial: "D{length}",
    barrel: [1, 30, 15][min(rng.below(8), 2)],
    readings: sweeps[rng.below(sweeps.size)],
  }
}

// Writes it in one of the many ways that read the same.
fn spell(drawn: Measurement, edit rng: random.Rng) -> Text {
  zeros = ["", ".0", ".00", "e0", ".0000004"][rng.below(5)]
  gap = [" ", "\t", "   "][rng.below(3)]
  var lines: List<Text> = [
    "melt:{gap}{drawn.melt}",
    "serial:{gap}{drawn.serial}",
    "bore_mm:{gap}1{zeros}",
    "barrel_mm:{gap}{drawn.barrel}{zeros}",
    "# note {rng.below(100)}",
  ]
  rng.shuffle(edit lines)
  for (speed, pressure) in drawn.readings { lines.push("{speed}{zeros}{gap}{pressure}{zeros}") }
  lines.join(["\n", "\r\n", "\r", "\n\n"][rng.below(4)])
}

test "just the copies of accepted runs are reported as such, and they change no row" (seed: u32) {
  var rng = random.new(seed), runs = List<Measurement>()
  for _ in 0..10 { runs.push(draw_measurement(edit rng)) }
  var originals = List<File>()
  for at, original in Set.of(runs).keys() {
    originals.push(file("{at}.run", spell(original, edit rng)))
  }

  for _ in 0..4 { runs.push(runs[rng.below(runs.size)]) }
  rng.shuffle(edit runs)

  var files = List<File>(), expected = List<Text>()
  for at, drawn in runs {
    name = "{at.zero_pad(2)}.run"
    files.push(file(name, spell(drawn, edit rng)))
    if drawn.serial == "D41" {
      expected.push("{name}: run left out: die D41 isn't in the die table")
    } else if drawn.barrel == 1 {
      expected.push("{name}: run left out: its barrel of 1 mm isn't wider than its bore of 1 mm")
    } else if runs[..at].find(drawn) is some(first) {
      expected.push(
        "{name}: run left out: it has the same header and readings as {first.zero_pad(2)}.run"
      )
    }
  }

  result = correct(files, "--tolerance 10")
  expect result.stdout == correct(originals, "--tolerance 10").stdout
  reports = result.stderr.lines().filter(line => line.contains("run left out"))
  expect reports.join("\n") == expected.map(line => "capillary: {line}").join("\n")
  expect result.exit_code == 1
}
