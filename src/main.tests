// These tests run the real main on a simulated machine. The C library is real too.
import random
import server/scenarios { CommandResult, run_command, start_command, write_file }
import ./lab

const command = "--dies testdata/dies.txt runs"
const titles = "melt,bore_mm,apparent_rate_per_s,true_rate_per_s,wall_stress_kpa,viscosity_pa_s,entrance_pressure_mpa,power_law_slope,dies\n"
const certainty_titles = "readings,worst_miss_pct,wall_stress_margin_pct,entrance_margin_mpa\n"
const curve = "PP,1,30,37.5,100,2666.67,1,0.5,D5 D20\nPP,1,120,150,200,1333.33,2,0.5,D5 D20\n"

// Runs a test's commands on a simulated machine whose dies.txt is this table.
pub fn on_machine(die_table: [u8], scene: fn()) {
  scenarios.run(main, autostart: false, files: [("dies.txt", die_table)], scene)
}

fn run_file(
  serial: Str,
  readings: Str,
  bore: Str = "1.0",
  barrel: Str = "15",
  melt: Str = "PP",
) -> Text {
  "melt: {melt}\nserial: {serial}\nbore_mm: {bore}\nbarrel_mm: {barrel}\n{readings}"
}

// Runs a test's commands on a machine whose two runs give `curve`.
fn with_two_runs(scene: fn()) {
  short = run_file("D5", "1 3\n4 6\n")
  long = run_file("D20", "4 18\n1 9\n")
  files: [(Str, [u8])] = [
    ("testdata/dies.txt", lab.dies_txt),
    ("runs/short.run", short),
    ("runs/LONG.RUN", long),
    ("runs/notes.txt", "hello"),
    ("runs/short.run.bak", short.replace("4 6", "4 7")),
  ]
  scenarios.run(main, autostart: false, files: files, scene)
}

// Corrects a folder of these runs, and checks all that's printed and reported, and the exit code.
fn expect_batch(runs: [Text], rows: [Str], reports: [Str]) {
  expect_named_batch(List.filled_by(runs.size, at => ("{at}", runs[at])), none, rows, reports)
}

fn expect_named_batch(
  runs: [(Text, Text)],
  tolerance: Str?,
  rows: [Str],
  reports: [Str],
  lengths: [Str] = [],
) {
  var options = if tolerance is some(percent) { "--tolerance {percent} " } else { "" }
  for length in lengths { options.add("--length {length} ") }
  heading = if tolerance is none { titles } else { "{titles.trim()},{certainty_titles}" }
  scenarios.run(main, autostart: false, () => {
    write_file("testdata/dies.txt", lab.dies_txt)
    for (name, run) in runs { write_file("runs/{name}.run", run) }
    expect run_command("{options}{command}") == CommandResult {
      exit_code: if reports.is_empty() { 0 } else { 1 },
      stdout: heading + rows.map(row => "{row}\n").join(""),
      stderr: reports.map(line => "capillary: {line}\n").join(""),
    }
  })
}

// A run of PE, in a file that's named for its die.
fn pe_run(serial: Str, readings: Str) -> (Text, Text) {
  (serial, run_file(serial, readings, bore: "1", melt: "PE"))
}

fn pe_curve(dies: Str) -> List<Text> {
  ["PE,1,60,75,100,1333.33,1,0.5,{dies}", "PE,1,240,300,200,666.667,2,0.5,{dies}"]
}

fn pe_long_curve(dies: Str) -> List<Text> {
  pe_curve(dies) + ["PE,1,960,1200,400,333.333,4,0.5,{dies}"]
}

test "a copy of a run's file doesn't count as a second measurement" with scenarios {
  short = run_file("D5", "2 3\n8 6\n32 12\n", melt: "PE")
  long = run_file("D20", "2 6.75\n8 13.5\n32 27.0\n", melt: "PE")
  expect_named_batch(
    [("a", short), ("b", short), ("c", long)],
    tolerance: "2",
    rows: [
      "PE,1,60,75,62.5,833.333,1.75,0.5,D5 D20,2,,5.2,0.125",
      "PE,1,240,300,125,416.667,3.5,0.5,D5 D20,2,,5.2,0.25",
      "PE,1,960,1200,250,208.333,7,0.5,D5 D20,2,,5.2,0.5",
    ],
    reports: ["b.run: run left out: it has the same header and readings as a.run"],
  )
}

test "a copy that's laid out differently doesn't shield a bad reading" with scenarios {
  header =
    "# copied from the rheometer\r\nserial: D30\r\nmelt: PE\r\nbarrel_mm: 15.0\r\nbore_mm: 1.00\r\n"
  expect_named_batch(
    [
      ("a", run_file("D5", "2 3\n8 6\n32 12\n", melt: "PE")),
      ("b", run_file("D10", "2 5\n8 10\n32 20\n", melt: "PE")),
      ("c", run_file("D20", "2 9\n8 18\n32 36\n", melt: "PE")),
      ("d", run_file("D30", "2 13\n8 19.5\n32 52\n", melt: "PE")),
      ("e", "{header}\r\n2.0\t13.00\r\n8.0\t19.50\r\n32.0\t52.00\r\n"),
    ],
    tolerance: "2",
    rows: [
      "PE,1,60,75,100,1333.33,1,0.5,D5 D10 D20 D30,4,0,3.76271,0.205085",
      "PE,1,240,300,200,666.667,2,0.5,D5 D10 D20,3,0,4.42857,0.4",
      "PE,1,960,1200,400,333.333,4,0.5,D5 D10 D20 D30,4,0,3.76271,0.820339",
    ],
    reports: [
      "e.run: run left out: it has the same header and readings as d.run",
      "d.run: reading left out: 8 mm/min, 19.5 MPa, is 33.3333% off the line of the others",
    ],
  )
}

test "runs that differ in one value both count, and so do repeats within a run" with scenarios {
  expect_named_batch(
    [
      ("a", run_file("D5", "2 3\n8 6\n32 12\n", melt: "PE")),
      ("b", run_file("D5", "2 3\n8 6\n32 12.1\n", melt: "PE")),
      ("c", run_file("D20", "2 9\n8 18\n32 36\n", melt: "PE")),
      ("d", run_file("D5", "2 3\n8 6\n32 12\n")),
      ("e", run_file("D20", "2 9\n2 9\n8 18\n32 36\n")),
    ],
    tolerance: "2",
    rows: [
      "PE,1,60,75,100,1333.33,1,0.5,D5 D20,3,0,4,0.14",
      "PE,1,240,300.181,200,666.265,2,0.499248,D5 D20,3,0,4,0.28",
      "PE,1,960,1201.45,399.167,332.238,4.06667,0.498496,D5 D20,3,0.416667,4.01253,0.561333",
      "PP,1,60,75,100,1333.33,1,0.5,D5 D20,3,0,4,0.14",
      "PP,1,240,300,200,666.667,2,0.5,D5 D20,2,,4,0.28",
      "PP,1,960,1200,400,333.333,4,0.5,D5 D20,2,,4,0.56",
    ],
    reports: [],
  )
}

// The slower rate is 100.0035/s, which is halfway between two ways to print it.
test "a copy changes no digit of a row, wherever its name sorts" with scenarios {
  runs = [
    run_file("D5", "3.33345 3\n13.3338 6\n"),
    run_file("D10", "30.00105 5\n120.0042 10\n", barrel: "5"),
    run_file("D20", "83.33625 9\n333.345 18\n", barrel: "3"),
  ]
  (copied, name) = (each(0..3), each("a", "c", "e", "g"))
  scenarios.run(main, autostart: false, () => {
    write_file("testdata/dies.txt", lab.dies_txt)
    for at, original in ["b", "d", "f"] { write_file("runs/{original}.run", runs[at]) }
    without = run_command(command)
    expect without.exit_code == 0 and without.stdout.lines().size == 3
    write_file("runs/{name}.run", runs[copied])
    expect run_command(command).stdout == without.stdout
  })
}

// What a run's file says. Each part has few choices, so runs are often the same or nearly so.
data Measurement { melt: Text, serial: Text, barrel: Int, readings: List<(Int, Int)> }

// D41 isn't in the table, and a barrel of 1 mm is too narrow.
fn draw_measurement(edit rng: random.Rng) -> Measurement {
  (length, unit) = [(5, 3), (20, 9), (41, 17)][rng.below(5) / 2]
  slow = (2, unit)
  fast = (8, 2 * unit)
  sweeps: [List<(Int, Int)>] = [
    [slow, fast],
    [fast, slow],
    [slow, slow, fast],
    [slow],
    [slow, (8, 2 * unit + 1)],
    [slow, (9, 2 * unit)],
  ]
  Measurement {
    melt: if rng.below(6) == 0 { "PE" } else { "PP" },
    serial: "D{length}",
    barrel: [1, 30, 15][min(rng.below(8), 2)],
    readings: sweeps[rng.below(sweeps.size)],
  }
}

// Writes it in one of the many ways that read the same.
fn spell(run: Measurement, edit rng: random.Rng) -> Text {
  zeros = ["", ".0", ".00", "e0", ".0000004"][rng.below(5)]
  gap = [" ", "\t", "   "][rng.below(3)]
  var lines: List<Text> = [
    "melt:{gap}{run.melt}",
    "serial:{gap}{run.serial}",
    "bore_mm:{gap}1{zeros}",
    "barrel_mm:{gap}{run.barrel}{zeros}",
    "# note {rng.below(100)}",
  ]
  rng.shuffle(edit lines)
  for (speed, pressure) in run.readings { lines.push("{speed}{zeros}{gap}{pressure}{zeros}") }
  lines.join(["\n", "\r\n", "\r", "\n\n"][rng.below(4)])
}

test "just the copies of accepted runs are reported as such, and they change no row" (seed: u32)
    with scenarios {
  var rng = random.new(seed), runs = List<Measurement>()
  for _ in 0..10 { runs.push(draw_measurement(edit rng)) }
  originals = Set.of(runs).keys()
  for _ in 0..4 { runs.push(runs[rng.below(runs.size)]) }
  rng.shuffle(edit runs)

  var files: List<(Text, Text)> = [], expected = List<Text>()
  for at, run in originals { files.push(("originals/{at}.run", spell(run, edit rng))) }
  for at, run in runs {
    name = "{at.zero_pad(2)}.run"
    files.push(("runs/{name}", spell(run, edit rng)))
    if run.serial == "D41" {
      expected.push("{name}: run left out: die D41 isn't in the die table")
    } else if run.barrel == 1 {
      expected.push("{name}: run left out: its barrel of 1 mm isn't wider than its bore of 1 mm")
    } else if runs[..at].find(run) is some(first) {
      expected.push(
        "{name}: run left out: it has the same header and readings as {first.zero_pad(2)}.run"
      )
    }
  }

  scenarios.run(main, autostart: false, () => {
    write_file("testdata/dies.txt", lab.dies_txt)
    for (path, text) in files { write_file(path, text) }
    options = "--dies testdata/dies.txt --tolerance 10"
    result = run_command("{options} runs")
    expect result.stdout == run_command("{options} originals").stdout
    reports = result.stderr.lines().filter(line => line.contains("run left out"))
    expect reports.join("\n") == expected.map(line => "capillary: {line}").join("\n")
    expect result.exit_code == 1
  })
}

test "it can't start without a table and some runs" with scenarios {
  with_two_runs(() => {
    write_file("empty/notes.txt", "")
    expect run_command("--dies testdata/dies.txt empty")
      == CommandResult { exit_code: 2, stderr: "capillary: the folder has no .run files\n" }
    expect run_command("--dies testdata/dies.txt nowhere")
      == CommandResult { exit_code: 2, stderr: "capillary: nowhere: no such file or folder\n" }
    expect run_command("--dies testdata runs") == CommandResult {
      exit_code: 2,
      stderr: "capillary: can't load the die table: Is a directory\n",
    }

    expect run_command("runs").exit_code == 2
    expect run_command("--help").stdout.contains("--dies TABLE")
  })
}

test "lost output has its own exit code" with scenarios {
  with_two_runs(() => {
    process = start_command(command)
    process.close_output()
    expect process.wait_for_exit(1m) == 3
  })
}
