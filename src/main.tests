// These tests run the real main on a simulated machine. The C library is real too.
import server/scenarios { CommandResult, run_command, start_command, write_file }
import ./lab

const command = "--dies testdata/dies.txt runs"
const titles = "melt,bore_mm,apparent_rate_per_s,true_rate_per_s,wall_stress_kpa,viscosity_pa_s,entrance_pressure_mpa,power_law_slope,dies\n"
const certainty_titles = "readings,worst_miss_pct,wall_stress_margin_pct,entrance_margin_mpa\n"
const curve = "PP,1,30,37.5,100,2666.67,1,0.5,D5 D20\nPP,1,120,150,200,1333.33,2,0.5,D5 D20\n"

// Runs a test's commands on a simulated machine whose dies.txt is this table.
pub fn on_machine(die_table: [u8], scene: fn()) {
  scenarios.run(main, autostart: false, files: [("dies.txt", die_table)], scene)
}

fn run_file(
  serial: Str,
  readings: Str,
  bore: Str = "1.0",
  barrel: Str = "15",
  melt: Str = "PP",
) -> Text {
  "melt: {melt}\nserial: {serial}\nbore_mm: {bore}\nbarrel_mm: {barrel}\n{readings}"
}

// Runs a test's commands on a machine whose two runs give `curve`.
fn with_two_runs(scene: fn()) {
  short = run_file("D5", "1 3\n4 6\n")
  long = run_file("D20", "4 18\n1 9\n")
  files: [(Str, [u8])] = [
    ("testdata/dies.txt", lab.dies_txt),
    ("runs/short.run", short),
    ("runs/LONG.RUN", long),
    ("runs/notes.txt", "hello"),
    ("runs/short.run.bak", short.replace("4 6", "4 7")),
  ]
  scenarios.run(main, autostart: false, files: files, scene)
}

// Corrects a folder of these runs, and checks all that's printed and reported, and the exit code.
fn expect_batch(runs: [Text], rows: [Str], reports: [Str]) {
  expect_named_batch(List.filled_by(runs.size, at => ("{at}", runs[at])), none, rows, reports)
}

fn expect_named_batch(
  runs: [(Text, Text)],
  tolerance: Str?,
  rows: [Str],
  reports: [Str],
  lengths: [Str] = [],
) {
  var options = if tolerance is some(percent) { "--tolerance {percent} " } else { "" }
  for length in lengths { options.add("--length {length} ") }
  heading = if tolerance is none { titles } else { "{titles.trim()},{certainty_titles}" }
  scenarios.run(main, autostart: false, () => {
    write_file("testdata/dies.txt", lab.dies_txt)
    for (name, run) in runs { write_file("runs/{name}.run", run) }
    expect run_command("{options}{command}") == CommandResult {
      exit_code: if reports.is_empty() { 0 } else { 1 },
      stdout: heading + rows.map(row => "{row}\n").join(""),
      stderr: reports.map(line => "capillary: {line}\n").join(""),
    }
  })
}

// A run of PE, in a file that's named for its die.
fn pe_run(serial: Str, readings: Str) -> (Text, Text) {
  (serial, run_file(serial, readings, bore: "1", melt: "PE"))
}

fn pe_curve(dies: Str) -> List<Text> {
  ["PE,1,60,75,100,1333.33,1,0.5,{dies}", "PE,1,240,300,200,666.667,2,0.5,{dies}"]
}

fn pe_long_curve(dies: Str) -> List<Text> {
  pe_curve(dies) + ["PE,1,960,1200,400,333.333,4,0.5,{dies}"]
}

test "it can't start without a table and some runs" with scenarios {
  with_two_runs(() => {
    write_file("empty/notes.txt", "")
    expect run_command("--dies testdata/dies.txt empty")
      == CommandResult { exit_code: 2, stderr: "capillary: the folder has no .run files\n" }
    expect run_command("--dies testdata/dies.txt nowhere")
      == CommandResult { exit_code: 2, stderr: "capillary: nowhere: no such file or folder\n" }
    expect run_command("--dies testdata runs") == CommandResult {
      exit_code: 2,
      stderr: "capillary: can't load the die table: Is a directory\n",
    }

    expect run_command("runs").exit_code == 2
    expect run_command("--help").stdout.contains("--dies TABLE")
  })
}

test "lost output has its own exit code" with scenarios {
  with_two_runs(() => {
    process = start_command(command)
    process.close_output()
    expect process.wait_for_exit(1m) == 3
  })
}
