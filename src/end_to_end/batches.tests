// The tests in this folder run the real main, with the real C library, on a simulated machine. Each
// file has the tests of one set of rules, and this one has what they share. To add a test, list its
// runs, and say what's printed and reported:
//
//     expect_batch([run("D5"), run("D20")], rows: usual_rows("D5 D20"))
//
// Pressures are those of the usual melt, unless a test lists others as `off_line`. That melt's
// slope is a half, and at 60/s its wall stress is 100 kPa and its entrance pressure is 1 MPa:
//
//     mm/min  1/s    D5  D10  D20  D30 (in MPa, with the usual 15 mm barrel)
//          2   60     3    5    9   13
//          8  240     6   10   18   26
//         32  960    12   20   36   52
import server/scenarios { CommandResult, run_command, write_file }
import ../lab
import ../main { on_machine }

const titles = "melt,bore_mm,apparent_rate_per_s,true_rate_per_s,wall_stress_kpa,viscosity_pa_s,entrance_pressure_mpa,power_law_slope,dies"
const certainty_titles = "readings,worst_miss_pct,wall_stress_margin_pct,entrance_margin_mpa"

pub const three_speeds: [F64] = [2, 8, 32]

// A file in the folder of runs.
pub data File { name: Text, contents: List<u8> }

pub fn file(name: Str, contents: [u8]) -> File { File { name, contents } }

// A run with a reading at each of `speeds`, which is on the line for a die of `length` mm. Each
// speed and pressure in `off_line` replaces the reading at that speed, or else comes after them.
// The length is the number in the serial, and the file is named for the serial, unless they're
// given.
pub fn run(
  serial: Str,
  speeds: [F64] = [2, 8],
  off_line: [(F64, F64)] = [],
  length: F64? = none,
  melt: Str = "PE",
  bore: F64 = 1,
  barrel: F64 = 15,
  name: Str? = none,
) -> File {
  var readings = speeds.map(speed => {
    rate = 8.0 * (speed / 60.0) * barrel * barrel / bore.powi(3)
    ratio = (length else number_in(serial)) / bore
    (speed, (1.0 + 0.4 * ratio) * (rate / 60.0).sqrt())
  })

  for reading in off_line {
    if speeds.find(reading.0) is some(at) { readings[at] = reading } else { readings.push(reading) }
  }

  header = "melt: {melt}\nserial: {serial}\nbore_mm: {bore}\nbarrel_mm: {barrel}\n"
  lines = readings.map(((speed, pressure)) => "{speed} {pressure}\n")
  file(name else "{serial}.run", header + lines.join(""))
}

fn number_in(serial: Str) -> F64 {
  serial.bytes.filter(byte => byte.is_digit()).to_float() else panic("this die needs a length")
}

// The usual melt's rows, for the first `count` of 60, 240 and 960/s.
pub fn usual_rows(dies: Str, count: Size = 2, melt: Str = "PE") -> List<Text> {
  values = ["60,75,100,1333.33,1", "240,300,200,666.667,2", "960,1200,400,333.333,4"]
  values[..count].map(row => "{melt},1,{row},0.5,{dies}")
}

// Runs a test's own commands, on a machine that has dies.txt and these files in the folder runs.
pub fn with_files(files: [File], die_table: [u8] = lab.dies_txt, scene: fn()) {
  on_machine(() => {
    write_file("dies.txt", die_table)
    for each in files { write_file("runs/{each.name}", each.contents) }
    scene()
  })
}

// Corrects a folder of these files, for a test that compares batches or checks part of one.
pub fn correct(files: [File], options: Str = "", die_table: [u8] = lab.dies_txt) -> CommandResult {
  var result = CommandResult {}
  with_files(files, die_table, () => { result = run_command("--dies dies.txt {options} runs") })
  result
}

// Checks all that a batch prints and reports, and its exit code.
pub fn expect_batch(
  files: [File],
  options: Str = "",
  die_table: [u8] = lab.dies_txt,
  rows: [Str] = [],
  reports: [Str] = [],
) {
  heading = if options.contains("--tolerance") { "{titles},{certainty_titles}" } else { titles }
  expect correct(files, options, die_table) == CommandResult {
    exit_code: if reports.is_empty() { 0 } else { 1 },
    stdout: "{heading}\n" + rows.map(row => "{row}\n").join(""),
    stderr: reports.map(line => "capillary: {line}\n").join(""),
  }
}

// How a batch ends if it gives up with this report, before it has printed anything.
pub fn cant_start(report: Str) -> CommandResult {
  CommandResult { exit_code: 2, stderr: "capillary: {report}\n" }
}
