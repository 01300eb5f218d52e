// These tests run the real main on a simulated machine. The C library is real too, so it reads its
// table from testdata/.
import server/scenarios { CommandResult, run_command, start_command, write_file }

const command = "--dies testdata/dies.txt runs"
const titles = "melt,bore_mm,apparent_rate_per_s,true_rate_per_s,wall_stress_kpa,viscosity_pa_s,entrance_pressure_mpa,power_law_slope,dies\n"
const curve = "PP,1,30,37.5,100,2666.67,1,0.5,A5 A20\nPP,1,120,150,200,1333.33,2,0.5,A5 A20\n"

fn run_file(
  serial: Str,
  readings: Str,
  bore: Str = "1.0",
  barrel: Str = "15",
  melt: Str = "PP",
) -> Text {
  "melt: {melt}\nserial: {serial}\nbore_mm: {bore}\nbarrel_mm: {barrel}\n{readings}"
}

// Runs a test's commands on a machine whose two runs give `curve`.
fn with_two_runs(scene: fn()) {
  short = run_file("A5", "1 3\n4 6\n")
  long = run_file("A20", "4 18\n1 9\n")
  files: [(Str, [u8])] = [
    ("runs/short.run", short),
    ("runs/LONG.RUN", long),
    ("runs/notes.txt", "hello"),
    ("runs/short.run.bak", short.replace("4 6", "4 7")),
  ]
  scenarios.run(main, autostart: false, files: files, scene)
}

// Corrects a folder of these runs, and checks all that's printed and reported, and the exit code.
fn expect_batch(runs: [Text], rows: [Str], reports: [Str]) {
  scenarios.run(main, autostart: false, () => {
    for at, run in runs { write_file("runs/{at}.run", run) }
    expect run_command(command) == CommandResult {
      exit_code: if reports.is_empty() { 0 } else { 1 },
      stdout: titles + rows.map(row => "{row}\n").join(""),
      stderr: reports.map(line => "capillary: {line}\n").join(""),
    }
  })
}

test "two dies give a true flow curve" with scenarios {
  with_two_runs(() => {
    expect run_command(command) == CommandResult { stdout: "{titles}{curve}" }
  })
}

test "runs from two barrels give one curve" with scenarios {
  with_two_runs(() => {
    // A barrel of 10 mm needs 2.25 times the speed.
    narrow = run_file("A20", "9 18\n2.25 9\n").replace("barrel_mm: 15", "barrel_mm: 10")
    write_file("runs/LONG.RUN", narrow)
    expect run_command(command) == CommandResult { stdout: "{titles}{curve}" }
  })
}

test "a run is on the die that its header names, whatever its file is called" with scenarios {
  with_two_runs(() => {
    write_file("runs/A5.run", run_file("A10", "1 5\n4 10\n"))
    write_file("runs/A10.run", run_file("TWIN10", "1 5\n4 10\n"))
    stdout = titles + curve.replace("A5 A20", "A5 A10 TWIN10 A20")
    expect run_command(command) == CommandResult { stdout }
  })
}

test "a bore that's written alike in a header and in the table agrees" with scenarios {
  with_two_runs(() => {
    write_file("fine/a.run", run_file("FINE", "1 5\n4 10\n", bore: "1.001"))
    write_file("fine/b.run", run_file("ROUNDED", "1 9\n4 18\n", bore: "1.0009996"))
    result = run_command("--dies testdata/dies.txt fine")
    expect result.exit_code == 0 and result.stderr == ""
    expect result.stdout.lines()[1..].map(row => row.split(',').get(1)) == ["1.001", "1.001"]
  })
}

test "a run that can't be trusted is reported, and changes no point" with scenarios {
  (text, reason) = each(
    (
      run_file("A10", "1 50\n", bore: "2"),
      "its header gives die A10 a bore of 2 mm, but the calibration says 1 mm",
    ),
    (
      run_file("B10", "1 50\n"),
      "its header gives die B10 a bore of 1 mm, but the calibration says 2 mm",
    ),
    (run_file("a10", "1 50\n"), "its header names die a10, but the calibration is for A10"),
    (run_file("A11", "1 50\n"), "die A11 isn't in the die table"),
    (run_file("TWICE", "1 50\n"), "die TWICE is in the die table more than once"),
    (run_file("A10", "1 50\n4\n"), "line 6: expected a speed and a pressure, both above zero"),
    ("", "the header has no melt"),
  )
  with_two_runs(() => {
    write_file("runs/odd.run", text)
    stderr = "capillary: odd.run: run left out: {reason}\n"
    expect run_command(command) == CommandResult { exit_code: 1, stdout: "{titles}{curve}", stderr }
  })
}

test "a run that can't be read is reported" with scenarios {
  with_two_runs(() => {
    write_file("runs/binary.run", [0xff])
    write_file("runs/folder.run/inside", "")
    result = run_command(command)
    expect result.exit_code == 1 and result.stdout == "{titles}{curve}"
    expect result.stderr.lines() == [
      "capillary: binary.run: run left out: it isn't UTF-8 text",
      "capillary: folder.run: run left out: it's a folder",
    ]
  })
}

test "a negative entrance pressure is reported, and gives no point" with scenarios {
  with_two_runs(() => {
    write_file("runs/a.run", run_file("A5", "2 2.5\n"))
    write_file("runs/b.run", run_file("A20", "2 13\n"))
    stderr = "capillary: PP, 1 mm bore, 60/s (dies: A5 A20): point left out: negative entrance pressure, -1 MPa\n"
    expect run_command(command) == CommandResult { exit_code: 1, stdout: "{titles}{curve}", stderr }
  })
}

test "a slope isn't taken between two rates that are almost the same" with scenarios {
  with_two_runs(() => {
    // Two rheometers are each set to about 70/s, where there's a step's edge, and to 300/s. The
    // melt's slope is a half, and their pressures agree to 1%.
    write_file("edge/a.run", run_file("A5", "2.33 4.58\n10 9.49\n"))
    write_file("edge/b.run", run_file("A20", "2.33 13.74\n10 28.46\n"))
    write_file("edge/c.run", run_file("A5", "5.76 4.6\n24.67 9.49\n", barrel: "9.55"))
    write_file("edge/d.run", run_file("A20", "5.76 13.85\n24.67 28.46\n", barrel: "9.55"))
    result = run_command("--dies testdata/dies.txt edge")
    expect result.stdout.lines()[1..] == [
      "PP,1,69.9,87.3914,152.667,1746.93,1.52667,0.499765,A5 A20",
      "PP,1,70.0435,87.9978,154.167,1751.94,1.51667,0.493748,A5 A20",
      "PP,1,299.998,376.896,316.167,838.869,3.16667,0.493748,A5 A20",
    ]
    expect result.exit_code == 0 and result.stderr == ""
  })
}

test "twin dies alone give no point" with scenarios {
  runs = [run_file("T1", "2 5\n8 10\n"), run_file("T2", "2 5.001\n8 10.002\n")]
  expect_batch(runs, rows: [], reports: [
    "PP, 1 mm bore, 60/s (dies: T1 T2): point left out: its dies' lengths are too close",
    "PP, 1 mm bore, 240/s (dies: T1 T2): point left out: its dies' lengths are too close",
  ])
}

test "lengths of 25 and 30 mm give a point, and a nanometer less doesn't" with scenarios {
  expect_batch(
    [
      run_file("D25", "2 11\n8 22\n", melt: "PE"),
      run_file("D30", "2 13\n8 26\n", melt: "PE"),
      run_file("D25", "2 11\n8 22\n"),
      run_file("S30", "2 13\n8 26\n"),
    ],
    rows: ["PE,1,60,75,100,1333.33,1,0.5,D25 D30", "PE,1,240,300,200,666.667,2,0.5,D25 D30"],
    reports: [
      "PP, 1 mm bore, 60/s (dies: D25 S30): point left out: its dies' lengths are too close",
      "PP, 1 mm bore, 240/s (dies: D25 S30): point left out: its dies' lengths are too close",
    ],
  )
}

test "twins count beside a longer die, and without one they're nobody's neighbor" with scenarios {
  expect_batch(
    [
      run_file("T1", "2 5\n8 10\n32 20\n"),
      run_file("T2", "2 5.001\n8 10.002\n32 20.1\n"),
      run_file("A20", "2 9\n8 18\n"),
    ],
    rows: [
      "PP,1,60,75,100.037,1333.83,0.997002,0.5,T1 T2 A20",
      "PP,1,240,300,200.075,666.916,1.994,0.5,T1 T2 A20",
    ],
    reports: [
      "PP, 1 mm bore, 960/s (dies: T1 T2): point left out: its dies' lengths are too close",
    ],
  )
}

test "two sweeps that are 3% apart each get their slopes from further away" with scenarios {
  expect_batch(
    [
      run_file("A5", "2 3\n2.06 3.02\n8 6\n8.24 6.15\n"),
      run_file("A20", "2 9\n2.06 9.03\n8 18\n8.24 18.6\n"),
    ],
    rows: [
      "PP,1,60,75,100,1333.33,1,0.5,A5 A20",
      "PP,1,61.8,76.664,100.167,1306.57,1.01667,0.509666,A5 A20",
      "PP,1,240,297.724,200,671.763,2,0.509666,A5 A20",
      "PP,1,247.2,303.035,207.5,684.74,2,0.525354,A5 A20",
    ],
    reports: [],
  )
}

test "rates that are 8 steps apart give a slope, and 7 don't" with scenarios {
  reason = "the nearest usable rate is too close to take a slope from"
  expect_batch(
    [
      run_file("A5", "2 3\n2.39 3.3\n", melt: "PE"),
      run_file("A20", "2 9\n2.39 9.9\n", melt: "PE"),
      run_file("A5", "2 3\n2.38 3.3\n"),
      run_file("A20", "2 9\n2.38 9.9\n"),
    ],
    rows: [
      "PE,1,60,73.0368,100,1369.17,1,0.535011,A5 A20",
      "PE,1,71.7,87.279,110,1260.33,1.1,0.535011,A5 A20",
    ],
    reports: [
      "PP, 1 mm bore, 60/s (dies: A5 A20): point left out: {reason}",
      "PP, 1 mm bore, 71.4/s (dies: A5 A20): point left out: {reason}",
    ],
  )
}

test "a neighbor is found past a close step and one with no usable line" with scenarios {
  expect_batch(
    [run_file("A5", "2 3\n2.2 3.2\n4 2\n8 6\n"), run_file("A20", "2 9\n2.2 9.5\n4 12\n8 18\n")],
    rows: [
      "PP,1,60,75,100,1333.33,1,0.5,A5 A20",
      "PP,1,66,82.5581,105,1271.83,1.1,0.499121,A5 A20",
      "PP,1,240,300.211,200,666.197,2,0.499121,A5 A20",
    ],
    reports: [
      "PP, 1 mm bore, 120/s (dies: A5 A20): point left out: negative entrance pressure, -1.33333 MPa",
    ],
  )
}

test "a point on a plateau is left out, and is still its neighbors' neighbor" with scenarios {
  expect_batch(
    [
      run_file("A5", "2 3\n8 6\n16 6.001\n32 6.002\n128 9\n"),
      run_file("A20", "2 9\n8 18\n16 18.003\n32 18.006\n128 27\n"),
    ],
    rows: [
      "PP,1,60,75,100,1333.33,1,0.5,A5 A20",
      "PP,1,240,359.957,200,555.622,2,0.333413,A5 A20",
      "PP,1,960,1951.35,200.067,102.527,2.00067,0.194907,A5 A20",
      "PP,1,3840,6164.96,300,48.6621,3,0.292241,A5 A20",
    ],
    reports: [
      "PP, 1 mm bore, 480/s (dies: A5 A20): point left out: the curve is too flat to correct, slope 0.000240409",
    ],
  )
}

test "a slope of 0.051 is printed, and one of 0.049 isn't" with scenarios {
  reason = "the curve is too flat to correct, slope 0.049218"
  expect_batch(
    [
      run_file("A5", "2 3\n20 3.375\n", melt: "PE"),
      run_file("A20", "2 9\n20 10.125\n", melt: "PE"),
      run_file("A5", "2 3\n20 3.36\n"),
      run_file("A20", "2 9\n20 10.08\n"),
    ],
    rows: [
      "PE,1,60,338.241,100,295.647,1,0.0511525,A5 A20",
      "PE,1,600,3382.41,112.5,33.2603,1.125,0.0511525,A5 A20",
    ],
    reports: [
      "PP, 1 mm bore, 60/s (dies: A5 A20): point left out: {reason}",
      "PP, 1 mm bore, 600/s (dies: A5 A20): point left out: {reason}",
    ],
  )
}

test "a step whose readings aren't on a line is reported with its worst miss" with scenarios {
  with_two_runs(() => {
    write_file("runs/middle.run", run_file("A10", "1 5\n4 12\n"))
    result = run_command("--tolerance 2 {command}")
    expect result.exit_code == 1
      and result.stderr.lines() == [
        "capillary: PP, 1 mm bore, 30/s (dies: A5 A10 A20): point left out: there's no other usable rate to take a slope from",
        "capillary: PP, 1 mm bore, 120/s (dies: A5 A10 A20): point left out: its readings don't lie on a line, worst miss 14.2857%",
      ]
  })
}

test "a bad reading's file is named like a run that's left out" with scenarios {
  name = each("bubble.RUN", "two words.run", "line\nbreak.run")
  with_two_runs(() => {
    write_file("runs/middle.run", run_file("A10", "1 5\n4 10\n"))
    write_file("runs/{name}", "")
    refusal = run_command(command).stderr
    (file, _) = refusal.cut_text(": run left out")

    write_file("runs/{name}", run_file("D30", "1 13\n4 19.5\n"))
    result = run_command("--tolerance 2 {command}")
    expect result.exit_code == 1
      and result.stderr
        == "{file}: reading left out: 4 mm/min, 19.5 MPa, is 33.3333% off the line of the others\n"
  })
}

test "it can't start with a bad tolerance" with scenarios {
  tolerance = each(" 100", " 0", " -2", " 2%", "=")
  with_two_runs(() => {
    expect run_command("--tolerance{tolerance} {command}") == CommandResult {
      exit_code: 2,
      stderr: "capillary: bad tolerance: it has to be a number above 0 and below 100\n",
    }
  })
}

test "it can't start without a table and some runs" with scenarios {
  with_two_runs(() => {
    write_file("empty/notes.txt", "")
    expect run_command("--dies testdata/dies.txt empty")
      == CommandResult { exit_code: 2, stderr: "capillary: the folder has no .run files\n" }
    expect run_command("--dies testdata/dies.txt nowhere")
      == CommandResult { exit_code: 2, stderr: "capillary: nowhere: no such file or folder\n" }
    expect run_command("--dies testdata runs") == CommandResult {
      exit_code: 2,
      stderr: "capillary: can't load the die table: Is a directory\n",
    }

    expect run_command("runs").exit_code == 2
    expect run_command("--help").stdout.contains("--dies TABLE")
  })
}

test "lost output has its own exit code" with scenarios {
  with_two_runs(() => {
    process = start_command(command)
    process.close_output()
    expect process.wait_for_exit(1m) == 3
  })
}
