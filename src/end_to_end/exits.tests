// How the command ends if it can't start, or can't print. Bad options are with their own tests.
import server/scenarios { run_command, start_command }
import ./batches { cant_start, correct, file, run, with_files }

with scenarios

test "it can't start without some runs" {
  expect correct([file("notes.txt", "No runs yet.\n")])
    == cant_start("the folder has no .run files")
  expect correct([]) == cant_start("runs: no such file or folder")
}

test "it can't start without a table" {
  with_files([run("D5"), run("D20")], () => {
    expect run_command("--dies runs runs") == cant_start("can't load the die table: Is a directory")
    expect run_command("--dies nowhere runs")
      == cant_start("can't load the die table: No such file or directory")
    expect run_command("--dies dies.txt/inside runs")
      == cant_start("can't load the die table: Not a directory")
    expect run_command("runs").exit_code == 2
    expect run_command("--help").stdout.contains("--dies TABLE")
  })
}

test "lost output has its own exit code" {
  with_files([run("D5"), run("D20")], () => {
    process = start_command("--dies dies.txt runs")
    process.close_output()
    expect process.wait_for_exit(1m) == 3
  })
}
