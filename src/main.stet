// capillary --dies TABLE FOLDER
//
// Prints the true flow curves for a folder of runs, and logs whatever it has to leave out.
import cli
import grants
import io
import system
import ./batch
import ./calibrations { Calibrations }
import ./curves
import ./report
import ./samples { Sample }

// Applies the Bagley and Rabinowitsch corrections to the .run files in FOLDER, and prints CSV.
data Options {
  folder: cli.File,
  dies: cli.File,  // the file of die calibrations
}

Options is cli.Cli { folder as "FOLDER", dies as "--dies TABLE" }

table Exit    | code: u8 {
  complete    | 0
  incomplete  | 1
  cant_start  | 2
  output_lost | 3
}

fn warn(message: Str) { Log.line("capillary: {system.unquoted_line(message)}") }

fn give_up(exit: Exit, message: Str) -> Exit {
  warn(message)
  exit
}

fn correct_folder(folder: Path, edit dies: Calibrations) -> Exit {
  names = batch.run_names(folder) catch e { return give_up(:cant_start, e.unquoted()) }
  if names.is_empty() { return give_up(:cant_start, "the folder has no .run files") }

  var samples = List<Sample>(), is_complete = true
  for name in names {
    run_samples = batch.read_samples("{folder}/{name}", edit dies) catch refusal {
      warn("{name}: run left out: {refusal.reason}")
      is_complete = false
      continue
    }

    samples.append(run_samples)
  }

  found = curves.of_samples(samples)
  for omission in found.omissions { warn(report.omission(omission)) }
  io.write_stdout(report.sheet(found.corrected)) catch e {
    return give_up(:output_lost, "the output is incomplete: {e}")
  }

  if is_complete and found.omissions.is_empty() { :complete } else { :incomplete }
}

fn main() -> u8 {
  options = cli.read<Options>("capillary") catch e { return cli.report(e) }
  var dies = Calibrations.load(grants.readable(options.dies.path())) catch e {
    return give_up(:cant_start, "can't load the die table: {e.message}").code
  }

  correct_folder(options.folder.path(), edit dies).code
}
