// capillary --dies TABLE [--tolerance T] [--length SERIAL=L]... FOLDER
//
// Prints the true flow curves for a folder of runs, and logs whatever it has to leave out.
import cli
import io
import system
import ./batch { Gathered }
import ./calibrations { Calibrations }
import ./curves { Curves }
import ./lengths { Lengths }
import ./report { warn }
import ./tolerances { Tolerance }

// The given lengths are those on the command line.
claim before lengths.parse(texts) {
  any cli.read<Options>(_) returned options {
    texts == options.lengths.map(option => option.text())
  }
}

claim before batch.gather(_, _, given, _) {
  any lengths.parse(_) returned parsed { parsed is some(all) and identical(given, all) }
}

// The curves are made from all the samples that were gathered, and from nothing else. The rules on
// those samples are the claims of batch.gather.
claim before curves.of_samples(samples, _) {
  any batch.gather(_, _, _, _) returned gathered { samples == gathered.samples }
}

claim never uses batch.read_samples except [batch.gather]

// Applies the Bagley and Rabinowitsch corrections to the .run files in FOLDER, and prints CSV.
data Options {
  folder: cli.File,
  dies: cli.File,              // the file of die calibrations
  tolerance: Text?,            // how far a good pressure may be off, in percent
  lengths: List<cli.AnyText>,  // use L mm as a reground die's length, in place of the table's
}

Options is cli.Cli {
  folder as "FOLDER",
  dies as "--dies TABLE",
  tolerance as "--tolerance T",
  lengths as "--length SERIAL=L"
}

table Exit    | code: u8 {
  complete    | 0
  incomplete  | 1
  cant_start  | 2
  output_lost | 3
}

fn give_up(exit: Exit, message: Str) -> Exit {
  warn(message)
  exit
}

// The reports on runs come before these, as the runs are gathered.
fn report_left_out(unused_lengths: [Text], found: Curves) {
  claim every serial in unused_lengths { warn(report.unused_length(serial)) called }
  claim every outlier in found.outliers { warn(report.outlier(outlier)) called }
  claim every omission in found.omissions { warn(report.omission(omission)) called }

  for at, serial in unused_lengths {
    invariant every earlier in unused_lengths[..at] { warn(report.unused_length(earlier)) called }

    warn(report.unused_length(serial))
  }

  for at, outlier in found.outliers {
    invariant every earlier in found.outliers[..at] { warn(report.outlier(earlier)) called }

    warn(report.outlier(outlier))
  }

  for at, omission in found.omissions {
    invariant every earlier in found.omissions[..at] { warn(report.omission(earlier)) called }

    warn(report.omission(omission))
  }
}

// How a batch ends once its sheet has been printed.
fn exit_for(gathered: Gathered, unused_lengths: [Text], found: Curves) -> Exit {
  has_every_reading =
    not gathered.has_refusals and found.outliers.is_empty() and found.omissions.is_empty()
  if has_every_reading and unused_lengths.is_empty() { :complete } else { :incomplete }
}

fn correct_folder(
  folder: Path,
  tolerance: Tolerance?,
  given: Lengths,
  edit dies: Calibrations,
) -> Exit {
  proved require dies.known.is_empty()

  // The runs are gathered once, and they're all that the folder has.
  claim batch.gather.calls.size <= 1
  claim before batch.gather(from, names, _, _) {
    from == folder
      and any batch.run_names(listed) returned all { listed == folder and names == all }
  }

  claim before curves.of_samples(_, used) { used == tolerance }

  // What's printed is the sheet for those curves, and whatever is left out is reported first.
  claim never uses Stdout except [io.write_stdout]
  claim io.write_stdout.calls.size <= 1
  claim before io.write_stdout(output) {
    any curves.of_samples(_, _) returned found {
      any report.sheet(points, used) returned text {
        identical(points, found.corrected) and used == tolerance and output == text.bytes
      }
    }
  }

  claim before io.write_stdout(_) {
    every curves.of_samples(samples, _) returned found {
      (every omission in found.omissions { warn(report.omission(omission)) called })
        and (every outlier in found.outliers { warn(report.outlier(outlier)) called })
        and every serial in given.keys() {
          samples.any(sample => sample.setup.die.serial == serial)
            or warn(report.unused_length(serial)) called
        }
    }
  }

  // If the folder has a run, it goes on to print, however many runs are refused.
  claim batch.run_names(folder) called
  claim after batch.run_names(_) returned names { names.is_empty() or io.write_stdout called }

  // It only reports success if nothing was left out, unused or lost, and then it always does.
  claim (result is :complete)
    == (io.write_stdout returned _
      and not batch.read_samples failed _
      and every curves.of_samples(samples, _) returned found {
        found.omissions.is_empty() and found.outliers.is_empty() and every serial in given.keys() {
          samples.any(sample => sample.setup.die.serial == serial)
        }
      })

  names = batch.run_names(folder) catch e { return give_up(:cant_start, e.unquoted()) }
  if names.is_empty() { return give_up(:cant_start, "the folder has no .run files") }

  gathered = batch.gather(folder, names, given, edit dies)
  unused = batch.unused_lengths(given, gathered.samples)
  found = curves.of_samples(gathered.samples, tolerance)
  report_left_out(unused, found)

  io.write_stdout(report.sheet(found.corrected, tolerance)) catch e {
    return give_up(:output_lost, "the output is incomplete: {e}")
  }

  exit_for(gathered, unused, found)
}

type BadTable { reason: Text }

// A pipe or a device is refused as the table. That began when a crash made the library read the
// file again, which it no longer does. But a pipe can still hold up the start for good, or end
// early and look like a whole table if its writer dies.
fn is_stream(path: Path) -> Bool {
  // Reading reports a table that's missing, is a folder or can't be reached.
  stat = io.stat(path) catch _ { return false }
  stat is some(found) and found.kind is not :file | :folder
}

// The commonest reasons are in the system's own words.
fn explain_unreadable(reason: system.FsError) -> Text {
  match reason {
    :missing => "No such file or directory"
    :denied => "Permission denied"
    :is_folder => "Is a directory"
    :not_folder => "Not a directory"
    else => "{reason}"
  }
}

// Reads the table once. The whole batch uses those contents, whatever then happens to the file.
fn load_dies(path: Path) -> Calibrations {
  claim if succeeds { result.known.is_empty() }

  if is_stream(path) { fail BadTable { reason: "it has to be an ordinary file" } }
  contents = io.read(path) catch e { fail BadTable { reason: explain_unreadable(e.reason) } }
  Calibrations.load(contents) catch e { fail BadTable { reason: "{e.message}" } }
}

fn main() -> u8 {
  options = cli.read<Options>("capillary") catch e { return cli.report(e) }
  tolerance = if options.tolerance is some(text) { tolerances.parse(text) } else { none }
  if options.tolerance is not none and tolerance is none {
    return give_up(:cant_start, "bad tolerance: it has to be a number above 0 and below 100").code
  }

  given = lengths.parse(options.lengths.map(option => option.text())) else {
    rule = "it has to be SERIAL=L, where L is a number above 0, and given once for a die"
    return give_up(:cant_start, "bad length: {rule}").code
  }

  var dies = load_dies(options.dies.path()) catch e {
    return give_up(:cant_start, "can't load the die table: {e.reason}").code
  }

  correct_folder(options.folder.path(), tolerance, given, edit dies).code
}
