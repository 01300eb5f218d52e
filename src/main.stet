// capillary --dies TABLE [--tolerance T] [--length SERIAL=L]... FOLDER
//
// Prints the true flow curves for a folder of runs, and logs whatever it has to leave out.
import cli
import io
import system
import ./batch
import ./calibrations { Calibrations, was_looked_up }
import ./curves
import ./die_table { Die }
import ./lengths { Lengths, is_as_given }
import ./report
import ./runs { Run }
import ./samples { Sample }
import ./tolerances { Tolerance }

// A sample's die is the one that the library returned for the serial in its run's header. It has
// the length that's given for that serial, or the library's if there's none.
claim before curves.of_samples(samples, _) {
  any lengths.parse(_) returned parsed {
    parsed is some(given) and every sample in samples {
      any listed: Die {
        was_looked_up(sample.setup.header.serial, listed)
          and is_as_given(sample.setup.die, listed, given)
      }
    }
  }
}

// No sample's die is longer than the table says, since grinding only takes length away.
claim before curves.of_samples(samples, _) {
  every sample in samples {
    any listed: Die {
      was_looked_up(sample.setup.header.serial, listed) and sample.setup.die.length <= listed.length
    }
  }
}

// The given lengths are those on the command line.
claim before lengths.parse(texts) {
  any cli.read<Options>(_) returned options {
    texts == options.lengths.map(option => option.text())
  }
}

// A serial stands for one die throughout the batch.
claim before curves.of_samples(samples, _) {
  every a in samples {
    every b in samples {
      if a.setup.die.serial == b.setup.die.serial { a.setup.die == b.setup.die }
    }
  }
}

// Applies the Bagley and Rabinowitsch corrections to the .run files in FOLDER, and prints CSV.
data Options {
  folder: cli.File,
  dies: cli.File,              // the file of die calibrations
  tolerance: Text?,            // how far a good pressure may be off, in percent
  lengths: List<cli.AnyText>,  // use L mm as a reground die's length, in place of the table's
}

Options is cli.Cli {
  folder as "FOLDER",
  dies as "--dies TABLE",
  tolerance as "--tolerance T",
  lengths as "--length SERIAL=L"
}

table Exit    | code: u8 {
  complete    | 0
  incomplete  | 1
  cant_start  | 2
  output_lost | 3
}

fn warn(message: Str) {
  claim Log.line.calls.size == 1

  Log.line("capillary: {system.unquoted_line(message)}")
}

fn give_up(exit: Exit, message: Str) -> Exit {
  warn(message)
  exit
}

fn correct_folder(
  folder: Path,
  tolerance: Tolerance?,
  given: Lengths,
  edit dies: Calibrations,
) -> Exit {
  proved require dies.known.is_empty()

  // The curves are made from all the samples of the accepted runs, and from nothing else.
  claim before curves.of_samples(samples, _) {
    samples == batch.read_samples.calls.flat_map(call => call.result else [])
  }

  claim before curves.of_samples(_, _) {
    any batch.run_names(listed) returned names {
      listed == folder and batch.read_samples.calls.size == names.size and every name in names {
        batch.read_samples(file: batch.run_path(folder, name), name: name) called
      }
    }
  }

  // No measurement counts twice.
  claim before curves.of_samples(_, _) {
    batch.are_all_different(batch.read_samples.calls.map(call => call.result))
  }

  // A run is only taken for a copy of one that has been accepted.
  claim before batch.read_samples(_, _, _, _, earlier) { batch.were_accepted(earlier) }

  claim before curves.of_samples(_, used) { used == tolerance }

  // What's printed is the sheet for those curves, and whatever is left out is reported first.
  claim never uses Stdout except [io.write_stdout]
  claim io.write_stdout.calls.size <= 1
  claim before io.write_stdout(output) {
    any curves.of_samples(_, _) returned found {
      any report.sheet(points, used) returned text {
        identical(points, found.corrected) and used == tolerance and output == text.bytes
      }
    }
  }

  claim before io.write_stdout(_) {
    every curves.of_samples(_, _) returned found {
      every omission in found.omissions { warn(report.omission(omission)) called }
    }
  }

  claim before io.write_stdout(_) {
    every curves.of_samples(_, _) returned found {
      every bad in found.bad_readings { warn(report.bad_reading(bad)) called }
    }
  }

  claim before io.write_stdout(_) {
    every curves.of_samples(samples, _) returned _ {
      every serial in given.keys() {
        samples.any(sample => sample.setup.die.serial == serial)
          or warn(report.unused_length(serial)) called
      }
    }
  }

  claim after batch.read_samples(_, name, _, _, _) failed refusal {
    warn(report.refused_run(name, refusal)) called
  }

  // If the folder has a run, it goes on to print, however many runs are refused.
  claim batch.run_names(folder) called
  claim after batch.run_names(_) returned names { names.is_empty() or io.write_stdout called }

  // It only reports success if nothing was left out, unused or lost, and then it always does.
  claim (result is :complete)
    == (io.write_stdout returned _
      and not batch.read_samples failed _
      and every curves.of_samples(samples, _) returned found {
        found.omissions.is_empty()
          and found.bad_readings.is_empty()
          and every serial in given.keys() {
            samples.any(sample => sample.setup.die.serial == serial)
          }
      })

  names = batch.run_names(folder) catch e { return give_up(:cant_start, e.unquoted()) }
  if names.is_empty() { return give_up(:cant_start, "the folder has no .run files") }

  var samples = List<Sample>(), accepted: batch.Accepted = Map(), is_complete = true
  for at, name in names {
    invariant samples == batch.read_samples.calls.flat_map(call => call.result else [])
    invariant batch.read_samples.calls.size == at
    invariant is_complete == not batch.read_samples failed _
    invariant every earlier in names[..at] {
      batch.read_samples(file: batch.run_path(folder, earlier), name: earlier) called
    }

    invariant every serial, die in dies.known { was_looked_up(serial, die) }
    invariant every sample in samples { batch.is_on_its_die(sample, dies.known, given) }
    invariant every sample in samples { batch.is_within_listed_length(sample, dies.known) }

    invariant batch.were_accepted(accepted)
    invariant batch.are_all_different(batch.read_samples.calls.map(call => call.result))
    invariant every batch.read_samples(_, _, _, _, _) returned run_samples {
      any run: Run { accepted.has(run) and batch.are_samples_of(run_samples, run) }
    }

    file = batch.run_path(folder, name)
    run_samples = batch.read_samples(file, name, given, edit dies, edit accepted) catch refusal {
      warn(report.refused_run(name, refusal))
      is_complete = false
      continue
    }

    samples.append(run_samples)
  }

  unused = batch.unused_lengths(given, samples)
  for at, serial in unused {
    invariant every earlier in unused[..at] { warn(report.unused_length(earlier)) called }

    warn(report.unused_length(serial))
  }

  found = curves.of_samples(samples, tolerance)
  for at, bad in found.bad_readings {
    invariant every earlier in found.bad_readings[..at] { warn(report.bad_reading(earlier)) called }

    warn(report.bad_reading(bad))
  }

  for at, omission in found.omissions {
    invariant every earlier in found.omissions[..at] { warn(report.omission(earlier)) called }

    warn(report.omission(omission))
  }

  io.write_stdout(report.sheet(found.corrected, tolerance)) catch e {
    return give_up(:output_lost, "the output is incomplete: {e}")
  }

  has_every_reading = found.omissions.is_empty() and found.bad_readings.is_empty()
  if is_complete and unused.is_empty() and has_every_reading { :complete } else { :incomplete }
}

fn is_stream(path: Path) -> Bool {
  // Reading reports a table that's missing, is a folder or can't be reached.
  stat = io.stat(path) catch _ { return false }
  stat is some(found) and found.kind is not :file | :folder
}

// The commonest reasons are in the system's own words.
fn explain_unreadable(reason: system.FsError) -> Text {
  match reason {
    :missing => "No such file or directory"
    :denied => "Permission denied"
    :is_folder => "Is a directory"
    :not_folder => "Not a directory"
    else => "{reason}"
  }
}

fn main() -> u8 {
  options = cli.read<Options>("capillary") catch e { return cli.report(e) }
  tolerance = if options.tolerance is some(text) { tolerances.parse(text) } else { none }
  if options.tolerance is not none and tolerance is none {
    return give_up(:cant_start, "bad tolerance: it has to be a number above 0 and below 100").code
  }

  given = lengths.parse(options.lengths.map(option => option.text())) else {
    rule = "it has to be SERIAL=L, where L is a number above 0, and given once for a die"
    return give_up(:cant_start, "bad length: {rule}").code
  }

  if is_stream(options.dies.path()) {
    return give_up(:cant_start, "can't load the die table: it has to be an ordinary file").code
  }

  // The whole batch uses these contents, whatever happens to the file afterwards.
  contents = io.read(options.dies.path()) catch e {
    return give_up(:cant_start, "can't load the die table: {explain_unreadable(e.reason)}").code
  }

  var dies = Calibrations.load(contents) catch e {
    return give_up(:cant_start, "can't load the die table: {e.message}").code
  }

  correct_folder(options.folder.path(), tolerance, given, edit dies).code
}
