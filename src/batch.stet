// Reads a folder's runs, and looks up their dies.

import io
import ./calibrations { Calibrations, was_looked_up }
import ./die_table { Die }
import ./lengths { Lengths, is_as_given }
import ./refusals { Refusal }
import ./report
import ./runs { Header, Run }
import ./samples { Sample }

// The samples of a folder's accepted runs, and whether any other run was refused.
pub data Gathered { samples: List<Sample>, has_refusals: Bool }

// The runs that have been accepted so far, each with the name of its file.
type Accepted = Map<Run, Text>

pub fn run_names(folder: Path) -> List<Text> {
  // No run in the folder is passed over, or read twice.
  claim fails == io.list_names failed _
  claim if succeeds {
    any io.list_names(listed) returned names {
      listed == folder and every name in names + result {
        result.count_of(name)
          == if name.lower_ascii().ends_with(".run") { names.count_of(name) } else { 0 }
      }
    }
  }

  io.list_names(folder).filter(name => name.lower_ascii().ends_with(".run"))
}

fn run_path(folder: Path, name: Str) -> Path { "{folder}/{name}" }

// Whether a sample is on the die that's known by its serial, with any length that's given for it.
spec fn is_on_its_die(sample: Sample, known: Map<Text, Die>, given: Lengths) -> Bool {
  known.get(sample.setup.header.serial) is some(listed)
    and is_as_given(sample.setup.die, listed, given)
}

// Grinding only takes length away, so no die can be longer than the table says.
spec fn is_within_listed_length(sample: Sample, known: Map<Text, Die>) -> Bool {
  known.get(sample.setup.header.serial) is some(listed) and sample.setup.die.length <= listed.length
}

spec fn is_same_measurement(a: [Sample], b: [Sample]) -> Bool {
  a.map(sample => sample.reading) == b.map(sample => sample.reading)
    and a.first()?.setup.header == b.first()?.setup.header
}

// Whether no two accepted runs have the same header and readings. A refused run is none.
spec fn are_all_different(results: [List<Sample>?]) -> Bool {
  every j in 0..results.size {
    every i in 0..j {
      not (results[i] is some(a) and results[j] is some(b) and is_same_measurement(a, b))
    }
  }
}

// Whether these are all of a run's readings, in order.
spec fn are_samples_of(samples: [Sample], run: Run) -> Bool {
  samples.size > 0
    and samples.map(sample => sample.reading) == run.readings
    and every sample in samples { sample.setup.header == run.header }
}

// Whether each of these runs has been read from a file of that name, and accepted.
spec fn were_accepted(accepted: Accepted) -> Bool {
  every run, name in accepted {
    any read_samples(_, file_name, _, _, _) returned samples {
      file_name == name and are_samples_of(samples, run)
    }
  }
}

// Whether a header agrees with its die, and its barrel and any given length are possible.
spec fn suits_its_die(header: Header, known: Map<Text, Die>, given: Lengths) -> Bool {
  known.get(header.serial) is some(die)
    and die.serial == header.serial
    and die.bore == header.bore
    and die.bore < header.barrel
    and if given.get(header.serial) is some(length) {
      die.bore < length <= die.length
    } else {
      true
    }
}

fn read_samples(
  file: Path,
  name: Str,
  given: Lengths,
  edit dies: Calibrations,
  edit accepted: Accepted,
) -> List<Sample> {
  claim if succeeds {
    every sample in result {
      sample.setup.name == name
        and is_on_its_die(sample, dies.known, given)
        and is_within_listed_length(sample, dies.known)
    }
  }

  claim if succeeds {
    any io.read_text(path, _) returned text {
      path == file and runs.parse(text) returns run and are_samples_of(result, run)
    }
  }

  // A run that can be read is accepted, unless it has no die, doesn't suit it or is a copy.
  claim io.read_text(file, _) called
  claim after io.read_text(_, _) returned text {
    if runs.parse(text) returns run { Calibrations.find(serial: run.header.serial) called }
  }

  claim every io.read_text(_, _) returned text {
    if runs.parse(text) returns run {
      succeeds == (suits_its_die(run.header, dies.known, given) and not (old accepted).has(run))
    }
  }

  // A run is remembered just when it's accepted.
  claim if fails { identical(accepted, old accepted) }
  claim if succeeds {
    any run: Run {
      are_samples_of(result, run) and not (old accepted).has(run) and every other: Run {
        accepted.get(other) == if other == run { some(name) } else { (old accepted).get(other) }
      }
    }
  }

  claim every serial, die in old dies.known { dies.known.get(serial) == die }
  claim every serial, die in dies.known {
    (old dies.known).get(serial) == die or was_looked_up(serial, die)
  }

  text = io.read_text(file) catch e { fail Refusal.unreadable(e.reason) }
  run = runs.parse(text) catch mistake { fail Refusal.malformed(mistake) }
  serial = run.header.serial
  die = dies.find(serial) catch problem { fail Refusal.no_die(serial, problem) }
  run_samples = samples.of_run(name, run, die, given)
  if accepted.get(run) is some(original) { fail Refusal.copy_of(original) }

  accepted[run] = name
  run_samples
}

// Reads each of these runs. One that's refused is reported at once, since a batch can take hours.
pub fn gather(folder: Path, names: [Text], given: Lengths, edit dies: Calibrations) -> Gathered {
  proved require dies.known.is_empty()

  // Every run is tried once, however many others are refused.
  claim read_samples.calls.size == names.size
  claim every name in names {
    read_samples(file: run_path(folder, name), name: name) called
  }

  // The samples are all those of the accepted runs, and each other run is reported.
  claim result.samples == read_samples.calls.flat_map(call => call.result else [])
  claim result.has_refusals == read_samples failed _
  claim after read_samples(_, name, _, _, _) failed refusal {
    report.warn(report.refused_run(name, refusal)) called
  }

  // No measurement counts twice, and a run is only taken for a copy of one that has been accepted.
  claim are_all_different(read_samples.calls.map(call => call.result))
  claim before read_samples(_, _, _, _, earlier) { were_accepted(earlier) }

  // A sample's die is the one that the library returned for the serial in its run's header. It has
  // the length that's given for that serial, or the library's if there's none.
  claim every sample in result.samples {
    any listed: Die {
      was_looked_up(sample.setup.header.serial, listed)
        and is_as_given(sample.setup.die, listed, given)
    }
  }

  // No sample's die is longer than the table says.
  claim every sample in result.samples {
    any listed: Die {
      was_looked_up(sample.setup.header.serial, listed) and sample.setup.die.length <= listed.length
    }
  }

  // A serial stands for one die throughout the batch.
  claim every a in result.samples {
    every b in result.samples {
      if a.setup.die.serial == b.setup.die.serial { a.setup.die == b.setup.die }
    }
  }

  var samples = List<Sample>(), accepted: Accepted = Map(), has_refusals = false
  for at, name in names {
    invariant samples == read_samples.calls.flat_map(call => call.result else [])
    invariant read_samples.calls.size == at
    invariant has_refusals == read_samples failed _
    invariant every earlier in names[..at] {
      read_samples(file: run_path(folder, earlier), name: earlier) called
    }

    invariant every serial, die in dies.known { was_looked_up(serial, die) }
    invariant every sample in samples { is_on_its_die(sample, dies.known, given) }
    invariant every sample in samples { is_within_listed_length(sample, dies.known) }

    invariant were_accepted(accepted)
    invariant are_all_different(read_samples.calls.map(call => call.result))
    invariant every read_samples(_, _, _, _, _) returned run_samples {
      any run: Run { accepted.has(run) and are_samples_of(run_samples, run) }
    }

    file = run_path(folder, name)
    run_samples = read_samples(file, name, given, edit dies, edit accepted) catch refusal {
      report.warn(report.refused_run(name, refusal))
      has_refusals = true
      continue
    }

    samples.append(run_samples)
  }

  Gathered { samples, has_refusals }
}

// The serials that were given a length but have no accepted run, in the order that they were given.
pub fn unused_lengths(given: Lengths, samples: [Sample]) -> List<Text> {
  claim result
    == given.keys().filter(serial => not samples.any(sample => sample.setup.die.serial == serial))

  var used = Set<Text>()
  for at, sample in samples {
    invariant every key: Text {
      used.has(key) == (given.has(key) and samples[..at].any(s => s.setup.die.serial == key))
    }

    serial = sample.setup.die.serial
    if given.has(serial) { used.add(serial) }
  }

  given.keys().filter(serial => not used.has(serial))
}
