// Reads a folder's runs, and looks up their dies.

import io
import ./calibrations { Calibrations, was_looked_up }
import ./die_table { Die }
import ./lengths { Lengths, is_as_given }
import ./refusals { Refusal }
import ./runs { Header, Run }
import ./samples { Sample }

// The runs that have been accepted so far, each with the name of its file.
pub type Accepted = Map<Run, Text>

pub fn run_names(folder: Path) -> List<Text> {
  // No run in the folder is passed over, or read twice.
  claim fails == io.list_names failed _
  claim if succeeds {
    any io.list_names(listed) returned names {
      listed == folder and every name in names + result {
        result.count_of(name)
          == if name.lower_ascii().ends_with(".run") { names.count_of(name) } else { 0 }
      }
    }
  }

  io.list_names(folder).filter(name => name.lower_ascii().ends_with(".run"))
}

pub fn run_path(folder: Path, name: Str) -> Path { "{folder}/{name}" }

// Whether a sample is on the die that's known by its serial, with any length that's given for it.
pub spec fn is_on_its_die(sample: Sample, known: Map<Text, Die>, given: Lengths) -> Bool {
  known.get(sample.setup.header.serial) is some(listed)
    and is_as_given(sample.setup.die, listed, given)
}

// Grinding only takes length away, so no die can be longer than the table says.
pub spec fn is_within_listed_length(sample: Sample, known: Map<Text, Die>) -> Bool {
  known.get(sample.setup.header.serial) is some(listed) and sample.setup.die.length <= listed.length
}

spec fn is_same_measurement(a: [Sample], b: [Sample]) -> Bool {
  a.map(sample => sample.reading) == b.map(sample => sample.reading)
    and a.first()?.setup.header == b.first()?.setup.header
}

// Whether no two accepted runs have the same header and readings. A refused run is none.
pub spec fn are_all_different(results: [List<Sample>?]) -> Bool {
  every j in 0..results.size {
    every i in 0..j {
      not (results[i] is some(a) and results[j] is some(b) and is_same_measurement(a, b))
    }
  }
}

// Whether these are all of a run's readings, in order.
pub spec fn are_samples_of(samples: [Sample], run: Run) -> Bool {
  samples.size > 0
    and samples.map(sample => sample.reading) == run.readings
    and every sample in samples { sample.setup.header == run.header }
}

// Whether each of these runs has been read from a file of that name, and accepted.
pub spec fn were_accepted(accepted: Accepted) -> Bool {
  every run, name in accepted {
    any read_samples(_, file_name, _, _, _) returned samples {
      file_name == name and are_samples_of(samples, run)
    }
  }
}

// Whether a header agrees with its die, and its barrel and any given length are possible.
spec fn suits_its_die(header: Header, known: Map<Text, Die>, given: Lengths) -> Bool {
  known.get(header.serial) is some(die)
    and die.serial == header.serial
    and die.bore == header.bore
    and die.bore < header.barrel
    and if given.get(header.serial) is some(length) {
      die.bore < length <= die.length
    } else {
      true
    }
}

pub fn read_samples(
  file: Path,
  name: Str,
  given: Lengths,
  edit dies: Calibrations,
  edit accepted: Accepted,
) -> List<Sample> {
  claim if succeeds {
    every sample in result {
      sample.setup.name == name
        and is_on_its_die(sample, dies.known, given)
        and is_within_listed_length(sample, dies.known)
    }
  }

  claim if succeeds {
    any io.read_text(path, _) returned text {
      path == file and runs.parse(text) returns run and are_samples_of(result, run)
    }
  }

  // A run that can be read is accepted, unless it has no die, doesn't suit it or is a copy.
  claim io.read_text(file, _) called
  claim after io.read_text(_, _) returned text {
    if runs.parse(text) returns run { Calibrations.find(serial: run.header.serial) called }
  }

  claim every io.read_text(_, _) returned text {
    if runs.parse(text) returns run {
      succeeds == (suits_its_die(run.header, dies.known, given) and not (old accepted).has(run))
    }
  }

  // A run is remembered just when it's accepted.
  claim if fails { identical(accepted, old accepted) }
  claim if succeeds {
    any run: Run {
      are_samples_of(result, run) and not (old accepted).has(run) and every other: Run {
        accepted.get(other) == if other == run { some(name) } else { (old accepted).get(other) }
      }
    }
  }

  claim every serial, die in old dies.known { dies.known.get(serial) == die }
  claim every serial, die in dies.known {
    (old dies.known).get(serial) == die or was_looked_up(serial, die)
  }

  text = io.read_text(file) catch e { fail Refusal.unreadable(e.reason) }
  run = runs.parse(text) catch mistake { fail Refusal.malformed(mistake) }
  serial = run.header.serial
  die = dies.find(serial) catch problem { fail Refusal.no_die(serial, problem) }
  run_samples = samples.of_run(name, run, die, given)
  if accepted.get(run) is some(original) { fail Refusal.copy_of(original) }

  accepted[run] = name
  run_samples
}

// The serials that were given a length but have no accepted run, in the order that they were given.
pub fn unused_lengths(given: Lengths, samples: [Sample]) -> List<Text> {
  claim result
    == given.keys().filter(serial => not samples.any(sample => sample.setup.die.serial == serial))

  var used = Set<Text>()
  for at, sample in samples {
    invariant every key: Text {
      used.has(key) == (given.has(key) and samples[..at].any(s => s.setup.die.serial == key))
    }

    serial = sample.setup.die.serial
    if given.has(serial) { used.add(serial) }
  }

  given.keys().filter(serial => not used.has(serial))
}
