// Reads a folder's runs, and looks up their dies.

import io
import ./calibrations { Calibrations }
import ./report { millimeters }
import ./runs { Header }
import ./samples { Sample }

// Why a run is left out of the batch.
pub data Refusal { reason: Text }

pub fn run_names(folder: Path) -> List<Text> {
  io.list_names(folder).filter(name => name.lower_ascii().ends_with(".run"))
}

fn explain_lookup(problem: calibrations.Problem, serial: Str) -> Text {
  match problem {
    :not_listed => "die {serial} isn't in the die table"
    :listed_twice => "die {serial} is in the die table more than once"
    :impossible => "die {serial} is calibrated with a bore that isn't between zero and its length"
    :crashed => "the die-table library crashed on die {serial}, or couldn't reload after a crash"
  }
}

fn explain_mismatch(mismatch: samples.Mismatch, header: Header) -> Text {
  match mismatch {
    :serial(listed) => "its header names die {header.serial}, but the calibration is for {listed}"
    :bore(listed) => {
      claimed = "its header gives die {header.serial} a bore of {millimeters(header.bore)} mm"
      "{claimed}, but the calibration says {millimeters(listed)} mm"
    }
  }
}

pub fn read_samples(file: Path, edit dies: Calibrations) -> List<Sample> {
  text = io.read_text(file) catch e { fail Refusal { reason: "{e.reason}" } }
  run = runs.parse(text) catch e { fail Refusal { reason: e.message() } }
  serial = run.header.serial
  die = dies.find(serial) catch e { fail Refusal { reason: explain_lookup(e, serial) } }
  samples.of_run(run, die) catch e { fail Refusal { reason: explain_mismatch(e, run.header) } }
}
