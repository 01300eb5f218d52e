// Keeps the die table usable for a whole batch, whatever the C library does.

import grants
import reopen
import runtime
import tasks
import ./die_table { Die, Table }

pub type Calibrations {
  loaded: Table,

  // A crash reloads the file, which may have been edited since the batch began. So a die keeps the
  // calibration that it was first given, and can't have two lengths in one batch.
  known: Map<Text, Die>,
}
  claim every _, die in @known { 0 < die.bore < die.length }

pub type Problem = not_listed | listed_twice | impossible | crashed

// Only main's own task may call this.
pub fn Calibrations.load(file: grants.Readable) -> Calibrations {
  Calibrations { loaded: reopen.after_crash(() => Table.load(file)), known: Map() }
}

// A crash and an impossible die are both panics, which end only the isolated task.
fn look_up(loaded: Table, serial: Str) -> Die {
  claim if succeeds { 0 < result.bore < result.length }

  tasks.isolated(() => loaded.find(serial)) catch e {
    fail match e {
      die_table.LookupError(:not_listed) => Problem.not_listed
      die_table.LookupError(:listed_twice) => Problem.listed_twice
      // "Ensures" is the runtime's name for a guarded claim that was false.
      tasks.StopReport(_) if runtime.last_stop()?.kind == "Ensures" => Problem.impossible
      tasks.StopReport(_) => Problem.crashed
    }
  }
}

pub fn Calibrations.find(edit self, serial: Str) -> Die {
  claim if succeeds { 0 < result.bore < result.length }
  claim if succeeds { @known.get(serial) == result }
  claim every earlier, die in old @known { @known.get(earlier) == die }

  if @known.get(serial) is some(die) { return die }
  die = look_up(@loaded, serial)
  @known[serial] = die
  die
}
