// Keeps the die table usable for a whole batch, whatever the C library does.

import reopen
import runtime
import tasks
import ./die_table { Die, DieTable, Table }

pub type Calibrations {
  loaded: Table,

  // A die keeps the calibration that it was first given, so it can't have two lengths in one batch,
  // whatever the library would answer later.
  pub readonly known: Map<Text, Die>,
}
  claim every _, die in @known { 0 < die.bore < die.length }

pub type Problem = not_listed | listed_twice | impossible | crashed

// Whether the library has returned this die, when it was asked for this serial.
pub spec fn was_looked_up(serial: Str, die: Die) -> Bool {
  any DieTable.find(_, asked) returned found { asked == serial and found == die }
}

// Takes the contents of the table's file, which are loaded again after each crash. Only main's own
// task may call this.
pub fn Calibrations.load(contents: [u8]) -> Calibrations {
  claim if succeeds { result.known.is_empty() }

  Calibrations { loaded: reopen.after_crash(() => Table.load(contents)), known: Map() }
}

// A crash and an impossible die are both panics, which end only the isolated task.
fn look_up(loaded: Table, serial: Str) -> Die {
  claim if succeeds {
    0 < result.bore < result.length and was_looked_up(serial, result)
  }

  tasks.isolated(() => loaded.find(serial)) catch e {
    fail match e {
      die_table.LookupError(:not_listed) => Problem.not_listed
      die_table.LookupError(:listed_twice) => Problem.listed_twice
      // "Ensures" is the runtime's name for a guarded claim that was false.
      tasks.StopReport(_) if runtime.last_stop()?.kind == "Ensures" => Problem.impossible
      tasks.StopReport(_) => Problem.crashed
    }
  }
}

pub fn Calibrations.find(edit self, serial: Str) -> Die {
  claim if succeeds { 0 < result.bore < result.length }
  claim if succeeds { @known.get(serial) == result }
  claim every earlier, die in old @known { @known.get(earlier) == die }
  claim every asked, die in @known { (old @known).get(asked) == die or was_looked_up(asked, die) }

  // A die is only refused if its own lookup has just failed.
  claim if fails {
    not (old @known).has(serial) and look_up(serial: serial) failed _
  }

  if @known.get(serial) is some(die) { return die }
  die = look_up(@loaded, serial)
  @known[serial] = die
  die
}
