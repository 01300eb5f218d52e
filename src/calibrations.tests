import sim
import ./die_table { DieTable }
import ./lab

fn load_dies() -> Calibrations { Calibrations.load(lab.dies_txt) }

test "an impossible die is refused, and the table is still usable" {
  var dies = load_dies()
  sim.allow_panics(1)
  expect dies.find(each("STUBBY", "NO-BORE", "NEGATIVE")) fails :impossible
  expect dies.find("D5").length == 5
}

test "the library is asked about each die once" {
  var dies = load_dies()
  expect ["D5", "D20", "D5"].map(serial => dies.find(serial).length) == [5, 20, 5]
  expect DieTable.find.calls.size == 2
}
