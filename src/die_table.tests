// These tests call the real C library, in its sandbox. A crash of the library fails any test here,
// so damaged entries are left to the scripts in test/.
import sim
import tasks
import ./lab

const twice_txt: [u8] = embed "../testdata/twice.txt"
const empty_txt: [u8] = embed "../testdata/empty.txt"
const windows_txt: [u8] = embed "../testdata/windows.txt"
const cr_txt: [u8] = embed "../testdata/cr.txt"

fn load_dies() -> Table { Table.load(lab.dies_txt) }

test "a die is found by its serial" {
  dies = load_dies()
  expect dies.find("D5") == Die { serial: "D5", bore: 1, length: 5 }
  expect dies.find("D10") == Die { serial: "D10", bore: 1, length: 10 }
  expect dies.find("D20") == Die { serial: "D20", bore: 1, length: 20 }
  expect dies.find("INCH") == Die { serial: "INCH", bore: 1.5875, length: 25.4 }
}

test "a calibration is rounded to the nearest nanometer" {
  dies = load_dies()
  expect dies.find("FINE") == Die { serial: "FINE", bore: 1.001, length: 10.000001 }
  expect dies.find("ROUNDED") == Die { serial: "ROUNDED", bore: 1.001, length: 20 }
}

test "the library ignores case, and returns the table's spelling" {
  expect load_dies().find("d5").serial == "D5"
}

test "a serial that isn't listed exactly once has no die" {
  dies = load_dies()
  expect dies.find(each("", "D", "D50", "#", "serial", "D5\0", "D5 1.0")) fails :not_listed
  expect dies.find(each("TWICE", "twice")) fails :listed_twice
}

test "a serial that's listed twice is refused wherever it sorts" {
  dies = Table.load(twice_txt)
  expect dies.find(each("A", "B", "C", "D")) fails :listed_twice
}

test "a table may be empty" {
  dies = Table.load(empty_txt)
  expect dies.find("D5") fails :not_listed
}

test "a table may have a byte-order mark, CR LF and no last line ending" {
  dies = Table.load(windows_txt)
  expect dies.find("FIRST").length == 5 and dies.find("LAST").length == 10
}

test "a table's lines may end in CR alone, and a comment ends there" {
  dies = Table.load(cr_txt)
  expect dies.find("FIRST").length == 5 and dies.find("LAST").length == 10
  expect dies.find("TWICE") fails :listed_twice
}

test "an impossible die is never returned" {
  dies = load_dies()
  serial = each("STUBBY", "NO-BORE", "NEGATIVE")
  sim.allow_panics(1)
  expect tasks.isolated(() => dies.find(serial)) fails tasks.StopReport { reason: :panic, .. }
  expect dies.find("D5").length == 5
}
