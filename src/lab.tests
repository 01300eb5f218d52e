// A die table and samples, for the tests of other modules.
import ./die_table { Die, Millimeters }
import ./lengths { Lengths }
import ./runs { Diameter, Header, Pascals, Reading, Run, Speed }
import ./samples { Sample }

pub const dies_txt: [u8] = embed "../testdata/dies.txt"

// With the default barrel and bore, the apparent rate is 30 times the speed.
pub fn sample(
  length: Millimeters,
  pressure: Pascals,
  speed: Speed = 1,
  bore: Diameter = 1,
  melt: Str = "PP",
  serial: Str? = none,
  barrel: Diameter = 15,
  given: Lengths = Map(),
) -> Sample {
  die = Die { serial: serial else "{F64(bore)}x{F64(length)}", bore, length }
  header = Header { melt, serial: die.serial, bore, barrel }
  samples.of_run(
    "{die.serial}.run",
    Run { header, readings: [Reading { speed, pressure }] },
    die,
    given,
  )[0]
}
