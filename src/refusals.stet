// Why a run is left out of its batch. report.stet has the words for each reason.

import system
import ./calibrations
import ./die_table { Millimeters }
import ./runs

// A run that has several faults is refused for the first of these.
pub type Refusal =
  | unreadable(system.FsError)
  | malformed(runs.Mistake)
  | no_die(serial: Text, calibrations.Problem)
  // The header disagrees with the calibration.
  | wrong_serial(in_header: Text, listed: Text)
  | wrong_bore(serial: Text, in_header: Millimeters, listed: Millimeters)
  // The given length isn't longer than the bore.
  | too_short(serial: Text, given: Millimeters, bore: Millimeters)
  // The barrel isn't wider than the bore.
  | narrow_barrel(barrel: Millimeters, bore: Millimeters)
  // The given length is longer than the table's.
  | too_long(serial: Text, given: Millimeters, listed: Millimeters)
  // An accepted run, whose file has this name, has the same header and readings.
  | copy_of(name: Text)
