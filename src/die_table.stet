// The lab's C library of die calibrations, which is in dietable/. die_table.c answers the port.

import glue

// Lengths are exact, so that "the same bore" doesn't depend on how a float was rounded.
pub type Millimeters = Decimal(6)

pub data Die { serial: Text, bore: Millimeters, length: Millimeters }

pub type LookupError = not_listed | listed_twice

// The calibrations that the library has loaded.
pub foreign type Table

pub port DieTable {
  Table.load(contents: [u8]) -> Table fails glue.LibraryError

  // Panics if the entry is damaged, which crashes the library, or describes an impossible die. The
  // library ignores case, so the die's serial may not be the one that was asked for.
  Table.find(self, serial: Str) readonly -> Die fails LookupError
    guarded claim if succeeds { 0 < result.bore < result.length }
}
