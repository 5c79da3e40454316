// Inputs that the tests of several modules share.
import ./leap_file
import ./leaps { LeapTable }

pub const published_file: [u8] = embed "../examples/leap-seconds.list"

// Its last leap second ends 2016, and it expires on 2026-06-28.
pub fn published_leaps() -> LeapTable { leap_file.parse(published_file.utf8_lossy()) }

// The published table, with a made-up second taken from the end of 2020.
pub fn leaps_with_removal() -> LeapTable {
  leap_file.parse("{published_file.utf8_lossy()}3818448000 36\n")
}
