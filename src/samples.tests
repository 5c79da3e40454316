// Inputs that the tests of several modules share.
import ./leap_file
import ./leaps { LeapTable }
import ./network { Network }

pub const published_file: [u8] = embed "../examples/leap-seconds.list"
pub const network_file: [u8] = embed "../examples/network.txt"
pub const contacts_file: [u8] = embed "../examples/contacts.csv"

// Its last leap second ends 2016, and it expires on 2026-06-28.
pub fn published_leaps() -> LeapTable { leap_file.parse(published_file.utf8_lossy()) }

// The published table, with a made-up second taken from the end of 2020.
pub fn leaps_with_removal() -> LeapTable {
  leap_file.parse("{published_file.utf8_lossy()}3818448000 36\n")
}

pub fn sample_network() -> Network { network.parse(network_file.utf8_lossy(), published_leaps()) }
