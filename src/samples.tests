// Inputs and helpers that the tests of several modules share.
import ./leap_file
import ./leaps { Entry, LeapTable }
import ./network { Network }

pub const published_file: [u8] = embed "../examples/leap-seconds.list"
pub const network_file: [u8] = embed "../examples/network.txt"
pub const contacts_file: [u8] = embed "../examples/contacts.csv"

pub const hand_written_leaps = "#@\t3991593600\n3644697600\t36\t# x\n3692217600\t37\t# x\n"

pub const header = "station,antenna,satellite,start,end\n"
pub const noted_header = "station,antenna,satellite,start,end,notes\n"
pub const ranked_header = "station,antenna,satellite,start,end,priority\n"

// Its last leap second ends 2016, and it expires on 2026-06-28.
pub fn published_leaps() -> LeapTable { leap_file.parse(published_file) }

// The published table, with a made-up second taken from the end of 2020.
pub fn leaps_with_removal() -> LeapTable {
  var changed = published_leaps()
  changed.add(Entry { day: 18_628, offset: 36 })
  changed
}

pub fn sample_network() -> Network { network.parse(network_file, published_leaps()) }

// The lines of some output, with no indents and with each run of spaces as one.
pub fn without_spacing(output: Str) -> List<Text> {
  output.lines().map(line => line.words().list().join(" "))
}
