// Reads the network file, which defines the scales, the stations and the antennas, one to a line.
import ./leaps { LeapTable }
import ./lengths { parse_length }
import ./mistakes { Invalid }
import ./scales { Scale }
import ./text_files
import ./timeline { ticks_per_nano }

// The least time that an antenna needs between two contacts, in ticks.
pub type Turnaround = i128 where 0 <= it <= i128(Int.max_value()) * ticks_per_nano

// Each map is by name, and in the file's order.
pub type Network {
  pub readonly scales: Map<Text, Scale> = Map(),
  pub readonly stations: Map<Text, Scale> = Map(),
  pub readonly antennas: Map<Text, Turnaround> = Map(),
}

pub fn parse(file: [u8], leaps: LeapTable) -> Network {
  // A line that stops early may still be valid, as 2m30s is when it's cut to 2m.
  claim if succeeds { file.ends_with("\n") }

  text = text_files.decode(text_files.whole_lines(file))
  var network = Network {}
  for index, line in text.lines() {
    network.define(line.cut('#').0.words().list(), leaps) catch invalid {
      fail invalid.on_line(index + 1)
    }
  }

  if not file.ends_with("\n") { fail text_files.cut_short(file) }
  network
}

// Whether the text can go on a sheet without disturbing the terminal or the lines around it.
pub fn is_printable(text: Str) -> Bool { not text.char_list().any(c => c.is_unsafe_to_print()) }

fn Network.define(edit self, words: [Str], leaps: LeapTable) {
  claim if succeeds and words is ["scale", name, ..] {
    @scales.get(name) == Scale.define(name, words[2..], leaps)
  }

  claim if succeeds and words is ["station", name, "scale", scale_name] {
    @stations.has(name) and @stations.get(name) == @scales.get(scale_name)
  }

  claim if succeeds and words is ["antenna", name, "turnaround", length] {
    @antennas.get(name) is some(ticks) and ticks == parse_length(length) * ticks_per_nano
  }

  if not words.all(is_printable) { fail Invalid { message: "the line has a control character" } }
  match words {
    [] => {}
    ["scale", name, ..] => {
      if @scales.has(name) { fail defined_twice("scale", name) }
      @scales[name] = Scale.define(name, words[2..], leaps)
    }
    ["station", name, "scale", scale_name] => {
      if @stations.has(name) { fail defined_twice("station", name) }
      scale = @scales.get(scale_name)
        else fail Invalid { message: "no scale '{scale_name}' is defined above this line" }
      @stations[name] = scale
    }
    ["antenna", name, "turnaround", length] => {
      if @antennas.has(name) { fail defined_twice("antenna", name) }
      @antennas[name] = i128(parse_length(length)) * ticks_per_nano
    }
    else => fail Invalid {
      message: "expected 'scale NAME DEFINITION', 'station NAME scale SCALE' "
        + "or 'antenna NAME turnaround LENGTH'",
    }
  }
}

fn defined_twice(kind: Str, name: Str) -> Invalid {
  Invalid { message: "the {kind} '{name}' is already defined" }
}
