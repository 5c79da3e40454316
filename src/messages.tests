// Messages that several tests expect. They're written out here, and not taken from the program.

pub const spans_lines = "a cell spans lines, and a stray quote may be why"

pub const cut_short =
  "the file may have been cut short: a whole one needs a line break (LF or CRLF) at its end"

pub const stray_lock =
  "'locked' is in a column that's ignored: a lock belongs in the 'priority' column"

pub const leap_left_open =
  "the table leaves open whether a leap second comes just before its expiry, "
    + "so it needs an entry for that day, or another expiry"

pub const provisional_warning =
  "Some contacts are provisional, since the leap table's expiry is 2026-06-28. "
    + "A new leap second could change what they conflict with."
