# Notes

## Open questions
None.

## Rules that must always hold
1. A sixty-first second is accepted where the leap table inserts one, and nowhere else.
2. If I convert a time to another scale and back, I get exactly the time that I started with, even
   inside a smear.
3. `check` tells me of every overlap and every short turnaround at an antenna, judged in true elapsed
   time, and of none that isn't real.
4. A civil time beyond the table's expiry is marked provisional, and a time that isn't marked converts
   the same when a later table comes out. The limit is that a table is taken to know whether there's a
   leap at the very midnight of its expiry. But a leap second at the end of June or December never
   changes a conversion that an earlier, complete table left unmarked. A later table may still lead to
   a different plan, so a plan has `check`'s warning whenever `check` would give it.
5. If I get sheets, all of the input was read: every line after a contacts file's header, unless it's
   blank, is exactly one contact on its station's sheet, in that station's scale, at the time that was
   given. On a plan's sheet, a trimmed contact has that time beneath its new one.
6. A contacts file that's cut off in the middle of a line never gives a sheet. A network file that's
   cut short, anywhere, never changes a time or a verdict that I'm given.
7. A plan has no overlap and no short turnaround: `check` accepts its CSV and finds it clear.
8. A contact never gets time that it didn't ask for, and never loses any to one that comes later in
   the order of placing.
9. If I get a plan, every contact with `locked` in its priority or in an ignored column keeps exactly
   its times. So if two locked contacts conflict, there's no plan for any antenna, and the exit code
   is 2.

## Other rules
- A smear lasts a whole number of hours from 1 to 24.
- A contact holds its antenna until just before its end, which has to be after its start. Contacts
  that touch don't overlap, and a gap of exactly the turnaround is enough.
- `check` shows each conflicting pair under both contacts, and counts it once. A repeated row overlaps
  itself. One satellite at two antennas at once isn't a conflict.
- Sheets are in the network file's order, and a station with no contacts still gets one. Contacts on a
  sheet are in order of their starts, and so are the conflicts under each. Ties go by the order of the
  antennas, and then of the input.
- Elapsed times are true seconds. One that has more than nine decimals is cut short and ends in `...`,
  but conflicts are judged on its exact value.
- Provisional times assume that there are no more leap seconds. They don't change the exit code, and
  today's date plays no part.
- An atomic station's own times are never provisional, though its neighbor at an antenna may be. The
  summary warns whenever any contact is.
- A date and time may have a space in place of the `T`, and may end in `Z` if its scale has no offset.
  Any other zone is refused. There's no daylight saving time.
- A time before an atomic scale's epoch is negative, as in `-0.25`, or in weeks `-1:604799.75`.
- In every scale, a time is refused if it's before the table's first entry, or after the year 9998 in
  TAI, since it couldn't be shown on every sheet.
- No time is rounded. One that needs more than nine decimals is written with the rest as a fraction of
  a nanosecond. Such a fraction is refused unless it falls on a tick of the timeline. There are
  19,275,223,968,000 ticks in a nanosecond, and every time that's printed falls on one.
- A length in the network file is refused if any of its numbers isn't a whole number of nanoseconds.
- An epoch that's given in UTC has to be within the table, and before its expiry.
- A leap table needs an expiry. That and its entries have to be at midnights from 1972 to 9998. The
  entries have to be in order, no later than the expiry, and one second apart in TAI-UTC, either way,
  which stays within 9,999 seconds.
- A table that expires on 1 January or 1 July with no entry for that day is reported at its `#@` line,
  and only if it's otherwise good, including its hash. The entry may be its first.
- A leap table with a `#$` line is taken to be a published one, and needs a `#h` line. Any table with a
  `#h` line has to match that hash.
- In a CSV file, the header's case, other columns and the spaces around a cell are ignored. But no
  two columns may have the same name, and a quoted cell can't have spaces outside its quotes. Every bad
  row is reported, unless the CSV itself is broken, as by a row with too few cells or a cell that spans
  lines, which ends that file's report.
- A blank line is one with nothing on it. A line of spaces is a row with too few cells.
- A quote that's left open, with no other on a later line, is reported as one that isn't closed.
- A contacts file with no line break at its end, even an empty one, is reported as cut short, after any
  mistakes in its whole lines. Its unfinished line isn't checked.
- A network file with no line break at its end is reported as cut short at its last line, which isn't
  checked. A mistake in an earlier line is reported instead.
- In a contacts file, a line that isn't UTF-8 counts as broken CSV: it's reported after the bad rows
  before it, and ends that file's rows. In a network file or a leap table, the first such line is
  reported in place of any other mistake.
- A priority may have leading zeros, but no sign.
- Any Unicode space around `locked` in an ignored column is left out, including a no-break one.
- A row is reported for just one mistake. A bad priority counts only if the rest of the contact is good,
  and `locked` in an ignored column only if the priority is good too.
- Conflicts between locked contacts are looked for only once the rest of the input is good.
- A locked contact gets one message if it conflicts with any that's before it, by true start and then
  input order. The message names the one of those that ends last, or the first if they tie. Messages
  are in that order too. So every locked contact that has such a conflict is named, but not every pair.
- Input order is that of the files on the command line, and then of their lines.
- A neighbor whose turnaround ends exactly at a requested edge hasn't set that edge, so it keeps its
  decimals.
- `--min` is in true seconds, and a stretch of exactly that length is enough. It may be `0s`.
- A trimmed time is marked by its own scale alone, so an atomic station's has no mark even if a
  provisional neighbor set it. The warning goes by the requested times, dropped ones included.
- A plan's counts have commas between thousands, as `check`'s do.
