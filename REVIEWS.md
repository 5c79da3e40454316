# Reviews

## 2027-01-08, of 1a0f0b0 (contacts can be locked)
**No bug found.**

### What I tried
All of it was on the built program.
- 12,000 random schedules against a separate model in exact fractions, with inserted and removed
  seconds, leaps on days in a row, the edges of smears, the expiry, offsets, epochs, ties and locks.
  `check`, `convert`, `plan` and `plan --csv` all agreed with it. Every plan's CSV was clear and planned
  again to itself, and each of the 796 refusals named just the locked rows that conflict.
- Odd text in priorities, headers, names, times, offsets and lengths, with byte-order marks, other line
  endings and other encodings. The first and last times allowed, the longest turnaround, and gaps of
  exactly a turnaround and a nanosecond less.
- Files that are given twice, joined, cut short, linked, slow to arrive or replaced during a run. A plan
  piped into `check`, a closed output, and tzdata's own leap table.
- Size. Two million contacts, half a million locked or bad rows, and 100,000 stations and antennas each
  took under 3 seconds. Plans with 50 million conflict lines took about 20.

### For the owner to decide
These follow from rules in README.md or NOTES.md, so I don't count them as bugs, but each could hurt a
user. The worst is first. Scales and stations are those of examples/network.txt. In 4 to 6, the tables
are written by hand, and `gps` has its epoch given as `1980-01-06T00:00:19 TAI`.

1. **A misnamed `priority` column unlocks every contact in its file, with no warning,** since other
   columns are ignored. `plan --csv` on this file trims A to start at `1930:1020`, and writes it with
   no priority:

       station,antenna,satellite,start,end,priorty
       Canberra,North,A,1930:200,1930:1500,locked
       Canberra,North,B,1930:100,1930:900,1

   So does `priority` with a no-break or zero-width space after it, which looks right on screen. Should
   `plan` refuse, or warn of, a file that has no `priority` column but has a cell that says `locked`?
2. **A contacts file that's cut at the end of a line can lose a lock.** With a good header and B's row
   alone, B gets time that A has on board, and the exit code is 0. This limit was accepted before there
   were locks. Is it still acceptable?
3. **A network file that's cut short can shorten a turnaround.** If its last line is
   `antenna North turnaround 2m30s` and it stops after `2m`, a gap of 130 s is kept, with exit code 0.
   Should it need a final line break, as a contacts file does?
4. **A new leap second can stop the whole network's plan.** With a table that expires on 2016-12-28, plan
   Kiruna's `2017-01-01T01:00:00` to `2017-01-01T01:10:00` and then Canberra's `1930:4000` to `1930:5000`,
   both at North, and lock the result as README.md shows. With the next table, they're 119 s apart and
   need 120, so there's no plan, even for South. Trimming leaves less than a second to spare, so any
   edge that's trimmed between a provisional contact and an atomic one is at risk. This bears on the open
   question in NOTES.md.
5. **If a table expires at the very midnight of a leap, an unmarked time can change.** With
   `#@ 3692217600` and `3644697600 36`, converting `2016-12-31T23:59:59` from `cloud` to `gps` gives
   `1930:16`, with no mark. Once that leap is added, it gives `1930:16.499988425+25/27ns`. Rule 4 in
   NOTES.md has no such exception, though its proof does. Published tables expire on the 28th, so this
   takes one that's written by hand. Should the smear before an expiry be marked too?
6. **A table with no hash gives wrong times with no mark if it's incomplete,** as README.md warns.
   Without the 2017 entry, `2017-02-01T00:00:00` in `utc` is `1934:259217` in `gps`, a second early. With
   only that entry, `2017-01-01T00:00:00` in `cloud` is `1930:18`, half a second late.
