# Reviews
Since these were written, the owner has settled gaps 1, 3, 5, 8 and 13, and the question about two locked
contacts that conflict. README.md and NOTES.md have those rules. The other gaps stay as they are.

## 2027-01-08, of 1a0f0b0 (contacts can be locked)
**No bug found.**

### What I tried
All of it was on the built program.
- 12,000 random schedules against a separate model in exact fractions, with inserted and removed
  seconds, leaps on days in a row, the edges of smears, the expiry, offsets, epochs, ties and locks.
  `check`, `convert`, `plan` and `plan --csv` all agreed with it. Every plan's CSV was clear and planned
  again to itself, and each of the 796 refusals named just the locked rows that conflict.
- Odd text in priorities, headers, names, times, offsets and lengths, with byte-order marks, other line
  endings and other encodings. The first and last times allowed, the longest turnaround, and gaps of
  exactly a turnaround and a nanosecond less.
- Files that are given twice, joined, cut short, linked, slow to arrive or replaced during a run. A plan
  piped into `check`, a closed output, and tzdata's own leap table.
- Size. Two million contacts, half a million locked or bad rows, and 100,000 stations and antennas each
  took under 3 seconds. Plans with 50 million conflict lines took about 20.

### For the owner to decide
These follow from rules in README.md or NOTES.md, so I don't count them as bugs, but each could hurt a
user. The worst is first. Scales and stations are those of examples/network.txt. In 4 to 6, the tables
are written by hand, and `gps` has its epoch given as `1980-01-06T00:00:19 TAI`.

1. **A misnamed `priority` column unlocks every contact in its file, with no warning,** since other
   columns are ignored. `plan --csv` on this file trims A to start at `1930:1020`, and writes it with
   no priority:

       station,antenna,satellite,start,end,priorty
       Canberra,North,A,1930:200,1930:1500,locked
       Canberra,North,B,1930:100,1930:900,1

   So does `priority` with a no-break or zero-width space after it, which looks right on screen. Should
   `plan` refuse, or warn of, a file that has no `priority` column but has a cell that says `locked`?
2. **A contacts file that's cut at the end of a line can lose a lock.** With a good header and B's row
   alone, B gets time that A has on board, and the exit code is 0. This limit was accepted before there
   were locks. Is it still acceptable?
3. **A network file that's cut short can shorten a turnaround.** If its last line is
   `antenna North turnaround 2m30s` and it stops after `2m`, a gap of 130 s is kept, with exit code 0.
   Should it need a final line break, as a contacts file does?
4. **A new leap second can stop the whole network's plan.** With a table that expires on 2016-12-28, plan
   Kiruna's `2017-01-01T01:00:00` to `2017-01-01T01:10:00` and then Canberra's `1930:4000` to `1930:5000`,
   both at North, and lock the result as README.md shows. With the next table, they're 119 s apart and
   need 120, so there's no plan, even for South. Trimming leaves less than a second to spare, so any
   edge that's trimmed between a provisional contact and an atomic one is at risk. This bears on the open
   question in NOTES.md.
5. **If a table expires at the very midnight of a leap, an unmarked time can change.** With
   `#@ 3692217600` and `3644697600 36`, converting `2016-12-31T23:59:59` from `cloud` to `gps` gives
   `1930:16`, with no mark. Once that leap is added, it gives `1930:16.499988425+25/27ns`. Rule 4 in
   NOTES.md has no such exception, though its proof does. Published tables expire on the 28th, so this
   takes one that's written by hand. Should the smear before an expiry be marked too?
6. **A table with no hash gives wrong times with no mark if it's incomplete,** as README.md warns.
   Without the 2017 entry, `2017-02-01T00:00:00` in `utc` is `1934:259217` in `gps`, a second early. With
   only that entry, `2017-01-01T00:00:00` in `cloud` is `1930:18`, half a second late.

## 2027-01-08, of 89f85ac (a second look at the same code)
**No bug found.**

### What I tried
All of it was on the built program, where the review above didn't look.
- 200 schedules of 8,000 contacts each, from 1972 to 9998, against a new model in exact fractions. They
  had TAI-UTC near its limits, epochs in the years 1 and 9999, and smears with offsets. Every plan's CSV
  agreed with it, and so did `check`'s counts and the order of its rows.
- The leap second in all 2,879 offsets, both ways, and 10,000 lengths with odd units and long decimals.
- 60,000 contacts files with stray quotes, separators, control characters and Unicode. Each of the 6,146
  that were accepted was compared with another CSV reader. Six differed, all by a contact that was rightly
  trimmed. The rest planned again to themselves.
- The command line: negative times, repeated, empty and misplaced options, and odd file names.
- Seven signals before and during output, a limit on file size, closed or read-only streams, and slow
  readers on pipes and a terminal. No run that lost any of its standard output exited with 0 or 1.
- Size. A file of 4.5 GB took 8 seconds. 30,000 files, 200,000 columns, a cell of 40 MB and a table of a
  million leaps each took under a second.

### For the owner to decide
An owner could have wanted each of these, but each could hurt a user. The worst is first, and the numbers
go on from those above, which are still open. The table and network are those in examples/.

7. **A GPS week that's sent modulo 1,024 hides every conflict of its contact,** since weeks don't roll
   over. `check` finds these clear, with exit code 0, because B is in 1997. As `1930:18` to `1930:618`, it
   overlaps all 600 s of A. Only NOTES.md mentions this. Should the summary give the dates that it covers?

       Kiruna,North,A,2017-01-01T00:00:00,2017-01-01T00:10:00
       Canberra,North,B,906:18,906:618

8. **README.md's `sed` line locks nothing if `priority` isn't the last column.** That's so if a station
   adds `notes` to the plan that went out. The row `Canberra,North,A,1930:200,1930:1500,,sent` then gets
   `locked` as its note, and examples/late.csv trims it to start at `1930:1220`. The warning that's proposed
   in 1 would miss this, since the file has a `priority` column. Should the summary count the locks?
9. **A time that's converted to an atomic scale loses its mark in a contacts file.** `2027-01-10T00:00:00`
   in `utc` converts to `2453:18 (provisional)`. Pasted with its mark into a row of Canberra's, it's
   `2453:18` on the sheet and in a plan's CSV, with no warning. If a leap second had ended 2026, the time
   that was meant would be `2453:19`. Should a mark in the input be kept, or at least bring the warning?
10. **A smeared station's time that ends in `Z` is read as smeared, though `Z` usually means UTC.** `check`
    finds these clear. If Dublin did mean UTC, the gap is 119.7 s, and North needs 120. Should a smeared
    scale refuse `Z`, as one with an offset does?

        Dublin,North,A,2017-01-01T00:00:00Z,2017-01-01T00:10:00Z
        Kiruna,North,B,2017-01-01T00:11:59.7Z,2017-01-01T00:20:00Z

11. **An interrupted `plan --csv` leaves just the kind of cut file that can't be detected,** which bears on 2.
    All 14 runs that I stopped while they wrote a million contacts left a file that ended at a line's end.
    `check` found another such file clear, with 25,485 contacts. The exit code does show the signal, but
    README.md's recipe for locking doesn't look at it.
12. **A plan's CSV drops every other column,** with no warning. A request's `id` or `notes` isn't in the
    file that goes back to its station. Should they be carried over?
13. **One byte that isn't UTF-8 refuses a contacts file with no line number,** even in an ignored column,
    as a spreadsheet's `°` in Windows-1252 does. The only message is `it isn't UTF-8 text`, so the file's bad
    rows go unreported. README.md doesn't name the encoding. Should the message give the line?
