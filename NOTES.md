# Notes

## Open questions
SPEC.md is a brief, so the file formats and commands are this program's own. These choices are the
ones that the owner is most likely to want otherwise.

- **Who owns an antenna?** Here, antennas are shared. They're declared once for the whole network,
  and any station may book any of them, which is how contacts in different scales come to meet.
- **How exact is "exactly reversible"?** A 24-hour smear fits 86,401 seconds into 86,400, so no fixed
  number of decimals can be reversible both ways. Here, nothing is rounded: a time that needs more
  than nine decimals is written with the rest as a fraction of a nanosecond.
- **What shape is a smear?** Here, it's linear, and lasts a whole number of hours from 1 to 24. A
  longer one could run into the next day's.

## Rules that must always hold
1. A sixty-first second is accepted where the leap table inserts one, and nowhere else.
2. If I convert a time to another scale and back, I get exactly the time that I started with, even
   inside a smear.
3. I'm told of every overlap and every short turnaround at an antenna, judged in true elapsed time,
   and of none that isn't real.
4. A civil time beyond the table's expiry is marked provisional, and a time that isn't marked won't
   change when a later table comes out.
5. Every contact that I submit is on my sheet once, in my own scale, at the time that I gave.
6. I never get a sheet that looks clear because some of the input couldn't be read.
