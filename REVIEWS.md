# Reviews

## 2027-01-07, at 6cf8cfb

**No bug found.**

### What I tried

- 20,000 random logs and tables through the built program, against a model of my own that follows
  README.md and NOTES.md. They had every kind of entry, many tied times and both Irish offsets. The
  usable compartments, washes, holds, releases and totals all agreed. I didn't compare the reason
  that's given for a wash, the wash that a hold says was skipped, or the order of lines.
- Odd files: byte-order marks, other line ends and encodings, control characters in names, empty
  files, a pipe, the log twice, the report as a log, and the example log cut at every byte. Each was
  read or refused, with no panic.
- Edges: the minute that a wash lapses, years 1 and 9999, washes that last for centuries, and the
  most liters that can be counted.
- The library, from a test: going on after a refusal, odd names, and far-off times.
- Size: three years of 150 compartments (1.15 million entries) took 0.6 s and 222 MB, and 20 days of
  5,000 took 1.4 s. A year with a daily failure that's never washed out took 1.5 s and 2 GB.

### For the owner to decide

The program does as README.md or NOTES.md says in each of these, but each could hurt a user. The
worst come first. I ran each with example/rules.txt, after a full wash of everything.

1. **A broken seal that's logged just after the delivery holds nothing.** Load A into T1-front and
   seal it. At 08:00 deliver it all to Mallow, and then, also at 08:00, `check T1-front broken`.
   "Loads to hold" says none, so nobody calls Mallow. The same goes for a hose's seal that's checked
   just after a load went through. Should such a check reach back to that pumping?
2. **A seal can come off unchecked with no hold.** With A aboard, `seal T1-front 1`,
   `discard 1 from T1-front`, `seal T1-front 2` holds nothing, though it would without the discard.
   Nor does delivering A with its seal never checked. Nor does replacing the seal at 11:00, if it
   was checked at 06:11. Should pumping past an unchecked seal, or a stale check, count as a break?
3. **What a load picks up from a dirty hose isn't counted in its compartment.** Pump whey through
   H1, and then milk through H1 into T1-front. The milk is held. Discard it and give T1-front a
   caustic wash, and that's usable for organic, though the table asks for a full wash after whey.
   With cream in the hose, or an aborted caustic wash, the next milk goes into T1-front with no wash
   and no hold. Should these spread as a failure does?
4. **A wash whose end is logged days late counts, and is in date from then.** After a failed load,
   start a full wash of T1-front on January 4 and end it on January 9. It's then usable for
   everything, though a wash that really ended on the 4th would have lapsed on the 6th. Should a
   wash have a longest time?
5. **A load can be released while it's blended with a failed one.** Load A and B into T1-front, and
   then `lab A failed` and `release B by QA`. B is listed as released, though none of it can be
   drawn without A. A stays held. Should that release be refused?
6. **A name that's reused before any delivery skips the wash.** Load `Walsh cream` via P1 at 06:00,
   and another `Walsh cream` via P1 into a second compartment at 11:00. Nothing is held, though the
   table asks for a rinse between creams. And a `load` line that's entered twice doubles the liters
   with no warning.
7. **A hose that fills a contaminated compartment stays clean.** Load A into T1-front, B into
   T1-front via H1, and C into T2-front via H1, and then `lab A failed`. C isn't held. That's only
   right if nothing can splash or flow back into a hose.
8. **A `last` reading that's up to 1% high refuses the whole log,** though the ticket asks to accept
   it. `deliver last 9050` from 9000 L exits with 1. NOTES.md has this as its open question.
9. **The report doesn't say when a wash will lapse.** T1-rear is usable for everything at 04:44 on
   January 6, and for nothing at 04:45. A driver who's sent on the earlier report has a load held.

Two more slips in the files go unnoticed:

- **A last line that's cut short can lose a hold.** With P1 contaminated, a log that ends
  `load B milk 7500 into T1-rear`, having lost ` via P1` and its line end, doesn't hold B. Should a
  log with no final line end get a warning?
- **Washes that are listed out of order are believed.** With `rinse` listed last, a 5-minute rinse
  clears a failed load. Should a wash that's listed as stronger but takes less time get a warning?
