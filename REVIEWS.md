# Reviews

## 2027-01-07, at 6cf8cfb

**No bug found.**

### What I tried

- 20,000 random logs and tables through the built program, against a model of my own that follows
  README.md and NOTES.md. They had every kind of entry, many tied times and both Irish offsets. The
  usable compartments, washes, holds, releases and totals all agreed. I didn't compare the reason
  that's given for a wash, the wash that a hold says was skipped, or the order of lines.
- Odd files: byte-order marks, other line ends and encodings, control characters in names, empty
  files, a pipe, the log twice, the report as a log, and the example log cut at every byte. Each was
  read or refused, with no panic.
- Edges: the minute that a wash lapses, years 1 and 9999, washes that last for centuries, and the
  most liters that can be counted.
- The library, from a test: going on after a refusal, odd names, and far-off times.
- Size: three years of 150 compartments (1.15 million entries) took 0.6 s and 222 MB, and 20 days of
  5,000 took 1.4 s. A year with a daily failure that's never washed out took 1.5 s and 2 GB.

### For the owner to decide

The program does as README.md or NOTES.md says in each of these, but each could hurt a user. The
worst come first. I ran each with example/rules.txt, after a full wash of everything.

1. **A broken seal that's logged just after the delivery holds nothing.** Load A into T1-front and
   seal it. At 08:00 deliver it all to Mallow, and then, also at 08:00, `check T1-front broken`.
   "Loads to hold" says none, so nobody calls Mallow. The same goes for a hose's seal that's checked
   just after a load went through. Should such a check reach back to that pumping?
2. **A seal can come off unchecked with no hold.** With A aboard, `seal T1-front 1`,
   `discard 1 from T1-front`, `seal T1-front 2` holds nothing, though it would without the discard.
   Nor does delivering A with its seal never checked. Nor does replacing the seal at 11:00, if it
   was checked at 06:11. Should pumping past an unchecked seal, or a stale check, count as a break?
3. **What a load picks up from a dirty hose isn't counted in its compartment.** Pump whey through
   H1, and then milk through H1 into T1-front. The milk is held. Discard it and give T1-front a
   caustic wash, and that's usable for organic, though the table asks for a full wash after whey.
   With cream in the hose, or an aborted caustic wash, the next milk goes into T1-front with no wash
   and no hold. Should these spread as a failure does?
4. **A wash whose end is logged days late counts, and is in date from then.** After a failed load,
   start a full wash of T1-front on January 4 and end it on January 9. It's then usable for
   everything, though a wash that really ended on the 4th would have lapsed on the 6th. Should a
   wash have a longest time?
5. **A load can be released while it's blended with a failed one.** Load A and B into T1-front, and
   then `lab A failed` and `release B by QA`. B is listed as released, though none of it can be
   drawn without A. A stays held. Should that release be refused?
6. **A name that's reused before any delivery skips the wash.** Load `Walsh cream` via P1 at 06:00,
   and another `Walsh cream` via P1 into a second compartment at 11:00. Nothing is held, though the
   table asks for a rinse between creams. And a `load` line that's entered twice doubles the liters
   with no warning.
7. **A hose that fills a contaminated compartment stays clean.** Load A into T1-front, B into
   T1-front via H1, and C into T2-front via H1, and then `lab A failed`. C isn't held. That's only
   right if nothing can splash or flow back into a hose.
8. **A `last` reading that's up to 1% high refuses the whole log,** though the ticket asks to accept
   it. `deliver last 9050` from 9000 L exits with 1. NOTES.md has this as its open question.
9. **The report doesn't say when a wash will lapse.** T1-rear is usable for everything at 04:44 on
   January 6, and for nothing at 04:45. A driver who's sent on the earlier report has a load held.

Two more slips in the files go unnoticed:

- **A last line that's cut short can lose a hold.** With P1 contaminated, a log that ends
  `load B milk 7500 into T1-rear`, having lost ` via P1` and its line end, doesn't hold B. Should a
  log with no final line end get a warning?
- **Washes that are listed out of order are believed.** With `rinse` listed last, a 5-minute rinse
  clears a failed load. Should a wash that's listed as stronger but takes less time get a warning?

## 2027-01-07, second review, at 744f4cf

**No bug found.** I looked where the review above didn't.

### What I tried

- 30,000 random logs and tables through the built program, with the whole report compared byte for
  byte against a model of my own. That takes in the reason for each wash, the wash that a hold says
  was skipped, the order of lines, and `--at` partway through a log. Rows, columns and equipment
  were shuffled, and stronger washes could be quicker or lapse sooner. All agreed. I wrote the model
  after reading the code, so it could share a misreading of the spec.
- 1,339 single slips in the example files: a word dropped, doubled, swapped or in capitals, or a
  line split or repeated. None caused a panic, and 1,271 were refused. Those that changed the report
  were valid entries or rules as they stood, or had a comment after them, as below.
- 25 ways to write a time, in the log and in `--at`, 28 durations and 13 ways to write liters. Each
  was read rightly or refused. Also a link, a folder, swapped files and a closed input or output.
- Up to a year of bad habits, with up to 150 compartments: hoses that are shared or never washed, no
  full washes, and seals checked after the delivery. Each took under 2 s and 700 MB, unless a
  compartment was never emptied (see 15).

### For the owner to decide

These go on from the list above. The program does as README.md or NOTES.md says in each. The worst
come first. I ran 10 to 14 with example/rules.txt, after a full wash of everything. In 10, 11 and
13, A goes into T1-front and then B into T1-rear, both via P1.

10. **A second failed test on a load is lost.** Say that A fails for bacteria, and later for
    antibiotics. After `lab A failed`, `release B by QA`, `lab A failed`, B stays released. And
    after two failures, one `lab A overturned` lifts both: nothing is held, and T1-front may be
    topped up. Should a result name its test?
11. **A release covers causes that the signer may never have seen.** `lab A failed` at 08:00, and
    QA reads that report. Then come `check T1-rear broken` at 08:29, and `release B by QA` at 08:30.
    B is released, and its line doesn't mention the seal. Should a release name the time of the
    report that was signed?
12. **Organic milk that's blended with ordinary milk is still called organic once it's released.**
    Load milk A and organic B into T1-front, and release both. The report has
    `B (organic): released by QA`, and no longer says that products were mixed. Should it?
13. **Passing `--at`, as a refusal suggests, can hide a failure.** Mistype the month of
    `lab A failed` as February, on the last line. The refusal gives no line number, and says "mend
    their times or pass --at". With `--at`, nothing is held and both compartments may be topped up.
    The only sign is "This leaves out 1 later entry." Should it say when that's a failed result?
14. **The weakest wash is enough to put anything back in date.** Leave T1-front with milk residue
    for 16 days. A 5-minute rinse then makes it usable for milk. The rules can't ask for a caustic
    wash each day, except by asking for one between all loads. Should they be able to?
15. **Compartments that are never emptied soon cost gigabytes.** Ten of them, each with two loads a
    day and 10 L left by each delivery, took 8 s and 3.5 GB for a year (16,000 entries), and gave a
    report of 655 MB. README.md warns of this. It only arises if their washes are left out too.

Two more slips in the files go unnoticed:

- **`seal T1-front Broken` or `seal T1-front missing` puts on a seal with that number.** With A
  aboard, and no seal or a checked one, nothing is held. Only `seal T1-front broken`, in lower case,
  is refused. Should a seal's number have to contain a digit?
- **A comment after a list of equipment is read as more equipment.**
  `compartment T1-front T1-rear T2-front T2-rear # T3 sold` adds `#`, `T3` and `sold`, and the
  report asks to wash them. Should a name that's just `#` be refused?

The ticket at 0f0ff79 has already ruled on parts of 1, 2 and 4 above: a seal comes off with pumping,
and a wash that ends late counts. The one at 0acd890 asked for the rules behind 10 and 11.

## Since these reviews

The ticket at 28c0514 has settled 1, 5, 8 and 10, and the slip with `seal T1-front missing`.
README.md gives the rules that now hold. The owner has decided that everything else stays as built.
