# Milk tanker wash status

A library, and a small command, that replays a dairy's log of pumping, washes, seal checks, lab
results and releases. It says what each tanker compartment may carry next, which wash would make a
compartment, pump or hose fit, and which loads to hold.

    stet build
    tmp/main example/rules.txt example/log.txt --at 2027-01-04T12:00:00Z

That prints [example/report.txt](example/report.txt). Without `--at`, the report is for now. The exit
code is 0 for a report, whether or not it has holds, 1 for a mistake in the rules or the log, 2 for
a wrong option or a file that can't be read, and 3 if the output couldn't be written.

In both files, names are single words and case matters. A line that begins with `#` is a comment.

## The rules

    wash rinse    takes 5m   lasts 12h
    wash caustic  takes 20m  lasts 24h
    wash full     takes 45m  lasts 48h

    before         milk     organic  cream    whey
    after milk     -        caustic  rinse    -
    after organic  -        -        rinse    -
    after cream    caustic  caustic  rinse    rinse
    after whey     caustic  full     caustic  -
    after failure  full

    compartment T1-front T1-rear T2-front T2-rear
    pump P1
    hose H1 H2

List the washes from the weakest to the strongest, since a wash does the job of any before it. Each
has to run for the time that it `takes`, and then stays good for the time that it `lasts`. A cell of
the table names the wash that must separate two loads, or has `-` for none. `after failure` names
the wash that clears a failed load or a broken seal. These figures are only an example.

## The log

Each line is a time with its offset, such as `2027-01-04T06:00:00Z` or `2027-06-01T07:00:00+01:00`,
and then an event. Lines go in order of time. Liters are whole numbers. `via` is optional, and
lists the pumps and hoses that were used.

| Event | Example |
|-|-|
| A load comes aboard | `load Walsh-104 milk 9000 into T1-front via P1 H1` |
| It moves | `transfer 4000 from T1-front into T2-front via H1` |
| It leaves | `deliver 4980 from T1-front to Mallow via H1`, `discard 20 from T1-front` |
| A delivery empties its compartment | `deliver last 8988 from T1-front to Mallow via H1` |
| A wash | `wash T1-front start full`, and then `wash T1-front end` or `wash T1-front abort` |
| A seal is put on | `seal T2-front 40211` |
| A seal is checked | `check T2-front 40211` with the number found, or `check T2-front broken` |
| A lab result | `lab Walsh-104 failed` or `lab Walsh-104 passed` |
| A false alarm | `lab Walsh-104 overturned` |
| A hold is signed off | `release Byrne-221 by QA`, where the signer is one word |

With `last`, the liters are the plant's reading, which may be up to 1% off what the compartment has
on record at that line. A low reading counts as delivered and the rest as discarded, so the
compartment can be washed with no discard logged. In every other way it's a plain delivery of all
that was there. A reading that's more than 1% off is refused as a likely slip.

For a high reading, just the liters on record count as delivered, and none as discarded. **So the
delivered total can be below the sum of the dockets.**

A name may be loaded again only while some of that load is aboard and none of it has been
delivered, alone or in a blend. After that the entry is refused, though lab results and releases for
the load are still accepted. A name that's reused sooner is taken for the same load, so it isn't
separated from the first by a wash. Give each new load a new name.

From the start of a wash, its equipment is fit for nothing until some wash has run in full, since
the chemicals have to be rinsed out. The weakest wash will do for that. Every load that goes in or
through meanwhile is held, but that isn't contamination, so it doesn't spread through residue.

In the log, the number of a seal that's put on has to contain a digit, 0 to 9, so
`seal T1-front missing` is refused. A check takes any word, and any but the number on record counts
as a broken seal.

A new number over a seal that's still on record counts as a broken seal at that time, unless a check
has found the old seal intact since it was put on. Either way the new seal goes on record, not yet
checked. Logging the number that's already on record changes nothing. The log can't tell what
happened between the check and the new seal, so check a seal just before it's replaced.

A pumping, even a discard, takes the seals off all that it uses. The log can't tell when a seal was
seen, so any check of equipment that lost its seal that way is refused, until it's sealed again or a
wash of it starts. Log the check before the pumping or, if the seal stayed on, log the seal again
after it. **A check that's accepted never reaches back to a load that has gone.** So a broken seal
that's logged after a new seal or the start of a wash, or where the pumping took no seal off, puts
no hold on a load that had all left by then.

Begin a log by washing everything. Until then its earlier loads are unknown, and what goes into it
is held. [NOTES.md](NOTES.md) has the finer rules.

## Ending a hold

A hold lists every cause that no release covers: the load's own failure, then each other failed load
and each breaking of a seal that reached it, and then each skipped wash or mixing of its liquid.

Each failed result stands by itself, and is a new failure that no earlier release covers. A hold has
one line for a failed load, however often that failed. `overturned` withdraws one failed result, the
earliest that stands, as if it had never been logged. It's refused unless the load has a standing
failure. `passed` lifts nothing.

**A result doesn't name its test, so log each one once.** A failure that's logged twice takes two
overturns, and an overturn that's logged twice can withdraw another test's failure.

`release` covers the causes that its load has at that line of the log, and no others. It's refused
for a load with a standing failure while any of that is aboard, and for any load while some of it
shares a compartment with such a load. A load whose causes are all covered is listed under
"Released" while some is aboard. A release is for its own load and cleans nothing, so contamination
spreads as before, a load that joins the liquid is held, and its compartment can't be topped up.

A released load is held again by:
- A new failure, of its own or of any load whose contamination reached it, even before the release.
- A later broken seal over it, unfit pumping or mixing, or joining liquid with a fault that it
  didn't have.
- A later contact with contamination, even the same as before: a pump, hose or receiving compartment
  that was already contaminated, or contaminated liquid that joins it. Staying in its compartment,
  being drawn from it and a discard aren't contacts.

**So a hose needs washing between two deliveries of contaminated milk, even released milk.** The
first contaminates the hose, and the second is held again unless the hose has had the wash for a
failure. The same goes for a pump.

## The library

Make a `Fleet` from the rules, `record` each entry, and ask for its `status` at any point. It reads
no files and no clock. From a module in src/:

    import ./events { Entry, Load }
    import ./fleet { Fleet }
    import ./rules_file

    fn loads_to_hold(rules_text: Str, now: Moment) -> List<Text> {
      var tankers = Fleet.new(rules_file.parse(rules_text))
      tankers.record(Entry { at: now - 2h, event: :start_wash("T1-front", "full") })
      tankers.record(Entry { at: now - 1h, event: :end_wash("T1-front") })
      load = Load { name: "Walsh-104", product: :milk, liters: 9000, into: "T1-front" }
      tankers.record(Entry { at: now - 1h, event: :load(load) })
      tankers.record(Entry { at: now, event: :lab("Walsh-104", :failed) })
      tankers.status(now).holds.map(hold => hold.load)
    }

src/events.stet lists the events and refusals, and src/fleet/status.stet what a status holds. For
`deliver last`, give the `Delivery` `is_last: true`. `log_file.each_entry` reads a log's text, and
`report.text` writes a status.

A year of 150 compartments, which is 440,000 entries, takes about 0.3 s and 100 MB, with or without
a release for each hold. A compartment that's never emptied costs more, since each delivery from it
has some of every load so far: 5,000 such loads and deliveries took 7 s and 3 GB. If a wash is
skipped each time too, then every load lists every skip, and 1,000 took 3 s and 1.3 GB.

## What's proved, and what's only tested

The proofs cover the library, from the entries given to `Fleet.record` to what `Fleet.status`
returns, for any rules and any entries. **Reading the two files and printing the report are only
tested.** The proofs don't rule out a panic. [REVIEWS.md](REVIEWS.md) lists cases where these rules
may not be enough.

### Proved

Liters and entries:
- Liters loaded equal liters delivered, discarded and still aboard. An entry moves just its own
  liters, between just the compartments that it names. A `last` delivery discards the liters that a
  low reading missed, and delivers just those on record if its reading is high.
- After a `last` delivery, its compartment is empty. But for the totals, the status is just what a
  plain delivery of everything in it would have given.
- A refused entry changes nothing. These are refused, and all others are accepted:
  - An entry that's out of order or can't have happened, such as washing a loaded compartment.
  - A `last` reading that's under 99% or over 101% of the liters on record.
  - Reusing a load's name once any of it has been delivered or none is left aboard, or for another
    product.
  - Checking a seal after a pumping took it off, with no new seal or start of a wash since.
  - Overturning a result when the load has no standing failure.
  - Releasing a load that has a standing failure while any of it is aboard.
  - Releasing a load while any of it shares a compartment with one that has a standing failure.

Contamination and seals:
- Pumping a failed load contaminates the pumps, hoses and receiving compartment, however late the
  lab result comes. So does pumping from or through contaminated equipment. A broken seal
  contaminates its own equipment. Nothing else contaminates anything.
- Only the wash for a failure, or a stronger one, ends a contamination, and only if it runs in full.
  Overturning all of a load's failures also ends the contamination that came from it.
- A seal counts as broken if a check doesn't find it, or if it's replaced without ever having been
  checked. That holds the loads that are in the compartment then, but not one that has already gone.
- Pumping takes the seals off all that it uses, checked or not. That isn't a broken seal.

Holds and releases:
- A load is held for these causes, and no others:
  - It failed its lab test, or met contamination.
  - It went into or through unfit equipment, or was mixed with another product.
  - It was mixed with liquid that had either of those two faults.
- What happens to discarded liquid puts no hold on the rest of its load.
- A cause ends only if the load is released after that cause happened and became known, or if every
  failure behind it is overturned. Only the things listed under "Ending a hold" hold a released
  load again.
- A load has a standing failure exactly when it has had more failed results than overturns. It's
  then held while any of it is aboard.
- A load is held, and isn't listed as released, while any of it is blended with a load that has a
  standing failure.
- A release ends its own load's hold, and changes nothing about any other load, the equipment or the
  totals.
- A hold gives the right kinds of cause, the latest release, every delivery that had some of the
  load, and just the compartments that have some now.
- A load is listed as released exactly when it has causes, a release covers them all, and some of it
  is aboard.

Washes:
- A pumping leaves its product's residue in its pumps, hoses and receiving compartment. No residue
  is forgotten, or counted as washed by a wash that had lapsed.
- The only residue that doesn't count against a load is its own, in equipment that was fit for it.
  So flushing equipment with a load doesn't stand in for a wash.
- A wash clears nothing, and doesn't count as in date, if it's aborted, started again or too short,
  or if a pumping or a broken seal interrupts it.
- Once a wash has started, its equipment is fit for nothing until a wash has run in full. So a load
  that goes in or through meanwhile is held, unless it's being discarded.
- Equipment is called fit for a new load exactly when it has a wash in date, its latest wash ran in
  full, it isn't contaminated, and each residue on record has had the wash that the table asks for.
- A compartment may be topped up exactly when it's fit, and has no other product and no held or
  released load in it.
- The wash that's named makes the equipment fit, and no weaker one would. That's if the equipment is
  empty, and the wash starts at the time of the status and runs for just the time that it takes. How
  long the equipment then stays fit isn't promised.

src/claims/harms.stet has the proofs about whole logs. The other files in src/claims/ say exactly
what an entry does, and what a status lists.

### Only tested

Against a separate, plain model, on random logs and tables:
- That a residue stops counting once a wash has dealt with it, and doesn't count against the load
  that left it in fit equipment. The proofs above take the residues on record as given, so a slip
  here could ask for a needless wash, or hold a good load.
- That a hold has one line for each cause that no release covers, and the order of lines and loads.
- The details of a cause: which failed load, seal or skipped wash it names, where and when.
- The reason that's given for a wash, whether a compartment has to be emptied before it, and the
  loads that are listed as aboard each compartment.
- That the report prints the status in full. It's proved that each cause and delivery in a hold has
  a line, but not what that line says.

In other ways:
- That doing as the status advises never gets a new load held.
- Reading the two files, `--at`, which refusal is given, and the report's wording.

Rules that a caller builds by hand are checked at run time, and inconsistent ones cause a panic.
