# Milk tanker wash status

A library, and a small command, that replays a dairy's log of pumping, washes, seal checks, lab
results and releases. It says what each tanker compartment may carry next, which wash would make a
compartment, pump or hose fit, and which loads to hold.

    stet build
    tmp/main example/rules.txt example/log.txt --at 2027-01-04T12:00:00Z

That prints [example/report.txt](example/report.txt). Without `--at`, the report is for now. The exit
code is 0 for a report, whether or not it has holds, 1 for a mistake in the rules or the log, 2 for
a wrong option or a file that can't be read, and 3 if the output couldn't be written.

In both files, names are single words and case matters. A line that begins with `#` is a comment.

## The rules

    wash rinse    takes 5m   lasts 12h
    wash caustic  takes 20m  lasts 24h
    wash full     takes 45m  lasts 48h

    before         milk     organic  cream    whey
    after milk     -        caustic  rinse    -
    after organic  -        -        rinse    -
    after cream    caustic  caustic  rinse    rinse
    after whey     caustic  full     caustic  -
    after failure  full

    compartment T1-front T1-rear T2-front T2-rear
    pump P1
    hose H1 H2

List the washes from the weakest to the strongest, since a wash does the job of any before it. Each
has to run for the time that it `takes`, and then stays good for the time that it `lasts`. A cell of
the table names the wash that must separate two loads, or has `-` for none. `after failure` names
the wash that clears a failed load or a broken seal. These figures are only an example.

## The log

Each line is a time with its offset, such as `2027-01-04T06:00:00Z` or `2027-06-01T07:00:00+01:00`,
and then an event. Lines go in order of time. Liters are whole numbers. `via` is optional, and
lists the pumps and hoses that were used.

| Event | Example |
|-|-|
| A load comes aboard | `load Walsh-104 milk 9000 into T1-front via P1 H1` |
| It moves | `transfer 4000 from T1-front into T2-front via H1` |
| It leaves | `deliver 4980 from T1-front to Mallow via H1`, `discard 20 from T1-front` |
| A delivery empties its compartment | `deliver last 8988 from T1-front to Mallow via H1` |
| A wash | `wash T1-front start full`, and then `wash T1-front end` or `wash T1-front abort` |
| A seal is put on | `seal T2-front 40211` |
| A seal is checked | `check T2-front 40211` with the number found, or `check T2-front broken` |
| A lab result | `lab Walsh-104 failed` or `lab Walsh-104 passed` |
| A false alarm | `lab Walsh-104 overturned` |
| A hold is signed off | `release Byrne-221 by QA`, where the signer is one word |

With `last`, the liters are the plant's reading, which may be up to 1% below what the compartment
has on record at that line. The reading counts as delivered and the rest as discarded, so the
compartment can be washed with no discard logged. In every other way it's a plain delivery of all
that was there. A reading that's more than 1% off is refused as a likely slip.

**A reading above the liters on record is refused too, even within 1%,** since more would have been
delivered than was loaded. Log the figure on record in its place, which the message gives.
[NOTES.md](NOTES.md) has this as an open question.

A name may be loaded again only while some of that load is aboard and none of it has been
delivered, alone or in a blend. After that the entry is refused, though lab results and releases for
the load are still accepted. A name that's reused sooner is taken for the same load, so it isn't
separated from the first by a wash. Give each new load a new name.

From the start of a wash, its equipment is fit for nothing until some wash has run in full, since
the chemicals have to be rinsed out. The weakest wash will do for that. Every load that goes in or
through meanwhile is held, but that isn't contamination, so it doesn't spread through residue.

A new number over a seal that's still on record counts as a broken seal at that time, unless a check
has found the old seal intact since it was put on. Either way the new seal goes on record, not yet
checked. Logging the number that's already on record changes nothing. The log can't tell what
happened between the check and the new seal, so check a seal just before it's replaced.

Begin a log by washing everything. Until then its earlier loads are unknown, and what goes into it
is held. [NOTES.md](NOTES.md) has the finer rules.

## Ending a hold

A hold lists every cause that no release covers: the load's own failure, then each other failed load
and each breaking of a seal that reached it, and then each skipped wash or mixing of its liquid.

`overturned` withdraws a load's failed results so far, as if they'd never been logged. It's refused
unless the load has a standing failure. `passed` lifts nothing.

`release` covers the causes that its load has at that line of the log, and no others. It's refused
for a load with a standing failure while any of that is aboard. A load whose causes are all covered
is listed under "Released" while some is aboard. A release is for its own load and cleans nothing,
so contamination spreads as before, a load that joins the liquid is held, and its compartment can't
be topped up.

A released load is held again by:
- A new failure, of its own or of any load whose contamination reached it, even before the release.
- A later broken seal over it, unfit pumping or mixing, or joining liquid with a fault that it
  didn't have.
- A later contact with contamination, even the same as before: a pump, hose or receiving compartment
  that was already contaminated, or contaminated liquid that joins it. Staying in its compartment,
  being drawn from it and a discard aren't contacts.

**So a hose needs washing between two deliveries of contaminated milk, even released milk.** The
first contaminates the hose, and the second is held again unless the hose has had the wash for a
failure. The same goes for a pump.

## The library

Make a `Fleet` from the rules, `record` each entry, and ask for its `status` at any point. It reads
no files and no clock. From a module in src/:

    import ./events { Entry, Load }
    import ./fleet { Fleet }
    import ./rules_file

    fn loads_to_hold(rules_text: Str, now: Moment) -> List<Text> {
      var tankers = Fleet.new(rules_file.parse(rules_text))
      tankers.record(Entry { at: now - 2h, event: :start_wash("T1-front", "full") })
      tankers.record(Entry { at: now - 1h, event: :end_wash("T1-front") })
      load = Load { name: "Walsh-104", product: :milk, liters: 9000, into: "T1-front" }
      tankers.record(Entry { at: now - 1h, event: :load(load) })
      tankers.record(Entry { at: now, event: :lab("Walsh-104", :failed) })
      tankers.status(now).holds.map(hold => hold.load)
    }

src/events.stet lists the events and refusals, and src/status.stet what a status holds. For
`deliver last`, give the `Delivery` `is_last: true`. `log_file.each_entry` reads a log's text, and
`report.text` writes a status.

A year of 150 compartments, which is 440,000 entries, takes about 0.3 s and 100 MB, with or without
a release for each hold. A compartment that's never emptied costs more, since each delivery from it
has some of every load so far: 5,000 such loads and deliveries took 7 s and 3 GB. If a wash is
skipped each time too, then every load lists every skip, and 1,000 took 3 s and 1.3 GB.

## What's proved, and what's only tested

Proved, for any rules and any entries given to `Fleet.record`, as far as what `Fleet.status`
returns:
- Liters loaded equal liters delivered, discarded and still aboard. An entry moves just its own
  liters, from and to just the compartments that it names. A `last` delivery also discards what its
  reading left.
- A `last` delivery is refused if its reading is under 99% or over 100% of the liters on record.
  After one, nothing is aboard that compartment, and but for the totals, the status is just what a
  plain delivery of everything in it would have given.
- Once any of a load has been delivered, or none is left aboard, no more is loaded under its name.
- An entry is refused only for such a reading or name, if it can't have happened, if it overturns no
  standing failure, or if it releases a load that has one while any is aboard. Then it changes
  nothing. All others are accepted.
- Pumping a failed load, or pumping from or through contaminated equipment, contaminates every pump,
  hose and compartment that the pumping wets. A broken seal contaminates its own equipment. Nothing
  else does, and it makes no difference how late the lab result comes.
- A seal that's replaced unchecked counts as broken, and so does one that a check doesn't find. Each
  load that's under it is held.
- Only a wash that's adequate after a failure, and ran in full, ends a contamination, unless it came
  from a failure that's overturned.
- A load is held if it failed, met contamination, was pumped through or into unfit equipment, or was
  mixed with another product. So is one that's mixed with liquid that had either of the last two
  faults. What's discarded puts no hold on the rest. No other load is held.
- Wherever this list says that a load is held, that lasts until it has been released since the cause
  both happened and became known, or the failure behind it is overturned. Nothing else lifts a hold.
  Just the things listed under "Ending a hold" hold a released load again.
- A load with a standing failure is held while any of it is aboard.
- A release ends its own load's hold. Every other hold and listing, all the equipment and the totals
  are just as they were before it.
- A hold gives the right kinds of cause, the latest release, every delivery that had some of the
  load, and just the compartments that have some now.
- A load is listed as released just if it has causes, they're all covered, and some is aboard.
- A pumping leaves its residue on all that it wets, and takes off the seals of all that it uses. No
  residue is forgotten, or counted as washed by a wash that had lapsed.
- A load is let off its own residue only. Flushing equipment with it doesn't stand in for a wash.
- A wash that's aborted, started again, too short, pumped through or found with a broken seal
  removes no residue, and doesn't count as a wash in date.
- After a wash has started, its equipment is called fit for nothing until a wash has run in full.
  Every load that's pumped in or through meanwhile is held, unless it's being discarded.
- Equipment is called fit for a new load just if a wash is in date, the latest one ran in full, it
  isn't contaminated, and the table's wash has followed each residue on record. A compartment may be
  topped up just if it's fit, and holds no other product and no held or released load.
- The wash that's named makes the equipment fit, and no weaker one would. That's if it starts at the
  time of the status, and runs for just the time that it takes.

The proofs are about calls that return, so they don't rule out a panic. src/meaning.stet,
src/breaches.stet, src/spread.stet and src/covers.stet say exactly what an entry does, and
src/harms.stet what no log can get by with.

Only tested, against a separate, plain model on random logs and tables:
- That no residue stays on record once a wash has dealt with it, or counts against the load that
  left it in fit equipment. A slip there would ask for a needless wash, or hold a good load.
- That a hold has just one line for each cause that isn't covered, and the order of lines and loads.
- The details of a cause: which failed load, seal or skipped wash it names, where and when. Also the
  reason that's given for a wash, whether a compartment has to be emptied before it, and the loads
  that are listed as aboard each compartment.
- That the report prints the status in full. Only one step of that is proved: the lines that are
  made for a hold leave out no cause or delivery.

Only tested, in other ways:
- That doing as the status advises never gets a new load held.
- Reading the two files, `--at`, which refusal is given, and the report's wording.

Rules that a caller builds by hand are checked at run time, and inconsistent ones cause a panic.
