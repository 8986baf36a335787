# Milk tanker wash status

This program is for the dispatcher of a dairy that hauls ordinary milk, organic milk, cream and whey
in the same tankers. It replays the dairy's log of pumping, washes, seal checks, lab results and
releases. Then it says what each compartment may carry next, which wash would make a compartment,
pump or hose fit, and which loads to hold. It's a library, with a small command that drives it.

## Running it

The command takes two files. [The rules](#the-rules) list the washes, the equipment, and which wash
must separate which loads. [The log](#the-log) says what has happened. From the top of this project,
run:

    stet build
    tmp/main example/rules.txt example/log.txt --at 2027-01-04T12:00:00Z

In [that log](example/log.txt), everything gets a full wash in the morning, but T2-rear's is cut
short. Two farms' milk, Walsh-104 and then Byrne-221, is loaded through the pump P1. T2-front
carries whey and gets a caustic wash. At 11:00, hours after it was delivered, Walsh-104 fails its
lab test. The command prints this report:

```text
Status at 2027-01-04T12:00:00Z

Usable compartments
  milk: T2-front
  organic: none
  cream: T2-front
  whey: T2-front

Required washes
  T1-front: full before any load (contaminated by failed load Walsh-104)
  T1-rear: empty it, then full before any load (contaminated by failed load Walsh-104)
  T2-front: full before organic (whey residue)
  T2-rear: full before any load (earlier loads unknown)
  P1: full before any load (contaminated by failed load Walsh-104)
  H1: full before any load (contaminated by failed load Walsh-104)
  H2: caustic before milk, cream (whey residue)
  H2: full before organic (whey residue)

Loads to hold
  Walsh-104 (milk)
    failed its lab test
    delivered to Mallow at 2027-01-04T08:00:00Z
  Byrne-221 (milk)
    exposed to failed load Walsh-104 in P1 at 2027-01-04T06:40:00Z
    aboard T1-rear

Aboard
  T1-rear: 7500 L of Byrne-221 (seal 40211)

28500 L loaded = 20980 delivered + 20 discarded + 7500 aboard
```

### Reading the report

- **Usable compartments** says where each product may go now. Here T2-front can take anything but
  organic milk. A compartment that's marked `(top up)` already has some of that product.
- **Required washes** gives the weakest wash that will do if it's started now, and the reason for
  it. T2-front needs a full wash before organic milk, because it has carried whey. T1-rear has to be
  emptied first. Equipment that isn't listed needs no wash.
- **Loads to hold** gives each held load, its causes, and where it went. Walsh-104 has gone to
  Mallow, so that's the plant to call. Byrne-221 followed it through P1, and is still in T1-rear.
- **Released** comes next if a load whose hold was signed off is still aboard. This report has none.
- **Aboard** says what's in each loaded compartment, and the last line accounts for every liter.

The report gives its times in UTC. Without `--at`, it's for now, and a log with an entry in the
future is refused. With `--at`, it leaves out later entries, even lab results, and says how many.
Those entries still have to be valid.

The exit code is 0 for a report, whether or not it has holds. It's 1 for a mistake in the rules or
the log, 2 for a wrong option or a file that can't be read, and 3 if the output couldn't be written.

## The rules

In both files, names are single words and case matters. A line that begins with `#` is a comment.

    wash rinse    takes 5m   lasts 12h
    wash caustic  takes 20m  lasts 24h
    wash full     takes 45m  lasts 48h

    before         milk     organic  cream    whey
    after milk     -        caustic  rinse    -
    after organic  -        -        rinse    -
    after cream    caustic  caustic  rinse    rinse
    after whey     caustic  full     caustic  -
    after failure  full

    compartment T1-front T1-rear T2-front T2-rear
    pump P1
    hose H1 H2

List the washes from the weakest to the strongest, since a wash does the job of any before it. Each
has to run for the time that it `takes`, and then stays good for the time that it `lasts`. A cell of
the table names the wash that must separate two loads, or has `-` for none. `after failure` names
the wash that clears a failed load or a broken seal. These figures are only an example.

## The log

Each line is a time with its offset, such as `2027-01-04T06:00:00Z` or `2027-06-01T07:00:00+01:00`,
and then an event. Lines go in order of time. Liters are whole numbers. `via` is optional, and
lists the pumps and hoses that were used. If a line is refused, the command says why and gives no
report.

| Event | Example |
|-|-|
| A load comes aboard | `load Walsh-104 milk 9000 into T1-front via P1 H1` |
| It moves | `transfer 4000 from T1-front into T2-front via H1` |
| It leaves | `deliver 4980 from T1-front to Mallow via H1`, `discard 20 from T1-front` |
| A delivery empties its compartment | `deliver last 8988 from T1-front to Mallow via H1` |
| A wash | `wash T1-front start full`, and then `wash T1-front end` or `wash T1-front abort` |
| A seal is put on | `seal T2-front 40211` |
| A seal is checked | `check T2-front 40211` with the number found, or `check T2-front broken` |
| A lab result | `lab Walsh-104 failed` or `lab Walsh-104 passed` |
| A false alarm | `lab Walsh-104 overturned` |
| A hold is signed off | `release Byrne-221 by QA`, where the signer is one word |

The sections below give the rules by subject, and [NOTES.md](NOTES.md) has the finer ones.

### Loads and blends

Give each new load a new name. A name may be loaded again, with the same product, only while some of
that load is aboard and none of it has been delivered, alone or in a blend. After that the entry is
refused, though lab results and releases for the load are still accepted.

Loads in one compartment are blended, and whatever is drawn off has some of each until it's empty.
So liters are counted by compartment, and not by load. Two products in one compartment are both
held, whatever the table says.

### The last delivery from a compartment

With `last`, the liters are the plant's reading, which may be up to 1% off what the compartment has
on record at that line. So with under 100 L left, it has to be exact. A reading that's further off
is refused as a likely slip.

A low reading counts as delivered and the rest as discarded. For a high reading, just the liters on
record count as delivered. In every other way it's a plain delivery of all that was there.

### Washes

Begin a log by washing everything. Until then its earlier loads are unknown, and what goes into it
is held. A compartment has to be logged as empty before it's washed, so mark the delivery that ran
it dry as `last`, or log what's drained as a discard.

A wash is interrupted by an abort, another start, a pumping or a broken seal, or by ending early. It
then clears nothing. From the start of a wash, its equipment is fit for nothing until some wash has
run in full, since the chemicals have to be rinsed out. The weakest wash will do for that.

A load that goes into or through unfit equipment is held, and so is any load that's then mixed with
that liquid. That isn't contamination, so it doesn't pass to later loads through residue.

### Seals

Nothing has to be sealed, and each piece of equipment has at most one seal on record. The number of
a seal that's put on has to contain a digit, 0 to 9, so `seal T1-front missing` is refused. A check
takes any word, and any but the number on record counts as a broken seal. From then on, a broken
seal spreads as a failed load does.

A new number over a seal that's still on record counts as a broken seal at that time, unless a check
has found the old seal intact since it was put on. Either way the new seal goes on record, not yet
checked. Logging the number that's already on record changes nothing.

A pumping, even a discard, takes the seals off all that it uses. The log can't tell when a seal was
seen, so any check of equipment that lost its seal that way is refused, until it's sealed again or a
wash of it starts. Log the check before the pumping or, if the seal stayed on, log the seal again
after it. Starting a wash takes a seal off too, so one that's found afterward counts as broken.

### Lab results

A failed result counts from when its load came aboard. The load contaminates all that it has been
pumped into or through, until that has had the wash for a failure. A pumping carries contamination
on from its source, through its pumps and hoses, to where it ends.

Each failed result stands by itself, and is a new failure that no earlier release covers.
`overturned` withdraws one failed result, the earliest that stands, as if it had never been logged.
It's refused unless the load has a standing failure. `passed` lifts nothing.

### Holds and releases

A hold lists every cause that no release covers: the load's own failure, then each other failed load
and each breaking of a seal that reached it, and then each skipped wash or mixing of its liquid. It
has one line for a failed load, however often that failed.

`release` covers the causes that its load has at that line of the log, and no others, even if a
later line has the same time. It's refused for a load with a standing failure while any of that is
aboard, and for any load while some of it shares a compartment with such a load. A load whose causes
are all covered is listed under "Released" while some is aboard. A release is for its own load and
cleans nothing, so contamination spreads as before, a load that joins the liquid is held, and its
compartment can't be topped up.

A released load is held again by:
- A new failure, of its own or of any load whose contamination reached it, even before the release.
- A later broken seal over it, unfit pumping or mixing, or joining liquid with a fault that it
  didn't have.
- A later contact with contamination, even the same as before or from its own liquid. A contact is a
  pump, hose or receiving compartment that was already contaminated, or contaminated liquid that
  joins it. Staying in its compartment, being drawn from it, a discard and clean liquid that joins
  it aren't contacts.

**So a hose needs washing between two deliveries of contaminated milk, even released milk.** The
first contaminates the hose, and the second is held again unless the hose has had the wash for a
failure. The same goes for a pump.

## Limits

The owner has decided that these stay as they are.

**Seals**
- A seal can come off unchecked with no hold, since a pumping takes it off, even a discard of 1 L.
  An old check is also enough to let a seal be replaced, so check it just before.
- A check never reaches back to a load that has gone. A broken seal that's logged after a new seal
  or the start of a wash, or where the pumping took no seal off, holds no load that had all left.

**Washes and residue**
- What a load picks up from a dirty hose isn't counted in its compartment. Milk from a hose with
  whey or wash chemicals in it is held, but its compartment only counts as having had milk.
- A hose that fills a contaminated compartment stays clean, as if nothing could flow back into it.
- A wash whose end is logged days late still counts, and is in date from then.
- The report doesn't say when a wash will lapse. What's usable now may not be a minute later, and a
  wash that's started late may no longer be enough.
- The weakest wash puts anything back in date, however long it has stood. The rules can't ask for a
  stronger one each day.

**Results and releases**
- A result doesn't name its test, so log each one once. A failure that's logged twice takes two
  overturns, and an overturn that's logged twice can withdraw another test's failure.
- A release covers every cause on record, even one that came after the report that its signer read.
- Organic milk that's blended with ordinary milk is still called organic once it's released, and the
  report no longer says that products were mixed.

**Slips that go unnoticed**
- A name that's reused while its load is aboard and undelivered is taken for the same load, so no
  wash separates the two. A `load` line that's entered twice doubles the liters.
- `--at` can hide a failed result whose date was mistyped as a later one. The report only counts the
  entries that it leaves out, and the refusal that suggests `--at` doesn't give their lines.
- A last line that's cut short is taken as it stands if it can still be read. One that has lost its
  `via P1` can lose a hold.
- Washes that are listed out of order are believed. If `rinse` comes last, it clears a failed load.
- A comment after a list of equipment is read as more equipment, so give it a line of its own.

**Totals and size**
- The delivered total can be below the sum of the dockets, since a high `last` reading adds nothing.
- A year of 150 compartments, which is 440,000 entries, takes about 0.3 s and 100 MB. Compartments
  that are never emptied cost far more, since each delivery has some of every load so far. A year of
  ten such, with two loads a day each, took 8 s and 3.5 GB. 5,000 loads and deliveries in just one
  took 7 s and 3 GB, and with a wash skipped each time too, 1,000 took 3 s and 1.3 GB.

## The library

Make a `Fleet` from the rules, `record` each entry, and ask for its `status` at any point. It reads
no files and no clock. It's in this project beside its command, so only a module in src/ can call
it:

    import ./events { Entry, Load }
    import ./fleet { Fleet }
    import ./rules_file

    fn loads_to_hold(rules_text: Str, now: Moment) -> List<Text> {
      var tankers = Fleet.new(rules_file.parse(rules_text))
      tankers.record(Entry { at: now - 2h, event: :start_wash("T1-front", "full") })
      tankers.record(Entry { at: now - 1h, event: :end_wash("T1-front") })
      load = Load { name: "Walsh-104", product: :milk, liters: 9000, into: "T1-front" }
      tankers.record(Entry { at: now - 1h, event: :load(load) })
      tankers.record(Entry { at: now, event: :lab("Walsh-104", :failed) })
      tankers.status(now).holds.map(hold => hold.load)
    }

src/events.stet lists the events and refusals, and src/fleet/status.stet says what a status holds.
For `deliver last`, give the `Delivery` `is_last: true`. `log_file.each_entry` reads a log's text,
and `report.text` writes a status. Rules that a caller builds by hand are checked at run time, and
inconsistent ones cause a panic.

To change the library, start at src/fleet.stet, whose code is in src/fleet/ by subject. Before a
change lands, `stet prove --thorough` and `stet test --thorough --scripts` have to pass.

## What's proved, and what's only tested

The proofs cover the library, from the entries given to `Fleet.record` to what `Fleet.status`
returns, for any rules and any entries. **Reading the two files and printing the report are only
tested.** The proofs don't rule out a panic. [Limits](#limits) lists cases where these rules may not
be enough.

### Proved

Liters and entries:
- Liters loaded equal liters delivered, discarded and still aboard. An entry moves just its own
  liters, between just the compartments that it names. A `last` delivery discards the liters that a
  low reading missed, and delivers just those on record if its reading is high.
- After a `last` delivery, its compartment is empty. But for the totals, the status is just what a
  plain delivery of everything in it would have given.
- A refused entry changes nothing. These are refused, and all others are accepted:
  - An entry that's out of order or can't have happened, such as washing a loaded compartment.
  - A `last` reading that's under 99% or over 101% of the liters on record.
  - Reusing a load's name once any of it has been delivered or none is left aboard, or for another
    product.
  - Checking a seal after a pumping took it off, with no new seal or start of a wash since.
  - Overturning a result when the load has no standing failure.
  - Releasing a load that has a standing failure while any of it is aboard.
  - Releasing a load while any of it shares a compartment with one that has a standing failure.

Contamination and seals:
- Pumping a failed load contaminates the pumps, hoses and receiving compartment, however late the
  lab result comes. So does pumping from or through contaminated equipment. A broken seal
  contaminates its own equipment. Nothing else contaminates anything.
- Only the wash for a failure, or a stronger one, ends a contamination, and only if it runs in full.
  Overturning all of a load's failures also ends the contamination that came from it.
- A seal counts as broken if a check doesn't find it, or if it's replaced without ever having been
  checked. That holds the loads that are in the compartment then, but not one that has already gone.
- Pumping takes the seals off all that it uses, checked or not. That isn't a broken seal.

Holds and releases:
- A load is held for these causes, and no others:
  - It failed its lab test, or met contamination.
  - It went into or through unfit equipment, or was mixed with another product.
  - It was mixed with liquid that had either of those two faults.
- What happens to discarded liquid puts no hold on the rest of its load.
- A cause ends only if the load is released after that cause happened and became known, or if every
  failure behind it is overturned. Only the things listed under "Holds and releases" hold a released
  load again.
- A load has a standing failure exactly when it has had more failed results than overturns. It's
  then held while any of it is aboard.
- A load is held, and isn't listed as released, while any of it is blended with a load that has a
  standing failure.
- A release ends its own load's hold, and changes nothing about any other load, the equipment or the
  totals.
- A hold gives the right kinds of cause, the latest release, every delivery that had some of the
  load, and just the compartments that have some now.
- A load is listed as released exactly when it has causes, a release covers them all, and some of it
  is aboard.

Washes:
- A pumping leaves its product's residue in its pumps, hoses and receiving compartment. No residue
  is forgotten, or counted as washed by a wash that had lapsed.
- The only residue that doesn't count against a load is its own, in equipment that was fit for it.
  So flushing equipment with a load doesn't stand in for a wash.
- A wash clears nothing, and doesn't count as in date, if it's aborted, started again or too short,
  or if a pumping or a broken seal interrupts it.
- Once a wash has started, its equipment is fit for nothing until a wash has run in full. So a load
  that goes in or through meanwhile is held, unless it's being discarded.
- Equipment is called fit for a new load exactly when it has a wash in date, its latest wash ran in
  full, it isn't contaminated, and each residue on record has had the wash that the table asks for.
- A compartment may be topped up exactly when it's fit, and has no other product and no held or
  released load in it.
- The wash that's named makes the equipment fit, and no weaker one would. That's if the equipment is
  empty, and the wash starts at the time of the status and runs for just the time that it takes. How
  long the equipment then stays fit isn't promised.

src/claims/harms.stet has the proofs about whole logs, beginning with the one that a failed load
holds all that follows it. The other files in src/claims/ say exactly what an entry does, and what a
status lists. The proofs about which wash is enough are at the foot of src/surface.stet.

### Only tested

These are tested on random logs and tables, against the separate, plain model in src/model.tests:
- That a residue stops counting once a wash has dealt with it, and doesn't count against the load
  that left it in fit equipment. The proofs above take the residues on record as given, so a slip
  here could ask for a needless wash, or hold a good load.
- That a hold has one line for each cause that no release covers, and the order of lines and loads.
- The details of a cause: which failed load, seal or skipped wash it names, where and when.
- The reason that's given for a wash, whether a compartment has to be emptied before it, and the
  loads that are listed as aboard each compartment.
- That the report prints the status in full. It's proved that each cause and delivery in a hold has
  a line, but not what that line says.

These are tested in other ways:
- That doing as the status advises never gets a new load held.
- Reading the two files, `--at`, which refusal is given, and the report's wording.
