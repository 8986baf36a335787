# Notes

## Open questions about the spec

None.

## Rules that must always hold

1. Liters loaded always equal liters delivered, discarded and still aboard.
2. A failed load puts a hold on everything that it later touched before an adequate wash, including
   through a shared pump or hose, however late the result comes. Only a release lifts it, or
   overturning all of that load's failures.
3. An interrupted wash clears nothing.
4. Nothing is called fit for a product unless the table's wash separates that product from every
   earlier load, and a wash is in date.
5. The wash that I'm told to run makes the equipment fit if I run it now, and no weaker one would.
6. No load is held without a cause.
7. An entry that can't have happened is refused, and changes nothing.
8. Once any of a load has been delivered, or none is left aboard, no more can be loaded under its
   name.
9. After a wash has started, nothing is called fit until a wash has run in full.
10. A seal that's replaced unchecked holds and contaminates all that a broken one would.
11. A load with any cause is held, unless it has been released since that cause both happened and
    became known.
12. A release changes nothing in the status but its own load's hold and listing.
13. A load with a standing failure is held while any of it is aboard.
14. After a `last` delivery, nothing is aboard that compartment.
15. After a `last` delivery, the holds, releases, usable compartments and required washes are just
    what a plain delivery of everything in the compartment would have given.
16. A load has a standing failure exactly when it has had more failed results than overturns.
17. Once a pumping has taken a seal off some equipment, no check of it is accepted until it's sealed
    again or a wash of it starts.
18. No load is listed as released while any of it is blended with a load that has a standing
    failure.

## Other rules

- The table applies to every earlier load, and not just the last one.
- It applies to topping up too: if cream after cream needs a rinse, cream can't be topped up.
- A load needn't be separated from itself, so it can leave through the pump that it came in by.
  That's only if the pump was fit for it, and nothing else has used it since.
- Equipment with unknown earlier loads needs the strongest wash that any load or a failure could.
- A wash lapses at exactly its end plus the time that it `lasts`. One that ends late still counts,
  even days late.
- Nothing is fit without some wash in date, even where the table asks for none. The wash that the
  table asks for has to be in date when the next load goes in. But a failed load that was washed out
  doesn't come back when that wash lapses.
- The report doesn't say when a wash will lapse. So what's usable now may not be a minute later, and
  a wash that's started late may no longer be enough.
- A wash is interrupted by an abort, another start, pumping or a broken seal, or by ending early.
- "Wash not finished" is the reason for a wash only if no residue, unknown earlier loads or
  contamination asks for one. It comes ahead of "no wash in date".
- A compartment has to be logged as empty before it's washed, so mark the delivery that ran it dry
  as `last`, or log what's drained as a discard.
- The 1% for a `last` delivery is of what the compartment has at that line, and not of what was
  loaded. So with under 100 L left, the reading has to be exact.
- More that's loaded under a load's name has to be the same product.
- Loads in one compartment are blended, and whatever is drawn off has some of each until it's empty.
  So liters are counted by compartment, and not by load. Compartments have no capacity.
- A load that goes into or through unfit equipment is held, and so is any load that's then mixed
  with that liquid. Unlike a failure, that doesn't pass to later loads through residue. So milk from
  a hose with whey in it is held, but its compartment only counts as having had milk.
- Two products in one compartment are both held, whatever the table says.
- A failed result counts from when the load came aboard.
- A release covers the causes that its load has at that line of the log. So the order of the lines
  decides between entries that have the same time.
- If a release is refused both for its load's own failure and for a blend, the message gives just
  the load's own failure.
- A load has a contact with contamination when it's pumped through or into equipment that was
  already contaminated, when contaminated liquid joins it, or when a seal is broken over it. That
  holds a released load again, even if the liquid that joins it, or that soiled the equipment, is
  its own. Clean liquid that joins it isn't a contact.
- A skipped wash or a mixing that a release covered stays covered, even if another part of the same
  load later joins that liquid.
- A hold is on the whole load, but only the part that was exposed spreads anything. So a load that
  joins an unexposed part of a held one isn't held, though their compartment is listed under that
  hold.
- A pumping carries contamination from its source, through its pumps and hoses, to where it ends,
  and never the other way.
- All the pumps and hoses of one pumping share their contamination, in whatever order they're
  listed.
- A discard soils its hoses, but a dirty drain hose puts no hold on the rest of the load.
- A compartment with a held or released load aboard isn't usable until it's emptied. A load with no
  causes is neither, even if it has had a release.
- A hold lists every cause that no release covers. If one pumping met a contaminant in several
  places, the line names the first pump or hose that's listed, or else the receiving compartment.
- A hose that's listed twice in one pumping counts once. Two pumpings or two breakings of a seal get
  a line each, even if the lines read the same.
- A line for a skipped wash or a mixing gives the time of that pumping and is sorted by it, even for
  a load that joined the liquid later.
- Equipment names its first contaminant, if there were several.
- A hold lists every delivery that had some of the load, and every compartment that has some now.
- Equipment has at most one seal on record. Nothing has to be sealed, and sealing what has no seal
  on record holds nothing.
- Starting a wash takes a seal off. A seal that's found afterward counts as broken, even if it
  really stayed on.
- A check that's accepted and finds anything but the seal on record counts as a broken seal, which
  spreads like a failed load from then on.
- `--at` leaves out later entries, even lab results, and says how many. They still have to be valid.
  Without it, an entry that's dated in the future is refused.
- Reports give times in UTC.
- In both files, any of Unicode's line breaks ends a line, and any of its spaces ends a word.
- The library stays in this project beside its command, so only modules in src/ can call it.
