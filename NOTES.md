# Notes

## Open questions about the spec

1. **Does "how long a wash lasts" mean how long it stays good, or how long it has to run?** Each
   wash has both: `lasts` and `takes`. One that ends sooner than it `takes` was interrupted.
2. **What does a lapsed wash still do?** We chose the stricter reading. Nothing is fit without some
   wash in date, even where the table asks for none, and the wash that the table asks for has to be
   in date when the next load goes in. But a failed load that was washed out doesn't come back.
3. **Which wash is "adequate" after a failed load?** The dispatcher names it in the table. The same
   wash is needed after a broken seal.
4. **Is a load held if it went into equipment that wasn't fit?** Yes, and so is any load that's
   then mixed with that liquid. Unlike a failure, that doesn't pass to later loads through residue.
   So milk from a hose with whey in it is held, but its compartment only counts as having had milk.
5. **Can a hold be lifted?** Not here. The spec has no release, so a later pass lifts nothing.
6. **Does milk flow backward?** We assume not. A pumping carries contamination from its source,
   through its pumps and hoses, to where it ends, and never the other way.
7. **How do seals work?** We assume one numbered seal that comes off whenever the equipment is
   pumped or washed. A dairy whose hatch seals stay on through a delivery would get false holds.
   A broken seal that's logged just after a delivery that emptied the compartment holds nothing.
8. **Does a wash that ends days later still count?** Yes.
9. **Is a load held for joining a held one?** Not if the part that it joins was never exposed. The
    compartment isn't called usable, and is listed under the other load's hold.
10. **Should the report say when a wash will lapse?** It doesn't, so what's usable now may not be
    a minute later, and a wash that's started late may no longer be enough.
11. **Who calls the library?** Only modules in src/ can. For another project to `stet add` it, it
    would have to become a package, with the command moved out of src/main.stet.

## Rules that must always hold

1. Liters loaded always equal liters delivered, discarded and still aboard.
2. A failed load puts a hold on everything that it later touched before an adequate wash, including
   through a shared pump or hose, however late the result comes.
3. An interrupted wash clears nothing.
4. Nothing is called fit for a product unless the table's wash separates that product from every
   earlier load, and a wash is in date.
5. The wash that I'm told to run makes the equipment fit if I run it now, and no weaker one would.
6. No load is held without a cause.
7. An entry that can't have happened is refused, and changes nothing.
8. Once any of a load has been delivered, or none is left aboard, no more can be loaded under its
   name.
9. After a wash has started, nothing is called fit until a wash has run in full.
10. A seal that's replaced unchecked holds and contaminates all that a broken one would.

## Other rules

- The table applies to every earlier load, and not just the last one.
- It applies to topping up too: if cream after cream needs a rinse, cream can't be topped up.
- A load needn't be separated from itself, so it can leave through the pump that it came in by.
  That's only if the pump was fit for it, and nothing else has used it since.
- Equipment with unknown earlier loads needs the strongest wash that any load or a failure could.
- A wash lapses at exactly its end plus the time that it `lasts`.
- A wash is interrupted by an abort, another start, pumping or a broken seal, or by ending early.
- "Wash not finished" is the reason for a wash only if no residue, unknown earlier loads or
  contamination asks for one. It comes ahead of "no wash in date".
- A compartment has to be logged as empty before it's washed, so log what's drained as a discard.
- More that's loaded under a load's name has to be the same product.
- Loads in one compartment are blended, and whatever is drawn off has some of each until it's empty.
  So liters are counted by compartment, and not by load. Compartments have no capacity.
- Two products in one compartment are both held, whatever the table says.
- A failed result counts from when the load came aboard.
- A hold is on the whole load, but only the part that was exposed spreads anything.
- All the pumps and hoses of one pumping share their contamination, in whatever order they're listed.
- A discard soils its hoses, but a dirty drain hose puts no hold on the rest of the load.
- A compartment with a held load aboard isn't usable until it's emptied.
- A hold names the load's first exposure and its first skipped wash or mixing, and equipment its
  first contaminant, if there were several.
- A hold lists every delivery that had some of the load, and every compartment that has some now.
- Pumping or washing takes a seal off, so log a check before the pumping. A check that finds
  anything but the seal on record counts as a broken seal, which spreads like a failed load from
  then on. Nothing has to be sealed.
- `--at` leaves out later entries, even lab results, and says how many. They still have to be valid.
  Without it, an entry that's dated in the future is refused.
- Reports give times in UTC.
- In both files, any of Unicode's line breaks ends a line, and any of its spaces ends a word.
