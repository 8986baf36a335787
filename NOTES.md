# Notes

## Open questions about the spec

None.

## Rules that must always hold

1. Liters loaded always equal liters delivered, discarded and still aboard.
2. A failed load puts a hold on everything that it later touched before an adequate wash, including
   through a shared pump or hose, however late the result comes. Only a release lifts it, or
   overturning all of that load's failures.
3. An interrupted wash clears nothing. After a wash has started, nothing is called fit until a wash
   has run in full.
4. Nothing is called fit for a product unless the table's wash separates that product from every
   earlier load, and a wash is in date.
5. The wash that's named makes the equipment fit if it's run now, and no weaker one would.
6. No load is held without a cause. A load with any cause is held, unless it has been released since
   that cause both happened and became known.
7. A load has a standing failure exactly when it has had more failed results than overturns. It's
   then held while any of it is aboard, and no load that's blended with it is listed as released.
8. A release changes nothing in the status but its own load's hold and listing.
9. An entry that can't have happened is refused, and a refused entry changes nothing.
10. Once any of a load has been delivered, or none is left aboard, no more can be loaded under its
    name.
11. A seal that's replaced unchecked holds and contaminates all that a broken one would.
12. Once a pumping has taken a seal off some equipment, no check of it is accepted until it's sealed
    again or a wash of it starts.
13. After a `last` delivery, nothing is aboard that compartment. The holds, releases, usable
    compartments and required washes are just what a plain delivery of everything in it would have
    given.

## Other rules

These are the ones that neither SPEC.md nor README.md gives.

### Washes

- The table applies to topping up too. If cream after cream needs a rinse, cream can't be topped up.
- A load can leave through the pump that it came in by with no wash, but only if the pump was fit
  for it and nothing else has used it since.
- Equipment with unknown earlier loads needs the strongest wash that any load or a failure could.
- A wash lapses at exactly its end plus the time that it `lasts`. The wash that the table asks for
  has to be in date when the next load goes in. But a failed load that was washed out doesn't come
  back when that wash lapses.

### Pumping

- Compartments have no capacity.
- All the pumps and hoses of one pumping share their contamination, in whatever order they're
  listed. One that's listed twice counts once.
- A discard soils its pumps and hoses as any other pumping does.
- A hold is on the whole load, but only the part that was exposed spreads anything. So a load that
  joins an unexposed part of a held one isn't held, though their compartment is listed under that
  hold.

### Wording

- "Wash not finished" is the reason for a wash only if no residue, unknown earlier loads or
  contamination asks for one. It comes ahead of "no wash in date".
- Equipment with several contaminants names the one that reached it first.
- If one pumping met a contaminant in several places, the hold's line names the first of those pumps
  or hoses that's listed, or else the receiving compartment.
- Two pumpings or two breakings of a seal get a line each, even if the lines read the same.
- A line for a skipped wash or a mixing gives the time of that pumping and is sorted by it, even for
  a load that joined the liquid later.
- If a release is refused both for its load's own failure and for a blend, the message gives just
  the load's own failure.

### The two files

- Any of Unicode's line breaks ends a line, and any of its spaces ends a word.
