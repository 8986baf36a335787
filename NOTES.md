# Notes

## Open questions about the spec

1. **Does "how long a wash lasts" mean how long it stays good, or how long it has to run?** Each
   wash has both: `lasts` and `takes`. One that ends sooner than it `takes` was interrupted.
2. **What does a lapsed wash still do?** We chose the stricter reading. Nothing is fit without some
   wash in date, even where the table asks for none, and the wash that the table asks for has to be
   in date when the next load goes in. But a failed load that was washed out doesn't come back.
3. **Which wash is "adequate" after a failed load?** The dispatcher names it in the table. The same
   wash is needed after a broken seal.
4. **Is a load held if it went into equipment that wasn't fit?** Yes, and so is any load that it's
   then mixed with. Unlike a failure, that doesn't pass to later loads through residue.
5. **Can a hold be lifted?** Not here. The spec has no release, so a later pass lifts nothing.
6. **Does milk flow backward?** We assume not. A pumping carries contamination from its source,
   through its pumps and hoses, to where it ends, and never the other way.

## Rules that must always hold

1. Liters loaded always equal liters delivered, discarded and still aboard.
2. A failed load puts a hold on everything that it later touched before an adequate wash, including
   through a shared pump or hose, however late the result comes.
3. An interrupted wash clears nothing.
4. Nothing is called fit for a product unless the table's wash separates that product from every
   earlier load, and a wash is in date.
5. The wash that I'm told to run makes the equipment fit, and no weaker one would.
6. No load is held without a cause.
7. An entry that can't have happened is refused, and changes nothing.
