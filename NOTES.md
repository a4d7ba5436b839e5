# Notes

## Open questions about the spec
- **Is a write into the middle of a gap a "distant" one?** Here it may be the write that turns its array dense, or that moves the far elements to a window, and then the gap around it gets cells. That only happens when the far elements would fill one cell in 4, or one in 8 of a window, so the cells are theirs. A write far past the last element never gets cells up to it.
- **Does an array ever narrow again?** The spec only converts "when a different kind of value arrives", so overwriting the one float among integers leaves the array mixed. Only an array with no elements takes a narrower storage, and not bytes if its site has learned ints.
- **Does a site learn that its arrays go sparse?** Here it doesn't. Going sparse converts and copies nothing, so there is nothing to skip, and starting sparse would slow every later array's loops.
- **Which wins, "narrowest" or "remembers"?** Remembering. Once one of a site's arrays has turned mixed, its later arrays start mixed, even if they only ever hold bytes.

## Rules that must always hold
1. An element reads back with exactly the value and type that I stored, whatever happened to the array since.
2. A gap is never mistaken for zero, nor zero for a gap.
3. One write at a distant index never allocates the space in between.
4. A conversion during a loop never skips or repeats an element.
5. An array's storage is only widened when a value doesn't fit it, and no further than needed.
6. Once an array has been converted, later arrays from the same site don't pay for that conversion.
7. An array that I can still reach is never freed.
8. On average, a write costs about the same however long its array is.

## Other rules
- A write that skips more than 64 indexes makes an array sparse, and so does having elements in fewer than one cell in 8 (past the first 64 cells). It turns dense again when its far elements would fill one cell in 4.
- Far elements may get a window of cells when they would fill one cell in 8 of it, and give it up at one in 16. `layout` still counts them as outliers, and not as cells.
- A site only moves one way along bytes, floats, ints, mixed. One that makes both integer and float arrays starts them as ints, and each float array switches for free at its first element.
- An array's length is one more than the highest index that has been written, even with a gap, until it's resized. Reading past it gives a gap.
- Nothing limits a script's time, memory or depth of calls.
- Loading a program recurses over its expressions. One nested 100,000 deep loads, and one a million deep overflows the native stack.
- Popping doesn't give an array's spare memory back. Resizing it to less than half does, apart from a bit for each index if it has gaps, or had them until lately.
