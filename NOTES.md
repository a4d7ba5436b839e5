# Notes

## Rules that must always hold
1. An element reads back with exactly the value and type that I stored, whatever happened to the array since.
2. A gap is never mistaken for zero, nor zero for a gap.
3. One write at a distant index never allocates the space in between. A write into the middle of a gap may be the one that gives cells to the far elements that were there already, when they would fill one cell in 4, or one in 8 of a window.
4. A conversion during a loop never skips or repeats an element.
5. An array's storage is only widened when a value doesn't fit it, and no further than needed, except that remembering wins over narrowest: a mixed site's arrays start mixed for good, and an emptied float array takes ints, and not bytes, if its site has learned them.
6. Once an array has been converted, later arrays from the same site don't pay for that conversion of their cells.
7. An array that I can still reach is never freed.
8. On average, a write costs about the same however long its array is.
9. However deeply a program is nested, loading it gives me a machine or an error that I can catch.
10. A loop's step costs about the same however many gaps it passes, in every form of array, wherever those gaps lie, and also when elements are put back among them.
11. Dropped arrays don't pile up as a script creates arrays or stores in them: memory peaks within a few times the most that I've held at once, plus a few megabytes. The host's own `get` and `set` free nothing.

## Other rules
- A write that skips more than 64 indexes makes an array sparse, and so does having elements in fewer than one cell in 8 (past the first 64 cells). It turns dense again when its far elements would fill one cell in 4.
- Far elements may get a window of cells when they would fill one cell in 8 of it, and give it up at one in 16. `layout` still counts them as outliers, and not as cells.
- An array with elements never narrows by itself, so overwriting the one float among integers leaves it mixed.
- A site learns neither that its arrays go sparse nor the storage of their far elements, until those join the cells. That's why rule 6 speaks of cells.
- A site only moves one way along bytes, floats, ints, mixed. One that makes both integer and float arrays starts them as ints, and each float array switches for free at its first element.
- An array's length is one more than the highest index that has been written, even with a gap, until it's resized. Reading past it gives a gap.
- A script holds what its variables have until they're assigned again or their call returns, and what an expression or a loop has only until it's done with it.
- Nothing limits a script's time, memory or depth of calls.
- Removing or adding scattered elements at the front of an array slows down past some 30 million of them, which is where rule 8 stops.
- Popping doesn't give an array's spare memory back. Resizing it to less than half does, apart from a bit for each index if it has gaps, or had them until lately.
