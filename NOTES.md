# Notes

## Rules that must always hold
1. An element reads back with exactly the value and type that I stored, whatever happened to the array since, even if a slice, splice, fill or sort put it there. A sort neither loses nor invents an element.
2. A gap is never mistaken for zero, nor zero for a gap, and a gap that's copied or moved stays a gap.
3. One write at a distant index never allocates the space in between. A write into the middle of a gap may be the one that gives cells to the far elements that were there already, when they would fill one cell in 4, or one in 8 of a window.
4. A conversion during a loop, forward or backward, never skips or repeats an element. A loop goes on by index, even if a pass moves elements. If it changes nothing, a backward loop sees exactly what a forward one sees, in the opposite order.
5. Storage follows the values that arrive, and not the array that they came from. It's only widened when a value doesn't fit it, no further than needed, and at most once in an operation on a range. But remembering wins over narrowest: a mixed site's arrays start mixed for good, and an emptied float array takes ints, and not bytes, if its site has learned them.
6. Once an array's cells have been converted, by a write or an operation on a range, later arrays from the same site don't pay for that conversion.
7. An array that I can still reach is never freed.
8. Dropped arrays don't pile up as a script creates arrays or stores in them: memory peaks within a few times the most that I've held at once, plus a few megabytes. That includes dropped literals and slices, and arrays that a fill or a splice overwrites. The host's own `get`, `set`, `splice`, `fill`, `find` and `sort` free nothing.
9. On average, a write costs about the same however long its array is, and adding a range at the end costs only what's added. That holds for up to some 30 million scattered elements.
10. Gaps are free. A loop's step costs about the same however many it passes, in either direction, in every form of array, wherever they lie, and also when elements are put back among them. On average, the time and memory of a slice, splice, fill, find or sort follow the elements that it examines, moves, stores or removes, however many gaps it spans. A find examines none past its match.
11. A slice, splice, fill, find or sort that faults leaves every array as it was.
12. A fill that skips more than 64 indexes past the last element turns an array dense just when its loop would. So filling 100..1000 of an empty array makes it dense, and filling 1000..1100 doesn't.
13. A loop gives the values, faults, layouts and sites that its passes would give one after another.
14. A fault never waits long for work that would have come after it: for a fraction of a second, or about as long as the host's call has already run.
15. A call's time and memory follow the code that it runs. What it skips, however long, adds no more than about 600 bytes to it, and the time to copy them. README.md says when the code that comes later in a long function runs more slowly.
16. However deeply a program is nested, loading it gives me a machine or an error that I can catch.
17. A loop whose passes depend on each other through an array, as a running total's do, is about as fast without a useless call as with one, however many passes and inner loops it has. README.md lists the loops that can still be slower, because nothing shows in advance that their batches will be lost.

## Other rules
- A write that skips more than 64 indexes makes an array sparse, and so does having elements in fewer than one cell in 8 (past the first 64 cells). It turns dense again when its far elements would fill one cell in 4.
- Far elements may get a window of cells when they would fill one cell in 8 of it, and give it up at one in 16. `layout` still counts them as outliers, and not as cells.
- The elements that an operation on a range stores or moves get cells by the same thresholds as writes in order of index, starting from the cells that the array had before. But a fill that skips 64 indexes or fewer counts all of its elements at once, so it can keep a thin array dense where its loop wouldn't. With one element at 64, filling 120..130 gives 130 cells, and its loop 10 outliers.
- An array with elements never narrows by itself, and a write, a fill or a splice widens its storage for the elements that it overwrites too. So overwriting the one float among integers leaves it mixed. Filling all of `[1, 2]` with 0.5 makes it mixed, and its site learns that.
- A site only moves one way along bytes, floats, ints, mixed. One that makes both integer and float arrays starts them as ints, and each float array switches for free at its first element.
- A site learns neither that its arrays go sparse nor the storage of their far elements, until those join the cells.
- An array's length is one more than the highest index that has been written, even with a gap, until it's resized or spliced. Reading past it gives a gap.
- Inserting a gap moves what follows up by one. A bad range in an insert or a remove is reported like any other, so inserting at -1 gives the range -1..-1.
- A backward loop sees what its body stores or moves below its place, never goes back for anything at or above it, and carries on from what's left if the array is cut short.
- A script holds what its variables have until they're assigned again or their call returns, and what an expression or a loop has only until it's done with it.
- The first loop or operation on a range among scattered elements pays to put their indexes in order. An operation that makes an array sparse or dense, or removes the element after a long gap in its cells, pays once for those cells.
- An array gives its spare memory back only if a single resize or removal cuts over half of its cells. Even then it keeps a bit for each index if it has gaps, or had them until lately.
