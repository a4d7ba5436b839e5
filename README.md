# morph

morph is a package for Stet programs that need to run small scripts on arrays. A script's array can hold any value at any index, but most arrays hold only small numbers. So the machine that runs the scripts keeps each array in the narrowest storage that fits, and converts it when another kind of value arrives.

Each place in a script that creates arrays is called a *site*. A site remembers what its arrays turned into, so its later ones skip the conversion.

## Getting started
Your program, the *host*, builds a script by calls, loads it into a `Machine`, and calls its functions. Make a project and add the package to it:

```sh
stet new squares tool empty
cd squares
stet add PATH/TO/THIS/FOLDER local/morph
```

Put this in src/main.stet, and run it with `stet run src/main.stet`:

```stet
import local/morph { Machine }
import local/morph/script { assign, for_range, function, give_back, int, local, new_array }

fn main() {
  xs = local("xs")
  i = local("i")
  var machine = Machine.new([
    function("squares", ["count"], [
      assign("xs", new_array()),
      for_range("i", int(0), local("count"), [xs.push(i.times(i))]),
      give_back(xs),
    ]),
  ])

  for count in [10, 100, 10] {
    squares = machine.call("squares", [:int(count)])
    Console.print("{machine.get(squares, count - 1)} from {machine.layout(squares).storage.name}")
    machine.release(squares)  // An array that a call returns is kept until you release it.
  }
}
```

It prints these lines. The third array would fit in bytes, but its site has learned from the second.

```
81 from bytes
9801 from ints
81 from ints
```

For a longer tour, run `stet run demo/main.stet` in this folder.

## How arrays are stored
An array's elements are kept in *cells*, one for each index, which all have one of four storages:

| Storage | Holds | Bytes for each element |
|-|-|-|
| bytes | Integers from 0 to 255 | 1 |
| ints | 64-bit integers | 8 |
| floats | 64-bit floats | 8 |
| mixed | Those, and bools, texts and arrays | 9 |

An integer never turns into a float, so an array with both is mixed. An array of up to three elements takes only 40 bytes in all.

An index where nothing is stored is a *gap*, which is not the same as zero. Gaps don't widen the storage, and a loop passes a run of any length in a few steps.

An array with huge gaps is *sparse*. The elements near its start keep their cells, and the far ones, its *outliers*, go in a hash table. If outliers lie close together, they get a stretch of cells of their own, which is called a *window*. An array with no outliers is *dense*. NOTES.md has the thresholds.

## Building a script
script.stet describes each of these calls.

| For | Calls |
|-|-|
| Values | `int`, `float`, `bool`, `text`, `gap`, `local` |
| Arithmetic | `.plus`, `.minus`, `.times`, `.divided_by`, `.remainder` |
| Conditions | `.equals`, `.is_less_than`, `.is_at_most`, `.is_greater_than`, `.is_at_least`, `.has_type`, `both`, `either`, `negated` |
| Arrays | `new_array`, `array_of`, `.at`, `.set`, `.push`, `.pop`, `.length`, `.resize` |
| Ranges of an array | `.slice`, `.splice`, `.insert`, `.remove`, `.fill`, `.find`, `.sort` |
| Statements | `assign`, `evaluate`, `when`, `repeat_while`, `for_range`, `for_each`, `for_each_backward`, `leave_loop` |
| Functions | `function`, `call`, `give_back` |

An array that's written out with `array_of` is a *literal*. Each `new_array`, `array_of` and `.slice` is a site, and takes an optional label. A mistake that stops a running script, such as a negative index, is a *fault*. Indexes, types and integer overflow are all checked as a script runs.

A range runs from a start to just before an end, so `xs.sort(int(0), xs.length())` sorts all of `xs`. Except in a fill, a start or an end past the length counts as the length. A negative start, or an end before the start, is the fault `:bad_range`.

Each run of a loop's body is a *pass*. `for_each` visits an array's elements in order of index, and skips the gaps. `for_each_backward` starts at the highest index, and each later pass takes the element that is then nearest below the last one's index. So it can remove elements without missing any, though that can be slow in a long array, as [Limits](#limits) explains:

```stet
for_each_backward("i", "x", xs, [when(x.is_less_than(int(0)), [xs.remove(i, i.plus(int(1)))])])
```

## Running a script
morph.stet describes each of a `Machine`'s methods.

| To | Calls |
|-|-|
| Load and run | `new` fails with `InvalidProgram`, and `call` with `CallFailed` |
| Work with arrays and texts | `new_array`, `get`, `set`, `length`, `elements`, `text`, `read_text` |
| Work on a range of an array | `slice`, `splice`, `fill`, `find`, `sort` |
| See what was stored and learned | `layout`, `sites` |
| Manage memory | `keep`, `release`, `collect`, `array_count` |

A *collection* frees the arrays that nothing can reach. The machine collects by itself as arrays are created and as a script stores, though never in the host's own `get`, `set`, `splice`, `fill`, `find` or `sort`. An array that you get from `call`, `new_array` or `slice` is *kept*, which means that it isn't freed until you release it. Using one that has been freed fails with `:unknown_array`.

## Speed
A loop that only calculates, reads, stores, adds to elements or creates arrays from literals is run in *batches*. A batch does one operation at a time for up to 512 passes. A pass that does anything else, such as a call, a pop or a fault, is run by itself. The answers are the same either way, and floats are added in the same order.

A batch has fewer passes if their literals would take over about a megabyte. If the passes have one or more long inner loops, batches start small and grow, so that a fault doesn't wait long for the passes after it.

A loop whose passes depend on each other through an array, as a running total's do, runs one pass at a time. A batch looks for that before it starts any inner loop, so such a loop doesn't pay for the try. But if an inner loop works out a store's condition or index, it may not show in advance whether later passes read what's stored. Such a loop runs its first 250 or so passes one at a time, or 2,000 if a long inner loop has batches of its own. It then tries small batches, which grow if they're kept, and add under a tenth to its time if they aren't.

A call pays only for the code that it runs, so a table or a long branch can stay in the function that seldom needs it.

`stet build bench/main.stet -o tmp/bench && tmp/bench script` times whole scripts. On a small virtual machine, they took:

| Script | Milliseconds | Peak MB |
|-|-|-|
| Sieve the primes below 20 million | 135 | 20 |
| Multiply two 400 by 400 float matrices | 65 | 5 |
| Push, sum and drop 100 squares, 500,000 times | 173 | 1 |
| Build 3 million records, and sum a field | 170 | 147 |
| Loop over 20 million bytes as they turn to ints and then mixed | 87 | 173 |
| Tally 10 million draws from the keys below a million | 73 | 6 |
| Tally 3 million draws from a million keys that start at a billion | 31 | 6 |
| Tally 3 million draws from a million keys spread up to a trillion | 154 | 30 |

`tmp/bench operation` times single operations:

| Work | Nanoseconds for each element |
|-|-|
| Push and then sum bytes | 2.5 |
| The same for ints, floats or mixed values | 5 to 6.5 |
| Write an array from its last index down, and sum it | 28 |
| Write an array in swapped pairs, and sum it | 28 |
| Write to a million scattered indexes up to 2^52, and sum them | 125 |
| Create and drop an array of three | 43 |
| Call a function | 25 |

slow/checks.sh times each operation on a range against the loop that it replaces. For a million ints with no gaps, on a machine about half as fast, they took:

| Work | Nanoseconds for each element | By a loop |
|-|-|-|
| Slice | 3.5 | 7 |
| Splice onto the end | 4.5 | 5 |
| Insert at the front, and remove it again | 1.7 | 60 |
| Fill | 1.3 | 1.3 |
| Find | 1 | 2 |
| Sort, against a quicksort | 16 | 1,000 |

Filling and appending mostly wait for memory, as their loops do.

## Limits
These limit what you can safely do:

- **The machine isn't a sandbox.** Nothing limits a script's time, memory or depth of calls. A fill of over 2^56 elements is the fault `:too_many_elements`, but a smaller one that doesn't fit runs out of memory, as its loop would.
- **An array or a text belongs to one machine.** Don't pass it to another, which can't always tell.
- **A function may be nested 10,000 deep,** and `Machine.new` refuses a deeper one with the mistake `:nested_too_deep`. A function's own statements are at depth 1, and every other statement or expression is one deeper than the one that directly holds it. Nothing limits a function's length.

These take more time than you might expect:

- **Each removal or insertion moves the rest of the array,** and that's much slower among gaps or outliers. Removing every other element of 100,000 in a backward loop took 0.3 seconds when they started at index 0, 104 seconds when they started at 1,000,000, and 165 when they were at the even indexes. So an operation on a range doesn't always keep up with its loop. To drop many elements, push the others onto a new array.
- **An operation on a range has a fixed cost** of some 50 to 100 ns, so a loop can be quicker for fewer than about five elements.
- **A backward loop isn't batched.** Pushing ints and then summing them takes two or three times as long with one.
- **A few loops are quicker with a call in each pass,** even to an empty function, since that rules out batches. In these, a batch only finds out after an inner loop that it can't be kept. With two long inner loops, they took about 1.5 times as long as with the call. With inner loops of 5,000 passes, they took 2.5 times as long over the first 500 passes, or 5 times if those loops were plain sums. Over 20,000 passes, that fell to between 1.1 and 1.4 times. The known ones are those where what an inner loop works out:
  - picks an array to read, which turns out to be one that the loop stores in,
  - picks elements whose type changes from pass to pass, or
  - gives the length of a later inner loop, unless that's the same in every pass and there are enough passes for a large batch.
- **The later code of a very long function is slower.** Past its first 256 or so variables and constants, not counting the constants in literals, code that isn't batched takes a few times as long.
- **The hash table slows down past some 30 million elements,** when they're removed or added at the front of the array.

These take more memory:

- **Popping an array, or shrinking it in small steps, keeps its memory.** It's only given back when a single resize or removal cuts over half of the cells.
- **Early distant writes can keep an array sparse.** If you write at index 1,000 and at a billion, and then at each index in order from 0, nearly all of the array can end up in the hash table. With 20 million bytes, that took 4.3 seconds and 336 MB, against 0.024 seconds and 21 MB without the two early writes.

## What's proved
`stet prove` shows that the rules below hold for every input. The proofs cover arrays in every form, the sites, collections, and these methods of `Machine`: `new_array`, `get`, `set`, `length`, `slice`, `splice`, `fill`, `find`, `sort`, `keep`, `release` and `collect`. They don't cover the code that runs a script, and they say nothing of time, of panics, or of whether a call ends.

### Elements
- A write stores exactly the value and type that it's given, and every other index reads as it did, so a gap stays a gap and a zero stays a zero. That holds as the array is converted, gets gaps, goes sparse or turns dense.
- Pushing, popping and resizing change only what they should, and none of these changes another array.

### Storage and sites
- Setting, pushing, popping or resizing only changes the storage of an array's cells if an element in them wouldn't fit the old one. The new one is the narrowest that holds the cells' elements from before and after, except that floats give way to ints, and not bytes, if the array's site has learned ints.
- A write that skips more than 64 indexes past the last element adds no cells, converts none, and doesn't stretch a window toward itself. One into the middle of a gap, over 64 past the last cell, adds at most 4 cells for each outlier.
- Whatever is done to it, an array has at most 8 cells for each element, plus 64, and its window has at most 16 for each outlier. These limits count cells, and not bytes.
- An array belongs to the site that it's created for, and no store or collection changes that. When a write, a splice, a fill or a sort turns its cells into ints or mixed, that site's storage becomes at least that wide, and nothing narrows it again.
- A new empty array starts with its site's storage. So does one that a batch makes from values that fit that storage, with no conversion. Once a site has learned ints, no setting, pushing, popping or resizing takes one of its arrays back to bytes.

### Operations on a range
- A slice, a splice or a fill puts every element at its index with its exact value and type, leaves every gap a gap, and gives the right length, even when an array is spliced into itself. So do a script's insert and remove.
- A find gives the lowest index whose value is equal, or a gap if there's none. A sort leaves its range with each element as many times as before, and the gaps last.
- A splice, a fill, a find or a sort changes nothing else in that array or any other, and frees none. A slice leaves its source and the kept arrays as they were.

### Loops and batches
- Each step of a loop finds the nearest element ahead, or behind in a backward loop, with its exact value.
- Whatever its passes `set`, in any array, a loop visits no index twice, and misses no element that stays at its index throughout. If it changes nothing, a backward loop sees a forward one's indexes and values in the opposite order.
- For a loop that moves elements, only each step is proved. It goes on by index, so it can miss an element or see it twice. A forward loop that removes its own element misses the next, and a backward loop that inserts below its place misses the one that moves up to it.
- A batch finds a loop's next elements with none left out, and reads exactly the elements and lengths that its passes ask for.
- One statement's stores in a batch leave the same elements as they would one pass at a time, given which of the passes make them. Adding to many elements at once, as in counting keys, gives the sums that single additions would.

### Freeing arrays
- A collection spares the kept arrays, those that it's told are in use, and any array that's held by one which it spares. It changes none of them.
- Creating an array leaves every other one as it was, apart from any collection that comes with it. `keep` and `release` count exactly.

### What the host is refused
- `new_array`, `get`, `set`, `length`, `keep`, `release`, `slice`, `splice`, `fill` and `find` refuse just the arrays, values, indexes and ranges that aren't valid. Besides those, `release` refuses an array that isn't kept, `splice` a length that would overflow, and `fill` over 2^56 elements. An array or a text from another machine may pass as valid.
- `sort` refuses a bad array or range too.
- A refused `new_array`, `set` or `keep` changes nothing, and a refused operation on a range leaves every array as it was.

## What's only tested
`stet test` runs the tests. Many of them compare the machine with a *plain version*, which is a simple interpreter that keeps its arrays in hash maps.

### Running scripts
- Loading and calling are only tested, including that a script makes the right calls on its arrays and takes the right steps in its loops. Random programs are compared with the plain version, and so are large functions that call themselves and each other.
- The limit on nesting is tested with random nests of every kind of statement and expression on either side of it.
- Texts and the methods `elements`, `layout`, `sites` and `array_count` are only tested, and so is that no call panics or runs forever.

### Storage and sites
- What's proved of widening and of distant writes is for one write at a time. Only tests show that batches and operations on a range widen no more than needed, and go sparse and turn dense at the thresholds.
- Tests show that an operation on a range converts an array at most once, that a slice's site learns, and that a distant fill turns an array dense just when its loop would.
- Tests show that a site's later arrays skip a conversion over their whole life, and that the hash table's storage is no wider than its values have needed.

### Operations on a range
- Which values a find counts as equal, the order that a sort gives, which elements a sort refuses, and which fault comes first are only tested. Random operations on arrays of every form are compared with the plain version's.

### Batches
- Which loops are batched, their arithmetic and conditions, whether their stores can safely be reordered, and how far a batch moves its loop are only tested.
- The tests in tests/batches/ compare loops with the same machine run one instruction at a time, down to faults, layouts and what the sites learn. They try random loops, any three of nine kinds of statement on one array, loops that pass arrays from one variable to another, and loops on arrays that share a site.
- Random loops whose passes depend on each other through an array show that batches lose at most one pass in 16, beyond those that they gain.

### Freeing arrays
- Tests show that a collection in the middle of a script spares what the script holds, and not what its expressions have finished with.
- They also show that dropped arrays of any form are freed in good time, even in a batched loop, and that a freed array is never mistaken for a later one.

### Time and memory
The checks in checks/ measure a built program. `stet test --scripts` runs them, apart from the few that slow/checks.sh does. To run the checks of one rule, give its name:

```sh
python3 checks/run.py checks/main.stet write_cost_is_steady
```

| Name | The rule that it checks | File |
|-|-|-|
| `storage_is_narrow` | An array takes about the memory that its storage needs. | storage.stet |
| `gaps_take_no_memory` | A sparse array's memory follows its elements. | storage.stet |
| `garbage_is_freed` | Dropped arrays, literals and slices don't pile up. | garbage.stet |
| `write_cost_is_steady` | A write costs about the same however long its array is. One of its cases is slow. | writes.stet |
| `loop_passes_gaps_freely` | A loop's step costs about the same however many gaps it passes. | loops.stet |
| `range_spans_gaps_freely` | An operation on a range costs about the same however many gaps it spans. | ranges.stet |
| `append_costs_what_is_added` | Adding at the end costs only what's added. | ranges.stet |
| `range_keeps_up_with_its_loop` | On 1,000 or a million elements with no gaps, an operation on a range keeps up with its loop. This one is slow. | contests.stet |
| `find_stops_at_its_match` | A find's time doesn't depend on what lies past its match. | finds.stet |
| `skipped_code_is_free` | A call doesn't pay for code that it skips. | calls.stet |
| `faults_are_prompt` | A fault doesn't wait long for work that would have come after it. | batches.stet, running_totals.stet |
| `batches_grow` | A loop with long inner loops comes to run in large batches. | batches.stet, running_totals.stet |
| `useless_call_gains_nothing` | A loop whose passes depend on each other through an array is about as fast without a call as with one. Three of its cases are slow. | running_totals.stet |
