# morph

A script machine whose arrays hold raw bytes, integers, floats or mixed values as needed, with each creation site learning which storage to start with. It's a package for Stet programs: you build a script by calls, load it, and call its functions.

Add it with `stet add PATH/TO/THIS/FOLDER local/morph`, and then:

```stet
import local/morph { Machine }
import local/morph/script { assign, for_range, function, give_back, int, local, new_array }

fn main() {
  xs = local("xs")
  i = local("i")
  var machine = Machine.new([
    function("squares", ["count"], [
      assign("xs", new_array()),
      for_range("i", int(0), local("count"), [xs.push(i.times(i))]),
      give_back(xs),
    ]),
  ])

  for count in [10, 100, 10] {
    squares = machine.call("squares", [:int(count)])
    Console.print("{machine.get(squares, count - 1)} from {machine.layout(squares).storage.name}")
    machine.release(squares)  // An array that a call returns is kept until you release it.
  }
}
```
It prints `81 from bytes`, `9801 from ints`, and then `81 from ints`, because the site has learned.

demo/main.stet is a longer tour. Build it with `stet build demo/main.stet -o tmp/demo`.

## How arrays are stored
| Storage | Holds | Bytes for each element |
|-|-|-|
| bytes | Integers from 0 to 255 | 1 |
| ints | 64-bit integers | 8 |
| floats | 64-bit floats | 8 |
| mixed | Those, and bools, texts and arrays | 9 |

An integer never turns into a float, so an array with both is mixed. Gaps are kept in a bit set, and don't widen the storage. The set has an index, so a loop passes a run of any length in a few steps. An array with huge gaps is *sparse*: the elements near its start keep their cells, and the far ones, its *outliers*, go in a hash table, or in a window of cells if they lie close together. NOTES.md has the thresholds. An array of up to three elements needs only its slot of 40 bytes.

## Building a script
script.stet describes each call.

| For | Calls |
|-|-|
| Values | `int`, `float`, `bool`, `text`, `gap`, `local` |
| Arithmetic | `.plus`, `.minus`, `.times`, `.divided_by`, `.remainder` |
| Conditions | `.equals`, `.is_less_than`, `.is_at_most`, `.is_greater_than`, `.is_at_least`, `.has_type`, `both`, `either`, `negated` |
| Arrays | `new_array`, `array_of`, `.at`, `.set`, `.push`, `.pop`, `.length`, `.resize` |
| Ranges of an array | `.slice`, `.splice`, `.insert`, `.remove`, `.fill`, `.find`, `.sort` |
| Statements | `assign`, `evaluate`, `when`, `repeat_while`, `for_range`, `for_each`, `for_each_backward`, `leave_loop` |
| Functions | `function`, `call`, `give_back` |

A range runs from a start to just before an end, so `xs.sort(int(0), xs.length())` sorts all of `xs`. Except in a fill, a start or an end past the length counts as the length. A negative start, or an end before the start, is the fault `:bad_range`. Each `.slice` is a creation site, and takes an optional label.

`for_each_backward` takes what `for_each` does, and goes from the highest index down. Each later pass takes the element that is then nearest below the last one's index, so use it to remove elements as you loop:

```stet
for_each_backward("i", "x", xs, [when(x.is_less_than(int(0)), [xs.remove(i, i.plus(int(1)))])])
```

A function may be nested 10,000 deep, and `Machine.new` refuses a deeper one with the mistake `:nested_too_deep`. A function's own statements are at depth 1, and every other statement or expression is one deeper than the one that directly holds it. Nothing limits a function's length, or the depth of calls as it runs.

## Running it
morph.stet describes each of a `Machine`'s methods.

| To | Calls |
|-|-|
| Load and run | `new` fails with `InvalidProgram`, and `call` with `CallFailed` |
| Work with arrays and texts | `new_array`, `get`, `set`, `length`, `elements`, `text`, `read_text` |
| Work on a range of an array | `slice`, `splice`, `fill`, `find`, `sort` |
| See what was stored and learned | `layout`, `sites` |
| Manage memory | `keep`, `release`, `collect`, `array_count` |

Arrays that nothing can reach are freed as others are created and as a script stores, though never by the host's own `get`, `set`, `splice`, `fill`, `find` or `sort`. An array from `new_array` or `slice` is kept until you release it. Using one afterward fails with `:unknown_array`. Don't pass an array or a text from one machine to another, which can't always tell. The machine isn't a sandbox: a script can run forever, or fill memory.

## Speed
Programs are compiled to register code. A loop that only calculates, reads, stores, tallies or creates arrays from literals is run in *batches* of up to 512 passes, one operation at a time. A pass that does anything else, such as a call, a pop or a fault, is run by itself. The answers are the same either way, and floats are added in the same order. A batch has fewer passes if their literals would take over about a megabyte. If they have long inner loops, batches start small and grow, so that a fault doesn't wait long for the passes after it. A backward loop always runs one pass at a time, so pushing ints and then summing them takes about three times as long with one.

A call pays only for the code that it runs, so a table or a long branch can stay in the function that seldom needs it. Past a function's first 256 or so variables and constants, not counting the constants in literals, code that isn't batched runs a few times as slowly.

`stet build load/main.stet -o tmp/load && tmp/load` times whole scripts. On a small virtual machine, that gave:

| Script | Milliseconds | Peak MB |
|-|-|-|
| Sieve the primes below 20 million | 135 | 20 |
| Multiply two 400 by 400 float matrices | 65 | 5 |
| Push, sum and drop 100 squares, 500,000 times | 173 | 1 |
| Build 3 million records, and sum a field | 170 | 147 |
| Loop over 20 million bytes as they turn to ints and then mixed | 87 | 173 |
| Tally 10 million draws from the keys below a million | 73 | 6 |
| Tally 3 million draws from a million keys that start at a billion | 31 | 6 |
| Tally 3 million draws from a million keys spread up to a trillion | 154 | 30 |

`stet build bench/main.stet -o tmp/bench && tmp/bench 5000000` times single operations:

| Work | Nanoseconds for each element |
|-|-|
| Push and then sum bytes | 2.5 |
| The same for ints, floats or mixed values | 5 to 6.5 |
| Fill an array backward, and sum it | 28 |
| Fill an array in swapped pairs, and sum it | 28 |
| Write to a million scattered indexes up to 2^52, and sum them | 125 |
| Create and drop an array of three | 43 |
| Call a function | 25 |

`stet build bench/ranges.stet -o tmp/ranges && tmp/ranges` times each operation on a range against its loop. For a million ints, on a machine about half as fast, that gave:

| Work | Nanoseconds for each element | By a loop |
|-|-|-|
| Slice | 3.5 | 7 |
| Splice onto the end | 4.5 | 5 |
| Insert at the front, and remove it again | 1.7 | 60 |
| Fill | 1.3 | 1.3 |
| Find | 1 | 2 |
| Sort, against a quicksort | 16 | 1,000 |

Filling and appending mostly wait for memory, as their loops do. Each operation also has a fixed cost of some 50 to 100 ns, so a loop can be quicker for a range of fewer than about five elements.

## What's proved
The proofs cover the arrays in every form, the heap that holds them, and these methods of `Machine`: `new_array`, `get`, `set`, `length`, `slice`, `splice`, `fill`, `find`, `sort`, `keep`, `release` and `collect`. Three things are only tested throughout:
- That a running script makes the right calls on its arrays, including the steps of its loops.
- That no call panics or runs forever, and how much time and memory it takes.
- That a batch adds cells and widens storage just as its single writes would. What's said below of a distant write, and of widening, is proved for one write at a time, and not for a batch or an operation on a range.

These are the proved rules:

- **Reading back.** A write stores exactly the value and type that it's given, and every other index reads as it did, so a gap stays a gap and a zero stays a zero. That holds as the array is converted, gets gaps, goes sparse or turns dense. Pushing, popping and resizing change only what they should, and none of these changes another array.
- **Distant writes.** A write that skips more than 64 indexes past the last element adds no cells, converts none, and doesn't stretch a window toward itself. One into the middle of a gap, over 64 past the last cell, adds at most 4 cells for each outlier. Whatever is done to it, an array has at most 8 cells for each element, plus 64, and its window at most 16 for each outlier. These count cells, and not bytes.
- **Loops.** Each step of a loop finds the nearest element ahead, or behind in a backward loop, with its exact value. Whatever its passes `set`, in any array, a loop visits no index twice, and misses no element that stays at its index throughout. If it changes nothing, a backward loop sees a forward one's indexes and values in the opposite order (engine/proved.stet).
- **Loops that move elements** still go on by index, but can miss an element or see it twice. A forward loop that removes its own element misses the next, and a backward loop that inserts below its place misses the one that moves up to it. Only each step of such a loop is proved.
- **Widening.** Setting, pushing, popping or resizing only changes the storage of an array's cells if an element in them wouldn't fit the old one. The new one is the narrowest that holds the cells' elements from before and after, except that floats give way to ints, and not bytes, if the array's site has learned ints.
- **Sites.** An array starts out belonging to the site that it's created for, and no store or collection changes that. When a change turns its cells into ints or mixed, that site's storage becomes at least that wide, and nothing narrows it again. A new empty array starts with its site's storage. So does one that a batch makes from values that fit that storage, with no conversion. Once a site has learned ints, no setting, pushing, popping or resizing takes one of its arrays back to bytes.
- **Memory.** Creating an array leaves every other one as it was, apart from any collection that comes with it. A collection spares the kept arrays, those that it's told are in use, and any array that's held by one which it spares. It changes none of them. `keep` and `release` count exactly. That a running script tells it of every array in use is only tested.
- **The host's calls.** `new_array`, `get`, `set`, `length`, `keep` and `release` refuse just the values and indexes that aren't valid, and `release` also an array that isn't kept. A refused `new_array`, `set` or `keep` changes nothing. An array or a text from another machine may pass as valid, here and in the calls on a range.
- **Ranges.** A slice, a splice or a fill puts every element at its index with its exact value and type, leaves every gap a gap, and gives the right length, in every form of array and when an array is spliced into itself. So do a script's insert and remove. A splice, a fill, a find or a sort changes nothing else in that array or any other, and frees none. A slice leaves its source and the kept arrays as they were. If a splice, a fill or a sort turns an array's cells into ints or mixed, its site learns that.
- **Finding and sorting.** A find gives the lowest index whose value is equal, or a gap if there's none. Which values count as equal is only tested. A sort leaves its range with each element as many times as before, and the gaps last. That the elements are in ascending order is only tested.
- **Faults on ranges.** The host's `slice`, `splice`, `fill` and `find` refuse just the arrays, ranges and values that aren't valid, `splice` also a length that would overflow, and `fill` over 2^56 elements. `sort` refuses a bad array or range too, but which elements it refuses is only tested. Any of the five that's refused leaves every array as it was.
- **Batches.** A batch finds a loop's next elements with none left out, and reads exactly the elements and lengths that its passes ask for. One statement's stores leave the same elements as they would one pass at a time, given which of the passes make them. Adding to many elements at once, as in counting keys, gives the sums that single additions would.

## What's only tested
- The rest of batching: which loops are batched, their arithmetic and conditions, whether their statements can safely be reordered, and how far a batch moves its loop. Random loops, of up to several batches, are compared with the same machine run one instruction at a time, down to faults, layouts and what the sites learn. So are loops of any three of nine kinds of statement on one array, loops that pass arrays from one variable to another, and loops on arrays that share a site.
- That a fault doesn't wait long for later work. test/large.sh times faults before, in and after long inner loops, against the same loops run one pass at a time.
- The compiler, the interpreter and `Machine.call`. Random programs are compared with a plain interpreter that keeps its arrays in hash maps. That includes large functions that call themselves and each other.
- That a call doesn't pay for code that it skips. test/large.sh checks the time and memory of calls that skip nine kinds of long code, in six ways.
- For operations on ranges: which fault comes first, the order that a sort gives, that storage is no wider than needed and is converted once, that a slice's site learns, and that arrays go sparse and turn dense at the thresholds, which for a distant fill is just when its loop would. Random operations on arrays of every form are compared with the plain interpreter's.
- That those operations cost the same however many gaps they span, that adding at the end costs only what's added, and that they keep up with their loops on 1,000 or a million elements. test/large.sh times the first two and checks the peak memory of dropped slices, and slow/ranges.sh times the third.
- That a find's time doesn't depend on what lies past its match. test/large.sh times that in every storage and form of array.
- The limit on nesting, with random nests of every kind of statement and expression on either side of it.
- `elements`, `layout`, `sites`, `array_count` and texts.
- That garbage of any form is freed in good time while arrays are being created or a script stores in them, even in a batched loop. test/large.sh checks the peak memory of rows that are filled and dropped, and of dropped literals.
- That a collection in the middle of a script spares what the script holds, and not what its expressions have finished with.
- That a freed array's id never comes to stand for another.
- That a site's later arrays skip a conversion over their whole life, and that the hash table's storage is no wider than its values have needed.
- That the hash table's memory is in proportion to its elements. test/large.sh checks peak memory on large arrays.
- That a write costs about the same however long its array is. test/large.sh times seven patterns of writes at two lengths, and slow/scattered.sh an eighth.
- That a loop's step costs about the same however many gaps it passes. test/large.sh times worklists, and loops across gaps in cells, a window and the hash table, in both directions and at two lengths.

Ids, indexes, types and integer overflow are checked as a script runs.
