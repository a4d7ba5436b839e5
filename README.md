# morph

A script machine whose arrays hold raw bytes, integers, floats or mixed values as needed, with each creation site learning which storage to start with. It's a package for Stet programs: you build a script by calls, load it, and call its functions.

Add it with `stet add PATH/TO/THIS/FOLDER local/morph`, and then:

```stet
import local/morph { Machine }
import local/morph/script { assign, for_range, function, give_back, int, local, new_array }

fn main() {
  xs = local("xs")
  i = local("i")
  var machine = Machine.new([
    function("squares", ["count"], [
      assign("xs", new_array()),
      for_range("i", int(0), local("count"), [xs.push(i.times(i))]),
      give_back(xs),
    ]),
  ])

  for count in [10, 100, 10] {
    squares = machine.call("squares", [:int(count)])
    Console.print("{machine.get(squares, count - 1)} from {machine.layout(squares).storage.name}")
    machine.release(squares)  // An array that a call returns is kept until you release it.
  }
}
```
It prints `81 from bytes`, `9801 from ints`, and then `81 from ints`, because the site has learned.

demo/main.stet is a longer tour. Build it with `stet build demo/main.stet -o tmp/demo`.

## How arrays are stored
| Storage | Holds | Bytes for each element |
|-|-|-|
| bytes | Integers from 0 to 255 | 1 |
| ints | 64-bit integers | 8 |
| floats | 64-bit floats | 8 |
| mixed | Those, and bools, texts and arrays | 9 |

An integer never turns into a float, so an array with both is mixed. Gaps are kept in a bit set, and don't widen the storage. An array with huge gaps is *sparse*: the elements near its start keep their cells, and the far ones, its *outliers*, go in a hash table, or in a window of cells if they lie close together. NOTES.md has the thresholds. An array of up to three elements needs only its slot of 40 bytes.

## Building a script
script.stet describes each call.

| For | Calls |
|-|-|
| Values | `int`, `float`, `bool`, `text`, `gap`, `local` |
| Arithmetic | `.plus`, `.minus`, `.times`, `.divided_by`, `.remainder` |
| Conditions | `.equals`, `.is_less_than`, `.is_at_most`, `.is_greater_than`, `.is_at_least`, `.has_type`, `both`, `either`, `negated` |
| Arrays | `new_array`, `array_of`, `.at`, `.set`, `.push`, `.pop`, `.length`, `.resize` |
| Statements | `assign`, `evaluate`, `when`, `repeat_while`, `for_range`, `for_each`, `leave_loop` |
| Functions | `function`, `call`, `give_back` |

## Running it
morph.stet describes each of a `Machine`'s methods.

| To | Calls |
|-|-|
| Load and run | `new` fails with `InvalidProgram`, and `call` with `CallFailed` |
| Work with arrays and texts | `new_array`, `get`, `set`, `length`, `elements`, `text`, `read_text` |
| See what was stored and learned | `layout`, `sites` |
| Manage memory | `keep`, `release`, `collect`, `array_count` |

Arrays that nothing can reach are freed, and using one afterward fails with `:unknown_array`. Don't pass an array or a text from one machine to another, which can't always tell. The machine isn't a sandbox: a script can run forever, or fill memory.

## Speed
Programs are compiled to register code. A loop that only calculates, reads, stores, tallies or creates arrays from literals is run in *batches* of up to 512 passes, one operation at a time. A pass that does anything else, such as a call, a pop or a fault, is run by itself. The answers are the same either way, and floats are added in the same order.

`stet build load/main.stet -o tmp/load && tmp/load` times whole scripts. On a small virtual machine, that gave:

| Script | Milliseconds | Peak MB |
|-|-|-|
| Sieve the primes below 20 million | 135 | 20 |
| Multiply two 400 by 400 float matrices | 65 | 5 |
| Push, sum and drop 100 squares, 500,000 times | 173 | 1 |
| Build 3 million records, and sum a field | 170 | 145 |
| Loop over 20 million bytes as they turn to ints and then mixed | 87 | 173 |
| Tally 10 million draws from the keys below a million | 73 | 4 |
| Tally 3 million draws from a million keys that start at a billion | 31 | 4 |
| Tally 3 million draws from a million keys spread up to a trillion | 154 | 30 |

`stet build bench/main.stet -o tmp/bench && tmp/bench 5000000` times single operations:

| Work | Nanoseconds for each element |
|-|-|
| Push and then sum bytes | 2.5 |
| The same for ints, floats or mixed values | 5 to 6.5 |
| Fill an array backward, and sum it | 28 |
| Write to a million scattered indexes up to 2^52, and sum them | 125 |
| Create and drop an array of three | 43 |
| Call a function | 25 |

## What's proved
These are proved of the arrays themselves, in arrays/, for changes that are made one element at a time:
- In an array that's stored without gaps, a write that leaves none reads back with exactly the value and type that were stored. Every other index reads as it did, whether or not the array was converted.
- The cells of an array that has gaps store or remove just the one element, exactly, and keep every other gap a gap. Choosing between the cells and the outliers, and moving elements between them, is only tested.
- Setting, pushing, popping and resizing change no other array.
- Putting a value in one of those cells only changes the storage if the value doesn't fit. The new storage is the narrowest that holds it and all that the old one could, or just it if there were no elements.
- When one of those four changes turns an array into ints or mixed, its site's storage becomes at least that wide, and learning never narrows it again. A new empty array starts with its site's storage.

## What's only tested
The hash table and the window that hold outliers aren't proved, so neither is what rests on them. The first three of these are stated as `tested` claims, and arrays are also compared with a hash map.
- That any write, push, pop or resize changes only what it should, as an array gets gaps, goes sparse or turns dense.
- That a write that skips more than 64 indexes past the last element adds no cells. A plain test checks that it doesn't stretch a window.
- That the step that a loop takes finds the first element at or after an index, in any storage, and never a gap.
- Batches, including their reads, stores and creations of many elements at once. Random loops are compared with the same machine run one instruction at a time, down to faults, layouts and what the sites learn.
- The compiler, the interpreter and `Machine`'s methods, and so that a script's loop visits each element once. Random programs are compared with a plain interpreter that keeps its arrays in hash maps.
- That freeing arrays spares every one that can be reached.
- That an array with no gaps, or one that goes sparse and dense again, isn't widened needlessly.
- That an array has at most 8 cells for each element, plus 64, and a window at most 16 for each outlier. test/large.sh also checks peak memory on large arrays.

Ids, indexes, types and integer overflow are checked as a script runs.
