# morph

A script machine whose arrays hold raw bytes, integers, floats or mixed values as needed, with each creation site learning which storage to start with. It's a package for Stet programs: you build a script by calls, load it, and call its functions.

Add it with `stet add PATH/TO/THIS/FOLDER local/morph`, and then:

```stet
import local/morph { Machine }
import local/morph/script { assign, for_range, function, give_back, int, local, new_array }

fn main() {
  xs = local("xs")
  i = local("i")
  var machine = Machine.new([
    function("squares", ["count"], [
      assign("xs", new_array()),
      for_range("i", int(0), local("count"), [xs.push(i.times(i))]),
      give_back(xs),
    ]),
  ])

  for count in [10, 100, 10] {
    squares = machine.call("squares", [:int(count)])
    Console.print("{machine.get(squares, count - 1)} from {machine.layout(squares).storage.name}")
    machine.release(squares)  // An array that a call returns is kept until you release it.
  }
}
```
It prints `81 from bytes`, `9801 from ints`, and then `81 from ints`, because the site has learned.

demo/main.stet is a longer tour. Build it with `stet build demo/main.stet -o tmp/demo`.

## How arrays are stored
| Storage | Holds | Bytes for each element |
|-|-|-|
| bytes | Integers from 0 to 255 | 1 |
| ints | 64-bit integers | 8 |
| floats | 64-bit floats | 8 |
| mixed | Those, and bools, texts and arrays | 9 |

An integer never turns into a float, so an array with both is mixed. Gaps are kept in a bit set, and don't widen the storage. An array with huge gaps is *sparse*: the elements near its start keep their cells, and the far ones go in a sorted map. NOTES.md has the thresholds.

## Building a script
script.stet describes each call.

| For | Calls |
|-|-|
| Values | `int`, `float`, `bool`, `text`, `gap`, `local` |
| Arithmetic | `.plus`, `.minus`, `.times`, `.divided_by`, `.remainder` |
| Conditions | `.equals`, `.is_less_than`, `.is_at_most`, `.is_greater_than`, `.is_at_least`, `.has_type`, `both`, `either`, `negated` |
| Arrays | `new_array`, `array_of`, `.at`, `.set`, `.push`, `.pop`, `.length`, `.resize` |
| Statements | `assign`, `evaluate`, `when`, `repeat_while`, `for_range`, `for_each`, `leave_loop` |
| Functions | `function`, `call`, `give_back` |

## Running it
morph.stet describes each of a `Machine`'s methods.

| To | Calls |
|-|-|
| Load and run | `new` fails with `InvalidProgram`, and `call` with `CallFailed` |
| Work with arrays and texts | `new_array`, `get`, `set`, `length`, `elements`, `text`, `read_text` |
| See what was stored and learned | `layout`, `sites` |
| Manage memory | `keep`, `release`, `collect`, `array_count` |

Arrays that nothing can reach are freed, and using one afterward fails with `:unknown_array`. Don't pass an array or a text from one machine to another, which can't always tell. The machine isn't a sandbox: a script can run forever, or fill memory.

## Speed
Programs are compiled to register code. `stet build bench/main.stet -o tmp/bench && tmp/bench 10000000` times it on ten million elements. On a small virtual machine, that gave:

| Work | Nanoseconds for each element |
|-|-|
| Push and then sum bytes | 12 |
| The same for ints, floats or mixed values | 16 to 18 |
| Fill an array backward, and sum it | 38 |
| Write to scattered indexes up to 2^52, and sum them | 1,300 |
| Create and drop an array of three | 43 |

## What's proved
These are proved of the arrays themselves, in arrays/:
- After a write, that index reads back with exactly the value and type that were stored. Every other index, gaps included, reads as it did, whether or not the array was converted, went sparse or turned dense. No other array changes. Pushing, popping and resizing likewise change only what they should.
- A write that skips more than 64 indexes past the last element adds no cells.
- The step that a loop takes finds the first element at or after an index, in any storage, and never a gap.
- Putting a value in a cell only changes the storage if the value doesn't fit. The new storage is the narrowest that holds it and all that the old one could, or just it if there were no elements.
- When a write turns an array into ints or mixed, its site's storage becomes at least that wide, and learning never narrows it again. A new array starts with its site's storage.

## What's only tested
- The compiler, the interpreter and `Machine`'s methods, and so that a script's loop uses that step to visit each element once. Random programs are compared with a plain interpreter that keeps its arrays in hash maps.
- That freeing arrays spares every one that can be reached.
- That going sparse and dense again doesn't widen an array needlessly.
- That an array has at most 8 cells for each element, plus 64. test/large.sh also checks peak memory on large arrays.

Ids, indexes, types and integer overflow are checked as a script runs.
