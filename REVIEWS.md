# Reviews

## 2027-01-07, at 64a1135
I found no wrong answer, lost element or panic. I found three bugs in time and memory.

### What I tried
- 40,000 random histories of 120 steps (writes, the five operations on a range, resizes and backward loops) against a model of my own, with ties, NaNs, both zeros, self-splices and indexes up to the largest. All agreed.
- 40,000 random loops, each run as written and again with a call that stops batching. Their values, faults, layouts and sites all agreed.
- 13 small operations, each repeated 20,000 times on nine shapes of array with about 2 million elements. Only `find` slowed down with the array's length.
- Removing elements in a backward loop, in five shapes of array. Dropping large literals. Loading programs nested 9,990 and 200,000 deep inside a task.

### Bugs, worst first
The times are from a program made by `stet build`.

**1. One gap late in an array makes `find` take time in proportion to the array's length, even if the match is a few elements away.**
- Input: `xs` has 20 million bytes, all 97 except for a 10 at every 40th index. Store a gap at 19,999,998. Then find each 10 in turn, by `i = xs.find(i + 1, n, 10)`.
- Right: about as fast as with no gap, which takes 13 ms. Rule 12 says that a find's time follows the elements that it examines. A `for_each` over the same array finds them all in 35 ms.
- Seen: the right count after **162 seconds**. It took 0.35 s for 1 million bytes, and 6.3 s for 4 million. With the gap at index 0 it's quick.

**2. Removing from a run of far elements is slower than shifting them by a loop, and takes over a minute where the same run at index 0 takes a quarter of a second.**
- Input: store -1, 1, -1, 1, … at the 100,000 indexes from 1,000,000 on. Run README.md's backward loop that removes each negative number.
- Right: seconds at most. No gap lies among the elements that move. README.md says that operations on a range keep up with their loops, and the ticket that added them asked that shifting be far faster where there are no gaps.
- Seen: the right count after **74 to 84 seconds**, against 0.24 s from index 0. With 20,000 elements it took 3.8 s, against 1.4 s when the script moved each element down by `set` and then popped.

**3. A loop that creates and drops a long literal piles up hundreds of copies of it.**
- Input: 2,000 passes of `assign("ys", array_of(List.filled(100_000, float(0.0))))`. The script holds one row of 0.8 MB, or two while it makes the next.
- Right: a peak of a few times that, plus a few megabytes, by rule 11. With a `pop` of another array added to the body, the whole process peaks at 14 MB.
- Seen: a peak of **404 MB**. With rows of 10,000 (80 KB) it was 45 MB.

### For the owner to decide
The notes or the README allow each of these, but it could hurt a user.
- **Removing as you loop is very slow if the array has many gaps.** The loop of bug 2, on 100,000 elements at the even indexes, took 121 to 143 seconds. On 20,000 elements that lie 1,000 apart it took 11. Rule 12 allows that, but README.md recommends this loop, and its table gives only the cost without gaps, which is hundreds of times less.
- **A value from another machine can be taken for one of this machine's, with no fault.** Two new machines each made one array. `b.set` with a's array then overwrote an element of b's. `b.read_text` of a's text "ay" gave b's "bee".
- **One fill with a wrong end stops the host.** Filling 0..2^40 with 1 ended the process at once with "stopped: Memory". Only a fill of over 2^56 elements is a fault.
- **Arrays that were emptied by popping keep all of their memory.** A script pushed a million ints onto each of 100 arrays in turn, popped them all, and kept the empty array. It peaked at 765 MB, though it never had more than 8 MB of elements.

## 2027-01-07, at ad3755d
A second look, at what the review above left out. I found no wrong value, lost element or panic. I found one bug in the cost of calls, and one in storage. The three bugs above are still open, and I didn't run them again.

### What I tried
I added the package to a new project, as README.md says, and its example printed what it should.
- 60,000 random programs of eight calls each, run as written, with batching stopped, and by the tests' plain interpreter. They had collections in the middle of expressions, functions with over 256 constants, four arrays from one site, tallies, inner loops, overflows and indexes up to the largest. Values agreed in all three, and faults, layouts and sites in the first two.
- 8,400 repeated cycles of two to five small operations, on twelve shapes of array with half a million elements, several of them right at a threshold. None kept paying for a change of form: the slowest cycle took 34 microseconds.
- Sorting 2 million bytes, ints, floats or mixed numbers in nine patterns, with many ties. All came out in order, each in under a second.
- Loading 100,000 statements inside 9,000 loops or branches, a chain of 5 million arrays, and dropping sparse slices and arrays that hold themselves. All were fine.

### Bugs, worst first
The times are from a program made by `stet build`.

**1. Each call takes time and memory for all of the constants in its function, even those in a branch that it doesn't take.**
- Input: a function that builds a lookup table on first use, where `entries` is the 65,536 integers from 1,000 up. A script calls it 5 million times with the same `xs`, and sums the answers.
  ```stet
  function("look", ["xs", "i"], [
    when(xs.length().equals(int(0)), [xs.splice(int(0), int(0), array_of(entries))]),
    give_back(xs.at(i)),
  ])
  ```
- Right: under a second, since the literal is evaluated once. README.md gives 25 ns for a call, and says that nothing limits a function's length. With the literal moved to a function of its own, the same script takes 0.35 s.
- Seen: the right sum after **111 seconds**.
- Recursion pays in memory. A function that calls itself 100,000 deep, and has a literal of 1,000 different integers in its base case only, peaked at **868 MB**. With the literal moved out, it stayed under 15.

**2. When two empty arrays come from a site that has learned floats, a batched loop can give one the wrong storage.** Its values are right.
- Input: `make` gives back `new_array()`. Run `call("make").push(float(0.5))`, and then assign `xs` and `ys` each a `call("make")`. Then run `for_range("i", int(0), int(1000), [xs.push(i), ys.push(int(1))])`.
- Right: `ys` is in bytes, by rule 5. It only holds 1s, and gets its first in pass 0, while the site doesn't learn ints until pass 256. It is in bytes if the body also has a call, which stops batching.
- Seen: `ys` is in **ints**, at eight times the memory. With 100 million passes the process peaked at 1,529 MB, against 860.
- It goes wrong the other way too. With the body `[when(i.is_at_least(int(300)), [ys.push(int(1))]), xs.push(i)]`, the site has learned ints before `ys` gets an element, so rule 5 asks for ints. Unbatched it's in ints, and batched it's in bytes.

### For the owner to decide
The notes allow both of these, but they could hurt a user.
- **Two early writes can send nearly all of a gapless array to the hash table.** Store 1 at index 1,000 and at a billion, and then at each index from 0 to 19,999,999 in order. That left 1,000 cells and 19,999,001 outliers, and took 4.3 s and 336 MB. Without the two early writes it took 0.024 s and 21 MB. With only the one at a billion, it took 1.3 s and 21 MB.
- **Resizing in steps keeps an array's memory, as popping does.** A script filled each of 100 arrays with a million ints, and cut it to six tenths of its length until 10 or fewer were left. It peaked at 763 MB. Cutting to four tenths each time, it stayed under 15. NOTES.md says that resizing to less than half gives memory back, which holds only if one resize does that.
