# Reviews

## 2027-01-07, at 64a1135
I found no wrong answer, lost element or panic. I found three bugs in time and memory.

### What I tried
- 40,000 random histories of 120 steps (writes, the five operations on a range, resizes and backward loops) against a model of my own, with ties, NaNs, both zeros, self-splices and indexes up to the largest. All agreed.
- 40,000 random loops, each run as written and again with a call that stops batching. Their values, faults, layouts and sites all agreed.
- 13 small operations, each repeated 20,000 times on nine shapes of array with about 2 million elements. Only `find` slowed down with the array's length.
- Removing elements in a backward loop, in five shapes of array. Dropping large literals. Loading programs nested 9,990 and 200,000 deep inside a task.

### Bugs, worst first
The times are from a program made by `stet build`.

**1. One gap late in an array makes `find` take time in proportion to the array's length, even if the match is a few elements away.**
- Input: `xs` has 20 million bytes, all 97 except for a 10 at every 40th index. Store a gap at 19,999,998. Then find each 10 in turn, by `i = xs.find(i + 1, n, 10)`.
- Right: about as fast as with no gap, which takes 13 ms. Rule 12 says that a find's time follows the elements that it examines. A `for_each` over the same array finds them all in 35 ms.
- Seen: the right count after **162 seconds**. It took 0.35 s for 1 million bytes, and 6.3 s for 4 million. With the gap at index 0 it's quick.

**2. Removing from a run of far elements is slower than shifting them by a loop, and takes over a minute where the same run at index 0 takes a quarter of a second.**
- Input: store -1, 1, -1, 1, … at the 100,000 indexes from 1,000,000 on. Run README.md's backward loop that removes each negative number.
- Right: seconds at most. No gap lies among the elements that move. README.md says that operations on a range keep up with their loops, and the ticket that added them asked that shifting be far faster where there are no gaps.
- Seen: the right count after **74 to 84 seconds**, against 0.24 s from index 0. With 20,000 elements it took 3.8 s, against 1.4 s when the script moved each element down by `set` and then popped.

**3. A loop that creates and drops a long literal piles up hundreds of copies of it.**
- Input: 2,000 passes of `assign("ys", array_of(List.filled(100_000, float(0.0))))`. The script holds one row of 0.8 MB, or two while it makes the next.
- Right: a peak of a few times that, plus a few megabytes, by rule 11. With a `pop` of another array added to the body, the whole process peaks at 14 MB.
- Seen: a peak of **404 MB**. With rows of 10,000 (80 KB) it was 45 MB.

### For the owner to decide
The notes or the README allow each of these, but it could hurt a user.
- **Removing as you loop is very slow if the array has many gaps.** The loop of bug 2, on 100,000 elements at the even indexes, took 121 to 143 seconds. On 20,000 elements that lie 1,000 apart it took 11. Rule 12 allows that, but README.md recommends this loop, and its table gives only the cost without gaps, which is hundreds of times less.
- **A value from another machine can be taken for one of this machine's, with no fault.** Two new machines each made one array. `b.set` with a's array then overwrote an element of b's. `b.read_text` of a's text "ay" gave b's "bee".
- **One fill with a wrong end stops the host.** Filling 0..2^40 with 1 ended the process at once with "stopped: Memory". Only a fill of over 2^56 elements is a fault.
- **Arrays that were emptied by popping keep all of their memory.** A script pushed a million ints onto each of 100 arrays in turn, popped them all, and kept the empty array. It peaked at 765 MB, though it never had more than 8 MB of elements.
