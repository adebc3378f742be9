# Reviews

## 2027-01-08, at 76e75e6
One bug, in the memory that named jobs take. I found no wrong answer or lost data, and no bug in
starting over.

### What I tried
- 50,000 random runs against a model of my own: pages of 64 to 1,024 bytes, objects that span pages,
  numbers that look like addresses, up to 600 known jobs, declarations, and three workers that write,
  collect and start over. Every field, root, placement, collection, refusal and copying write matched.
- Both README examples, in a new program that adds the package.
- Odd names for jobs, kinds and roots, extreme indexes, the largest object and the largest page.
- Thirty workers starting over on threads, after 1 to 50,000 copies each. Resident memory fell from
  6.7 GiB back to the heap's 0.9. On 3.6 GiB, 100,000 small scenarios took under 10 ms.
- Chains of ten million objects, two million roots, 2,048 kinds and 200,000 jobs.

### Bug: when jobs overlap, memory grows as the number of jobs times the heap's size
**Input.** On pages of 4,096 bytes, load a rooted table of positions, each with three numbers. Rehearse
`job 0`, `job 1` and so on, once each, from `main`. Each goes through the positions, and sets number 0 of
those for which `rng.below(2) == 0`, or `rng.below(10) == 0` for a tenth. They all draw from one
`random.new(1)`. Then arrange.

**Right answer.** NOTES.md's rule 11, from the ticket on named jobs: "Neither memory nor the time to
arrange grows as the number of jobs times the heap's size." Exact sets of writers must take some room,
but even a bit for every job and position is only 2.4 MiB in the third row, and 47 MiB in the last.

**What it did.** Doubling either the jobs or the positions about doubled the memory, or more.

| Jobs | Positions | Each writes | Snapshot | Peak memory and total time | With no names |
|-|-|-|-|-|-|
| 250 | 20,000 | half | 0.8 MiB | 131 MiB, 1 s | |
| 500 | 20,000 | half | 0.8 MiB | 395 MiB, 4 s | |
| 1,000 | 20,000 | half | 0.8 MiB | 962 MiB, 11 s | 5 MiB, 0.3 s |
| 1,000 | 40,000 | half | 1.5 MiB | 1,911 MiB, 25 s | |
| 1,000 | 396,000 | a tenth | 15 MiB | 3,519 MiB, 74 s | 49 MiB, 6 s |

That memory was still resident after `arrange`. The time goes on rehearsing, and arranging stays fast.
If all 1,000 jobs write all 20,000 positions, which is twice the writes, the peak is 6 MiB. README.md
warns that overlap costs more, but its only figure is 360 MiB. The ticket spoke of "a thousand small
jobs", while the rule has no such limit. If only small ones were meant, the rule should say so.

### Known gaps, for the owner to decide
README.md or NOTES.md names each of these. I tried them, and they could hurt a user.
- **In `tasks.isolated`, every rehearsal copies the whole heap.** README.md lists that as a moment's
  memory, but it's also time. On 0.9 GiB, 1,000 rehearsals of one write each took 517 s there, partly
  beside other work, against 0.05 s from `main`. Twenty took 11 s on an idle machine.
- **Garbage's memory is kept unless it's over half of the heap.** With two of five equal tables dropped,
  a snapshot of 1.3 GiB kept 2.2 GiB resident.

The other named gaps behave as described: a rehearsal counts the writes from before starting over, a job
that swaps its worker panics, an unrooted shared object keeps its private ones, and heaps with the same
fake randomness accept each other's Refs.

## 2027-01-08, at 083f04f
A second review, of what the first didn't try. I found no new bug. The code hasn't changed, so the bug
and the gaps above still stand.

### What I tried
- 3,000 random heaps of thousands of objects, against a layout that I worked out from the rules. They
  had pages of 64 bytes to 16 MiB, objects that end at or beside a multiple of 32,768 words, up to 9,000
  jobs, loading between rehearsals, and rehearsals that fail or start over. The links, the marked
  numbers, each object's pages, the sizes and the copying writes all matched.
- A heap of 16.25 GiB, whose addresses pass 2^31, through rehearsing, arranging, collecting and reporting.
- 2,000 workers cloned from a snapshot behind a lock, in isolated tasks on four threads. The snapshot
  was replaced while they ran, and five of them panicked on purpose. The other 1,995 kept their own data.
- A rehearsal cut off by a deadline, and 2,000 heaps made on threads, whose Refs all differed.
- Rehearsing under `tasks.within`, `tasks.map_index`, `cores.map`, `cores.each` and `parallel_each`, none
  of which copies the heap. Loading and dropping 0.8 GiB six times leaked nothing.
- Reports of five million writes, and of 50,000 workers that each have their own job.
- Copying a worker, arranging twice, forging a Ref or a Kind, and using the heap inside its own
  rehearsal. None of them compiles.
- The tests as JavaScript, and `stet prove deps` in a program that adds the package. Both pass.

### For the owner to decide
No rule plainly forbids these, and README.md doesn't warn of them, but they could hurt a user.
- **A stale Ref isn't refused by `==`, or as a Map's key.** Load a rooted account, and put its Ref in a
  `Map<Ref, Text>`. A job that gets the account from its root finds it in that Map in rehearsal. In a
  cloned worker the same code finds nothing, and gets no `Problem`. Likewise, a private object's Refs
  from before and after `collect` are unequal. Reading through the stale Ref is refused, as it should be.
- **Once any job has a name, rehearsals keep about 37 more bytes for each object that they write,** until
  `arrange` ends. That's on top of the 24 in README.md's plan for memory, and applies to unnamed
  rehearsals too. Below, one rehearsal writes all of 20 million objects of three numbers, in a heap of
  762 MiB. That plan allows for about 1,920 MiB with names.

  | The rehearsal | Its time | Peak memory, through `arrange` |
  |-|-|-|
  | Has no name | 0.7 s | 1,450 MiB |
  | Has no name, and a named job that writes nothing follows it | 0.6 s | 1,907 MiB |
  | Has no name, and that job comes first | 3.3 s | 2,623 MiB |
  | Has a name | 3.4 s | 2,623 MiB |

- **Even from `main`, each rehearsal takes time by the heap's size.** 100,000 jobs of one write each took
  0.25 s to rehearse on 20 MiB, 4.6 s on 1 GiB and 27 s on 4 GiB. A thousand took only 0.26 s on 4 GiB,
  and rule 11 limits just memory and the time to arrange.
