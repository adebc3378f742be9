# Benchmarks
These figures were measured by hand, on four cores.

## One job
`stet build bench/main.stet -o tmp/bench && tmp/bench 4096` runs the demo's job on 4 GiB.

| Stage | Time |
|-|-|
| Load 21 million objects | 5 to 10 s |
| Rehearse | 2 to 4 s |
| Arrange | 3 to 4 s, or 15 to 17 s for a random graph of 67 million objects |
| Clone 30 workers | under 10 ms |
| Collect a worker that has 392,000 live private objects | under 10 ms |

Each worker copies 3,065 pages, against 392,235 without arranging. The bank's run peaks at 5.6 GiB, in
the rehearsal, which copies pages as an unarranged worker would. The benchmark then reaches 6.4 GiB as it
loads the random graph, for which it keeps 1.5 GiB of Refs.

## Named jobs
`stet build bench/jobs.stet -o tmp/jobs && tmp/jobs 4096` measures named jobs on 4 GiB, with 20 million
securities and 396,000 positions. Each pair of figures is with no names, and then with them.

| Jobs | Workers | Pages copied | Rehearse | Arrange |
|-|-|-|-|-|
| Daily, and month end, which writes 4 million securities | 30 daily | 6,123,300 → 92,790 | 2.1 s → 2.2 s | 2.1 s → 3.8 s |
| 30 desks | One each | 92,790 → 3,122 | 1.2 s → 1.4 s | 1.6 s → 1.8 s |
| 1,000 desks | One each | 395,850 → 4,065 | 0.7 s → 0.8 s | 1.6 s → 1.8 s |

Arranging takes time by how many objects each job wrote, added up over the jobs, and a little more for
each doubling of the number of jobs. These are some of the costliest cases:

| Heap | Named jobs | Peak | Rehearse | Arrange |
|-|-|-|-|-|
| 20,000 positions, 0.8 MiB | 1,000 that each write a random half | 49 MiB | 0.9 s | 0.7 s |
| 396,000 positions, 15 MiB | 1,000 that each write a random tenth | 269 MiB | 9 s | 6 s |
| 20 million positions, 762 MiB | One that writes them all | 1,898 MiB, or 1,450 with no name | 1.1 s | 4.5 s |
| 20 million securities, 4 GiB | 1,000 desks that each declare them all | 8.6 GiB | 0.8 s | 8 s |

## Rehearsing and starting over
A rehearsal that follows another, with no loading between them, takes time by what its job does. 100,000
rehearsals of one write each take 0.1 s, on 20 MiB or on 4 GiB. Two things can add to that.
- The first rehearsal after loading may have to make a new table of the heap's pages, which takes under
  1 ms on 4 GiB.
- A named job keeps a sorted list of the objects that it wrote. If it's rehearsed many times, a rehearsal
  now and then sorts the whole list again. That happens once the job's new writes come to an eighth of the
  list, so the total time still goes by what the job does.

Starting over takes time by what the worker changed. On 4 GiB, it takes under 1 µs after a scenario that
copied one page, under 10 µs after 1,000, and about 20 ms after all million.
