# forkheap

A collector for workers that are cloned from one large heap. They share its simulated pages until one
writes to them. forkheap watches a rehearsal to learn which objects get written, and compacts the heap
so that those sit together and the quiet ones fill their own pages. Each worker then collects its
private objects, scanning only the shared pages that it has changed.

Add it to a program with `stet add DIR scope/forkheap`, where DIR is this folder. Then add the line
`may use Random`, indented, below its entry in your package.stet.

```stet
import scope/forkheap { Heap, Worker }

// A job finds its data through the roots, so the same code runs in the rehearsal and in the workers.
fn stamp_account(edit worker: Worker, time: Int) {
  account = worker.root("account") else panic("main sets this root")
  stamp = worker.allocate(numbers: 1)
  worker.set_number(stamp, 0, time)
  worker.set_ref(account, 0, stamp)
  worker.collect()  // The stamp survives, since the account holds it.
}

fn main() {
  var heap = Heap.new()
  heap.set_root("account", heap.allocate(heap.kind("account"), refs: 1))
  heap.set_root("rates", heap.allocate(heap.kind("rates"), numbers: 10_000))
  heap.rehearse((edit worker) => stamp_account(edit worker, 0))

  var snapshot = heap.arrange()
  var workers = List.filled_by(30, _ => snapshot.fork())
  workers.parallel_each((n, edit worker) => stamp_account(edit worker, n))
  Console.print("{snapshot.report(workers)}")
}
```
```text
30 workers, pages of 4,096 bytes
Pages shared: 20 of 21
Pages copied: 30
Copies  Kind     Fields  In rehearsal
    30  account  ref 0   written
```
A row that ends in `quiet` is a write that the rehearsal missed. demo/ is a larger example, of a bank's
reporting team: `stet build demo/main.stet -o tmp/demo && tmp/demo`.

## Naming jobs
If your workers do different jobs, name them. An object's *writers* are the jobs that wrote it in
rehearsal or declared its kind, and arranging puts objects with the same writers side by side.

```stet
import scope/forkheap { Heap, Worker }

const desks: List<Text> = ["east", "west"]

// Each desk has every other position.
fn post(edit worker: Worker, desk: Int) {
  for n in desk..1024 by 2 {
    worker.set_number(worker.root("position {n}") else panic("main sets this root"), 0, 1)
  }
}

fn main() {
  var heap = Heap.new()
  (position, ledger) = (heap.kind("position"), heap.kind("ledger"))
  for n in 0..1024 { heap.set_root("position {n}", heap.allocate(position, numbers: 3)) }
  heap.set_root("ledger", heap.allocate(ledger, numbers: 1))

  for desk, name in desks { heap.rehearse((edit worker) => post(edit worker, desk), job_name: name) }
  heap.declare_writes(ledger, job_name: "audit")

  var snapshot = heap.arrange()
  var workers = desks.map(name => snapshot.fork_for(name))
  workers.parallel_each((desk, edit worker) => post(edit worker, desk))

  // A worker may still write anything. Its job only shows in reports.
  workers[1].set_number(workers[1].root("ledger") else panic("it's set above"), 0, 1)
  Console.print("{snapshot.report(workers)}")
}
```
```text
2 workers, pages of 4,096 bytes
Pages shared: 0 of 9
Pages copied: 9
Copies  Job   Kind      Fields    In rehearsal
     4  east  position  number 0  written
     4  west  position  number 0  written
     1  west  ledger    number 0  other job
```
With no names, each desk would copy 8 pages of positions. `other job` means that the object has writers,
and the worker's job isn't among them. Each of a report's `writes` has its worker's `job`, and its
`in_rehearsal()` is `:quiet`, `:other_job` or `:written`.

A name is any text, compared exactly, and there's no limit on the number of jobs. An empty name means no
name, and all that's rehearsed or declared with no name counts as one more job.

## The calls
An object is a fixed count of references and a fixed count of 64-bit numbers.

| On | Call | What it does |
|-|-|-|
| Heap | `new(page_size)` | Makes an empty heap. Pages are 4,096 bytes, or a power of two from 64 bytes to 1 GiB. |
| | `kind(name)`, `allocate(kind, refs, numbers)` | Makes an object. Reports describe it by its kind. |
| | `rehearse(job, job_name)` | Runs the job in a throwaway worker, and notes what it writes. A job's rehearsals add up. The name is optional. |
| | `declare_writes(kind, job_name)` | Counts every object of the kind, loaded before or after, as written by the job. The name is optional. |
| | `arrange()` | Drops what no root leads to, compacts the rest, and returns a Snapshot. |
| Heap, Worker | `number`, `set_number`, `ref`, `set_ref` | Reads or writes a field. `number_count` and `ref_count` say how many there are. |
| | `root(name)`, `set_root(name, ref)` | Names an object, which keeps it alive. |
| Snapshot | `fork()` | Clones a Worker. Workers can run on different threads. |
| | `fork_for(job_name)` | Clones a Worker for a job. A name that was never rehearsed or declared fails with `:unknown_job`. |
| | `report(workers)` | Returns the pages shared, the pages copied, and the write that caused each copy. |
| | `pages_of(ref)`, `bytes()` | Says where a shared object lies, or how large the snapshot is. |
| Worker | `allocate(refs, numbers)` | Makes a private object. |
| | `collect()` | Frees the private objects that no root or shared object leads to. It runs only when you call it. |
| | `start_over()` | Undoes the worker's writes and its changes to roots, and frees its copied pages and private objects. It keeps its job. |
| | `private_bytes()`, `pages_copied()`, `report()` | Says what this worker costs. |

**A `Ref` doesn't keep its object alive, and goes stale when objects move.** `arrange` moves them all,
and `collect` moves that worker's private ones. Get a new Ref from a root or a field. A stale Ref,
another worker's private one, another heap's, or a field that doesn't exist fails with a `Problem`.

**To run one scenario after another in a worker, call `start_over()` between them.** The worker then
reads and reports just what a new one would. Refs to shared objects last, so look up your tables once.
Refs to private objects go stale. In a rehearsal, what every scenario wrote counts as written.

A heap can have 2,048 kinds, and an object 67,108,863 references and as many numbers. The package's
only port is `Random`, which `Heap.new` uses to tell one heap's Refs from another's. Heaps that are
given the same fake randomness may confuse their Refs.

## Comparing Refs
**Two Refs that a worker accepts are equal exactly when they mean the same object, and a Ref that it
refuses equals none that it accepts.** Comparing never fails with a `Problem`, so a map whose keys have
gone stale just finds nothing.

**Careful: Refs from loading still work in a rehearsal, but not in a cloned worker.** A map that you fill
while loading will pass its rehearsal, and then find nothing in the workers.

To serve all of a snapshot's workers, build the map after arranging, from any one of them. They have the
same Refs to shared objects, and those last through `collect` and `start_over`. A private object's Ref
is one worker's own, and lasts through neither.

```stet
import scope/forkheap { Heap, Ref, Worker }

const names: List<Text> = ["Ada", "Grace"]

fn find_owners(worker: Worker) -> Map<Ref, Text> {
  Map.of(names, name => (worker.root(name) else panic("main sets this root"), name))
}

fn owner_of_largest(worker: Worker, owners: Map<Ref, Text>) -> Text {
  owners[worker.root("largest") else panic("main sets this root")]
}

fn main() {
  var heap = Heap.new()
  for name in names { heap.set_root(name, heap.allocate(heap.kind("account"), numbers: 1)) }
  heap.set_root("largest", heap.root("Grace"))

  // A rehearsal needs a map of its own, since arranging moves the accounts.
  heap.rehearse((edit worker) => Console.print(owner_of_largest(worker, find_owners(worker))))

  var snapshot = heap.arrange()
  workers = List.filled_by(30, _ => snapshot.fork())
  owners = find_owners(workers[0])
  for worker in workers { Console.print(owner_of_largest(worker, owners)) }  // Each prints Grace.
}
```

## Speed
`stet build bench/main.stet -o tmp/bench && tmp/bench 4096` runs the demo's job on 4 GiB. On four cores:

| Stage | Time |
|-|-|
| Load 21 million objects | 5 to 10 s |
| Rehearse | 2 to 4 s |
| Arrange | 3 to 4 s, or 15 to 17 s for a random graph of 67 million objects |
| Clone 30 workers | under 10 ms |
| Collect a worker that has 392,000 live private objects | under 10 ms |

Each worker copies 3,065 pages, against 392,235 without arranging. The bank's run peaks at 5.6 GiB, in
the rehearsal, which copies pages as an unarranged worker would. The benchmark then reaches 6.4 GiB as it
loads the random graph, for which it keeps 1.5 GiB of Refs.

`stet build bench/jobs.stet -o tmp/jobs && tmp/jobs 4096` measures named jobs on 4 GiB, with 20 million
securities and 396,000 positions. Each pair of figures is with no names, and then with them.

| Jobs | Workers | Pages copied | Rehearse | Arrange |
|-|-|-|-|-|
| Daily, and month end, which writes 4 million securities | 30 daily | 6,123,300 → 92,790 | 2.1 s → 2.2 s | 2.1 s → 3.8 s |
| 30 desks | One each | 92,790 → 3,122 | 1.2 s → 1.4 s | 1.6 s → 1.8 s |
| 1,000 desks | One each | 395,850 → 4,065 | 0.7 s → 0.8 s | 1.6 s → 1.8 s |

Starting over takes time by what the worker changed. Measured by hand on 4 GiB, it takes under 1 µs
after a scenario that copied one page, under 10 µs after 1,000, and about 20 ms after all million.

### What rehearsals cost
A rehearsal that follows another, with no loading between them, takes time by what its job does. Reading
the heap or declaring writes isn't loading. 100,000 rehearsals of one write each take 0.1 s, on 20 MiB
or on 4 GiB. These costs are left:
- The first rehearsal after loading may make a page table, of 4 bytes a page, which is kept until
  `arrange`. That takes under 1 ms on 4 GiB.
- **In an isolated task or a pool's task, Stet copies the whole heap each time it's frozen or unfrozen.**
  The first rehearsal after loading makes one copy, and loading again makes another. `arrange` makes one,
  or two straight after a rehearsal. Each takes about 0.3 s for a GiB, and holds the heap twice for that
  moment. So do all of the loading there before you rehearse. From `main`, nothing is copied.
- Once a named job has written an eighth as much again, that rehearsal also sorts all that it wrote.

### Planning for memory
Allow for these, beside the heap and the pages that a rehearsal copies. They were measured by hand.
- Arranging moves the quiet objects in place, but holds the written ones twice for a moment. One write
  makes a whole object written, so a heap of a few large, written tables needs twice its size.
- Arranging's marks take 1/16 of the heap's size, and noting what's written up to 1/64.
- Arranging gives the garbage's memory back only if that was more than half of the heap.

If any job has a name, add these. They hold however large the jobs are, and however they overlap.

| For each | Memory | Held |
|-|-|-|
| Job | About 250 bytes, its name, and 8 bytes for each kind that it declares | As long as the snapshot |
| Object that a named job wrote, counted once for each such job | 4 bytes, or up to 6 if the job is rehearsed in small parts | Until `arrange`, or for a group's first object, as long as the snapshot |
| Written object, rehearsed or declared | 24 bytes | In `arrange` |
| Group of objects with the same writers | About 100 bytes | In `arrange`, and then the snapshot keeps 24 |
| 64 bytes of the heap | Up to 2 bytes | Until `arrange` ends |

Comparing the writers also takes 16 bytes for each rehearsed object, and 16 more for each of its writers,
up to 12 of them among a thousand jobs. That's freed before the written objects are held twice, so allow
for just the larger of the two. As a named rehearsal ends, it briefly takes up to 32 bytes for each
object that its job has written.

So a large job costs by its size, even if another writes the same objects: thirty that each write 20
million take 2.2 GiB. Declaring their kind instead costs a job nothing for each object. Arranging takes
time by the same count of writes, and a little more for each doubling of the number of jobs.

| Heap | Named jobs | Peak | Rehearse | Arrange |
|-|-|-|-|-|
| 20,000 positions, 0.8 MiB | 1,000 that each write a random half | 49 MiB | 0.9 s | 0.7 s |
| 396,000 positions, 15 MiB | 1,000 that each write a random tenth | 269 MiB | 9 s | 6 s |
| 20 million positions, 762 MiB | One that writes them all | 1,898 MiB, or 1,450 with no name | 1.1 s | 4.5 s |
| 20 million securities, 4 GiB | 1,000 desks that each declare them all | 8.6 GiB | 0.8 s | 8 s |

## What's proved
- **Collecting** never copies a shared page. It keeps every private object that a root or a shared
  object leads to, and every chain of references from those reads the same numbers afterward. In a
  copied page it changes only the references to private objects.
- **Arranging** keeps every root, and every chain of references from one ends at an object with the
  same kind, counts and numbers, however jobs are named. No two objects overlap.
- **No object that a job wrote or declared shares a page with a quiet one.** A rehearsal's worker notes
  exactly the shared objects that it writes. They count as written by that job and no other, even if the
  rehearsal fails. A declaration affects only its own kind and job, and a refused one changes nothing.
- **Written objects with the same writers lie side by side,** with no other object between them, and
  there's no gap between any two groups.
- **No call on a worker changes the memory that the workers share,** and a new worker reads exactly
  what the snapshot has, with or without a job. Cloning is refused only for a name that the snapshot
  doesn't have.
- **Starting over** leaves a worker as it was cloned. Every field and root reads as in the snapshot, and
  it has the same job, no private object, no copied page and no write to report. It still accepts its
  Refs to shared objects, and refuses its earlier private ones. In a rehearsal, its earlier writes still
  count.
- **A new object** has the kind and the fields that were asked for, all empty or 0, and changes no other
  object. It's refused only for a count out of range or another heap's kind. While loading, only
  `set_root` changes a root, and only `set_number` and `set_ref` change an object.
- **A write** changes its own field and no other word. It copies that field's page if the page was still
  shared, and no other, so a write to a private object copies none. No other call copies a page.
- **A report** has the right counts of pages shared and copied, for a worker or a team. For each copy it
  names the worker, its job, the page, and the object, kind and field of the write that caused it.
- **A Ref** is refused exactly when it's stale or another's, and a refused write changes nothing. No
  two rehearsals or workers of a heap accept each other's private Refs. A Ref that's accepted reaches
  only its own object's fields.
- **Comparing Refs:** two that a worker accepts are equal exactly when they mean the same object, and one
  that it refuses equals none that it accepts. A Ref to a shared object means that object in all of a
  snapshot's workers, and a rehearsal's worker accepts the Refs from loading.

A heap or a worker is *sound* if its objects don't overlap, and every root and reference leads to an
object or is empty. memory.stet defines that, and moves.stet defines moving objects unharmed. paths.stet
shows that such a move leaves every chain of references reading the same.

### Where the proofs stop
- They're about calls that return. Nothing proves that a call ends, or that it doesn't panic.
- Each is about one call, and many assume a sound heap or worker, and Refs that point at its objects.
  It's proved that a new heap is sound, that each call keeps it so, and that `allocate`, `root` and `ref`
  return only such Refs. But no claim joins those steps over a whole program, or over a rehearsal's job,
  which is your code.
- Heaps are told apart by a random 63-bit number, and workers by that number plus a count. The proofs
  take it that those of different heaps never coincide. A fake `Random` whose bytes repeat, or give
  numbers close together, would break that, so give all of a test's heaps one `FakeRandom`, or none.

## What's only tested
- That garbage is freed, and the sizes that `collect`, `bytes` and `private_bytes` give.
- That a new heap starts with no kind declared. Keeping quiet objects off the written pages relies on it.
- That naming jobs doesn't change the snapshot's size.
- That the quiet objects and each group keep the order of loading, and the order of the groups.
- That a snapshot has just the names that were rehearsed or declared.
- That a rehearsal runs its job once, notes writes for all of that time, and passes on its failure.
- Which `Problem` a refused call fails with.
- The order of the writes in a team's report, each write's `was_rehearsed` and `in_rehearsal()`, and a
  report's text.
- That the calls work together. Generated runs load, rehearse and declare for several jobs with more
  loading between and after, arrange, work and start over, with calls that should be refused mixed in.
  They're compared with a plain model, in which every worker is a full copy.
- That a worker's memory and the time of a collection don't grow with what it shares, apart from its
  page table, which has 4 bytes for each page.
- That starting over lets go of the worker's memory, and that its time doesn't grow with the heap.
- That names take a few bytes for each object that a job wrote, for drawn sizes of heaps and jobs, and
  that the time to arrange doesn't grow as the number of jobs times the heap's size.
- That a rehearsal that follows another takes no time by the heap's size, in an isolated task or not.
- That a Map finds a Ref by an equal one, and that a report's Refs equal the worker's own.
- Threads and size: scripts run thirty workers on threads over 1 GiB, a thousand jobs over a million
  securities, a thousand that overlap, one that writes 20 million objects, 100,000 rehearsals over 4 GiB,
  100,000 scenarios over 60 million numbers, and the largest object.

A Ref's owner and age, a field's index, and the indexes and sums that the compiler can't prove are
checked at run time, on every call.
