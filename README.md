# forkheap

forkheap is for a program that loads a lot of data once, and then has many workers use it. The workers
share the data's memory, which is divided into simulated pages, and a worker gets its own copy of a page
only when it writes to it. If the objects that get written are scattered, each worker copies most of the
pages. forkheap moves those objects together beforehand, so that each worker copies only a few.

## How to use it
1. **Load a heap** with objects. An object has a fixed count of references to other objects, and a fixed
   count of 64-bit numbers. It also has a *kind*, such as "account", by which reports describe it. Give
   some of the objects names, which are called *roots*. Workers find all of the data by starting from those.
2. **Rehearse the job** that the workers will do. A *rehearsal* runs it once in a throwaway worker, and
   discards its changes. An object that it wrote to, even once, is *written*. The others are *quiet*.
3. **Arrange the heap.** That drops the objects that no root leads to, and puts the written ones on pages
   apart from the quiet ones. The result is a *snapshot*, which never changes.
4. **Clone workers** from the snapshot. Each sees only its own writes. It can also make *private* objects,
   and *collect* them, which frees those that it no longer needs without copying any shared page.
5. **Read the report,** which says how many pages the workers copied, and which writes were to blame.

To add the package to your program, run `stet add DIR scope/forkheap`, where DIR is this folder. Then add
the line `may use Random`, indented, below its entry in your package.stet. Put this in src/main.stet, and
run it with `stet run src/main.stet`:

```stet
import scope/forkheap { Heap, Worker }

// A job finds its data through the roots, so the same code runs in the rehearsal and in the workers.
fn stamp_account(edit worker: Worker, time: Int) {
  account = worker.root("account") else panic("main sets this root")
  stamp = worker.allocate(numbers: 1)
  worker.set_number(stamp, 0, time)
  worker.set_ref(account, 0, stamp)
  worker.collect()  // The stamp survives, since the account holds it.
}

fn main() {
  var heap = Heap.new()
  heap.set_root("account", heap.allocate(heap.kind("account"), refs: 1))
  heap.set_root("rates", heap.allocate(heap.kind("rates"), numbers: 10_000))
  heap.rehearse((edit worker) => stamp_account(edit worker, 0))

  var snapshot = heap.arrange()
  var workers = List.filled_by(30, _ => snapshot.fork())
  workers.parallel_each((n, edit worker) => stamp_account(edit worker, n))
  Console.print("{snapshot.report(workers)}")
}
```
```text
30 workers, pages of 4,096 bytes
Pages shared: 20 of 21
Pages copied: 30
Copies  Kind     Fields  In rehearsal
    30  account  ref 0   written
```
Each worker copied just the page that holds the account. A row that ends in `quiet` would be a write that
the rehearsal missed. For a larger example, of a bank's reporting team, run
`stet build demo/main.stet -o tmp/demo && tmp/demo` in this folder.

## Two warnings
**A `Ref`, which is how your code refers to an object, goes stale when objects move.** `arrange` moves
them all, and `collect` moves that worker's private ones. A Ref doesn't keep its object alive either. So
get a new one from a root or a field afterward. A call that's given a stale Ref fails with a `Problem`.
Take most care with Refs from loading, which still work in a rehearsal, but not in a cloned worker.

**In an isolated task or a pool's task, finish loading before you rehearse.** There, Stet copies the whole
heap whenever you switch from loading to rehearsing, or back. `arrange` copies it too, and does so twice
if it comes straight after a rehearsal. Each copy takes about 0.3 s for a GiB, and holds the heap twice
for that moment. Reading the heap or declaring writes isn't loading. From `main`, nothing is copied.

## Naming jobs
If your workers do different jobs, give each job a name when you rehearse it. For a job that you can't
rehearse, you can *declare* that it writes every object of some kind. An object's *writers* are the jobs
that wrote it in rehearsal or declared its kind. Arranging puts objects with the same writers side by
side, in a *group*, so a worker copies few pages of other jobs' objects.

```stet
import scope/forkheap { Heap, Worker }

const desks: List<Text> = ["east", "west"]

// Each desk has every other position.
fn post(edit worker: Worker, desk: Int) {
  for n in desk..1024 by 2 {
    worker.set_number(worker.root("position {n}") else panic("main sets this root"), 0, 1)
  }
}

fn main() {
  var heap = Heap.new()
  (position, ledger) = (heap.kind("position"), heap.kind("ledger"))
  for n in 0..1024 { heap.set_root("position {n}", heap.allocate(position, numbers: 3)) }
  heap.set_root("ledger", heap.allocate(ledger, numbers: 1))

  for desk, name in desks { heap.rehearse((edit worker) => post(edit worker, desk), job_name: name) }
  heap.declare_writes(ledger, job_name: "audit")

  var snapshot = heap.arrange()
  var workers = desks.map(name => snapshot.fork_for(name))
  workers.parallel_each((desk, edit worker) => post(edit worker, desk))

  // A worker may still write anything. Its job only shows in reports.
  workers[1].set_number(workers[1].root("ledger") else panic("it's set above"), 0, 1)
  Console.print("{snapshot.report(workers)}")
}
```
```text
2 workers, pages of 4,096 bytes
Pages shared: 0 of 9
Pages copied: 9
Copies  Job   Kind      Fields    In rehearsal
     4  east  position  number 0  written
     4  west  position  number 0  written
     1  west  ledger    number 0  other job
```
With no names, each desk would copy 8 pages of positions. `other job` means that the object has writers,
and the worker's job isn't among them. Each of a report's `writes` has its worker's `job`, and its
`in_rehearsal()` is `:quiet`, `:other_job` or `:written`.

A name is any text, compared exactly, and there's no limit on the number of jobs. An empty name means no
name, and all that's rehearsed or declared with no name counts as one more job.

## The calls
| On | Call | What it does |
|-|-|-|
| Heap | `new(page_size)` | Makes an empty heap. Pages are 4,096 bytes, or a power of two from 64 bytes to 1 GiB. |
| | `kind(name)`, `allocate(kind, refs, numbers)` | Makes an object. Reports describe it by its kind. |
| | `rehearse(job, job_name)` | Runs the job in a throwaway worker, and notes what it writes. A job's rehearsals add up, even those that fail. The name is optional. |
| | `declare_writes(kind, job_name)` | Counts every object of the kind, loaded before or after, as written by the job. The name is optional. |
| | `arrange()` | Drops what no root leads to, compacts the rest, and returns a Snapshot. |
| Heap, Worker | `number`, `set_number`, `ref`, `set_ref` | Reads or writes a field. `number_count` and `ref_count` say how many there are. |
| | `root(name)`, `set_root(name, ref)` | Names an object, which keeps it alive. |
| Snapshot | `fork()` | Clones a Worker. Workers can run on different threads. |
| | `fork_for(job_name)` | Clones a Worker for a job. A name that was never rehearsed or declared fails with `:unknown_job`. |
| | `report(workers)` | Returns the pages shared, the pages copied, and the write that caused each copy. |
| | `pages_of(ref)`, `bytes()` | Says where a shared object lies, or how large the snapshot is. |
| Worker | `allocate(refs, numbers)` | Makes a private object. |
| | `collect()` | Frees the private objects that no root or shared object leads to, and never frees a shared object. It runs only when you call it. |
| | `start_over()` | Undoes the worker's writes and its changes to roots, and frees its copied pages and private objects. It keeps its job. |
| | `private_bytes()`, `pages_copied()`, `report()` | Says what this worker costs. |

A call fails with a `Problem` if it's given a stale Ref, another worker's private one, another heap's, or
a field that doesn't exist. A heap can have 2,048 kinds, and an object can have 67,108,863 references and
as many numbers. The package's only port is `Random`, which `Heap.new` uses to tell one heap's Refs from
another's.

To run one scenario after another in a worker, call `start_over()` between them. The worker then reads
and reports just what a new one would. Refs to shared objects last, so you can look up your tables once,
but Refs to private objects go stale. In a rehearsal, what every scenario wrote counts as written.

### Using Refs as keys
Two Refs that a worker accepts are equal exactly when they mean the same object, and a Ref that it refuses
equals none that it accepts. Comparing never fails with a `Problem`, so a map whose keys have gone stale
just finds nothing. **A map that you fill while loading will pass its rehearsal, and then find nothing in
the workers.**

So build the map after arranging, from any one of the snapshot's workers. They all have the same Refs to
shared objects, and those last through `collect` and `start_over`. A private object's Ref is one worker's
own, and lasts through neither.

```stet
import scope/forkheap { Heap, Ref, Worker }

const names: List<Text> = ["Ada", "Grace"]

fn find_owners(worker: Worker) -> Map<Ref, Text> {
  Map.of(names, name => (worker.root(name) else panic("main sets this root"), name))
}

fn owner_of_largest(worker: Worker, owners: Map<Ref, Text>) -> Text {
  owners[worker.root("largest") else panic("main sets this root")]
}

fn main() {
  var heap = Heap.new()
  for name in names { heap.set_root(name, heap.allocate(heap.kind("account"), numbers: 1)) }
  heap.set_root("largest", heap.root("Grace"))

  // A rehearsal needs a map of its own, since arranging moves the accounts.
  heap.rehearse((edit worker) => Console.print(owner_of_largest(worker, find_owners(worker))))

  var snapshot = heap.arrange()
  workers = List.filled_by(30, _ => snapshot.fork())
  owners = find_owners(workers[0])
  for worker in workers { Console.print(owner_of_largest(worker, owners)) }  // Each prints Grace.
}
```

## What's proved
Stet's prover has proved each of these, within the limits that follow the list.
- **Collecting** never copies a shared page. It keeps every private object that a root or a shared
  object leads to, and every chain of references from those reads the same numbers afterward. In a
  copied page it changes only the references to private objects.
- **Arranging** keeps every root, and every chain of references from one ends at an object with the
  same kind, counts and numbers, however jobs are named. No two objects overlap.
- **No object that a job wrote or declared shares a page with a quiet one.** A rehearsal's worker notes
  exactly the shared objects that it writes. They count as written by that job and no other, even if the
  rehearsal fails. A declaration affects only its own kind and job, and a refused one changes nothing.
- **Written objects with the same writers lie side by side,** with no other object between them, and
  there's no gap between any two groups.
- **No call on a worker changes the memory that the workers share,** and a new worker reads exactly
  what the snapshot has, with or without a job. Cloning is refused only for a name that the snapshot
  doesn't have.
- **Starting over** leaves a worker as it was cloned. Every field and root reads as in the snapshot, and
  it has the same job, no private object, no copied page and no write to report. It still accepts its
  Refs to shared objects, and refuses its earlier private ones. In a rehearsal, its earlier writes still
  count.
- **A new object** has the kind and the fields that were asked for, all empty or 0, and changes no other
  object. It's refused only for a count out of range or another heap's kind. While loading, only
  `set_root` changes a root, and only `set_number` and `set_ref` change an object.
- **A write** changes its own field and no other word. It copies that field's page if the page was still
  shared, and no other, so a write to a private object copies none. No other call copies a page.
- **A report** has the right counts of pages shared and copied, for a worker or a team. For each copy it
  names the worker, its job, the page, and the object, kind and field of the write that caused it.
- **A Ref** is refused exactly when it's stale or another's, and a refused write changes nothing. No
  two rehearsals or workers of a heap accept each other's private Refs. A Ref that's accepted reaches
  only its own object's fields.
- **Comparing Refs:** two that a worker accepts are equal exactly when they mean the same object, and one
  that it refuses equals none that it accepts. A Ref to a shared object means that object in all of a
  snapshot's workers, and a rehearsal's worker accepts the Refs from loading.

### Where the proofs stop
- They're about calls that return. Nothing proves that a call ends, or that it doesn't panic.
- Each is about one call. Many assume that the heap or the worker is *sound*, which means that its objects
  don't overlap, and that every root and reference leads to an object or is empty. They also assume that
  the Refs that it accepts point at its objects. It's proved that a new heap is sound, that each call
  keeps it so, and that `allocate`, `root` and `ref` return only such Refs. But no claim joins those steps
  over a whole program, or over a rehearsal's job, which is your code.
- Heaps are told apart by a random 63-bit number, and workers by that number plus a count. The proofs
  take it that those of different heaps never coincide. A fake `Random` whose bytes repeat, or give
  numbers close together, would break that, so give all of a test's heaps one `FakeRandom`, or none.

## What's only tested
Tests check these, but nothing proves them.
- That garbage is freed, and the sizes that `collect`, `bytes` and `private_bytes` give.
- That a new heap starts with no kind declared. Keeping quiet objects off the written pages relies on it.
- That naming jobs doesn't change the snapshot's size.
- That the quiet objects and each group keep the order of loading, and the order of the groups.
- That a snapshot has just the names that were rehearsed or declared.
- That a rehearsal runs its job once, notes writes for all of that time, and passes on its failure.
- Which `Problem` a refused call fails with.
- The order of the writes in a team's report, each write's `was_rehearsed` and `in_rehearsal()`, and a
  report's text.
- That the calls work together. Generated runs load, rehearse and declare for several jobs with more
  loading between and after, arrange, work and start over, with calls that should be refused mixed in.
  They're compared with a plain model, in which every worker is a full copy.
- That a worker's memory and the time of a collection don't grow with what it shares, apart from its
  page table, which has 4 bytes for each page.
- That starting over lets go of the worker's memory, and that its time doesn't grow with the heap.
- That names take a few bytes for each object that a job wrote, for drawn sizes of heaps and jobs, and
  that the time to arrange doesn't grow as the number of jobs times the heap's size.
- That a rehearsal that follows another takes no time by the heap's size, in an isolated task or not.
- That a Map finds a Ref by an equal one, and that a report's Refs equal the worker's own.
- Threads and size: scripts run thirty workers on threads over 1 GiB, a thousand jobs over a million
  securities, a thousand that overlap, one that writes 20 million objects, 100,000 rehearsals over 4 GiB,
  100,000 scenarios over 60 million numbers, and the largest object.

A Ref's owner and age, a field's index, and the indexes and sums that the compiler can't prove are
checked at run time, on every call.

## Planning for memory
These figures were measured by hand. [bench/README.md](bench/README.md) has times and peaks for whole runs.

Beside the heap itself, allow for the following.
- A rehearsal copies every page that its job writes to, and frees them when it ends. The heap isn't
  arranged yet, so that can be far more than a worker will copy.
- Arranging holds the written objects twice for a moment. One write makes a whole object written, so a
  heap of a few large, written tables needs twice its size.
- Arranging also takes 1/16 of the heap's size to work in, and remembering what's written takes up to 1/64.
- Arranging gives back the memory of the objects that it drops only if they were over half of the heap.
- Each worker takes 4 bytes for every page of the snapshot, as well as its copied pages and its private
  objects. A heap that's been rehearsed keeps 4 bytes a page too, until it's arranged.

If any job has a name, add the following. They hold however large the jobs are, and however they overlap.

| For each | Allow | For how long |
|-|-|-|
| Job | About 250 bytes, its name, and 8 bytes for each kind that it declares | As long as the snapshot |
| Object that a named job wrote, counted once for each such job | 4 bytes, or up to 6 if the job is rehearsed in small parts | Until `arrange`, or for a group's first object, as long as the snapshot |
| Written object, whether rehearsed or declared | 24 bytes | During `arrange` |
| Group | About 100 bytes | During `arrange`, and then the snapshot keeps 24 |
| 64 bytes of the heap | Up to 2 bytes | Until `arrange` ends |

Names also cause two brief peaks.
- As a named rehearsal ends, it may take 32 bytes for each object that its job has written so far.
- To form the groups, arranging takes 16 bytes for each object that was written in rehearsal, and 16 more
  for each of its writers. Among a thousand jobs, count no more than 12 writers. That memory is freed
  before the written objects are held twice, so allow for just the larger of the two.

So a large job costs memory by its size, even if another job writes the same objects. Thirty jobs that
each write 20 million objects take 2.2 GiB. If they declare those objects' kind instead, a job costs
nothing for each object.
