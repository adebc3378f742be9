# forkheap

A collector for workers that are cloned from one large heap. They share its simulated pages until one
writes to them. forkheap watches a rehearsal to learn which objects get written, and compacts the heap
so that those sit together and the quiet ones fill their own pages. Each worker then collects its
private objects, scanning only the shared pages that it has changed.

Add it to a program with `stet add DIR scope/forkheap`, where DIR is this folder. Then add the line
`may use Random`, indented, below its entry in your package.stet.

```stet
import scope/forkheap { Heap, Worker }

// A job finds its data through the roots, so the same code runs in the rehearsal and in the workers.
fn stamp_account(edit worker: Worker, time: Int) {
  account = worker.root("account") else panic("main sets this root")
  stamp = worker.allocate(numbers: 1)
  worker.set_number(stamp, 0, time)
  worker.set_ref(account, 0, stamp)
  worker.collect()  // The stamp survives, since the account holds it.
}

fn main() {
  var heap = Heap.new()
  heap.set_root("account", heap.allocate(heap.kind("account"), refs: 1))
  heap.set_root("rates", heap.allocate(heap.kind("rates"), numbers: 10_000))
  heap.rehearse((edit worker) => stamp_account(edit worker, 0))

  var snapshot = heap.arrange()
  var workers = List.filled_by(30, _ => snapshot.fork())
  workers.parallel_each((n, edit worker) => stamp_account(edit worker, n))
  Console.print("{snapshot.report(workers)}")
}
```
```text
30 workers, pages of 4,096 bytes
Pages shared: 20 of 21
Pages copied: 30
Copies  Kind     Fields  In rehearsal
    30  account  ref 0   written
```
A row that ends in `quiet` is a write that the rehearsal missed. demo/ is a larger example, of a bank's
reporting team: `stet build demo/main.stet -o tmp/demo && tmp/demo`.

## The calls
An object is a fixed count of references and a fixed count of 64-bit numbers.

| On | Call | What it does |
|-|-|-|
| Heap | `new(page_size)` | Makes an empty heap. Pages are 4,096 bytes, or a power of two from 64 bytes to 1 GiB. |
| | `kind(name)`, `allocate(kind, refs, numbers)` | Makes an object. Reports describe it by its kind. |
| | `rehearse(job)` | Runs the job in a throwaway worker, and notes what it writes. Rehearsals add up. |
| | `arrange()` | Drops what no root leads to, compacts the rest, and returns a Snapshot. |
| Heap, Worker | `number`, `set_number`, `ref`, `set_ref` | Reads or writes a field. `number_count` and `ref_count` say how many there are. |
| | `root(name)`, `set_root(name, ref)` | Names an object, which keeps it alive. |
| Snapshot | `fork()` | Clones a Worker. Workers can run on different threads. |
| | `report(workers)` | Returns the pages shared, the pages copied, and the write that caused each copy. |
| | `pages_of(ref)`, `bytes()` | Says where an object lies, or how large the snapshot is. |
| Worker | `allocate(refs, numbers)` | Makes a private object. |
| | `collect()` | Frees the private objects that no root or shared object leads to. It runs only when you call it. |
| | `private_bytes()`, `pages_copied()`, `report()` | Says what this worker costs. |

**A `Ref` doesn't keep its object alive, and goes stale when objects move.** `arrange` moves them all,
and `collect` moves that worker's private ones. Get a new Ref from a root or a field. A stale Ref,
another worker's private one, another heap's, or a field that doesn't exist fails with a `Problem`.

A heap can have 2,048 kinds, and an object 67,108,863 references and as many numbers. The package's
only port is `Random`, which `Heap.new` uses to tell one heap's Refs from another's.

## Speed
`stet build bench/main.stet -o tmp/bench && tmp/bench 4096` runs the demo's job on 4 GiB. On four cores:

| Stage | Time |
|-|-|
| Load 21 million objects | 5 to 10 s |
| Rehearse | 2 to 4 s |
| Arrange | 3 to 4 s, or 15 to 17 s for a random graph of 67 million objects |
| Clone 30 workers | under 10 ms |
| Collect a worker that has 392,000 live private objects | under 10 ms |

Each worker copies 3,065 pages, against 392,235 without arranging. Arranging works in place. Memory
peaks at 5.6 GiB, in the rehearsal, which copies pages as an unarranged worker would.

## What's proved
These are about calls that return.
- Collecting never copies a shared page. Nor does any other call on a worker, apart from `set_number`
  and `set_ref`, which copy at most one, and change nothing if they're refused.
- No call on a worker changes the memory that the workers share.
- In the page table, a write is read back and changes no other word. It copies its own page if that
  was shared, and no other, and is recorded as the cause.
- A field's offset is inside its object, and differs from the header's and every other field's.
- The plan for arranging puts all quiet words below a page boundary, and all written words above it.
  Marking which words those are, and moving them as planned, is only tested.

## What's only tested
That a collection keeps exactly what's reachable, including what only a changed shared object holds;
that arranging keeps the data intact and written objects off quiet pages; that each worker reads just
its own writes; and that the report is exact. These are compared with a plain model, in which every
worker is a full copy, over generated runs. Refusing stale and foreign Refs has example tests, and is
checked on every call. Scripts run thirty workers on threads over 1 GiB, and the largest object.
Indexes and sums that the compiler can't prove are checked at run time.
