# Notes

## Open questions about the spec
None.

## Rules that must always hold
1. A worker's collection never causes a shared page to be copied.
2. One worker's writes are invisible to the others.
3. A collection loses nothing that the worker can still reach, even a private object that's held only
   by a changed shared object.
4. No object that a job wrote in rehearsal, or declared, shares a page with a quiet one.
5. Arranging the heap loses and changes nothing that the roots reach.
6. The report is exact: a page is copied only by a write to it, and that write is the one named.
7. A reference that's out of date, or belongs to another worker, is refused, and never reads or
   writes some other object.
8. Apart from its page table, a worker neither copies nor scans what it hasn't changed. That goes for
   the roots too.
9. Written objects with the same writers lie side by side, with no other object between them.
10. Naming jobs never changes what a worker reads, or the size of the snapshot.
11. Naming jobs takes a few bytes for each object that a job really wrote, however large the jobs are
    and however they overlap. Memory and the time to arrange go by that, and not by the number of jobs
    times the heap's size.
12. After starting over, a worker reads and reports just what a new worker for the same job would.
13. Starting over changes no other worker.
14. The time to start over goes by what the worker changed, and not by the heap's size.
15. A rehearsal that follows another, with no loading between them, takes time by what its job does, and
    not by the heap's size. That holds in an isolated task too.
16. Two Refs that a worker accepts are equal exactly when they mean the same object, and a Ref that it
    refuses equals none that it accepts.

## Other rules
- One write makes an object written, and counts of writes don't matter.
- A rehearsal's changes are thrown away.
- Storing the value that a field already has is a write, as it is for real pages.
- A write copies only the page that its field is on, even if the object spans several.
- A rehearsal that fails still counts the writes that it made. Its job panics if it swaps its worker for
  another.
- Reading the heap, looking up a known kind, declaring writes and a refused call aren't loading.
- Writes made while loading don't make an object written. With no rehearsal or declaration, every
  object is quiet.
- A job's name is any text, compared exactly. The empty name means no name, and all that's rehearsed or
  declared with no name counts as one more job. There's no limit on the number of jobs.
- Declaring a kind makes every object of it, loaded before or after, count as written by that job. It
  keeps nothing alive, and repeating it changes nothing. A refused declaration doesn't make its job known.
- Quiet objects come first, in the order of loading. Written objects with exactly the same writers form a
  group, in the order of loading, and groups go in the order of their earliest kept objects. The first
  group starts on a fresh page, and the others follow with no gap.
- A worker can be cloned for any job that was rehearsed or declared, even one that wrote nothing. Its job
  affects only reports.
- A rehearsal's own worker has no job, and reports every write as `written`.
- A report's table has a `Job` column if any of its workers has a job, even one that copied nothing. Its
  rows go costliest first, and ties in the order of their first writes. A job named `-` prints like no job.
- A worker never frees a shared object. So a private object that one holds survives even if the worker
  has no root that leads there.
- A worker's roots are its own, and changing one copies no page.
- In a team's report, a page is shared if none of those workers has copied it, and it counts as copied
  once for each that has.
- A private object is on no page of the snapshot, so `pages_of` refuses its Ref as foreign.
- Starting over lets go of the memory of the worker's copies, private objects and own roots.
- Refs to shared objects last through starting over. Refs to private ones are stale for good, even once
  a new object has the same address.
- Any stale Ref is refused with the text `the object may have moved or been freed since this reference
  was made; if it was kept, get it again from a root`.
