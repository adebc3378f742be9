# Notes

## Open questions about the spec
None.

## Rules that must always hold
1. A worker's collection never causes a shared page to be copied.
2. A collection loses nothing that the worker can still reach, even a private object that's held only
   by a changed shared object.
3. Nothing that one worker does is visible to the others, whether it writes, changes a root or starts over.
4. After starting over, a worker reads and reports just what a new worker for the same job would.
5. Arranging the heap loses and changes nothing that the roots reach.
6. No object that a job wrote in rehearsal, or declared, shares a page with a quiet one.
7. Quiet objects come first, in the order of loading. Written objects with exactly the same writers lie
   side by side as a group, also in that order, and groups go in the order of their earliest kept
   objects. The first group starts on a fresh page, and the others follow with no gap.
8. Naming jobs never changes what a worker reads, or the size of the snapshot.
9. The report is exact: a page is copied only by a write to it, and that write is the one named.
10. A Ref that's stale, or belongs to another worker, is refused, and never reads or writes some other
    object. It equals no Ref that the worker accepts, and two that it accepts are equal exactly when
    they mean the same object.
11. Apart from its page table, a worker neither copies nor scans what it hasn't changed, and that goes
    for the roots too. So the time to start over goes by what it changed, and not by the heap's size.
12. A rehearsal that follows another, with no loading between them, takes time by what its job does, and
    not by the heap's size. That holds in an isolated task too.
13. Naming jobs takes a few bytes for each object that a job really wrote, however large the jobs are
    and however they overlap. Memory and the time to arrange go by that, and not by the number of jobs
    times the heap's size.

## Other rules
- Storing the value that a field already has is a write, as it is for real pages.
- Writes made while loading don't make an object written.
- Looking up a known kind isn't loading, and nor is a call that's refused.
- A rehearsal's job panics if it swaps its worker for another.
- A rehearsal's own worker has no job, and reports every write as `written`.
- Declaring a kind keeps nothing alive, and repeating it changes nothing.
- A job that wrote nothing in its rehearsal can still have workers cloned for it.
- A Ref to a private object stays stale for good, even once a new object has the same address.
- Any stale Ref is refused with the text `the object may have moved or been freed since this reference
  was made; if it was kept, get it again from a root`.
- A private object is on no page of the snapshot, so `pages_of` refuses its Ref as foreign.
- In a team's report, a page is shared if none of those workers has copied it, and it counts as copied
  once for each that has.
- A report's table has a `Job` column if any of its workers has a job, even one that copied nothing. Its
  rows go costliest first, and ties in the order of their first writes. A job named `-` prints like no job.
