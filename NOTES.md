# Notes

## Open questions about the spec
- **How often is "often-written"?** The spec also says that objects written in rehearsal never share a
  page with quiet ones, so one write is enough here. Written objects aren't ranked by their count.
- **Does a rehearsal's work stay?** Here it doesn't. It runs in a throwaway worker, so that real workers
  start from the data as it was loaded, and a trial posting can't end up in a real report.

## Rules that must always hold
1. A worker's collection never causes a shared page to be copied.
2. One worker's writes are invisible to the others.
3. A collection loses nothing that the worker can still reach, even a private object that's held only
   by a changed shared object.
4. Objects written in rehearsal never share a page with quiet ones.
5. Arranging the heap loses and changes nothing that the roots reach.
6. The report is exact: a page is copied only by a write to it, and that write is the one named.
7. A reference that's out of date, or belongs to another worker, is refused, and never reads or
   writes some other object.
8. Apart from its page table, a worker neither copies nor scans what it hasn't changed. That goes for
   the roots too.

## Other rules
- Storing the value that a field already has is a write, as it is for real pages.
- A write copies only the page that its field is on, even if the object spans several.
- A rehearsal that fails still counts the writes that it made. Its job panics if it swaps its worker for
  another.
- Writes made while loading don't make an object written. With no rehearsal, every object is quiet.
- Quiet objects come first and written ones last, each in the order of loading.
- A worker never frees a shared object. So a private object that one holds survives even if the worker
  has no root that leads there.
- A worker's roots are its own, and changing one copies no page.
- In a team's report, a page is shared if none of those workers has copied it, and it counts as copied
  once for each that has.
- A private object is on no page of the snapshot, so `pages_of` refuses its Ref as foreign.
