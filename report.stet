// Says which pages some workers still share, which they've copied, and why.

import unicode
import ./objects { Field, Ref }
import ./sparse_bits { SparseBitSet }

// The write that made a worker copy a page. Its later writes to that page cost nothing.
pub data CopyingWrite {
  // The worker's position among those in the report.
  worker: Size,
  page: Size,
  object: Ref,
  kind: Text,
  field: Field,
  // False if the object has no writers, so every rehearsal and declaration missed this write.
  was_rehearsed: Bool,
  // The job that the worker was cloned for.
  job: Text? = none,
  // True if the object has writers, and the worker has a job that isn't among them.
  is_for_other_job: Bool = false,
}

pub table InRehearsal | words: Str {
  quiet               | "quiet"
  other_job           | "other job"
  written             | "written"
}

// What the rehearsals and declarations had to say about this write.
pub fn CopyingWrite.in_rehearsal(self) -> InRehearsal {
  if not @was_rehearsed { :quiet } else if @is_for_other_job { :other_job } else { :written }
}

pub data Report {
  workers: Size,
  page_size: Size,
  // The pages in the snapshot, and those of them that none of the workers has copied.
  pages: Size,
  pages_shared: Size,
  // A page counts once for each worker that copied it, and has a write for each.
  pages_copied: Size,
  writes: List<CopyingWrite>,
  // True if any of the workers has a job, even one that copied no page.
  has_jobs: Bool = false,
}

internal spec fn has_page(writes: [CopyingWrite], page: Int) -> Bool {
  any write in writes { write.page == page }
}

internal spec fn count_unwritten(pages: Int, writes: [CopyingWrite]) -> Int {
  range_list(0, pages).count(page => not has_page(writes, page))
}

internal fn Report.of(
  workers: Size,
  has_jobs: Bool,
  page_size: Size,
  pages: Size,
  take writes: List<CopyingWrite>,
) -> Report {
  require every write in writes { write.page < pages }
  claim result.writes == old writes and result.pages_copied == result.writes.size
  claim result.workers == workers and result.page_size == page_size and result.pages == pages
  claim result.pages_shared == count_unwritten(pages, result.writes) and result.has_jobs == has_jobs

  // One bitmap of all the pages would take time by the heap's size.
  var copied = SparseBitSet.new(), pages_shared = pages
  for done, write in writes {
    invariant every page in 0..pages { copied.has(page) == has_page(writes[..done], page) }
    invariant pages_shared == count_unwritten(pages, writes[..done])

    proof count_differs_at(
      range_list(0, pages),
      write.page,
      page => not has_page(writes[..done], page),
      page => not has_page(writes[..done + 1], page),
    )
    if copied.add(write.page) { pages_shared -= 1 }
  }

  Report { workers, page_size, pages, pages_shared, pages_copied: writes.size, writes, has_jobs }
}

// Shows the totals, and then the writes in groups, costliest first.
Report is Shown {
  fn text(self) -> Text {
    totals =
      "{@workers.with_noun("worker", "workers")}, pages of {@page_size.with_commas()} bytes\n"
        + "Pages shared: {@pages_shared.with_commas()} of {@pages.with_commas()}\n"
        + "Pages copied: {@pages_copied.with_commas()}"
    if @writes.is_empty() { return totals }

    var rows: List<List<Text>> = [["Copies", "Job", "Kind", "Fields", "In rehearsal"]]
    for cause in causes_of(@writes) { rows.push(cause.row()) }
    if not @has_jobs {
      for edit row in rows { _ = row.remove(1) }
    }

    "{totals}\n{unicode.format_table(rows, [:right]).trim_end()}"
  }
}

// One job's writes to one kind's references, or to its numbers. They aren't split by field, since a
// table would then take a row for each of its pages.
type Cause {
  job: Str,
  kind: Str,
  part: Str,
  in_rehearsal: InRehearsal,
  lowest: Int,
  highest: Int,
  copies: Size = 0,
}

fn causes_of(writes: [CopyingWrite]) -> List<Cause> {
  var causes = Map<(Str, Str, Str, InRehearsal), Cause>()
  for write in writes {
    (part, index) = match write.field {
      :ref(at) => ("ref", at)
      :number(at) => ("number", at)
    }

    job: Str = write.job else ""
    in_rehearsal = write.in_rehearsal()
    edit cause = causes.get_or_insert((job, write.kind, part, in_rehearsal), Cause {
      job,
      kind: write.kind,
      part,
      in_rehearsal,
      lowest: index,
      highest: index,
    })

    cause.lowest = min(cause.lowest, index)
    cause.highest = max(cause.highest, index)
    cause.copies += 1
  }

  causes.values().sorted_by(cause => -cause.copies)
}

fn Cause.row(self) -> List<Text> {
  fields = if @lowest == @highest {
    "{@part} {@lowest}"
  } else {
    "{@part}s {@lowest} to {@highest}"
  }

  job = if @job.is_empty() { "-" } else { @job }
  [@copies.with_commas(), job, @kind, fields, @in_rehearsal.words]
}
