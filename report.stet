// Says which pages some workers still share, which they've copied, and why.

import bitset { BitSet }
import unicode
import ./objects { Field, Ref }

// The write that made a worker copy a page. Its later writes to that page cost nothing.
pub data CopyingWrite {
  // The worker's position among those in the report.
  worker: Size,
  page: Size,
  object: Ref,
  kind: Text,
  field: Field,
  // False if the object was quiet in rehearsal, which means that the rehearsal missed this write.
  was_rehearsed: Bool,
}

pub data Report {
  workers: Size,
  page_size: Size,
  // The pages in the snapshot, and those of them that none of the workers has copied.
  pages: Size,
  pages_shared: Size,
  // A page counts once for each worker that copied it, and has a write for each.
  pages_copied: Size,
  writes: List<CopyingWrite>,
}

internal spec fn has_page(writes: [CopyingWrite], page: Int) -> Bool {
  any write in writes { write.page == page }
}

internal spec fn count_unwritten(pages: Int, writes: [CopyingWrite]) -> Int {
  range_list(0, pages).count(page => not has_page(writes, page))
}

internal fn Report.of(
  workers: Size,
  page_size: Size,
  pages: Size,
  take writes: List<CopyingWrite>,
) -> Report {
  require every write in writes { write.page < pages }
  claim result.writes == old writes and result.pages_copied == result.writes.size
  claim result.workers == workers and result.page_size == page_size and result.pages == pages
  claim result.pages_shared == count_unwritten(pages, result.writes)

  var copied = BitSet.new(), pages_shared = pages
  for done, write in writes {
    invariant every page in 0..pages { copied.has(page) == has_page(writes[..done], page) }
    invariant pages_shared == count_unwritten(pages, writes[..done])

    proof count_differs_at(
      range_list(0, pages),
      write.page,
      page => not has_page(writes[..done], page),
      page => not has_page(writes[..done + 1], page),
    )
    if copied.add(write.page) { pages_shared -= 1 }
  }

  Report { workers, page_size, pages, pages_shared, pages_copied: writes.size, writes }
}

// Shows the totals, and then the writes in groups, costliest first.
Report is Shown {
  fn text(self) -> Text {
    totals =
      "{@workers.with_noun("worker", "workers")}, pages of {@page_size.with_commas()} bytes\n"
        + "Pages shared: {@pages_shared.with_commas()} of {@pages.with_commas()}\n"
        + "Pages copied: {@pages_copied.with_commas()}"
    if @writes.is_empty() { return totals }

    var rows: List<List<Text>> = [["Copies", "Kind", "Fields", "In rehearsal"]]
    for cause in causes_of(@writes) { rows.push(cause.row()) }
    "{totals}\n{unicode.format_table(rows, [:right]).trim_end()}"
  }
}

// The writes to one kind's references, or to its numbers. They aren't split by field, since a table
// would then take a row for each of its pages.
type Cause {
  kind: Str,
  part: Str,
  was_rehearsed: Bool,
  lowest: Int,
  highest: Int,
  copies: Size = 0,
}

fn causes_of(writes: [CopyingWrite]) -> List<Cause> {
  var causes = Map<(Str, Str, Bool), Cause>()
  for write in writes {
    (part, index) = match write.field {
      :ref(at) => ("ref", at)
      :number(at) => ("number", at)
    }

    edit cause = causes.get_or_insert((write.kind, part, write.was_rehearsed), Cause {
      kind: write.kind,
      part,
      was_rehearsed: write.was_rehearsed,
      lowest: index,
      highest: index,
    })

    cause.lowest = min(cause.lowest, index)
    cause.highest = max(cause.highest, index)
    cause.copies += 1
  }

  causes.values().sorted_by(cause => -cause.copies)
}

fn Cause.row(self) -> List<Text> {
  fields = if @lowest == @highest {
    "{@part} {@lowest}"
  } else {
    "{@part}s {@lowest} to {@highest}"
  }

  [@copies.with_commas(), @kind, fields, if @was_rehearsed { "written" } else { "quiet" }]
}
