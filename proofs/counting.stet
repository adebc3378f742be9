// Shows that counting bits in the blocks gives each word the place that `destination` says.

part of blocks

spec fn Block.bits(self, sort: Sort) -> u64 {
  match sort {
    :garbage => ~(@live | @written)
    :quiet => @live & ~@written
    :written => @written
  }
}

spec fn ones_below(bits: u64, end: Int) -> Int {
  require 0 <= end <= 64

  if end == 64 { bits.count_ones() } else { (bits & ((u64(1) <<% end) -% 1)).count_ones() }
}

proof fn one_more_bit(bits: u64, at: Int) {
  require 0 <= at < 64
  claim ones_below(bits, at + 1) == ones_below(bits, at) + Int(has_bit(bits, at)) by { cases at }
}

proof fn count_in_block(blocks: [Block], sort: Sort, n: Int, end: Int) {
  require 0 <= n < blocks.size, 0 <= end <= 64
  decreases end
  claim count_before(sorts_of(blocks), sort, 64 * n + end)
    == count_before(sorts_of(blocks), sort, 64 * n) + ones_below(blocks[n].bits(sort), end)

  if end > 0 {
    count_in_block(blocks, sort, n, end - 1)
    one_more_bit(blocks[n].bits(sort), end - 1)
    prove (sorts_of(blocks)[64 * n + end - 1] == sort) == has_bit(blocks[n].bits(sort), end - 1)
  }
}

internal proof fn count_grows(sorts: [Sort], sort: Sort, at: Int, later: Int) {
  require 0 <= at < later <= sorts.size
  claim count_before(sorts, sort, at) + Int(sorts[at] == sort) <= count_before(sorts, sort, later)
}

internal proof fn destinations_differ(sorts: [Sort], written_start: Int) {
  require written_start >= count_before(sorts, :quiet, sorts.size)

  // A quiet word has fewer quiet words before it than there are in all.
  claim every at, sort in sorts {
    if sort != :garbage {
      (destination(sorts, written_start, at) >= written_start) == (sort == :written)
    }
  }

  // Of two words of one sort, the later one counts the earlier.
  claim every a in 0..sorts.size {
    every b in 0..a {
      if sorts[a] != :garbage and sorts[b] != :garbage {
        destination(sorts, written_start, a) != destination(sorts, written_start, b)
      }
    }
  }
}

internal proof fn count_over_run(sorts: [Sort], sort: Sort, start: Int, end: Int) {
  require 0 <= start < sorts.size,
    start <= end <= sorts.size,
    every at in start..end { sorts[at] == sorts[start] }
  claim every at in start..end + 1 {
    count_before(sorts, sort, at)
      == count_before(sorts, sort, start) + if sorts[start] == sort { at - start } else { 0 }
  }
}
