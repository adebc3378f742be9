// Marks on the heap's words, which say whether each is garbage, quiet or written. Counting the
// marks before a word then gives it a new address, with no table of them.

part proofs/counting

import ./objects { word_bytes }
import ./pages { PageShift }

// Describes 64 words of the heap, with a bit for each. The written words are among the live ones.
// It also says where the block's first quiet word and its first written word will go.
internal type Block { live: u64 = 0, written: u64 = 0, quiet_to: Size = 0, written_to: Size = 0 }
  claim @written & ~@live == 0

internal spec type Sort = garbage | quiet | written

// What the blocks say of each word.
internal spec fn sorts_of(blocks: [Block]) -> [Sort] {
  opaque

  claim result.size == 64 * blocks.size
  claim every at, sort in result { sort == blocks[at / 64].sort(at % 64) }

  range_list(0, 64 * blocks.size).map(at => blocks[at / 64].sort(at % 64))
}

spec fn Block.sort(self, bit: Int) -> Sort {
  if has_bit(@written, bit) { :written } else if has_bit(@live, bit) { :quiet } else { :garbage }
}

fn Block.quiet(self) -> u64 { @live & ~@written }

// Makes the blocks for this many words, which are all garbage until they're marked.
internal fn unmarked_blocks(word_count: Size) -> List<Block> {
  List.filled(word_count.ceil_div(64), Block {})
}

internal inline fn is_live(blocks: [Block], address: Size) -> Bool {
  blocks[address / 64].live & bit_of(address) != 0
}

internal inline fn is_written(blocks: [Block], address: Size) -> Bool {
  blocks[address / 64].written & bit_of(address) != 0
}

internal inline fn prefetch_marks(blocks: [Block], address: Int) { blocks.prefetch(address >> 6) }

// Returns the next address that may be written, given one that isn't.
internal inline fn skip_unwritten(blocks: [Block], address: Size) -> Size {
  address + if blocks[address / 64].written == 0 { 64 - address % 64 } else { 1 }
}

inline fn bit_of(address: Size) -> u64 { u64(1) << (address % 64) }

internal spec fn has_marked(
  sorts: [Sort],
  earlier: [Sort],
  start: Int,
  end: Int,
  are_written: Bool,
) -> Bool {
  sorts.size == earlier.size and every at, sort in sorts {
    marked: Sort = if are_written or earlier[at] == :written { :written } else { :quiet }
    sort == if start <= at < end { marked } else { earlier[at] }
  }
}

// Marks the words in start..end as live, and perhaps as written, a block at a time.
internal inline fn mark_words(edit blocks: [Block], start: Size, end: Size, are_written: Bool) {
  claim end <= max(start, 64 * blocks.size)
  claim has_marked(sorts_of(blocks), sorts_of(old blocks), start, end, are_written)

  var at = start
  while at < end {
    invariant start <= at <= max(start, min(end, 64 * blocks.size))
    invariant has_marked(sorts_of(blocks), sorts_of(old blocks), start, at, are_written)

    count = min(end - at, 64 - at % 64)
    mask = mask_of(at % 64, count)
    blocks[at / 64].live |= mask
    if are_written { blocks[at / 64].written |= mask }
    at += count
  }
}

inline fn mask_of(first: Int, count: Int) -> u64 {
  require first >= 0, count > 0, first + count <= 64
  claim every bit in 0..64 { has_bit(result, bit) == (first <= bit < first + count) }

  (u64.max_value() >> (64 - count)) << first
}

internal spec fn count_before(sorts: [Sort], sort: Sort, end: Int) -> Int {
  require 0 <= end <= sorts.size
  claim 0 <= result <= end

  if end == 0 {
    0
  } else {
    count_before(sorts, sort, end - 1) + Int(sorts[end - 1] == sort)
  }
}

// Where a live word should go.
internal spec fn destination(sorts: [Sort], written_start: Int, at: Int) -> Int {
  require 0 <= at < sorts.size

  count_before(sorts, sorts[at], at) + if sorts[at] == :written { written_start } else { 0 }
}

internal spec fn is_planned(blocks: [Block], written_start: Int) -> Bool {
  every n, block in blocks {
    block.quiet_to == count_before(sorts_of(blocks), :quiet, 64 * n)
      and (block.written == 0
        or block.written_to == written_start + count_before(sorts_of(blocks), :written, 64 * n))
  }
}

// A range of addresses in the arranged heap.
internal data Area { start: Size, end: Size }

// Fills in where each block's words will go, and returns the area that the written ones fill.
internal fn plan_moves(edit blocks: [Block], shift: PageShift) -> Area {
  spec sorts = sorts_of(old blocks)
  claim sorts_of(blocks) == sorts and is_planned(blocks, result.start)
  claim result.start >= count_before(sorts, :quiet, sorts.size)
  claim result.end == result.start + count_before(sorts, :written, sorts.size)
  claim every sort in sorts {
    sort != :written or (result.start * word_bytes) % (word_bytes << shift) == 0
  }

  var quiet_to = 0, has_written = false
  for at, edit block in blocks {
    invariant has_written or every earlier in blocks[..at] { earlier.written == 0 }

    invariant has_written or count_before(sorts, :written, 64 * at) == 0
    invariant quiet_to == count_before(sorts, :quiet, 64 * at)
    invariant every n in 0..at { blocks[n].quiet_to == count_before(sorts, :quiet, 64 * n) }

    proof count_in_block(old blocks, :quiet, at, 64)
    proof count_in_block(old blocks, :written, at, 64)
    block.quiet_to = quiet_to
    quiet_to += block.quiet().count_ones()
    has_written = has_written or block.written != 0
  }

  if not has_written { return Area { start: quiet_to, end: quiet_to } }

  written_start = quiet_to.round_up(1 << shift)
  var written_to = written_start
  for at, edit block in blocks {
    invariant every n, each in blocks {
      each.live == (old blocks)[n].live and each.written == (old blocks)[n].written
    }

    invariant written_to == written_start + count_before(sorts, :written, 64 * at)
    invariant every n in 0..at {
      blocks[n].written_to == written_start + count_before(sorts, :written, 64 * n)
    }

    proof count_in_block(old blocks, :written, at, 64)
    block.written_to = written_to
    written_to += block.written.count_ones()
  }

  Area { start: written_start, end: written_to }
}

// Where a word goes if those of its sort keep their order.
internal inline fn counted_address(blocks: [Block], address: Size) -> Size {
  claim every written_start: Int {
    if is_planned(blocks, written_start) and sorts_of(blocks)[address] != :garbage {
      result == destination(sorts_of(blocks), written_start, address)
    }
  }

  block = blocks[address / 64]
  proof count_in_block(blocks, sorts_of(blocks)[address], address / 64, address % 64)
  earlier = bit_of(address) - 1
  if is_written(blocks, address) {
    block.written_to + (block.written & earlier).count_ones()
  } else {
    block.quiet_to + (block.quiet() & earlier).count_ones()
  }
}
