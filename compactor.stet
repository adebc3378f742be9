// Arranges the heap in place: marks what the roots reach, and slides it down over the garbage.
//
// An object's new address is the number of live words before it, which comes from a bitmap and a
// running count. So one pass can both move the objects and mend their references, and gigabytes are
// arranged without a second copy of them.

import ./objects { Header, no_object }

// Describes 64 words of the heap, with a bit for each.
type Block { live: u64 = 0, live_before: Size = 0 }

// The reference fields of one object that marking hasn't followed yet.
type Unvisited { at: Size, end: Size }

internal fn compact(edit words: List<Int>, edit roots: Map<Text, Size>) {
  var blocks = List.filled(words.size.ceil_div(64), Block {})
  for _, root in roots { mark_from(root, words, edit blocks) }
  plan_moves(edit blocks)
  move_objects(edit words, blocks)
  for _, edit root in roots { root = new_address(blocks, root) }
  words.shrink_to_fit()
}

fn mark_from(root: Size, words: [Int], edit blocks: [Block]) {
  var stack = List<Unvisited>()
  mark(root, words, edit blocks, edit stack)
  while stack.pop() is some(fields) {
    if fields.at + 1 < fields.end { stack.push(Unvisited { ..fields, at: fields.at + 1 }) }
    target = words[fields.at]
    if target != no_object { mark(target, words, edit blocks, edit stack) }
  }
}

inline fn mark(address: Size, words: [Int], edit blocks: [Block], edit stack: List<Unvisited>) {
  if is_live(blocks, address) { return }

  header = Header.of_word(words[address])
  each_mask(address, address + header.size(), (block, mask) => { blocks[block].live |= mask })
  if header.refs > 0 {
    stack.push(Unvisited { at: address + 1, end: address + 1 + header.refs })
  }
}

fn plan_moves(edit blocks: [Block]) {
  var live_words = 0
  for edit block in blocks {
    block.live_before = live_words
    live_words += block.live.count_ones()
  }
}

fn move_objects(edit words: List<Int>, blocks: [Block]) {
  var from = 0, to = 0
  while from < words.size {
    header = Header.of_word(words[from])
    size = header.size()
    if is_live(blocks, from) {
      for edit target in words[from + 1..from + 1 + header.refs] {
        if target != no_object { target = new_address(blocks, target) }
      }

      words.copy_items(from, to, size)
      to += size
    }

    from += size
  }

  words.truncate(to)
}

inline fn new_address(blocks: [Block], address: Size) -> Size {
  block = blocks[address / 64]
  block.live_before + (block.live & (bit_of(address) - 1)).count_ones()
}

inline fn is_live(blocks: [Block], address: Size) -> Bool {
  blocks[address / 64].live & bit_of(address) != 0
}

inline fn bit_of(address: Size) -> u64 { u64(1) << (address % 64) }

// Calls `visit` with each block that holds some of the words in start..end, and those words' bits.
inline fn each_mask(start: Size, end: Size, visit: fn(Size, u64)) {
  var at = start
  while at < end {
    count = min(end - at, 64 - at % 64)
    visit(at / 64, (u64.max_value() >> (64 - count)) << (at % 64))
    at += count
  }
}
