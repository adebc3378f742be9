// Checks the definitions in moves.stet against what a caller would notice: after a move, every
// chain of references from a root ends at an object with the same kind, counts and numbers. The
// chains are read from the words alone, without the proofs' layout. Nothing here is compiled.

import ./memory { Memory }
import ./moves { Moves, moving_keeps_sound }
import ./objects { Header, no_object }

internal proof fn every_path_reads_the_same(
  before: Memory,
  after: Memory,
  moves: Moves,
  root: Int,
  new_root: Int,
  path: [Int],
) {
  spec end = follow(before.words, root, path)
  spec new_end = follow(after.words, new_root, path)

  require before.is_sound(), before.is_start(root)
  require moves.turns(before, after), moves.of(root) == new_root

  claim header_at(after.words, new_end) == header_at(before.words, end)
  claim every index: Int {
    number_at(after.words, new_end, index) == number_at(before.words, end, index)
  }

  moving_keeps_sound(before, after, moves)
  paths_correspond(before, after, moves, root, new_root, path)
}

spec fn header_at(words: [Int], at: Int) -> Header? {
  if 0 <= at < words.size and 0 <= words[at] <= Int.max_value() {
    Header.of_word(words[at])
  } else {
    none
  }
}

spec fn number_at(words: [Int], object: Int, index: Int) -> Int? {
  header = header_at(words, object) else return none
  at = object + 1 + header.refs + index
  if 0 <= index < header.numbers and at < words.size { words[at] } else { none }
}

// Each step of the path is the index of a reference. One that's empty or missing leads nowhere.
spec fn follow(words: [Int], root: Int, path: [Int]) -> Int {
  if path.is_empty() { return root }
  index = path[path.size - 1]
  object = follow(words, root, path[..path.size - 1])
  header = header_at(words, object) else return no_object
  at = object + 1 + index
  if 0 <= index < header.refs and at < words.size { words[at] } else { no_object }
}

proof fn paths_correspond(
  before: Memory,
  after: Memory,
  moves: Moves,
  root: Int,
  new_root: Int,
  path: [Int],
) {
  spec end = follow(before.words, root, path)

  require before.is_sound(), after.is_sound(), before.is_start(root)
  require moves.turns(before, after), moves.of(root) == new_root
  decreases path.size

  claim end == no_object or before.is_start(end)
  claim moves.of(end) == follow(after.words, new_root, path)

  if not path.is_empty() {
    earlier = path[..path.size - 1]
    paths_correspond(before, after, moves, root, new_root, earlier)
    field_moves(
      before,
      after,
      moves,
      follow(before.words, root, earlier),
      follow(after.words, new_root, earlier),
      1 + path[path.size - 1],
    )
  }
}

proof fn field_moves(
  before: Memory,
  after: Memory,
  moves: Moves,
  start: Int,
  new: Int,
  offset: Int,
) {
  require before.is_sound(), after.is_sound(), moves.turns(before, after)
  claim if before.is_start(start) and moves.of(start) == new {
    header_at(before.words, start) == before.layout[start].header
      and header_at(after.words, new) == before.layout[start].header
      and if start < start + offset < before.layout[start].end() {
        before.layout[start + offset] == before.layout[start]
          and moves.to[start + offset] == new + offset
          and moves.mended(before, start + offset) == after.words[new + offset]
      }
  }
}
