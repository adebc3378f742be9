// Two whole pages of 8 words, and a third that's only partly in use.
const word_count = 21

type Address = Int where 0 <= it < word_count

fn numbered_words() -> Frozen<List<Int>> { Frozen.of(List.filled_by(word_count, at => 100 + at)) }

expect page_shift(64) == 3 and page_shift(4096) == 9 and page_shift(1 << 30) == 27

test "only the first write to a page copies it" {
  var pages = Pages.new(numbered_words(), 3)
  expect pages.count() == 3 and pages.read(20) == 120 and pages.faults.is_empty()
  pages.write(6, 8, 1)
  pages.write(12, 15, 2)
  pages.write(6, 7, 3)
  expect pages.faults == [Fault { object: 6, address: 8 }, Fault { object: 6, address: 7 }]
}

test "pages read like a whole copy of the memory" (writes: List<(Address, Int)>) {
  shared = numbered_words()
  var pages = Pages.new(shared, 3), model = copy shared.value
  other = Pages.new(shared, 3)
  for (address, word) in writes {
    pages.write(0, address, word)
    model[address] = word
  }

  for at in 0..word_count {
    expect pages.read(at) == model[at] and other.read(at) == 100 + at
  }

  expect pages.faults.size == Set.of(writes.map(((address, _)) => address / 8)).size
}
