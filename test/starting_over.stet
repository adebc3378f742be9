// Runs 100,000 scenarios of one write each in one worker, on an object of 60 million numbers.

import forkheap { Heap }

const scenario_count = 100_000
const numbers_per_page = 512

fn main() {
  var heap = Heap.new(page_size: 4096)
  heap.set_root("prices", heap.allocate(heap.kind("prices"), numbers: 60_000_000))
  var snapshot = heap.arrange()
  var worker = snapshot.fork()
  prices = worker.root("prices") else panic("the root was lost")

  for k in 0..scenario_count {
    worker.set_number(prices, numbers_per_page * k, 1)
    if worker.pages_copied() != 1 { panic("scenario {k} didn't copy just one page") }
    worker.start_over()
    if worker.pages_copied() != 0 { panic("scenario {k} left a page copied") }
  }

  for k in 0..scenario_count {
    if worker.number(prices, numbers_per_page * k) != 0 { panic("scenario {k}'s write is left") }
  }
}
