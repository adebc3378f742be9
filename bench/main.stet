// Times each stage at a chosen size, and checks the answers. The argument is about how many MiB to
// load.

import forkheap { Heap, Ref }
import random
import ../demo/bank

const bytes_per_security = 219

fn timed<T: Owned, E>(stage: Str, work: fn() -> T fails E) -> T fails E {
  start = Clock.monotonic()
  answer = work()
  Console.print("{stage.pad_end(36)}{(Clock.monotonic() - start).ms()} ms")
  answer
}

fn run_bank(security_count: Size) {
  var heap = timed("load", () => bank.load(security_count))
  var unarranged_copies = 0
  timed("rehearse", () => heap.rehearse((edit worker) => {
    bank.value_positions(edit worker, 0)
    unarranged_copies = worker.pages_copied()
  }))

  start = Clock.monotonic()
  var snapshot = heap.arrange()
  Console.print("{"arrange".pad_end(36)}{(Clock.monotonic() - start).ms()} ms")

  var workers = timed("clone 30 workers", () => List.filled_by(30, _ => snapshot.fork()))
  timed(
    "run them",
    () => workers.parallel_each((day, edit worker) => bank.value_positions(edit worker, day)),
  )
  timed("collect each once more", () => {
    for edit worker in workers { worker.collect() }
  })

  report = timed("report", () => snapshot.report(workers))
  Console.print(
    "{report}\nOne worker copied {unarranged_copies.with_commas()} pages before arranging."
  )

  // A position is 32 bytes, and each worker should have copied just the pages that they fill.
  if report.pages_copied != 30 * (security_count.ceil_div(50) * 32).ceil_div(4096) {
    panic("the wrong pages were copied")
  }

  for day, worker in workers {
    var expected = 0
    for n in 0..security_count by 50 { expected += (1 + n % 9) * (1000 + n % 97 + day % 24) }
    if bank.total_value(worker) != expected { panic("a worker's total is wrong") }
  }
}

// The worst case for the cache: small objects that refer to others at random.
fn load_tangle(object_count: Size) -> Heap {
  var heap = Heap.new(), rng = random.new(2)
  kind = heap.kind("node")
  nodes: List<Ref> = List.filled_by(object_count, _ => heap.allocate(kind, refs: 2, numbers: 5))
  for node in nodes {
    for field in 0..2 { heap.set_ref(node, field, nodes[rng.below(nodes.size)]) }
  }

  heap.set_root("start", nodes[0])
  heap
}

fn run_tangle(object_count: Size) {
  heap = load_tangle(object_count)
  start = Clock.monotonic()
  snapshot = heap.arrange()
  Console.print("{"arrange a random graph".pad_end(36)}{(Clock.monotonic() - start).ms()} ms")
  Console.print("It kept {snapshot.bytes().with_commas()} bytes.")
}

fn main() -> u8 {
  if Env.args() is [arg] and arg.to_int() is some(mebibytes) and 1 <= mebibytes <= 12_000 {
    run_bank((mebibytes << 20) / bytes_per_security)
    run_tangle((mebibytes << 20) / 64)
    return 0
  }

  Log.line("usage: bench MEBIBYTES, from 1 to 12000")
  2
}
