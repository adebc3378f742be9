// A bank's reference data, and the job that each reporting worker runs on it.

import forkheap { Heap, Ref, Worker }
import random

const days_of_prices = 24

// A security's fields are its issuer and its prices. A position's are these.
const security_ref = 0
const valuation_ref = 1
const quantity_number = 0

// Loads the securities. The bank holds one in 50, and each position lands beside its security.
pub fn load(security_count: Size) -> Heap {
  var heap = Heap.new(), rng = random.new(1)
  (table_kind, issuer_kind) = (heap.kind("table"), heap.kind("issuer"))
  (security_kind, position_kind) = (heap.kind("security"), heap.kind("position"))
  securities = heap.allocate(table_kind, refs: security_count)
  positions = heap.allocate(table_kind, refs: security_count.ceil_div(50))
  heap.set_root("securities", securities)
  heap.set_root("positions", positions)

  var issuers = List<Ref>()
  for n in 0..security_count {
    if n % 20 == 0 { issuers.push(heap.allocate(issuer_kind, numbers: 4)) }
    security = heap.allocate(security_kind, refs: 1, numbers: days_of_prices)
    heap.set_ref(security, 0, issuers[rng.below(issuers.size)])
    for day in 0..days_of_prices { heap.set_number(security, day, 1000 + n % 97 + day) }
    heap.set_ref(securities, n, security)

    if n % 50 == 0 {
      position = heap.allocate(position_kind, refs: 2, numbers: 1)
      heap.set_ref(position, security_ref, security)
      heap.set_number(position, quantity_number, 1 + n % 9)
      heap.set_ref(positions, n / 50, position)
    }
  }

  heap
}

// Values every position at one day's price. Each valuation is a private object that only its
// position holds, and the workings are garbage.
pub fn value_positions(edit worker: Worker, day: Size) {
  positions = root(worker, "positions")
  var collect_at = 1 << 20
  for n in 0..worker.ref_count(positions) {
    position = follow(worker, positions, n)
    security = follow(worker, position, security_ref)
    quantity = worker.number(position, quantity_number)
    workings = worker.allocate(numbers: days_of_prices)
    for past in 0..days_of_prices {
      worker.set_number(workings, past, quantity * worker.number(security, past))
    }

    valuation = worker.allocate(numbers: 1)
    worker.set_number(valuation, 0, worker.number(workings, day % days_of_prices))
    worker.set_ref(position, valuation_ref, valuation)

    // Waiting until the garbage outweighs the survivors keeps the total cost linear.
    if worker.private_bytes() >= collect_at {
      collect_at = max(collect_at, 2 * worker.collect().bytes_kept)
    }
  }

  worker.collect()
}

pub fn total_value(worker: Worker) -> Int {
  positions = root(worker, "positions")
  var total = 0
  for n in 0..worker.ref_count(positions) {
    total += worker.number(follow(worker, follow(worker, positions, n), valuation_ref), 0)
  }

  total
}

pub fn correct_price(edit worker: Worker, security: Size, day: Size, price: Int) {
  worker.set_number(follow(worker, root(worker, "securities"), security), day, price)
}

fn root(worker: Worker, name: Str) -> Ref { worker.root(name) else panic("load sets this root") }

fn follow(worker: Worker, object: Ref, index: Int) -> Ref {
  worker.ref(object, index) else panic("this reference is set before it's followed")
}
