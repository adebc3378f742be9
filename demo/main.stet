// Thirty workers value a bank's positions, after one rehearsal of the job.

import ./bank

fn main() {
  var heap = bank.load(100_000)
  heap.rehearse((edit worker) => {
    bank.value_positions(edit worker, 0)
    Console.print("The rehearsal, on the heap as it was loaded:\n{worker.report()}\n")
  })

  var snapshot = heap.arrange()
  var workers = List.filled_by(30, _ => snapshot.fork())

  // The rehearsal never saw this write, and the report will say so.
  bank.correct_price(edit workers[24], security: 0, day: 0, price: 2000)

  workers.parallel_each((day, edit worker) => bank.value_positions(edit worker, day))
  Console.print("The team, on the arranged heap:\n{snapshot.report(workers)}\n")

  Console.print("Worker 0 values the positions at {bank.total_value(workers[0]).with_commas()}.")
  Console.print(
    "Worker 24, which alone sees its corrected price, gets {bank.total_value(workers[24]).with_commas()}."
  )
}
