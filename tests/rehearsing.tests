import forkheap { Heap, PageSpan, Ref, Worker }
import ./fixtures { OutOfPaper, account, heap_of_accounts, root }

fn pay_every_fifth_account(edit worker: Worker) {
  for n in 0..40 by 5 { worker.set_number(account(worker, n), 0, 0) }
}

test "written objects sit together, so the same job copies fewer pages" {
  var unrehearsed = heap_of_accounts(40).arrange()
  var before = unrehearsed.fork()
  pay_every_fifth_account(edit before)
  expect before.pages_copied() == 8

  var heap = heap_of_accounts(40)
  heap.rehearse((edit worker) => pay_every_fifth_account(edit worker))
  var snapshot = heap.arrange()
  var after = snapshot.fork()
  pay_every_fifth_account(edit after)
  expect after.pages_copied() == 3

  // The quiet objects are 41 + 32 * 3 words, which is one word more than 17 pages.
  expect snapshot.pages_of(account(after, 39)) == PageSpan { first: 16, last: 17 }
  expect snapshot.pages_of(account(after, 0)) == PageSpan { first: 18, last: 18 }
  expect snapshot.bytes() == (18 + 3) * 64
}

test "a rehearsal leaves the data and the roots as they were" {
  var heap = heap_of_accounts(2)
  var leaked: Ref? = none
  heap.rehearse((edit worker) => {
    leaked = worker.allocate()
    worker.set_number(account(worker, 1), 0, 7)
    worker.set_ref(account(worker, 1), 0, leaked)
    worker.set_root("accounts", none)
    worker.collect()

    // The account is words 6 to 8, so its two fields are on different pages.
    expect worker.report().writes.map(write => write.was_rehearsed) == [true, true]
  })

  expect heap.set_root("leaked", leaked) fails :foreign_ref
  var snapshot = heap.arrange()
  var worker = snapshot.fork()
  expect worker.number(account(worker, 1), 0) == 100 and worker.ref(account(worker, 1), 0) is none
  expect worker.set_root("leaked", leaked) fails :foreign_ref
}

test "rehearsals add up, even one that fails or writes the value that was there" {
  var heap = heap_of_accounts(8)
  heap.rehearse((edit worker) => worker.set_ref(account(worker, 1), 0, none))
  expect heap.rehearse((edit worker) => {
    worker.set_number(account(worker, 4), 0, 1)
    fail OutOfPaper {}
  }) fails OutOfPaper {}

  var snapshot = heap.arrange()
  worker = snapshot.fork()
  on_last_page =
    List.filled_by(8, n => n).filter(n => snapshot.pages_of(account(worker, n)).last == 4)
  expect on_last_page == [1, 4] and worker.number(account(worker, 4), 0) == 100
}

test "each of many rehearsals runs its job once, and is remembered" {
  var heap = heap_of_accounts(200), runs = List<Int>()
  for n in 0..100 {
    heap.rehearse((edit worker) => {
      runs.push(n)
      worker.set_number(account(worker, 2 * n), 0, 1)
    })
  }

  expect runs == List.filled_by(100, n => n)
  var snapshot = heap.arrange()
  var workers = List.filled_by(200, _ => snapshot.fork())
  for n, edit worker in workers { worker.set_number(account(worker, n), 0, 1) }
  expect snapshot.report(workers).writes.map(write => (Int(write.worker), write.was_rehearsed))
    == List.filled_by(200, n => (n, n % 2 == 0))
}

test "a written object that becomes garbage takes no page" {
  var heap = heap_of_accounts(1)
  heap.rehearse((edit worker) => worker.set_number(account(worker, 0), 0, 1))
  heap.set_ref(heap.root("accounts") else panic("the fixture sets it"), 0, none)
  expect heap.arrange().bytes() == 16
}

test "a rehearsal sees what's been loaded since the last one, and nothing that one did" {
  var heap = Heap.new(page_size: 64)
  a = heap.allocate(heap.kind("account"), numbers: 1)
  heap.set_number(a, 0, 10)
  heap.set_root("a", a)
  heap.rehearse((edit worker) => {
    worker.set_number(a, 0, 11)
    worker.set_root("note", a)
  }, "east")

  heap.rehearse((edit worker) => {
    expect worker.number(a, 0) == 10 and worker.root("note") is none and worker.pages_copied() == 0
  }, "west")

  heap.set_number(a, 0, 12)
  heap.set_root("b", heap.allocate(heap.kind("table"), numbers: 100))
  heap.rehearse((edit worker) => {
    expect worker.number(a, 0) == 12
    worker.set_number(root(worker, "b"), 99, 1)
    expect worker.report().pages == 13 and worker.report().writes[0].kind == "table"
  }, "west")

  var snapshot = heap.arrange()
  var worker = snapshot.fork_for("east")
  worker.set_number(root(worker, "b"), 99, 1)
  expect snapshot.bytes() == 824 and worker.pages_copied() == 1
  expect worker.report().writes[0].in_rehearsal() == :other_job
}

// Each of these edits a different part of what the heap lends to a rehearsal.
type Loading = set_ref | remove_root | add_kind

test "a rehearsal sees any one sort of loading since the last" {
  loading = each(Loading.all)
  var heap = Heap.new(page_size: 64)
  a = heap.allocate(heap.kind("account"), refs: 1)
  b = heap.allocate(heap.kind("account"), numbers: 1)
  heap.set_root("a", a)
  heap.set_root("b", b)
  heap.rehearse((edit worker) => worker.set_number(b, 0, 1))

  match loading {
    :set_ref => heap.set_ref(a, 0, b)
    :remove_root => heap.set_root("b", none)
    :add_kind => heap.set_root("fee", heap.allocate(heap.kind("fee"), numbers: 1))
  }

  heap.rehearse((edit worker) => {
    match loading {
      :set_ref => expect worker.ref(a, 0) == b
      :remove_root => expect worker.root("b") is none
      :add_kind => {
        worker.set_number(root(worker, "fee"), 0, 1)
        expect worker.report().writes.map(write => write.kind) == ["fee"]
      }
    }

    expect worker.number(b, 0) == 0
  })
}

test "a rehearsal has the right pages, whether or not loading has added one since the last" {
  var heap = Heap.new(page_size: 64)
  kind = heap.kind("account")
  a = heap.allocate(kind, numbers: 1)
  heap.rehearse((edit worker) => worker.set_number(a, 0, 1))

  b = heap.allocate(kind, numbers: 5)  // This just fills the page.
  heap.rehearse((edit worker) => {
    expect worker.report().pages_shared == 1 and worker.report().pages == 1
    worker.set_number(b, 4, 1)
    expect worker.pages_copied() == 1 and worker.number(a, 0) == 0
  })

  _ = heap.allocate(kind)
  heap.rehearse((edit worker) => {
    expect worker.report().pages_shared == 2 and worker.report().pages == 2
    expect worker.number(b, 4) == 0
  })

  expect heap.bytes() == 72
}
