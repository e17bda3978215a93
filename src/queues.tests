import ./stock { WaitingRow }

fn run_pass(edit queue: Queue, bytes: ByteCount) -> Summary {
  queue.begin_pass()
  queue.send(bytes)
  queue.end_pass(queue.ledger.pieces.size)
}

test "a product is downlinked by the pass that carries its last byte" {
  var queue = Queue.new("camera", 1, 10)
  for product in ["a", "b", "c"] { queue.add(product, 10) }
  expect run_pass(edit queue, 19).downlinked == ["a"]
  expect queue.stock.waiting() == [
    WaitingRow { name: "b", size: 10, net_sent: 9 },
    WaitingRow { name: "c", size: 10, net_sent: 0 },
  ]
  expect run_pass(edit queue, 0).downlinked.is_empty()
  expect run_pass(edit queue, 11).downlinked == ["b", "c"]
  expect queue.stock.waiting().is_empty()
}

test "a product can't be added again, whether it's waiting or downlinked" {
  var queue = Queue.new("camera", 1, 10)
  queue.add("a", 10)
  expect queue.add("a", 5) fails :duplicate_product
  _ = run_pass(edit queue, 10)
  expect queue.add("a", 10) fails :duplicate_product
}

test "a queue refuses more data than it can count" {
  var queue = Queue.new("camera", 1, sizes.max_bytes)
  queue.add("a", sizes.max_bytes)
  expect queue.add("b", 1) fails :too_much_data
  for _ in 0..3 { _ = run_pass(edit queue, 0) }
  expect queue.owed() == sizes.max_bytes
}

test "unused share builds up to two passes' worth, and a burst spends it" {
  var queue = Queue.new("camera", 1, 10)
  for expected in [10, 20, 20] { expect run_pass(edit queue, 0).carryover == expected }
  queue.add("burst", 100)
  expect queue.owed() == 30
  expect run_pass(edit queue, 26).carryover == 4

  // Spare room isn't a loan, so the next pass owes it a whole share.
  expect run_pass(edit queue, 50).carryover == 0 and queue.owed() == 10
}

test "a smaller share cuts the carryover" {
  var queue = Queue.new("camera", 1, 10)
  _ = run_pass(edit queue, 0)
  queue.configure(1, 3)
  expect queue.carryover == 6
}

test "only a pass that begins while it holds data counts as missed" {
  var queue = Queue.new("camera", 1, 10)
  queue.begin_pass()
  queue.add("a", 10)
  expect queue.end_pass(0).passes_missed == 0
  expect run_pass(edit queue, 0).passes_missed == 1
  expect run_pass(edit queue, 1).passes_missed == 0
}
