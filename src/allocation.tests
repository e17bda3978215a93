fn holding(bytes: ByteCount, priority: Int, share: sizes.Amount, passes_missed: Size = 0) -> Queue {
  var queue = Queue.new("queue", priority, share)
  if bytes > 0 { queue.add("product", bytes) }
  for _ in 0..passes_missed { queue.begin_pass() }
  queue
}

test "when the shares don't all fit, the higher priority gets its own first" {
  expect allocate([holding(500, 1, 60), holding(500, 2, 60)], 100) == [40, 60]
}

test "a low priority's share goes before a high priority's backlog, which gets the rest" {
  all = [holding(500, 1, 10), holding(500, 2, 20), holding(0, 3, 50)]
  expect allocate(all, 100) == [10, 90, 0]
}

test "a queue that was quiet catches up with its carryover" {
  var quiet = holding(0, 1, 10)
  for pass in 0..5 { _ = quiet.end_pass(pass) }
  quiet.add("burst", 500)
  expect allocate([quiet, holding(500, 2, 20)], 100) == [30, 70]
}

test "what a queue has sent in this pass counts against its share" {
  var early = holding(500, 2, 60)
  early.send(50)
  expect allocate([early, holding(500, 1, 60)], 50) == [10, 40]
}

test "the queues that would starve split a tenth of the pass, up to their shares" {
  all = [holding(500, 1, 90, 2), holding(500, 1, 7, 2), holding(500, 1, 90, 1), holding(0, 1, 90)]
  expect rescue(all, 1000, 3) == [50, 7, 0, 0]
}

test "in the smallest pass, each of them still gets a byte" {
  expect rescue([holding(5, 1, 5), holding(5, 2, 5), holding(5, 3, 5)], 3, 1) == [1, 1, 1]
}
