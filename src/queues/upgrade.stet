// How a queue is saved, and how one is read that was saved before word could be given.
part of queues

pub Queue is Bytes {
  version = 2

  // What the passes that had ended carried counts as received.
  fn upgrade(take old: QueueV1) -> Queue {
    items = old.items()
    carrying = bytes_under_way(items.values())
    Queue {
      name: old.name,
      priority: old.priority,
      share: old.share,
      carryover: old.carryover,
      stock: Stock.for_upgrade(items),
      ledger: Ledger.new(carrying),
      added: old.added,
      sent: old.sent,
      reported_bytes: old.reported_bytes,
      passes_missed: old.passes_missed,
    }
  }
}

// A queue as it was saved when its products lay end to end in one stream of bytes, and `sent` and
// `reported_bytes` were positions in that stream.
type QueueV1 {
  name: Text,
  priority: Int,
  share: Amount,
  carryover: Int = 0,
  ends: Map<Text, ByteCount> = Map(),
  added: ByteCount = 0,
  sent: ByteCount = 0,
  reported_bytes: ByteCount = 0,
  reported_products: Size = 0,
  passes_missed: Size = 0,
}
  where every i in 0..ends.size {
    ends.value_at(i) > if i == 0 { 0 } else { ends.value_at(i - 1) }
  }
  claim 0 <= @carryover <= 2 * @share
  claim @reported_bytes <= @sent <= @added
  claim @ends.values().is_sorted() and @added == (@ends.values().last() else 0)

pub QueueV1 is Bytes

fn QueueV1.items(self) -> Map<Text, Item> {
  claim result.size == @ends.size
  claim result.values().sum(item => item.size) == @added
  claim result.values().sum(item => item.waiting) == @added - @sent
  claim result.values().sum(item => item.received) == @reported_bytes

  var items = Map<Text, Item>(), start: ByteCount = 0
  for i in 0..@ends.size {
    invariant items.keys() == @ends.keys()[..i]
    invariant start == if i == 0 { 0 } else { @ends.value_at(i - 1) }
    invariant items.values().sum(item => item.size) == start
    invariant items.values().sum(item => item.waiting) == max(start - @sent, 0)
    invariant items.values().sum(item => item.received) == min(start, @reported_bytes)

    end = @ends.value_at(i)
    items[@ends.key_at(i)] = Item {
      size: end - start,
      waiting: end - @sent.clamp(start, end),
      received: @reported_bytes.clamp(start, end) - start,
    }

    start = end
  }

  items
}

// The bytes of each product that are neither waiting nor received, so the pass under way has them.
fn bytes_under_way(items: [Item]) -> Map<Size, Amount> {
  claim result.values().sum() == items.sum(item => item.size - item.waiting - item.received)
  claim every product, _ in result { product < items.size }

  var carrying = Map<Size, Amount>()
  for i, item in items {
    invariant carrying.size <= i and every product, _ in carrying { product < i }
    invariant carrying.values().sum()
      == items[..i].sum(each => each.size - each.waiting - each.received)

    bytes = item.size - item.waiting - item.received
    if bytes > 0 { carrying[i] = bytes }
  }

  carrying
}
