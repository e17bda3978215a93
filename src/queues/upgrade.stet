// How a queue is saved, and how one is read that was saved before word could be given.
part of queues

pub Queue is Bytes {
  version = 2

  // These fields keep the names that they were first saved under.
  net_sent as "sent"
  net_sent_earlier as "reported_bytes"

  // What the passes that had ended carried counts as received.
  fn upgrade(take old: QueueV1) -> Queue {
    products = old.products()
    carrying = bytes_under_way(products.values())
    Queue {
      name: old.name,
      priority: old.priority,
      share: old.share,
      carryover: old.carryover,
      stock: Stock.for_upgrade(products),
      ledger: Ledger.for_upgrade(carrying),
      added: old.added,
      net_sent: old.sent,
      net_sent_earlier: old.reported_bytes,
      passes_missed: old.passes_missed,
    }
  }
}

// A queue as it was saved when its products lay end to end in one stream of bytes, and `sent` and
// `reported_bytes` were positions in that stream.
type QueueV1 {
  name: Text,
  priority: Int,
  share: Amount,
  carryover: Int = 0,
  ends: Map<Text, ByteCount> = Map(),
  added: ByteCount = 0,
  sent: ByteCount = 0,
  reported_bytes: ByteCount = 0,
  reported_products: Size = 0,
  passes_missed: Size = 0,
}
  where every i in 0..ends.size {
    ends.value_at(i) > if i == 0 { 0 } else { ends.value_at(i - 1) }
  }
  claim 0 <= @carryover <= 2 * @share
  claim @reported_bytes <= @sent <= @added
  claim @ends.values().is_sorted() and @added == (@ends.values().last() else 0)

pub QueueV1 is Bytes

fn QueueV1.products(self) -> Map<Text, Product> {
  claim result.size == @ends.size
  claim result.values().sum(product => product.size) == @added
  claim result.values().sum(product => product.waiting) == @added - @sent
  claim result.values().sum(product => product.received) == @reported_bytes

  var products = Map<Text, Product>(), start: ByteCount = 0
  for i in 0..@ends.size {
    invariant products.keys() == @ends.keys()[..i]
    invariant start == if i == 0 { 0 } else { @ends.value_at(i - 1) }
    invariant products.values().sum(product => product.size) == start
    invariant products.values().sum(product => product.waiting) == max(start - @sent, 0)
    invariant products.values().sum(product => product.received) == min(start, @reported_bytes)

    end = @ends.value_at(i)
    products[@ends.key_at(i)] = Product {
      size: end - start,
      waiting: end - @sent.clamp(start, end),
      received: @reported_bytes.clamp(start, end) - start,
    }

    start = end
  }

  products
}

// The bytes of each product that are neither waiting nor received, so the pass under way has them.
fn bytes_under_way(products: [Product]) -> Map<Size, Amount> {
  claim result.values().sum()
    == products.sum(product => product.size - product.waiting - product.received)
  claim every number, _ in result { number < products.size }

  var carrying = Map<Size, Amount>()
  for i, product in products {
    invariant carrying.size <= i and every number, _ in carrying { number < i }
    invariant carrying.values().sum()
      == products[..i].sum(each => each.size - each.waiting - each.received)

    bytes = product.size - product.waiting - product.received
    if bytes > 0 { carrying[i] = bytes }
  }

  carrying
}
