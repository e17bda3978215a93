// One instrument's queue. Its products lie end to end in one stream of bytes, and all that's kept
// of their sending is a position in that stream, which only moves forward. So no byte can be
// skipped or sent twice.
import bytes { Bytes }
import ./sizes { Amount, ByteCount }

pub type Queue {
  pub readonly name: Text,
  pub readonly priority: Int,
  pub readonly share: Amount,
  pub readonly carryover: Int = 0,
  // Every product that was ever added, in order, with the position where it ends.
  pub readonly ends: Map<Text, ByteCount> = Map(),
  pub readonly added: ByteCount = 0,
  pub readonly sent: ByteCount = 0,
  // How many bytes, and how many whole products, the passes that have ended sent.
  pub readonly reported_bytes: ByteCount = 0,
  pub readonly reported_products: Size = 0,
  // How many passes have begun while it held data, since it was last given any bytes.
  pub readonly passes_missed: Size = 0,
}
  claim 0 <= @carryover <= 2 * @share
  claim @reported_bytes <= @sent <= @added
  claim @ends.values().is_sorted() and @added == (@ends.values().last() else 0)
  claim @reported_products <= @ends.size
  claim every i in 0..@ends.size {
    (i < @reported_products) == (@ends.value_at(i) <= @reported_bytes)
  }

pub Queue is Bytes

// What a queue sent in one pass, and how it stood afterward.
pub data Summary {
  queue: Text,
  sent: ByteCount,
  downlinked: List<Text>,
  held: ByteCount,
  products_held: Size,
  carryover: Int,
  passes_missed: Size,
}

pub data Product { name: Text, size: Int, sent: Int }

pub type Refusal = duplicate_product | too_much_data

pub fn Queue.new(name: Str, priority: Int, share: Amount) -> Queue {
  Queue { name, priority, share }
}

pub fn Queue.held(self) -> ByteCount {
  claim result + @sent == (@ends.values().last() else 0)

  @added - @sent
}

pub fn Queue.sent_this_pass(self) -> ByteCount { @sent - @reported_bytes }

// How much of what it holds is covered by the rest of its fair share and its carryover.
pub fn Queue.owed(self) -> ByteCount { (@share + @carryover - @sent_this_pass()).clamp(0, @held()) }

pub fn Queue.configure(edit self, priority: Int, share: Amount) {
  claim identical(self, Queue { ..old self, priority, share, carryover: @carryover })
  claim @carryover == min(old @carryover, 2 * share)

  @priority = priority
  @share = share
  @carryover = min(@carryover, 2 * share)
}

pub fn Queue.add(edit self, product: Str, size: Amount) {
  claim fails == old (@ends.has(product) or @added + size > sizes.max_bytes)
  claim if fails { identical(self, old self) }
  claim identical(self, Queue { ..old self, ends: @ends, added: @added })
  claim if succeeds {
    @added == old @added + size
      and @ends.keys() == old @ends.keys() + [product]
      and @ends.values() == old @ends.values() + [@added]
  }

  if @ends.has(product) { fail Refusal.duplicate_product }
  @added = ByteCount.of(@added + size) else fail Refusal.too_much_data
  @ends[product] = @added
}

pub fn Queue.begin_pass(edit self) {
  if @held() > 0 { @passes_missed += 1 }
}

pub fn Queue.send(edit self, bytes: ByteCount) {
  require bytes <= @held()

  @sent += bytes
  if bytes > 0 { @passes_missed = 0 }
}

// Carries the unused share forward, and lists the products whose last byte went in this pass.
pub fn Queue.end_pass(edit self) -> Summary {
  claim @carryover == old min(max(@carryover + @share - @sent_this_pass(), 0), 2 * @share)
  claim result.sent == old @sent_this_pass() and @sent_this_pass() == 0
  claim result.held == @held() and result.carryover == @carryover

  // The list takes up where the last pass's left off, and the rest of the products are still held.
  claim result.downlinked == @ends.keys()[old @reported_products..@reported_products]
  claim result.products_held == @ends.size - @reported_products
  claim identical(@ends, old @ends) and @sent == old @sent and @passes_missed == old @passes_missed

  sent = @sent_this_pass()
  first = @reported_products
  finished = @count_finished()
  downlinked = List<Text>.filled_by(finished - first, i => copy @ends.key_at(first + i))
  @carryover = (@carryover + @share - sent).clamp(0, 2 * @share)
  @reported_bytes = @sent
  @reported_products = finished
  Summary { ..@idle_summary(), sent, downlinked }
}

// How it stands between passes, as the summary of one in which it sent nothing.
pub fn Queue.idle_summary(self) -> Summary {
  Summary {
    queue: @name,
    sent: 0,
    downlinked: [],
    held: @held(),
    products_held: @ends.size - @reported_products,
    carryover: @carryover,
    passes_missed: @passes_missed,
  }
}

// The products that haven't been wholly sent, in order.
pub fn Queue.waiting(self) -> List<Product> {
  spec first = @ends.size - result.size
  claim 0 <= first and every i in 0..@ends.size { (i >= first) == (@ends.value_at(i) > @sent) }
  claim every i, product in result {
    product.name == @ends.key_at(first + i)
      and product.size == @ends.value_at(first + i) - (@ends.values()[..first + i].last() else 0)
      and product.sent == max(@sent - (@ends.values()[..first + i].last() else 0), 0)
  }

  var products = List<Product>()
  for i in @count_finished()..@ends.size {
    start = if i == 0 { 0 } else { @ends.value_at(i - 1) }
    size = @ends.value_at(i) - start
    products.push(Product { name: @ends.key_at(i), size, sent: max(@sent - start, 0) })
  }

  products
}

pub fn Queue.count_waiting(self) -> Size { @ends.size - @count_finished() }

fn Queue.count_finished(self) -> Size {
  claim @reported_products <= result <= @ends.size
  claim every i in 0..@ends.size { (i < result) == (@ends.value_at(i) <= @sent) }

  @ends.size.partition_point(i => @ends.value_at(i) <= @sent)
}
