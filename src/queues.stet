// One instrument's queue: its share of the passes, its products and what each pass carried of them.
import bytes { Bytes }
import ./ledger { Ledger, Piece }
import ./sizes { Amount, ByteCount }
import ./stock { Item, Stock }

pub type Queue {
  pub readonly name: Text,
  pub readonly priority: Int,
  pub readonly share: Amount,
  pub readonly carryover: Int = 0,
  pub readonly stock: Stock = Stock.new(),
  pub readonly ledger: Ledger = Ledger.new(),
  pub readonly added: ByteCount = 0,
  // The bytes that were carried, less those that were lost.
  pub readonly sent: ByteCount = 0,
  // How many of those bytes the passes that have ended sent.
  pub readonly reported_bytes: ByteCount = 0,
  // How many passes have begun while it held data, since it was last given any bytes.
  pub readonly passes_missed: Size = 0,
}
  claim 0 <= @carryover <= 2 * @share
  claim @reported_bytes <= @sent <= @added
  claim @added == @stock.items.values().sum(item => item.size)
  claim @added - @sent == @stock.items.values().sum(item => item.waiting)
  claim @sent - @reported_bytes == @ledger.carrying.values().sum()
  claim every product, _ in @ledger.carrying { product < @stock.items.size }
  claim every piece in @ledger.pieces { piece.product < @stock.items.size }

pub Queue is Bytes {
  version = 2

  // What the passes that had ended carried counts as received.
  fn upgrade(take old: QueueV1) -> Queue {
    items = old.items()
    carrying = carrying_of(items.values())
    Queue {
      name: old.name,
      priority: old.priority,
      share: old.share,
      carryover: old.carryover,
      stock: Stock.of(items),
      ledger: Ledger.new(carrying),
      added: old.added,
      sent: old.sent,
      reported_bytes: old.reported_bytes,
      passes_missed: old.passes_missed,
    }
  }
}

// A queue as it was saved when its products lay end to end in one stream of bytes, and `sent` and
// `reported_bytes` were positions in that stream.
type QueueV1 {
  name: Text,
  priority: Int,
  share: Amount,
  carryover: Int = 0,
  ends: Map<Text, ByteCount> = Map(),
  added: ByteCount = 0,
  sent: ByteCount = 0,
  reported_bytes: ByteCount = 0,
  reported_products: Size = 0,
  passes_missed: Size = 0,
}
  where every i in 0..ends.size {
    ends.value_at(i) > if i == 0 { 0 } else { ends.value_at(i - 1) }
  }
  claim 0 <= @carryover <= 2 * @share
  claim @reported_bytes <= @sent <= @added
  claim @ends.values().is_sorted() and @added == (@ends.values().last() else 0)

pub QueueV1 is Bytes

fn QueueV1.items(self) -> Map<Text, Item> {
  claim result.size == @ends.size
  claim result.values().sum(item => item.size) == @added
  claim result.values().sum(item => item.waiting) == @added - @sent
  claim result.values().sum(item => item.received) == @reported_bytes
  claim every i in 0..result.size {
    (result.value_at(i).waiting > 0) == (@ends.value_at(i) > @sent)
  }

  var items = Map<Text, Item>(), start: ByteCount = 0
  for i in 0..@ends.size {
    invariant items.keys() == @ends.keys()[..i]
    invariant start == if i == 0 { 0 } else { @ends.value_at(i - 1) }
    invariant items.values().sum(item => item.size) == start
    invariant items.values().sum(item => item.waiting) == max(start - @sent, 0)
    invariant items.values().sum(item => item.received) == min(start, @reported_bytes)
    invariant every j in 0..i {
      (items.value_at(j).waiting > 0) == (@ends.value_at(j) > @sent)
    }

    end = @ends.value_at(i)
    items[@ends.key_at(i)] = Item {
      size: end - start,
      waiting: end - @sent.clamp(start, end),
      received: @reported_bytes.clamp(start, end) - start,
    }

    start = end
  }

  items
}

// The bytes of each product that are neither waiting nor received.
fn carrying_of(items: [Item]) -> Map<Size, Amount> {
  claim result.values().sum() == items.sum(item => item.size - item.waiting - item.received)
  claim every product, _ in result { product < items.size }

  var carrying = Map<Size, Amount>()
  for i, item in items {
    invariant carrying.size <= i and every product, _ in carrying { product < i }
    invariant carrying.values().sum()
      == items[..i].sum(each => each.size - each.waiting - each.received)

    bytes = item.size - item.waiting - item.received
    if bytes > 0 { carrying[i] = bytes }
  }

  carrying
}

// What a queue sent in one pass, and how it stood afterward.
pub data Summary {
  queue: Text,
  sent: ByteCount,
  downlinked: List<Text>,
  held: ByteCount,
  products_held: Size,
  carryover: Int,
  passes_missed: Size,
}

// What the ground can say of some bytes.
pub type Word = received | lost

pub type Refusal = duplicate_product | too_much_data

// Every byte is waiting, or was carried by exactly one pass that hasn't lost it.
pub spec fn adds_up(queue: Queue) -> Bool {
  every product, item in queue.stock.items.values() {
    item.size == item.waiting + queue.ledger.carried_of(product)
  }
}

pub fn Queue.new(name: Str, priority: Int, share: Amount) -> Queue {
  Queue { name, priority, share }
}

pub fn Queue.held(self) -> ByteCount {
  claim result == @stock.items.values().sum(item => item.waiting)

  @added - @sent
}

pub fn Queue.sent_this_pass(self) -> ByteCount { @sent - @reported_bytes }

// How much of what it holds is covered by the rest of its fair share and its carryover.
pub fn Queue.owed(self) -> ByteCount { (@share + @carryover - @sent_this_pass()).clamp(0, @held()) }

pub fn Queue.configure(edit self, priority: Int, share: Amount) {
  claim identical(self, Queue { ..old self, priority, share, carryover: @carryover })
  claim @carryover == min(old @carryover, 2 * share)

  @priority = priority
  @share = share
  @carryover = min(@carryover, 2 * share)
}

pub fn Queue.add(edit self, product: Str, size: Amount) {
  claim fails == old (@stock.items.has(product) or @added + size > sizes.max_bytes)
  claim if fails { identical(self, old self) }
  claim identical(self, Queue { ..old self, stock: @stock, added: @added })
  claim if succeeds { gains(old self, self, product, size) }

  if @stock.items.has(product) { fail Refusal.duplicate_product }
  @added = ByteCount.of(@added + size) else fail Refusal.too_much_data
  @stock.add(product, size)
}

// The queue has one more product at its end, of that name and size, and all of it is waiting.
pub spec fn gains(before: Queue, after: Queue, product: Str, size: Amount) -> Bool {
  after.stock.items.keys() == before.stock.items.keys() + [product]
    and after.stock.items.values()
      == before.stock.items.values() + [Item { size, waiting: size, received: 0 }]
    and after.added == before.added + size
    and after.priority == before.priority
    and after.share == before.share
}

pub fn Queue.begin_pass(edit self) {
  if @held() > 0 { @passes_missed += 1 }
}

pub fn Queue.send(edit self, bytes: ByteCount) {
  require bytes <= @held()

  var left = bytes
  while left > 0 {
    (product, taken) = @stock.take_earliest(left)
    @ledger.carry(product, taken)
    left -= taken
  }

  @sent += bytes
  if bytes > 0 { @passes_missed = 0 }
}

// Carries the unused share forward, and lists the products that this pass left with nothing
// waiting.
pub fn Queue.end_pass(edit self, pass: Size) -> Summary {
  claim @carryover == old min(max(@carryover + @share - @sent_this_pass(), 0), 2 * @share)
  claim result.sent == old @sent_this_pass() and @sent_this_pass() == 0
  claim result.held == @held() and result.carryover == @carryover
  claim result.downlinked == downlinked_since(old self, self)
  claim result.products_held == @stock.count_waiting()
  claim identical(@stock, old @stock) and @sent == old @sent
  claim @passes_missed == old @passes_missed

  sent = @sent_this_pass()
  first = @ledger.pieces.size
  @ledger.end_pass(pass)
  finished = @ledger.pieces[first..].filter(piece => not @stock.is_waiting(piece.product))
  downlinked = finished.map(piece => copy @stock.name_of(piece.product))
  @carryover = (@carryover + @share - sent).clamp(0, 2 * @share)
  @reported_bytes = @sent
  Summary { ..@idle_summary(), sent, downlinked }
}

// The products of the new pieces that have nothing waiting, in order.
pub spec fn downlinked_since(before: Queue, after: Queue) -> [Text] {
  new_pieces = after.ledger.pieces[min(before.ledger.pieces.size, after.ledger.pieces.size)..]
  new_pieces
    .filter(piece => after.stock.items.value_at(piece.product).waiting == 0)
    .map(piece => after.stock.items.key_at(piece.product))
}

// Takes word on what's unconfirmed of a pass, or of one product in it. Returns the pieces that it
// covered, with their new fates.
pub fn Queue.settle(edit self, word: Word, pass: Size, product: Int?) -> List<Piece> {
  (first, end) = @ledger.find(pass, product)
  var covered = List<Piece>()
  for at in first..end {
    if @ledger.pieces[at].fate != :unconfirmed { continue }
    if word == :received { @receive(at) } else { @lose(at) }
    covered.push(@ledger.pieces[at])
  }

  covered
}

fn Queue.receive(edit self, at: Size) {
  piece = @ledger.pieces[at]
  is_whole = @stock.receive(piece.product, piece.bytes)
  @ledger.settle(at, if is_whole { :freed } else { :received })
}

// A failed contact doesn't cost the queue its share, though it still counts as having served it.
fn Queue.lose(edit self, at: Size) {
  piece = @ledger.pieces[at]
  @stock.put_back(piece.product, piece.bytes)
  @ledger.settle(at, :lost)
  @sent -= piece.bytes
  @reported_bytes -= piece.bytes
  @carryover = min(@carryover + piece.bytes, 2 * @share)
}

// How it stands between passes, as the summary of one in which it sent nothing.
pub fn Queue.idle_summary(self) -> Summary {
  Summary {
    queue: @name,
    sent: 0,
    downlinked: [],
    held: @held(),
    products_held: @stock.count_waiting(),
    carryover: @carryover,
    passes_missed: @passes_missed,
  }
}
