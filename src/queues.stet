// One instrument's queue: its share of the passes, its products and what each pass carried of them.
import bytes { Bytes }
import ./ledger { Fate, Ledger, Piece }
import ./sizes { Amount, ByteCount }
import ./stock { Item, Stock }

part queues/upgrade

pub type Queue {
  pub readonly name: Text,
  pub readonly priority: Int,
  pub readonly share: Amount,
  pub readonly carryover: Int = 0,
  pub readonly stock: Stock = Stock.new(),
  pub readonly ledger: Ledger = Ledger.new(),
  pub readonly added: ByteCount = 0,
  // The bytes that were carried, less those that were lost.
  pub readonly sent: ByteCount = 0,
  // How many of those bytes the passes that have ended sent.
  pub readonly reported_bytes: ByteCount = 0,
  // How many passes have begun while it held data, since it was last given any bytes.
  pub readonly passes_missed: Size = 0,
}
  claim 0 <= @carryover <= 2 * @share
  claim @reported_bytes <= @sent <= @added
  claim @added == @stock.items.values().sum(item => item.size)
  claim @added - @sent == @stock.items.values().sum(item => item.waiting)
  claim @sent - @reported_bytes == @ledger.carrying.values().sum()
  claim every product, _ in @ledger.carrying { product < @stock.items.size }
  claim every piece in @ledger.pieces { piece.product < @stock.items.size }
  claim every method {
    if adds_up(old self) { adds_up(self) }
  }

// What a queue sent in one pass, and how it stood afterward.
pub data Summary {
  queue: Text,
  sent: ByteCount,
  downlinked: List<Text>,
  held: ByteCount,
  products_held: Size,
  carryover: Int,
  passes_missed: Size,
}

// What the ground can say of some bytes.
pub type Word = received | lost

pub type Refusal =
  | duplicate_product
  | too_much_data
  | already_freed
  | below_carried(bytes: i128, has_lost: Bool)
  | nothing_left_to_receive

// Every byte is waiting, or was carried by exactly one pass that hasn't lost it. A product has been
// freed once if passes that were received carried all of it, and otherwise never.
pub spec fn adds_up(queue: Queue) -> Bool { stock_matches_ledger(queue.stock, queue.ledger) }

spec fn stock_matches_ledger(products: Stock, record: Ledger) -> Bool {
  opaque
  products.is_indexed() and record.has_its_losses() and every product in 0..products.items.size {
    accounts_for(record, product, products.items.value_at(product))
  }
}

spec fn accounts_for(record: Ledger, product: Int, item: Item) -> Bool {
  item.size == item.waiting + record.carried_of(product)
    and item.received == ledger.received_of(record.pieces, product)
    and ledger.times_freed(record.pieces, product) == if item.received == item.size { 1 } else { 0 }
}

pub fn Queue.new(name: Str, priority: Int, share: Amount) -> Queue {
  claim adds_up(result)

  Queue { name, priority, share }
}

pub fn Queue.held(self) -> ByteCount {
  claim result == @stock.items.values().sum(item => item.waiting)

  @added - @sent
}

pub fn Queue.sent_this_pass(self) -> ByteCount { @sent - @reported_bytes }

// How much of what it holds is covered by the rest of its fair share and its carryover.
pub fn Queue.owed(self) -> ByteCount { (@share + @carryover - @sent_this_pass()).clamp(0, @held()) }

// A queue that the next pass would treat the same, but with what it holds as one product, and no
// history.
pub fn Queue.outline(self) -> Queue {
  claim result.name == @name and result.priority == @priority and result.share == @share
  claim result.carryover == @carryover and result.passes_missed == @passes_missed
  claim result.held() == @held() and result.sent_this_pass() == 0
  claim result.stock.items.size <= 1 and result.ledger.pieces.is_empty()

  var stock = Stock.new()
  if @held() > 0 { stock.add("", @held()) }
  Queue {
    name: @name,
    priority: @priority,
    share: @share,
    carryover: @carryover,
    stock,
    added: @held(),
    passes_missed: @passes_missed,
  }
}

pub fn Queue.configure(edit self, priority: Int, share: Amount) {
  claim identical(self, Queue { ..old self, priority, share, carryover: @carryover })
  claim @carryover == min(old @carryover, 2 * share)

  @priority = priority
  @share = share
  @carryover = min(@carryover, 2 * share)
}

pub fn Queue.add(edit self, product: Str, size: Amount) {
  claim fails == old (@stock.items.has(product) or @added + size > sizes.max_bytes)
  claim if fails { identical(self, old self) }
  claim identical(self, Queue { ..old self, stock: @stock, added: @added })
  claim if succeeds { gains(old self, self, product, size) }

  if @stock.items.has(product) { fail Refusal.duplicate_product }
  @added = ByteCount.of(@added + size) else fail Refusal.too_much_data
  @stock.add(product, size)
}

// The queue has one more product at its end, of that name and size, and all of it is waiting.
pub spec fn gains(before: Queue, after: Queue, product: Str, size: Amount) -> Bool {
  after.stock.items.keys() == before.stock.items.keys() + [product]
    and after.stock.items.values()
      == before.stock.items.values() + [Item { size, waiting: size, received: 0 }]
    and after.added == before.added + size
    and after.priority == before.priority
    and after.share == before.share
}

pub fn Queue.resize(edit self, product: Size, size: Amount) {
  require product < @stock.items.size and size != @stock.items.value_at(product).size
  claim succeeds == can_resize(old self, product, size)
  claim if fails { identical(self, old self) } else { is_resized(old self, self, product, size) }

  item = @stock.items.value_at(product)

  // Its team may have deleted it, and it can't be freed again.
  if item.received == item.size { fail Refusal.already_freed }

  // It isn't known which bytes a pass carried. Unless all were lost, some that count as sent could
  // lie past the new end, and would then stand in for lost ones.
  lost = @ledger.lost_bytes(product)
  carried = lost + item.sent()
  if size < item.size and size < carried and item.sent() > 0 {
    fail Refusal.below_carried(carried, lost > 0)
  }

  // Only word frees a product, and no more would come.
  if size == item.received { fail Refusal.nothing_left_to_receive }

  @added = ByteCount.of(@added - item.size + size) else fail Refusal.too_much_data
  @stock.resize(product, size)
}

pub spec fn can_resize(queue: Queue, product: Size, size: Int) -> Bool {
  item = queue.stock.items.values().get(product) else return false
  size == item.size
    or (item.received < min(size, item.size)
      and (size > item.size
        or item.waiting == item.size
        or size >= item.size - item.waiting + queue.ledger.lost_bytes(product))
      and queue.added + size - item.size <= sizes.max_bytes)
}

// That product has that size. The others, the carryover and what the passes carried are the same.
pub spec fn is_resized(before: Queue, after: Queue, product: Int, size: Int) -> Bool {
  stock.resizes_one(before.stock, after.stock, product, size)
    and identical(after.ledger, before.ledger)
    and after.name == before.name
    and after.priority == before.priority
    and after.share == before.share
    and after.carryover == before.carryover
    and after.sent == before.sent
    and after.reported_bytes == before.reported_bytes
    and after.passes_missed == before.passes_missed
}

pub fn Queue.begin_pass(edit self) {
  if @held() > 0 { @passes_missed += 1 }
}

pub fn Queue.send(edit self, bytes: ByteCount) {
  require bytes <= @held()
  claim identical(self, Queue {
    ..old self,
    stock: @stock,
    ledger: @ledger,
    sent: @sent,
    passes_missed: @passes_missed,
  })

  claim @sent == old @sent + bytes and identical(@ledger.pieces, old @ledger.pieces)
  claim @passes_missed == if bytes > 0 { 0 } else { old @passes_missed }
  claim bytes > 0 or identical(self, old self)
  claim stock.keeps_products(old @stock, @stock) and @stock.items.size == old @stock.items.size
  claim stock.waits_no_more(old @stock, @stock)
  claim if adds_up(old self) { stock.is_taken_in_order(old @stock, @stock) }

  spec before = self
  var left = bytes
  while left > 0 {
    invariant 0 <= left <= bytes
      and (left < bytes or (identical(@stock, before.stock) and identical(@ledger, before.ledger)))
    invariant @stock.items.size == before.stock.items.size
      and stock.keeps_products(before.stock, @stock)
    invariant stock.waits_no_more(before.stock, @stock)
    invariant identical(@ledger.pieces, before.ledger.pieces)
    invariant @stock.items.values().sum(item => item.size) == @added
    invariant @stock.items.values().sum(item => item.waiting) == @added - @sent - (bytes - left)
    invariant @ledger.carrying.values().sum() == @sent - @reported_bytes + (bytes - left)
    invariant every product, _ in @ledger.carrying { product < @stock.items.size }
    invariant if adds_up(before) {
      stock_matches_ledger(@stock, @ledger) and stock.is_taken_in_order(before.stock, @stock)
    }

    (product, taken) = @stock.take_earliest(left)
    @ledger.carry(product, taken)
    left -= taken
  }

  @sent += bytes
  if bytes > 0 { @passes_missed = 0 }
}

// Carries the unused share forward, and lists the products that this pass left with nothing
// waiting.
pub fn Queue.end_pass(edit self, pass: Size) -> Summary {
  claim @carryover == old min(max(@carryover + @share - @sent_this_pass(), 0), 2 * @share)
  claim result.sent == old @sent_this_pass() and @sent_this_pass() == 0
  claim result.held == @held() and result.carryover == @carryover
  claim result.downlinked == downlinked_from(self, old @ledger.pieces.size)
  claim result.products_held == @stock.count_waiting()
  claim identical(@stock, old @stock) and @sent == old @sent
  claim @passes_missed == old @passes_missed
  claim ledger.is_ended(old @ledger, @ledger, pass)

  sent = @sent_this_pass()
  first = @ledger.pieces.size
  @ledger.end_pass(pass)
  finished = @ledger.pieces[first..].filter(piece => not @stock.is_waiting(piece.product))
  downlinked = finished.map(piece => copy @stock.name_of(piece.product))
  @carryover = (@carryover + @share - sent).clamp(0, 2 * @share)
  @reported_bytes = @sent
  Summary { ..@idle_summary(), sent, downlinked }
}

// The products of the pieces from `first` on that have nothing waiting, in order.
pub spec fn downlinked_from(queue: Queue, first: Int) -> [Text] {
  opaque
  queue.ledger.pieces[first.clamp(0, queue.ledger.pieces.size)..]
    .filter(piece => queue.stock.items.values().get(piece.product)?.waiting == 0)
    .map(piece => queue.stock.items.keys().get(piece.product) else "")
}

// Takes word on what's unconfirmed of a pass, or of one product in it. Returns the pieces that it
// covered, with their new fates.
pub fn Queue.settle(edit self, word: Word, pass: Size, product: Int?) -> List<Piece> {
  claim is_settled(old self, self, word, pass, product, result)

  spec before = self
  (first, end) = @ledger.find(pass, product)
  var covered = List<Piece>()
  for at in first..end {
    invariant has_heard(before, self, word, covered)
    invariant if adds_up(before) { adds_up(self) }
    invariant covered.is_empty()
      == every i in first..at { before.ledger.pieces[i].fate != :unconfirmed }
    invariant every i, piece in before.ledger.pieces {
      if first <= i < at and piece.fate == :unconfirmed {
        says(@ledger.pieces[i].fate, word)
      } else {
        @ledger.pieces[i].fate == piece.fate
      }
    }

    if @ledger.pieces[at].fate != :unconfirmed { continue }
    if word == :received { @receive(at) } else { @lose(at) }
    covered.push(@ledger.pieces[at])
  }

  covered
}

// Word has come on just the unconfirmed pieces that were named.
pub spec fn is_settled(
  before: Queue,
  after: Queue,
  word: Word,
  pass: Int,
  product: Int?,
  covered: [Piece],
) -> Bool {
  has_heard(before, after, word, covered)
    and covered.is_empty() == not has_unconfirmed(before, pass, product)
    and every i, piece in before.ledger.pieces {
      if piece.fate == :unconfirmed and ledger.is_named(piece, pass, product) {
        says(after.ledger.pieces[i].fate, word)
      } else {
        after.ledger.pieces[i].fate == piece.fate
      }
    }
}

pub spec fn has_unconfirmed(queue: Queue, pass: Int, product: Int?) -> Bool {
  any piece in queue.ledger.pieces {
    piece.fate == :unconfirmed and ledger.is_named(piece, pass, product)
  }
}

spec fn says(fate: Fate, word: Word) -> Bool {
  fate != :unconfirmed and (fate == :lost) == (word == :lost)
}

// What word does to a queue, if `covered` are the pieces that it's on.
pub spec fn has_heard(before: Queue, after: Queue, word: Word, covered: [Piece]) -> Bool {
  bytes = covered.sum(piece => piece.bytes)
  lost = if word == :lost { bytes } else { 0 }
  after.name == before.name
    and after.priority == before.priority
    and after.share == before.share
    and after.added == before.added
    and after.passes_missed == before.passes_missed
    and after.sent == before.sent - lost
    and after.reported_bytes == before.reported_bytes - lost
    and after.carryover == min(before.carryover + lost, 2 * before.share)
    and (covered.size > 0 or identical(after, before))
    and after.stock.items.size == before.stock.items.size
    and stock.keeps_products(before.stock, after.stock)
    and (word == :lost or stock.waits_the_same(before.stock, after.stock))
    and identical(after.ledger.carrying, before.ledger.carrying)
    and after.ledger.pieces.size == before.ledger.pieces.size
    and ledger.keeps_pieces(before.ledger, after.ledger)
    and ledger.is_report_of_word(before.ledger.pieces, after.ledger.pieces, covered)
}

fn Queue.receive(edit self, at: Size) {
  claim at < @ledger.pieces.size and has_heard(old self, self, :received, [@ledger.pieces[at]])
  claim says(@ledger.pieces[at].fate, :received)
  claim @ledger.pieces == (old @ledger.pieces).with_item_at(at, @ledger.pieces[at])

  piece = @ledger.pieces[at]
  is_whole = @stock.receive(piece.product, piece.bytes)
  @ledger.settle(at, if is_whole { :freed } else { :received })
}

// A failed contact doesn't cost the queue its share, though it still counts as having served it.
fn Queue.lose(edit self, at: Size) {
  claim at < @ledger.pieces.size and has_heard(old self, self, :lost, [@ledger.pieces[at]])
  claim says(@ledger.pieces[at].fate, :lost)
  claim @ledger.pieces == (old @ledger.pieces).with_item_at(at, @ledger.pieces[at])

  piece = @ledger.pieces[at]
  @stock.put_back(piece.product, piece.bytes)
  @ledger.settle(at, :lost)
  @sent -= piece.bytes
  @reported_bytes -= piece.bytes
  @carryover = min(@carryover + piece.bytes, 2 * @share)
}

// How it stands between passes, as the summary of one in which it sent nothing.
pub fn Queue.idle_summary(self) -> Summary {
  Summary {
    queue: @name,
    sent: 0,
    downlinked: [],
    held: @held(),
    products_held: @stock.count_waiting(),
    carryover: @carryover,
    passes_missed: @passes_missed,
  }
}
