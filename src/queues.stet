// One instrument's queue: its share of the passes, its products and what each pass carried of them.
import bytes { Bytes }
import ./ledger { Fate, Ledger, Piece }
import ./sizes { Amount, ByteCount }
import ./stock { Product, Stock }

part queues/upgrade

pub type Queue {
  pub readonly name: Text,
  pub readonly priority: Int,
  pub readonly share: Amount,
  pub readonly carryover: Int = 0,
  pub readonly stock: Stock = Stock.new(),
  pub readonly ledger: Ledger = Ledger.new(),
  pub readonly added: ByteCount = 0,
  // The bytes that were carried, less those that were lost.
  pub readonly net_sent: ByteCount = 0,
  // How many of those the passes that have ended carried. Like `net_sent`, it falls after a loss.
  pub readonly net_sent_earlier: ByteCount = 0,
  // How many passes have begun while it held data, since it was last given any bytes.
  pub readonly passes_missed: Size = 0,
}
  claim 0 <= @carryover <= 2 * @share
  claim @net_sent_earlier <= @net_sent <= @added
  claim @added == @stock.products.values().sum(product => product.size)
  claim @added - @net_sent == @stock.products.values().sum(product => product.waiting)
  claim @net_sent - @net_sent_earlier == @ledger.carrying.values().sum()
  claim every number, _ in @ledger.carrying { number < @stock.products.size }
  claim every piece in @ledger.pieces { piece.product < @stock.products.size }
  claim every method {
    if adds_up(old self) { adds_up(self) }
  }

// What a queue sent in one pass, and how it stood afterward. A later loss changes none of it.
pub data Summary {
  queue: Text,
  sent: ByteCount,
  downlinked: List<Text>,
  held: ByteCount,
  products_held: Size,
  carryover: Int,
  passes_missed: Size,
}

// What the ground can say of some bytes.
pub type Word = received | lost

pub type Refusal =
  | duplicate_product
  | too_much_data
  | already_freed
  | below_carried(bytes: i128, has_lost: Bool)
  | nothing_left_to_receive

// Every byte is waiting, or was carried by exactly one pass that hasn't lost it. A product has been
// freed once if passes that were received carried all of it, and otherwise never.
pub spec fn adds_up(queue: Queue) -> Bool { stock_matches_ledger(queue.stock, queue.ledger) }

spec fn stock_matches_ledger(stock: Stock, record: Ledger) -> Bool {
  opaque
  stock.is_indexed() and record.has_its_losses() and every number in 0..stock.products.size {
    accounts_for(record, number, stock.products.value_at(number))
  }
}

spec fn accounts_for(record: Ledger, number: Int, product: Product) -> Bool {
  product.size == product.waiting + record.carried_of(number)
    and product.received == ledger.received_of(record.pieces, number)
    and ledger.times_freed(record.pieces, number)
      == if product.received == product.size { 1 } else { 0 }
}

pub fn Queue.new(name: Str, priority: Int, share: Amount) -> Queue {
  claim adds_up(result)

  Queue { name, priority, share }
}

pub fn Queue.held(self) -> ByteCount {
  claim result == @stock.products.values().sum(product => product.waiting)

  @added - @net_sent
}

pub fn Queue.sent_this_pass(self) -> ByteCount { @net_sent - @net_sent_earlier }

// How much of what it holds is covered by the rest of its fair share and its carryover.
pub fn Queue.owed(self) -> ByteCount { (@share + @carryover - @sent_this_pass()).clamp(0, @held()) }

// A queue that the next pass would treat the same, but with what it holds as one product, and no
// history.
pub fn Queue.outline(self) -> Queue {
  claim result.name == @name and result.priority == @priority and result.share == @share
  claim result.carryover == @carryover and result.passes_missed == @passes_missed
  claim result.held() == @held() and result.sent_this_pass() == 0
  claim result.stock.products.size <= 1 and result.ledger.pieces.is_empty()

  var stock = Stock.new()
  if @held() > 0 { stock.add("", @held()) }
  Queue {
    name: @name,
    priority: @priority,
    share: @share,
    carryover: @carryover,
    stock,
    added: @held(),
    passes_missed: @passes_missed,
  }
}

pub fn Queue.configure(edit self, priority: Int, share: Amount) {
  claim identical(self, Queue { ..old self, priority, share, carryover: @carryover })
  claim @carryover == min(old @carryover, 2 * share)

  @priority = priority
  @share = share
  @carryover = min(@carryover, 2 * share)
}

pub fn Queue.add(edit self, product: Str, size: Amount) {
  claim fails == old (@stock.products.has(product) or @added + size > sizes.max_bytes)
  claim if fails { identical(self, old self) }
  claim identical(self, Queue { ..old self, stock: @stock, added: @added })
  claim if succeeds { gains(old self, self, product, size) }

  if @stock.products.has(product) { fail Refusal.duplicate_product }
  @added = ByteCount.of(@added + size) else fail Refusal.too_much_data
  @stock.add(product, size)
}

// The queue has one more product at its end, of that name and size, and all of it is waiting.
pub spec fn gains(before: Queue, after: Queue, product: Str, size: Amount) -> Bool {
  after.stock.products.keys() == before.stock.products.keys() + [product]
    and after.stock.products.values()
      == before.stock.products.values() + [Product { size, waiting: size, received: 0 }]
    and after.added == before.added + size
    and after.priority == before.priority
    and after.share == before.share
}

pub fn Queue.resize(edit self, number: Size, size: Amount) {
  require number < @stock.products.size and size != @stock.products.value_at(number).size
  claim succeeds == can_resize(old self, number, size)
  claim if fails { identical(self, old self) } else { is_resized(old self, self, number, size) }

  product = @stock.products.value_at(number)

  // Its team may have deleted it, and it can't be freed again.
  if product.received == product.size { fail Refusal.already_freed }

  // It isn't known which bytes a pass carried. Unless all were lost, some that count as sent could
  // lie past the new end, and would then stand in for lost ones.
  lost = @ledger.lost_bytes(number)
  carried = lost + product.net_sent()
  if size < product.size and size < carried and product.net_sent() > 0 {
    fail Refusal.below_carried(carried, lost > 0)
  }

  // Only word frees a product, and no more would come.
  if size == product.received { fail Refusal.nothing_left_to_receive }

  @added = ByteCount.of(@added - product.size + size) else fail Refusal.too_much_data
  @stock.resize(number, size)
}

pub spec fn can_resize(queue: Queue, number: Size, size: Int) -> Bool {
  product = queue.stock.products.values().get(number) else return false
  size == product.size
    or (product.received < min(size, product.size)
      and (size > product.size
        or product.waiting == product.size
        or size >= product.size - product.waiting + queue.ledger.lost_bytes(number))
      and queue.added + size - product.size <= sizes.max_bytes)
}

// That product has that size. The others, the carryover and what the passes carried are the same.
pub spec fn is_resized(before: Queue, after: Queue, number: Int, size: Int) -> Bool {
  stock.resizes_one(before.stock, after.stock, number, size)
    and identical(after.ledger, before.ledger)
    and after.name == before.name
    and after.priority == before.priority
    and after.share == before.share
    and after.carryover == before.carryover
    and after.net_sent == before.net_sent
    and after.net_sent_earlier == before.net_sent_earlier
    and after.passes_missed == before.passes_missed
}

pub fn Queue.begin_pass(edit self) {
  if @held() > 0 { @passes_missed += 1 }
}

pub fn Queue.send(edit self, bytes: ByteCount) {
  require bytes <= @held()
  claim identical(self, Queue {
    ..old self,
    stock: @stock,
    ledger: @ledger,
    net_sent: @net_sent,
    passes_missed: @passes_missed,
  })

  claim @net_sent == old @net_sent + bytes and identical(@ledger.pieces, old @ledger.pieces)
  claim @passes_missed == if bytes > 0 { 0 } else { old @passes_missed }
  claim bytes > 0 or identical(self, old self)
  claim stock.keeps_products(old @stock, @stock)
    and @stock.products.size == old @stock.products.size
  claim stock.waits_no_more(old @stock, @stock)
  claim if adds_up(old self) { stock.is_taken_in_order(old @stock, @stock) }

  spec before = self
  var left = bytes
  while left > 0 {
    invariant 0 <= left <= bytes
      and (left < bytes or (identical(@stock, before.stock) and identical(@ledger, before.ledger)))
    invariant @stock.products.size == before.stock.products.size
      and stock.keeps_products(before.stock, @stock)
    invariant stock.waits_no_more(before.stock, @stock)
    invariant identical(@ledger.pieces, before.ledger.pieces)
    invariant @stock.products.values().sum(product => product.size) == @added
    invariant @stock.products.values().sum(product => product.waiting)
      == @added - @net_sent - (bytes - left)
    invariant @ledger.carrying.values().sum() == @net_sent - @net_sent_earlier + (bytes - left)
    invariant every number, _ in @ledger.carrying { number < @stock.products.size }
    invariant if adds_up(before) {
      stock_matches_ledger(@stock, @ledger) and stock.is_taken_in_order(before.stock, @stock)
    }

    (number, taken) = @stock.take_earliest(left)
    @ledger.carry(number, taken)
    left -= taken
  }

  @net_sent += bytes
  if bytes > 0 { @passes_missed = 0 }
}

// Carries the unused share forward, and lists the products that this pass left with nothing
// waiting.
pub fn Queue.end_pass(edit self, pass: Size) -> Summary {
  claim @carryover == old min(max(@carryover + @share - @sent_this_pass(), 0), 2 * @share)
  claim result.sent == old @sent_this_pass() and @sent_this_pass() == 0
  claim result.held == @held() and result.carryover == @carryover
  claim result.downlinked == downlinked_from(self, old @ledger.pieces.size)
  claim result.products_held == @stock.count_waiting()
  claim identical(@stock, old @stock) and @net_sent == old @net_sent
  claim @passes_missed == old @passes_missed
  claim ledger.is_ended(old @ledger, @ledger, pass)

  sent = @sent_this_pass()
  first = @ledger.pieces.size
  @ledger.end_pass(pass)
  finished = @ledger.pieces[first..].filter(piece => not @stock.is_waiting(piece.product))
  downlinked = finished.map(piece => copy @stock.name_of(piece.product))
  @carryover = (@carryover + @share - sent).clamp(0, 2 * @share)
  @net_sent_earlier = @net_sent
  Summary { ..@idle_summary(), sent, downlinked }
}

// The products of the pieces from `first` on that have nothing waiting, in order.
pub spec fn downlinked_from(queue: Queue, first: Int) -> [Text] {
  opaque
  queue.ledger.pieces[first.clamp(0, queue.ledger.pieces.size)..]
    .filter(piece => queue.stock.products.values().get(piece.product)?.waiting == 0)
    .map(piece => queue.stock.products.keys().get(piece.product) else "")
}

// Takes word on what's unconfirmed of a pass, or of one product in it. Returns the pieces that it
// covered, with their new fates.
pub fn Queue.settle(edit self, word: Word, pass: Size, product: Int?) -> List<Piece> {
  claim is_settled(old self, self, word, pass, product, result)

  spec before = self
  (first, end) = @ledger.find(pass, product)
  var covered = List<Piece>()
  for at in first..end {
    invariant has_heard(before, self, word, covered)
    invariant if adds_up(before) { adds_up(self) }
    invariant covered.is_empty()
      == every i in first..at { before.ledger.pieces[i].fate != :unconfirmed }
    invariant every i, piece in before.ledger.pieces {
      if first <= i < at and piece.fate == :unconfirmed {
        says(@ledger.pieces[i].fate, word)
      } else {
        @ledger.pieces[i].fate == piece.fate
      }
    }

    if @ledger.pieces[at].fate != :unconfirmed { continue }
    if word == :received { @receive(at) } else { @lose(at) }
    covered.push(@ledger.pieces[at])
  }

  covered
}

// Word has come on just the unconfirmed pieces that were named.
pub spec fn is_settled(
  before: Queue,
  after: Queue,
  word: Word,
  pass: Int,
  product: Int?,
  covered: [Piece],
) -> Bool {
  has_heard(before, after, word, covered)
    and covered.is_empty() == not has_unconfirmed(before, pass, product)
    and every i, piece in before.ledger.pieces {
      if piece.fate == :unconfirmed and ledger.is_named(piece, pass, product) {
        says(after.ledger.pieces[i].fate, word)
      } else {
        after.ledger.pieces[i].fate == piece.fate
      }
    }
}

pub spec fn has_unconfirmed(queue: Queue, pass: Int, product: Int?) -> Bool {
  any piece in queue.ledger.pieces {
    piece.fate == :unconfirmed and ledger.is_named(piece, pass, product)
  }
}

spec fn says(fate: Fate, word: Word) -> Bool {
  fate != :unconfirmed and (fate == :lost) == (word == :lost)
}

// What word does to a queue, if `covered` are the pieces that it's on.
pub spec fn has_heard(before: Queue, after: Queue, word: Word, covered: [Piece]) -> Bool {
  bytes = covered.sum(piece => piece.bytes)
  lost = if word == :lost { bytes } else { 0 }
  after.name == before.name
    and after.priority == before.priority
    and after.share == before.share
    and after.added == before.added
    and after.passes_missed == before.passes_missed
    and after.net_sent == before.net_sent - lost
    and after.net_sent_earlier == before.net_sent_earlier - lost
    and after.carryover == min(before.carryover + lost, 2 * before.share)
    and (covered.size > 0 or identical(after, before))
    and after.stock.products.size == before.stock.products.size
    and stock.keeps_products(before.stock, after.stock)
    and (word == :lost or stock.waits_the_same(before.stock, after.stock))
    and identical(after.ledger.carrying, before.ledger.carrying)
    and after.ledger.pieces.size == before.ledger.pieces.size
    and ledger.keeps_pieces(before.ledger, after.ledger)
    and ledger.is_report_of_word(before.ledger.pieces, after.ledger.pieces, covered)
}

fn Queue.receive(edit self, at: Size) {
  claim at < @ledger.pieces.size and has_heard(old self, self, :received, [@ledger.pieces[at]])
  claim says(@ledger.pieces[at].fate, :received)
  claim @ledger.pieces == (old @ledger.pieces).with_item_at(at, @ledger.pieces[at])

  piece = @ledger.pieces[at]
  is_whole = @stock.receive(piece.product, piece.bytes)
  @ledger.settle(at, if is_whole { :freed } else { :received })
}

// A failed contact doesn't cost the queue its share, though it still counts as having served it.
fn Queue.lose(edit self, at: Size) {
  claim at < @ledger.pieces.size and has_heard(old self, self, :lost, [@ledger.pieces[at]])
  claim says(@ledger.pieces[at].fate, :lost)
  claim @ledger.pieces == (old @ledger.pieces).with_item_at(at, @ledger.pieces[at])

  piece = @ledger.pieces[at]
  @stock.put_back(piece.product, piece.bytes)
  @ledger.settle(at, :lost)
  @net_sent -= piece.bytes
  @net_sent_earlier -= piece.bytes
  @carryover = min(@carryover + piece.bytes, 2 * @share)
}

// How it stands between passes, as the summary of one in which it sent nothing.
pub fn Queue.idle_summary(self) -> Summary {
  Summary {
    queue: @name,
    sent: 0,
    downlinked: [],
    held: @held(),
    products_held: @stock.count_waiting(),
    carryover: @carryover,
    passes_missed: @passes_missed,
  }
}
