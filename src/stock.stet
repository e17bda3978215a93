// One queue's products, and how much of each is waiting. A product's number is its place in the
// order in which they were added.
import bytes { Bytes }
import sorted { SortedMap }
import ./sizes { Amount, ByteCount }

// The rest of its bytes were carried, and there's no word of them yet.
pub data Item { size: Amount, waiting: ByteCount, received: ByteCount }
  where waiting + received <= size

// The bytes that were carried, less those that were lost.
pub fn Item.sent(self) -> Int { @size - @waiting }

pub type Stock {
  pub readonly items: Map<Text, Item> = Map(),
  // The earliest product that has always had bytes waiting. None of the later ones has been begun.
  next: Size = 0,
  // The products before that one which wait again, since they grew or some of their bytes were
  // lost.
  returned: SortedMap<Size, ()> = SortedMap.new(),
}
  claim @next <= @items.size
  claim every method {
    if (old self).is_indexed() { @is_indexed() }
  }

pub Stock is Bytes

// What `list` shows of a product.
pub data Product { name: Text, size: Int, sent: Int }

// `next` and `returned` lead to just the products that wait. This isn't a claim on the type, since
// a reader can't test that a SortedMap is valid.
pub spec fn Stock.is_indexed(self) -> Bool {
  @returned.is_valid()
    and (every entry in @returned.entries() { entry.key < @next })
    and (every i in 0..@next { @returned.has(i) == (@items.value_at(i).waiting > 0) })
    and (every i in @next..@items.size { @items.value_at(i).waiting > 0 })
    and (every i in @next + 1..@items.size {
      @items.value_at(i).waiting == @items.value_at(i).size
    })
    and @returned.size + @items.size - @next == @items.values().count(item => item.waiting > 0)
}

// No product was dropped, moved or resized, and none of its bytes stopped being received.
pub spec fn keeps_products(before: Stock, after: Stock) -> Bool {
  before.items.size <= after.items.size and every i in 0..before.items.size {
    after.items.key_at(i) == before.items.key_at(i)
      and after.items.value_at(i).size == before.items.value_at(i).size
      and after.items.value_at(i).received >= before.items.value_at(i).received
  }
}

pub spec fn waits_no_more(before: Stock, after: Stock) -> Bool {
  before.items.size <= after.items.size and every i in 0..before.items.size {
    after.items.value_at(i).waiting <= before.items.value_at(i).waiting
  }
}

pub spec fn waits_the_same(before: Stock, after: Stock) -> Bool {
  before.items.size == after.items.size and every i in 0..before.items.size {
    after.items.value_at(i).waiting == before.items.value_at(i).waiting
  }
}

// No product gave up a byte while an earlier one still has any waiting.
pub spec fn is_taken_in_order(before: Stock, after: Stock) -> Bool {
  before.items.size <= after.items.size and every j in 0..before.items.size {
    after.items.value_at(j).waiting == before.items.value_at(j).waiting
      or every i in 0..j { after.items.value_at(i).waiting == 0 }
  }
}

pub fn Stock.new() -> Stock {
  claim result.items.is_empty() and result.is_indexed()

  Stock {}
}

// This is only for upgrading a QueueV1, whose products were sent in order. Those that wait have to
// come last.
pub fn Stock.for_upgrade(take items: Map<Text, Item>) -> Stock {
  next = items.values().find_where(item => item.waiting > 0) else items.size
  Stock { items, next }
}

pub fn Stock.add(edit self, name: Str, size: Amount) {
  require not @items.has(name)

  @items[name] = Item { size, waiting: size, received: 0 }
}

// Takes up to `most` bytes of the earliest product that waits. Returns its number, and how many.
pub fn Stock.take_earliest(edit self, most: Amount) -> (Size, Amount) {
  claim changes_one(old self, self, result.0, -result.1, 0)
  claim result.1 == min(most, (old @items).value_at(result.0).waiting)
  claim if (old self).is_indexed() {
    every i in 0..result.0 { @items.value_at(i).waiting == 0 }
  }

  product = @returned.first()?.key else @next
  edit item = @items.value_at(product)
  taken = min(most, item.waiting)
  item.waiting -= taken
  @reindex(product)
  (product, taken)
}

// Just that product changed, and its bytes that are waiting and received went up by so much.
pub spec fn changes_one(
  before: Stock,
  after: Stock,
  product: Int,
  waiting: Int,
  received: Int,
) -> Bool {
  0 <= product < before.items.size
    and after.items.keys() == before.items.keys()
    and after.items.values()
      == before.items.values().with_item_at(product, after.items.value_at(product))
    and after.items.value_at(product).size == before.items.value_at(product).size
    and after.items.value_at(product).waiting == before.items.value_at(product).waiting + waiting
    and after.items.value_at(product).received == before.items.value_at(product).received + received
}

pub fn Stock.put_back(edit self, product: Size, bytes: Amount) {
  claim changes_one(old self, self, product, bytes, 0)

  edit item = @items.value_at(product)
  item = Item { ..item, waiting: item.waiting + bytes }
  @reindex(product)
}

// Adds the difference to the product's waiting bytes, or takes it from them.
pub fn Stock.resize(edit self, product: Size, size: Amount) {
  claim resizes_one(old self, self, product, size)

  edit item = @items.value_at(product)
  item = Item { ..item, size, waiting: item.waiting + size - item.size }
  @reindex(product)
}

// Just that product changed. It has that size, and as many of its bytes were sent and received.
pub spec fn resizes_one(before: Stock, after: Stock, product: Int, size: Int) -> Bool {
  0 <= product < before.items.size
    and after.items.keys() == before.items.keys()
    and after.items.values()
      == before.items.values().with_item_at(product, after.items.value_at(product))
    and after.items.value_at(product).size == size
    and after.items.value_at(product).sent() == before.items.value_at(product).sent()
    and after.items.value_at(product).received == before.items.value_at(product).received
}

// Returns whether all of the product has now been received.
pub fn Stock.receive(edit self, product: Size, bytes: Amount) -> Bool {
  claim changes_one(old self, self, product, 0, bytes)
  claim result == (@items.value_at(product).received == @items.value_at(product).size)

  edit item = @items.value_at(product)
  item = Item { ..item, received: item.received + bytes }
  item.received == item.size
}

// Brings `next` and `returned` up to date, after a change in how much of that product waits.
fn Stock.reindex(edit self, product: Size) {
  if not @is_waiting(product) {
    if product == @next { @next += 1 } else { _ = @returned.remove(product) }
  } else if product < @next {
    _ = @returned.put(product, ())
  }
}

pub fn Stock.name_of(self, product: Int) -> Str { @items.key_at(product) }

pub fn Stock.is_waiting(self, product: Int) -> Bool { @items.value_at(product).waiting > 0 }

pub fn Stock.count_waiting(self) -> Size {
  claim if @is_indexed() { result == @items.values().count(item => item.waiting > 0) }

  @returned.size + @items.size - @next
}

// The products that have bytes waiting, in order.
pub fn Stock.waiting(self) -> List<Product> {
  claim result.size == @waiting_numbers().size and every i, product in @waiting_numbers() {
    result[i].name == @items.key_at(product)
      and result[i].size == @items.value_at(product).size
      and result[i].sent == result[i].size - @items.value_at(product).waiting
  }

  @waiting_numbers().map(product => {
    item = @items.value_at(product)
    Product { name: @name_of(product), size: item.size, sent: item.sent() }
  })
}

fn Stock.waiting_numbers(self) -> List<Size> {
  claim if @is_indexed() {
    (every i in 1..result.size { result[i - 1] < result[i] })
      and every i in 0..@items.size { result.has(i) == (@items.value_at(i).waiting > 0) }
  }

  @returned.keys() + List<Size>.filled_by(@items.size - @next, i => @next + i)
}
