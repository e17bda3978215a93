// One queue's products, and how much of each is waiting. A product's number is its place in the
// order in which they were added.
import bytes { Bytes }
import sorted { SortedMap }
import ./sizes { Amount, ByteCount }

// The rest of its bytes were carried, and there's no word of them yet.
pub data Item { size: Amount, waiting: ByteCount, received: ByteCount }
  where waiting + received <= size

pub type Stock {
  pub readonly items: Map<Text, Item> = Map(),
  // The earliest product that has never been wholly sent.
  next: Size = 0,
  // The products before that one which wait again, since some of their bytes were lost.
  returned: SortedMap<Size, ()> = SortedMap.new(),
}
  claim @next <= @items.size
  claim every i in @next..@items.size { @items.value_at(i).waiting > 0 }
  claim every method {
    if (old self).is_indexed() { @is_indexed() }
  }

pub Stock is Bytes

// What `list` shows of a product.
pub data Product { name: Text, size: Int, sent: Int }

// `next` and `returned` lead to just the products that wait. This isn't a claim on the type, since
// a reader can't test that a SortedMap is valid.
pub spec fn Stock.is_indexed(self) -> Bool {
  @returned.is_valid()
    and (every entry in @returned.entries() { entry.key < @next })
    and (every i in 0..@next { @returned.has(i) == (@items.value_at(i).waiting > 0) })
    and @returned.size + @items.size - @next == @items.values().count(item => item.waiting > 0)
}

// No product was dropped, moved or resized, and none of its bytes stopped being received.
pub spec fn keeps_products(before: Stock, after: Stock) -> Bool {
  before.items.size <= after.items.size and every i in 0..before.items.size {
    after.items.key_at(i) == before.items.key_at(i)
      and after.items.value_at(i).size == before.items.value_at(i).size
      and after.items.value_at(i).received >= before.items.value_at(i).received
  }
}

pub spec fn waits_no_more(before: Stock, after: Stock) -> Bool {
  before.items.size <= after.items.size and every i in 0..before.items.size {
    after.items.value_at(i).waiting <= before.items.value_at(i).waiting
  }
}

pub fn Stock.new() -> Stock { Stock {} }

// `items` were sent in order, so those that wait come last.
pub fn Stock.of(take items: Map<Text, Item>) -> Stock {
  proved require every i in 1..items.size {
    items.value_at(i - 1).waiting == 0 or items.value_at(i).waiting > 0
  }

  next = items.values().find_where(item => item.waiting > 0) else items.size
  Stock { items, next }
}

pub fn Stock.add(edit self, name: Str, size: Amount) {
  require not @items.has(name)

  @items[name] = Item { size, waiting: size, received: 0 }
}

// Takes up to `most` bytes of the earliest product that waits. Returns its number, and how many.
pub fn Stock.take_earliest(edit self, most: Amount) -> (Size, Amount) {
  product = @returned.first()?.key else @next
  edit item = @items.value_at(product)
  taken = min(most, item.waiting)
  item.waiting -= taken
  if item.waiting == 0 {
    if product == @next { @next += 1 } else { _ = @returned.remove(product) }
  }

  (product, taken)
}

pub fn Stock.put_back(edit self, product: Size, bytes: Amount) {
  edit item = @items.value_at(product)
  item = Item { ..item, waiting: item.waiting + bytes }
  if product < @next { _ = @returned.put(product, ()) }
}

// Returns whether all of the product has now been received.
pub fn Stock.receive(edit self, product: Size, bytes: Amount) -> Bool {
  edit item = @items.value_at(product)
  item = Item { ..item, received: item.received + bytes }
  item.received == item.size
}

pub fn Stock.name_of(self, product: Int) -> Str { @items.key_at(product) }

pub fn Stock.is_waiting(self, product: Int) -> Bool { @items.value_at(product).waiting > 0 }

pub fn Stock.count_waiting(self) -> Size {
  claim if @is_indexed() { result == @items.values().count(item => item.waiting > 0) }

  @returned.size + @items.size - @next
}

// The products that have bytes waiting, in order.
pub fn Stock.waiting(self) -> List<Product> {
  numbers = @returned.keys() + List<Size>.filled_by(@items.size - @next, i => @next + i)
  numbers.map(product => {
    item = @items.value_at(product)
    Product { name: @name_of(product), size: item.size, sent: item.size - item.waiting }
  })
}
