// One queue's products, and how much of each is waiting. A product's number is its place in the
// order in which they were added.
import bytes { Bytes }
import sorted { SortedMap }
import ./sizes { Amount, ByteCount }

// The rest of its bytes were carried, and there's no word of them yet.
pub data Product { size: Amount, waiting: ByteCount, received: ByteCount }
  where waiting + received <= size

// The bytes that were carried, less those that were lost.
pub fn Product.net_sent(self) -> Int { @size - @waiting }

pub type Stock {
  pub readonly products: Map<Text, Product> = Map(),
  // The earliest product that has always had bytes waiting. None of the later ones has been begun.
  next: Size = 0,
  // The products before that one which wait again, since they grew or some of their bytes were
  // lost.
  returned: SortedMap<Size, ()> = SortedMap.new(),
}
  claim @next <= @products.size
  claim every method {
    if (old self).is_indexed() { @is_indexed() }
  }

// That field keeps the name that it was first saved under.
pub Stock is Bytes { products as "items" }

// What `list` shows of a product.
pub data WaitingRow { name: Text, size: Int, net_sent: Int }

// `next` and `returned` lead to just the products that wait. This isn't a claim on the type, since
// a reader can't test that a SortedMap is valid.
pub spec fn Stock.is_indexed(self) -> Bool {
  @returned.is_valid()
    and (every entry in @returned.entries() { entry.key < @next })
    and (every i in 0..@next { @returned.has(i) == (@products.value_at(i).waiting > 0) })
    and (every i in @next..@products.size { @products.value_at(i).waiting > 0 })
    and (every i in @next + 1..@products.size {
      @products.value_at(i).waiting == @products.value_at(i).size
    })
    and @returned.size + @products.size - @next
      == @products.values().count(product => product.waiting > 0)
}

// No product was dropped, moved or resized, and none of its bytes stopped being received.
pub spec fn keeps_products(before: Stock, after: Stock) -> Bool {
  before.products.size <= after.products.size and every i in 0..before.products.size {
    after.products.key_at(i) == before.products.key_at(i)
      and after.products.value_at(i).size == before.products.value_at(i).size
      and after.products.value_at(i).received >= before.products.value_at(i).received
  }
}

pub spec fn waits_no_more(before: Stock, after: Stock) -> Bool {
  before.products.size <= after.products.size and every i in 0..before.products.size {
    after.products.value_at(i).waiting <= before.products.value_at(i).waiting
  }
}

pub spec fn waits_the_same(before: Stock, after: Stock) -> Bool {
  before.products.size == after.products.size and every i in 0..before.products.size {
    after.products.value_at(i).waiting == before.products.value_at(i).waiting
  }
}

// No product gave up a byte while an earlier one still has any waiting.
pub spec fn is_taken_in_order(before: Stock, after: Stock) -> Bool {
  before.products.size <= after.products.size and every j in 0..before.products.size {
    after.products.value_at(j).waiting == before.products.value_at(j).waiting
      or every i in 0..j { after.products.value_at(i).waiting == 0 }
  }
}

pub fn Stock.new() -> Stock {
  claim result.products.is_empty() and result.is_indexed()

  Stock {}
}

// This is only for upgrading a QueueV1, whose products were sent in order. Those that wait have to
// come last.
pub fn Stock.for_upgrade(take products: Map<Text, Product>) -> Stock {
  next = products.values().find_where(product => product.waiting > 0) else products.size
  Stock { products, next }
}

pub fn Stock.add(edit self, name: Str, size: Amount) {
  require not @products.has(name)

  @products[name] = Product { size, waiting: size, received: 0 }
}

// Takes up to `most` bytes of the earliest product that waits. Returns its number, and how many.
pub fn Stock.take_earliest(edit self, most: Amount) -> (Size, Amount) {
  claim changes_one(old self, self, result.0, -result.1, 0)
  claim result.1 == min(most, (old @products).value_at(result.0).waiting)
  claim if (old self).is_indexed() {
    every i in 0..result.0 { @products.value_at(i).waiting == 0 }
  }

  number = @returned.first()?.key else @next
  edit product = @products.value_at(number)
  taken = min(most, product.waiting)
  product.waiting -= taken
  @reindex(number)
  (number, taken)
}

// Just that product changed, and its bytes that are waiting and received went up by so much.
pub spec fn changes_one(
  before: Stock,
  after: Stock,
  number: Int,
  waiting: Int,
  received: Int,
) -> Bool {
  0 <= number < before.products.size
    and after.products.keys() == before.products.keys()
    and after.products.values()
      == before.products.values().with_item_at(number, after.products.value_at(number))
    and after.products.value_at(number).size == before.products.value_at(number).size
    and after.products.value_at(number).waiting
      == before.products.value_at(number).waiting + waiting
    and after.products.value_at(number).received
      == before.products.value_at(number).received + received
}

pub fn Stock.put_back(edit self, number: Size, bytes: Amount) {
  claim changes_one(old self, self, number, bytes, 0)

  edit product = @products.value_at(number)
  product = Product { ..product, waiting: product.waiting + bytes }
  @reindex(number)
}

// Adds the difference to the product's waiting bytes, or takes it from them.
pub fn Stock.resize(edit self, number: Size, size: Amount) {
  claim resizes_one(old self, self, number, size)

  edit product = @products.value_at(number)
  product = Product { ..product, size, waiting: product.waiting + size - product.size }
  @reindex(number)
}

// Just that product changed. It has that size, and as many of its bytes were sent and received.
pub spec fn resizes_one(before: Stock, after: Stock, number: Int, size: Int) -> Bool {
  0 <= number < before.products.size
    and after.products.keys() == before.products.keys()
    and after.products.values()
      == before.products.values().with_item_at(number, after.products.value_at(number))
    and after.products.value_at(number).size == size
    and after.products.value_at(number).net_sent() == before.products.value_at(number).net_sent()
    and after.products.value_at(number).received == before.products.value_at(number).received
}

// Returns whether all of the product has now been received.
pub fn Stock.receive(edit self, number: Size, bytes: Amount) -> Bool {
  claim changes_one(old self, self, number, 0, bytes)
  claim result == (@products.value_at(number).received == @products.value_at(number).size)

  edit product = @products.value_at(number)
  product = Product { ..product, received: product.received + bytes }
  product.received == product.size
}

// Brings `next` and `returned` up to date, after a change in how much of that product waits.
fn Stock.reindex(edit self, number: Size) {
  if not @is_waiting(number) {
    if number == @next { @next += 1 } else { _ = @returned.remove(number) }
  } else if number < @next {
    _ = @returned.put(number, ())
  }
}

pub fn Stock.name_of(self, number: Int) -> Str { @products.key_at(number) }

pub fn Stock.is_waiting(self, number: Int) -> Bool { @products.value_at(number).waiting > 0 }

pub fn Stock.count_waiting(self) -> Size {
  claim if @is_indexed() {
    result == @products.values().count(product => product.waiting > 0)
  }

  @returned.size + @products.size - @next
}

// The products that have bytes waiting, in order.
pub fn Stock.waiting(self) -> List<WaitingRow> {
  claim result.size == @waiting_numbers().size and every i, number in @waiting_numbers() {
    result[i].name == @products.key_at(number)
      and result[i].size == @products.value_at(number).size
      and result[i].net_sent == result[i].size - @products.value_at(number).waiting
  }

  @waiting_numbers().map(number => {
    product = @products.value_at(number)
    WaitingRow { name: @name_of(number), size: product.size, net_sent: product.net_sent() }
  })
}

fn Stock.waiting_numbers(self) -> List<Size> {
  claim if @is_indexed() {
    (every i in 1..result.size { result[i - 1] < result[i] })
      and every i in 0..@products.size { result.has(i) == (@products.value_at(i).waiting > 0) }
  }

  @returned.keys() + List<Size>.filled_by(@products.size - @next, i => @next + i)
}
