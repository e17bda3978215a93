// A slow, plain allocator that works a byte at a time, for tests to compare with. It shares no code
// with the real one. It doesn't split ties, so its queues need different priorities.
import ./passes { Report }

pub data Queue {
  name: Text,
  priority: Int,
  share: Int,
  carryover: Int = 0,
  // The name of the product that each waiting byte belongs to.
  bytes: List<Text> = [],
  seen: List<Text> = [],
  // The same for each byte that the current pass has carried.
  carried: List<Text> = [],
  // The pass and the product of each byte that's unconfirmed.
  unconfirmed: List<(Text, Text)> = [],
  // The product of each byte that was received.
  received: List<Text> = [],
  // The same for each byte that a pass has ever carried, and for each that was lost.
  ever_carried: List<Text> = [],
  ever_lost: List<Text> = [],
  held_data_at_start: Bool = false,
  passes_missed: Int = 0,
}

pub data Model {
  guarantee: Int = 4,
  queues: List<Queue> = [],
  lapsed: Int = 0,
  // The names of the passes that have ended, in order.
  ended: List<Text> = [],
}

// A queue's name, bytes sent, products downlinked, bytes held and carryover.
pub type Row = (Text, Int, List<Text>, Int, Int)

// Puts a real report in the model's terms.
pub fn rows_of(report: Report) -> List<Row> {
  report.queues.map(row => {
    (copy row.queue, Int(row.sent), copy row.downlinked, Int(row.held), row.carryover)
  })
}

pub fn Model.set_queue(edit self, name: Str, priority: Int, share: Int) {
  edit queue = @queues.first_where(each => each.name == name) else {
    @queues.push(Queue { name, priority, share })
    return
  }

  queue = Queue { ..queue, priority, share, carryover: min(queue.carryover, share + share) }
}

// Returns whether the product was accepted.
pub fn Model.add(edit self, name: Str, product: Str, size: Int) -> Bool {
  edit queue = @queues.first_where(each => each.name == name) else return false
  if queue.seen.any(seen => seen == product) { return false }
  queue.seen.push(product)
  for _ in 0..size { queue.bytes.push(product) }
  true
}

// Returns whether the new size was accepted.
pub fn Model.resize(edit self, name: Str, product: Text, size: Int) -> Bool {
  edit queue = @queues.first_where(each => each.name == name) else return false
  if not queue.seen.has(product) { return false }
  old_size = queue.size_of(product)
  if size == old_size { return true }
  carried = queue.ever_carried.count(each => each == product)
  is_all_lost = queue.ever_lost.count(each => each == product) == carried
  if size < old_size and size < carried and not is_all_lost { return false }
  var trial = copy queue
  for _ in old_size..size { trial.put_in_place(product) }
  for _ in size..old_size {
    _ = trial.bytes.remove(trial.bytes.find(product) else return false)
  }

  // A resize can't undo a product's freeing, or bring it about.
  if not queue.has_any_of(product) or not trial.has_any_of(product) { return false }
  queue = trial
  true
}

pub fn Queue.size_of(self, product: Text) -> Int {
  (@bytes + @carried + @received).count(name => name == product)
    + @unconfirmed.count(byte => byte.1 == product)
}

// `late` of the capacity falls before the pass could begin.
pub fn Model.begin_pass(edit self, capacity: Int, late: Int = 0) {
  for edit queue in @queues { queue.held_data_at_start = not queue.bytes.is_empty() }
  guarantee = @guarantee
  starving = @queues.count(queue => queue.would_starve(guarantee))
  @lapsed = late
  while capacity - @lapsed < starving { @lapsed -= 1 }
  room = capacity - @lapsed
  for edit queue in @queues {
    if not queue.would_starve(guarantee) { continue }
    queue.send_byte()
    while (queue.carried.size + 1) * starving * 10 <= room
        and queue.carried.size < queue.share
        and not queue.bytes.is_empty() {
      queue.send_byte()
    }
  }
}

fn Queue.would_starve(self, guarantee: Int) -> Bool {
  @held_data_at_start and @passes_missed + 1 >= guarantee
}

pub fn Model.sent(self) -> Int { @queues.sum(queue => queue.carried.size) }

pub fn Model.room(self, capacity: Int) -> Int { max(capacity - @sent() - @lapsed, 0) }

pub fn Model.send(edit self, bytes: Int) {
  for _ in 0..bytes {
    best = @queues.find_max_by(queue => {
      (
        not queue.bytes.is_empty(),
        queue.carried.size < queue.share + queue.carryover,
        queue.priority,
      )
    })

    if best is some(at) and not @queues[at].bytes.is_empty() {
      @queues[at].send_byte()
    } else {
      @lapsed += 1
    }
  }
}

fn Queue.send_byte(edit self) {
  @ever_carried.push(@bytes[0])
  @carried.push(@bytes.remove(0))
}

pub fn Model.end_pass(edit self, pass: Str) -> List<Row> {
  @lapsed = 0
  @ended.push(pass)
  var rows = List<Row>()
  for edit queue in @queues {
    sent = queue.carried.size
    queue.carryover += queue.share - sent
    if queue.carryover < 0 { queue.carryover = 0 }
    if queue.carryover > queue.share + queue.share { queue.carryover = queue.share + queue.share }
    if queue.held_data_at_start { queue.passes_missed += 1 }
    if sent > 0 { queue.passes_missed = 0 }
    downlinked = queue.seen.filter(name => queue.carried.has(name) and not queue.bytes.has(name))
    rows.push((queue.name, sent, downlinked, queue.bytes.size, queue.carryover))
    for product in replace(edit queue.carried, []) { queue.unconfirmed.push((pass, product)) }
    queue.held_data_at_start = false
  }

  rows
}

// Returns the reply to `received` or `lost`, or none if it's refused. Sizes have to be under 1kB.
pub fn Model.hear(edit self, is_lost: Bool, pass: Text, only: (Text, Text)?) -> Text? {
  if not @ended.has(pass) { return none }
  var total = 0, rows = ""
  for edit queue in @queues {
    for product in copy queue.seen {
      count = queue.unconfirmed.count(byte => byte.0 == pass and byte.1 == product)
      if count == 0 or (only is some((name, one)) and (name != queue.name or one != product)) {
        continue
      }

      total += count
      queue.unconfirmed.retain(byte => byte.0 != pass or byte.1 != product)
      if is_lost {
        for _ in 0..count { queue.take_back(product) }
        rows.add("  lost {queue.name} {product}: {count}B\n")
      } else {
        for _ in 0..count { queue.received.push(product) }
        if not queue.has_any_of(product) { rows.add("  free {queue.name} {product}\n") }
      }
    }
  }

  if total == 0 and (is_lost or only is not none) { return none }
  "ok {if is_lost { "lost" } else { "received" }} {pass}: {total}B\n{rows}"
}

fn Queue.take_back(edit self, product: Text) {
  @put_in_place(product)
  @ever_lost.push(product)
  if @carryover < @share + @share { @carryover += 1 }
}

// Has one more byte of the product wait, ahead of any that were added later.
fn Queue.put_in_place(edit self, product: Text) {
  later = @seen[(@seen.find(product) else panic("it was added"))..]
  @bytes.insert(@bytes.find_where(name => later.has(name)) else @bytes.size, product)
}

fn Queue.has_any_of(self, product: Text) -> Bool {
  @bytes.has(product) or @carried.has(product) or @unconfirmed.any(byte => byte.1 == product)
}

// The rows of the reply to `unconfirmed`.
pub fn Model.unconfirmed(self) -> Text {
  var rows = ""
  for pass in @ended {
    for queue in @queues {
      for product in queue.seen {
        count = queue.unconfirmed.count(byte => byte.0 == pass and byte.1 == product)
        if count > 0 { rows.add("  {pass} {queue.name} {product}: {count}B\n") }
      }
    }
  }

  rows
}
