// A slow, plain allocator that works a byte at a time, for tests to compare with. It shares no code
// with the real one. It doesn't split ties, so its queues need different priorities.
import ./passes { Report }

pub data Queue {
  name: Text,
  priority: Int,
  share: Int,
  carryover: Int = 0,
  // The name of the product that each waiting byte belongs to.
  bytes: List<Text> = [],
  seen: List<Text> = [],
  sent: Int = 0,
  downlinked: List<Text> = [],
  held_data_at_start: Bool = false,
  passes_missed: Int = 0,
}

pub data Model { guarantee: Int = 4, queues: List<Queue> = [], lapsed: Int = 0 }

// A queue's name, bytes sent, products downlinked, bytes held and carryover.
pub type Row = (Text, Int, List<Text>, Int, Int)

// Puts a real report in the model's terms.
pub fn rows_of(report: Report) -> List<Row> {
  report.queues.map(row => {
    (copy row.queue, Int(row.sent), copy row.downlinked, Int(row.held), row.carryover)
  })
}

pub fn Model.set_queue(edit self, name: Str, priority: Int, share: Int) {
  edit queue = @queues.first_where(each => each.name == name) else {
    @queues.push(Queue { name, priority, share })
    return
  }

  queue = Queue { ..queue, priority, share, carryover: min(queue.carryover, share + share) }
}

// Returns whether the product was accepted.
pub fn Model.add(edit self, name: Str, product: Str, size: Int) -> Bool {
  edit queue = @queues.first_where(each => each.name == name) else return false
  if queue.seen.any(seen => seen == product) { return false }
  queue.seen.push(product)
  for _ in 0..size { queue.bytes.push(product) }
  true
}

// `late` of the capacity falls before the pass could begin.
pub fn Model.begin_pass(edit self, capacity: Int, late: Int = 0) {
  for edit queue in @queues { queue.held_data_at_start = not queue.bytes.is_empty() }
  guarantee = @guarantee
  starving = @queues.count(queue => queue.would_starve(guarantee))
  @lapsed = late
  while capacity - @lapsed < starving { @lapsed -= 1 }
  room = capacity - @lapsed
  for edit queue in @queues {
    if not queue.would_starve(guarantee) { continue }
    queue.send_byte()
    while (queue.sent + 1) * starving * 10 <= room
        and queue.sent < queue.share
        and not queue.bytes.is_empty() {
      queue.send_byte()
    }
  }
}

fn Queue.would_starve(self, guarantee: Int) -> Bool {
  @held_data_at_start and @passes_missed + 1 >= guarantee
}

pub fn Model.sent(self) -> Int { @queues.sum(queue => queue.sent) }

pub fn Model.room(self, capacity: Int) -> Int { max(capacity - @sent() - @lapsed, 0) }

pub fn Model.send(edit self, bytes: Int) {
  for _ in 0..bytes {
    best = @queues.find_max_by(queue => {
      (not queue.bytes.is_empty(), queue.sent < queue.share + queue.carryover, queue.priority)
    })

    if best is some(at) and not @queues[at].bytes.is_empty() {
      @queues[at].send_byte()
    } else {
      @lapsed += 1
    }
  }
}

fn Queue.send_byte(edit self) {
  product = @bytes.remove(0)
  @sent += 1
  if not @bytes.has(product) { @downlinked.push(product) }
}

pub fn Model.end_pass(edit self) -> List<Row> {
  @lapsed = 0
  var rows = List<Row>()
  for edit queue in @queues {
    queue.carryover += queue.share - queue.sent
    if queue.carryover < 0 { queue.carryover = 0 }
    if queue.carryover > queue.share + queue.share { queue.carryover = queue.share + queue.share }
    is_missed = queue.held_data_at_start and queue.sent == 0
    queue.passes_missed = if is_missed { queue.passes_missed + 1 } else { 0 }
    rows.push((queue.name, queue.sent, queue.downlinked, queue.bytes.size, queue.carryover))
    queue = Queue { ..queue, sent: 0, downlinked: [], held_data_at_start: false }
  }

  rows
}
