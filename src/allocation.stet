// Decides how much of a pass each queue gets. Each answer has a number for each queue, in order.
import ./queues { Queue }
import ./sharing { Demand }
import ./sizes { Amount, ByteCount }

// A queue that holds data gets some bytes at least once in this many passes.
pub type Guarantee = Int where 1 <= it

// The queues that would starve split one part in this many of a pass.
const rescue_divisor = 10

// Whether the next pass to begin has to give this queue some bytes.
pub fn would_starve(queue: Queue, guarantee: Guarantee) -> Bool {
  queue.held() > 0 and queue.passes_missed >= guarantee - 1
}

// What's sent as a pass begins, ahead of every priority, so that no queue starves.
pub fn rescue(queues: [Queue], capacity: Amount, guarantee: Guarantee) -> List<ByteCount> {
  proved require queues.size <= capacity
  claim result.size == queues.size and result.sum() <= capacity
  claim every i in 0..queues.size {
    result[i] <= min(queues[i].held(), queues[i].share)
      and (result[i] > 0) == would_starve(queues[i], guarantee)
  }

  starving = queues.count(queue => would_starve(queue, guarantee))
  slice = max(capacity / rescue_divisor / max(starving, 1), 1)

  // Either the slices add up to a tenth at most, or each is one byte and the pass has one for each.
  prove slice * starving <= capacity

  var grants = List<ByteCount>()
  for i, queue in queues {
    invariant grants.sum() <= slice * queues[..i].count(each => would_starve(each, guarantee))

    is_due = would_starve(queue, guarantee)
    grants.push(if is_due { min(slice, min(queue.held(), queue.share)) } else { 0 })
  }

  grants
}

// Divides `room` in two rounds, each by priority: first what the queues are owed by their fair
// shares and carryovers, and then whatever else they hold.
pub fn allocate(queues: [Queue], room: ByteCount) -> List<ByteCount> {
  claim result.size == queues.size and result.sum() <= room
  claim every i in 0..queues.size { result[i] <= queues[i].held() }

  // Room is left over only if every queue is emptied.
  claim if result.sum() < room {
    every i in 0..queues.size { result[i] == queues[i].held() }
  }

  claim every i in 0..queues.size {
    every other in 0..queues.size {
      is_fair_to(queues[i], result[i], queues[other], result[other])
    }
  }

  owed = queues.map(queue => Demand { priority: queue.priority, bytes: queue.owed() })
  fair = sharing.by_priority(owed, room)
  rest =
    queues.map(queue => Demand { priority: queue.priority, bytes: queue.held() - queue.owed() })
  spare = sharing.by_priority(rest, room - fair.sum())
  sharing.add_parts(fair, spare)
}

// Whether `queue`, which gets `bytes`, has no complaint about what `other` gets.
spec fn is_fair_to(queue: Queue, bytes: Int, other: Queue, other_bytes: Int) -> Bool {
  has_its_share = bytes >= min(queue.held(), queue.share + queue.carryover - queue.sent_this_pass())
  other_has_extra = other_bytes > max(other.share + other.carryover - other.sent_this_pass(), 0)
  is_higher = queue.priority > other.priority

  (has_its_share or not (other_has_extra or (is_higher and other_bytes > 0)))
    and (bytes == queue.held() or not (is_higher and other_has_extra))
}
