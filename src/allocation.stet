// Decides how much of a pass each queue gets. Each answer has a number for each queue, in order.
import ./queues { Queue }
import ./sharing { Demand }
import ./sizes { ByteCount }

// A queue that holds data gets some bytes at least once in this many passes.
pub type Guarantee = Int where 1 <= it

// The queues that would starve split one part in this many of a pass's room.
const rescue_divisor = 10

// Whether the next pass to begin has to give this queue some bytes.
pub fn would_starve(queue: Queue, guarantee: Guarantee) -> Bool {
  queue.held() > 0 and queue.passes_missed >= guarantee - 1
}

pub fn count_starving(queues: [Queue], guarantee: Guarantee) -> Size {
  queues.count(queue => would_starve(queue, guarantee))
}

// What's sent as a pass begins, ahead of every priority, so that no queue starves.
pub fn rescue(queues: [Queue], room: ByteCount, guarantee: Guarantee) -> List<ByteCount> {
  proved require count_starving(queues, guarantee) <= room
  claim result.size == queues.size and result.sum() <= room
  claim every i in 0..queues.size {
    result[i] <= min(queues[i].held(), queues[i].share)
      and (result[i] > 0) == would_starve(queues[i], guarantee)
  }

  starving = count_starving(queues, guarantee)
  slice = max(room / rescue_divisor / max(starving, 1), 1)

  // Either the slices add up to a tenth at most, or each is one byte and the pass has one for each.
  prove slice * starving <= room

  var grants = List<ByteCount>()
  for i, queue in queues {
    invariant grants.sum() <= slice * queues[..i].count(each => would_starve(each, guarantee))

    is_due = would_starve(queue, guarantee)
    grants.push(if is_due { min(slice, min(queue.held(), queue.share)) } else { 0 })
  }

  grants
}

// Divides `room` in two rounds, each by priority: first what the queues are owed by their fair
// shares and carryovers, and then whatever else they hold.
pub fn allocate(queues: [Queue], room: ByteCount) -> List<ByteCount> {
  claim is_allocation(queues, room, result)

  allocate_within(queues, queues.map(queue => queue.held()), room)
}

// Divides the next `bytes` of `room` in the same way, but gives no queue more than is `planned` for
// it. So however each part is rounded, the parts add up to the plan.
pub fn next_part(
  queues: [Queue],
  planned: [ByteCount],
  room: ByteCount,
  bytes: ByteCount,
) -> List<ByteCount> {
  proved require bytes <= room and is_allocation(queues, room, planned)
  claim is_allocation(queues, bytes, result)
  claim every i in 0..queues.size { result[i] <= planned[i] }
  claim if bytes == room { result == planned }

  allocate_within(queues, planned, bytes)
}

fn allocate_within(queues: [Queue], limits: [ByteCount], room: ByteCount) -> List<ByteCount> {
  require limits.size == queues.size
  claim result.size == queues.size and result.sum() <= room
  claim every i in 0..queues.size { result[i] <= limits[i] }
  claim if result.sum() < room { result == limits }
  claim every i in 0..queues.size {
    every other in 0..queues.size {
      result[i] == limits[i] or is_fair_to(queues[i], result[i], queues[other], result[other])
    }
  }

  owed = List.filled_by(queues.size, i => {
    Demand { priority: queues[i].priority, bytes: min(queues[i].owed(), limits[i]) }
  })

  fair = sharing.by_priority(owed, room)
  rest = List.filled_by(queues.size, i => Demand { ..owed[i], bytes: limits[i] - owed[i].bytes })
  spare = sharing.by_priority(rest, room - fair.sum())
  sharing.add_parts(fair, spare)
}

// The round and the priority at which a plan runs out of room. What comes earlier is met in full,
// and what comes later gets nothing.
pub data Cutoff { is_first_round: Bool, priority: Int }

// Returns none if the plan gives nothing.
pub fn cutoff(queues: [Queue], planned: [ByteCount]) -> Cutoff? {
  proved require is_fair(queues, planned)
  claim if result is some(found) { is_within(found, queues, planned) }

  var last: Cutoff? = none
  for i, queue in queues {
    invariant every j in 0..i {
      planned[j] <= if last is some(found) { found.stake(queues[j]).1 } else { 0 }
    }

    invariant if last is some(found) {
      every j in 0..queues.size { found.stake(queues[j]).0 <= planned[j] }
    }

    most = if last is some(found) { found.stake(queue).1 } else { 0 }
    if planned[i] > most {
      last = Cutoff { is_first_round: planned[i] <= queue.owed(), priority: queue.priority }
    }
  }

  last
}

// The least and the most that a plan with this cutoff gives a queue. They differ only if the queue
// is among those that split the last of the room.
pub fn Cutoff.stake(self, queue: Queue) -> (ByteCount, ByteCount) {
  (least, most) = if @is_first_round { (0, queue.owed()) } else { (queue.owed(), queue.held()) }
  if queue.priority > @priority { return (most, most) }
  if queue.priority < @priority { return (least, least) }
  (least, most)
}

pub spec fn is_within(cutoff: Cutoff, queues: [Queue], grants: [ByteCount]) -> Bool {
  grants.size == queues.size and every i in 0..queues.size {
    cutoff.stake(queues[i]).0 <= grants[i] <= cutoff.stake(queues[i]).1
  }
}

// Whether `grants` divides `room` by the rules. Room is left over only if every queue is emptied.
pub spec fn is_allocation(queues: [Queue], room: Int, grants: [ByteCount]) -> Bool {
  is_fair(queues, grants)
    and grants.sum() <= room
    and (grants.sum() == room or empties(queues, grants))
}

pub spec fn empties(queues: [Queue], grants: [ByteCount]) -> Bool {
  grants.size == queues.size and every i in 0..queues.size { grants[i] == queues[i].held() }
}

// This leaves open how a tie is split.
pub spec fn is_fair(queues: [Queue], grants: [ByteCount]) -> Bool {
  grants.size == queues.size and every i in 0..queues.size { is_fair_at(queues, grants, i) }
}

// This is apart from `is_fair` since the prover can't follow a reader that tests a nested `every`.
spec fn is_fair_at(queues: [Queue], grants: [ByteCount], i: Int) -> Bool {
  grants.size == queues.size
    and 0 <= i < queues.size
    and grants[i] <= queues[i].held()
    and every other in 0..queues.size {
      is_fair_to(queues[i], grants[i], queues[other], grants[other])
    }
}

// Whether `queue`, which gets `bytes`, has no complaint about what `other` gets.
spec fn is_fair_to(queue: Queue, bytes: Int, other: Queue, other_bytes: Int) -> Bool {
  has_its_share = bytes >= min(queue.held(), queue.share + queue.carryover - queue.sent_this_pass())
  other_has_extra = other_bytes > max(other.share + other.carryover - other.sent_this_pass(), 0)
  is_higher = queue.priority > other.priority

  (has_its_share or not (other_has_extra or (is_higher and other_bytes > 0)))
    and (bytes == queue.held() or not (is_higher and other_has_extra))
}
