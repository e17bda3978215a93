// Divides a number of bytes among competing demands.
import ./sizes { ByteCount }

pub data Demand { priority: Int, bytes: ByteCount }

// Returns how much of `room` each demand gets. Higher priorities go first, and if a priority's
// demands don't all fit, each of them gets the same fraction of what it asked for.
pub fn by_priority(demands: [Demand], room: ByteCount) -> List<ByteCount> {
  claim result.size == demands.size
  claim every i in 0..demands.size { result[i] <= demands[i].bytes }
  claim result.sum() <= room

  // Room is left over only if every demand was met.
  claim if result.sum() < room {
    every i in 0..demands.size { result[i] == demands[i].bytes }
  }

  claim respects_priority(demands, result)

  var granted = List<ByteCount>.filled(demands.size, 0), left = room
  while left > 0 {
    invariant granted.size == demands.size and granted.sum() + left == room

    priority = highest_unmet(demands, granted) else break
    wants = List<ByteCount>.filled_by(demands.size, i => {
      if demands[i].priority == priority { demands[i].bytes - granted[i] } else { 0 }
    })

    parts = in_proportion(wants, left)
    granted = add_parts(granted, parts)
    left -= parts.sum()
  }

  granted
}

// No demand gets anything while one of a higher priority goes short.
pub spec fn respects_priority(demands: [Demand], granted: [ByteCount]) -> Bool {
  every high in 0..demands.size {
    every low in 0..demands.size {
      if demands[high].priority > demands[low].priority and granted[low] > 0 {
        granted[high] == demands[high].bytes
      }
    }
  }
}

fn highest_unmet(demands: [Demand], granted: [ByteCount]) -> Int? {
  require granted.size == demands.size
  claim every i in 0..demands.size {
    if granted[i] < demands[i].bytes { result is some(top) and demands[i].priority <= top }
  }

  var highest: Int? = none
  for i, demand in demands {
    if granted[i] < demand.bytes { highest = max(highest else demand.priority, demand.priority) }
  }

  highest
}

// Meets every want if there's room, and otherwise divides all of `room` in proportion to them.
fn in_proportion(wants: [ByteCount], room: ByteCount) -> List<ByteCount> {
  claim result.size == wants.size and result.sum() == min(room, wants.sum())
  claim every i in 0..wants.size { result[i] <= wants[i] }
  claim if wants.sum() <= room { result == wants }

  var total: i128 = 0
  for i, want in wants {
    invariant total == wants[..i].sum()

    total += want
  }

  if total <= room { return copy wants }

  var parts = List<ByteCount>(), fractions = List<i128>()
  for i, want in wants {
    invariant parts.size == i and fractions.size == i
    invariant parts.sum() * total + fractions.sum() == room * wants[..i].sum()
    invariant every j in 0..i {
      0 <= fractions[j] < total and parts[j] + min(fractions[j], 1) <= wants[j]
    }

    parts.push(Int(i128(room) * want / total))
    fractions.push(i128(room) * want % total)
  }

  // The bytes that rounding left over go to the largest fractions.
  var left = room - parts.sum()
  while left > 0 {
    invariant left >= 0 and parts.sum() + left == room and fractions.sum() >= left * total
    invariant every j in 0..wants.size {
      0 <= fractions[j] < total and parts[j] + min(fractions[j], 1) <= wants[j]
    }

    largest = fractions.find_max_by(fraction => fraction) else panic("there are wants")
    parts[largest] += 1
    fractions[largest] = 0
    left -= 1
  }

  parts
}

pub fn add_parts(first: [ByteCount], second: [ByteCount]) -> List<ByteCount> {
  require first.size == second.size
  claim result.size == first.size and result.sum() == first.sum() + second.sum()
  claim every i in 0..first.size { result[i] == first[i] + second[i] }

  List<ByteCount>.filled_by(first.size, i => first[i] + second[i])
}
