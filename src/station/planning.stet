// What each queue is to get of a pass, and whether a change bears on the plan that's kept.
part of station

// How much of a pass each queue will have had by its end, if nothing else changes.
pub data Plan { pass: Pass, allocations: List<Allocation> }
pub data Allocation { queue: Text, bytes: Int, already_sent: ByteCount }

// The plan for the current pass, or else for the next.
pub fn Station.plan(self) -> Plan? {
  if @current is some(pass) { return @plan_rest_of(pass) }
  if @upcoming.is_empty() { return none }

  // The pass is begun on outlines of the queues, since a copy would have every product ever added.
  var trial = Station {
    guarantee: @guarantee,
    queues: @queues.map(queue => queue.outline()),
    upcoming: [@upcoming[0]],
    lapsed: 0,
    kept_plan: none,
  }

  next = trial.begin_pass(@upcoming[0].start)
  var planned = trial.plan_rest_of(next)
  for edit each in planned.allocations { each.already_sent = 0 }
  planned
}

fn Station.plan_rest_of(self, pass: Pass) -> Plan {
  grants = @rest_of_plan()
  var allocations = List<Allocation>()
  for i, queue in @queues {
    already_sent = queue.sent_this_pass()
    allocations.push(Allocation {
      queue: queue.name,
      bytes: already_sent + grants[i],
      already_sent,
    })
  }

  Plan { pass, allocations }
}

// What each queue will get of the room that's left, if nothing changes.
fn Station.rest_of_plan(self) -> List<ByteCount> {
  claim allocation.is_allocation(@queues, room_in(@current, @queues, @lapsed), result)

  if @kept_plan is some(planned) { planned } else { allocation.allocate(@queues, @room()) }
}

// Where the kept plan runs out of room, if it does.
fn Station.cutoff(self) -> allocation.Cutoff? {
  some(planned) = @kept_plan else return none
  if planned.sum() < @room() { none } else { allocation.cutoff(@queues, planned) }
}
