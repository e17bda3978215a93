// What each queue is to get of a pass, and whether a change bears on the plan that's kept.
part of station

// How much of a pass each queue will have had by its end, if nothing else changes.
pub data Plan { pass: Pass, allocations: List<Allocation> }
pub data Allocation { queue: Text, bytes: Int, already_sent: ByteCount }

// The plan for the current pass, or else for the next.
pub fn Station.plan(self) -> Plan? {
  if @current is some(pass) { return @plan_rest_of(pass) }
  if @upcoming.is_empty() { return none }

  // The pass is begun on outlines of the queues, since a copy would have every product ever added.
  var trial = Station {
    guarantee: @guarantee,
    queues: @queues.map(queue => queue.outline()),
    upcoming: [@upcoming[0]],
    lapsed: 0,
    kept_plan: none,
  }

  next = trial.begin_pass(@upcoming[0].start)
  var planned = trial.plan_rest_of(next)

  // Beginning the trial sent its first slices. They're in the plan, but the real pass is yet to
  // send them.
  for edit each in planned.allocations { each.already_sent = 0 }
  planned
}

fn Station.plan_rest_of(self, pass: Pass) -> Plan {
  grants = @rest_of_plan()
  var allocations = List<Allocation>()
  for i, queue in @queues {
    already_sent = queue.sent_this_pass()
    allocations.push(Allocation {
      queue: queue.name,
      bytes: already_sent + grants[i],
      already_sent,
    })
  }

  Plan { pass, allocations }
}

// What each queue will get of the room that's left, if nothing changes.
fn Station.rest_of_plan(self) -> List<ByteCount> {
  claim allocation.is_allocation(@queues, room_in(@current, @queues, @lapsed), result)

  if @kept_plan is some(planned) { planned } else { allocation.allocate(@queues, @room()) }
}

// The least and the most that the kept plan could give each queue from `first` on, going by where
// it runs out of room.
data Stakes { cutoff: allocation.Cutoff, first: Int, bounds: List<(ByteCount, ByteCount)> }

// Notes the stake of one queue, or else of all, before they're changed. There's none if the kept
// plan has room to spare or gives nothing, or if no plan is kept.
fn Station.stakes(self, only: Int?) -> Stakes? {
  some(planned) = @kept_plan else return none
  if planned.sum() < @room() { return none }
  cutoff = try allocation.cutoff(@queues, planned)
  (first, count) = if only is some(at) { (at, 1) } else { (0, @queues.size) }
  Stakes { cutoff, first, bounds: List.filled_by(count, i => cutoff.stake(@queues[first + i])) }
}

// A change to queues bears on the kept plan, and so drops it, unless they have just the stakes that
// they had. This isn't a method, since the station's claims on its plan only hold once it has run.
fn review_plan(edit kept_plan: List<ByteCount>?, before: Stakes?, all: [Queue]) {
  if before is some(stakes) and stakes.are_still_those_of(all) { return }
  kept_plan = none
}

fn Stakes.are_still_those_of(self, all: [Queue]) -> Bool {
  for i, bounds in @bounds {
    if @cutoff.stake(all[@first + i]) != bounds { return false }
  }

  true
}
