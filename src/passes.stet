// A contact with a ground station, and the pace at which its capacity is used.
import ./allocation { Guarantee }
import ./queues { Summary }
import ./sizes { Amount, ByteCount }

// How often a pass that's under way sends its next part.
const step = 1s

pub data Pass { name: Text, capacity: Amount, start: Moment, end: Moment } where start <= end

pub fn Pass.overlaps(self, other: Pass) -> Bool { @start < other.end and other.start < @end }

pub fn Pass.step_after(self, last_step: Moment) -> Moment { min(last_step + step, @end) }

// The last step that's due by `now`. A late one stops at a whole second, so that a product that's
// added next still has all of the part for its own second.
pub fn Pass.latest_step(self, last_step: Moment, now: Moment) -> Moment {
  if now >= @end { now } else { last_step + (now - last_step).round_down(step) }
}

// The room that falls between those times, if all that remains is spread evenly up to the end.
pub fn Pass.allowance(self, room: ByteCount, last_step: Moment, now: Moment) -> ByteCount {
  require last_step <= now
  claim result <= room and (now < @end or result == room)
  claim now >= @end or is_room_from(now, room - result, last_step, room, @end)

  if now >= @end { return room }
  room.mul_div((now - last_step).micros(), (@end - last_step).micros(), :floor)
    else panic("a part of the room fits in an Int")
}

// If `whole` is spread evenly from `start` to `end`, then `room` is what falls after `time`,
// rounded up to a byte.
pub spec fn is_room_from(time: Moment, room: Int, start: Moment, whole: Int, end: Moment) -> Bool {
  length = end.micros() - start.micros()
  (room - 1) * length < whole * (end.micros() - time.micros()) <= room * length
}

// A pass is cut short by `end`, or if the program wasn't running at its end. It's missed if the
// program wasn't running in any of it.
pub type Outcome = complete | cut_short | missed

pub data Report { pass: Pass, outcome: Outcome, guarantee: Guarantee, queues: List<Summary> }

pub fn Report.sent(self) -> Int { @queues.sum(summary => summary.sent) }

// How far short of its capacity a complete pass fell, if data is still waiting.
pub fn Report.shortfall(self) -> Int {
  is_waiting = @queues.any(summary => summary.held > 0)
  if @outcome == :complete and is_waiting { @pass.capacity - @sent() } else { 0 }
}

// Whether that queue was passed over, and has now gone without for as long as it may. One that a
// resize has emptied keeps its count, but isn't waiting for anything.
pub fn Report.is_near_starvation(self, summary: Summary) -> Bool {
  summary.held > 0 and summary.passes_missed >= max(@guarantee - 1, 1)
}
