// A contact with a ground station, and the pace at which its capacity is used.
import ./allocation { Guarantee }
import ./queues { Summary }
import ./sizes { Amount, ByteCount }

// How often a pass that's under way sends its next part.
const step = 1s

pub data Pass { name: Text, capacity: Amount, start: Moment, end: Moment } where start <= end

pub fn Pass.overlaps(self, other: Pass) -> Bool { @start < other.end and other.start < @end }

pub fn Pass.step_after(self, last_step: Moment) -> Moment { min(last_step + step, @end) }

// How much to send now, so that the remaining room is spread evenly over the remaining time.
pub fn Pass.allowance(self, room: ByteCount, last_step: Moment, now: Moment) -> ByteCount {
  require last_step <= now
  claim result <= room and (now < @end or result == room)

  if now >= @end { return room }
  room.mul_div((now - last_step).micros(), (@end - last_step).micros(), :floor)
    else panic("a part of the room fits in an Int")
}

// A pass is cut short or missed if the program wasn't running at its end, or at all.
pub type Outcome = complete | cut_short | missed

pub data Report { pass: Pass, outcome: Outcome, guarantee: Guarantee, queues: List<Summary> }

pub fn Report.sent(self) -> Int { @queues.sum(summary => summary.sent) }

// Whether that queue was passed over, and has now gone without for as long as it may.
pub fn Report.is_near_starvation(self, summary: Summary) -> Bool {
  summary.passes_missed >= max(@guarantee - 1, 1)
}
