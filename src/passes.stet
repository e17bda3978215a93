// A contact with a ground station.
import ./queues { Summary }
import ./sizes { Amount }

pub data Pass { name: Text, capacity: Amount, start: Moment, end: Moment } where start <= end

pub fn Pass.overlaps(self, other: Pass) -> Bool { @start < other.end and other.start < @end }

pub data Report { pass: Pass, queues: List<Summary> }
