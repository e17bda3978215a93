// Takes the passes up again after a time in which nothing could be sent, as when the program was
// stopped.
part of station

// After a longer gap than this between two parts, the machine must have been asleep.
const max_gap = 1m

// Whether the next part is so late that the program counts as having been stopped until `now`.
pub fn Station.was_stopped(self, now: Moment) -> Bool {
  since = if @current is none { @upcoming.first()?.start else return false } else { @last_step }
  now - since > max_gap
}

// Gives up on the earliest pass if it ended before `time`, since nothing sent now would reach the
// ground. One that never began doesn't count as a pass, so it earns no carryover.
pub fn Station.abandon_ended(edit self, time: Moment) -> Report? {
  spec earliest = old @current else old @upcoming.first()
  claim result?.pass == if earliest is some(pass) and pass.end < time { earliest } else { none }
  claim every i, before in old @queues { @queues[i].net_sent == before.net_sent }
  claim match result {
    none => identical(self, old self)
    some(report) => @current is none
      and @reports.get(report.pass.name) == report
      and if old @current is none {
        report.outcome == :missed
          and report.queues.size == @queues.size
          and (every i, row in report.queues { is_idle_summary_of(row, @queues[i]) })
          and identical(@queues, old @queues)
          and @upcoming == (old @upcoming)[1..]
      } else {
        report.outcome == :cut_short
          and is_report_of(report, old @queues, @queues)
          and @upcoming == old @upcoming
      }
  }

  if @current is some(pass) {
    return if pass.end < time { @end_pass(:cut_short) } else { none }
  }

  if (try @upcoming.first()).end >= time { return none }
  rows = @queues.map(queue => queue.idle_summary())
  report = Report {
    pass: @upcoming.remove(0),
    outcome: :missed,
    guarantee: @guarantee,
    queues: rows,
  }

  @reports[report.pass.name] = report
  report
}

// The row shows the queue as it stands, with nothing sent.
spec fn is_idle_summary_of(summary: queues.Summary, queue: Queue) -> Bool {
  summary.queue == queue.name
    and summary.sent == 0
    and summary.downlinked.is_empty()
    and summary.carryover == queue.carryover
    and summary.held == queue.added - queue.net_sent
    and summary.products_held == queue.stock.count_waiting()
}

// Lets the current pass's room lapse up to `now`, since the program was stopped. Returns whether
// there was any time to skip.
pub fn Station.skip_to(edit self, now: Moment) -> Bool {
  claim result == (@current is not none and old @last_step < now)
  claim result or identical(self, old self)
  claim identical(self, Station {
    ..old self,
    last_step: @last_step,
    lapsed: @lapsed,
    kept_plan: @kept_plan,
  })

  claim if result and @current is some(pass) {
    @last_step == now
      and if now < pass.end {
        passes.is_room_from(now, @room(), old @last_step, old @room(), pass.end)
      } else {
        @room() == 0
      }
  }

  pass = copy @current else return false
  if now <= @last_step { return false }
  lapsing = pass.allowance(@room(), @last_step, now)
  if lapsing > 0 { @kept_plan = none }
  @lapsed += lapsing
  @last_step = now
  true
}

// Begins the next pass without its room before `now`, if it should have begun by then but couldn't.
// Returns whether it did.
pub fn Station.begin_late(edit self, now: Moment) -> Bool {
  claim result == old (@current is none and @upcoming.first() is some(next) and next.start < now)
  claim result or identical(self, old self)
  claim identical(@reports, old @reports)
  claim if result {
    @current is some(pass)
      and old @upcoming == [pass] + @upcoming
      and @last_step == now
      and is_room_of_late(pass, now, pass.capacity - @lapsed, old @queues, @guarantee)
  }

  claim if result {
    every i, before in old @queues {
      is_kept_from_starving(before, @queues[i], @guarantee)
        and jumps_only_if_starving(before, @queues[i], @guarantee)
    }
  }

  is_late = @current is none and @upcoming.first() is some(next) and next.start < now
  if is_late { @begin_pass(now) }
  is_late
}

// A pass that begins at `time` has the room that falls after it, or a byte for each queue that
// would starve if that's more.
spec fn is_room_of_late(
  pass: Pass,
  time: Moment,
  room: Int,
  all: [Queue],
  guarantee: Guarantee,
) -> Bool {
  starving = all.count(queue => allocation.would_starve(queue, guarantee))
  length = pass.end.micros() - pass.start.micros()
  time_left = pass.end.micros() - time.micros()
  if time_left <= 0 { return room == starving }
  room >= starving
    and pass.capacity * time_left <= room * length
    and (room == starving or (room - 1) * length < pass.capacity * time_left)
}
