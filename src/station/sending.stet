// Runs a pass: begins it, sends a part of it each second, and reports it as it ends.
part of station

pub type Event = began(Pass) | sent(ByteCount) | ended(Report)

// When `advance` next has something to do.
pub fn Station.next_step(self) -> Moment? {
  if @current is some(pass) { pass.step_after(@last_step) } else { @upcoming.first()?.start }
}

// Takes the next step of the passes, if it's due. Call it until it returns none.
pub fn Station.advance(edit self, now: Moment) -> Event? {
  claim match result {
    none => identical(self, old self)
    some(:began(pass)) =>
      old @current is none and @current == pass and old @upcoming == [pass] + @upcoming
    some(:sent(_)) => @current is some(pass) and now < pass.end and @current == old @current
    some(:ended(report)) =>
      old @current == report.pass and report.pass.end <= now and @current is none
  }

  claim old @current is none or @upcoming == old @upcoming
  claim if result is some(:sent(count)) {
    identical(@reports, old @reports) and (count > 0 or identical(@queues, old @queues))
  }

  // No pass begins early, and none stays waiting or under way past its time.
  claim if old @current is some(pass) {
    now < pass.end or result is some(:ended(_))
  } else {
    (result is not none) == (old @upcoming.first() is some(next) and next.start <= now)
  }

  claim if result is some(:began(_)) {
    every i, before in old @queues {
      is_kept_from_starving(before, @queues[i], @guarantee)
        and jumps_only_if_starving(before, @queues[i], @guarantee)
    }
  }

  // Time isn't saved up: whatever a part sends, the room that's left is that of the time that's
  // left.
  claim if result is some(:sent(_)) and @current is some(pass) {
    now < @last_step + 1s
      and @last_step <= now
      and passes.is_room_from(@last_step, @room(), old @last_step, old @room(), pass.end)
  }

  // While data waits, nothing lapses.
  claim if result is some(:began(_) | :sent(_)) {
    @lapsed == old @lapsed
      or (result is some(:sent(_)) and @queues.all(queue => queue.net_sent == queue.added))
  }

  // Each part goes by priority, and leaves the plan as it was.
  claim if old @current is not none and result is not none {
    any part: List<ByteCount> {
      allocation.is_fair(old @queues, part)
        and every i, before in old @queues { @queues[i].net_sent == before.net_sent + part[i] }
    }
  }

  claim if result is some(:sent(_)) {
    every i, before in old @queues {
      @queues[i].net_sent + @rest_of_plan()[i] == before.net_sent + (old @rest_of_plan())[i]
    }
  }

  // A pass that runs to its end sends its plan, and uses all the room that's left if data waits.
  claim if result is some(:ended(report)) {
    report.outcome == :complete
      and @reports.get(report.pass.name) == report
      and is_report_of(report, old @queues, @queues)
  }

  claim if result is some(:ended(report)) {
    (every i, before in old @queues {
      @queues[i].net_sent == before.net_sent + (old @rest_of_plan())[i]
    })
      and report.queues.sum(summary => summary.sent) <= old (@sent_this_pass() + @room())
      and (report.queues.sum(summary => summary.sent) == old (@sent_this_pass() + @room())
        or @queues.all(queue => queue.net_sent == queue.added))
  }

  if now < (try @next_step()) { return none }
  pass = copy @current else return :began(@begin_pass(@upcoming[0].start))
  before = @sent_this_pass()
  due = pass.latest_step(@last_step, now)
  @transmit(pass.allowance(@room(), @last_step, due))
  @last_step = due
  if now >= pass.end { :ended(@end_pass(:complete)) } else { :sent(@sent_this_pass() - before) }
}

// Begins the next pass as of `time`. The queues that would starve are served at once, so that
// neither a later product nor a cut in the capacity can take their bytes away.
fn Station.begin_pass(edit self, time: Moment) -> ignorable Pass {
  require @current is none and @upcoming.first() is some(next) and next.start <= time
  claim @current == old @upcoming[0] and @queues.size == old @queues.size
  claim every i, before in old @queues { is_kept_from_starving(before, @queues[i], @guarantee) }

  pass = @upcoming.remove(0)
  lapsing = if time > pass.start { pass.allowance(pass.capacity, pass.start, time) } else { 0 }
  room = max(pass.capacity - lapsing, allocation.count_starving(@queues, @guarantee))
  grants = allocation.rescue(@queues, room, @guarantee)
  count_pass(edit @queues)
  send_all(edit @queues, grants)
  @current = pass
  @last_step = time
  @lapsed = pass.capacity - room
  pass
}

// The pass serves a queue that holds data, or else is counted, and the count stays in bounds.
spec fn is_kept_from_starving(before: Queue, after: Queue, guarantee: Int) -> Bool {
  if before.net_sent < before.added and after.net_sent == before.net_sent {
    after.passes_missed == before.passes_missed + 1 and after.passes_missed < guarantee
  }
}

// A queue goes ahead of the priorities only if it has waited as long as it may, and within its
// share.
spec fn jumps_only_if_starving(before: Queue, after: Queue, guarantee: Int) -> Bool {
  if after.net_sent > before.net_sent {
    before.passes_missed + 1 >= guarantee and after.net_sent - before.net_sent <= before.share
  }
}

fn count_pass(edit all: [Queue]) {
  claim all.sum(queue => queue.sent_this_pass()) == (old all).sum(queue => queue.sent_this_pass())
  claim every i in 0..all.size {
    follows(old all[i], all[i])
      and identical(all[i].stock, old all[i].stock)
      and identical(all[i].ledger, old all[i].ledger)
      and all[i].net_sent == old all[i].net_sent
      and all[i].added == old all[i].added
      and all[i].passes_missed == old (all[i].passes_missed + min(all[i].held(), 1))
  }

  for edit queue in all { queue.begin_pass() }
}

// Uses up the next `bytes` of the current pass. What the queues can't fill of them lapses.
fn Station.transmit(edit self, bytes: ByteCount) {
  require @current is not none and bytes <= @room()
  claim total_sent(@queues) + @lapsed == old (total_sent(@queues) + @lapsed) + bytes
  claim every i in 0..@queues.size {
    @queues[i].net_sent
      == old (
        @queues[i].net_sent + allocation.next_part(@queues, @rest_of_plan(), @room(), bytes)[i]
      )
  }

  claim every i, before in old @queues {
    identical(@queues[i].ledger.pieces, before.ledger.pieces)
      and @queues[i].net_sent_earlier == before.net_sent_earlier
      and @queues[i].carryover == before.carryover
      and @queues[i].share == before.share
  }

  planned = @rest_of_plan()
  grants = allocation.next_part(@queues, planned, @room(), bytes)
  send_all(edit @queues, grants)
  @lapsed += bytes - grants.sum()
  @kept_plan = List<ByteCount>.filled_by(grants.size, i => planned[i] - grants[i])
}

fn send_all(edit all: [Queue], grants: [ByteCount]) {
  require grants.size == all.size
  claim all.sum(queue => queue.sent_this_pass())
    == (old all).sum(queue => queue.sent_this_pass()) + grants.sum()
  claim every i in 0..all.size {
    follows(old all[i], all[i])
      and only_sends(old all[i], all[i])
      and keeps_ledger(old all[i], all[i])
      and all[i].net_sent == old all[i].net_sent + grants[i]
      and (grants[i] > 0 or identical(all[i], old all[i]))
      and all[i].passes_missed == if grants[i] > 0 { 0 } else { old all[i].passes_missed }
  }

  for i, grant in grants { all[i].send(grant) }
}

// The queue is as sound as it was, and what it says of the passes that have ended is the same.
spec fn keeps_ledger(before: Queue, after: Queue) -> Bool {
  identical(after.ledger.pieces, before.ledger.pieces)
    and if queues.adds_up(before) { queues.adds_up(after) }
}

fn Station.end_pass(edit self, outcome: Outcome) -> Report {
  require @current is not none
  claim result.pass == old @current and @current is none
  claim result.queues.sum(summary => summary.sent) <= result.pass.capacity
  claim result.queues.sum(summary => summary.sent) == total_sent(old @queues)
  claim result.queues.size == @queues.size
  claim every i in 0..@queues.size {
    is_summary_of(result.queues[i], old @queues[i], @queues[i])
      and @queues[i].net_sent == old @queues[i].net_sent
      and @queues[i].added == old @queues[i].added
      and ledger.is_ended(old @queues[i].ledger, @queues[i].ledger, old @reports.size)
  }

  pass = @current.take() else panic("a pass is under way")
  @kept_plan = none
  @lapsed = 0
  var summaries = List<queues.Summary>()
  for edit queue in @queues { summaries.push(queue.end_pass(@reports.size)) }
  report = Report { pass, outcome, guarantee: @guarantee, queues: summaries }
  @reports[pass.name] = report
  report
}

// The report lists just the products that its pass finished, and counts all that are left.
spec fn is_report_of(report: Report, before: [Queue], after: [Queue]) -> Bool {
  report.queues.sum(summary => summary.sent) <= report.pass.capacity
    and report.queues.size == after.size
    and before.size == after.size
    and every i in 0..after.size { is_summary_of(report.queues[i], before[i], after[i]) }
}

spec fn is_summary_of(summary: queues.Summary, before: Queue, after: Queue) -> Bool {
  summary.queue == after.name
    and summary.sent == after.net_sent - before.net_sent_earlier
    and after.net_sent_earlier == after.net_sent
    and after.carryover
      == min(max(before.carryover + before.share - summary.sent, 0), 2 * after.share)
    and summary.carryover == after.carryover
    and summary.held == after.added - after.net_sent
    and summary.downlinked == queues.downlinked_from(after, before.ledger.pieces.size)
    and summary.products_held == after.stock.count_waiting()
}
