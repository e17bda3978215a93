// All the queues and passes. It uses no ports, so the time is passed in.
import bytes { Bytes }
import ./accounts
import ./allocation { Guarantee }
import ./ledger { Piece }
import ./passes { Outcome, Pass, Report }
import ./queues { Queue, Word }
import ./sizes { Amount, ByteCount }
import ./stock

part station/timetable, station/word, station/planning, station/stops

const default_guarantee = 4

pub type Station {
  pub readonly guarantee: Guarantee = default_guarantee,
  pub readonly queues: List<Queue> = [],
  pub readonly current: Pass? = none,
  // The current pass's room up to this time has been sent, or else has lapsed.
  last_step: Moment = Moment.epoch(),
  lapsed: ByteCount = 0,
  // What each queue is to get of the rest of the current pass. It's kept from part to part, since
  // rounding it afresh would drift. A change that bears on it clears it, and the next part makes
  // another.
  kept_plan: List<ByteCount>? = none,
  // The passes that haven't begun, earliest first.
  pub readonly upcoming: List<Pass> = [],
  pub readonly reports: Map<Text, Report> = Map(),
}
  // No pass is overcommitted, and nothing is sent between passes.
  claim @queues.sum(queue => queue.sent_this_pass()) <= (@current?.capacity else 0)

  claim @lapsed == 0 or @current is not none

  // However many queues are about to starve, a pass has a byte for each.
  claim every pass in @upcoming { @queues.size <= pass.capacity }

  // A plan isn't kept past a change that makes it too large, wasteful or unfair.
  claim @kept_plan is none or @current is not none
  claim if @kept_plan is some(planned) { planned.sum() <= room_in(@current, @queues, @lapsed) }
  claim if @kept_plan is some(planned) {
    planned.sum() >= room_in(@current, @queues, @lapsed) or allocation.empties(@queues, planned)
  }

  // allow(slow-guard): it compares pairs of queues, and a satellite has few instruments.
  claim if @kept_plan is some(planned) { allocation.is_fair(@queues, planned) }

  // The reports go on agreeing with the queues, and none is ever replaced or dropped.
  claim every method {
    if accounts.balance(old self) { accounts.balance(self) }
  }
  claim every method {
    if accounts.balance(old self) {
      (old @reports).keys().is_prefix_of(@reports.keys())
        and (old @reports).values().is_prefix_of(@reports.values())
    }
  }

  // No pass has to wait past its start for another to end.
  claim every method {
    if is_in_order(old @current, old @upcoming) { is_in_order(@current, @upcoming) }
  }

  claim every method { succeeds or identical(self, old self) }

  // `resize_product` has claims of its own in place of this one and the next.
  claim every method except [resize_product] {
    (old @queues).size <= @queues.size
      and every i in 0..(old @queues).size { follows((old @queues)[i], @queues[i]) }
  }

  // Only a lost byte is sent again: nothing else puts a byte back. And a queue sends the waiting
  // bytes of its earliest product first.
  claim every method except [lose, resize_product] {
    every i, before in old @queues { only_sends(before, @queues[i]) }
  }

  // Apart from a loss, a carryover changes only when a pass ends, or when its share is cut to less
  // than half of it.
  claim every method except [lose] {
    if (old @current) is none or @current is not none {
      every i, before in old @queues {
        @queues[i].carryover == min(before.carryover, 2 * @queues[i].share)
      }
    }
  }

  // What has lapsed stays lapsed, and no pass sends in it, however its capacity is changed.
  claim every method {
    if @current is not none {
      old @lapsed <= @lapsed
        and (total_sent(@queues) == total_sent(old @queues)
          or total_sent(@queues) + @lapsed <= (@current?.capacity else 0))
    }
  }

  // What a command has set, only that command changes.
  claim every pub method except [set_guarantee] { @guarantee == old @guarantee }
  claim every pub method except [add_product] {
    every i, before in old @queues { @queues[i].stock.items.size == before.stock.items.size }
  }

  claim every pub method except [set_queue] {
    @queues.size == old @queues.size and every i, before in old @queues {
      @queues[i].share == before.share and @queues[i].priority == before.priority
    }
  }

  // Only the ground's word confirms a piece or loses it.
  claim every pub method except [receive, lose] {
    every i, before in old @queues { ledger.hears_nothing(before.ledger, @queues[i].ledger) }
  }

  // Apart from `end`, only the passing of time begins or ends a pass, sends anything or lets it
  // lapse.
  claim every pub method except [advance, abandon_ended, skip_to, begin_late, end_early] {
    @current?.name == old @current?.name
      and identical(@reports, old @reports)
      and @lapsed == old @lapsed
      and every i, before in old @queues { @queues[i].sent_this_pass() == before.sent_this_pass() }
  }

  claim every pub method except [advance, abandon_ended, skip_to, begin_late, lose] {
    every i, before in old @queues { @queues[i].sent == before.sent }
  }

pub Station is Bytes { is_saved = true }

spec fn room_in(current: Pass?, all: [Queue], lapsed: Int) -> Int {
  max((current?.capacity else 0) - all.sum(queue => queue.sent_this_pass()) - lapsed, 0)
}

spec fn total_sent(all: [Queue]) -> Int { all.sum(queue => queue.sent_this_pass()) }

// The queue hasn't dropped or resized a product, gone back on word from the ground, or forgotten
// the passes that it has missed without being given any bytes.
spec fn follows(before: Queue, after: Queue) -> Bool {
  after.name == before.name
    and stock.keeps_products(before.stock, after.stock)
    and ledger.keeps_pieces(before.ledger, after.ledger)
    and (before.sent < after.sent or before.passes_missed <= after.passes_missed)
}

spec fn only_sends(before: Queue, after: Queue) -> Bool {
  before.sent <= after.sent
    and stock.waits_no_more(before.stock, after.stock)
    and if queues.adds_up(before) { stock.is_taken_in_order(before.stock, after.stock) }
}

// The queue is as sound as it was, and what it says of the passes that have ended is the same.
spec fn keeps_ledger(before: Queue, after: Queue) -> Bool {
  identical(after.ledger.pieces, before.ledger.pieces)
    and if queues.adds_up(before) { queues.adds_up(after) }
}

pub type Refusal =
  | unknown_queue
  | unknown_pass
  | unknown_product
  | nothing_unconfirmed
  | duplicate_pass
  | pass_has_begun
  | pass_has_not_begun
  | pass_has_ended
  | pass_has_not_ended
  | already_sent(bytes: Int)
  | overlaps(pass: Text)
  | before_current(pass: Text)
  | too_small(minimum: Int)
  | too_many_queues(pass: Text)

pub type Event = began(Pass) | sent(ByteCount) | ended(Report)

pub fn Station.new() -> Station {
  claim accounts.balance(result) and is_in_order(result.current, result.upcoming)

  Station {}
}

pub fn Station.set_guarantee(edit self, guarantee: Guarantee) {
  claim identical(self, Station { ..old self, guarantee })

  @guarantee = guarantee
}

// Adds a queue, or changes the one of that name.
pub fn Station.set_queue(edit self, name: Str, priority: Int, share: Amount) {
  claim fails
    == old (not @queues.any(queue => queue.name == name)
      and @upcoming.any(pass => pass.capacity <= @queues.size))
  claim identical(self, Station { ..old self, queues: @queues, kept_plan: @kept_plan })
  claim if succeeds {
    any queue in @queues {
      queue.name == name and queue.priority == priority and queue.share == share
    }
  }

  // It adds no product, and leaves the other queues alone.
  claim every i, queue in @queues {
    if i < old @queues.size {
      identical(queue, old @queues[i])
        or (queue.name == name and identical(queue.stock, old @queues[i].stock))
    } else {
      i == old @queues.size and identical(queue, Queue.new(name, priority, share))
    }
  }

  if @queues.find_where(queue => queue.name == name) is some(at) {
    cutoff = @cutoff()
    stake = cutoff?.stake(@queues[at])
    @queues[at].configure(priority, share)
    if stake is none or cutoff?.stake(@queues[at]) != stake { @kept_plan = none }
    return
  }

  if @upcoming.first_where(pass => pass.capacity <= @queues.size) is some(tiny) {
    fail Refusal.too_many_queues(tiny.name)
  }

  @queues.push(Queue.new(name, priority, share))
  if edit @kept_plan is some(planned) { planned.push(0) }
}

pub fn Station.add_product(edit self, queue: Str, product: Str, size: Amount) {
  spec place = (old @queues).find_where(each => each.name == queue)
  claim succeeds
    == (place is some(at)
      and old (not @queues[at].stock.items.has(product)
        and @queues[at].added + size <= sizes.max_bytes))
  claim identical(self, Station { ..old self, queues: @queues, kept_plan: @kept_plan })
  claim @queues.size == old @queues.size and every i in 0..@queues.size {
    if succeeds and place == i {
      queues.gains(old @queues[i], @queues[i], product, size)
    } else {
      identical(@queues[i], old @queues[i])
    }
  }

  at = @find_queue(queue)
  cutoff = @cutoff()
  stake = cutoff?.stake(@queues[at])
  @queues[at].add(product, size)
  if stake is none or cutoff?.stake(@queues[at]) != stake { @kept_plan = none }
}

pub fn Station.resize_product(edit self, queue: Str, product: Str, size: Amount) {
  spec place = (old @queues).find_where(each => each.name == queue)
  claim succeeds
    == (place is some(at)
      and old (@queues[at].stock.items.position(product) is some(number)
        and queues.can_resize(@queues[at], number, size)))
  claim identical(self, Station { ..old self, queues: @queues, kept_plan: @kept_plan })
  claim @queues.size == old @queues.size and every i, before in old @queues {
    if succeeds and place == i {
      before.stock.items.position(product) is some(number)
        and queues.is_resized(before, @queues[i], number, size)
    } else {
      identical(@queues[i], before)
    }
  }

  // It's safe to repeat.
  claim if place is some(at) and old @queues[at].stock.items.get(product)?.size == size {
    succeeds and identical(self, old self)
  }

  at = @find_queue(queue)
  number = @queues[at].stock.items.position(product) else fail Refusal.unknown_product
  if size == @queues[at].stock.items.value_at(number).size { return }
  cutoff = @cutoff()
  stake = cutoff?.stake(@queues[at])
  @queues[at].resize(number, size)
  if stake is none or cutoff?.stake(@queues[at]) != stake { @kept_plan = none }
}

pub fn Station.find_queue(self, name: Str) -> Int {
  @queues.find_where(queue => queue.name == name) else fail Refusal.unknown_queue
}

// When `advance` next has something to do.
pub fn Station.next_step(self) -> Moment? {
  if @current is some(pass) { pass.step_after(@last_step) } else { @upcoming.first()?.start }
}

// Takes the next step of the passes, if it's due. Call it until it returns none.
pub fn Station.advance(edit self, now: Moment) -> Event? {
  claim match result {
    none => identical(self, old self)
    some(:began(pass)) =>
      old @current is none and @current == pass and old @upcoming == [pass] + @upcoming
    some(:sent(_)) => @current is some(pass) and now < pass.end and @current == old @current
    some(:ended(report)) =>
      old @current == report.pass and report.pass.end <= now and @current is none
  }

  claim old @current is none or @upcoming == old @upcoming
  claim if result is some(:sent(count)) {
    identical(@reports, old @reports) and (count > 0 or identical(@queues, old @queues))
  }

  // No pass begins early, and none stays waiting or under way past its time.
  claim if old @current is some(pass) {
    now < pass.end or result is some(:ended(_))
  } else {
    (result is not none) == (old @upcoming.first() is some(next) and next.start <= now)
  }

  claim if result is some(:began(_)) {
    every i, before in old @queues {
      is_kept_from_starving(before, @queues[i], @guarantee)
        and jumps_only_if_starving(before, @queues[i], @guarantee)
    }
  }

  // Time isn't saved up: whatever a part sends, the room that's left is that of the time that's
  // left.
  claim if result is some(:sent(_)) and @current is some(pass) {
    now < @last_step + 1s
      and @last_step <= now
      and passes.is_room_from(@last_step, @room(), old @last_step, old @room(), pass.end)
  }

  // While data waits, nothing lapses.
  claim if result is some(:began(_) | :sent(_)) {
    @lapsed == old @lapsed
      or (result is some(:sent(_)) and @queues.all(queue => queue.sent == queue.added))
  }

  // Each part goes by priority, and leaves the plan as it was.
  claim if old @current is not none and result is not none {
    any part: List<ByteCount> {
      allocation.is_fair(old @queues, part)
        and every i, before in old @queues { @queues[i].sent == before.sent + part[i] }
    }
  }

  claim if result is some(:sent(_)) {
    every i, before in old @queues {
      @queues[i].sent + @rest_of_plan()[i] == before.sent + (old @rest_of_plan())[i]
    }
  }

  // A pass that runs to its end sends its plan, and uses all the room that's left if data waits.
  claim if result is some(:ended(report)) {
    report.outcome == :complete
      and @reports.get(report.pass.name) == report
      and is_report_of(report, old @queues, @queues)
  }

  claim if result is some(:ended(report)) {
    (every i, before in old @queues { @queues[i].sent == before.sent + (old @rest_of_plan())[i] })
      and report.queues.sum(summary => summary.sent) <= old (@sent_this_pass() + @room())
      and (report.queues.sum(summary => summary.sent) == old (@sent_this_pass() + @room())
        or @queues.all(queue => queue.sent == queue.added))
  }

  if now < (try @next_step()) { return none }
  pass = copy @current else return :began(@begin_pass(@upcoming[0].start))
  before = @sent_this_pass()
  due = pass.latest_step(@last_step, now)
  @transmit(pass.allowance(@room(), @last_step, due))
  @last_step = due
  if now >= pass.end { :ended(@end_pass(:complete)) } else { :sent(@sent_this_pass() - before) }
}

// Begins the next pass as of `time`. The queues that would starve are served at once, so that
// neither a later product nor a cut in the capacity can take their bytes away.
fn Station.begin_pass(edit self, time: Moment) -> ignorable Pass {
  require @current is none and @upcoming.first() is some(next) and next.start <= time
  claim @current == old @upcoming[0] and @queues.size == old @queues.size
  claim every i, before in old @queues { is_kept_from_starving(before, @queues[i], @guarantee) }

  pass = @upcoming.remove(0)
  lost = if time > pass.start { pass.allowance(pass.capacity, pass.start, time) } else { 0 }
  room = max(pass.capacity - lost, allocation.count_starving(@queues, @guarantee))
  grants = allocation.rescue(@queues, room, @guarantee)
  count_pass(edit @queues)
  send_all(edit @queues, grants)
  @current = pass
  @last_step = time
  @lapsed = pass.capacity - room
  pass
}

// The pass serves a queue that holds data, or else is counted, and the count stays in bounds.
spec fn is_kept_from_starving(before: Queue, after: Queue, guarantee: Int) -> Bool {
  if before.sent < before.added and after.sent == before.sent {
    after.passes_missed == before.passes_missed + 1 and after.passes_missed < guarantee
  }
}

// A queue goes ahead of the priorities only if it has waited as long as it may, and within its
// share.
spec fn jumps_only_if_starving(before: Queue, after: Queue, guarantee: Int) -> Bool {
  if after.sent > before.sent {
    before.passes_missed + 1 >= guarantee and after.sent - before.sent <= before.share
  }
}

fn count_pass(edit all: [Queue]) {
  claim all.sum(queue => queue.sent_this_pass()) == (old all).sum(queue => queue.sent_this_pass())
  claim every i in 0..all.size {
    follows(old all[i], all[i])
      and identical(all[i].stock, old all[i].stock)
      and identical(all[i].ledger, old all[i].ledger)
      and all[i].sent == old all[i].sent
      and all[i].added == old all[i].added
      and all[i].passes_missed == old (all[i].passes_missed + min(all[i].held(), 1))
  }

  for edit queue in all { queue.begin_pass() }
}

fn Station.sent_this_pass(self) -> ByteCount { @queues.sum(queue => queue.sent_this_pass()) }

// How many more bytes the current pass can carry. Its capacity may be cut into what has lapsed.
pub fn Station.room(self) -> ByteCount {
  max((@current?.capacity else 0) - @sent_this_pass() - @lapsed, 0)
}

// Uses up the next `bytes` of the current pass. What the queues can't fill of them lapses.
fn Station.transmit(edit self, bytes: ByteCount) {
  require @current is not none and bytes <= @room()
  claim total_sent(@queues) + @lapsed == old (total_sent(@queues) + @lapsed) + bytes
  claim every i in 0..@queues.size {
    @queues[i].sent
      == old (@queues[i].sent + allocation.next_part(@queues, @rest_of_plan(), @room(), bytes)[i])
  }

  claim every i, before in old @queues {
    identical(@queues[i].ledger.pieces, before.ledger.pieces)
      and @queues[i].reported_bytes == before.reported_bytes
      and @queues[i].carryover == before.carryover
      and @queues[i].share == before.share
  }

  planned = @rest_of_plan()
  grants = allocation.next_part(@queues, planned, @room(), bytes)
  send_all(edit @queues, grants)
  @lapsed += bytes - grants.sum()
  @kept_plan = List<ByteCount>.filled_by(grants.size, i => planned[i] - grants[i])
}

fn send_all(edit all: [Queue], grants: [ByteCount]) {
  require grants.size == all.size
  claim all.sum(queue => queue.sent_this_pass())
    == (old all).sum(queue => queue.sent_this_pass()) + grants.sum()
  claim every i in 0..all.size {
    follows(old all[i], all[i])
      and only_sends(old all[i], all[i])
      and keeps_ledger(old all[i], all[i])
      and all[i].sent == old all[i].sent + grants[i]
      and (grants[i] > 0 or identical(all[i], old all[i]))
      and all[i].passes_missed == if grants[i] > 0 { 0 } else { old all[i].passes_missed }
  }

  for i, grant in grants { all[i].send(grant) }
}

fn Station.end_pass(edit self, outcome: Outcome) -> Report {
  require @current is not none
  claim result.pass == old @current and @current is none
  claim result.queues.sum(summary => summary.sent) <= result.pass.capacity
  claim result.queues.sum(summary => summary.sent) == total_sent(old @queues)
  claim result.queues.size == @queues.size
  claim every i in 0..@queues.size {
    is_summary_of(result.queues[i], old @queues[i], @queues[i])
      and @queues[i].sent == old @queues[i].sent
      and @queues[i].added == old @queues[i].added
      and ledger.is_ended(old @queues[i].ledger, @queues[i].ledger, old @reports.size)
  }

  pass = @current.take() else panic("a pass is under way")
  @kept_plan = none
  @lapsed = 0
  var summaries = List<queues.Summary>()
  for edit queue in @queues { summaries.push(queue.end_pass(@reports.size)) }
  report = Report { pass, outcome, guarantee: @guarantee, queues: summaries }
  @reports[pass.name] = report
  report
}

// The report lists just the products that its pass finished, and counts all that are left.
spec fn is_report_of(report: Report, before: [Queue], after: [Queue]) -> Bool {
  report.queues.sum(summary => summary.sent) <= report.pass.capacity
    and report.queues.size == after.size
    and before.size == after.size
    and every i in 0..after.size { is_summary_of(report.queues[i], before[i], after[i]) }
}

spec fn is_summary_of(summary: queues.Summary, before: Queue, after: Queue) -> Bool {
  summary.queue == after.name
    and summary.sent == after.sent - before.reported_bytes
    and after.reported_bytes == after.sent
    and after.carryover
      == min(max(before.carryover + before.share - summary.sent, 0), 2 * after.share)
    and summary.carryover == after.carryover
    and summary.held == after.added - after.sent
    and summary.downlinked == queues.downlinked_from(after, before.ledger.pieces.size)
    and summary.products_held == after.stock.count_waiting()
}
