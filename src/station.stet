// All the queues and passes. It uses no ports, so the time is passed in. This file has the state,
// the rules that every change keeps, and the commands on queues and products.
import bytes { Bytes }
import ./accounts
import ./allocation { Guarantee }
import ./ledger { Piece }
import ./passes { Outcome, Pass, Report }
import ./queues { Queue, Word }
import ./sizes { Amount, ByteCount }
import ./stock

part station/timetable, station/planning, station/sending, station/stops, station/word

const default_guarantee = 4

pub type Station {
  pub readonly guarantee: Guarantee = default_guarantee,
  pub readonly queues: List<Queue> = [],
  pub readonly current: Pass? = none,
  // The current pass's room up to this time has been sent, or else has lapsed.
  last_step: Moment = Moment.epoch(),
  lapsed: ByteCount = 0,
  // What each queue is to get of the rest of the current pass. It's kept from part to part, since
  // rounding it afresh would drift. A change that bears on it clears it, and the next part makes
  // another.
  kept_plan: List<ByteCount>? = none,
  // The passes that haven't begun, earliest first.
  pub readonly upcoming: List<Pass> = [],
  pub readonly reports: Map<Text, Report> = Map(),
}
  // No pass is overcommitted, and nothing is sent between passes.
  claim @queues.sum(queue => queue.sent_this_pass()) <= (@current?.capacity else 0)

  claim @lapsed == 0 or @current is not none

  // However many queues are about to starve, a pass has a byte for each.
  claim every pass in @upcoming { @queues.size <= pass.capacity }

  // A plan isn't kept past a change that makes it too large, wasteful or unfair.
  claim @kept_plan is none or @current is not none
  claim if @kept_plan is some(planned) { planned.sum() <= room_in(@current, @queues, @lapsed) }
  claim if @kept_plan is some(planned) {
    planned.sum() >= room_in(@current, @queues, @lapsed) or allocation.empties(@queues, planned)
  }

  // allow(slow-guard): it compares pairs of queues, and a satellite has few instruments.
  claim if @kept_plan is some(planned) { allocation.is_fair(@queues, planned) }

  // The reports go on agreeing with the queues, and none is ever replaced or dropped.
  claim every method {
    if accounts.balance(old self) { accounts.balance(self) }
  }
  claim every method {
    if accounts.balance(old self) {
      (old @reports).keys().is_prefix_of(@reports.keys())
        and (old @reports).values().is_prefix_of(@reports.values())
    }
  }

  // No pass has to wait past its start for another to end.
  claim every method {
    if is_in_order(old @current, old @upcoming) { is_in_order(@current, @upcoming) }
  }

  claim every method { succeeds or identical(self, old self) }

  // `resize_product` has claims of its own in place of this one and the next.
  claim every method except [resize_product] {
    (old @queues).size <= @queues.size
      and every i in 0..(old @queues).size { follows((old @queues)[i], @queues[i]) }
  }

  // Only a lost byte is sent again: nothing else puts a byte back. And a queue sends the waiting
  // bytes of its earliest product first.
  claim every method except [lose, resize_product] {
    every i, before in old @queues { only_sends(before, @queues[i]) }
  }

  // Apart from a loss, a carryover changes only when a pass ends, or when its share is cut to less
  // than half of it.
  claim every method except [lose] {
    if (old @current) is none or @current is not none {
      every i, before in old @queues {
        @queues[i].carryover == min(before.carryover, 2 * @queues[i].share)
      }
    }
  }

  // What has lapsed stays lapsed, and no pass sends in it, however its capacity is changed.
  claim every method {
    if @current is not none {
      old @lapsed <= @lapsed
        and (total_sent(@queues) == total_sent(old @queues)
          or total_sent(@queues) + @lapsed <= (@current?.capacity else 0))
    }
  }

  // What a command has set, only that command changes.
  claim every pub method except [set_guarantee] { @guarantee == old @guarantee }
  claim every pub method except [add_product] {
    every i, before in old @queues { @queues[i].stock.products.size == before.stock.products.size }
  }

  claim every pub method except [set_queue] {
    @queues.size == old @queues.size and every i, before in old @queues {
      @queues[i].share == before.share and @queues[i].priority == before.priority
    }
  }

  // Only the ground's word confirms a piece or loses it.
  claim every pub method except [receive, lose] {
    every i, before in old @queues { ledger.hears_nothing(before.ledger, @queues[i].ledger) }
  }

  // Apart from `end`, only the passing of time begins or ends a pass, sends anything or lets it
  // lapse.
  claim every pub method except [advance, abandon_ended, skip_to, begin_late, end_early] {
    @current?.name == old @current?.name
      and identical(@reports, old @reports)
      and @lapsed == old @lapsed
      and every i, before in old @queues { @queues[i].sent_this_pass() == before.sent_this_pass() }
  }

  claim every pub method except [advance, abandon_ended, skip_to, begin_late, lose] {
    every i, before in old @queues { @queues[i].net_sent == before.net_sent }
  }

pub Station is Bytes { is_saved = true }

spec fn room_in(current: Pass?, all: [Queue], lapsed: Int) -> Int {
  max((current?.capacity else 0) - all.sum(queue => queue.sent_this_pass()) - lapsed, 0)
}

spec fn total_sent(all: [Queue]) -> Int { all.sum(queue => queue.sent_this_pass()) }

// The queue hasn't dropped or resized a product, gone back on word from the ground, or forgotten
// the passes that it has missed without being given any bytes.
spec fn follows(before: Queue, after: Queue) -> Bool {
  after.name == before.name
    and stock.keeps_products(before.stock, after.stock)
    and ledger.keeps_pieces(before.ledger, after.ledger)
    and (before.net_sent < after.net_sent or before.passes_missed <= after.passes_missed)
}

spec fn only_sends(before: Queue, after: Queue) -> Bool {
  before.net_sent <= after.net_sent
    and stock.waits_no_more(before.stock, after.stock)
    and if queues.adds_up(before) { stock.is_taken_in_order(before.stock, after.stock) }
}

pub type Refusal =
  | unknown_queue
  | unknown_pass
  | unknown_product
  | nothing_unconfirmed
  | duplicate_pass
  | pass_has_begun
  | pass_has_not_begun
  | pass_has_ended
  | pass_has_not_ended
  | already_sent(bytes: Int)
  | overlaps(pass: Text)
  | before_current(pass: Text)
  | too_small(minimum: Int)
  | too_many_queues(pass: Text)

pub fn Station.new() -> Station {
  claim accounts.balance(result) and is_in_order(result.current, result.upcoming)

  Station {}
}

pub fn Station.set_guarantee(edit self, guarantee: Guarantee) {
  claim identical(self, Station { ..old self, guarantee })

  @guarantee = guarantee
}

// Adds a queue, or changes the one of that name.
pub fn Station.set_queue(edit self, name: Str, priority: Int, share: Amount) {
  claim fails
    == old (not @queues.any(queue => queue.name == name)
      and @upcoming.any(pass => pass.capacity <= @queues.size))
  claim identical(self, Station { ..old self, queues: @queues, kept_plan: @kept_plan })
  claim if succeeds {
    any queue in @queues {
      queue.name == name and queue.priority == priority and queue.share == share
    }
  }

  // It adds no product, and leaves the other queues alone.
  claim every i, queue in @queues {
    if i < old @queues.size {
      identical(queue, old @queues[i])
        or (queue.name == name and identical(queue.stock, old @queues[i].stock))
    } else {
      i == old @queues.size and identical(queue, Queue.new(name, priority, share))
    }
  }

  if @queues.find_where(queue => queue.name == name) is some(at) {
    stakes = @stakes(only: at)
    @queues[at].configure(priority, share)
    review_plan(edit @kept_plan, stakes, @queues)
    return
  }

  if @upcoming.first_where(pass => pass.capacity <= @queues.size) is some(tiny) {
    fail Refusal.too_many_queues(tiny.name)
  }

  @queues.push(Queue.new(name, priority, share))
  if edit @kept_plan is some(planned) { planned.push(0) }
}

pub fn Station.add_product(edit self, queue: Str, product: Str, size: Amount) {
  spec place = (old @queues).find_where(each => each.name == queue)
  claim succeeds
    == (place is some(at)
      and old (not @queues[at].stock.products.has(product)
        and @queues[at].added + size <= sizes.max_bytes))
  claim identical(self, Station { ..old self, queues: @queues, kept_plan: @kept_plan })
  claim @queues.size == old @queues.size and every i in 0..@queues.size {
    if succeeds and place == i {
      queues.gains(old @queues[i], @queues[i], product, size)
    } else {
      identical(@queues[i], old @queues[i])
    }
  }

  at = @find_queue(queue)
  stakes = @stakes(only: at)
  @queues[at].add(product, size)
  review_plan(edit @kept_plan, stakes, @queues)
}

pub fn Station.resize_product(edit self, queue: Str, product: Str, size: Amount) {
  spec place = (old @queues).find_where(each => each.name == queue)
  claim succeeds
    == (place is some(at)
      and old (@queues[at].stock.products.position(product) is some(number)
        and queues.can_resize(@queues[at], number, size)))
  claim identical(self, Station { ..old self, queues: @queues, kept_plan: @kept_plan })
  claim @queues.size == old @queues.size and every i, before in old @queues {
    if succeeds and place == i {
      before.stock.products.position(product) is some(number)
        and queues.is_resized(before, @queues[i], number, size)
    } else {
      identical(@queues[i], before)
    }
  }

  // It's safe to repeat.
  claim if place is some(at) and old @queues[at].stock.products.get(product)?.size == size {
    succeeds and identical(self, old self)
  }

  at = @find_queue(queue)
  number = @queues[at].stock.products.position(product) else fail Refusal.unknown_product
  if size == @queues[at].stock.products.value_at(number).size { return }
  stakes = @stakes(only: at)
  @queues[at].resize(number, size)
  review_plan(edit @kept_plan, stakes, @queues)
}

pub fn Station.find_queue(self, name: Str) -> Int {
  @queues.find_where(queue => queue.name == name) else fail Refusal.unknown_queue
}

fn Station.sent_this_pass(self) -> ByteCount { @queues.sum(queue => queue.sent_this_pass()) }

// How many more bytes the current pass can carry. Its capacity may be cut into what has lapsed.
pub fn Station.room(self) -> ByteCount {
  max((@current?.capacity else 0) - @sent_this_pass() - @lapsed, 0)
}
