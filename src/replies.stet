// Carries out commands, and words their replies and each pass's report.
import time
import ./commands { Change, Command, Invalid, Question }
import ./ledger { Piece }
import ./passes { Pass, Report }
import ./queues { Queue }
import ./sizes { format }
import ./station { Plan, Station }

// The text is whole lines. If the command ended a pass, that pass's report is to follow them.
pub data Reply { text: Text, report: Report? = none }

pub fn carry_out(edit state: Station, command: Command, now: Moment) -> Reply fails Invalid {
  claim if fails or command is :ask(_) { identical(state, old state) }

  // A product that's confirmed is in the queue that was named, with the size that was given.
  claim if succeeds and command is :change(:add(queue, product, size)) {
    any i, before in old state.queues {
      before.name == queue and queues.gains(before, state.queues[i], product, size)
    }
  }

  claim if succeeds and command is :change(:resize(queue, product, size)) {
    any i, before in old state.queues {
      before.name == queue
        and before.stock.products.position(product) is some(number)
        and queues.is_resized(before, state.queues[i], number, size)
    }
  }

  {
    match command {
      :change(change) => apply(edit state, change, now)
      :ask(question) => Reply { text: answer(state, question) }
    }
  } catch refusal {
    fail match refusal {
      station.Refusal(reason) => Invalid { message: explain(reason) }
      queues.Refusal(reason) => Invalid { message: explain_for_queue(reason) }
    }
  }
}

pub fn explain(refusal: station.Refusal) -> Text {
  match refusal {
    :unknown_queue => "there's no such queue"
    :unknown_pass => "there's no such pass"
    :unknown_product => "there's no such product"
    :nothing_unconfirmed => "that covers no unconfirmed bytes"
    :duplicate_pass => "there's already a pass of that name"
    :pass_has_begun => "that pass has begun"
    :pass_has_not_begun => "that pass hasn't begun"
    :pass_has_ended => "that pass has ended"
    :pass_has_not_ended => "that pass hasn't ended"
    :already_sent(bytes) => "that pass has already sent {format(bytes)}"
    :overlaps(pass) => "that would overlap pass {pass}"
    :before_current(pass) => "that would come before pass {pass}, which has begun"
    :too_small(minimum) => "a pass needs a byte for each queue, so at least {format(minimum)}"
    :too_many_queues(pass) => "pass {pass} is too small to have a byte for another queue"
  }
}

fn explain_for_queue(refusal: queues.Refusal) -> Text {
  match refusal {
    :duplicate_product => "that product was added before"
    :too_much_data => "a queue can only ever take {format(sizes.max_bytes)}"
    :already_freed => "that product has been freed"
    :below_carried(bytes, has_lost) => {
      counting = if has_lost { ", counting lost bytes" } else { "" }
      "{format(bytes)} of that product has already been sent{counting}"
    }
    :nothing_left_to_receive =>
      "that much has already been received, so it needs at least 1B more to be freed"
  }
}

fn apply(edit state: Station, change: Change, now: Moment) -> Reply {
  text = match change {
    :queue(name, priority, share) => {
      state.set_queue(name, priority, share)
      "ok queue {name}: priority {priority}, share {format(share)}\n"
    }
    :add(queue, product, size) => {
      state.add_product(queue, product, size)
      "ok add {queue} {product}: {format(size)}\n"
    }
    :resize(queue, product, size) => {
      state.resize_product(queue, product, size)
      "ok resize {queue} {product}: {format(size)}\n"
    }
    :pass(pass, is_now) => {
      state.add_pass(pass)
      "ok pass {describe_pass(pass, is_now)}\n"
    }
    :capacity(pass, capacity) => {
      state.set_capacity(pass, capacity)
      "ok capacity {pass}: {format(capacity)}\n"
    }
    :cancel(pass) => {
      state.cancel_pass(pass)
      "ok cancel {pass}\n"
    }
    :end(pass) => return Reply { text: "ok end {pass}\n", report: state.end_early(pass, now) }
    :guarantee(count) => {
      state.set_guarantee(count)
      "ok guarantee {count}\n"
    }
    :received(subject) => {
      covered = state.receive(subject)
      "ok received {subject.pass}: {describe_word(state.queues, covered)}"
    }
    :lost(subject) => {
      covered = state.lose(subject)
      "ok lost {subject.pass}: {describe_word(state.queues, covered)}"
    }
  }

  Reply { text }
}

fn answer(state: Station, question: Question) -> Text {
  match question {
    :plan => if state.plan() is some(plan) { describe_plan(plan) } else { "plan: no passes\n" }
    :status => describe_status(state)
    :list(name) => describe_products(state.queues[state.find_queue(name)])
    :report(pass) => {
      number = state.find_ended(pass)
      describe_report(
        state.reports.value_at(number),
        state.queues.map(queue => describe_heard(queue, number)),
      )
    }
    :unconfirmed => describe_unconfirmed(state)
  }
}

fn describe_pass(pass: Pass, is_now: Bool = false) -> Text {
  start = if is_now { "now" } else { "at {pass.start}" }
  duration = time.format_duration(pass.end - pass.start)
  "{pass.name}: {format(pass.capacity)} {start} for {duration}"
}

fn describe_holding(bytes: Int, products: Int) -> Text {
  if products == 0 { return "holds nothing" }
  "holds {format(bytes)} in {products.with_noun("product", "products")}"
}

fn describe_plan(plan: Plan) -> Text {
  total = plan.allocations.sum(each => each.bytes)
  var text = "plan {plan.pass.name}: {format(total)} of {format(plan.pass.capacity)}\n"
  for each in plan.allocations {
    progress = if each.already_sent > 0 { " ({format(each.already_sent)} sent)" } else { "" }
    text.add("  {each.queue}: {format(each.bytes)}{progress}\n")
  }

  text
}

fn describe_status(state: Station) -> Text {
  var text = "status: guarantee {state.guarantee}\n"
  for queue in state.queues {
    text.add("  queue {queue.name}: priority {queue.priority}, share {format(queue.share)}, ")
    text.add("{describe_holding(queue.held(), queue.stock.count_waiting())}, ")
    text.add("carryover {format(queue.carryover)}\n")
  }

  if state.current is some(pass) {
    text.add("  pass {describe_pass(pass)}, under way with {format(state.room())} left\n")
  }

  for pass in state.upcoming { text.add("  pass {describe_pass(pass)}\n") }
  text
}

fn describe_products(queue: Queue) -> Text {
  var text = "list {queue.name}: {describe_holding(queue.held(), queue.stock.count_waiting())}\n"
  for product in queue.stock.waiting() {
    progress = if product.net_sent > 0 { " ({format(product.net_sent)} sent)" } else { "" }
    text.add("  {product.name}: {format(product.size)}{progress}\n")
  }

  text
}

// The total of each queue's `covered` pieces, and a row for each that was lost or freed its
// product.
fn describe_word(all: [Queue], covered: [List<Piece>]) -> Text {
  var total = 0, rows = ""
  for at, pieces in covered {
    for piece in pieces {
      total += piece.bytes
      if piece.fate == :freed { rows.add("  free {describe_product(all[at], piece)}\n") }
      if piece.fate == :lost {
        rows.add("  lost {describe_product(all[at], piece)}: {format(piece.bytes)}\n")
      }
    }
  }

  "{format(total)}\n{rows}"
}

// A report's lines on what word of that pass has done to a queue.
fn describe_heard(queue: Queue, pass: Size) -> Text {
  var lost = "", freed = ""
  for piece in queue.ledger.pieces_of(pass) {
    name = queue.stock.name_of(piece.product)
    if piece.fate == :lost { lost.add("    lost {name}: {format(piece.bytes)}\n") }
    if piece.fate == :freed { freed.add("    free {name}\n") }
  }

  lost + freed
}

fn describe_unconfirmed(state: Station) -> Text {
  var pieces = List<(Int, Piece)>()
  for at, queue in state.queues {
    pieces.append(queue.ledger.unconfirmed().map(piece => (at, piece)))
  }

  // The sort is stable, so within a pass they stay by queue and then by product.
  pieces.sort_by_int(((_, piece)) => piece.pass)

  // Ten full queues hold more bytes than an Int can count.
  var total: i128 = 0, rows = ""
  for (at, piece) in pieces {
    total += piece.bytes
    product = describe_product(state.queues[at], piece)
    rows.add("  {state.reports.key_at(piece.pass)} {product}: {format(piece.bytes)}\n")
  }

  "unconfirmed: {format(total)}\n{rows}"
}

fn describe_product(queue: Queue, piece: Piece) -> Text {
  "{queue.name} {queue.stock.name_of(piece.product)}"
}

// `heard` has more lines for each queue. There are none yet as a pass ends.
pub fn describe_report(report: Report, heard: [Text] = []) -> Text {
  var usage = "sent {format(report.sent())} of {format(report.pass.capacity)}"
  if report.shortfall() > 0 { usage.add(", {format(report.shortfall())} lapsed") }
  var text = match report.outcome {
    :complete => "report {report.pass.name}: {usage}\n"
    :cut_short => "report {report.pass.name}: cut short, {usage}\n"
    :missed => "report {report.pass.name}: missed, {usage}\n"
  }

  for i, summary in report.queues {
    text.add("  {summary.queue}: sent {format(summary.sent)}, ")
    text.add("{describe_holding(summary.held, summary.products_held)}, ")
    text.add("carryover {format(summary.carryover)}\n")
    for product in summary.downlinked { text.add("    downlinked {product}\n") }
    if heard.get(i) is some(lines) { text.add(lines) }
  }

  text
}
