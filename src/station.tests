import ./commands { Command }
import ./helpers { Team, at, run_until, saved_and_read_back, send }
import ./model { Model }
import ./replies

fn pass(name: Str, capacity: Amount, start: Int = 0, end: Int = 0) -> Pass {
  Pass { name, capacity, start: at(start), end: at(end) }
}

// Runs a whole pass, and returns what each queue sent.
fn Station.run_pass(edit self, capacity: Amount) -> List<Int> {
  @add_pass(pass("p{@reports.size}", capacity))
  @finish_by(0)
}

// Runs a pass to its end, and returns what each queue sent.
fn Station.finish_by(edit self, seconds: Int) -> List<Int> {
  while @advance(at(seconds)) is some(event) {
    if event is :ended(report) { return report.queues.map(summary => Int(summary.sent)) }
  }

  panic("no pass ended")
}

// The high priority could fill every pass by its share alone.
fn crowded() -> Station {
  var station = Station.new()
  station.set_queue("high", 2, 100)
  station.set_queue("low", 1, 50)
  for queue in ["high", "low"] { station.add_product(queue, "large", 10_000) }
  station
}

test "a low priority is served once in every configured number of passes" {
  var station = crowded()
  guarantee = each(1, 2, 5)
  station.set_guarantee(guarantee)

  // With a guarantee of 1, both queues are due in every pass, so they split the tenth.
  slice = if guarantee == 1 { 5 } else { 10 }
  for number in 1..=10 {
    low = if number % guarantee == 0 { slice } else { 0 }
    expect station.run_pass(100) == [100 - low, low]
  }
}

test "a queue that has waited longer than a new guarantee is served by the next pass" {
  var station = crowded()
  for _ in 0..3 { expect station.run_pass(100) == [100, 0] }
  station.set_guarantee(2)
  expect station.run_pass(100) == [90, 10]
}

test "a product that arrives during a pass competes for the rest of it" {
  var station = crowded()
  station.add_pass(pass("p", 100, 0, 10))
  run_until(edit station, at(4))
  station.set_queue("urgent", 9, 50)
  station.add_product("urgent", "flare", 45)
  expect station.finish_by(10) == [55, 0, 45]
}

test "passes are kept in order of time, and can't overlap or share a name" {
  var station = Station.new()
  _ = station.run_pass(10)
  for each_pass in [pass("c", 10, 20, 30), pass("a", 10, 10, 20), pass("b", 10, 20, 20)] {
    station.add_pass(each_pass)
  }

  expect station.upcoming.map(upcoming => copy upcoming.name) == ["a", "b", "c"]
  run_until(edit station, at(10))
  expect station.add_pass(pass(each("p0", "a", "c"), 10, 40, 50)) fails :duplicate_pass
  expect station.add_pass(pass("d", 10, 5, 11)) fails :overlaps("a")
  expect station.add_pass(pass("d", 10, 25, 25)) fails :overlaps("c")
}

test "a pass that's added late can't overlap one that has ended" {
  var station = crowded()
  station.add_pass(pass("p", 100, 0, 10))
  run_until(edit station, at(10))
  expect station.add_pass(pass("late", 100, 5, 20)) fails :overlaps("p")
  station.add_pass(pass("late", 100, 10, 20))
}

test "every upcoming pass has a byte for each queue" {
  var station = crowded()
  expect station.add_pass(pass("tiny", 1)) fails :too_small(2)
  station.add_pass(pass("tiny", 2))
  expect station.set_queue("third", 1, 1) fails :too_many_queues("tiny")
  station.set_queue("low", 3, 1)
}

test "a product needs a queue" {
  var station = Station.new()
  expect station.add_product("camera", "a", 1) fails :unknown_queue
}

test "a pass waits for its start, and then sends a part each second" {
  var station = crowded()
  station.add_pass(pass("p", 100, 10, 14))
  expect station.advance(at(9)) is none and station.next_step() == at(10)
  expect station.advance(at(10)) is some(:began(_))
  expect station.advance(at(10) + 999ms) is none
  expect station.advance(at(11)) == :sent(25)
  expect station.advance(at(13)) == :sent(50)

  // The clock is set back.
  expect station.advance(at(5)) is none
  expect station.finish_by(14) == [100, 0] and station.next_step() is none
}

// A pass of 100 bytes in 10 seconds has sent 15 of them, and has then had nothing to send.
fn idle_until(time: Moment) -> Station {
  var station = Station.new()
  station.set_queue("camera", 1, 10)
  station.add_product("camera", "early", 15)
  station.add_pass(pass("p", 100, 0, 10))
  run_until(edit station, time)
  station
}

test "room that goes unused lapses, but a product has the whole part for its own second" {
  var station = idle_until(at(8) + each(0s, 999ms))
  station.add_product("camera", "late", 500)
  expect station.room() == 20 and station.planned() == [(35, 15)]
  expect station.advance(at(9)) == :sent(10)
  expect station.finish_by(10) == [35]
}

test "a new capacity leaves what hasn't been sent and hasn't lapsed, or else nothing" {
  var station = idle_until(at(8))
  station.add_product("camera", "late", 500)
  expect station.set_capacity("p", 14) fails :already_sent(15)
  station.set_capacity("p", 15)
  expect station.room() == 0 and station.advance(at(9)) == :sent(0)
  (capacity, room) = each((50, 0), (80, 0), (81, 1), (200, 120))
  station.set_capacity("p", capacity)
  expect station.room() == room and station.finish_by(10) == [15 + room]
}

test "a stop takes its own time's room and no more, and the rest is shared afresh" {
  var station = crowded()
  station.add_pass(pass("p", 200, 0, 10))
  run_until(edit station, at(2))
  expect station.planned() == [(150, 40), (50, 0)]

  // The clock is set back.
  expect not station.skip_to(at(1))
  expect station.skip_to(at(6)) and not station.skip_to(at(6))
  expect station.planned() == [(100, 40), (20, 0)] and station.finish_by(10) == [100, 20]
}

test "what lapsed in one pass isn't taken from the next" {
  var station = idle_until(at(10))
  station.add_product("camera", "late", 500)
  station.add_pass(pass("next", 100, 10, 20))
  expect station.finish_by(20) == [100]
}

test "passes that ended while nothing was running send no more" {
  var station = crowded()
  for number in 0..3 {
    station.add_pass(pass("p{number}", 100, number * 10, number * 10 + 10))
  }

  run_until(edit station, at(3))
  expect station.abandon_ended(at(25))?.outcome == :cut_short
  expect station.abandon_ended(at(25))?.outcome == :missed
  expect station.abandon_ended(at(25)) is none
  expect station.queues.map(queue => (Int(queue.net_sent), queue.carryover)) == [(30, 70), (0, 50)]
  expect station.queues[1].passes_missed == 1
  expect model.rows_of(station.reports["p1"])
    == [("high", 0, [], 9970, 70), ("low", 0, [], 10_000, 50)]
}

test "a pass's capacity can change before it and during it, down to what it has sent" {
  var station = crowded()
  station.add_pass(pass("p", 10, 0, 10))
  expect station.set_capacity("p", 1) fails :too_small(2)
  station.set_capacity("p", 100)
  run_until(edit station, at(4))
  expect station.set_capacity("p", 39) fails :already_sent(40)
  capacity = each(40, 130)
  station.set_capacity("p", capacity)
  expect station.finish_by(10) == if capacity == 40 { [40, 0] } else { [100, 30] }
  expect station.set_capacity("p", 500) fails :pass_has_ended
  expect station.set_capacity("q", 500) fails :unknown_pass
}

test "cutting a pass as it begins doesn't starve a queue" {
  var station = crowded()
  for _ in 0..3 { _ = station.run_pass(100) }
  station.add_pass(pass("p", 100, 0, 10))
  run_until(edit station, at(0))
  expect station.set_capacity("p", 9) fails :already_sent(10)
  station.set_capacity("p", 10)
  expect station.finish_by(10) == [0, 10]
}

test "a pass can be canceled until it begins" {
  var station = crowded()
  station.add_pass(pass("p", 100, 0, 10))
  station.cancel_pass("p")
  expect station.next_step() is none
  station.add_pass(pass("p", 100, 0, 10))
  run_until(edit station, at(0))
  expect station.cancel_pass("p") fails :pass_has_begun
}

test "passes that are all ended as they begin still serve each queue in time" {
  var station = crowded()
  for number in 1..=8 {
    station.add_pass(pass("p{number}", 100, 0, 1000))
    run_until(edit station, at(0))
    _ = station.end_early("p{number}", at(0))
    sent = station.reports["p{number}"].queues.map(row => Int(row.sent))
    expect sent == if number % 4 == 0 { [5, 5] } else { [0, 0] }
  }
}

test "a pass can be ended after the clock is set back, even to before its start" {
  var station = crowded()
  station.add_pass(pass("p", 100, 10, 20))
  run_until(edit station, at(15))
  (now, end) = each((12, 12), (5, 10))
  _ = station.end_early("p", at(now))
  expect station.reports["p"].pass == pass("p", 100, 10, end)
  station.add_pass(pass("q", 100, start: end, end: 20))
}

fn Station.planned(self) -> List<(Int, Int)>? {
  (try @plan()).allocations.map(planned => (planned.bytes, Int(planned.already_sent)))
}

test "the plan, before a pass and during it, is what the pass goes on to send" {
  var station = crowded()
  for _ in 0..3 { _ = station.run_pass(100) }
  expect station.planned() is none
  station.add_pass(pass("p", 100, 0, 10))
  expect station.planned() == [(90, 0), (10, 0)]
  run_until(edit station, at(5))
  expect station.planned() == [(90, 45), (10, 10)]
  expect station.finish_by(10) == [90, 10]
}

type OneToSixty = Int where 1 <= it <= 60
type OneToFour = Int where 1 <= it <= 4

// A size that's drawn freely would seldom be near what has been sent.
type NewSize = exactly(OneToSixty) | near_sent(OneToFour)

type Step =
  | queue(Team, priority: OneToFour, share: OneToSixty)
  | add(Team, product: OneToFour, size: OneToSixty)
  | resize(product: u8, NewSize)
  | guarantee(OneToFour)
  | capacity(OneToSixty)
  | wait(seconds: OneToFour)
  | stop(seconds: OneToFour)
  | end
  | restart
  | word(is_lost: Bool, passes_ago: OneToFour, piece: u8?)

// Each pass takes 4 seconds, and the next is added as the one before it ends.
test "a station agrees with a model that works a byte at a time" (steps: List<Step>) {
  var station = Station.new(), plain = Model {}, now = 0, capacity = 30
  for team in [Team.camera, Team.radar] {
    station.set_queue(team.name, Int(team), 20)
    plain.set_queue(team.name, Int(team), 20)
  }

  // Going over the steps again makes for long runs, in which queues starve and shares build up.
  for round in 0..3 {
    for step in steps {
      match step {
        :queue(team, priority, share) => {
          station.set_queue(team.name, priority * 3 + Int(team), share)
          plain.set_queue(team.name, priority * 3 + Int(team), share)
        }
        :add(team, product, size) => {
          var is_added = true
          station.add_product(team.name, "{round}-{product}", size) catch _ { is_added = false }
          expect is_added == plain.add(team.name, "{round}-{product}", size)
        }
        :resize(product, size) => compare_resize(edit station, edit plain, product, size)
        :guarantee(count) => {
          station.set_guarantee(count)
          plain.guarantee = count
        }
        :capacity(size) => {
          capacity = max(max(size, plain.sent()), Team.all.size)
          if now % 4 != 0 { station.set_capacity("p{now / 4}", capacity) }
        }
        :wait(seconds) => for _ in 0..seconds {
          compare_one_second(edit station, edit plain, now, capacity)
          now += 1
        }
        :stop(seconds) => {
          // It starts again no later than the end of the pass.
          skipped = min(seconds, 4 - now % 4)
          compare_stop(edit station, edit plain, now, skipped, capacity)
          now += skipped
        }
        :end => {
          compare_end(edit station, edit plain, now, capacity)
          now += 4 - now % 4
        }
        :word(is_lost, passes_ago, piece) =>
          compare_word(edit station, edit plain, is_lost, "p{now / 4 - passes_ago}", piece)
        :restart => {
          saved = bytes.encode(station)
          station = saved_and_read_back(station)
          expect bytes.encode(station) == saved
        }
      }
    }
  }
}

fn compare_one_second(edit station: Station, edit plain: Model, now: Int, capacity: Int) {
  if now % 4 == 0 {
    station.add_pass(pass("p{now / 4}", capacity, now, now + 4))
    plain.begin_pass(capacity)
    var whole = copy plain
    whole.send(whole.room(capacity))
    expect station.planned() == whole.queues.map(queue => (queue.carried.size, 0))
  }

  run_until(edit station, at(now + 1))
  plain.send(plain.room(capacity) / (4 - now % 4))
  compare(station, edit plain, now + 1, capacity)
}

fn compare_stop(edit station: Station, edit plain: Model, now: Int, seconds: Int, capacity: Int) {
  if now % 4 == 0 {
    station.add_pass(pass("p{now / 4}", capacity, now, now + 4))
    expect station.begin_late(at(now + seconds))
    plain.begin_pass(capacity, late: capacity * seconds / 4)
  } else {
    expect station.skip_to(at(now + seconds))
    plain.lapsed += plain.room(capacity) * seconds / (4 - now % 4)
  }

  run_until(edit station, at(now + seconds))
  compare(station, edit plain, now + seconds, capacity)
}

// Ends the pass under way, or else the next as soon as it has begun.
fn compare_end(edit station: Station, edit plain: Model, now: Int, capacity: Int) {
  if now % 4 == 0 {
    station.add_pass(pass("p{now / 4}", capacity, now, now + 4))
    run_until(edit station, at(now))
    plain.begin_pass(capacity)
  }

  _ = station.end_early("p{now / 4}", at(now))
  plain.lapsed += plain.room(capacity)
  compare(station, edit plain, now + 4 - now % 4, capacity)
}

fn compare(station: Station, edit plain: Model, now: Int, capacity: Int) {
  expect station.room() == plain.room(capacity)
  if now % 4 == 0 {
    name = "p{now / 4 - 1}"
    expect plain.end_pass(name) == model.rows_of(station.reports[name])
  }

  for i, queue in station.queues {
    waiting = queue.stock.waiting()
    expect waiting.flat_map(
      product => List.filled(product.size - product.net_sent, copy product.name)
    ) == plain.queues[i].bytes
    expect queue.stock.count_waiting() == waiting.size
      and queue.carryover == plain.queues[i].carryover
  }
}

// Resizes the product that `choice` picks from those ever added.
fn compare_resize(edit station: Station, edit plain: Model, choice: u8, new_size: NewSize) {
  products = plain.queues.flat_map(queue => queue.seen.map(name => {
    sent = queue.size_of(name) - queue.bytes.count(each => each == name)
    (copy queue.name, copy name, sent)
  }))

  if products.is_empty() { return }
  (queue, product, sent) = products[Int(choice) % products.size]
  size = match new_size {
    :exactly(count) => Int(count)
    :near_sent(offset) => max(sent + offset - 2, 1)
  }

  var is_resized = true
  station.resize_product(queue, product, size) catch _ { is_resized = false }
  expect is_resized == plain.resize(queue, product, size)
}

// Gives word on the whole pass, or on the product that `choice` picks from those ever added.
fn compare_word(edit station: Station, edit plain: Model, is_lost: Bool, pass: Text, choice: u8?) {
  products = plain.queues.flat_map(queue => queue.seen.map(name => (copy queue.name, copy name)))
  only: (Text, Text)? = if choice is some(n) and not products.is_empty() {
    products[Int(n) % products.size]
  } else {
    none
  }

  subject = Subject { pass, only }
  command: Command = :change(if is_lost { :lost(subject) } else { :received(subject) })
  reply: Text? = some(replies.carry_out(edit station, command, at(0)).text) catch _ { none }
  expect reply == plain.hear(is_lost, pass, only)
  expect replies.carry_out(edit station, :ask(:unconfirmed), at(0)).text.cut('\n').1
    == plain.unconfirmed()
}

// This judges only by the reports and the list of what's waiting, and its priorities often tie.
test "the reports never show a broken promise" (
  teams: List<(OneToFour, OneToSixty)>,
  rounds: List<(List<(u8, OneToSixty)>, OneToFour)>,
  guarantee: OneToFour,
) {
  if teams.is_empty() { return }
  var station = Station.new()
  station.set_guarantee(guarantee)
  for i, (priority, share) in teams { station.set_queue("{i}", priority, share) }

  var added = List.filled(teams.size, List<Text>())
  var downlinked = List.filled(teams.size, List<Text>())
  var held = List.filled(teams.size, 0), passes_missed = List.filled(teams.size, 0)
  for number, (products, bytes_each) in rounds {
    for (team, size) in products {
      i = Int(team) % teams.size
      name = "{added[i].size}"
      station.add_product("{i}", name, size)
      added[i].push(name)
      held[i] += size
    }

    capacity = teams.size * bytes_each * bytes_each
    expect station.run_pass(capacity).sum() == min(capacity, held.sum())
    for i, row in station.reports["p{number}"].queues {
      passes_missed[i] = if held[i] > 0 and row.sent == 0 { passes_missed[i] + 1 } else { 0 }
      held[i] -= row.sent
      downlinked[i].extend(row.downlinked)
      expect passes_missed[i] < guarantee and row.carryover <= 2 * teams[i].1
      waiting = station.queues[i].stock.waiting()
      expect downlinked[i] + waiting.map(product => copy product.name) == added[i]
      expect row.held == held[i]
        and waiting.sum(product => product.size - product.net_sent) == held[i]
    }
  }
}

test "equal queues end a long pass equal, so that neither has a product a byte short" {
  var station = Station.new()
  count = each(2, 3, 7)
  for i in 0..count {
    station.set_queue("{i}", 1, 1_000_000)
    station.add_product("{i}", "large", 900_000_000)
  }

  station.add_pass(pass("p", count * 50_000_000, 0, 487))
  for second in 0..487 { run_until(edit station, at(second)) }
  expect station.finish_by(487) == List.filled(count, 50_000_000)
}

// Runs the one pass a second at a time, and expects it to send just what was planned beforehand.
fn Station.follow_plan(edit self, seconds: Int) -> List<Int> {
  planned = @planned_totals()
  for second in 0..seconds {
    run_until(edit self, at(second))
    expect @planned_totals() == planned
  }

  expect @finish_by(seconds) == planned
  planned
}

fn Station.planned_totals(self) -> List<Int> {
  (@planned() else panic("there's a pass")).map(((total, _)) => total)
}

test "unequal shares of one priority end a long pass exactly as planned" {
  var station = Station.new()
  for i, products in [2, 6, 2] {
    station.set_queue("{i}", 1, products * 10_000_000)
    for number in 0..products { station.add_product("{i}", "{number}", 10_000_000) }
  }

  seconds = each(30, 3600)
  station.add_pass(pass("p", 50_000_000, 0, seconds))
  expect station.follow_plan(seconds) == [10_000_000, 30_000_000, 10_000_000]
  expect station.reports["p"].queues.map(row => row.downlinked.size) == [1, 3, 1]
}

test "a busy queue that gets none of a pass doesn't cost another queue a product" {
  var station = Station.new()
  for i, products in [2, 6, 2] {
    station.set_queue("{i}", 2, products * 10_000_000)
    for number in 0..products { station.add_product("{i}", "{number}", 10_000_000) }
  }

  station.set_queue("low", 1, 1_000_000)
  station.add_pass(pass("p", 50_000_000, 0, 30))
  for second in 0..30 {
    run_until(edit station, at(second))
    station.add_product("low", "{second}", 1000)
  }

  expect station.finish_by(30) == [10_000_000, 30_000_000, 10_000_000, 0]
  expect station.reports["p"].queues.map(row => row.downlinked.size) == [1, 3, 1, 0]
}

test "a pass that nobody changes sends what was planned" (
  teams: List<(Bool, OneToSixty, OneToSixty)>,
  bytes_each: OneToSixty,
  seconds: OneToSixty,
  guarantee: OneToFour,
) {
  var station = Station.new()
  station.set_guarantee(guarantee)
  for i, (is_urgent, share, size) in teams {
    station.set_queue("{i}", if is_urgent { 2 } else { 1 }, share * 11)
    station.add_product("{i}", "a", size * 17)
  }

  station.add_pass(pass("p", max(teams.size, 1) * bytes_each * 7, 0, seconds))
  _ = station.follow_plan(seconds)
}

type Change =
  | add(size: OneToSixty)
  | configure(priority: OneToFour, share: OneToSixty)
  | new_queue
  | same_capacity

const megabyte = 1_000_000

fn Station.change(edit self, queue: Str, change: Change, name: Str) {
  match change {
    :add(size) => @add_product(queue, name, size * megabyte)
    :configure(priority, share) => @set_queue(queue, priority, share * megabyte)
    :new_queue => @set_queue(name, 9, megabyte)
    :same_capacity => @set_capacity("p", (@plan() else panic("there's a pass")).pass.capacity)
  }
}

test "a change that would leave a pass's plan the same beforehand does so during it too" (
  teams: [(Bool, OneToSixty, OneToSixty); 4],
  capacity: OneToSixty,
  changes: List<(u8, Change)>,
) {
  var station = Station.new()
  for i, (is_urgent, share, size) in teams {
    station.set_queue("{i}", if is_urgent { 3 } else { 2 }, share * megabyte)
    station.add_product("{i}", "first", size * megabyte)
  }

  // With a round capacity, a queue could join a tie and by chance get just what it had before.
  seconds = 7 * changes.size + 1
  station.add_pass(pass("p", 3 * capacity * megabyte + 123_457, 0, seconds))
  planned = station.planned_totals()
  var beforehand = station
  for number, (team, change) in changes {
    queue = "{Int(team) % teams.size}"
    var trial = beforehand
    trial.change(queue, change, "new{number}")
    if trial.planned_totals()[..teams.size] != planned { continue }
    beforehand = trial
    run_until(edit station, at(7 * number + 1))
    station.change(queue, change, "new{number}")
  }

  expect station.finish_by(seconds)[..teams.size] == planned
}

test "a change during a pass makes a new plan for equal queues, and a restart keeps that one" {
  var station = Station.new()
  for name in ["a", "b"] {
    station.set_queue(name, 1, 1000)
    station.add_product(name, "first", 120)
  }

  station.add_pass(pass("p", 100, 0, 10))
  run_until(edit station, at(4))
  station.add_product("b", "second", 100)
  expect station.planned() == [(40, 20), (60, 20)]
  run_until(edit station, at(7))
  expect saved_and_read_back(station) == station and station.finish_by(10) == [40, 60]
}

test "a loss makes a new plan only if it bears on the pass under way" {
  var station = Station.new()
  station.set_queue("low", 1, 10)
  station.add_product("low", "early", 10)
  _ = station.run_pass(10)
  for name in ["a", "b"] {
    station.set_queue(name, 2, 1000)
    station.add_product(name, "first", 120)
  }

  (priority, planned) = each((1, [0, 50, 50]), (3, [10, 45, 45]))
  station.set_queue("low", priority, 10)
  station.add_pass(pass("p", 100, 0, 10))
  run_until(edit station, at(4))
  _ = station.lose(Subject { pass: "p0" })
  expect (station.kept_plan is none) == (priority == 3)
  expect station.planned_totals() == planned and station.finish_by(10) == planned
}

test "a resize makes a new plan only if it bears on the pass under way" {
  var station = Station.new()
  for (name, priority) in [("low", 1), ("a", 2), ("b", 2)] {
    station.set_queue(name, priority, 1000)
    station.add_product(name, "first", 120)
  }

  station.add_pass(pass("p", 100, 0, 10))
  run_until(edit station, at(4))
  (queue, size, planned) = each(
    ("low", 1, [0, 50, 50]),
    ("low", 500, [0, 50, 50]),
    ("b", 220, [0, 40, 60]),
    ("b", 20, [0, 80, 20]),
  )
  station.resize_product(queue, "first", size)
  expect (station.kept_plan is none) == (queue == "b")
  expect station.planned_totals() == planned and station.finish_by(10) == planned
}

// This judges only by what the ground is told: the replies, and the list of what's unconfirmed.
test "whatever is lost, each product is freed once, when the ground has all of it" (
  lengths: List<OneToSixty>,
  rounds: List<(OneToSixty, List<(u8, Bool)>)>,
) {
  var station = Station.new(), missing = Map<Text, Int>(), freed = List<Text>()
  for team in 0..2 { station.set_queue("{team}", 1, 10) }
  for i, size in lengths {
    station.add_product("{i % 2}", "{i}", size)
    missing["{i}"] = size
  }

  for (capacity, words) in rounds {
    _ = station.run_pass(capacity + 1)
    for (choice, is_lost) in words {
      rows = station.unconfirmed_rows()
      if rows.is_empty() { break }
      station.confirm(rows[Int(choice) % rows.size], is_lost, edit missing, edit freed)
    }
  }

  _ = station.run_pass(max(lengths.sum(), 2))
  for row in station.unconfirmed_rows() { station.confirm(row, false, edit missing, edit freed) }
  expect freed.sorted() == missing.keys().sorted() and missing.values().all(bytes => bytes == 0)
}

fn Station.unconfirmed_rows(edit self) -> List<Text> {
  send(edit self, "unconfirmed").lines()[1..].map(row => row.replace(":", ""))
}

fn Station.confirm(
  edit self,
  row: Str,
  is_lost: Bool,
  edit missing: Map<Text, Int>,
  edit freed: List<Text>,
) {
  [pass, queue, product, size] = row.words().list() else panic("it's a row")
  reply = send(edit self, "{if is_lost { "lost" } else { "received" }} {pass} {queue} {product}")
  if not is_lost {
    missing[product] -= sizes.parse(size) else panic("it's a size")
  }

  expect reply.contains("free") == (missing[product] == 0)
  if reply.contains("free") { freed.push(product) }
}

type Handling =
  | pass(OneToFour)
  | word(choice: u8, is_lost: Bool)
  | resize(size: OneToFour)
  | begin(OneToFour)
  | restart

// One product's bytes, by their places in it. The satellite sends the first that it has to.
data Image { size: Int, carriers: Map<Int, Text> = Map(), arrived: Set<Int> = Set() }

fn Image.carry(edit self, pass: Str, count: Int) {
  for _ in 0..count {
    var place = 0
    while @carriers.has(place) { place += 1 }
    @carriers[place] = pass
  }
}

fn Image.hear(edit self, pass: Str, is_lost: Bool) {
  if is_lost { @carriers.retain((_, carrier) => carrier != pass) }
  for place, carrier in @carriers {
    if carrier == pass { @arrived.add(place) }
  }
}

// Unlike the station and the model, this knows which bytes each pass carried.
test "however it's resized and lost, a product is freed only once each of its bytes has arrived" (
  size: OneToFour,
  history: List<Handling>,
) {
  var station = Station.new(), image = Image { size: 2 * size }, now = 0
  station.set_queue("camera", 1, 10)
  station.add_product("camera", "image", image.size)
  for handling in history {
    match handling {
      :pass(bytes) | :begin(bytes) => {
        if station.current is none { station.add_pass(pass("{now}", 2 * bytes, now, now + 2)) }
        name = copy (station.current?.name else "{now}")
        sent = station.queues[0].net_sent
        now += if handling is :pass(_) { 2 } else { 1 }
        run_until(edit station, at(now))
        image.carry(name, station.queues[0].net_sent - sent)
      }
      :word(choice, is_lost) => station.give_word(edit image, choice, is_lost)
      :resize(bytes) => {
        station.resize_product("camera", "image", 2 * bytes) catch _ { continue }
        image.size = 2 * bytes
      }
      :restart => station = saved_and_read_back(station)
    }

    // What if all that's unconfirmed were received now?
    var trial = copy station, hoped = copy image
    for _ in station.unconfirmed_rows() { trial.give_word(edit hoped, 0, false) }
  }
}

fn Station.give_word(edit self, edit image: Image, choice: u8, is_lost: Bool) {
  rows = @unconfirmed_rows()
  if rows.is_empty() { return }
  name = rows[Int(choice) % rows.size].words().first() else panic("it's a row")
  image.hear(name, is_lost)
  if send(edit self, "{if is_lost { "lost" } else { "received" }} {name}").contains("free") {
    for place in 0..image.size { expect image.arrived.has(place) }
  }
}
