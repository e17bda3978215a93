import concurrency_check { Call, Timing }
import sim
import ./helpers { Team, command_of }
import ./ledger { Fate }
import ./model { Model }
import ./queues { Queue }

type OneToForty = Int where 1 <= it <= 40
type OneToThree = Int where 1 <= it <= 3

fn two_queues() -> State {
  var start = Station.new()
  start.set_guarantee(2)
  for team in [Team.camera, Team.radar] {
    start.set_queue(team.name, Int(team), 10) catch _ { panic("there are no passes yet") }
  }

  State.new(start)
}

with Desk = two_queues()

// Returns whether the command was accepted.
fn send(line: Str) -> Bool { send_at(line, Clock.now()) }

fn send_at(line: Str, now: Moment) -> Bool {
  submit(command_of(line, now), now) catch _ { return false }
  true
}

test "a command finds the passes as they should be by its time" {
  expect send("add camera early 5B") and send("pass p 100B now 2s")
  _ = tasks.sleep(3s)
  expect send("add camera late 5B")
  expect Desk.station_copy().reports["p"].queues[0].downlinked == ["early"]
  expect Desk.take_batch().notices is [:reply(_), :reply(_), :began(_), :ended(_), :reply(_)]
}

test "a pass that the machine slept through is missed" {
  expect send("add camera a 5B") and send("pass p 100B +1m 5m")
  catch_up(Clock.now() + 1h)
  expect Desk.station_copy().reports["p"].outcome == :missed
}

test "a pass sends nothing for a gap of over a minute, and loses nothing by a shorter one" {
  start = Clock.now()
  expect send("add camera a 1kB") and send("pass p 100B now 100s")
  catch_up(start + 10s)
  (gap, sent) = each((1m, 100), (1m + 1us, 40))
  catch_up(start + 10s + gap)
  catch_up(start + 100s)
  expect Desk.station_copy().reports["p"].sent() == sent
}

test "a pass that ends in a gap of over a minute sends no more, however soon that's noticed" {
  start = Clock.now()
  expect send("add camera a 1kB") and send("pass p 100B now 100s")
  expect send("pass q 100B +100s 10s") and send("pass r 100B +110s 20s")
  for seconds in [50, 120, 130] { catch_up(start + 1s * seconds) }
  expect Desk.station_copy().reports.values().map(report => (report.outcome, report.sent()))
    == [(:cut_short, 50), (:missed, 0), (:complete, 50)]
}

test "a pass that begins late, for whatever reason, serves the queues that would starve" {
  start = Clock.now()
  for line in ["guarantee 1", "add camera a 1kB", "add radar b 1kB"] { expect send(line) }
  for line in ["queue camera 1 1kB", "queue radar 2 1kB"] { expect send(line) }

  // The two queues split a tenth of the room that's left, or else have a byte each.
  (late, sent) = each((75s, [5, 95]), (99900ms, [1, 1]), (100s, [1, 1]))
  line = "pass p 400B {start + 1s} 100s"
  now = start + 1s + late
  match each("added late", "restarted", "asleep") {
    "added late" => expect send_at(line, now)
    reason => {
      expect send(line)
      if reason == "restarted" { resume(now) } else { catch_up(now) }
    }
  }

  catch_up(start + 101s)
  expect Desk.station_copy().reports["p"].queues.map(row => Int(row.sent)) == sent
}

test "a pass can't be added ahead of the one that's under way, where it would wait past its end" {
  expect send("pass long 100B now 10m")
  expect not send("pass short 100B now 0s")

  // The clock is set back.
  earlier = Clock.now() - 1h
  command = command_of("pass early 100B now 1m", earlier)
  expect submit(command, earlier) fails
}

type Seconds = Int where 0 <= it <= 90
type Happening = add(size: OneToForty) | wait(Seconds) | restart(after: Seconds)

// The link carries 5 bytes in each of the pass's 200 seconds, if there's data and a program to send
// it.
test "a pass sends just what its link could carry, however it's idle, stopped or late" (
  added_at: Seconds,
  history: List<Happening>,
) {
  start = Clock.now()
  var second = added_at - 45, held = 100, sent = 0
  expect send_at("add camera first 100B", start + 1s * second)
  expect send_at("pass p 1000B {start} 200s", start + 1s * second)
  for number, happening in history + [:wait(60)] {
    match happening {
      :add(size) => {
        expect send_at("add camera {number} {10 * size}B", start + 1s * second)
        held += 10 * size
      }
      :wait(seconds) => {
        since = max(second, 0)
        second += seconds
        catch_up(start + 1s * second)
        live_seconds = if second - since > 60 { 0 } else { max(min(second, 200) - since, 0) }
        carried = min(held, 5 * live_seconds)
        held -= carried
        sent += carried
      }
      :restart(seconds) => {
        second += seconds
        resume(start + 1s * second)
      }
    }

    expect Desk.station_copy().queues[0].net_sent == sent
  }
}

type Request =
  | add(Team, product: OneToThree, size: OneToForty)
  | resize(Team, product: OneToThree, size: OneToForty)
  | share(Team, OneToForty)
  | whole_pass(OneToForty)
  | word(is_lost: Bool, caller: OneToThree, call: OneToThree)

type Answer = accepted(Bool) | report(pass: Text, List<model.Row>) | reply(Text?)

fn perform(request: Request, id: Str) -> Answer {
  match request {
    :add(team, product, size) => :accepted(send("add {team.name} {product} {size}B"))
    :resize(team, product, size) => :accepted(send("resize {team.name} {product} {size}B"))
    :share(team, share) => :accepted(send("queue {team.name} {Int(team)} {share}B"))
    :whole_pass(bytes) => {
      expect send("pass {id} {bytes + 2}B now 0s")
      :report(id, model.rows_of(Desk.station_copy().reports[id]))
    }
    :word(is_lost, caller, call) => {
      if not send("{if is_lost { "lost" } else { "received" }} {caller - 1}-{call - 1}") {
        return :reply(none)
      }

      some(:reply(text)) = Desk.take_batch().notices.last() else panic("it was confirmed")
      :reply(text)
    }
  }
}

fn fits(edit plain: Model, call: Call<Request, Answer>) -> Bool {
  match call.request {
    :add(team, product, size) => call.result == :accepted(plain.add(team.name, "{product}", size))
    :resize(team, product, size) =>
      call.result == :accepted(plain.resize(team.name, "{product}", size))
    :share(team, share) => {
      plain.set_queue(team.name, Int(team), share)
      call.result == :accepted(true)
    }
    :whole_pass(bytes) => {
      plain.begin_pass(bytes + 2)
      plain.send(bytes + 2 - plain.sent())
      call.result is some(:report(name, rows)) and rows == plain.end_pass(name)
    }
    :word(is_lost, caller, number) =>
      call.result == :reply(plain.hear(is_lost, "{caller - 1}-{number - 1}", none))
  }
}

type Requests = List<Request> where it.size <= 8

test "concurrent products, resizes, passes and word match some sequential order" (
  callers: [Requests; 3],
) {
  pace = Timing { gaps: [0s, 1ms, 5ms] }
  calls = concurrency_check.merge(tasks.map_index(callers.size, caller => {
    List.filled_by(callers[caller].size, i => {
      concurrency_check.call(callers[caller][i], pace, request => perform(request, "{caller}-{i}"))
    })
  }))

  var plain = Model { guarantee: 2 }
  for team in [Team.camera, Team.radar] { plain.set_queue(team.name, Int(team), 10) }
  expect calls.all(call => call.result is not none)
  expect concurrency_check.find_violation(plain, calls, fits) is none
}

fn bytes_with_fate(queue: Queue, fate: Fate) -> Int {
  queue.ledger.pieces.sum(piece => if piece.fate == fate { piece.bytes } else { 0 })
}

fn keeps_its_limits() -> Bool {
  state = Desk.station_copy()
  sent = state.queues.sum(queue => queue.net_sent + bytes_with_fate(queue, :lost))
  reported = state.reports.values().sum(report => report.queues.sum(row => Int(row.sent)))
  sent - reported <= (state.current?.capacity else 0)
    and state.reports.all(
      (_, report) => report.queues.sum(row => Int(row.sent)) <= report.pass.capacity
    )
    and state.queues.all(queue => queue.carryover <= 2 * queue.share and queue.passes_missed < 2)
}

// Adds the passes p0 to p3, sends the `setup` lines, and then runs `race` with its tasks in many
// orders. The limits have to hold at every step. It returns once the passes' time is over.
fn race_during_passes(setup: [Text], race: fn()) {
  for number in 0..4 { expect send("pass p{number} 30B +{3 * number}s 3s") }
  for line in setup { expect send(line) }
  always(keeps_its_limits, () => simulate(only: [], race))
  _ = tasks.sleep(12s)
}

fn five_products(queue: Str) -> List<Text> {
  List.filled_by(5, number => "add {queue} {number} 11B")
}

// Gives word on those passes, and on p4, which a test adds to send what they left.
fn receive_every_pass() {
  for number in 0..=4 { expect send("received p{number}") }
}

fn all_replies() -> Text {
  var told = ""
  for notice in Desk.take_batch().notices {
    if notice is :reply(text) { told.add(text) }
  }

  told
}

// Calls `act` a few times, over about as long as the passes take.
fn now_and_then(act: fn(Int)) {
  for number in 0..10 {
    _ = tasks.sleep(1ms * Sim.below(2500))
    act(number)
  }
}

test "no pass is overcommitted and no carryover overflows, while everyone acts at once" {
  race_during_passes([], () => {
    _ = tasks.all(
      () => tasks.each_index(2, team => now_and_then(number => {
        expect send("add {Team.all[team].name} {number} {1 + Sim.below(20)}B")
      })),
      () => now_and_then(_ => { _ = send("capacity p{Sim.below(4)} {1 + Sim.below(50)}B") }),
      () => now_and_then(_ => {
        expect send("queue {Team.all[Sim.below(2)].name} {Sim.below(2)} {1 + Sim.below(30)}B")
      }),
      () => now_and_then(_ => catch_up(Clock.now())),
    )
  })

  catch_up(Clock.now())
  state = Desk.station_copy()
  expect state.reports.size == 4
  for i, queue in state.queues {
    downlinked = state.reports.values().flat_map(report => copy report.queues[i].downlinked)
    expect downlinked + queue.stock.waiting().map(product => copy product.name)
      == List.filled_by(10, number => "{number}")
  }
}

test "each product is freed once, while stations contradict each other and passes run" {
  race_during_passes(five_products("camera") + five_products("radar"), () => {
    tasks.each_index(4, station => now_and_then(_ => {
      only = if Sim.below(3) == 0 { "" } else { "{Team.all[Sim.below(2)].name} {Sim.below(5)}" }
      _ = send("{if station % 2 == 0 { "lost" } else { "received" }} p{Sim.below(4)} {only}")
    }))
  })

  expect send("pass p4 1kB now 0s")
  receive_every_pass()
  told = all_replies()
  for queue in Desk.station_copy().queues {
    expect bytes_with_fate(queue, :received) + bytes_with_fate(queue, :freed) == 55
    for number in 0..5 { expect told.count("free {queue.name} {number}\n") == 1 }
  }
}

test "each product is freed once and at its last size, while teams resize them and passes run" {
  race_during_passes(five_products("camera"), () => {
    _ = tasks.all(
      () => tasks.each_index(3, _ => now_and_then(_ => {
        _ = send("resize camera {Sim.below(5)} {10 * (1 + Sim.below(4))}B")
      })),
      () => now_and_then(_ => { _ = send("received p{Sim.below(4)}") }),
      () => now_and_then(_ => { _ = send("lost p{Sim.below(4)} camera {Sim.below(5)}") }),
    )
  })

  expect send("pass p4 1kB now 0s")
  receive_every_pass()
  told = all_replies()
  pieces = Desk.station_copy().queues[0].ledger.pieces.filter(piece => piece.fate != :lost)
  for number in 0..5 {
    arrived = pieces.filter(piece => piece.product == number).sum(piece => piece.bytes)
    last =
      told.lines().last_where(line => line.contains("camera {number}: ") and line.starts_with("ok"))
    expect last is some(line) and line.ends_with(": {arrived}B")
    expect told.count("free camera {number}\n") == 1
  }
}

test "each pass is reported once and loses no byte, while operators race to end them" {
  race_during_passes(["add camera a 100B", "add radar a 100B"], () => {
    tasks.each_index(3, _ => now_and_then(_ => { _ = send("end p{Sim.below(4)}") }))
  })

  expect send("pass p4 1kB now 0s")
  notices = Desk.take_batch().notices
  for name, report in Desk.station_copy().reports {
    expect notices.count(notice => notice == :ended(report)) == 1
    reply = notices.find(:reply("ok end {name}\n"))
    expect (reply is not none) == (report.outcome == :cut_short)
    if reply is some(at) { expect notices[at + 1] == :ended(report) }
  }

  receive_every_pass()
  expect all_replies().count("free") == 2
}
