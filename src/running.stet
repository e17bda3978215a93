// The tasks: one for each feed, a transmitter that keeps the passes moving, and a publisher.
import io
import tasks
import ./commands
import ./desk { Desk, Notice }
import ./replies

// The transmitter looks at the clock this often, in case it has been set.
const clock_check = 10s

// The feeds wait while this many notices are unpublished, so that a slow reader can't fill memory.
const max_notices = 100_000

// Runs until the feeds have ended and no pass is left. Returns the number of problems with feeds.
pub fn run(edit feeds: [io.Reader]) -> Int {
  (_, _, problems) = tasks.all(
    () => {
      tasks.each(edit feeds, (_, feed) => read_feed(edit feed))
      Desk.enter(:feeds_ended)
    },
    () => {
      transmit()
      Desk.enter(:finished)
    },
    publish,
  )
  problems
}

fn read_feed(edit feed: io.Reader) {
  var number = 0
  loop {
    line = feed.read_line() catch e {
      if not tasks.is_canceled() { Desk.post(:problem("{e.unquoted()}")) }
      return
    }

    number += 1
    submit_line(line else return) catch e {
      Desk.post(:problem("{feed.name}:{number}: {e.message}"))
    }

    // Reading a file never waits, so the other tasks need to be given a turn.
    if not tasks.yield_now() { return }
    if not desk.changed.wait_until(forever, () => Desk.count_notices() < max_notices) { return }
  }
}

fn submit_line(line: [u8]) {
  now = Clock.now()
  if commands.parse(line, now) is some(command) { desk.submit(command, now) }
}

fn transmit() {
  while not tasks.is_canceled() {
    now = Clock.now()
    desk.catch_up(now)
    next = Desk.next_step()
    stage = Desk.stage()
    if next is none and stage == :feeds_ended { return }
    timeout = if next is some(due) { min(due - now, clock_check) } else { forever }
    _ = desk.changed.wait_until(timeout, () => Desk.next_step() != next or Desk.stage() != stage)
  }
}

fn publish() -> Int {
  var problems = 0
  while desk.changed.wait_until(
    forever,
    () => Desk.count_notices() > 0 or Desk.stage() == :finished,
  ) {
    notices = Desk.take_notices()
    if notices.is_empty() { break }
    problems += notices.count(notice => notice is :problem(_))
    show(notices)
  }

  problems
}

fn show(notices: [Notice]) {
  var output = ""
  for notice in notices {
    match notice {
      :reply(text) => output.add(text)
      :problem(message) => io.print_error("downlink: {message}")
      :began(_) => {}
      :ended(report) => output.add(replies.describe_report(report))
    }
  }

  io.write_stdout(output)
}
