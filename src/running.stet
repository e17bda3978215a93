// The tasks: one for each feed, a transmitter that keeps the passes moving, and a publisher.
import io
import tasks
import ./commands
import ./desk { Desk, Notice }
import ./pass_log
import ./replies
import ./storage { Storage }

// The transmitter looks at the clock this often, in case it has been set.
const clock_check = 10s

// The feeds wait while this many notices are unpublished, so that a slow reader can't fill memory.
const max_notices = 100_000

// After a save, the publisher rests for as long as that took, and at least this long, so that many
// changes share the next one.
const min_rest = 10ms

// Runs until the feeds have ended and no pass is left, or until it's canceled. Either way, all that
// was done is then saved and shown. Returns the number of problems with feeds.
pub fn run(edit feeds: [io.Reader], storage: Storage) -> Int {
  claim never uses Stdout except [show]
  claim never uses show except [publish]

  // The real log, and Stderr with it, would block every task while its reader is stalled.
  claim never uses Log

  desk.abandon_passes_before(Clock.now())
  (_, problems) = tasks.all(
    () => {
      _ = tasks.all(() => read_feeds(edit feeds), transmit)
      Desk.enter(:finished)
    },
    () => tasks.uncanceled(forever, () => publish(storage)),
  )
  problems
}

fn read_feeds(edit feeds: [io.Reader]) {
  tasks.each(edit feeds, (_, feed) => read_feed(edit feed))
  Desk.enter(:feeds_ended)
}

fn read_feed(edit feed: io.Reader) {
  var number = 0
  loop {
    line = feed.read_line() catch e {
      if not tasks.is_canceled() { Desk.post(:problem("{e.unquoted()}")) }
      return
    }

    number += 1
    submit_line(line else return) catch e {
      Desk.post(:problem("{feed.name}:{number}: {e.message}"))
    }

    // Reading a file never waits, so the other tasks need to be given a turn.
    if not tasks.yield_now() { return }
    if not desk.changed.wait_until(forever, () => Desk.count_notices() < max_notices) { return }
  }
}

fn submit_line(line: [u8]) {
  now = Clock.now()
  if commands.parse(line, now) is some(command) { desk.submit(command, now) }
}

fn transmit() {
  while not tasks.is_canceled() {
    now = Clock.now()
    desk.catch_up(now)
    next = Desk.next_step()
    stage = Desk.stage()
    if next is none and stage == :feeds_ended { return }
    timeout = if next is some(due) { min(due - now, clock_check) } else { forever }
    _ = desk.changed.wait_until(timeout, () => Desk.next_step() != next or Desk.stage() != stage)
  }
}

// Saves the changes, and only then shows their notices, so that a crash can't undo what was shown.
fn publish(storage: Storage) -> Int {
  // A reader that has stalled can't hold up a save.
  claim never uses Stdout

  claim before show(notices) {
    last Desk.take_batch returned batch
      and notices == batch.notices
      and if batch.to_save is some(encoded) {
        last Storage.save(_, saved) returned _ and saved == encoded
      }
  }

  var problems = 0
  while desk.changed.wait_until(forever, () => Desk.has_batch() or Desk.stage() == :finished) {
    if not Desk.has_batch() { break }
    began = Clock.monotonic()
    batch = Desk.take_batch()
    if batch.to_save is some(encoded) { storage.save(encoded) }
    rest = max(Clock.monotonic() - began, min_rest)
    problems += batch.notices.count(notice => notice is :problem(_))
    show(batch.notices)
    _ = desk.changed.wait_until(rest, () => Desk.stage() == :finished)
  }

  problems
}

fn show(notices: [Notice]) {
  var output = ""
  for notice in notices {
    match notice {
      :reply(text) => output.add(text)
      :problem(message) => io.print_error("downlink: {message}")
      :began(plan) => pass_log.began(plan)
      :ended(report) => {
        pass_log.ended(report)
        output.add(replies.describe_report(report))
      }
    }
  }

  io.write_stdout(output)
}
