// The tasks: one for each feed, a transmitter that keeps the passes moving, a saver and a printer.
import tasks
import ./commands
import ./desk { Desk }
import ./feeds { Feed }
import ./printing { Printer }
import ./storage { Storage }
import ./warnings { Warnings }

// The transmitter looks at the clock this often, in case it has been set.
const clock_check = 10s

// After a save, the saver rests for as long as that took, and at least this long, so that many
// changes share the next one.
const min_rest = 10ms

// Runs until the feeds have ended and no pass is left, or until it's canceled. Either way, all that
// was done is then saved and shown. Returns the number of problems with feeds.
pub fn run(edit feeds: [Feed], storage: Storage) -> Int {
  claim never uses Stdout except [Printer.show]
  claim never uses Printer.show except [print_notices]
  claim never uses Desk.release except [save_changes]

  // The real log, and Stderr with it, would block every task while its reader is stalled.
  claim never uses Log except [printing.render, Printer.write_errors]

  desk.resume(Clock.now())
  (_, problems) = tasks.all(
    () => {
      work_and_save(edit feeds, storage) catch e {
        Desk.enter(:closed)
        fail e
      }

      Desk.enter(:closed)
    },
    () => tasks.uncanceled(forever, print_notices),
  )
  problems
}

fn work_and_save(edit feeds: [Feed], storage: Storage) {
  // A reader that has stalled can't hold up a pass or a save. Closing a feed doesn't wait.
  claim never uses Stdout
  claim never uses Net except [Net.close]

  _ = tasks.all(
    () => {
      _ = tasks.all(() => read_feeds(edit feeds), transmit)
      Desk.enter(:finished)
    },
    () => tasks.uncanceled(forever, () => save_changes(storage)),
  )
}

fn read_feeds(edit feeds: [Feed]) {
  tasks.each(edit feeds, (_, feed) => read_feed(edit feed))
  Desk.enter(:feeds_ended)
}

fn read_feed(edit feed: Feed) {
  var number = 0, warnings = Warnings.new()
  loop {
    next = feed.next_line() catch e {
      if not tasks.is_canceled() { Desk.post(:problem("{e.unquoted()}")) }
      return
    }

    line = next else return
    number += 1
    warnings.take_line(commands.split(line.bytes, line.has_newline)) catch e {
      Desk.post(:problem("{feed.name}:{number}: {e.message}"))
    }

    // Reading a file never waits, so the other tasks need to be given a turn.
    if not tasks.yield_now() { return }
    if not desk.changed.wait_until(forever, () => Desk.has_room()) { return }
  }
}

fn transmit() {
  while not tasks.is_canceled() {
    now = Clock.now()
    desk.catch_up(now)
    next = Desk.next_step()
    stage = Desk.stage()
    if next is none and stage == :feeds_ended { return }
    timeout = if next is some(due) { min(due - now, clock_check) } else { forever }
    _ = desk.changed.wait_until(timeout, () => Desk.next_step() != next or Desk.stage() != stage)
  }
}

// Saves the changes, and only then releases their notices, so that a crash can't undo what's shown.
fn save_changes(storage: Storage) {
  claim before Desk.release(notices) {
    last Desk.take_batch returned batch
      and notices == batch.notices
      and if batch.to_save is some(encoded) {
        last Storage.save(_, saved) returned _ and saved == encoded
      }
  }

  while desk.changed.wait_until(forever, () => Desk.has_batch() or Desk.stage() == :finished) {
    if not Desk.has_batch() { break }
    began = Clock.monotonic()
    batch = Desk.take_batch()
    if batch.to_save is some(encoded) { storage.save(encoded) }
    rest = max(Clock.monotonic() - began, min_rest)
    Desk.release(batch.notices)
    _ = desk.changed.wait_until(rest, () => Desk.stage() == :finished)
  }
}

// Returns the number of problems that it has shown.
fn print_notices() -> Int {
  claim before Printer.show(_, notices) {
    last Desk.take_released returned released and notices == released
  }

  printer = Printer.open()
  var problems = 0
  while desk.changed.wait_until(forever, () => Desk.has_released() or Desk.stage() == :closed) {
    if not Desk.has_released() { break }
    notices = Desk.take_released()
    problems += notices.count(notice => notice is :problem(_))
    printer.show(notices)
  }

  problems
}
