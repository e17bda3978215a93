// The state that the tasks share: the station, and the notices about it that are yet to be shown.
// A change and its notice go in together, so the notices tell of the changes in their true order.
import bytes
import tasks
import ./accounts
import ./commands { Command, Invalid }
import ./passes { Report }
import ./replies { Reply }
import ./station { Event, Plan, Refusal, Station }

// The feeds wait while the unprinted notices take this many bytes, so that they can't fill memory.
const max_backlog = 16_000_000

pub const changed = tasks.Notify.new()

pub type Notice = reply(Text) | problem(Text) | began(Plan) | ended(Report)

// Once it's finished nothing more changes, and once it's closed nothing more is saved.
pub type Stage = reading | feeds_ended | finished | closed

pub type State {
  station: Station,
  is_saved: Bool = true,
  // A notice waits here for its save, and then in `released` for the printer.
  notices: List<Notice> = [],
  released: List<Notice> = [],
  backlog: Int = 0,
  stage: Stage = :reading,
}
  claim @backlog == weight(@notices) + weight(@released)

  // No change escapes the next save.
  claim every method except [take_batch] {
    if @is_saved { old @is_saved and identical(@station, old @station) }
  }

  claim every method except [release, take_released] { @released == old @released }

  claim every method {
    if accounts.balance(old @station) { accounts.balance(@station) }
  }

// Notices, and the encoded station that has to be saved before they're shown, if it has changed.
pub data Batch { to_save: List<u8>?, notices: List<Notice> }

pub shared port Desk = State {
  carry_out,
  advance,
  abandon_ended,
  skip_to,
  begin_late,
  was_stopped,
  find_ended,
  plan,
  next_step,
  post,
  has_room,
  has_batch,
  take_batch,
  release,
  has_released,
  take_released,
  station_copy,
  stage,
  enter,
}

pub fn State.new(take station: Station) -> State { State { station } }

fn State.carry_out(edit self, command: Command, now: Moment) -> Reply fails Invalid {
  reply = replies.carry_out(edit @station, command, now)
  if command is :change(_) { @mark_unsaved() }
  reply
}

fn State.advance(edit self, now: Moment) -> Event? {
  event = try @station.advance(now)
  @mark_unsaved()
  event
}

fn State.abandon_ended(edit self, time: Moment) -> Report? {
  report = try @station.abandon_ended(time)
  @mark_unsaved()
  report
}

fn State.skip_to(edit self, now: Moment) {
  if @station.skip_to(now) { @mark_unsaved() }
}

fn State.begin_late(edit self, now: Moment) -> Bool {
  has_begun = @station.begin_late(now)
  if has_begun { @mark_unsaved() }
  has_begun
}

fn State.mark_unsaved(edit self) {
  @is_saved = false
  changed.wake_all()
}

fn State.was_stopped(self, now: Moment) -> Bool { @station.was_stopped(now) }
fn State.find_ended(self, pass: Str) -> Size fails Refusal { @station.find_ended(pass) }
fn State.plan(self) -> Plan? { @station.plan() }
fn State.next_step(self) -> Moment? { @station.next_step() }

// For tests, which look at the whole station.
fn State.station_copy(self) -> Station { @station }

fn State.post(edit self, take notice: Notice) {
  @backlog += weigh(notice)
  @notices.push(notice)
  changed.wake_all()
}

fn State.has_room(self) -> Bool {
  claim result == (weight(@notices) + weight(@released) < max_backlog)

  @backlog < max_backlog
}

// About how many bytes of memory a notice takes. A plan or a report comes just once for each pass,
// so however large those are, no feed can multiply them.
fn weigh(notice: Notice) -> Int {
  match notice {
    :reply(text) | :problem(text) => 100 + text.size
    :began(_) | :ended(_) => 100
  }
}

spec fn weight(notices: [Notice]) -> Int { notices.sum(notice => weigh(notice)) }

fn State.has_batch(self) -> Bool { not @is_saved or not @notices.is_empty() }

fn State.take_batch(edit self) -> Batch {
  claim if result.to_save is some(encoded) {
    bytes.spells(encoded, @station)
  } else {
    old @is_saved
  }

  claim identical(@station, old @station)
  claim result.notices == old @notices and @notices.is_empty()

  to_save: List<u8>? = if @is_saved { none } else { bytes.encode(@station) }
  @is_saved = true
  @backlog -= @notices.sum(notice => weigh(notice))
  changed.wake_all()
  Batch { to_save, notices: replace(edit @notices, []) }
}

fn State.release(edit self, take notices: List<Notice>) {
  claim @released == old (@released + notices)

  @backlog += notices.sum(notice => weigh(notice))
  @released.append(notices)
  changed.wake_all()
}

fn State.has_released(self) -> Bool { not @released.is_empty() }

fn State.take_released(edit self) -> List<Notice> {
  claim result == old @released and @released.is_empty()

  @backlog -= @released.sum(notice => weigh(notice))
  changed.wake_all()
  replace(edit @released, [])
}

fn State.stage(self) -> Stage { @stage }

fn State.enter(edit self, stage: Stage) {
  @stage = stage
  changed.wake_all()
}

// Carries out a command as of `now`. The passes are brought up to that time first, so the result
// doesn't depend on whether the transmitter's task has had its turn yet.
pub fn submit(command: Command, now: Moment) {
  atomic Desk {
    run_due_steps(now)
    reply = Desk.carry_out(command, now)
    Desk.post(:reply(reply.text))
    if take reply.report is some(report) { Desk.post(:ended(report)) }

    // Only a pass that was added just now can be overdue.
    if Desk.begin_late(now) { post_plan() }
    run_due_steps(now)
  }
}

// Takes the bytes that are due by `now` from the queues and from the pass's room, as one step.
pub fn catch_up(now: Moment) {
  atomic Desk { run_due_steps(now) }
}

// Takes the passes up again at `now`, after a time in which nothing could be sent.
pub fn resume(now: Moment) {
  while Desk.abandon_ended(now) is some(report) { Desk.post(:ended(report)) }
  Desk.skip_to(now)
  if Desk.begin_late(now) { post_plan() }
}

fn post_plan() {
  Desk.post(:began(Desk.plan() else panic("a pass is under way")))
}

fn run_due_steps(now: Moment) {
  if Desk.was_stopped(now) { resume(now) }
  while Desk.advance(now) is some(event) {
    match event {
      :began(_) => post_plan()
      :sent(_) => {}
      :ended(report) => Desk.post(:ended(report))
    }
  }
}
