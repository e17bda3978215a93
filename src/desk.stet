// The state that the tasks share: the station, and the notices about it that are yet to be shown.
// A change and its notice go in together, so the notices tell of the changes in their true order.
import tasks
import ./commands { Command, Invalid }
import ./passes { Report }
import ./replies
import ./station { Event, Plan, Station }

// If a pass ended longer ago than this without our noticing, the machine must have been asleep.
const max_lateness = 1m

pub const changed = tasks.Notify.new()

pub type Notice = reply(Text) | problem(Text) | began(Plan) | ended(Report)

pub type Stage = reading | feeds_ended | finished

pub type State { station: Station, notices: List<Notice> = [], stage: Stage = :reading }

pub shared port Desk = State {
  carry_out,
  advance,
  abandon_ended,
  plan,
  next_step,
  post,
  count_notices,
  take_notices,
  station_copy,
  stage,
  enter,
}

pub fn State.new(take station: Station) -> State { State { station } }

fn State.carry_out(edit self, command: Command) -> Text fails Invalid {
  replies.carry_out(edit @station, command)
}

fn State.advance(edit self, now: Moment) -> Event? { @station.advance(now) }
fn State.abandon_ended(edit self, time: Moment) -> Report? { @station.abandon_ended(time) }
fn State.plan(self) -> Plan? { @station.plan() }
fn State.next_step(self) -> Moment? { @station.next_step() }
fn State.station_copy(self) -> Station { @station }

fn State.post(edit self, take notice: Notice) {
  @notices.push(notice)
  changed.wake_all()
}

fn State.count_notices(self) -> Size { @notices.size }

fn State.take_notices(edit self) -> List<Notice> {
  changed.wake_all()
  replace(edit @notices, [])
}

fn State.stage(self) -> Stage { @stage }

fn State.enter(edit self, stage: Stage) {
  @stage = stage
  changed.wake_all()
}

// Carries out a command as of `now`. The passes are brought up to that time first, so the result
// doesn't depend on whether the transmitter's task has had its turn yet.
pub fn submit(command: Command, now: Moment) -> ignorable Text {
  atomic Desk {
    run_due_steps(now)
    reply = Desk.carry_out(command)
    Desk.post(:reply(reply))
    run_due_steps(now)
    reply
  }
}

// Takes the bytes that are due by `now` from the queues and from the pass's budget, as one step.
pub fn catch_up(now: Moment) {
  atomic Desk { run_due_steps(now) }
}

pub fn abandon_passes_before(time: Moment) {
  while Desk.abandon_ended(time) is some(report) { Desk.post(:ended(report)) }
}

fn run_due_steps(now: Moment) {
  abandon_passes_before(now - max_lateness)
  while Desk.advance(now) is some(event) {
    match event {
      :began(_) => Desk.post(:began(Desk.plan() else panic("a pass is under way")))
      :sent(_) => {}
      :ended(report) => Desk.post(:ended(report))
    }
  }
}
