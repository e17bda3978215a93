// The warning after a refused `lost`. The ground names a pass's losses and then receives the rest,
// so a `lost` that was refused would let the next line free the product. That feed's next
// `received` for all of that pass is refused instead, once.
import ./commands { Invalid, Words }
import ./desk { Desk }
import ./replies
import ./station { Subject }

// Each feed has its own, and all of its lines go through that.
pub type Warnings {
  // Each pass for which the feed has had a `lost` refused, and is yet to be warned.
  due: Set<Text> = Set(),
}

pub fn Warnings.new() -> Warnings { Warnings {} }

// Carries out the line, or fails with why it's refused.
pub fn Warnings.take_line(edit self, line: Words) {
  claim if fails and line.list is ["lost", pass, ..] { @due.has(pass) }

  @submit(line) catch e {
    if line.list is ["lost", pass, ..] { @due.add(pass) }
    fail e
  }
}

fn Warnings.submit(edit self, line: Words) {
  claim before desk.submit(command, _) {
    line.has_newline or command is not :change(:received(_) | :lost(_))
  }

  // A pass isn't received whole while its warning is due, and that stays due until it's given.
  claim before desk.submit(command, _) {
    if command is :change(:received(subject)) and subject.only is none {
      not (old @due).has(subject.pass)
    }
  }

  claim every pass in old @due {
    @due.has(pass) or (fails Invalid { message } and message == warning(pass))
  }

  now = Clock.now()
  command = line.parse(now) else return
  if command is :change(:received(Subject { pass, only: none })) and @due.has(pass) {
    // A line that's refused anyway, since its pass hasn't ended, doesn't use up the warning.
    desk.catch_up(now)
    _ = Desk.find_ended(pass) catch refusal { fail Invalid { message: replies.explain(refusal) } }

    @due.swap_remove(pass)
    fail Invalid { message: warning(pass) }
  }

  desk.submit(command, now)
}

fn warning(pass: Str) -> Text {
  "an earlier `lost {pass}` on this feed was refused, so put that right, and then repeat this line"
}
