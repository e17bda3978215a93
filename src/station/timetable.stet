// The timetable: adding, changing and finding passes. Running them is in sending.stet.
part of station

pub fn Station.add_pass(edit self, pass: Pass) {
  claim fails
    == old (pass.capacity < @queues.size
      or (@current is some(other) and (pass.name == other.name or pass.start < other.end))
      or (any other in @upcoming { clash(pass, other) })
      or @reports.has(pass.name)
      or any _, report in @reports { share_time(pass, report.pass) })
  claim identical(self, Station { ..old self, upcoming: @upcoming })
  claim if succeeds { is_permutation(@upcoming, old @upcoming + [pass]) }

  if @reports.has(pass.name) or @find_unfinished(other => other.name == pass.name) is not none {
    fail Refusal.duplicate_pass
  }

  if @find_unfinished(other => other.overlaps(pass)) is some(other) {
    fail Refusal.overlaps(other.name)
  }

  if @current is some(other) and pass.start < other.end { fail Refusal.before_current(other.name) }
  for name, report in @reports {
    if report.pass.overlaps(pass) { fail Refusal.overlaps(name) }
  }

  if pass.capacity < @queues.size { fail Refusal.too_small(@queues.size) }
  at = @upcoming.partition_point(other => (other.start, other.end) <= (pass.start, pass.end))
  @upcoming.insert(at, pass)
}

spec fn clash(one: Pass, other: Pass) -> Bool { one.name == other.name or share_time(one, other) }

spec fn share_time(one: Pass, other: Pass) -> Bool {
  not (one.end <= other.start or other.end <= one.start)
}

pub fn Station.set_capacity(edit self, name: Str, capacity: Amount) {
  claim identical(self, Station {
    ..old self,
    current: @current,
    upcoming: @upcoming,
    kept_plan: @kept_plan,
  })

  claim if old @current is some(pass) and pass.name == name {
    succeeds == (capacity >= @queues.sum(queue => queue.sent_this_pass()))
      and (fails or @current == Pass { ..pass, capacity })
      and @upcoming == old @upcoming
  } else {
    @current == old @current
      and (fails or any pass in @upcoming { pass.name == name and pass.capacity == capacity })
  }

  claim @upcoming.size == old @upcoming.size and every i, pass in old @upcoming {
    @upcoming[i] == pass or (pass.name == name and @upcoming[i] == Pass { ..pass, capacity })
  }

  if @current is some(pass) and pass.name == name {
    sent = @sent_this_pass()
    if capacity < sent { fail Refusal.already_sent(sent) }
    if capacity != pass.capacity { @kept_plan = none }
    @current = Pass { ..pass, capacity }
    return
  }

  at = @find_upcoming(name)
  if capacity < @queues.size { fail Refusal.too_small(@queues.size) }
  @upcoming[at].capacity = capacity
}

pub fn Station.cancel_pass(edit self, name: Str) {
  claim identical(self, Station { ..old self, upcoming: @upcoming })
  claim if succeeds {
    (old @upcoming).find_where(pass => pass.name == name) is some(at)
      and @upcoming == (old @upcoming).without(at)
  }

  _ = @upcoming.remove(@find_upcoming(name))
}

// Cuts short the pass under way, and gives up the rest of its time.
pub fn Station.end_early(edit self, name: Str, now: Moment) -> Report {
  claim succeeds == (old @current is some(pass) and pass.name == name)
  claim @upcoming == old @upcoming
  claim if succeeds {
    @current is none
      and old @current is some(pass)
      and @reports.get(name) == result
      and result.outcome == :cut_short
      and is_report_of(result, old @queues, @queues)
      and result.pass == Pass { ..pass, end: result.pass.end }
      and result.pass.end == max(pass.start, min(now, pass.end))
  }

  // No byte is lost: what waited still waits, and what the pass carried is unconfirmed. And no
  // queue is any nearer to starving.
  claim if succeeds {
    every i, before in old @queues {
      identical(@queues[i].stock, before.stock)
        and ledger.is_ended(before.ledger, @queues[i].ledger, old @reports.size)
        and @queues[i].passes_missed == before.passes_missed
    }
  }

  if @current is some(pass) and pass.name == name {
    // The clock may have been set back to before its start.
    @current = Pass { ..pass, end: max(pass.start, min(now, pass.end)) }
    return @end_pass(:cut_short)
  }

  if @reports.has(name) { fail Refusal.pass_has_ended }
  if @upcoming.any(pass => pass.name == name) { fail Refusal.pass_has_not_begun }
  fail Refusal.unknown_pass
}

// Returns the pass's place among the reports.
pub fn Station.find_ended(self, name: Str) -> Size {
  claim if accounts.balance(self) { succeeds == @reports.has(name) }
  claim if succeeds { @reports.position(name) == result }

  if @find_unfinished(pass => pass.name == name) is not none { fail Refusal.pass_has_not_ended }
  @reports.position(name) else fail Refusal.unknown_pass
}

fn Station.find_upcoming(self, name: Str) -> Int {
  if @reports.has(name) { fail Refusal.pass_has_ended }
  if @current is some(pass) and pass.name == name { fail Refusal.pass_has_begun }
  @upcoming.find_where(other => other.name == name) else fail Refusal.unknown_pass
}

fn Station.find_unfinished(self, matches: fn(Pass) -> Bool) -> Pass? {
  if @current is some(pass) and matches(pass) { return pass }
  copy @upcoming.first_where(matches)
}

spec fn is_in_order(current: Pass?, upcoming: [Pass]) -> Bool {
  every i, pass in upcoming {
    (if current is some(first) { first.end <= pass.start } else { true })
      and every earlier in 0..i { upcoming[earlier].end <= pass.start }
  }
}
