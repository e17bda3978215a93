// The lines that teams and operators send.
import time
import ./allocation { Guarantee }
import ./passes { Pass }
import ./sizes { Amount }
import ./station { Subject }

pub type Command = change(Change) | ask(Question)

pub type Change =
  | queue(name: Text, priority: Int, share: Amount)
  | add(queue: Text, product: Text, size: Amount)
  | pass(Pass, is_now: Bool)
  | capacity(pass: Text, Amount)
  | cancel(pass: Text)
  | guarantee(Guarantee)
  | received(Subject)
  | lost(Subject)
  | resize(queue: Text, product: Text, size: Amount)
  | end(pass: Text)

pub type Question = plan | status | list(queue: Text) | report(pass: Text) | unconfirmed

table Verb    | operands: Str {
  queue       | " NAME PRIORITY SHARE"
  add         | " QUEUE PRODUCT SIZE"
  pass        | " NAME CAPACITY START DURATION"
  capacity    | " PASS CAPACITY"
  cancel      | " PASS"
  guarantee   | " PASSES"
  plan        | ""
  status      | ""
  list        | " QUEUE"
  report      | " PASS"
  received    | " PASS [QUEUE PRODUCT]"
  lost        | " PASS [QUEUE PRODUCT]"
  unconfirmed | ""
  resize      | " QUEUE PRODUCT SIZE"
  end         | " PASS"
}

pub data Invalid { message: Text }

// Times are printed as RFC 3339, which ends with the year 9999.
const latest_time = Moment.from_seconds(253_402_300_799)

// A line's words, up to the first that isn't UTF-8. They're there even if the line can't be parsed.
pub data Words { list: List<Str>, is_utf8: Bool, has_newline: Bool }

pub fn split(line: [u8], has_newline: Bool) -> Words {
  claim result.has_newline == has_newline

  var list = List<Str>()
  for word in line.words() {
    list.push(word.utf8() else return Words { list, is_utf8: false, has_newline })
  }

  Words { list, is_utf8: true, has_newline }
}

// Returns none for a line that's blank, or only a comment.
pub fn Words.parse(self, now: Moment) -> Command? {
  claim if succeeds and result is some(:change(:received(_) | :lost(_))) { @has_newline }

  if not @is_utf8 { fail Invalid { message: "the line isn't UTF-8" } }
  words = @list[..@list.find_where(word => word.starts_with("#")) else @list.size]
  if words.is_empty() { return none }
  if words.any(word => word.chars.any(char => char.is_unsafe_to_print())) {
    fail Invalid { message: "the line has a control character" }
  }

  verb = Verb.from_name(words[0])
    else fail expected("one of {Verb.all.map(each => each.name).join(", ")}", words[0])

  // Word is final, and if it's cut off it can cover more than was meant, or another product.
  if verb is :received | :lost and not @has_newline {
    fail Invalid { message: "the line has no newline, so it may have been cut off" }
  }

  parse_operands(verb, words[1..], now)
}

fn parse_operands(verb: Verb, operands: [Str], now: Moment) -> Command {
  match (verb, operands) {
    (:queue, [name, priority, share]) =>
      :change(:queue(name, parse_priority(priority), parse_size(share)))
    (:add, [queue, product, size]) => :change(:add(queue, product, parse_size(size)))
    (:pass, [name, capacity, start, duration]) =>
      :change(:pass(parse_pass(name, capacity, start, duration, now), start == "now"))
    (:capacity, [pass, capacity]) => :change(:capacity(pass, parse_size(capacity)))
    (:cancel, [pass]) => :change(:cancel(pass))
    (:end, [pass]) => :change(:end(pass))
    (:guarantee, [count]) => :change(:guarantee(parse_guarantee(count)))
    (:received, [pass]) => :change(:received(Subject { pass }))
    (:received, [pass, queue, product]) =>
      :change(:received(Subject { pass, only: (queue, product) }))
    (:lost, [pass]) => :change(:lost(Subject { pass }))
    (:lost, [pass, queue, product]) => :change(:lost(Subject { pass, only: (queue, product) }))
    (:resize, [queue, product, size]) => :change(:resize(queue, product, parse_size(size)))
    (:plan, []) => :ask(:plan)
    (:status, []) => :ask(:status)
    (:list, [queue]) => :ask(:list(queue))
    (:report, [pass]) => :ask(:report(pass))
    (:unconfirmed, []) => :ask(:unconfirmed)
    else => fail Invalid { message: "usage: {verb.name}{verb.operands}" }
  }
}

fn parse_pass(name: Str, capacity: Str, start_text: Str, duration: Str, now: Moment) -> Pass {
  start = parse_start(start_text, now)
    else fail expected("a start such as now, +10m or 2027-01-07T12:00:00Z", start_text)
  end = start + (parse_duration(duration) else fail expected("a duration such as 10m", duration))
  if end < now { fail Invalid { message: "that pass is already over" } }
  if end > latest_time {
    fail Invalid { message: "that pass ends after the year 9999" }
  }

  Pass { name, capacity: parse_size(capacity), start, end }
}

fn parse_start(word: Str, now: Moment) -> Moment? {
  if word == "now" { return now }
  if word.strip_prefix("+") is some(delay) { return now + try parse_duration(delay) }
  time.parse(word)
}

fn parse_duration(word: Str) -> Duration? {
  duration = try time.parse_duration(word)
  if duration >= 0s { duration } else { none }
}

fn parse_size(word: Str) -> Amount {
  sizes.parse(word) else fail expected("a size from 1B to 1000000TB, such as 1.5MB", word)
}

fn parse_priority(word: Str) -> Int {
  word.to_int() else fail expected("a whole number for the priority", word)
}

fn parse_guarantee(word: Str) -> Guarantee {
  if word.to_int() is some(count) and count >= 1 { return count }
  fail expected("a number of passes, 1 or more", word)
}

fn expected(what: Str, found: Str) -> Invalid {
  Invalid { message: "expected {what}, but got \"{found}\"" }
}
