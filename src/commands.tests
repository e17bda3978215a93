const noon = Moment.from_seconds(1_799_323_200)  // 2027-01-07T12:00:00Z

fn parse(line: [u8], now: Moment, has_newline: Bool = true) -> Command? {
  split(line, has_newline).parse(now)
}

fn problem(line: [u8]) -> Text {
  _ = parse(line, noon) catch e { return e.message }
  "none"
}

test "each command is read" {
  expect parse("queue camera -2 40MB", noon) == :change(:queue("camera", -2, 40_000_000))
  expect parse(" add\tcamera img#1 2kB  # calibration", noon)
    == :change(:add("camera", "img#1", 2000))
  expect parse("resize camera a 2kB", noon) == :change(:resize("camera", "a", 2000))
  expect parse("capacity p 5B", noon) == :change(:capacity("p", 5))
  expect parse("cancel p", noon) == :change(:cancel("p"))
  expect parse("end p", noon) == :change(:end("p"))
  expect parse("guarantee 3", noon) == :change(:guarantee(3))
  expect parse("received p", noon) == :change(:received(Subject { pass: "p" }))
  expect parse("received p camera a", noon)
    == :change(:received(Subject { pass: "p", only: ("camera", "a") }))
  expect parse("lost p", noon) == :change(:lost(Subject { pass: "p" }))
  expect parse("lost p camera a", noon)
    == :change(:lost(Subject { pass: "p", only: ("camera", "a") }))
  expect parse("plan", noon) == :ask(:plan) and parse("status", noon) == :ask(:status)
  expect parse("list camera", noon) == :ask(:list("camera"))
  expect parse("report p", noon) == :ask(:report("p"))
  expect parse("unconfirmed", noon) == :ask(:unconfirmed)
  expect parse(each("", "  ", "# a note"), noon) is none
}

test "a pass starts now, after a delay or at a time" {
  (word, delay) = each(("now", 0s), ("+1h30m", 90m), ("2027-01-07T12:59:00+01:00", -1m))
  start = noon + delay
  expect parse("pass p 1kB {word} 8m", noon)
    == :change(:pass(Pass { name: "p", capacity: 1000, start, end: start + 8m }, delay == 0s))
}

test "a mistake is explained" {
  expect problem("add camera 5MB") == "usage: add QUEUE PRODUCT SIZE"
  expect problem("resize camera a") == "usage: resize QUEUE PRODUCT SIZE"
  expect problem("received p camera") == "usage: received PASS [QUEUE PRODUCT]"
  expect problem("send").starts_with("expected one of queue, add, pass,")
  expect problem("add a b 5") == `expected a size from 1B to 1000000TB, such as 1.5MB, but got "5"`
  expect problem("queue a high 5MB") == `expected a whole number for the priority, but got "high"`
  expect problem("guarantee 0") == `expected a number of passes, 1 or more, but got "0"`
  expect problem("pass p 1MB now -1s") == `expected a duration such as 10m, but got "-1s"`
  expect problem("pass p 1MB +-1s 1m").starts_with("expected a start")
  expect problem("pass p 1MB 2027-01-07T11:00:00Z 59m") == "that pass is already over"
  expect problem("pass p 1MB +200000y 1m").starts_with("expected a start")
  expect problem("pass p 1MB +17000y 17000y") == "that pass ends after the year 9999"
  expect problem([0xff]) == "the line isn't UTF-8"
  expect problem(concat(["list a", [0x1b]])) == "the line has a control character"
}

test "only word from the ground needs its newline" {
  word = "{each("received", "lost")}{each("", " p", " p camera", " p camera a", " p # late")}"
  expect parse(word, noon, has_newline: false) fails Invalid {
    message: "the line has no newline, so it may have been cut off",
  }

  for other in [
    "add lost received 1B",
    "resize q a 1B",
    "cancel p",
    "unconfirmed",
    "# lost p",
    "",
  ] {
    expect parse(other, noon, has_newline: false) == parse(other, noon)
  }
}

test "no line makes the parser panic" (verb: Verb, words: List<Text>) {
  _ = problem("{verb.name} {words.join(" ")}")
}
