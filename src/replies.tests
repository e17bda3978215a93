import ./helpers { at, run_until, saved_and_read_back, send }

// Returns why the line is refused, or none if it isn't.
fn refusal(edit state: Station, line: Str) -> Text? {
  _ = send(edit state, line) catch e { return e.message }
  none
}

fn prepared() -> Station {
  var state = Station.new()
  expect send(edit state, "queue camera 2 40MB") == "ok queue camera: priority 2, share 40MB\n"
  expect send(edit state, "queue radar 1 30MB") == "ok queue radar: priority 1, share 30MB\n"
  expect send(edit state, "add camera a 60MB") == "ok add camera a: 60MB\n"
  expect send(edit state, "add camera b 50MB") == "ok add camera b: 50MB\n"
  expect send(edit state, "add radar c 1.5MB") == "ok add radar c: 1.5MB\n"
  expect send(edit state, "pass p 100MB now 10s") == "ok pass p: 100MB now for 10s\n"
  state
}

test "the report says what each queue sent and what it still holds" {
  var state = prepared()
  run_until(edit state, at(10))
  expect send(edit state, "report p") == """
    report p: sent 100MB of 100MB
      camera: sent 98.5MB, holds 11.5MB in 1 product, carryover 0B
        downlinked a
      radar: sent 1.5MB, holds nothing, carryover 28.5MB
        downlinked c

    """
}

test "the plan, the status and a queue's list show a pass's progress" {
  var state = prepared()
  expect send(edit state, "plan") == "plan p: 100MB of 100MB\n  camera: 98.5MB\n  radar: 1.5MB\n"
  run_until(edit state, at(1))
  expect send(edit state, "plan")
    == "plan p: 100MB of 100MB\n  camera: 98.5MB (10MB sent)\n  radar: 1.5MB\n"
  expect send(edit state, "list camera")
    == "list camera: holds 100MB in 2 products\n  a: 60MB (10MB sent)\n  b: 50MB\n"
  _ = send(edit state, "pass q 1GB +1h 8m")
  expect send(edit state, "status") == """
    status: guarantee 4
      queue camera: priority 2, share 40MB, holds 100MB in 2 products, carryover 0B
      queue radar: priority 1, share 30MB, holds 1.5MB in 1 product, carryover 0B
      pass p: 100MB at 1970-01-01T00:00:00.000Z for 10s, under way with 90MB left
      pass q: 1GB at 1970-01-01T01:00:00.000Z for 8m0s

    """
}

test "a report tells of lapsed room only if the pass ran to its end and data still waits" {
  var state = prepared()
  _ = send(edit state, "capacity p 1GB")
  run_until(edit state, at(9))
  expect send(edit state, "status").contains("under way with 100MB left")
  (line, ending) = each(
    ("add radar d 100MB", "sent 211.5MB of 1GB"),
    ("add radar d 101MB", "sent 211.5MB of 1GB, 788.5MB lapsed"),
  )
  _ = send(edit state, line)
  expect send(edit state, "plan").starts_with("plan p: 211.5MB of 1GB\n")
  var stopped = copy state
  _ = stopped.abandon_ended(at(11))
  expect send(edit stopped, "report p").starts_with("report p: cut short, sent 111.5MB of 1GB\n")
  run_until(edit state, at(10))
  expect send(edit state, "report p").starts_with("report p: {ending}\n")
}

test "after a cut in the capacity, a report gives only what's short of the new one" {
  var state = prepared()
  _ = send(edit state, "capacity p 1GB")
  run_until(edit state, at(9))
  _ = send(edit state, "add radar d 1GB")
  _ = send(edit state, "capacity p 200MB")
  run_until(edit state, at(10))
  expect send(edit state, "report p")
    .starts_with("report p: sent 111.5MB of 200MB, 88.5MB lapsed\n")
}

test "operators' changes are confirmed" {
  var state = prepared()
  expect send(edit state, "guarantee 2") == "ok guarantee 2\n" and state.guarantee == 2
  expect send(edit state, "capacity p 1GB") == "ok capacity p: 1GB\n"
  expect send(edit state, "cancel p") == "ok cancel p\n"
    and send(edit state, "plan") == "plan: no passes\n"
}

test "a start that isn't the word now is confirmed by its time, even if that's now" {
  var state = Station.new()
  expect send(edit state, "pass now 1GB {each("+0s", "1970-01-01T00:00:00Z")} 10s")
    == "ok pass now: 1GB at 1970-01-01T00:00:00.000Z for 10s\n"
}

test "a refusal says why, and changes nothing" {
  var state = prepared()
  run_until(edit state, at(1))
  before = copy state
  (line, reason) = each(
    ("add sonar a 1B", "there's no such queue"),
    ("list sonar", "there's no such queue"),
    ("add camera a 1B", "that product was added before"),
    ("add camera z 1000000TB", "a queue can only ever take 1000000TB"),
    ("pass p 1MB +1h 1m", "there's already a pass of that name"),
    ("pass q 1MB +9s 1m", "that would overlap pass p"),
    ("pass q 1B +1h 1m", "a pass needs a byte for each queue, so at least 2B"),
    ("capacity p 9MB", "that pass has already sent 10MB"),
    ("cancel p", "that pass has begun"),
    ("end q", "there's no such pass"),
    ("report p", "that pass hasn't ended"),
    ("report q", "there's no such pass"),
  )
  expect refusal(edit state, line) == reason and state == before
}

test "a pass's bytes are unconfirmed once it has ended, even if it's cut short" {
  var state = prepared()
  run_until(edit state, at(7))
  expect send(edit state, "unconfirmed") == "unconfirmed: 0B\n"
  _ = state.abandon_ended(at(11))
  expect send(edit state, "unconfirmed")
    == "unconfirmed: 70MB\n  p camera a: 60MB\n  p camera b: 8.5MB\n  p radar c: 1.5MB\n"
}

// Carries out lines that all succeed, and runs each pass of 0s that they add.
fn Station.send_all(edit self, lines: [Str]) {
  for line in lines {
    expect send(edit self, line).starts_with("ok ")
    run_until(edit self, at(0))
  }
}

test "unconfirmed bytes go by pass as ended, queue as created and product as added" {
  var state = Station.new()
  state.send_all(["queue y 1 3B", "queue x 2 3B", "add x b 4B", "add y b 2B", "add y a 2B"])
  state.send_all(["pass q 6B now 0s", "pass p 6B now 0s"])
  expect send(edit state, "unconfirmed") == """
    unconfirmed: 8B
      q y b: 2B
      q y a: 1B
      q x b: 3B
      p y a: 1B
      p x b: 1B

    """
}

test "more bytes can be unconfirmed than an Int can count" {
  var state = Station.new()
  for i in 0..10 {
    state.send_all(["queue {i} 1 1B", "add {i} a 1000000TB", "pass {i} 1000000TB now 0s"])
  }

  state.send_all(["queue last 1 1B", "add last a 1B", "pass last 1kB now 0s"])
  expect send(edit state, "unconfirmed").starts_with("unconfirmed: 10000000.000000000001TB\n")
}

// Pass p carried all of a and c, and q carried the rest of b.
fn after_two_passes() -> Station {
  var state = prepared()
  _ = send(edit state, "pass q 100MB +10s 0s")
  run_until(edit state, at(10))
  state
}

test "a product is freed by whichever word completes it, and that pass's report shows it" {
  var state = after_two_passes()
  (first, second) = each(("p", "q"), ("q", "p"))
  expect not send(edit state, "received {first} camera b").contains("free")
  expect send(edit state, "received {second} camera b").ends_with("MB\n  free camera b\n")
  expect not send(edit state, "report {first}").contains("free")
  expect send(edit state, "report {second}").contains("    free b\n  radar:")
}

test "word on a whole pass covers just what's still unconfirmed of it" {
  var state = after_two_passes()
  expect send(edit state, "received p radar c") == "ok received p: 1.5MB\n  free radar c\n"
  expect send(edit state, "received p") == "ok received p: 98.5MB\n  free camera a\n"
  expect send(edit state, "received p") == "ok received p: 0B\n"
  expect send(edit state, "unconfirmed") == "unconfirmed: 11.5MB\n  q camera b: 11.5MB\n"
}

test "a product isn't freed while the pass under way has some of it" {
  var state = prepared()
  _ = send(edit state, "pass q 100MB +10s 2s")
  run_until(edit state, at(11))
  expect send(edit state, "list camera") == "list camera: holds nothing\n"
  expect send(edit state, "received p camera b") == "ok received p: 38.5MB\n"
}

test "word that's refused says why, and changes nothing" {
  var state = after_two_passes()
  state.send_all(["received p camera a", "queue sonar 1 1B", "add sonar d 1MB"])
  state.send_all(["pass r 1MB +10s 10s", "pass s 1MB +1h 1m"])
  run_until(edit state, at(11))
  before = copy state
  (operands, reason) = each(
    ("z", "there's no such pass"),
    ("r", "that pass hasn't ended"),
    ("s", "that pass hasn't ended"),
    ("p lidar a", "there's no such queue"),
    ("p radar a", "there's no such product"),
    ("p camera a", "that covers no unconfirmed bytes"),
    ("q radar c", "that covers no unconfirmed bytes"),
    ("p sonar d", "that covers no unconfirmed bytes"),
  )
  expect refusal(edit state, "{each("received", "lost")} {operands}") == reason and state == before
}

test "word is final, and a loss has to cover some bytes" {
  var state = after_two_passes()
  state.send_all(["{each("received", "lost")} p"])
  before = copy state
  line = each("lost p", "lost p camera b", "received p camera b")
  expect refusal(edit state, line) == "that covers no unconfirmed bytes"
  expect send(edit state, "received p") == "ok received p: 0B\n" and state == before
}

test "lost bytes go ahead of a product that the pass under way has partly sent" {
  var state = Station.new()
  state.send_all(["queue x 1 1B", "add x a 10B", "add x b 30B", "add x c 30B"])
  state.send_all(["pass p 15B now 0s", "pass q 40B now 4s"])
  run_until(edit state, at(1))
  expect send(edit state, "lost p") == "ok lost p: 15B\n  lost x a: 10B\n  lost x b: 5B\n"
  run_until(edit state, at(2))
  expect send(edit state, "list x")
    == "list x: holds 50B in 2 products\n  b: 30B (10B sent)\n  c: 30B\n"
  run_until(edit state, at(4))
  expect send(edit state, "unconfirmed") == "unconfirmed: 40B\n  q x a: 10B\n  q x b: 30B\n"
  expect state.reports["q"].queues[0].downlinked == ["a", "b"]
}

test "a product isn't listed as downlinked if a loss has it waiting as the pass ends" {
  var state = Station.new()
  state.send_all(["queue x 1 1B", "add x a 30B", "pass p 20B now 0s", "pass q 20B now 2s"])
  run_until(edit state, at(1))
  expect send(edit state, "list x") == "list x: holds nothing\n"
  _ = send(edit state, "lost p")
  run_until(edit state, at(2))
  expect send(edit state, "report q")
    == "report q: sent 20B of 20B\n  x: sent 20B, holds 10B in 1 product, carryover 0B\n"
}

test "a missed pass's report counts lost bytes as held, and it has nothing to lose" {
  var state = after_two_passes()
  state.send_all(["lost p camera a", "pass r 1GB +1m 1m"])
  _ = state.abandon_ended(at(3600))
  expect send(edit state, "report r")
    .contains("camera: sent 0B, holds 60MB in 1 product, carryover 80MB")
  expect send(edit state, "received r") == "ok received r: 0B\n"
  expect refusal(edit state, "lost r") == "that covers no unconfirmed bytes"
}

test "lost bytes don't count again toward the most that a queue can take" {
  var state = Station.new()
  state.send_all(["queue x 1 1000000TB", "add x a 999999TB"])
  for i in 0..12 { state.send_all(["pass {i} 1000000TB now 0s", "lost {i}"]) }
  state.send_all(["add x b 1TB", "pass last 1000000TB now 0s"])
  expect refusal(edit state, "add x c 1B") == "a queue can only ever take 1000000TB"
  expect send(edit state, "received last")
    == "ok received last: 1000000TB\n  free x a\n  free x b\n"
}

// Pass p carried all of a and b, and 5B of c. Only a's bytes and c's have been received.
fn partly_sent() -> Station {
  var state = Station.new()
  state.send_all(["queue x 1 1B", "add x a 10B", "add x b 10B", "add x c 10B", "add x d 10B"])
  state.send_all(["pass p 25B now 0s", "received p x a", "received p x c"])
  state
}

test "a resize that's refused says why, and changes nothing" {
  var state = partly_sent()
  before = copy state
  (operands, reason) = each(
    ("y a 1B", "there's no such queue"),
    ("x z 1B", "there's no such product"),
    ("x d 999999.999999999971TB", "a queue can only ever take 1000000TB"),
    ("x a 11B", "that product has been freed"),
    ("x a 9B", "that product has been freed"),
    ("x b 9B", "10B of that product has already been sent"),
    ("x c 4B", "5B of that product has already been sent"),
    ("x c 5B", "that much has already been received, so it needs at least 1B more to be freed"),
  )
  expect refusal(edit state, "resize {operands}") == reason and state == before
}

test "the size that a product has is accepted and changes nothing, even if it's free" {
  var state = partly_sent()
  state.send_all(["pass q 100B now 100s"])
  run_until(edit state, at(1))
  before = copy state
  product = each("a", "b", "c", "d")
  expect send(edit state, "resize x {product} 10B") == "ok resize x {product}: 10B\n"
    and state == before
}

test "a downlinked product that grows waits in its old place, and isn't freed until it's whole" {
  var state = partly_sent()
  state.send_all(["resize x b 13B", "resize x c 6B"])
  expect send(edit state, "list x")
    == "list x: holds 14B in 3 products\n  b: 13B (10B sent)\n  c: 6B (5B sent)\n  d: 10B\n"
  expect send(edit state, "received p") == "ok received p: 10B\n"
  state.send_all(["pass q 4B now 0s"])
  expect state.reports["q"].queues[0].downlinked == ["b", "c"]
  expect send(edit state, "received q") == "ok received q: 4B\n  free x b\n  free x c\n"
}

test "a product that's cut to what was sent stops waiting, and word frees it or brings it back" {
  var state = Station.new()
  state.send_all(["queue x 1 1B", "add x a 350GB", "add x b 10B", "pass p 20B now 0s"])
  state.send_all(["resize x a 20B"])
  expect send(edit state, "list x") == "list x: holds 10B in 1 product\n  b: 10B\n"
  var unlucky = copy state
  expect send(edit state, "received p") == "ok received p: 20B\n  free x a\n"
  unlucky.send_all(["lost p", "resize x a 3B"])
  expect send(edit unlucky, "list x") == "list x: holds 13B in 2 products\n  a: 3B\n  b: 10B\n"
}

test "what the pass under way has carried of a product counts as sent" {
  var state = Station.new()
  state.send_all(["queue x 1 1B", "add x a 1kB", "add x b 1kB", "pass p 40B now 4s"])
  run_until(edit state, at(1))
  expect refusal(edit state, "resize x a 9B") == "10B of that product has already been sent"
  expect send(edit state, "resize x a 10B") == "ok resize x a: 10B\n"
  run_until(edit state, at(4))
  expect state.reports["p"].queues[0].downlinked == ["a"]
  expect send(edit state, "unconfirmed") == "unconfirmed: 40B\n  p x a: 10B\n  p x b: 30B\n"
}

test "a smaller size has to cover each resending and the pass under way" {
  var state = Station.new()
  state.send_all(["queue x 1 1B", "add x a 1kB", "pass p 20B now 0s", "lost p"])
  state.send_all(["pass q 20B now 0s", "lost q", "pass r 40B now 4s"])
  run_until(edit state, at(1))
  before = copy state
  expect refusal(edit state, "resize x a {each(9, 10, 49)}B")
    == "50B of that product has already been sent, counting lost bytes"
  expect state == before and send(edit state, "resize x a 50B") == "ok resize x a: 50B\n"
}

test "more of a product can have been carried than an Int can count" {
  var state = Station.new()
  state.send_all(["queue x 1 1B", "add x a 1000000TB"])
  for i in 0..10 { state.send_all(["pass {i} 1000000TB now 0s", "lost {i}"]) }
  state.send_all(["pass last 1B now 0s"])
  state = saved_and_read_back(state)
  expect refusal(edit state, "resize x a 1TB") is some(reason)
    and reason.starts_with("10000000.000000000001TB of")
}
