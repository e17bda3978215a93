// What lapses while a pass is idle, or hasn't been added, or the program is stopped.
import tasks
import server/scenarios { run_command, start_command }
import ../sizes { format }
import ./harness {
  answers, camera, crater, expect_output, first_sent, setup, start_and_type, with_tool,
}

test "a product that's added in a pass's first second has all of the pass" with scenarios {
  with_tool(() => {
    expect_output(
      """
        queue camera 1 1GB
        pass p 1GB now 3s
        add camera crater 1GB
        """,
      """
        ok queue camera: priority 1, share 1GB
        ok pass p: 1GB now for 3s
        ok add camera crater: 1GB
        report p: sent 1GB of 1GB
          camera: sent 1GB, holds nothing, carryover 0B
            downlinked crater

        """,
    )
  })
}

test "a capacity that's cut at once is sent in full" with scenarios {
  with_tool(() => {
    expect_output(
      """
        queue camera 1 1GB
        add camera crater 900MB
        pass p 1GB now 2s
        capacity p 300MB
        """,
      """
        ok queue camera: priority 1, share 1GB
        ok add camera crater: 900MB
        ok pass p: 1GB now for 2s
        ok capacity p: 300MB
        report p: sent 300MB of 300MB
          camera: sent 300MB, holds 600MB in 1 product, carryover 700MB

        """,
    )
  })
}

const only_a_tenth_is_sent = """
  report p: sent 100MB of 1GB, 900MB lapsed
    camera: sent 100MB, holds 800MB in 1 product, carryover 900MB

  """

test "a product that comes in a pass's last second gets just that second's part" with scenarios {
  with_tool(() => {
    process = start_command("state")
    process.type_text("{camera}pass p 1GB now 10s\n")
    _ = tasks.sleep(9500ms)
    process.type_text(crater)
    process.close_input()
    expect process.wait_for_exit(1s) == 0 and answers(process.stdout()) == only_a_tenth_is_sent
  })
}

// Expects crater to be still waiting, after a pass that had time for `most` bytes of it. Starting
// the program takes a little of that time.
fn expect_part_of_crater(output: Str, most: Int) {
  sent = first_sent(output)
  expect most * 97 / 100 <= sent <= most
  rest = format(1_000_000_000 - sent)
  expect answers(output) == """
    report p: sent {format(sent)} of 1GB, {rest} lapsed
      camera: sent {format(sent)}, holds {format(900_000_000 - sent)} in 1 product, carryover {rest}

    """
}

test "a pass sends nothing for the time that the program was stopped" with scenarios {
  with_tool(() => {
    // It's killed before the pass begins, or else after its third part.
    (killed_at, most) = each((500ms, 100_000_000), (4500ms, 400_000_000))
    process = start_and_type("{camera}{crater}pass p 1GB +1s 10s\n")
    _ = tasks.sleep(killed_at)
    process.signal(:kill)
    _ = tasks.sleep(10s - killed_at)
    expect_part_of_crater(run_command("state").stdout, most)
  })
}

test "what has lapsed stays lapsed after a kill, even if the capacity is then raised"
    with scenarios {
  with_tool(() => {
    process = start_and_type("{camera}pass p 1GB now 10s\n")
    _ = tasks.sleep(8100ms)
    process.signal(:kill)
    _ = tasks.sleep(900ms)
    changes = "{crater}capacity p 2GB\ncapacity p 1GB\n"
    expect_part_of_crater(run_command("state", input: changes).stdout, 100_000_000)
  })
}

test "a pass sends nothing for the time before it was added" with scenarios {
  with_tool(() => {
    pass = "pass p 1GB {Clock.now() - 598s} 10m\n"
    expect_part_of_crater(run_command("state", input: "{camera}{crater}{pass}").stdout, 3_333_334)
  })
}

test "after a kill, a pass carries on if there's time, or else is cut short" with scenarios {
  with_tool(() => {
    passes = "pass one 100MB now 10s\npass two 100MB +20s 5s\n"
    process = start_and_type("{setup}{passes}")
    _ = tasks.sleep(5500ms)
    process.signal(:kill)
    pause = each(1s, 30s)
    _ = tasks.sleep(pause)
    reports =
      run_command("state").stdout.lines().filter(line => line.starts_with("report")).join("\n")
    if pause == 1s {
      // It sent nothing from its fifth part until it was started again, 1.5 seconds later.
      sent = first_sent(reports)
      expect 84_800_000 <= sent <= 85_000_000
      expect reports == """
        report one: sent {format(sent)} of 100MB, {format(100_000_000 - sent)} lapsed
        report two: sent {format(110_000_000 - sent)} of 100MB
        """
    } else {
      expect reports
        == "report one: cut short, sent 50MB of 100MB\nreport two: missed, sent 0B of 100MB"
    }
  })
}

test "a missed pass's report has a row for each queue, as it stood then" with scenarios {
  with_tool(() => {
    process = start_and_type("queue camera 2 40MB\nadd camera crater 60MB\npass p 100MB +1s 1s\n")
    _ = tasks.sleep(500ms)
    process.signal(:kill)
    _ = tasks.sleep(3s)
    result = run_command("state", input: "queue radar 1 1MB\nadd camera ridge 1MB\nreport p\n")
    report = """
      report p: missed, sent 0B of 100MB
        camera: sent 0B, holds 60MB in 1 product, carryover 0B

      """
    expect answers(result.stdout) == report + report
    expect result.stderr
      == "warn: pass ended pass=\"p\" outcome=\"missed\" capacity=100000000 sent=0\n"
  })
}
