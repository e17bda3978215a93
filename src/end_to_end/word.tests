// Word from the ground: `received`, `lost` and `unconfirmed`.
import tasks
import server/scenarios { CommandResult, run_command, write_file }
import ./harness { expect_output, setup, start_and_type, with_tool }

test "lost bytes are sent again, and the next run knows what word has come" with scenarios {
  with_tool(() => {
    expect_output(
      """
        queue camera 2 40MB
        queue radar 1 30MB
        add camera crater 60MB
        add camera ridge 50MB
        add radar sweep 10MB
        pass p1 100MB now 0s
        unconfirmed
        lost p1 camera ridge
        received p1
        list camera
        pass p2 100MB now 0s
        unconfirmed
        """,
      """
        ok queue camera: priority 2, share 40MB
        ok queue radar: priority 1, share 30MB
        ok add camera crater: 60MB
        ok add camera ridge: 50MB
        ok add radar sweep: 10MB
        ok pass p1: 100MB now for 0s
        report p1: sent 100MB of 100MB
          camera: sent 90MB, holds 20MB in 1 product, carryover 0B
            downlinked crater
          radar: sent 10MB, holds nothing, carryover 20MB
            downlinked sweep
        unconfirmed: 100MB
          p1 camera crater: 60MB
          p1 camera ridge: 30MB
          p1 radar sweep: 10MB
        ok lost p1: 30MB
          lost camera ridge: 30MB
        ok received p1: 70MB
          free camera crater
          free radar sweep
        list camera: holds 50MB in 1 product
          ridge: 50MB
        ok pass p2: 100MB now for 0s
        report p2: sent 50MB of 100MB
          camera: sent 50MB, holds nothing, carryover 20MB
            downlinked ridge
          radar: sent 0B, holds nothing, carryover 50MB
        unconfirmed: 50MB
          p2 camera ridge: 50MB

        """,
    )

    expect_output(
      """
        report p1
        received p2 camera ridge
        received p2
        unconfirmed
        report p2
        """,
      """
        report p1: sent 100MB of 100MB
          camera: sent 90MB, holds 20MB in 1 product, carryover 0B
            downlinked crater
            lost ridge: 30MB
            free crater
          radar: sent 10MB, holds nothing, carryover 20MB
            downlinked sweep
            free sweep
        ok received p2: 50MB
          free camera ridge
        ok received p2: 0B
        unconfirmed: 0B
        report p2: sent 50MB of 100MB
          camera: sent 50MB, holds nothing, carryover 20MB
            downlinked ridge
            free ridge
          radar: sent 0B, holds nothing, carryover 50MB

        """,
    )
  })
}

test "word on one pass leaves alone what another carried of the same product" with scenarios {
  with_tool(() => {
    expect_output(
      """
        queue camera 1 50MB
        add camera crater 60MB
        add camera ridge 50MB
        pass p1 40MB now 0s
        pass p2 40MB now 0s
        received p2
        lost p1
        list camera
        pass p3 50MB now 0s
        list camera
        received p3
        report p1
        report p2
        """,
      """
        ok queue camera: priority 1, share 50MB
        ok add camera crater: 60MB
        ok add camera ridge: 50MB
        ok pass p1: 40MB now for 0s
        report p1: sent 40MB of 40MB
          camera: sent 40MB, holds 70MB in 2 products, carryover 10MB
        ok pass p2: 40MB now for 0s
        report p2: sent 40MB of 40MB
          camera: sent 40MB, holds 30MB in 1 product, carryover 20MB
            downlinked crater
        ok received p2: 40MB
        ok lost p1: 40MB
          lost camera crater: 40MB
        list camera: holds 70MB in 2 products
          crater: 60MB (20MB sent)
          ridge: 50MB (20MB sent)
        ok pass p3: 50MB now for 0s
        report p3: sent 50MB of 50MB
          camera: sent 50MB, holds 20MB in 1 product, carryover 60MB
            downlinked crater
        list camera: holds 20MB in 1 product
          ridge: 50MB (30MB sent)
        ok received p3: 50MB
          free camera crater
        report p1: sent 40MB of 40MB
          camera: sent 40MB, holds 70MB in 2 products, carryover 10MB
            lost crater: 40MB
        report p2: sent 40MB of 40MB
          camera: sent 40MB, holds 30MB in 1 product, carryover 20MB
            downlinked crater

        """,
    )
  })
}

test "lost products are sent again in the order added, whatever order word comes in"
    with scenarios {
  with_tool(() => {
    expect_output(
      """
        queue camera 1 10MB
        add camera a 10MB
        add camera b 10MB
        add camera c 10MB
        add camera d 10MB
        pass p1 35MB now 0s
        lost p1 camera c
        received p1 camera b
        lost p1
        pass p2 15MB now 0s
        lost p2 camera c
        list camera
        report p1
        unconfirmed
        """,
      """
        ok queue camera: priority 1, share 10MB
        ok add camera a: 10MB
        ok add camera b: 10MB
        ok add camera c: 10MB
        ok add camera d: 10MB
        ok pass p1: 35MB now for 0s
        report p1: sent 35MB of 35MB
          camera: sent 35MB, holds 5MB in 1 product, carryover 0B
            downlinked a
            downlinked b
            downlinked c
        ok lost p1: 10MB
          lost camera c: 10MB
        ok received p1: 10MB
          free camera b
        ok lost p1: 15MB
          lost camera a: 10MB
          lost camera d: 5MB
        ok pass p2: 15MB now for 0s
        report p2: sent 15MB of 15MB
          camera: sent 15MB, holds 15MB in 2 products, carryover 15MB
            downlinked a
        ok lost p2: 5MB
          lost camera c: 5MB
        list camera: holds 20MB in 2 products
          c: 10MB
          d: 10MB
        report p1: sent 35MB of 35MB
          camera: sent 35MB, holds 5MB in 1 product, carryover 0B
            downlinked a
            downlinked b
            downlinked c
            lost a: 10MB
            lost c: 10MB
            lost d: 5MB
            free b
        unconfirmed: 10MB
          p2 camera a: 10MB

        """,
    )
  })
}

test "word is refused unless it covers bytes of a pass that has ended" with scenarios {
  with_tool(() => {
    expect_output(
      """
        queue camera 1 40MB
        add camera crater 30MB
        add camera ridge 30MB
        pass p1 30MB now 0s
        pass later 50MB 2090-01-01T12:00:00Z 10m
        lost later
        received later
        cancel later
        lost nowhere
        lost p1 camera
        lost p1 radar crater
        lost p1 camera ridge
        received p1 camera ridge
        received p1
        lost p1
        lost p1 camera crater
        received p1 camera crater
        add camera crater 30MB
        status
        """,
      """
        ok queue camera: priority 1, share 40MB
        ok add camera crater: 30MB
        ok add camera ridge: 30MB
        ok pass p1: 30MB now for 0s
        report p1: sent 30MB of 30MB
          camera: sent 30MB, holds 30MB in 1 product, carryover 10MB
            downlinked crater
        ok pass later: 50MB at 2090-01-01T12:00:00.000Z for 10m0s
        ok cancel later
        ok lost p1: 30MB
          lost camera crater: 30MB
        status: guarantee 4
          queue camera: priority 1, share 40MB, holds 60MB in 2 products, carryover 40MB

        """,
      exit_code: 1,
    )
  })
}

test "a loss raises the carryover, up to twice the share" with scenarios {
  with_tool(() => {
    expect_output(
      """
        queue camera 2 40MB
        queue radar 1 30MB
        add camera crater 200MB
        add radar sweep 50MB
        add radar storm 100MB
        pass p1 150MB now 0s
        lost p1
        status
        pass p2 170MB now 0s
        """,
      """
        ok queue camera: priority 2, share 40MB
        ok queue radar: priority 1, share 30MB
        ok add camera crater: 200MB
        ok add radar sweep: 50MB
        ok add radar storm: 100MB
        ok pass p1: 150MB now for 0s
        report p1: sent 150MB of 150MB
          camera: sent 120MB, holds 80MB in 1 product, carryover 0B
          radar: sent 30MB, holds 120MB in 2 products, carryover 0B
        ok lost p1: 150MB
          lost camera crater: 120MB
          lost radar sweep: 30MB
        status: guarantee 4
          queue camera: priority 2, share 40MB, holds 200MB in 1 product, carryover 80MB
          queue radar: priority 1, share 30MB, holds 150MB in 2 products, carryover 30MB
        ok pass p2: 170MB now for 0s
        report p2: sent 170MB of 170MB
          camera: sent 120MB, holds 80MB in 1 product, carryover 0B
          radar: sent 50MB, holds 100MB in 1 product, carryover 10MB
            downlinked sweep

        """,
    )
  })
}

test "a pass that lost a queue's bytes still counts as having served it" with scenarios {
  with_tool(() => {
    expect_output(
      """
        guarantee 2
        queue high 2 100MB
        queue low 1 50MB
        add high a 500MB
        add low b 500MB
        pass p1 100MB now 0s
        pass p2 100MB now 0s
        lost p2 low b
        pass p3 100MB now 0s
        pass p4 100MB now 0s
        """,
      """
        ok guarantee 2
        ok queue high: priority 2, share 100MB
        ok queue low: priority 1, share 50MB
        ok add high a: 500MB
        ok add low b: 500MB
        ok pass p1: 100MB now for 0s
        report p1: sent 100MB of 100MB
          high: sent 100MB, holds 400MB in 1 product, carryover 0B
          low: sent 0B, holds 500MB in 1 product, carryover 50MB
        ok pass p2: 100MB now for 0s
        report p2: sent 100MB of 100MB
          high: sent 90MB, holds 310MB in 1 product, carryover 10MB
          low: sent 10MB, holds 490MB in 1 product, carryover 90MB
        ok lost p2: 10MB
          lost low b: 10MB
        ok pass p3: 100MB now for 0s
        report p3: sent 100MB of 100MB
          high: sent 100MB, holds 210MB in 1 product, carryover 10MB
          low: sent 0B, holds 500MB in 1 product, carryover 100MB
        ok pass p4: 100MB now for 0s
        report p4: sent 100MB of 100MB
          high: sent 90MB, holds 120MB in 1 product, carryover 20MB
          low: sent 10MB, holds 490MB in 1 product, carryover 100MB

        """,
    )
  })
}

test "a loss bears at once on the plan of the pass under way" with scenarios {
  with_tool(() => {
    expect_output(
      """
        queue camera 2 40MB
        queue radar 1 60MB
        add camera crater 30MB
        pass p1 30MB now 0s
        add radar sweep 200MB
        pass p2 100MB now 3s
        plan
        lost p1
        plan
        received p2
        """,
      """
        ok queue camera: priority 2, share 40MB
        ok queue radar: priority 1, share 60MB
        ok add camera crater: 30MB
        ok pass p1: 30MB now for 0s
        report p1: sent 30MB of 30MB
          camera: sent 30MB, holds nothing, carryover 10MB
            downlinked crater
          radar: sent 0B, holds nothing, carryover 60MB
        ok add radar sweep: 200MB
        ok pass p2: 100MB now for 3s
        plan p2: 100MB of 100MB
          camera: 0B
          radar: 100MB
        ok lost p1: 30MB
          lost camera crater: 30MB
        plan p2: 100MB of 100MB
          camera: 30MB
          radar: 70MB
        report p2: sent 100MB of 100MB
          camera: sent 30MB, holds nothing, carryover 50MB
            downlinked crater
          radar: sent 70MB, holds 130MB in 1 product, carryover 50MB

        """,
      exit_code: 1,
    )
  })
}

fn cut_off(place: Str) -> Text {
  "downlink: {place}: the line has no newline, so it may have been cut off\n"
}

test "word on a last line that has no newline is refused" with scenarios {
  with_tool(() => {
    first = run_command("state", input: """
      queue camera 1 40MB
      add camera crater 30MB
      add camera ridge 10MB
      pass p1 100MB now 0s
      received p1
      """)
    expect first.exit_code == 1 and first.stderr.ends_with(cut_off("standard input:5"))
    expect first.stdout == """
      ok queue camera: priority 1, share 40MB
      ok add camera crater: 30MB
      ok add camera ridge: 10MB
      ok pass p1: 100MB now for 0s
      report p1: sent 40MB of 100MB
        camera: sent 40MB, holds nothing, carryover 0B
          downlinked crater
          downlinked ridge

      """

    second = "unconfirmed\nreceived p1 camera crater\nlost p1 camera ridge"
    expect run_command("state", input: second) == CommandResult {
      exit_code: 1,
      stdout: """
        unconfirmed: 40MB
          p1 camera crater: 30MB
          p1 camera ridge: 10MB
        ok received p1: 30MB
          free camera crater

        """,
      stderr: cut_off("standard input:3"),
    }
  })
}

test "wherever a file of word is cut off, none of its last line is taken" with scenarios {
  with_tool(() => {
    expect run_command("state", input: "{setup}pass p 1GB now 0s\n").exit_code == 0
    mark = each("", "\u{feff}")
    line = "{mark}received p camera a{each("\n", "\r\n")}"
    for size in "{mark}received".size..line.size {
      write_file("feed", line[..size])
      expect run_command("state feed") == CommandResult { exit_code: 1, stderr: cut_off("feed:1") }
    }

    write_file("feed", line)
    expect run_command("state feed")
      == CommandResult { stdout: "ok received p: 60MB\n  free camera a\n" }
  })
}

test "word whose newline comes later waits for it" with scenarios {
  with_tool(() => {
    process = start_and_type("{setup}pass p 1GB now 0s\nlost p")
    _ = tasks.sleep(1m)
    process.type_text(" radar b\n")
    process.close_input()
    expect process.wait_for_exit(1s) == 0
    expect process.stdout().ends_with("ok lost p: 50MB\n  lost radar b: 50MB\n")
  })
}
