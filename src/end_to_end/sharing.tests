// How passes are shared, as the reports, the plans and the log show it.
import tasks
import server/scenarios { becomes_true, run_command, start_command, write_file }
import ./harness { answers, expect_output, setup, with_tool }

test "it runs until the last pass has ended, and reports each one" with scenarios {
  with_tool(() => {
    result = run_command("state", input: "{setup}pass two 20MB +20s 5s\npass one 100MB +2s 8s\n")
    expect result.exit_code == 0
    expect answers(result.stdout) == """
      report one: sent 100MB of 100MB
        camera: sent 60MB, holds nothing, carryover 0B
          downlinked a
        radar: sent 40MB, holds 10MB in 1 product, carryover 0B
      report two: sent 10MB of 20MB
        camera: sent 0B, holds nothing, carryover 40MB
        radar: sent 10MB, holds nothing, carryover 20MB
          downlinked b

      """
  })
}

test "passes that start now print the same in every rehearsal" with scenarios {
  with_tool(() => {
    expect_output(
      """
        queue camera 2 40MB
        queue radar 1 30MB
        add camera crater 60MB
        add camera ridge 50MB
        add radar sweep 10MB
        pass svalbard-1 100MB now 0s
        """,
      """
        ok queue camera: priority 2, share 40MB
        ok queue radar: priority 1, share 30MB
        ok add camera crater: 60MB
        ok add camera ridge: 50MB
        ok add radar sweep: 10MB
        ok pass svalbard-1: 100MB now for 0s
        report svalbard-1: sent 100MB of 100MB
          camera: sent 90MB, holds 20MB in 1 product, carryover 0B
            downlinked crater
          radar: sent 10MB, holds nothing, carryover 20MB
            downlinked sweep

        """,
    )

    expect_output(
      """
        add radar storm 80MB
        pass troll-1 90MB now 3s
        """,
      """
        ok add radar storm: 80MB
        ok pass troll-1: 90MB now for 3s
        report troll-1: sent 90MB of 90MB
          camera: sent 20MB, holds nothing, carryover 20MB
            downlinked ridge
          radar: sent 70MB, holds 10MB in 1 product, carryover 0B

        """,
    )

    expect_output(
      """
        pass troll-2 100MB now 2s
        """,
      """
        ok pass troll-2: 100MB now for 2s
        report troll-2: sent 10MB of 100MB
          camera: sent 0B, holds nothing, carryover 60MB
          radar: sent 10MB, holds nothing, carryover 20MB
            downlinked storm

        """,
    )
  })
}

test "a pass that begins on time takes its first slices from all of its capacity" with scenarios {
  with_tool(() => {
    expect_output(
      """
        guarantee 1
        queue high 2 100MB
        queue low 1 50MB
        add high a 500MB
        add low b 500MB
        pass p 100MB now 2s
        """,
      """
        ok guarantee 1
        ok queue high: priority 2, share 100MB
        ok queue low: priority 1, share 50MB
        ok add high a: 500MB
        ok add low b: 500MB
        ok pass p: 100MB now for 2s
        report p: sent 100MB of 100MB
          high: sent 95MB, holds 405MB in 1 product, carryover 5MB
          low: sent 5MB, holds 495MB in 1 product, carryover 45MB

        """,
    )
  })
}

test "a pass that's yet to begin is confirmed by its time, and planned in full" with scenarios {
  with_tool(() => {
    expect_output(
      """
        queue camera 1 40MB
        add camera crater 60MB
        pass later 50MB 2090-01-01T12:00:00Z 10m
        plan
        cancel later
        """,
      """
        ok queue camera: priority 1, share 40MB
        ok add camera crater: 60MB
        ok pass later: 50MB at 2090-01-01T12:00:00.000Z for 10m0s
        plan later: 50MB of 50MB
          camera: 50MB
        ok cancel later

        """,
    )
  })
}

test "equal priorities split a pass by what they're owed, and a lower one catches up later"
    with scenarios {
  with_tool(() => {
    expect_output(
      """
        queue camera 1 20MB
        queue radar 1 60MB
        queue sounder -1 10MB
        add camera crater 95MB
        add radar sweep 85MB
        add sounder echo 50MB
        pass p1 40MB now 0s
        pass p2 160MB now 0s

        """,
      """
        ok queue camera: priority 1, share 20MB
        ok queue radar: priority 1, share 60MB
        ok queue sounder: priority -1, share 10MB
        ok add camera crater: 95MB
        ok add radar sweep: 85MB
        ok add sounder echo: 50MB
        ok pass p1: 40MB now for 0s
        report p1: sent 40MB of 40MB
          camera: sent 10MB, holds 85MB in 1 product, carryover 10MB
          radar: sent 30MB, holds 55MB in 1 product, carryover 30MB
          sounder: sent 0B, holds 50MB in 1 product, carryover 10MB
        ok pass p2: 160MB now for 0s
        report p2: sent 160MB of 160MB
          camera: sent 85MB, holds nothing, carryover 0B
            downlinked crater
          radar: sent 55MB, holds nothing, carryover 35MB
            downlinked sweep
          sounder: sent 20MB, holds 30MB in 1 product, carryover 0B

        """,
    )
  })
}

test "a new share cuts the carryover at once, and a new priority applies to the next pass"
    with scenarios {
  with_tool(() => {
    expect_output(
      """
        queue camera 2 40MB
        queue radar 1 30MB
        pass p1 10MB now 0s
        pass p2 10MB now 0s
        pass p3 10MB now 0s
        queue camera 2 15MB
        queue radar 3 30MB
        status
        add camera crater 200MB
        add radar sweep 200MB
        pass p4 100MB now 0s

        """,
      """
        ok queue camera: priority 2, share 40MB
        ok queue radar: priority 1, share 30MB
        ok pass p1: 10MB now for 0s
        report p1: sent 0B of 10MB
          camera: sent 0B, holds nothing, carryover 40MB
          radar: sent 0B, holds nothing, carryover 30MB
        ok pass p2: 10MB now for 0s
        report p2: sent 0B of 10MB
          camera: sent 0B, holds nothing, carryover 80MB
          radar: sent 0B, holds nothing, carryover 60MB
        ok pass p3: 10MB now for 0s
        report p3: sent 0B of 10MB
          camera: sent 0B, holds nothing, carryover 80MB
          radar: sent 0B, holds nothing, carryover 60MB
        ok queue camera: priority 2, share 15MB
        ok queue radar: priority 3, share 30MB
        status: guarantee 4
          queue camera: priority 2, share 15MB, holds nothing, carryover 30MB
          queue radar: priority 3, share 30MB, holds nothing, carryover 60MB
        ok add camera crater: 200MB
        ok add radar sweep: 200MB
        ok pass p4: 100MB now for 0s
        report p4: sent 100MB of 100MB
          camera: sent 10MB, holds 190MB in 1 product, carryover 30MB
          radar: sent 90MB, holds 110MB in 1 product, carryover 0B

        """,
    )
  })
}

test "a lower guarantee bears at once on the plan of the next pass" with scenarios {
  with_tool(() => {
    expect_output(
      """
        queue high 2 100MB
        queue low 1 50MB
        add high a 500MB
        add low b 500MB
        pass p1 100MB now 0s
        pass later 100MB 2090-01-01T12:00:00Z 10m
        plan
        guarantee 2
        plan
        status
        cancel later
        pass p2 100MB now 0s

        """,
      """
        ok queue high: priority 2, share 100MB
        ok queue low: priority 1, share 50MB
        ok add high a: 500MB
        ok add low b: 500MB
        ok pass p1: 100MB now for 0s
        report p1: sent 100MB of 100MB
          high: sent 100MB, holds 400MB in 1 product, carryover 0B
          low: sent 0B, holds 500MB in 1 product, carryover 50MB
        ok pass later: 100MB at 2090-01-01T12:00:00.000Z for 10m0s
        plan later: 100MB of 100MB
          high: 100MB
          low: 0B
        ok guarantee 2
        plan later: 100MB of 100MB
          high: 90MB
          low: 10MB
        status: guarantee 2
          queue high: priority 2, share 100MB, holds 400MB in 1 product, carryover 0B
          queue low: priority 1, share 50MB, holds 500MB in 1 product, carryover 50MB
          pass later: 100MB at 2090-01-01T12:00:00.000Z for 10m0s
        ok cancel later
        ok pass p2: 100MB now for 0s
        report p2: sent 100MB of 100MB
          high: sent 90MB, holds 310MB in 1 product, carryover 10MB
          low: sent 10MB, holds 490MB in 1 product, carryover 90MB

        """,
    )
  })
}

test "passes go by time, can't overlap and have a byte for each queue, and a canceled name is free"
    with scenarios {
  with_tool(() => {
    expect_output(
      """
        queue camera 2 40MB
        queue radar 1 30MB
        pass b 100MB 2090-01-01T12:10:00Z 10m
        pass a 2B 2090-01-01T12:00:00Z 10m
        pass c 100MB 2090-01-01T12:19:00Z 10m
        pass b 100MB 2090-01-02T12:00:00Z 10m
        capacity a 1B
        queue sounder 1 10MB
        capacity a 50MB
        queue sounder 1 10MB
        status
        cancel a
        cancel b
        pass a 1MB now 0s
        cancel a
        plan

        """,
      """
        ok queue camera: priority 2, share 40MB
        ok queue radar: priority 1, share 30MB
        ok pass b: 100MB at 2090-01-01T12:10:00.000Z for 10m0s
        ok pass a: 2B at 2090-01-01T12:00:00.000Z for 10m0s
        ok capacity a: 50MB
        ok queue sounder: priority 1, share 10MB
        status: guarantee 4
          queue camera: priority 2, share 40MB, holds nothing, carryover 0B
          queue radar: priority 1, share 30MB, holds nothing, carryover 0B
          queue sounder: priority 1, share 10MB, holds nothing, carryover 0B
          pass a: 50MB at 2090-01-01T12:00:00.000Z for 10m0s
          pass b: 100MB at 2090-01-01T12:10:00.000Z for 10m0s
        ok cancel a
        ok cancel b
        ok pass a: 1MB now for 0s
        report a: sent 0B of 1MB
          camera: sent 0B, holds nothing, carryover 40MB
          radar: sent 0B, holds nothing, carryover 30MB
          sounder: sent 0B, holds nothing, carryover 10MB
        plan: no passes

        """,
      exit_code: 1,
      error_has: ":5: that would overlap pass b",
    )
  })
}

test "a feed that stays open can add to a pass that's under way, and change it" with scenarios {
  with_tool(() => {
    write_file("operators", "{setup}pass one 100MB now 10s\n")
    process = start_command("state - operators")
    _ = tasks.sleep(5s)
    process.type_text("queue flare 9 50MB\nadd flare c 15MB\ncapacity one 85MB\n")
    expect becomes_true(10s, () => process.stdout().contains("report one"))
    expect answers(process.stdout()) == """
      report one: sent 85MB of 85MB
        camera: sent 40MB, holds 20MB in 1 product, carryover 0B
        radar: sent 30MB, holds 20MB in 1 product, carryover 0B
        flare: sent 15MB, holds nothing, carryover 35MB
          downlinked c

      """
    expect process.exit_code() is none
    process.close_input()
    expect process.wait_for_exit(1s) == 0
  })
}

test "the log has each pass's allocations and carryovers, and warns of starvation" with scenarios {
  with_tool(() => {
    queues = "guarantee 2\nqueue high 2 100B\nqueue low 1 50B\nadd high a 1kB\nadd low b 1kB\n"
    result = run_command("state", input: "{queues}pass one 100B now 0s\npass two 100B now 0s\n")
    expect result.stderr == """
      info: pass began pass="one" capacity=100
      info: planned pass="one" queue="high" bytes=100
      info: planned pass="one" queue="low" bytes=0
      info: pass ended pass="one" outcome="complete" capacity=100 sent=100
      info: allocated pass="one" queue="high" bytes=100 carryover=0 held=900
      info: allocated pass="one" queue="low" bytes=0 carryover=50 held=1000
      warn: near starvation pass="one" queue="low" passes_missed=1
      info: pass began pass="two" capacity=100
      info: planned pass="two" queue="high" bytes=90
      info: planned pass="two" queue="low" bytes=10
      info: pass ended pass="two" outcome="complete" capacity=100 sent=100
      info: allocated pass="two" queue="high" bytes=90 carryover=10 held=810
      info: allocated pass="two" queue="low" bytes=10 carryover=90 held=990

      """
  })
}
