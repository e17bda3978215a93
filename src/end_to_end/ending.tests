// Ending a pass early.
import tasks
import server/scenarios { run_command }
import ./harness { camera, crater, expect_output, start_and_type, with_tool }

test "a pass that's ended at once is cut short, and leaves its time to others" with scenarios {
  with_tool(() => {
    expect_output(
      """
        queue camera 2 40MB
        queue radar 1 30MB
        add camera crater 60MB
        pass p1 1GB now 10d
        end p1
        pass p2 100MB now 0s
        received p1
        received p2

        """,
      """
        ok queue camera: priority 2, share 40MB
        ok queue radar: priority 1, share 30MB
        ok add camera crater: 60MB
        ok pass p1: 1GB now for 240h0m0s
        ok end p1
        report p1: cut short, sent 0B of 1GB
          camera: sent 0B, holds 60MB in 1 product, carryover 40MB
          radar: sent 0B, holds nothing, carryover 30MB
        ok pass p2: 100MB now for 0s
        report p2: sent 60MB of 100MB
          camera: sent 60MB, holds nothing, carryover 20MB
            downlinked crater
          radar: sent 0B, holds nothing, carryover 60MB
        ok received p1: 0B
        ok received p2: 60MB
          free camera crater

        """,
    )
  })
}

test "only the pass under way can be ended, and word on it can then be given" with scenarios {
  with_tool(() => {
    expect_output(
      """
        guarantee 1
        queue high 2 100MB
        queue low 1 50MB
        add high a 500MB
        add low b 5MB
        pass p1 100MB now 10d
        lost p1 low b
        received p1
        end p1
        received p1
        unconfirmed
        lost p1 low b
        received p1
        status

        """,
      """
        ok guarantee 1
        ok queue high: priority 2, share 100MB
        ok queue low: priority 1, share 50MB
        ok add high a: 500MB
        ok add low b: 5MB
        ok pass p1: 100MB now for 240h0m0s
        ok end p1
        report p1: cut short, sent 10MB of 100MB
          high: sent 5MB, holds 495MB in 1 product, carryover 95MB
          low: sent 5MB, holds nothing, carryover 45MB
            downlinked b
        unconfirmed: 10MB
          p1 high a: 5MB
          p1 low b: 5MB
        ok lost p1: 5MB
          lost low b: 5MB
        ok received p1: 5MB
        status: guarantee 1
          queue high: priority 2, share 100MB, holds 495MB in 1 product, carryover 95MB
          queue low: priority 1, share 50MB, holds 5MB in 1 product, carryover 50MB

        """,
      exit_code: 1,
    )

    expect_output(
      """
        pass later 50MB 2090-01-01T12:00:00Z 10m
        end later
        cancel later
        end nowhere
        end p1
        end
        report p1

        """,
      """
        ok pass later: 50MB at 2090-01-01T12:00:00.000Z for 10m0s
        ok cancel later
        report p1: cut short, sent 10MB of 100MB
          high: sent 5MB, holds 495MB in 1 product, carryover 95MB
          low: sent 5MB, holds nothing, carryover 45MB
            downlinked b
            lost b: 5MB

        """,
      exit_code: 1,
      error_has: ":2: that pass hasn't begun",
    )
  })
}

test "a pass that's ended partway sends no further part, and its time is free after a restart"
    with scenarios {
  with_tool(() => {
    process = start_and_type("{camera}{crater}pass p 1GB now 100s\n")
    _ = tasks.sleep(2900ms)
    process.type_text("end p\n")
    process.close_input()
    expect process.wait_for_exit(1s) == 0
    expect process.stdout().ends_with("""
      ok end p
      report p: cut short, sent 20MB of 1GB
        camera: sent 20MB, holds 880MB in 1 product, carryover 980MB

      """)
    expect process.stderr().ends_with("""
      warn: pass ended pass="p" outcome="cut_short" capacity=1000000000 sent=20000000
      info: allocated pass="p" queue="camera" bytes=20000000 carryover=980000000 held=880000000

      """)

    next =
      run_command("state", input: "end p\npass q 1GB {Clock.now() - 2s} 5s\npass r 1GB now 5s\n")
    expect next.stderr.contains(":1: that pass has ended")
    expect next.stderr.contains(":2: that would overlap pass p")
    expect next.stdout.contains("report r: sent 880MB of 1GB")
  })
}
