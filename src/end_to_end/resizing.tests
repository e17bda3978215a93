// Correcting a product's size.
import server/scenarios { run_command }
import ./harness { expect_output, with_tool }

test "the plan, the list and the next run go by a product's new size" with scenarios {
  with_tool(() => {
    expect_output(
      """
        queue camera 2 40MB
        queue radar 1 30MB
        add camera crater 60GB
        add camera ridge 50MB
        add camera dune 5MB
        add radar sweep 10MB
        pass later 100MB 2090-01-01T12:00:00Z 10m
        plan
        resize camera crater 6MB
        resize camera ridge 20MB
        resize radar sweep 45MB
        resize radar sweep 45MB
        plan
        cancel later
        list camera
        status

        """,
      """
        ok queue camera: priority 2, share 40MB
        ok queue radar: priority 1, share 30MB
        ok add camera crater: 60GB
        ok add camera ridge: 50MB
        ok add camera dune: 5MB
        ok add radar sweep: 10MB
        ok pass later: 100MB at 2090-01-01T12:00:00.000Z for 10m0s
        plan later: 100MB of 100MB
          camera: 90MB
          radar: 10MB
        ok resize camera crater: 6MB
        ok resize camera ridge: 20MB
        ok resize radar sweep: 45MB
        ok resize radar sweep: 45MB
        plan later: 76MB of 100MB
          camera: 31MB
          radar: 45MB
        ok cancel later
        list camera: holds 31MB in 3 products
          crater: 6MB
          ridge: 20MB
          dune: 5MB
        status: guarantee 4
          queue camera: priority 2, share 40MB, holds 31MB in 3 products, carryover 0B
          queue radar: priority 1, share 30MB, holds 45MB in 1 product, carryover 0B

        """,
    )

    expect_output(
      """
        list camera
        pass p1 60MB now 0s
        received p1

        """,
      """
        list camera: holds 31MB in 3 products
          crater: 6MB
          ridge: 20MB
          dune: 5MB
        ok pass p1: 60MB now for 0s
        report p1: sent 60MB of 60MB
          camera: sent 31MB, holds nothing, carryover 9MB
            downlinked crater
            downlinked ridge
            downlinked dune
          radar: sent 29MB, holds 16MB in 1 product, carryover 1MB
        ok received p1: 60MB
          free camera crater
          free camera ridge
          free camera dune

        """,
    )
  })
}

test "a product can be resized after its sending has begun" with scenarios {
  with_tool(() => {
    expect_output(
      """
        queue camera 1 40MB
        add camera crater 500MB
        add camera ridge 50MB
        pass p1 30MB now 0s
        resize camera crater 45MB
        list camera
        unconfirmed
        report p1
        received p1
        resize camera crater 55MB
        status
        pass p2 40MB now 0s
        received p2

        """,
      """
        ok queue camera: priority 1, share 40MB
        ok add camera crater: 500MB
        ok add camera ridge: 50MB
        ok pass p1: 30MB now for 0s
        report p1: sent 30MB of 30MB
          camera: sent 30MB, holds 520MB in 2 products, carryover 10MB
        ok resize camera crater: 45MB
        list camera: holds 65MB in 2 products
          crater: 45MB (30MB sent)
          ridge: 50MB
        unconfirmed: 30MB
          p1 camera crater: 30MB
        report p1: sent 30MB of 30MB
          camera: sent 30MB, holds 520MB in 2 products, carryover 10MB
        ok received p1: 30MB
        ok resize camera crater: 55MB
        status: guarantee 4
          queue camera: priority 1, share 40MB, holds 75MB in 2 products, carryover 10MB
        ok pass p2: 40MB now for 0s
        report p2: sent 40MB of 40MB
          camera: sent 40MB, holds 35MB in 1 product, carryover 10MB
            downlinked crater
        ok received p2: 40MB
          free camera crater

        """,
    )
  })
}

test "a resize can't undo a product's freeing, or leave nothing to be received" with scenarios {
  with_tool(() => {
    expect_output(
      """
        queue camera 1 40MB
        add camera a 10MB
        add camera b 10MB
        add camera c 10MB
        add camera d 10MB
        pass p1 25MB now 0s
        received p1 camera a
        received p1 camera c
        resize camera a 11MB
        resize camera a 10MB
        resize camera c 5MB
        resize camera c 5.000001MB
        resize camera b 13MB
        list camera
        received p1
        pass p2 4MB now 0s
        received p2

        """,
      """
        ok queue camera: priority 1, share 40MB
        ok add camera a: 10MB
        ok add camera b: 10MB
        ok add camera c: 10MB
        ok add camera d: 10MB
        ok pass p1: 25MB now for 0s
        report p1: sent 25MB of 25MB
          camera: sent 25MB, holds 15MB in 2 products, carryover 15MB
            downlinked a
            downlinked b
        ok received p1: 10MB
          free camera a
        ok received p1: 5MB
        ok resize camera a: 10MB
        ok resize camera c: 5.000001MB
        ok resize camera b: 13MB
        list camera: holds 13.000001MB in 3 products
          b: 13MB (10MB sent)
          c: 5.000001MB (5MB sent)
          d: 10MB
        ok received p1: 10MB
        ok pass p2: 4MB now for 0s
        report p2: sent 4MB of 4MB
          camera: sent 4MB, holds 9.000001MB in 1 product, carryover 51MB
            downlinked b
            downlinked c
        ok received p2: 4MB
          free camera b
          free camera c

        """,
      exit_code: 1,
      error_has: ":9: that product has been freed",
    )
  })
}

test "a resize bears at once on the plan of the pass under way" with scenarios {
  with_tool(() => {
    expect_output(
      """
        queue camera 2 40MB
        queue radar 1 30MB
        add camera crater 1GB
        add radar sweep 200MB
        pass p1 90MB now 3s
        plan
        resize camera crater 25MB
        plan

        """,
      """
        ok queue camera: priority 2, share 40MB
        ok queue radar: priority 1, share 30MB
        ok add camera crater: 1GB
        ok add radar sweep: 200MB
        ok pass p1: 90MB now for 3s
        plan p1: 90MB of 90MB
          camera: 60MB
          radar: 30MB
        ok resize camera crater: 25MB
        plan p1: 90MB of 90MB
          camera: 25MB
          radar: 65MB
        report p1: sent 90MB of 90MB
          camera: sent 25MB, holds nothing, carryover 15MB
            downlinked crater
          radar: sent 65MB, holds 135MB in 1 product, carryover 0B

        """,
    )
  })
}

test "only the new size counts toward the most that a queue can take" with scenarios {
  with_tool(() => {
    expect_output(
      """
        queue camera 1 40MB
        queue radar 1 40MB
        add camera crater 600000TB
        add camera ridge 10MB
        resize sonar crater 1MB
        resize radar crater 1MB
        resize camera crater 0B
        resize camera crater 20
        resize camera crater
        resize camera ridge 500000TB
        resize camera crater 100000TB
        resize camera ridge 900000TB
        add camera dune 1B
        resize camera ridge 1GB
        add camera dune 1B
        list camera

        """,
      """
        ok queue camera: priority 1, share 40MB
        ok queue radar: priority 1, share 40MB
        ok add camera crater: 600000TB
        ok add camera ridge: 10MB
        ok resize camera crater: 100000TB
        ok resize camera ridge: 900000TB
        ok resize camera ridge: 1GB
        ok add camera dune: 1B
        list camera: holds 100000.001000000001TB in 3 products
          crater: 100000TB
          ridge: 1GB
          dune: 1B

        """,
      exit_code: 1,
    )
  })
}

test "a queue that a resize empties isn't near starvation, but keeps its count" with scenarios {
  with_tool(() => {
    queues = "guarantee 2\nqueue high 2 100B\nqueue low 1 50B\nadd high a 1kB\nadd low b 1kB\n"
    passes = List.filled_by(3, number => "pass {number} 100B now 0s\n").join("")
    expect run_command("state", input: "{queues}{passes}").stderr.count("near starvation") == 2
    emptied = run_command("state", input: "resize low b 10B\npass idle 100B now 0s\n")
    expect emptied.stdout.contains("low: sent 0B, holds nothing")
    expect not emptied.stderr.contains("near starvation")
    expect run_command("state", input: "resize low b 1kB\npass next 100B now 0s\n").stdout
      .contains("low: sent 10B")
  })
}

test "lost bytes can be taken away by a resize" with scenarios {
  with_tool(() => {
    expect_output(
      """
        queue camera 1 40MB
        add camera crater 50MB
        add camera ridge 20MB
        pass p1 30MB now 0s
        lost p1
        resize camera crater 35MB
        list camera
        status
        pass p2 45MB now 0s
        received p2
        report p1

        """,
      """
        ok queue camera: priority 1, share 40MB
        ok add camera crater: 50MB
        ok add camera ridge: 20MB
        ok pass p1: 30MB now for 0s
        report p1: sent 30MB of 30MB
          camera: sent 30MB, holds 40MB in 2 products, carryover 10MB
        ok lost p1: 30MB
          lost camera crater: 30MB
        ok resize camera crater: 35MB
        list camera: holds 55MB in 2 products
          crater: 35MB
          ridge: 20MB
        status: guarantee 4
          queue camera: priority 1, share 40MB, holds 55MB in 2 products, carryover 40MB
        ok pass p2: 45MB now for 0s
        report p2: sent 45MB of 45MB
          camera: sent 45MB, holds 10MB in 1 product, carryover 35MB
            downlinked crater
        ok received p2: 45MB
          free camera crater
        report p1: sent 30MB of 30MB
          camera: sent 30MB, holds 40MB in 2 products, carryover 10MB
            lost crater: 30MB

        """,
    )
  })
}

test "a smaller size can't cancel lost bytes while others are counted as sent" with scenarios {
  with_tool(() => {
    expect_output(
      """
        queue camera 1 1GB
        add camera ridge 350GB
        pass p1 350MB now 0s
        pass p2 350MB now 0s
        lost p1
        resize camera ridge 350MB
        resize camera ridge 699.999999MB
        received p2
        resize camera ridge 700MB
        list camera
        pass p3 1GB now 0s
        received p3

        """,
      """
        ok queue camera: priority 1, share 1GB
        ok add camera ridge: 350GB
        ok pass p1: 350MB now for 0s
        report p1: sent 350MB of 350MB
          camera: sent 350MB, holds 349.65GB in 1 product, carryover 650MB
        ok pass p2: 350MB now for 0s
        report p2: sent 350MB of 350MB
          camera: sent 350MB, holds 349.3GB in 1 product, carryover 1.3GB
        ok lost p1: 350MB
          lost camera ridge: 350MB
        ok received p2: 350MB
        ok resize camera ridge: 700MB
        list camera: holds 350MB in 1 product
          ridge: 700MB (350MB sent)
        ok pass p3: 1GB now for 0s
        report p3: sent 350MB of 1GB
          camera: sent 350MB, holds nothing, carryover 2GB
            downlinked ridge
        ok received p3: 350MB
          free camera ridge

        """,
      exit_code: 1,
      error_has: "700MB",
    )
  })
}

test "a product that was all lost can be cut, until it's sent again" with scenarios {
  with_tool(() => {
    expect_output(
      """
        queue camera 1 1GB
        add camera ridge 350GB
        pass p1 1GB now 0s
        lost p1
        resize camera ridge 350MB
        pass p2 100MB now 0s
        resize camera ridge 300MB
        resize camera ridge 350MB
        resize camera ridge 400MB
        list camera

        """,
      """
        ok queue camera: priority 1, share 1GB
        ok add camera ridge: 350GB
        ok pass p1: 1GB now for 0s
        report p1: sent 1GB of 1GB
          camera: sent 1GB, holds 349GB in 1 product, carryover 0B
        ok lost p1: 1GB
          lost camera ridge: 1GB
        ok resize camera ridge: 350MB
        ok pass p2: 100MB now for 0s
        report p2: sent 100MB of 100MB
          camera: sent 100MB, holds 250MB in 1 product, carryover 1.9GB
        ok resize camera ridge: 350MB
        ok resize camera ridge: 400MB
        list camera: holds 300MB in 1 product
          ridge: 400MB (100MB sent)

        """,
      exit_code: 1,
      error_has: "1.1GB",
    )
  })
}
