// The warning that a feed gets after a `lost` is refused.
import tasks
import server/scenarios { run_command, start_command, write_file }
import ./harness { expect_output, setup, with_tool }

test "a mistyped loss doesn't let the next line free the product" with scenarios {
  with_tool(() => {
    expect_output(
      """
        queue camera 1 1GB
        add camera ridge 50MB
        add camera crater 60MB
        pass p1 1GB now 0s
        lost p1 camera rigde
        received p1
        unconfirmed
        lost p1 camera ridge
        received p1
        list camera

        """,
      """
        ok queue camera: priority 1, share 1GB
        ok add camera ridge: 50MB
        ok add camera crater: 60MB
        ok pass p1: 1GB now for 0s
        report p1: sent 110MB of 1GB
          camera: sent 110MB, holds nothing, carryover 890MB
            downlinked ridge
            downlinked crater
        unconfirmed: 110MB
          p1 camera ridge: 50MB
          p1 camera crater: 60MB
        ok lost p1: 50MB
          lost camera ridge: 50MB
        ok received p1: 60MB
          free camera crater
        list camera: holds 50MB in 1 product
          ridge: 50MB

        """,
      exit_code: 1,
      error_has: "standard input:6: an earlier `lost p1` on this feed was refused",
    )
  })
}

test "refused losses hold back one word on all of their pass, and no other" with scenarios {
  with_tool(() => {
    expect_output(
      """
        queue camera 1 1GB
        add camera a 10MB
        add camera b 10MB
        add camera c 10MB
        add camera d 10MB
        pass p1 10MB now 0s
        pass p2 30MB now 0s
        lost p2 camra b
        lost p2 camera
        lost p2 camera c
        received p1
        received p2 camera d
        received p2
        unconfirmed
        received p2
        lost p1 camera a

        """,
      """
        ok queue camera: priority 1, share 1GB
        ok add camera a: 10MB
        ok add camera b: 10MB
        ok add camera c: 10MB
        ok add camera d: 10MB
        ok pass p1: 10MB now for 0s
        report p1: sent 10MB of 10MB
          camera: sent 10MB, holds 30MB in 3 products, carryover 990MB
            downlinked a
        ok pass p2: 30MB now for 0s
        report p2: sent 30MB of 30MB
          camera: sent 30MB, holds nothing, carryover 1.96GB
            downlinked b
            downlinked c
            downlinked d
        ok lost p2: 10MB
          lost camera c: 10MB
        ok received p1: 10MB
          free camera a
        ok received p2: 10MB
          free camera d
        unconfirmed: 10MB
          p2 camera b: 10MB
        ok received p2: 10MB
          free camera b

        """,
      exit_code: 1,
    )

    expect_output(
      """
        received p1
        report p2

        """,
      """
        ok received p1: 0B
        report p2: sent 30MB of 30MB
          camera: sent 30MB, holds nothing, carryover 1.96GB
            downlinked b
            downlinked c
            downlinked d
            lost c: 10MB
            free b
            free d

        """,
    )
  })
}

test "a loss that comes just before its pass ends holds back the word after that" with scenarios {
  with_tool(() => {
    write_file("other", "{setup}pass p 1GB now 2s\n")
    process = start_command("state - other")
    _ = tasks.sleep(1500ms)
    process.type_text("lost p camera a\nreceived p\n")
    _ = tasks.sleep(1s)
    process.type_text("received p\n")
    process.close_input()
    expect process.wait_for_exit(1s) == 1 and not process.stdout().contains("free")
    expect process.stderr().count("that pass hasn't ended") == 2
    expect process.stderr().contains("standard input:3: an earlier `lost p`")
  })
}

test "feeds that act at once are each warned of just their own refused losses" with scenarios {
  with_tool(() => {
    expect run_command("state", input: "{setup}pass p 1GB now 0s\n").exit_code == 0
    for name in ["x", "y"] {
      write_file(name, "lost p camera typo\nreceived p\n".repeat(5))
    }

    write_file("z", "received p\n".repeat(10))
    result = run_command("state x y z")
    expect result.stdout.count("ok received p") == 10 and not result.stderr.contains("downlink: z")
    expect result.stderr.count("an earlier `lost p`") == 10
  })
}

type ZeroToTwo = Int where 0 <= it <= 2

// What can follow `lost PASS`. Whether the first two are refused depends on what came before.
table Ending    | text: Str {
  whole_pass    | ""
  one_product   | " camera 0"
  wrong_queue   | " camra 0"
  wrong_product | " camera O"
  too_short     | " camera"
  too_long      | " camera 0 1"
  control       | " camera \u{1b}0"
  commented     | " camera # 0"
}

type GroundLine =
  | lost(pass: ZeroToTwo, Ending, is_spaced_oddly: Bool, is_utf8: Bool)
  | received(pass: ZeroToTwo, product: ZeroToTwo?)
  | run(pass: ZeroToTwo)

fn GroundLine.bytes(self) -> List<u8> {
  match self {
    :lost(pass, ending, is_spaced_oddly, is_utf8) => {
      line = if is_spaced_oddly {
        " lost\t{pass}{ending.text}\r"
      } else {
        "lost {pass}{ending.text}"
      }

      if is_utf8 { concat([line]) } else { concat([line, [' ', 0xff]]) }
    }
    :received(pass, none) => concat(["received {pass}"])
    :received(pass, some(product)) => concat(["received {pass} camera {product}"])
    :run(pass) => concat(["pass {pass} 2B now 0s"])
  }
}

// This judges only by what the ground is told of each line.
test "however a loss is refused, its feed is warned once before it can free that pass" (
  runs: [List<GroundLine>; 2],
) with scenarios {
  with_tool(() => {
    adds = List.filled_by(6, number => "add camera {number} 1B\n").join("")
    expect run_command("state", input: "queue camera 1 1B\n{adds}pass 0 2B now 0s\n").exit_code == 0
    var has_ended = [true, false, false]
    for lines in runs {
      write_file("feed", lines.flat_map(line => concat([line.bytes(), "\n"])))
      errors = run_command("state feed").stderr.lines().map(line => copy line)
      var is_warning_due = [false; 3]
      for i, line in lines {
        refusal = errors.first_where(error => error.starts_with("downlink: feed:{i + 1}: "))
        is_warned = refusal is some(message) and message.contains("`lost ")
        if line is :received(pass, none) {
          expect is_warned == (has_ended[pass] and is_warning_due[pass])
          expect (refusal is none) == (has_ended[pass] and not is_warned)
          if is_warned { is_warning_due[pass] = false }
        } else {
          expect not is_warned
        }

        if line is :lost(pass, _, _, _) and refusal is not none { is_warning_due[pass] = true }
        if line is :run(pass) { has_ended[pass] = true }
      }
    }
  })
}
