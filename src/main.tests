// These tests run the real main on a simulated machine.
import tasks
import server/scenarios { CommandResult, becomes_true, run_command, start_command, write_file }

const setup = "queue camera 2 40MB\nqueue radar 1 30MB\nadd camera a 60MB\nadd radar b 50MB\n"

fn with_tool(scene: fn()) {
  scenarios.run(main, autostart: false, files: [("setup", setup)], scene)
}

// Leaves out the lines that confirm changes.
fn answers(output: Str) -> Text {
  output.lines().filter(line => not line.starts_with("ok ")).map(line => "{line}\n").join("")
}

test "it runs until the last pass has ended, and reports each one" with scenarios {
  with_tool(() => {
    result = run_command("", input: "{setup}pass two 20MB +20s 5s\npass one 100MB +2s 8s\n")
    expect result.exit_code == 0
    expect answers(result.stdout) == """
      report one: sent 100MB of 100MB
        camera: sent 60MB, holds nothing, carryover 0B
          downlinked a
        radar: sent 40MB, holds 10MB in 1 product, carryover 0B
      report two: sent 10MB of 20MB
        camera: sent 0B, holds nothing, carryover 40MB
        radar: sent 10MB, holds nothing, carryover 20MB
          downlinked b

      """
  })
}

test "a feed that stays open can add to a pass that's under way, and change it" with scenarios {
  with_tool(() => {
    write_file("operators", "{setup}pass one 100MB now 10s\n")
    process = start_command("- operators")
    _ = tasks.sleep(5s)
    process.type_text("queue flare 9 50MB\nadd flare c 15MB\ncapacity one 85MB\n")
    expect becomes_true(10s, () => process.stdout().contains("report one"))
    expect answers(process.stdout()) == """
      report one: sent 85MB of 85MB
        camera: sent 40MB, holds 20MB in 1 product, carryover 0B
        radar: sent 30MB, holds 20MB in 1 product, carryover 0B
        flare: sent 15MB, holds nothing, carryover 35MB
          downlinked c

      """
    expect process.exit_code() is none
    process.close_input()
    expect process.wait_for_exit(1s) == 0
  })
}

test "of several feeds that add the same products at once, one succeeds with each" with scenarios {
  with_tool(() => {
    adds = List.filled_by(20, number => "add camera {number} 1MB\n").join("")
    for name in ["x", "y", "z"] { write_file(name, "queue camera 1 1MB\n{adds}") }
    result = run_command("x y z")
    expect result.exit_code == 1 and result.stderr.count("that product was added before") == 40
    for number in 0..20 { expect result.stdout.count("ok add camera {number}:") == 1 }
  })
}

test "a bad line is reported, and the rest still run" with scenarios {
  with_tool(() => {
    write_file("feed", "# Radar\nadd radar a 1MB\n\nqueue radar 1 5\nguarantee 2")
    expect run_command("feed") == CommandResult {
      exit_code: 1,
      stdout: "ok guarantee 2\n",
      stderr: """
        downlink: feed:2: there's no such queue
        downlink: feed:4: expected a size from 1B to 1000000TB, such as 1.5MB, but got "5"

        """,
    }
  })
}

test "nothing runs if a feed can't be opened" with scenarios {
  with_tool(() => {
    expect run_command("setup x")
      == CommandResult { exit_code: 2, stderr: "downlink: \"x\": no such file or folder\n" }
    expect run_command("- -").exit_code == 2
  })
}

test "it stops if its output is lost" with scenarios {
  with_tool(() => {
    process = start_command("")
    process.close_output()
    process.type_text("pass one 1MB +1h 1m\n")
    expect process.wait_for_exit(1m) == 3
  })
}
