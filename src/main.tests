// How main reads its feeds, and how it exits. Its other tests are in end_to_end/, by subject.
import tasks
import server/scenarios { CommandResult, becomes_true, run_command, start_command, write_file }
import ./end_to_end/harness { answers, setup, with_tool }

test "of several feeds that add the same products at once, one succeeds with each" with scenarios {
  with_tool(() => {
    adds = List.filled_by(20, number => "add camera {number} 1MB\n").join("")
    for name in ["x", "y", "z"] { write_file(name, "queue camera 1 1MB\n{adds}") }
    result = run_command("state x y z")
    expect result.exit_code == 1 and result.stderr.count("that product was added before") == 40
    for number in 0..20 { expect result.stdout.count("ok add camera {number}:") == 1 }
  })
}

test "a bad line is reported, and the rest still run" with scenarios {
  with_tool(() => {
    write_file("feed", "# Radar\nadd radar a 1MB\n\nqueue radar 1 5\nguarantee 2")
    expect run_command("state feed") == CommandResult {
      exit_code: 1,
      stdout: "ok guarantee 2\n",
      stderr: """
        downlink: feed:2: there's no such queue
        downlink: feed:4: expected a size from 1B to 1000000TB, such as 1.5MB, but got "5"

        """,
    }
  })
}

test "a feed may have a byte-order mark, carriage returns, tabs and comments" with scenarios {
  with_tool(() => {
    lines = [
      "\u{feff}# The camera team",
      "queue camera 1 1.5MB  # each pass",
      "",
      "add\tcamera img#1 0.25MB",
      "add camera img#2 2",
      "pass p1 1000kB now 0s",
      "received p1",
    ]

    write_file("team", lines.map(line => "{line}\r\n").join(""))
    result = run_command("state team")
    expect result.exit_code == 1 and result.stderr.contains("team:5: expected a size")
    expect result.stdout == """
      ok queue camera: priority 1, share 1.5MB
      ok add camera img#1: 250kB
      ok pass p1: 1MB now for 0s
      report p1: sent 250kB of 1MB
        camera: sent 250kB, holds nothing, carryover 1.25MB
          downlinked img#1
      ok received p1: 250kB
        free camera img#1

      """
  })
}

test "nothing runs if a feed can't be opened" with scenarios {
  with_tool(() => {
    expect run_command("state setup x")
      == CommandResult { exit_code: 2, stderr: "downlink: \"x\": no such file or folder\n" }
    expect run_command("state - -").exit_code == 2
  })
}

test "it stops if its output is lost" with scenarios {
  with_tool(() => {
    process = start_command("state")
    process.close_output()
    process.type_text("pass one 1MB +1h 1m\n")
    expect process.wait_for_exit(1m) == 3
  })
}

test "a signal stops it once all that it has done is saved and confirmed" with scenarios {
  with_tool(() => {
    process = start_command("state")
    process.type_text("{setup}pass one 100MB +1h 1m\n")
    expect becomes_true(1s, () => process.stdout().contains("ok pass one"))
    process.type_text("add camera c 1MB\n")
    _ = tasks.sleep(5ms)
    process.signal(:term)
    expect process.wait_for_exit(1s) == 143 and process.stdout().ends_with("ok add camera c: 1MB\n")
    expect answers(run_command("state", input: "cancel one\nlist camera\n").stdout)
      == "list camera: holds 61MB in 2 products\n  a: 60MB\n  c: 1MB\n"
  })
}
