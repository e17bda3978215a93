// What outlasts a run, a power cut or a failing disk, and which folders are refused.
import file_details
import io
import tasks
import server/scenarios {
  CommandResult, becomes_true, check_all_or_nothing, read_file, read_file_bytes, run_command,
  start_command, write_file,
}
import ./harness { expect_output, setup, with_tool }

test "the next run has the same queues, products, carryovers and reports" with scenarios {
  with_tool(() => {
    questions = "status\nlist camera\nreport one\n"
    first = run_command("state", input: "{setup}guarantee 2\npass one 50MB now 0s\n{questions}")
    second = run_command("state", input: questions)
    expect second.stdout.contains("guarantee 2") and first.stdout.ends_with(second.stdout)
    expect run_command("state setup").stderr.count("that product was added before") == 2
  })
}

test "whatever fails during a save, the state is the old one or the new one" with scenarios {
  with_tool(() => {
    expect run_command("state setup").exit_code == 0
    write_file("change", "pass one 70MB now 0s\n")
    write_file("ask", "list camera\nlist radar\n")
    check_all_or_nothing("state change", reads: ["state ask"])
  })
}

test "what was confirmed or reported outlasts a power cut" (milliseconds: u8) with scenarios {
  with_tool(() => {
    process = start_command("state")
    process.type_text("queue camera 1 1MB\n")
    for number in 0..=Int(milliseconds) / 8 {
      process.type_text("add camera {number} 3MB\npass {number} 2MB now 0s\n")
      _ = tasks.sleep(7ms)
    }

    scenarios.power_loss()
    before = process.stdout()
    after = run_command("state", input: "pass last 1GB now 0s\n").stdout
    reprinted = run_command("state", input: List.filled_by(32, n => "report {n}\n").join("")).stdout
    for number in 0..32 {
      line = "downlinked {number}\n"
      expect before.count(line) <= reprinted.count(line)
      times = reprinted.count(line) + after.count(line)
      expect if before.contains("ok add camera {number}:") { times == 1 } else { times <= 1 }
    }
  })
}

test "word that was confirmed outlasts a power cut, and frees nothing twice" (milliseconds: u8)
    with scenarios {
  with_tool(() => {
    adds = List.filled_by(16, n => "add camera {n} 1MB\n").join("")
    expect run_command("state", input: "queue camera 1 1MB\n{adds}pass p 1GB now 0s\n").exit_code
      == 0
    process = start_command("state")
    for number in 0..=Int(milliseconds) / 16 {
      process.type_text("{if number % 2 == 0 { "received" } else { "lost" }} p camera {number}\n")
      _ = tasks.sleep(7ms)
    }

    scenarios.power_loss()
    before = process.stdout()
    report = run_command("state", input: "report p\n").stdout
    after = run_command("state", input: "received p\npass q 1GB now 0s\nreceived q\n").stdout
    for number in 0..16 {
      expect before.count("lost camera {number}:") <= report.count("lost {number}:")
      expect report.count("lost {number}:") == after.count("downlinked {number}\n")
      expect before.count("free camera {number}\n") <= report.count("free {number}\n")
      expect report.count("free {number}\n") + after.count("free camera {number}\n") == 1
    }
  })
}

test "nothing is confirmed if it can't be saved" with scenarios {
  with_tool(() => {
    expect run_command("state setup").exit_code == 0
    scenarios.set_disk_fault(:full)
    result = run_command("state", input: "add camera c 1MB\n")
    expect result.exit_code == 3 and result.stdout == ""
  })
}

test "a second run can't use the same folder" with scenarios {
  with_tool(() => {
    _ = start_command("state")
    _ = tasks.sleep(1s)
    expect run_command("state setup")
      == CommandResult { exit_code: 2, stderr: "downlink: another downlink is using state\n" }
  })
}

test "a run keeps to its own folder, even if another takes that name" with scenarios {
  with_tool(() => {
    first = start_command("state")
    first.type_text("queue sounder 1 1MB\n")
    expect becomes_true(1s, () => first.stdout().contains("ok queue"))
    scenarios.main_host().run_function(() => {
      io.rename("state", "moved") catch e { panic("{e}") }
    })

    expect run_command("state setup").exit_code == 0
    first.type_text("add sounder c 1MB\n")
    first.close_input()
    expect first.wait_for_exit(1s) == 0
    expect run_command("state", input: "list radar\n").stdout.contains("b: 50MB")
    expect run_command("moved", input: "list sounder\n").stdout.contains("c: 1MB")
  })
}

test "a state that's a broken link isn't taken for a new station" with scenarios {
  with_tool(() => {
    scenarios.main_host().run_function(() => {
      io.make_folders("state") catch e { panic("{e}") }
      file_details.make_symlink("gone", "state/station") catch e { panic("{e}") }
    })

    expect run_command("state setup").exit_code == 2
  })
}

test "a damaged state is left as it is" with scenarios {
  with_tool(() => {
    write_file("state/station", "nonsense")
    expect_output("status\n", "", exit_code: 2, error_has: "damaged")
    expect run_command("state setup").exit_code == 2 and read_file("state/station") == "nonsense"
  })
}

test "a state with a bit flipped in any byte, or cut off anywhere, is refused" with scenarios {
  with_tool(() => {
    expect run_command("state", input: "{setup}pass one 100MB now 0s\n").exit_code == 0
    good = read_file_bytes("state/station") else panic("it was saved")
    refusal = CommandResult { exit_code: 2, stderr: "downlink: \"state/station\" is damaged\n" }
    for at in 0..good.size {
      var flipped = copy good
      flipped[at] ^= 1
      for damaged in [flipped, copy good[..at]] {
        write_file("state/station", damaged)
        expect run_command("state", input: "list radar\nreport one\n") == refusal
      }
    }
  })
}
