// What the tests in this folder share. They run the real main on a simulated machine.
import tasks
import server/scenarios { run_command, start_command }
import ../main
import ../sizes

// The file `setup` has these lines too.
pub const setup = "queue camera 2 40MB\nqueue radar 1 30MB\nadd camera a 60MB\nadd radar b 50MB\n"

pub const camera = "queue camera 1 1GB\n"
pub const crater = "add camera crater 900MB\n"

pub fn with_tool(scene: fn()) {
  scenarios.run(main.main, autostart: false, files: [("setup", setup)], scene)
}

pub fn expect_output(input: Str, output: Str, exit_code: Int = 0, error_has: Str = "") {
  result = run_command("state", input: input)
  expect result.exit_code == exit_code and result.stdout == output
  expect result.stderr.contains(error_has)
}

// Types only once the program is reading, so that `now` is the time at which this returns.
pub fn start_and_type(lines: Str) -> scenarios.HostProcess {
  process = start_command("state")
  _ = tasks.sleep(100ms)
  process.type_text(lines)
  process
}

// Leaves out the lines that confirm changes.
pub fn answers(output: Str) -> Text {
  output.lines().filter(line => not line.starts_with("ok ")).map(line => "{line}\n").join("")
}

// How much the first report says was sent.
pub fn first_sent(output: Str) -> Int {
  sizes.parse(answers(output).words().get(3) else panic("there's a report"))
    else panic("it's a size")
}
