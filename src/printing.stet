// Prints notices. It waits for a slow reader without holding up the other tasks.
import exec
import io
import net
import printf
import system { LogRecord }
import ./desk { Notice }
import ./pass_log
import ./replies

// Standard error as a stream, if the system can open it as one.
pub type Printer { errors: net.ConnId? }

pub fn Printer.open() -> Printer {
  Printer { errors: if Exec.standard_stream(:error) is :ok(stream) { stream } else { none } }
}

pub fn Printer.show(self, notices: [Notice]) {
  (output, errors) = render(notices)
  if not errors.is_empty() { @write_errors(errors) }
  io.write_stdout(output)
}

// A log that's lost is no reason to stop the passes, so this ignores a failure.
fn Printer.write_errors(self, bytes: [u8]) {
  claim if @errors is not none { Stderr.write never called }

  if @errors is some(stream) { _ = Net.write(stream, bytes) } else { _ = Stderr.write(bytes) }
}

// Returns what goes to standard output, and what goes to standard error.
fn render(notices: [Notice]) -> (Text, Text) uses Log.implement {
  var output = "", log = TextLog {}
  for notice in notices {
    match notice {
      :reply(text) => output.add(text)
      :problem(message) => log.text.add("downlink: {printf.replace_control_chars(message)}\n")
      :began(plan) => with Log = edit log { pass_log.began(plan) }
      :ended(report) => {
        with Log = edit log { pass_log.ended(report) }
        output.add(replies.describe_report(report))
      }
    }
  }

  (output, log.text)
}

// Gathers the log's lines, since the usual provider blocks every task until they're read.
type TextLog { text: Text = "" }

TextLog is Log {
  fn line(edit self, line: LogLine) { @text.add("{line}\n") }
  fn record(edit self, record: LogRecord) { @line(record.text()) }
  fn is_enabled(self, _level: system.LogLevel) -> Bool { true }
}
