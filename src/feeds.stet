// Reads a feed's lines, and closes it as soon as it has ended. A named pipe that was left open
// would go on taking lines that nobody reads.
import exec
import io
import net

const byte_order_mark = "\u{feff}"

pub type Feed {
  pub readonly name: Text,
  // This is none once it's closed.
  reader: io.Reader?,
  is_piped_input: Bool,
}

// Only a feed's last line can lack its newline.
pub data Line { bytes: List<u8>, has_newline: Bool }

// With no path, it's standard input.
pub fn Feed.open(path: Path?) -> Feed {
  reader = io.reader_or_stdin(path)
  Feed { name: copy reader.name, reader, is_piped_input: is_piped_input(path) }
}

// Whether standard input is a pipe, and this is that pipe by any name.
fn is_piped_input(path: Path?) -> Bool {
  input = io.stat("/dev/stdin") else return false
  input.kind == :pipe and io.stat(path else "/dev/stdin") is some(stat) and stat.is_same_file(input)
}

// Returns none once the feed has ended.
pub fn Feed.next_line(edit self) -> Line? {
  claim if fails or result?.has_newline != true { @reader is none }

  edit reader = @reader else return none
  line = read_line(edit reader) catch e {
    @close()
    fail e
  }

  if line?.has_newline != true { @close() }
  line
}

// The Reader's own `read_line` doesn't say how the line ended.
fn read_line(edit reader: io.Reader) -> Line? {
  start = reader.position()
  var bytes = try reader.read_until('\n')
  has_newline = reader.position() - start > bytes.size
  if start == 0 and bytes.starts_with(byte_order_mark) {
    bytes.remove_range(0, byte_order_mark.size)
  }

  Line { bytes, has_newline }
}

fn Feed.close(edit self) {
  @reader = none

  // Dropping a Reader leaves standard input open.
  if @is_piped_input and Exec.standard_stream(:input) is :ok(input) {
    Net.close(input.into_owner())
  }
}
