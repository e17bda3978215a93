// downlink FOLDER [FEED...]
//
// Reads commands from all the feeds at once, and runs each pass when its time comes.
import cli
import error
import io
import sockets
import ./desk { Desk }
import ./feeds { Feed }
import ./running
import ./storage { Storage }

// How long the last save and the last output may take, after a signal.
const grace = 10s

// A path is only looked up at the start, since it may lead to another station's folder later.
claim never uses files except [
  open_feeds,
  io.Reader.read_until,
  Storage.open,
  io.Folder.read,
  io.Folder.save,
]

// Shares each ground-station pass among instrument queues. Each FEED has a command on each line:
//   queue NAME PRIORITY SHARE          add or change a queue. Larger priorities go first
//   add QUEUE PRODUCT SIZE             add a product, with a size such as 1.5MB
//   resize QUEUE PRODUCT SIZE          correct a product's size
//   pass NAME CAPACITY START DURATION  add a pass. START is now, +10m or an RFC 3339 time
//   capacity PASS CAPACITY             change a pass, even one that's under way
//   cancel PASS                        remove a pass that hasn't begun
//   end PASS                           cut short the pass that's under way
//   guarantee PASSES                   serve every waiting queue at least this often
//   received PASS [QUEUE PRODUCT]      say that what a pass carried arrived
//   lost PASS [QUEUE PRODUCT]          say that it didn't, so that it's sent again
//   plan, status, list QUEUE, report PASS, unconfirmed
// Keep a product on board until it's shown as `free`. One that's only `downlinked` may yet be lost.
data Options {
  folder: cli.File,             // where the queues and passes are kept between runs
  feeds: List<cli.FileOrDash>,  // files or pipes, read at once. Standard input by default, or for -
} where feeds.count(feed => feed.path() is none) <= 1, "standard input can only be read once"

Options is cli.Cli { folder as "FOLDER", feeds as "FEED" }

fn open_feeds(named: [cli.FileOrDash]) -> List<Feed> {
  if named.is_empty() { return [Feed.open(none)] }
  refuse_shared_pipes(named)
  named.map(feed => Feed.open(feed.path()))
}

// Two readers of one pipe would each get pieces of its lines.
fn refuse_shared_pipes(named: [cli.FileOrDash]) {
  var pipes = List<(io.Stat, Text)>()
  for feed in named {
    stat = io.stat(feed.path() else "/dev/stdin") else continue
    if stat.kind is not (:pipe | :socket) { continue }
    if pipes.first_where(((other, _)) => other.is_same_file(stat)) is some((_, first)) {
      fail error.other("the feeds {first} and {feed} are the same pipe")
    }

    pipes.push((stat, "{feed}"))
  }
}

fn run(options: Options) -> u8 {
  var feeds = open_feeds(options.feeds) catch e { return io.report(2, "downlink: {e}") }
  store = Storage.open(options.folder.path()) catch e { return io.report(2, "downlink: {e}") }
  station = store.load() catch e { return io.report(2, "downlink: {e}") }
  with Desk = desk.State.new(station) {
    problems = running.run(edit feeds, store) catch e { return io.report(3, "downlink: {e}") }
    if problems == 0 { 0 } else { 1 }
  }
}

fn main() -> u8 {
  options = cli.read<Options>("downlink") catch e { return cli.report(e) }
  (exit_code, received) = sockets.until_signal([:int, :term, :hup], grace, () => run(options))
  if received is some(signal) { Signals.exit_with_signal(signal) }
  exit_code
}
