# Downlink pass allocator

A satellite can send its science data only during short passes over a ground station. `downlink` decides
how much of each pass each instrument's queue gets, by priority and fair share, and lets no queue starve.
It follows each product until the ground has all of it, and then shows it as `free`, so that its team can
delete it. It keeps the accounts, and doesn't move the data itself.

Read [Limits and warnings](#limits-and-warnings) before you rely on it.

## From a queue to a free product
Build the program with `stet build`, which writes tmp/main. This makes two queues, adds three products
and runs a pass of three seconds. The folder `data` keeps everything between runs.

```sh
tmp/main data 2> downlink.log <<'END'
queue camera 2 40MB
queue radar 1 30MB
add camera crater 60MB
add camera ridge 50MB
add radar sweep 10MB
pass svalbard-1 100MB now 3s
END
```

It confirms each line with one that begins with `ok`, and three seconds later reports on the pass:

```text
report svalbard-1: sent 100MB of 100MB
  camera: sent 90MB, holds 20MB in 1 product, carryover 0B
    downlinked crater
  radar: sent 10MB, holds nothing, carryover 20MB
    downlinked sweep
```

The ground says that what the pass carried of `ridge` was lost, and that the rest arrived. A second pass,
which takes no time, then sends all of `ridge`, and that arrives too.

```sh
tmp/main data 2>> downlink.log <<'END'
lost svalbard-1 camera ridge
received svalbard-1
pass troll-1 100MB now 0s
received troll-1
END
```

```text
ok lost svalbard-1: 30MB
  lost camera ridge: 30MB
ok received svalbard-1: 70MB
  free camera crater
  free radar sweep
ok pass troll-1: 100MB now for 0s
report troll-1: sent 50MB of 100MB
  camera: sent 50MB, holds nothing, carryover 20MB
    downlinked ridge
  radar: sent 0B, holds nothing, carryover 50MB
ok received troll-1: 50MB
  free camera ridge
```

## Commands
| Command | What it does |
|-|-|
| `queue NAME PRIORITY SHARE` | Adds or changes a queue. Larger priorities go first. SHARE is its fair share of each pass |
| `add QUEUE PRODUCT SIZE` | Adds a product to the end of a queue |
| `resize QUEUE PRODUCT SIZE` | Corrects a product's size, even after its sending has begun |
| `pass NAME CAPACITY START DURATION` | Adds a pass. START is `now`, a delay such as `+10m`, or a time such as `2027-03-01T12:00:00Z` |
| `capacity PASS CAPACITY` | Changes a pass, even one that's under way |
| `cancel PASS` | Removes a pass that hasn't begun |
| `end PASS` | Cuts short the pass under way, and leaves the rest of its time to other passes |
| `guarantee PASSES` | Has every nonempty queue served at least once in this many passes. It starts at 4 |
| `received PASS [QUEUE PRODUCT]` | Says that what a pass carried arrived, and frees the products that are now complete |
| `lost PASS [QUEUE PRODUCT]` | Says that it didn't, and returns those bytes to their queue |
| `unconfirmed` | Lists the bytes that there's no word of yet |
| `plan` | Shows what each queue will get of the current pass, or the next, if nothing changes |
| `status`, `list QUEUE` | Show the queues and passes, or a queue's waiting products |
| `report PASS` | Shows a past report again, with what word on that pass has lost and freed |

Sizes need a unit: B, kB, MB, GB or TB, in powers of 1,000. A word that begins with `#` starts a comment.

## Feeds
The usage is `tmp/main FOLDER [FEED...]`. Each FEED is a file, a pipe or `-` for standard input, the
default. They're all read at once, so each team can have its own.

The program runs until every feed has ended and no pass is left, or until Ctrl-C. Standard error has
refused lines, and a log of each pass's allocations, carryovers and queues near starvation. It exits with
1 if a line was refused or a feed broke off, 2 if it couldn't start, and 3 if it couldn't save or write to
standard output.

A named pipe's feed ends when its last writer closes it, and later writers wait or fail. To take writer
after writer, hold it open once the program has been started:

```sh
mkfifo team
tmp/main data team &
exec 3> team    # This writer keeps the feed going.
echo 'add camera dune 60MB' > team
echo 'add camera mesa 50MB' > team
exec 3>&-       # Now the feed ends.
```

## How a pass is shared
1. As it begins, the queues that would otherwise starve get a first slice.
2. Each queue gets its fair share plus its carryover, highest priority first.
3. Any room left goes to what the queues still hold, highest priority first.

A pass sends a part of its plan each second, and the rest is planned afresh after any change that bears
on it. Afterward, each queue carries forward what it didn't use, up to twice its share.

A pass's room is spread evenly over its time. Room **lapses**, and can't be used later, if it falls to a
time when no queue held data, the program was stopped, or the pass hadn't yet been added. A gap of over a
minute between two parts counts as stopped. If a pass runs to its end short of its capacity while data
still waits, its report gives the difference, as in `sent 100MB of 1GB, 900MB lapsed`.

## Word from the ground
When a pass ends, the bytes that it carried are **unconfirmed** until a `received` or a `lost` covers them.
With no product, those cover all of that pass's bytes that still are. Word is final. Lost bytes wait again,
ahead of any product that was added later, and raise their queue's carryover, up to twice its share.

Once a feed's `lost PASS …` is refused, for any reason, so is that feed's next `received PASS` that names
no product and would otherwise be accepted. That's a warning, and it comes once. Put the `lost` right, and
then repeat the line.

## Correcting a size
`resize` adds the difference to a product's waiting bytes, or takes it from them. It's safe to repeat.
Besides an unknown name, a bad size or a queue that would be too full, a new size is refused if:
- it's smaller, and less than all that passes have ever carried of the product, unless every one of those
  bytes was lost. That counts lost bytes, each resending and a pass under way.
- the product is already `free`.
- the ground has already received just that many of its bytes, since no `received` would be left to free it.

## What's proved
These hold for every input, within [the limits of the proofs](#the-limits-of-the-proofs).
- **Capacity.** The queues never send more in a pass than its capacity, however that's changed, or send in
  room that has lapsed. A pass that runs to its end uses all the other room, or else empties every queue.
- **Carryover.** It's never more than twice the queue's current share. Only the end of a pass, a loss and
  a smaller share change it.
- **Starvation.** A queue that holds data as passes begin, however late, is given bytes at least once in
  the guaranteed number of them. A pass that was missed altogether isn't counted.
- **Priority.** Only a queue that would starve gets a first slice, of at most its share. After that, in
  each second's part, no queue gets anything while a higher priority is still owed some of its share and
  carryover. And none gets spare room while any queue is still owed, or a higher priority holds data.
- **Plans.** A pass that runs to its end with no change and no stop sends its plan, to the byte.
- **Every byte.** Nothing drops or reorders a product, and a queue sends its earliest waiting bytes first.
  Each byte is waiting, or was carried by exactly one pass that hasn't lost it, even if a pass is ended early.
- **Freed once.** A product is marked free exactly once, when the ground has received as many of its bytes
  as its latest size.
- **Word.** It covers just the unconfirmed bytes that it names, and is final. It's never taken from a line
  that was read as having no newline. After a refused line that was read as `lost PASS`, that feed can't
  receive all of the pass until it has been warned.
- **Resizing.** It changes only that product's size and waiting bytes, and is refused just for the reasons
  above.
- **Passes and reports.** No pass begins early, or has to wait past its start for another to end. A report
  lists a product as downlinked just if its pass carried some of it, and left none waiting. No report is
  replaced or dropped.
- **Saving.** A question or a refused command changes no queue, pass or report itself. Every change is
  marked for the next save, and replies and reports are printed only after the save that goes with them.
  A saved file with any one byte changed fails its checksum.

## What's only tested
The tests compare the allocator with a plain model, and run a million products through the built program.
It takes them in within a second or two. These jobs are tested, and aren't proved:
- It reads each line correctly, hands it to the right rule, keeps each feed's warnings, and prints the
  right answer and log, `free` and `plan` included.
- It watches the clock, so that room lapses for just the time that it should.
- First slices have the right size, equal priorities split a pass fairly, and a change with no bearing on
  a pass leaves its plan as it was.
- The refusals under "Correcting a size" are enough for each byte of a `free` product to have arrived.
- Feeds can act at once, a named pipe takes no lines after its feed has ended, and passes are run and
  saved while nobody reads the output.
- What was confirmed or reported outlasts a kill or a power cut. A damaged folder stops the program from
  starting, one from an earlier version still opens, and a run saves only to the folder that it locked.

## Limits and warnings
- **Keep a product on board until it's shown as `free`.** One that's only `downlinked` may yet be lost. If
  a crash loses that reply, `report PASS` shows it under the pass whose `received` freed it.
- **An earlier version let a product be cut after a loss.** Such a product is freed as usual, though some
  of it may not have arrived, so check with the ground before you delete one.
- **Read the replies to `lost` before you send `received`.** The warning can't catch a mistyped pass or
  command, such as `lost p2` or `lsot p1` for `lost p1`.
- **Give the ground a feed of its own.** Writers that share one can run their lines together, or use up
  each other's warnings.
- **Only an `ok` shows that a line was taken.** A write can succeed though its line is never read, if it
  comes just as the feed ends or the program stops, or if the program inherited another descriptor for that
  pipe, as by `3< team`.
- **A writer that dies in mid-line can leave a shorter command,** so `cancel p12` can arrive as `cancel p1`.
  A feed's last line is carried out even with no newline, unless it's a `received` or a `lost`.
- **Stop the program before restoring a backup.** A run never reads the folder again, so what it has
  confirmed can be undone, or the backup overwritten.
- **A clock that jumps ahead can mark passes as missed for good,** even if it's soon put right. Their names
  and times can't be used again.
- **A single byte counts as serving a queue,** and so do bytes that are later lost.
- **A size is from 1B to 1000000TB,** which is also the most that one queue can ever take.
- **The folder only grows.** Product names, reports and word are kept forever, and each save writes them
  all, which is about 50 MB for a million products. A pass is saved each second, even if it's idle.

### The limits of the proofs
- They're about the accounts. They count bytes, and don't know which bytes those are.
- They cover one run, from an empty folder. They reach across a restart only if the state reads back as it
  was saved, which is tested, and they don't cover a folder from before word could be given. Loading checks
  the checksum, the capacity, the carryovers, the plan and each queue's totals, but not that the reports
  and the products agree with what each pass carried.
- It isn't proved that nothing panics. Some indexes and bounds on the arithmetic are checked at run time,
  and a failure would stop the program.
