# Downlink pass allocator

`downlink` shares each ground-station pass among instrument queues. It reads commands from several
feeds at once, runs each pass when its time comes, and then reports what each queue sent and what it
still holds. It keeps the accounts, and doesn't move the data itself.

**Teams: keep a product on board until it's shown as `free`.** One that's only `downlinked` may yet be
lost, and have to be sent again.

## Running it
Build it with `stet build`, which writes tmp/main. The usage is `tmp/main FOLDER [FEED...]`. FOLDER
keeps everything between runs, and each FEED is a file, a pipe or `-` for standard input, the default.

```sh
tmp/main data 2> downlink.log <<'END'
queue camera 2 40MB
queue radar 1 30MB
add camera crater 60MB
add camera ridge 50MB
add radar sweep 10MB
pass svalbard-1 100MB now 3s
END
```

It confirms each line with one that begins with `ok`, and three seconds later prints:

```text
report svalbard-1: sent 100MB of 100MB
  camera: sent 90MB, holds 20MB in 1 product, carryover 0B
    downlinked crater
  radar: sent 10MB, holds nothing, carryover 20MB
    downlinked sweep
```

Each team can have its own feed. Here, in bash, radar has a burst during the next pass:

```sh
tmp/main data <(echo 'pass troll-1 100MB now 4s') <(sleep 1; echo 'add radar storm 80MB')
```

A named pipe's feed ends when its last writer closes it. From then on a writer waits or fails, as with
any pipe that nobody reads. To take writer after writer, hold it open, once the program has been started:

```sh
mkfifo team
tmp/main data team &
exec 3> team    # This writer keeps the feed going.
echo 'add camera dune 60MB' > team
echo 'add camera mesa 50MB' > team
exec 3>&-       # Now the feed ends.
```

**Only an `ok` shows that a line was taken.** A write can succeed though its line is never read, if it
comes just as the feed ends or the program stops.

| Command | What it does |
|-|-|
| `queue NAME PRIORITY SHARE` | Adds or changes a queue. Larger priorities go first. SHARE is its fair share of each pass |
| `add QUEUE PRODUCT SIZE` | Adds a product to the end of a queue |
| `resize QUEUE PRODUCT SIZE` | Corrects a product's size, even after its sending has begun |
| `pass NAME CAPACITY START DURATION` | Adds a pass. START is `now`, a delay such as `+10m`, or a time such as `2027-03-01T12:00:00Z` |
| `capacity PASS CAPACITY` | Changes a pass, even one that's under way |
| `cancel PASS` | Removes a pass that hasn't begun |
| `end PASS` | Ends the pass under way at once. It's reported as cut short, and the rest of its time is free for other passes |
| `guarantee PASSES` | Has every nonempty queue served at least once in this many passes. It starts at 4 |
| `received PASS [QUEUE PRODUCT]` | Says that what a pass carried arrived, and frees the products that are now complete |
| `lost PASS [QUEUE PRODUCT]` | Says that it didn't, and returns those bytes to their queue |
| `unconfirmed` | Lists the bytes that there's no word of yet |
| `plan` | Shows what each queue will get of the current pass, or the next, if nothing changes |
| `status`, `list QUEUE`, `report PASS` | Show the queues and passes, a queue's waiting products, or a past report |

Sizes need a unit: B, kB, MB, GB or TB, in powers of 1,000. A word that begins with `#` starts a comment.

**Warning:** a feed's last line is carried out even if it has no newline, unless it's a `received` or a
`lost`, which is refused. So a writer that dies in mid-line can leave a shorter command, which is carried
out: `cancel p12` can arrive as `cancel p1`.

It runs until every feed has ended and no pass is left, or until Ctrl-C. Standard error has refused
lines, and a log of each pass's allocations, carryovers and queues near starvation. It exits with 1
if a line was refused or a feed broke off, 2 if it couldn't start, and 3 if it couldn't save or write
to standard output.

- **Stop the program before restoring a backup.** A run never reads the folder again, so what it has
  confirmed can be undone, or the backup overwritten.
- **A clock that jumps ahead can mark passes as missed for good,** even if it's soon put right. Their names
  and times can't be used again.

## How a pass is shared
1. As it begins, the queues that would otherwise starve get a first slice.
2. Each queue gets its fair share plus its carryover, highest priority first.
3. Any room left goes to what the queues still hold, highest priority first.

A pass sends a part of its plan each second, and the rest is planned afresh after any change that
bears on it. Afterward, each queue carries forward what it didn't use, up to twice its share.

A capacity is a rate: a pass's room is spread evenly over its time. Room **lapses**, and can't be used
later, if it falls to a time when no queue held data, the program was stopped, or the pass hadn't yet
been added. A gap of over a minute between two parts counts as stopped. A product can use the whole
part for the second in which it's added, and `plan` and `status` count only on the room that's left. If
a pass runs to its end short of its capacity while data still waits, its report gives the difference:

```text
report p: sent 100MB of 1GB, 900MB lapsed
```

## Word from the ground
When a pass ends, even cut short, the bytes that it carried of each product are **unconfirmed**. With no
product, `received` and `lost` cover all of that pass's bytes that still are. Word is final. After the
first example, `lost svalbard-1 camera ridge` and then `received svalbard-1` reply:

```text
ok lost svalbard-1: 30MB
  lost camera ridge: 30MB
ok received svalbard-1: 70MB
  free camera crater
  free radar sweep
```

A product is `free` once all of its bytes are received. Lost bytes wait again, ahead of any product that
was added later, and raise their queue's carryover, up to twice its share.

Once a feed's `lost PASS …` is refused, for any reason, so is that feed's next `received PASS` that names
no product and would otherwise be accepted. That's a warning, and it comes once, even if a good `lost`
came between. Put the `lost` right, and then repeat the line. Other passes, feeds and runs aren't affected.
- **Read the replies to `lost` before you send `received`.** That check can't catch a mistyped pass or
  command, such as `lost p2` or `lsot p1` for `lost p1`.
- **Give the ground a feed of its own.** Writers that share one can run their lines together, or use up
  each other's warnings.

A crash can lose a reply, so `report PASS` shows what word on that pass has done. After a queue's
`downlinked` lines come lines such as `lost ridge: 30MB`, and then `free crater`. A product is shown as
free under the pass whose `received` freed it.

## Correcting a size
`resize camera ridge 20MB` adds the difference to the product's waiting bytes, or takes it from them. The
product keeps its place, and earlier reports and `unconfirmed` stay as they were. Giving it the size that
it has changes nothing, so it's safe to repeat the line. Besides an unknown name, a bad size or a queue
that would be too full, a new size is refused if:
- it's smaller, and less than all that passes have ever carried of the product, unless every one of those
  bytes was lost. That counts lost bytes, each resending and a pass under way, and the message gives the
  amount. Otherwise bytes that were carried past the product's real end could stand in for lost ones.
- the product is already `free`
- the ground has already received just that many of its bytes, since no `received` would be left to free
  it. One byte more will do.

## What's proved
These hold for every input, within the limits that follow the list.
- **Capacity.** The queues never send more in a pass than its capacity, however that's changed. A pass
  that runs to its end uses all the room that hadn't lapsed, or else has emptied every queue.
- **Lapsing.** What has lapsed stays lapsed, and no pass sends in it. After each second's part, a stop or
  a late beginning, a pass has just the room for the time that's left, though a late one keeps a byte for
  each queue that would starve. A part lets nothing lapse unless it empties every queue.
- **Carryover.** It's never more than twice the queue's current share. Only three things change it: the
  end of a pass sets it to what was left unused, a loss adds the lost bytes, and a smaller share can cut it.
- **Starvation.** A queue that holds data as passes begin, however late, is given bytes at least once in
  the guaranteed number of them. A single byte counts, and so do bytes that are later lost. A pass that
  was missed altogether isn't counted.
- **Every byte.** A product that's accepted joins the end of its queue, with the size that was given.
  Nothing drops or reorders one, and only `resize` changes its size. Each of its bytes is waiting, or
  was carried by exactly one pass that hasn't lost it. Only `lost` makes a byte wait again. A queue sends
  from its earliest waiting product first.
- **Resizing.** It gives the named product that size, by changing only its waiting bytes. It changes no
  other product, no product's place, no carryover, no report and nothing that a pass carried. It's refused
  just for the reasons under "Correcting a size". Giving a product the size that it has changes nothing.
- **Freed once.** A product is marked free exactly once, when the ground has received as many of its bytes
  as its latest size. After that, none of it is waiting, being carried or unconfirmed.
- **Word.** A pass's bytes stay unconfirmed until word comes. Word covers just the unconfirmed bytes that
  it names, and is final. It's never taken from a line that was read as having no newline. Otherwise it's
  refused just if a name is unknown, the pass hasn't ended, or it covers nothing and isn't `received PASS`.
- **Warnings.** If a line is refused and was read as a `lost PASS`, its feed can't give `received` for all
  of that pass until a line has been refused with the warning.
- **Reports.** A report lists a product as downlinked just if its pass carried some of it, and left none
  of it waiting. No report is ever replaced or dropped.
- **Priority.** Only a queue that would starve gets a first slice, of at most its share. After that, in
  each second's part, no queue gets anything while a higher priority is still owed some of its share and
  carryover. And none gets spare room while any queue is still owed, or a higher priority holds data. A
  queue is never owed more than it holds.
- **Plans.** If nothing changes during a pass that runs to its end with no stop, its parts add up to
  its plan, to the byte.
- **Ending early.** `end` is accepted just for the pass under way, and sends nothing itself. The pass is
  reported as cut short, and keeps no time after that moment, or after its start if that's later. What it
  carried is unconfirmed, what waited still waits, and the rules above hold for it as for any pass.
- **Missed passes.** A missed pass changes no queue, and its report has a row for each, as it then stands.
- **Passes.** None begins early, or has to wait past its start for another to end. A new one with a
  valid line is refused just if it lacks a byte for each queue, shares a name or some time with another,
  or comes before the one under way.
- **Commands.** A question or a refused command changes no queue, pass or report itself.
- **Saving.** Every change to a queue, a pass, a report or the guarantee is marked for the next save,
  and replies and reports are printed only after the save that goes with them has succeeded. A saved
  file with any one byte changed fails its checksum. The tasks that run passes and save never print.

The proofs have three limits:
- **They count bytes, and don't know which bytes those are.** It's only tested that the refusals under
  "Correcting a size" are enough for each byte of a `free` product to have arrived. An earlier version
  let a product be cut after a loss, so check with the ground before you delete one that was.
- **They're about the accounts.** Reading a line, handing it to the right rule, watching the clock and
  printing the answer, `free` included, are only tested.
- **They cover one run, from an empty folder.** They reach across a restart only if the state reads back
  as it was saved, which is tested, and they don't cover a folder from before word could be given.
  Loading checks the checksum, the capacity, the carryovers, the plan and each queue's totals, but not
  that the reports and the products agree with what each pass carried.

## What's only tested
- That room lapses for just the time that the program was stopped, or the pass hadn't been added, and
  that a product has the whole part for its own second.
- The size of the first slices, and the split between equal priorities.
- That a change with no bearing on a pass leaves its plan as it was, to the byte.
- That in a state from before word could be given, the passes that had ended count as received.
- Reading commands, the printed text and the log. That includes telling whether a line had its newline,
  passing on the word that it gives, the order of the rows, refusing a pass that's already over, what
  `plan` prints, and that it foresees a pass that hasn't begun.
- Telling which pass a refused `lost` names, remembering that for each feed, and warning just once.
- Feeds that act at once, and that a reply goes with the same save as its change.
- That passes are run and saved while nobody reads the output or the log, and that the feeds then wait.
- That a run saves only to the folder that it locked, and refuses a pipe that's given twice.
- That a named pipe takes no more lines once its feed has ended.
- That what was confirmed or reported outlasts a kill or a power cut, and that a damaged or cut-off
  file stops the program from starting.

The tests compare the allocator with a plain model, and run a million products through the built
program. It takes them in within a second or two, and a line of word or a resize for each in under five.
They don't slow down `plan`. It isn't proved that nothing panics: some indexes and bounds on the
arithmetic are checked at run time, and a failure would stop the program.
