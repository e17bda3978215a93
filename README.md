# Downlink pass allocator

`downlink` shares each ground-station pass among instrument queues. It reads commands from several
feeds at once, runs each pass when its time comes, and then reports what each queue sent and what it
still holds. It keeps the accounts, and doesn't move the data itself.

## Running it
Build it with `stet build`, which writes tmp/main. The usage is `tmp/main FOLDER [FEED...]`. FOLDER
keeps everything between runs, and each FEED is a file, a pipe or `-` for standard input, the default.

```sh
tmp/main data 2> downlink.log <<'END'
queue camera 2 40MB
queue radar 1 30MB
add camera crater 60MB
add camera ridge 50MB
add radar sweep 10MB
pass svalbard-1 100MB now 3s
END
```

It confirms each line with one that begins with `ok`, and three seconds later prints:

```text
report svalbard-1: sent 100MB of 100MB
  camera: sent 90MB, holds 20MB in 1 product, carryover 0B
    downlinked crater
  radar: sent 10MB, holds nothing, carryover 20MB
    downlinked sweep
```

Each team can have its own feed. Here, in bash, radar has a burst during the next pass:

```sh
tmp/main data <(echo 'pass troll-1 100MB now 4s') <(sleep 1; echo 'add radar storm 80MB')
```

| Command | What it does |
|-|-|
| `queue NAME PRIORITY SHARE` | Adds or changes a queue. Larger priorities go first. SHARE is its fair share of each pass |
| `add QUEUE PRODUCT SIZE` | Adds a product to the end of a queue |
| `pass NAME CAPACITY START DURATION` | Adds a pass. START is `now`, a delay such as `+10m`, or a time such as `2027-03-01T12:00:00Z` |
| `capacity PASS CAPACITY` | Changes a pass, even one that's under way |
| `cancel PASS` | Removes a pass that hasn't begun |
| `guarantee PASSES` | Has every nonempty queue served at least once in this many passes. It starts at 4 |
| `plan` | Shows what each queue will get of the current pass, or the next, if nothing changes |
| `status`, `list QUEUE`, `report PASS` | Show the queues and passes, a queue's waiting products, or a past report |

Sizes need a unit: B, kB, MB, GB or TB, in powers of 1,000. A word that begins with `#` starts a comment.

It runs until every feed has ended and no pass is left, or until Ctrl-C. Standard error has refused
lines, and a log of each pass's allocations, carryovers and queues near starvation. It exits with 1
if a line was refused or a feed broke off, 2 if it couldn't start, and 3 if it couldn't save or print.

## How a pass is shared
1. As it begins, the queues that would otherwise starve get a first slice.
2. Each queue gets its fair share plus its carryover, highest priority first.
3. Any room left goes to what the queues still hold, highest priority first.

A pass sends a part of its plan each second, and is planned afresh whenever a queue or its capacity
changes. Afterward, each queue carries forward what it didn't use, up to twice its share.

## What's proved
For every input, in calls that return:
- The queues never send more in a pass than its capacity, however that's changed.
- A carryover is what was left unused, and is never more than twice the queue's current share.
- As a pass begins, each queue that holds data is given bytes, or else its count of missed passes goes
  up and stays below the guarantee. Only being given bytes lowers that count.
- No change drops, reorders or resizes a product, or goes back over bytes that were sent. When a pass
  ends, its report lists just the products whose last byte it carried, and counts the rest as held.
- In each part of a pass, after the first slices: no queue gets anything while a higher priority is
  short of its share and carryover, and none gets more than its own while any other is short of those
  or a higher priority still holds data. A part is left unfilled only if every queue is emptied.

## What's only tested
The timing of passes, the split between equal priorities, plans, reading commands, the printed text,
the log, feeds that act at once, and saving: that what was confirmed or reported outlasts a kill or a
power cut. The tests compare the allocator with a plain model, and run a million products through the
built program, which takes them in at about a million a second.
