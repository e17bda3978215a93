# Notes

## Open questions about the spec
- **Is a fair share an amount or a fraction of a pass?** Here it's an amount of data for each pass,
  so "two passes' worth" doesn't depend on which passes come next. Shares may add up to more than a
  pass holds.
- **Does a queue that was crowded out carry its share forward, as a quiet one does?** Here it does.
- **Does a high priority's backlog go before a lower priority's fair share?** Here it doesn't, or a
  fair share would mean nothing. Priority orders the shares, and then it orders the room left over.
- **How much is "some bytes"?** Here the queues that would starve split a tenth of the pass evenly,
  ahead of all others. Each gets at least one byte, and at most its fair share, from that tenth.
- **What if a pass is too small to give each queue a byte?** Nothing could then keep the promise
  against starving, so such a pass, or the queue that would be one too many for it, is refused.
- **May a product be split between passes?** Here it may. It counts as downlinked in the pass that
  carries its last byte.
- **Does one byte count as being served?** Here it does. If a higher priority leaves 1B of each pass, a
  lower one gets just that each time, and never a first slice or a warning. The alternative is to count
  a pass as missed unless the queue got as much as a first slice.
- **Is a queue that fills during a pass owed bytes from it?** Here it isn't, so even with a guarantee of
  1 it can get nothing until the next pass. The alternative is to hold back room for such queues.
- **Is a capacity a budget or a rate?** Here it's a budget. So a program that's restarted a second
  before a pass ends reports all of that pass as downlinked, which a real link couldn't do. The
  alternative is to lose the room of every second that goes unused.
- **Should a missed pass's report show what each queue holds?** Here it has no rows, since nothing
  changed, though the spec asks for them after each pass.
- **Is a feed's last line carried out if it has no newline?** Here it is, as files often end so. But if
  a writer dies in mid-line, `cancel p12` can arrive as `cancel p1`. The alternative is to refuse it.

## Rules that must always hold
1. A pass never carries more than its capacity, even if that's changed while it's under way.
2. A queue's carryover is never more than two passes' worth of its fair share.
3. A queue that holds data gets some bytes at least once in every configured number of passes,
   whatever its priority.
4. Every product is downlinked exactly once or is still waiting. None is lost or sent twice.
5. Higher priorities go first, and no room is wasted while data is waiting.
6. What the program has confirmed or reported still stands after a crash.

## Other rules
- Queues of equal priority that don't all fit get the same fraction of what they're owed, or of what
  else they hold, to within a byte.
- A pass sends exactly its plan, even across a restart. A new capacity, or a change to a queue that
  bears on the plan, makes a new one for the room that's left. Other changes leave it as it is.
- Bytes from a pass's spare room aren't a debt: a queue that sent more than it was owed just has no
  carryover. A starving queue's first slice counts against its share.
- A new share or priority applies at once. A smaller share cuts the carryover to twice itself. A queue
  that's added during a pass has its whole share of that pass.
- A pass counts toward a queue's guarantee only if the queue held data as it began. If the guarantee
  is lowered below what a queue has already waited, the next pass serves it.
- A queue is logged as near starvation when it was passed over and the next pass has to serve it.
- A queue sends its products in the order that they were added. A product's name can be used only once
  in its queue, even after it's downlinked, so it's safe to send an unconfirmed `add` again.
- A pass can't overlap or share a name with another, even one that has ended. One that's already over,
  or that comes before the pass under way, can't be added. A pass of `0s` runs whole, before the feed's
  next line if it starts `now`.
- A pass's capacity is a budget and not a rate: room that goes unused early is still there later. It
  can't be cut below what the pass has already sent.
- If a pass ends while the program is stopped, or over a minute before the program notices, it sends
  no more, and is reported as cut short or as missed. A missed pass earns no carryover, and doesn't
  count toward the guarantee.
- A size is from 1B to 1000000TB, which is also the most that one queue can ever take.
- Lines from one feed are carried out in order, and lines from different feeds in no set order. A named
  pipe's feed ends when its last writer closes it. No pipe can be given twice, under any name.
- A change is saved before it's confirmed or reported. A crash can lose the printing of a report, but
  `report PASS` prints it again. Only one run can use a folder at a time.
- Passes run and are saved even while nobody reads the output or the log. Replies and reports wait
  behind the log, and the feeds wait once about 16 MB is unread. A log that can't be written is
  dropped.
- A run keeps to the folder that it opened, even if that's moved, and stops at the next save if it's
  removed. FOLDER may be a link, but the file `station` in it may not.
- The saved state has a checksum. If it's damaged, the program leaves it as it is and doesn't start.
  One from before there were checksums is read unchecked, and gets one at the next save.
- Product names and reports are kept forever, and each save writes them all: about 35 MB for a million
  downlinked products.
