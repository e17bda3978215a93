# Notes

## Rules that must always hold
1. A pass never carries more than its capacity, even if that's changed while it's under way.
2. No pass sends in room that has lapsed, and no room lapses while the program runs and data waits.
3. Higher priorities go first.
4. A queue that holds data gets some bytes at least once in every configured number of passes, whatever
   its priority, however late a pass begins, and even if one is ended early.
5. A queue's carryover is never more than two passes' worth of its fair share, even after a loss.
6. Every byte is waiting, or was carried by exactly one pass that hasn't lost it, even if a pass is ended
   early. Only a lost byte is sent again.
7. A product is freed exactly once, when the ground has received all of its bytes, and never before,
   however it's resized. But one that an earlier version let be cut after a loss is freed as usual.
8. A resize changes no other product, no product's place in its queue, and no carryover.
9. Word from the ground is never taken from a line that has no newline.
10. After a refused `lost`, the same feed can't free that whole pass without first being warned.
11. What the program has confirmed or reported still stands after a crash.

## Other rules
### Shares and carryover
- Shares may add up to more than a pass holds.
- A queue that was crowded out carries its share forward, as a quiet one does. Spare room isn't a debt: a
  queue that sent more than it was owed just has no carryover.
- A queue is never owed more than it holds. Queues of equal priority that don't all fit get the same
  fraction of what they're owed, or of what else they hold, to within a byte.
- A new share or priority applies at once, and a smaller share cuts the carryover to twice itself. A queue
  that's added during a pass has its whole share of that pass.

### Starvation
- The queues that would starve split a tenth of the room that a pass begins with, evenly. Each gets at
  least one byte, which never lapses, and its slice counts against its share.
- First slices take no time to send, so a pass that's killed at once can report a tenth of its room.
- A pass counts toward a queue's guarantee only if the queue held data as it began, even with a guarantee
  of 1. A queue that a resize empties keeps its count for when it next holds data.
- If the guarantee is lowered below what a queue has already waited, the next pass serves it.
- A queue is logged as near starvation when it holds data, was passed over, and the next pass has to
  serve it.

### The timetable
- A pass can't overlap or share a name with another, even one that has ended. One that's already over, or
  that comes before the pass under way, can't be added.
- A pass that's too small to give each queue a byte is refused, and so is the queue that would be one too
  many for it.
- A pass of `0s` runs whole, before the feed's next line if it starts `now`.
- A pass is confirmed with `now` if its START was that word. Otherwise, and in `status`, it has the time.
- After `capacity` on a pass under way, the room left is the new capacity, less what was sent and what
  lapsed, or else nothing. It can't be cut below what the pass has already sent. A raise can all be sent
  in the time that's left, even in the last second.
- `end` comes after the parts that were due by then. The pass keeps the time up to then, or just its start
  if the clock has been set back before that.

### Time and stops
- A pass's seconds are counted from when it began, or from the end of its last stop. A product can use the
  whole part for the second in which it's added. `plan` and `status` count only on the room that's left.
- A stop is counted from the last part that was saved, so the second in which it comes lapses too. A machine
  that slept through a pass's start counts as stopped only if it wakes over a minute after it.
- A new capacity, or a stop in which room lapses, always makes a new plan.
- If a pass ends while the program is stopped, it's reported as cut short, or as missed if it never began.
  A missed pass changes no queue. Its report shows each as it stood when that was found, and its log names
  none.

### Products
- A product's name can be used only once in its queue, even after it's freed, so it's safe to repeat an
  `add` that got no reply.
- A product may be split between passes. After a loss or a larger size, a second report can list it as
  downlinked. None does if it's cut to just what earlier passes carried, though `received` still frees it.
- A downlinked product that grows waits again, in its old place. The size that a product already has is
  accepted, even once it's free. If a size is below what passes have carried, the refusal gives that amount.
- Only a product's latest size counts toward the most that a queue can take, and lost bytes don't count a
  second time.

### Word from the ground
- Word may come in any order. It covers all that one pass carried of a product, even if some of that was
  being sent again.
- `received` and `lost` are refused for an unknown pass, queue or product, for a pass that hasn't ended, or
  if they cover no bytes. But `received PASS` alone may cover none.
- Lost bytes are held again, and aren't counted as sent by `list`. Their pass's report keeps all of its
  lines. After a queue's `downlinked` lines, `report` adds its `lost` lines, and then its `free` lines.
- A loss raises the carryover at once. During a pass, all that the queue sends in that pass counts against
  the raise.
- Rows of bytes go by pass as they ended, then by queue as created, then by product as added.
- A refused line counts as a `lost PASS` if those are its first two words, even if it isn't UTF-8 or no
  such pass exists yet. The warning comes even if a good `lost` came between, and another refusal after it
  brings another. It doesn't affect other passes, feeds or runs.
- Word with no newline is refused whatever follows its command, even a comment or a carriage return.

### Feeds and output
- Lines from one feed are carried out in order, and lines from different feeds in no set order.
- No pipe can be given twice, under any name. One is closed as its feed ends, even if it's standard input.
- Replies and reports wait behind the log, and the feeds wait once about 16 MB is unread. A log that can't
  be written is dropped.

### The folder
- Only one run can use a folder at a time. It keeps to the one that it opened, even if that's moved, and
  stops at the next save if it's removed. FOLDER may be a link, but the file `station` in it may not.
- A damaged state is left as it is.

### Folders from earlier versions
- A state from before there were checksums is read unchecked, and gets one at the next save.
- In one from before room could lapse, none of the room of a pass under way counts as lapsed, up to its
  last saved part.
- In one from before word could be given, the passes that had ended count as received, and their downlinked
  products as freed, though no report shows `free` for them. A pass that was under way is unconfirmed.
- A missed pass's report that was saved with no rows still has none.
