# Notes

## Rules that must always hold
1. A pass never carries more than its capacity, even if that's changed while it's under way.
2. No pass sends in room that has lapsed, and no room lapses while the program runs and data waits.
3. Higher priorities go first.
4. A queue that holds data gets some bytes at least once in every configured number of passes, whatever
   its priority, however late a pass begins, and even if one is ended early.
5. A queue's carryover is never more than two passes' worth of its fair share, even after a loss.
6. Every byte is waiting, or was carried by exactly one pass that hasn't lost it, even if a pass is ended
   early. Only a lost byte is sent again.
7. A product is freed exactly once, when the ground has received all of its bytes, and never before,
   however it's resized. But one that an earlier version let be cut after a loss is freed as usual.
8. A resize changes no other product, no product's place in its queue, and no carryover.
9. Word from the ground is never taken from a line that has no newline.
10. After a refused `lost`, the same feed can't free that whole pass without first being warned.
11. What the program has confirmed or reported still stands after a crash.

## Other rules
- A fair share is an amount of data for each pass, and shares may add up to more than a pass holds.
- A queue that was crowded out carries its share forward, as a quiet one does.
- The queues that would starve split a tenth of the room that a pass begins with, evenly. Each gets at
  least one byte, and at most its fair share. Those single bytes never lapse, however late it begins.
- First slices take no time to send, so a pass that's killed at once can report a tenth of its room.
- A pass that's too small to give each queue a byte is refused, and so is the queue that would be one
  too many for it.
- A product may be split between passes. A report lists it as downlinked if its pass carried some of
  it, and none of it waits as that pass ends. So after a loss or a larger size, a second report can list
  it. And none does if it's cut to just what earlier passes carried, though `received` still frees it.
- One byte counts as being served, so a queue that gets 1B of each pass has no first slice or warning.
- A queue that fills during a pass isn't owed bytes from it, even with a guarantee of 1.
- Queues of equal priority that don't all fit get the same fraction of what they're owed, or of what
  else they hold, to within a byte.
- A pass sends exactly its plan. A new capacity, a stop in which room lapses, or a change to a queue
  that bears on the plan, makes a new one for the room that's left. Other changes leave it as it is.
- Bytes from a pass's spare room aren't a debt: a queue that sent more than it was owed just has no
  carryover. A starving queue's first slice counts against its share.
- A new share or priority applies at once. A smaller share cuts the carryover to twice itself. A queue
  that's added during a pass has its whole share of that pass.
- A pass counts toward a queue's guarantee only if the queue held data as it began. If the guarantee
  is lowered below what a queue has already waited, the next pass serves it.
- A queue is logged as near starvation when it holds data, was passed over, and the next pass has to
  serve it.
- A queue always sends the waiting bytes of its earliest-added product first. A product's name can be
  used only once in its queue, even after it's freed, so it's safe to repeat an `add` that got no reply.
- `resize` adds the difference to a product's waiting bytes, or takes it from them, lost ones included.
  A downlinked product that grows waits again, in its old place. During a pass it bears on the plan as
  an `add` does. The size that a product already has is accepted, even once it's free.
- A queue that a resize empties keeps its count of missed passes for when it next holds data.
- Word from the ground is final, may come in any order, and never affects what other passes carried.
  It covers all that one pass carried of a product, even if some of that was being sent again.
- `received` and `lost` are refused for an unknown pass, queue or product, for a pass that hasn't ended,
  or if they cover no bytes. But `received PASS` alone may cover none.
- A refused line counts as a `lost PASS` if those are its first two words, even if it isn't UTF-8 or no
  such pass exists yet. Another that's refused after the warning brings another warning.
- A feed's last line is refused for having no newline if its command is `received` or `lost`, whatever
  follows that, even a comment or a carriage return. Any other last line is carried out.
- Rows of bytes go by pass as they ended, then by queue as created, then by product as added.
- Lost bytes are held again, and aren't counted as sent by `list`. The pass that lost them still counts
  as having served the queue, and its report keeps all of its lines.
- A loss raises the carryover at once by its bytes, up to twice the current share. During a pass it bears
  on the plan as an `add` does, and all that the queue sends in that pass counts against the raise.
- In a state from before word could be given, the passes that had ended count as received, and their
  downlinked products as freed, though no report shows `free` for them. One under way is unconfirmed.
- A pass can't overlap or share a name with another, even one that has ended. One that's already over,
  or that comes before the pass under way, can't be added. A pass of `0s` runs whole, before the feed's
  next line if it starts `now`.
- After `capacity` on a pass under way, the room left is the new capacity, less what was sent and what
  lapsed, or else nothing. It can't be cut below what the pass has already sent. A raise can all be sent
  in the time that's left, even in the last second.
- A pass's seconds are counted from when it began, or from the end of its last stop. A stop is counted
  from the last part that was saved, so the second in which it comes lapses too.
- A machine that slept through a pass's start counts as stopped only if it wakes over a minute after it.
- If a pass ends while the program is stopped, it sends no more, and is reported as cut short or as
  missed. A missed pass earns no carryover, and doesn't count toward the guarantee.
- `end` cuts short the pass under way, after the parts that were due by then. The pass keeps its name and
  the time up to then, or just its start if the clock has been set back before that.
- A missed pass's report shows each queue as it stood when that was found, but its log names no queue.
  One that was saved with no rows still has none.
- If a pass was under way in a state from before room could lapse, none of its room up to its last
  saved part counts as lapsed.
- A pass is confirmed with `now` if its START was that word. Otherwise, and in `status`, it has the time.
- A size is from 1B to 1000000TB, which is also the most that one queue can ever take. Lost bytes don't
  count toward that a second time, and only a product's latest size counts.
- Lines from one feed are carried out in order, and lines from different feeds in no set order. No pipe can
  be given twice, under any name.
- A pipe is closed as its feed ends, even if it's standard input. But any other descriptor that the program
  inherits for it, as by `3< team`, stays open, so that pipe goes on taking lines that nobody reads.
- A change is saved before it's confirmed or reported. A crash can lose the printing of a report, but
  `report PASS` prints it again. Only one run can use a folder at a time.
- Passes run and are saved even while nobody reads the output or the log. Replies and reports wait
  behind the log, and the feeds wait once about 16 MB is unread. A log that can't be written is
  dropped.
- A run keeps to the folder that it opened, even if that's moved, and stops at the next save if it's
  removed. FOLDER may be a link, but the file `station` in it may not.
- The saved state has a checksum. If it's damaged, the program leaves it as it is and doesn't start.
  One from before there were checksums is read unchecked, and gets one at the next save.
- Product names, reports and word are kept forever, and each save writes them all: about 50 MB for a
  million downlinked products. A pass that's under way is saved each second, even if it's idle.
