# Notes

## Open questions about the spec
- **Is a fair share an amount or a fraction of a pass?** Here it's an amount of data for each pass,
  so "two passes' worth" doesn't depend on which passes come next. Shares may add up to more than a
  pass holds.
- **Does a queue that was crowded out carry its share forward, as a quiet one does?** Here it does.
- **Does a high priority's backlog go before a lower priority's fair share?** Here it doesn't, or a
  fair share would mean nothing. Priority orders the shares, and then it orders the room left over.
- **How much is "some bytes"?** Here the queues that would starve split a tenth of the pass evenly,
  ahead of all others. Each gets at least one byte, and at most its fair share, from that tenth.
- **What if a pass is too small to give each queue a byte?** Nothing could then keep the promise
  against starving, so such a pass, or the queue that would be one too many for it, is refused.
- **May a product be split between passes?** Here it may. It counts as downlinked in the pass that
  carries its last byte.

## Rules that must always hold
1. A pass never carries more than its capacity, even if that's changed while it's under way.
2. A queue's carryover is never more than two passes' worth of its fair share.
3. A queue that holds data gets some bytes at least once in every configured number of passes,
   whatever its priority.
4. Every product is downlinked exactly once or is still waiting. None is lost or sent twice.
5. Higher priorities go first, and no room is wasted while data is waiting.
6. What the program has confirmed or reported still stands after a crash.
