# Reviews

## 2027-01-07, of 9e668f7
One bug, which is about speed. I found no panic and no answer that the spec, the ticket or the notes
rule out. But the first question for the owner, below, can lose an image.

### What I tried
- 2,000 random histories, of 180 lines and two restarts each, against a model written for this review.
  They had resizes, word, starving queues and sizes up to the limit. All of the output matched.
- Resizing during a real pass, just before a kill, from four feeds at once, and in states saved by three
  earlier versions with a pass under way.
- Word cut off by the end of a feed, a signal or a pipe's writer, and with a CR, BOM, NUL or comment.
- Odd sizes, names, priorities, times and durations, and the program's own output as a feed.
- A saved file cut at every length, kills while saving, a folder that's moved, removed or locked through
  a link, and output that's full or closed.
- A million products, 40,000 passes and 1,000 queues.

### Bugs
**1. Between passes, `plan` gets slower with every product that was ever added, even those that are free.**

```sh
awk 'BEGIN { print "queue q 1 1GB"; for (i = 0; i < 1e6; i++) print "add q product-" i, "1kB"
  print "pass p0 1GB now 0s\nreceived p0" }' | tmp/main data > /dev/null
awk 'BEGIN { print "pass next 1GB +1h 10m"; for (i = 0; i < 2000; i++) print "add q new-" i, "1MB\nplan"
  print "cancel next" }' | tmp/main data > /dev/null
```

The second run should take about a second: the queue starts empty, each answer is two lines, and with
`status` in place of `plan` it takes 0.8 s. It took 199 s. In a new folder, 100,000 adds with a `plan`
after each took 316 s before their pass, and under 3 s during it. So it hurts a script that checks the
plan after each change, and not someone who asks by hand.

### For the owner to decide
I saw each of these. They follow from a ticket, or from what NOTES.md or README.md says.

1. **After a loss and a smaller size, a product can be freed though none of its data arrived.** Take the
   ticket's 350MB image that was entered as 350GB:

   ```text
   queue camera 1 1GB
   add camera ridge 350GB
   pass p1 350MB now 0s
   pass p2 350MB now 0s
   lost p1
   resize camera ridge 350MB
   received p2
   ```

   The last reply is `free camera ridge`, with no warning, and the team may delete it. But p1 carried the
   whole image and lost it, and p2 carried only bytes past its real end. The program counts bytes without
   knowing which they are, so the resize canceled the lost ones. Should a cut be able to do that? NOTES.md
   says "lost ones included", but doesn't list it as an open question.
2. **The ticket's own mistake often can't be fully corrected.** Once a pass has carried 1GB of that
   image, `resize camera ridge 350MB` is refused. If the 1GB was received, so is `1GB`, and the least
   that's accepted is `1.000000001GB`, which needs another pass. If just 350MB was received, the true size
   is refused too. The ticket lists neither refusal. These are NOTES.md's first two open questions.
3. **A size that's too small can't be corrected once it's free.** A 350MB image entered as 350kB is
   `free` after one pass and its `received`, and the resize is refused. The rest needs a new name. This
   is the third open question.
4. **Writers that share a pipe can get around the newline rule.** One died after `received p1`, while the
   pipe was held open, and the next began with a blank line. All of p1 was freed. The program can't tell
   that from a whole line. Should the instructions give the ground a feed of its own?
5. **Other cut-off lines are still carried out.** A last line of `cancel p12`, cut to `cancel p1`,
   canceled p1. README.md warns of this.
6. **A product can be freed without ever being listed as `downlinked`,** as `ridge` is in the first case.
   A team that waits for that line would keep it forever.
7. **A queue can count as served while next to nothing arrives.** With `guarantee 2`, a queue whose two
   serving passes were both lost had nothing delivered in four. One that was left 1B of each 1GB pass got
   no first slice and no warning.
8. **A freeze of under a minute counts as sending.** Frozen for all of a 3 s pass, the program reported
   `sent 1GB of 1GB`. It's left to the ground to say `lost`.
