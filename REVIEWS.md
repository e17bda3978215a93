# Reviews

## 2027-01-07, of 9e668f7
One bug, which is about speed. I found no panic and no answer that the spec, the ticket or the notes
rule out. But the first question for the owner, below, can lose an image.

### What I tried
- 2,000 random histories, of 180 lines and two restarts each, against a model written for this review.
  They had resizes, word, starving queues and sizes up to the limit. All of the output matched.
- Resizing during a real pass, just before a kill, from four feeds at once, and in states saved by three
  earlier versions with a pass under way.
- Word cut off by the end of a feed, a signal or a pipe's writer, and with a CR, BOM, NUL or comment.
- Odd sizes, names, priorities, times and durations, and the program's own output as a feed.
- A saved file cut at every length, kills while saving, a folder that's moved, removed or locked through
  a link, and output that's full or closed.
- A million products, 40,000 passes and 1,000 queues.

### Bugs
**1. Between passes, `plan` gets slower with every product that was ever added, even those that are free.**

```sh
awk 'BEGIN { print "queue q 1 1GB"; for (i = 0; i < 1e6; i++) print "add q product-" i, "1kB"
  print "pass p0 1GB now 0s\nreceived p0" }' | tmp/main data > /dev/null
awk 'BEGIN { print "pass next 1GB +1h 10m"; for (i = 0; i < 2000; i++) print "add q new-" i, "1MB\nplan"
  print "cancel next" }' | tmp/main data > /dev/null
```

The second run should take about a second: the queue starts empty, each answer is two lines, and with
`status` in place of `plan` it takes 0.8 s. It took 199 s. In a new folder, 100,000 adds with a `plan`
after each took 316 s before their pass, and under 3 s during it. So it hurts a script that checks the
plan after each change, and not someone who asks by hand.

### For the owner to decide
I saw each of these. They follow from a ticket, or from what NOTES.md or README.md says.

1. **After a loss and a smaller size, a product can be freed though none of its data arrived.** Take the
   ticket's 350MB image that was entered as 350GB:

   ```text
   queue camera 1 1GB
   add camera ridge 350GB
   pass p1 350MB now 0s
   pass p2 350MB now 0s
   lost p1
   resize camera ridge 350MB
   received p2
   ```

   The last reply is `free camera ridge`, with no warning, and the team may delete it. But p1 carried the
   whole image and lost it, and p2 carried only bytes past its real end. The program counts bytes without
   knowing which they are, so the resize canceled the lost ones. Should a cut be able to do that? NOTES.md
   says "lost ones included", but doesn't list it as an open question.
2. **The ticket's own mistake often can't be fully corrected.** Once a pass has carried 1GB of that
   image, `resize camera ridge 350MB` is refused. If the 1GB was received, so is `1GB`, and the least
   that's accepted is `1.000000001GB`, which needs another pass. If just 350MB was received, the true size
   is refused too. The ticket lists neither refusal. These are NOTES.md's first two open questions.
3. **A size that's too small can't be corrected once it's free.** A 350MB image entered as 350kB is
   `free` after one pass and its `received`, and the resize is refused. The rest needs a new name. This
   is the third open question.
4. **Writers that share a pipe can get around the newline rule.** One died after `received p1`, while the
   pipe was held open, and the next began with a blank line. All of p1 was freed. The program can't tell
   that from a whole line. Should the instructions give the ground a feed of its own?
5. **Other cut-off lines are still carried out.** A last line of `cancel p12`, cut to `cancel p1`,
   canceled p1. README.md warns of this.
6. **A product can be freed without ever being listed as `downlinked`,** as `ridge` is in the first case.
   A team that waits for that line would keep it forever.
7. **A queue can count as served while next to nothing arrives.** With `guarantee 2`, a queue whose two
   serving passes were both lost had nothing delivered in four. One that was left 1B of each 1GB pass got
   no first slice and no warning.
8. **A freeze of under a minute counts as sending.** Frozen for all of a 3 s pass, the program reported
   `sent 1GB of 1GB`. It's left to the ground to say `lost`.

## 2027-01-07, second review, of b5fbc0f
One bug: lines that are written to a named pipe can vanish without warning. I found no panic, and no
mistake in sharing a pass. The first case for the owner, below, can lose a product too.

### What I tried
I looked where the review above didn't.
- 1,500 random histories of five passes each, on the real clock, against a model written for this review.
  Products, resizes, word, shares and capacities changed in mid-pass, with no equal priorities. Every
  plan, report and row of word matched.
- A clock that jumps ahead or back, a 70 s freeze, and 10,000 runs whose feed ends just before their pass.
- A pipe with a second writer, 900 idle pipes, a terminal or a socket as a feed, and a 300 MB line.
- Output and a log on terminals, sockets and pipes that stall for 75 s, a log that's closed or full, both
  in one file, and `nohup`. A save that has no room, and a saved file that's replaced while in use.
- Refused lines among good ones, mistyped passes, and lookalike names.
- Commands repeated 2,000 times, during a pass and between passes, with a million products, half of them lost.

### Bugs
**1. Once a named pipe's first writer has closed it, later lines are taken and silently thrown away.**

```sh
mkfifo team
printf 'queue camera 1 1GB\npass p 1GB +4s 0s\n' | tmp/main data - team &
sleep 1; echo 'add camera crater 60MB' > team
sleep 1; echo 'add camera ridge 50MB' > team; echo "writer: $?"
wait $!; echo "downlink: $?"
```

`ridge` should be added, or else its writer or the operator should be able to tell that nobody reads the
pipe. The spec says that teams fill their queues at any time, and that no product is lost. Instead, the
second `echo` succeeded at once, the report said `sent 60MB, holds nothing`, standard error had nothing
about it, and the program exited with 0. The only sign is an `ok` that's missing from output that the
team may not see. NOTES.md does say that the feed ends when its last writer closes it, but not that the
pipe goes on taking lines, and README.md says neither.

Word vanishes in the same way. A `lost p1 camera ridge` from a pipe's second writer was dropped, and a
later `received p1` on another feed replied `free camera ridge`, again with exit code 0.

### For the owner to decide
I saw each of these. They follow from a ticket, or from what NOTES.md or README.md says, except that
neither speaks of a wrong clock or of a backup.

1. **After a refused `lost`, `received PASS` frees the product that was lost.** README.md's own pattern is
   to name the losses and then receive the rest. With a typo, `lost p1 camera rigde` is refused, and the
   next line, `received p1`, replies `free camera ridge`. Word is final, so the corrected line is refused
   too. The same happens if a correct `lost` comes a second before the pass ends. The refusal is on
   standard error, but by then the team has been told to delete it. Should a refused `lost` hold back the
   `received` for the whole pass?
2. **A pass with a mistyped duration can't be ended.** After `pass p1 1GB now 10d`, meant as `10m`,
   `cancel p1` is refused, and so are `received p1` and any other pass in those ten days. Cutting its
   capacity or restarting doesn't help. So every real contact in that time is lost, unless the folder is
   given up. Should there be a way to end a pass early?
3. **A clock that's wrong for a moment spoils the schedule for good.** With the clock a day ahead for half
   a second, the passes at `+1h` and `+3h` were reported as missed. Once it was right again, the first
   couldn't be added back, even under a new name, since it would overlap the missed one. If the jump lands
   inside a pass, that stays under way, and no earlier one can be added. Should a missed pass keep its time?
4. **Correcting a capacity can waste a pass, or report what had no time to be sent.** `pass p 1TB now 10m`
   was idle for one second, and then corrected by `capacity p 1GB`. That left `0B` for the other 599 s,
   since 1.7GB had lapsed. The other way, an idle `1GB` pass of `4s` was cut to `1MB`, and restored in its
   last half second. It then sent all of a new 900MB product, though only 250MB falls to that second.
5. **A backup that's restored during a run can undo confirmed changes.** I copied an older `station` over
   the file after an `ok add`. The run went on listing the product and exited with 0, and the next run
   didn't have it. Should README.md say to stop the program first?
6. **A pass rewrites the whole history each second, however little it sends.** With a million products,
   a 10 s pass of 1MB wrote about 600 MB to disk, which would be over 30 GB for ten minutes.
7. **First slices can outrun the link.** With `guarantee 1`, a `1GB` pass listed a 100MB product as
   `downlinked` though it was killed before its first part. A cut to `10MB` as it began was refused.
