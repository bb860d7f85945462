# Reviews

## 2027-01-07, at ea4001a
No bug was found.

### What was tried
All of it was done over HTTP, on the program from `stet build`.
- About 10,000 random steps beside a separate model, in real time: uploads, pins, adding and closing builds, going back (2,000 times), retirements and kills. Standings, retirement times, working sets, the suite and both kinds of test machine always agreed with it.
- Data written by the releases at 70e066e (no pauses, histories or suite) and e17aa6a (no going back), then opened by this one. Going back 240 times changed no build's branches or working set.
- Going back with 100,000 redundant inputs, which took 3 s: beside 32 other callers, killed part way, and short of memory (507). It happened whole or not at all, uploads waited, and reads didn't.
- 50,000 countdowns that were paused past their ends, and then resumed. The inputs retired at about 3,500 a second.
- Strangers and lower roles, repeated idempotency keys, malformed names, bodies and cursors, the empty file, a 1 MiB file with a million branches, a restore, and a second server on the same data.

### For the owner to decide
README.md or NOTES.md allows each of these, but each could hurt a user.

1. **Should inputs retire as soon as a backup is restored?** Set a grace period of 3 s, upload `a` [1] and `crash` [1], and take a backup. Pin `crash`, wait 4 s, and restore. The pin is lost, as expected, but `crash` is past its time too, and was gone by the first request. So nobody can pin it again, though its bytes are still in the backup. With the default period, that goes for every input that's redundant in a backup over a week old. A key that was revoked after the backup also works again. README.md's steps for a restore mention neither.
2. **Should going back work however large the corpus is?** With 450,000 redundant inputs, build names as long as a git hash, and a key called `fuzz-runner-01`, it got 413 after 17 s. So did 250,000 with names of 100 characters (10 s), and 600,000 with names of 2 or 3 (23 s), though README.md gave 7 s for that many. Nothing changes, but uploads wait all that time, and trying again doesn't help. The inputs can't retire meanwhile, since they're unmeasured on the mistaken build, so the only way out is to measure them all again.
3. **Should an older build take reports that nobody sees until it's current again?** Upload `a` [1] and `bb` [2] to v1, and add v2. A contributor uploads an empty file to v1 with [1, 2], and `/suite` and the inputs' standings show nothing amiss. Go back to v1: both files leave the suite at once, and retire after the grace period. It's already settled that reports are trusted, but a build that's kept as the last good one can be spoiled this way.
4. **Should a mistaken build's retirements be final?** Upload `a` [1] to v1, add v2, and upload `a` [1] and `new` [1] to it. After the grace period, go back to v1. `new` is gone, though it was never measured on v1, and might have reached a new branch there.

Two gaps that the owner has already settled behave as NOTES.md says: an outdone input gets no other turn even if it's pinned, and a cursor with no `history` can miss a restore.
