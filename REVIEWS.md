# Reviews

## 2027-01-07, at ea4001a
No bug was found.

### What was tried
All of it was done over HTTP, on the program from `stet build`.
- About 10,000 random steps beside a separate model, in real time: uploads, pins, adding and closing builds, going back (2,000 times), retirements and kills. Standings, retirement times, working sets, the suite and both kinds of test machine always agreed with it.
- Data written by the releases at 70e066e (no pauses, histories or suite) and e17aa6a (no going back), then opened by this one. Going back 240 times changed no build's branches or working set.
- Going back with 100,000 redundant inputs, which took 3 s: beside 32 other callers, killed part way, and short of memory (507). It happened whole or not at all, uploads waited, and reads didn't.
- 50,000 countdowns that were paused past their ends, and then resumed. The inputs retired at about 3,500 a second.
- Strangers and lower roles, repeated idempotency keys, malformed names, bodies and cursors, the empty file, a 1 MiB file with a million branches, a restore, and a second server on the same data.

### For the owner to decide
README.md or NOTES.md allows each of these, but each could hurt a user.

1. **Should inputs retire as soon as a backup is restored?** Set a grace period of 3 s, upload `a` [1] and `crash` [1], and take a backup. Pin `crash`, wait 4 s, and restore. The pin is lost, as expected, but `crash` is past its time too, and was gone by the first request. So nobody can pin it again, though its bytes are still in the backup. With the default period, that goes for every input that's redundant in a backup over a week old. A key that was revoked after the backup also works again. README.md's steps for a restore mention neither.
2. **Should going back work however large the corpus is?** With 450,000 redundant inputs, build names as long as a git hash, and a key called `fuzz-runner-01`, it got 413 after 17 s. So did 250,000 with names of 100 characters (10 s), and 600,000 with names of 2 or 3 (23 s), though README.md gave 7 s for that many. Nothing changes, but uploads wait all that time, and trying again doesn't help. The inputs can't retire meanwhile, since they're unmeasured on the mistaken build, so the only way out is to measure them all again.
3. **Should an older build take reports that nobody sees until it's current again?** Upload `a` [1] and `bb` [2] to v1, and add v2. A contributor uploads an empty file to v1 with [1, 2], and `/suite` and the inputs' standings show nothing amiss. Go back to v1: both files leave the suite at once, and retire after the grace period. It's already settled that reports are trusted, but a build that's kept as the last good one can be spoiled this way.
4. **Should a mistaken build's retirements be final?** Upload `a` [1] to v1, add v2, and upload `a` [1] and `new` [1] to it. After the grace period, go back to v1. `new` is gone, though it was never measured on v1, and might have reached a new branch there.

Two gaps that the owner has already settled behave as NOTES.md says: an outdone input gets no other turn even if it's pinned, and a cursor with no `history` can miss a restore.

## 2027-01-07, at c020f92
Two bugs were found, both in `follow_suite`, the test machine that README.md gives users to paste. None was found in the server.

### Bugs
Each breaks rule 9 in NOTES.md, and README.md's "Each call brings the folder suite/ up to date". The function was run just as it's printed, against the program from `stet build`.

1. **Two calls that overlap can leave files out of suite/ for good.**
   - Input: add v1 with 1,000 branches, and upload `file 0` [0] to `file 199` [199]. In an empty folder, run `follow_suite & sleep 0.1; follow_suite; wait`, as two test jobs on one machine might. Then run `follow_suite` alone.
   - Right answer: after the last call, suite/ has all 200 files, since that call ran alone and succeeded. One of the first two may fairly wait or fail.
   - What it did: in 5 of 20 tries, the last call returned 0 and printed nothing, with only 126 to 149 files in suite/. With a wait of 0.2 s, it once left 10. The saved cursor is the latest, so later calls don't fetch the rest, and the tests run with branches missing. The only sign is that one of the overlapping calls says `rm: cannot remove 'suite': Directory not empty`.
2. **It reports success after a failure, if its caller checks the result with `&&` or `||`.**
   - Input: upload three random files of 300,000 bytes, with [0], [1] and [2]. In an empty folder, run `follow_suite && echo RUN-TESTS` through a proxy that drops the connection after 100,000 bytes of the reply.
   - Right answer: a status other than 0, and no RUN-TESTS, since the suite wasn't fetched. A bare `follow_suite` does return 18 here.
   - What it did: it printed curl's and jq's errors, returned 0 and printed RUN-TESTS, with suite/ empty. `follow_suite || exit 1` went on too. The next call fetched the files.
   - If it's a write that fails, the file is lost for good. Follow `a` [1] and `bb` [2], upload `ccc` [3], and link suite/ID to /dev/full, where ID is that of `ccc`, to stand in for a full disk. `follow_suite && echo RUN` printed base64's error and RUN, and saved the new cursor. With the link removed, a bare `follow_suite` returned 0 with 2 files, while `/suite` gave 3.

### What else was tried
- Odd base64, numbers, repeated fields, queries, paths, names and pin reasons. Idempotency keys were used again for another body or build, and after a revocation. A key with a maintainer's name got none of their rights.
- Paging through 10,000 pins with the longest reasons, and 3,000 builds that were mostly closed. The unmeasured list with 900,000 inputs took 0.4 s, and also answered 64 callers at once.
- At 20,000 inputs and 50 million branches, with names of 100 characters: replacing the whole working set (2.8 s, also with half of it pinned), and a kill just after closing the build. Of 200 uploads at once, 79 were saved and the rest got 503 and saved nothing, and a pin took 0.3 s meanwhile.
- The 1 GiB quota to the byte, through a kill, and freed by closing a build. Reports of up to 5 million repeated branches.
- Full memory: pins, keys and restarts still worked, and uploads did again once inputs had retired.
- Data that was cut short, had a bit flipped, lacked a file, was reached through a link, or was replaced while in use. Twelve stops and kills under load lost none of 7,000 accepted uploads, and each came back with the right bytes.

Setting the clock forward or back, and filling the server's disk, weren't tried.

### For the owner to decide
1. **Should a build be accepted when there's no room to go back from it?** With `STET_MEMORY` at 400 MiB, upload redundant files of 3,000 bytes until one gets 507, which takes about 70,000. Adding v2 gets 201, but going back to v1 gets 507, even after a restart. Nothing retires to make room, since it's all unmeasured now, and a contributor's report on v2 may get 507 too. Doubling `STET_MEMORY` let it go back, but README.md doesn't name that setting.
2. **Should a page of the suite shrink when memory is short?** With the same limit filled by files of 1 MiB, and 11 of them pinned, `/suite/changes` got 503 every time, even for a lone caller after a restart. Single downloads still worked. `follow_suite` sends no `limit`, so it can't ask for less.
3. **Should README.md say how to take a backup?** It says only how to restore one. Of four copies of the data folder that were made during uploads, the server refused two as damaged, which an operator would learn only when they needed one. A copy of a killed server's data that was cut short opened, with 54 of its 100 inputs. After a clean stop, such a copy is refused. The server's log names `stet deploy backup`, which wasn't tried.
