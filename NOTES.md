# Notes

## Open questions
None.

## What must always hold
1. A build's working set reaches exactly the branches that all of its accepted inputs reach together.
2. What was reached on one build never counts for another.
3. A pinned input is never retired.
4. An input that hasn't been measured on the current build is never retired.
5. No input is retired until it has been redundant for a whole grace period in all, since it was last pinned or in a working set. Time spent unmeasured never counts.
6. A test machine that applies the changes since its last visit has exactly the inputs that are kept. If it sends its `history` and is told that there's no more, that's so even after a restore from a backup.
7. Only a maintainer can pin or unpin an input, manage builds, change which build is current or let someone in.
8. What a kept input has been reported to reach on a build is never forgotten.
9. A test machine that follows the suite, and is told that there's no more, has exactly the suite's inputs, with their contents. That's so whatever changed between pages, and even after a restore.
10. The suite always has every pinned input, reaches every branch that's recorded on the current build, and has no retired input.
11. Going back to an older build changes no build's measurements, branches or working set.
12. A call of README.md's test machine that returns 0 leaves exactly the suite in its folder, with the right contents, whatever earlier calls did.
13. While retirement is held, no input is retired.
14. Going back happens whole or not at all, and each countdown resumes with just the time that it had left.

Rules 1, 2 and 8 are about builds that are still open.

## Other rules
- The current build is the one that a maintainer last added or named. Every other open build counts as older, even if it was added later. Naming the current build changes nothing.
- A build's name is never used again, and the current build can't be closed. A closed build's routes answer 410.
- A build's or a key's name has 1 to 100 letters, digits, dots, dashes or underscores, and doesn't start with a dot.
- An older build's working set lasts, and keeps its inputs from retiring, until a maintainer closes that build.
- Contributors are trusted. Nobody can withdraw a report or delete an upload, and no key's rate is limited. One empty file that's said to reach every branch makes all that's measured redundant, unless a pin or an older build keeps it.
- An upload for an older build that's still open is accepted, and is unmeasured on the current one.
- Branches may be sent in any order, and repeated. A first report of none counts as a measurement. One with a number that the build doesn't have is refused whole.
- Reports of one input on one build add up, even if they disagree, so no report takes coverage away.
- A report or repeated upload that adds no branch to a measurement doesn't write it again, and leaves it on the same quota. It still gives an outdone input another turn.
- Each upload or report chooses the whole working set again, even if it brings nothing new. That's fast enough, at the times that README.md gives.
- Of two inputs of one size, the one that arrived first is preferred.
- Once shorter inputs reach all of an input's branches, it isn't considered for that build's working set again unless it's reported again. That's so even if it's pinned, or those shorter inputs have retired.
- Pins have no say in the working set. Pinning a pinned input replaces the reason, and unpinning one that isn't pinned does nothing.
- Uploading a redundant input again doesn't put its retirement off.
- Adding a build pauses every countdown until its input is measured on the current build. It then has just the time that it had left, which is none if it was already past its time.
- Going back to a build resumes the countdown of each input that's redundant on it, at once and with just the time that it had left. So one that was running keeps its end, and an input that had none gets a whole grace period. The countdown of an input that's unmeasured on that build is paused.
- No input retires while going back is under way. The builds change places as of the moment that it begins, so countdowns run during it.
- A build can be added when there's no memory to go back from it. Nothing retires to make room then, so the limit has to be raised.
- Going back brings back no input that has retired.
- Being pinned or joining any open build's working set, however briefly, cancels a countdown, paused or not. The next one is a whole grace period.
- A countdown starts afresh if it was interrupted under a release that didn't pause them.
- A new grace period, from a second to ten years, applies only to countdowns that begin afterward, and not to one that resumes.
- An input that's past its time can still be pinned until it has gone, which usually takes a second or two.
- Holding retirement pauses no countdown. An input that's past its time stays `redundant`, with a `retires_at` in the past. The hold isn't saved, so each start needs the setting.
- The list of changes covers every kept input, including redundant ones. A machine that wants less can follow the suite.
- A retired input can be uploaded again, and is then new. Its id stays in the list of changes for good, so a cursor never expires.
- A cursor gets 409 if it's ahead of the server, or if its `history` is unknown, empty or from before its `since`. `since=0` works with any `history`.
- A page's `history` covers every change so far, even those still to come on later pages. So after a restore, a cursor gets 409 if any change between the backup and its page was lost. One from before the backup still works, and a restart or a crash spoils none.
- Data from a release that had no histories gets its first when it's opened. So restoring a backup of such data sends every machine that has a `history` back to 0.
- An input is carried if it was in a build's working set when that build was replaced, pinned or not, and hasn't had a measurement on the current build at any time since. Any accepted report or upload there ends that, even with no branches, and so does going back to a build that it's measured on. Leaving that build again doesn't undo this. More builds, closing a build, pins and reports on older builds don't end it.
- Being carried gives an input no branches, and doesn't change its standing. One that's also pinned still counts in `carried`.
- Data from a release that had no suite gets one when it's first opened. Its carried inputs are those that are unmeasured on the current build and in an open older build's working set. Restoring a backup of such data sends every machine that follows the suite back to 0.
- The suite's changes list an input only when it has joined or left, and not when its reason for being there changes. So adding or closing a build lists nothing, and going back lists just the difference between the two suites. One that has left and come back since the cursor is added again, and `removed` may name inputs that the machine never had.
- The suite has its own revisions and histories, and the rules above for cursors hold for it too. But a `since` above 0 with no `history` at all gets 400 there. Each route answers the other's `history` with 409, unless `since` is 0.
- A restore spoils a cursor on the suite only if an input's joining or leaving was lost. A lost pin counts if it put the input in the suite, and never spoils a cursor on `/changes`.
- A page of the suite's changes goes from the oldest change to the newest, and stops before the first entry that would take it past `limit` or 8 MiB of content. Removals and empty files still fit on a page that has 8 MiB.
- The server doesn't shrink a page when it's short of memory. It's for the machine to ask for less.
- The unmeasured list takes `suite=true` on any open build. Any value but `true` or `false`, even an empty one, gets 400.
- An input counts toward its first uploader's quota, and a measurement toward that of whoever made it or last added a branch, at 4 bytes a branch. Each also counts for 1,000 bytes. Going over a quota gets 409, so a contributor who's at theirs can't measure their inputs on a new build.
- A key outlasts the maintainer who issued it, and the list of keys doesn't say who that was.
- A key's token is shown once. Revoking a key leaves its holder's uploads, and a new key with the same name takes over their quota.
