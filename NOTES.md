# Notes

## What must always hold
1. A build's working set reaches exactly the branches that all of its accepted inputs reach together.
2. What was reached on one build never counts for another.
3. A pinned input is never retired.
4. An input that hasn't been measured on the current build is never retired.
5. No input is retired until it has been redundant for a whole grace period in all, since it was last pinned or in a working set. Time spent unmeasured never counts.
6. A test machine that applies the changes since its last visit has exactly the inputs that are kept. If it sends its `history` and is told that there's no more, that's so even after a restore from a backup.
7. Only a maintainer can pin or unpin an input, manage builds, change which build is current or let someone in.
8. What a kept input has been reported to reach on a build is never forgotten.
9. A test machine that follows the suite, and is told that there's no more, has exactly the suite's inputs, with their contents. That's so whatever changed between pages, and even after a restore.
10. The suite always has every pinned input, reaches every branch that's recorded on the current build, and has no retired input.
11. Going back to an older build changes no build's measurements, branches or working set.
12. A call of README.md's test machine that returns 0 leaves exactly the suite in its folder, with the right contents, whatever earlier calls did.
13. While retirement is held, no input is retired.
14. Going back happens whole or not at all, and each countdown resumes with just the time that it had left.

Rules 1, 2 and 8 are about builds that are still open.

## Other rules
These are the rules that neither SPEC.md nor README.md gives.

Reports and working sets:
- An older build that's still open takes uploads and reports too.
- Reports of one input on one build add up, even if they disagree. Branches may be repeated or in any order, and a first report of none counts as a measurement. A report with a number that the build doesn't have is refused whole.
- Each upload or report chooses the whole working set again, even if it brings nothing new. Of two inputs of one size, the earlier is preferred, and pins have no say.
- Once shorter inputs reach all of an input's branches, it isn't considered for that build's working set until it's next reported, even with nothing new. That's so even if it's pinned, or those shorter inputs have retired.

Countdowns and retirement:
- Only being pinned or joining an open build's working set, however briefly, cancels a countdown, paused or not. Only being unmeasured pauses one. So neither uploading its input again nor holding retirement moves its end.
- A paused countdown resumes with the time that it had left, which is none if it was past its time. It starts afresh if it was interrupted under a release that didn't pause them.
- A new grace period applies only to countdowns that begin afterward, and not to one that resumes.
- Going back takes effect as of the moment that it begins, though no input retires until it's done. A countdown whose input is redundant on both builds keeps its end, and a redundant input that had none gets a whole grace period. Naming the build that's already current changes nothing.
- An input that's past its time stays `redundant`, and can be pinned, until it has gone. That usually takes a second or two, unless retirement is held.
- A retired input can be uploaded again, and is then new.

The suite and the lists of changes:
- Being carried gives an input no branches, and doesn't change its standing. One that's also pinned still counts in `carried`.
- A cursor never expires, and a restart or a crash spoils none. One with an empty `history` gets 409, unless its `since` is 0.
- A restore spoils a cursor just if its list lost a change that was made before the cursor's page, even one that was still to come on a later page. So a lost pin never spoils one on `/changes`, and spoils one on the suite only if it put the input there.
- A page of the suite goes from the oldest change to the newest, and stops before the first entry that doesn't fit. An input that has left and come back since the cursor is added again.
- The unmeasured list's `suite` has to be `true` or `false`. Any other value, even an empty one, gets 400.

Pins, keys and quotas:
- Pins are listed from the oldest. Pinning a pinned input replaces its pin, and unpinning one that isn't pinned does nothing.
- A key outlasts the maintainer who issued it, and the list of keys doesn't say who that was. Revoking a key leaves its holder's uploads, and a new key with the same name takes over their quota.
- An input counts toward its first uploader's quota, and a measurement toward that of whoever made it or last added a branch, at 4 bytes a branch. Each also counts for 1,000 bytes. So a contributor who's at their quota can't measure their inputs on a new build. A report that adds no branch doesn't write its measurement again.
