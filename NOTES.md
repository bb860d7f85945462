# Notes

## Open questions
- **How long does an older build's working set last?** The spec promises a working set for each build, and doesn't say when one may go. It lasts, and keeps its inputs from retiring, until a maintainer closes that build.
- **What if two reports of one input on one build disagree?** The input counts as reaching the branches of both, so that no report can take coverage away.
- **Do test machines get redundant inputs that are still in their grace period?** They do: they mirror every input that's kept. One that wants less can read the working set's list.

## What must always hold
1. A build's working set reaches exactly the branches that all of its accepted inputs reach together.
2. What was reached on one build never counts for another.
3. A pinned input is never retired.
4. An input that hasn't been measured on the current build is never retired.
5. No input is retired until it has been redundant for a whole grace period.
6. A test machine that applies the changes since its last visit has exactly the inputs that are kept.
7. Only a maintainer can pin or unpin an input, manage builds or let someone in.
