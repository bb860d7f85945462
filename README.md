# Corpus keeper

Random testing of a library produces thousands of small input files. This HTTP service collects them, and keeps a small set that still reaches every code branch that has been reached so far. Contributors upload the files, maintainers pin the ones that once exposed bugs, and test machines download only what has changed since their last visit.

Start with the example below. The later sections cover [test machines](#following-the-suite), [the routes](#routes), [an operator's tasks](#settings), and [what's proved and what's only tested](#whats-proved-and-whats-tested).

## Getting started

This example needs curl and openssl. It starts the server, adds a build of the library, and uploads two files, each with the numbers of the branches that it reached.

    stet build
    export TOKEN=$(openssl rand -hex 16)
    MAINTAINER_TOKENS=mia:$TOKEN tmp/main &
    curl -fs --retry 30 --retry-delay 1 --retry-connrefused 127.0.0.1:8080/healthz   # waits for it

    api() { curl -s -H "Authorization: Bearer $TOKEN" "127.0.0.1:8080$@"; echo; }

    api /builds --json '{"name": "v1", "branch_count": 5000}'
    api /builds/v1/inputs --json '{"content": "WzEsMl0=", "branches": [1, 2]}'   # the file [1,2]
    api /builds/v1/inputs --json '{"content": "W10=", "branches": [1, 2, 7]}'    # [] replaces it
    api /builds/v1/working-set

    ID=$(printf '[1,2]' | sha256sum | cut -c1-64)
    api /inputs/$ID                                         # redundant, and retires in a week
    api /pins/$ID -X PUT --json '{"reason": "crashed 0.9"}' # now it stays
    api '/changes?since=0'
    api /inputs/$ID/content
    api /keys --json '{"name": "ann", "role": "contributor"}'   # the reply has Ann's token

## Which inputs are kept

A maintainer adds a *build* for each version of the library, and the one that was last added or gone back to is the *current* build. An input is *measured* on a build once someone has reported which branches it reached there. What's reached on one build never counts for another.

Each build has a *working set*, which reaches all the branches that have been reported on it. To choose it, the service goes from the longest input to the shortest, and leaves out each one that the rest can do without.

An input's `standing` says why it's kept. It's the first of these that applies:

| Standing | Meaning |
|-|-|
| `pinned` | A maintainer has pinned it. |
| `working` | It's in the current build's working set. |
| `unmeasured` | It hasn't been measured on the current build. |
| `needed_by_older_build` | It's in the working set of another build that hasn't been closed, even one that was added later. |
| `redundant` | Nothing needs it. |

A redundant input has a *countdown*, which starts with a whole grace period. That's 7 days, unless a maintainer changes it. When the countdown runs out, the input is *retired*, which deletes it.

The *suite* is what a test machine should run. It has the pinned inputs, the current build's working set and the carried inputs.

An input is *carried* if it was in a build's working set when that build was replaced, and hasn't had a measurement on the current build at any time since. That keeps the suite useful while a new build's working set is still empty.

## Following the suite

This Bash function is a test machine. It needs curl, jq, flock, GNU find, base64, cat, mkdir, rm, sha256sum and sort. A reader's token will do. Paste it after the first example.
- A call that returns 0 has brought the folder suite/ up to date, with a file for each input. Any failure gives another status, so you can write `follow_suite && run-tests`, and the next good call puts the folder right.
- If the names or sizes of the files aren't as it left them, it empties the folder and starts from 0, so keep nothing else there.
- Calls in one folder take turns, but a call doesn't wait for tests that are reading the files.
- If the server is short of memory, it asks for smaller pages. It fails if it's refused a page of one entry, or hears nothing for 30 s.

```bash
follow_suite() (
  # Bash ignores `set -e` in `follow_suite && ...`, so each step that can fail has `|| exit`.
  set -o pipefail
  IFS=' '
  exec 9>> suite.lock && flock 9 || exit  # The lock ends with the call, even if that's killed.

  # A cursor is saved with this hash, so a folder that was left half done starts over.
  hash_folder() { find suite -type f -printf '%f %s\n' | sort | sha256sum; }
  mkdir -p suite && found=$(hash_folder) || exit
  [ -f suite.cursor ] && read -r cursor saved < suite.cursor && [ "$saved" = "$found" ] ||
    cursor=since=0

  limit=1000
  while true; do
    status=$(curl -sS --speed-time 30 -o suite.page -w '%{http_code}' \
      -H "Authorization: Bearer $TOKEN" \
      "127.0.0.1:${PORT:-8080}/suite/changes?$cursor&limit=$limit") || exit
    if [[ $status = 409 && $cursor != since=0 ]]; then
      cursor=since=0  # The server was restored, so start over.
      continue
    elif [[ $status = 50[37] ]] && ((limit > 1)); then
      limit=$((limit / 2))  # The server may have the memory for a smaller page.
      continue
    elif [[ $status != 200 ]]; then
      cat suite.page >&2
      exit 1
    fi

    has_more=$(jq .has_more suite.page) || exit
    [[ $has_more = true || $has_more = false ]] || { echo "that reply isn't a page" >&2; exit 1; }
    if [ "$cursor" = since=0 ]; then rm -rf suite && mkdir suite || exit; fi
    jq -r '.added[] | "\(.id) \(.content)"' suite.page | while read -r id content; do
      base64 -d <<< "$content" > "suite/$id" || exit
    done || exit
    jq -r '.removed[]' suite.page | while read -r id; do rm -f "suite/$id" || exit; done || exit
    cursor=$(jq -r '"since=\(.next)&history=\(.history)"' suite.page) || exit
    found=$(hash_folder) && echo "$cursor $found" > suite.cursor || exit
    if [ "$has_more" = false ]; then break; fi
    limit=$((limit < 500 ? limit * 2 : 1000))
  done
)

follow_suite
ls suite   # the ids of [] and of the pinned [1,2]
```

### Writing your own test machine

A machine keeps a *cursor*, which says how far it has read.
1. Ask for `/suite/changes?since=0`.
2. Save each input in `added`, which has `{"id", "content"}` with the content in base64. Delete each id in `removed`, which may name some that the machine never had.
3. Save the page's `next` and `history` together. They're the cursor, so send them as `since` and `history` in the next request. A `history` has at most 100 characters, and needs no escaping in a URL.
4. Ask again at once while `has_more` is true, and otherwise on the next visit.
5. If the server answers 409, it doesn't know the cursor, which can happen after a restore. Empty your copy and start from 0.

A page lists each input that has joined or left the suite since the cursor, by where it is now. An input that stays in the suite isn't listed again, even if its reason for being there changes. So adding or closing a build lists nothing, and going back lists just what joins or leaves. A page has at most `limit` entries, and 8 MiB of content before encoding. A `since` above 0 needs its `history`, or it gets 400.

### Mirroring every input

To mirror every input that's kept, including the redundant ones, follow `/changes` in the same way. Its `added` and `retired` have only ids, so download each new input from `/inputs/:id/content`. Ignore a retired id that you never had, and a download that gets 404, since that input has just retired.

This route accepts a `since` with no `history`, but then it can't tell that the server has been restored. The two routes have separate cursors, and each answers the other's with 409.

## Routes

Each route needs a bearer token, apart from `GET /healthz`. A contributor may also do what a reader may, and a maintainer may do everything. An input's id is the SHA-256 hash of its content, in hex.

| Who | Route | What it does |
|-|-|-|
| reader | `GET /changes?since=0&history=…&limit=1000` | The ids that were `added` and `retired`, with `next`, `history` and `has_more` |
| reader | `GET /suite/changes?since=0&history=…&limit=1000` | The inputs that were `added` to the suite, with their contents, and the ids that were `removed`, with `next`, `history` and `has_more` |
| reader | `GET /suite` | The current `build` or null, the suite's count of `inputs`, their `bytes`, and how many are `carried` |
| reader | `GET /inputs/:id` | Its `size`, `standing`, `retires_at` and `in_suite` |
| reader | `GET /inputs/:id/content` | Its bytes |
| reader | `GET /current-build`, `GET /builds` | The current build, or the open ones, with their counts |
| reader | `GET /builds/:build/working-set` | The ids in the working set, all in one reply |
| reader | `GET /builds/:build/unmeasured` | The ids that have no report on this build. With `suite=true`, just those in the suite |
| reader | `GET /builds/:build/branches` | Every branch that has been reached |
| reader | `GET /builds/:build/inputs/:id/branches` | The branches that one input reached |
| reader | `GET /pins`, `GET /grace-period` | The pins with their reasons, and the grace period |
| contributor | `POST /builds/:build/inputs` | Uploads `{"content": BASE64, "branches": […]}`. It's 201, or 200 if the input is already kept |
| contributor | `POST /builds/:build/inputs/:id/branches` | Reports `{"branches": […]}` for an input that's kept |
| maintainer | `POST /builds` | Adds `{"name", "branch_count"}`, which becomes the current build. Its branches are numbered from 0 |
| maintainer | `PUT /current-build` | Makes the open build `{"name"}` the current one, and shows it. An unknown name gets 404, and a closed build 410 |
| maintainer | `DELETE /builds/:build` | Closes an older build, and gives up its working set. Its routes then answer 410 |
| maintainer | `PUT /pins/:id`, `DELETE /pins/:id` | Pins an input with `{"reason"}`, or unpins it |
| maintainer | `PUT /grace-period` | Sets `{"seconds"}`. It starts as 7 days |
| maintainer | `POST /keys`, `GET /keys`, `DELETE /keys/:name` | Issues, lists and revokes keys, as `{"name", "role"}`. The role is `reader` or `contributor`, and the token is shown only once |

Lists of ids, builds, pins and keys come as `{"items", "next"}`. They take a `limit` of up to 10,000, and `from`, which is the last page's `next`. A working set ignores those, and its `next` is always null. An error is `{"error", "message"}`.

## Limits

- An input may be 1 MiB, and a build may have a million branches.
- A build's or a key's name has 1 to 100 letters, digits, dots, dashes or underscores, and doesn't start with a dot. A build's name is never used again.
- A pin's reason has 1 to 4,000 bytes, and the grace period is from a second to 3,650 days.
- Each contributor may store 1 GiB of inputs and reports.
- A build may have 20,000 inputs that are each the shortest for some branch, with 50 million branches between them.

Going over either of the last two gets 409. Uploads take turns, and each takes longer as the working set grows. One takes about 30 ms with a working set of 2,000 inputs that reach 1,400 branches each. At the limits it takes about 0.4 s, or 2 to 3 s if it replaces the whole working set.

## Settings

The server reads these environment variables when it starts.

| Setting | What it does |
|-|-|
| `MAINTAINER_TOKENS` | Lists the maintainers as name:token pairs, separated by commas. |
| `HOST`, `PORT` | Say where it listens, which is 127.0.0.1:8080 by default. |
| `HOSTS` | Lists the names that it answers to. |
| `DATA` | Names the folder where it saves its data, which is data/ by default. |
| `STET_MEMORY` | Limits its memory, as in `STET_MEMORY=4G`. The default is all that the machine or container has. |
| `HOLD_RETIREMENT` | While this is 1, no input retires. It may also be 0 or unset. With any other value, even an empty one, the server doesn't start. |

## Adding a build

1. Add it with `POST /builds`. It becomes the current build, and every input is unmeasured on it. Each countdown is paused until its input is measured.
2. Have a contributor's machine run the inputs in `/builds/:build/unmeasured?suite=true`, and report their branches.
3. Do the same for the rest of `unmeasured`. The order matters, because a redundant input that's measured early may join the new working set for a moment, and that cancels its countdown.
4. Close the older build when you no longer need it. Until then, the inputs in its working set can't retire. The current build can't be closed.

## Going back to an older build

If a build was added by mistake, or its release is reverted, a maintainer can make any open build current again. Nothing has to be reported again.

    api /builds --json '{"name": "v2", "branch_count": 5000}'   # a mistake
    api /current-build -X PUT --json '{"name": "v1"}'           # v1 is current again
    api /builds/v2 -X DELETE                                    # once you're sure

Standings then go by v1, and each input that's redundant there goes on with the time that its countdown had left. Inputs that have already retired don't come back. Until it's closed, v2 counts as an older build, and can be made current again. Its working set is carried, apart from the inputs that are measured on v1. A closed build can't be named, so keep the last good one open until you trust the next.

Going back visits every input in one change. That takes about 0.1 s with a full working set and 5,000 redundant inputs, 1 to 3 s with 100,000, and about 25 s with 500,000 and names of 100 characters, so don't let your client give up early. Reads go on meanwhile. Other writes wait, and one that has waited 30 s gets 503 and saves nothing.

Only the server's memory and disk limit it, and it has been run with 1,600,000 redundant inputs. It happens whole or not at all, so after any error it's safe to ask again.

## Recovering from a false report

Contributors are trusted. Nobody can withdraw a report or delete an upload, and no key's rate is limited. So one empty file that's said to reach every branch makes all else that's measured on the current build redundant, unless a pin or an older build keeps it.

If a false report has pushed good inputs out of the working set, add a new build before their grace period ends. They're then unmeasured, so they stay, but one that's still redundant when it's measured has only the time that it had left. Making the grace period longer won't save them.

## Taking a backup

1. Stop the server, and wait for it to exit. A copy that's made while it runs may be damaged.
2. Copy the data folder, as in `cp -a data backup`.
3. Start the server again.

## Restoring a backup

1. Stop the server, and replace the data folder with the copy.
2. Start it with `HOLD_RETIREMENT=1`. Countdowns have run on since the backup, so otherwise inputs may be deleted before you can pin them.
3. Redo the pins and the key revocations that came after the backup. Until you do, a revoked key works again. An input that's past its time can still be pinned.
4. Restart it without the setting. Any redundant input that's past its time then retires.

After a restore, a machine that has seen a change that was lost gets 409, however much is uploaded afterward, and so starts over. A machine that follows `/changes` without sending `history` lacks this protection. Once new uploads pass its `since`, it may be told that it's up to date when it isn't, so reset it by hand.

## When the memory is full

The server holds all of its data in memory. Once three quarters of its memory limit is in use, a request that adds data gets 507 and saves nothing, and a large upload may get 503 instead. Most reads go on.

**Restart the server with a higher `STET_MEMORY`,** on a larger machine if need be. Choose a limit that's at least twice the size of the data. Closing older builds and unpinning inputs also make room, but the inputs that they kept go only after a grace period. A full disk gets 507 too, so check that as well.

Two things need memory to spare:
- **Going back to a build.** With the longest names, 500,000 redundant inputs take 0.9 GB, and going back with them needs a limit of about 3 GB. With too little, it gets 507 or 500. A build can be added when there's no room to go back from it, and nothing then retires to make room, so raise the limit.
- **A page of the suite.** One that the server has no memory for gets 503. The server doesn't shrink it, so ask again with a lower `limit`, as `follow_suite` does.

## Opening data from an earlier release

Data from before there was a suite gets one when it's first opened, and the earlier release then refuses it. Its carried inputs are those that are unmeasured on the current build and in an open older build's working set. Restoring a backup of such data sends every machine that follows the suite back to 0. A backup from before there were histories does the same to every machine that sends a `history` to `/changes`.

## What's proved, and what's tested

The compiler proves some of the rules for every possible request. The server checks others each time that it saves, and the rest are only tested. In short, it's proved that a working set loses no branch, that builds aren't mixed, that a pinned or unmeasured input never retires, and that the lists of changes leave nothing out. The length of a countdown and who may change what are checked. Reading requests, writing replies, restoring a backup and `follow_suite` are only tested.

A *change* is what one request or background job saves. Each addition or retirement of an input gets a *revision*, which is the number that `since` and `next` count. The suite has its own, for inputs that join or leave it.

The proofs have these limits:
- They don't promise that a request succeeds. One can still be refused for a quota, or for lack of time, memory or disk, and then saves nothing.
- They cover what's stored, and what's put in a page. Checking tokens, reading requests, writing JSON and downloading contents are only tested.
- They take the store's word for how its tables work, and assume that the data began empty and was written by code that keeps these rules. Nothing checks that at startup.

**Proved of every change** (src/invariants.stet, src/invariants/ and src/validity.stet):
- Each open build's working set reaches exactly the branches that the build has recorded. Those include all that its kept inputs reach, and it forgets none, even when inputs retire.
- One change adds or edits measurements on one build at most, which was already open. So a new build starts with none.
- Making another build current changes no existing build's measurements, branches or working set.
- A kept input's measurement on an open build is never removed, and never loses a branch.
- The size that an input is judged by is that of its stored content. Neither that nor its place in the order of arrival changes while it's kept.
- An input is never retired while it's pinned, unmeasured on the current build, or in a working set.
- An input is never retired before its countdown on the current build has ended. That the countdown lasts a grace period is only checked, as below.
- Each addition and retirement gets a later revision than any before that change, and so does each joining and leaving of the suite.
- The latest revision always has a `history`, and so does the suite's. None is ever forgotten, or used for another revision.

**Proved of the suite** (src/suite_validity.stet and src/suite.stet):
- It has just the inputs that are pinned, in the current build's working set, or carried. So it reaches every branch that the current build has recorded, and has no retired input.
- An input becomes carried just when it's in the working set of a build that's replaced, and is unmeasured on the one that replaces it. It stays so just until it has a measurement on the current build, whether by a report or by going back.
- The suite that's made for older data has its pinned, working and carried inputs. The carried ones are just those that are unmeasured on the current build and in an open build's working set. That it's made at the first start is only tested.

**Proved of an upload or a report** (src/corpus.stet, src/working_set.stet and src/inputs.stet):
- If it succeeds, the input and the build in its path gain just the branches that were sent. No other build's measurements or working set change. That an upload's bytes are stored as they were sent, and that its id is their SHA-256 hash, are only tested.
- The code that records the branches refuses them only if the build isn't open, the input isn't kept, or the build has no such branch. The quotas are applied after that.
- The working set is then chosen afresh from the build's *candidates*, which include that input. Each member is needed: it has a branch that no other member reaches, and nor does any candidate that's shorter, or as short and older. That a measured input stays a candidate until shorter ones reach all of its branches is only tested.

**Proved of going back** (src/corpus.stet):
- The code that makes a build current accepts any open build and no other, and changes nothing if it's current already. That it's given the name that was sent is only tested.

**Proved of holding retirement** (src/main.stet):
- While it's held, no route or job calls the function that retires an input. That nothing else removes an input, and that `HOLD_RETIREMENT` is read rightly, are only tested.

**Proved of what a test machine is sent** (src/builds.stet, src/changes.stet and src/suite_changes.stet):
- An open build's working set is listed whole, and the listed inputs reach exactly that build's branches.
- A machine that starts empty and applies each page has exactly the kept ids, or the suite's, as of any page whose `has_more` is false. That's so whatever changed between pages. After a restore from a backup it's only tested, and rests on a `history` being random, so that a lost one is never made again.
- A page has just the inputs that were last added or taken away after `since` and no later than `next`, each in the right list. It has at most `limit` entries, and the latest `history`.
- A page of `/changes` moves the cursor on, unless the machine is up to date.
- A page of `/suite/changes` has the stored contents of the inputs that it adds, up to 8 MiB. If there's more to come, it has `limit` entries, or the next one would take it over 8 MiB.
- A cursor of 0 is never refused. A later one is refused just if it's ahead of the server, or its `history` is unknown or from before its `since`. On the suite, it's also refused if it has no `history`.

**Checked at every change, and not proved.** A change that would break one of these isn't saved:
- A countdown runs for just one grace period in all, by the clock, even while the server is stopped. It's paused while its input is unmeasured on the current build. It's canceled when its input is pinned or joins a working set, and at no other time.
- Going back to a build leaves a countdown running for just the inputs that are redundant there.
- A new build becomes the current one, the current one is open, a closed build stays closed, and an input's content never changes.
- An input gets a new revision in the suite only if it joins or leaves, and the suite's count and size move with its inputs.
- A new input comes after all earlier ones in the order of arrival.
- Only a maintainer changes pins, builds, which build is current, keys or the grace period, and neither a reader nor a job records a report.
- The quotas aren't exceeded.

**Only tested.** Nothing proves that a valid request succeeds, that redundant inputs do retire, or that the replies show the right things. These tests cover them:
- A plain model takes generated steps beside the server, including crashes, new grace periods, going back and holding retirement. After each, they're compared on every input's standing, retirement time and branches, every open build's working set, unmeasured lists and counts, and the suite's inputs, counts and changes.
- Test machines follow both lists of changes through generated restores, and have to be sent back to 0 just when a change has been lost.
- Other tests cover each route's access, callers at the same time, crashes and disk faults, and that a report with nothing new writes little and moves no quota.
- Scripts run the built server with the largest upload, with such reports on it, and with uploads at the limits of 20,000 inputs and 50 million branches, on data that the script writes for it. They also follow a suite of that size and carry it to a new build, go back to it with 100,000 redundant inputs, fetch its fullest page, and run the examples above. Another goes back with 300,000 and the longest names, through a kill and beside other writers.
- Scripts run `follow_suite` as it's printed, and fail it, kill it or overlap it at each of its steps. They also spoil its replies and its folder, and run it against a server that's full, refuses or says nothing.

`stet prove` runs the proofs, and `stet test --scripts` runs the tests and the scripts.

slow/going_back.stet uploads 500,000 inputs and goes back. It takes about 5 minutes, so `stet test --scripts` leaves it out. To run it:

    stet build && stet build slow/going_back.stet --dev -o tmp/going_back
    (export PROGRAM=$PWD/tmp/main; cd "$(mktemp -d)" && PORT=8099 URL=http://127.0.0.1:8099 "$OLDPWD/tmp/going_back")
