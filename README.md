# Mirror Pruning Console

A TCP console for the maintainers of a software mirror whose disk is filling up. They browse its releases, mark some for removal or ask for a proposal, and see how much space would really be freed, given that releases share files. A confirmation retires the listings at once, and a deletion list follows after a grace period. The server keeps only the catalog, and never touches the mirror's files.

## Running it

    stet build
    export TOKENS=ann:$(od -An -N16 -tx1 /dev/urandom | tr -d ' ')
    echo "LOGIN ${TOKENS#ann:}"
    tmp/main --listen 127.0.0.1:7070 --data data --grace 10s

TOKENS has a `name:token` for each maintainer, with commas between them. The grace period is a week (`168h`) by default. The connection isn't encrypted, so reach it from elsewhere through an SSH tunnel.

Connect with `nc 127.0.0.1 7070`, and send the LOGIN line that was printed. Then try this, where `>` marks what you type:

    > PROJECT zlib 1 90
    OK
    > PUBLISH zlib 1.2 2017-01-15
    > 600000 pool/zlib-1.2.tar.gz
    > 90000 pool/manual.pdf
    > END
    OK files=2
    > PUBLISH zlib 1.3 2023-08-18
    > 700000 pool/zlib-1.3.tar.gz
    > 90000 pool/manual.pdf
    > END
    OK files=2
    > RELEASES zlib
    * 1.3 2023-08-18 newest own=700000 shared=90000
    * 1.2 2017-01-15 removable own=600000 shared=90000
    OK releases=2 newest=1 days=90
    > PROPOSE 500K
    * zlib 1.2 2017-01-15
    OK releases=1 files=1 freed=600000 (585.9 KiB) shared=90000 (87.9 KiB)
    > PREVIEW
    * zlib 1.2 2017-01-15
    OK preview=1 releases=1 files=1 freed=600000 (585.9 KiB) shared=90000 (87.9 KiB)
    > CONFIRM 1
    OK pruning=1 retired=1 due=2027-01-06T12:00:10.000Z

Once it's due, get the list. Delete its files, and only then send DONE:

    > COLLECT 1
    * pool/zlib-1.2.tar.gz
    OK files=1 freed=600000 (585.9 KiB)
    > DONE 1
    OK

test/run.sh does all of this from a shell script, on real files.

## The protocol
A request is a line of words. A reply is any number of rows that begin with `* `, and then a line that begins with `OK`, or with `ERR` and a word for the reason. **Don't delete from a list until its `OK` has arrived.**

| Request | What it does |
|-|-|
| `LOGIN token` | Has to come first. |
| `PROJECTS`, `RELEASES project`, `FILES project version` | Browse. A release's `own` bytes are in files that no other listed release uses. |
| `MARK project version...`, `UNMARK project version...`, `CLEAR`, `MARKS` | Change or list your marks. Each reply has the `files` and bytes that would be `freed`, and the bytes that stay because they're `shared`. |
| `PROPOSE size` | Adds marks until they'd free that much, as in `1500`, `20M` or `3T`. It prefers old releases, and adds none that it could do without. |
| `PREVIEW` | Shows what your marks would do, and gives a number. |
| `CONFIRM number` | Retires those releases. It's `ERR stale` if the catalog or your marks have changed since. |
| `PRUNINGS`, `PRUNING number` | List the unfinished prunings, or one's releases. |
| `RESTORE number` | Calls a pruning off, at any time until it's collected. |
| `COLLECT number` | After the grace period, removes the releases for good and gives the deletion list. Sent again, it gives the same list. |
| `DONE number` | Says that the list's files are deleted. Until then, no new release may use their paths. |
| `PROJECT project newest days`, `POLICY project newest days` | Add a project, or change its policy. It keeps that many of its newest releases, and all that are less than that many days old. |
| `PIN project version`, `UNPIN project version` | Keep a release whatever the policy, or stop doing so. |
| `PUBLISH project version date` | Adds a release. A `size path` line follows for each file, and then `END`. |
| `HELP`, `QUIT` | |

A request that gets `ERR` has changed nothing, except that after `ERR unsure`, or no reply, it may have been saved.

## Limits
The catalog holds 100,000 projects and 100,000 releases, with 2,000,000 files between them, counting a shared file once for each release. A release may have 100,000 files, of up to 1 TiB each. One pruning may have 10,000 releases and 200,000 files, counted the same way, so prune more than that in rounds.

PROPOSE doesn't look for a way around those two limits. If the old releases that it picks would pass one, it's `ERR limit`, even where newer ones would reach the target within them. So `PROPOSE 1M` can be refused where `PROPOSE 1G` succeeds. MARK the releases yourself then, or try another size.

The catalog is kept in memory. A full one with the longest paths took 2 GB, and its reads took up to 3 s. The largest COLLECT held everyone else up for about 5 s. Put `--data` on a disk that has room, since nothing can be confirmed unless it can be saved.

## What's proved
These are about the catalog, and take the store's library on trust.
- No command leaves a file on a deletion list while a release in the catalog has it, whether that release is listed or retired.
- The space that's worked out for a set of marks is the total of just those files that a marked release uses and no other listed release does, each counted once.
- A confirmation goes through only if the catalog's revision is still that of the maintainer's preview, and no command changes a project, a release or a file's size without raising the revision. It retires the previewed releases and no others, and none of them is pinned or too recent.
- COLLECT removes nothing for a pruning that was called off, or isn't due yet.

## What's checked as it runs
- Before any change is saved, src/safeguards.stet checks that a project still has its newest releases, that a release is removed only after it was retired and came due, and again that no needed file is on a deletion list.
- Each proposal is checked against the policies and its target before it's marked.

## What's only tested
The rest, including:
- that a request which should succeed does, and that a proposal is found whenever the policies allow one, with no release to spare, unless the limits on marks stop it (see Limits);
- the sizes in RELEASES and FILES, the parsing of requests, the wording of replies, and sign-in;
- races between maintainers, and that saved changes survive crashes and bad disks.

src/model.tests compares the console with a plain model on random requests. test/largest.py runs large requests through the built server, and `slow/full.sh tmp/main 7071` does so at every limit.
