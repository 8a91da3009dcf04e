# Mirror Pruning Console

This program helps the maintainers of a software mirror to free disk space without breaking the releases that stay. Releases often share files, so removing one may free much less than its size. The console shows how much space a set of releases would really free, and can propose a set that honors each project's retention policy.

It's a server that you talk to over TCP, in lines of text. When you confirm a *pruning*, it retires those releases at once, and after a grace period it gives you a list of the files to delete. It keeps only a catalog, and never touches the mirror's files.

It's proved that no file is on a deletion list while a release in the catalog has it, that the space to be freed counts each file once, and that a confirmation is refused if the catalog has changed since its preview. Reading requests, wording replies, keeping within memory and surviving crashes are only tested.

| To find out | Read |
|-|-|
| how to do the main job | [Pruning a mirror](#pruning-a-mirror) |
| which mistakes to avoid | [What a maintainer should know](#what-a-maintainer-should-know) |
| how to set the server up | [Running the server](#running-the-server) |
| what each request does | [Requests](#requests) |
| how much it holds | [Limits](#limits) and [Memory](#memory) |
| what you can rely on | [What's proved](#whats-proved), [What's checked as it runs](#whats-checked-as-it-runs) and [What's only tested](#whats-only-tested) |

[NOTES.md](NOTES.md) has the rules that must always hold and the finer points, and [AGENTS.md](AGENTS.md) is a guide to the code.

## Pruning a mirror
Build the server and start it. This token and this short grace period are only for trying it out.

    stet build
    TOKENS=ann:a-token-for-trying-it-out tmp/main --listen 127.0.0.1:7070 --data data --grace 10s

In another terminal, connect with `nc 127.0.0.1 7070`. Below, type what follows each `>`. The other lines are the server's replies.

First sign in, and tell the server what the mirror holds. This project keeps its newest release, and any that's less than 90 days old. Each release lists its files by size and path, and these two share a manual.

    > LOGIN a-token-for-trying-it-out
    OK hello ann
    > PROJECT zlib 1 90
    OK
    > PUBLISH zlib 1.2 2017-01-15
    > 600000 pool/zlib-1.2.tar.gz
    > 90000 pool/manual.pdf
    > END
    OK files=2
    > PUBLISH zlib 1.3 2023-08-18
    > 700000 pool/zlib-1.3.tar.gz
    > 90000 pool/manual.pdf
    > END
    OK files=2

Next, see where the space is, and ask the server to mark enough releases to free 500 KiB. You could also choose for yourself, with `MARK zlib 1.2`.

    > SPACE
    * zlib releases=2 bytes=1390000 removable=1 freeable=600000
    OK total=1390000 (1.3 MiB) kept=790000 (771.5 KiB) freeable=600000 (585.9 KiB) retired=0 deleting=0
    > RELEASES zlib
    * 1.3 2023-08-18 newest own=700000 shared=90000
    * 1.2 2017-01-15 removable own=600000 shared=90000
    OK releases=2 newest=1 days=90
    > PROPOSE 500K
    * zlib 1.2 2017-01-15
    OK releases=1 files=1 freed=600000 (585.9 KiB) shared=90000 (87.9 KiB)

Preview your marks, and confirm them by the preview's number. That retires the release. The reply says when the grace period ends, which will be 10 seconds after your own confirmation.

    > PREVIEW
    * zlib 1.2 2017-01-15
    OK preview=1 releases=1 files=1 freed=600000 (585.9 KiB) shared=90000 (87.9 KiB)
    > CONFIRM 1
    OK pruning=1 retired=1 due=2027-01-07T12:00:10.000Z

You can still call it off with `RESTORE 1`. Otherwise wait until it's due, and collect the deletion list. The manual isn't on it, because 1.3 still needs it. Delete the listed files from the mirror, and only then send DONE.

    > COLLECT 1
    * pool/zlib-1.2.tar.gz
    OK files=1 freed=600000 (585.9 KiB)
    > DONE 1
    OK

test/real_files.sh does the same job from a shell script, on real files.

## What a maintainer should know
- **Don't delete from a list until its `OK` has arrived.** Pass its paths as arguments, as `xargs rm --` does, since a shell may expand one that's pasted into a command.
- **A token can't contain a space.** The server starts with such a token, but nobody can sign in with it.
- **Policies go by date, and not by version.** A backport that comes out after your main release becomes the newest, and the main release may then be proposed for removal. Pin the main release, or make a project for each branch.
- **A wrong date or a wrong attached size can't be corrected.** It stays until the release has been pruned, so check it before you send it.
- **Thousands of single MARKs take minutes.** Use PROPOSE, or name many versions in one MARK.
- **Only one maintainer should work from a deletion list.** Any maintainer can fetch it or send its DONE, and the others aren't told. After DONE the list is never given again, and no copy of it may be used, since its paths may name new files.
- **Read a long reply as it arrives.** A client that reads nothing of one for 60 s has its connection reset.
- **A data folder that was saved before commit b8acabb may hold nested paths,** such as `latest` and `latest/lib.so`, and nothing checks for them. With such a folder, make sure that no path on a deletion list has a needed file inside it.

## Running the server
| Setting | What it does |
|-|-|
| `TOKENS` | This environment variable has a `name:token` for each maintainer, with commas between them. You can make a token with `od -An -N16 -tx1 /dev/urandom \| tr -d ' '`. |
| `--listen HOST:PORT` | Maintainers connect to this address. The connection isn't encrypted, so reach it from elsewhere through an SSH tunnel. |
| `--data DIR` | The catalog is saved in this folder, which is `data` by default. Put it on a disk that has room, since nothing can be confirmed unless it can be saved. |
| `--grace DURATION` | A retired release keeps its files for this long. The default is a week (`168h`). |
| `STET_MEMORY` | This environment variable limits the server's memory, as in `512M`. See [Memory](#memory). |

## Requests
A request is a line of words. A reply is any number of rows that begin with `* `, and then a line that begins with `OK`, or with `ERR` and a word for the reason. A request that gets `ERR` has changed nothing, except that after `ERR unsure`, or no reply, it may have been saved, or be about to be.

| Request | What it does |
|-|-|
| `LOGIN token` | This signs you in, and has to come first. |
| `PROJECT project newest days` | This adds a project. Its policy keeps that many of its newest releases, and all that are less than that many days old. |
| `POLICY project newest days` | This changes a project's policy. It gives a row `blocked pruning=N` for each pending pruning that a release of this project now [blocks](#blocked-prunings), lowest first, even if the policy is unchanged. |
| `PIN project version`, `UNPIN project version` | These keep a release whatever the policy, or stop doing so. |
| `PUBLISH project version date` | This adds a release. A `size path` line follows for each file, and then `END`. |
| `ATTACH project version` | This [adds files](#adding-files-to-a-release) to a listed release. They follow as for PUBLISH. |
| `PROJECTS`, `RELEASES project`, `FILES project version` | These browse the catalog. A release's `own` bytes are in files that no other listed release uses. |
| `SPACE` | This shows [where the space is](#where-the-space-is), by project and in all. |
| `MARK project version...`, `UNMARK project version...`, `CLEAR`, `MARKS` | These change or list your marks. Each reply has the `files` and bytes that would be `freed`, and the bytes that stay because they're `shared`. |
| `PROPOSE size option...` | This adds marks until they'd free that much, as in `1500`, `20M` or `3T`. It prefers old releases, and adds none that it could do without. Options can [aim it](#aiming-a-proposal). |
| `PROPOSE all option...` | This marks all that the policies let go, as far as the limits on marks allow. |
| `PREVIEW` | This shows what your marks would do, and gives a number. |
| `CONFIRM number` | This retires the releases of your latest preview. It's `ERR stale` if the catalog has changed since, or your marks are no longer the same. |
| `PRUNINGS`, `PRUNING number` | These list the unfinished prunings, or one pruning's releases. A finished pruning is kept for good, so PRUNING can always show it. |
| `RESTORE number` | This calls a pruning off, at any time until it's collected. |
| `COLLECT number` | After the grace period, this removes the releases for good and gives the deletion list, unless the pruning is blocked. If it's sent again, it gives the same list. |
| `DONE number` | This says that the list's files are deleted. Until then, no release may use their paths. |
| `HELP`, `QUIT` | These list the requests, and close the connection. |

### Blocked prunings
A pending pruning is *blocked* while a policy would protect one of its releases if that pruning alone were restored, as when a policy is tightened in the grace period. Once it's due, its COLLECT is `ERR protected`, and names one such release. Its releases stay retired until you RESTORE it. If it stops being blocked, because the policy is loosened, a newer release is listed or time passes, it can be collected with no new grace period.

### Adding files to a release
This adds a signature to the release that the example above kept:

    > ATTACH zlib 1.3
    > 700000 pool/zlib-1.3.tar.gz
    > 500 pool/zlib-1.3.tar.gz.sig
    > END
    OK added=1 files=3

The release may be protected, removable or marked, but not retired. The files may be new, or shared with other releases. One that it already has at the same size is passed over, so you can send its whole folder again. `files` is how many it now has, and with `added=0` nothing has changed. Otherwise every preview is stale.

It adds all of its new files, or none. It's `ERR conflict` if a file is known to have another size, is on a deletion list that isn't DONE, or is inside another file or has one inside it. A file can't be taken out of a release again.

### Where the space is
Each row of SPACE gives a project's listed releases, the bytes of their files (each once), how many are removable, and what marking just those would free. The most `freeable` comes first, and ties go by name. SPACE ignores marks and their limits.

In the last line, each file counts in the first part that fits. It's `kept` if a protected, listed release uses it, `freeable` if a listed one does, `retired` if a retired one does, and `deleting` if it's on a deletion list that isn't DONE. So a file that two projects share may be freeable there, but in neither's row.

### Aiming a proposal
PROPOSE takes these options, in any order, each once at most. It chooses among its *candidates*, which are the removable, unmarked releases that pass them all.

| Option | What it does |
|-|-|
| `only=LIST` | This keeps to those projects. A list such as `iso,lib*` has whole names, or their beginnings followed by `*`. An entry that matches no project is `ERR missing`. |
| `except=LIST` | This leaves those projects out, even if `only` names them. |
| `before=DATE` | This keeps to releases that are dated earlier than that. |
| `order=oldest`, `order=largest` | The default takes the oldest first, and chooses again if they'd pass the limits on marks (see [Limits](#limits)). `largest` makes that second choice from the start. |

Options narrow only what's added. Your present marks stay and count toward the target, whatever their project. A release that's left out still keeps its files, and still counts among its project's newest. `ERR unreachable` gives the most that your marks and the candidates could free.

`PROPOSE all` takes every candidate in the chosen order, even one that frees nothing, and passes over each that would take your marks past a limit. Its reply ends with `left=N`, the number passed over. If that isn't 0, preview and confirm, and then send it again. It's never `ERR unreachable` or `ERR limit`.

## Limits
The catalog holds 100,000 projects and 100,000 releases, with 2,000,000 files between them, counting a shared file once for each release. A release may have 100,000 files, of up to 1 TiB each. One pruning may have 10,000 releases and 200,000 files, counted the same way, so prune more than that in rounds. A server with little memory has lower limits (see Memory).

ATTACH keeps to the limits on the catalog and on a release, where a file that's passed over doesn't count again. But it may take someone's marks past those of one pruning. Those stay marked. But until they unmark enough, their PREVIEW is `ERR limit`, as is a MARK or a PROPOSE that would add to them, and `PROPOSE all` passes over every candidate.

If the old releases that PROPOSE picks would pass either of those two limits, it chooses once more, as `order=largest` does at once. It ranks the candidates by the bytes that each alone would add to what your marks free, most first, and oldest first where they tie. It takes them in that order until the target is met, passing over each that would take your marks past a limit. Then it spares each that the target can do without, the last taken first.

If that falls short, it's `ERR limit`, and your marks are unchanged. PROPOSE searches no further, so some other set may still reach the target within the limits, such as a few releases that free a large file only together. MARK those yourself, or use `PROPOSE all` with options that keep to them.

A full catalog with the longest paths took 2 GB, and its reads took up to 7 s, or up to 30 s for a PROPOSE that took every release and then chose again. SPACE took under 3 s, and others are served while it runs. The largest COLLECT or PUBLISH holds everyone else up for as long as 10 s, however its files are named. An ATTACH saves only the files that it adds.

### Memory
The catalog is kept in memory, and the server always keeps enough free to show it and prune it. It goes by *weight*, which doesn't change with a restart:

| Each | Weighs, in bytes |
|-|-|
| File in a release, or on a deletion list | 180, and 6 for each byte of its path and of any release's project and version |
| Release, besides its files | 4,500 |
| Project | 1,500 |
| Confirmed pruning, kept for good | 500 |
| Release that's named in marks, a preview or such a pruning | 150, and 2 for each byte of its project and version |

Take the memory (`STET_MEMORY`, or the machine's), less 8M for the server itself. Of that:
- **A release may weigh a seventh, and a pruning a 24th, but a single release always fits in a pruning.** These work as the limits above do, with `ERR limit` and `left=`. With 8G or more, only the limits above apply.
- **The total weight has to fit, with five times the heaviest pruning to spare.** That's a 24th of the memory, unless a release, a pending pruning or a deletion list is heavier. A PUBLISH, an ATTACH or a PROJECT that would break this is `ERR unsaved`, and the log says how much memory it needs.

So a catalog needs 8M and 1.27 times its weight, or if it's more, 8M, its weight and five times its heaviest release. With paths of 80 bytes, that's about 85M for each 100,000 files. 512M holds 600,000 of those, and prunes 31,000 at a time. A release of 100,000 needs about 470M, and 8G holds a catalog at every limit.

Marks, previews and prunings may use a tenth more, so a full server can be pruned. Past that they're `ERR unsaved`, except for one release at a time. RESTORE, COLLECT and DONE are never refused for weight, and DONE gives the room back.

A data folder that was filled with more memory, or by an earlier version, still opens. If it's over by more than that tenth, the log says so at the start, with the memory that it needs, and nothing new can be marked or confirmed until it has that.

A request can still be short of memory while many large ones are running, or their replies are waiting to be read. It's tried again for a few seconds, and then gets `ERR busy` if it only reads, or else `ERR unsaved`. Uploads that haven't been answered may weigh a quarter of the memory between them, and one that doesn't fit is `ERR unsaved` after its END. In each case nothing has changed, and the connection stays open.

## What's proved
These rules hold after any run of commands, starting from an empty catalog. The proofs don't cover reading a request or wording its reply, and they trust Stet's store and the machine's clock. They go by the policies, pins, dates and sizes that are saved. It's only tested that those are the ones that you sent, and that a pin or a policy stays until someone changes it.

**Needed files**
- No file is on a deletion list while a release in the catalog has it, whether that release is listed or retired.
- A release always has its list of files. While it's in the catalog, it never loses a file, and neither its date nor a file's size changes. A listed release never vanishes.

**Attaching**
- A release's files change only by an ATTACH that names it, and only while it's listed.
- After an ATTACH that's accepted, the release has just its earlier files and all that were sent, at the sizes that were sent.
- ATTACH changes no other release, and no pin, mark, policy, pruning or deletion list.
- No command edits a list of paths that an earlier PUBLISH or ATTACH saved. How much of the disk it takes is only tested.

**Space**
- The `freed` of a set of marks counts just the files that a marked release uses and no other listed release does, each once. That includes any that a retired release still has, so COLLECT may free less.
- COLLECT puts each file of its releases on the deletion list, unless another release has it. The list gives each of its files once, and its `freed` is the sum of their sizes. A file stays on it until that pruning's DONE.
- SPACE counts each file that's in a release or on a deletion list exactly once, at its own size, in the part that it belongs to. It counts no other file.
- In a project's row of SPACE, `bytes` counts the files that its listed releases use. `freeable` counts those that no listed release would use if its removable ones went.

**Proposals**
- Each release that's proposed is removable and unmarked, and passes `only`, `except` and `before`.
- Marking a proposal adds just its releases, and is refused if a policy protects any of your marks.
- It's also refused if the catalog has changed since the proposal was worked out. The refusal is proved, but that a proposal records which catalog it came from is only tested.

**Previews**
- PREVIEW saves your marks as they stand, under a number that's never been given before, and makes its reply from what it saved. No other command makes or edits a preview.
- CONFIRM takes only the number of your own latest preview. It's refused if a project, a release, its files or a file's size has changed since. That it's also refused if your marks have changed is only tested.
- CONFIRM retires the previewed releases and no others.

**Policies**
- No release is retired while it's pinned, too recent, or one of its project's newest N. A project that loses a release still lists N that are newer, however many go at once.
- No other release counts as protected. That MARK and PREVIEW go by this rule is only tested.
- COLLECT removes nothing while its pruning is blocked. A release that it removes still has N newer ones listed, not counting any that are retired.

**The grace period**
- Only CONFIRM retires a release. Its due time is the time of that confirmation plus the whole grace period, and never moves.
- Only COLLECT removes a release or adds to a deletion list, and only once it's due. It removes just the releases that this same pruning retired.
- RESTORE lists again just the releases that its pruning retired, as they were.

**What isn't refused**
- CONFIRM accepts your latest preview once, if the catalog and your marks are unchanged and no policy protects a mark. It may then still be refused for weight (see Memory).
- RESTORE accepts a pending pruning, and so does COLLECT once it's due, unless it's blocked.
- COLLECT and DONE accept a pruning that's collected and not yet done.
- RESTORE, COLLECT and DONE are never refused for weight, and nor is a single release for the weight of one pruning.

It isn't proved that an accepted request then finishes and is saved. A crash, a panic, one of the checks below, or a lack of disk or memory can still stop it. That the rule under Memory leaves it enough is only tested.

**Sign-in**
- A connection can't read or change the saved data until its token has been accepted, and its requests run under the name of that token's owner. Checking the token is left to Stet's library.

The rules about every change are in src/state.stet and src/catalog/rules.stet, and those about particular commands are at the top of src/commands.stet and in src/prunings.stet. `stet prove --list-claims` prints them all.

## What's checked as it runs
- Each proposal is checked against the policies and its target before it's marked, and against the limits on marks if it adds any.
- The proof about the newest N needs the store's index to give each release only once. That's checked on every lookup.
- Before any change is saved, src/safeguards.stet checks again, by code of its own, the rules on needed files, releases' lists of files, the revision, due times and policies.

## What's only tested
Everything else is only tested, and that includes the following.
- The other requests succeed when they should, and save the policies, pins, dates, sizes and marks that were sent.
- Requests are parsed and replies are written correctly, down to the rows of a preview or a deletion list, and which marks a reply's totals are for.
- A proposal is found whenever the policies and options allow one, with no release to spare, unless the limits on marks stop it. They never do where one more candidate would be enough and would fit.
- A proposal takes the right candidates, counts its `left` correctly, and gives its refusals in order. `PROPOSE all` frees just what SPACE calls `freeable`.
- SPACE has a row for each project, in order, with the right counts of releases. Its `total` adds up the four parts, and others can write while it runs.
- The sizes in RELEASES and FILES are right, and so are ATTACH's `added` and `files`. An ATTACH that adds nothing leaves previews good.
- POLICY gives the right warnings, and a blocked COLLECT names the right release.
- No path is added inside another. The proofs compare only whole paths.
- The limits are kept, and no pruning passes them after an ATTACH.
- The weights and the rule on memory are as given above. A full server can be browsed and pruned, and a request that's short of memory gets its ERR.
- An earlier version's data folder opens, and COLLECT isn't slow for files that are named by hashes.
- The grace period is the one given to `--grace`, and a wrong token is refused.
- The rules hold when maintainers race, a refused request changes nothing, and saved changes survive crashes and bad disks.

src/model.tests compares the console with a plain model, on random requests from two maintainers. The scripts in test/ run the built server, and each begins by saying what it checks. `stet test --scripts` runs all of those, and `slow/full.sh tmp/main 7071` runs the server at every limit.
