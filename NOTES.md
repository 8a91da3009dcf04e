# Notes

## Rules that must always hold
1. A file that a release still needs is never on a deletion list. That includes a release that's published later or has the file attached later, and a retired one that can still be restored.
2. The space that I'm told I'll free counts each file once, and only if no release that stays listed uses it.
3. SPACE's four parts add up to its `total`, which counts each file that the server knows exactly once. From no marks, when `left=0`, `PROPOSE all` frees just SPACE's `freeable`, and with `only=` one project, just that row's.
4. If the catalog has changed since my preview, my confirmation is refused. Otherwise it retires just what I previewed.
5. A release that its project's policy protects is never proposed or retired, whether I chose it or the server did. COLLECT never removes a release that the policy, as it stands then, would protect if that pruning were restored.
6. A proposal adds only candidates, which are the removable, unmarked releases that pass all my options. If all my marks are removable, and one more candidate would reach my target within the limits on marks, PROPOSE isn't `ERR limit`.
7. Nothing goes on a deletion list until its release has been retired for the whole grace period. Until the list is made, I can undo it all.
8. Pruning is always possible, however much is published or attached, and after a restart with the same memory. A full server can still show what it holds and prune any removable release. A confirmed pruning can be restored, or collected once it's due and isn't blocked, and then marked DONE.
9. While a release is in the catalog, it never loses a file, and neither its date nor a file's size changes. Only an ATTACH that names it can add files. That adds all of its new files or none, changes no other release and no pin or mark, and takes disk only for what it adds.
10. What the server has answered OK to survives a crash, and what it has refused changes nothing.
11. Only a maintainer who has signed in can see or change anything.

## Other rules
These are the ones that neither SPEC.md nor README.md gives.

### Connections
- Every maintainer has the same rights over every project.
- The server closes a connection after a failed LOGIN, a line of over 4,096 bytes, 30 idle minutes (one, before LOGIN), or a request that takes 5 minutes to arrive.

### Names, paths and dates
- A name or a version has up to 64 letters, digits and `._-+~:`, and its case matters. A command's doesn't, nor does that of `all`, an option or an order.
- A path has up to 255 of those and `/=,@%^`. It can't begin with `-` or `~`, or have a part that's empty, `.` or `..`. A PUBLISH or an ATTACH with any other path, such as one with a space or an accent, is refused, and nothing protects the shared files that it names until it's sent without that one.
- A path has to name a file. The server knows a folder only by the paths inside it, which count until their deletion is DONE.
- A file is known by its path, byte for byte. The server can't see links, or names that a file system treats as one (`a.deb` and `A.deb`). Publish each file under its real path, and publish every release before pruning.
- Dates are in UTC. A release can't be dated after tomorrow.

### PUBLISH and ATTACH
- Each has to send at least one file. PUBLISH has the same conflicts as ATTACH, so a file has the same size in every release.
- Every line that begins with the word ATTACH is answered only after an END, even that word alone. PUBLISH alone gets its usage at once.
- ATTACH's refusals come in the order `bad`, `missing`, `retired`, `limit`, `conflict`. But as in PUBLISH, a line that follows 100,000 good ones is `ERR limit`, whatever it holds and whichever release is named, and so is one that takes the lines past a release's weight.

### Policies and marks
- A release is one of the newest N unless N listed releases have a later date, so releases of the same day stay or go together. Age counts calendar days, so if a policy keeps one day, a release may go at the next midnight.
- A policy binds a maintainer's own marks as well as proposals. To remove a release that it protects, change the policy first.
- Marks and previews belong to a maintainer, and outlast a connection or a restart.
- A marked release that becomes protected stays marked, and is counted in the totals. PREVIEW and PROPOSE are `ERR protected` until it's unmarked, even if the marks are also past their limits. One that's retired leaves everyone's marks.
- A project with no listed releases has a row of zeros in SPACE. A row's sizes are plain numbers, as in RELEASES.

### Proposals
- A proposal isn't always the smallest that would do. Releases of the same day are taken in the order of their projects' names, and then their versions, byte by byte.
- Its `ERR limit` names the limit that the oldest-first choice would pass, or with `order=largest`, one that taking every candidate would. `order=largest` never falls back on the oldest.
- PROPOSE's refusals come in the order `bad`, `missing`, `protected`, `unreachable`, `stale`, `limit`. It's `ERR stale` if the catalog or that maintainer's marks change while it's being worked out.
- An empty entry in `only=` or `except=`, as after a last comma, is `ERR bad`. A project with no releases still matches an entry. If several entries match nothing, the first is named, looking in `only` before `except`.

### Prunings
- Adding a project or a release, changing a policy or a pin, CONFIRM, RESTORE and a first COLLECT each make every preview stale. Setting a policy or a pin to what it already is doesn't.
- A preview takes it that earlier prunings will go through. A file that two prunings share goes on the list of whichever is collected last. So a list may differ from its preview, as it also does if one of its files is attached to another release meanwhile, or a release that uses it is published or restored.
- A pruning's list is made by the first COLLECT after it's due, and not before anyone asks.
- A retired release isn't in RELEASES, and can't be marked or pinned. FILES still shows it, and counts it among a file's releases.

### Memory
- A request is refused for the catalog's weight only if nothing else is wrong with it. An ATTACH with `added=0` never is. An upload that's dropped for lack of room still gets its `ERR bad` or `ERR limit`, except for a repeated path.
- A preview that was made with more memory isn't held to today's limit on a pruning. Its CONFIRM is `ERR unsaved` unless there's room to collect it.
