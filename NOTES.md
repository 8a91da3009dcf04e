# Notes

## Open questions
- Should finished prunings be forgotten after a while? PRUNING shows them for good, so they keep a little weight. On a full server of tiny releases, a few dozen of the largest prunings that are all restored leave room to prune only one release at a time.

## Rules that must always hold
1. A file that a release still needs is never on a deletion list. That includes a release that's published later or has the file attached later, and a retired one that can still be restored.
2. The space that I'm told I'll free counts each file once, and only if no release that stays listed uses it.
3. If the catalog has changed since my preview, my confirmation is refused. Otherwise it retires just what I previewed.
4. A release that its project's policy protects is never retired, whether I chose it or the server did. COLLECT never removes a release that the policy, as it stands then, would protect if that pruning were restored.
5. Nothing goes on a deletion list until its release has been retired for the whole grace period. Until the list is made, I can undo it all.
6. What the server has answered OK to survives a crash, and what it has refused changes nothing.
7. Only a maintainer who has signed in can see or change anything.
8. A pending pruning that's due and isn't blocked can always be collected.
9. If all my marks are removable, and one more candidate would reach my target within the limits on marks, PROPOSE isn't `ERR limit`. A candidate is a removable, unmarked release that passes all my options.
10. A proposal never adds a release that's protected, or that my options leave out.
11. SPACE's four parts add up to its `total`, which counts each file that the server knows exactly once.
12. From no marks, when `left=0`, `PROPOSE all` frees just SPACE's `freeable`, and with `only=` one project, just that row's.
13. While a release is in the catalog, it never loses a file, and neither its date nor a file's size changes.
14. ATTACH changes only the named release's files, and leaves pins and marks alone.
15. ATTACH adds all of its new files, or none.
16. The disk that an ATTACH takes goes by what it adds, and not by the size of the release.
17. A pruning that was confirmed can be restored, or collected once it's due and isn't blocked, and then marked DONE. That's so however much is published or attached meanwhile, and after a restart with the same memory.
18. A server that has filled up can still show what it holds and prune any removable release, before and after such a restart.

## Other rules
- A maintainer is anyone who has a token in TOKENS. They all have the same rights over every project.
- A name or a version has up to 64 letters, digits and `._-+~:`, and its case matters. A command's doesn't, nor does that of `all`, an option or an order.
- A path has up to 255 of those and `/=,@%^`. It can't begin with `-` or `~`, or have a part that's empty, `.` or `..`. It has to name a file, so PUBLISH and ATTACH refuse a new path that's inside a known one, or has one inside it, until that one's deletion is DONE. The server can't recognize any other folder.
- A PUBLISH or an ATTACH with any other path, such as one with a space or an accent, is refused. Nothing protects the shared files that it names until it's sent without that one.
- A file is known by its path, byte for byte. The server never looks at the mirror's disk, so it can't see links, or names that a file system treats as one (`a.deb` and `A.deb`). Publish each file under its real path, and publish every release before pruning.
- A request is refused for the catalog's weight only if nothing else is wrong with it. An ATTACH with `added=0` never is. An upload that's dropped for lack of room still gets its `ERR bad` or `ERR limit`, except for a repeated path.
- A preview that was made with more memory isn't held to today's limit on a pruning. Its CONFIRM is `ERR unsaved` unless there's room to collect it.
- A release has at least one file, and only ATTACH can edit it once it's published. A file has the same size in every release.
- ATTACH's refusals come in the order `bad`, `missing`, `retired`, `limit`, `conflict`. But as in PUBLISH, a line that follows 100,000 good ones is `ERR limit`, whatever it holds and whichever release is named, and so is one that takes the lines past a release's weight. A path on a deletion list that isn't DONE is `ERR conflict`.
- Every line that begins with the word ATTACH is answered only after an END, even that word alone. PUBLISH alone gets its usage at once.
- Dates are in UTC. A release can't be dated after tomorrow.
- A policy protects a project's newest N releases, all that are less than D days old, and any that are pinned. A release is one of the newest N unless N listed releases have a later date, so releases of the same day stay or go together. Age counts calendar days, so with D = 1 a release may go at the next midnight.
- A policy binds a maintainer's own marks as well as proposals. To remove a release that it protects, change the policy first.
- Marks and previews belong to a maintainer, and outlast a connection or a restart. Only their latest preview can be confirmed.
- Adding a project or a release, attaching a file, changing a policy or a pin, CONFIRM, RESTORE and a first COLLECT each make every preview stale. Setting a policy or a pin to what it already is doesn't, nor does an ATTACH with `added=0`.
- A marked release that becomes protected stays marked, and is counted in the totals. PREVIEW and PROPOSE are refused until it's unmarked. One that's retired leaves everyone's marks.
- Nobody's marks stand in the way of an ATTACH, so it may take them past the files or the weight of one pruning. They stay marked, but PREVIEW is `ERR limit` until enough are unmarked, which keeps rule 8. So is a MARK or a PROPOSE that would add to them, and `PROPOSE all` passes over every candidate. `ERR protected` comes first.
- A proposal isn't always the smallest that would do. Releases of the same day are taken in the order of their projects' names, and then their versions, byte by byte. Its `ERR limit` names the limit that the oldest-first choice would pass, or with `order=largest`, one that taking every candidate would. `order=largest` never falls back on the oldest.
- PROPOSE's refusals come in the order `bad`, `missing`, `protected`, `unreachable`, `stale`, `limit`. It's `ERR stale` if the catalog or that maintainer's marks change while it's being worked out.
- An empty entry in `only=` or `except=`, as after a last comma, is `ERR bad`. A project with no releases still matches an entry. If several entries match nothing, the first is named, looking in `only` before `except`.
- A project with no listed releases has a row of zeros in SPACE. A row's sizes are plain numbers, as in RELEASES.
- A preview takes it that earlier prunings will go through. A file that two prunings share goes on the list of whichever is collected last. So a list may differ from its preview, as it also does if one of its files is attached to another release meanwhile, or a release that uses it is published or restored.
- The grace period is a week, unless `--grace` says otherwise. A pruning's due time is fixed when it's confirmed, and is compared with the machine's clock. Its list is made by the first COLLECT after that, and not before anyone asks.
- A retired release isn't in RELEASES, and can't be marked or pinned. FILES still shows it, and counts it among a file's releases.
- The server deletes nothing. Any maintainer may fetch a deletion list, delete its files and send DONE.
- After DONE, a list is never given again. A copy of it mustn't be used either, whoever sent the DONE, since its paths may name new files.
- The server closes a connection after a failed LOGIN, a line of over 4,096 bytes, 30 idle minutes (one, before LOGIN), or a request that takes 5 minutes to arrive.
