# Reviews

## 2027-01-07, of 08de1c3
Four bugs: three about memory, and one about speed. I found no wrong answer, no lost data, and no needed file on a deletion list.

### What I tried
All of it was on the built server, over TCP.
- About 235,000 random requests from two maintainers, with kills and restarts, against a model that I wrote from README.md and NOTES.md. They had tied dates, names that begin one another, nested paths, every option of PROPOSE, and ATTACH at each stage of a pruning. Every reply agreed.
- Strangers, malformed and cut-off requests, the edges of numbers, dates and lines, and pauses on both sides of the 5 minutes that a request may take.
- Eight connections attaching to one release as the server was killed. Every ATTACH that got OK was kept, and none was kept in part.
- A data folder that was reached by a link, opened twice, replaced while in use, cut short or damaged. A cut into the journal's last change drops that change with a line in the log, as after a crash. Worse damage to it stops the server from starting.
- 100,000 releases that share files, with nine prunings pending, and 100,000 paths that are 126 parts deep.
- Servers with 40 MB to 1 GB of memory, part full and full, before and after a restart.

### Bugs, worst first
In 1 to 3, the server has `--grace 1s` and `PROJECT os 0 0`. Each file has 1000 bytes and an unshared path, `pool/VERSION/NUMBER/` padded with `x` to 80 bytes. To *fill* is to PUBLISH releases `os 0`, `os 1` and so on, dated 2020-01-01 with 1,000 files each, until one is `ERR unsaved`.

**1. A confirmed pruning can't be collected, on a server whose memory is a quarter full.**
- Input: `STET_MEMORY=256M`. Publish 200 releases of 1,000 files. The process now takes 70 MB, and has room for 637 such releases. Send `PROPOSE all`, `PREVIEW` and `CONFIRM 1`, which are all OK. Once it's due, send `COLLECT 1`.
- Right answer: the list, with `OK files=200000`. Rule 8 says that a pruning that's due and isn't blocked can always be collected. README.md and NOTES.md make an exception only from three quarters of the memory.
- What it did: reset the connection with no reply, and logged `task stopped: Memory`. It did the same after a restart. The pruning stays pending. RESTORE and a smaller pruning work, but that costs a second grace period while the disk is full.
- Also seen at 512M with 600 releases (193 MB), at 512M with 200 releases and 255-byte paths (198 MB), and at 1G with 1,500 releases and 120-byte paths (690 MB). PUBLISH still worked in each.

**2. After a full server restarts, nothing can be marked, so nothing can be pruned.**
- Input: `STET_MEMORY=512M`. Fill it, which takes 1,307 releases. Stop it with SIGTERM, and start it with the same settings. Send `MARK os 0`, or `PROPOSE 1`.
- Right answer: `OK releases=1 files=1000 …`. README.md says that on a full server "you can still browse, and prune a few releases at a time", and NOTES.md says that small changes fit.
- What it did: `ERR unsaved` for both. MARK was still refused two minutes later, and after another restart, for either maintainer. The log says that the reloaded data takes 413 MB, where PUBLISH stops at 384.
- In two other runs, at 256M and 512M, `MARK os 0` worked on the full server and failed after the restart. It didn't fail with releases of 100 files at 40M or 256M.

**3. A full server drops the connection on FILES, RELEASES and DONE.**
- Input: `STET_MEMORY=512M`. Publish `os big` with 30,000 files and `os old` with 100,000. Mark, preview, confirm and collect `os old`, and don't send DONE yet. Fill the server. Send `FILES os big`, and then `DONE 1`.
- Right answer: the 30,000 rows, and `OK`. README.md says that "you can still browse". It warns of a larger MARK, PROPOSE, COLLECT or RESTORE, but not of FILES or DONE, and DONE is what would give the list's memory back.
- What it did: reset the connection with no reply, for each. `COLLECT 1` can't give the list again either. The pruning stays collected, so its paths stay barred.
- RELEASES did the same on a full 1G server with a release of 100,000 files and 255-byte paths, and on a full 128M one with 32,152 releases of 20 files. README.md says that RELEASES needs room, but not that a full server leaves a request only about 1% of its memory.

**4. Marking one release in each of many projects takes minutes.**
- Input: 10,000 projects with the policy `1 0`, each with two releases of 10 unshared files. Send `MARK pkgN 1` for each project's older release, 500 requests at a time. A MARK names one project, so a script with its own list of releases has to send that many.
- Right answer: the marks, in seconds. They're within the limits, and `PROPOSE all` makes the very same marks in 0.2 s.
- What it did: took 606 s on an idle machine. The first 1,000 took 8 s, and the last 1,000 took 115 s.

### For the owner to decide
README.md or NOTES.md names each of these gaps. I tried them, and they could hurt.
- **A preview can promise space that won't come.** `a 1` and `b 1` share a file of 1000 bytes, and `b 1` has 1 byte more. Retire `a 1`, and block its pruning with `POLICY a 1 0`. A preview of `b 1` says `freed=1001`, with no warning, and its COLLECT gives `freed=1`. Should a preview say how much of its space waits on other prunings?
- **Small ATTACHes to a large release can fill the disk.** On a release of 99,000 files, 350 ATTACHes of one file each took the data folder from 18 MB to 5.3 GB before it shrank. After 500 and an idle minute, it had 1.9 GB. README.md says to send many files at once, but gives only the cost in time, and this mirror's disk is nearly full.
- **A wrong ATTACH can't be put right.** After `50 x.sig` is sent for `500 x.sig`, the true size is `ERR conflict`, in that release and in any new one. The only way out is to prune the release.
- **A forgotten file can't be rescued from a deletion list.** If a kept release turns out to need a file that's been collected but not yet deleted, ATTACH is `ERR conflict` and RESTORE is `ERR stage`. The maintainer has to leave it out of the deletion by hand, send DONE, and then attach it.
- **One odd name leaves a request's other files unprotected.** An ATTACH of `lib.so` and `read me.txt` to a kept release is `ERR bad`, and `lib.so` then goes on another release's deletion list. It does so too where the kept release knows it as `latest/lib.so` or `LIB.so`, as it might through a link or on a disk that ignores case.
- **Anyone's DONE loses a list for good.** Bob sent DONE for a list that Ann had collected. Her COLLECT was then `ERR stage`, and SPACE no longer counted its files, whether or not they'd been deleted.

## 2027-01-07, of 908dc48
This one looked where the review above didn't. The code is the same, so that one's bugs still stand. I found three more, all smaller: one about speed, one about memory, and one about tokens. On data that this build had saved, I found no wrong answer, no lost data, and no needed file on a deletion list.

### What I tried
All of it was on the built server, over TCP.
- 240 proposals on catalogs of 14,000 releases, with many ties and widely shared files, against a model of my own. They reached the real limits on marks, and the second choice. Each chose the same releases, or gave the same refusal.
- About 67,000 requests from six connections of three maintainers, who published, attached, pruned and restored at once, through 20 kills and shutdowns. After each, no needed file was on a list, and SPACE's total was right.
- Writes that fail for lack of room (by a limit on file size, not a full disk), and a shutdown during a large COLLECT. Each was `ERR unsaved`, changed nothing, and worked later.
- About 45 shapes of the largest pruning, 100,000 releases that all share 19 files, and 64 SPACEs at once.
- Filling and restarting servers with 18 mixes of memory, release size, sharing and names. All started again. Filling one and pruning it three times gave nearly all of its room back.
- Clients that read slowly, stop reading, or close their sending side. One that reads nothing of a long reply for 60 s is reset. That's the library's way, but NOTES.md's list of reasons for closing leaves it out.
- A data folder from the first version, odd values of TOKENS, dates before 1970, and another time zone.

### Bugs, worst first
In 1 and 2, the server has `--grace 1s` and `PROJECT os 0 0`, and each file has 1000 bytes and an unshared path.

**1. COLLECT can stop every other change for most of a minute, when files are named by their hashes.**
- Input: publish releases `os 0` to `os 199`, with 1,000 files each. File I of release V is `debian/dists/stable/main/binary-amd64/by-hash/SHA256/` and then the SHA-256 of `V/I`, in hex. Send `PROPOSE all`, `PREVIEW` and `CONFIRM 1`. Once it's due, send `COLLECT 1`, and 2 s later have another maintainer send `CLEAR`.
- Right answer: the list, in a few seconds. README.md gives 10 s for the largest COLLECT. It takes 3.8 s if the paths are just as long, but begin with V and I as three digits each.
- What it did: took 32 s on an idle machine, and the CLEAR waited 30 s. Reads went on, and the reply's totals were right.
- With 242 `x`s for the folder and 12 digits of the hash, it took 47 s, or 54 s in a full catalog. With two other servers busy on the machine, such prunings took up to 70 s. None failed.

**2. A large PUBLISH or ATTACH drops the connection, on a server whose memory is half full.**
- Input: `STET_MEMORY=256M`. Publish `os 0` to `os 3`, with 100,000 files each, whose paths are `pool/VERSION/NUMBER/` padded with `x` to 80 bytes.
- Right answer: `OK files=100000` for each, or at least an ERR that says why not. README.md and NOTES.md say that PUBLISH stops at three quarters of the memory, and is then refused. They don't say that it can lose its connection.
- What it did: reset the connection on `os 3` with no reply, when the process took 132 MB. It did the same after a restart, and then accepted 318,000 more files in releases of 1,000. A maintainer who gives up on that release leaves its shared files unprotected.
- Also seen at 512M with 255-byte paths, on the third such release. Sending that one in ten parts didn't help, since the last ATTACH was reset too.
- It's like bugs 1 and 3 above, but in requests that they don't name.

**3. The server accepts a token with a space in it, but nobody can sign in with it.**
- Input: `TOKENS='ann:correct horse battery staple'`, and then `LOGIN correct horse battery staple`.
- Right answer: `OK hello ann`, since NOTES.md says that anyone with a token in TOKENS is a maintainer. Or the server should refuse to start, as it does for other bad values of TOKENS.
- What it did: started with no word about the token, and answered `ERR denied begin with LOGIN token`.

### For the owner to decide
I tried each of these, and they could hurt.
- **A backport or a mistyped date takes the protection from the real newest release.** With `PROJECT py 1 0`, publish 3.13 of 2026-10-01 and then 3.9.25 of 2026-11-01. `PROPOSE all` marks 3.13. Likewise if zlib 1.2 is dated 2027-01-05 for 2017-01-05, then 1.3 is proposed, retired and collected. The date can't be corrected, and 1.2 can't be marked while it's `newest`. NOTES.md says that policies go by date. Should README.md tell maintainers to pin, or to make a project for each branch?
- **Two maintainers can hold the same list, and one copy can come to name a needed file.** Ann and Bob both sent `COLLECT 1`, and got `z13`. Ann sent DONE, and published `z13` again. Bob learns of that only from his own DONE, which comes after he has deleted it. NOTES.md forbids using such a copy, but nothing tells him that he has one.
- **Nested paths that an early version saved are never checked.** Before b8acabb, PUBLISH accepted both `latest` and `latest/lib.so`. I saved those in two releases with 157d635, and opened the folder with this build. Pruning the older release put `latest` on the list with no warning, though the newest still needs `latest/lib.so`. It matters only if such a folder is in use.
