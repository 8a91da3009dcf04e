# Reviews

## 2027-01-07, of 08de1c3
Four bugs: three about memory, and one about speed. I found no wrong answer, no lost data, and no needed file on a deletion list.

### What I tried
All of it was on the built server, over TCP.
- About 235,000 random requests from two maintainers, with kills and restarts, against a model that I wrote from README.md and NOTES.md. They had tied dates, names that begin one another, nested paths, every option of PROPOSE, and ATTACH at each stage of a pruning. Every reply agreed.
- Strangers, malformed and cut-off requests, the edges of numbers, dates and lines, and pauses on both sides of the 5 minutes that a request may take.
- Eight connections attaching to one release as the server was killed. Every ATTACH that got OK was kept, and none was kept in part.
- A data folder that was reached by a link, opened twice, replaced while in use, cut short or damaged. A cut into the journal's last change drops that change with a line in the log, as after a crash. Worse damage to it stops the server from starting.
- 100,000 releases that share files, with nine prunings pending, and 100,000 paths that are 126 parts deep.
- Servers with 40 MB to 1 GB of memory, part full and full, before and after a restart.

### Bugs, worst first
In 1 to 3, the server has `--grace 1s` and `PROJECT os 0 0`. Each file has 1000 bytes and an unshared path, `pool/VERSION/NUMBER/` padded with `x` to 80 bytes. To *fill* is to PUBLISH releases `os 0`, `os 1` and so on, dated 2020-01-01 with 1,000 files each, until one is `ERR unsaved`.

**1. A confirmed pruning can't be collected, on a server whose memory is a quarter full.**
- Input: `STET_MEMORY=256M`. Publish 200 releases of 1,000 files. The process now takes 70 MB, and has room for 637 such releases. Send `PROPOSE all`, `PREVIEW` and `CONFIRM 1`, which are all OK. Once it's due, send `COLLECT 1`.
- Right answer: the list, with `OK files=200000`. Rule 8 says that a pruning that's due and isn't blocked can always be collected. README.md and NOTES.md make an exception only from three quarters of the memory.
- What it did: reset the connection with no reply, and logged `task stopped: Memory`. It did the same after a restart. The pruning stays pending. RESTORE and a smaller pruning work, but that costs a second grace period while the disk is full.
- Also seen at 512M with 600 releases (193 MB), at 512M with 200 releases and 255-byte paths (198 MB), and at 1G with 1,500 releases and 120-byte paths (690 MB). PUBLISH still worked in each.

**2. After a full server restarts, nothing can be marked, so nothing can be pruned.**
- Input: `STET_MEMORY=512M`. Fill it, which takes 1,307 releases. Stop it with SIGTERM, and start it with the same settings. Send `MARK os 0`, or `PROPOSE 1`.
- Right answer: `OK releases=1 files=1000 …`. README.md says that on a full server "you can still browse, and prune a few releases at a time", and NOTES.md says that small changes fit.
- What it did: `ERR unsaved` for both. MARK was still refused two minutes later, and after another restart, for either maintainer. The log says that the reloaded data takes 413 MB, where PUBLISH stops at 384.
- In two other runs, at 256M and 512M, `MARK os 0` worked on the full server and failed after the restart. It didn't fail with releases of 100 files at 40M or 256M.

**3. A full server drops the connection on FILES, RELEASES and DONE.**
- Input: `STET_MEMORY=512M`. Publish `os big` with 30,000 files and `os old` with 100,000. Mark, preview, confirm and collect `os old`, and don't send DONE yet. Fill the server. Send `FILES os big`, and then `DONE 1`.
- Right answer: the 30,000 rows, and `OK`. README.md says that "you can still browse". It warns of a larger MARK, PROPOSE, COLLECT or RESTORE, but not of FILES or DONE, and DONE is what would give the list's memory back.
- What it did: reset the connection with no reply, for each. `COLLECT 1` can't give the list again either. The pruning stays collected, so its paths stay barred.
- RELEASES did the same on a full 1G server with a release of 100,000 files and 255-byte paths, and on a full 128M one with 32,152 releases of 20 files. README.md says that RELEASES needs room, but not that a full server leaves a request only about 1% of its memory.

**4. Marking one release in each of many projects takes minutes.**
- Input: 10,000 projects with the policy `1 0`, each with two releases of 10 unshared files. Send `MARK pkgN 1` for each project's older release, 500 requests at a time. A MARK names one project, so a script with its own list of releases has to send that many.
- Right answer: the marks, in seconds. They're within the limits, and `PROPOSE all` makes the very same marks in 0.2 s.
- What it did: took 606 s on an idle machine. The first 1,000 took 8 s, and the last 1,000 took 115 s.

### For the owner to decide
README.md or NOTES.md names each of these gaps. I tried them, and they could hurt.
- **A preview can promise space that won't come.** `a 1` and `b 1` share a file of 1000 bytes, and `b 1` has 1 byte more. Retire `a 1`, and block its pruning with `POLICY a 1 0`. A preview of `b 1` says `freed=1001`, with no warning, and its COLLECT gives `freed=1`. Should a preview say how much of its space waits on other prunings?
- **Small ATTACHes to a large release can fill the disk.** On a release of 99,000 files, 350 ATTACHes of one file each took the data folder from 18 MB to 5.3 GB before it shrank. After 500 and an idle minute, it had 1.9 GB. README.md says to send many files at once, but gives only the cost in time, and this mirror's disk is nearly full.
- **A wrong ATTACH can't be put right.** After `50 x.sig` is sent for `500 x.sig`, the true size is `ERR conflict`, in that release and in any new one. The only way out is to prune the release.
- **A forgotten file can't be rescued from a deletion list.** If a kept release turns out to need a file that's been collected but not yet deleted, ATTACH is `ERR conflict` and RESTORE is `ERR stage`. The maintainer has to leave it out of the deletion by hand, send DONE, and then attach it.
- **One odd name leaves a request's other files unprotected.** An ATTACH of `lib.so` and `read me.txt` to a kept release is `ERR bad`, and `lib.so` then goes on another release's deletion list. It does so too where the kept release knows it as `latest/lib.so` or `LIB.so`, as it might through a link or on a disk that ignores case.
- **Anyone's DONE loses a list for good.** Bob sent DONE for a list that Ann had collected. Her COLLECT was then `ERR stage`, and SPACE no longer counted its files, whether or not they'd been deleted.
