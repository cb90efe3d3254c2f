# Reviews

## 2027-01-07, second review, of a5439a7
**Two bugs.** Both were seen on the built program, by the real clock. To slow every sync by a second, attach this to the server:

    strace -f -p PID -e trace=fsync,fdatasync -e inject=fsync,fdatasync:delay_enter=1000000

### Bug 1. A disk that's only slow can leave the owner's badge unanswered
- **Input.** Start the server with OWNER_BADGE=4711, send `BADGE 1001 Ann`, and make each sync take 1 second. None fails or hangs. 60.5 seconds after the start, send `CHECK 4711` from the keypad.
- **Right answer.** `ADMIT … Welcome home.` in about 2 seconds, with the warning if it isn't saved. README.md says that the door still answers when the disk is slow, and rule 1 in NOTES.md excuses only a hung one.
- **What it did.** It never replied to that datagram. `send`, which repeats it, gave up after 8 seconds with `no answer`. Of new checks sent once a second, five in a row got no reply, and the next five waited 3 to 6 seconds. The same check was admitted in 1 second when sent 30 seconds after the start, and at once on a good disk.
- **With 3-second syncs,** no check was answered on time for over 30 seconds:
  - A `CHECK 4711` at 58.5 seconds got no reply, yet `LIST visits` had it as `admitted`. NOTES.md says that a visit is never listed with an answer that wasn't sent.
  - At 74 seconds, a correctly stamped `CHECK 4711` got `CLOCK` after 13 seconds. So did `REVOKE 1001`, sent once, and Ann's badge went on working.
- **When.** It coincides with the store rewriting its files. That happened a minute after a start or a restart, and with the clock sped up, about every 8 hours afterwards. It's wider than gap 2 of the first review, which needs a hung disk.

### Bug 2. `send` can throw away the server's answer, and fail with an internal error
- **Input.** Make each sync take 3 seconds, and keep within the server's first minute, clear of bug 1. Run `send REVOKE 1001`, `send --as keypad CHECK 4711` or `send SHIFT Ann mon 09:00 17:00`.
- **Right answer.** What the server replies after its 2 seconds: `ERR unsaved that badge is stopped, but a restart may forget it`, `ADMIT …` with exit code 0, or `ERR unsaved …`. README.md gives those answers for a slow disk.
- **What it did.** In 18 runs of 60 (6, 5 and 7 of 20 each), it printed only `error: the test of the key was canceled`, and exited with 1. So the owner isn't told that his `REVOKE` needs checking, and an admitted badge looks like a failure. Every one of those `SHIFT`s was saved, and nothing said that it might have been, so he'd be likely to add it again.
- **It needs no bad disk.** Through a relay that delivered each reply 1 second after its request, 18 `SHIFT`s of 20 ended with that error, and all 20 were saved.

### More gaps for the owner to decide
Each was seen, and the worst come first. The household is the ticket's, as in the first review.

1. **A disk that stays hung shuts the owner out, whenever it began to hang.** His checks were answered in 2 seconds only until the store's next rewrite, and then not at all until the disk recovered. So the first review's gap 2 doesn't need an unlucky moment.
2. **A change late in a shift erases the record that its assistant came.** He uses `LIST date` to pay people. Ann arrived at 09:00. At 16:50, replacing her badge took `arrived` off her row for good, and so did an `AWAY` that was undone at once by `BACK`. `DROP` removed the row, and a swap made it Bo's. README.md allows all four.
3. **A backup who visits as a guest becomes the cover.** With Ann late, Cy came on an invitation that ended at 10:30. That called off Bo for the whole shift, and Cy's badge still opened the door at 16:00.
4. **Correcting `--zone` moves invitations, but not shifts.** An invitation and a shift for 14:00 to 16:00 in July were entered under UTC. Under Europe/London the shift kept its hours, but the guest was refused at 14:00 and admitted at 16:30. Neither README.md nor NOTES.md mentions it.
5. **The first start after an upgrade fails on a full disk,** though README.md says that the server can start on one. Its error says to make room or to start the previous build, which did start.
6. **Someone with no key can lock the staff out,** by replaying one of their datagrams, even an hour old. At about 200 copies a second, the staff's `send` failed both times that it was tried. The door still answered.

### What else was tried, with nothing found
- Data written by six earlier builds, back to 09e5bb0, after a clean stop and after a kill. Listings and repeats were unchanged. Three of those builds were tried on upgraded data, and refused to start without harming it.
- A kill, an I/O error or "no space" at each of the first 40 disk calls from the start of a rewrite, with `REVOKE`s going on. No confirmed one was lost.
- Three days, sped up, of a full, broken or read-only disk. The owner got in throughout, and a waiting `REVOKE` was saved within 5 seconds of the recovery.
- 300 `send`s through a relay that lost, repeated, delayed and forged datagrams, with the client's clock 2 hours off. None ran twice or printed a wrong answer, though some met bug 2.
- Paging through every listing with its longest rows, odd arguments to `send`, a restart with the clock at 1970, and a check just behind a slow `DROP`, `CANCEL` or `AWAY`.

A full disk was imitated by failing its writes. Listening on anything but the loopback address wasn't tried.

## 2027-01-07, first review, of e1607eb
**No bug found.** The gaps below are for the owner to decide.

### What was tried
All of it was on the built server, with its clock and its disk's faults set from outside.

- A separate model, written from README.md and NOTES.md, agreed with the door and `LIST date` on about 170,000 random requests, with restarts. They were aimed at the edges of shifts, turns and absences, in six zones, five of them as the clocks changed.
- `HOLD` with odd numbers, from the wrong senders, between two copies of a check and with a new OWNER_BADGE. Odd names, the calendar's ends, timestamps 10 and 11 seconds off, forged and oversized datagrams, and 40 copies at once.
- Writes that fail, and syncs that fail, are slow or hang. Data files that were cut short, damaged, missing, linked or replaced in use, and two servers on one folder.
- Full memory at 32, 64 and 128 MiB, with restarts at the same limit. With full tables and 100,000 visits, a check took under 0.1 seconds.

### Gaps for the owner to decide
Each was seen, and the worst come first. They start as the ticket's cases do: it's 10:00 on Monday 2027-01-11, Ann (1001) works 09:00 to 17:00, and Bo and Cy are her backups. README.md or NOTES.md already names the first seven.

1. **A restart forgets a `REVOKE` that wasn't saved.** While writes failed, `REVOKE 1001` stopped Ann. The disk recovered, the server was stopped cleanly before its next retry, and after the restart she was admitted. The reply had warned of that.
2. **A disk that hangs at the wrong moment shuts the owner out.** With a sync hung as the store compacted, his check got no reply. At other times a hung disk only delayed it by 2 seconds. The mechanical key is no help if he can't use one.
3. **A repeat can lengthen the unlocking, if its visit wasn't saved** (the open question in NOTES.md). SPEC.md says that it never does. After `HOLD 1001 10`, an unsaved check got `ADMIT 1799661610`. After `HOLD 1001 300`, and a restart or 1,000 other checks, the same datagram got `ADMIT 1799661900`. It needs no `HOLD` if the keypad restamps its copy after the restart: one that was restamped a minute later unlocked for a minute more.
4. **Setting the server's clock back undoes an `AWAY` or a `BACK` until it catches up.** After an `AWAY` at 11:00 and a correction to 10:00, Ann was admitted. After a `BACK` at 12:00 and a correction to 11:00, she was refused until it was sent again.
5. **An arrival that wasn't saved lets a backup in too.** Ann came at 09:00 while writes failed. At 09:15 Bo was admitted to cover for her, and the date's row had his cover and not her arrival.
6. **A command that got `ERR unsaved` may have run.** On a slow disk, sending a `SHIFT` again made two shifts, so one `DROP` wouldn't have shut its assistant out.
7. **The staff can use up the room for swaps.** Their 1,000 proposals took under two minutes, and the owner's own then got `ERR full`.
8. **A clock that's wrongly ahead loses invitations and waiting swaps.** With the clock a year ahead, one `INVITE` and one `SWAP` cleared out tomorrow's invitation and proposal. They were still gone once it was corrected, and nothing said so.
9. **A data file that loses its end can undo a confirmed `REVOKE`.** With the last record cut short by hand, the server started and admitted the revoked badge. Only its log mentioned the cut. Cutting the file in half, or changing a byte, stopped it from starting.
10. **The reserve for full memory can run out.** At 64 MiB it took about 2,000 `CANCEL`s. `BACK`, `AWAY` and `REVOKE` then got `ERR unsaved`, though the badge was stopped. At README.md's 128 MB, 100,000 didn't use it up.

### Gaps in the proofs
The program gets each of these right. But in a scratch copy, each slip below left every claim proved.

- An assistant's second arrival, after the owner's return, is ignored, so the backups aren't called off. The tests catch it.
- The repeat of a refused check is admitted, if the badge works. The tests catch it.
- `BADGE` gives the badge to another name. The tests catch it.
- `UNINVITE 2` withdraws invitation 1 as well. `stet test` passes too (its scripts weren't run).
