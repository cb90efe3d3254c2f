# Reviews

## 2027-01-07, of e1607eb
**No bug found.** The gaps below are for the owner to decide.

### What was tried
All of it was on the built server, with its clock and its disk's faults set from outside.

- A separate model, written from README.md and NOTES.md, agreed with the door and `LIST date` on about 170,000 random requests, with restarts. They were aimed at the edges of shifts, turns and absences, in six zones, five of them as the clocks changed.
- `HOLD` with odd numbers, from the wrong senders, between two copies of a check and with a new OWNER_BADGE. Odd names, the calendar's ends, timestamps 10 and 11 seconds off, forged and oversized datagrams, and 40 copies at once.
- Writes that fail, and syncs that fail, are slow or hang. Data files that were cut short, damaged, missing, linked or replaced in use, and two servers on one folder.
- Full memory at 32, 64 and 128 MiB, with restarts at the same limit. With full tables and 100,000 visits, a check took under 0.1 seconds.

### Gaps for the owner to decide
Each was seen, and the worst come first. They start as the ticket's cases do: it's 10:00 on Monday 2027-01-11, Ann (1001) works 09:00 to 17:00, and Bo and Cy are her backups. README.md or NOTES.md already names the first seven.

1. **A restart forgets a `REVOKE` that wasn't saved.** While writes failed, `REVOKE 1001` stopped Ann. The disk recovered, the server was stopped cleanly before its next retry, and after the restart she was admitted. The reply had warned of that.
2. **A disk that hangs at the wrong moment shuts the owner out.** With a sync hung as the store compacted, his check got no reply. At other times a hung disk only delayed it by 2 seconds. The mechanical key is no help if he can't use one.
3. **A repeat can lengthen the unlocking, if its visit wasn't saved** (the open question in NOTES.md). SPEC.md says that it never does. After `HOLD 1001 10`, an unsaved check got `ADMIT 1799661610`. After `HOLD 1001 300`, and a restart or 1,000 other checks, the same datagram got `ADMIT 1799661900`. It needs no `HOLD` if the keypad restamps its copy after the restart: one that was restamped a minute later unlocked for a minute more.
4. **Setting the server's clock back undoes an `AWAY` or a `BACK` until it catches up.** After an `AWAY` at 11:00 and a correction to 10:00, Ann was admitted. After a `BACK` at 12:00 and a correction to 11:00, she was refused until it was sent again.
5. **An arrival that wasn't saved lets a backup in too.** Ann came at 09:00 while writes failed. At 09:15 Bo was admitted to cover for her, and the date's row had his cover and not her arrival.
6. **A command that got `ERR unsaved` may have run.** On a slow disk, sending a `SHIFT` again made two shifts, so one `DROP` wouldn't have shut its assistant out.
7. **The staff can use up the room for swaps.** Their 1,000 proposals took under two minutes, and the owner's own then got `ERR full`.
8. **A clock that's wrongly ahead loses invitations and waiting swaps.** With the clock a year ahead, one `INVITE` and one `SWAP` cleared out tomorrow's invitation and proposal. They were still gone once it was corrected, and nothing said so.
9. **A data file that loses its end can undo a confirmed `REVOKE`.** With the last record cut short by hand, the server started and admitted the revoked badge. Only its log mentioned the cut. Cutting the file in half, or changing a byte, stopped it from starting.
10. **The reserve for full memory can run out.** At 64 MiB it took about 2,000 `CANCEL`s. `BACK`, `AWAY` and `REVOKE` then got `ERR unsaved`, though the badge was stopped. At README.md's 128 MB, 100,000 didn't use it up.

### Gaps in the proofs
The program gets each of these right. But in a scratch copy, each slip below left every claim proved.

- An assistant's second arrival, after the owner's return, is ignored, so the backups aren't called off. The tests catch it.
- The repeat of a refused check is admitted, if the badge works. The tests catch it.
- `BADGE` gives the badge to another name. The tests catch it.
- `UNINVITE 2` withdraws invitation 1 as well. `stet test` passes too (its scripts weren't run).
