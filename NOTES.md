# Notes

## Open questions
- Should a row name someone whose badge I revoked while their visit was being written? The door refuses them, but that visit stays in `LIST visits` as admitted, so the row names them as earlier too. It takes a `REVOKE` in the moment after they show their badge, or within 2 seconds on a slow disk.

## Rules that must always hold
1. My own badge always opens my door, unless the server is down. The passing of time never stops a running server from answering it, whatever the disk does.
2. A badge that I revoked never opens it again, whatever the schedule says.
3. Nobody else gets in unless they're on shift, covering one, or invited. Someone who is does get in, even after midnight or on the night that the clocks change, unless rule 12 shuts them out.
4. A swap changes nothing until I approve it, and only I can.
5. If my assistant hasn't arrived, my backups can get in, in the order that I chose, and not before their turn.
6. A request that's sent twice is one arrival, and doesn't keep the door unlocked any longer, even if I've changed its badge's time in between. README.md's limits have one exception, for a visit that wasn't saved.
7. What I was told is saved stays saved, even if the power fails.
8. Once a shift is over, nothing that I do changes what the listing says about it. That includes cancelling it, changing its hours and going away. README.md's limits have one exception, for a command that was already on its way.
9. The record of the past never lets anyone in: a revoked badge and a dropped shift open nothing.
10. When the door answers without having saved the visit, the speaker tells me.
11. Once the server has my `REVOKE`, that badge doesn't open my door while the server keeps running, whatever the disk does. A clean stop saves it, or else exits with 1 and names its holder.
12. While I'm away, only my own badge and my invitations open the door, and a cancelled date never lets anyone in.
13. Someone who came before I went away never keeps my backups out once I'm back.
14. `HOLD` never changes who gets in, or any other badge's time.
15. Only I can change a badge's time.
16. Short of ten names, a row never loses someone whose arrival was saved, and being named as earlier never changes who gets in.

## Other rules
- On the night that the clocks change, a time that's skipped means the moment of the jump, and one that comes twice means the first. A finished row shows a skipped time by the zone that the server has now.
- A shift is over when the server's clock says so, for the listing as for the door. An absence begins and ends by that clock too, so setting it back by over a minute can put off an `AWAY` or a `BACK` until it catches up.
- An absence keeps its times by the home's clocks if the server is given another zone, as a shift does.
- Each absence that ends stops the earlier arrivals counting, even if another that overlaps it goes on. One that's withdrawn changes nothing, and a shift that ends together with an absence keeps its arrivals.
- `LIST shifts` gives an extra shift's usual hours, whatever `HOURS` has set, and lists it while it's cancelled.
- Hours that would end after 9999-12-31 get `ERR period`.
- If `HOURS` puts a shift's start up to 15 minutes ahead while a backup is covering it, their arrival is kept, but they're refused until that start.
- A backup with no working badge, or who is that duty's own assistant, is skipped, and those after them move up.
- An arrival stops counting if, before its shift ends, its badge is revoked or that backup is taken off the list, so the other backups can come. Putting them back on it, or giving them the shift, doesn't make it count again.
- Someone who is on their own shift, or already covering one, isn't counted as cover for another.
- After a swap during a shift, it's the new assistant who has to arrive, unless they're covering it already. Whoever gave it up no longer counts as there, and a backup who's covering it still does. The backups' turns count as they did before it.
- If a visit can't be saved within 2 seconds, the door answers from what was saved and which badges were stopped when it was asked, unless the badge has been revoked since. So a `DROP`, `CANCEL` or `AWAY` that's saved during those 2 seconds may not stop it. That visit may be missing from the list, and then doesn't call off the backups. It's never listed with an answer that wasn't sent, unless its badge's `REVOKE` came while it was being written. Then it stays as written.
- A command that can't be saved within 2 seconds gets `ERR unsaved`. It may still be saved once a slow disk catches up, so sending it under a new ID, as another `send` does, can run it twice.
- A stale `REVOKE` that isn't a repeat gets `CLOCK`, whatever the disk does.
- A `REVOKE` that isn't saved yet comes before every later command, so a swap can't be approved for that badge's holder, and they can be issued a new one. In `LIST date` it counts from when it's written, so a shift that has ended by then keeps its arrival.
- A `REVOKE` of a badge whose `BADGE` is still on its way to a slow disk gets the ordinary `ERR unsaved`, but if that badge is issued it never works. A `REVOKE` that came before the `BADGE` stops nothing, even if a copy of it comes afterwards.
- A stop that can't save a `REVOKE` exits with 1 even if that `REVOKE` stopped nothing. It only names the holders of badges that are saved as working, so not of one whose `BADGE` is still on its way to the disk.
- A check goes by the time that was saved for its badge when it was asked, so a `HOLD` that's still on its way to the disk doesn't count for it.
- A repeat of a visit that was saved keeps its first unlocking time whatever `HOLD` has set since, and has no warning even if the disk has failed since.
- A repeat of a visit that wasn't saved is decided again, but unlocks for no longer than the first copy, so a `HOLD` can only shorten it. Only memory holds that, so a restart or 1,000 newer checks forget it, and then the next copy counts as the first.
- When memory is full, a command gets `ERR unsaved`, except that a small reserve lets `REVOKE`, `DROP`, `CANCEL`, `RESTORE`, `AWAY`, `BACK`, `UNINVITE` and a `BACKUPS` with a short list through. A check may then have to be sent again, and that of someone who is due for hundreds of shifts at once may get no reply at all.
- The server won't start if OWNER_BADGE is a number that was ever issued to someone else.
- A badge is a number of up to 18 digits, and leading zeros make no difference. A name has up to 40 bytes, and has to be spelled as it was in `BADGE`.
- A swap can't be approved if its shift is over, is cancelled or has changed hands, or if whoever would take it has no working badge.
- None of the 1,000 waiting swaps is kept for the owner. If the staff use them all, he gets `ERR full` until he declines one, and changing STAFF_KEY stops them adding more.
- An arrival that a build from before ` earlier` saved is never named so. It still keeps its date's row through a `DROP`, unless a `CANCEL`, `HOURS` or swap has wiped it.
- A date that someone came for has a row even if the clock has been set back to before its shift was added.
- Data from before changes were dated doesn't say when they were made. Its shifts have rows for every earlier week, with the backups that they had at the upgrade, and its revoked badges count as never having arrived.
- The latest 10,000 commands are remembered for their repeats. A copy of an older command, or of a forgotten visit, gets `CLOCK`.
