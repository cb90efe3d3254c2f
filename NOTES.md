# Notes
These rules are in the owner's words.

## Rules that must always hold
1. My own badge always opens my door while the server is running, however long it has run and whatever the disk does.
2. Once the server has my `REVOKE`, that badge never opens my door again, whatever the schedule or the record of the past says. If the disk can't save it, it still holds while the server runs, and a clean stop saves it or else exits with 1 and names its holder.
3. Nobody else gets in unless they're invited, or I'm at home and they're on shift or covering one. Someone who is does get in, even after midnight or on the night that the clocks change. A cancelled date, a dropped shift and the record of the past let nobody in, and being named as earlier keeps nobody out.
4. A swap changes nothing until I approve it, and only I can.
5. If my assistant hasn't arrived, my backups can get in, in the order that I chose, and not before their turn. Someone who came before I went away never keeps them out once I'm back.
6. A request that's sent twice is one arrival, and doesn't keep the door unlocked any longer, even if I've changed its badge's time in between. README.md's limits have one exception, for a visit that wasn't saved.
7. What I was told is saved stays saved, even if the power fails. When the door answers without having saved the visit, the speaker tells me.
8. Short of ten names, a row never loses someone whose arrival was saved. Once its shift is over, nothing that I do changes it at all. README.md's limits have one exception, for a command that was already on its way.
9. Only I can change a badge's time, and that never changes who gets in, or any other badge's time.

## Other rules

### Badges and names
- A badge's leading zeros make no difference. A name has up to 40 bytes, and has to be spelled as it was in `BADGE`.
- The server won't start if OWNER_BADGE is a number that was ever issued to someone else.

### Clocks and hours
- On the night that the clocks change, a time that's skipped means the moment of the jump, and one that comes twice means the first. A finished row shows a skipped time by the zone that the server has now.
- An absence begins and ends by the server's clock, so setting that back by over a minute can put off an `AWAY` or a `BACK` until it catches up.
- Hours that would end after 9999-12-31 get `ERR period`.

### Arrivals, backups and swaps
- A backup with no working badge, or who is that date's own assistant, is skipped, and those after them move up.
- Someone who is on their own shift, or already covering one, isn't counted as cover for another.
- An arrival stops counting if, before its shift ends, its badge is revoked or that backup is taken off the list, so the other backups can come. Putting them back on it, or giving them the shift, doesn't make it count again.
- Each absence that ends stops the earlier arrivals counting, even if another that overlaps it goes on. One that's withdrawn changes nothing, and a shift that ends together with an absence keeps its arrivals.
- If `HOURS` puts a shift's start up to 15 minutes ahead while a backup is covering it, their arrival is kept, but they're refused until that start.
- After a swap during a shift, it's the new assistant who has to arrive, unless they're covering it already. Whoever gave it up no longer counts as there, and a backup who's covering it still does. A swap doesn't restart the backups' turns.
- None of the 1,000 waiting swaps is kept for me. If the staff use them all, I get `ERR full` until I decline one, and changing STAFF_KEY stops them adding more.

### Listings
- `LIST shifts` gives an extra shift's usual hours, whatever `HOURS` has set, and lists it while it's cancelled.
- A date that someone came for has a row even if the clock has been set back to before its shift was added.

### Repeats
- A repeat of a visit that was saved has no warning, even if the disk has failed since.
- A repeat of a visit that wasn't saved is decided again, and a `HOLD` in between can shorten its time.
- The latest 10,000 commands are remembered for their repeats. A copy of an older command, or of a forgotten visit, gets `CLOCK`.

### A slow or failing disk, and full memory
- If a visit can't be saved within 2 seconds, the door answers from what was saved and which badges were stopped when it was asked, unless the badge has been revoked since. So a `DROP`, `CANCEL` or `AWAY` that's saved during those 2 seconds may not stop it. A visit is never listed with an answer that wasn't sent, but for the one exception in README.md's limits.
- A check goes by the time that was saved for its badge when it was asked, so a `HOLD` that's still on its way to the disk doesn't count for it.
- A stale `REVOKE` that isn't a repeat gets `CLOCK`, whatever the disk does.
- A `REVOKE` that isn't saved yet comes before every later command, so a swap can't be approved for that badge's holder, and they can be issued a new one. In `LIST date` it counts from when it's written, so a shift that has ended by then keeps its arrival.
- A `REVOKE` of a badge whose `BADGE` is still on its way to a slow disk gets the ordinary `ERR unsaved`, but if that badge is issued it never works. A `REVOKE` that came before the `BADGE` stops nothing, even if a copy of it comes afterwards.
- A stop that can't save a `REVOKE` exits with 1 even if that `REVOKE` stopped nothing. It only names the holders of badges that are saved as working, so not of one whose `BADGE` is still on its way to the disk.
- When memory is full, a command gets `ERR unsaved`, except that a small reserve lets `REVOKE`, `DROP`, `CANCEL`, `RESTORE`, `AWAY`, `BACK`, `UNINVITE` and a `BACKUPS` with a short list through. A check may then have to be sent again, and that of someone who is due for hundreds of shifts at once may get no reply at all.
