# Notes

## Open questions
- How far does "his own always works" go? It holds whatever the schedule, the keypad's clock or a full or failing disk says. But the server has to be running, and if the disk hangs while the store compacts its files, nothing is answered until the disk comes back. The door needs a mechanical key as well.
- Does "in turn" mean that a backup's turn ends when the next one's begins? Here it doesn't, since they may be on their way. It ends when somebody arrives.
- Should one arrival count for two shifts in a row? Here it doesn't, since the server never sees anyone leave. An assistant who stays on shows their badge again, or that shift's backups become eligible.

## Rules that must always hold
1. My own badge always opens my door.
2. A badge that I revoked never opens it again, whatever the schedule says.
3. Nobody else gets in unless they're on shift, covering one, or invited. Someone who is does get in, even after midnight or on the night that the clocks change.
4. A swap changes nothing until I approve it, and only I can.
5. If my assistant hasn't arrived, my backups can get in, in the order that I chose, and not before their turn.
6. A request that's sent twice is one arrival, and doesn't keep the door unlocked any longer.
7. What I was told is saved stays saved, even if the power fails.

## Other rules
- On the night that the clocks change, a time that's skipped means the moment of the jump, and one that comes twice means the first.
- A backup with no working badge, or who is that duty's own assistant, is skipped, and those after them move up.
- An arrival stops counting if its badge is revoked, or if that backup is taken off the list, so the other backups can come.
- Someone who is on their own shift, or already covering one, isn't counted as cover for another.
- After a swap during a shift, it's the new assistant who has to arrive. The backups' turns still count from the shift's start.
- If a visit can't be saved within 2 seconds, the door answers from what's already saved. That visit may be missing from the list, and then doesn't call off the backups. A command gets `ERR unsaved` instead, so a badge may go on working until its `REVOKE` gets `OK`.
- The server won't start if OWNER_BADGE is a number that was ever issued to someone else.
- A badge is a number of up to 18 digits, and leading zeros make no difference. A name has up to 40 bytes, and has to be spelled as it was in `BADGE`.
- A swap can't be approved if its shift is over or has changed hands, or if whoever would take it has no working badge.
- The latest 10,000 commands are remembered for their repeats. A copy of an older command, or of a forgotten visit, gets `CLOCK`.
