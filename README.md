# Care Shift Door Check

This program is for a disabled man who employs personal assistants, and wants to control his front door without having to reach it. Each visitor shows a numbered badge at a keypad, and the keypad asks this server, over UDP, whether to let them in. The server follows his weekly shifts, his changes to single dates, the swaps that he approves, his invitations and his absences. If an assistant hasn't arrived, it lets in the backups that he chose, by turns. Each answer has a short announcement for his indoor speaker.

Three kinds of sender talk to the server, and each signs its requests with a secret key of its own.

| Sender | Who that is | What it may do | Its key |
|-|-|-|-|
| The owner | The man whose door it is | Change or list anything | OWNER_KEY |
| The staff | His assistants, who share one key | Propose swaps, and list the shifts and the waiting swaps | STAFF_KEY |
| The keypad | The device at the door | Ask whether to admit a badge | KEYPAD_KEY |

The owner also has a badge of his own, whose number is OWNER_BADGE. It opens the door whatever the schedule says.

## Running it

The program has two commands. `serve` runs the server, and `send` sends it one request and prints the answer. Run this example from the project's top folder. It saves in a new folder, data, so remove that before you run it again.

    stet build    # writes tmp/main

    export OWNER_BADGE=4711
    export OWNER_KEY=$(openssl rand -hex 32)
    export STAFF_KEY=$(openssl rand -hex 32)
    export KEYPAD_KEY=$(openssl rand -hex 32)
    tmp/main serve --listen 127.0.0.1:7400 --zone Europe/London --data data &

    door() { tmp/main send --to 127.0.0.1:7400 "$@"; }
    door BADGE 1001 Ann                     # OK
    door BADGE 1002 Bo                      # OK
    door BADGE 1003 Cy                      # OK
    door SHIFT Ann mon,tue 22:00 07:00      # OK 1
    door BACKUPS 1 15 Bo Cy                 # OK
    door --as staff SWAP 1 2035-01-01 Cy    # OK 1
    door APPROVE 1                          # OK
    door LIST 2035-01-01                    # OK
                                            # 1 Cy 2035-01-01T22:00 2035-01-02T07:00
    door --as keypad CHECK 4711             # ADMIT 1799316030 Welcome home.
    door REVOKE 1001                        # OK
    door --as keypad CHECK 1001             # REFUSE Someone tried Ann's revoked badge.

    kill $!    # stops the server

That gives Ann a shift on Monday and Tuesday nights. If she hasn't come, Bo can get in from 22:15, and Cy from 22:30. The staff then ask for Cy to work one of those nights, and the owner agrees. The number after `ADMIT` is the Unix time at which the door locks again, so yours will differ.

`send` signs as the owner unless it's given `--as`. It sends its request up to eight times, a second apart, and prints the first answer that comes. It exits with 0 for `OK` or `ADMIT`, with 1 for any other answer or none, and with 2 for a bad setting or a command that's too long.

### The two warnings at the first start

**DATA_THERE.** The server warns that its folder has no data yet, which is right the first time. Set `DATA_THERE=1` for every later start. If the path is then mistyped or the disk isn't mounted, the server refuses to start, instead of starting with no badges and no shifts.

**BACKUP_SENT.** The server warns at each start that it knows of no copy of its data on another machine. It works all the same, but losing the disk would lose the badges, the rota and the record of who came. The simplest backup is to stop the server, copy the data folder somewhere safe and private, and start it again. If you do that, or want no backup, set `BACKUP_SENT=none` to end the warning. Stet also has a tool that copies the data while the server runs, which this project hasn't tried. `stet release --verify` and then `stet deploy backup` write it as out/backup, and BACKUP_SENT should then name the folder where `out/backup send` leaves its receipt.

### Stopping, and the server's exit codes

SIGTERM or Ctrl-C stops the server cleanly.

| Code | What it means |
|-|-|
| 0 | It was told to stop, and every `REVOKE` was saved. |
| 1 | It stopped with a `REVOKE` that it couldn't save, or there was some other failure, such as a port that's in use. Standard error says which. |
| 2 | An option or a variable is wrong, DATA_THERE is set and there's no data, or the data needs a newer build. |
| 3 | Another server is using the data folder, or the folder is older than its last backup. |
| 4 | The data is damaged. |

Stet itself exits with 101 after a panic outside any request, 102 if it runs out of memory, and 143 if a stop interrupted a write.

### Before you use it on a real door

The keys have to differ, and have at least 32 bytes. Give each sender only its own, and change STAFF_KEY when someone leaves. Leave it unset if the owner would rather enter every swap himself. Datagrams are signed but not encrypted, so keep them on a network where nobody else can read badge numbers. The time zones' rules are built in, so rebuild if your country changes its own.

Give everyone a long, random badge number, unlike those above. It can have 18 digits. Unknown badges don't slow the keypad, since that could shut the owner out, so a short number can be guessed, though each try is announced.

There's room for 10,000 badges, 1,000 each of shifts, waiting swaps, invitations and unfinished absences, and 20 backups for a shift. Dropped shifts don't count. The latest 100,000 visits are kept. With all of those full it takes about 64 MB, and the record of the past slowly adds to that, so give it 128 MB or more.

**The door needs a mechanical key too.** The owner's badge works whatever the schedule, the keypad's clock or a full, failing or hung disk says. But no badge, not even his, can work while the server is down. It can start on a full disk, except just after an upgrade, but not on one whose syncs fail or hang.

## Commands

Dates and times are the home's, and a name is one word. A shift's date is the day that it begins.

| Command | Sender | What it does |
|-|-|-|
| `CHECK badge` | keypad | Answers `ADMIT until announcement` or `REFUSE announcement`, and records the visit |
| `BADGE badge name` | owner | Issues a badge to an assistant or a guest who has no other that works |
| `REVOKE badge` | owner | Stops it for good. Its holder keeps their shifts, and can be issued a new one |
| `HOLD badge seconds` | owner | Sets how long the door unlocks for his own badge or one that works, from 10 to 300 seconds |
| `SHIFT name mon,tue 22:00 07:00` | owner | Adds a weekly shift, which ends the next day unless the second time is later |
| `SHIFT name 2035-01-03 22:00 07:00` | owner | Adds an extra shift for that date alone. Once it's over, it counts as dropped |
| `DROP shift` | owner | Removes a shift. `LIST date` keeps its finished rows, and lists as cancelled any other date that someone has come for |
| `BACKUPS shift minutes name…` | owner | Sets its wait and its backups, in order. `BACKUPS shift` clears them |
| `CANCEL shift date` | owner | Cancels that date. It can't be swapped, but its proposals keep waiting |
| `RESTORE shift date` | owner | Brings it back, with its hours and its approved swap |
| `HOURS shift date 10:00 14:00` | owner | Sets that date's hours, as in `SHIFT`. `HOURS shift date` puts back the usual ones |
| `SWAP shift date name` | staff, owner | Proposes that someone else works that date |
| `SWAP shift date shift date` | staff, owner | Proposes a trade |
| `APPROVE swap`, `DECLINE swap` | owner | Settles a proposal |
| `INVITE name 2035-01-01T14:00 2035-01-01T16:00` | owner | Invites a badge holder |
| `UNINVITE invitation` | owner | Withdraws that |
| `AWAY 2035-02-01T10:00 2035-02-08T15:00` | owner | Adds an absence, which may overlap others. A start in the past becomes now |
| `BACK absence` | owner | Ends it now, or withdraws it if it hasn't begun |
| `LIST shifts`, `LIST swaps` | staff, owner | Lists shifts, or the swaps that await approval |
| `LIST badges`, `LIST invitations`, `LIST away`, `LIST visits`, `LIST date` | owner | Lists those, the unfinished absences, or a date's shifts and who came |

A command is answered with `OK`, `OK number` for something new, or `ERR word explanation`. Later commands name a shift, a swap, an invitation or an absence by that number.

`CANCEL`, `RESTORE` and `HOURS` get `ERR no_duty` unless the shift begins on that date and isn't over. So do `SWAP` and `APPROVE`, which get `ERR no_duty that date is cancelled` if that's all that's wrong with it. Hours, an extra shift or an absence that would already have ended get `ERR period`.

### Listings

A listing is `OK` and then a line for each row. If it ends with `MORE 12`, ask again with that number, as in `LIST shifts 12`.

In `LIST badges`, a working badge whose time isn't 30 has its row end with ` hold` and the seconds. The owner's has no row.

A row of `LIST date` has ` arrived` and ` covered by Bo` for the arrivals that still count. Then come ` earlier` and anyone else whom a saved visit let in for that shift, each once, in the order that they first came, up to ten. That's only a record, and never changes who gets in.

    1 Ann 2027-01-11T09:00 2027-01-11T17:00 covered by Bo earlier Ann away

A row ends with ` cancelled` if it is, and otherwise with ` away` if an absence takes in any of its hours. It follows the owner's changes until its shift ends, and from then on stays as it was, whether or not anybody came. So a new shift's first row is the first that hadn't ended when it was added. The listing trusts the server's clock, as the door does, so setting that back into a finished shift reopens its row. Finished rows are never forgotten.

## Who gets in

The first line that applies decides.

1. The owner's badge is admitted.
2. A revoked or unknown badge is refused.
3. While the owner is away, a guest is admitted during their invitation, and anyone else is refused.
4. A shift's assistant is admitted from 15 minutes before it until it ends. An approved swap changes who that is for one date, and a cancelled date admits nobody. An assistant with two shifts in a row shows their badge for each, or the second one's backups become eligible.
5. While nobody has arrived for a shift, its first backup is admitted after one wait, the second after two, and so on. An earlier backup stays eligible when the next one's turn begins. The one who comes can go in and out until the shift ends, and the others are called off. The late assistant still gets in.
6. A guest is admitted during their invitation.
7. Anyone else is refused.

Whoever is admitted has the door unlocked for their badge's time, which is 30 seconds unless `HOLD` has set another. That isn't cut short when a shift or an invitation ends, or an absence begins. A replacement badge starts at 30, but the owner's time stays with him if OWNER_BADGE changes.

When an absence ends, earlier arrivals stop counting for every shift that isn't over, and the backups' turns count from the owner's return or the shift's start, whichever is later. A date's arrivals also stop counting for good if it's cancelled, or if `HOURS` puts its start more than 15 minutes ahead.

## The protocol

Each datagram is UTF-8 text of at most 1,200 bytes.

    request:  SIGNATURE SENDER ID TIME COMMAND
    reply:    SIGNATURE ANSWER

- SENDER is `keypad`, `owner` or `staff`. ID is 8 to 64 random letters and digits, and is new for each request. TIME is in Unix seconds.
- A request's SIGNATURE is the HMAC-SHA-256, in hex, of everything after its first space, under the sender's key. A reply's is that of the request's SIGNATURE, a space and the ANSWER. A datagram that isn't properly signed gets no reply, and a client has to ignore such a reply too.
- If no reply comes, send the same datagram again. It isn't acted on twice, and gets the first answer, unless its badge has been revoked meanwhile, a clock has been set back or it couldn't be saved (NOTES.md). Speak one announcement for each ID.
- The staff may send 100 requests at once, and then 10 a second between them. Any more get no reply, as if they were lost.
- `ADMIT until` means that the door is unlocked until that Unix time by the keypad's own clock, which is the badge's time after the first copy's TIME, or after this copy's if a clock has been set back since. A `HOLD` between two copies doesn't lengthen it. Don't count from when the reply arrives.
- `CLOCK time` means that TIME was over 10 seconds off. Set the clock, and send again with the same ID.

## When it can't save

A check or a command waits at most 2 seconds for the disk, however slow or stuck that is. The door has a thread of its own, which never calls on the disk but to write its log. So if standard error goes to a file, keep that off a disk whose writes may hang.

The store rewrites its files a minute after a start, about every 8 hours, and when they've grown a lot. The door answers throughout, but saving pauses for about a dozen syncs, which only shows on a slow disk.

If a visit can't be saved within 2 seconds, because the disk is full, broken or slow or memory is full, the door still answers, and the announcement ends with `The door can't save its records.` That changes neither who gets in nor for how long, and isn't part of the row in `LIST visits`. But an arrival that isn't saved doesn't call off the backups, and a restart may forget that visit, so that a later copy of its request counts as the first.

A `REVOKE` stops its badge as soon as the server has it, saved or not, and that badge's arrival stops counting. If it can't be saved, the answer is `ERR unsaved that badge is stopped, but a restart may forget it`, and the server tries again every 5 seconds, so it's saved within a minute of the disk working again. **If the server is killed or loses power before then, the badge may work again.** Listings show only what's saved, so after a restart look at `LIST badges`, and send the `REVOKE` again if you need to. One that a good disk would have turned down stops nothing.

Any other command that can't be saved within 2 seconds gets `ERR unsaved`, and has no effect on the door until it's saved. That may still happen once a slow disk catches up, so sending it under a new ID, as another `send` does, can run it twice.

On SIGTERM or Ctrl-C, the server first saves every waiting `REVOKE`. If a write fails, or one of them takes over 7 seconds, it stops anyway with exit code 1, and writes a line such as `the badge of Ann may work again` on standard error for each holder. With none left to save, it waits for the disk to close its files.

## Data from an older build

Older data still opens, but a build from before rows had ` earlier` won't start on what this one has saved. Old data lacks two things, which shows in `LIST date`.

- An arrival that a build from before ` earlier` saved is never named so. It still keeps its date's row through a `DROP`, unless a `CANCEL`, `HOURS` or swap has wiped it.
- Data from before changes were dated doesn't say when they were made. Its shifts have rows for every earlier week, with the backups that they had at the upgrade, and its revoked badges count as never having arrived.

## Limits that the owner accepts

- **A repeat can unlock for longer if its visit wasn't saved.** That takes a longer `HOLD` that is saved, and then a restart or 1,000 newer checks. The server can't tell the next copy from a new request, so it gets the longer time. For an unchanged copy, all that has to happen while its timestamp is still fresh.
- **Changing `--zone` moves invitations.** They keep their moments, while shifts and absences keep their times by the home's clocks. So look at `LIST invitations` afterwards.
- **A clock that's wrongly ahead can lose invitations and waiting swaps.** An `INVITE` or a `SWAP` clears out those that seem to be over, and correcting the clock doesn't bring them back.
- **The first start after an upgrade needs room on the disk.** Without it, make room or start the previous build.
- **A backup who's invited during their turn counts as the cover.** That calls off the other backups, and lets them in until the shift ends, even if their invitation ends sooner.
- **Replayed datagrams can use up the staff's pace.** So someone with no key can keep the staff from being answered, but not the owner or the keypad.
- **A command that comes just before a shift ends, and is saved after it, can still change its row.**
- **Someone who's refused can be listed as having come.** That takes a `REVOKE` while their visit is being written, which is in the moment after they show their badge, or within 2 seconds on a slow disk. The door refuses them, but `LIST visits` has the visit as admitted, and their shift's row names them as earlier.
- **A data file that loses its end can undo a confirmed `REVOKE`.** If its last record is cut short, the server starts without that change, and only its log mentions the cut. Worse damage, such as a changed byte or a file that's cut in half, stops it from starting.
- **The reserve for full memory can run out.** With 64 MiB, that took about 2,000 `CANCEL`s. `BACK`, `AWAY` and `REVOKE` then get `ERR unsaved`, though a revoked badge is still stopped. With 128 MB, 100,000 didn't use it up.

## What's proved

`stet prove --thorough` proves these rules of the functions that decide, for every input on which they return. The proofs assume three things:

- The store's tables and the time zone library work as documented.
- For the rule that someone who's due gets in and is noted as having come, it's over a month from either end of the calendar, and from any jump of the zone across the date line.
- For the rules that commands leave finished rows alone, keep a row that has names and make nobody count as having come, the data is sound. That means that shifts are numbered in turn, nobody has come for a later number, and only issued badges have arrived. It's proved that a new server's data is, and that every change keeps it so. What an older build saved is taken to be.

**The door**

- The owner's badge is never refused. At worst, the keypad is told to correct its clock.
- The code that answers datagrams never calls on a file or on the store.
- A revoked or unknown badge is never admitted, even by a repeated request. An issued badge can always be revoked, and no saved change brings it back.
- Given the `REVOKE`s that are waiting to be saved, a check admits none of their badges, and they stop no other. One that's stale, or names the owner's badge or a number that wasn't issued, stops nothing. A check or a command runs those first, so what's said below of its changes leaves them out.
- Given the `REVOKE`s that a stop couldn't save, the names that it works out are exactly the holders of those badges that still work in what's saved.
- A new check of a working badge, from a keypad whose clock is right, is admitted exactly when its holder is due. That means that they're invited, or that the owner is at home and they're working a shift, covering one or eligible to.
- While the owner is away, such a check is only admitted by an invitation, and is nobody's arrival.

**Shifts, backups and arrivals**

- A shift is there on just its weekdays or its one date, and never on a date that's cancelled. It has its usual hours unless that date's were changed, and runs from the first moment that the clocks reach its start to the first that they reach its end, overnight and however they change.
- It's its usual assistant's unless that date was handed over. Its backups are the owner's, in his order, less its own assistant and those with no working badge.
- Each of those backups becomes eligible exactly at their turn while nobody has arrived, and never ahead of one who's earlier in the list.
- While the owner is at home, an assistant who's let in is noted on each of their shifts that's due, and a backup who's let in to cover is noted on one. A check changes nothing else in the schedule, and no badge, swap, invitation or absence. An arrival counts only while its badge works.
- Once an absence ends, the arrivals before it stop counting, and the turns go from the return that was saved or the shift's start, whichever is later. This is proved of returns that aren't in the same millisecond or repeated hour.
- No command makes anyone count as having come for a shift that's already in the schedule and isn't over, except that a backup who's covering it has arrived if it's handed to them. Changing the backups takes away no arrival but that of a backup who's taken off the list.
- `DROP` takes a shift out of the schedule, and the door only finds shifts that are in it. A new shift only ever displaces an extra one that's over.

**Commands and swaps**

- Only the keypad can ask for a check. Of the commands that change something, only a proposal is run for a sender who isn't the owner.
- A rejected command changes no badge, shift, swap, invitation or absence. An accepted one changes only its own kind of those, except that `APPROVE` changes the schedule as well as the swaps. So proposing or declining a swap changes nothing that the door reads.
- An accepted shift, list of backups or invitation is stored as it was given.
- `CANCEL` and `RESTORE` go through exactly when the shift begins on that date and isn't over. They and `HOURS` each set that one thing for that one date, and nothing else does. `CANCEL` stops its arrivals counting, as does `HOURS` exactly when the new start is over 15 minutes ahead, and no command puts one back.
- An accepted `AWAY` adds just its period, less what's past, and an accepted `BACK` ends or withdraws just its absence.
- A proposal is kept with the dates and people that it named, and its number never comes to mean another.
- An approval goes through exactly when each of its shifts is unfinished, not cancelled and in the same hands, and each taker has a working badge. It then hands those dates to those people, both halves of a trade, and changes no other date. Nothing else hands one over.
- A swap is only turned down as cancelled if one of its dates is cancelled and isn't over, and only as not beginning on that date or over if that's true of one.

**Unlocking times**

- `HOLD` goes through exactly when its badge is the owner's or one that works, and sets that badge's time and no other's. No other command and no check changes a time, so only the owner can, and a new badge starts at 30 seconds.
- `HOLD` changes nothing that decides who gets in. The same badges work for the same people, each shift has the same assistant, backups and turns, and the invitations and absences stay as they were.
- A new check that's admitted unlocks for exactly the time that the server looked up for its badge, whatever the reason for admitting it.

**Repeats**

- A decided check is recorded. While that record is kept, a repeat changes nothing, and can only unlock until the first copy's time, whatever `HOLD` has set since.
- However the clocks are set, no answer unlocks for longer than its visit's time (at most 300 seconds), counted from its own request's timestamp. By the server's clock, that can be up to 10 seconds more.
- If the visit wasn't saved, the next copy still can't unlock past the first copy's time, even after a `HOLD`. That rests on memory, which holds the latest 1,000 requests and is lost in a restart.
- A new command is run once, and its answer is recorded. While that record is kept, a repeat runs nothing and gets that answer, whatever its timestamp.
- Neither record is changed or forgotten while its first copy's timestamp is within 10 seconds of the server's clock.

**The past**

- No command and no check changes, adds or removes the row of a shift that's over by the server's clock. That's of the row's hours, assistant, arrival, cover and earlier names, and whether it's cancelled or away. The listing and the door agree on when a shift ends, and all of a date's rows are found.
- Whoever is noted as having come has their name kept for that date, after those who came before, and once only. No other name is added, and no command or check takes one away, or the row that has it, even by `CANCEL` or `DROP`.
- A row shows each of its names as arrived, as cover or as earlier, unless it already has ten as earlier. Each of those came, and isn't one that it shows as there.
- Those names make no difference to who a shift admits, or to its backups' turns. Only a listing works out the rows of the past.

**Privacy**

- What the staff can list doesn't depend on the badges, the invitations, the list of absences or that of visits.

Three of these rules are also checked as each change is saved: that a badge stays revoked, that a swap's number keeps its meaning, and that a fresh request stays recorded.

## What's only tested

`stet test --thorough --scripts` tests the rest by examples, against a plain model over random weeks in which the clocks change, and on a simulated network and disk. None of the following is proved.

**Requests and replies**

- Datagrams are read, their signatures checked, their commands parsed and their replies sent, even when callers come at once.
- Listings and announcements have the right text, and no row is lost between pages.
- The staff are held to their pace. Their listings don't show who came, or after which absence, and their other replies give away only the rota and which names have a working badge.
- A repeated check is admitted or refused as the first copy was, and a request is remembered for longer than those 10 seconds.

**Commands and the door**

- A fair `HOURS`, `AWAY`, `BACK`, proposal or extra shift is accepted, and a finished extra shift counts as dropped.
- `BADGE` gives the badge to the person named, and a command for one shift or invitation leaves the others alone.
- A return is saved with its exact moment, and two in the same millisecond or repeated hour count in their order. Someone who had come before one counts again when they show their badge afterwards.
- The server looks up the right unlocking time for a badge. The owner's badge and those in older data start with 30 seconds, and he keeps his time through a change of number.
- A row is right in the first place, its earlier names are in order, and a dropped date's row says ` cancelled`.

**Saving**

- A confirmed change survives a power failure, and data from an older build opens.
- The door has a thread of its own, and answers in time when the disk is slow or fails. It warns that a visit wasn't saved, and a visit is listed with the answer that was sent, but for the exception in the limits above.
- An unsaved `REVOKE` is kept until it's saved, and stops a check that's already waiting for the disk. A stop tries to save it, and prints its holder's name if it can't.

These scripts run the built server. The last three need strace.

| Script | What it does |
|-|-|
| test/run.py | It fills the tables, sends junk, and kills and restarts the server. |
| test/full_memory.py | It fills the memory, and checks that the owner is warned, and can still shut people out and let them back in. |
| test/failing_disk.py | It revokes 10,000 badges while the server can't write. |
| test/staff_flood.py | It checks that a flood from the staff stops neither the owner nor the door. |
| test/late_replies.py | It delays the answers to `send`. |
| test/stopping.py | It stops the server while `REVOKE`s are waiting. |
| test/stuck_disk.py | It hangs each kind of call on the disk. |
| slow/first_rewrite.py | It slows the rewrite that follows a start. This one takes minutes, and has to be run by hand. |

## The code

NOTES.md has the rules that must always hold and the finer ones, and AGENTS.md says where a test goes. These modules are in src/.

| Job | Modules |
|-|-|
| Talking | **serve** answers datagrams, which **wire** signs and **protocol** parses. **allowance** limits the staff's pace, **rejection** has every `ERR`, and **client** is `send`. |
| Deciding a check | **door** decides from **badges**, **schedule**, **duty**, **invitations** and **absences**. **knocks** remembers when each check was first sent, and its badge's time then. |
| The schedule | **schedule** has the shifts and their hours. Its parts have the owner's changes (**rota**), who has come (**arrivals**), whom a date admits (**duties**), and the record that only listings read (**past**). |
| Other requests | **commands** and **swaps** make changes, and **effects** says what each command is proved to do. **listings** reads, and **timesheet** works out who came on a date. |
| Saving | **state** is what's saved, and **saver** changes it on another core. **revoker** keeps and retries the `REVOKE`s that aren't saved yet, and **revocations** runs them ahead of checks and commands. |
