# Reviews

## 2027-01-07, of 41d95f3

Four bugs, none of them in `--except`.

### What I tried
- 30,000 drawn timetables, under schedulers that start on time, wait, skip, or run one job at a
  time. I ran each one's nights again at the proposed times, and compared `--except` with a journal
  that lacks those nights. The two always agreed.
- 60,000 rougher journals, with hourly jobs, extra runs, breaks and changes to summer time. None
  panicked, and one led to bug 4.
- Odd dates, hangs that go past noon, `--since` with `--except`, an empty timetable, schedules that
  never come due, and control characters in commands.
- Real processes: a daemon, a killed and restarted observer, two observers at once, and a journal
  that's cut short, moved while in use, doubled or reached through a link.

### Bugs, worst first
All are with TZ=UTC and an unbroken watch. Each job's command is its name, and fields that aren't
given have their defaults.

**1. A proposal makes a job miss a deadline that it met, and says that all is well.** The scheduler
runs one job at a time, in the order that they came due. On 2027-01-05:

| Job | Schedule | Other fields | Ran |
|-|-|-|-|
| update | `0 1 * * *` | | 01:00 to 02:30 |
| extract | `20 1 * * *` | `"finish_by": "03:15"` | 02:30 to 03:00 |
| notices | `30 1 * * *` | | 03:00 to 03:50 |

- *It did:* `report` traces both delays to update. `propose` moves only extract, `01:20 -> 02:30`,
  and has "none" for collisions and for deadlines, with no warning. But notices is then first in the
  queue, and runs from 02:30 to 03:20, so extract runs until 03:50. A report of that night has it
  about 35m over.
- *Right:* times at which extract is still done by 03:15, such as 02:30 with notices at 03:00, or no
  moves. By rule 8 in NOTES.md, a proposal never causes a missed deadline.
- A deadline got worse in 190 of about 7,500 drawn cases with such a scheduler. It did in 16 of as
  many where a job waits only for those that it's kept apart from.

**2. A proposal turns a collision on one night into a collision on all 90.** For 90 nights from
2027-01-04:

| Job | Schedule | Other fields | Ran, always starting on time |
|-|-|-|-|
| update | `0 1 * * *` | `"max_move": "0s"` | 40m, but 2h10m on one night |
| extract | `0 2 * * *` | `"apart_from": ["update"], "finish_by": "04:00"` | 30m |
| print | `0 3 * * *` | `"apart_from": ["extract"], "finish_by": "04:00"` | 45m |

- *It did:* `report` has one overlap. `propose` moves extract, `02:00 -> 03:10`, which is inside
  print's run on every night. A report of the nights at those times has 90 certain overlaps. The
  proposal warns of the new order, and lists "extract and print" under "Collisions that would
  remain", though those two had never collided. It doesn't say on how many nights.
- *Right:* no moves, with "update and extract" as the collision that remains. Proposals are for
  avoiding collisions (SPEC.md), and the owner's ticket on needs says "One bad night shouldn't
  forfeit the rest". NOTES.md allows that a better arrangement may be missed, but this one is far
  worse than doing nothing.

**3. `--since` gives an extra run a slot that another run had filled.** update is `0 9 * * *`, and
takes 1h. extract is `0 13 * * *`, is apart from update, and takes 20m. Both start on time on
2027-01-05, 06 and 07. On the 5th, update is run again from 12:30 to 15:30.

- *It did:* without the option, that's an extra run, update's longest is 1h, and nothing moves. With
  `--since 2027-01-05`, there's a "Night of 2027-01-04" in which update started at 12:30, "3h30m
  late". Its longest is then 3h, and `propose` moves it, `09:00 -> 09:50`.
- *Right:* it's still an extra run of the night of the 5th, with no move. The journal shows that the
  09:00 slot was filled on time, and by NOTES.md, extra runs count in no duration.

**4. `propose` takes minutes on four hourly jobs with one overrun.** The scheduler runs one job at a
time, in the order that they came due, from noon on 2027-01-04. j0, j1, j2 and j3 are due at 10, 15,
40 and 50 past each hour, and take 2m, 10m, 10m and 2m. j1 needs j0, and j2 needs j3. Just once, at
01:40 on the first night, j2 takes 90m.

- *It did:* `propose --margin 5m` took 1.3 s on 2 nights, 49 s on 90, and 210 s on 365. A drawn
  journal of 149 runs, with a `max_move` of 24h, hadn't finished when I stopped it at 200 s.
- *Right:* about a second. The same year takes under 0.3 s with no margin, or with that night set
  aside.

### Gaps for the owner to decide
I saw each of these, and each follows the rules as they're written. The limits that the owner has
already accepted aren't repeated.

- **Should a hang that's set aside still count against the next night?** update hangs for 26h, and
  the next night's extract waits for it. With the first night set aside, extract is late with no
  cause shown, and the proposal still moves backup by 31m to avoid that late run.
- **Should a proposal warn that it doesn't know a job's length?** extract was missed on one night,
  and its only run, of 30m, is on a night that's set aside. It's moved to 02:50, and print, which
  needs it, stays at 03:00, with no need listed. Without `--except`, print moves to 03:20.
- **Should a need count if its job has no recorded run?** A monthly print at 03:00 needs extract,
  and can't move. The proposal moves extract from 02:00 to 03:30, and lists no unmet need. It only
  warns of the new order.
- **Should a job that waits beyond `max_late` be said to have "no run"?** Behind a 7h hang, the
  02:00 extract ran from 08:10 to 08:30. That's an extra run, so "Not done in time" has "no run" at
  its 10:00 deadline. If such a run starts after noon, setting the bad night aside leaves it in.
- **Should a file's name mark a job?** A shell line that only ran `cat /var/log/update` was taken
  for update. It got the slot, and extract was said to have overlapped it for certain.

## 2027-01-07, of 9b3e433

Five more bugs. The code hasn't changed since the review above, so its four are still open.

### What I tried
- Proposals for what that review's schedulers lacked: workers that outlive their launcher, waits
  behind runs that are no job's, and a watch that covers only the night.
- 3,000 drawn timetables, with weekly and monthly jobs, in six zones, mostly across a change of the
  clocks. I compared "Started too soon" and "Not done in time" with a model of my own, and all
  63,851 rows agreed. Also odd forms of TZ and of a schedule.
- A year of two jobs that run every minute (11 s to propose), a year with 17,520 breaks (5 s), and
  720 hung runs that pile up (under 1 s).
- Real processes: what a launched scheduler inherits, `nohup`, 1,500 runs at once, command lines of
  1 MB that aren't UTF-8, `flock -n`, an observer that the scheduler starts, and one that has other
  children. The machine has no cron, so the schedulers were scripts.

### Bugs, worst first
All are with TZ=UTC. Each job's command is its name, and fields that aren't given have their
defaults.

**1. A proposal says that a collision is gone, though its new time changes nothing.** The scheduler
starts a job once the process that it started before has exited. update is `0 1 * * *`. Its launcher
exits at 02:30, and leaves a worker until 02:50. extract is `0 2 * * *`, is apart from update, and
takes 30m. So on each of three nights it starts at 02:30, and overlaps the worker for 20m.

- *It did:* `report` has the overlaps, but no cause for the delay. `propose` moves extract,
  `02:00 -> 02:20`, with "none" for collisions and no warning. At 02:20 extract still waits until
  02:30, and overlaps for the same 20m. Given those nights, it proposes `02:20 -> 02:40`, which is
  still too early. Real processes did the same, on a scale of minutes.
- *Right:* 02:50, or the collision listed. By rule 5 in NOTES.md, times that are said to work would
  have avoided the recorded collisions, and SPEC.md names children that outlive their launcher.
- It's the same behind a run that's no job's. extract is due at 02:00, waits for logrotate until
  02:40, and takes 20m. backup is apart from it, can't move, and runs from 02:30 to 03:10. The
  proposal is `02:00 -> 02:30`, with no collision listed, where 03:10 is needed.

**2. An hourly job is moved by hours, and said to be clear of a job that it still runs into.** update
is `0 1 * * *`, and takes 90m. sync is `0 * * * *`, is apart from update, and takes 5m. Both start on
time. The observer runs from 21:50 to 07:30, on one night or on five.

- *It did:* `propose` has sync "4h30m later", with "none" for collisions. It only warns of the new
  order. Its own list has `21:00 -> 01:30 the next day`, which is inside update's run, and a report
  of the night at those times has a certain overlap. If update takes 2h, the cure is "5h00m later",
  which is the very same schedule.
- *Right:* "update and sync" under "Collisions that would remain", by rule 5. No hourly schedule
  leaves a gap of 90m. It does say so for 90 nights of unbroken watch.

**3. A stranger's process is counted as a run, and given a job's slot.** A start-up script leaves
another service running, and then becomes the observer. Here that service starts extract, as a
person might through sshd. update and extract are both due now, and are apart, and each sleeps for
as many seconds as it's given.

    sh -c 'sleep 1; setsid sh -c "bin/extract 6 &"; sleep 1' &
    exec nightjobs launch --journal nights sh -c 'bin/update 3; exit'

- *It did:* the report has extract on time, and a certain overlap with update. `propose` moves
  extract, and the observer waited for it to end. But the scheduler never started extract.
- *Right:* no run of extract, no overlap and no move. By rule 7, no stranger's process is ever
  counted in a run, and README.md's limits have no such exception.

**4. An observer that the scheduler started never stops, and locks out the next one.** The scheduler
runs this line through `sh -c`, as for an `@reboot` entry, and exits 2 s later. It has no other job.

    nightjobs attach --journal nights "$scheduler_pid" > log 2>&1; echo $? > code

- *It did:* the observer records its own shell as a run, and waits for it, while the shell waits for
  the observer. It printed nothing, and ran until I sent it SIGTERM. Meanwhile a new observer on
  that journal exits with 1, "another observer is using". So once the scheduler has been restarted,
  no start is watched until someone notices.
- *Right:* it stops when the scheduler and the real jobs have ended, as README.md says.

**5. A line with two jobs is given to the second, and the first is called missed.** update has the
command `update`, and extract, which is due at another time, has `extract --full`. At update's slot,
the scheduler runs `sh -c 'bin/update 5 && bin/extract --full'`.

- *It did:* update is "missed", though the journal has its process, and the run is an extra run of
  extract. So it counts in no duration, and the proposal is "from the runs of 0 nights".
- *Right:* a run of update, on time. README.md says of several jobs in one script, "They're one run,
  of the first", and that's the limit that the owner accepted. NOTES.md's "The phrase with the most
  words wins" gives what the program did, so the two disagree here.

### Gaps for the owner to decide
I saw each of these, and each follows the rules as they're written.

- **Should a job that's skipped for one due in the same minute count as a collision?** update and
  extract are both due at 01:00, are apart, and share a lock by `flock -n`. update takes it at
  01:00:01, so extract is missed every night. As update wasn't alive at 01:00:00, the report gives no
  cause, and the proposal has no moves and "none" for collisions.
- **Should a queued run take the next slot, just because it starts near it?** An hourly sync of 10m
  waits for update until 02:00:32, and its 02:00 run follows at 02:10:33. Both ran, yet 01:00 is
  "missed", 02:00 is on time, and the second is an extra run.
- **Should a run be called late for a slot that wasn't watched?** A run that begins just after the
  observer does is given a slot from before the watch, up to `max_late` ago. It's shown as late, and
  counts in the durations, though the slot's real run may have come and gone unseen.
