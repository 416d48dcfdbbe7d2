# nightjobs

Watches what a scheduler on Linux really runs, and sets that beside its timetable. It shows late
and missed starts, jobs that overlapped, the delays that spread from them and how long each job
takes, and which jobs started before what they need was done, or weren't done in time. Then it
proposes later start times that would have avoided the collisions.

Build it with `stet release -o out/nightjobs`.

## Watching

    nightjobs launch --journal nights cron -f      # starts the scheduler, which must stay in the foreground
    nightjobs attach --journal nights "$pid"       # or watches one that's already running

Each child of the scheduler begins a run, which lasts until its last known descendant ends. The
observer looks in /proc twice a second (`--every 100ms` is closer), so **a job that's shorter than
that may go unseen, and be reported as missed.** It stops when the scheduler and its runs have
ended, or at SIGINT, SIGTERM or SIGHUP, which leave them running. It never signals them.

A launched scheduler shares the observer's standard output and standard error, unless the stream is
a pipe, named or not, or a socket, whose reader could end with the observer. It then goes to
`scheduler.log` in the journal's folder, which is private and is only ever added to. `launch` names
that file on standard error, and if it can't be opened, exits with 1 and doesn't start the
scheduler. Under systemd the streams are usually sockets, so look there for the scheduler's output.

Prefer `launch`, since the kernel then hands the observer every orphan. **`attach` usually doesn't
see a job that's started in the background, as by a crontab line that ends in `&`, and reports it as
missed, however long it runs.** The line's shell comes and goes between two looks, and after that
nothing leads from the job to the scheduler. The same goes for a short script that ends in
`nohup job &`. Use `launch`, or drop the `&`, or end the line with `& wait`. `attach` also loses a
daemon that leaves both its parent and its session between two looks, so that its run seems to end
early.

A new observer on the same journal and boot, by `attach` or `launch`, takes over every living
process that the last one knew to be in a run, even if that one was killed. Each stays in its run,
its later descendants join it, and the observer waits for them. The restart is still a break in the
watch. Those processes are listed in the small file `handover` in the journal's folder, and if it's
missing or damaged, watching starts afresh. **A daemon that no observer saw is still lost,** such as
one that began and left its parent and its session while none was running, so its run seems to end
early.

Run the observer as root if /proc hides other users' processes.

The journal grows by about 60 MB a year. It holds the jobs' command lines in full, so its folder is
private, and a job that runs many long ones, as `xargs` does, can add far more than that.

## The timetable

```json
{"jobs": [
  {"name": "update", "schedule": "0 1 * * *", "commands": ["update"]},
  {"name": "extract", "schedule": "0 2 * * *", "commands": ["extract"], "apart_from": ["update"]},
  {"name": "notices", "schedule": "0 3 * * *", "commands": ["notices"], "apart_from": ["extract"]},
  {"name": "backup", "schedule": "0 4 * * sun", "commands": ["backup"], "max_move": "0s"}
]}
```

| Field | Meaning |
|-|-|
| `schedule` | Five fields as in a crontab, on the machine's clock, or in the zone that TZ names |
| `commands` | Whole words that mark the job in a command line. `update --full` matches `/opt/bin/update --full`. List its daemons too |
| `apart_from` | Jobs that it mustn't overlap. That goes both ways, and no job should overlap itself |
| `needs` | Jobs that have to be done first, as in `["update"]`. It's kept apart from them too. They can't form a circle |
| `finish_by` | When it has to be done, as HH:MM on the schedule's clock, such as `"06:30"` |
| `max_move` | How much later a proposal may start it, 6h by default |
| `grace`, beside `jobs` | A start this close to its slot is on time, 2m by default |
| `max_late`, beside `jobs` | A start later than this isn't the slot's, 6h by default |

## Reading the nights

    nightjobs report --journal nights --timetable timetable.json
    nightjobs propose --journal nights --timetable timetable.json --margin 5m

Both work while the observer runs. After you change the timetable, leave out the older nights with
`--since 2027-01-05`. The runs that it keeps have the same slots as without it. Here's part of a
[report](test/expected/report.txt), and its proposal:

    Night of 2027-01-04
      job      due    started   ran for
      update   01:00  01:00:00  1h19m
      extract  02:00  02:00:00  29m
      notices  03:00  -         -        missed

    Overlaps
      2027-01-05 02:00:00  update and extract  certain, for at least 19m

    Delays, by the run that they seem to have spread from
      2027-01-06 01:00:00  update ran for 1h39m
                             extract started 41m late, just after update ended
                             notices started 17m late, just after extract ended

    Later start times, from the runs of 2 nights
      extract  45m later  02:00 -> 02:45
      notices  25m later  03:00 -> 03:25

An overlap is *certain* if both jobs were seen alive at one instant, and *possible* if one ended and
the other began between two looks. A start is *missed* only if the observer was watching for all of
the time in which it could have come.

A proposal replays a move as elapsed time, so it may not hold on a night when the clocks go forward
or back. If it recorded a moved job on such a night, and the clocks changed between the job's old
and new times or skipped the old one, it says so under "Before you change the timetable". On such a
night the job may also start too soon, or miss its deadline. Such a move isn't refused.

### What a proposal allows for

- **Queues.** It takes it that waiting runs start in the order that they come due, and that a run
  waited for every run ahead of it in its chain of delays that ended after its slot. So a move can
  cost a job its place.
- **Late starts that no replayed run explains,** as behind a launcher, an extra run or a run that's
  no job's. If the job is moved, that run may start anywhere from its new slot until as late after
  that as it was. If not, it stays as recorded.
- **Unwatched slots.** Two jobs aren't called clear if a move would bring an unwatched slot of one,
  at its median length, against a recorded run of the other. Such slots alone cause no move.
- **Doing nothing.** For each pair of jobs, it counts the nights on which they'd collide, one would
  wait for the other, or one would start too soon. The total is never more than with no moves, and
  a move is dropped if that's allowed and lowers it.

### Needs and deadlines

A slot's *source* is the needed job's latest slot at or before it, on any day. Its *deadline* is the
first `finish_by` after it. Extra runs have neither, and are nobody's source. The report has each of
these sections if some job has its field:

    Started too soon
      2027-01-05 02:00:00  extract  before update had ended
      2027-01-06 02:00:00  extract  with no run of update

    Not done in time
      2027-01-05 06:30:00  print  at least 12m over
      2027-01-06 06:30:00  print  no run

A run started too soon if its source's run was seen alive at the look that first saw it, or later.
One that was seen after its deadline is over by the time to its last sighting. A slot with no run
only counts if it was watched, unbroken, from its window's start until the row's time or the
window's end.

A proposal also seeks times at which each run starts once its source is over, and is over by its
deadline, with the margin in both. Sources and deadlines stay those of the old slots. It allows no
move that makes any run too soon or late, or more so than it was, however far down the chain. So a
collision may have to stay, and a job may have to follow its source without getting clear. What
would remain follows the collisions:

    Needs and deadlines that wouldn't be met
      extract would start before update is done, on 2 nights
      print would run past 06:30, on 1 night

The proposal lists a run as too soon even if the scheduler would make it wait for its source, since
it seeks times that work without waiting. The report goes by the real start.

In any timetable, a job that can't get clear takes the smallest allowed move that leaves it
colliding or too soon on the fewest nights, unless that move is then dropped.

### Setting a bad night aside

If you know why a night went wrong, and it won't happen again, give either command
`--except 2027-02-13,2027-03-01`, with the dates that head the nights' tables. The output then
begins with them, so that a printed copy shows what was left out:

    Nights set aside
      2027-02-13
      2027-03-01

Such a night has no table. Its runs, extra runs, missed starts and runs that are no job's are left
out of every other section, and the proposal is worked out without it. "Watched" stays as it is. If
the trouble went on past noon and held up the next night's jobs, those are still late, so you may
want to set that night aside too.

It works together with `--since`. A date that's before that, or that the journal doesn't reach, is
listed and changes nothing else, except that it does set aside a run of that night which `--since`
kept because it was still going. An item that's empty or isn't a real date exits with 2.

### Exit codes

The exit code is 0 whatever is found, 1 for a failure and 2 for a wrong command line. `launch`
passes on the code of a scheduler that has ended.

## Limits

- **Very short jobs.** One that begins and ends between two looks may be reported as missed.
- **`&` under `attach`.** A job that's started in the background is usually missed, as said above.
- **`flock`.** A job that waits inside its run is alive, so that's an overlap and not a late start.
- **Several jobs in one script.** They're one run, of the first whose command is seen.
- **A line with two jobs.** It's one run, of the job with the longer phrase, wherever that comes in
  the line. So `update && extract --full` is extract's if that's its phrase, and update is called
  missed. If the phrases are as long, it's the first whose own process is seen.
- **A scheduler that adopts orphans,** as a container's first process does. A daemon that wasn't seen
  with its launcher looks like a new child, so it's an extra run that overlaps its own launcher.
- **A pool of workers.** A long-lived worker is one endless run. And a job that once waited for
  another is kept apart from it on every night, which can cause needless moves, or leave none.
- **Setting the machine's clock.** A proposal doesn't see a collision across that, though the report
  does.
- **Don't rotate the journal.** A run's commands are written once, so a run is no job's if that line
  is damaged or in an older file.
- **Queues that were never seen aren't foreseen.** Two runs only hold each other up in a proposal if
  one was seen to wait for the other on that night. A new wait could cost a deadline unlisted.
- **A job with no known length,** as none of its runs was seen to its end. Its unwatched slots aren't
  allowed for, and its missed starts get only a second of room. There's no warning, so a move may be
  called clear of it wrongly.
- **A need of a job with no recorded run** doesn't count. Its source may be moved past it, with only
  a warning of the new order.
- **A start-up script that leaves a service running and then execs `launch`.** The observer is handed
  that service's orphans, and counts them as runs though they're strangers.
- **An observer that the scheduler starts** through a shell takes that shell for a run. It then
  outlives the scheduler, and locks the next observer out until you stop it.
- **A hang that's set aside** still counts against the next night, if it made a run late there.
- **A wait beyond `max_late`** makes an extra run, and its slot has "no run" at its deadline. If it
  starts after noon, setting the bad night aside leaves it in.
- **A file's name can mark a job.** `cat /var/log/update` is taken for update.
- **A job that's skipped for one due in the same minute,** as by `flock -n`, is missed with no cause,
  and gets no move.
- **A queued run that starts near its job's next slot** takes that slot. Its own is then missed, and
  the next run is extra.
- **A run just after the watch begins** may be called late for a slot that wasn't watched, and count
  in the durations.
- **`propose` has no time limit.** It searches again whenever a wait needs more room, so queues that
  it can't clear are slow. Three years of one with 40 jobs take about 6 s.

## What's proved

The proofs of the report and the proposal start from the journal's lines once they've been read, and
end before the results are put into words. Two options narrow what they cover:

- With `--since`, they're about the runs that are left. It's proved that leaving the others out
  changes no slot. It's only tested that the shorter "Watched" changes none either.
- With `--except`, what's proved of overlaps, needs, deadlines and proposals is about the nights
  that are left.

1. **Slots.** No two runs of a job are given the same slot, no slot is both filled and missed, and
   each start is within its slot's window. Of the pairings that keep a job's runs in the order of
   their slots, none scores higher, and a start scores more if it's closer or on time. A slot isn't
   missed while an extra run of its job began within its window, unless pairing them would break
   that order. That a job's list of slots has no time twice is checked on every call. That it has
   the right times is only tested, and so are telling which job a run is, and that the report has
   every pair of the best pairing.
2. **Lengths.** While one observer runs, a process that's known to be in a run stays in it for as
   long as it's alive, whatever becomes of its launcher, and no dead process keeps a run going. No
   run that a line lists is lost, unless it's no job's. A run lasts until the last line that lists
   it or an orphan that it has taken in, by a clock that nobody sets. For a restart, it's proved
   that the handover's contents read back as they were written, that another boot's aren't used, and
   that following begins with just the processes that it's given, less the observer itself, each in
   its run. That the file is saved in time and passed on, and that damage is noticed, are only
   tested. So are finding the descendants and no strangers, listing the members' runs in each look
   and choosing the run that an orphan joins.
3. **Overlaps.** An overlap is only called certain if one line of the journal lists both jobs, even
   across a break or after a handover to an orphan. None that was seen is left out, for jobs that
   must be apart. That a line's runs were alive at one instant, which jobs must be apart, the
   possible overlaps and the overlaps' lengths are only tested.
4. **Misses.** A start is only called missed if all of its window lies in a stretch of lines with no
   break, that had a living scheduler until its last. The observer marks a break at a stall or a
   change to the clock, and only leaves out a look that has the same runs as the one before. The
   breaks at a failure, a restart or a lost line, and that every miss is found, are only tested.
5. **Proposals.** No move is negative or beyond `max_move`. In the replay (see below), two runs that
   must be apart don't overlap, unless their jobs are under "Collisions that would remain". That list
   is worked out from the final moves on every call. Each run that has a slot is replayed whole,
   with the margin, and one that started on time is replayed from its recorded start plus its move.
   The count of bad nights is no higher than with no moves, or with any one move dropped, where
   those are allowed. That's checked on every call. It's only tested that the count itself is right,
   that no moves are always allowed, and that the search finds small moves that work. A listed
   collision may be one that a move has caused, in exchange for at least as many others.
6. **No harm.** The compiler checks that the program has no call that sends a signal (package.stet),
   and never owns a child, which would be killed when it's dropped. It's proved that a launched
   scheduler gets its own session and no signal at the observer's death, and that each of its output
   streams is either added to a file or was found to be neither a pipe nor a socket. Telling those
   from other streams is only tested. So is that the kernel then leaves the scheduler alone, by
   interrupting, killing and failing a real observer.
7. **Needs and deadlines in the report.** A run is said to have started too soon just if its source's
   run was seen in its first look or a later one, or that slot is shown with no run and was watched
   as said above. A job is said to be over just if its run's last line is after the deadline, and by
   that much, and to have "no run" just if such a slot was watched. Finding a slot's source and
   deadline in the calendar is only tested, and so is the order of the rows.
8. **Needs and deadlines in a proposal.** In the replay, each run starts once its source's run is
   over, if one was recorded. Or else that need is listed, and is no further from being met than it
   was. Likewise each run is over by its deadline, or else that's listed and it ends no later than
   it did. The margin counts in both. This is checked on every call, and the search goes on until it
   holds. It's only tested that nothing else is listed, that the nights are counted rightly, and
   that the search ends and finds the move with the fewest bad nights.
9. **Nights set aside.** No run of such a night counts in a duration, and the proposal is given none
   of its runs or missed starts. The other nights keep all of theirs, with the same slots and
   lengths. It's only tested which night a time falls in, that the dates are read and passed on, and
   that the report's other sections leave the night out.

**What's proved of a proposal holds in its replay of the recorded nights.** It isn't proved that a
scheduler would do the same. It's only tested which runs were held up, when a queued or an
unexplained late run would start after the moves, that unwatched slots are allowed for, and that
missed starts are given room and count in needs and deadlines. Extra runs aren't replayed, and nor
is a change to the clock or to summer time.

Everything else is only tested: reading /proc, writing and reading the journal's text, what `--since`
leaves out, the blame for delays, the ranges of durations and the wording. Nothing proves that the
program can't panic. The scripts in test/ use real processes, signals and orphans, and three years of
a journal, which takes about a second to read. They use shell scripts in place of cron.
