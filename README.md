# nightjobs

nightjobs is for people who run nightly batch jobs on Linux, from a timetable that the jobs may have
outgrown. It watches what the scheduler really runs, and writes that down in a journal. Its report
sets the journal beside the timetable. That shows late and missed starts, jobs that overlapped, the
delays that spread from them and how long each job takes. It also shows the jobs that started before
what they need was done, or weren't done in time. The program can then propose later start times
that would have avoided the collisions. It never changes the timetable or stops a job.

## Try it

The folder [sample](sample) has a timetable of three jobs, and a journal of two nights. The update
is due at 01:00, the extract at 02:00 and the notices at 03:00, and each mustn't overlap the one
before it. Build the program from the top of the checkout:

    stet build

Then ask for a report. The sample's schedules are in UTC, so `TZ=UTC` makes these commands print the
same wherever you are.

    $ TZ=UTC tmp/main report --journal sample/nights --timetable sample/timetable.json
    Watched
      2027-01-05 00:00:00 to 2027-01-06 11:00:00

    Night of 2027-01-04
      job      due    started   ran for
      update   01:00  01:00:00  1h20m
      extract  02:00  02:00:00  30m
      notices  03:00  -         -        missed

    Night of 2027-01-05
      job      due    started   ran for
      update   01:00  01:00:00  1h40m
      extract  02:00  02:41:00  35m      41m late
      notices  03:00  03:17:00  10m      17m late

    Overlaps
      2027-01-05 02:00:00  update and extract  certain, for at least 20m

    Delays, by the run that they seem to have spread from
      2027-01-06 01:00:00  update ran for 1h40m
                             extract started 41m late, just after update ended
                             notices started 17m late, just after extract ended

    Durations
      job      whole runs  shortest  median  longest
      update   2           1h20m     1h40m   1h40m01s
      extract  2           30m       35m     35m01s
      notices  1           10m       10m     10m01s

A night runs from noon to noon, and has its evening's date. On the first night, the update was still
going when the extract started, and the notices never ran. On the second, the extract waited for the
update, which made the notices late too. Now ask for better times, with five minutes left free after
each run:

    $ TZ=UTC tmp/main propose --journal sample/nights --timetable sample/timetable.json --margin 5m
    Later start times, from the runs of 2 nights
      extract  46m later  02:00 -> 02:46
      notices  27m later  03:00 -> 03:27

    Collisions that would remain
      none

To use it on your own jobs, build a release with `stet release -o out/nightjobs`. Let it
[watch](#watching) your scheduler for some nights, write [the timetable](#the-timetable), and then
[read the nights](#reading-the-nights). Before you rely on an answer, see its [limits](#limits), and
[what's proved and what's only tested](#whats-proved-and-whats-only-tested).

## Watching

The observer is the part of the program that writes the journal. There are two ways to start it:

    nightjobs launch --journal nights cron -f      # starts the scheduler, which must stay in the foreground
    nightjobs attach --journal nights "$pid"       # or watches one that's already running

Each child of the scheduler begins a run, which lasts until its last known descendant ends. The
observer looks in /proc twice a second (`--every 100ms` is closer), so **a job that's shorter than
that may go unseen, and be reported as missed.** It stops when the scheduler and its runs have
ended, or at SIGINT, SIGTERM or SIGHUP, which leave them running. It never signals them.

Prefer `launch`, since the kernel then hands the observer every orphan. **`attach` usually doesn't
see a job that's started in the background, as by a crontab line that ends in `&`, and reports it as
missed, however long it runs.** The line's shell comes and goes between two looks, and after that
nothing leads from the job to the scheduler. The same goes for a short script that ends in
`nohup job &`. Use `launch`, or drop the `&`, or end the line with `& wait`. `attach` also loses a
daemon that leaves both its parent and its session between two looks, so that its run seems to end
early.

Run the observer as root if /proc hides other users' processes.

The journal grows by about 60 MB a year. It holds the jobs' command lines in full, so its folder is
private, and a job that runs many long ones, as `xargs` does, can add far more than that.

### The scheduler's output

A launched scheduler shares the observer's standard output and standard error, unless the stream is
a pipe, named or not, or a socket, whose reader could end with the observer. It then goes to
`scheduler.log` in the journal's folder, which is private and is only ever added to. `launch` names
that file on standard error, and if it can't be opened, exits with 1 and doesn't start the
scheduler. Under systemd the streams are usually sockets, so look there for the scheduler's output.

### Restarting the observer

A new observer on the same journal and boot, by `attach` or `launch`, takes over every living
process that the last one knew to be in a run, even if that one was killed. Each stays in its run,
its later descendants join it, and the observer waits for them. The restart is still a break in the
watch. Those processes are listed in the small file `handover` in the journal's folder, and if it's
missing or damaged, watching starts afresh. **A daemon that no observer saw is still lost,** such as
one that began and left its parent and its session while none was running, so its run seems to end
early.

## The timetable

The timetable is a JSON file that says when each job is due, and how to tell it by its command.

```json
{"jobs": [
  {"name": "update", "schedule": "0 1 * * *", "commands": ["update"]},
  {"name": "extract", "schedule": "0 2 * * *", "commands": ["extract"], "apart_from": ["update"]},
  {"name": "notices", "schedule": "0 3 * * *", "commands": ["notices"], "apart_from": ["extract"]},
  {"name": "backup", "schedule": "0 4 * * sun", "commands": ["backup"], "max_move": "0s"}
]}
```

| Field | Meaning |
|-|-|
| `schedule` | Five fields as in a crontab, on the machine's clock, or in the zone that TZ names |
| `commands` | Whole words that mark the job in a command line. `update --full` matches `/opt/bin/update --full`. List its daemons too |
| `apart_from` | Jobs that it mustn't overlap. That goes both ways, and no job should overlap itself |
| `needs` | Jobs that have to be done first, as in `["update"]`. It's kept apart from them too. They can't form a circle |
| `finish_by` | When it has to be done, as HH:MM on the schedule's clock, such as `"06:30"` |
| `max_move` | How much later a proposal may start it, 6h by default |
| `grace`, beside `jobs` | A start this close to its slot is on time, 2m by default |
| `max_late`, beside `jobs` | A start later than this isn't the slot's, 6h by default |

## Reading the nights

    nightjobs report --journal nights --timetable timetable.json
    nightjobs propose --journal nights --timetable timetable.json --margin 5m

Both work while the observer runs. After you change the timetable, leave out the older nights with
`--since 2027-01-05`. The runs that it keeps have the same slots as without it.

Each time at which a job is due is a *slot*, and its *window* runs from `grace` before it to
`max_late` after it. Each run is paired with the slot that it most likely belongs to, and a run
that's left over is an *extra run*.

An overlap is *certain* if both jobs were seen alive at one instant, and *possible* if one ended and
the other began between two looks. A start is *missed* only if the observer was watching for all of
the time in which it could have come.

A proposal replays a move as elapsed time, so it may not hold on a night when the clocks go forward
or back. If it recorded a moved job on such a night, and the clocks changed between the job's old
and new times or skipped the old one, it says so under "Before you change the timetable". On such a
night the job may also start too soon, or miss its deadline. Such a move isn't refused.

### What a proposal allows for

- **Queues.** It takes it that waiting runs start in the order that they come due, and that a run
  waited for every run ahead of it in its chain of delays that ended after its slot. So a move can
  cost a job its place.
- **Late starts that no replayed run explains,** as behind a launcher, an extra run or a run that's
  no job's. If the job is moved, that run may start anywhere from its new slot until as late after
  that as it was. If not, it stays as recorded.
- **Unwatched slots.** Two jobs aren't called clear if a move would bring an unwatched slot of one,
  at its median length, against a recorded run of the other. Such slots alone cause no move.
- **Doing nothing.** For each pair of jobs, it counts the nights on which they'd collide, one would
  wait for the other, or one would start too soon. The total is never more than with no moves, and
  a move is dropped if that's allowed and lowers it.

**"Never worse than no moves" is about the replay of the recorded nights.** The replay only has the
queues that were seen. On a real night, a queue that was never seen can add waits, as well as cost a
deadline.

### Needs and deadlines

A slot's *source* is the needed job's latest slot at or before it, on any day. Its *deadline* is the
first `finish_by` after it. Extra runs have neither, and are nobody's source. The report has each of
these sections if some job has its field:

    Started too soon
      2027-01-05 02:00:00  extract  before update had ended
      2027-01-06 02:00:00  extract  with no run of update

    Not done in time
      2027-01-05 06:30:00  print  at least 12m over
      2027-01-06 06:30:00  print  no run

A run started too soon if its source's run was seen alive at the look that first saw it, or later.
One that was seen after its deadline is over by the time to its last sighting. A slot with no run
only counts if it was watched, unbroken, from its window's start until the row's time or the
window's end.

A proposal also seeks times at which each run starts once its source is over, and is over by its
deadline, with the margin in both. Sources and deadlines stay those of the old slots. It allows no
move that makes any run too soon or late, or more so than it was, however far down the chain. So a
collision may have to stay, and a job may have to follow its source without getting clear. What
would remain follows the collisions:

    Needs and deadlines that wouldn't be met
      extract would start before update is done, on 2 nights
      print would run past 06:30, on 1 night

The proposal lists a run as too soon even if the scheduler would make it wait for its source, since
it seeks times that work without waiting. The report goes by the real start.

In any timetable, a job that can't get clear takes the smallest allowed move that leaves it
colliding or too soon on the fewest nights, unless that move is then dropped.

### Setting a bad night aside

If you know why a night went wrong, and it won't happen again, give either command
`--except 2027-02-13,2027-03-01`, with the dates that head the nights' tables. The output then
begins with them, so that a printed copy shows what was left out:

    Nights set aside
      2027-02-13
      2027-03-01

Such a night has no table. Its runs, extra runs, missed starts and runs that are no job's are left
out of every other section, and the proposal is worked out without it. "Watched" stays as it is. If
the trouble went on past noon and held up the next night's jobs, those are still late, so you may
want to set that night aside too.

It works together with `--since`. A date that's before that, or that the journal doesn't reach, is
listed and changes nothing else, except that it does set aside a run of that night which `--since`
kept because it was still going. An item that's empty or isn't a real date exits with 2.

### Exit codes

The exit code is 0 whatever is found, 1 for a failure and 2 for a wrong command line. `launch`
passes on the code of a scheduler that has ended.

## Limits

### What the observer sees

- **Very short jobs.** One that begins and ends between two looks may be reported as missed.
- **`&` under `attach`.** A job that's started in the background is usually missed. See
  [Watching](#watching).
- **A scheduler that adopts orphans,** as a container's first process does. A daemon that wasn't seen
  with its launcher looks like a new child, so it's an extra run that overlaps its own launcher.
- **A pool of workers.** A long-lived worker is one endless run. And a job that once waited for
  another is kept apart from it on every night, which can cause needless moves, or leave none.
- **A start-up script that leaves a service running and then execs `launch`.** The observer is handed
  that service's orphans, and counts them as runs though they're strangers.
- **An observer that the scheduler starts** through a shell takes that shell for a run. It then
  outlives the scheduler, and locks the next observer out until you stop it.

### Which job a run belongs to

- **Several jobs in one script.** They're one run, of the first whose command is seen.
- **A line with two jobs.** It's one run, of the job with the longer phrase, wherever that comes in
  the line. So `update && extract --full` is extract's if that's its phrase, and update is called
  missed. If the phrases are as long, it's the first whose own process is seen.
- **A file's name can mark a job.** `cat /var/log/update` is taken for update.
- **Don't rotate the journal.** A run's commands are written once, so a run is no job's if that line
  is damaged or in an older file.

### Slots, overlaps and delays in the report

- **`flock`.** A job that waits inside its run is alive, so that's an overlap and not a late start.
- **A job that's skipped for one due in the same minute,** as by `flock -n`, is missed with no cause,
  and gets no move.
- **A wait beyond `max_late`** makes an extra run, and its slot has "no run" at its deadline. If it
  starts after noon, setting the bad night aside leaves it in.
- **A queued run that starts near its job's next slot** takes that slot. Its own is then missed, and
  the next run is extra.
- **A run just after the watch begins** may be called late for a slot that wasn't watched, and count
  in the durations.

### Proposals

- **Queues that were never seen aren't foreseen.** Two runs only hold each other up in a proposal if
  one was seen to wait for the other on that night. A queue that was never seen can add waits, as
  well as cost a deadline, and the proposal lists neither.
- **A job with no known length,** as none of its runs was seen to its end. Its unwatched slots aren't
  allowed for, and its missed starts get only a second of room. There's no warning, so a move may be
  called clear of it wrongly.
- **A need of a job with no recorded run** doesn't count. Its source may be moved past it, with only
  a warning of the new order.
- **Setting the machine's clock.** A proposal doesn't see a collision across that, though the report
  does.
- **A hang that's set aside** still counts against the next night, if it made a run late there.
- **`propose` has no time limit.** It searches again whenever a wait needs more room, so queues that
  it can't clear are slow. Three years of one with 40 jobs take about 6 s.

## What's proved and what's only tested

What's **proved** has been shown by the compiler to hold for every input. What's **checked on every
call** holds because the program tests its own answer before it gives it. What's **only tested** has
been tried on examples, and often on drawn inputs against a slow model.

The proofs of the report and the proposal start from the journal's lines once they've been read, and
end before the results are put into words. With `--since` or `--except`, they're about the runs that
are left. Nothing proves that the program can't panic.

### Slots

- **Proved:** No two runs of a job are given the same slot, no slot is both filled and missed, and
  each start is within its slot's window. Of the pairings that keep a job's runs in the order of
  their slots, none scores higher, and a start scores more if it's closer or on time. A slot isn't
  missed while an extra run of its job began within its window, unless pairing them would break that
  order.
- **Checked on every call:** A job's list of slots has no time twice.
- **Only tested:** That list has the right times, each run is given the right job, and the report has
  every pair of the best pairing.

### The length of a run

- **Proved:** While one observer runs, a process that's known to be in a run stays in it for as long
  as it's alive, whatever becomes of its launcher, and no dead process keeps a run going. No run that
  a line lists is lost, unless it's no job's. A run lasts until the last line that lists it or an
  orphan that it has taken in, by a clock that nobody sets.
- **Proved, for a restart:** The handover's contents read back as they were written, and another
  boot's aren't used. Following begins with just the processes that it's given, less the observer
  itself, each in its run.
- **Only tested:** The descendants are found and no strangers are, each look lists its members' runs,
  and an orphan joins the right run. The handover is saved in time and passed on, and damage to it is
  noticed.

### Overlaps

- **Proved:** An overlap is only called certain if one line of the journal lists both jobs, even
  across a break or after a handover to an orphan. None that was seen is left out, for jobs that must
  be apart.
- **Only tested:** A line's runs were alive at one instant, and the right jobs are kept apart. The
  possible overlaps and the overlaps' lengths are right.

### Missed starts

- **Proved:** A start is only called missed if all of its window lies in a stretch of lines with no
  break, that had a living scheduler until its last. The observer marks a break at a stall or a
  change to the clock, and only leaves out a look that has the same runs as the one before.
- **Only tested:** A failure, a restart or a lost line makes a break, and every miss is found.

### Needs and deadlines in the report

- **Proved:** A run is said to have started too soon just if its source's run was seen in its first
  look or a later one, or that slot is shown with no run and was watched as said above. A job is said
  to be over just if its run's last line is after the deadline, and by that much, and to have "no
  run" just if such a slot was watched.
- **Only tested:** A slot's source and deadline are found rightly in the calendar, and the rows are
  in order.

### Proposals

What's said here holds in the proposal's replay of the recorded nights. It isn't proved that a
scheduler would do the same. Extra runs aren't replayed, and nor is a change to the clock or to
summer time.

- **Proved:** No move is negative or beyond `max_move`. Each run that has a slot is replayed whole,
  with the margin, and one that started on time is replayed from its recorded start plus its move.
  Two runs that must be apart don't overlap, unless their jobs are under "Collisions that would
  remain". That list is worked out from the final moves on every call. A listed collision may be one
  that a move has caused, in exchange for at least as many others.
- **Checked on every call:** Each run starts once its source's run is over, if one was recorded. Or
  else that need is listed, and is no further from being met than it was. Likewise each run is over
  by its deadline, or else that's listed and it ends no later than it did. The margin counts in both.
  The count under "Doing nothing" is no higher than with no moves, or with any one move dropped,
  where those are allowed.
- **Only tested:** The search ends, and finds small moves that work, or else the move with the fewest
  bad nights. The count itself is right, and having no moves is always allowed. No other need or
  deadline is listed, and their nights are counted rightly. The replay is right about which runs were
  held up, and about when a queued or an unexplained late run would start after the moves. Unwatched
  slots are allowed for. Missed starts are given room, and count in needs and deadlines.

### Leaving nights out

- **Proved:** No run of a night that's set aside counts in a duration, and the proposal is given none
  of its runs or missed starts. The other nights keep all of theirs, less the runs that `--since`
  leaves out. Leaving runs out changes no other run's slot or length.
- **Only tested:** Each time is put in the right night, the dates are read and passed on, and the
  report's other sections leave the night out. `--since` leaves out the right runs, and its shorter
  "Watched" changes no slot.

### No harm to the scheduler

- **Proved:** The program has no call that sends a signal, and never owns a child, which would be
  killed when it's dropped. The compiler checks those two, by package.stet and a claim. A launched
  scheduler gets its own session and no signal at the observer's death. Each of its output streams is
  either added to a file, or was found to be neither a pipe nor a socket.
- **Only tested:** Pipes and sockets are told from other streams. The kernel leaves the scheduler
  alone when a real observer is interrupted, is killed or fails.

### Everything else

The rest is only tested. That includes reading /proc, writing and reading the journal's text, the
blame for delays, the ranges of durations and the wording. The scripts in test/ use real processes,
signals and orphans, and three years of a journal, which takes about a second to read. They use shell
scripts in place of cron.

## Finding your way in the code

Check a change with `stet prove --thorough`, and then `stet test --thorough --scripts`.

| For | Start in src/ at | Which leads to |
|-|-|-|
| Watching | watch.stet | child, processes, tracker, handover and journal |
| Reading the nights | nights.stet | history, timetable, roster and matching |
| The report | report.stet | overlaps, lapses, delays, durations and wording |
| What a proposal promises | proposal.stet | collisions and clashes, and advice for its words |
| The replay | replay.stet | turns, queues, demands, unwatched, timelines and minutes |
| Choosing the moves | search.stet | rooms, ordering and placing, and then dropping |
| Setting up a test | office.tests | plans.tests, which has the timetables |
| Drawn tests of proposals | reruns.tests | links.tests, schedulers.tests and models.tests |
