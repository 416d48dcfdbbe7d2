# nightjobs

Watches what a scheduler on Linux really runs, and sets that beside its timetable. It shows late
and missed starts, jobs that overlapped, the delays that spread from them and how long each job
takes. Then it proposes later start times that would have avoided the collisions.

Build it with `stet release -o out/nightjobs`.

## Watching

    nightjobs launch --journal nights cron -f      # starts the scheduler, which must stay in the foreground
    nightjobs attach --journal nights "$pid"       # or watches one that's already running

Each child of the scheduler begins a run, which lasts until its last known descendant ends. The
observer looks in /proc twice a second (`--every 100ms` is closer), so **a job that's shorter than
that may go unseen, and be reported as missed.** It stops when the scheduler and its runs have
ended, or at SIGINT, SIGTERM or SIGHUP, which leave them running. It never signals them.

Prefer `launch`, since the kernel then hands the observer every orphan. **`attach` usually doesn't
see a job that's started in the background, as by a crontab line that ends in `&`, and reports it as
missed, however long it runs.** The line's shell comes and goes between two looks, and after that
nothing leads from the job to the scheduler. The same goes for a short script that ends in
`nohup job &`. Use `launch`, or drop the `&`, or end the line with `& wait`. `attach` also loses a
daemon that leaves both its parent and its session between two looks, so that its run seems to end
early.

Run the observer as root if /proc hides other users' processes.

The journal grows by about 60 MB a year. It holds the jobs' command lines, so its folder is private.

## The timetable

```json
{"jobs": [
  {"name": "update", "schedule": "0 1 * * *", "commands": ["update"]},
  {"name": "extract", "schedule": "0 2 * * *", "commands": ["extract"], "apart_from": ["update"]},
  {"name": "notices", "schedule": "0 3 * * *", "commands": ["notices"], "apart_from": ["extract"]},
  {"name": "backup", "schedule": "0 4 * * sun", "commands": ["backup"], "max_move": "0s"}
]}
```

| Field | Meaning |
|-|-|
| `schedule` | Five fields as in a crontab, on the machine's clock, or in the zone that TZ names |
| `commands` | Whole words that mark the job in a command line. `update --full` matches `/opt/bin/update --full`. List its daemons too |
| `apart_from` | Jobs that it mustn't overlap. That goes both ways, and no job should overlap itself |
| `max_move` | How much later a proposal may start it, 6h by default |
| `grace`, beside `jobs` | A start this close to its slot is on time, 2m by default |
| `max_late`, beside `jobs` | A start later than this isn't the slot's, 6h by default |

## Reading the nights

    nightjobs report --journal nights --timetable timetable.json
    nightjobs propose --journal nights --timetable timetable.json --margin 5m

Both work while the observer runs. After you change the timetable, leave out the older nights with
`--since 2027-01-05`. Here's part of a [report](test/expected/report.txt), and its proposal:

    Night of 2027-01-04
      job      due    started   ran for
      update   01:00  01:00:00  1h19m
      extract  02:00  02:00:00  29m
      notices  03:00  -         -        missed

    Overlaps
      2027-01-05 02:00:00  update and extract  certain, for at least 19m

    Delays, by the run that they seem to have spread from
      2027-01-06 01:00:00  update ran for 1h39m
                             extract started 41m late, just after update ended
                             notices started 17m late, just after extract ended

    Later start times, from the runs of 2 nights
      extract  45m later  02:00 -> 02:45
      notices  25m later  03:00 -> 03:25

An overlap is *certain* if both jobs were seen alive at one instant, and *possible* if one ended and
the other began between two looks. A start is *missed* only if the observer was watching for all of
the time in which it could have come.

The exit code is 0 whatever is found, 1 for a failure and 2 for a wrong command line. `launch`
passes on the code of a scheduler that has ended.

## What's proved

- When a job's runs are paired with its slots, no run or slot is used twice, and each start is
  within its slot's window. That the pairing is the likeliest one is only tested, and so are
  listing the slots and telling which job a run is.
- A process that's known to be in a run stays in it while it's alive, whatever becomes of its
  launcher, and no dead process keeps a run going. Finding the descendants is only tested.
- An overlap is certain exactly when the two runs share a look, and none of those is left out for
  jobs that must be apart. Which looks a run was in, which jobs must be apart, and finding the
  possible overlaps are only tested.
- A start is only called missed if all of its window is in the watched time. Working out the
  watched time, and that every miss is found, are only tested.
- Given the times that each job would be running, a move is never negative or beyond `max_move`, and
  a job that's placed as clear overlaps none of the earlier-placed jobs that it must be apart from.
  Deriving those times from the journal, and listing the collisions that remain, are only tested.
- The observer never stops or signals the scheduler or a job. The compiler checks that the program
  has no call that sends a signal (package.stet), and never owns a child, which would be killed
  when it's dropped. It's proved that a launched scheduler gets its own session, with no pipe to the
  observer and no signal at its death. That the kernel then leaves it alone is only tested, by
  interrupting, killing and failing a real observer.

Everything else is only tested: reading /proc, the journal, the blame for delays, the durations and
the wording. The scripts in test/ use real processes, signals and orphans, and three years of a
journal, which takes about a second to read.
