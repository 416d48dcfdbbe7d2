# Notes

## Rules that must always hold
1. Each run matches at most one slot, and each slot at most one run.
2. A run lasts until its last known descendant ends, even if its launcher is long gone or the observer has been restarted. README.md has the known exceptions: a daemon that `attach` loses or that no observer saw, under [Watching](README.md#watching), and a scheduler that adopts orphans, under [Limits](README.md#limits).
3. An overlap is called certain only when both jobs were seen alive together.
4. A start is never called missed unless we were watching for all the time in which it could have come.
5. A proposal never starts a job earlier, and the times that it says work would have avoided the recorded collisions and lost no deadline on the nights that aren't set aside. That's by README.md's rules for queues, late starts and unwatched slots, and holds unless it warns that the clocks change, or the machine's clock was set.
6. Watching never stops or signals the scheduler or a job, even when the observer fails or is stopped, and wherever its output is sent.
7. No stranger's process is ever counted in a run. A stranger is a process that isn't the scheduler's at all. The known exception is a start-up script that leaves a service running and then execs `launch`, under [Limits](README.md#limits) in README.md.
8. A proposal never causes or worsens a start that's too soon or a missed deadline, and it lists each that would remain. That's on rule 5's nights and terms.
9. The report accuses a job of starting too soon, or of not being done in time, only on what was seen.
10. No run of a night that's set aside counts in a duration, or is replayed.
11. Neither `--since` nor `--except` changes a run's slot. Runs get their slots from the whole journal, before any are left out.
12. In the replay, a proposal is never worse than no moves. For each pair of jobs, count the nights on which they'd collide, one would wait for the other, or one would start too soon. The total is no more than with no moves, and no move is kept whose dropping is allowed and lowers it.

## Other rules

### Watching
- The watch is broken by a restart, a failed write, a damaged line, a look that's over 5 s late, or a change of over 1 s to the clock. Starts aren't watched once the scheduler has gone.
- A failed write doesn't stop the observer, which tries again at each look. A crash loses at most a minute of the watch. But `launch` doesn't start the scheduler if the journal can't be opened, or another observer has it.
- The handover is saved at each look that changes it. If it can't be, or one that's there can't be read, the observer says so once and goes on, with no break and the same exit code.
- An observer doesn't take over its own process, and its own children, such as a shell's `>(tee log)`, are no runs.
- A scheduler that a job started stays in that job's run, but once it's watched, its new children begin their own.
- A launched scheduler has no input. A `scheduler.log` that's already there is made private. `launch` fails if it can't be, or if it isn't a plain file.

### Runs and slots
- A run's job is decided by the first of its commands that points to one job. The phrase with the most words wins, `census/update` wins over `update`, and a tie decides nothing.
- A job's runs take its slots in order. A punctual start counts for much more than a late one, and a closer one for more than a farther one.
- An orphan with no known launcher joins the latest of its job's runs that it began during, if the job hasn't come due since. Otherwise it's a run of its own.
- Setting the clock changes no run's length, no overlap, and no orphan's run unless the job comes due. Slots, delays and proposals go by the times that the clock showed, and a run is over its deadline by what it showed at the last sighting.
- A slot that was watched until it was late, but not for all of its window, is shown as "no start seen". One that wasn't watched that long isn't shown.

### Delays, durations, needs and deadlines
- A late start is put down to a run that ended within the grace before it. That run has to be one that it must keep apart from, or else one that was due or going at its slot, or that waited behind such a run. We prefer them in that order, and then the last to end. A missed one is put down to a run that it must keep apart from, and that was alive when it was due.
- Durations leave out extra runs, and runs whose end wasn't seen. The report and the proposal note such an unfinished run if it's already beyond the range.
- An empty `needs` or a null `finish_by` is the same as none, and a name that's in it twice counts once.
- A `finish_by` that the clocks skip falls at the jump. One that they show twice falls at the first of those that's after the slot.
- These go in the order of the timetable's jobs: a job's needs, rows of "Started too soon" that show the same second, and the collisions that would remain.

### Choosing the nights
- `--since` leaves out what ended before that noon. A run that was still going is kept, and is set beside the timetable as it is now. Under either option, a run or a missed start goes with its slot's night, however late it ran. An extra run, or one that's no job's, goes with the night that it started in.
- `--except` may be given more than once, and all of its dates count. An overlap, a delay or a need that links a kept night to one that's set aside is left out, though a kept run that waited is still shown as late.

### The replay
- Each run is replayed at its longest possible length, or as far as it was seen if its end wasn't. A start that was missed because of a run that's kept is given the job's median length.
- A run that was held up is replayed from its slot. If it would still wait after the moves, as it does for its own job, it takes up both the wait and the run. But it keeps its late start if it waited only for extra runs, for runs that are set aside, or for ones that began after it would have been over. It then counts as unexplained, but still follows a replayed run that it waited for. All of its possible starts count in needs and deadlines, as well as in collisions.
- Runs in a queue that come due together after the moves keep their recorded order. A run that the scheduler passed over counts as due no sooner than the old slot of the one that passed it.
- A slot is unwatched if the report has no row for it, so that includes those that `--since` or `--except` leaves out. It takes up its job's median length and the margin, against the replayed runs of the jobs that it has to avoid, but not against their unwatched slots. One that's against such a job's run with no moves doesn't count against that job, unless the two collided on that night anyway. A job may be moved because another's move would run into its unwatched slot.
- "With no moves" means the nights as they were recorded, waits included. So a move isn't allowed if it keeps another job waiting until that's too late, or could free it to start before its source is over. Such a move is cut by the size of the harm, which may be more than was needed.
- Rule 12's count goes by when the runs would really be going, after any waits. It takes in a job and its own next run, and the unwatched slots that count. Runs of two nights count on the later one.

### Choosing the moves
- A proposal moves all of a job's slots by the same whole number of minutes, and lists each time in its schedule. Jobs are placed in the night's order but after those that they need, each with the smallest move that works, so it may miss a better arrangement. A job whose `max_move` is under a minute is in place from the start, for all but the jobs that it needs.
- For a job that can't get clear, the nights that are counted are those of its slots, against the jobs that were placed before it, and not its own runs. We also try moving the others around it, and then around it and all that it needs, and keep the result if fewer jobs are left stuck.
- Moves are dropped after the search, the best drop first, and the rest aren't worked out again. A move that made way for a dropped one goes too, unless that raises the total. If no single drop helps, we try a move with all that made way for it, and then with all the jobs that it's linked to.
- A moved job gets one warning about the clocks, after the other warnings and in the timetable's order. It names the first night on which the zone's offset differs between a recorded run's slot and that slot plus the move. If there's none, it names the first on which the clocks skipped such a slot's time. Missed starts and extra runs bring no such warning.
