# Notes

## Open questions
- **Can the observer's output be a socket whose reader ends with it?** A socket is shared with the scheduler, as the owner asked, which suits systemd's journal. But ksh93 makes its pipelines from sockets, so there Ctrl-C on `launch … | tee log` would still leave the scheduler to die of SIGPIPE, against rule 6. Should a socket get `scheduler.log` too?
- **Is a warning wanted for a job that's due in the hour that the clocks skip?** Its slot is at the jump, so the offset is the same after the move, but Berlin's `02:00 -> 02:40` still starts at 03:00 and collides. To keep rule 5 we warn of that too, ending "as the clocks skip its old time". A move that only makes room for a missed start gets no warning, as no run was recorded.
- **Does one job need another's output?** The spec only speaks of collisions. A proposal may change two jobs' order, and warns if they're jobs that are kept apart. That goes by the times of day, even for jobs that are due on different days.
- **Should one bad night decide a proposal?** It does, since every recorded collision counts. A run that hung can leave a job with no move at all, where a small one would clear every other night. Only `--since` leaves nights out.

## Rules that must always hold
1. Each run matches at most one slot, and each slot at most one run.
2. A run lasts until its last known descendant ends, even if its launcher is long gone or the observer has been restarted.
3. An overlap is called certain only when both jobs were seen alive together.
4. A start is never called missed unless we were watching for all the time in which it could have come.
5. A proposal never starts a job earlier, and the times that it says work would have avoided the recorded collisions, unless it warns that the clocks change, or the machine's clock was set.
6. Watching never stops or signals the scheduler or a job, even when the observer fails or is stopped, and wherever its output is sent.
7. No stranger's process is ever counted in a run.

## Other rules
- A night runs from noon to noon, and has its evening's date.
- A run's job is decided by the first of its commands that points to one job. The phrase with the most words wins, `census/update` wins over `update`, and a tie decides nothing.
- A job's runs take its slots in order. A punctual start counts for much more than a late one, and a closer one for more than a farther one. A run that's left over is an extra run.
- An orphan with no known launcher joins the latest of its job's runs that it began during, if the job hasn't come due since. Otherwise it's a run of its own.
- The watch is broken by a restart, a failed write, a damaged line, a look that's over 5 s late, or a change of over 1 s to the clock. Starts aren't watched once the scheduler has gone.
- Setting the clock changes no run's length, no overlap, and no orphan's run unless the job comes due. Slots, delays and proposals go by the times that the clock showed.
- A slot that was watched until it was late, but not for all of its window, is shown as "no start seen". One that wasn't watched that long isn't shown.
- A failed write doesn't stop the observer, which tries again at each look. A crash loses at most a minute of the watch. But `launch` doesn't start the scheduler if the journal can't be opened, or another observer has it.
- The handover is saved at each look that changes it. If it can't be, or one that's there can't be read, the observer says so once and goes on, with no break and the same exit code.
- An observer doesn't take over its own process. A scheduler that a job started stays in that job's run, but once it's watched, its new children begin their own.
- A launched scheduler has its own session, and no input. The observer's own children, such as a shell's `>(tee log)`, are no runs.
- A `scheduler.log` that's already there is made private. `launch` fails if it can't be, or if it isn't a plain file.
- A late start is put down to a run that ended within the grace before it. That run has to be one that it must keep apart from, or else one that was due or going at its slot, or that waited behind such a run. We prefer them in that order, and then the last to end. A missed one is put down to a run that it must keep apart from, and that was alive when it was due.
- `--since` leaves out what ended before that noon. A run that was still going is kept, under its own night, and is set beside the timetable as it is now.
- Durations leave out extra runs, and runs whose end wasn't seen. The report and the proposal note such an unfinished run if it's already beyond the range.
- A proposal moves all of a job's slots by the same whole number of minutes, and lists each time in its schedule. Jobs are placed in the night's order, each with the smallest move that works, so it may miss a better arrangement. If a job can't get clear, we also try moving the others around it.
- A proposal replays each run at its longest possible length, or as far as it was seen if its end wasn't. A run that was held up is kept apart from the job that it waited for, and replayed from its slot. But it keeps its late start if it waited for an extra run, or for one that began after it would have been over. If it would still wait after the moves, as it does for its own job, it takes up both the wait and the run. A start that was missed because of another run is given the job's median length.
- A moved job gets one warning about the clocks, after the other warnings and in the timetable's order. It names the first night on which the zone's offset differs between a recorded run's slot and that slot plus the move. If there's none, it names the first on which the clocks skipped such a slot's time. Missed starts and extra runs bring no such warning.
- The collisions that would remain are listed in the timetable's order.
