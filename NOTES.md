# Notes

## Rules that must always hold
1. Each run matches at most one slot, and each slot at most one run.
2. A run lasts until its last known descendant ends, even if its launcher is long gone.
3. An overlap is called certain only when both jobs were seen alive together.
4. A start is never called missed unless we were watching for all the time in which it could have come.
5. A proposal never starts a job earlier, and the times that it says work would have avoided the recorded collisions.
6. Watching never stops or signals the scheduler or a job, even when the observer fails or is stopped.
