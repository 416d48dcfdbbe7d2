// Play schedulers. Each says what would really run under a drawn timetable, with its times moved.
import ./links { Allowed, Few, Link, Step, all_jobs, all_pairs, due_of, has_pair, link_names }
import ./minutes { Minutes }
import ./office { Actual, ran }
import ./timetable { JobId }

pub type Length = Int where 61 <= it <= 4 * 3600
pub type Nights = List<[Length; 3]> where it.size <= 3

// The first three jobs run on time, for these numbers of seconds.
pub fn nights_with(nights: Nights, moves: [Minutes]) -> List<Actual> {
  var runs = List<Actual>()
  for night, lengths in nights {
    for job, name in ["update", "extract", "notices"] {
      runs.push(ran(name, night * 24h + (job + 1) * 1h + moves[job] * 1m + 1s, lengths[job] * 1s))
    }
  }

  runs
}

// The extract is due while an update is going, and waits for it. That's the scheduled update, or
// else an extra one. The notices wait for nothing.
pub data Waiting {
  is_extra: Bool,
  wait: Step,
  extract: Step,
  notices: Step,
  max_moves: [Allowed; 3],
}

// Plays the scheduler, with the timetable's times moved.
pub fn Waiting.runs(self, moves: [Minutes]) -> List<Actual> {
  update = ran("update", 1h + moves[0] * 1m, if @is_extra { 10m } else { 1h + @wait * 5m })
  awaited = if @is_extra { ran("update", 110m, 10m + @wait * 5m) } else { update }
  due = 2h + moves[1] * 1m
  start = if awaited.from <= due < awaited.to { awaited.to } else { due }
  [
    update,
    ran("extract", start, @extract * 5m),
    ran("notices", 3h + moves[2] * 1m, @notices * 5m),
    awaited,
  ]
}

// Plays a scheduler that starts each job on time.
pub fn play(links: [Link], night: Size, moves: [Minutes]) -> List<Actual> {
  List.filled_by(links.size, job => {
    ran(
      link_names[job],
      night * 24h + due_of(links, job) + moves[job] * 1m,
      links[job].lengths[night] * 5m,
    )
  })
}

pub fn both_nights(links: [Link], moves: [Minutes]) -> List<List<Actual>> {
  List.filled_by(2, night => play(links, night, moves))
}

// Plays a scheduler that never runs a pair of `rivals` together, and starts them in the order that
// they come due. A tie goes by the old slots.
pub fn play_in_turn(links: [Link], rivals: [(JobId, JobId)], moves: [Minutes]) -> List<Actual> {
  var runs = play(links, 0, moves)
  order = all_jobs.sorted_by(job => (runs[job].from, due_of(links, job)))
  for place, job in order {
    for ahead in order[..place] {
      if has_pair(rivals, job, ahead) and runs[job].from < runs[ahead].to {
        runs[job] = ran(link_names[job], runs[ahead].to, links[job].lengths[0] * 5m)
      }
    }
  }

  runs
}

pub fn rivals_unless(is_free: [[Bool; 3]; 4]) -> List<(JobId, JobId)> {
  all_pairs.filter(((a, b)) => not is_free[b][a])
}

// Plays a scheduler that makes a job wait for another, if that's queued or going when it's due.
pub fn play_with_waits(links: [Link], awaited: [Size?]) -> List<Actual> {
  slots = play(links, 0, [0, 0, 0, 0])
  var runs = copy slots
  for job, slot in slots {
    ahead = awaited[job] else continue
    if slots[ahead].from <= slot.from < runs[ahead].to {
      runs[job] = ran(slot.command, runs[ahead].to, slot.to - slot.from)
    }
  }

  runs
}

// A start is this many steps late for no job's sake. If it's moved, it may be `spared` some of
// that.
pub data Late { steps: Few, spared: Few }

pub fn play_late(links: [Link], lates: [Late], moves: [Minutes]) -> List<Actual> {
  var runs = play(links, 0, moves)
  for job, edit run in runs {
    steps = if moves[job] == 0 {
      lates[job].steps
    } else {
      max(lates[job].steps - lates[job].spared, 0)
    }

    (run.from, run.to) = (run.from + steps * 5m, run.to + steps * 5m)
  }

  runs
}
