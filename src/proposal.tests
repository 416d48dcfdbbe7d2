import graph
import zone
import ./journal { Look }
import ./overlaps
import ./office { Actual, proposed, ran, roster_of }
import ./plans { Plan, chain_plan, daily, job, office_plan, plan_of }

fn over_three_nights(
  runs: [Actual],
  plan: Plan = office_plan(),
  margin: Duration = 0s,
) -> Proposal {
  proposed(runs, plan, [(0h, 72h)], margin)
}

fn overrun() -> List<Actual> {
  [ran("update", 1h, 100m), ran("extract", 2h, 30m), ran("notices", 3h, 10m)]
}

test "moving one job out of a collision doesn't cause another" {
  expect over_three_nights(overrun()) == Proposal { moves: [0, 40, 10, 0], unsolved: [] }
  expect over_three_nights(overrun(), margin: 5m).moves == [0, 45, 20, 0]
}

test "nothing moves if nothing collided, or only an extra run did" {
  quiet = [ran("update", 1h, 30m), ran("extract", 2h, 30m), ran("update", 130m, 10m)]
  expect over_three_nights(quiet) == Proposal { moves: [0, 0, 0, 0], unsolved: [] }
  expect over_three_nights([]) == Proposal { moves: [0, 0, 0, 0], unsolved: [] }
}

test "a run that had to wait gets a time at which it wouldn't have" {
  expect over_three_nights([ran("update", 1h, 100m), ran("extract", 161m, 10m)]).moves
    == [0, 40, 0, 0]

  // The timetable doesn't keep these two apart, but the scheduler did.
  expect over_three_nights([
    ran("update", 1h, 150m),
    ran("extract", 20m, 1m),
    ran("notices", 211m, 10m),
  ]).moves == [0, 90, 31, 0]
}

test "a run that waited for an extra run is replayed as it ran, since no move frees it" {
  runs = [
    ran("update", 1h, 10m),
    ran("update", 110m, 65m),
    ran("extract", 175m, 20m),
    ran("notices", 3h, 10m),
  ]
  expect over_three_nights(runs) == Proposal { moves: [0, 0, 15, 0], unsolved: [] }
}

test "a late run is replayed as it ran if it would have been over before its holdup began" {
  runs = [ran("update", 150m, 25m), ran("extract", 175m, 20m), ran("notices", 3h, 10m)]
  expect over_three_nights(runs) == Proposal { moves: [0, 0, 15, 0], unsolved: [] }
}

test "a run whose wait no move can end still collides where it did" {
  fixed = office_plan().fixing(["update", "extract"])
  runs = [ran("update", 1h, 115m), ran("extract", 175m, 20m), ran("notices", 3h, 10m)]
  expect over_three_nights(runs, fixed) == Proposal { moves: [0, 0, 15, 0], unsolved: [(0, 1)] }
}

test "a move doesn't count if the run would spend it waiting for an extra run" {
  runs = [
    ran("update", 1h, 10m),
    ran("update", 110m, 65m),
    ran("extract", 175m, 20m),
    ran("notices", 3h, 20m),
  ]
  expect over_three_nights(runs, office_plan().fixing(["notices"]))
    == Proposal { moves: [0, 80, 0, 0], unsolved: [] }
}

test "a run whose end wasn't seen is replayed as far as it was" {
  runs = [ran("update", 1h, 5h), ran("extract", 2h, 5m)]
  expect proposed(runs, periods: [(0h, 150m), (20h, 21h)]).moves == [0, 31, 0, 0]
}

test "a start that was missed because of another job gets room for its usual length" {
  runs = [ran("update", 1h, 100m), ran("notices", 3h, 10m), ran("extract", 26h, 31m)]
  expect over_three_nights(runs).moves == [0, 40, 10, 0]
}

test "a job that can't move far enough has the others move around it" {
  expect over_three_nights(overrun(), office_plan().changing("extract", max_move: each(0s, 39m)))
    == Proposal { moves: [90, 0, 0, 0], unsolved: [] }
}

test "collisions that no allowed move avoids are named" {
  fixed = office_plan().fixing(["update", "extract"])
  expect over_three_nights(overrun(), fixed) == Proposal { moves: [0, 0, 0, 0], unsolved: [(0, 1)] }
  expect over_three_nights([ran("notices", 3h, 25h), ran("notices", 27h, 1h)]).unsolved.has((2, 2))
}

test "one bad night doesn't forfeit the rest" {
  var runs = List<Actual>()
  for night, length in [80m, 9h, 100m] {
    runs.append([ran("update", night * 24h + 1h, length), ran("extract", night * 24h + 2h, 20m)])
  }

  expect over_three_nights(runs, office_plan().fixing(["update"]))
    == Proposal { moves: [0, 40, 0, 0], unsolved: [(0, 1)] }
}

test "a job that waits for its own last run would still wait, and others keep clear of that" {
  twice = office_plan().changing("update", schedule: "0,30 1 * * *")
  runs = [ran("update", 1h, 50m), ran("update", 110m, 50m), ran("extract", 2h, 10m)]
  expect over_three_nights(runs, twice) == Proposal { moves: [0, 40, 0, 0], unsolved: [(0, 0)] }
}

type Length = Int where 61 <= it <= 4 * 3600
type Nights = List<[Length; 3]> where it.size <= 3

// The first three jobs run on time, for these numbers of seconds.
fn nights_with(nights: Nights, moves: [Minutes]) -> List<Actual> {
  var runs = List<Actual>()
  for night, lengths in nights {
    for job, name in ["update", "extract", "notices"] {
      runs.push(ran(name, night * 24h + (job + 1) * 1h + moves[job] * 1m + 1s, lengths[job] * 1s))
    }
  }

  runs
}

test "if the same nights are run again at the proposed times, only the unsolved pairs collide" (
  nights: Nights,
  limit: u8,
) {
  proposal = over_three_nights(
    nights_with(nights, [0, 0, 0]),
    office_plan().changing("extract", max_move: limit * 1m),
  )
  expect proposal.moves[1] <= limit

  again = nights_with(nights, proposal.moves)
  for (other, name) in [(0, "update"), (2, "notices")] {
    if proposal.unsolved.has((other, 1)) or proposal.unsolved.has((1, other)) { continue }
    for extract in again.filter(run => run.command == "extract") {
      expect again.all(
        run => run.command != name or run.to <= extract.from or extract.to <= run.from
      )
    }
  }
}

// A run starts this many times five minutes after 01:00, or else as soon as the one before it ends.
data Drawn { job: Job, start: Step?, length: Step }
type Job = update | extract | notices
type Step = Int where 1 <= it <= 36
type Night = List<Drawn> where it.size <= 6

test "the timetable is never passed as it stands if its runs were seen to collide" (night: Night) {
  var actual = List<Actual>()
  for each in night {
    from = each.start.map(start => 55m + start * 5m) else actual.last()?.to else 1h
    actual.push(ran(each.job.name, from, each.length * 5m))
  }

  roster = roster_of(actual, [(0h, 24h)])
  has_collided = overlaps.find(roster.runs, office_plan().timetable()).any(overlap => {
    overlap.is_certain
      and roster.runs[overlap.first].due is not none
      and roster.runs[overlap.second].due is not none
  })

  if has_collided {
    expect Proposal.of(roster, office_plan().timetable(), 0s)
      != Proposal { moves: [0, 0, 0, 0], unsolved: [] }
  }
}

// The extract is due while an update is going, and waits for it. That's the scheduled update, or
// else an extra one. The notices wait for nothing.
data Waiting { is_extra: Bool, wait: Step, extract: Step, notices: Step, max_moves: [Allowed; 3] }
type Allowed = Int where 0 <= it <= 48

// Plays the scheduler, with the timetable's times moved.
fn Waiting.runs(self, moves: [Minutes]) -> List<Actual> {
  update = ran("update", 1h + moves[0] * 1m, if @is_extra { 10m } else { 1h + @wait * 5m })
  awaited = if @is_extra { ran("update", 110m, 10m + @wait * 5m) } else { update }
  due = 2h + moves[1] * 1m
  start = if awaited.from <= due < awaited.to { awaited.to } else { due }
  [
    update,
    ran("extract", start, @extract * 5m),
    ran("notices", 3h + moves[2] * 1m, @notices * 5m),
    awaited,
  ]
}

test "if a night with a wait is run again at the proposed times, only the unsolved pairs collide" (
  night: Waiting,
) {
  var plan = office_plan()
  for job, name in ["update", "extract", "notices"] {
    plan = plan.changing(name, max_move: night.max_moves[job] * 5m)
  }

  recorded = night.runs([0, 0, 0]).first_items(if night.is_extra { 4 } else { 3 })
  proposal = proposed(recorded, plan)
  again = night.runs(proposal.moves)
  for (a, b) in [(0, 1), (1, 2)] {
    if again[a].from < again[b].to and again[b].from < again[a].to {
      expect proposal.unsolved.has((a, b))
    }
  }
}

test "a job follows its source, where it could otherwise have stayed in front of it" {
  plan = plan_of([
    job("notices", daily(150m), needs: ["extract"]),
    job("extract", daily(2h), needs: ["update"]),
    job("update", daily(1h)),
  ])
  runs = [ran("update", 1h, 2h), ran("extract", 2h, 20m), ran("notices", 150m, 10m)]
  expect proposed(runs, plan) == Proposal { moves: [50, 60, 0], unsolved: [] }
}

test "a deadline at the end of the chain limits a move at its start, and the margin counts" {
  (finish_by, is_met) = each(("03:45", true), ("03:44", false))
  plan = plan_of([
    job("update", daily(1h)),
    job("extract", daily(2h), needs: ["update"]),
    job("notices", daily(150m), needs: ["extract"], finish_by: finish_by),
  ])
  runs = [ran("update", 1h, 2h), ran("extract", 2h, 20m), ran("notices", 150m, 10m)]
  expect proposed(runs, plan, margin: 5m)
    == if is_met {
      Proposal { moves: [0, 65, 60], unsolved: [] }
    } else {
      Proposal {
        moves: [0, 0, 0],
        unsolved: [(0, 1)],
        unmet: [Unmet { job: 1, need: 0, nights: 1 }],
      }
    }
}

test "others keep out of the way of a job that can't move, even if it's too soon" {
  plan = plan_of([
    job("backup", daily(30m)),
    job("update", daily(1h)),
    job("extract", daily(2h), apart_from: ["backup"], needs: ["update"], max_move: 0s),
  ])
  runs = [ran("backup", 30m, 100m), ran("update", 1h, 70m), ran("extract", 2h, 20m)]
  expect proposed(runs, plan).moves == [110, 0, 0]
}

test "others move around a job that's held by its deadline, even from before its source" {
  (backup, move) = each((30m, 110), (90m, 50))
  plan = plan_of([
    job("intake", daily(0h), max_move: 0s),
    job("backup", daily(backup)),
    job("update", daily(1h), apart_from: ["intake"]),
    job("extract", daily(2h), apart_from: ["backup"], needs: ["update"], finish_by: "02:25"),
  ])
  runs = [
    ran("intake", 0h, 70m),
    ran("backup", backup, 2h),
    ran("update", 1h, 9m),
    ran("extract", 2h, 20m),
  ]
  expect proposed(runs, plan) == Proposal { moves: [0, move, 10, 0], unsolved: [] }
}

test "a move may end a wait, if the run is then no later than it was" {
  plan = plan_of([
    job("update", daily(1h)),
    job("extract", daily(2h), needs: ["update"], finish_by: "03:00"),
  ])
  expect proposed([ran("update", 1h, 100m), ran("extract", 161m, 30m)], plan)
    == Proposal { moves: [0, 40], unsolved: [], unmet: [Unmet { job: 1, need: none, nights: 1 }] }
}

test "a move may not keep another job waiting until it's past its deadline" {
  (finish_by, move) = each(("03:30", 20), ("03:29", 0))
  plan = plan_of([
    job("intake", daily(0h), max_move: 0s),
    job("update", daily(1h), apart_from: ["intake"], max_move: 30m),
    job("extract", daily(2h), finish_by: finish_by, max_move: 5m),
  ])
  runs = [ran("intake", 0h, 80m), ran("update", 1h, 100m), ran("extract", 160m, 30m)]
  proposal = proposed(runs, plan)
  expect proposal.moves == [0, move, 0] and proposal.unmet.is_empty()
}

test "a move may not end a wait that kept a run from starting before its source was over" {
  plan = plan_of([
    job("backup", daily(1h)),
    job("update", daily(90m), max_move: 0s),
    job("extract", daily(2h), needs: ["update"], max_move: 0s),
  ])
  runs = [ran("backup", 1h, 100m), ran("update", 90m, 1h), ran("extract", 160m, 10m)]
  expect proposed(runs, plan).moves == [0, 0, 0]
}

test "a move may not put a run at the front of its queue, if it would then start too soon" {
  plan = plan_of([
    job("intake", daily(0h), max_move: 0s),
    job("backup", daily(1h), apart_from: ["intake"], max_move: 65m),
    job("update", daily(90m), max_move: 0s),
    job("extract", daily(2h), needs: ["update"], max_move: 1m),
  ])
  runs = [
    ran("intake", 0h, 125m),
    ran("backup", 1h, 100m),
    ran("update", 90m, 1h),
    ran("extract", 160m, 10m),
  ]
  expect proposed(runs, plan).moves == [0, 0, 0, 0]
}

test "a wait for a run that ended less than a millisecond after the slot is still a wait" {
  looks = office.observe([ran("update", 1h, 1h), ran("extract", 122m, 10m)])
    .map(look => Look { ..look, at: look.at + 500us })
  timetable = chain_plan().fixing(["extract"]).timetable()
  expect Proposal.of(Roster.of(office.history_of(looks), timetable), timetable, 0s).moves
    == [0, 0, 0]
}

// Four jobs, due about half an hour apart. Times are in steps of five minutes, and a job can only
// need or wait for one that's listed before it.
data Link {
  due: Few,
  max_move: Allowed,
  finish_after: Allowed?,
  needs: [Bool; 3],
  apart_from: [Bool; 3],
  lengths: [Step; 2],
}

type Few = Int where 0 <= it <= 11

const link_names: List<Text> = ["intake", "update", "extract", "print"]

fn due_of(links: [Link], job: Size) -> Duration { job * 30m + links[job].due * 5m }

fn deadline_of(links: [Link], job: Size) -> Duration? {
  due_of(links, job) + (try links[job].finish_after + 1) * 5m
}

fn plan_of_links(links: [Link]) -> Plan {
  plan_of(
    List.filled_by(
      links.size,
      at => job(
        link_names[at],
        daily(due_of(links, at)),
        apart_from: names_where(links[at].apart_from[..at]),
        needs: names_where(links[at].needs[..at]),
        finish_by: deadline_of(links, at).map(deadline => zone.format("%R", office.at(deadline))),
        max_move: links[at].max_move * 5m,
      ),
    )
  )
}

fn names_where(is_named: [Bool]) -> List<Text> {
  all_jobs[..is_named.size].filter(job => is_named[job]).map(job => link_names[job])
}

// Plays a scheduler that starts each job on time.
fn play(links: [Link], night: Size, moves: [Minutes]) -> List<Actual> {
  List.filled_by(links.size, job => {
    ran(
      link_names[job],
      night * 24h + due_of(links, job) + moves[job] * 1m,
      links[job].lengths[night] * 5m,
    )
  })
}

fn both_nights(links: [Link], moves: [Minutes]) -> List<List<Actual>> {
  List.filled_by(2, night => play(links, night, moves))
}

// A slow model of how far each need and deadline is from being met on one night, in the order that
// they're listed. A need that's due later in the night has its source in the night before.
fn overruns(
  links: [Link],
  nights: [List<Actual>],
  night: Size,
  margin: Duration,
) -> List<(JobId, JobId?, Duration)> {
  var found = List<(JobId, JobId?, Duration)>()
  for job, run in nights[night] {
    for need in 0..job {
      if not links[job].needs[need] { continue }
      sources =
        nights.get(if due_of(links, need) <= due_of(links, job) { night } else { night - 1 })
      over = sources.map(runs => runs[need].to + margin - run.from) else 0s
      found.push((job, need, max(over, 0s)))
    }

    if deadline_of(links, job) is some(deadline) {
      found.push((job, none, max(run.to + margin - (night * 24h + deadline), 0s)))
    }
  }

  found
}

fn propose_links(links: [Link], nights: [List<Actual>], margin: Duration) -> Proposal {
  periods = List.filled_by(nights.size, night => (night * 24h, night * 24h + 16h))
  proposed(nights.flat_map(runs => runs), plan_of_links(links), periods, margin)
}

test "run again at the proposed times, no need or deadline is worse, and just the unmet are listed" (
  links: [Link; 4],
  margin: Few,
) {
  before = both_nights(links, [0, 0, 0, 0])
  proposal = propose_links(links, before, margin * 1m)
  after = both_nights(links, proposal.moves)
  was = List.filled_by(2, night => overruns(links, before, night, margin * 1m))
  now = List.filled_by(2, night => overruns(links, after, night, margin * 1m))

  var unmet = List<Unmet>()
  for at, (job, need, _) in now[0] {
    expect now[0][at].2 <= was[0][at].2 and now[1][at].2 <= was[1][at].2
    nights = now.count(night => night[at].2 > 0s)
    if nights > 0 { unmet.push(Unmet { job, need, nights }) }
  }

  expect proposal.unmet == unmet
}

// Plays a scheduler that never runs a pair of `rivals` together, and starts them in the order that
// they come due. A tie goes by the old slots.
fn play_in_turn(links: [Link], rivals: [(JobId, JobId)], moves: [Minutes]) -> List<Actual> {
  var runs = play(links, 0, moves)
  order = all_jobs.sorted_by(job => (runs[job].from, due_of(links, job)))
  for place, job in order {
    for ahead in order[..place] {
      if has_pair(rivals, job, ahead) and runs[job].from < runs[ahead].to {
        runs[job] = ran(link_names[job], runs[ahead].to, links[job].lengths[0] * 5m)
      }
    }
  }

  runs
}

const all_jobs: List<JobId> = [0, 1, 2, 3]
const all_pairs: List<(JobId, JobId)> = [(0, 1), (0, 2), (1, 2), (0, 3), (1, 3), (2, 3)]

fn has_pair(pairs: [(JobId, JobId)], a: JobId, b: JobId) -> Bool {
  pairs.has((a, b)) or pairs.has((b, a))
}

fn are_kept_apart(links: [Link], a: JobId, b: JobId) -> Bool {
  links[b].needs[a] or links[b].apart_from[a]
}

// A night as it was recorded, and the pairs in which one job was seen to wait for the other.
data Queued { runs: List<Actual>, seen: List<(JobId, JobId)> }

// Returns none if nobody could tell which of two runs was waited for, or whose slot a run is.
fn Queued.of(links: [Link], runs: [Actual]) -> Queued? {
  if Set.of(runs.map(run => run.to)).size < 4 { return none }
  if all_jobs.any(job => runs[job].from - due_of(links, job) > 6h) { return none }

  var seen = List<(JobId, JobId)>()
  for job in all_jobs {
    var behind = job
    while runs.find_where(run => run.to == runs[behind].from) is some(ahead)
        and runs[ahead].to > due_of(links, job) {
      seen.push((ahead, job))
      behind = ahead
    }
  }

  Queued { runs, seen }
}

// Whether two jobs collide on the first night, or one waits for the other.
fn Queued.clash(self, links: [Link], moves: [Minutes], a: JobId, b: JobId) -> Bool {
  runs = play_in_turn(links, @seen, moves)
  if has_pair(@seen, a, b) {
    slots = play(links, 0, moves)
    return slots[a].from < runs[b].to and slots[b].from < runs[a].to
  }

  are_kept_apart(links, a, b) and overlap(runs[a], runs[b])
}

fn overlap(a: Actual, b: Actual) -> Bool { a.from < b.to and b.from < a.to }

fn check_demands(links: [Link], before: [Actual], again: [Actual], proposal: Proposal) {
  was = overruns(links, [before], 0, 0s)
  for at, (job, need, over) in overruns(links, [again], 0, 0s) {
    expect over <= was[at].2
    if over > 0s { expect proposal.unmet.has(Unmet { job, need, nights: 1 }) }
  }
}

fn check_queued(links: [Link], runs: [Actual]) {
  night = Queued.of(links, runs) else return
  proposal = propose_links(links, [night.runs], 0s)
  check_demands(links, runs, play_in_turn(links, night.seen, proposal.moves), proposal)
  for (a, b) in all_pairs {
    if night.clash(links, proposal.moves, a, b) { expect proposal.unsolved.has((a, b)) }
  }
}

fn rivals_unless(is_free: [[Bool; 3]; 4]) -> List<(JobId, JobId)> {
  all_pairs.filter(((a, b)) => not is_free[b][a])
}

test "run again in the queues that were seen, nothing is worse, and all that remains is listed" (
  links: [Link; 4],
  is_free: [[Bool; 3]; 4],
) {
  check_queued(links, play_in_turn(links, rivals_unless(is_free), [0, 0, 0, 0]))
}

// Plays a scheduler that makes a job wait for another, if that's queued or going when it's due.
fn play_with_waits(links: [Link], awaited: [Size?]) -> List<Actual> {
  slots = play(links, 0, [0, 0, 0, 0])
  var runs = copy slots
  for job, slot in slots {
    ahead = awaited[job] else continue
    if slots[ahead].from <= slot.from < runs[ahead].to {
      runs[job] = ran(slot.command, runs[ahead].to, slot.to - slot.from)
    }
  }

  runs
}

test "if each job waits for at most one other, no need or deadline is worse or goes unlisted" (
  links: [Link; 4],
  picks: [Few; 4],
) {
  wanted = List<Size?>.filled_by(4, job => if picks[job] % 4 < job { picks[job] % 4 } else { none })
  check_queued(links, play_with_waits(links, wanted))
}

test "a job that loses its place in a queue goes behind the other, if that's soon enough" {
  (finish_by, move) = each(("03:50", 120), ("03:49", 0))
  plan = plan_of([
    job("update", daily(1h), max_move: 0s),
    job("extract", daily(80m), finish_by: finish_by),
    job("notices", daily(90m), max_move: 0s),
  ])
  runs = [ran("update", 1h, 90m), ran("extract", 150m, 30m), ran("notices", 3h, 50m)]
  expect proposed(runs, plan).moves == [0, move, 0]
}

test "a queue that wasn't in the order of its slots stays as it was, if none of it moves" {
  plan = plan_of([
    job("update", daily(1h), max_move: 0s),
    job("extract", daily(80m), max_move: 0s),
    job("notices", daily(90m), finish_by: "03:20", max_move: 0s),
  ])
  runs = [ran("update", 1h, 90m), ran("notices", 150m, 50m), ran("extract", 200m, 5m)]
  expect proposed(runs, plan) == Proposal { moves: [0, 0, 0], unsolved: [(0, 1), (0, 2), (1, 2)] }
}

test "others needn't keep clear of an unexplained wait, if its job isn't moved" {
  plan = plan_of([job("extract", daily(2h)), job("backup", daily(130m), apart_from: ["extract"])])
  runs = [ran("backup", 130m, 10m), ran("extract", 160m, 20m)]
  expect proposed(runs, plan) == Proposal { moves: [0, 0], unsolved: [] }
}

test "a moved job may be as late as it was, even if it waited for an extra run" {
  (finish_by, move) = each(("04:10", 70), ("04:09", 0))
  plan = plan_of([
    job("update", daily(1h)),
    job("extract", daily(2h), finish_by: finish_by),
    job("backup", daily(150m), apart_from: ["extract"], max_move: 0s),
  ])
  runs = [
    ran("update", 1h, 10m),
    ran(each("logrotate", "update"), 110m, 50m),
    ran("backup", 150m, 40m),
    ran("extract", 160m, 20m),
  ]
  expect proposed(runs, plan).moves == [0, move, 0]
}

// A start is this many steps late for no job's sake. If it's moved, it may be `spared` some of
// that.
data Late { steps: Few, spared: Few }

fn play_late(links: [Link], lates: [Late], moves: [Minutes]) -> List<Actual> {
  var runs = play(links, 0, moves)
  for job, edit run in runs {
    steps = if moves[job] == 0 {
      lates[job].steps
    } else {
      max(lates[job].steps - lates[job].spared, 0)
    }

    (run.from, run.to) = (run.from + steps * 5m, run.to + steps * 5m)
  }

  runs
}

test "however much of its lateness a moved job keeps, nothing is worse or goes unlisted" (
  links: [Link; 4],
  lates: [Late; 4],
) {
  // A late start just as another run ends would be taken for a wait.
  before = play_late(links, lates, [0, 0, 0, 0])
  if all_jobs.any(job => lates[job].steps > 0 and before.any(run => run.to == before[job].from)) {
    return
  }

  proposal = propose_links(links, [before], 0s)
  again = play_late(links, lates, proposal.moves)
  check_demands(links, before, again, proposal)
  for (a, b) in all_pairs {
    collides = are_kept_apart(links, a, b) and overlap(again[a], again[b])
    if collides or (proposal.moves[a] == 0 and proposal.moves[b] == 0) {
      expect proposal.unsolved.has((a, b)) == collides
    }
  }
}

// Whether any of this job's needs, or its deadline, is worse on either night than with no moves.
fn is_harmed(links: [Link], job: JobId, moves: [Minutes]) -> Bool {
  (before, after) = (both_nights(links, [0, 0, 0, 0]), both_nights(links, moves))
  for night in 0..2 {
    was = overruns(links, before, night, 0s)
    for at, (each, _, over) in overruns(links, after, night, 0s) {
      if each == job and over > was[at].2 { return true }
    }
  }

  false
}

// Whether this job's move harms nothing, once those after it have moved as little as they can.
fn is_allowed(links: [Link], job: JobId, take moves: List<Minutes>) -> Bool {
  if is_harmed(links, job, moves) { return false }

  for later in job + 1..4 {
    while is_harmed(links, later, moves) {
      if moves[later] == links[later].max_move * 5 { return false }
      moves[later] += 5
    }
  }

  true
}

// Counts the nights on which this job is too soon, or collides with one that's listed before it.
fn bad_nights(links: [Link], job: JobId, moves: [Minutes]) -> Int {
  nights = both_nights(links, moves)
  [0, 1].count(night => {
    run = nights[night][job]
    overruns(links, nights, night, 0s)
        .any(((each, need, over)) => each == job and need is not none and over > 0s)
      or List.filled_by(job, other => other).any(other => {
        (links[job].needs[other] or links[job].apart_from[other])
          and nights[night][other].from < run.to
          and run.from < nights[night][other].to
      })
  })
}

test "in a chain, each job gets the allowed move that trying them all would choose" (
  drawn: [Link; 4],
) {
  // Each job needs the one before and can move, so there's only one order to place them in.
  var links = copy drawn
  for job, edit link in links {
    link.max_move = link.max_move % 12 + 1
    if job > 0 { link.needs[job - 1] = true }
  }

  var moves: List<Minutes> = [0, 0, 0, 0]
  for job in 0..4 {
    var choices = List<(Int, Minutes)>()
    for step in 0..=links[job].max_move {
      moves[job] = step * 5
      if is_allowed(links, job, moves) { choices.push((bad_nights(links, job, moves), moves[job])) }
    }

    moves[job] = choices.min()?.1 else panic("an allowed move leaves the next job one")
  }

  expect propose_links(links, both_nights(links, [0, 0, 0, 0]), 0s).moves
    == after_dropping(links, moves)
}

// A slow model of which moves are dropped in a chain, where all of the jobs are linked.
fn after_dropping(links: [Link], found: [Minutes]) -> List<Minutes> {
  pushed = all_jobs.map(job => all_jobs.filter(other => made_way_for(links, found, other, job)))
  with_pushed = all_jobs.map(job => graph.reachable([job], each => pushed[each]).keys())
  var moves = copy found
  loop {
    alone: List<List<JobId>> = all_jobs.filter(job => moves[job] > 0).map(job => [job])
    idle =
      alone.filter(jobs => all_jobs.any(other => moves[other] == 0 and pushed[other].has(jobs[0])))
    total = punctual_total(links, moves)
    moves = best_drop(links, moves, alone, total - 1)
      else best_drop(links, moves, idle, total)
      else best_drop(
        links,
        moves,
        all_jobs.filter(job => moves[job] > 0).map(job => with_pushed[job]),
        total - 1,
      )
      else best_drop(links, moves, [all_jobs], total - 1)
      else return moves
  }
}

fn made_way_for(links: [Link], moves: [Minutes], job: JobId, other: JobId) -> Bool {
  if job == other or moves[job] == 0 or moves[other] == 0 { return false }
  if other < job and links[job].needs[other] { return true }

  are_kept_apart(links, min(job, other), max(job, other))
    and both_nights(links, dropped(moves, [job])).any(runs => overlap(runs[job], runs[other]))
}

fn dropped(moves: [Minutes], jobs: [JobId]) -> List<Minutes> {
  var fewer = copy moves
  for job in jobs { fewer[job] = 0 }
  fewer
}

// Of the groups that may be dropped, drops the one that leaves the lowest total, up to `most`.
fn best_drop(links: [Link], moves: [Minutes], groups: [List<JobId>], most: Int) -> List<Minutes>? {
  choices = groups
    .map(jobs => dropped(moves, jobs))
    .filter(
      fewer => punctual_total(links, fewer) <= most
        and not all_jobs.any(job => is_harmed(links, job, fewer))
    )
  choices.min_by(fewer => punctual_total(links, fewer))
}

// For each pair of jobs, counts the nights on which they clash or one starts too soon.
fn total_of(links: [Link], nights: [List<Actual>], clash: fn(Size, JobId, JobId) -> Bool) -> Int {
  var total = 0
  for night in 0..nights.size {
    unmet = overruns(links, nights, night, 0s).filter(((_, _, over)) => over > 0s)
    total += all_pairs.count(((a, b)) => {
      clash(night, a, b) or unmet.any(((job, need, _)) => job == b and need == a)
    })
  }

  total
}

fn punctual_total(links: [Link], moves: [Minutes]) -> Int {
  nights = both_nights(links, moves)
  total_of(links, nights, (night, a, b) => {
    are_kept_apart(links, a, b) and overlap(nights[night][a], nights[night][b])
  })
}

test "a proposal is never worse than no moves, or than dropping one of its own" (links: [Link; 4]) {
  moves = propose_links(links, both_nights(links, [0, 0, 0, 0]), 0s).moves
  total = punctual_total(links, moves)
  expect total <= punctual_total(links, [0, 0, 0, 0])
  expect best_drop(links, moves, all_jobs.map(job => [job]), total - 1) is none
}

fn Queued.total(self, links: [Link], moves: [Minutes]) -> Int {
  total_of(links, [play_in_turn(links, @seen, moves)], (_, a, b) => @clash(links, moves, a, b))
}

test "a proposal is never worse than no moves in the queues that were seen" (
  links: [Link; 4],
  is_free: [[Bool; 3]; 4],
) {
  night = Queued.of(links, play_in_turn(links, rivals_unless(is_free), [0, 0, 0, 0])) else return
  moves = propose_links(links, [night.runs], 0s).moves
  expect night.total(links, moves) <= night.total(links, [0, 0, 0, 0])
}

// The update overruns on one night of three, which pushes the extract into the notices. The check
// has to move on every night, for the intake alone.
fn moves_after_overrun(
  print_due: Duration,
  print_avoids: Str,
  print_max_move: Duration? = none,
) -> List<Minutes> {
  plan = plan_of([
    job("intake", daily(0h)),
    job("check", daily(10m), apart_from: ["intake", "extract"]),
    job("update", daily(1h), max_move: 0s),
    job("extract", daily(2h), apart_from: ["update"], max_move: 1h),
    job("notices", daily(3h), apart_from: ["extract"], max_move: 30m),
    job("print", daily(print_due), apart_from: [print_avoids], max_move: print_max_move),
  ])

  var runs = List<Actual>()
  for day, update in [40m, 2h, 40m] {
    night: List<(Str, Duration, Duration)> = [
      ("intake", 0h, 20m),
      ("check", 10m, 10m),
      ("update", 1h, update),
      ("extract", 2h, 30m),
      ("notices", 3h, 20m),
      ("print", print_due, 1h),
    ]
    for (name, from, length) in night { runs.push(ran(name, day * 24h + from, length)) }
  }

  over_three_nights(runs, plan).moves
}

test "moves that only do harm together are dropped together, and no others" {
  expect moves_after_overrun(210m, "notices") == [0, 10, 0, 60, 30, 20]
  expect moves_after_overrun(210m, "notices", print_max_move: 1m) == [0, 10, 0, 0, 0, 0]
}

test "a move that only made way for a dropped one goes too" {
  expect moves_after_overrun(190m, "extract", print_max_move: 1m) == [0, 10, 0, 0, 0, 0]
}
