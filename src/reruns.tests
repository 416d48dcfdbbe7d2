// Draws nights, asks for a proposal, and runs the nights again at the proposed times.
import ./demands { Unmet }
import ./links { Few, Link, Step, all_jobs, all_pairs, are_kept_apart, plan_of_links }
import ./minutes { Minutes }
import ./models {
  Queued, after_dropping, best_drop, blocked_nights, is_allowed, overlap, overruns, punctual_total,
}
import ./office { Actual, proposed, ran, roster_of }
import ./overlaps
import ./plans { office_plan }
import ./proposal { Proposal }
import ./schedulers {
  Late, Nights, Waiting, both_nights, nights_with, play_in_turn, play_late, play_with_waits,
  rivals_unless,
}

fn propose_links(links: [Link], nights: [List<Actual>], margin: Duration) -> Proposal {
  periods = List.filled_by(nights.size, night => (night * 24h, night * 24h + 16h))
  proposed(nights.flat_map(runs => runs), plan_of_links(links), periods, margin)
}

fn check_demands(links: [Link], before: [Actual], again: [Actual], proposal: Proposal) {
  was = overruns(links, [before], 0, 0s)
  for at, (job, need, over) in overruns(links, [again], 0, 0s) {
    expect over <= was[at].2
    if over > 0s { expect proposal.unmet.has(Unmet { job, need, nights: 1 }) }
  }
}

// A run starts this many times five minutes after 01:00, or else as soon as the one before it ends.
data Drawn { job: Job, start: Step?, length: Step }
type Job = update | extract | notices
type Night = List<Drawn> where it.size <= 6

test "the timetable is never passed as it stands if its runs were seen to collide" (night: Night) {
  var actual = List<Actual>()
  for each in night {
    from = each.start.map(start => 55m + start * 5m) else actual.last()?.to else 1h
    actual.push(ran(each.job.name, from, each.length * 5m))
  }

  roster = roster_of(actual, [(0h, 24h)])
  has_collided = overlaps.find(roster.runs, office_plan().timetable()).any(overlap => {
    overlap.is_certain
      and roster.runs[overlap.first].due is not none
      and roster.runs[overlap.second].due is not none
  })

  if has_collided {
    expect Proposal.of(roster, office_plan().timetable(), 0s)
      != Proposal { moves: [0, 0, 0, 0], unsolved: [] }
  }
}

// Schedulers that start each job on time.

test "if the same nights are run again at the proposed times, only the unsolved pairs collide" (
  nights: Nights,
  limit: u8,
) {
  plan = office_plan().changing("extract", max_move: limit * 1m)
  proposal = proposed(nights_with(nights, [0, 0, 0]), plan, [(0h, 72h)])
  expect proposal.moves[1] <= limit

  again = nights_with(nights, proposal.moves)
  for (other, name) in [(0, "update"), (2, "notices")] {
    if proposal.unsolved.has((other, 1)) or proposal.unsolved.has((1, other)) { continue }
    for extract in again.filter(run => run.command == "extract") {
      expect again.all(
        run => run.command != name or run.to <= extract.from or extract.to <= run.from
      )
    }
  }
}

test "run again at the proposed times, no need or deadline is worse, and just the unmet are listed" (
  links: [Link; 4],
  margin: Few,
) {
  before = both_nights(links, [0, 0, 0, 0])
  proposal = propose_links(links, before, margin * 1m)
  after = both_nights(links, proposal.moves)
  was = List.filled_by(2, night => overruns(links, before, night, margin * 1m))
  now = List.filled_by(2, night => overruns(links, after, night, margin * 1m))

  var unmet = List<Unmet>()
  for at, (job, need, _) in now[0] {
    expect now[0][at].2 <= was[0][at].2 and now[1][at].2 <= was[1][at].2
    nights = now.count(night => night[at].2 > 0s)
    if nights > 0 { unmet.push(Unmet { job, need, nights }) }
  }

  expect proposal.unmet == unmet
}

test "in a chain, each job gets the allowed move that trying them all would choose" (
  drawn: [Link; 4],
) {
  // Each job needs the one before and can move, so there's only one order to place them in.
  var links = copy drawn
  for job, edit link in links {
    link.max_move = link.max_move % 12 + 1
    if job > 0 { link.needs[job - 1] = true }
  }

  var moves: List<Minutes> = [0, 0, 0, 0]
  for job in 0..4 {
    var choices = List<(Int, Minutes)>()
    for step in 0..=links[job].max_move {
      moves[job] = step * 5
      if is_allowed(links, job, moves) {
        choices.push((blocked_nights(links, job, moves), moves[job]))
      }
    }

    moves[job] = choices.min()?.1 else panic("an allowed move leaves the next job one")
  }

  expect propose_links(links, both_nights(links, [0, 0, 0, 0]), 0s).moves
    == after_dropping(links, moves)
}

test "a proposal is never worse than no moves, or than dropping one of its own" (links: [Link; 4]) {
  moves = propose_links(links, both_nights(links, [0, 0, 0, 0]), 0s).moves
  total = punctual_total(links, moves)
  expect total <= punctual_total(links, [0, 0, 0, 0])
  expect best_drop(links, moves, all_jobs.map(job => [job]), total - 1) is none
}

// Schedulers that make jobs wait.

test "if a night with a wait is run again at the proposed times, only the unsolved pairs collide" (
  night: Waiting,
) {
  var plan = office_plan()
  for job, name in ["update", "extract", "notices"] {
    plan = plan.changing(name, max_move: night.max_moves[job] * 5m)
  }

  recorded = night.runs([0, 0, 0]).first_items(if night.is_extra { 4 } else { 3 })
  proposal = proposed(recorded, plan)
  again = night.runs(proposal.moves)
  for (a, b) in [(0, 1), (1, 2)] {
    if again[a].from < again[b].to and again[b].from < again[a].to {
      expect proposal.unsolved.has((a, b))
    }
  }
}

fn check_queued(links: [Link], runs: [Actual]) {
  night = Queued.of(links, runs) else return
  proposal = propose_links(links, [night.runs], 0s)
  check_demands(links, runs, play_in_turn(links, night.seen, proposal.moves), proposal)
  for (a, b) in all_pairs {
    if night.clash(links, proposal.moves, a, b) { expect proposal.unsolved.has((a, b)) }
  }
}

test "run again in the queues that were seen, nothing is worse, and all that remains is listed" (
  links: [Link; 4],
  is_free: [[Bool; 3]; 4],
) {
  check_queued(links, play_in_turn(links, rivals_unless(is_free), [0, 0, 0, 0]))
}

test "if each job waits for at most one other, no need or deadline is worse or goes unlisted" (
  links: [Link; 4],
  picks: [Few; 4],
) {
  wanted = List<Size?>.filled_by(4, job => if picks[job] % 4 < job { picks[job] % 4 } else { none })
  check_queued(links, play_with_waits(links, wanted))
}

test "a proposal is never worse than no moves in the queues that were seen" (
  links: [Link; 4],
  is_free: [[Bool; 3]; 4],
) {
  night = Queued.of(links, play_in_turn(links, rivals_unless(is_free), [0, 0, 0, 0])) else return
  moves = propose_links(links, [night.runs], 0s).moves
  expect night.total(links, moves) <= night.total(links, [0, 0, 0, 0])
}

// A scheduler that starts jobs late for no reason that can be seen.

test "however much of its lateness a moved job keeps, nothing is worse or goes unlisted" (
  links: [Link; 4],
  lates: [Late; 4],
) {
  // A late start just as another run ends would be taken for a wait.
  before = play_late(links, lates, [0, 0, 0, 0])
  if all_jobs.any(job => lates[job].steps > 0 and before.any(run => run.to == before[job].from)) {
    return
  }

  proposal = propose_links(links, [before], 0s)
  again = play_late(links, lates, proposal.moves)
  check_demands(links, before, again, proposal)
  for (a, b) in all_pairs {
    collides = are_kept_apart(links, a, b) and overlap(again[a], again[b])
    if collides or (proposal.moves[a] == 0 and proposal.moves[b] == 0) {
      expect proposal.unsolved.has((a, b)) == collides
    }
  }
}
