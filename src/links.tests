// The drawn timetables that reruns.tests, its play schedulers and its slow models share.
import zone
import ./office
import ./plans { Plan, PlannedJob, daily, job, plan_of }
import ./timetable { JobId }

// Four jobs, due about half an hour apart. Times are in steps of five minutes, and a job can only
// need or wait for one that's listed before it.
pub data Link {
  due: Few,
  max_move: Allowed,
  finish_after: Allowed?,
  needs: [Bool; 3],
  apart_from: [Bool; 3],
  lengths: [Step; 2],
}

pub type Few = Int where 0 <= it <= 11
pub type Step = Int where 1 <= it <= 36
pub type Allowed = Int where 0 <= it <= 48

pub const link_names: List<Text> = ["intake", "update", "extract", "print"]

pub const all_jobs: List<JobId> = [0, 1, 2, 3]

pub const all_pairs: List<(JobId, JobId)> = [(0, 1), (0, 2), (1, 2), (0, 3), (1, 3), (2, 3)]

pub fn has_pair(pairs: [(JobId, JobId)], a: JobId, b: JobId) -> Bool {
  pairs.has((a, b)) or pairs.has((b, a))
}

pub fn due_of(links: [Link], job: Size) -> Duration { job * 30m + links[job].due * 5m }

pub fn deadline_of(links: [Link], job: Size) -> Duration? {
  due_of(links, job) + (try links[job].finish_after + 1) * 5m
}

pub fn are_kept_apart(links: [Link], a: JobId, b: JobId) -> Bool {
  links[b].needs[a] or links[b].apart_from[a]
}

pub fn plan_of_links(links: [Link]) -> Plan {
  var jobs = List<PlannedJob>()
  for at, link in links {
    jobs.push(
      job(
        link_names[at],
        daily(due_of(links, at)),
        apart_from: names_where(link.apart_from[..at]),
        needs: names_where(link.needs[..at]),
        finish_by: deadline_of(links, at).map(deadline => zone.format("%R", office.at(deadline))),
        max_move: link.max_move * 5m,
      )
    )
  }

  plan_of(jobs)
}

fn names_where(is_named: [Bool]) -> List<Text> {
  all_jobs[..is_named.size].filter(job => is_named[job]).map(job => link_names[job])
}
