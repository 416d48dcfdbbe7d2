// What's supposed to run, and when.
import graph
import json { Json }
import time
import zone

// A job's position in the timetable.
pub type JobId = Size

pub type Limit = Duration where 0s <= it <= 24h

pub data Job {
  name: Text,
  schedule: zone.Cron,
  phrases: List<Phrase>,    // Any of these in a command line marks a run as this job's.
  apart_from: List<JobId>,  // This includes the jobs that it needs.
  needs: List<JobId>,       // Each once, and in the timetable's order.
  finish_by: time.TimeOfDay?,
  max_move: Limit,  // How much later a proposal may start it.
}

// Words that come one after another in a command line.
type Phrase = List<Text>

pub data Timetable {
  jobs: List<Job>,
  zone: zone.Zone,
  grace: Limit,     // A start is on time if it's this close to its slot, on either side.
  max_late: Limit,  // A start that's later than this isn't the slot's.
}

// The timetable as the operator writes it.
data TimetableFile { jobs: List<JobEntry>, grace: Text = "2m", max_late: Text = "6h" }

data JobEntry {
  name: Name,
  schedule: zone.Cron,
  commands: List<Text>,
  apart_from: List<Text> = [],
  needs: List<Text> = [],
  finish_by: json.Tree = :null,  // It's not a Text, so that the error for 630 can name the job.
  max_move: Text = "6h",
}

type Name = Text
  where not it.is_blank() and not it.char_list().any(c => c.is_unsafe_to_print()),
    "has to be printable, and not blank"

TimetableFile is Json

pub data Invalid { reason: Text }

pub fn parse(source: [u8], take local_zone: zone.Zone) -> Timetable {
  file = json.decode_strict<TimetableFile>(source) catch e { fail Invalid { reason: "{e}" } }
  grace = parse_limit("grace", file.grace)
  max_late = parse_limit("max_late", file.max_late)
  if max_late < grace { fail Invalid { reason: "max_late is less than grace" } }

  var jobs = List<Job>()
  for entry in file.jobs {
    job = parse_job(entry, file.jobs) catch e {
      fail Invalid { reason: "{entry.name}: {e.reason}" }
    }

    for other in jobs {
      if other.name == job.name { fail Invalid { reason: "two jobs are named {job.name}" } }
      if other.phrases.any(phrase => job.phrases.has(phrase)) {
        fail Invalid { reason: "{other.name} and {job.name} have the same command" }
      }
    }

    jobs.push(job)
  }

  refuse_circles(jobs)
  Timetable { jobs, zone: local_zone, grace, max_late }
}

fn refuse_circles(jobs: [Job]) {
  _ = graph.Graph
      .of(jobs, (edges, job) => {
        for need in job.needs { edges.add(need) }
      })
      .reverse_toposort() catch circle {
    names = circle.nodes.map(job => jobs[job].name)
    fail Invalid { reason: "a circle of needs: {names.join(" needs ")} needs {names[0]}" }
  }
}

fn parse_job(entry: JobEntry, entries: [JobEntry]) -> Job {
  phrases = entry.commands.map(command => words_of(command))
  if phrases.is_empty() or phrases.any(phrase => phrase.is_empty()) {
    fail Invalid { reason: "it needs a command, and each needs a word" }
  }

  var needs = find_jobs(entry.needs, entries).sorted()
  needs.dedup()
  apart_from = find_jobs(entry.apart_from, entries) + needs
  finish_by = parse_finish_by(entry.finish_by)
  max_move = parse_limit("max_move", entry.max_move)
  Job {
    name: entry.name,
    schedule: entry.schedule,
    phrases,
    apart_from,
    needs,
    finish_by,
    max_move,
  }
}

fn find_jobs(names: [Text], entries: [JobEntry]) -> List<JobId> {
  var jobs = List<JobId>()
  for name in names {
    jobs.push(entries.find_where(entry => entry.name == name)
      else fail Invalid { reason: "no job is named {name}" })
  }

  jobs
}

fn parse_finish_by(written: json.Tree) -> time.TimeOfDay? {
  if written is :null { return none }
  if written is :text(text)
      and text.size == "HH:MM".size
      and time.TimeOfDay.parse(text) is some(clock) {
    return clock
  }

  fail Invalid { reason: "finish_by has to be a time of day as HH:MM, such as 06:30" }
}

fn parse_limit(field: Str, text: Str) -> Limit {
  if time.parse_duration(text) is some(duration) and Limit.of(duration) is some(limit) {
    return limit
  }

  fail Invalid { reason: "{field} has to be a time from 0s to 24h, such as 90m" }
}

// Whether it's wrong for runs of these jobs to overlap. A job should never overlap itself.
pub fn Timetable.keeps_apart(self, a: JobId, b: JobId) -> Bool {
  a == b or @jobs[a].apart_from.has(b) or @jobs[b].apart_from.has(a)
}

// Finds a run's job from its commands, in the order that they were seen. The first command that
// points to one job decides, so a job's helper doesn't turn the run into another job's.
pub fn Timetable.identify(self, commands: [Text]) -> JobId? {
  claim if result is some(job) { job < @jobs.size }

  for command in commands {
    if @job_named_in(words_of(command)) is some(job) { return job }
  }

  none
}

// The longest phrase decides, unless there's a tie between jobs.
fn Timetable.job_named_in(self, words: [Text]) -> JobId? {
  var found = List<(JobId, Phrase)>()
  for job, entry in @jobs {
    for phrase in entry.phrases {
      if has_phrase(words, phrase) { found.push((job, phrase)) }
    }
  }

  best = found.filter(((_, phrase)) => not found.any(((_, other)) => is_longer(other, phrase)))
  is_named = List.filled_by(@jobs.size, job => best.any(((owner, _)) => owner == job))
  if is_named.count(named => named) == 1 { is_named.find(true) } else { none }
}

// A phrase is longer if it has more words, or has the same ones with more of their folders.
fn is_longer(phrase: [Text], other: [Text]) -> Bool {
  phrase.size > other.size
    or (phrase.size == other.size and phrase != other and is_spelled(phrase, other))
}

fn has_phrase(words: [Text], phrase: [Text]) -> Bool {
  for start in 0..=words.size - phrase.size {
    if is_spelled(words[start..][..phrase.size], phrase) { return true }
  }

  false
}

// A word in the timetable may leave out a path's folders.
fn is_spelled(words: [Text], phrase: [Text]) -> Bool {
  for at, wanted in phrase {
    if words[at] != wanted and not words[at].ends_with("/{wanted}") { return false }
  }

  true
}

// Cron passes a whole line to `sh -c`, so the shell's punctuation separates words too.
const separators = ascii_set(" \t\r\n;&|<>()'\"")

fn words_of(command: Str) -> List<Text> {
  command.split_in(separators).filter(word => not word.is_empty()).map(word => copy word)
}

// Lists the times of day in a job's schedule, in order. They're the same on each of its days, and
// UTC has no day on which the clocks change.
pub fn Job.times_of_day(self) -> List<time.TimeOfDay> {
  utc = zone.Zone.new_utc()
  var times = List<time.TimeOfDay>(), after = Moment.epoch() - 1us
  while @schedule.next(utc, after) is some(due) and not times.has(time.time_of_day(due)) {
    times.push(time.time_of_day(due))
    after = due
  }

  times
}

// Lists the times at which a job is due, from `from` to `to` inclusive.
pub fn Timetable.slots(self, job: JobId, from: Moment, to: Moment) -> List<Moment> {
  var slots = List<Moment>(), after = from - 1us
  while @jobs[job].schedule.next(@zone, after) is some(due) and due <= to {
    slots.push(due)
    after = due
  }

  slots
}

// Moves are whole minutes.
pub fn Timetable.can_move(self, job: JobId) -> Bool { @jobs[job].max_move >= 1m }

pub fn Timetable.has_needs(self) -> Bool { @jobs.any(job => not job.needs.is_empty()) }

pub fn Timetable.has_deadlines(self) -> Bool { @jobs.any(job => job.finish_by is not none) }

// A slot's source is the needed job's latest slot at or before it, on any day.
pub fn Timetable.source(self, need: JobId, due: Moment) -> Moment? {
  @jobs[need].schedule.previous(@zone, due + 1us)
}

// A slot's deadline is the first time after it at which the clock reaches its job's `finish_by`.
pub fn Timetable.deadline(self, job: JobId, due: Moment) -> Moment? {
  finish_by = try @jobs[job].finish_by
  var date = @zone.to_local(due).date
  loop {
    (first, last) = match @zone.to_moment(zone.LocalTime { date, time: finish_by }) {
      :unique(moment) => (moment, moment)
      :ambiguous(earlier, later) => (earlier, later)
      :skipped(before_jump, _) => {
        jump = try @zone.next_change(before_jump)
        (jump, jump)
      }
    }

    if last > due {
      return if first > due { first } else { last }
    }

    date = try date.plus_days(1)
  }
}
