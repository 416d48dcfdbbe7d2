// Writes what happened, night by night.
import time
import ./delays { Effect }
import ./durations
import ./history { Run, Span }
import ./lapses
import ./nights { night_of }
import ./overlaps
import ./roster { JobRun, Miss, Roster }
import ./timetable { JobId, Timetable }
import ./wording { date_and_time, length, section }

type Report { timetable: read Timetable, roster: read Roster }

pub fn write(roster: Roster, watched: [Span], timetable: Timetable) -> Text {
  report = Report { timetable, roster }
  spans: List<List<Text>> =
    watched.map(span => ["{report.when(span.from)} to {report.when(span.to)}"])
  var sections: List<Text> = [section("Watched", spans)]
  sections.append(report.nights())
  sections.push(report.overlaps())
  if timetable.has_needs() { sections.push(report.too_soon(watched)) }
  if timetable.has_deadlines() { sections.push(report.overdue(watched)) }
  sections.push(report.delays())
  sections.push(report.durations())
  if not report.roster.unidentified.is_empty() { sections.push(report.unidentified()) }
  sections.join("\n")
}

fn Report.when(self, moment: Moment) -> Text { date_and_time(moment, @timetable.zone) }

fn Report.name(self, job: JobId) -> Text { @timetable.jobs[job].name }

// A row of a night's table, and the time that it's listed under.
data Entry { at: Moment, cells: List<Text> }

fn Report.nights(self) -> List<Text> {
  var entries =
    @roster.runs.map(each => @run_entry(each)) + @roster.misses.map(miss => @miss_entry(miss))
  entries.sort_by(entry => entry.at)

  var nights = Map<time.Date, List<List<Text>>>()
  for entry in take entries {
    night = night_of(entry.at, @timetable.zone)
    nights.get_or_insert(night, [["job", "due", "started", "ran for"]]).push(entry.cells)
  }

  nights.map((night, rows) => section("Night of {night}", rows))
}

fn Report.run_entry(self, each: JobRun) -> Entry {
  due = each.due.map(slot => @timetable.zone.format("%R", slot)) else "-"
  started = @timetable.zone.format("%T", each.run.started)
  var remarks = List<Text>()
  if each.due is none { remarks.push("extra run") }
  if each.lateness(@timetable) is some(lateness) { remarks.push("{length(lateness)} late") }
  if not each.run.is_end_seen { remarks.push("end not seen") }

  cells = [@name(each.job), due, started, ran_for(each.run), remarks.join(", ")]
  Entry { at: each.listed_at(), cells }
}

fn ran_for(run: Run) -> Text {
  "{length(run.seen_for())}{if run.is_end_seen { "" } else { "+" }}"
}

fn Report.miss_entry(self, miss: Miss) -> Entry {
  verdict = if miss.is_certain { "missed" } else { "no start seen (only partly watched)" }
  due = @timetable.zone.format("%R", miss.due)
  Entry { at: miss.due, cells: [@name(miss.job), due, "-", "-", verdict] }
}

fn Report.overlaps(self) -> Text {
  var rows = List<List<Text>>()
  for overlap in overlaps.find(@roster.runs, @timetable) {
    (a, b) = (@roster.runs[overlap.first], @roster.runs[overlap.second])
    names = if a.job == b.job {
      "two runs of {@name(a.job)}"
    } else {
      "{@name(a.job)} and {@name(b.job)}"
    }

    verdict = if overlap.is_certain {
      "certain, for at least {length(overlaps.at_least(a.run, b.run))}"
    } else {
      "possible, for at most {length(overlaps.at_most(a.run, b.run).round_up(1s))}"
    }

    rows.push([@when(max(a.run.started, b.run.started)), names, verdict])
  }

  section("Overlaps", rows)
}

// A row about a need or a deadline that wasn't met.
data Lapse { at: Moment, job: JobId, verdict: Text }

fn Report.too_soon(self, watched: [Span]) -> Text {
  @lapses("Started too soon", lapses.too_soon(@roster, watched, @timetable).map(found => {
    (each, need) = (@roster.runs[found.run], @name(found.need))
    verdict = if found.source is none { "with no run of {need}" } else { "before {need} had ended" }
    Lapse { at: each.run.started, job: each.job, verdict }
  }))
}

fn Report.overdue(self, watched: [Span]) -> Text {
  @lapses("Not done in time", lapses.overdue(@roster, watched, @timetable).map(found => {
    verdict = found.over.map(over => "at least {length(over)} over") else "no run"
    Lapse { at: found.deadline, job: found.job, verdict }
  }))
}

// Jobs that are due together start a moment apart, so this goes by the second that's shown.
fn Report.lapses(self, heading: Str, take rows: List<Lapse>) -> Text {
  rows.sort_by(row => (row.at.round_down(1s), row.job))
  section(heading, rows.map(row => [@when(row.at), @name(row.job), row.verdict]))
}

fn Report.delays(self) -> Text {
  var rows = List<List<Text>>()
  spread = delays.by_origin(@roster, @timetable)
  for at in spread.keys().sorted() {
    origin = @roster.runs[at]
    start = origin.lateness(@timetable).map(late => " started {length(late)} late and") else ""
    rows.push([
      @when(origin.run.started),
      "{@name(origin.job)}{start} ran for {ran_for(origin.run)}",
    ])
    for effect in spread[at] { rows.push(["", "  {@describe(effect)}"]) }
  }

  section("Delays, by the run that they seem to have spread from", rows)
}

fn Report.describe(self, effect: Effect) -> Text {
  match effect {
    :late(at, cause) => {
      held = @roster.runs[at]
      lateness = held.lateness(@timetable) else panic("only a late run is held up")
      "{@name(held.job)} started {length(lateness)} late, just after {@name(@roster.runs[cause].job)} ended"
    }
    :missed(at, cause) => {
      miss = @roster.misses[at]
      due = @timetable.zone.format("%R", miss.due)
      "{@name(miss.job)} wasn't seen to start at {due}, while {@name(@roster.runs[cause].job)} was running"
    }
  }
}

fn Report.durations(self) -> Text {
  var rows: List<List<Text>> = [["job", "whole runs", "shortest", "median", "longest"]]
  for job in 0..@timetable.jobs.size {
    runs = durations.scheduled_runs(@roster.runs, job)
    range = durations.range_of(runs)
    var row: List<Text> = match range {
      some(known) => [
        @name(job),
        "{known.count}",
        length(known.shortest),
        length(known.median),
        length(known.longest.round_up(1s)),
      ]
      none => [@name(job), "0", "-", "-", "-"]
    }

    if durations.unfinished_beyond(runs, range) is some(so_far) {
      row.push("an unfinished run took at least {length(so_far)}")
    }

    rows.push(row)
  }

  section("Durations", rows)
}

// A missed job whose command is misspelled in the timetable shows up here.
fn Report.unidentified(self) -> Text {
  var counts = Map<Text, Int>()
  for run in @roster.unidentified {
    // Under cron, the first command is cron's own.
    commands = run.commands.first_items(2).join(" -> ")
    counts.increment(if commands.is_empty() { "(no command of its own)" } else { commands })
  }

  commonest = counts.entry_list().sorted_by(entry => -entry.value)
  section("Runs that are no job's", commonest.map(entry => [
    entry.value.with_noun("run", "runs"),
    entry.key,
  ]))
}
