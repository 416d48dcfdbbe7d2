// Writes what happened, night by night.
import time
import ./history { History, Run }
import ./roster { JobRun, Miss, Roster }
import ./timetable { Timetable }
import ./wording { date_and_time, length, night_of, section }

type Report { timetable: read Timetable, roster: Roster }

pub fn write(history: History, timetable: Timetable) -> Text {
  report = Report { timetable, roster: Roster.of(history, timetable) }
  watched: List<List<Text>> =
    history.watched.map(span => ["{report.when(span.from)} to {report.when(span.to)}"])
  var sections: List<Text> = [section("Watched", watched)]
  sections.append(report.nights())
  if not report.roster.strangers.is_empty() { sections.push(report.strangers()) }
  sections.join("\n")
}

fn Report.when(self, moment: Moment) -> Text { date_and_time(moment, @timetable.zone) }

// A row of a night's table, and the time that it's listed under.
data Entry { at: Moment, cells: List<Text> }

fn Report.nights(self) -> List<Text> {
  var entries =
    @roster.runs.map(each => @run_entry(each)) + @roster.misses.map(miss => @miss_entry(miss))
  entries.sort_by(entry => entry.at)

  var nights = Map<time.Date, List<List<Text>>>()
  for entry in take entries {
    night = night_of(entry.at, @timetable.zone)
    nights.get_or_insert(night, [["job", "due", "started", "ran for"]]).push(entry.cells)
  }

  nights.map((night, rows) => section("Night of {night}", rows))
}

fn Report.run_entry(self, each: JobRun) -> Entry {
  due = each.due.map(slot => @timetable.zone.format("%R", slot)) else "-"
  started = @timetable.zone.format("%T", each.run.started)
  var remarks = List<Text>()
  if each.due is none { remarks.push("extra run") }
  if each.lateness(@timetable) is some(lateness) { remarks.push("{length(lateness)} late") }
  if not each.run.is_end_seen { remarks.push("end not seen") }

  cells = [@timetable.jobs[each.job].name, due, started, ran_for(each.run), remarks.join(", ")]
  Entry { at: each.due else each.run.started, cells }
}

fn ran_for(run: Run) -> Text {
  "{length(run.last_seen - run.started)}{if run.is_end_seen { "" } else { "+" }}"
}

fn Report.miss_entry(self, miss: Miss) -> Entry {
  verdict = if miss.is_certain { "missed" } else { "no start seen (only partly watched)" }
  due = @timetable.zone.format("%R", miss.due)
  Entry { at: miss.due, cells: [@timetable.jobs[miss.job].name, due, "-", "-", verdict] }
}

// A missed job whose command is misspelled in the timetable shows up here.
fn Report.strangers(self) -> Text {
  var counts = Map<Text, Int>()
  for run in @roster.strangers {
    // Under cron, the first command is cron's own.
    commands = run.commands.first_items(2).join(" -> ")
    counts.increment(if commands.is_empty() { "(no command of its own)" } else { commands })
  }

  commonest = counts.entry_list().sorted_by(entry => -entry.value)
  section("Runs that are no job's", commonest.map(entry => [
    entry.value.with_noun("run", "runs"),
    entry.key,
  ]))
}
