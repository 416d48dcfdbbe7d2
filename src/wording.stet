// How times are written for the operator. They're all on the timetable's clock.
import time
import unicode
import zone

pub fn hour_and_minute(clock: time.TimeOfDay) -> Text {
  "{clock.hour.zero_pad(2)}:{clock.minute.zero_pad(2)}"
}

pub fn date_and_time(moment: Moment, local: zone.Zone) -> Text { local.format("%F %T", moment) }

// Writes a length of time in whole seconds, rounded down, as in 1h05m or 3m20s.
pub fn length(duration: Duration) -> Text {
  total = duration.abs().seconds()
  (hours, minutes, seconds) = (total / 3600, total / 60 % 60, total % 60)
  if total < 60 { return "{seconds}s" }

  start = if hours > 0 { "{hours}h{minutes.zero_pad(2)}m" } else { "{minutes}m" }
  if seconds > 0 { "{start}{seconds.zero_pad(2)}s" } else { start }
}

// Writes a heading with an indented table below it.
pub fn section(heading: Str, rows: [List<Text>]) -> Text {
  body = if rows.is_empty() { "none" } else { unicode.format_table(rows, []) }
  "{heading}\n" + body.lines().map(line => "  {line.trim_end()}\n").join("")
}

test length {
  999ms         => "0s"
  59s           => "59s"
  3m + 5s       => "3m05s"
  1h            => "1h00m"
  26h + 5m + 9s => "26h05m09s"
}
