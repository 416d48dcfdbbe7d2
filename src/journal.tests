fn look_at(second: Int, runs: [Sighting] = []) -> Look {
  Look { at: Moment.from_seconds(second), boot: "b", uptime: second * 1s, runs }
}

fn run(pid: Int, commands: [Text] = []) -> Sighting { Sighting { pid, started: 0s, commands } }

// Lists the second of each line that's kept, with a | before one that comes after a break.
fn kept(looks: [Look]) -> Text {
  var recorder = Recorder.new(1s), lines = List<Look>()
  for look in looks { lines.append(recorder.record(look)) }
  lines.append(recorder.flush())
  lines
    .map(line => "{if line.follows is none { "|" } else { "" }}{line.uptime.seconds()}")
    .join(" ")
}

test "a quiet watch keeps a line each minute, and its last" {
  expect kept(List.filled_by(150, second => look_at(second))) == "|0 60 120 149"
}

test "the looks on both sides of a start and of an end are kept" {
  looks = List.filled_by(30, second => if 10 <= second < 20 {
    look_at(second, [run(7)])
  } else {
    look_at(second)
  })

  expect kept(looks) == "|0 9 10 19 20 29"
}

test "a stall makes a break" {
  expect kept([look_at(0), look_at(1), look_at(7), look_at(14), look_at(15)]) == "|0 7 |14 15"
}

test "setting the clock makes a break" {
  stepped = Look { ..look_at(2), at: Moment.from_seconds(each(-3600, 3600)) }
  expect kept([look_at(0), look_at(1), stepped]) == "|0 1 |2"
}

test "each of a run's commands is written once" {
  var recorder = Recorder.new(1s)
  expect recorder.record(look_at(0, [run(7, ["a", "a"])]))[0].runs == [run(7, ["a"])]
  expect recorder.record(look_at(1, [run(7, ["a", "b"])]))[0].runs == [run(7, ["b"])]
  expect recorder.record(look_at(2, [run(7, ["b"]), run(8, ["b"])]))[0].runs
    == [run(7), run(8, ["b"])]
  expect recorder.record(look_at(3, [run(7, ["a"]), run(8)])) == []
}

test "a line reads back, and a part of one doesn't" (command: Text, cut: u8) {
  look = look_at(5, [run(7, [command])])
  line = encode([look])
  expect line.lines().size == 1 and decode(line) == look
  expect decode(line.bytes[..Int(cut) % (line.size - 1)]) is none
}

test "the journal's format" {
  expect encode([Look { ..look_at(5, [run(7, ["update"])]), follows: 4s }]).trim()
    == `{"at":"1970-01-01T00:00:05.000Z","boot":"b","uptime":5000,"follows":4000,`
      + `"runs":[{"pid":7,"started":0,"commands":["update"]}]}`
}

test "a line with a run that hadn't started yet is damaged" {
  expect decode(encode([look_at(5, [Sighting { pid: 7, started: 6s }])])) is none
}
