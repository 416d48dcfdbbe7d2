import unix { FakeProcess }
import ./fake_proc { disk_with_proc, process, stat_line }

with Fs, Disk, FileInfo, FileControl = disk_with_proc(), Process = FakeProcess.new()

test "a line from a real kernel is read" {
  line = "2150 (cat) R 2131 2130 1419 0 -1 4194304 100 0 0 0 0 0 0 0 20 0 1 0 7656 3133440 359 0\n"
  id = ProcessId { pid: 2150, started: 76.56s }
  expect parse_stat(2150, line) == ProcessEntry { id, parent: 2131, group: 2130, session: 1419 }
}

test "no name can pass for the fields after it" (name: Text) {
  entry = process(7, 1, 7, 3s)
  expect parse_stat(7, stat_line(entry, name)) == entry
  expect parse_stat(7, stat_line(entry, "x) Z 9 9 9 {name}")) == entry
}

test "a zombie has ended, unless it still has other threads" {
  entry = process(7, 1, 7)
  expect parse_stat(7, stat_line(entry, state: "Z")) is none
  expect parse_stat(7, stat_line(entry, state: "Z", threads: 2)) == entry
}

test "a line that's cut short is an error, and not the end of a process" {
  expect parse_stat(7, each("", "7 (sh)", "7 (sh) S 1 7 7")) fails BadStat { pid: 7 }
}

test "a snapshot leaves out a process that has gone, is hidden or is newer than the snapshot" {
  for entry in [process(7, 1, 7), process(8, 1, 8), process(9, 1, 9, 1_000_000h)] {
    Fs.files["/proc/{entry.id.pid}/stat"] = stat_line(entry).bytes
  }

  Fs.denied = ["/proc/8/stat"]
  Fs.files["/proc/10/cmdline"] = []
  expect snapshot().processes == [process(7, 1, 7)]
}

test "a command's arguments are joined by spaces" {
  Fs.files["/proc/7/cmdline"] = "sh\0-c\0update --all\0".bytes
  Fs.files["/proc/8/cmdline"] = []
  expect command(7) == "sh -c update --all"
  expect command(8) is none and command(9) is none
  expect boot() == "9e93219c"
}

test "a process that goes during the read has gone, but a lasting error is reported" {
  Fs.read.answer_next(:failed(:other))
  expect find(7) is none

  for _ in 0..2 { Fs.read.answer_next(:failed(:other)) }
  expect find(7) fails io.Error { reason: :other, .. }
}
