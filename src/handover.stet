// What an observer leaves in the journal's folder for the next one, so that runs outlast a restart.
import bytes { Bytes }
import crc
import file_details
import io
import ./tracker { Known, Root }

pub data Handover {
  boot: Text,
  known: Known = Known {},
  scheduler_commands: Map<Root, Text> = Map(),  // The command of each run's scheduler.
}

Handover is Bytes { is_saved = true }

fn file_in(folder: Path) -> Path { "{folder}/handover" }

// It isn't synced, since it's of no use once the power has failed.
pub fn Handover.save(self, folder: Path) { io.save(file_in(folder), @encode(), durable: false) }

// Returns what the last observer left on this boot, which is nothing if that can't be read.
pub fn Handover.load(folder: Path, boot: Str) -> Handover {
  // On another boot, a stranger may have both the pid and the start time of a known process.
  claim result.boot == boot
  claim result.known.members.is_empty()
    or any read(_) returned left { left is some(found) and found == result }

  left = read(file_in(folder)) else return Handover { boot }
  if left.boot == boot { left } else { Handover { boot } }
}

fn read(file: Path) -> Handover? {
  contents = file_details.open_regular_file(file).read_all() catch e {
    if e.reason is not :missing { Log.line("nightjobs: no runs are taken over: {e}") }
    return none
  }

  left = decode(contents)
  if left is none {
    Log.line("nightjobs: no runs are taken over: {file.display()} is damaged")
  }

  left
}

// A checksum comes first, since one wrong bit could name a stranger.
fn Handover.encode(self) -> List<u8> {
  claim decode(result) == self

  body = bytes.encode(self)
  concat([crc.crc32(0, body).be_bytes(), body])
}

fn decode(contents: [u8]) -> Handover? {
  checksum = try contents.be32(0)
  body = contents[4..]
  if crc.crc32(0, body) == checksum { bytes.try_decode<Handover>(body) } else { none }
}
