import ./processes { ProcessId }
import ./tracker { Root }

fn sample() -> Handover {
  root = Root { id: ProcessId { pid: 200, started: 2s }, is_orphan: false }
  members = Map.of_pairs([(ProcessId { pid: 201, started: 3s }, root)])
  Handover { boot: "b", known: Known { members, shared_groups: Set.of([40, 100]) } }
}

test "a handover with any wrong bit, or cut short anywhere, isn't read" {
  whole = sample().encode()
  expect decode(whole) == sample()
  for at in 0..whole.size {
    expect decode(whole[..at]) is none
    for bit in 0..8 {
      var damaged = copy whole
      damaged[at] ^= u8(1 << bit)
      expect decode(damaged) is none
    }
  }
}
