import ./samples

const no_frost = Frost { percent: 0.0, longest: 1, seed: 0 }

fn stall_ticks(frost: Frost, words: [Str]) -> List<Int> {
  asked = words.map(word => AskedStall.read(word) else panic("not a stall"))
  found = stalls_for(Plan.parse(samples.crossing), frost, asked)
  List.filled_by(6, visit => found.at(u32(visit)))
}

test "a stall is written as a name, a step and a number of ticks" {
  expect AskedStall.read("ann:0:12") == AskedStall { name: "ann", step: 0, ticks: 12 }
  expect AskedStall.read(each("ann:1", "ann:1:2:3", "ann:-1:2", "ann:1:4294967296")) is none
}

test "stalls at one step add up" {
  expect stall_ticks(no_frost, ["bo:1:5", "ann:0:1", "bo:1:2"]) == [1, 0, 0, 0, 7, 0]
}

test "a stall needs a shuttle that has a move left" {
  expect stall_ticks(no_frost, ["cy:0:1"]) fails :no_such_shuttle(_)
  expect stall_ticks(no_frost, ["ann:2:1"]) fails :already_parked(_)
}

test "full frost stalls every move, for no longer than it may" (seed: u64, longest: Longest) {
  for visit, ticks in stall_ticks(Frost { percent: 100.0, longest, seed }, []) {
    expect if visit is 2 | 5 { ticks == 0 } else { 1 <= ticks <= longest }
  }
}

test "leaving the floor changes none of the frost's stalls" (seed: u64) {
  frost = Frost { percent: each(50.0, 100.0), longest: 9, seed }
  found = stalls_for(Plan.parse("ann: 0,1 1,1 2,1 out\nbo: 1,0 1,1@3 1,2 out"), frost, [])
  expect [0, 1, 2, 4, 5, 6].map(visit => Int(found.at(u32(visit)))) == stall_ticks(frost, [])
  expect found.at(3) == 0 and found.at(7) == 0
}
