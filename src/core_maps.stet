// The table of where each process runs. People read it, and so do the scripts.
import ./allocations { Allocation }
import ./parts { Part }
import ./placements { Placement }

// Passes on the heading, and then each rank's row. It's inlined to save a call for each row.
pub inline fn each_line<E>(allocation: Allocation, handle: fn(Str) fails E) {
  handle(heading(allocation))
  for rank in 0..allocation.processes() { handle(row(allocation, rank)) }
}

table heading(allocation: Allocation) -> Str {
  :whole(_) => "rank\tmachine\tmemory_groups\tcores\n"
  :part(_)  => "rank\tmachine\tmemory_groups\tjob_cores\n"
}

fn row(allocation: Allocation, rank: Size) -> Text {
  match allocation {
    :whole(placement) => whole_row(placement, rank)
    :part(part) => part_row(part, rank)
  }
}

fn whole_row(placement: Placement, rank: Size) -> Text {
  (first_group, last_group) = placement.groups_of(rank)
  cores = List.filled_by(placement.need.threads, thread => Int(placement.core_of(rank, thread)))
  "{rank}\t{placement.machine_of(rank)}\t{span(first_group, last_group)}\t{core_list(cores.sorted())}\n"
}

fn part_row(part: Part, rank: Size) -> Text {
  places = span(part.place_of(rank, 0), part.place_of(rank, part.need.threads - 1))
  "{rank}\t0\t-\t{places}\n"
}

// Writes numbers as taskset reads them, such as 0-3,8.
fn core_list(cores: [Int]) -> Text {
  var spans = List<Text>(), start = 0
  for at, core in cores {
    if cores.get(at + 1) == core + 1 { continue }
    spans.push(span(cores[start], core))
    start = at + 1
  }

  spans.join(",")
}

fn span(first: Int, last: Int) -> Text {
  if first == last { "{first}" } else { "{first}-{last}" }
}

expect core_list([0, 1, 2, 3, 8, 10, 11]) == "0-3,8,10-11"

test "a list of cores reads back as it was" (numbers: List<u8>) {
  cores = Set.of(numbers.map(number => Int(number))).keys().sorted()
  if cores.is_empty() { return }
  var read_back = List<Int>()
  for part in core_list(cores).split(',') {
    ends = part.split('-').map(end => end.to_int() else panic("not a number"))
    for core in ends[0]..=ends[ends.size - 1] { read_back.push(core) }
  }

  expect read_back == cores
}
