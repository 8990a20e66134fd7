// A priority queue that holds at most one period for each dependency, and lets that period change.
import ./ratio { Ratio }

pub data Entry { position: Size, period: Ratio }

// A tournament tree. The second half has a leaf for each position, and every other node n, from 1
// on, holds the winner of nodes 2n and 2n + 1.
pub type Agenda { nodes: List<Entry?> }

pub fn Agenda.new(position_count: Size) -> Agenda {
  Agenda { nodes: List.filled(2 * position_count, none) }
}

// The entry with the longest period.
pub fn Agenda.first(self) -> Entry? {
  if @nodes.is_empty() { none } else { @nodes[1] }
}

// With no period, this removes the position's entry.
pub fn Agenda.set(edit self, position: Size, period: Ratio?) {
  var node = @nodes.size / 2 + position
  var entry = period.map(ratio => Entry { position, period: ratio })
  while @nodes[node] != entry {
    @nodes[node] = entry
    if node == 1 { return }
    node /= 2
    entry = winner(@nodes[2 * node], @nodes[2 * node + 1])
  }
}

fn winner(left: Entry?, right: Entry?) -> Entry? {
  left_entry = left else return right
  right_entry = right else return left
  if right_entry.period.exceeds(left_entry.period) { right } else { left }
}

test "the first entry is the longest of those that remain" (count: u8, changes: List<(u8, u8?)>) {
  size = Int(count) % 7 + 1
  var agenda = Agenda(size), model: List<u8?> = List.filled(size, none)
  for (choice, period) in changes {
    position = Int(choice) % size
    agenda.set(position, period.map(minutes => Ratio { minutes, repetitions: 1 }))
    model[position] = period

    longest = model.filter_map(minutes => minutes).max()
    expect agenda.first().map(entry => u8(entry.period.minutes)) == longest
    if agenda.first() is some(entry) { expect model[entry.position] == longest }
  }
}
