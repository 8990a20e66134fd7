// A priority queue that holds at most one period for each dependency, and lets that period change.
import ./network { max_list_size }
import ./ratio { Ratio }

pub data Entry { position: Size, period: Ratio }

// A tournament tree. The second half has a leaf for each position, and every other node n, from 1
// on, holds the winner of nodes 2n and 2n + 1.
pub type Agenda { nodes: List<Entry?> }
  claim has_leaves(@nodes)
  claim every node in 1..@nodes.size / 2 { @nodes[node] == winner_below(@nodes, node) }

spec fn has_leaves(nodes: [Entry?]) -> Bool {
  nodes.size % 2 == 0 and every node in nodes.size / 2..nodes.size {
    if nodes[node] is some(entry) { nodes.size / 2 + entry.position == node }
  }
}

spec fn winner_below(nodes: [Entry?], node: Int) -> Entry? {
  require 1 <= node < nodes.size / 2

  winner(nodes[2 * node], nodes[2 * node + 1])
}

// The period that it holds for each position.
pub spec fn Agenda.periods(self) -> [Ratio?] {
  opaque
  @nodes[@nodes.size / 2..].map(leaf => leaf?.period)
}

pub fn Agenda.new(position_count: Size) -> Agenda {
  proved require position_count <= max_list_size

  claim never panics
  claim result.periods().size == position_count
  claim every period in result.periods() { period is none }

  Agenda { nodes: List.filled(2 * position_count, none) }
}

pub fn Agenda.position_count(self) -> Size {
  claim result == @periods().size

  @nodes.size / 2
}

// The entry with the longest period.
pub fn Agenda.first(self) -> Entry? {
  claim never panics
  claim if result is some(entry) {
    entry.position < @periods().size and @periods()[entry.position] == entry.period
  }

  claim every position, period in @periods() { is_no_longer(period, result?.period) } by {
    root_wins(self, @nodes.size / 2 + position)
  }

  proof if @nodes.size > 0 { comes_from_a_leaf(self, 1) }
  if @nodes.is_empty() { none } else { @nodes[1] }
}

// Having no period counts as shorter than any.
pub spec fn is_no_longer(first: Ratio?, second: Ratio?) -> Bool {
  period = first else return true
  second is some(other) and not period.exceeds(other)
}

proof fn comes_from_a_leaf(agenda: Agenda, node: Int) {
  require 1 <= node < agenda.nodes.size
  decreases agenda.nodes.size - node

  claim if agenda.nodes[node] is some(entry) {
    entry.position < agenda.nodes.size / 2
      and agenda.nodes[agenda.nodes.size / 2 + entry.position] == entry
  }

  if node < agenda.nodes.size / 2 {
    comes_from_a_leaf(agenda, 2 * node)
    comes_from_a_leaf(agenda, 2 * node + 1)
  }
}

proof fn root_wins(agenda: Agenda, node: Int) {
  require 1 <= node < agenda.nodes.size

  claim is_no_longer(agenda.nodes[node]?.period, agenda.nodes[1]?.period)

  if node == 1 { return }
  root_wins(agenda, node / 2)
}

// With no period, this removes the position's entry.
pub fn Agenda.set(edit self, position: Size, period: Ratio?) {
  require position < @position_count()

  claim never panics
  claim terminates
  claim @periods() == (old self).periods().with_item_at(position, period)

  var node = @nodes.size / 2 + position
  var entry = period.map(ratio => Entry { position, period: ratio })
  spec half = @nodes.size / 2
  while @nodes[node] != entry {
    // Only `node` is out of date, and `entry` belongs there.
    invariant @nodes.size == 2 * half and 1 <= node < @nodes.size
    invariant every n in 1..half {
      winner_below(@nodes, n) == if n == node { entry } else { @nodes[n] }
    }

    @nodes[node] = entry
    if node == 1 { return }
    node /= 2
    entry = winner(@nodes[2 * node], @nodes[2 * node + 1])
  }
}

fn winner(left: Entry?, right: Entry?) -> Entry? {
  left_entry = left else return right
  right_entry = right else return left
  if right_entry.period.exceeds(left_entry.period) { right } else { left }
}

test "the first entry is the longest of those that remain" (count: u8, changes: List<(u8, u8?)>) {
  size = Int(count) % 7 + 1
  var agenda = Agenda(size), model: List<u8?> = List.filled(size, none)
  for (choice, period) in changes {
    position = Int(choice) % size
    agenda.set(position, period.map(minutes => Ratio { minutes, repetitions: 1 }))
    model[position] = period

    longest = model.filter_map(minutes => minutes).max()
    expect agenda.first().map(entry => u8(entry.period.minutes)) == longest
    if agenda.first() is some(entry) { expect model[entry.position] == longest }
  }
}
